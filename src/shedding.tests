import ./samples { dusk, outlook_at, run_of }

// The refrigerator and the floor take 300 Wh, and each run takes 100.
fn withdrawn_at(charge_wh: Int) -> List<Text> {
  runs = [
    run_of("fan", 100, dusk, 60, priority: 3),
    run_of("sterilizer", 100, dusk, 60, priority: 1),
    run_of("late-lamp", 100, dusk + 60, 60, priority: 2),
    run_of("lamp", 100, dusk, 60, priority: 2),
  ]

  shed(outlook_at(dusk, charge_wh, hours: 2), runs).withdrawn.map(run => run.id)
}

expect withdrawn_at(700) == []
expect withdrawn_at(699) == ["fan"]
expect withdrawn_at(599) == ["late-lamp", "fan"]
expect withdrawn_at(400) == ["lamp", "late-lamp", "fan"]
expect withdrawn_at(399) == ["sterilizer", "lamp", "late-lamp", "fan"]
expect withdrawn_at(0) == ["sterilizer", "lamp", "late-lamp", "fan"]

test "of two runs that are alike, the one that was asked for last is withdrawn" {
  runs = [run_of("first", 100, dusk, 60), run_of("second", 100, dusk, 60)]
  expect shed(outlook_at(dusk, 400, hours: 2), runs).kept == [runs[0]]
}

test "among equals, the run that starts last is withdrawn, even if it ends first" {
  runs = [run_of("short", 100, dusk + 10, 30), run_of("long", 100, dusk, 60)]
  expect shed(outlook_at(dusk, 400, hours: 2), runs).kept == [runs[1]]
}

test "a small, unimportant run isn't kept in place of a large, important one" {
  runs = [
    run_of("sterilizer", 900, dusk, 60, priority: 1),
    run_of("radio", 1, dusk, 1, priority: 9),
  ]
  expect shed(outlook_at(dusk, 500, hours: 2), runs).kept == []
}

type SmallCharge = Int where 0 <= it <= 1_000

test "a lower reading never keeps more" (a: SmallCharge, b: SmallCharge) {
  lower = withdrawn_at(min(a, b))
  expect withdrawn_at(max(a, b)).all(id => lower.has(id))
}
