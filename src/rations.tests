import ./samples { dusk, outlook_at, run_of }

type Step = Int where 0 <= it <= 7
data Sketch { watts: Step, start: Step, length: Step, priority: Step, is_in_lab: Bool }

fn run_from(sketch: Sketch, name: Str) -> Run {
  start = dusk - 180 + sketch.start * 13
  run = run_of(name, 1 + sketch.watts * 90, start, 1 + sketch.length * 11, 1 + sketch.priority / 2)
  Run { ..run, room: if sketch.is_in_lab { "lab" } else { "ward" } }
}

test "everything on a list to switch off is really in the way" (
  sketches: [Sketch; 8],
  share: Step,
) {
  budget = Budget {
    outlook: outlook_at(dusk - 180, 800, hours: 4),
    unused_share: (share + 1) * 6_000,
  }

  var permitted = List<Run>()
  for i, sketch in sketches {
    wanted = run_from(sketch, "run-{i}")
    match answer(budget, permitted, wanted) {
      :yes => permitted.push(wanted)
      :switch_off(_, off, _) => for spared in off {
        left_on = permitted.filter(run => run == spared or not off.has(run))
        expect answer(budget, left_on, wanted) is not :yes
      }
      :later(_, _) | :no(_) => {}
    }
  }
}

test "when either of two runs would make room, the less important one is listed" {
  budget = Budget { outlook: outlook_at(dusk, 1_000, hours: 1), unused_share: 60_000 }
  fan = run_of("fan", 100, dusk, 60, priority: 3)
  lamp = run_of("lamp", 100, dusk, 60, priority: 2)
  wanted = run_of("sterilizer", 800, dusk, 10, priority: 1)
  expect answer(budget, [fan, lamp], wanted) == :switch_off(:over_wattage, [fan], none)
  expect answer(budget, [lamp, fan], wanted) == :switch_off(:over_wattage, [fan], none)

  // Equals don't give way to each other.
  expect answer(budget, [fan, lamp], Run { ..wanted, priority: 3 }) == :no(:over_wattage)
}
