import ./samples { dusk, outlook_at, run_of }
import ./shares

type Step = Int where 0 <= it <= 7
data Sketch { watts: Step, start: Step, length: Step, priority: Step, is_in_lab: Bool }

fn run_from(sketch: Sketch, name: Str) -> Run {
  start = dusk - 180 + sketch.start * 13
  run = run_of(name, 1 + sketch.watts * 90, start, 1 + sketch.length * 11, 1 + sketch.priority / 2)
  Run { ..run, room: if sketch.is_in_lab { "lab" } else { "ward" } }
}

fn budget_with(outlook: Outlook, allowance: Int, permitted: [Run]) -> Budget {
  var balances = Map<Text, Int>()
  for room in ["lab", "ward"] {
    balances[room] = allowance - shares.booked_energy(room, permitted, outlook.now)
  }

  Budget { outlook, funds: Funds { now: outlook.now, balances }, worst_cases: [] }
}

test "everything on a list to switch off is really in the way" (
  sketches: [Sketch; 8],
  share: Step,
) {
  (outlook, allowance) = (outlook_at(dusk - 180, 800, hours: 4), (share + 1) * 6_000)
  var permitted = List<Run>()
  for i, sketch in sketches {
    wanted = run_from(sketch, "run-{i}")
    match answer(budget_with(outlook, allowance, permitted), permitted, wanted) {
      :yes => permitted.push(wanted)
      :switch_off(_, off, _) => for spared in off {
        left_on = permitted.filter(run => run == spared or not off.has(run))
        expect answer(budget_with(outlook, allowance, left_on), left_on, wanted) is not :yes
      }
      :later(_, _) | :no(_) => {}
    }
  }
}

test "when either of two runs would make room, the less important one is listed" {
  budget = budget_beside([])
  fan = run_of("fan", 100, dusk, 60, priority: 3)
  lamp = run_of("lamp", 100, dusk, 60, priority: 2)
  wanted = run_of("sterilizer", 800, dusk, 10, priority: 1)
  expect answer(budget, [fan, lamp], wanted) == :switch_off(:over_wattage, [fan], none)
  expect answer(budget, [lamp, fan], wanted) == :switch_off(:over_wattage, [fan], none)

  // Equals don't give way to each other.
  expect answer(budget, [fan, lamp], Run { ..wanted, priority: 3 }) == :no(:over_wattage)
}

// Of the limit of 1,000 W, the refrigerator takes 50.
fn budget_beside(withdrawn: [Run]) -> Budget {
  worst_cases = withdrawn.map(run => WorstCase { run, start: run.start, watts: run.watts })
  Budget { ..budget_with(outlook_at(dusk, 1_000, hours: 1), 60_000, []), worst_cases }
}

test "equipment counts once in a minute, at the highest watts of its runs" {
  (first, second) = each((500, 300), (300, 500), (500, 500))
  withdrawn = run_of("heater", first, dusk, 30)
  again = Run { ..run_of("heater", second, dusk + 5, 5), id: "again" }
  (off, permitted): (List<Run>, List<Run>) = each(([withdrawn, again], []), ([withdrawn], [again]))
  expect answer(budget_beside(off), permitted, run_of("kettle", 450, dusk, 10)) == :yes
  expect answer(budget_beside(off), permitted, run_of("kettle", 451, dusk, 10)) is not :yes
}

test "a withdrawn run counts at its worst case, and an answer has the run itself" {
  booking = run_of("heater", 100, dusk + 20, 10)
  worst = WorstCase { run: booking, start: dusk, watts: 500 }
  wanted = run_of("kettle", 500, dusk, 10)
  expect answer(budget_beside([booking]), [], wanted) == :yes
  expect answer(Budget { ..budget_beside([]), worst_cases: [worst] }, [], wanted)
    == :switch_off(:over_wattage, [booking], dusk + 30)
}

test "a withdrawn booking counts from its start, and an offered start keeps clear of it" {
  booking = run_of("heater", 500, dusk + 20, 11)
  budget = budget_beside([booking])
  expect answer(budget, [], run_of("kettle", 500, dusk, 20)) == :yes
  expect answer(budget, [], run_of("kettle", 500, dusk, 21))
    == :switch_off(:over_wattage, [booking], dusk + 45)

  // That holds for a start that's offered for another reason, and for a run that outlasts the
  // outage.
  lamp = run_of("lamp", 500, dusk, 5)
  wanted = run_of("kettle", 500, dusk, 16)
  expect answer(budget, [lamp], wanted) == :later(:over_wattage, dusk + 45)
  late = budget_beside([booking, run_of("heater", 500, dusk + 60, 5)])
  expect answer(late, [lamp], wanted) == :no(:over_wattage)
}

test "a list has every withdrawn run of other equipment in that time, even one that's harmless" {
  (radio, heater) = (run_of("radio", 1, dusk, 60, priority: 9), run_of("heater", 500, dusk, 60))
  (own, later) = (run_of("kettle", 900, dusk, 60), run_of("lamp", 40, dusk + 10, 5))
  wanted = run_of("kettle", 500, dusk, 10, priority: 5)
  expect answer(budget_beside([radio, own, later]), [], wanted) == :yes
  expect answer(budget_beside([radio, own, later, heater]), [], wanted)
    == :switch_off(:over_wattage, [radio, heater], none)
}
