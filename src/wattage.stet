// Counts all that may be on against the wattage limit, whether or not it still has permission.
import ./forecast { Minute, Outlook, Run, Watts, drawn_at }

// A withdrawn run, with the earliest start and the highest watts at which it may be on.
pub data WorstCase { run: Run, start: Minute, watts: Watts }

// This is only for counting watts. Staff are shown `run`.
pub fn WorstCase.load(self) -> Run { Run { ..@run, start: @start, watts: @watts } }

pub fn loads(worst_cases: [WorstCase]) -> List<Run> { worst_cases.map(worst => worst.load()) }

spec fn equipment_in(runs: [Run]) -> [Text] {
  claim result.all_distinct(name => name)
  claim every run in runs { result.has(run.equipment) }

  last = runs.last() else return []
  names = equipment_in(runs[..runs.size - 1])
  if names.has(last.equipment) { names } else { names + [last.equipment] }
}

// The highest watts among this equipment's runs that cover the minute.
spec fn highest_at(runs: [Run], name: Text, minute: Int) -> Int {
  claim result >= 0
  claim every run in runs {
    if run.equipment == name and run.start <= minute < run.end { run.watts <= result }
  }

  last = runs.last() else return 0
  earlier = highest_at(runs[..runs.size - 1], name, minute)
  is_on = last.equipment == name and last.start <= minute < last.end
  if is_on { max(earlier, Int(last.watts)) } else { earlier }
}

// Each piece of equipment counts once.
spec fn most_drawn_at(runs: [Run], minute: Int) -> Int {
  equipment_in(runs).sum(name => highest_at(runs, name, minute))
}

// Whether the equipment that's wanted could go over the limit, beside the others in these runs.
pub spec fn may_overload(outlook: Outlook, runs: [Run], wanted: Run, minute: Int) -> Bool {
  others = runs.filter(run => run.equipment != wanted.equipment)
  outlook.essential_watts + wanted.watts + most_drawn_at(others, minute) > outlook.system.max_watts
}

pub spec fn cannot_overload(outlook: Outlook, runs: [Run], wanted: Run) -> Bool {
  every minute: Int {
    if max(wanted.start, outlook.now) <= minute < wanted.end {
      not may_overload(outlook, runs, wanted, minute)
    }
  }
}

// The minutes in which it may overload, from the wanted start until `end`.
pub fn overloaded_minutes(outlook: Outlook, runs: [Run], wanted: Run, end: Minute) -> List<Minute> {
  claim every minute: Int {
    result.has(minute)
      == (max(wanted.start, outlook.now) <= minute < end
        and may_overload(outlook, runs, wanted, minute))
  }

  from = max(wanted.start, outlook.now)
  others = runs.filter(run => run.equipment != wanted.equipment)
  spare_watts = outlook.system.max_watts - outlook.essential_watts - wanted.watts
  var minutes = List<Minute>()
  for i, draw in most_draws(others, from, max(end - from, 0)) {
    invariant every minute: Int {
      minutes.has(minute)
        == (from <= minute < from + i and most_drawn_at(others, minute) > spare_watts)
    }

    if draw > spare_watts { minutes.push(from + i) }
  }

  minutes
}

// The most that the runs draw in each of `count` minutes, starting at `from`.
fn most_draws(runs: [Run], from: Minute, count: Size) -> List<Int> {
  claim result.size == count
  claim every i in 0..count { result[i] == most_drawn_at(runs, from + i) }

  var names = List<Text>()
  for at, run in runs {
    invariant names == equipment_in(runs[..at])

    names.push_unique(run.equipment)
  }

  var totals = List.filled(count, 0)
  for at, name in names {
    invariant every i in 0..count {
      totals[i] == names[..at].sum(done => highest_at(runs, done, from + i))
    }

    highest = highest_draws(runs, name, from, count)
    totals = List.filled_by(count, i => totals[i] + highest[i])
  }

  totals
}

fn highest_draws(runs: [Run], name: Text, from: Minute, count: Size) -> List<Int> {
  claim result.size == count
  claim every i in 0..count { result[i] == highest_at(runs, name, from + i) }

  var highest = List.filled(count, 0)
  for run in runs {
    if run.equipment != name { continue }
    for i in max(run.start - from, 0)..min(run.end - from, count) {
      highest[i] = max(highest[i], run.watts)
    }
  }

  highest
}

// A run that the plan can carry only overloads beside a withdrawn run of other equipment.
pub proof fn safe_runs_cannot_overload(
  outlook: Outlook,
  permitted: [Run],
  withdrawn: [Run],
  wanted: Run,
) {
  require forecast.is_safe(outlook, permitted + [wanted])
  require every run in withdrawn {
    run.equipment == wanted.equipment or run.end <= wanted.start or wanted.end <= run.start
  }

  claim cannot_overload(outlook, permitted + withdrawn, wanted)

  spec others = (permitted + withdrawn).filter(run => run.equipment != wanted.equipment)
  prove every minute in max(wanted.start, outlook.now)..wanted.end {
    not may_overload(outlook, permitted + withdrawn, wanted, minute)
  } by {
    counting_once_draws_no_more(others, equipment_in(others), minute)
    prove drawn_at(withdrawn.filter(run => run.equipment != wanted.equipment), minute) == 0
    prove drawn_at(others, minute) <= drawn_at(permitted, minute)
  }
}

proof fn counting_once_draws_no_more(runs: [Run], names: [Text], minute: Int) {
  require names.all_distinct(name => name)

  claim names.sum(name => highest_at(runs, name, minute)) <= drawn_at(runs, minute)

  last = runs.last() else return
  earlier = runs[..runs.size - 1]
  counting_once_draws_no_more(earlier, names, minute)
  if names.find(last.equipment) is some(at) {
    sum_differs_at(
      names,
      at,
      name => highest_at(runs, name, minute),
      name => highest_at(earlier, name, minute),
    )
  } else {
    sum_same(
      names,
      name => highest_at(runs, name, minute),
      name => highest_at(earlier, name, minute),
    )
  }
}

spec fn is_choice_of(on: [Run], runs: [Run]) -> Bool {
  on.all_distinct(run => run.equipment) and every run in on { runs.has(run) }
}

// The harm that rule 10 is there to prevent. Counting each piece of equipment once covers every
// choice of runs that could be on together.
pub proof fn no_choice_overloads(outlook: Outlook, runs: [Run], wanted: Run) {
  require cannot_overload(outlook, runs, wanted)

  spec others = runs.filter(run => run.equipment != wanted.equipment)
  claim every on: List<Run>, minute: Int {
    if max(wanted.start, outlook.now) <= minute < wanted.end and is_choice_of(on, others) {
      outlook.essential_watts + wanted.watts + drawn_at(on, minute) <= outlook.system.max_watts
    }
  } by {
    no_choice_draws_more(others, equipment_in(others), on, minute)
  }
}

proof fn no_choice_draws_more(runs: [Run], names: [Text], on: [Run], minute: Int) {
  require is_choice_of(on, runs)
  require every run in on { names.has(run.equipment) }
  decreases on.size

  claim drawn_at(on, minute) <= names.sum(name => highest_at(runs, name, minute))

  last = on.last() else return
  at = names.find(last.equipment) else return
  no_choice_draws_more(runs, names.without(at), on[..on.size - 1], minute)
}
