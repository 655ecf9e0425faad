// Answers a request to run something.
import ./forecast { Minute, Outlook, Run, is_safe }
import ./loans { Funds }
import ./wattage { WorstCase }

// All that a request is judged by, apart from the runs that are already permitted.
pub data Budget {
  outlook: Outlook,
  funds: Funds,
  worst_cases: List<WorstCase>,  // of the withdrawn runs
}

pub const max_permissions = 200

pub type Refusal =
  | already_permitted
  | over_wattage
  | battery_too_low
  | over_room_share
  | too_many_runs

pub type Answer =
  | yes
  | switch_off(Refusal, List<Run>, Minute?)  // the runs of both lists, and any later start
  | later(Refusal, Minute)
  | no(Refusal)

pub data Decision {
  answer: Answer,
  run: Run,                // what the answer is about
  is_moved: Bool = false,  // whether that has another start than was asked for
}

pub fn clash(a: Run, b: Run) -> Bool {
  claim if a.start < a.end and b.start < b.end {
    result == (a.equipment == b.equipment and max(a.start, b.start) < min(a.end, b.end))
  }

  a.equipment == b.equipment and a.start < b.end and b.start < a.end
}

// Rules 1, 2 and 4 in NOTES.md, that equipment can't be on twice at once, and the limit on runs.
// `stopped` is the runs that have been left out of `permitted`, whose energy is then free.
spec fn fits_plan(budget: Budget, permitted: [Run], wanted: Run, stopped: [Run]) -> Bool {
  is_safe(budget.outlook, permitted + [wanted])
    and loans.can_pay(budget.funds, wanted, stopped)
    and every run in permitted { not clash(run, wanted) }
    and permitted.size < 200
}

// Rule 10 in NOTES.md adds the withdrawn runs.
pub spec fn is_allowed(budget: Budget, permitted: [Run], wanted: Run) -> Bool {
  fits_plan(budget, permitted, wanted, [])
    and wattage.cannot_overload(
      budget.outlook,
      permitted + wattage.loads(budget.worst_cases),
      wanted,
    )
}

// Why the run would be refused even with every withdrawn run stopped.
fn refusal(budget: Budget, permitted: [Run], wanted: Run, stopped: [Run] = []) -> Refusal? {
  claim (result is none) == fits_plan(budget, permitted, wanted, stopped)
  claim (result is some(:already_permitted)) == any run in permitted { clash(run, wanted) }

  if permitted.any(run => clash(run, wanted)) { return :already_permitted }
  runs = permitted + [wanted]
  match budget.outlook.shortage(runs) {
    some(:over_wattage) => :over_wattage
    some(:battery_too_low) => :battery_too_low
    none => {
      if budget.funds.loans_for(wanted, stopped) is none { return :over_room_share }
      if runs.size > max_permissions { :too_many_runs } else { none }
    }
  }
}

// More time is moved to its permission's end exactly when it wouldn't be allowed then, and is
// otherwise offered that end. Any other request is answered as it was asked.
pub spec fn is_right_decision(
  budget: Budget,
  permitted: [Run],
  asked: Run,
  given: Decision,
) -> Bool {
  given.is_moved == (given.run != asked)
    and if given.is_moved {
      is_more_time(permitted, asked, budget.outlook.until, given.run)
        and not is_allowed(budget, permitted, given.run)
        and is_right_answer(budget, permitted, given.run, given.answer)
    } else if any more: Run { is_more_time(permitted, asked, budget.outlook.until, more) } {
      given.answer is :later(:already_permitted, start)
        and is_end_to_offer(permitted, asked, start)
        and is_allowed_from(budget, permitted, asked, start)
    } else {
      is_right_answer(budget, permitted, asked, given.answer)
    }
}

// A request for more time is offered its permission's end. If it wouldn't be allowed then, it's
// answered as a request from that end, so that the nurse learns what's in the way.
pub fn decide(budget: Budget, permitted: [Run], asked: Run) -> Decision {
  claim is_right_decision(budget, permitted, asked, result)
  claim (result.answer is :yes) == is_allowed(budget, permitted, asked)

  // Nobody is told to leave a break where the equipment could have stayed on.
  claim every run in permitted {
    if clash(run, asked) and is_allowed_from(budget, permitted, asked, run.end) {
      result.answer == :later(:already_permitted, run.end)
    }
  }

  // Nor is anyone sent to a start that would be refused, or off the quarter hour for another
  // reason.
  claim if result.answer is :later(why, start) | :switch_off(why, _, some(start)) {
    is_allowed_from(budget, permitted, result.run, start)
      and (why is :already_permitted or start.floor_mod(15) == 0)
  }

  // A moved request is never refused for the equipment's own permission, which would hide the
  // cause.
  claim not result.is_moved or every run in permitted { not clash(run, result.run) }

  match more_time(permitted, asked, budget.outlook.until) {
    none => Decision { answer: answer(budget, permitted, asked), run: asked }
    some(more) if allows(budget, permitted, more) => Decision {
      answer: :later(:already_permitted, more.start),
      run: asked,
    }
    some(more) => Decision { answer: answer(budget, permitted, more), run: more, is_moved: true }
  }
}

// A request gets a yes exactly when it's allowed. Advice can be trusted (rule 5 in NOTES.md), and
// each kind of advice is given whenever it would help.
spec fn is_right_answer(budget: Budget, permitted: [Run], wanted: Run, given: Answer) -> Bool {
  (given is :yes) == is_allowed(budget, permitted, wanted) and match given {
    :yes => true
    :later(_, start) => is_first_quarter_hour(budget, permitted, wanted, start)
      and not fits_without_lesser(budget, permitted, wanted)
    :switch_off(_, off, later) => is_right_list(budget, permitted, wanted, off)
      and is_first_quarter_hour(budget, permitted, wanted, later)
    :no(_) => not fits_without_lesser(budget, permitted, wanted)
      and is_first_quarter_hour(budget, permitted, wanted, none)
  }
}

// Answers for the run's own start. More time is left to `decide`.
fn answer(budget: Budget, permitted: [Run], wanted: Run) -> Answer {
  claim is_right_answer(budget, permitted, wanted, result)

  // If only withdrawn runs are in the way, nothing that's permitted has to go.
  claim if fits_plan(budget, permitted, wanted, []) and result is not :yes {
    result is :switch_off(:over_wattage, off, _) and every run in off { is_withdrawn(budget, run) }
  }

  reason = refusal(budget, permitted, wanted) else {
    if overloaded_minutes(budget, permitted, wanted, wanted.end).is_empty() { return :yes }
    prove not is_allowed(budget, permitted, wanted)
    prove permitted.filter(run => not List<Run>().has(run)) == permitted
    off = runs_to_stop(budget, permitted, wanted, [])
    return :switch_off(:over_wattage, off, first_quarter_hour(budget, permitted, wanted))
  }

  match (
    lesser_runs_in_the_way(budget, permitted, wanted),
    first_quarter_hour(budget, permitted, wanted),
  ) {
    (some(lesser), start) =>
      :switch_off(reason, runs_to_stop(budget, permitted, wanted, lesser), start)
    (none, some(start)) => :later(reason, start)
    (none, none) => :no(reason)
  }
}

// Whether `answer` would be a yes, without working out any advice.
pub fn allows(budget: Budget, permitted: [Run], wanted: Run) -> Bool {
  claim result == is_allowed(budget, permitted, wanted)

  refusal(budget, permitted, wanted) is none
    and overloaded_minutes(budget, permitted, wanted, wanted.end).is_empty()
}

fn overloaded_minutes(budget: Budget, permitted: [Run], wanted: Run, end: Minute) -> List<Minute> {
  wattage.overloaded_minutes(
    budget.outlook,
    permitted + wattage.loads(budget.worst_cases),
    wanted,
    end,
  )
}

fn moved_to(run: Run, start: Minute) -> Run {
  Run { ..run, start, end: start + (run.end - run.start) }
}

spec fn differs_only_in_start(a: Run, b: Run) -> Bool {
  b == Run { ..a, start: b.start, end: b.end } and b.end - b.start == a.end - a.start
}

spec fn is_allowed_from(budget: Budget, permitted: [Run], wanted: Run, start: Minute) -> Bool {
  wanted.start < start < budget.outlook.until and every moved: Run {
    if moved.start == start and differs_only_in_start(wanted, moved) {
      is_allowed(budget, permitted, moved)
    }
  }
}

// Whether one of the equipment's permissions ends then, and a run from then would overlap none.
spec fn is_clear_end(permitted: [Run], wanted: Run, minute: Minute) -> Bool {
  end = minute + (wanted.end - wanted.start)
  wanted.start < minute
    and (any run in permitted { run.equipment == wanted.equipment and run.end == minute })
    and every run in permitted {
      run.equipment != wanted.equipment or run.end <= minute or end <= run.start
    }
}

spec fn is_end_to_offer(permitted: [Run], wanted: Run, start: Minute) -> Bool {
  (any run in permitted { clash(run, wanted) })
    and is_clear_end(permitted, wanted, start)
    and every run in permitted {
      start <= run.end or not is_clear_end(permitted, wanted, run.end)
    }
}

spec fn is_more_time(permitted: [Run], wanted: Run, until: Minute, more: Run) -> Bool {
  differs_only_in_start(wanted, more)
    and is_end_to_offer(permitted, wanted, more.start)
    and more.start < until
}

// Moves a run that overlaps its equipment's own permission to the end that would be offered. It's
// none for any other run, and if the grid is due back by then.
fn more_time(permitted: [Run], wanted: Run, until: Minute) -> Run? {
  claim every more: Run {
    (result == more) == is_more_time(permitted, wanted, until, more)
  }

  if not permitted.any(run => clash(run, wanted)) { return none }
  start = try first_clear_end(permitted, wanted)
  if start < until { moved_to(wanted, start) } else { none }
}

fn first_clear_end(permitted: [Run], wanted: Run) -> Minute? {
  claim if result is some(end) { is_clear_end(permitted, wanted, end) }
  claim every run in permitted {
    if is_clear_end(permitted, wanted, run.end) { result is some(end) and end <= run.end }
  }

  own = permitted.filter(run => run.equipment == wanted.equipment)
  own
    .map(run => run.end)
    .filter(end => wanted.start < end and not own.any(run => clash(run, moved_to(wanted, end))))
    .min()
}

const start_step = 15

spec fn has_no_start_before(budget: Budget, permitted: [Run], wanted: Run, end: Int) -> Bool {
  every moved: Run {
    is_candidate = wanted.start < moved.start < end and moved.start.floor_mod(15) == 0
    if is_candidate and differs_only_in_start(wanted, moved) {
      not is_allowed(budget, permitted, moved)
    }
  }
}

spec fn is_first_quarter_hour(
  budget: Budget,
  permitted: [Run],
  wanted: Run,
  offered: Minute?,
) -> Bool {
  match offered {
    some(start) => start.floor_mod(15) == 0
      and is_allowed_from(budget, permitted, wanted, start)
      and has_no_start_before(budget, permitted, wanted, start)
    none => has_no_start_before(budget, permitted, wanted, budget.outlook.until)
  }
}

fn first_quarter_hour(budget: Budget, permitted: [Run], wanted: Run) -> Minute? {
  claim is_first_quarter_hour(budget, permitted, wanted, result)

  latest = moved_to(wanted, budget.outlook.until)
  overloaded = overloaded_minutes(budget, permitted, wanted, latest.end)
  var start = (wanted.start.floor_div(start_step) + 1) * start_step
  while start < budget.outlook.until {
    invariant wanted.start < start and start.floor_mod(15) == 0

    moved = moved_to(wanted, start)
    is_clear = not overloaded.any(minute => moved.start <= minute < moved.end)
    if is_clear and refusal(budget, permitted, moved) is none { return start }
    start += start_step
  }

  none
}

spec fn as_important(permitted: [Run], wanted: Run) -> [Run] {
  permitted.filter(run => run.priority <= wanted.priority)
}

spec fn fits_without_lesser(budget: Budget, permitted: [Run], wanted: Run) -> Bool {
  lesser = permitted.filter(run => run.priority > wanted.priority)
  fits_plan(budget, as_important(permitted, wanted), wanted, lesser)
}

spec fn is_withdrawn(budget: Budget, run: Run) -> Bool {
  any worst in budget.worst_cases { worst.run == run }
}

// The list has each withdrawn run of other equipment in that time, and then less important
// permitted ones. With them all stopped, the request is allowed.
spec fn is_right_list(budget: Budget, permitted: [Run], wanted: Run, off: [Run]) -> Bool {
  first = budget.worst_cases.filter(
    worst => worst.run.equipment != wanted.equipment
      and worst.start < wanted.end
      and wanted.start < worst.run.end
  )
  if not first.map(worst => worst.run).is_prefix_of(off) { return false }
  lesser = off[first.size..]
  left = permitted.filter(run => not lesser.has(run))
    + wattage.loads(budget.worst_cases.filter(worst => not first.has(worst)))
  makes_room(budget, permitted, wanted, lesser)
    and wattage.cannot_overload(budget.outlook, left, wanted)
}

fn runs_to_stop(budget: Budget, permitted: [Run], wanted: Run, lesser: [Run]) -> List<Run> {
  claim if makes_room(budget, permitted, wanted, lesser) {
    is_right_list(budget, permitted, wanted, result)
  }

  claim every run in result { is_withdrawn(budget, run) or lesser.has(run) }

  first = budget.worst_cases.filter(
    worst => worst.run.equipment != wanted.equipment
      and worst.start < wanted.end
      and wanted.start < worst.run.end
  )
  proof if makes_room(budget, permitted, wanted, lesser) {
    wattage.safe_runs_cannot_overload(
      budget.outlook,
      permitted.filter(run => not lesser.has(run)),
      wattage.loads(budget.worst_cases.filter(worst => not first.has(worst))),
      wanted,
    )
  }

  first.map(worst => worst.run) + lesser
}

spec fn makes_room(budget: Budget, permitted: [Run], wanted: Run, off: [Run]) -> Bool {
  fits_plan(budget, permitted.filter(run => not off.has(run)), wanted, off)
    and every run in off { permitted.has(run) and run.priority > wanted.priority }
}

// Starts with every less important run off, and then leaves on each one that isn't in the way,
// trying the most important first.
fn lesser_runs_in_the_way(budget: Budget, permitted: [Run], wanted: Run) -> List<Run>? {
  claim match result {
    some(off) => makes_room(budget, permitted, wanted, off)
    none => not fits_without_lesser(budget, permitted, wanted)
  }

  lesser = permitted
    .filter(run => run.priority > wanted.priority)
    .sorted_by(run => (run.priority, run.start))
  prove every run in permitted { lesser.has(run) == (run.priority > wanted.priority) }
  if not fits_without(budget, permitted, wanted, lesser) { return none }

  var off = copy lesser
  for spared in lesser {
    // A run is only spared if the rest of the list still makes room.
    invariant makes_room(budget, permitted, wanted, off)

    fewer = off.filter(run => run != spared)
    if fits_without(budget, permitted, wanted, fewer) { off = fewer }
  }

  off
}

fn fits_without(budget: Budget, permitted: [Run], wanted: Run, off: [Run]) -> Bool {
  refusal(budget, permitted.filter(run => not off.has(run)), wanted, off) is none
}
