// Projects the battery minute by minute, and decides whether a set of runs is safe.
//
// Energy is counted in watt-minutes, so that a projection never rounds.

// Whole minutes since 1970 (UTC). As a period, it's the minute that starts then.
pub type Minute = Int

pub type Watts = Int where 0 <= it <= 1_000_000
pub type WattHours = Int where 1 <= it <= 10_000_000
pub type Percent = Int where 0 <= it <= 100

// 1 is the most important, after the essential loads.
pub type Priority = Int where 1 <= it <= 100

pub data System {
  capacity_wh: WattHours,
  floor_percent: Percent,  // The battery is never planned to go below this.
  max_watts: Watts,
  solar_watts: [Watts; 24],  // A cautious estimate for each hour of the day, in Kenyan time.
}

// One piece of equipment, switched on from `start` up to but not including `end`.
pub data Run {
  id: Text,
  equipment: Text,
  room: Text,
  watts: Watts,
  priority: Priority,
  start: Minute,
  end: Minute,
}

// All that a projection starts from.
pub data Outlook {
  system: System,
  essential_watts: Int,  // These loads are always on.
  now: Minute,
  charge: Int,
  until: Minute,  // when the outage is planned to end
}

pub type Shortage = over_wattage | battery_too_low

// Kenya is three hours ahead of UTC all year.
pub spec fn sun_at(system: System, minute: Int) -> Int {
  system.solar_watts[(minute.floor_div(60) + 3).floor_mod(24)]
}

pub spec fn drawn_at(runs: [Run], minute: Int) -> Int {
  runs.sum(run => if run.start <= minute < run.end { Int(run.watts) } else { 0 })
}

// The charge as this minute starts. A full battery stores no more.
pub spec fn charge_at(outlook: Outlook, runs: [Run], minute: Int) -> Int {
  decreases max(minute - outlook.now, 0)

  if minute <= outlook.now { return outlook.charge }
  gain = sun_at(outlook.system, minute - 1) - outlook.essential_watts - drawn_at(runs, minute - 1)
  min(charge_at(outlook, runs, minute - 1) + gain, outlook.system.capacity_wh * 60)
}

// The grid may be late, so a run that outlasts the planned outage is planned to its end.
pub spec fn is_planned(outlook: Outlook, runs: [Run], minute: Int) -> Bool {
  outlook.now <= minute and (minute < outlook.until or any run in runs { minute < run.end })
}

pub spec fn is_within_wattage(outlook: Outlook, runs: [Run], minute: Int) -> Bool {
  outlook.essential_watts + drawn_at(runs, minute) <= outlook.system.max_watts
}

pub spec fn is_above_floor(system: System, charge: Int) -> Bool {
  charge * 100 >= system.capacity_wh * 60 * system.floor_percent
}

// Rules 1 and 2 in NOTES.md.
pub spec fn is_safe(outlook: Outlook, runs: [Run]) -> Bool {
  every minute: Int {
    if is_planned(outlook, runs, minute) {
      is_within_wattage(outlook, runs, minute)
        and is_above_floor(outlook.system, charge_at(outlook, runs, minute + 1))
    }
  }
}

pub fn System.capacity(self) -> Int { @capacity_wh * 60 }

pub fn System.floor(self) -> Int {
  claim is_above_floor(self, result) and not is_above_floor(self, result - 1)

  (@capacity() * @floor_percent).ceil_div(100)
}

pub fn System.sun(self, minute: Minute) -> Watts {
  @solar_watts[(minute.floor_div(60) + 3).floor_mod(24)]
}

// What the runs draw in each of `count` minutes, starting at `from`.
fn draws(runs: [Run], from: Minute, count: Size) -> List<Int> {
  claim result.size == count
  claim every i in 0..count { result[i] == drawn_at(runs, from + i) }

  // Marking only where each run starts and ends keeps a long run as cheap as a short one.
  var changes = List.filled(count, 0)
  for at, run in runs {
    invariant every i in 0..count {
      earlier = if i == 0 { 0 } else { drawn_at(runs[..at], from + i - 1) }
      changes[i] == drawn_at(runs[..at], from + i) - earlier
    }

    first = max(run.start - from, 0)
    past = run.end - from
    if first < min(past, count) {
      changes[first] += run.watts
      if past < count { changes[past] -= run.watts }
    }
  }

  var totals = List<Int>(), total = 0
  for change in changes {
    total += change
    totals.push(total)
  }

  totals
}

// The charge at the start of each of the next `count` minutes, and then at the end of the last.
// It goes below zero where the battery would run out.
pub fn Outlook.charges(self, runs: [Run], count: Size) -> List<Int> {
  claim result.size == count + 1
  claim every i in 0..=count { result[i] == charge_at(self, runs, @now + i) }

  var charge = @charge, charges: List<Int> = [@charge]
  for at, draw in draws(runs, @now, count) {
    invariant charge == charge_at(self, runs, @now + at)
    invariant every i in 0..=at { charges[i] == charge_at(self, runs, @now + i) }

    charge = min(charge + @system.sun(@now + at) - @essential_watts - draw, @system.capacity())
    charges.push(charge)
  }

  charges
}

pub fn Outlook.planned_minutes(self, runs: [Run]) -> Size {
  claim every minute: Int {
    is_planned(self, runs, minute) == (@now <= minute < @now + result)
  }

  var end = max(@now, @until)
  for run in runs { end = max(end, run.end) }
  end - @now
}

// Returns why these runs aren't safe, or none if they are.
pub fn Outlook.shortage(self, runs: [Run]) -> Shortage? {
  claim (result is none) == is_safe(self, runs)

  count = @planned_minutes(runs)
  if draws(runs, @now, count).any(draw => @essential_watts + draw > @system.max_watts) {
    return :over_wattage
  }

  floor = @system.floor()
  if @charges(runs, count)[1..].any(charge => charge < floor) { return :battery_too_low }
  none
}

// How many minutes ahead `lasts_until` looks.
const horizon = 7 * 24 * 60

// The first minute at which the battery is below its floor if the grid stays off, whatever the
// outage's planned end.
pub fn Outlook.lasts_until(self, runs: [Run]) -> Minute? {
  claim if result is some(low) {
    @now <= low <= @now + 7 * 24 * 60 and not is_above_floor(@system, charge_at(self, runs, low))
  }

  // Rule 11 in NOTES.md.
  claim every minute in @now..=@now + 7 * 24 * 60 {
    is_above_floor(@system, charge_at(self, runs, minute))
      or (result is some(low) and low <= minute)
  }

  // So the warning is never late for a real battery, if the estimates were cautious.
  claim every actual: List<Int>, elapsed: Int {
    if 0 <= elapsed < actual.size
        and elapsed <= 7 * 24 * 60
        and is_no_worse_than_planned(self, runs, actual) {
      is_above_floor(@system, actual[elapsed]) or (result is some(low) and low <= @now + elapsed)
    }
  } by {
    stays_above_projection(self, runs, actual, elapsed)
  }

  floor = @system.floor()
  @charges(runs, horizon).find_where(charge => charge < floor).map(elapsed => @now + elapsed)
}

// The harm that rule 1 is there to prevent: a real battery, whose charge each minute is in
// `actual`, goes below its floor during the outage. That can't happen under a safe plan if the
// estimates were cautious, so that the sun gave no less and the loads took no more.
pub proof fn cautious_estimates_keep_the_refrigerator_on(
  outlook: Outlook,
  runs: [Run],
  actual: [Int],
  elapsed: Int,
) {
  require is_safe(outlook, runs)
  require 1 <= elapsed < actual.size and outlook.now + elapsed <= outlook.until
  require is_no_worse_than_planned(outlook, runs, actual)

  claim is_above_floor(outlook.system, actual[elapsed])

  stays_above_projection(outlook, runs, actual, elapsed)
}

// Each minute, the battery either fills up or does at least as well as the plan says.
pub spec fn is_no_worse_than_planned(outlook: Outlook, runs: [Run], actual: [Int]) -> Bool {
  actual.size > 0 and actual[0] >= outlook.charge and every i in 1..actual.size {
    minute = outlook.now + i - 1
    spent = outlook.essential_watts + drawn_at(runs, minute)
    actual[i] == outlook.system.capacity_wh * 60
      or actual[i] >= actual[i - 1] + sun_at(outlook.system, minute) - spent
  }
}

proof fn stays_above_projection(outlook: Outlook, runs: [Run], actual: [Int], elapsed: Int) {
  require 0 <= elapsed < actual.size and is_no_worse_than_planned(outlook, runs, actual)

  claim actual[elapsed] >= charge_at(outlook, runs, outlook.now + elapsed)

  if elapsed > 0 { stays_above_projection(outlook, runs, actual, elapsed - 1) }
}

// Switching things off, or listing them in another order, never makes a safe plan unsafe.
pub proof fn less_load_is_safe(outlook: Outlook, less: [Run], more: [Run]) {
  require is_safe(outlook, more)
  require every run in less { more.has(run) }
  require every minute: Int { drawn_at(less, minute) <= drawn_at(more, minute) }

  claim is_safe(outlook, less)
}

// Whether `later` is what's projected from `earlier`, and `left` is the runs that aren't over then.
pub spec fn follows_plan(earlier: Outlook, runs: [Run], later: Outlook, left: [Run]) -> Bool {
  later.system == earlier.system
    and later.essential_watts == earlier.essential_watts
    and later.now >= earlier.now
    and later.charge == charge_at(earlier, runs, later.now)
    and later.until <= max(earlier.until, later.now)
    and left == runs.filter(run => later.now < run.end)
}

// A safe plan stays safe as it's carried out.
pub proof fn time_keeps_a_plan_safe(earlier: Outlook, runs: [Run], later: Outlook, left: [Run]) {
  require follows_plan(earlier, runs, later, left)

  claim if is_safe(earlier, runs) { is_safe(later, left) }

  prove every minute: Int {
    if minute >= later.now {
      drawn_at(left, minute) == drawn_at(runs, minute)
        and charge_at(later, left, minute + 1) == charge_at(earlier, runs, minute + 1)
    }
  }
}
