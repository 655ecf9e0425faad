// Shares the energy that the essential loads don't need among the rooms. It's all in watt-minutes.
import ./forecast { Minute, Outlook, Run, sun_at }

// What the battery has above its floor, plus the sun, less the essential loads, through the outage.
pub spec fn spare_in(outlook: Outlook) -> Int {
  max(0, outlook.charge - outlook.system.floor() + surplus_until(outlook, outlook.until))
}

pub fn spare_energy(outlook: Outlook) -> Int {
  claim result == spare_in(outlook)

  var surplus = 0
  for minute in outlook.now..outlook.until {
    invariant surplus == surplus_until(outlook, minute)

    surplus += outlook.system.sun(minute) - outlook.essential_watts
  }

  max(0, outlook.charge - outlook.system.floor() + surplus)
}

spec fn surplus_until(outlook: Outlook, end: Int) -> Int {
  range_list(outlook.now, end)
    .sum(minute => sun_at(outlook.system, minute) - outlook.essential_watts)
}

// A room's part of `pool`. It's rounded down, so that the parts never add up to more.
pub fn allowance(pool: Int, share: Int, all_shares: Int) -> Int {
  require pool >= 0 and 0 <= share <= all_shares
  claim result == if all_shares == 0 { 0 } else { pool * share / all_shares }

  if share == 0 { 0 } else { pool * share / all_shares }
}

// The energy that a run takes from `from` until `to`.
pub fn energy_between(run: Run, from: Minute, to: Minute) -> Int {
  run.watts * max(0, min(run.end, to) - max(run.start, from))
}

// The energy that a run has yet to take.
pub fn unspent(run: Run, now: Minute) -> Int { energy_between(run, now, run.end) }

// The energy that a room's runs take from `from` until `to`.
pub spec fn taken_by(room: Text, runs: [Run], from: Int, to: Int) -> Int {
  runs.sum(run => if run.room == room {
    run.watts * max(0, min(run.end, to) - max(run.start, from))
  } else {
    0
  })
}

pub spec fn booked_by(room: Text, runs: [Run], now: Int) -> Int {
  runs.sum(run => if run.room == room {
    run.watts * max(0, run.end - max(run.start, now))
  } else {
    0
  })
}

// The energy that a room's runs have yet to take.
pub fn booked_energy(room: Text, runs: [Run], now: Minute) -> Int {
  claim result == booked_by(room, runs, now)

  runs.sum(run => if run.room == room { unspent(run, now) } else { 0 })
}
