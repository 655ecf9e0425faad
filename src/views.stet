// What callers are shown. Energy is in whole watt-hours, and times are Kenyan.
import json { Json }
import ./forecast { Percent, Priority, Run, Watts }
import ./loans { Loan }
import ./shares
import ./state { Record, State }
import ./times { kenyan_time }

pub data Status {
  now: Text,
  outage_until: Text?,
  battery: BatteryView?,
  essential_watts: Int,
  rooms: Map<Text, RoomView>?,
  permitted: List<RunView>,
  switch_off: List<RunView>,
  cancel: List<RunView>,
}

pub Status is Json { writes_null = true }

pub data BatteryView {
  reported_percent: Percent,
  reported_at: Text,
  estimated_wh: Int,
  lowest_wh: Int,         // from now to the end of the plan
  below_floor_at: Text?,  // when the essential loads can no longer be counted on
  lasts_until: Text?,     // the same if the grid stays off, up to 7 days ahead
}

pub BatteryView is Json { writes_null = true }

pub fn status(state: State) -> Status {
  lists = state.lists_of(state.withdrawn)
  Status {
    now: kenyan_time(state.now),
    outage_until: state.outage.map(outage => kenyan_time(outage.until)),
    battery: battery_view(state),
    essential_watts: state.essential_watts(),
    rooms: room_views(state),
    permitted: run_views(state, state.permitted),
    switch_off: run_views(state, lists.switch_off),
    cancel: run_views(state, lists.cancel),
  }
}

fn battery_view(state: State) -> BatteryView? {
  battery = try state.battery
  outlook = try state.outlook()
  charges = outlook.charges(state.permitted, outlook.planned_minutes(state.permitted))
  first_low = charges.find_where(charge => charge < outlook.system.floor())
  BatteryView {
    reported_percent: battery.reported_percent,
    reported_at: kenyan_time(battery.reported_at),
    estimated_wh: stored_wh(battery.charge),
    lowest_wh: stored_wh(charges.min() else panic("a projection has at least the present charge")),
    below_floor_at: first_low.map(elapsed => kenyan_time(outlook.now + elapsed)),
    lasts_until: outlook.lasts_until(state.permitted).map(minute => kenyan_time(minute)),
  }
}

// A projection goes on below zero, where a real battery is just empty.
fn stored_wh(charge: Int) -> Int { max(charge, 0) / 60 }

pub data RoomView {
  allowance_wh: Int,
  used_wh: Int,
  booked_wh: Int,
  borrowed_wh: Int,
  lent_wh: Int,
}

fn room_views(state: State) -> Map<Text, RoomView>? {
  if state.outage is none { return none }
  var rooms = Map<Text, RoomView>()
  for name, allowance in state.allowances(try state.outlook()) {
    rooms[name] = RoomView {
      allowance_wh: allowance / 60,
      used_wh: state.used_by(name).ceil_div(60),
      booked_wh: shares.booked_energy(name, state.permitted, state.now).ceil_div(60),
      borrowed_wh: state.ledger.borrowed_by(name).ceil_div(60),
      lent_wh: state.ledger.lent_by(name).ceil_div(60),
    }
  }

  rooms
}

pub type RunStatus = booked | running | finished | stopped | withdrawn | grid_restored

pub data RunView is Json {
  id: Text,
  equipment: Text,
  room: Text,
  watts: Watts,
  priority: Priority,
  starts_at: Text,
  ends_at: Text,
  asked_by: Text,
  status: RunStatus,
  ended_early_at: Text?,
  stopped_by: Text?,
  borrowed: List<LoanView>?,
}

pub data LoanView { room: Text, wh: Int }

pub fn loan_views(borrowed: [Loan]) -> List<LoanView> {
  borrowed.map(loan => LoanView { room: loan.room, wh: loan.energy.ceil_div(60) })
}

pub fn run_views(state: State, runs: [Run]) -> List<RunView> {
  runs.map(each => run(state, each.id))
}

pub fn run(state: State, id: Str) -> RunView {
  record = state.records.get(id) else panic("every run has a record")
  borrowed = state.standing_loans(record)
  RunView {
    id,
    equipment: record.run.equipment,
    room: record.run.room,
    watts: record.run.watts,
    priority: record.run.priority,
    starts_at: kenyan_time(record.run.start),
    ends_at: kenyan_time(record.run.end),
    asked_by: record.asked_by,
    status: run_status(state, record),
    ended_early_at: record.ended.map(((at, _)) => kenyan_time(at)),
    stopped_by: if record.ended is some((_, :stopped(name))) { name } else { none },
    borrowed: if borrowed.is_empty() { none } else { loan_views(borrowed) },
  }
}

fn run_status(state: State, record: Record) -> RunStatus {
  match record.ended {
    some((_, :stopped(_))) => :stopped
    some((_, :withdrawn)) => :withdrawn
    some((_, :grid_restored)) => :grid_restored
    none if not state.permitted.has(record.run) => :finished
    none => if state.now < record.run.start { :booked } else { :running }
  }
}
