// What callers are shown. Energy is in whole watt-hours, and times are Kenyan.
import json { Json }
import ./forecast { Percent }
import ./state { State }
import ./times { kenyan_time }

pub data Status { now: Text, outage_until: Text?, battery: BatteryView?, essential_watts: Int }

pub Status is Json { writes_null = true }

pub data BatteryView {
  reported_percent: Percent,
  reported_at: Text,
  estimated_wh: Int,
  lowest_wh: Int,         // from now to the end of the plan
  below_floor_at: Text?,  // when the essential loads can no longer be counted on
}

pub BatteryView is Json { writes_null = true }

pub fn status(state: State) -> Status {
  Status {
    now: kenyan_time(state.now),
    outage_until: state.outage.map(outage => kenyan_time(outage.until)),
    battery: battery_view(state),
    essential_watts: state.essential_watts(),
  }
}

fn battery_view(state: State) -> BatteryView? {
  battery = try state.battery
  outlook = try state.outlook()
  charges = outlook.charges([], outlook.planned_minutes([]))
  first_low = charges.find_where(charge => charge < outlook.system.floor())
  BatteryView {
    reported_percent: battery.reported_percent,
    reported_at: kenyan_time(battery.reported_at),
    estimated_wh: stored_wh(battery.charge),
    lowest_wh: stored_wh(charges.min() else panic("a projection has at least the present charge")),
    below_floor_at: first_low.map(elapsed => kenyan_time(outlook.now + elapsed)),
  }
}

// A projection goes on below zero, where a real battery is just empty.
fn stored_wh(charge: Int) -> Int { max(charge, 0) / 60 }
