// Small clinics for the tests of the rules.
import ./forecast { Minute, Outlook, Priority, Run, System, Watts }

// 18:00 in Kenya, on the first day of 1970.
pub const dusk: Minute = 15 * 60

// 1,000 Wh with a floor of 20%, a limit of 1,000 W, and 400 W of sun from 08:00 to 16:00.
pub fn small_system() -> System {
  var solar_watts: [Watts; 24] = [0; 24]
  for hour in 8..16 { solar_watts[hour] = 400 }
  System { capacity_wh: 1_000, floor_percent: 20, max_watts: 1_000, solar_watts }
}

// The refrigerator draws 50 W.
pub fn outlook_at(now: Minute, charge_wh: Int, hours: Int) -> Outlook {
  Outlook {
    system: small_system(),
    essential_watts: 50,
    now,
    charge: charge_wh * 60,
    until: now + hours * 60,
  }
}

pub fn run_of(name: Str, watts: Watts, start: Minute, minutes: Int, priority: Priority = 1) -> Run {
  Run { id: name, equipment: name, room: "ward", watts, priority, start, end: start + minutes }
}
