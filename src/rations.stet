// Answers a request to run something.
import ./forecast { Outlook, Run, is_safe }
import ./shares

// All that a request is judged by, apart from the runs that are already permitted.
pub data Budget {
  outlook: Outlook,
  unused_share: Int,  // the watt-minutes of its allowance that the asking room hasn't yet used
}

pub type Refusal = already_permitted | over_wattage | battery_too_low | over_room_share
pub type Answer = yes | no(Refusal)

pub fn clash(a: Run, b: Run) -> Bool {
  a.equipment == b.equipment and a.start < b.end and b.start < a.end
}

// Rules 1, 2 and 4 in NOTES.md, and that equipment can't be on twice at once.
pub spec fn is_allowed(budget: Budget, permitted: [Run], wanted: Run) -> Bool {
  is_safe(budget.outlook, permitted + [wanted])
    and shares.booked_by(wanted.room, permitted + [wanted], budget.outlook.now)
      <= budget.unused_share
    and every run in permitted { not clash(run, wanted) }
}

fn refusal(budget: Budget, permitted: [Run], wanted: Run) -> Refusal? {
  claim (result is none) == is_allowed(budget, permitted, wanted)

  if permitted.any(run => clash(run, wanted)) { return :already_permitted }
  runs = permitted + [wanted]
  match budget.outlook.shortage(runs) {
    some(:over_wattage) => :over_wattage
    some(:battery_too_low) => :battery_too_low
    none => {
      booked = shares.booked_energy(wanted.room, runs, budget.outlook.now)
      if booked > budget.unused_share { :over_room_share } else { none }
    }
  }
}

pub fn answer(budget: Budget, permitted: [Run], wanted: Run) -> Answer {
  claim (result is :yes) == is_allowed(budget, permitted, wanted)

  reason = refusal(budget, permitted, wanted) else return :yes
  :no(reason)
}
