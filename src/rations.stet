// Answers a request to run something.
import ./forecast { Outlook, Run, is_safe }

pub type Refusal = already_permitted | over_wattage | battery_too_low
pub type Answer = yes | no(Refusal)

pub fn clash(a: Run, b: Run) -> Bool {
  a.equipment == b.equipment and a.start < b.end and b.start < a.end
}

pub spec fn is_allowed(outlook: Outlook, permitted: [Run], wanted: Run) -> Bool {
  is_safe(outlook, permitted + [wanted]) and every run in permitted { not clash(run, wanted) }
}

fn refusal(outlook: Outlook, permitted: [Run], wanted: Run) -> Refusal? {
  claim (result is none) == is_allowed(outlook, permitted, wanted)

  if permitted.any(run => clash(run, wanted)) { return :already_permitted }
  match try outlook.shortage(permitted + [wanted]) {
    :over_wattage => :over_wattage
    :battery_too_low => :battery_too_low
  }
}

pub fn answer(outlook: Outlook, permitted: [Run], wanted: Run) -> Answer {
  claim (result is :yes) == is_allowed(outlook, permitted, wanted)

  reason = refusal(outlook, permitted, wanted) else return :yes
  :no(reason)
}
