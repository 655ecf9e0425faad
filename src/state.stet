// The stored data. The parts below change it, and rules.stet checks every change.
part allowances, borrowing, changes, permissions, rules, withdrawals

import error
import server/saved_state { Tx }
import server/store
import ./access
import ./forecast { Minute, Outlook, Percent, Priority, Run, System, Watts }
import ./loans { Funds, Ledger, Lender, Loan }
import ./rations { Decision }
import ./shares
import ./shedding
import ./times
import ./wattage { WorstCase }

const name_bytes = ascii_set("abcdefghijklmnopqrstuvwxyz0123456789-")

pub type Name = Text where 1 <= it.size <= 40 and it.bytes.all(byte => name_bytes.has(byte))

// A room's part of the spare energy, as a weight that's compared with the other rooms'.
pub type Share = Int where 0 <= it <= 1_000

// The watt-hours of its free energy that a room never lends.
pub type Keep = Int where 0 <= it <= 10_000_000
pub data Room { share: Share, keep_wh: Keep = 0 }

// Essential equipment is always on. The rest needs permission during an outage.
pub type Importance = essential | rationed(Priority)
pub data Equipment { room: Text, watts: Watts, importance: Importance }

// `charge` is in watt-minutes. It starts from the last reading, and follows the plan from there.
pub data Battery { reported_percent: Percent, reported_at: Minute, charge: Int }

// `used` is the watt-minutes that each room's runs have taken since the outage was declared.
pub data Outage { until: Minute, used: Map<Text, Int> = Map() }

pub type RunMinutes = Int where 1 <= it <= 24 * 60

// Why a permission ended before its time. `stopped` has the name of whoever gave it back.
pub type Ending = stopped(Text) | withdrawn | grid_restored

pub data Record {
  run: Run,
  asked_by: Text,
  ended: (Minute, Ending)? = none,
  given_back: Int = 0,  // the watt-minutes that went back to its lenders
}

pub type State {
  pub readonly system: System? = none,
  pub rooms: store.Table<Text, Room> = store.Table(),
  pub equipment: store.Table<Text, Equipment> = store.Table(),
  pub readonly records: store.Table<Text, Record> = store.Table(),  // of every permission, by id

  // The loans that a run took, in order. They're kept apart from its record and never rewritten, so
  // that withdrawing many runs is still a small enough change for a full store (rule 8).
  pub readonly borrowed: store.Table<Text, List<Loan>> = store.Table(),

  // The fields below are as of this minute.
  pub readonly now: Minute = 0,
  pub readonly battery: Battery? = none,
  pub readonly outage: Outage? = none,
  pub readonly permitted: List<Run> = [],      // running now, or booked for later
  pub readonly withdrawn: List<Run> = [],      // still to be switched off or cancelled
  pub readonly ledger: Ledger = Ledger.new(),  // of this outage's loans

  // The ids that were in `withdrawn` when the clock was last set back.
  pub readonly may_have_begun: Set<Text> = Set(),
}

pub State is store.Tables

pub const database = saved_state.Database<State>.new()

spec fn State.has_setup_of(self, other: State) -> Bool {
  @system == other.system
    and identical(@rooms, other.rooms)
    and identical(@equipment, other.equipment)
}

spec fn State.essential_load(self) -> Int {
  @equipment.entries()
    .sum(((_, item)) => if item.importance is :essential { item.watts } else { 0 })
}

pub fn State.essential_watts(self) -> Int {
  claim result == @essential_load()
  claim every name: Text {
    if @equipment.row(name) is some(item) and item.importance is :essential { item.watts <= result }
  }

  @equipment.all()
    .values()
    .sum(item => if item.importance is :essential { Int(item.watts) } else { 0 })
}

fn State.is_essential(self, name: Str) -> Bool {
  @equipment.get(name)?.importance is some(:essential)
}
