// The stored data, and the rules that every change to it has to pass.
part allowances, borrowing, changes, permissions, withdrawals

import error
import server/saved_state { Tx }
import server/store
import ./access
import ./forecast { Minute, Outlook, Percent, Priority, Run, System, Watts }
import ./loans { Funds, Ledger, Lender, Loan }
import ./rations { Decision }
import ./shares
import ./shedding
import ./times
import ./wattage { WorstCase }

const name_bytes = ascii_set("abcdefghijklmnopqrstuvwxyz0123456789-")

pub type Name = Text where 1 <= it.size <= 40 and it.bytes.all(byte => name_bytes.has(byte))

// A room's part of the spare energy, as a weight that's compared with the other rooms'.
pub type Share = Int where 0 <= it <= 1_000

// The watt-hours of its free energy that a room never lends.
pub type Keep = Int where 0 <= it <= 10_000_000
pub data Room { share: Share, keep_wh: Keep = 0 }

// Essential equipment is always on. The rest needs permission during an outage.
pub type Importance = essential | rationed(Priority)
pub data Equipment { room: Text, watts: Watts, importance: Importance }

// `charge` is in watt-minutes. It starts from the last reading, and follows the plan from there.
pub data Battery { reported_percent: Percent, reported_at: Minute, charge: Int }

// `used` is the watt-minutes that each room's runs have taken since the outage was declared.
pub data Outage { until: Minute, used: Map<Text, Int> = Map() }

pub type RunMinutes = Int where 1 <= it <= 24 * 60

// Why a permission ended before its time. `stopped` has the name of whoever gave it back.
pub type Ending = stopped(Text) | withdrawn | grid_restored

pub data Record {
  run: Run,
  asked_by: Text,
  ended: (Minute, Ending)? = none,
  given_back: Int = 0,  // the watt-minutes that went back to its lenders
}

pub type State {
  pub readonly system: System? = none,
  pub rooms: store.Table<Text, Room> = store.Table(),
  pub equipment: store.Table<Text, Equipment> = store.Table(),
  pub readonly records: store.Table<Text, Record> = store.Table(),  // of every permission, by id

  // The loans that a run took, in order. They're kept apart from its record and never rewritten, so
  // that withdrawing many runs is still a small enough change for a full store (rule 8).
  pub readonly borrowed: store.Table<Text, List<Loan>> = store.Table(),

  // The fields below are as of this minute.
  pub readonly now: Minute = 0,
  pub readonly battery: Battery? = none,
  pub readonly outage: Outage? = none,
  pub readonly permitted: List<Run> = [],      // running now, or booked for later
  pub readonly withdrawn: List<Run> = [],      // still to be switched off or cancelled
  pub readonly ledger: Ledger = Ledger.new(),  // of this outage's loans

  // The ids that were in `withdrawn` when the clock was last set back.
  pub readonly may_have_begun: Set<Text> = Set(),
}

pub State is store.Tables

pub const database = saved_state.Database<State>.new()

spec fn State.has_setup_of(self, other: State) -> Bool {
  @system == other.system
    and identical(@rooms, other.rooms)
    and identical(@equipment, other.equipment)
}

spec fn State.essential_load(self) -> Int {
  @equipment.entries()
    .sum(((_, item)) => if item.importance is :essential { item.watts } else { 0 })
}

pub fn State.essential_watts(self) -> Int {
  claim result == @essential_load()
  claim every name: Text {
    if @equipment.row(name) is some(item) and item.importance is :essential { item.watts <= result }
  }

  @equipment.all()
    .values()
    .sum(item => if item.importance is :essential { Int(item.watts) } else { 0 })
}

// Whether the battery has no new reading, and no more charge than the plan would have left it with.
spec fn State.has_no_more_charge_than(self, before: State) -> Bool {
  battery = @battery else return true
  was = before.battery else return false
  battery.reported_at == was.reported_at
    and battery.reported_percent == was.reported_percent
    and @now >= before.now
    and battery.charge <= match before.outlook() {
      some(known) => forecast.charge_at(known, before.permitted, @now)
      none => was.charge
    }
}

fn is_battery_raised(before: State, after: State) -> Bool {
  claim result == not after.has_no_more_charge_than(before)

  battery = after.battery else return false
  was = before.battery else return true
  if after.now < before.now { return true }
  elapsed = after.now - before.now
  planned = match before.outlook() {
    some(outlook) => outlook.charges(before.permitted, elapsed)[elapsed]
    none => was.charge
  }

  battery.reported_at != was.reported_at
    or battery.reported_percent != was.reported_percent
    or battery.charge > planned
}

// A room that has overspent can still have a run that takes none of its own energy.
fn State.is_paid_for(self, run: Run) -> Bool {
  outlook = @outlook() else return false
  balance = @balances(outlook).get(run.room) else return false
  balance >= 0 or loans.total(@loans_of(run)) == shares.unspent(run, @now)
}

fn State.has_fair_loans(self, run: Run) -> Bool {
  taken = @loans_of(run)
  if taken.is_empty() { return true }
  balances = @balances(@outlook() else return false)
  able = @lenders_to(run).filter(lender => balances[lender.room] >= lender.keep)
  taken.all(loan => able.any(lender => lender.room == loan.room))
}

fn State.is_clear_of_overload(self, run: Run) -> Bool {
  outlook = @outlook() else return false
  may_be_on = @permitted + wattage.loads(@worst_cases())
  wattage.overloaded_minutes(outlook, may_be_on, run, run.end).is_empty()
}

fn State.is_essential(self, name: Str) -> Bool {
  @equipment.get(name)?.importance is some(:essential)
}

// Whether a list of runs has lost one whose time isn't up.
fn has_shrunk(before: [Run], after: [Run], now: Minute) -> Bool {
  after.size < before.count(run => now < run.end)
}

pub State is saved_state.Stored {
  // Rule 8 in NOTES.md. The store's reserve is small, so no other change may use it up.
  fn add_to_change(before: State, edit after: State, edit tx: Tx) {
    ends_a_run = has_shrunk(before.permitted, after.permitted, after.now)
      or has_shrunk(before.withdrawn, after.withdrawn, after.now)
    is_urgent = ends_a_run or after.now < before.now
    if is_urgent and after.records.size() == before.records.size() { tx.allow_when_full() }
  }

  fn rules(before: State, after: State, edit tx: Tx) {
    State {
      system,
      rooms,
      equipment,
      records,
      borrowed,
      now,
      battery: _,
      outage,
      permitted,
      withdrawn,
      ledger,
      may_have_begun,
    } = after

    is_plan_safe = tx.keeps_rule("the permitted runs are safe", after.is_plan_safe())
    proved require is_plan_safe

    same_setup = system == before.system
      and rooms.all_changes(before.rooms, (_, was, row) => was == row)
      and equipment.all_changes(before.equipment, (_, was, row) => was == row)
    is_technician = tx.role == access.technician_role
    tx.guard_rule("only a technician changes the setup", is_technician or same_setup)

    // Moving the time would move the battery's estimate too.
    follows_clock = now == before.now or now == times.minute_of(tx.now)
    kept_follows_clock = tx.keeps_rule("the saved time comes from the clock", follows_clock)
    proved require kept_follows_clock

    may_report = is_technician or tx.role == access.monitor_role
    kept_battery = tx.keeps_rule(
      "only the monitor or a technician raises the battery's level",
      may_report or not is_battery_raised(before, after),
    )
    proved require kept_battery

    // Without an outage, a plan would only have to last as long as its runs.
    tx.guard_rule(
      "runs are only permitted in an outage",
      permitted.is_empty() or outage is not none,
    )

    is_ending_final = permitted.all(run => records.get(run.id)?.ended is none)
      and records.all_old_rows(before.records, was => {
        was.ended is none and records.get(was.run.id)?.run == was.run
      })

    tx.guard_rule("a permission that has ended never comes back", is_ending_final)

    is_use_kept = outage is none
      or if before.outage is some(was) {
        was.used.all((room, used) => after.used_by(room) >= used)
      } else {
        true
      }

    kept_use = tx.keeps_rule("a room's use counts until the outage ends", is_use_kept)
    proved require kept_use

    tx.guard_rule(
      "a new permission takes only free or borrowed energy",
      permitted.all(run => before.permitted.has(run) or after.is_paid_for(run)),
    )

    tx.guard_rule(
      "a room only lends what it can spare, to more important equipment",
      permitted.all(run => before.permitted.has(run) or after.has_fair_loans(run)),
    )

    newly_borrowed = borrowed.total_change(before.borrowed, taken => loans.total(taken))
      - records.total_change(before.records, record => record.given_back)
    tx.guard_rule(
      "the rooms have lent what the outage's runs have borrowed",
      i128(ledger.total())
        == if outage is none { 0 } else { before.ledger.total() + newly_borrowed },
    )

    tx.guard_rule(
      "a run's loans stand unless it ends early",
      borrowed.all_changes(before.borrowed, (id, _, _) => not before.records.has(id))
        and records.all_changes(
          before.records,
          (_, _, row) => row?.given_back == 0 or row?.ended is not none,
        ),
    )

    tx.guard_rule(
      "a new permission allows for withdrawn equipment",
      permitted.all(run => before.permitted.has(run) or after.is_clear_of_overload(run)),
    )

    tx.guard_rule(
      "a run that was listed when the clock went back may have begun",
      withdrawn.all(
        run => may_have_begun.has(run.id)
          or now >= before.now and not before.may_have_begun.has(run.id)
      ),
    )

    // Data from before this rule may break it, until that run's time is up.
    tx.guard_rule(
      "essential equipment is never to be switched off",
      withdrawn.all(
        run => not after.is_essential(run.equipment)
          or before.is_essential(run.equipment) and before.withdrawn.has(run)
      ),
    )

    // A request may break the rules below, and then gets 409 with the message.
    is_cut_short = before.outage is some(was) and (outage?.until else Int.min_value()) < was.until
    tx.guard_rule(
      "only a technician cuts an outage short",
      is_technician or not is_cut_short,
      message: "Only a technician can cut an outage short.",
    )

    tx.guard_rule(
      "the essential loads are within the wattage limit",
      if system is some(known) { after.essential_watts() <= known.max_watts } else { true },
      message: "The essential loads would be over the system's wattage limit.",
    )

    tx.guard_rule(
      "all equipment is in a listed room",
      equipment.all().values().all(item => rooms.has(item.room)),
      message: "Equipment has to be in a room that's listed.",
    )

    tx.guard_rule(
      "a room with a loan standing is listed",
      ledger.borrowed.all((room, energy) => energy == 0 or rooms.has(room))
        and ledger.lent.all((room, energy) => energy == 0 or rooms.has(room)),
      message: "A room that has borrowed or lent can't be removed until the outage ends.",
    )

    tx.guard_rule(
      "equipment is as it was when it got its permission",
      permitted.all(
        run => equipment.get(run.equipment)
          == Equipment { room: run.room, watts: run.watts, importance: :rationed(run.priority) }
      ),
      message: "Stop this equipment's runs before changing it.",
    )

    tx.guard_rule(
      "there are at most 200 permissions",
      permitted.size <= rations.max_permissions,
      message: "At most 200 runs can be permitted at once.",
    )

    tx.guard_rule(
      "there are at most 100 rooms and 500 pieces of equipment",
      rooms.size() <= 100 and equipment.size() <= 500,
      message: "A clinic can list at most 100 rooms and 500 pieces of equipment.",
    )
  }
}
