// The rules that every change has to pass before it's saved. An honest request can break one that
// has a message, and gets 409 with the first such message. Only a bug breaks the others.
part of state

pub State is saved_state.Stored {
  fn add_to_change(before: State, edit after: State, edit tx: Tx) {
    if may_use_reserve(before, after) { tx.allow_when_full() }
  }

  fn rules(before: State, after: State, edit tx: Tx) {
    // These four are also proved of every route, which only works for a rule that's stated here.
    is_plan_safe = tx.keeps_rule("the permitted runs are safe", after.is_plan_safe())
    proved require is_plan_safe

    // Moving the time would move the battery's estimate too.
    follows_clock = after.now == before.now or after.now == times.minute_of(tx.now)
    kept_follows_clock = tx.keeps_rule("the saved time comes from the clock", follows_clock)
    proved require kept_follows_clock

    may_report = tx.role == access.technician_role or tx.role == access.monitor_role
    kept_battery = tx.keeps_rule(
      "only the monitor or a technician raises the battery's level",
      may_report or not is_battery_raised(before, after),
    )
    proved require kept_battery

    kept_use =
      tx.keeps_rule("a room's use counts until the outage ends", is_use_kept(before, after))
    proved require kept_use

    new_permissions = after.permitted.filter(run => not before.permitted.has(run))
    permission_rules(before, after, new_permissions, edit tx)
    loan_rules(before, after, new_permissions, edit tx)
    withdrawn_run_rules(before, after, new_permissions, edit tx)
    role_rules(before, after, edit tx)
    setup_rules(after, edit tx)
  }
}

// Rule 8 in NOTES.md. The store's reserve is small, so no other change may use it up.
fn may_use_reserve(before: State, after: State) -> Bool {
  ends_a_run = has_shrunk(before.permitted, after.permitted, after.now)
    or has_shrunk(before.withdrawn, after.withdrawn, after.now)
  is_clock_set_back = after.now < before.now

  // A yes can take a withdrawn run off the lists too. It's the only change that adds a record.
  gives_permission = after.records.size() != before.records.size()
  (ends_a_run or is_clock_set_back) and not gives_permission
}

// Whether a list of runs has lost one whose time isn't up.
fn has_shrunk(before: [Run], after: [Run], now: Minute) -> Bool {
  after.size < before.count(run => now < run.end)
}

// Whether the battery has no new reading, and no more charge than the plan would have left it with.
spec fn State.has_no_more_charge_than(self, before: State) -> Bool {
  battery = @battery else return true
  was = before.battery else return false
  battery.reported_at == was.reported_at
    and battery.reported_percent == was.reported_percent
    and @now >= before.now
    and battery.charge <= match before.outlook() {
      some(known) => forecast.charge_at(known, before.permitted, @now)
      none => was.charge
    }
}

fn is_battery_raised(before: State, after: State) -> Bool {
  claim result == not after.has_no_more_charge_than(before)

  battery = after.battery else return false
  was = before.battery else return true
  if after.now < before.now { return true }
  elapsed = after.now - before.now
  planned = match before.outlook() {
    some(outlook) => outlook.charges(before.permitted, elapsed)[elapsed]
    none => was.charge
  }

  battery.reported_at != was.reported_at
    or battery.reported_percent != was.reported_percent
    or battery.charge > planned
}

fn is_use_kept(before: State, after: State) -> Bool {
  was = before.outage else return true
  after.outage is none or was.used.all((room, used) => after.used_by(room) >= used)
}

fn permission_rules(before: State, after: State, new_permissions: [Run], edit tx: Tx) {
  State { records, outage, permitted, .. } = after

  // Without an outage, a plan would only have to last as long as its runs.
  tx.guard_rule("runs are only permitted in an outage", permitted.is_empty() or outage is not none)

  is_ending_final = permitted.all(run => records.get(run.id)?.ended is none)
    and records.all_old_rows(before.records, was => {
      was.ended is none and records.get(was.run.id)?.run == was.run
    })

  tx.guard_rule("a permission that has ended never comes back", is_ending_final)

  tx.guard_rule(
    "a new permission takes only free or borrowed energy",
    new_permissions.all(run => after.is_paid_for(run)),
  )

  tx.guard_rule(
    "there are at most 200 permissions",
    permitted.size <= rations.max_permissions,
    message: "At most 200 runs can be permitted at once.",
  )
}

// A room that has overspent can still have a run that takes none of its own energy.
fn State.is_paid_for(self, run: Run) -> Bool {
  outlook = @outlook() else return false
  balance = @balances(outlook).get(run.room) else return false
  balance >= 0 or loans.total(@loans_of(run)) == shares.unspent(run, @now)
}

fn loan_rules(before: State, after: State, new_permissions: [Run], edit tx: Tx) {
  State { records, borrowed, outage, ledger, .. } = after
  tx.guard_rule(
    "a room only lends what it can spare, to more important equipment",
    new_permissions.all(run => after.has_fair_loans(run)),
  )

  newly_borrowed = borrowed.total_change(before.borrowed, taken => loans.total(taken))
    - records.total_change(before.records, record => record.given_back)
  tx.guard_rule(
    "the rooms have lent what the outage's runs have borrowed",
    i128(ledger.total()) == if outage is none { 0 } else { before.ledger.total() + newly_borrowed },
  )

  tx.guard_rule(
    "a run's loans stand unless it ends early",
    borrowed.all_changes(before.borrowed, (id, _, _) => not before.records.has(id))
      and records.all_changes(
        before.records,
        (_, _, row) => row?.given_back == 0 or row?.ended is not none,
      ),
  )
}

fn State.has_fair_loans(self, run: Run) -> Bool {
  taken = @loans_of(run)
  if taken.is_empty() { return true }
  balances = @balances(@outlook() else return false)
  able = @lenders_to(run).filter(lender => balances[lender.room] >= lender.keep)
  taken.all(loan => able.any(lender => lender.room == loan.room))
}

fn withdrawn_run_rules(before: State, after: State, new_permissions: [Run], edit tx: Tx) {
  tx.guard_rule(
    "a new permission allows for withdrawn equipment",
    new_permissions.all(run => after.is_clear_of_overload(run)),
  )

  // A clock that goes back marks every listed run, and the mark stays for as long as it's listed.
  is_clock_set_back = after.now < before.now
  tx.guard_rule(
    "a run that was listed when the clock went back may have begun",
    after.withdrawn.all(run => {
      needs_mark = is_clock_set_back or before.may_have_begun.has(run.id)
      not needs_mark or after.may_have_begun.has(run.id)
    }),
  )

  // Data from before this rule may break it, until that run's time is up.
  tx.guard_rule(
    "essential equipment is never to be switched off",
    after.withdrawn.all(
      run => not after.is_essential(run.equipment)
        or before.is_essential(run.equipment) and before.withdrawn.has(run)
    ),
  )
}

fn State.is_clear_of_overload(self, run: Run) -> Bool {
  outlook = @outlook() else return false
  may_be_on = @permitted + wattage.loads(@worst_cases())
  wattage.overloaded_minutes(outlook, may_be_on, run, run.end).is_empty()
}

fn role_rules(before: State, after: State, edit tx: Tx) {
  is_technician = tx.role == access.technician_role
  same_setup = after.system == before.system
    and after.rooms.all_changes(before.rooms, (_, was, row) => was == row)
    and after.equipment.all_changes(before.equipment, (_, was, row) => was == row)
  tx.guard_rule("only a technician changes the setup", is_technician or same_setup)

  is_cut_short =
    before.outage is some(was) and (after.outage?.until else Int.min_value()) < was.until
  tx.guard_rule(
    "only a technician cuts an outage short",
    is_technician or not is_cut_short,
    message: "Only a technician can cut an outage short.",
  )
}

fn setup_rules(after: State, edit tx: Tx) {
  State { system, rooms, equipment, permitted, ledger, .. } = after
  tx.guard_rule(
    "the essential loads are within the wattage limit",
    if system is some(known) { after.essential_watts() <= known.max_watts } else { true },
    message: "The essential loads would be over the system's wattage limit.",
  )

  tx.guard_rule(
    "all equipment is in a listed room",
    equipment.all().values().all(item => rooms.has(item.room)),
    message: "Equipment has to be in a room that's listed.",
  )

  tx.guard_rule(
    "a room with a loan standing is listed",
    ledger.borrowed.all((room, energy) => energy == 0 or rooms.has(room))
      and ledger.lent.all((room, energy) => energy == 0 or rooms.has(room)),
    message: "A room that has borrowed or lent can't be removed until the outage ends.",
  )

  tx.guard_rule(
    "equipment is as it was when it got its permission",
    permitted.all(
      run => equipment.get(run.equipment)
        == Equipment { room: run.room, watts: run.watts, importance: :rationed(run.priority) }
    ),
    message: "Stop this equipment's runs before changing it.",
  )

  tx.guard_rule(
    "there are at most 100 rooms and 500 pieces of equipment",
    rooms.size() <= 100 and equipment.size() <= 500,
    message: "A clinic can list at most 100 rooms and 500 pieces of equipment.",
  )
}
