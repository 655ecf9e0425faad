// Which rooms lend to a run, and what becomes of its loans.
part of state

// Rule 13 in NOTES.md.
spec fn State.may_lend(self, room: Text, wanted: Run) -> Bool {
  room != wanted.room and every (_, item) in @equipment.entries() {
    if item.room == room and item.importance is :rationed(priority) { priority > wanted.priority }
  }
}

// The rooms that may lend to this run, in the order that they're drained.
fn State.lenders_to(self, wanted: Run) -> List<Lender> {
  claim result.all_distinct(lender => lender.room)
  claim every lender in result {
    @may_lend(lender.room, wanted)
      and @rooms.row(lender.room) is some(room)
      and lender.keep == room.keep_wh * 60
  }

  claim every (name, _) in @rooms.entries() {
    if @may_lend(name, wanted) { result.any(lender => lender.room == name) }
  }

  equipment = @equipment.all().values()
  @rooms.all()
    .to_list()
    .map(((name, room)) => (name, room.keep_wh, top_priority(equipment, name)))
    .filter(((name, _, top)) => name != wanted.room and top > wanted.priority)
    .sorted_by(((name, _, top)) => (-top, name[..]))
    .map(((name, keep_wh, _)) => Lender { room: name, keep: keep_wh * 60 })
}

// The priority of a room's most important equipment. A room with none comes after every priority.
fn top_priority(equipment: [Equipment], room: Text) -> Int {
  claim every wanted: Priority {
    (result > wanted) == every item in equipment {
      if item.room == room and item.importance is :rationed(priority) { priority > wanted }
    }
  }

  var top = Int.max_value()
  for item in equipment {
    if item.room == room and item.importance is :rationed(priority) { top = min(top, priority) }
  }

  top
}

// Returns the loans that a request would take with `borrow`, or none if it would still be refused.
pub fn State.could_borrow(self, wanted: Run) -> List<Loan>? {
  claim if @outlook() is some(known) {
    offer = @budget_for(wanted, true, known)
    result
      == if rations.is_allowed(offer, @permitted, wanted) {
        offer.funds.loans_for(wanted)
      } else {
        none
      }
  }

  budget = @budget_for(wanted, may_borrow: true, outlook: try @outlook())
  if rations.allows(budget, @permitted, wanted) { budget.funds.loans_for(wanted) } else { none }
}

fn State.loans_of(self, run: Run) -> List<Loan> { @borrowed.get(run.id) else [] }

// A run's loans, less what was given back.
pub fn State.standing_loans(self, record: Record) -> List<Loan> {
  loans.settle(@loans_of(record.run), record.given_back).standing
}

// What becomes of a run's loans if it takes no more energy after `charged_until`.
fn State.settle(self, run: Run, charged_until: Minute) -> loans.Settlement {
  loans.settle(@loans_of(run), shares.unspent(run, charged_until))
}

// What a new run with these loans costs a room.
spec fn paid_by(room: Text, wanted: Run, borrowed: [Loan]) -> Int {
  own_part = wanted.watts * max(0, wanted.end - wanted.start) - loans.energy_in(borrowed)
  loans.lent_in(borrowed, room) + if room == wanted.room { own_part } else { 0 }
}

proof fn loans_are_fair(
  state: State,
  wanted: Run,
  may_borrow: Bool,
  outlook: Outlook,
  funds: Funds,
  borrowed: [Loan],
) {
  require every room: Text { funds.balances.get(room) == state.balance_of(room, outlook) }
  require every lender in funds.lenders {
    may_borrow
      and state.may_lend(lender.room, wanted)
      and state.rooms.row(lender.room) is some(room)
      and lender.keep == room.keep_wh * 60
  }

  require loans.energy_in(borrowed) == loans.missing_for(funds, wanted, [])
  require every room: Text {
    loans.lent_in(borrowed, room) == 0 or any lender in funds.lenders {
      lender.room == room and 0 < loans.lent_in(borrowed, room) <= loans.lendable(funds, lender, [])
    }
  }

  claim every room: Text {
    loans.lent_in(borrowed, room) == 0 or (may_borrow and state.may_lend(room, wanted))
  }

  claim every room: Text {
    kept = if room == wanted.room { 0 } else { (state.rooms.row(room)?.keep_wh else 0) * 60 }
    paid_by(room, wanted, borrowed) <= 0
      or (state.balance_of(room, outlook) is some(balance)
        and paid_by(room, wanted, borrowed) + kept <= balance)
  }
}
