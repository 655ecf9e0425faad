// Lends rooms' free energy to another room's run, and gives back what the run doesn't take. It's
// all in watt-minutes.
import server/store
import ./forecast { Minute, Run }
import ./shares

// `room` is the lender.
pub data Loan { room: Text, energy: Int } where energy > 0

pub spec fn lent_in(loans: [Loan], room: Text) -> Int {
  loans.sum(loan => if loan.room == room { loan.energy } else { 0 })
}

pub spec fn energy_in(loans: [Loan]) -> Int { loans.sum(loan => loan.energy) }

pub fn total(loans: [Loan]) -> Int {
  claim result == energy_in(loans)

  loans.sum(loan => loan.energy)
}

// A run's loans once it has ended early. Both lists are in the order taken.
pub data Settlement { standing: List<Loan>, returned: List<Loan> }

// The energy that a run won't now take goes back to its lenders, the last one first.
pub fn settle(loans: [Loan], unspent: Int) -> Settlement {
  claim if unspent >= 0 { energy_in(result.returned) == min(unspent, energy_in(loans)) }
  claim every room: Text {
    lent_in(result.standing, room) + lent_in(result.returned, room) == lent_in(loans, room)
  }

  // Of the loans that stand, only the last can have been cut.
  claim result.standing.size <= loans.size and every i, loan in result.standing {
    loan.room == loans[i].room and (loan == loans[i] or i == result.standing.size - 1)
  }

  var taken = total(loans) - unspent, standing = List<Loan>(), returned = List<Loan>()
  for at, loan in loans {
    invariant taken == energy_in(loans) - unspent - energy_in(loans[..at])
    invariant energy_in(returned) == min(max(-taken, 0), energy_in(loans[..at]))
    invariant standing.size <= at and (taken <= 0 or standing == loans[..at])

    stands = taken.clamp(0, loan.energy)
    if stands > 0 { standing.push(Loan { ..loan, energy: stands }) }
    if stands < loan.energy { returned.push(Loan { ..loan, energy: loan.energy - stands }) }
    taken -= loan.energy
  }

  Settlement { standing, returned }
}

// What each room has borrowed and lent. Rule 12 in NOTES.md says that the totals are equal.
pub type Ledger {
  pub readonly borrowed: Map<Text, Int> = Map(),
  pub readonly lent: Map<Text, Int> = Map(),
} where borrowed.values().sum() == lent.values().sum()

pub Ledger is store.Row

pub fn Ledger.new() -> Ledger { Ledger {} }

pub fn Ledger.borrowed_by(self, room: Str) -> Int { @borrowed.get(room) else 0 }

pub fn Ledger.lent_by(self, room: Str) -> Int { @lent.get(room) else 0 }

pub fn Ledger.total(self) -> Int { @lent.values().sum() }

pub fn Ledger.lend(edit self, borrower: Text, loans: [Loan]) {
  claim @has_posted(old self, borrower, loans, sign: 1)

  @post(borrower, loans, sign: 1)
}

pub fn Ledger.repay(edit self, borrower: Text, returned: [Loan]) {
  claim @has_posted(old self, borrower, returned, sign: -1)

  @post(borrower, returned, sign: -1)
}

// Whether this is `before` with the loans added, or taken away if `sign` is -1.
spec fn Ledger.has_posted(self, before: Ledger, borrower: Text, loans: [Loan], sign: Int) -> Bool {
  every room: Text {
    @lent_by(room) == before.lent_by(room) + sign * lent_in(loans, room)
      and @borrowed_by(room)
        == before.borrowed_by(room) + if room == borrower { sign * energy_in(loans) } else { 0 }
  }
}

fn Ledger.post(edit self, borrower: Text, loans: [Loan], sign: Int) {
  claim @has_posted(old self, borrower, loans, sign)

  for at, loan in loans {
    invariant @has_posted(old self, borrower, loans[..at], sign)

    @add(borrower, loan.room, sign * loan.energy)
  }
}

fn Ledger.add(edit self, borrower: Text, lender: Text, energy: Int) {
  claim every room: Text {
    @borrowed_by(room) == (old self).borrowed_by(room) + (if room == borrower { energy } else { 0 })
      and @lent_by(room) == (old self).lent_by(room) + if room == lender { energy } else { 0 }
  }

  @borrowed.get_or_insert(borrower, 0) += energy
  @lent.get_or_insert(lender, 0) += energy

  // So the test of the type's `where` never fails.
  prove @borrowed.values().sum() == @lent.values().sum()
}

pub data Lender { room: Text, keep: Size }

// All that a run can be paid from.
pub data Funds {
  now: Minute,
  balances: Map<Text, Int>,  // A room's balance is its free energy, but can be under 0.
  lenders: List<Lender> = [],  // in the order that they're drained
  returns: Map<Run, List<Loan>> = Map(),  // what stopping a permitted run would give back
}

// What stopping a permitted run would add to a room's balance.
pub spec fn freed_by(run: Run, returned: [Loan], now: Int, room: Text) -> Int {
  unspent = run.watts * max(0, run.end - max(run.start, now))
  lent_in(returned, room) + if run.room == room { unspent - energy_in(returned) } else { 0 }
}

spec fn freed_in(funds: Funds, room: Text, stopped: [Run]) -> Int {
  stopped.sum(run => freed_by(run, funds.returns.get(run) else [], funds.now, room))
}

// A room's free energy, once these runs are stopped.
pub spec fn free_in(funds: Funds, room: Text, stopped: [Run]) -> Int {
  max(0, (funds.balances.get(room) else 0) + freed_in(funds, room, stopped))
}

pub spec fn lendable(funds: Funds, lender: Lender, stopped: [Run]) -> Int {
  max(0, free_in(funds, lender.room, stopped) - lender.keep)
}

// What the run's own room can't pay for.
pub spec fn missing_for(funds: Funds, wanted: Run, stopped: [Run]) -> Int {
  max(0, wanted.watts * max(0, wanted.end - wanted.start) - free_in(funds, wanted.room, stopped))
}

pub spec fn can_pay(funds: Funds, wanted: Run, stopped: [Run]) -> Bool {
  missing_for(funds, wanted, stopped)
    <= funds.lenders.sum(lender => lendable(funds, lender, stopped))
}

// Returns the loans that the run would take, or none if the lenders can't cover it all.
pub fn Funds.loans_for(self, wanted: Run, stopped: [Run] = []) -> List<Loan>? {
  claim (result is not none) == can_pay(self, wanted, stopped)
  claim if result is some(loans) { energy_in(loans) == missing_for(self, wanted, stopped) }

  // Only the lenders lend, and each no more than it can spare.
  claim if result is some(loans) and @lenders.all_distinct(lender => lender.room) {
    every room: Text {
      lent_in(loans, room) == 0 or any lender in @lenders {
        lender.room == room and 0 < lent_in(loans, room) <= lendable(self, lender, stopped)
      }
    }
  }

  balances = @balances_without(stopped)
  var missing = shares.unspent(wanted, wanted.start) - free_energy(balances, wanted.room)
  var loans = List<Loan>()
  spec needed = missing_for(self, wanted, stopped)
  for at, lender in @lenders {
    invariant energy_in(loans) + max(missing, 0) == needed
    invariant max(missing, 0)
      == max(0, needed - @lenders[..at].sum(each => lendable(self, each, stopped)))
    invariant if @lenders.all_distinct(each => each.room) {
      every room: Text {
        lent_in(loans, room) == 0 or any i in 0..at {
          @lenders[i].room == room
            and 0 < lent_in(loans, room) <= lendable(self, @lenders[i], stopped)
        }
      }
    }

    energy = min(missing, free_energy(balances, lender.room) - lender.keep)
    if energy > 0 {
      loans.push(Loan { room: lender.room, energy })
      missing -= energy
    }
  }

  if missing > 0 { none } else { loans }
}

fn Funds.balances_without(self, stopped: [Run]) -> Map<Text, Int> {
  claim every room: Text {
    max(0, result.get(room) else 0) == free_in(self, room, stopped)
  }

  var balances = copy @balances
  for at, run in stopped {
    invariant every room: Text {
      (balances.get(room) else 0)
        == (@balances.get(room) else 0) + freed_in(self, room, stopped[..at])
    }

    returned = @returns.get(run) else []
    spec earlier = balances
    for i, loan in returned {
      invariant every room: Text {
        (balances.get(room) else 0) == (earlier.get(room) else 0) + lent_in(returned[..i], room)
      }

      balances.get_or_insert(loan.room, 0) += loan.energy
    }

    balances.get_or_insert(run.room, 0) += shares.unspent(run, @now) - total(returned)
  }

  balances
}

fn free_energy(balances: Map<Text, Int>, room: Text) -> Int { max(0, balances.get(room) else 0) }
