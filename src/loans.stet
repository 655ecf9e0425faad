// Lends rooms' free energy to another room's run. It's all in watt-minutes.
import ./forecast { Run }
import ./shares

// `room` is the lender.
pub data Loan { room: Text, energy: Int } where energy > 0

pub spec fn lent_in(loans: [Loan], room: Text) -> Int {
  loans.sum(loan => if loan.room == room { loan.energy } else { 0 })
}

pub fn total(loans: [Loan]) -> Int { loans.sum(loan => loan.energy) }

pub data Lender { room: Text, keep: Size }

// All that a run can be paid from.
pub data Funds {
  balances: Map<Text, Int>,    // A room's balance is its free energy, but can be under 0.
  lenders: List<Lender> = [],  // in the order that they're drained
}

pub spec fn free_in(funds: Funds, room: Text) -> Int { max(0, funds.balances.get(room) else 0) }

spec fn lendable(funds: Funds, lender: Lender) -> Int {
  max(0, free_in(funds, lender.room) - lender.keep)
}

// What the run's own room can't pay for.
spec fn missing_for(funds: Funds, wanted: Run) -> Int {
  max(0, wanted.watts * max(0, wanted.end - wanted.start) - free_in(funds, wanted.room))
}

pub spec fn can_pay(funds: Funds, wanted: Run) -> Bool {
  missing_for(funds, wanted) <= funds.lenders.sum(lender => lendable(funds, lender))
}

// Returns the loans that the run would take, or none if the lenders can't cover it all.
pub fn Funds.loans_for(self, wanted: Run) -> List<Loan>? {
  claim (result is not none) == can_pay(self, wanted)
  claim if result is some(loans) { total(loans) == missing_for(self, wanted) }

  var missing = shares.unspent(wanted, wanted.start) - free_energy(@balances, wanted.room)
  var loans = List<Loan>()
  for lender in @lenders {
    energy = min(missing, free_energy(@balances, lender.room) - lender.keep)
    if energy > 0 {
      loans.push(Loan { room: lender.room, energy })
      missing -= energy
    }
  }

  if missing > 0 { none } else { loans }
}

fn free_energy(balances: Map<Text, Int>, room: Text) -> Int { max(0, balances.get(room) else 0) }
