// Lends rooms' free energy to another room's run. It's all in watt-minutes.
import ./forecast { Minute, Run }
import ./shares

// `room` is the lender.
pub data Loan { room: Text, energy: Int } where energy > 0

pub spec fn lent_in(loans: [Loan], room: Text) -> Int {
  loans.sum(loan => if loan.room == room { loan.energy } else { 0 })
}

pub fn total(loans: [Loan]) -> Int { loans.sum(loan => loan.energy) }

pub data Lender { room: Text, keep: Size }

// All that a run can be paid from.
pub data Funds {
  now: Minute,
  balances: Map<Text, Int>,    // A room's balance is its free energy, but can be under 0.
  lenders: List<Lender> = [],  // in the order that they're drained
}

// What stopping a permitted run would add to a room's balance.
pub spec fn freed_by(funds: Funds, run: Run, room: Text) -> Int {
  if run.room == room { run.watts * max(0, run.end - max(run.start, funds.now)) } else { 0 }
}

// A room's free energy, once these runs are stopped.
pub spec fn free_in(funds: Funds, room: Text, stopped: [Run]) -> Int {
  max(0, (funds.balances.get(room) else 0) + stopped.sum(run => freed_by(funds, run, room)))
}

spec fn lendable(funds: Funds, lender: Lender, stopped: [Run]) -> Int {
  max(0, free_in(funds, lender.room, stopped) - lender.keep)
}

// What the run's own room can't pay for.
spec fn missing_for(funds: Funds, wanted: Run, stopped: [Run]) -> Int {
  max(0, wanted.watts * max(0, wanted.end - wanted.start) - free_in(funds, wanted.room, stopped))
}

pub spec fn can_pay(funds: Funds, wanted: Run, stopped: [Run]) -> Bool {
  missing_for(funds, wanted, stopped)
    <= funds.lenders.sum(lender => lendable(funds, lender, stopped))
}

// Returns the loans that the run would take, or none if the lenders can't cover it all.
pub fn Funds.loans_for(self, wanted: Run, stopped: [Run] = []) -> List<Loan>? {
  claim (result is not none) == can_pay(self, wanted, stopped)
  claim if result is some(loans) { total(loans) == missing_for(self, wanted, stopped) }

  balances = @balances_without(stopped)
  var missing = shares.unspent(wanted, wanted.start) - free_energy(balances, wanted.room)
  var loans = List<Loan>()
  for lender in @lenders {
    energy = min(missing, free_energy(balances, lender.room) - lender.keep)
    if energy > 0 {
      loans.push(Loan { room: lender.room, energy })
      missing -= energy
    }
  }

  if missing > 0 { none } else { loans }
}

fn Funds.balances_without(self, stopped: [Run]) -> Map<Text, Int> {
  claim every room: Text {
    max(0, result.get(room) else 0) == free_in(self, room, stopped)
  }

  var balances = copy @balances
  for run in stopped {
    balances.get_or_insert(run.room, 0) += shares.unspent(run, @now)
  }

  balances
}

fn free_energy(balances: Map<Text, Int>, room: Text) -> Int { max(0, balances.get(room) else 0) }
