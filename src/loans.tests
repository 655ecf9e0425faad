import ./samples { dusk, run_of }

// What the ward's run takes, when the lab has 50 free and keeps 20, and the theatre has 40.
fn loans_for(energy: Int, ward_balance: Int) -> List<(Text, Int)>? {
  funds = Funds {
    now: dusk,
    balances: Map.of_pairs([("ward", ward_balance), ("hall", -5), ("lab", 50), ("theatre", 40)]),
    lenders: [
      Lender { room: "hall", keep: 0 },
      Lender { room: "lab", keep: 20 },
      Lender { room: "theatre", keep: 0 },
    ],
  }

  funds.loans_for(run_of("fan", 1, dusk, energy)).map(loans => pairs(loans))
}

fn pairs(loans: [Loan]) -> List<(Text, Int)> { loans.map(loan => (loan.room, loan.energy)) }

test "a run takes its room's free energy, and then drains one lender at a time" {
  expect loans_for(100, ward_balance: 100) == []
  expect loans_for(101, ward_balance: 100) == [("lab", 1)]
  expect loans_for(130, ward_balance: 100) == [("lab", 30)]
  expect loans_for(170, ward_balance: 100) == [("lab", 30), ("theatre", 40)]
  expect loans_for(171, ward_balance: 100) is none
}

test "stopping a run frees what it has yet to take, after what its room has overspent" {
  funds = Funds { now: dusk, balances: Map.of_pairs([("ward", -10)]) }
  lamp = run_of("lamp", 2, dusk - 5, 25)
  expect funds.loans_for(run_of("fan", 1, dusk, 30), stopped: [lamp]) == []
  expect funds.loans_for(run_of("fan", 1, dusk, 31), stopped: [lamp]) is none
}

test "a run doesn't borrow what its room has overspent" {
  expect loans_for(10, ward_balance: -500) == [("lab", 10)]
}

test "what a run won't take goes back to its last lender first, up to what each lent" {
  (unspent, standing, returned): (Int, List<(Text, Int)>, List<(Text, Int)>) = each(
    (0, [("ward", 5), ("lab", 3)], []),
    (2, [("ward", 5), ("lab", 1)], [("lab", 2)]),
    (3, [("ward", 5)], [("lab", 3)]),
    (4, [("ward", 4)], [("ward", 1), ("lab", 3)]),
    (9, [], [("ward", 5), ("lab", 3)]),
  )

  settled = settle([Loan { room: "ward", energy: 5 }, Loan { room: "lab", energy: 3 }], unspent)
  expect pairs(settled.standing) == standing and pairs(settled.returned) == returned
}
