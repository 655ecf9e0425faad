// Each room's part of the spare energy, and how much of that it has left.
part of state

// The whole outage's spare energy. What has been used is shared out too, so that a room can't get
// more by asking for a little at a time.
spec fn State.pool(self, outlook: Outlook) -> Int {
  shares.spare_in(outlook) + @rooms.entries().sum(((name, _)) => @used_by(name))
}

spec fn State.all_shares(self) -> Int { @rooms.entries().sum(((_, room)) => room.share) }

spec fn State.allowance_for(self, share: Int, outlook: Outlook) -> Int {
  if @all_shares() == 0 { 0 } else { @pool(outlook) * share / @all_shares() }
}

spec fn State.is_within_share(self, room: Text, energy: Int, outlook: Outlook) -> Bool {
  @rooms.row(room) is some(listed)
    and if listed.share == 0 {
      energy <= 0
    } else {
      energy * @all_shares() <= @pool(outlook) * listed.share
    }
}

// Each room's part of the pool.
pub fn State.allowances(self, outlook: Outlook) -> Map<Text, Int> {
  claim every name: Text {
    if @rooms.row(name) is not none { result.has(name) }
  }

  claim every name, part in result {
    @rooms.row(name) is some(room) and part == @allowance_for(room.share, outlook)
  }

  claim every name, part in result { @is_within_share(name, part, outlook) }

  rooms = @rooms.all().to_list()
  pool = shares.spare_energy(outlook) + rooms.sum(((name, _)) => @used_by(name))
  all_shares = rooms.sum(((_, room)) => Int(room.share))
  prove pool == @pool(outlook)
  prove all_shares == @all_shares()
  Map.of(rooms, ((name, room)) => (name, shares.allowance(pool, room.share, all_shares)))
}

pub fn State.used_by(self, room: Str) -> Int { @outage?.used.get(room) else 0 }

// How much of its allowance a room has given up.
spec fn State.committed_by(self, room: Text) -> Int {
  @used_by(room)
    + shares.booked_by(room, @permitted, @now)
    + @ledger.lent_by(room)
    - @ledger.borrowed_by(room)
}

spec fn State.balance_of(self, room: Text, outlook: Outlook) -> Int? {
  @allowance_for(try @rooms.row(room)?.share, outlook) - @committed_by(room)
}

// Each room's free energy, but under 0 if the room has overspent.
fn State.balances(self, outlook: Outlook) -> Map<Text, Int> {
  claim every room: Text { result.get(room) == @balance_of(room, outlook) }

  var balances = Map<Text, Int>()
  for room, allowance in @allowances(outlook) {
    spent = @used_by(room) + shares.booked_energy(room, @permitted, @now)
    balances[room] = allowance + @ledger.borrowed_by(room) - @ledger.lent_by(room) - spent
  }

  balances
}
