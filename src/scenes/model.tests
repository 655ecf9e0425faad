// A slow, plain clinic, written from the rules, that comparison.tests compares the server with. It
// uses none of the server's code. Energy is in watt-minutes, and a room is its place in this list.
pub const room_names: List<Text> = ["ward", "lab", "office", "hall"]

pub data Item { room: Int, watts: Int, priority: Int }  // A priority of 0 is essential.
pub data Permit { id: Text, name: Text, item: Item, start: Int, end: Int, borrows: Bool }
pub data Loan { run_id: Text, borrower: Int, lender: Int, energy: Int }
pub data Plant { capacity_wh: Int, floor_percent: Int, max_watts: Int, sun_watts: Int }

pub data Model {
  now: Int,
  plant: Plant,
  fridge_watts: Int,
  shares: [Int; 4],
  keep_wh: [Int; 4] = [0; 4],
  items: Map<Text, Item>,
  until: Int,
  charge: Int? = none,
  read_at: Int = 0,
  used: [Int; 4] = [0; 4],
  permitted: List<Permit> = [],         // in the order that they were asked for
  withdrawn: List<Permit> = [],         // and still listed, under `switch_off` or `cancel`
  counts_from: Map<Text, Int> = Map(),  // by id, for runs that were listed when the clock went back
  loans: List<Loan> = [],               // of this outage, in the order taken
}

fn Model.sun(self, minute: Int) -> Int {
  if 8 <= (minute / 60 + 3) % 24 < 16 { @plant.sun_watts } else { 0 }
}

fn Model.floor(self) -> Int {
  (@plant.capacity_wh * 60 * @plant.floor_percent).ceil_div(100)
}

pub fn Model.essential_watts(self) -> Int {
  @fridge_watts + @items.values().sum(item => if item.priority == 0 { item.watts } else { 0 })
}

fn Model.load(self, runs: [Permit], minute: Int) -> Int {
  @essential_watts()
    + runs.sum(run => if run.start <= minute < run.end { run.item.watts } else { 0 })
}

fn Model.charge_after(self, charge: Int, runs: [Permit], minute: Int) -> Int {
  min(charge + @sun(minute) - @load(runs, minute), @plant.capacity_wh * 60)
}

fn Model.is_safe(self, runs: [Permit]) -> Bool {
  var charge = @charge else return false, minute = @now
  while minute < @until or runs.any(run => minute < run.end) {
    charge = @charge_after(charge, runs, minute)
    if @load(runs, minute) > @plant.max_watts or charge < @floor() { return false }
    minute += 1
  }

  true
}

pub fn Model.lowest_charge(self, present_charge: Int) -> Int {
  var charge = present_charge, lowest = present_charge, minute = @now
  while minute < @until or @permitted.any(run => minute < run.end) {
    charge = @charge_after(charge, @permitted, minute)
    lowest = min(lowest, charge)
    minute += 1
  }

  lowest
}

// Lives through a week with no grid, and returns the first minute that starts below the floor.
pub fn Model.lasts_until(self, present_charge: Int) -> Int? {
  var charge = present_charge
  for minute in @now..=@now + 7 * 24 * 60 {
    if charge < @floor() { return minute }
    charge = @charge_after(charge, @permitted, minute)
  }

  none
}

pub fn Model.pass_a_minute(edit self) {
  @charge = @charge.map(charge => @charge_after(charge, @permitted, @now))
  for run in @permitted {
    if run.start <= @now { @used[run.item.room] += run.item.watts }
  }

  @now += 1
  now = @now
  @permitted.retain(run => now < run.end)
  @withdrawn.retain(run => now < run.end)
  @forget_what_may_be_on()
  if @now - @read_at > 30 and @permitted.is_empty() { @charge = none }
}

pub fn Model.read_battery(edit self, percent: Int) {
  @charge = @plant.capacity_wh * 60 * percent / 100
  @read_at = @now
}

pub fn Model.set_plant(edit self, plant: Plant) {
  if @charge is some(charge) and charge > 0 and plant.capacity_wh < @plant.capacity_wh {
    @charge = charge * plant.capacity_wh / @plant.capacity_wh
  }

  @plant = plant
}

// Returns false if the change is refused.
pub fn Model.set_item(edit self, name: Text, item: Item) -> Bool {
  if @permitted.any(run => run.name == name and run.item != item) { return false }
  var changed = copy self
  changed.items[name] = item
  if changed.essential_watts() > @plant.max_watts { return false }

  @items[name] = item
  if item.priority == 0 { @withdrawn.retain(run => run.name != name) }
  true
}

pub fn Model.withdraw_until_safe(edit self) {
  while not @permitted.is_empty() and not @is_safe(@permitted) {
    var last = 0
    for i, run in @permitted {
      other = @permitted[last]
      if (run.item.priority, run.start) >= (other.item.priority, other.start) { last = i }
    }

    run = @permitted.remove(last)
    @give_back(run)
    @withdrawn.push(run)
  }
}

pub fn Model.set_clock_back(edit self, minutes: Int) {
  @charge = none
  @withdraw_until_safe()
  @now -= minutes
  for run in @withdrawn { @counts_from[run.id] = @now }
}

pub fn Model.allowance(self, room: Int) -> Int {
  var spare = (@charge else panic("there's no reading")) - @floor()
  for minute in @now..@until { spare += @sun(minute) - @essential_watts() }
  pool = max(spare, 0) + @used.sum()
  if @shares[room] == 0 { 0 } else { pool * @shares[room] / @shares.sum() }
}

pub fn Model.booked(self, runs: [Permit], room: Int) -> Int {
  runs
    .filter(run => run.item.room == room)
    .sum(run => run.item.watts * (run.end - max(run.start, @now)))
}

pub fn Model.borrowed(self, room: Int) -> Int {
  @loans.filter(loan => loan.borrower == room).sum(loan => loan.energy)
}

pub fn Model.lent(self, room: Int) -> Int {
  @loans.filter(loan => loan.lender == room).sum(loan => loan.energy)
}

fn Model.free(self, room: Int) -> Int {
  gone = @lent(room) + @used[room] + @booked(@permitted, room)
  max(@allowance(room) + @borrowed(room) - gone, 0)
}

// Goes through the rooms with no priorities, and then those whose best is 100, 99 and so on.
fn Model.lenders(self, wanted: Item) -> List<Int> {
  var lenders = List<Int>()
  for best in reverse wanted.priority + 1..=101 {
    for room in [3, 1, 2, 0] {  // by name
      outranks = @items.values().any(item => item.room == room and 0 < item.priority < best)
      if room != wanted.room and not outranks { lenders.push_unique(room) }
    }
  }

  lenders
}

pub fn Model.loans_for(self, run: Permit) -> List<Loan>? {
  var rest = @booked([run], run.item.room) - @free(run.item.room), loans = List<Loan>()
  if rest <= 0 { return loans }
  if not run.borrows { return none }
  for lender in @lenders(run.item) {
    spare = @free(lender) - @keep_wh[lender] * 60
    if spare <= 0 { continue }
    loans.push(Loan { run_id: run.id, borrower: run.item.room, lender, energy: min(spare, rest) })
    if spare >= rest { return loans }
    rest -= spare
  }

  none
}

fn Model.give_back(edit self, run: Permit) {
  var left = @booked([run], run.item.room)
  for i in reverse 0..@loans.size {
    if @loans[i].run_id != run.id { continue }
    back = min(left, @loans[i].energy)
    @loans[i].energy -= back
    left -= back
  }

  @loans.retain(loan => loan.energy > 0)
}

fn overlap(a: Permit, b: Permit) -> Bool {
  a.name == b.name and max(a.start, b.start) < min(a.end, b.end)
}

pub fn Model.takes_requests(self) -> Bool {
  @now < @until and @charge is not none and @now - @read_at <= 30
}

// Whether the run would be allowed beside these, once everything else has been stopped.
pub fn Model.fits(self, wanted: Permit, beside: [Permit]) -> Bool {
  var then = copy self
  for run in @permitted {
    if not beside.has(run) { then.stop(run.id) }
  }

  not beside.any(run => overlap(run, wanted))
    and then.loans_for(wanted) is not none
    and @is_safe(beside + [wanted])
}

fn Model.may_be_on(self, run: Permit, minute: Int) -> Bool {
  (@counts_from.get(run.id) else run.start) <= minute < run.end
}

// The watts in a minute of this run, if all other equipment is on at the most that it's listed for.
fn Model.worst_load(self, wanted: Permit, minute: Int) -> Int {
  var watts = Map<Text, Int>()
  for run in @permitted + @withdrawn {
    if @may_be_on(run, minute) {
      most = max(run.item.watts, @items[run.name].watts)
      watts[run.name] = max(watts.get(run.name) else 0, most)
    }
  }

  watts[wanted.name] = wanted.item.watts
  @essential_watts() + watts.values().sum()
}

pub fn Model.allows(self, wanted: Permit) -> Bool {
  for minute in wanted.start..wanted.end {
    if @worst_load(wanted, minute) > @plant.max_watts { return false }
  }

  @fits(wanted, @permitted)
}

pub fn Model.withdrawn_during(self, wanted: Permit) -> List<Text> {
  minutes = List.filled_by(wanted.end - wanted.start, i => wanted.start + i)
  @withdrawn
    .filter(run => run.name != wanted.name and minutes.any(minute => @may_be_on(run, minute)))
    .map(run => run.id)
}

// Staff go by the name, so equipment that has another permission to be on isn't to be switched off.
pub fn Model.list_for(self, id: Str) -> Text {
  listed = (@permitted + @withdrawn).first_where(run => run.id == id) else panic("no such run")
  others = @permitted.filter(run => run.name == listed.name and run.id != id)
  if others.any(run => run.start <= @now) { "cancel" } else { "switch_off" }
}

pub fn Permit.at(self, start: Int) -> Permit {
  Permit { ..self, start, end: start + @end - @start }
}

pub fn Model.is_already_permitted(self, wanted: Permit) -> Bool {
  @permitted.any(run => overlap(run, wanted))
}

// The end from which more time would be offered, unless the grid is due back by then.
fn Model.end_to_offer(self, wanted: Permit) -> Int? {
  if not @is_already_permitted(wanted) { return none }
  for start in wanted.start + 1..@until {
    is_an_end = @permitted.any(run => run.name == wanted.name and run.end == start)
    if is_an_end and not @is_already_permitted(wanted.at(start)) { return start }
  }

  none
}

pub fn Model.answered_for(self, asked: Permit) -> Int? {
  end = try @end_to_offer(asked)
  if @allows(asked.at(end)) { none } else { end }
}

pub fn Model.later_start(self, wanted: Permit) -> Int? {
  if @end_to_offer(wanted) is some(end) { return end }
  for start in wanted.start + 1..@until {
    if start % 15 == 0 and @allows(wanted.at(start)) { return start }
  }

  none
}

pub fn Model.permit(edit self, run: Permit) {
  @loans += @loans_for(run) else panic("that run can't be paid for")
  @permitted.push(run)
  @forget_what_may_be_on()
}

// Drops each withdrawn run whose equipment is permitted in that run's next minute.
fn Model.forget_what_may_be_on(edit self) {
  @withdrawn = @withdrawn.filter(off => {
    next = max(off.start, @now)
    not @permitted.any(run => run.name == off.name and run.start <= next < run.end)
  })
}

pub fn Model.stop(edit self, id: Str) {
  for run in @permitted.filter(run => run.id == id) { @give_back(run) }
  @permitted.retain(run => run.id != id)
  @withdrawn.retain(run => run.id != id)
}
