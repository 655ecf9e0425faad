// A slow, plain clinic, written from NOTES.md, that main.tests compares the server with. It uses
// none of the server's code. Energy is in watt-minutes, and a room is 0 or 1.
pub data Item { room: Int, watts: Int, priority: Int }  // A priority of 0 is essential.
pub data Permit { id: Text, name: Text, item: Item, start: Int, end: Int }
pub data Plant { capacity_wh: Int, floor_percent: Int, max_watts: Int, sun_watts: Int }

pub data Model {
  now: Int,
  plant: Plant,
  fridge_watts: Int,
  shares: [Int; 2],
  items: Map<Text, Item>,
  until: Int,
  charge: Int? = none,
  read_at: Int = 0,
  used: [Int; 2] = [0, 0],
  permitted: List<Permit> = [],  // in the order that they were asked for
  switch_off: List<Permit> = [],
}

fn Model.sun(self, minute: Int) -> Int {
  if 8 <= (minute / 60 + 3) % 24 < 16 { @plant.sun_watts } else { 0 }
}

fn Model.floor(self) -> Int {
  (@plant.capacity_wh * 60 * @plant.floor_percent).ceil_div(100)
}

pub fn Model.essential_watts(self) -> Int {
  @fridge_watts + @items.values().sum(item => if item.priority == 0 { item.watts } else { 0 })
}

fn Model.load(self, runs: [Permit], minute: Int) -> Int {
  @essential_watts()
    + runs.sum(run => if run.start <= minute < run.end { run.item.watts } else { 0 })
}

fn Model.charge_after(self, charge: Int, runs: [Permit], minute: Int) -> Int {
  min(charge + @sun(minute) - @load(runs, minute), @plant.capacity_wh * 60)
}

fn Model.is_safe(self, runs: [Permit]) -> Bool {
  var charge = @charge else return false, minute = @now
  while minute < @until or runs.any(run => minute < run.end) {
    charge = @charge_after(charge, runs, minute)
    if @load(runs, minute) > @plant.max_watts or charge < @floor() { return false }
    minute += 1
  }

  true
}

pub fn Model.lowest_charge(self, present_charge: Int) -> Int {
  var charge = present_charge, lowest = present_charge, minute = @now
  while minute < @until or @permitted.any(run => minute < run.end) {
    charge = @charge_after(charge, @permitted, minute)
    lowest = min(lowest, charge)
    minute += 1
  }

  lowest
}

// Lives through a week with no grid, and returns the first minute that starts below the floor.
pub fn Model.lasts_until(self, present_charge: Int) -> Int? {
  var charge = present_charge
  for minute in @now..=@now + 7 * 24 * 60 {
    if charge < @floor() { return minute }
    charge = @charge_after(charge, @permitted, minute)
  }

  none
}

pub fn Model.pass_a_minute(edit self) {
  @charge = @charge.map(charge => @charge_after(charge, @permitted, @now))
  for run in @permitted {
    if run.start <= @now { @used[run.item.room] += run.item.watts }
  }

  @now += 1
  now = @now
  @permitted.retain(run => now < run.end)
  @switch_off.retain(run => now < run.end)
  @forget_what_may_be_on()
  if @now - @read_at > 30 and @permitted.is_empty() { @charge = none }
}

pub fn Model.read_battery(edit self, percent: Int) {
  @charge = @plant.capacity_wh * 60 * percent / 100
  @read_at = @now
}

pub fn Model.set_plant(edit self, plant: Plant) {
  if @charge is some(charge) and charge > 0 and plant.capacity_wh < @plant.capacity_wh {
    @charge = charge * plant.capacity_wh / @plant.capacity_wh
  }

  @plant = plant
}

// Returns false if the change is refused.
pub fn Model.set_item(edit self, name: Text, item: Item) -> Bool {
  if @permitted.any(run => run.name == name and run.item != item) { return false }
  var changed = copy self
  changed.items[name] = item
  if changed.essential_watts() > @plant.max_watts { return false }

  @items[name] = item
  if item.priority == 0 { @switch_off.retain(run => run.name != name) }
  true
}

pub fn Model.withdraw_until_safe(edit self) {
  while not @permitted.is_empty() and not @is_safe(@permitted) {
    var last = 0
    for i, run in @permitted {
      other = @permitted[last]
      if (run.item.priority, run.start) >= (other.item.priority, other.start) { last = i }
    }

    @switch_off.push(@permitted.remove(last))
  }
}

pub fn Model.allowance(self, room: Int) -> Int {
  var spare = (@charge else panic("there's no reading")) - @floor()
  for minute in @now..@until { spare += @sun(minute) - @essential_watts() }
  pool = max(spare, 0) + @used.sum()
  if @shares[room] == 0 { 0 } else { pool * @shares[room] / @shares.sum() }
}

pub fn Model.booked(self, runs: [Permit], room: Int) -> Int {
  runs
    .filter(run => run.item.room == room)
    .sum(run => run.item.watts * (run.end - max(run.start, @now)))
}

fn overlap(a: Permit, b: Permit) -> Bool {
  a.name == b.name and max(a.start, b.start) < min(a.end, b.end)
}

pub fn Model.takes_requests(self) -> Bool {
  @now < @until and @charge is not none and @now - @read_at <= 30
}

// Whether the run would be allowed beside these, once everything that's withdrawn is off.
pub fn Model.fits(self, wanted: Permit, beside: [Permit]) -> Bool {
  (runs, room) = (beside + [wanted], wanted.item.room)
  not beside.any(run => overlap(run, wanted))
    and @used[room] + @booked(runs, room) <= @allowance(room)
    and @is_safe(runs)
}

// The watts in a minute of this run, if all other equipment is on at the most that it's listed for.
fn Model.worst_load(self, wanted: Permit, minute: Int) -> Int {
  var watts = Map<Text, Int>()
  for run in @permitted + @switch_off {
    if run.start <= minute < run.end {
      watts[run.name] = max(watts.get(run.name) else 0, run.item.watts)
    }
  }

  watts[wanted.name] = wanted.item.watts
  @essential_watts() + watts.values().sum()
}

pub fn Model.allows(self, wanted: Permit) -> Bool {
  for minute in wanted.start..wanted.end {
    if @worst_load(wanted, minute) > @plant.max_watts { return false }
  }

  @fits(wanted, @permitted)
}

pub fn Model.withdrawn_during(self, wanted: Permit) -> List<Text> {
  @switch_off
    .filter(
      run => run.name != wanted.name and max(run.start, wanted.start) < min(run.end, wanted.end)
    )
    .map(run => run.id)
}

pub fn Permit.at(self, start: Int) -> Permit {
  Permit { ..self, start, end: start + @end - @start }
}

pub fn Model.later_start(self, wanted: Permit) -> Int? {
  for start in wanted.start + 1..@until {
    if start % 15 == 0 and @allows(wanted.at(start)) { return start }
  }

  none
}

pub fn Model.permit(edit self, run: Permit) {
  @permitted.push(run)
  @forget_what_may_be_on()
}

// Drops each withdrawn run whose equipment is permitted in that run's next minute.
fn Model.forget_what_may_be_on(edit self) {
  @switch_off = @switch_off.filter(off => {
    next = max(off.start, @now)
    not @permitted.any(run => run.name == off.name and run.start <= next < run.end)
  })
}

pub fn Model.stop(edit self, id: Str) {
  @permitted.retain(run => run.id != id)
  @switch_off.retain(run => run.id != id)
}
