import ./samples { dusk, run_of, small_system }

fn at(minute: Minute) -> Moment { Moment.from_seconds(minute * 60) }

const rationed: List<(Text, Equipment)> = [
  ("sterilizer", Equipment { room: "ward", watts: 800, importance: :rationed(1) }),
  ("centrifuge", Equipment { room: "lab", watts: 200, importance: :rationed(2) }),
  ("lamp", Equipment { room: "ward", watts: 40, importance: :rationed(2) }),
  ("fan", Equipment { room: "lab", watts: 120, importance: :rationed(3) }),
]

// An outage from 13:00 to 23:00, with a full battery. The ward has twice the lab's share.
fn clinic_in_outage() -> State {
  var state = State {}
  state.change(at(dusk - 300), present => {
    present.set_system(small_system())
    present.rooms.put("ward", Room { share: 2 })
    present.rooms.put("lab", Room { share: 1 })
    present.equipment.put("fridge", Equipment { room: "ward", watts: 50, importance: :essential })
    for (name, item) in rationed { present.equipment.put(name, item) }
    present.plan_outage(dusk + 300)
    present.record_reading(100)
  })

  state
}

// The routes never break most of the rules, so these tests do it on purpose.
fn broken_rule(before: State, minute: Minute, role: Int, make_edit: fn(edit State)) -> Text? {
  var after = copy before, tx = saved_state.fake_tx("someone", at(minute), role)
  make_edit(edit after)
  saved_state.run_rules(before, after, edit tx)
  tx.broken_rule.map(e => "{e.text()}")
}

fn rules_allow(role: Int, make_edit: fn(edit State)) -> Bool {
  before = clinic_in_outage()
  broken_rule(before, before.now, role, make_edit) is none
}

// At 18:00 the battery is at 90%, and the lamp has just been permitted for an hour.
fn clinic_at_dusk() -> State {
  var state = clinic_in_outage()
  state.change(at(dusk), present => {
    present.record_reading(90)
    expect present.ask(present.run_for("lamp", "lamp", dusk, 59), "amina").answer is :yes
  })

  state
}

// The rule that's broken by an edit at 18:10.
fn broken_later(role: Int, make_edit: fn(edit State)) -> Text? {
  broken_rule(clinic_at_dusk(), dusk + 10, role, state => {
    state.catch_up(dusk + 10)
    make_edit(edit state)
  })
}

fn State.edit_battery(edit self, make_edit: fn(edit Battery)) {
  if edit @battery is some(battery) { make_edit(edit battery) }
}

test "only the monitor or a technician raises the battery's level, or makes it look recent" {
  role = each(0, access.monitor_role, access.nurse_role, access.technician_role)
  rule: Text? = if role == 0 or role == access.nurse_role {
    "only the monitor or a technician raises the battery's level"
  } else {
    none
  }

  expect broken_later(role, _ => {}) is none
  expect broken_later(role, state => state.record_reading(100)) == rule
  expect broken_later(role, state => state.edit_battery(it => it.charge += 1)) == rule
  expect broken_later(role, state => state.edit_battery(it => it.reported_at += 1)) == rule
  expect broken_later(role, state => state.edit_battery(it => it.reported_percent = 91)) == rule

  // Nor may a nurse skip the minutes that have passed, or give the first reading.
  expect broken_rule(clinic_at_dusk(), dusk + 10, role, state => state.now = dusk + 10) == rule
  unread = State { ..clinic_in_outage(), battery: none }
  expect broken_rule(unread, unread.now, role, state => state.record_reading(100)) == rule
}

test "the saved time comes from the clock" {
  expect broken_later(access.technician_role, state => state.catch_up(dusk + 11))
    == "the saved time comes from the clock"
}

test "only a technician changes the setup or cuts an outage short" {
  role = each(access.monitor_role, access.nurse_role, access.technician_role)
  may = role == access.technician_role
  expect rules_allow(role, state => state.rooms.put("lab", Room { share: 9 })) == may
  expect rules_allow(role, state => state.rooms.put("lab", Room { share: 1, keep_wh: 9 })) == may
  expect rules_allow(role, state => state.equipment.remove("fridge")) == may
  expect rules_allow(role, state => state.system = System { ..small_system(), floor_percent: 0 })
    == may
  expect rules_allow(role, state => state.outage = Outage { until: dusk }) == may
  expect rules_allow(role, state => state.outage = none) == may
}

test "an unsafe plan is never saved" {
  role = access.technician_role
  expect rules_allow(role, state => state.permitted = [run_of("sterilizer", 800, dusk, 10)])
  expect not rules_allow(role, state => state.permitted = [run_of("sterilizer", 800, dusk, 60)])
  expect not rules_allow(role, state => state.permitted = [run_of("sterilizer", 8, dusk, 10)])
}

test "a permission needs an outage" {
  expect broken_later(access.technician_role, state => state.outage = none)
    == "runs are only permitted in an outage"
}

test "a permission that has ended never comes back, and its record is kept" {
  (role, rule) = (access.technician_role, "a permission that has ended never comes back")
  running = clinic_at_dusk()
  var stopped = copy running
  stopped.stop("lamp", "amina")
  expect broken_rule(running, dusk, role, state => state.stop("lamp", "amina")) is none
  expect broken_rule(running, dusk, role, state => state.records.remove("lamp")) == rule
  expect broken_rule(stopped, dusk, role, state => state.permitted = running.permitted) == rule
  expect broken_rule(stopped, dusk, role, state => state.records = copy running.records) == rule
}

test "essential equipment is never put on the list to switch off, or left there" {
  (role, rule) = (access.technician_role, "essential equipment is never to be switched off")
  essential = Equipment { room: "ward", watts: 40, importance: :essential }
  var low = clinic_at_dusk()
  low.change(at(dusk), present => present.record_reading(0))
  expect broken_rule(low, dusk, role, state => state.equipment.put("lamp", essential)) == rule
  expect broken_rule(low, dusk, role, state => state.withdrawn.push(run_of("fridge", 50, dusk, 9)))
    == rule

  // Older data that breaks the rule doesn't hold up other changes.
  low.equipment.put("lamp", essential)
  expect broken_rule(low, dusk, role, state => state.record_reading(50)) is none
}

test "essential equipment that older data lists to switch off is counted once, and left on" {
  var state = clinic_at_dusk()
  fan = run_of("fan", 120, dusk, 9)
  state.withdrawn = [run_of("fridge", 50, dusk, 9), fan]
  expect state.ask(run_of("kettle", 791, dusk, 5), "amina").answer
    == :switch_off(:over_wattage, [fan], dusk + 15)
  expect state.ask(run_of("kettle", 790, dusk, 5), "amina").answer == :yes
}

test "a room's use isn't forgotten until the outage ends" {
  before = clinic_at_dusk().as_of(at(dusk + 10))
  role = access.technician_role
  expect broken_rule(before, dusk + 10, role, state => state.outage = Outage { until: dusk + 300 })
    == "a room's use counts until the outage ends"
  expect broken_rule(before, dusk + 10, role, state => state.end_outage()) is none
}

test "a permission that takes a room over its share is never saved" {
  // Of 450 Wh to spare, the lab has 150, which is 75 minutes of the fan.
  (minutes, rule): (Int, Text?) =
    each((75, none), (76, "a new permission takes only free or borrowed energy"))
  fan = Run { ..run_of("fan", 120, dusk + 10, minutes, priority: 3), room: "lab" }
  expect broken_later(access.nurse_role, state => state.permitted.push(fan)) == rule
}

// Gives the permission as a faulty route might, with a loan of this many watt-hours.
fn State.permit_with_loan(edit self, run: Run, lender: Text, wh: Int) {
  borrowed: List<Loan> = [Loan { room: lender, energy: wh * 60 }]
  @permitted.push(run)
  @records.insert(run.id, Record { run, asked_by: "amina" })
  @borrowed.insert(run.id, borrowed)
  @ledger.lend(run.room, borrowed)
}

test "a loan that a room can't spare, or to equipment that isn't more important, is never saved" {
  // The lab has 150 Wh. The ward has 260 free, and the run takes 320.
  rule = "a room only lends what it can spare, to more important equipment"
  (keep_wh, priority, lender, wh, broken): (Keep, Priority, Text, Int, Text?) = each(
    (90, 2, "lab", 60, none),
    (91, 2, "lab", 60, rule),
    (0, 2, "lab", 151, rule),
    (0, 1, "lab", 60, rule),
    (0, 2, "attic", 60, rule),
    (0, 2, "lab", 59, "a new permission takes only free or borrowed energy"),
  )

  expect broken_later(access.technician_role, state => {
    state.rooms.put("lab", Room { share: 1, keep_wh })
    state.equipment.put("fan", Equipment { room: "lab", watts: 1, importance: :rationed(priority) })
    state.permit_with_loan(run_of("sterilizer", 800, dusk + 10, 24), lender, wh)
  }) == broken
}

test "a loan isn't forgotten while its run goes on, or kept after the outage" {
  var before = clinic_at_dusk()
  expect before.ask(run_of("sterilizer", 800, dusk, 24), "amina", may_borrow: true).answer is :yes
  (role, rule) =
    (access.technician_role, "the rooms have lent what the outage's runs have borrowed")
  expect broken_rule(before, dusk, role, state => state.ledger = Ledger.new()) == rule
  expect broken_rule(before, dusk, role, state => {
    state.end_outage()
    state.ledger = before.ledger
  }) == rule

  expect broken_rule(before, dusk, role, state => {
    state.ledger = Ledger.new()
    if each(true, false) {
      state.borrowed.remove("sterilizer")
    } else {
      _ = state.records.update("sterilizer", record => record.given_back = before.ledger.total())
    }
  }) == "a run's loans stand unless it ends early"
}

test "a permission that could overload beside withdrawn equipment is never saved" {
  // The refrigerator, the lamp and the sterilizer take 890 W of the 1,000.
  (watts, rule): (Watts, Text?) =
    each((110, none), (111, "a new permission allows for withdrawn equipment"))
  expect broken_later(access.nurse_role, state => {
    state.withdrawn.push(run_of("heater", watts, dusk, 11))
    state.permitted.push(run_of("sterilizer", 800, dusk + 10, 2))
  }) == rule

  // A permission that was already given stands.
  heater = run_of("heater", 1_000, dusk, 60)
  expect broken_later(access.nurse_role, state => state.withdrawn.push(heater)) is none
}

test "what may have begun when the clock went back isn't forgotten while it's listed" {
  (role, rule) =
    (access.nurse_role, "a run that was listed when the clock went back may have begun")
  running = clinic_at_dusk()
  var behind = copy running
  behind.follow_clock(at(dusk - 60))
  forgetful = State { ..copy behind, may_have_begun: Set() }
  expect broken_rule(running, dusk - 60, role, state => state = copy behind) is none
  expect broken_rule(running, dusk - 60, role, state => state = copy forgetful) == rule
  expect broken_rule(behind, dusk - 60, role, state => state = copy forgetful) == rule
}

test "the limits on rooms, equipment and permissions are exact" {
  extra = each(0, 1)
  role = access.technician_role
  radio = Equipment { room: "ward", watts: 1, importance: :rationed(1) }
  expect rules_allow(role, state => {
    for i in 2..100 + extra { state.rooms.put("room-{i}", Room { share: 1 }) }
  }) == (extra == 0)

  expect rules_allow(role, state => {
    for i in 5..500 + extra { state.equipment.put("radio-{i}", radio) }
  }) == (extra == 0)

  expect rules_allow(role, state => {
    state.equipment.put("radio", radio)
    state.permitted = List.filled_by(200 + extra, i => run_of("radio", 1, dusk + i, 1))
  }) == (extra == 0)
}

type Pick = Int where 0 <= it <= 3
type Span = Int where 1 <= it <= 90

type Event =
  | minutes_pass(Span)
  | nurse_asks(Pick, Span, Span?)
  | nurse_stops(Pick)
  | battery_sags(Span)  // by this many watt-hours, which the monitor then reports
  | outage_grows(Span)

// The clinic itself, where staff run just what they're allowed to. It uses none of the planning
// code.
data World { minute: Int, charge: Int, until: Int, used: Map<Text, Int> = Map() }

fn World.live_a_minute(edit self, allowed: [Run]) {
  var watts = 50
  for run in allowed {
    if run.start <= @minute < run.end {
      watts += run.watts
      @used.get_or_insert(run.room, 0) += run.watts
    }
  }

  expect watts <= 1_000
  hour = (@minute / 60 + 3) % 24
  @charge = (@charge - watts + if 8 <= hour < 16 { 400 } else { 0 }).clamp(0, 60_000)
  @minute += 1
}

fn World.ask(self, edit state: State, id: Str, pick: Pick, minutes: Span, delay: Span?) {
  start = @minute + (delay else 0)
  if start >= @until { return }
  wanted = state.run_for(id, rationed[pick].0, start, minutes)
  if state.ask(wanted, "amina").answer is not :yes { return }

  // The room stays within its part of all that the outage could spare.
  var idle = copy self, busy = copy self, spare = @charge - 12_000 + @used.values().sum()
  while idle.minute < @until {
    idle.charge = 30_000
    idle.live_a_minute([])
    spare += idle.charge - 30_000
  }

  while state.permitted.any(run => busy.minute < run.end) { busy.live_a_minute(state.permitted) }
  expect busy.used.get(wanted.room) is some(total)
    and total * 3 <= spare * if wanted.room == "ward" { 2 } else { 1 }
}

test "whatever happens, what's allowed never costs the refrigerator its power" (
  events: [Event; 16],
) {
  var state = clinic_in_outage()
  var world = World { minute: dusk - 300, charge: 60_000, until: dusk + 300 }
  for i, event in events {
    if event is :minutes_pass(minutes) {
      for _ in 0..minutes { world.live_a_minute(state.permitted) }
    }

    if event is :battery_sags(wh) { world.charge = max(world.charge - wh * 60, 0) }
    if event is :outage_grows(minutes) { world.until = max(world.until, world.minute) + minutes }
    state.change(at(world.minute), present => {
      if event is :battery_sags(_) or not present.has_recent_reading(world.minute) {
        present.record_reading(world.charge / 600)
      }

      if event is :outage_grows(_) { present.plan_outage(world.until) }
    })

    state.change(at(world.minute), present => {
      if event is :nurse_asks(pick, minutes, delay) {
        world.ask(edit present, "run-{i}", pick, minutes, delay)
      }

      if event is :nurse_stops(pick) and present.permitted.get(pick)?.id is some(id) {
        present.stop(id, "amina")
      }
    })

    expect state.battery is some(estimate) and estimate.charge <= world.charge
    expect ["ward", "lab"].all(room => state.used_by(room) == (world.used.get(room) else 0))
    if state.permitted.is_empty() { continue }
    var future = copy world
    while future.minute < world.until or state.permitted.any(run => future.minute < run.end) {
      future.live_a_minute(state.permitted)
      expect future.charge >= 12_000
    }
  }
}
