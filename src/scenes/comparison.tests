// Compares the server with the model, in a clinic whose setup keeps changing.
import json
import time
import server/scenarios { Reply, move_clock, power_loss, start }
import ../main { with_server }
import ./model { Item, Loan, Model, Permit, Plant, room_names }
import ./replies { listed_ids, loans_at }
import ./staff {
  System, ask, daylight, monitor, nurse, plan_outage, put_setup, put_system, report, stop,
  technician,
}

with scenarios

type Pick = Int where 0 <= it <= 3
type Span = Int where 1 <= it <= 60
type Device = sterilizer | centrifuge | lamp | fan
data Wish { device: Device, minutes: Span, delay: Span?, takes_advice: Bool, borrows: Bool }

// Each Pick chooses one of four values, which are listed in `live_through`.
type Event =
  | minutes_pass(minutes: Span, is_monitor_silent: Bool)
  | monitor_reports(coarse: Pick, fine: Pick)
  | nurse_stops(run: Pick)
  | outage_moves(length: Pick)
  | grid_flickers
  | plant_changes(capacity: Pick, floor: Pick, limit: Pick, sun: Pick)
  | fridge_changes(watts: Pick)
  | room_changes(room: Pick, share: Pick, keep: Pick)
  | device_changes(device: Device, room: Pick, watts: Pick, priority: Pick)
  | device_becomes_essential(Device)
  | clock_goes_back(minutes: Span)
  | power_fails

// Their places in `room_names`.
const ward = 0
const lab = 1
const office = 2

fn time_of(minute: Int) -> Text { "{Moment.from_seconds(minute * 60)}" }

fn minute_at(reply: Reply, path: Str) -> Int {
  (time.parse(reply.text_at(path)) else panic("that isn't a time")).seconds() / 60
}

fn system_of(plant: Plant) -> System {
  Plant { capacity_wh, floor_percent, max_watts, sun_watts } = plant
  System { capacity_wh, floor_percent, max_watts, solar_watts: daylight(sun_watts) }
}

fn put_room(clinic: Model, room: Int) {
  body = json.object().put("share", clinic.shares[room]).put("keep_wh", clinic.keep_wh[room])
  put_setup("/rooms/{room_names[room]}", body.finish())
}

fn put_item(name: Str, item: Item) -> Reply {
  body = json.object().put("room", room_names[item.room]).put("watts", item.watts)
  ranked = if item.priority == 0 {
    body.put("essential", true)
  } else {
    body.put("priority", item.priority)
  }

  technician().put("/equipment/{name}", ranked.finish())
}

fn change_item(edit clinic: Model, name: Text, item: Item) {
  expect put_item(name, item).status() == if clinic.set_item(name, item) { 204 } else { 409 }
}

fn change_fridge(edit clinic: Model, watts: Int) {
  is_valid = clinic.essential_watts() - clinic.fridge_watts + watts <= clinic.plant.max_watts
  fridge = Item { room: ward, watts, priority: 0 }
  expect put_item("fridge", fridge).status() == if is_valid { 204 } else { 409 }
  if is_valid { clinic.fridge_watts = watts }
}

fn change_plant(edit clinic: Model, plant: Plant) {
  is_valid = clinic.essential_watts() <= plant.max_watts
  expect put_system(system_of(plant)).status() == if is_valid { 204 } else { 409 }
  if is_valid { clinic.set_plant(plant) }
}

fn change_room(edit clinic: Model, room: Int, share: Int, keep_wh: Int) {
  clinic.shares[room] = share
  clinic.keep_wh[room] = keep_wh
  put_room(clinic, room)
}

fn start_model_clinic() -> Model {
  now = Clock.now().seconds() / 60
  var clinic = Model {
    now,
    plant: Plant { capacity_wh: 1_000, floor_percent: 20, max_watts: 1_000, sun_watts: 100 },
    fridge_watts: 50,
    shares: [2, 1, 0, 0],
    items: Map.of_pairs([
      ("sterilizer", Item { room: ward, watts: 800, priority: 1 }),
      ("centrifuge", Item { room: lab, watts: 200, priority: 2 }),
      ("lamp", Item { room: ward, watts: 40, priority: 2 }),
      ("fan", Item { room: lab, watts: 120, priority: 3 }),
    ]),
    until: now + 300,
  }

  for room in 0..4 { put_room(clinic, room) }
  for name, item in clinic.items { expect put_item(name, item).status() == 204 }
  expect put_system(system_of(clinic.plant)).status() == 204
  change_fridge(edit clinic, watts: 50)
  expect plan_outage(nurse(), time_of(clinic.until)).status() == 200
  read_battery(edit clinic, 100)
  clinic
}

fn read_battery(edit clinic: Model, percent: Int) {
  expect report(percent).status() == 200
  clinic.read_battery(percent)
}

fn live_through(edit clinic: Model, event: Event) {
  match event {
    :minutes_pass(minutes, is_silent) => {
      move_clock(1m * minutes)
      for _ in 0..minutes { clinic.pass_a_minute() }
      full = clinic.plant.capacity_wh * 60
      if not is_silent {
        read_battery(edit clinic, max(clinic.charge else full, 0) * 100 / full)
      }
    }
    :monitor_reports(coarse, fine) => read_battery(edit clinic, 100 - 25 * coarse - 8 * fine)
    :nurse_stops(pick) => if (clinic.withdrawn + clinic.permitted).get(pick)?.id is some(id) {
      expect stop(id).status() == 200
      clinic.stop(id)
    }
    :outage_moves(pick) => {
      clinic.until = clinic.now + [480, 20, 120, 300][pick]
      expect plan_outage(technician(), time_of(clinic.until)).status() == 200
    }
    :grid_flickers => {
      expect technician().delete("/outage").status() == 200
      for run in copy clinic.permitted { clinic.stop(run.id) }
      expect_loans_of(clinic)
      clinic = Model { ..clinic, until: clinic.now + 300, used: [0; 4], withdrawn: [], loans: [] }

      expect plan_outage(nurse(), time_of(clinic.until)).status() == 200
    }
    :plant_changes(capacity, floor, limit, sun) => change_plant(edit clinic, Plant {
      capacity_wh: [2_000, 1_000, 777, 400][capacity],
      floor_percent: [20, 0, 33, 60][floor],
      max_watts: [1_000, 2_000, 250, 900][limit],
      sun_watts: [0, 100, 400, 900][sun],
    })
    :fridge_changes(watts) => change_fridge(edit clinic, [130, 20, 50, 260][watts])
    :room_changes(room, share, keep) => {
      change_room(edit clinic, room, share: [1, 0, 2, 7][share], keep_wh: [0, 0, 25, 150][keep])
    }
    :device_changes(device, room, watts, priority) => {
      item = Item { room, watts: [40, 120, 200, 800][watts], priority: priority + 1 }
      change_item(edit clinic, device.name, item)
    }
    :device_becomes_essential(device) => {
      change_item(edit clinic, device.name, Item { ..clinic.items[device.name], priority: 0 })
    }
    :clock_goes_back(minutes) => {
      put_room(clinic, 0)  // The step is measured from the last saved change.
      move_clock(-1m * (minutes + 1))
      clinic.set_clock_back(minutes + 1)
    }
    :power_fails => {
      power_loss()
      start([])
    }
  }

  clinic.withdraw_until_safe()
}

fn ask_for(run: Permit, is_for_now: Bool = false) -> Reply {
  minutes = run.end - run.start - 1
  start_at: Text? = if is_for_now { none } else { time_of(run.start) }
  ask(run.name, minutes, start_at, borrow: run.borrows)
}

fn expect_loans_at(reply: Reply, list: Str, loans: [Loan]) {
  expect reply.contains("\"{list}\"") == not loans.is_empty()
  if loans.is_empty() { return }
  expect loans_at(reply, list)
    == loans.map(loan => (room_names[loan.lender], loan.energy.ceil_div(60)))
}

fn expect_loans_of(clinic: Model) {
  ids = clinic.loans.map(loan => loan.run_id)
    + (clinic.permitted + clinic.withdrawn).map(run => run.id)
  for id in Set.of(ids) {
    expect_loans_at(
      nurse().get("/runs/{id}"),
      "borrowed",
      clinic.loans.filter(loan => loan.run_id == id),
    )
  }
}

fn expect_yes(edit clinic: Model, run: Permit, reply: Reply) {
  expect reply.status() == 201 and reply.text_at("answer") == "yes"
  expect minute_at(reply, "run.starts_at") == run.start
  expect minute_at(reply, "run.ends_at") == run.end
  clinic.permit(Permit { ..run, id: reply.text_at("run.id") })
}

fn make_request(edit clinic: Model, wish: Wish) {
  (name, start) = (wish.device.name, clinic.now + (wish.delay else 0))
  end = start + wish.minutes + 1
  asked = Permit { id: "", name, item: clinic.items[name], start, end, borrows: wish.borrows }
  reply = ask_for(asked, is_for_now: wish.delay is none)
  if asked.item.priority == 0 {
    expect reply.text_at("error") == "essential"
    return
  }

  if not clinic.takes_requests() or start >= clinic.until {
    expect reply.status() == if clinic.takes_requests() { 400 } else { 409 }
    return
  }

  wanted = expect_answered_for(clinic, asked, reply)
  if clinic.allows(wanted) { return expect_yes(edit clinic, wanted, reply) }
  expect_refusal(clinic, wanted, reply)
  if wish.takes_advice { follow_advice(edit clinic, wanted, reply) }
}

// More time that can't be had gets the answer for the permission's end, word for word. Returns the
// run that the reply is about.
fn expect_answered_for(clinic: Model, asked: Permit, reply: Reply) -> Permit {
  answered_for = clinic.answered_for(asked)
  expect reply.contains("answered_for") == (answered_for is not none)
  moved = asked.at(answered_for else return asked)
  expect minute_at(reply, "answered_for") == moved.start
  field = `,"answered_for":` + reply.json_at("answered_for")
  expect reply.body.replace(field, "") == ask_for(moved).body
  moved
}

fn expect_refusal(clinic: Model, wanted: Permit, reply: Reply) {
  expect (reply.text_at("reason") == "already_permitted") == clinic.is_already_permitted(wanted)

  borrowing = Permit { ..wanted, borrows: true }
  offered: List<Loan> = if clinic.allows(borrowing) {
    clinic.loans_for(borrowing) else []
  } else {
    []
  }

  expect_loans_at(reply, "could_borrow", offered)

  later = clinic.later_start(wanted)
  expect reply.contains(`"start_at"`) == (later is not none)
  if later is some(minute) { expect minute_at(reply, "start_at") == minute }

  as_important = clinic.permitted.filter(run => run.item.priority <= wanted.item.priority)
  if clinic.fits(wanted, as_important) {
    expect reply.text_at("answer") == "switch_off"
    expect_runs_to_stop(clinic, wanted, reply)
  } else {
    expect reply.text_at("answer") == if later is none { "no" } else { "later" }
  }
}

fn expect_runs_to_stop(clinic: Model, wanted: Permit, reply: Reply) {
  (status, overlapping) = (nurse().get("/status"), clinic.withdrawn_during(wanted))
  var withdrawn = List<Text>(), lesser = List<Text>()
  for list in ["switch_off", "cancel"] {
    listed = listed_ids(reply, list)
    expect listed.all(id => clinic.list_for(id) == list)
    first = listed_ids(status, list).filter(id => overlapping.has(id))
    expect listed.first_items(first.size) == first
    withdrawn += first
    lesser += listed[first.size..]
  }

  off = withdrawn + lesser
  expect clinic.permitted.all(
    run => run.item.priority > wanted.item.priority or not off.has(run.id)
  )
  expect lesser.all(id => clinic.permitted.any(run => run.id == id))
  if clinic.fits(wanted, clinic.permitted) {
    expect off == withdrawn and reply.text_at("reason") == "over_wattage"
  }

  for spared in lesser {
    left_on = clinic.permitted.filter(run => run.id == spared or not off.has(run.id))
    expect not clinic.fits(wanted, left_on)
  }
}

// Rule 5 in NOTES.md. `expect_refusal` has already compared the advice with the model's.
fn follow_advice(edit clinic: Model, wanted: Permit, advice: Reply) {
  var again = copy wanted
  if advice.text_at("answer") == "switch_off" {
    for id in listed_ids(advice, "switch_off") + listed_ids(advice, "cancel") {
      is_withdrawn = clinic.withdrawn.any(run => run.id == id)
      expect stop(id).text_at("status") == if is_withdrawn { "withdrawn" } else { "stopped" }
      clinic.stop(id)
    }
  } else if advice.text_at("answer") == "later" {
    again = wanted.at(minute_at(advice, "start_at"))
  } else if advice.contains("could_borrow") {
    again.borrows = true
  } else {
    return
  }

  expect clinic.allows(again)
  expect_yes(edit clinic, again, ask_for(again))
}

fn expect_status_of(clinic: Model) {
  expect_loans_of(clinic)
  status = monitor().get("/status")
  expect minute_at(status, "now") == clinic.now
  expect listed_ids(status, "permitted").sorted() == clinic.permitted.map(run => run.id).sorted()
  withdrawn = clinic.withdrawn.map(run => run.id).sorted()
  for list in ["switch_off", "cancel"] {
    expect listed_ids(status, list).sorted() == withdrawn.filter(id => clinic.list_for(id) == list)
  }

  charge = clinic.charge else {
    expect status.json_at("battery") == "null"
    return
  }

  expect status.int_at("battery.estimated_wh") == max(charge, 0) / 60
  expect status.int_at("battery.lowest_wh") == max(clinic.lowest_charge(charge), 0) / 60
  match clinic.lasts_until(charge) {
    some(minute) => expect minute_at(status, "battery.lasts_until") == minute
    none => expect status.json_at("battery.lasts_until") == "null"
  }

  for room, name in room_names {
    expected = json.object()
      .put("allowance_wh", clinic.allowance(room) / 60)
      .put("used_wh", clinic.used[room].ceil_div(60))
      .put("booked_wh", clinic.booked(clinic.permitted, room).ceil_div(60))
      .put("borrowed_wh", clinic.borrowed(room).ceil_div(60))
      .put("lent_wh", clinic.lent(room).ceil_div(60))
    expect status.json_at("rooms.{name}") == expected.finish()
  }
}

// A request comes before each event, so that there's usually something to withdraw.
test "the server agrees with a model, however the clinic changes" (steps: [(Wish, Event); 16]) {
  with_server(() => {
    var clinic = start_model_clinic()
    for (wish, event) in steps {
      make_request(edit clinic, wish)
      expect_status_of(clinic)
      live_through(edit clinic, event)
      expect_status_of(clinic)
    }
  })
}

// The test above seldom has several withdrawn runs and energy to spare. Here a dip in the
// readings or a clock that's set back withdraws everything, and the equipment may then be listed
// with other watts.
test "the server agrees with the model while withdrawn equipment may be on" (
  steps: [(Wish, Wish, Span?, Device, Pick?, Pick); 8],
) {
  with_server(() => {
    var clinic = start_model_clinic()
    change_plant(edit clinic, Plant { ..clinic.plant, capacity_wh: 20_000 })
    read_battery(edit clinic, 100)
    for (first, second, step_back, device, watts, pause) in steps {
      make_request(edit clinic, first)
      make_request(edit clinic, second)
      expect_status_of(clinic)
      if step_back is some(minutes) { live_through(edit clinic, :clock_goes_back(minutes)) }
      for percent in [0, 100] {
        read_battery(edit clinic, percent)
        clinic.withdraw_until_safe()
      }

      if watts is some(pick) {
        live_through(edit clinic, :device_changes(device, room: lab, watts: pick, priority: pick))
      }

      live_through(edit clinic, :minutes_pass(1 + pause * 3, is_monitor_silent: false))
      expect_status_of(clinic)
    }
  })
}

// In the tests above, a room's own energy is usually enough. Here there's plenty of wattage, and
// each room has about 100 Wh, so runs borrow from several rooms, and lists free energy in others.
test "the server agrees with the model while rooms borrow" (steps: [(Wish, Wish, Span, Event); 8]) {
  with_server(() => {
    var clinic = start_model_clinic()
    change_plant(edit clinic, Plant { ..clinic.plant, max_watts: 2_000, sun_watts: 0 })
    for room in 0..4 {
      change_room(edit clinic, room, share: 1, keep_wh: if room == lab { 25 } else { 0 })
    }

    change_item(edit clinic, "sterilizer", Item { room: ward, watts: 400, priority: 1 })
    change_item(edit clinic, "lamp", Item { room: office, watts: 300, priority: 2 })
    for (first, second, pause, event) in steps {
      make_request(edit clinic, first)
      live_through(edit clinic, :minutes_pass(1 + pause / 8, is_monitor_silent: false))
      make_request(edit clinic, second)
      expect_status_of(clinic)
      live_through(edit clinic, event)
      expect_status_of(clinic)
    }
  })
}
