// Runs the built server on the largest clinic that it takes: 100 rooms, 500 pieces of equipment,
// a week's outage, and 200 day-long permissions, which are then withdrawn for each day of the week.
// Then one piece of equipment is kept on for 200 runs, and 200 runs each borrow from nearly every
// other room. It prints how long the hardest calls take.
import error
import exec
import json
import web
import ./built { post, put, start }

fn ask(api: web.Client, number: Int, day: Int = 0) -> json.Doc {
  wish = json.object().put("equipment", "item-{number}").put("minutes", 1_440)
  post(api, "/requests", wish.put("start_at", "{Clock.now() + 24h * day}").finish())
}

fn permit_200(api: web.Client, day: Int) -> Bool {
  List.filled_by(200, i => i + 2).all(n => ask(api, n, day).at("answer").text() == "yes")
}

fn report(api: web.Client, percent: Int) -> json.Doc {
  post(api, "/readings", json.object().put("percent", percent).finish())
}

fn count(doc: json.Doc, list: Str) -> Int { doc.at(list).items().count() }

fn check(what: Literal, holds: fn() -> Bool fails error.Error | json.Error) {
  began = Clock.monotonic()
  if not holds() { panic("wrong answer: {what}") }
  Console.print("{what}: {(Clock.monotonic() - began).ms()} ms")
}

// Room 0 has no share, so its requests pass every other test before they're refused.
fn set_up(api: web.Client) {
  system = json.object()
    .put("capacity_wh", 10_000_000)
    .put("floor_percent", 1)
    .put("max_watts", 1_000_000)
    .put("solar_watts", List.filled(24, 1_000_000))
  put(api, "/system", system.finish())
  for room in 0..100 {
    put(
      api,
      "/rooms/room-{room}",
      json.object()
        .put("share", if room == 0 { 0 } else if room == 1 { 1_000 } else { 100 })
        .finish(),
    )
  }

  put(api, "/equipment/fridge", `{"room":"room-0","watts":100,"essential":true}`)
  put(api, "/equipment/item-0", `{"room":"room-0","watts":1,"priority":1}`)
  put(api, "/equipment/item-1", `{"room":"room-1","watts":250000,"priority":1}`)
  for number in 2..499 {
    item = json.object().put("room", "room-{2 + number % 98}").put("watts", 4_000)
    put(api, "/equipment/item-{number}", item.put("priority", 2 + number % 99).finish())
  }

  put(api, "/outage", json.object().put("until", "{Clock.now() + 167h}").finish())
  _ = report(api, 100)
}

fn ask_for_more(api: web.Client, start_at: Str) -> json.Doc {
  wish = json.object().put("equipment", "item-2").put("minutes", 49)
  post(api, "/requests", wish.put("start_at", start_at).finish())
}

// Each request for now is offered the end of the last run, until the week is full.
fn keep_on_for_200_runs(api: web.Client) -> Bool {
  now = "{Clock.now()}"
  var ends_at: Text = ask_for_more(api, now).at("run").at("ends_at").text()
  for _ in 1..200 {
    if ask_for_more(api, now).at("start_at").text() != ends_at { return false }
    ends_at = ask_for_more(api, ends_at).at("run").at("ends_at").text()
  }

  true
}

// Runs are booked ahead, since what they used as minutes passed would add to the lenders' shares.
fn borrow(api: web.Client, number: Int, minutes: Int = 1_440, delay: Duration = 1h) -> json.Doc {
  wish = json.object().put("equipment", "item-{number}").put("minutes", minutes).put("borrow", true)
  post(api, "/requests", wish.put("start_at", "{Clock.now() + delay}").finish())
}

// The sun just carries the refrigerator, so all of the battery is spare.
fn fill_battery_of(api: web.Client, capacity_wh: Int) {
  system = json.object()
    .put("capacity_wh", capacity_wh)
    .put("floor_percent", 0)
    .put("max_watts", 1_000_000)
    .put("solar_watts", List.filled(24, 100))
  put(api, "/system", system.finish())
  _ = report(api, 100)
}

// Room 0 gets all the equipment, and the other rooms have equal shares.
fn set_up_lenders(api: web.Client) {
  _ = api.request("/outage", web.Request { method: "DELETE" })
  put(api, "/rooms/room-1", `{"share":100}`)
  for number in 0..499 {
    item =
      json.object().put("room", "room-0").put("watts", if number == 1 { 20_800 } else { 2_080 })
    put(api, "/equipment/item-{number}", item.put("priority", number.clamp(1, 2)).finish())
  }

  put(api, "/outage", json.object().put("until", "{Clock.now() + 167h}").finish())
}

// The battery grows by about what each run takes, which is spread over all the lenders.
fn borrow_200(api: web.Client) -> Bool {
  List.filled_by(200, i => i + 2).all(n => {
    fill_battery_of(api, (n - 1) * 50_000)
    borrow(api, n).at("run").at("borrowed").items().count() >= 98
  })
}

fn check_loans(api: web.Client) {
  set_up_lenders(api)
  check("200 runs that borrow from 98 rooms or more", () => borrow_200(api))
  check("a list that frees energy to lend", () => count(borrow(api, 1), "switch_off") >= 10)
  check("every start tried with borrow", () => borrow(api, 300, 1, 0s).at("answer").text() == "no")
  check("giving it all back", () => count(report(api, 0), "switch_off") == 200)
}

fn main() {
  var server = start()
  api = built.technician()
  set_up(api)
  check("200 permissions", () => permit_200(api, day: 0))
  check("a refusal after trying every start", () => ask(api, 0).at("answer").text() == "no")
  check("a long list to switch off", () => count(ask(api, 1), "switch_off") == 13)
  check("more time refused at every start", () => {
    advice = ask(api, 99)
    advice.at("reason").text() == "too_many_runs"
      and advice.at("answered_for").opt_text() is not none
  })

  _ = exec.stop(server, :kill, 0s)
  server = start()
  check(
    "the status after a kill",
    () => count(json.parse(api.get("/status").body), "permitted") == 200,
  )
  check("withdrawing them all", () => count(report(api, 0), "switch_off") == 200)

  for day in 1..7 {
    _ = report(api, 100)
    check("200 more beside them", () => permit_200(api, day))
    _ = report(api, 0)
  }

  check("a week of withdrawn runs", () => count(report(api, 100), "switch_off") == 1_400)
  check("every start refused by them", () => {
    advice = ask(api, 1)
    count(advice, "switch_off") == 400 and advice.at("start_at").opt_text() is none
  })

  check("every start tried beside them", () => ask(api, 0).at("answer").text() == "no")
  check("200 runs without a break", () => keep_on_for_200_runs(api))
  check("no more after them", () => ask(api, 2).at("answer").text() == "no")
  check_loans(api)
  if exec.stop(server, :term, 10s) is not :exited(0) { panic("the server didn't stop cleanly") }
}
