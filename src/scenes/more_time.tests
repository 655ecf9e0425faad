// Requests for equipment that already has a permission.
import tasks
import server/scenarios { Reply, move_clock }
import ../main { with_server }
import ./clinics { begin_outage_in_five_rooms, begin_outage_with_large_kettle }
import ./replies { borrowed_by, expect_over_wattage, is_offered, is_refused, listed_ids, loans_at }
import ./staff { ask, nurse, report, signed_in, status_of, stop, today_at, tomorrow_at }

with scenarios

// It's 18:25. Oxygen is permitted until 18:31, and from then until 19:02.
fn keep_oxygen_on() -> (Reply, Reply) {
  begin_outage_in_five_rooms()
  first = ask("oxygen", 30)
  expect first.text_at("run.ends_at") == today_at("18:31")

  move_clock(25m)
  expect is_offered(ask("oxygen", 30), today_at("18:31"))
  expect listed_ids(nurse().get("/status"), "permitted") == [first.text_at("run.id")]

  second = ask("oxygen", 30, start_at: today_at("18:31"))
  expect second.text_at("run.starts_at") == today_at("18:31")
  expect second.text_at("run.ends_at") == today_at("19:02")
  expect second.text_at("run.id") != first.text_at("run.id")
  expect nurse().get("/runs/{first.text_at("run.id")}").body == first.json_at("run")
  (first, second)
}

test "a nurse who asks for more time keeps the oxygen on without a break" {
  with_server(() => {
    (first, second) = keep_oxygen_on()
    move_clock(5m)
    expect status_of(first) == "running" and status_of(second) == "booked"
    move_clock(1m)
    expect status_of(first) == "finished" and status_of(second) == "running"
  })
}

test "more time comes after both runs, and stopping one leaves the other" {
  stops_first = each(true, false)
  with_server(() => {
    (first, second) = keep_oxygen_on()
    expect is_offered(ask("oxygen", 10), today_at("19:02"))

    (stopped, left) = if stops_first { (first, second) } else { (second, first) }
    expect stop(stopped.text_at("run.id")).text_at("status") == "stopped"
    expect nurse().get("/runs/{left.text_at("run.id")}").body == left.json_at("run")
  })
}

test "a gap between permissions is offered only if the extra minute fits too" {
  with_server(() => {
    begin_outage_in_five_rooms()
    expect ask("fan", 20).text_at("run.ends_at") == today_at("18:21")
    expect ask("fan", 20, start_at: today_at("18:40")).text_at("run.ends_at") == today_at("19:01")
    expect is_offered(ask("fan", 18), today_at("18:21"))
    expect is_offered(ask("fan", 19), today_at("19:01"))

    // An end before the start that was asked for isn't offered.
    expect is_offered(ask("fan", 18, start_at: today_at("18:22")), today_at("19:01"))
  })
}

test "the end of a booking is offered too" {
  with_server(() => {
    begin_outage_in_five_rooms()
    expect ask("centrifuge", 30, start_at: today_at("19:00")).status() == 201
    expect is_offered(ask("centrifuge", 20, start_at: today_at("18:50")), today_at("19:31"))
  })
}

test "more time is offered after the last quarter hour, but not once the grid is due" {
  with_server(() => {
    begin_outage_in_five_rooms()
    expect ask("fan", 49, start_at: tomorrow_at("05:00")).status() == 201
    expect is_offered(ask("fan", 30, start_at: tomorrow_at("05:30")), tomorrow_at("05:50"))
    more = ask("fan", 30, start_at: tomorrow_at("05:50"))
    expect more.text_at("run.ends_at") == tomorrow_at("06:21")

    expect ask("oxygen", 29, start_at: tomorrow_at("05:30")).text_at("run.ends_at")
      == tomorrow_at("06:00")
    too_late = ask("oxygen", 5, start_at: tomorrow_at("05:40"))
    expect is_refused(too_late, "already_permitted") and not too_late.contains("answered_for")
  })
}

test "a refusal for another reason still offers a quarter hour" {
  with_server(() => {
    begin_outage_in_five_rooms()
    expect ask("sterilizer", 20).text_at("run.ends_at") == today_at("18:21")
    expect is_offered(ask("kettle", 10), today_at("18:30"), reason: "over_wattage")

    // So it does if the equipment has a permission that isn't in the way.
    expect ask("kettle", 1, start_at: today_at("18:21")).status() == 201
    expect is_offered(ask("kettle", 10), today_at("18:30"), reason: "over_wattage")
  })
}

test "when two nurses take the same offer at once, one gets it and the other comes next" {
  with_server(() => {
    _ = keep_oxygen_on()
    replies = simulate(only: [], () => tasks.map_index(2, i => {
      ask("oxygen", 9, start_at: today_at("19:02"), by: signed_in(["amina", "wanjiru"][i]))
    }))

    expect replies.count(reply => reply.status() == 201) == 1
    expect replies.count(reply => is_offered(reply, today_at("19:12"))) == 1
  })
}

test "a permission's end isn't offered if other equipment may be in the way then" {
  is_withdrawn = each(false, true)
  with_server(() => {
    begin_outage_in_five_rooms()
    sterilizer = ask("sterilizer", 9, start_at: today_at("18:40")).text_at("run.id")
    if is_withdrawn {
      expect report(20).int_at("switch_off.size") == 1 and report(90).status() == 200
    }

    expect ask("oxygen", 30).status() == 201
    expect is_offered(ask("oxygen", 8), today_at("18:31"))
    advice = ask("oxygen", 9)
    expect_over_wattage(advice, [sterilizer], start_at: "19:00")
    expect advice.text_at("answered_for") == today_at("18:31")
    expect ask("oxygen", 9, start_at: today_at("18:31")).text_at("answer") == "switch_off"
    expect ask("oxygen", 9, start_at: today_at("19:00")).status() == 201
  })
}

test "oxygen is told of the kettle that's in the way of more time, and needn't take a break" {
  with_server(() => {
    begin_outage_with_large_kettle()
    expect ask("oxygen", 30).status() == 201
    kettle = ask("kettle", 15, start_at: today_at("18:31")).text_at("run.id")
    advice = ask("oxygen", 30)
    expect_over_wattage(advice, [kettle], start_at: "19:00")
    expect advice.text_at("answered_for") == today_at("18:31")
    expect not ask("oxygen", 30, start_at: today_at("18:31")).contains("answered_for")

    expect stop(kettle).status() == 200
    expect is_offered(ask("oxygen", 30), today_at("18:31"))
    more = ask("oxygen", 30, start_at: today_at("18:31"))
    expect more.text_at("run.ends_at") == today_at("19:02") and not more.contains("answered_for")
  })
}

test "equipment that has to take a break is told why" {
  with_server(() => {
    begin_outage_with_large_kettle()
    expect ask("kettle", 5).status() == 201
    expect ask("oxygen", 10, start_at: today_at("18:06")).status() == 201
    advice = ask("kettle", 5)
    expect advice.text_at("answer") == "later" and advice.text_at("reason") == "over_wattage"
    expect advice.text_at("answered_for") == today_at("18:06")
    expect advice.text_at("start_at") == today_at("18:30")
  })
}

test "more time may need a loan of its own, and is then only offered with borrow" {
  with_server(() => {
    begin_outage_in_five_rooms()
    first = ask("oxygen", 109)
    expect is_refused(ask("oxygen", 59), "over_room_share")
    expect loans_at(ask("oxygen", 59, start_at: today_at("19:50")), "could_borrow")
      == [("ward", 230)]

    expect is_offered(ask("oxygen", 59, borrow: true), today_at("19:50"))
    expect borrowed_by(ask("oxygen", 59, start_at: today_at("19:50"), borrow: true))
      == [("ward", 230)]
    expect nurse().get("/runs/{first.text_at("run.id")}").body == first.json_at("run")
  })
}

test "oxygen is told what it could borrow to stay on" {
  with_server(() => {
    begin_outage_with_large_kettle()
    expect ask("oxygen", 109).status() == 201
    refused = ask("oxygen", 59)
    expect is_refused(refused, "over_room_share")
    expect refused.text_at("answered_for") == today_at("19:50")
    expect loans_at(refused, "could_borrow") == [("ward", 230)]
    expect borrowed_by(ask("oxygen", 59, start_at: today_at("19:50"), borrow: true))
      == [("ward", 230)]
  })
}
