// What happens when the server's clock is wrong, and when it's put right.
import json
import tasks
import server/scenarios { TestClient, day, move_clock, power_loss, start }
import ../main { with_server }
import ./clinics {
  begin_outage, begin_outage_in_five_rooms, begin_outage_with_large_kettle, set_up_clinic,
}
import ./replies { expect_lists, expect_over_wattage }
import ./staff {
  System, ask, monitor, nurse, plan_outage, report, status_of, stop, technician, today_at,
}

with scenarios

test "a clock that's set back withdraws everything until the next reading" {
  with_server(() => {
    begin_outage()
    lamp = ask("lamp", 120)
    move_clock(-day * 3_650)
    expect status_of(lamp) == "withdrawn"
    expect ask("fan", 1).text_at("error") == "no_reading"
    expect report(100).text_at("error") == "clock_behind"
    expect monitor().get("/status").text_at("switch_off.0.equipment") == "lamp"

    move_clock(day * 3_650)
    expect nurse().get("/status").json_at("battery") == "null"
    expect plan_outage(nurse(), today_at("22:00")).status() == 200
    expect report(100).status() == 200 and ask("fan", 1).status() == 201
  })
}

test "a clock that's set back by a minute withdraws nothing" {
  with_server(() => {
    begin_outage()
    lamp = ask("lamp", 120)
    move_clock(-1m)
    expect status_of(lamp) == "running" and ask("fan", 1).status() == 201
  })
}

fn restart_with_clock_moved(by: Duration) {
  power_loss()
  move_clock(by)
  start([])
}

test "a withdrawal that was shown stays when the clock is put right" {
  (step, is_in_status) = (each(2m, 1h, 10h), each(true, false))
  with_server(() => {
    begin_outage()
    lamp = ask("lamp", 120)
    move_clock(-step)
    if is_in_status {
      expect monitor().get("/status").text_at("switch_off.0.equipment") == "lamp"
    } else {
      expect status_of(lamp) == "withdrawn"
    }

    restart_with_clock_moved(step)
    expect status_of(lamp) == "withdrawn"
    expect ask("fan", 1).text_at("error") == "no_reading"
  })
}

test "a clock that's set back and put right leaves the outage as long as it was" {
  step = each(day * 6 + 18h, day * 3_650)
  with_server(() => {
    begin_outage()
    expect ask("sterilizer", 22).text_at("answer") == "no"
    move_clock(-step)
    expect monitor().get("/status").status() == 200
    move_clock(step)
    expect report(100).text_at("outage_until") == today_at("22:00")
    expect ask("sterilizer", 22).text_at("answer") == "no"
  })
}

test "once a clock that was far ahead is put right, only a technician brings the outage back" {
  with_server(() => {
    set_up_clinic()
    move_clock(day * 30)
    expect plan_outage(nurse(), "2027-03-31T22:00:00+03:00").status() == 200
    move_clock(-day * 30)
    expect report(100).text_at("error") == "clock_behind"
    expect plan_outage(nurse(), "2027-03-08T12:00:00+03:00").status() == 409
    expect plan_outage(technician(), "2027-03-08T12:00:00+03:00").status() == 200
    expect report(100).status() == 200
  })
}

// The sterilizer gets 20 minutes, and at 18:05 the clock is set back to 15:05. Returns the run's
// id.
fn set_clock_back_on_sterilizer(start_at: Str) -> Text {
  begin_outage_with_large_kettle()
  id = ask("sterilizer", 20, start_at: today_at(start_at)).text_at("run.id")
  move_clock(5m)
  expect report(85).status() == 200
  move_clock(-3h)
  expect_lists(report(85), switch_off: [id], cancel: [])
  id
}

test "after the clock is set back, a withdrawn run may already be on, even a booking" {
  (starts_at, ends_at, later) = each(("18:00", "18:21", "18:30"), ("19:00", "19:21", "19:30"))
  with_server(() => {
    sterilizer = set_clock_back_on_sterilizer(starts_at)
    for _ in 0..2 {
      advice = ask("kettle", 5)
      expect_over_wattage(advice, [sterilizer], start_at: later)
      expect advice.text_at("switch_off.0.starts_at") == today_at(starts_at)
      expect advice.text_at("switch_off.0.ends_at") == today_at(ends_at)
      power_loss()
      start([])
    }

    expect stop(sterilizer).status() == 200
    kettle = ask("kettle", 5)
    expect kettle.text_at("run.starts_at") == today_at("15:05")
    expect kettle.text_at("run.ends_at") == today_at("15:11")
  })
}

test "a run from before the clock was set back leaves the lists by its own times" {
  with_server(() => {
    sterilizer = set_clock_back_on_sterilizer("18:00")
    expect ask("sterilizer", 1).status() == 201
    expect_lists(nurse().get("/status"), switch_off: [], cancel: [sterilizer])

    move_clock(2m)
    expect_over_wattage(ask("kettle", 5), [sterilizer], start_at: "18:30")
    expect ask("sterilizer", 1, start_at: today_at("18:00")).status() == 201
    expect_lists(nurse().get("/status"), switch_off: [], cancel: [])
  })
}

test "a booking that's made after the clock was set back only counts from its start" {
  with_server(() => {
    expect stop(set_clock_back_on_sterilizer("18:00")).status() == 200
    expect ask("sterilizer", 5, start_at: today_at("16:00")).status() == 201
    expect report(20).int_at("switch_off.size") == 1 and report(85).status() == 200
    expect ask("kettle", 5).status() == 201
  })
}

test "a clock that's found behind by a refused call isn't forgotten when it's put right" {
  is_reading = each(true, false)
  with_server(() => {
    begin_outage_with_large_kettle()
    centrifuge = ask("centrifuge", 120).text_at("run.id")
    move_clock(5m)

    step = if is_reading { day * 3_653 } else { 3h }
    restart_with_clock_moved(-step)
    refused = if is_reading { report(30) } else { ask("fan", 5) }
    expect refused.status() == 409
    expect refused.text_at("error") == if is_reading { "clock_behind" } else { "no_reading" }

    restart_with_clock_moved(step)
    kettle = ask("kettle", 15)
    expect kettle.status() == 409 and kettle.text_at("error") == "no_reading"
    status = nurse().get("/status")
    expect status.json_at("battery") == "null" and status.int_at("permitted.size") == 0
    expect_lists(status, switch_off: [centrifuge], cancel: [])
  })
}

// A call that each route refuses under a clock that's 3 hours behind, with its status and error.
fn refused_calls() -> List<(TestClient, Text, Text, Text, Int, Text)> {
  until_11 = json.object().put("until", today_at("11:00")).finish()
  until_8 = json.object().put("until", today_at("08:00")).finish()
  used_key = technician().with_header("idempotency-key", "used")
  [
    (nurse(), "POST", "/requests", `{"equipment":"fan","minutes":1}`, 409, "no_reading"),
    (nurse(), "POST", "/requests", `{"equipment":"fridge","minutes":1}`, 409, "essential"),
    (nurse(), "POST", "/requests", `{"equipment":"radio","minutes":1}`, 404, "not_found"),
    (nurse(), "POST", "/runs/unknown/stop", "", 404, "not_found"),
    (nurse(), "GET", "/runs/unknown", "", 404, "not_found"),
    (nurse(), "PUT", "/outage", until_8, 400, "bad_until"),
    (nurse(), "PUT", "/outage", until_11, 409, "conflict"),
    (technician(), "PUT", "/system", json.encode(System { max_watts: 49 }), 409, "conflict"),
    (technician(), "DELETE", "/rooms/ward", "", 409, "conflict"),
    (technician(), "DELETE", "/rooms/attic", "", 404, "not_found"),
    (
      technician(),
      "PUT",
      "/equipment/fan",
      `{"room":"attic","watts":5,"priority":1}`,
      409,
      "conflict",
    ),
    (technician(), "DELETE", "/equipment/radio", "", 404, "not_found"),
    (used_key, "PUT", "/rooms/ward", `{"share":2}`, 409, "key_reused"),
    (used_key, "POST", "/readings", `{"percent":30}`, 409, "key_reused"),
    (used_key, "DELETE", "/outage", "", 409, "key_reused"),
  ]
}

test "whatever a call is refused for, it saves that the clock was behind, and nothing else" {
  at = each(0..refused_calls().size)
  with_server(() => {
    begin_outage()
    lamp = ask("lamp", 120)
    first_use = technician().with_header("idempotency-key", "used")
    expect first_use.put("/rooms/ward", `{"share":1}`).status() == 204
    setup = nurse().get("/setup").body

    move_clock(-3h)
    (client, method, path, body, status, code) = refused_calls()[at]
    refused = client.call(method, path, body)
    expect refused.status() == status and refused.text_at("error") == code

    restart_with_clock_moved(3h)
    after = nurse().get("/status")
    expect after.json_at("battery") == "null" and after.text_at("outage_until") == today_at("22:00")
    expect status_of(lamp) == "withdrawn" and nurse().get("/setup").body == setup
  })
}

test "getting the setup doesn't look at the clock, nor does a call that's refused for its role" {
  with_server(() => {
    begin_outage_in_five_rooms()
    expect ask("oxygen", 120).status() == 201
    move_clock(-3h)
    expect nurse().get("/setup").status() == 200 and report(50, by: nurse()).status() == 403

    move_clock(3h)
    status = nurse().get("/status")
    expect status.text_at("permitted.0.status") == "running"
    expect status.int_at("battery.reported_percent") == 90
    expect_lists(status, switch_off: [], cancel: [])
  })
}

test "a clock that moves during a refused call is saved as behind, whatever else fails" {
  (step, is_put_right) = (day * 3_650, each(true, false))
  with_server(() => {
    begin_outage()
    lamp = ask("lamp", 120)
    if is_put_right { move_clock(-step) }
    (reading, _) = simulate(
      () => tasks.all(() => report(100), () => move_clock(if is_put_right { step } else { -step }))
    )

    restart_with_clock_moved(if is_put_right { 0s } else { step })
    if reading.end is :status(409) { expect status_of(lamp) == "withdrawn" }
  })
}
