// The battery's estimate, and the status's warnings about it.
import server/scenarios { move_clock }
import ../main { with_server }
import ./clinics {
  begin_outage_in_five_rooms, large_system, set_up_clinic, set_up_large_clinic_at_dusk,
  withdraw_sterilizer,
}
import ./staff {
  System, ask, daylight, nurse, plan_outage, put_system, report, stop, today_at, tomorrow_at,
}

with scenarios

test "the estimate falls between readings, and a new setup doesn't rewrite the past" {
  with_server(() => {
    set_up_clinic()
    _ = report(50)
    move_clock(24m)
    expect put_system(System { solar_watts: daylight(400) }).status() == 204
    expect nurse().get("/status").int_at("battery.estimated_wh") == 480

    move_clock(6m)
    expect nurse().get("/status").int_at("battery.estimated_wh") == 515

    expect put_system(System { capacity_wh: 500, solar_watts: daylight(400) }).status() == 204
    expect nurse().get("/status").int_at("battery.estimated_wh") == 257

    move_clock(1m)
    expect nurse().get("/status").json_at("battery") == "null"
  })
}

test "an old estimate is shown for the rest of the minute in which the last run is stopped" {
  with_server(() => {
    begin_outage_in_five_rooms()
    fan = ask("fan", 400).text_at("run.id")
    move_clock(5h)
    expect stop(fan).status() == 200
    expect nurse().get("/status").int_at("battery.estimated_wh") == 3_800
    expect ask("fan", 1).text_at("error") == "no_reading"
    move_clock(1m)
    expect nurse().get("/status").json_at("battery") == "null"
  })
}

test "a larger battery isn't taken to hold more" {
  with_server(() => {
    set_up_clinic()
    _ = report(50)
    expect put_system(System { capacity_wh: 2_000 }).status() == 204
    expect nurse().get("/status").int_at("battery.estimated_wh") == 500
    expect report(50).int_at("battery.estimated_wh") == 1_000
  })
}

test "a battery that's estimated to have run out can be resized again and again" {
  with_server(() => {
    set_up_clinic()
    _ = report(0)
    move_clock(10m)
    for _ in 0..4 {
      expect put_system(System { capacity_wh: 1 }).status() == 204
      expect put_system(System { capacity_wh: 10_000_000 }).status() == 204
    }
  })
}

test "the status warns when the battery won't carry the refrigerator" {
  with_server(() => {
    expect report(100).text_at("error") == "no_system"
    set_up_clinic()
    expect plan_outage(nurse(), today_at("22:00")).json_at("battery") == "null"

    full = report(100)
    expect full.int_at("battery.lowest_wh") == 500
    expect full.json_at("battery.below_floor_at") == "null"

    low = report(30)
    expect low.int_at("battery.lowest_wh") == 0
    expect low.text_at("battery.below_floor_at") == today_at("14:01")
  })
}

test "when the grid is late, the status says how long the battery lasts" {
  with_server(() => {
    set_up_large_clinic_at_dusk()
    expect plan_outage(nurse(), today_at("20:00")).status() == 200
    expect report(40).text_at("battery.lasts_until") == tomorrow_at("06:31")

    move_clock(150m)
    near_floor = report(21)
    expect near_floor.text_at("battery.lasts_until") == today_at("21:08")
    expect near_floor.json_at("battery.below_floor_at") == "null"

    below_floor = report(19)
    expect below_floor.text_at("battery.lasts_until") == today_at("20:30")
    expect below_floor.text_at("battery.below_floor_at") == today_at("20:30")
  })
}

fn lasts_until() -> Text { nurse().get("/status").text_at("battery.lasts_until") }

test "how long the battery lasts counts permitted runs, and not withdrawn ones" {
  with_server(() => {
    _ = withdraw_sterilizer()
    expect lasts_until() == tomorrow_at("19:01")
    expect ask("fan", 60).status() == 201
    expect lasts_until() == tomorrow_at("18:15")
  })
}

test "how long the battery lasts is given with no outage, up to 7 days ahead" {
  with_server(() => {
    set_up_large_clinic_at_dusk()
    expect report(40).text_at("battery.lasts_until") == tomorrow_at("06:31")
    expect put_system(System { ..large_system, solar_watts: [80; 24] }).status() == 204
    expect nurse().get("/status").json_at("battery.lasts_until") == "null"

    expect put_system(System { ..large_system, solar_watts: [79; 24] }).status() == 204
    expect report(23).text_at("battery.lasts_until") == "2027-03-08T00:01:00+03:00"
    expect report(24).json_at("battery.lasts_until") == "null"
  })
}
