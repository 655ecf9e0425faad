// What withdraws a run, which list it's then on, and how it counts against the wattage limit.
import json
import tasks
import server/scenarios { move_clock }
import ../main { with_server }
import ./clinics {
  begin_outage, begin_outage_in_five_rooms, begin_outage_with_large_kettle, withdraw_sterilizer,
}
import ./replies { expect_lists, expect_over_wattage, listed_ids }
import ./staff {
  System, ask, nurse, plan_outage, put_setup, put_system, report, status_of, stop, technician,
  today_at,
}

with scenarios

test "a lower reading withdraws the least important first" {
  with_server(() => {
    begin_outage()
    (fan, sterilizer) = (ask("fan", 29), ask("sterilizer", 11))
    lamp = ask("lamp", 59, start_at: today_at("12:30"))
    expect report(96).int_at("switch_off.size") == 0

    expect report(95).text_at("switch_off.0.equipment") == "fan"
    expect [fan, lamp, sterilizer].map(run => status_of(run)) == ["withdrawn", "booked", "running"]
    expect report(89).text_at("switch_off.1.equipment") == "lamp"
    expect report(85).int_at("permitted.size") == 0

    // A better reading gives nothing back, and a run is listed until it's off or allowed again.
    expect report(100).int_at("switch_off.size") == 3
    expect stop(fan.text_at("run.id")).text_at("status") == "withdrawn"
    expect ask("lamp", 59).status() == 201
    expect_lists(nurse().get("/status"), switch_off: [sterilizer.text_at("run.id")], cancel: [])
  })
}

test "a longer outage, a new essential load or a lower limit also withdraws" {
  with_server(() => {
    begin_outage()
    (sterilizer, fan) = (ask("sterilizer", 11), ask("fan", 29))
    expect put_system(System { max_watts: 969 }).status() == 204
    expect status_of(fan) == "withdrawn" and status_of(sterilizer) == "running"

    _ = stop(fan.text_at("run.id"))
    lamp = ask("lamp", 59)
    expect plan_outage(nurse(), "2027-03-02T00:01:00+03:00").status() == 200
    expect status_of(lamp) == "withdrawn" and status_of(sterilizer) == "running"

    oxygen = `{"room":"ward","watts":10,"essential":true}`
    expect technician().put("/equipment/oxygen", oxygen).status() == 204
    expect status_of(sterilizer) == "withdrawn"
  })
}

// The fan was to run from 12:00 to 12:30, and the battery is full again. Returns that run's id.
fn withdraw_fan() -> Text {
  begin_outage()
  fan = ask("fan", 29)
  expect fan.status() == 201
  expect report(20).text_at("switch_off.0.equipment") == "fan"
  expect report(100).int_at("switch_off.size") == 1
  fan.text_at("run.id")
}

test "a withdrawn run is listed until its time is up" {
  with_server(() => {
    fan = withdraw_fan()
    move_clock(29m)
    expect_lists(nurse().get("/status"), switch_off: [fan], cancel: [])
    move_clock(1m)
    expect_lists(nurse().get("/status"), switch_off: [], cancel: [])
  })
}

test "a withdrawn run is listed until the grid is back" {
  with_server(() => {
    _ = withdraw_fan()
    expect technician().delete("/outage").int_at("switch_off.size") == 0
  })
}

test "a withdrawn run is listed until that equipment is permitted for that time" {
  with_server(() => {
    fan = withdraw_fan()
    expect ask("lamp", 29).status() == 201
    expect ask("fan", 9, start_at: today_at("12:30")).status() == 201
    expect_lists(nurse().get("/status"), switch_off: [fan], cancel: [])
    expect ask("fan", 9).status() == 201
    expect_lists(nurse().get("/status"), switch_off: [], cancel: [])
  })
}

test "booking withdrawn equipment for later doesn't stop the call to switch it off now" {
  with_server(() => {
    fan = withdraw_fan()
    expect ask("fan", 4, start_at: today_at("12:15")).status() == 201
    expect_lists(nurse().get("/status"), switch_off: [fan], cancel: [])
    move_clock(14m)
    expect_lists(nurse().get("/status"), switch_off: [fan], cancel: [])
    move_clock(1m)
    expect_lists(nurse().get("/status"), switch_off: [], cancel: [])
    move_clock(10m)
    expect_lists(nurse().get("/status"), switch_off: [], cancel: [])
  })
}

test "a withdrawn run stays listed if a later booking for it is given back" {
  with_server(() => {
    fan = withdraw_fan()
    _ = stop(ask("fan", 4, start_at: today_at("12:15")).text_at("run.id"))
    move_clock(20m)
    expect_lists(nurse().get("/status"), switch_off: [fan], cancel: [])
  })
}

test "equipment that's made essential is no longer to be switched off" {
  with_server(() => {
    begin_outage()
    expect ask("sterilizer", 11).status() == 201 and ask("lamp", 29).status() == 201
    expect report(20).int_at("switch_off.size") == 2
    put_setup("/equipment/sterilizer", `{"room":"ward","watts":800,"essential":true}`)

    status = nurse().get("/status")
    expect status.int_at("switch_off.size") == 1
    expect status.text_at("switch_off.0.equipment") == "lamp"
  })
}

// Oxygen is on until 18:31, and its run from then has been withdrawn. Returns the two runs' ids.
fn withdraw_second_oxygen_run() -> (Text, Text) {
  begin_outage_with_large_kettle()
  first = ask("oxygen", 30).text_at("run.id")
  second = ask("oxygen", 60, start_at: today_at("18:31")).text_at("run.id")
  status = report(45)
  expect listed_ids(status, "permitted") == [first]
  expect_lists(status, switch_off: [], cancel: [second])
  (first, second)
}

test "oxygen's withdrawn booking is only to be cancelled while the oxygen may be on" {
  is_stopped = each(false, true)
  with_server(() => {
    (first, second) = withdraw_second_oxygen_run()
    move_clock(30m)
    expect_lists(nurse().get("/status"), switch_off: [], cancel: [second])
    if is_stopped { expect stop(first).status() == 200 } else { move_clock(1m) }
    expect_lists(nurse().get("/status"), switch_off: [second], cancel: [])
  })
}

test "withdrawn bookings are listed by start, and keep that order as they change lists" {
  with_server(() => {
    begin_outage_in_five_rooms()
    first = ask("oxygen", 30).text_at("run.id")
    third = ask("oxygen", 30, start_at: today_at("19:02")).text_at("run.id")
    second = ask("oxygen", 30, start_at: today_at("18:31")).text_at("run.id")
    status = report(45)
    expect listed_ids(status, "permitted") == [first]
    expect_lists(status, switch_off: [], cancel: [second, third])
    move_clock(31m)
    expect_lists(nurse().get("/status"), switch_off: [second, third], cancel: [])
  })
}

test "advice says to cancel oxygen's withdrawn booking, which leaves the oxygen on" {
  with_server(() => {
    (first, second) = withdraw_second_oxygen_run()
    expect report(90).status() == 200
    advice = ask("kettle", 5, start_at: today_at("18:32"))
    expect_over_wattage(advice, [], start_at: "19:45")
    expect listed_ids(advice, "cancel") == [second]

    expect stop(second).status() == 200
    expect ask("kettle", 5, start_at: today_at("18:32")).text_at("answer") == "yes"
    expect nurse().get("/runs/{first}").text_at("status") == "running"
  })
}

test "advice says to cancel a permitted booking too, if its equipment is on under another run" {
  with_server(() => {
    begin_outage_with_large_kettle()
    first = ask("kettle", 5).text_at("run.id")
    second = ask("kettle", 5, start_at: today_at("18:06")).text_at("run.id")
    expect_lists(ask("oxygen", 5), switch_off: [first], cancel: [])
    expect_lists(ask("oxygen", 5, start_at: today_at("18:06")), switch_off: [], cancel: [second])
    expect_lists(ask("oxygen", 10), switch_off: [first], cancel: [second])
  })
}

test "a withdrawn sterilizer has to be switched off before the kettle goes on" {
  with_server(() => {
    sterilizer = withdraw_sterilizer()
    advice = ask("kettle", 5)
    expect_over_wattage(advice, [sterilizer], start_at: "18:45")
    expect advice.text_at("switch_off.0.status") == "withdrawn"

    expect stop(sterilizer).status() == 200
    expect ask("kettle", 5).text_at("answer") == "yes"
  })
}

test "what fits beside a withdrawn run gets a yes, and so does its own equipment" {
  with_server(() => {
    sterilizer = withdraw_sterilizer()
    expect ask("fan", 60).text_at("answer") == "yes"
    expect listed_ids(nurse().get("/status"), "switch_off") == [sterilizer]
    expect ask("sterilizer", 20).text_at("answer") == "yes"
    expect_lists(nurse().get("/status"), switch_off: [], cancel: [])
  })
}

test "a withdrawn run counts up to its end, and no further" {
  with_server(() => {
    sterilizer = withdraw_sterilizer()
    advice = ask("kettle", 5, start_at: today_at("18:40"))
    expect_over_wattage(advice, [sterilizer], start_at: "18:45")
    expect ask("kettle", 5, start_at: today_at("18:41")).text_at("answer") == "yes"
  })
}

test "withdrawn runs are listed before the less important permitted ones" {
  with_server(() => {
    sterilizer = withdraw_sterilizer()
    heater = ask("heater", 20, start_at: today_at("18:41")).text_at("run.id")
    advice = ask("kettle", 10, start_at: today_at("18:35"))
    expect_over_wattage(advice, [sterilizer, heater], start_at: "19:15")

    expect stop(sterilizer).status() == 200 and stop(heater).status() == 200
    expect ask("kettle", 10, start_at: today_at("18:35")).text_at("answer") == "yes"
  })
}

test "a withdrawn run doesn't change the reason for another refusal" {
  with_server(() => {
    _ = withdraw_sterilizer()
    refused = ask("kettle", 60)
    expect refused.text_at("answer") == "no" and refused.text_at("reason") == "battery_too_low"
  })
}

test "a request that races a withdrawal never gets a yes beside that equipment" {
  with_server(() => {
    _ = stop(withdraw_sterilizer())
    expect report(70).status() == 200 and ask("sterilizer", 40).status() == 201
    (kettle, _) = simulate(only: [], () => tasks.all(() => ask("kettle", 5), () => report(60)))
    expect kettle.text_at("reason") == "over_wattage"
      and kettle.text_at("start_at") == today_at("18:45")
  })
}

// The centrifuge was to run at 200 W until 20:01, and nobody has stopped it. Returns that run's id.
fn correct_withdrawn_centrifuge(watts: Int) -> Text {
  begin_outage_with_large_kettle()
  id = ask("centrifuge", 120).text_at("run.id")
  expect_lists(report(40), switch_off: [id], cancel: [])
  expect report(90).status() == 200
  corrected = json.object().put("room", "lab").put("watts", watts).put("priority", 3)
  put_setup("/equipment/centrifuge", corrected.finish())
  id
}

test "a withdrawn run counts at the higher of its own watts and corrected ones, and shows its own" {
  (watts, equipment) = each((600, "kettle"), (100, "sterilizer"))
  with_server(() => {
    centrifuge = correct_withdrawn_centrifuge(watts)
    advice = ask(equipment, 5)
    expect_over_wattage(advice, [centrifuge], start_at: "20:15")
    expect advice.int_at("switch_off.0.watts") == 200
    expect nurse().get("/status").int_at("switch_off.0.watts") == 200
    expect stop(centrifuge).status() == 200 and ask(equipment, 5).status() == 201
  })
}

test "a withdrawn run of equipment that's no longer listed counts at its own watts" {
  with_server(() => {
    centrifuge = correct_withdrawn_centrifuge(600)
    expect technician().delete("/equipment/centrifuge").status() == 204
    expect_over_wattage(ask("sterilizer", 5), [centrifuge], start_at: "20:15")
    expect ask("kettle", 5).status() == 201
  })
}

test "correcting a withdrawn run's watts takes back no permission, but limits the next" {
  with_server(() => {
    begin_outage_in_five_rooms()
    centrifuge = ask("centrifuge", 120).text_at("run.id")
    expect_lists(report(40), switch_off: [centrifuge], cancel: [])
    expect report(90).status() == 200
    kettle = ask("kettle", 5)
    expect kettle.text_at("answer") == "yes"

    put_setup("/equipment/centrifuge", `{"room":"lab","watts":600,"priority":3}`)
    expect status_of(kettle) == "running"
    advice = ask("fan", 5)
    expect_over_wattage(advice, [centrifuge], start_at: "18:15")
    expect listed_ids(advice, "cancel") == []
  })
}
