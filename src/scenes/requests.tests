// Asking to run something, the advice that comes with a refusal, and stopping a run.
import tasks
import server/scenarios { move_clock }
import ../main { with_server }
import ./clinics { add_lab, begin_outage, begin_outage_in_five_rooms, set_up_clinic }
import ./replies { is_refused, listed_ids }
import ./staff {
  System, ask, daylight, nurse, plan_outage, put_system, report, signed_in, status_of, stop,
  technician, today_at,
}

with scenarios

test "a sterilizer cycle is allowed only if the refrigerator can spare it" {
  with_server(() => {
    begin_outage()
    refused = ask("sterilizer", 22)
    expect refused.status() == 200 and refused.text_at("answer") == "no"
    expect refused.text_at("reason") == "battery_too_low"
    expect refused.text_at("grid_due_at") == today_at("22:00")

    granted = ask("sterilizer", 21)
    expect granted.status() == 201 and granted.text_at("answer") == "yes"
    expect granted.text_at("run.ends_at") == today_at("12:22")
    expect granted.text_at("run.asked_by") == "amina"
    expect status_of(granted) == "running"

    // What it used is gone, though no reading has shown that yet.
    move_clock(24m)
    expect status_of(granted) == "finished"
    expect nurse().get("/status").int_at("battery.estimated_wh") == 686
    expect ask("sterilizer", 1).text_at("answer") == "no"
  })
}

test "a start that has passed means now, and any other is taken to its minute" {
  with_server(() => {
    begin_outage_in_five_rooms()
    move_clock(10m)
    fan = ask("fan", 30, start_at: today_at("17:00"))
    centrifuge = ask("centrifuge", 10, start_at: "2027-03-01T15:30:45Z")
    for (reply, status, starts_at) in [(fan, "running", "18:10"), (centrifuge, "booked", "18:30")] {
      expect reply.text_at("answer") == "yes" and status_of(reply) == status
      expect reply.text_at("run.starts_at") == today_at(starts_at)
      expect reply.text_at("run.ends_at") == today_at("18:41")
    }
  })
}

test "the status lists permitted runs by priority, and then by start" {
  with_server(() => {
    begin_outage_in_five_rooms()
    fan = ask("fan", 30).text_at("run.id")
    booked = ask("oxygen", 30, start_at: today_at("19:00")).text_at("run.id")
    oxygen = ask("oxygen", 30).text_at("run.id")
    centrifuge = ask("centrifuge", 30).text_at("run.id")
    expect listed_ids(nurse().get("/status"), "permitted") == [oxygen, booked, centrifuge, fan]
  })
}

test "a request needs a name in lower case, and at most 24 hours" {
  with_server(() => {
    begin_outage_in_five_rooms()
    expect ask("Fan", 30).status() == 400
    expect ask("fan", 1_441).status() == 400 and ask("fan", 1_440).status() == 200
  })
}

test "below the floor, a yes takes enough sun to reach the floor within the minute" {
  with_server(() => {
    begin_outage_in_five_rooms()
    expect put_system(System { max_watts: 2_000, solar_watts: [800; 24] }).status() == 204
    expect report(18).status() == 200
    expect is_refused(ask("fan", 30), "battery_too_low")
    expect is_refused(ask("fan", 30, start_at: today_at("19:00")), "battery_too_low")

    expect report(19).text_at("battery.below_floor_at") == today_at("18:00")
    expect ask("fan", 30).status() == 201
    expect report(19).int_at("permitted.size") == 1
  })
}

test "nothing is allowed on facts that are missing or old" {
  with_server(() => {
    set_up_clinic()
    expect ask("lamp", 1).text_at("error") == "no_outage"
    _ = plan_outage(nurse(), today_at("13:00"))
    expect ask("lamp", 1).text_at("error") == "no_reading"
    _ = report(100)
    expect ask("fridge", 1).text_at("error") == "essential"
    expect ask("kettle", 1).status() == 404 and ask("lamp", 0).status() == 400
    expect ask("lamp", 1, start_at: today_at("13:00")).text_at("error") == "bad_start"

    lamp = ask("lamp", 120)
    move_clock(31m)
    expect ask("fan", 1).text_at("error") == "no_reading" and status_of(lamp) == "running"
    move_clock(29m)
    _ = report(100)
    expect ask("fan", 1).text_at("error") == "outage_overdue"

    _ = plan_outage(nurse(), today_at("14:00"))
    _ = technician().delete("/equipment/fridge")
    expect ask("fan", 1).text_at("error") == "no_essential_load"
  })
}

test "a room gets its share of the spare energy, however it asks" {
  with_server(() => {
    begin_outage()
    add_lab(share: 2)
    expect ask("fan", 50).text_at("reason") == "over_room_share"
    expect ask("fan", 29).status() == 201
    rooms = nurse().get("/status")
    expect rooms.json_at("rooms.ward")
      == `{"allowance_wh":100,"used_wh":0,"booked_wh":60,"borrowed_wh":0,"lent_wh":0}`
    expect rooms.json_at("rooms.lab")
      == `{"allowance_wh":200,"used_wh":0,"booked_wh":0,"borrowed_wh":0,"lent_wh":0}`

    // What the ward has used still counts once its run is over, and if the outage is planned again.
    move_clock(30m)
    later = plan_outage(nurse(), today_at("22:00"))
    expect later.json_at("rooms.ward")
      == `{"allowance_wh":100,"used_wh":60,"booked_wh":0,"borrowed_wh":0,"lent_wh":0}`
    expect ask("fan", 20).text_at("reason") == "over_room_share"
    expect ask("fan", 19).status() == 201
    expect ask("centrifuge", 59).status() == 201

    expect technician().delete("/outage").json_at("rooms") == "null"
    expect plan_outage(nurse(), today_at("22:00")).int_at("rooms.ward.used_wh") == 0
  })
}

test "a room with no share gets nothing, even if no room has one" {
  with_server(() => {
    begin_outage()
    add_lab(share: 0)
    expect ask("centrifuge", 1).text_at("reason") == "over_room_share"
    expect technician().put("/rooms/ward", `{"share":0}`).status() == 204
    expect ask("lamp", 1).text_at("reason") == "over_room_share"
  })
}

test "a nurse is told when the sun will have charged enough, and can book that time" {
  with_server(() => {
    set_up_clinic()
    _ = put_system(System { solar_watts: daylight(400) })
    _ = plan_outage(nurse(), today_at("22:00"))
    _ = report(25)

    // The cycle takes 225 Wh more than the sun gives, and the battery gains 350 Wh an hour.
    advice = ask("sterilizer", 29)
    expect advice.body
      == `{"answer":"later","reason":"battery_too_low","start_at":"2027-03-01T12:30:00+03:00"}`
    expect nurse().get("/status").int_at("permitted.size") == 0

    booked = ask("sterilizer", 29, start_at: advice.text_at("start_at"))
    expect status_of(booked) == "booked"
    move_clock(30m)
    expect status_of(booked) == "running"
  })
}

test "a nurse is told what to switch off, and is then allowed" {
  with_server(() => {
    begin_outage()
    (fan, lamp) = (ask("fan", 39), ask("lamp", 39))
    advice = ask("sterilizer", 9)
    expect advice.text_at("answer") == "switch_off" and advice.text_at("reason") == "over_wattage"
    expect advice.int_at("switch_off.size") == 1
    expect advice.text_at("switch_off.0.equipment") == "fan"
    expect advice.text_at("start_at") == today_at("12:45")
    expect status_of(fan) == "running"

    expect stop(advice.text_at("switch_off.0.id")).text_at("status") == "stopped"
    expect ask("sterilizer", 9).text_at("answer") == "yes"
    expect status_of(lamp) == "running"

    // The fan can't push the others out, so it has to wait.
    expect ask("fan", 9).text_at("answer") == "later"
    expect ask("lamp", 9).text_at("reason") == "already_permitted"
  })
}

test "advice can be trusted at the limit of 200 permissions" {
  with_server(() => {
    begin_outage()
    _ = technician().put("/equipment/radio", `{"room":"ward","watts":1,"priority":9}`)
    for i in 0..200 {
      expect ask("radio", 1, start_at: "{Clock.now() + 2m * i}").status() == 201
    }

    // A later start would be refused too, so none is offered.
    expect ask("radio", 1).text_at("answer") == "no"
    advice = ask("sterilizer", 1)
    expect advice.text_at("reason") == "too_many_runs" and not advice.contains(`"start_at"`)
    expect advice.int_at("switch_off.size") == 0 and advice.int_at("cancel.size") == 1

    _ = stop(advice.text_at("cancel.0.id"))
    expect ask("sterilizer", 1).status() == 201
  })
}

test "stopping a run frees the rest of its energy, and the grid's return ends all" {
  with_server(() => {
    begin_outage()
    id = ask("fan", 149).text_at("run.id")
    expect technician().delete("/equipment/fan").status() == 409
    move_clock(30m)
    expect stop(id).text_at("stopped_by") == "wanjiru"
    expect stop(id).text_at("ended_early_at") == today_at("12:30")
    expect stop("unknown").status() == 404

    expect ask("sterilizer", 18).text_at("answer") == "no"
    booked = ask("sterilizer", 17, start_at: today_at("15:00"))
    expect status_of(booked) == "booked"
    expect technician().delete("/outage").int_at("permitted.size") == 0
    expect status_of(booked) == "grid_restored"
  })
}

test "when two nurses ask at once for the last of the energy, one gets it" {
  with_server(() => {
    begin_outage()
    answers = simulate(only: [], () => tasks.map_index(2, i => {
      reply = if i == 0 { ask("sterilizer", 14) } else { ask("fan", 99, by: signed_in("wanjiru")) }
      reply.text_at("answer")
    }))

    expect answers.count(answer => answer == "yes") == 1
    expect nurse().get("/status").int_at("permitted.size") == 1
  })
}

test "a request that races a low reading doesn't end up permitted" {
  with_server(() => {
    begin_outage()
    _ = simulate(only: [], () => tasks.all(() => ask("sterilizer", 14), () => report(75)))
    expect nurse().get("/status").int_at("permitted.size") == 0
  })
}
