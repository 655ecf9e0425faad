// Which rooms lend to a run, and what they get back.
import json
import tasks
import server/scenarios { Reply, move_clock, power_loss, start }
import ../main { with_server }
import ./clinics { begin_outage_in_five_rooms }
import ./replies { borrowed_by, expect_over_wattage, is_refused, listed_ids, loans_at }
import ./staff {
  ask, nurse, plan_outage, put_setup, report, signed_in, status_of, stop, technician, today_at,
  tomorrow_at,
}

with scenarios

fn room_figure(path: Str) -> Int { nurse().get("/status").int_at("rooms.{path}") }

test "oxygen borrows what its room lacks from the ward, which then has that much less" {
  with_server(() => {
    begin_outage_in_five_rooms()
    refused = ask("oxygen", 180)
    expect is_refused(refused, "over_room_share")
    expect refused.json_at("could_borrow") == `[{"room":"ward","wh":294}]`
    expect ask("oxygen", 180, borrow: true).json_at("run.borrowed") == `[{"room":"ward","wh":294}]`

    for _ in 0..2 {
      status = nurse().get("/status")
      expect loans_at(status, "permitted.0.borrowed") == [("ward", 294)]
      expect status.json_at("rooms.maternity")
        == `{"allowance_wh":762,"used_wh":0,"booked_wh":1056,"borrowed_wh":294,"lent_wh":0}`
      expect status.json_at("rooms.ward")
        == `{"allowance_wh":508,"used_wh":0,"booked_wh":0,"borrowed_wh":0,"lent_wh":294}`
      power_loss()
      start([])
    }

    kettle = ask("kettle", 15)
    expect is_refused(kettle, "over_room_share") and not kettle.contains("could_borrow")
    fan = ask("fan", 60, borrow: true)
    expect fan.status() == 201 and not fan.contains("borrowed")
  })
}

test "more important rooms don't lend, and the floor still comes first" {
  with_server(() => {
    begin_outage_in_five_rooms()
    expect is_refused(ask("sterilizer", 59, borrow: true), "over_room_share")
    expect is_refused(ask("oxygen", 480, borrow: true), "battery_too_low")
    expect room_figure("ward.lent_wh") == 0
    expect borrowed_by(ask("sterilizer", 58, borrow: true)) == [("ward", 508), ("lab", 500)]
  })
}

test "a room with equipment that's as important doesn't lend, unless that's essential" {
  (lamp, lender) = each(
    (`{"room":"ward","watts":20,"priority":2}`, ("lab", 468)),
    (`{"room":"ward","watts":1,"essential":true}`, ("ward", 472)),
  )

  with_server(() => {
    begin_outage_in_five_rooms()
    put_setup("/equipment/lamp", lamp)
    expect borrowed_by(ask("sterilizer", 40, borrow: true)) == [(copy lender.0, lender.1)]
  })
}

test "a room doesn't lend what it keeps, and can still use it" {
  with_server(() => {
    begin_outage_in_five_rooms()
    expect nurse().post("/requests", `{"equipment":"fan","minutes":1,"borrow":"yes"}`).status()
      == 400
    put_setup("/rooms/ward", `{"share":2,"keep_wh":400}`)
    expect borrowed_by(ask("oxygen", 179, borrow: true)) == [("ward", 108), ("lab", 180)]
    expect ask("kettle", 15).status() == 201
  })
}

test "a room that has overspent borrows the run's own energy and no more" {
  with_server(() => {
    begin_outage_in_five_rooms()
    expect ask("oxygen", 119).status() == 201
    move_clock(2h)
    status = report(60)
    expect status.int_at("rooms.maternity.allowance_wh") == 570
    expect status.int_at("rooms.maternity.used_wh") == 700
    expect borrowed_by(ask("oxygen", 59, borrow: true)) == [("ward", 350)]
  })
}

test "loans are counted exactly, and each figure is rounded up when it's shown" {
  with_server(() => {
    begin_outage_in_five_rooms()
    first = ask("oxygen", 130, borrow: true)
    expect borrowed_by(first) == [("ward", 3)]
    expect borrowed_by(ask("oxygen", 3, start_at: today_at("22:00"), borrow: true))
      == [("ward", 24)]
    expect room_figure("ward.lent_wh") == 26 and room_figure("maternity.borrowed_wh") == 26

    expect not stop(first.text_at("run.id")).contains("borrowed")
    expect room_figure("ward.lent_wh") == 24
  })
}

test "when two nurses borrow the last of the energy at once, it's lent once" {
  with_server(() => {
    begin_outage_in_five_rooms()
    put_setup("/rooms/lab", `{"share":2,"keep_wh":508}`)
    put_setup("/rooms/theatre", `{"share":3,"keep_wh":762}`)
    (oxygen, sterilizer) = simulate(
      only: [],
      () => tasks.all(
        () => ask("oxygen", 179, start_at: today_at("19:00"), borrow: true),
        () => ask("sterilizer", 34, borrow: true, by: signed_in("wanjiru")),
      ),
    )

    expect [oxygen, sterilizer].count(reply => reply.status() == 201) == 1
    expect room_figure("ward.lent_wh") == 288
  })
}

// Returns the id of a run of 1,750 Wh, which has now taken 1,050.
fn run_oxygen_until_21_00() -> Text {
  begin_outage_in_five_rooms()
  granted = ask("oxygen", 299, borrow: true)
  expect borrowed_by(granted) == [("ward", 508), ("lab", 480)]
  move_clock(3h)
  granted.text_at("run.id")
}

type EarlyEnd = stopped | low_reading | clock_back

test "a run that ends early gives back what it won't take, once, to the last lender first" {
  ending = each(EarlyEnd.all)
  with_server(() => {
    id = run_oxygen_until_21_00()
    match ending {
      :stopped => expect loans_at(stop(id), "borrowed") == [("ward", 288)]
      :low_reading => expect loans_at(report(45), "switch_off.0.borrowed") == [("ward", 288)]
      :clock_back => {
        expect report(60).int_at("permitted.size") == 1
        move_clock(-4h)
      }
    }

    expect loans_at(stop(id), "borrowed") == [("ward", 288)]
    power_loss()
    start([])
    status = report(45)
    expect status.int_at("rooms.maternity.used_wh") == 1_050
    expect status.int_at("rooms.maternity.borrowed_wh") == 288
    expect status.int_at("rooms.ward.lent_wh") == 288 and status.int_at("rooms.lab.lent_wh") == 0
  })
}

test "the grid's return gives back too, and the next outage starts with no loans" {
  with_server(() => {
    id = run_oxygen_until_21_00()
    expect technician().delete("/outage").status() == 200
    expect loans_at(nurse().get("/runs/{id}"), "borrowed") == [("ward", 288)]

    expect plan_outage(nurse(), tomorrow_at("06:00")).status() == 200
    expect report(60).int_at("rooms.maternity.borrowed_wh") == 0
    expect room_figure("ward.lent_wh") == 0
  })
}

test "a loan stands whatever happens to readings, shares, priorities or what's kept" {
  with_server(() => {
    begin_outage_in_five_rooms()
    expect borrowed_by(ask("oxygen", 180, borrow: true)) == [("ward", 294)]
    put_setup("/rooms/ward", `{"share":0,"keep_wh":5000}`)
    put_setup("/equipment/kettle", `{"room":"ward","watts":1500,"priority":1}`)
    for percent in [100, 65] {
      status = report(percent)
      expect loans_at(status, "permitted.0.borrowed") == [("ward", 294)]
      expect status.int_at("rooms.ward.lent_wh") == 294
    }
  })
}

test "empty rooms lend first, by name, and can't then be removed until the outage ends" {
  with_server(() => {
    begin_outage_in_five_rooms()
    for room in ["office", "hall"] { put_setup("/rooms/{room}", `{"share":5}`) }
    granted = ask("oxygen", 179, borrow: true)
    expect borrowed_by(granted) == [("hall", 635), ("office", 34)]
    expect technician().delete("/rooms/hall").status() == 409

    move_clock(3h)
    expect status_of(granted) == "finished"
    expect technician().delete("/rooms/hall").status() == 409
    expect technician().delete("/equipment/oxygen").status() == 204
    expect technician().delete("/rooms/maternity").status() == 409

    expect technician().delete("/outage").status() == 200
    for room in ["hall", "maternity"] {
      expect technician().delete("/rooms/{room}").status() == 204
    }

    expect loans_at(nurse().get("/runs/{granted.text_at("run.id")}"), "borrowed")
      == [("hall", 635), ("office", 34)]
  })
}

test "a room can be removed once its loans are all given back" {
  with_server(() => {
    begin_outage_in_five_rooms()
    put_setup("/rooms/hall", `{"share":10}`)
    granted = ask("oxygen", 179, borrow: true)
    expect borrowed_by(granted) == [("hall", 669)]
    expect stop(granted.text_at("run.id")).status() == 200
    expect technician().delete("/equipment/oxygen").status() == 204
    for room in ["hall", "maternity"] {
      expect technician().delete("/rooms/{room}").status() == 204
    }
  })
}

fn is_told_to_stop(advice: Reply, id: Text) -> Bool {
  advice.text_at("answer") == "switch_off"
    and advice.text_at("reason") == "over_room_share"
    and listed_ids(advice, "switch_off") == [id]
    and not advice.contains(`"start_at"`)
}

test "with borrow, a list may name another room's run, to free energy to lend" {
  with_server(() => {
    begin_outage_in_five_rooms()
    kettle = ask("kettle", 15, start_at: today_at("19:00")).text_at("run.id")
    expect is_refused(ask("sterilizer", 58), "over_room_share")
    expect is_told_to_stop(ask("sterilizer", 58, borrow: true), kettle)
    expect stop(kettle).status() == 200
    expect borrowed_by(ask("sterilizer", 58, borrow: true)) == [("ward", 508), ("lab", 500)]
  })
}

test "with borrow, a later start is offered that needs a loan" {
  with_server(() => {
    begin_outage_in_five_rooms()
    expect ask("oxygen", 19).status() == 201
    expect is_refused(ask("sterilizer", 40), "over_wattage")

    advice = ask("sterilizer", 40, borrow: true)
    expect advice.text_at("answer") == "later" and advice.text_at("start_at") == today_at("18:30")
    expect borrowed_by(ask("sterilizer", 40, start_at: today_at("18:30"), borrow: true))
      == [("ward", 468)]
  })
}

test "a list counts what a run would give back for its lender, and not for its own room" {
  room = each("ward", "lab")
  with_server(() => {
    begin_outage_in_five_rooms()
    centrifuge = ask("centrifuge", 299, borrow: true)
    expect borrowed_by(centrifuge) == [("ward", 492)]

    // Once the centrifuge is stopped, each of the two rooms has 508 Wh.
    suction = json.object().put("room", room).put("watts", 600).put("priority", 1)
    put_setup("/equipment/suction", suction.finish())
    expect is_refused(ask("suction", 50), "over_room_share")
    advice = ask("suction", 49)
    expect is_told_to_stop(advice, centrifuge.text_at("run.id"))
    expect loans_at(advice, "switch_off.0.borrowed") == [("ward", 492)]

    expect stop(centrifuge.text_at("run.id")).status() == 200
    expect ask("suction", 49).status() == 201
  })
}

test "a list to switch off says what could be borrowed instead" {
  with_server(() => {
    begin_outage_in_five_rooms()
    put_setup("/equipment/warmer", `{"room":"maternity","watts":600,"priority":4}`)
    warmer = ask("warmer", 59).text_at("run.id")
    advice = ask("oxygen", 119)
    expect is_told_to_stop(advice, warmer)
    expect loans_at(advice, "could_borrow") == [("ward", 508), ("lab", 30)]
    expect borrowed_by(ask("oxygen", 119, borrow: true)) == [("ward", 508), ("lab", 30)]
  })
}

test "borrowing isn't offered while withdrawn equipment would still be in the way" {
  with_server(() => {
    begin_outage_in_five_rooms()
    kettle = ask("kettle", 15).text_at("run.id")
    expect report(20).int_at("switch_off.size") == 1 and report(90).status() == 200
    refused = ask("sterilizer", 40)
    expect is_refused(refused, "over_room_share") and not refused.contains("could_borrow")
    expect_over_wattage(ask("sterilizer", 40, borrow: true), [kettle], start_at: "18:30")

    expect stop(kettle).status() == 200
    expect loans_at(ask("sterilizer", 40), "could_borrow") == [("ward", 468)]
  })
}
