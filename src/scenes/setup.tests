// What a technician lists: the system, the rooms and the equipment.
import json
import server/scenarios { anonymous, kill, move_clock, start, stored_rows }
import ../main { with_server }
import ./clinics { begin_outage, begin_outage_in_five_rooms, set_up_clinic }
import ./staff {
  System, ask, daylight, monitor, nurse, put_setup, signed_in, status_of, stop, technician,
}

with scenarios

test "only a technician adds a room, and it survives a crash" {
  with_server(() => {
    expect anonymous().put("/rooms/lab", `{"share":1}`).status() == 401
    expect signed_in("stranger").put("/rooms/lab", `{"share":1}`).status() == 401
    expect monitor().put("/rooms/lab", `{"share":1}`).status() == 403
    expect nurse().put("/rooms/lab", `{"share":1}`).status() == 403
    expect technician().put("/rooms/lab", `{"share":-1}`).status() == 400
    expect technician().put("/rooms/lab", `{"share":1}`).status() == 204

    kill()
    start([])
    expect stored_rows("rooms").size == 1
  })
}

test "the setup shows what the technician listed" {
  with_server(() => {
    expect nurse().get("/setup").json_at("system") == "null"
    set_up_clinic()
    expect technician().delete("/equipment/fan").status() == 204
    expect technician().delete("/equipment/fan").status() == 404

    setup = nurse().get("/setup")
    expect setup.json_at("system") == json.encode(System {})
    expect setup.json_at("rooms") == `{"ward":{"share":1,"keep_wh":0}}`
    expect setup.json_at("equipment.fridge") == `{"room":"ward","watts":50,"essential":true}`
    expect setup.int_at("equipment.lamp.priority") == 2
    expect not setup.contains("fan")
  })
}

test "a room keeps from 0 to 10,000,000 Wh, and nothing if that's left out" {
  with_server(() => {
    for (body, status, kept) in [
      (`{"share":1,"keep_wh":10000000}`, 204, 10_000_000),
      (`{"share":1,"keep_wh":10000001}`, 400, 10_000_000),
      (`{"share":1,"keep_wh":-1}`, 400, 10_000_000),
      (`{"share":1,"keep_wh":0.5}`, 400, 10_000_000),
      (`{"share":1}`, 204, 0),
    ] {
      expect technician().put("/rooms/ward", body).status() == status
      expect nurse().get("/setup").int_at("rooms.ward.keep_wh") == kept
    }
  })
}

test "a room's name has up to 40 letters, in lower case" {
  with_server(() => {
    for (name, status) in [("a".repeat(40), 204), ("a".repeat(41), 404), ("Ward", 404)] {
      expect technician().put("/rooms/{name}", `{"share":1}`).status() == status
    }
  })
}

test "a setup that makes no sense is refused" {
  with_server(() => {
    set_up_clinic()
    before = technician().get("/setup").body
    for (path, body, status) in [
      ("/equipment/kettle", `{"room":"ward","watts":5}`, 400),
      ("/equipment/kettle", `{"room":"ward","watts":5,"essential":true,"priority":1}`, 400),
      ("/equipment/kettle", `{"room":"ward","watts":0,"priority":1}`, 400),
      ("/equipment/kettle", `{"room":"attic","watts":5,"priority":1}`, 409),
      ("/equipment/oxygen", `{"room":"ward","watts":951,"essential":true}`, 409),
      ("/system", json.encode(System { max_watts: 49 })[..], 409),
      ("/system", json.encode(System { solar_watts: daylight(-1) })[..], 400),
    ] {
      expect technician().put(path, body).status() == status
    }

    expect technician().delete("/rooms/ward").status() == 409
    expect technician().delete("/rooms/attic").status() == 404
    expect technician().get("/setup").body == before
  })
}

test "equipment can't be made essential while it has a permission" {
  with_server(() => {
    begin_outage()
    (sterilizer, lamp) = (ask("sterilizer", 11), ask("lamp", 29))
    essential = `{"room":"ward","watts":800,"essential":true}`
    expect technician().put("/equipment/sterilizer", essential).status() == 409
    expect status_of(sterilizer) == "running" and status_of(lamp) == "running"
  })
}

test "equipment can be changed once its run is over, which leaves that run as it was" {
  with_server(() => {
    begin_outage_in_five_rooms()
    id = ask("fan", 30).text_at("run.id")
    changed = `{"room":"ward","watts":61,"priority":8}`
    put_setup("/equipment/fan", `{"room":"ward","watts":60,"priority":8}`)
    expect technician().put("/equipment/fan", changed).status() == 409

    move_clock(31m)
    over = stop(id)
    expect over.status() == 200 and over.text_at("status") == "finished"
    expect not over.contains("stopped_by") and not over.contains("ended_early_at")
    put_setup("/equipment/fan", changed)
    expect nurse().get("/runs/{id}").int_at("watts") == 60
  })
}
