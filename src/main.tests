// These tests run the real server on a simulated network, disk and clock.
import json
import server/scenarios { TestClient, anonymous, as_user, kill, start, stored_rows }

const tokens: List<Text> = [
  "TECHNICIAN_TOKENS=otieno:[REDACTED]otieno",
  "NURSE_TOKENS=amina:[REDACTED]amina,wanjiru:[REDACTED]wanjiru",
  "MONITOR_TOKENS=meter:[REDACTED]meter",
]

fn with_server(scene: fn()) { scenarios.run(main, settings: tokens, scene) }

fn signed_in(name: Str) -> TestClient {
  as_user(name).with_header("authorization", "Bearer [REDACTED]{name}")
}

fn technician() -> TestClient { signed_in("otieno") }
fn nurse() -> TestClient { signed_in("amina") }
fn monitor() -> TestClient { signed_in("meter") }

test "only a technician adds a room, and it survives a crash" with scenarios {
  with_server(() => {
    expect anonymous().put("/rooms/lab", `{"share":1}`).status() == 401
    expect signed_in("stranger").put("/rooms/lab", `{"share":1}`).status() == 401
    expect monitor().put("/rooms/lab", `{"share":1}`).status() == 403
    expect nurse().put("/rooms/lab", `{"share":1}`).status() == 403
    expect technician().put("/rooms/lab", `{"share":-1}`).status() == 400
    expect technician().put("/rooms/lab", `{"share":1}`).status() == 204

    kill()
    start([])
    expect stored_rows("rooms").size == 1
  })
}

// 1,000 Wh with a floor of 20%, a limit of 1,000 W, and this much sun from 08:00 to 16:00.
fn system_with_sun(watts: Int, max_watts: Int = 1_000) -> Text {
  json.object()
    .put("capacity_wh", 1_000)
    .put("floor_percent", 20)
    .put("max_watts", max_watts)
    .put("solar_watts", List.filled_by(24, hour => if 8 <= hour < 16 { watts } else { 0 }))
    .finish()
}

fn set_up_clinic() {
  for (path, body) in [
    ("/system", system_with_sun(0)[..]),
    ("/rooms/ward", `{"share":1}`),
    ("/equipment/fridge", `{"room":"ward","watts":50,"essential":true}`),
    ("/equipment/sterilizer", `{"room":"ward","watts":800,"priority":1}`),
    ("/equipment/lamp", `{"room":"ward","watts":40,"priority":2}`),
    ("/equipment/fan", `{"room":"ward","watts":120,"priority":3}`),
  ] {
    expect technician().put(path, body).status() == 204
  }
}

test "the setup shows what the technician listed" with scenarios {
  with_server(() => {
    expect nurse().get("/setup").json_at("system") == "null"
    set_up_clinic()
    expect technician().delete("/equipment/fan").status() == 204
    expect technician().delete("/equipment/fan").status() == 404

    setup = nurse().get("/setup")
    expect setup.json_at("system") == system_with_sun(0)
    expect setup.json_at("rooms") == `{"ward":{"share":1}}`
    expect setup.json_at("equipment.fridge") == `{"room":"ward","watts":50,"essential":true}`
    expect setup.int_at("equipment.lamp.priority") == 2
    expect not setup.contains("fan")
  })
}

test "a setup that makes no sense is refused" with scenarios {
  with_server(() => {
    set_up_clinic()
    before = technician().get("/setup").body
    for (path, body, status) in [
      ("/equipment/kettle", `{"room":"ward","watts":5}`, 400),
      ("/equipment/kettle", `{"room":"ward","watts":5,"essential":true,"priority":1}`, 400),
      ("/equipment/kettle", `{"room":"ward","watts":0,"priority":1}`, 400),
      ("/equipment/kettle", `{"room":"attic","watts":5,"priority":1}`, 409),
      ("/equipment/oxygen", `{"room":"ward","watts":951,"essential":true}`, 409),
      ("/system", system_with_sun(0, max_watts: 49)[..], 409),
      ("/system", system_with_sun(-1)[..], 400),
    ] {
      expect technician().put(path, body).status() == status
    }

    expect technician().delete("/rooms/ward").status() == 409
    expect technician().delete("/rooms/attic").status() == 404
    expect technician().get("/setup").body == before
  })
}
