// The clinic's staff, and the calls that they make in a scene.
import json { Json }
import server/scenarios { Reply, TestClient, as_user }

pub fn signed_in(name: Str) -> TestClient {
  as_user(name).with_header("authorization", "Bearer [REDACTED]{name}")
}

pub fn technician() -> TestClient { signed_in("otieno") }
pub fn nurse() -> TestClient { signed_in("amina") }
pub fn monitor() -> TestClient { signed_in("meter") }

// A scene starts just after 12:00 in Kenya.
pub fn today_at(clock: Str) -> Text { "2027-03-01T{clock}:00+03:00" }

pub fn tomorrow_at(clock: Str) -> Text { "2027-03-02T{clock}:00+03:00" }

pub fn put_setup(path: Str, body: Str) { expect technician().put(path, body).status() == 204 }

pub data System is Json {
  capacity_wh: Int = 1_000,
  floor_percent: Int = 20,
  max_watts: Int = 1_000,
  solar_watts: [Int; 24] = [0; 24],
}

// This much sun from 08:00 to 16:00.
pub fn daylight(watts: Int) -> [Int; 24] {
  var solar_watts = [0; 24]
  for hour in 8..16 { solar_watts[hour] = watts }
  solar_watts
}

pub fn put_system(system: System) -> Reply { technician().put("/system", json.encode(system)) }

pub fn plan_outage(by: TestClient, until: Str) -> Reply {
  by.put("/outage", json.object().put("until", until).finish())
}

pub fn report(percent: Int, by: TestClient = monitor()) -> Reply {
  by.post("/readings", json.object().put("percent", percent).finish())
}

pub fn ask(
  equipment: Str,
  minutes: Int,
  start_at: Str? = none,
  borrow: Bool = false,
  by: TestClient = nurse(),
) -> Reply {
  var body = json.object().put("equipment", equipment).put("minutes", minutes)
  if start_at is some(at) { body = body.put("start_at", at) }
  if borrow { body = body.put("borrow", true) }
  by.post("/requests", body.finish())
}

pub fn stop(id: Str) -> Reply { signed_in("wanjiru").post("/runs/{id}/stop", "") }

pub fn status_of(granted: Reply) -> Text {
  nurse().get("/runs/{granted.text_at("run.id")}").text_at("status")
}
