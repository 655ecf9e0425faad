// Fills the built server's memory, and checks that permissions can still be taken away. A scene has
// no memory limit, and its full disk has no reserve, so this takes the real program.
import exec
import json
import web
import ./built { post, put, start }

// Returns the status. A key is saved with its reply, so even a reading takes up room.
fn write(api: web.Client, key: Str, method: Str, path: Url, body: Text) -> Int {
  request = web.Request {
    method,
    headers: [("idempotency-key", key)],
    body: if body.is_empty() { :empty } else { :json(body) },
  }

  :response(response) = api.send(path, request) else panic("the server didn't answer")
  response.status
}

fn system(max_watts: Int) -> Text {
  json.object()
    .put("capacity_wh", 1_000)
    .put("floor_percent", 20)
    .put("max_watts", max_watts)
    .put("solar_watts", List.filled(24, 0))
    .finish()
}

fn outage_of(length: Duration) -> Text {
  json.object().put("until", "{Clock.now() + length}").finish()
}

// Permits six lamps, of 100 W for about an hour each, and returns their runs' ids.
fn set_up(api: web.Client) -> List<Text> {
  put(api, "/system", system(max_watts: 1_000))
  put(api, "/rooms/ward", `{"share":1}`)
  put(api, "/equipment/fridge", `{"room":"ward","watts":50,"essential":true}`)
  put(api, "/outage", outage_of(2h))
  _ = post(api, "/readings", `{"percent":100}`)
  List.filled_by(6, i => {
    lamp = json.object().put("room", "ward").put("watts", 100).put("priority", i + 2)
    put(api, "/equipment/lamp-{i}", lamp.finish())
    wish = json.object().put("equipment", "lamp-{i}").put("minutes", 59)
    copy post(api, "/requests", wish.finish()).at("run").at("id").text()
  })
}

// Each of these requests is told to switch off all six lamps, which is a long reply to keep.
fn fill_memory(api: web.Client) {
  put(api, "/equipment/kettle", `{"room":"ward","watts":950,"priority":1}`)
  wish = `{"equipment":"kettle","minutes":1}`
  for i in 0..100_000 {
    if write(api, "filler-{i}", "POST", "/requests", wish) == 507 { return }
  }

  panic("the memory never filled")
}

fn count(api: web.Client, list: Str) -> Int {
  json.parse(api.get("/status").body).at(list).items().count()
}

// A call, its status, and how many runs are then permitted and to be switched off.
type Step = (Text, Url, Text, Int, Int, Int)

fn steps(ids: [Text]) -> List<Step> {
  [
    ("POST", "/readings", `{"percent":85}`, 200, 5, 1),
    ("POST", "/requests", `{"equipment":"lamp-5","minutes":1}`, 507, 5, 1),
    ("POST", "/runs/{ids[5]}/stop", "", 200, 5, 0),
    ("POST", "/runs/{ids[4]}/stop", "", 200, 4, 0),
    ("PUT", "/outage", outage_of(6h), 200, 3, 1),
    ("PUT", "/system", system(max_watts: 299), 204, 2, 2),
    ("PUT", "/equipment/oxygen", `{"room":"ward","watts":30,"essential":true}`, 204, 1, 3),
    ("DELETE", "/outage", "", 200, 0, 0),
  ]
}

fn main() {
  // With less than eight times the size of its code, a full server may answer 503 to anything.
  server = start([exec.EnvVar { name: "STET_MEMORY", value: "48M" }])
  api = built.technician()
  ids = set_up(api)
  fill_memory(api)

  // No permission is given, and each kind of change that takes one away goes through.
  for step, (method, path, body, status, permitted, to_switch_off) in steps(ids) {
    got = (
      write(api, "step-{step}", method, path, body),
      count(api, "permitted"),
      count(api, "switch_off"),
    )
    if got != (status, permitted, to_switch_off) { panic("step {step} got {got}") }
  }

  if exec.stop(server, :term, 10s) is not :exited(0) { panic("the server didn't stop cleanly") }
}
