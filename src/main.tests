// These tests run the real server on a simulated network, disk and clock.
import server/scenarios { TestClient, anonymous, as_user, kill, start, stored_rows }

const tokens: List<Text> = [
  "TECHNICIAN_TOKENS=otieno:[REDACTED]otieno",
  "NURSE_TOKENS=amina:[REDACTED]amina,wanjiru:[REDACTED]wanjiru",
  "MONITOR_TOKENS=meter:[REDACTED]meter",
]

fn with_server(scene: fn()) { scenarios.run(main, settings: tokens, scene) }

fn signed_in(name: Str) -> TestClient {
  as_user(name).with_header("authorization", "Bearer [REDACTED]{name}")
}

fn technician() -> TestClient { signed_in("otieno") }
fn nurse() -> TestClient { signed_in("amina") }
fn monitor() -> TestClient { signed_in("meter") }

test "only a technician adds a room, and it survives a crash" with scenarios {
  with_server(() => {
    expect anonymous().put("/rooms/lab", `{"share":1}`).status() == 401
    expect signed_in("stranger").put("/rooms/lab", `{"share":1}`).status() == 401
    expect monitor().put("/rooms/lab", `{"share":1}`).status() == 403
    expect nurse().put("/rooms/lab", `{"share":1}`).status() == 403
    expect technician().put("/rooms/lab", `{"share":-1}`).status() == 400
    expect technician().put("/rooms/lab", `{"share":1}`).status() == 204

    kill()
    start([])
    expect stored_rows("rooms").size == 1
  })
}
