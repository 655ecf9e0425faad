// Starts the real server on a simulated network, disk and clock, and tests what holds for every
// route. Each subject has its own scenes in scenes/.
import server/access_test { Customer }
import server/request_search
import server/scenarios { anonymous }
import ./scenes/clinics { add_lab, begin_outage }
import ./scenes/staff { ask, monitor, nurse, stop, technician, today_at }

const tokens: List<Text> = [
  "TECHNICIAN_TOKENS=otieno:token-that-belongs-to-otieno",
  "NURSE_TOKENS=amina:token-that-belongs-to-amina,wanjiru:token-that-belongs-to-wanjiru",
  "MONITOR_TOKENS=meter:token-that-belongs-to-meter",
]

pub fn with_server(scene: fn()) { scenarios.run(main, settings: tokens, scene) }

test "the server won't start if one token has two roles" with scenarios {
  (taker, owner) = each(("MONITOR", "amina"), ("MONITOR", "otieno"), ("NURSE", "otieno"))
  settings = tokens.filter(line => not line.starts_with(taker))
    + ["{taker}_TOKENS=other:token-that-belongs-to-{owner}"]
  scenarios.run(main, autostart: false, settings: settings.map(line => line[..]), () => {
    ended = scenarios.run_command("")
    expect ended.exit_code == 2 and ended.stderr.contains("a token can't be listed for two roles")
  })
}

test "each route is open only to its roles" with scenarios {
  with_server(() => {
    begin_outage()
    expect anonymous().get("/healthz").status() == 200
    id = ask("lamp", 9).text_at("run.id")
    for (method, path, roles) in [
      ("GET", "/status", "monitor nurse technician"),
      ("GET", "/setup", "monitor nurse technician"),
      ("GET", "/runs/{id}"[..], "monitor nurse technician"),
      ("POST", "/readings", "monitor technician"),
      ("POST", "/requests", "nurse technician"),
      ("POST", "/runs/{id}/stop"[..], "nurse technician"),
      ("PUT", "/outage", "nurse technician"),
      ("DELETE", "/outage", "technician"),
      ("PUT", "/system", "technician"),
      ("PUT", "/rooms/lab", "technician"),
      ("DELETE", "/rooms/lab", "technician"),
      ("PUT", "/equipment/fan", "technician"),
      ("DELETE", "/equipment/fan", "technician"),
    ] {
      expect anonymous().call(method, path, "").status() == 401
      for (role, client) in [
        ("monitor", monitor()),
        ("nurse", nurse()),
        ("technician", technician()),
      ] {
        expect (client.call(method, path, "").status() != 403) == roles.contains(role)
      }
    }
  })
}

// The set-up passes through each state that's hard to reach by chance.
fn set_up_for_search(_name: Str) -> Customer {
  _ = technician().delete("/outage")
  begin_outage()
  add_lab(share: 1)
  _ = technician().delete("/equipment/centrifuge")
  _ = technician().delete("/rooms/lab")
  _ = stop(ask("lamp", 9).text_at("run.id"))
  _ = ask("fan", 99)
  _ = ask("sterilizer", 9, start_at: today_at("13:00"))
  Customer { people: [technician(), nurse(), monitor()] }
}

test "no sequence of requests breaks a rule" (seed: request_search.Seed) with scenarios {
  request_search.run(with_server, seed, set_up_for_search)
}
