// Calls that are sent again with their idempotency key, also after a failure.
import tasks
import server/scenarios { Reply, move_clock, power_loss, start, stored_rows }
import ../main { with_server }
import ./clinics { begin_outage, begin_outage_in_five_rooms }
import ./replies { is_refused }
import ./staff { ask, monitor, nurse, plan_outage, report, status_of, stop, technician }

with scenarios

fn ask_for_lamp() -> Reply {
  ask("lamp", 9, by: nurse().with_header("idempotency-key", "lamp"))
}

test "whatever fails, a reported permission or withdrawal is kept" {
  with_server(() => {
    begin_outage()
    fan = ask("fan", 99)
    (lamp, reading) = simulate(() => tasks.all(() => ask_for_lamp(), () => report(80)))
    power_loss()
    start([])

    if lamp.end is :status(201) { expect status_of(lamp) == "running" }
    if reading.end is :status(200) { expect status_of(fan) == "withdrawn" }

    // A nurse who got no reply asks again, and the lamp is permitted once.
    expect ask_for_lamp().status() == 201
    expect report(80).int_at("permitted.size") == 1
  })
}

test "a request that's sent again doesn't get a yes that has since been withdrawn" {
  with_server(() => {
    begin_outage()
    expect ask_for_lamp().status() == 201
    expect report(30).int_at("permitted.size") == 0
    expect ask_for_lamp().status() == 409
  })
}

type Meanwhile =
  | nothing
  | restart
  | low_reading
  | longer_outage
  | stopped
  | grid_back
  | time_up
  | clock_back

test "whatever came between, a retry gets its yes exactly if the permission stands" {
  meanwhile = each(Meanwhile.all)
  with_server(() => {
    begin_outage()
    first = ask_for_lamp()
    match meanwhile {
      :nothing => {}
      :restart => {
        power_loss()
        start([])
      }
      :low_reading => _ = report(30)
      :longer_outage => _ = plan_outage(nurse(), "2027-03-03T12:00:00+03:00")
      :stopped => _ = stop(first.text_at("run.id"))
      :grid_back => _ = technician().delete("/outage")
      :time_up => move_clock(10m)
      :clock_back => move_clock(-1h)
    }

    retry = ask_for_lamp()
    if meanwhile is :nothing | :restart {
      expect retry.status() == 201 and retry.body == first.body and status_of(first) == "running"
    } else {
      expect retry.status() == 409 and retry.text_at("error") == "permission_ended"
    }

    expect stored_rows("records").size == 1
  })
}

test "a refusal is repeated for its key, though a new key would get a yes" {
  with_server(() => {
    begin_outage_in_five_rooms()
    expect report(40).status() == 200
    retrying = nurse().with_header("idempotency-key", "first")
    refused = ask("kettle", 5, by: retrying)
    expect is_refused(refused, "battery_too_low")

    expect report(90).status() == 200
    expect ask("kettle", 5, by: retrying).body == refused.body
    afresh = nurse().with_header("idempotency-key", "second")
    expect ask("kettle", 5, by: afresh).text_at("answer") == "yes"
  })
}

test "a reading that's sent again counts once, and gets the status as it is now" {
  with_server(() => {
    begin_outage()
    retrying = monitor().with_header("idempotency-key", "reading")
    expect ask("fan", 99).status() == 201
    expect report(100, by: retrying).int_at("permitted.size") == 1
    _ = report(30)

    repeat = report(100, by: retrying)
    expect repeat.int_at("battery.reported_percent") == 30 and repeat.int_at("permitted.size") == 0
    expect report(99, by: retrying).text_at("error") == "key_reused"
  })
}
