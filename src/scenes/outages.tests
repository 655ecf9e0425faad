// Declaring an outage, and moving its end.
import server/scenarios
import ../main { with_server }
import ./clinics { set_up_clinic }
import ./staff { monitor, nurse, plan_outage, report, technician, today_at }

with scenarios

test "a nurse may declare or extend an outage, but not shorten it or report a level" {
  with_server(() => {
    set_up_clinic()
    expect plan_outage(monitor(), today_at("18:00")).status() == 403
    expect plan_outage(nurse(), today_at("18:00")).status() == 200
    expect plan_outage(nurse(), today_at("19:00")).text_at("outage_until") == today_at("19:00")
    expect plan_outage(nurse(), today_at("18:59")).status() == 409
    expect nurse().delete("/outage").status() == 403
    expect report(100, by: nurse()).status() == 403

    expect report(100, by: technician()).status() == 200
    expect plan_outage(technician(), today_at("13:00")).status() == 200
    expect technician().delete("/outage").json_at("outage_until") == "null"
    expect technician().delete("/outage").status() == 404
  })
}

test "an outage that ends partway through a minute is planned to that minute's end" {
  with_server(() => {
    planned = plan_outage(nurse(), "2027-03-01T18:00:01+03:00")
    expect planned.text_at("outage_until") == today_at("18:01")
  })
}

test "an outage ends within a week, and a level is a percentage" {
  with_server(() => {
    set_up_clinic()
    for until in [
      today_at("11:59")[..],
      "2027-03-08T12:01:00+03:00",
      "9999-12-31T23:59:59Z",
      "soon",
    ] {
      expect plan_outage(technician(), until).status() == 400
    }

    expect plan_outage(technician(), "2027-03-08T12:00:00+03:00").status() == 200
    expect report(101).status() == 400 and report(-1).status() == 400
  })
}
