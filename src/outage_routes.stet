// The routes that report the grid and the battery. Each of them answers with the status.
import error
import json { Json }
import server/http { Request, Response, SignedIn }
import server/verbs { Verbs }
import ./access { Nurse, Reporter, Technician }
import ./forecast { Percent }
import ./live
import ./state { database, State }
import ./times
import ./views { Status }

pub fn add_routes(edit router: http.Router<Text>) {
  router.write("GET /status", show_status)
  router.write("POST /readings", record_reading)
  router.write("PUT /outage", plan_outage)
  router.write("DELETE /outage", end_outage)
}

fn show_status(caller: SignedIn<Text>, request: Request) -> Status {
  live.read(caller, request, state => views.status(state))
}

data NewReading is Json { percent: Percent }

fn record_reading(by: Reporter, request: Request, new: NewReading) -> Response {
  database.write(request, by.caller, (state, tx) => {
    // A proof doesn't know that the change is made in the Reporter's role.
    access.require_reporter(tx.role)
    state.change(tx.now, present => present.record_reading(new.percent))
    http.json_of(200, views.status(state))
  })
}

data NewOutage is Json { until: Moment }

fn plan_outage(by: Nurse, request: Request, new: NewOutage) -> Response {
  change_and_report(by.caller, request, state => {
    state.plan_outage(times.minute_at_or_after(new.until))
  })
}

fn end_outage(by: Technician, request: Request) -> Response {
  change_and_report(by.caller, request, state => state.end_outage())
}

fn change_and_report(
  caller: SignedIn<Text>,
  request: Request,
  change: fn(edit State) fails error.Error,
) -> Response {
  database.write(request, caller, (state, tx) => {
    state.change(tx.now, change)
    http.json_of(200, views.status(state))
  })
}
