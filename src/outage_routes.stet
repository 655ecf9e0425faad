// The routes that report the grid and the battery. Each of them answers with the status.
import error
import json { Json }
import server/http { Request, Response, SignedIn }
import server/verbs { Verbs }
import ./access { Nurse, Reporter, Technician }
import ./forecast { Percent }
import ./live
import ./state { State }
import ./times
import ./views { Status }

pub fn add_routes(edit router: http.Router<Text>) {
  router.write("GET /status", show_status)
  router.write("POST /readings", record_reading)
  router.write("PUT /outage", plan_outage)
  router.write("DELETE /outage", end_outage)
}

fn show_status(caller: SignedIn<Text>, request: Request) -> Status {
  live.read(caller, request, state => views.status(state))
}

data NewReading is Json { percent: Percent }

fn record_reading(by: Reporter, request: Request, new: NewReading) -> Response {
  saved = live.write(by.caller, request, (state, tx) => {
    // A proof doesn't know that the change is made in the Reporter's role.
    access.require_reporter(tx.role)
    state.change(tx.now, present => present.record_reading(new.percent))
    http.empty(204)
  })

  report(by.caller, request, saved)
}

data NewOutage is Json { until: Moment }

fn plan_outage(by: Nurse, request: Request, new: NewOutage) -> Response {
  change_and_report(by.caller, request, state => {
    state.plan_outage(times.minute_at_or_after(new.until))
  })
}

fn end_outage(by: Technician, request: Request) -> Response {
  change_and_report(by.caller, request, state => state.end_outage())
}

fn change_and_report(
  caller: SignedIn<Text>,
  request: Request,
  change: fn(edit State) fails error.Error,
) -> Response {
  saved = live.write(caller, request, (state, tx) => {
    state.change(tx.now, change)
    http.empty(204)
  })

  report(caller, request, saved)
}

// The status is read after the change, since a change's own reply is saved with its idempotency
// key. There it would go out of date, and make the change too large for a full store's reserve.
fn report(caller: SignedIn<Text>, request: Request, take saved: Response) -> Response {
  if saved.status != 204 { return saved }
  http.json_of(200, show_status(caller, request))
}
