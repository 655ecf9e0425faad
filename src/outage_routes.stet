// The routes that report the grid and the battery. Each of them answers with the status.
import error
import json { Json }
import server/http { Request, Response, SignedIn }
import server/saved_state { Tx }
import server/verbs { Verbs }
import ./access { Nurse, Reporter, Technician }
import ./forecast { Percent }
import ./live
import ./state { State }
import ./times
import ./views { Status }

pub fn add_routes(edit router: http.Router<Text>) {
  router.write("GET /status", show_status)
  router.write("POST /readings", record_reading)
  router.write("PUT /outage", plan_outage)
  router.write("DELETE /outage", end_outage)
}

fn show_status(caller: SignedIn<Text>, request: Request) -> Status {
  live.read(caller, request, state => views.status(state))
}

data NewReading is Json { percent: Percent }

fn record_reading(by: Reporter, request: Request, new: NewReading) -> Response {
  save_and_report(by.caller, request, (state, tx) => {
    // A proof doesn't know that the change is made in the Reporter's role.
    access.require_reporter(tx.role)
    state.record_reading(new.percent)
  })
}

data NewOutage is Json { until: Moment }

fn plan_outage(by: Nurse, request: Request, new: NewOutage) -> Response {
  save_and_report(by.caller, request, (state, _) => {
    state.plan_outage(times.minute_at_or_after(new.until))
  })
}

fn end_outage(by: Technician, request: Request) -> Response {
  save_and_report(by.caller, request, (state, _) => state.end_outage())
}

// The status is read after the change, since a change's own reply is saved with its idempotency
// key. There it would go out of date, and make the change too large for a full store's reserve.
fn save_and_report(
  caller: SignedIn<Text>,
  request: Request,
  change: fn(edit State, Tx) fails error.Error,
) -> Response {
  saved = live.save(caller, request, change)
  if saved.status != 204 { return saved }
  http.json_of(200, show_status(caller, request))
}
