// Reads and changes the State as it is now, which is usually later than its last change.
import error
import server/http { Request, Response, SignedIn }
import server/saved_state { Tx }
import ./state { database, State }
import ./times

// This may save, so a route that calls it is a `write`.
pub fn read<T: Copy + Owned>(
  caller: SignedIn<Text>,
  request: Request,
  view: pure fn(State) -> T fails error.Error,
) -> T {
  clock = Clock.now()
  notice_clock(caller, clock)
  database.read(request, state => view(state.as_of(clock)))
}

pub fn write(
  caller: SignedIn<Text>,
  request: Request,
  change: saved_state.Edit<State, Response>,
) -> Response {
  notice_clock(caller, Clock.now())
  database.write(request, caller, change) catch e {
    notice_clock(caller, Clock.now())  // It may have gone back while the change waited its turn.
    fail e
  }
}

// Saves a change that has no reply of its own, and so answers 204.
pub fn save(
  caller: SignedIn<Text>,
  request: Request,
  change: fn(edit State, Tx) fails error.Error,
) -> Response {
  write(caller, request, (state, tx) => {
    state.change(tx.now, present => change(edit present, tx))
    http.empty(204)
  })
}

// A clock that was set back withdraws every permission. That's a change of its own, since a read or
// a refusal saves nothing, and the permissions would come back when the clock is put right.
fn notice_clock(caller: SignedIn<Text>, clock: Moment) {
  if database.state().is_clock_set_back(times.minute_of(clock)) {
    database.change(caller, (state, tx) => state.change(tx.now, _ => {}))
  }
}
