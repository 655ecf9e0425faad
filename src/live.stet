// Shows callers the State as it is now, which is usually later than its last change.
import error
import server/http { Request, SignedIn }
import ./state { database, State }
import ./times

// A clock that was set back withdraws every permission. That's saved before anyone is told, or the
// permissions would come back when the clock is put right. So a route that calls this is a `write`.
pub fn read<T: Copy + Owned>(
  caller: SignedIn<Text>,
  request: Request,
  view: pure fn(State) -> T fails error.Error,
) -> T {
  clock = Clock.now()
  if database.state().is_clock_set_back(times.minute_of(clock)) {
    database.change(caller, (state, tx) => state.change(tx.now, _ => {}))
  }

  database.read(request, state => view(state.as_of(clock)))
}
