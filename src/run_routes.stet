// The routes by which nurses ask to run something, and say that they've switched it off.
import error
import json { Json }
import server/http { Request, Response, SignedIn }
import server/verbs { Verbs }
import ./access { Nurse }
import ./answers
import ./live
import ./state { Name, RunMinutes }
import ./times
import ./views { RunView }

pub fn add_routes(edit router: http.Router<Text>) {
  // Trying every start in a week takes a sixth of a second, and a clinic's computer may be slow.
  router.with(http.Options { cpu: 1s }, group => group.write("POST /requests", ask))
  router.write("GET /runs/:id", show_run)
  router.write("POST /runs/:id/stop", stop_run)
}

data NewRequest is Json {
  equipment: Name,
  minutes: RunMinutes,
  start_at: Moment?,
  borrow: Bool = false,
}

fn ask(by: Nurse, request: Request, new: NewRequest) -> Response {
  response = live.write(by.caller, request, (state, tx) => {
    id = tx.new_id()
    start = times.minute_of(new.start_at else tx.now)
    decision = state.change(tx.now, present => {
      asked = present.run_for(id, new.equipment, start, new.minutes)
      present.ask(asked, tx.user_id, new.borrow)
    })

    status: u16 = if decision.answer is :yes { 201 } else { 200 }
    http.json_of(status, answers.reply(state, decision, new.borrow))
  })

  if response.is_repeat and response.status == 201 {
    require_still_permitted(by.caller, request, response)
  }

  response
}

// A retry gets the reply that was saved with its idempotency key, which may be a day old.
fn require_still_permitted(caller: SignedIn<Text>, request: Request, yes: Response) {
  saved = json.parse(yes.bytes() else panic("a yes has a body")) catch _ { panic("a yes is JSON") }
  id = saved.at("run").at("id").as_text() else panic("a yes names its run")
  if not live.read(caller, request, state => state.permitted.any(run => run.id == id)) {
    fail error.conflict(
      "That permission has ended. Ask again with a new key.",
      code: "permission_ended",
    )
  }
}

fn show_run(caller: SignedIn<Text>, request: Request, id: Str) -> RunView {
  live.read(caller, request, state => {
    if not state.records.has(id) { fail error.not_found() }
    views.run(state, id)
  })
}

fn stop_run(by: Nurse, request: Request, id: Str) -> Response {
  live.write(by.caller, request, (state, tx) => {
    state.change(tx.now, present => present.stop(id, tx.user_id))
    http.json_of(200, views.run(state, id))
  })
}
