// The routes by which nurses ask to run something, and say that they've switched it off.
import error
import json { Json }
import server/http { Request, Response, SignedIn }
import server/verbs { Verbs }
import ./access { Nurse }
import ./live
import ./rations { Refusal }
import ./state { Name, RunMinutes }
import ./times { kenyan_time }
import ./views { LoanView, RunView }

pub fn add_routes(edit router: http.Router<Text>) {
  // Trying every start in a week takes a sixth of a second, and a clinic's computer may be slow.
  router.with(http.Options { cpu: 1s }, group => group.write("POST /requests", ask))
  router.write("GET /runs/:id", show_run)
  router.write("POST /runs/:id/stop", stop_run)
}

data NewRequest is Json {
  equipment: Name,
  minutes: RunMinutes,
  start_at: Moment?,
  borrow: Bool = false,
}

type Reply = yes(Yes) | switch_off(SwitchOff) | later(Later) | no(No)
Reply is Json { tag = :member("answer") }

data Yes { run: RunView }

data SwitchOff {
  reason: Refusal,
  switch_off: List<RunView>,
  cancel: List<RunView>,
  start_at: Text?,
  could_borrow: List<LoanView>?,
  answered_for: Text?,
}

// A request that can wait has no need to borrow, since a run takes as much energy at any start.
data Later { reason: Refusal, start_at: Text, answered_for: Text? }
data No { reason: Refusal, grid_due_at: Text, could_borrow: List<LoanView>?, answered_for: Text? }

fn ask(by: Nurse, request: Request, new: NewRequest) -> Response {
  response = live.write(by.caller, request, (state, tx) => {
    id = tx.new_id()
    start = times.minute_of(new.start_at else tx.now)
    (is_moved, wanted, answer) = state.change(tx.now, present => {
      asked = present.run_for(id, new.equipment, start, new.minutes)
      run = present.run_to_answer(asked, new.borrow)
      (run != asked, run, present.ask(run, tx.user_id, new.borrow))
    })

    answered_for: Text? = if is_moved { kenyan_time(wanted.start) } else { none }
    could_borrow: List<LoanView>? = if answer is :yes or new.borrow {
      none
    } else {
      state.could_borrow(wanted).map(borrowed => views.loan_views(borrowed))
    }

    outage = state.outage else panic("requests are only answered during an outage")
    reply: Reply = match answer {
      :yes => :yes(Yes { run: views.run(state, id) })
      :switch_off(reason, off, later) => {
        lists = state.lists_of(off)
        :switch_off(SwitchOff {
          reason,
          switch_off: views.run_views(state, lists.switch_off),
          cancel: views.run_views(state, lists.cancel),
          start_at: later.map(minute => kenyan_time(minute)),
          could_borrow,
          answered_for,
        })
      }
      :later(reason, later) => :later(Later { reason, start_at: kenyan_time(later), answered_for })
      :no(reason) =>
        :no(No { reason, grid_due_at: kenyan_time(outage.until), could_borrow, answered_for })
    }

    http.json_of(if answer is :yes { 201 } else { 200 }, reply)
  })

  if response.is_repeat and response.status == 201 {
    require_still_permitted(by.caller, request, response)
  }

  response
}

// A retry gets the reply that was saved with its idempotency key, which may be a day old.
fn require_still_permitted(caller: SignedIn<Text>, request: Request, yes: Response) {
  saved = json.parse(yes.bytes() else panic("a yes has a body")) catch _ { panic("a yes is JSON") }
  id = saved.at("run").at("id").as_text() else panic("a yes names its run")
  if not live.read(caller, request, state => state.permitted.any(run => run.id == id)) {
    fail error.conflict(
      "That permission has ended. Ask again with a new key.",
      code: "permission_ended",
    )
  }
}

fn show_run(caller: SignedIn<Text>, request: Request, id: Str) -> RunView {
  live.read(caller, request, state => {
    if not state.records.has(id) { fail error.not_found() }
    views.run(state, id)
  })
}

fn stop_run(by: Nurse, request: Request, id: Str) -> Response {
  live.write(by.caller, request, (state, tx) => {
    state.change(tx.now, present => present.stop(id, tx.user_id))
    http.json_of(200, views.run(state, id))
  })
}
