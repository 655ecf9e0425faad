// The reply to a request to run something.
import json { Json }
import ./rations { Decision, Refusal }
import ./state { State }
import ./times { kenyan_time }
import ./views { LoanView, RunView }

pub type Reply = yes(Yes) | switch_off(SwitchOff) | later(Later) | no(No)
pub Reply is Json { tag = :member("answer") }

pub data Yes { run: RunView }

pub data SwitchOff {
  reason: Refusal,
  switch_off: List<RunView>,
  cancel: List<RunView>,
  start_at: Text?,
  could_borrow: List<LoanView>?,
  answered_for: Text?,
}

// A request that can wait has no need to borrow, since a run takes as much energy at any start.
pub data Later { reason: Refusal, start_at: Text, answered_for: Text? }

pub data No {
  reason: Refusal,
  grid_due_at: Text,
  could_borrow: List<LoanView>?,
  answered_for: Text?,
}

// `state` is as the request left it.
pub fn reply(state: State, decision: Decision, may_borrow: Bool) -> Reply {
  Decision { answer, run, is_moved } = decision
  answered_for: Text? = if is_moved { kenyan_time(run.start) } else { none }
  could_borrow: List<LoanView>? = if answer is :yes or may_borrow {
    none
  } else {
    state.could_borrow(run).map(borrowed => views.loan_views(borrowed))
  }

  match answer {
    :yes => :yes(Yes { run: views.run(state, run.id) })
    :switch_off(reason, to_stop, later) => {
      lists = state.lists_of(to_stop)
      :switch_off(SwitchOff {
        reason,
        switch_off: views.run_views(state, lists.switch_off),
        cancel: views.run_views(state, lists.cancel),
        start_at: later.map(minute => kenyan_time(minute)),
        could_borrow,
        answered_for,
      })
    }
    :later(reason, later) => :later(Later { reason, start_at: kenyan_time(later), answered_for })
    :no(reason) => {
      outage = state.outage else panic("requests are only answered during an outage")
      :no(No { reason, grid_due_at: kenyan_time(outage.until), could_borrow, answered_for })
    }
  }
}
