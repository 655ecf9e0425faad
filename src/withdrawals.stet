// How a run is withdrawn, how long it's then listed, and how it counts meanwhile. A withdrawn run
// may still be on, so it stays in `State.withdrawn`, which staff see as `switch_off` and `cancel`.
part of state

// Rule 3 in NOTES.md: this is `proposed`, less the runs that had to be withdrawn.
spec fn State.is_shed_from(self, proposed: State) -> Bool {
  if not proposed.withdrawn.is_prefix_of(@withdrawn) { return false }
  lost = @withdrawn[proposed.withdrawn.size..]
  identical(self, State {
    ..proposed,
    permitted: @permitted,
    withdrawn: @withdrawn,
    records: @records,
    ledger: @ledger,
  })
    and is_permutation(@permitted + lost, proposed.permitted)
    and (lost.is_empty() or not proposed.can_carry(proposed.permitted))
    and (every kept in @permitted {
      every run in lost { kept.priority <= run.priority }
    })
    and if lost.size > 0 and proposed.outlook() is some(known) {
      not forecast.is_safe(known, @permitted + [lost[0]])
        and every run in lost { lost[0].priority <= run.priority }
    }
}

fn State.withdraw_unsafe_runs(edit self, charged_until: Minute) {
  claim @is_plan_safe()
  claim @is_shed_from(old self)
  claim every run in old @permitted { @permitted.has(run) or @has_ended(run.id, :withdrawn) }

  verdict = match @outlook() {
    some(outlook) => shedding.shed(outlook, @permitted)
    none => shedding.Verdict { kept: [], withdrawn: @permitted }
  }

  for at, run in verdict.withdrawn {
    invariant every done in verdict.withdrawn[..at] { @has_ended(done.id, :withdrawn) }

    @end_early(run, :withdrawn, charged_until)
  }

  @withdrawn.extend(verdict.withdrawn)
  @permitted = verdict.kept
}

// This is what time does to a withdrawn run. It also leaves the lists when it's stopped, when its
// equipment is made essential, and when the outage ends.
fn is_still_listed(withdrawn: Run, permitted: [Run], minute: Minute) -> Bool {
  minute < withdrawn.end and not permitted.any(run => takes_over(run, withdrawn, minute))
}

// Whether a permission has replaced a withdrawn run by this minute. One that starts partway through
// that run doesn't until it starts, since the equipment has to be off until then.
fn takes_over(permission: Run, withdrawn: Run, minute: Minute) -> Bool {
  rations.clash(withdrawn, permission) and permission.start <= max(withdrawn.start, minute)
}

// Runs that staff are to stop, as the two lists that they're shown.
pub data Lists { switch_off: List<Run>, cancel: List<Run> }

pub fn State.lists_of(self, runs: [Run]) -> Lists {
  claim result.switch_off == runs.filter(run => not result.cancel.has(run))
  claim every run in result.cancel { runs.has(run) }

  // Rule 15 in NOTES.md. Staff go by the name, and would switch off what's permitted to be on.
  claim every run in runs {
    result.cancel.has(run) == any other in @permitted {
      other.equipment == run.equipment and other.id != run.id and other.start <= @now < other.end
    }
  }

  running = @permitted.filter(run => run.start <= @now < run.end)
  Lists {
    switch_off: runs.filter(run => not has_another_run(running, run)),
    cancel: runs.filter(run => has_another_run(running, run)),
  }
}

fn has_another_run(runs: [Run], run: Run) -> Bool {
  runs.any(other => other.equipment == run.equipment and other.id != run.id)
}

// Data from before rule 9 may list essential equipment, which is counted already and stays on.
fn State.worst_cases(self) -> List<WorstCase> {
  @withdrawn.filter(run => not @is_essential(run.equipment)).map(run => @worst_case_of(run))
}

// How a withdrawn run counts against the wattage limit.
fn State.worst_case_of(self, run: Run) -> WorstCase {
  claim result.run == run
  claim result.load() == Run { ..run, start: result.start, watts: result.watts }
  claim match @equipment.row(run.equipment) {
    some(item) => result.watts == max(run.watts, item.watts)
    none => result.watts == run.watts
  }

  claim every minute: Int {
    if minute >= @now {
      (result.start <= minute) == (run.start <= minute or @may_have_begun.has(run.id))
    }
  }

  start = if @may_have_begun.has(run.id) { @now } else { run.start }
  watts = max(run.watts, @equipment.get(run.equipment)?.watts else run.watts)
  WorstCase { run, start, watts }
}

// Whether these runs, each of different equipment, are permitted, or are what a run that's still on
// either list may draw. Equipment that's now essential is already among the essential loads.
spec fn State.may_be_on_beside(self, wanted: Run, on: [Run]) -> Bool {
  on.all_distinct(run => run.equipment) and every run in on {
    run.equipment != wanted.equipment
      and (@permitted.has(run) or any listed in @withdrawn {
        run == @worst_case_of(listed).load() and not @is_essential(listed.equipment)
      })
  }
}
