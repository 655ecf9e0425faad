// How permissions are given, given back and withdrawn.
part of state

spec fn State.can_carry(self, runs: [Run]) -> Bool {
  runs.is_empty() or (@outlook() is some(known) and forecast.is_safe(known, runs))
}

// Whether the permitted runs are safe. It's what every saved State has to pass.
pub fn State.is_plan_safe(self) -> Bool {
  claim result == @can_carry(@permitted)

  @permitted.is_empty() or (@outlook() is some(outlook) and outlook.shortage(@permitted) is none)
}

// Returns the run that a request stands for. A start that has passed means now.
pub fn State.run_for(self, id: Str, name: Str, start: Minute, minutes: RunMinutes) -> Run {
  item = @equipment.get(name) else fail error.not_found("that equipment isn't listed")
  :rationed(priority) =
    item.importance else fail error.conflict("Essential equipment is always on.", code: "essential")

  // The extra minute lets it start at any second of the first, and still run for all its time.
  first = max(start, @now)
  end = first + minutes + 1
  Run { id, equipment: name, room: item.room, watts: item.watts, priority, start: first, end }
}

// Answers a request, and gives the permission if that's a yes.
pub fn State.ask(edit self, wanted: Run, asked_by: Str) -> Answer {
  claim if succeeds and result is :yes {
    @permitted == old @permitted + [wanted] and @is_plan_safe()
  } else {
    @permitted == old @permitted
  }

  outlook = @outlook_for_requests()
  if wanted.start >= outlook.until {
    fail error.bad_request("The grid is due back by then.", code: "bad_start")
  }

  allowance = @allowances(outlook).get(wanted.room) else panic("all equipment is in a listed room")
  budget = rations.Budget { outlook, unused_share: allowance - @used_by(wanted.room) }
  answer = rations.answer(budget, @permitted, wanted)
  if answer is :yes {
    @permitted.push(wanted)
    @withdrawn.retain(run => not rations.clash(run, wanted))
    @records.insert(wanted.id, Record { run: wanted, asked_by })
  }

  answer
}

// Each room's part of the whole outage's spare energy. What has been used is shared out too, so
// that a room can't get more by asking for a little at a time.
pub fn State.allowances(self, outlook: Outlook) -> Map<Text, Int> {
  rooms = @rooms.all().to_list()
  pool = shares.spare_energy(outlook) + rooms.sum(((name, _)) => @used_by(name))
  all_shares = rooms.sum(((_, room)) => Int(room.share))
  Map.of(rooms, ((name, room)) => (name, shares.allowance(pool, room.share, all_shares)))
}

pub fn State.used_by(self, room: Str) -> Int { @outage?.used.get(room) else 0 }

// Fails if a projection would rest on something that's missing or out of date.
fn State.outlook_for_requests(self) -> Outlook {
  outage = @outage else fail error.conflict("No outage is declared.", code: "no_outage")
  if outage.until <= @now {
    fail error.conflict("The outage is past its planned end. Extend it.", code: "outage_overdue")
  }

  if @essential_watts() == 0 {
    fail error.conflict("List the vaccine refrigerator as essential.", code: "no_essential_load")
  }

  if not @has_recent_reading(@now) {
    fail error.conflict("The battery's level hasn't been reported lately.", code: "no_reading")
  }

  @outlook() else panic("a reading is only taken once the system is listed")
}

// Records that a run has been switched off, or won't be started. Doing so again changes nothing.
pub fn State.stop(edit self, id: Str, stopped_by: Str) {
  if not @records.has(id) { fail error.not_found() }
  if @permitted.any(run => run.id == id) { @record_ending(id, :stopped(stopped_by)) }
  @permitted.retain(run => run.id != id)
  @withdrawn.retain(run => run.id != id)
}

// Rule 3 in NOTES.md: this is `proposed`, less the runs that had to be withdrawn.
spec fn State.is_shed_from(self, proposed: State) -> Bool {
  if not proposed.withdrawn.is_prefix_of(@withdrawn) { return false }
  lost = @withdrawn[proposed.withdrawn.size..]
  identical(self, State {
    ..proposed,
    permitted: @permitted,
    withdrawn: @withdrawn,
    records: @records,
  })
    and is_permutation(@permitted + lost, proposed.permitted)
    and (lost.is_empty() or not proposed.can_carry(proposed.permitted))
    and (every kept in @permitted {
      every run in lost { kept.priority <= run.priority }
    })
    and if lost.size > 0 and proposed.outlook() is some(known) {
      not forecast.is_safe(known, @permitted + [lost[0]])
        and every run in lost { lost[0].priority <= run.priority }
    }
}

fn State.withdraw_unsafe_runs(edit self) {
  claim @is_plan_safe()
  claim @is_shed_from(old self)
  claim if (old self).outlook() is some(known) and forecast.is_safe(known, old @permitted) {
    is_permutation(@permitted, old @permitted)
  }

  claim every run in old @permitted {
    @permitted.has(run)
      or (@withdrawn.has(run) and every kept in @permitted { kept.priority <= run.priority })
  }

  verdict = match @outlook() {
    some(outlook) => shedding.shed(outlook, @permitted)
    none => shedding.Verdict { kept: [], withdrawn: @permitted }
  }

  for run in verdict.withdrawn { @record_ending(run.id, :withdrawn) }
  @withdrawn.extend(verdict.withdrawn)
  @permitted = verdict.kept
}

fn State.record_ending(edit self, id: Str, ending: Ending) {
  ended = (@now, ending)
  if not @records.update(id, record => record.ended = ended) { panic("every run has a record") }
}
