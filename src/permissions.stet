// How a permission is given, and how it ends early.
part of state

spec fn State.can_carry(self, runs: [Run]) -> Bool {
  runs.is_empty() or (@outlook() is some(known) and forecast.is_safe(known, runs))
}

// Whether the permitted runs are safe. It's what every saved State has to pass.
pub fn State.is_plan_safe(self) -> Bool {
  claim result == @can_carry(@permitted)

  @permitted.is_empty() or (@outlook() is some(outlook) and outlook.shortage(@permitted) is none)
}

// Returns the run that a request stands for. A start that has passed means now.
pub fn State.run_for(self, id: Str, name: Str, start: Minute, minutes: RunMinutes) -> Run {
  claim succeeds == (@equipment.row(name)?.importance is some(:rationed(_)))
  claim if succeeds {
    result.id == id
      and result.equipment == name
      and @equipment.row(name) == Equipment {
        room: result.room,
        watts: result.watts,
        importance: :rationed(result.priority),
      }
      and result.start == max(start, @now)
      and result.end == result.start + minutes + 1
  }

  item = @equipment.get(name) else fail error.not_found("that equipment isn't listed")
  :rationed(priority) =
    item.importance else fail error.conflict("Essential equipment is always on.", code: "essential")

  // The extra minute lets it start at any second of the first, and still run for all its time.
  first = max(start, @now)
  end = first + minutes + 1
  Run { id, equipment: name, room: item.room, watts: item.watts, priority, start: first, end }
}

// Answers a request, and gives the permission if that's a yes.
pub fn State.ask(edit self, wanted: Run, asked_by: Str, may_borrow: Bool = false) -> Decision {
  claim succeeds == ((old self).takes_requests() and wanted.start < (old @outage?.until else 0))
  claim if succeeds {
    (old self).outlook() is some(known)
      and rations.is_right_decision(
        (old self).budget_for(wanted, may_borrow, known),
        old @permitted,
        wanted,
        result,
      )
  }

  claim if succeeds and result.answer is :yes {
    @permitted == old @permitted + [wanted]
      and @is_plan_safe()
      and @withdrawn == (old @withdrawn).filter(run => not takes_over(wanted, run, @now))
      and @records.row(wanted.id) == Record { run: wanted, asked_by }
      and identical(self, State {
        ..old self,
        permitted: @permitted,
        withdrawn: @withdrawn,
        records: @records,
        borrowed: @borrowed,
        ledger: @ledger,
      })
  } else {
    identical(self, old self)
  }

  // Rule 14: every other run keeps its permission, its record and its loans.
  claim (old @permitted).is_prefix_of(@permitted) and every id: Text {
    id == wanted.id
      or (@records.row(id) == (old @records).row(id)
        and @borrowed.row(id) == (old @borrowed).row(id))
  }

  // Equipment that may be on without a permission isn't forgotten: a withdrawn run only leaves the
  // lists if the equipment is now permitted for the next minute of that run.
  claim if old @now <= wanted.start < wanted.end {
    every run in old @withdrawn {
      next = max(run.start, @now)
      @withdrawn.has(run) or any other in @permitted {
        other.equipment == run.equipment and other.start <= next < other.end
      }
    }
  }

  // Rules 4 and 12: no room that pays for the run ends up giving a larger part of the energy than
  // it has of the shares. A lender still has what it asked to keep, too.
  claim if succeeds and result.answer is :yes and (old self).outlook() is some(known) {
    every room: Text {
      kept = if room == wanted.room { 0 } else { (@rooms.row(room)?.keep_wh else 0) * 60 }
      @committed_by(room) <= (old self).committed_by(room)
        or (old self).is_within_share(room, @committed_by(room) + kept, known)
    }
  }

  // Rule 13, and that nothing is lent unless it's asked for.
  claim every room: Text {
    @ledger.lent_by(room) == (old @ledger).lent_by(room)
      or (may_borrow and (old self).may_lend(room, wanted))
  }

  // Rule 5: what `could_borrow` says is what a request with `borrow` gets.
  claim if succeeds and may_borrow and (old @borrowed).row(wanted.id) is none {
    (old self).could_borrow(wanted)
      == if result.answer is :yes { some(@loans_of(wanted)) } else { none }
  }

  // No yes trips the inverter, whichever of the other equipment is on while it runs.
  claim if succeeds and result.answer is :yes and (old self).outlook() is some(known) {
    every on: List<Run> {
      if (old self).may_be_on_beside(wanted, on) {
        every minute in max(wanted.start, known.now)..wanted.end {
          known.essential_watts + wanted.watts + forecast.drawn_at(on, minute)
            <= known.system.max_watts
        }
      }
    }
  }

  outlook = @outlook_for_requests()
  if wanted.start >= outlook.until {
    fail error.bad_request("The grid is due back by then.", code: "bad_start")
  }

  budget = @budget_for(wanted, may_borrow, outlook)
  decision = rations.decide(budget, @permitted, wanted)
  if decision.answer is :yes {
    proof wattage.no_choice_overloads(
      outlook,
      @permitted + wattage.loads(budget.worst_cases),
      wanted,
    )
    borrowed = budget.funds.loans_for(wanted) else panic("a run that's allowed can be paid for")
    @ledger.lend(wanted.room, borrowed)
    @permitted.push(wanted)
    @withdrawn.retain(run => not takes_over(wanted, run, outlook.now))
    proof loans_are_fair(old self, wanted, may_borrow, outlook, budget.funds, borrowed)
    prove every room: Text {
      @committed_by(room) <= (old self).committed_by(room) + paid_by(room, wanted, borrowed)
    }

    @records.insert(wanted.id, Record { run: wanted, asked_by })
    if not borrowed.is_empty() { @borrowed.insert(wanted.id, borrowed) }
  }

  decision
}

fn State.budget_for(self, wanted: Run, may_borrow: Bool, outlook: Outlook) -> rations.Budget {
  claim result.outlook == outlook
  claim result.worst_cases
    == @withdrawn.filter(run => not @is_essential(run.equipment)).map(run => @worst_case_of(run))
  claim result.funds.now == @now
  claim every room: Text {
    result.funds.balances.get(room) == @balance_of(room, outlook)
  }

  claim every room: Text, more: Int {
    if @balance_of(room, outlook) is some(balance) and more <= balance {
      @is_within_share(room, @committed_by(room) + more, outlook)
    }
  }

  claim result.funds.lenders == if may_borrow { @lenders_to(wanted) } else { [] }
  claim every run in @permitted { result.funds.returns.get(run) == @settle(run, @now).returned }

  lenders: List<Lender> = if may_borrow { @lenders_to(wanted) } else { [] }
  returns = Map.of(@permitted, run => (run, @settle(run, @now).returned))
  funds = Funds { now: @now, balances: @balances(outlook), lenders, returns }
  rations.Budget { outlook, funds, worst_cases: @worst_cases() }
}

spec fn State.takes_requests(self) -> Bool {
  @outage is some(outage)
    and @now < outage.until
    and @essential_load() > 0
    and @battery is some(battery)
    and @now - battery.reported_at <= 30
}

// Fails if a projection would rest on something that's missing or out of date.
fn State.outlook_for_requests(self) -> Outlook {
  claim succeeds == @takes_requests()
  claim if succeeds { @outlook() == result }

  outage = @outage else fail error.conflict("No outage is declared.", code: "no_outage")
  if outage.until <= @now {
    fail error.conflict("The outage is past its planned end. Extend it.", code: "outage_overdue")
  }

  if @essential_watts() == 0 {
    fail error.conflict("List the vaccine refrigerator as essential.", code: "no_essential_load")
  }

  if not @has_recent_reading(@now) {
    fail error.conflict("The battery's level hasn't been reported lately.", code: "no_reading")
  }

  @outlook() else panic("a reading is only taken once the system is listed")
}

// Records that a run has been switched off, or won't be started. Doing so again changes nothing.
pub fn State.stop(edit self, id: Str, stopped_by: Str) {
  claim succeeds == ((old @records).row(id) is not none)
  claim identical(self, State {
    ..old self,
    permitted: @permitted,
    withdrawn: @withdrawn,
    records: @records,
    ledger: @ledger,
  })

  claim if succeeds {
    @permitted == (old @permitted).filter(run => run.id != id)
      and @withdrawn == (old @withdrawn).filter(run => run.id != id)
  }

  // Rule 5: a stop frees for each room just what the advice to stop it counted on.
  claim if succeeds and (old @permitted).all_distinct(run => run.id) {
    every run in old @permitted {
      if run.id == id {
        returned = (old self).settle(run, @now).returned
        every room: Text {
          @committed_by(room)
            == (old self).committed_by(room) - loans.freed_by(run, returned, @now, room)
        }
      }
    }
  }

  // Nothing is given back twice.
  claim if not (old @permitted).any(run => run.id == id) { identical(@ledger, old @ledger) }

  if not @records.has(id) { fail error.not_found() }
  if @permitted.first_where(run => run.id == id) is some(run) {
    @end_early(run, :stopped(stopped_by), charged_until: @now)
  }

  @permitted.retain(run => run.id != id)
  @withdrawn.retain(run => run.id != id)
}

spec fn State.has_ended(self, id: Text, ending: Ending) -> Bool {
  @records.row(id)?.ended is some((_, how)) and how == ending
}

// Records why the run ended, and gives back to its lenders the energy that it would have taken
// after `charged_until`. That's now, unless the clock was set back.
fn State.end_early(edit self, run: Run, ending: Ending, charged_until: Minute) {
  spec outcome = (old self).settle(run, charged_until)
  claim @records.row(run.id)?.given_back == loans.energy_in(outcome.returned)
  claim every room: Text {
    @ledger.lent_by(room) == (old @ledger).lent_by(room) - loans.lent_in(outcome.returned, room)
      and @ledger.borrowed_by(room)
        == (old @ledger).borrowed_by(room)
          - if room == run.room { loans.energy_in(outcome.returned) } else { 0 }
  }

  record = @records.get(run.id) else panic("every run has a record")
  returned = @settle(run, charged_until).returned
  @ledger.repay(run.room, returned)
  @records.put(run.id, Record {
    ..record,
    ended: (@now, ending),
    given_back: loans.total(returned),
  })
}
