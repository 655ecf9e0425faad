// How time, readings and outages change the State.
part of state

// For how many minutes a reading is trusted.
pub const reading_lifetime = 30

// How far ahead an outage may be planned, in minutes. It can be extended as it goes on.
pub const longest_outage = 7 * 24 * 60

// Every change goes through here, so that it starts from the present and ends with a safe plan.
pub fn State.change<T: Owned>(
  edit self,
  clock: Moment,
  make_change: fn(edit State) -> T fails error.Error,
) -> T {
  claim if succeeds { @is_plan_safe() }
  claim if succeeds { @is_shed_from(proposed(old self, clock, make_change)) }

  @follow_clock(clock)
  outcome = make_change(edit self)
  @withdraw_unsafe_runs(charged_until: @now)
  outcome
}

// What a change asks for, before anything is withdrawn to make it safe. Only claims call this.
fn proposed<T: Owned>(
  state: State,
  clock: Moment,
  make_change: fn(edit State) -> T fails error.Error,
) -> State {
  var present = copy state
  present.follow_clock(clock)
  _ = make_change(edit present)
  present
}

fn State.follow_clock(edit self, clock: Moment) {
  spec clock_minute = times.minute_of(clock)
  claim @has_setup_of(old self) and @has_no_more_charge_than(old self)
  claim @outage?.until == (old @outage)?.until
  claim every room: Text { @used_by(room) >= (old self).used_by(room) }

  // No permission or reading outlives a clock that's set back, and nothing else here withdraws.
  claim if clock_minute < old @now - 1 {
    @now == clock_minute
      and @battery is none
      and @permitted.is_empty()
      and @withdrawn == old @withdrawn + old @permitted
      and every run in @withdrawn { @may_have_begun.has(run.id) }
  } else {
    identical(self, (old self).as_of(clock))
      and @now == max(clock_minute, old @now)
      and (every run in old @permitted { run.end <= @now or @permitted.has(run) })
      and every run in @withdrawn { (old @withdrawn).has(run) }
  }

  minute = times.minute_of(clock)
  if @is_clock_set_back(minute) { @restart_clock(minute) } else { @catch_up(minute) }
}

// The State with the time that has passed since its last change. This isn't saved, so it never
// withdraws anything.
pub fn State.as_of(self, clock: Moment) -> State {
  claim if @can_carry(@permitted) { result.can_carry(result.permitted) }

  var present = copy self
  present.catch_up(times.minute_of(clock))
  present
}

// Charges the battery and the rooms for the minutes that have passed. Doing that before each
// change means that a new setup never rewrites what has already been spent.
fn State.catch_up(edit self, minute: Minute) {
  claim if minute <= old @now { identical(self, old self) }
  claim @has_setup_of(old self) and identical(@records, old @records)
  claim @outage?.until == (old @outage)?.until

  claim if minute > old @now {
    @now == minute
      and @permitted == (old @permitted).filter(run => minute < run.end)
      and @withdrawn == (old @withdrawn).filter(run => is_still_listed(run, old @permitted, minute))
  }

  // The estimate follows the plan, and is dropped once it's old and nothing rests on it.
  claim if minute > old @now and old @battery is some(was) {
    (@battery is none) == (minute - was.reported_at > 30 and @permitted.is_empty())
  }

  claim if @battery is some(battery) {
    old @battery is some(was)
      and battery.reported_at == was.reported_at
      and battery.reported_percent == was.reported_percent
      and if (old self).outlook() is some(known) {
        battery.charge == forecast.charge_at(known, old @permitted, minute)
      } else {
        battery.charge == was.charge
      }
  }

  claim if minute > old @now and @outage is not none {
    every room: Text {
      @used_by(room)
        == (old self).used_by(room) + shares.taken_by(room, old @permitted, old @now, minute)
    }
  }

  // So a plan that's shown between changes is safe too.
  claim if (old self).can_carry(old @permitted) { @can_carry(@permitted) }

  if minute <= @now { return }

  // An old reading is only kept for the sake of the permissions that rest on it.
  if not @has_recent_reading(minute) and @permitted.all(run => run.end <= minute) {
    @battery = none
  }

  if @outlook() is some(outlook) and edit @battery is some(battery) {
    elapsed = minute - outlook.now
    battery.charge = outlook.charges(@permitted, elapsed)[elapsed]
  }

  if edit @outage is some(outage) {
    for run in @permitted {
      outage.used.get_or_insert(run.room, 0) += shares.energy_between(run, @now, minute)
    }
  }

  @now = minute
  @withdrawn = @withdrawn.filter(run => is_still_listed(run, @permitted, minute))
  @permitted.retain(run => minute < run.end)
  prove @essential_load() == (old self).essential_load()
  prove if @battery is none and old @battery is not none { @permitted.is_empty() }
  proof if (old self).outlook() is some(earlier) and @outlook() is some(later) {
    prove later.until <= max(earlier.until, later.now)
    forecast.time_keeps_a_plan_safe(earlier, old @permitted, later, @permitted)
  }
}

// A small step back, as when a clock is adjusted, is waited out.
pub fn State.is_clock_set_back(self, minute: Minute) -> Bool { minute < @now - 1 }

// A clock that was set back, as can happen after a power cut, says nothing of the time that passed,
// or of which runs have begun.
fn State.restart_clock(edit self, minute: Minute) {
  charged_until = @now
  @now = minute
  @battery = none
  @withdraw_unsafe_runs(charged_until)
  @may_have_begun = Set.of(@withdrawn.map(run => run.id))
}

pub fn State.has_recent_reading(self, minute: Minute) -> Bool {
  @battery is some(battery) and minute - battery.reported_at <= reading_lifetime
}

// None until the system and the battery's level are known.
pub fn State.outlook(self) -> Outlook? {
  claim (result is none) == (@system is none or @battery is none)
  claim if result is some(outlook) {
    outlook.system == @system
      and outlook.essential_watts == @essential_load()
      and outlook.now == @now
      and outlook.charge == @battery?.charge
      and outlook.until == if @outage is some(outage) { outage.until } else { @now }
  }

  Outlook {
    system: try @system,
    essential_watts: @essential_watts(),
    now: @now,
    charge: try @battery?.charge,
    until: @outage?.until else @now,
  }
}

pub fn State.set_system(edit self, system: System) {
  claim identical(self, State { ..old self, system, battery: @battery })
  claim @battery?.reported_at == (old @battery)?.reported_at

  // A new setup never adds energy.
  claim if old @battery is some(was) { @battery is some(battery) and battery.charge <= was.charge }

  // A smaller battery holds less at the same percentage. A larger one isn't assumed to hold more.
  claim if old @system is some(previous) and old @battery is some(was) {
    if system.capacity_wh < previous.capacity_wh and was.charge > 0 {
      @battery?.charge == was.charge * system.capacity_wh / previous.capacity_wh
    } else {
      @battery == was
    }
  }

  if @system is some(previous) and edit @battery is some(battery) {
    if system.capacity_wh < previous.capacity_wh and battery.charge > 0 {
      battery.charge = battery.charge * system.capacity_wh / previous.capacity_wh
    }
  }

  @system = system
}

pub fn State.put_equipment(edit self, name: Text, item: Equipment) {
  // `rules` would see this too late if the change itself had withdrawn those runs.
  if @permitted.any(run => run.equipment == name) and @equipment.get(name) != item {
    fail error.conflict("Stop this equipment's runs before changing it.")
  }

  if item.importance is :essential { @withdrawn.retain(run => run.equipment != name) }
  @equipment.put(name, item)
}

pub fn State.record_reading(edit self, percent: Percent) {
  claim succeeds
    == (old @system is not none and ((old @outage)?.until else old @now) <= old @now + 7 * 24 * 60)
  claim identical(self, State { ..old self, battery: @battery })
  claim if succeeds and @system is some(system) {
    @battery is some(battery)
      and battery.reported_percent == percent
      and battery.reported_at == @now
      and battery.charge * 100 <= system.capacity_wh * 60 * percent < (battery.charge + 1) * 100
  }

  system = @system else fail error.conflict("The system isn't listed yet.", code: "no_system")

  // Only a clock that was set back gets here. With no reading, nothing is projected over years.
  if @outage is some(outage) and outage.until > @now + longest_outage {
    fail error.conflict(
      "The outage ends over 7 days from now. Check the server's clock.",
      code: "clock_behind",
    )
  }

  charge = system.capacity() * percent / 100
  @battery = Battery { reported_percent: percent, reported_at: @now, charge }
}

// Declares an outage, or changes when the present one is planned to end.
pub fn State.plan_outage(edit self, until: Minute) {
  claim succeeds == (old @now < until <= old @now + 7 * 24 * 60)
  claim identical(self, State { ..old self, outage: @outage })
  claim if succeeds { @outage?.until == until }

  // Planning it again doesn't give a room back what it has used.
  claim every room: Text { @used_by(room) == (old self).used_by(room) }

  if not (@now < until <= @now + longest_outage) {
    fail error.bad_request("An outage has to end within the next 7 days.", code: "bad_until")
  }

  if edit @outage is some(outage) { outage.until = until } else { @outage = Outage { until } }
}

pub fn State.end_outage(edit self) {
  claim succeeds == (old @outage is not none)
  claim if succeeds {
    identical(self, State {
      ..old self,
      outage: none,
      permitted: [],
      withdrawn: [],
      records: @records,
      ledger: Ledger.new(),
      may_have_begun: @may_have_begun,
    })
  }

  claim if succeeds {
    every run in old @permitted { @has_ended(run.id, :grid_restored) }
  }

  if @outage is none { fail error.not_found("no outage is declared") }
  for run in copy @permitted { @end_early(run, :grid_restored, charged_until: @now) }
  @permitted = []
  @withdrawn = []
  @outage = none
  @ledger = Ledger.new()
  @may_have_begun = Set()
}
