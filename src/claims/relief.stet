// When a pool has to give something up, how much, and when it mustn't.
part of dimmer

// After a setback, a server is never given more to do, but for what an edit has made required.
spec fn Arrival.adds_no_work_after_setback(self, catalog: Catalog, plan: Plan) -> Bool {
  if @is_setback() {
    is_as_dim_as_allowed(catalog, plan, @dimmer.plan)
      and if is_safe(catalog, @dimmer.plan) { is_as_dim(catalog, plan, @dimmer.plan) }
  }
}

// An overloaded server that's owed relief gives something up, as long as there's anything left.
spec fn Arrival.gives_some_relief(self, catalog: Catalog, plan: Plan) -> Bool {
  if @is_overload() and @is_owed_relief() {
    not has_more_to_give(catalog, @dimmer.plan) or not is_as_dim(catalog, @dimmer.plan, plan)
  }
}

// By the estimates it gives up enough, or else all that it may. If a trial has just been reversed,
// that's left to settle instead.
spec fn Arrival.gives_enough_relief(
  self,
  catalog: Catalog,
  costs: Costs,
  overload: Gauge?,
  plan: Plan,
) -> Bool {
  if @is_owed_relief() and @dimmer.trial is none and overload is some(gauge) {
    is_relieved(catalog, @policy, costs, gauge, @report.reading, @dimmer.plan, plan)
  }
}

// Until it's owed relief, only a reversal or an edit takes anything from it.
spec fn Arrival.loses_nothing_until_owed(self, catalog: Catalog, plan: Plan) -> Bool {
  @is_owed_relief() or @dimmer.trial is not none or loses_only_stranded(catalog, plan, @dimmer.plan)
}

// A server within its limits, or with a stray, loses only what a reversal takes back, or a feature
// whose need an edit has left off.
spec fn Arrival.loses_nothing_without_overload(self, catalog: Catalog, plan: Plan) -> Bool {
  @is_overload()
    or if @is_setback() and @dimmer.trial is some(trial) {
      loses_only_to(catalog, plan, @dimmer.plan, trial.previous)
    } else {
      loses_only_stranded(catalog, plan, @dimmer.plan)
    }
}

// Relief is put off from the first overload that has to wait. No restart, lost reply or newcomer
// drops the timer or makes it start later, and nor does the silence of a member that's waiting.
spec fn Arrival.runs_timers(self, dimmer: Dimmer, member: Member, is_change: Bool) -> Bool {
  dimmer.pool_timer == (if is_change { none } else { @pool_timer_after() })
    and member.own_timer == (if is_change { none } else { @own_timer_after() })
    and member.recorded_put_off == (@is_overload() and not @has_settled() and not is_change)
}

// In a pool of one, its own timer never brings relief any sooner than the pool's does.
spec fn Arrival.needs_one_timer_alone(self, dimmer: Dimmer, member: Member) -> Bool {
  if @others.is_empty() and own_timer_is_no_older(@member, @dimmer) {
    own_timer_is_no_older(member, dimmer)
  }
}

// The server has settled, or relief has been put off for twice as long as that should take.
spec fn Arrival.is_owed_relief(self) -> Bool {
  @has_settled()
    or has_run_out(@dimmer.pool_timer, @policy, @report.at)
    or (@member.revision == @dimmer.revision
      and has_run_out(@member.own_timer, @policy, @report.at))
}

spec fn has_run_out(began: Moment?, policy: Policy, now: Moment) -> Bool {
  began is some(since) and (now - since).ms() >= 2 * policy.settle_seconds * 1000
}

spec fn is_relieved(
  catalog: Catalog,
  policy: Policy,
  costs: Costs,
  gauge: Gauge,
  reading: Reading,
  before: Plan,
  after: Plan,
) -> Bool {
  work = costs.running_work_spec(catalog, before, gauge)
  saved =
    costs.total_saving_spec(catalog, after, gauge) - costs.total_saving_spec(catalog, before, gauge)
  not has_more_to_give(catalog, after)
    or relief.is_enough_less(policy, reading, gauge, work, work - saved)
}

// When the pool's timer started, unless this check-in changes the modes.
spec fn Arrival.pool_timer_after(self) -> Moment? {
  if @has_settled() and every it in @others {
    it.was_settled
      or not (is_heard_from(it, @policy, @report.at) or awaits_relief(@dimmer, it, @policy))
  } {
    none
  } else if @dimmer.pool_timer is some(since) {
    some(min(since, @report.at))
  } else if @is_overload() and not @has_settled() {
    some(@report.at)
  } else {
    none
  }
}

// The member's latest check-in was an overload that was put off, and the modes haven't changed
// since. If its row doesn't say, its reading has to.
spec fn awaits_relief(dimmer: Dimmer, member: Member, policy: Policy) -> Bool {
  member.revision == dimmer.revision
    and (member.recorded_put_off else is_overloaded(policy, member.reading, member.slow_in_a_row))
}

// Like `pool_timer_after`, for the member's own timer. It only starts that once it has come back
// from a silence.
spec fn Arrival.own_timer_after(self) -> Moment? {
  if @has_settled() {
    none
  } else if @member.own_timer is some(since) and @member.revision == @dimmer.revision {
    some(min(since, @report.at))
  } else if @is_overload() and @is_back_from_silence() {
    some(@report.at)
  } else {
    none
  }
}

spec fn own_timer_is_no_older(member: Member, dimmer: Dimmer) -> Bool {
  if member.own_timer is some(own) { dimmer.pool_timer is some(shared) and shared <= own }
}
