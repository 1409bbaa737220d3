// Decides a pool's modes, a check-in at a time. It makes one change, lets it settle, and measures
// its effect before it makes another. A server that's alone is a pool of one.
part member, old_rows, relief_timers, trials
part claims/learning, claims/relief, claims/servers, claims/trials

import server/store
import ./catalog { Catalog }
import ./costs { Costs, Sample, Step, dimmer_saves_more }
import ./plan {
  Mode, Plan, can_come_back, has_more_to_give, is_as_dim, is_as_dim_as_allowed, is_required,
  is_safe, level_of, loses_only_stranded, loses_only_to, stays_stranded,
}
import ./policy { Gauge, Policy, Reading, Seconds, is_over_a_limit, is_overloaded }
import ./relief
import ./restoration { Candidate }

// `adjusted` follows an edit of the features or the ranking.
pub type ChangeKind = dimmed | restored | reversed | adjusted

// `revision` counts the plan's changes. relief_timers.stet explains `pool_timer`.
pub type Dimmer {
  pub readonly plan: Plan = Plan {},
  pub readonly revision: Size = 0,
  pub readonly trial: Trial? = none,
  pub readonly holds: Map<Text, Hold> = Map(),
  calm_since: Moment? = none,
  pool_timer: Moment? = none,

  // A feature that this revision left off or restored has been removed, so it can teach no cost.
  has_lost_feature: Bool = false,
}

pub Dimmer is store.Row { pool_timer as "put_off_since" }

pub fn Dimmer.new() -> Dimmer { Dimmer {} }

// `running` is the revision that the server is using, if it says. It's 0 after a restart.
pub data Report { reading: Reading, running: Size?, at: Moment }

// Whether the reading was the measurement of the previous change, and the new change, if any.
pub data Outcome { was_measurement: Bool, change: ChangeKind? }

// `member` is the server that's checking in, and `others` are the rest of its pool.
pub fn Dimmer.check_in(
  edit self,
  catalog: Catalog,
  policy: Policy,
  edit costs: Costs,
  edit member: Member,
  report: Report,
  others: [Member] = [],
) -> Outcome {
  // Removing a feature that's off is no change, and no edit to see to, in any of these claims.
  spec arrival = Arrival { dimmer: old self, member: old member, others, policy, report }
  spec given = (old @plan).without_removed(catalog)
  spec edited = given.made_safe(catalog)

  // The modes are safe, and only change with a new revision and an outcome that says so.
  claim is_safe(catalog, @plan)
  claim every name: Text { catalog.features.has(name) or not @plan.is_off(name) }
  claim (result.change is none) == (@plan == given)
  claim if result.change == :adjusted { edited != given }
  claim @revision == old @revision + if result.change is none { 0 } else { 1 }

  // See claims/servers.stet.
  claim arrival.is_recorded(self, member, result.change is not none)
  claim arrival.keeps_count_at_restart(member)

  // See claims/relief.stet. If an edit has switched something off, that's left to settle first.
  claim arrival.adds_no_work_after_setback(catalog, @plan)
  claim arrival.gives_some_relief(catalog, @plan)
  claim if is_as_dim(catalog, given, edited) {
    arrival.gives_enough_relief(catalog, costs, member.overload(policy), @plan)
  }

  claim arrival.loses_nothing_until_owed(catalog, @plan)
  claim arrival.loses_nothing_without_overload(catalog, @plan)
  claim arrival.runs_timers(self, member, result.change is not none)
  claim arrival.needs_one_timer_alone(self, member)

  // See claims/trials.stet.
  claim arrival.restores_one_at_a_time(catalog, self, member)
  claim if edited == given { arrival.restores_when_due(catalog, @plan) }
  claim arrival.keeps_trial(self, member)
  claim if edited == given { arrival.ends_trial(self) }
  claim arrival.reverses_failed_trial(catalog, self)
  claim arrival.holds_failed_mode(catalog, self)
  claim arrival.keeps_waits(catalog, self)

  // See claims/learning.stet.
  spec has_lost = arrival.has_lost_feature(catalog, given)
  claim if has_lost or not arrival.may_teach() { identical(costs, old costs) }
  claim @has_lost_feature == (has_lost and result.change is none)
  claim if result.change is not none { arrival.keeps_reading_for_change(member) }
  claim learned_only_from_useful(old costs, costs, (old member).unmeasured?.before, report.reading)
  claim arrival.measures_nothing_at_stray(member, result)

  @forget_removed(catalog)
  @set_back_waits(report.at)
  is_running = member.is_running(@revision, report)
  standing = @record(policy, edit member, report, others)

  // An overload shows that a restoration has taken effect, however soon it comes.
  overloads_trial = @trial is not none and standing.overload is not none
  shows_effect = (standing.is_settled and not standing.is_stray) or (overloads_trial and is_running)
  was_measurement = shows_effect and member.measure(catalog, policy, edit costs, self)

  // What has been removed counts for no saving, so relief comes to the same with or without it.
  prove every gauge: Gauge {
    costs.total_saving_spec(catalog, @plan, gauge)
      == costs.total_saving_spec(catalog, old @plan, gauge)
  } by {
    dimmer_saves_more(costs, catalog, @plan, old @plan, gauge)
    dimmer_saves_more(costs, catalog, old @plan, @plan, gauge)
  }

  sample = Sample { plan: @plan, reading: report.reading }
  change = @decide(catalog, policy, costs, report, standing)
  kind = change else return Outcome { was_measurement, change }

  @revision += 1
  @pool_timer = none
  @has_lost_feature = false
  before = if shows_effect { some(sample) } else { none }
  member.begin(@revision, Unmeasured { kind, at: report.at, before })
  Outcome { was_measurement, change }
}

fn Dimmer.forget_removed(edit self, catalog: Catalog) {
  claim identical(@plan, (old @plan).without_removed(catalog))
  claim every name: Text {
    @holds.get(name) == if catalog.features.has(name) { (old @holds).get(name) } else { none }
  }

  @holds.retain((name, _) => catalog.features.has(name))
  previous = replace(edit @plan, @plan.without_removed(catalog))
  @has_lost_feature = @has_lost_feature
    or @plan != previous
    or (@trial is some(trial) and not catalog.features.has(trial.feature))
}

// What a check-in finds, which is all that a decision needs to know of the servers.
data Standing {
  overload: Gauge?,
  is_stray: Bool,
  has_setback: Bool,
  is_settled: Bool,
  may_dim: Bool,
  has_passed_trial: Bool,
  highest: Reading,
}

// Records a check-in, and brings the timers up to date.
fn Dimmer.record(
  edit self,
  policy: Policy,
  edit member: Member,
  report: Report,
  others: [Member],
) -> Standing {
  spec arrival = Arrival { dimmer: old self, member: old member, others, policy, report }
  claim result.overload == member.overload(policy)
  claim result.is_stray == arrival.is_stray()
  claim result.has_setback == arrival.is_setback()
  claim result.is_settled == arrival.has_settled()
  claim result.may_dim == arrival.is_owed_relief()
  claim result.has_passed_trial == (@trial is not none and not arrival.is_watching())

  claim arrival.is_recorded(self, member, is_change: false)
  claim arrival.runs_timers(self, member, is_change: false)
  claim identical(self, Dimmer { ..old self, calm_since: @calm_since, pool_timer: @pool_timer })
  claim identical(
    member.unmeasured,
    if old member.revision == @revision { old member.unmeasured } else { none },
  )

  now = report.at
  has_restarted = member.has_restarted(report)
  member.record(policy, @revision, report)
  overload = member.overload(policy)

  // A crash can't be told from a deploy, so any restart during a trial counts against it.
  has_setback = overload is not none or (@trial is not none and has_restarted)
  is_calm = not has_setback
    and others.all(it => it.overload(policy) is none or not it.is_present(policy, now))
  @calm_since = if is_calm { min(@calm_since else now, now) } else { none }
  @update_pool_timer(policy, member, others)

  Standing {
    overload,
    is_stray: member.in_doubt_since is not none,
    has_setback,
    is_settled: member.was_settled,
    may_dim: member.was_settled
      or is_timer_up(policy, @pool_timer, now)
      or is_timer_up(policy, member.own_timer, now),
    has_passed_trial: @has_passed_trial(policy, member, others),
    highest: member.highest_among(others, policy),
  }
}

fn has_passed(wait: Seconds, since: Moment, now: Moment) -> Bool {
  now - since >= Duration.from_seconds(wait)
}

// Sets the plan, and returns the kind of change that it made, if any.
fn Dimmer.decide(
  edit self,
  catalog: Catalog,
  policy: Policy,
  costs: Costs,
  report: Report,
  standing: Standing,
) -> ChangeKind? {
  proved require standing.has_setback or standing.overload is none
  claim is_safe(catalog, @plan)
  claim (result is none) == (@plan == old @plan)
  claim identical(self, Dimmer { ..old self, plan: @plan, trial: @trial, holds: @holds })

  // `check_in` claims these too, but they're far slower to prove from there.
  claim if standing.overload is not none
      and standing.may_dim
      and has_more_to_give(catalog, old @plan) {
    not is_as_dim(catalog, old @plan, @plan)
  }

  claim every name, _ in catalog.features {
    if not standing.has_setback
        and not standing.is_stray
        and standing.is_settled
        and (old @trial is none or standing.has_passed_trial)
        and (old @plan).made_safe(catalog) == old @plan
        and can_come_back(catalog, old @plan, name)
        and has_waited(old self, catalog, policy, name, report.at) {
      not is_as_dim(catalog, @plan, old @plan)
    }
  }

  if standing.has_setback { return @back_off(catalog, policy, costs, report, standing) }

  previous = @apply_edits(catalog)
  if @plan != previous { return :adjusted }
  prove is_safe(catalog, previous)  // So the steps below never meet an edit.

  if @trial is not none {
    if not standing.has_passed_trial { return none }
    @pass_trial(catalog)
  }

  // If strays became an overload, it would only take this back, and relief would come later still.
  if standing.is_stray or not standing.is_settled { return none }
  if @restore(catalog, policy, costs, standing.highest, report.at) { :restored } else { none }
}

// Fits the plan to the features and the ranking as they now are, and returns the one from before.
fn Dimmer.apply_edits(edit self, catalog: Catalog) -> Plan {
  replace(edit @plan, @plan.made_safe(catalog))
}

// Meets a setback by reversing the trial, or else with relief.
fn Dimmer.back_off(
  edit self,
  catalog: Catalog,
  policy: Policy,
  costs: Costs,
  report: Report,
  standing: Standing,
) -> ChangeKind? {
  claim if old @trial is some(trial) and standing.overload is none {
    loses_only_to(catalog, @plan, old @plan, trial.previous)
  }

  previous = @apply_edits(catalog)
  is_adjusted = @plan != previous
  spec safe = @plan

  if @trial.take() is some(trial) {
    @reverse(catalog, policy, trial, previous, report.at)
    prove is_as_dim(catalog, @plan, safe)
    proof stays_stranded(catalog, @plan, safe, previous, trial.previous)
    if @plan.gives_up_more(catalog, previous) { return :reversed }
  }

  // An edit can leave a reversal nothing to take back, or add to the work. Neither is relief.
  if standing.overload is some(gauge)
      and standing.may_dim
      and not @plan.gives_up_more(catalog, previous) {
    @dim(catalog, policy, costs, Sample { plan: previous, reading: report.reading }, gauge)
  }

  if @plan == previous { return none }
  if is_adjusted { :adjusted } else { :dimmed }
}

// Asks for the relief that the reading calls for, and for whatever an edit has brought back since.
fn Dimmer.dim(
  edit self,
  catalog: Catalog,
  policy: Policy,
  costs: Costs,
  overloaded: Sample,
  gauge: Gauge,
) {
  proved require is_safe(catalog, @plan)
  claim is_safe(catalog, @plan) and is_as_dim(catalog, @plan, old @plan)
  claim every name: Text { catalog.features.has(name) or not @plan.is_off(name) }
  claim if has_more_to_give(catalog, old @plan) { not is_as_dim(catalog, old @plan, @plan) }
  claim is_relieved(catalog, policy, costs, gauge, overloaded.reading, overloaded.plan, @plan)
  claim identical(self, Dimmer { ..old self, plan: @plan })

  work = costs.running_work(catalog, overloaded.plan, gauge)
  added =
    costs.total_saving(catalog, overloaded.plan, gauge) - costs.total_saving(catalog, @plan, gauge)
  goal = relief.needed(policy, overloaded.reading, gauge, work) + max(added, 0)
  proposed = relief.propose(catalog, costs, @plan, gauge, goal)
  @plan = @plan.dimmed_to(catalog, proposed)
  proof dimmer_saves_more(costs, catalog, @plan, proposed, gauge)
}
