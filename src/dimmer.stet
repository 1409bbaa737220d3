// Decides a pool's modes, a check-in at a time. It makes one change, lets it settle, and measures
// its effect before it makes another. A server that's alone is a pool of one.
part member, old_rows, relief_timers, trials

import server/store
import ./catalog { Catalog }
import ./costs { Costs, Sample, Step, dimmer_saves_more }
import ./plan {
  Mode, Plan, can_come_back, has_more_to_give, is_as_dim, is_as_dim_as_allowed, is_required,
  is_safe, level_of, loses_only_stranded, loses_only_to, stays_stranded,
}
import ./policy { Gauge, Policy, Reading, Seconds, is_over_a_limit, is_overloaded }
import ./relief
import ./restoration { Candidate }

// `adjusted` follows an edit of the features or the ranking.
pub type ChangeKind = dimmed | restored | reversed | adjusted

// `revision` counts the plan's changes. relief_timers.stet explains `pool_timer`.
pub type Dimmer {
  pub readonly plan: Plan = Plan {},
  pub readonly revision: Size = 0,
  pub readonly trial: Trial? = none,
  pub readonly holds: Map<Text, Hold> = Map(),
  calm_since: Moment? = none,
  pool_timer: Moment? = none,

  // A feature that this revision left off or restored has been removed, so it can teach no cost.
  has_lost_feature: Bool = false,
}

pub Dimmer is store.Row { pool_timer as "put_off_since" }

pub fn Dimmer.new() -> Dimmer { Dimmer {} }

// `running` is the revision that the server is using, if it says. It's 0 after a restart.
pub data Report { reading: Reading, running: Size?, at: Moment }

// Whether the reading was the measurement of the previous change, and the new change, if any.
pub data Outcome { was_measurement: Bool, change: ChangeKind? }

// `member` is the server that's checking in, and `others` are the rest of its pool.
pub fn Dimmer.check_in(
  edit self,
  catalog: Catalog,
  policy: Policy,
  edit costs: Costs,
  edit member: Member,
  report: Report,
  others: [Member] = [],
) -> Outcome {
  claim is_safe(catalog, @plan)

  // Removing a feature that's off is no change, and no edit to see to, in any of these claims.
  spec given = (old @plan).without_removed(catalog)
  claim every name: Text { catalog.features.has(name) or not @plan.is_off(name) }
  claim if result.change == :adjusted { given.made_safe(catalog) != given }

  // The modes only change with an outcome that says so, to be listed.
  claim (result.change is none) == (@plan == given)

  // After a setback, a server is never given more to do, but for what an edit has made required.
  claim if is_setback(old self, old member, policy, report) {
    is_as_dim_as_allowed(catalog, @plan, old @plan)
  }

  claim if is_setback(old self, old member, policy, report) and is_safe(catalog, old @plan) {
    is_as_dim(catalog, @plan, old @plan)
  }

  // An overloaded server that's owed relief gives something up, as long as there's anything left.
  claim if is_overload(old member, policy, report)
      and is_owed_relief(old self, old member, policy, report) {
    not has_more_to_give(catalog, old @plan) or not is_as_dim(catalog, old @plan, @plan)
  }

  // By the estimates it gives up enough, or else all that it may. If a trial has just been
  // reversed, or an edit has switched something off, that's left to settle instead.
  claim if is_owed_relief(old self, old member, policy, report)
      and old @trial is none
      and member.overload(policy) is some(gauge)
      and is_as_dim(catalog, given, given.made_safe(catalog)) {
    is_relieved(catalog, policy, costs, gauge, report.reading, old @plan, @plan)
  }

  // Until it's owed relief, only a reversal or an edit takes anything from it.
  claim is_owed_relief(old self, old member, policy, report)
    or old @trial is not none
    or loses_only_stranded(catalog, @plan, old @plan)

  // Relief is put off from the first overload that has to wait. No restart, lost reply or newcomer
  // drops the timer or makes it start later, and nor does the silence of a member that's waiting.
  claim @pool_timer
    == if result.change is none {
      pool_timer_after(old self, old member, others, policy, report)
    } else {
      none
    }

  claim member.own_timer
    == if result.change is none {
      own_timer_after(old self, old member, policy, report)
    } else {
      none
    }

  claim member.has_lapsed
    == (not has_settled(old self, old member, policy, report)
      and is_back_from_silence(old member, policy, report.at))

  // In a pool of one, its own timer never brings relief any sooner than the pool's does.
  claim if others.is_empty() and own_timer_is_no_older(old member, old self) {
    own_timer_is_no_older(member, self)
  }

  // Only a new plan, or a server that lacks the latest one, starts the settling time again.
  claim @revision == old @revision + if result.change is none { 0 } else { 1 }
  claim member.revision == @revision
  claim member.changed_at
    == if result.change is none and is_up_to_date(old self, old member, report) {
      min(old member.changed_at, report.at)
    } else {
      report.at
    }

  // Only its own response times count, whatever else happens.
  claim member.slow_in_a_row == slow_count_after(old member, policy, report)

  // Crashing doesn't make a slow server look healthy.
  claim if is_restart(old member, report) { member.slow_in_a_row >= old member.slow_in_a_row }

  // What the others' check-ins will know of this one.
  claim member.reading == report.reading and member.seen_at == report.at
  claim member.was_settled == has_settled(old self, old member, policy, report)
  claim member.recorded_put_off
    == (is_overload(old member, policy, report)
      and not member.was_settled
      and result.change is none)
  claim member.joined_under == old member.joined_under
  claim member.in_doubt_since == doubt_after(old member, policy, report)

  // A server within its limits, or with a stray, loses only what a reversal takes back, or a
  // feature whose need an edit has left off.
  claim is_overload(old member, policy, report)
    or if is_setback(old self, old member, policy, report) and old @trial is some(trial) {
      loses_only_to(catalog, @plan, old @plan, trial.previous)
    } else {
      loses_only_stranded(catalog, @plan, old @plan)
    }

  // A restoration that brings the overload back, or that the server restarts under, is reversed,
  // and has to wait longer than last time.
  claim if is_setback(old self, old member, policy, report) and old @trial is some(trial) {
    @trial is none
      and is_as_dim_as_allowed(catalog, @plan, trial.previous)
      and (if is_safe(catalog, trial.previous) { is_as_dim(catalog, @plan, trial.previous) })
      and @holds.get(trial.feature) is some(hold)
      and hold.since == report.at
      and policy.first_wait_seconds <= hold.wait <= policy.longest_wait_seconds
      and if (old @holds).get(trial.feature) is some(last) and catalog.features.has(trial.feature) {
        hold.wait > last.wait or hold.wait == policy.longest_wait_seconds
      }
  }

  // The wait is for the mode that has just failed, or for a better one that failed before it.
  claim if is_setback(old self, old member, policy, report)
      and old @trial is some(trial)
      and catalog.features.get(trial.feature) is some(feature) {
    tried = level_of(feature, (old @plan).mode(trial.feature))
    earlier = (old @holds).get(trial.feature).map(last => level_of(feature, last.mode))
    @holds.get(trial.feature) is some(hold)
      and level_of(feature, hold.mode) == min(tried, earlier else tried)
  }

  // Whatever comes back without being required goes up one level and is put on trial, so it's the
  // only one. Its own wait is over, and so is the trial of the one before it.
  claim every name, feature in catalog.features {
    (from, to) = (level_of(feature, (old @plan).mode(name)), level_of(feature, @plan.mode(name)))
    is_forced =
      from > feature.modes.size and is_required(catalog, name) and to == feature.modes.size
    if to < from and (is_safe(catalog, old @plan) or not is_forced) {
      to == from - 1
        and @trial is some(trial)
        and trial.feature == name
        and trial.revision == @revision
        and trial.began_at == report.at
        and member.changed_at == report.at
        and is_safe(catalog, trial.previous)
        and is_as_dim(catalog, trial.previous, old @plan)
        and (not is_waiting(old self, policy, name, report.at) or (old @trial)?.feature == name)
        and not is_watching(old self, old member, others, policy, report)
        and is_calm_for(old self, policy.calm_seconds, report.at)
        and has_settled(old self, old member, policy, report)
        and not is_over_a_limit(policy, report.reading)
        and not has_overloaded(others, policy, report.at)
    }
  }

  // If a feature is due on a calm server, and there's no trial or edit to see to, one comes back.
  claim every name, _ in catalog.features {
    if not is_setback(old self, old member, policy, report)
        and not is_stray(old member, policy, report)
        and not has_overloaded(others, policy, report.at)
        and has_settled(old self, old member, policy, report)
        and not is_watching(old self, old member, others, policy, report)
        and given.made_safe(catalog) == given
        and can_come_back(catalog, old @plan, name)
        and has_waited(old self, catalog, policy, name, report.at) {
      not is_as_dim(catalog, @plan, old @plan)
    }
  }

  // Calm is counted from the first reading since the last setback that leaves no member overloaded.
  claim @calm_since
    == if is_setback(old self, old member, policy, report)
        or has_overloaded(others, policy, report.at) {
          none
        } else {
          some(min(old @calm_since else report.at, report.at))
        }

  // A trial isn't cut short, and a wait is kept until it grows, or the mode that failed passes.
  claim if is_watching(old self, old member, others, policy, report)
      and not is_setback(old self, old member, policy, report) {
    identical(@trial, old @trial) and member.changed_at >= min(old member.changed_at, report.at)
  }

  // Nor does it go on once it has been run, unless there's an edit to see to.
  claim if old @trial is not none
      and not is_watching(old self, old member, others, policy, report)
      and given.made_safe(catalog) == given {
    @trial is none or @trial?.revision == old @revision + 1
  }

  claim every name, hold in old @holds {
    grows = (old @trial)?.feature == name and is_setback(old self, old member, policy, report)
    passes = is_retrying(old self, catalog, name)
      and not is_watching(old self, old member, others, policy, report)
    if catalog.features.has(name) and not grows and not passes and hold.since <= report.at {
      @holds.get(name) == hold
    }
  }

  // A reading teaches nothing, now or later, unless the server had settled and it's no stray, or
  // the server was overloaded in a trial that it was running.
  claim (has_settled(old self, old member, policy, report)
      and not is_stray(old member, policy, report))
    or (old @trial is not none
      and is_overload(old member, policy, report)
      and is_up_to_date(old self, old member, report))
    or (identical(costs, old costs)
      and (result.change is none or member.unmeasured?.before is none))

  // Nor does a change teach anything once a feature that it left off or restored has been removed.
  spec has_lost = old @has_lost_feature
    or given != old @plan
    or (old @trial is some(tried) and not catalog.features.has(tried.feature))
  claim if has_lost { identical(costs, old costs) }
  claim @has_lost_feature == (has_lost and result.change is none)

  // A reading under 10, on either side of a change, teaches nothing about that kind of cost.
  claim if result.change is not none and member.unmeasured?.before is some(kept) {
    kept.reading == report.reading
  }

  claim learned_only_from_useful(old costs, costs, (old member).unmeasured?.before, report.reading)

  // A change that a stray would have measured waits for the next reading.
  claim if is_stray(old member, policy, report) {
    not result.was_measurement
      and if result.change is none and old member.revision == old @revision {
        identical(member.unmeasured, old member.unmeasured)
      }
  }

  @forget_removed(catalog)
  @set_back_waits(report.at)
  is_running = member.is_running(@revision, report)
  standing = @record(policy, edit member, report, others)

  // An overload shows that a restoration has taken effect, however soon it comes.
  overloads_trial = @trial is not none and standing.overload is not none
  shows_effect = (standing.is_settled and not standing.is_stray) or (overloads_trial and is_running)
  was_measurement = shows_effect and member.measure(catalog, policy, edit costs, self)

  // What has been removed counts for no saving, so relief comes to the same with or without it.
  prove every gauge: Gauge {
    costs.total_saving_spec(catalog, @plan, gauge)
      == costs.total_saving_spec(catalog, old @plan, gauge)
  } by {
    dimmer_saves_more(costs, catalog, @plan, old @plan, gauge)
    dimmer_saves_more(costs, catalog, old @plan, @plan, gauge)
  }

  sample = Sample { plan: @plan, reading: report.reading }
  change = @decide(catalog, policy, costs, report, standing)
  kind = change else return Outcome { was_measurement, change }

  @revision += 1
  @pool_timer = none
  @has_lost_feature = false
  before = if shows_effect { some(sample) } else { none }
  member.begin(@revision, Unmeasured { kind, at: report.at, before })
  Outcome { was_measurement, change }
}

spec fn slow_count_after(member: Member, policy: Policy, report: Report) -> Int {
  if report.reading.response_ms > policy.max_response_ms { return member.slow_in_a_row + 1 }
  if is_restart(member, report) { member.slow_in_a_row } else { 0 }
}

spec fn is_overload(member: Member, policy: Policy, report: Report) -> Bool {
  is_overloaded(policy, report.reading, member.slow_in_a_row + 1)
}

spec fn is_stray(member: Member, policy: Policy, report: Report) -> Bool {
  is_over_a_limit(policy, report.reading) and not is_overload(member, policy, report)
}

spec fn doubt_after(member: Member, policy: Policy, report: Report) -> Moment? {
  if not is_stray(member, policy, report) { return none }
  some(min(member.in_doubt_since else member.seen_at, report.at))
}

// A server that has never been given a later revision than 0 shows no restart by reporting it.
spec fn is_restart(member: Member, report: Report) -> Bool {
  report.running == 0 and member.revision > 0
}

// The server is overloaded, or has restarted during a trial.
spec fn is_setback(dimmer: Dimmer, member: Member, policy: Policy, report: Report) -> Bool {
  is_overload(member, policy, report) or (dimmer.trial is not none and is_restart(member, report))
}

// The server has been given the latest modes, and is running them, as far as it says.
spec fn is_up_to_date(dimmer: Dimmer, member: Member, report: Report) -> Bool {
  member.revision == dimmer.revision
    and (report.running is none or report.running == dimmer.revision)
}

spec fn has_run_for(dimmer: Dimmer, member: Member, seconds: Int, report: Report) -> Bool {
  is_up_to_date(dimmer, member, report) and (report.at - member.changed_at).ms() >= seconds * 1000
}

spec fn has_settled(dimmer: Dimmer, member: Member, policy: Policy, report: Report) -> Bool {
  has_run_for(dimmer, member, policy.settle_seconds, report)
}

// When the pool's timer started, unless this check-in changes the modes.
spec fn pool_timer_after(
  dimmer: Dimmer,
  member: Member,
  others: [Member],
  policy: Policy,
  report: Report,
) -> Moment? {
  is_settled = has_settled(dimmer, member, policy, report)
  if is_settled and every it in others {
    it.was_settled
      or not (is_heard_from(it, policy, report.at) or awaits_relief(dimmer, it, policy))
  } {
    none
  } else if dimmer.pool_timer is some(since) {
    some(min(since, report.at))
  } else if is_overload(member, policy, report) and not is_settled {
    some(report.at)
  } else {
    none
  }
}

// The member's latest check-in was an overload that was put off, and the modes haven't changed
// since. If its row doesn't say, its reading has to.
spec fn awaits_relief(dimmer: Dimmer, member: Member, policy: Policy) -> Bool {
  member.revision == dimmer.revision
    and (member.recorded_put_off else is_overloaded(policy, member.reading, member.slow_in_a_row))
}

// Like `pool_timer_after`, for the member's own timer. It only starts that once it has come back
// from a silence.
spec fn own_timer_after(dimmer: Dimmer, member: Member, policy: Policy, report: Report) -> Moment? {
  if has_settled(dimmer, member, policy, report) {
    none
  } else if member.own_timer is some(since) and member.revision == dimmer.revision {
    some(min(since, report.at))
  } else if is_overload(member, policy, report)
      and is_back_from_silence(member, policy, report.at) {
    some(report.at)
  } else {
    none
  }
}

spec fn own_timer_is_no_older(member: Member, dimmer: Dimmer) -> Bool {
  if member.own_timer is some(own) { dimmer.pool_timer is some(shared) and shared <= own }
}

spec fn is_back_from_silence(member: Member, policy: Policy, now: Moment) -> Bool {
  member.has_lapsed or not is_heard_from(member, policy, now)
}

// The server has settled, or relief has been put off for twice as long as that should take.
spec fn is_owed_relief(dimmer: Dimmer, member: Member, policy: Policy, report: Report) -> Bool {
  has_settled(dimmer, member, policy, report)
    or has_run_out(dimmer.pool_timer, policy, report.at)
    or (member.revision == dimmer.revision and has_run_out(member.own_timer, policy, report.at))
}

spec fn has_run_out(began: Moment?, policy: Policy, now: Moment) -> Bool {
  began is some(since) and (now - since).ms() >= 2 * policy.settle_seconds * 1000
}

// An estimate has only changed if both readings were at least 10 on its gauge.
spec fn learned_only_from_useful(
  known: Costs,
  costs: Costs,
  before: Sample?,
  after: Reading,
) -> Bool {
  every step: Step {
    costs.learned.get(step) == known.learned.get(step)
      or (before is some(it) and it.reading.on(step.gauge) >= 10 and after.on(step.gauge) >= 10)
  }
}

spec fn is_relieved(
  catalog: Catalog,
  policy: Policy,
  costs: Costs,
  gauge: Gauge,
  reading: Reading,
  before: Plan,
  after: Plan,
) -> Bool {
  work = costs.running_work_spec(catalog, before, gauge)
  saved =
    costs.total_saving_spec(catalog, after, gauge) - costs.total_saving_spec(catalog, before, gauge)
  not has_more_to_give(catalog, after)
    or relief.is_enough_less(policy, reading, gauge, work, work - saved)
}

// A trial goes on until some member has run the whole of it, and so has each one that's present and
// was there when it began. That takes a check-in that isn't a stray. It also goes on while any
// present member's strays go back to its first `trial_seconds`.
spec fn is_watching(
  dimmer: Dimmer,
  member: Member,
  others: [Member],
  policy: Policy,
  report: Report,
) -> Bool {
  trial = dimmer.trial else return false
  clear_at = doubt_after(member, policy, report) else report.at
  is_done = has_run_for(dimmer, member, policy.trial_seconds, Report { ..report, at: clear_at })
  (not is_done and every it in others { not has_run_trial(dimmer, it, policy) })
    or (not is_done and member.joined_under < trial.revision)
    or any it in others {
      is_heard_from(it, policy, report.at)
        and it.joined_under < trial.revision
        and not has_run_trial(dimmer, it, policy)
    }
    or is_during(trial, policy, doubt_after(member, policy, report))
    or any it in others {
      is_heard_from(it, policy, report.at) and is_during(trial, policy, it.in_doubt_since)
    }
}

spec fn is_during(trial: Trial, policy: Policy, moment: Moment?) -> Bool {
  moment is some(at) and (at - trial.began_at).ms() < policy.trial_seconds * 1000
}

spec fn has_run_trial(dimmer: Dimmer, other: Member, policy: Policy) -> Bool {
  other.revision == dimmer.revision
    and ((other.in_doubt_since else other.seen_at) - other.changed_at).ms()
      >= policy.trial_seconds * 1000
}

// The latest reading of a member that's present is an overload.
spec fn has_overloaded(others: [Member], policy: Policy, now: Moment) -> Bool {
  opaque
  any it in others {
    is_heard_from(it, policy, now) and is_overloaded(policy, it.reading, it.slow_in_a_row)
  }
}

spec fn is_waiting(dimmer: Dimmer, policy: Policy, name: Str, now: Moment) -> Bool {
  dimmer.holds.get(name) is some(hold)
    and (now - hold.since).ms() < min(hold.wait, policy.longest_wait_seconds) * 1000
}

spec fn is_calm_for(dimmer: Dimmer, seconds: Int, now: Moment) -> Bool {
  dimmer.calm_since is some(since) and (now - since).ms() >= seconds * 1000
}

// The feature is on trial in the mode that its wait is for, or a better one.
spec fn is_retrying(dimmer: Dimmer, catalog: Catalog, name: Str) -> Bool {
  dimmer.trial?.feature == name
    and dimmer.holds.get(name) is some(hold)
    and catalog.features.get(name) is some(feature)
    and level_of(feature, dimmer.plan.mode(name)) <= level_of(feature, hold.mode)
}

// A reversed feature is due once its wait is over. Any other is due after the longest wait, if not
// before.
spec fn has_waited(
  dimmer: Dimmer,
  catalog: Catalog,
  policy: Policy,
  name: Str,
  now: Moment,
) -> Bool {
  is_calm_for(dimmer, policy.calm_seconds, now)
    and if dimmer.holds.has(name) and not is_retrying(dimmer, catalog, name) {
      not is_waiting(dimmer, policy, name, now)
    } else {
      is_calm_for(dimmer, policy.longest_wait_seconds, now)
    }
}

fn Dimmer.forget_removed(edit self, catalog: Catalog) {
  claim identical(@plan, (old @plan).without_removed(catalog))
  claim every name: Text {
    @holds.get(name) == if catalog.features.has(name) { (old @holds).get(name) } else { none }
  }

  @holds.retain((name, _) => catalog.features.has(name))
  previous = replace(edit @plan, @plan.without_removed(catalog))
  @has_lost_feature = @has_lost_feature
    or @plan != previous
    or (@trial is some(trial) and not catalog.features.has(trial.feature))
}

// What a check-in finds, which is all that a decision needs to know of the servers.
data Standing {
  overload: Gauge?,
  is_stray: Bool,
  has_setback: Bool,
  is_settled: Bool,
  may_dim: Bool,
  has_passed_trial: Bool,
  highest: Reading,
}

// Records a check-in, and brings the timers up to date.
fn Dimmer.record(
  edit self,
  policy: Policy,
  edit member: Member,
  report: Report,
  others: [Member],
) -> Standing {
  claim identical(self, Dimmer { ..old self, calm_since: @calm_since, pool_timer: @pool_timer })

  claim result.overload == member.overload(policy)
  claim result.is_stray == is_stray(old member, policy, report)
  claim result.has_setback == is_setback(old self, old member, policy, report)
  claim result.is_settled == has_settled(old self, old member, policy, report)
  claim result.may_dim == is_owed_relief(old self, old member, policy, report)
  claim result.has_passed_trial
    == (@trial is not none and not is_watching(old self, old member, others, policy, report))
  claim member.revision == @revision
    and member.reading == report.reading
    and member.seen_at == report.at
  claim member.slow_in_a_row == slow_count_after(old member, policy, report)
  claim member.in_doubt_since == doubt_after(old member, policy, report)
  claim member.was_settled == result.is_settled and member.joined_under == old member.joined_under
  claim member.recorded_put_off
    == (is_overload(old member, policy, report) and not result.is_settled)
  claim identical(
    member.unmeasured,
    if old member.revision == @revision { old member.unmeasured } else { none },
  )
  claim member.changed_at
    == if is_up_to_date(old self, old member, report) {
      min(old member.changed_at, report.at)
    } else {
      report.at
    }

  claim @calm_since
    == if is_setback(old self, old member, policy, report)
        or has_overloaded(others, policy, report.at) {
          none
        } else {
          some(min(old @calm_since else report.at, report.at))
        }

  claim @pool_timer == pool_timer_after(old self, old member, others, policy, report)
  claim member.own_timer == own_timer_after(old self, old member, policy, report)
  claim member.has_lapsed
    == (not has_settled(old self, old member, policy, report)
      and is_back_from_silence(old member, policy, report.at))

  now = report.at
  has_restarted = member.has_restarted(report)
  member.record(policy, @revision, report)
  overload = member.overload(policy)

  // A crash can't be told from a deploy, so any restart during a trial counts against it.
  has_setback = overload is not none or (@trial is not none and has_restarted)
  is_calm = not has_setback
    and others.all(it => it.overload(policy) is none or not it.is_present(policy, now))
  @calm_since = if is_calm { min(@calm_since else now, now) } else { none }
  @update_pool_timer(policy, member, others)

  Standing {
    overload,
    is_stray: member.in_doubt_since is not none,
    has_setback,
    is_settled: member.was_settled,
    may_dim: member.was_settled
      or is_timer_up(policy, @pool_timer, now)
      or is_timer_up(policy, member.own_timer, now),
    has_passed_trial: @has_passed_trial(policy, member, others),
    highest: member.highest_among(others, policy),
  }
}

fn has_passed(wait: Seconds, since: Moment, now: Moment) -> Bool {
  now - since >= Duration.from_seconds(wait)
}

// Sets the plan, and returns the kind of change that it made, if any.
fn Dimmer.decide(
  edit self,
  catalog: Catalog,
  policy: Policy,
  costs: Costs,
  report: Report,
  standing: Standing,
) -> ChangeKind? {
  proved require standing.has_setback or standing.overload is none
  claim is_safe(catalog, @plan)
  claim (result is none) == (@plan == old @plan)
  claim identical(self, Dimmer { ..old self, plan: @plan, trial: @trial, holds: @holds })

  // `check_in` claims this too. It's three times as slow to prove from there.
  claim every name, _ in catalog.features {
    if not standing.has_setback
        and not standing.is_stray
        and standing.is_settled
        and (old @trial is none or standing.has_passed_trial)
        and (old @plan).made_safe(catalog) == old @plan
        and can_come_back(catalog, old @plan, name)
        and has_waited(old self, catalog, policy, name, report.at) {
      not is_as_dim(catalog, @plan, old @plan)
    }
  }

  if standing.has_setback { return @back_off(catalog, policy, costs, report, standing) }

  previous = @apply_edits(catalog)
  if @plan != previous { return :adjusted }
  prove is_safe(catalog, previous)  // So the steps below never meet an edit.

  if @trial is not none {
    if not standing.has_passed_trial { return none }
    @pass_trial(catalog)
  }

  // If strays became an overload, it would only take this back, and relief would come later still.
  if standing.is_stray or not standing.is_settled { return none }
  if @restore(catalog, policy, costs, standing.highest, report.at) { :restored } else { none }
}

// Fits the plan to the features and the ranking as they now are, and returns the one from before.
fn Dimmer.apply_edits(edit self, catalog: Catalog) -> Plan {
  replace(edit @plan, @plan.made_safe(catalog))
}

// Meets a setback by reversing the trial, or else with relief.
fn Dimmer.back_off(
  edit self,
  catalog: Catalog,
  policy: Policy,
  costs: Costs,
  report: Report,
  standing: Standing,
) -> ChangeKind? {
  previous = @apply_edits(catalog)
  is_adjusted = @plan != previous
  spec safe = @plan

  if @trial.take() is some(trial) {
    @reverse(catalog, policy, trial, previous, report.at)
    prove is_as_dim(catalog, @plan, safe)
    proof stays_stranded(catalog, @plan, safe, previous, trial.previous)
    if @plan.gives_up_more(catalog, previous) { return :reversed }
  }

  // An edit can leave a reversal nothing to take back, or add to the work. Neither is relief.
  if standing.overload is some(gauge)
      and standing.may_dim
      and not @plan.gives_up_more(catalog, previous) {
    @dim(catalog, policy, costs, Sample { plan: previous, reading: report.reading }, gauge)
  }

  if @plan == previous { return none }
  if is_adjusted { :adjusted } else { :dimmed }
}

// Asks for the relief that the reading calls for, and for whatever an edit has brought back since.
fn Dimmer.dim(
  edit self,
  catalog: Catalog,
  policy: Policy,
  costs: Costs,
  overloaded: Sample,
  gauge: Gauge,
) {
  proved require is_safe(catalog, @plan)
  claim is_safe(catalog, @plan) and is_as_dim(catalog, @plan, old @plan)
  claim every name: Text { catalog.features.has(name) or not @plan.is_off(name) }
  claim if has_more_to_give(catalog, old @plan) { not is_as_dim(catalog, old @plan, @plan) }
  claim is_relieved(catalog, policy, costs, gauge, overloaded.reading, overloaded.plan, @plan)
  claim identical(self, Dimmer { ..old self, plan: @plan })

  work = costs.running_work(catalog, overloaded.plan, gauge)
  added =
    costs.total_saving(catalog, overloaded.plan, gauge) - costs.total_saving(catalog, @plan, gauge)
  goal = relief.needed(policy, overloaded.reading, gauge, work) + max(added, 0)
  proposed = relief.propose(catalog, costs, @plan, gauge, goal)
  @plan = @plan.dimmed_to(catalog, proposed)
  proof dimmer_saves_more(costs, catalog, @plan, proposed, gauge)
}
