// When a feature comes back, when its trial ends, and what follows if it fails.
part of dimmer

// Whatever comes back without being required goes up one level and is put on trial, so it's the
// only one. Its own wait is over, and so is the trial of the one before it.
spec fn Arrival.restores_one_at_a_time(
  self,
  catalog: Catalog,
  dimmer: Dimmer,
  member: Member,
) -> Bool {
  every name, feature in catalog.features {
    from = level_of(feature, @dimmer.plan.mode(name))
    to = level_of(feature, dimmer.plan.mode(name))
    is_forced =
      from > feature.modes.size and is_required(catalog, name) and to == feature.modes.size
    if to < from and (is_safe(catalog, @dimmer.plan) or not is_forced) {
      to == from - 1
        and dimmer.trial is some(trial)
        and trial.feature == name
        and trial.revision == dimmer.revision
        and trial.began_at == @report.at
        and member.changed_at == @report.at
        and is_safe(catalog, trial.previous)
        and is_as_dim(catalog, trial.previous, @dimmer.plan)
        and (not is_waiting(@dimmer, @policy, name, @report.at) or @dimmer.trial?.feature == name)
        and not @is_watching()
        and is_calm_for(@dimmer, @policy.calm_seconds, @report.at)
        and @has_settled()
        and not is_over_a_limit(@policy, @report.reading)
        and not has_overloaded(@others, @policy, @report.at)
    }
  }
}

// If a feature is due on a calm server, and there's no trial to see to, one comes back.
spec fn Arrival.restores_when_due(self, catalog: Catalog, plan: Plan) -> Bool {
  every name, _ in catalog.features {
    if not @is_setback()
        and not @is_stray()
        and not has_overloaded(@others, @policy, @report.at)
        and @has_settled()
        and not @is_watching()
        and can_come_back(catalog, @dimmer.plan, name)
        and has_waited(@dimmer, catalog, @policy, name, @report.at) {
      not is_as_dim(catalog, plan, @dimmer.plan)
    }
  }
}

// A trial isn't cut short.
spec fn Arrival.keeps_trial(self, dimmer: Dimmer, member: Member) -> Bool {
  if @is_watching() and not @is_setback() {
    identical(dimmer.trial, @dimmer.trial)
      and member.changed_at >= min(@member.changed_at, @report.at)
  }
}

// Nor does it go on once it has been run.
spec fn Arrival.ends_trial(self, dimmer: Dimmer) -> Bool {
  if @dimmer.trial is not none and not @is_watching() {
    dimmer.trial is none or dimmer.trial?.revision == @dimmer.revision + 1
  }
}

// A restoration that brings the overload back, or that the server restarts under, is reversed, and
// has to wait longer than last time.
spec fn Arrival.reverses_failed_trial(self, catalog: Catalog, dimmer: Dimmer) -> Bool {
  if @is_setback() and @dimmer.trial is some(trial) {
    dimmer.trial is none
      and is_as_dim_as_allowed(catalog, dimmer.plan, trial.previous)
      and (if is_safe(catalog, trial.previous) { is_as_dim(catalog, dimmer.plan, trial.previous) })
      and dimmer.holds.get(trial.feature) is some(hold)
      and hold.since == @report.at
      and @policy.first_wait_seconds <= hold.wait <= @policy.longest_wait_seconds
      and if @dimmer.holds.get(trial.feature) is some(last)
          and catalog.features.has(trial.feature) {
            hold.wait > last.wait or hold.wait == @policy.longest_wait_seconds
          }
  }
}

// The wait is for the mode that has just failed, or for a better one that failed before it.
spec fn Arrival.holds_failed_mode(self, catalog: Catalog, dimmer: Dimmer) -> Bool {
  if @is_setback()
      and @dimmer.trial is some(trial)
      and catalog.features.get(trial.feature) is some(feature) {
    tried = level_of(feature, @dimmer.plan.mode(trial.feature))
    earlier = @dimmer.holds.get(trial.feature).map(last => level_of(feature, last.mode))
    dimmer.holds.get(trial.feature) is some(hold)
      and level_of(feature, hold.mode) == min(tried, earlier else tried)
  }
}

// A wait is kept until it grows, or the mode that failed passes.
spec fn Arrival.keeps_waits(self, catalog: Catalog, dimmer: Dimmer) -> Bool {
  every name, hold in @dimmer.holds {
    grows = @dimmer.trial?.feature == name and @is_setback()
    passes = is_retrying(@dimmer, catalog, name) and not @is_watching()
    if catalog.features.has(name) and not grows and not passes and hold.since <= @report.at {
      dimmer.holds.get(name) == hold
    }
  }
}

// A trial goes on until some member has run the whole of it, and so has each one that's present and
// was there when it began. That takes a check-in that isn't a stray. It also goes on while any
// present member's strays go back to its first `trial_seconds`.
spec fn Arrival.is_watching(self) -> Bool {
  trial = @dimmer.trial else return false
  is_done = @has_run_for(@policy.trial_seconds, @doubt_after() else @report.at)
  (not is_done and every it in @others { not has_run_trial(@dimmer, it, @policy) })
    or (not is_done and @member.joined_under < trial.revision)
    or any it in @others {
      is_heard_from(it, @policy, @report.at)
        and it.joined_under < trial.revision
        and not has_run_trial(@dimmer, it, @policy)
    }
    or is_during(trial, @policy, @doubt_after())
    or any it in @others {
      is_heard_from(it, @policy, @report.at) and is_during(trial, @policy, it.in_doubt_since)
    }
}

spec fn is_during(trial: Trial, policy: Policy, moment: Moment?) -> Bool {
  moment is some(at) and (at - trial.began_at).ms() < policy.trial_seconds * 1000
}

spec fn has_run_trial(dimmer: Dimmer, other: Member, policy: Policy) -> Bool {
  other.revision == dimmer.revision
    and ((other.in_doubt_since else other.seen_at) - other.changed_at).ms()
      >= policy.trial_seconds * 1000
}

spec fn is_waiting(dimmer: Dimmer, policy: Policy, name: Str, now: Moment) -> Bool {
  dimmer.holds.get(name) is some(hold)
    and (now - hold.since).ms() < min(hold.wait, policy.longest_wait_seconds) * 1000
}

spec fn is_calm_for(dimmer: Dimmer, seconds: Int, now: Moment) -> Bool {
  dimmer.calm_since is some(since) and (now - since).ms() >= seconds * 1000
}

// The feature is on trial in the mode that its wait is for, or a better one.
spec fn is_retrying(dimmer: Dimmer, catalog: Catalog, name: Str) -> Bool {
  dimmer.trial?.feature == name
    and dimmer.holds.get(name) is some(hold)
    and catalog.features.get(name) is some(feature)
    and level_of(feature, dimmer.plan.mode(name)) <= level_of(feature, hold.mode)
}

// A reversed feature is due once its wait is over. Any other is due after the longest wait, if not
// before.
spec fn has_waited(
  dimmer: Dimmer,
  catalog: Catalog,
  policy: Policy,
  name: Str,
  now: Moment,
) -> Bool {
  is_calm_for(dimmer, policy.calm_seconds, now)
    and if dimmer.holds.has(name) and not is_retrying(dimmer, catalog, name) {
      not is_waiting(dimmer, policy, name, now)
    } else {
      is_calm_for(dimmer, policy.longest_wait_seconds, now)
    }
}
