// A feature comes back on trial, a level at a time. If that's reversed, it's held for a while.
part of dimmer

// A restoration that's still being watched, the plan from just before it, the revision that it
// made, and when.
pub data Trial {
  feature: Text,
  previous: Plan,
  revision: Size = 0,
  began_at: Moment = Moment.epoch(),
}

// The wait after a feature's restoration was reversed. `mode` is the best one that has failed. The
// hold is kept until the feature passes a trial of that one, so that the next wait can be longer.
pub data Hold { since: Moment, wait: Seconds, mode: Mode = :full }

// Whether the plan has the feature in the mode that failed, or a better one.
fn Hold.is_reached(self, catalog: Catalog, name: Str, plan: Plan) -> Bool {
  feature = catalog.features.get(name) else return true
  level_of(feature, plan.mode(name)) <= level_of(feature, @mode)
}

// The limit may have been lowered since the wait began.
pub fn Hold.length(self, policy: Policy) -> Seconds { min(@wait, policy.longest_wait_seconds) }

// Puts the best feature that's due on trial, a level higher. Returns false if there's none.
fn Dimmer.restore(
  edit self,
  catalog: Catalog,
  policy: Policy,
  costs: Costs,
  highest: Reading,
  now: Moment,
) -> Bool {
  proved require @trial is none
  claim result or every name, _ in catalog.features {
    not (can_come_back(catalog, @plan, name) and has_waited(self, catalog, policy, name, now))
  }

  claim identical(self, Dimmer { ..old self, plan: @plan, trial: @trial })
  claim if result {
    @trial is some(trial)
      and trial.revision == @revision + 1
      and trial.began_at == now
      and identical(trial.previous, old @plan)
      and (old @plan).with_restored(catalog, trial.feature) is some(brighter)
      and identical(@plan, brighter)
      and not is_waiting(old self, policy, trial.feature, now)
      and is_calm_for(old self, policy.calm_seconds, now)
  } else {
    identical(self, old self)
  }

  for candidate in restoration.candidates(catalog, policy, costs, @plan, highest) {
    if not @is_due(policy, candidate, now) { continue }
    brighter = @plan.with_restored(catalog, candidate.feature) else continue
    previous = replace(edit @plan, brighter)
    @trial = Trial { feature: candidate.feature, previous, revision: @revision + 1, began_at: now }
    return true
  }

  false
}

fn Dimmer.is_due(self, policy: Policy, candidate: Candidate, now: Moment) -> Bool {
  calm_since = @calm_since else return false
  if not has_passed(policy.calm_seconds, calm_since, now) { return false }

  if @holds.get(candidate.feature) is some(hold) {
    return has_passed(hold.length(policy), hold.since, now)
  }

  // An estimate may be wrong, so after a long calm even what isn't expected to fit gets a try.
  candidate.fits or has_passed(policy.longest_wait_seconds, calm_since, now)
}

// A trial doesn't wait for a member that has fallen silent, or that came after it began, unless
// that one's strays may yet fail it.
fn Dimmer.has_passed_trial(self, policy: Policy, member: Member, others: [Member]) -> Bool {
  trial = @trial else return false
  if member.casts_doubt_on(policy, trial)
      or others.any(
        it => it.casts_doubt_on(policy, trial) and it.is_present(policy, member.seen_at)
      ) {
    return false
  }

  if not member.has_tried(policy, @revision) {
    if member.was_there_for(trial) or not others.any(it => it.has_tried(policy, @revision)) {
      return false
    }
  }

  others.all(
    it => it.has_tried(policy, @revision)
      or not it.was_there_for(trial)
      or not it.is_present(policy, member.seen_at)
  )
}

// Ends the trial, and the feature's hold too, if the mode that once failed has now passed.
fn Dimmer.pass_trial(edit self, catalog: Catalog) {
  trial = @trial.take() else return
  if @holds.get(trial.feature) is some(hold) and hold.is_reached(catalog, trial.feature, @plan) {
    @holds.swap_remove(trial.feature)
  }
}

// Goes back to the plan from before the trial, and holds its feature for longer than last time.
fn Dimmer.reverse(
  edit self,
  catalog: Catalog,
  policy: Policy,
  trial: Trial,
  tried: Plan,
  now: Moment,
) {
  @plan = @plan.dimmed_to(catalog, trial.previous)

  last = @holds.get(trial.feature)
  mode = if last is some(hold) and not hold.is_reached(catalog, trial.feature, tried) {
    hold.mode
  } else {
    tried.mode(trial.feature)
  }

  @holds[trial.feature] = Hold { since: now, wait: policy.next_wait(last?.wait), mode }
}

// If the clock was set back, start again, and don't wait for it to catch up.
fn Dimmer.set_back_waits(edit self, now: Moment) {
  claim every name: Text { @holds.has(name) == (old @holds).has(name) }
  claim every name, hold in old @holds {
    @holds.get(name) == Hold { ..hold, since: min(hold.since, now) }
  }

  for _, edit hold in @holds { hold.since = min(hold.since, now) }
}
