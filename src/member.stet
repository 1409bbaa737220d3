// What's kept of each server that a dimmer gives modes to. It gets them at its own check-ins, so it
// settles on its own, and it alone measures the changes that it causes.
part of dimmer

// A reading that comes this long after a change has settled says more about the traffic than about
// the change.
const latest_measurement = 5m

// The latest change, until it has been measured. `before` is none if the server wasn't known to be
// running the earlier plan when it took that reading.
data Unmeasured { kind: ChangeKind, at: Moment, before: Sample? }

// A server as of its latest check-in. `revision` is what it was last given, and `changed_at` is
// when it began to run that. `joined_under` is the revision that the pool had when it came.
pub type Member {
  pub readonly reading: Reading = Reading { load_percent: 0, response_ms: 0 },
  pub readonly seen_at: Moment,
  pub readonly slow_in_a_row: Size = 0,
  joined_under: Size = 0,
  revision: Size = 0,
  changed_at: Moment = Moment.epoch(),
  was_settled: Bool = false,
  unmeasured: Unmeasured? = none,

  // It has come back from a silence, and hasn't settled since. Only then does it run its own timer.
  has_lapsed: Bool = false,
  own_timer: Moment? = none,

  // If its latest readings were strays, the time of the check-in before them, or of its first. It
  // isn't yet known whether it has been overloaded since then.
  in_doubt_since: Moment? = none,

  // Older rows don't have this, so read it through `was_put_off`.
  recorded_put_off: Bool? = none,
}

pub Member is store.Row {
  own_timer as "put_off_since"
  recorded_put_off as "was_put_off"
}

// A server that's about to check in for the first time. It has always had everything on.
pub fn Dimmer.newcomer(self, now: Moment) -> Member {
  claim result.revision == 0 and result.joined_under == @revision and result.own_timer is none
  claim result.slow_in_a_row == 0 and result.in_doubt_since is none

  Member { seen_at: now, joined_under: @revision }
}

pub fn Member.is_present(self, policy: Policy, now: Moment) -> Bool {
  claim result == is_heard_from(self, policy, now)

  not has_passed(policy.silent_seconds, @seen_at, now)
}

spec fn is_heard_from(member: Member, policy: Policy, now: Moment) -> Bool {
  (now - member.seen_at).ms() < policy.silent_seconds * 1000
}

// What its latest reading shows, by today's settings.
pub fn Member.overload(self, policy: Policy) -> Gauge? { policy.overload(@reading, @slow_in_a_row) }

pub fn Member.set_back_to(self, now: Moment) -> Member {
  Member {
    ..self,
    seen_at: min(@seen_at, now),
    changed_at: min(@changed_at, now),
    in_doubt_since: @in_doubt_since.map(since => min(since, now)),
  }
}

fn Member.is_running(self, revision: Size, report: Report) -> Bool {
  @revision == revision and (report.running else revision) == revision
}

fn Member.has_restarted(self, report: Report) -> Bool { report.running == 0 and @revision > 0 }

fn Member.was_there_for(self, trial: Trial) -> Bool { @joined_under < trial.revision }

// Whether it has checked in after running this revision for as long as a trial takes. A stray
// doesn't count, or a trial could pass before the overload that it brought back was called one.
fn Member.has_tried(self, policy: Policy, revision: Size) -> Bool {
  @revision == revision
    and has_passed(policy.trial_seconds, @changed_at, @in_doubt_since else @seen_at)
}

// Whether its strays go back to the trial's own time, so that an overload would be the trial's.
// Later ones don't count, since a large pool is seldom without one.
fn Member.casts_doubt_on(self, policy: Policy, trial: Trial) -> Bool {
  @in_doubt_since is some(since) and not has_passed(policy.trial_seconds, trial.began_at, since)
}

// The highest load and the highest response time of this server and the others that are present.
fn Member.highest_among(self, others: [Member], policy: Policy) -> Reading {
  claim every gauge: Gauge {
    result.on(gauge) >= @reading.on(gauge)
      and (every it in others {
        not is_heard_from(it, policy, @seen_at) or result.on(gauge) >= it.reading.on(gauge)
      })
      and (result.on(gauge) == @reading.on(gauge) or any it in others {
        is_heard_from(it, policy, @seen_at) and result.on(gauge) == it.reading.on(gauge)
      })
  }

  var highest = copy @reading
  for other in others {
    if not other.is_present(policy, @seen_at) { continue }
    highest.load_percent = max(highest.load_percent, other.reading.load_percent)
    highest.response_ms = max(highest.response_ms, other.reading.response_ms)
  }

  highest
}

// Records a check-in whose reply will have this revision, unless it changes the modes.
fn Member.record(edit self, policy: Policy, revision: Size, report: Report) {
  now = report.at
  @reading = report.reading

  // Even a server that's too slow to stay up is quick just after it starts.
  if policy.is_slow(@reading) {
    @slow_in_a_row += 1
  } else if not @has_restarted(report) {
    @slow_in_a_row = 0
  }

  is_stray = policy.is_stray(@reading, @slow_in_a_row)
  @in_doubt_since = if is_stray { min(@in_doubt_since else @seen_at, now) } else { none }

  // A server that has missed a change or a reply, or has restarted, only gets the plan now. If the
  // clock was set back, start again, and don't wait for it to catch up.
  @changed_at = if @is_running(revision, report) { min(@changed_at, now) } else { now }
  @was_settled = has_passed(policy.settle_seconds, @changed_at, now)
  @recorded_put_off = not @was_settled and @overload(policy) is not none
  @update_own_timer(policy, revision, now)
  if @revision != revision { @unmeasured = none }
  @revision = revision
  @seen_at = now
}

// Its reply will be the first to have this revision, which its check-in has caused.
fn Member.begin(edit self, revision: Size, take change: Unmeasured) {
  claim @revision == revision and @changed_at == old change.at
  claim @own_timer is none and @recorded_put_off == false
  claim identical(@unmeasured, some(old change))

  @revision = revision
  @changed_at = change.at
  @own_timer = none
  @recorded_put_off = false
  @unmeasured = change
}

// Learns from the latest change, which led to the dimmer's plan. Returns false if this server has
// none to measure, or it's too late.
fn Member.measure(
  edit self,
  catalog: Catalog,
  policy: Policy,
  edit costs: Costs,
  dimmer: Dimmer,
) -> Bool {
  claim identical(self, Member { ..old self, unmeasured: none })
  claim if dimmer.has_lost_feature { identical(costs, old costs) }
  claim learned_only_from_useful(old costs, costs, (old @unmeasured)?.before, @reading)

  change = @unmeasured.take() else return false
  if has_passed(policy.settle_seconds, change.at + latest_measurement, @seen_at) { return false }

  if dimmer.has_lost_feature { return true }
  before = change.before else return true
  after = Sample { plan: dimmer.plan, reading: @reading }
  (bright, dim) = match change.kind {
    :dimmed | :reversed => (before, after)
    :restored => (after, before)
    :adjusted => return true  // It may have gone both ways at once.
  }

  costs.learn(catalog, bright, dim, :load)

  // Past the load limit, responses are slow from queueing, whatever the features are.
  if max(bright.reading.load_percent, dim.reading.load_percent) <= policy.max_load_percent {
    costs.learn(catalog, bright, dim, :response)
  }

  true
}
