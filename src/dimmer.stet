// Decides one server's modes, a check-in at a time. It makes one change, lets it settle, and
// measures its effect before it makes another.
import server/store
import ./catalog { Catalog }
import ./costs { Costs, Sample }
import ./plan { Plan, is_as_dim, is_safe }
import ./policy { Gauge, Policy, Reading, Seconds, is_overloaded }
import ./relief
import ./restoration { Candidate }

// A reading that comes this long after a change has settled says more about the traffic than about
// the change.
const latest_measurement = 5m

// `adjusted` follows an edit of the features or the ranking.
pub type ChangeKind = dimmed | restored | adjusted

// The latest change, until it has been measured.
data Unmeasured { kind: ChangeKind, at: Moment, before: Sample }

// A restoration that's still being watched, and the plan from just before it.
pub data Trial { feature: Text, previous: Plan }

// `revision` counts the plan's changes, and `changed_at` is when the server began to run it.
pub type Dimmer {
  pub readonly plan: Plan = Plan {},
  pub readonly revision: Size = 0,
  pub readonly trial: Trial? = none,
  changed_at: Moment = Moment.epoch(),
  calm_since: Moment? = none,
  unmeasured: Unmeasured? = none,
}

pub Dimmer is store.Row

pub fn Dimmer.new() -> Dimmer { Dimmer {} }

// `running` is the revision that the server is using, if it says.
pub data Report { reading: Reading, running: Size?, at: Moment }

// Whether the reading was the measurement of the previous change, and the new change, if any.
pub data Outcome { was_measurement: Bool, change: ChangeKind? }

pub fn Dimmer.check_in(
  edit self,
  catalog: Catalog,
  policy: Policy,
  edit costs: Costs,
  report: Report,
) -> Outcome {
  claim is_safe(catalog, @plan)

  // An overloaded server is never given more to do, unless an edit calls for it.
  claim if is_overloaded(policy, report.reading) and is_safe(catalog, old @plan) {
    is_as_dim(catalog, @plan, old @plan)
  }

  @update_timers(policy, report)
  was_measurement = @is_settled(policy, report.at) and @measure(catalog, policy, edit costs, report)

  before = Sample { plan: @plan, reading: report.reading }
  kind = @decide(catalog, policy, costs, report)
  if kind is none or @plan == before.plan { return Outcome { was_measurement, change: none } }

  @revision += 1
  @changed_at = report.at
  @unmeasured = kind.map(it => Unmeasured { kind: it, at: report.at, before })
  Outcome { was_measurement, change: kind }
}

fn Dimmer.update_timers(edit self, policy: Policy, report: Report) {
  // If the clock was set back, start again, and don't wait for it to catch up.
  @changed_at = min(@changed_at, report.at)
  calm_since = min(@calm_since else report.at, report.at)
  @calm_since = if policy.overload(report.reading) is none { calm_since } else { none }

  // A server that missed a reply, or has restarted, only gets the plan now.
  if report.running is some(running) and running != @revision { @changed_at = report.at }
}

fn has_passed(wait: Seconds, since: Moment, now: Moment) -> Bool {
  now - since >= Duration.from_seconds(wait)
}

fn Dimmer.is_settled(self, policy: Policy, now: Moment) -> Bool {
  has_passed(policy.settle_seconds, @changed_at, now)
}

// Learns from the latest change. Returns false if there's none to measure, or it's too late.
fn Dimmer.measure(
  edit self,
  catalog: Catalog,
  policy: Policy,
  edit costs: Costs,
  report: Report,
) -> Bool {
  Unmeasured { kind, at, before } = @unmeasured.take() else return false
  if has_passed(policy.settle_seconds, at + latest_measurement, report.at) { return false }

  after = Sample { plan: @plan, reading: report.reading }
  (bright, dim) = match kind {
    :dimmed => (before, after)
    :restored => (after, before)
    :adjusted => return true  // It may have gone both ways at once.
  }

  costs.learn(catalog, bright, dim, :load)

  // Past the load limit, responses are slow from queueing, whatever the features are.
  if max(bright.reading.load_percent, dim.reading.load_percent) <= policy.max_load_percent {
    costs.learn(catalog, bright, dim, :response)
  }

  true
}

// Sets the plan, and returns the kind of change that it tried to make.
fn Dimmer.decide(
  edit self,
  catalog: Catalog,
  policy: Policy,
  costs: Costs,
  report: Report,
) -> ChangeKind? {
  claim is_safe(catalog, @plan)

  previous = replace(edit @plan, @plan.made_safe(catalog))
  if @plan != previous { return :adjusted }
  if not @is_settled(policy, report.at) { return none }

  if policy.overload(report.reading) is some(gauge) {
    @trial = none
    @dim(catalog, policy, costs, report.reading, gauge)
    return :dimmed
  }

  if @trial is not none {
    if not has_passed(policy.trial_seconds, @changed_at, report.at) { return none }
    @trial = none
  }

  if @restore(catalog, policy, costs, report) { :restored } else { none }
}

fn Dimmer.dim(
  edit self,
  catalog: Catalog,
  policy: Policy,
  costs: Costs,
  reading: Reading,
  gauge: Gauge,
) {
  goal = relief.needed(policy, reading, gauge, costs.work(catalog, @plan, gauge))
  @plan = @plan.dimmed_to(catalog, relief.propose(catalog, costs, @plan, gauge, goal))
}

// Puts the best feature that's due on trial, a level higher. Returns false if there's none.
fn Dimmer.restore(
  edit self,
  catalog: Catalog,
  policy: Policy,
  costs: Costs,
  report: Report,
) -> Bool {
  for candidate in restoration.candidates(catalog, policy, costs, @plan, report.reading) {
    if not @is_due(policy, candidate, report.at) { continue }
    brighter = @plan.with_restored(catalog, candidate.feature) else continue
    @trial = Trial { feature: candidate.feature, previous: replace(edit @plan, brighter) }
    return true
  }

  false
}

fn Dimmer.is_due(self, policy: Policy, candidate: Candidate, now: Moment) -> Bool {
  calm_since = @calm_since else return false
  if not has_passed(policy.calm_seconds, calm_since, now) { return false }

  // An estimate may be wrong, so in the end even what isn't expected to fit gets a try.
  candidate.fits or has_passed(policy.longest_wait_seconds, calm_since, now)
}
