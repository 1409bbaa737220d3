// Servers that share a dimmer, with no store and no network.
import ./catalog { Catalog }
import ./costs { Costs }
import ./dimmer { ChangeKind, Dimmer, Member, Report }
import ./policy { Amount, Gauge, Policy, Reading }
import ./samples { blog }

const start = Moment.from_seconds(1_800_000_000)

// `now` is the time of the last check-in, and `revisions` has what each server was last given.
pub data Bench {
  catalog: Catalog = blog(),
  policy: Policy = Policy {},
  costs: Costs = Costs {},
  dimmer: Dimmer = Dimmer.new(),
  members: Map<Text, Member> = Map(),
  revisions: Map<Text, Size> = Map(),
  now: Moment = start,
}

pub fn Bench.check_in(edit self, name: Str, report: Report) -> ignorable ChangeKind? {
  var member = @members.swap_remove(name) else @dimmer.newcomer(report.at)
  outcome = @dimmer.check_in(@catalog, @policy, edit @costs, edit member, report, @members.values())
  @members[name] = member
  @revisions[name] = @dimmer.revision
  @now = report.at
  outcome.change
}

// Checks a server in, this many seconds from the start. It reports `running`, or else the revision
// that it was last given.
pub fn Bench.at(
  edit self,
  seconds: Int,
  name: Str,
  load_percent: Amount,
  response_ms: Amount = 100,
  running: Size? = none,
) -> ignorable ChangeKind? {
  @check_in(name, Report {
    reading: Reading { load_percent, response_ms },
    running: running else @revisions.get(name) else 0,
    at: start + Duration.from_seconds(seconds),
  })
}

// Checks the server a in, this long after the last check-in. It only reports a revision if it's
// given `running`.
pub fn Bench.after(
  edit self,
  pause: Duration,
  load_percent: Amount,
  response_ms: Amount = 100,
  running: Size? = none,
) -> ignorable ChangeKind? {
  reading = Reading { load_percent, response_ms }
  @check_in("a", Report { reading, running, at: @now + pause })
}

// What the step from full photos to small ones is thought to save.
pub fn Bench.photo_saving(self, gauge: Gauge = :load) -> Int {
  @costs.saving("photos", @catalog.features["photos"], 1, gauge)
}
