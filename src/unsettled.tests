// Draws mixes of restarts, lost replies and pauses, and watches from outside when relief comes.
import random
import ./catalog { Catalog }
import ./costs { Costs }
import ./dimmer { Dimmer, Member, Report }
import ./plan { Mode, Plan }
import ./policy { Amount, Policy, Reading, Seconds }
import ./samples { new_server, random_catalog }

// The last is the longest that a policy allows.
const settling_times: List<Seconds> = [1, 30, 45, 31_536_000]

// `running` is the revision that it has, and `lowest` is the plan that leaves nothing to give.
type Server {
  rng: random.Rng,
  catalog: Catalog,
  policy: Policy,
  lowest: Plan,
  restart_percent: Int,
  lost_reply_percent: Int,
  costs: Costs = Costs {},
  dimmer: Dimmer = Dimmer.new(),
  member: Member = new_server(),
  running: Size = 0,
  now: Moment = Moment.from_seconds(1_800_000_000),
}

fn Server.new(seed: u32) -> Server {
  var rng = random.new(seed)
  catalog = random_catalog(edit rng, 8)
  settle_seconds = settling_times[rng.below(settling_times.size)]
  policy = Policy { settle_seconds, trial_seconds: settle_seconds }
  (restart_percent, lost_reply_percent) = (25 * rng.below(5), 25 * rng.below(5))
  everything_off = Plan { dimmed: Map.of(catalog.features.keys(), name => (copy name, Mode.off)) }
  lowest = everything_off.made_safe(catalog)
  Server { rng, catalog, policy, lowest, restart_percent, lost_reply_percent }
}

fn Server.settling(self) -> Duration { Duration.from_seconds(@policy.settle_seconds) }

// Lets up to one and a half settling times pass. Returns whether the server restarted.
fn Server.pause(edit self) -> Bool {
  @now = @now + @settling() * @rng.below(7) / 4
  restarts = @rng.below(100) < @restart_percent
  if restarts { @running = 0 }
  restarts
}

// Returns whether its modes changed.
fn Server.check_in(edit self, load_percent: Amount) -> Bool {
  before = copy @dimmer.plan
  reading = Reading { load_percent, response_ms: 100 }
  report = Report { reading, running: @running, at: @now }
  _ = @dimmer.check_in(@catalog, @policy, edit @costs, edit @member, report)
  if @rng.below(100) >= @lost_reply_percent { @running = @dimmer.revision }
  @dimmer.plan != before
}

test "a server that's only ever quiet just after a restart isn't kept from relief" (seed: u32) {
  var server = Server(seed), refused_since: Moment? = none
  _ = server.check_in(90)
  for _ in 0..200 {
    if server.dimmer.plan == server.lowest { break }
    if server.pause() and server.rng.below(4) == 0 {
      _ = server.check_in(20)
    } else if server.check_in(100) {
      refused_since = none
    } else {
      refused_since = refused_since else server.now
      expect refused_since is some(since) and server.now - since < server.settling() * 2
    }
  }

  expect server.dimmer.plan == server.lowest
}

test "outside a trial, an overload dims just when it has settled or the timer is up" (seed: u32) {
  var server = Server(seed), got_modes_at = Moment.epoch(), timer_began: Moment? = none
  for _ in 0..60 {
    _ = server.pause()
    now = server.now
    if server.running != server.dimmer.revision { got_modes_at = now }
    is_settled = now - got_modes_at >= server.settling()
    is_timer_up = timer_began is some(began) and now - began >= server.settling() * 2
    is_over = server.rng.below(3) > 0
    (has_more, is_on_trial) = (server.dimmer.plan != server.lowest, server.dimmer.trial is not none)
    costs = copy server.costs

    has_changed = server.check_in(if is_over { 90 } else { 60 })
    if not is_on_trial {
      if is_over {
        expect has_changed == (has_more and (is_settled or is_timer_up))
      }

      if not is_settled {
        expect server.costs == costs and (is_over or not has_changed)
      }
    }

    if has_changed { got_modes_at = now }
    if has_changed or is_settled {
      timer_began = none
    } else if is_over and timer_began is none {
      timer_began = now
    }
  }
}
