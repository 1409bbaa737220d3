// Draws members that come, go, restart and miss replies. A plain model of README.md and NOTES.md,
// which only sees check-ins and replies, says what each one should do to the pool.
import random
import ./bench { Bench }
import ./dimmer { ChangeKind, Report }
import ./plan { Mode, Plan }
import ./policy { Policy, Reading, SlowReadings }
import ./samples { random_catalog }

// The waits are no longer than the calm, so whatever is dimmed is due when that's over.
const limits = Policy {
  settle_seconds: 20,
  silent_seconds: 30,
  calm_seconds: 40,
  trial_seconds: 50,
  first_wait_seconds: 40,
  longest_wait_seconds: 40,
}

// One check-in, where `is_over` is about its load. All times here are in seconds.
data Call { name: Text, now: Int, is_over: Bool, running: Size?, is_slow: Bool = false }

// `sure_at` is its latest check-in that wasn't a stray, or else its first.
data Seen {
  at: Int,
  sure_at: Int,
  is_over: Bool = false,
  slow_in_a_row: Int = 0,
  is_stray: Bool = false,
  given: Int = 0,
  given_at: Int = -1000,
  is_settled: Bool = false,
  is_put_off: Bool = false,
  has_run_trial: Bool = false,
  is_back: Bool = false,
  own_timer: Int? = none,
}

// `witnesses` are those that were in the pool when the trial began, if there is one.
type Model {
  slow_readings: Int,
  members: Map<Text, Seen> = Map(),
  revision: Int = 0,
  pool_timer: Int? = none,
  calm: Int? = none,
  witnesses: Set<Text>? = none,
  restored_at: Int = 0,
}

fn Model.present(self, now: Int) -> List<Text> {
  @members.keys().filter(name => now - @members[name].at < 30)
}

fn Model.remove(edit self, name: Str) {
  @members.swap_remove(name)
  if edit @witnesses is some(names) { names.swap_remove(name) }
}

fn Model.see(edit self, call: Call, has_restarted: Bool) {
  edit seen = @members.get_or_insert(call.name, Seen { at: call.now, sure_at: call.now })
  if seen.given != @revision or (call.running else @revision) != @revision {
    (seen.given_at, seen.has_run_trial) = (call.now, false)
  }

  if call.is_slow { seen.slow_in_a_row += 1 }
  if not (call.is_slow or has_restarted) { seen.slow_in_a_row = 0 }
  seen.is_stray = call.is_slow and not call.is_over and seen.slow_in_a_row < @slow_readings
  seen.is_over = (call.is_over or call.is_slow) and not seen.is_stray
  if not seen.is_stray {
    (seen.sure_at, seen.has_run_trial) = (call.now, call.now - seen.given_at >= 50)
  }

  seen.is_settled = call.now - seen.given_at >= 20
  seen.is_put_off = seen.is_over and not seen.is_settled
  seen.is_back = not seen.is_settled and (seen.is_back or call.now - seen.at >= 30)
  if seen.is_settled { seen.own_timer = none }
  if seen.is_back and seen.is_over { seen.own_timer = seen.own_timer else call.now }
  (seen.given, seen.at) = (@revision, call.now)
}

fn is_up(timer: Int?, now: Int) -> Bool { timer is some(began) and now - began >= 40 }

fn Model.decide(edit self, call: Call, has_more: Bool, is_dimmed: Bool) -> ChangeKind? {
  Call { name, now, running, .. } = call
  has_restarted = running == 0 and (@members.get(name)?.given else 0) > 0
  @see(call, has_restarted)
  (seen, present) = (copy @members[name], @present(now))
  is_over = seen.is_over
  if present.all(it => @members[it].is_settled) and not @members.any((_, it) => it.is_put_off) {
    @pool_timer = none
  }

  if seen.is_put_off { @pool_timer = @pool_timer else now }
  @calm = if present.any(it => @members[it].is_over) { none } else { @calm else now }

  if @witnesses is some(names) {
    if is_over or has_restarted {
      (@witnesses, @calm) = (none, none)
      return :reversed
    }

    if present.any(it => names.has(it) and not @members[it].has_run_trial) { return none }
    if present.any(it => @members[it].is_stray and @members[it].sure_at < @restored_at + 50) {
      return none
    }

    if not @members.any((_, it) => it.has_run_trial) { return none }
    @witnesses = none
  }

  is_owed = seen.is_settled or is_up(@pool_timer, now) or is_up(seen.own_timer, now)
  if is_over and is_owed and has_more { return :dimmed }
  if seen.is_stray or not (seen.is_settled and is_dimmed and is_up(@calm, now)) { return none }
  (@witnesses, @restored_at) = (Set.of(@members.keys()), now)
  :restored
}

fn Model.check_in(edit self, call: Call, has_more: Bool, is_dimmed: Bool) -> ChangeKind? {
  kind = try @decide(call, has_more, is_dimmed)
  @revision += 1
  @pool_timer = none
  for _, edit seen in @members {
    (seen.has_run_trial, seen.is_put_off, seen.own_timer) = (false, false, none)
  }

  edit cause = @members[call.name]
  (cause.given, cause.given_at) = (@revision, call.now)
  kind
}

fn new_pool(edit rng: random.Rng) -> Bench {
  Bench { catalog: random_catalog(edit rng, 6), policy: limits }
}

fn Bench.modes(self) -> Map<Text, Text> { @dimmer.plan.mode_names(@catalog) }

fn Bench.has_more(self) -> Bool {
  everything_off = Plan { dimmed: Map.of(@catalog.features.keys(), name => (copy name, Mode.off)) }
  @modes() != everything_off.made_safe(@catalog).mode_names(@catalog)
}

// Removes one of the features that are off, if there's one that no other needs.
fn Bench.remove_one_off(edit self, edit rng: random.Rng) {
  free = @catalog.features.keys().filter(name => {
    @dimmer.plan.is_off(name) and @catalog.features.all((_, it) => not it.needs.has(name))
  })

  if rng.choice(free) is some(name) { @catalog.remove(name) }
}

fn Bench.answer(edit self, call: Call) -> ignorable ChangeKind? {
  reading = Reading {
    load_percent: if call.is_over { 90 } else { 40 },
    response_ms: if call.is_slow { 1200 } else { 100 },
  }

  at = Moment.from_seconds(1_800_000_000 + call.now)
  @check_in(call.name, Report { reading, running: call.running, at })
}

fn expect_as_modeled(
  edit rng: random.Rng,
  overload_percent: Int,
  slow_percent: Int = 0,
  slow_readings: SlowReadings = 1,
  removes: Bool = false,
) {
  var pool = new_pool(edit rng), model = Model { slow_readings }
  var running = Map<Text, Size>(), now = 0
  pool.policy.slow_readings = slow_readings
  (size, mishap_percent) = (1 + rng.below(5), rng.below(15))
  for _ in 0..300 {
    now += 5 * rng.below(4)
    name = "{rng.below(size)}"
    if rng.below(100) < mishap_percent {
      running.swap_remove(name)
      if rng.below(2) == 0 {
        pool.members.swap_remove(name)
        model.remove(name)
      }
    }

    if removes and rng.below(20) == 0 { pool.remove_one_off(edit rng) }

    // One of them never says which revision it's running.
    reported: Size? = if name == "1" { none } else { running.get(name) else 0 }
    (is_over, is_slow) = (rng.below(100) < overload_percent, rng.below(100) < slow_percent)
    call = Call { name, now, is_over, running: reported, is_slow }
    before = pool.modes()
    expected = model.check_in(call, pool.has_more(), before.any((_, mode) => mode != "full"))
    expect pool.answer(call) == expected and (pool.modes() == before) == (expected is none)
    expect pool.dimmer.revision == model.revision
    expect (pool.dimmer.trial is none) == (model.witnesses is none)
    expect pool.members.all((it, member) => member.slow_in_a_row == model.members[it].slow_in_a_row)
    if rng.below(100) >= mishap_percent { running[name] = pool.dimmer.revision }
  }
}

test "a pool does just what the model says, however its members come and go" (seed: u32) {
  var rng = random.new(seed)
  overload_percent = 1 + rng.below(20)
  expect_as_modeled(edit rng, overload_percent)
}

test "it does with slow readings too" (seed: u32, slow_readings: SlowReadings) {
  var rng = random.new(seed)
  (overload_percent, slow_percent) = (rng.below(5), 1 + rng.below(8 * slow_readings))
  expect_as_modeled(edit rng, overload_percent, slow_percent, slow_readings)
}

test "and with removals of features that are off, which the model knows nothing of" (seed: u32) {
  var rng = random.new(seed)
  overload_percent = 1 + rng.below(20)
  expect_as_modeled(edit rng, overload_percent, slow_percent: 5, slow_readings: 2, removes: true)
}

// ## The harm, without the model

// Lets some time pass, in which healthy members check in, and newcomers come for good or just once.
fn Bench.pass_time(edit self, edit rng: random.Rng, edit now: Int) {
  for _ in 0..rng.below(12) {
    now += 5
    name = if rng.below(8) == 0 { "new-{now}" } else { "healthy-{rng.below(2)}" }
    @answer(Call { name, now, is_over: false, running: none })
  }
}

test "a member that restarts overloaded, however slowly, isn't kept from relief" (seed: u32) {
  var rng = random.new(seed), pool = new_pool(edit rng), now = 0, refusals = 0
  pool.policy.calm_seconds = 31_536_000
  while pool.has_more() {
    pool.pass_time(edit rng, edit now)
    now += 10
    is_refused = pool.answer(Call { name: "sick", now, is_over: true, running: 0 }) is none
    refusals = if is_refused { refusals + 1 } else { 0 }

    // A timer is up by the fifth overload, and at worst has to be run twice.
    expect refusals <= 8
  }
}

test "relief that was put off isn't lost, whatever silences and new names follow" (seed: u32) {
  var rng = random.new(seed), pool = new_pool(edit rng), now = 0, refused_since: Int? = none
  pool.policy.calm_seconds = 31_536_000
  names = [1, 3, 1000][rng.below(3)]
  while pool.has_more() {
    pool.pass_time(edit rng, edit now)
    now += 10
    call = Call { name: "sick-{rng.below(names)}", now, is_over: true, running: 0 }
    if pool.answer(call) is none {
      expect not is_up(refused_since, now)
      refused_since = refused_since else now
    } else {
      refused_since = none
    }
  }
}

test "once the members are healthy, everything returns, whoever died on the way" (seed: u32) {
  var rng = random.new(seed), pool = new_pool(edit rng), now = 0
  for _ in 0..20 {
    pool.pass_time(edit rng, edit now)
    pool.answer(Call { name: "dead-{rng.below(5)}", now, is_over: true, running: none })
  }

  // Each of six features has at most three levels to climb.
  end = now + 19 * 200
  while now < end { pool.pass_time(edit rng, edit now) }

  expect pool.dimmer.plan == Plan {} and pool.dimmer.trial is none
}

// ## The harm of strays

// Lets 15 seconds pass, and checks in this many members with a light load. Returns the changes.
fn Bench.round(edit self, edit now: Int, size: Int, is_slow: fn(Int) -> Bool) -> List<ChangeKind> {
  now += 15
  var changes = List<ChangeKind>()
  for i in 0..size {
    call = Call { name: "{i}", now, is_over: false, running: none, is_slow: is_slow(i) }
    if @answer(call) is some(kind) { changes.push(kind) }
  }

  changes
}

// The member 0 dimmed it at 0.
fn dimmed_pool(slow_readings: SlowReadings) -> Bench {
  var pool = Bench { policy: Policy { slow_readings } }
  expect pool.answer(Call { name: "0", now: 0, is_over: true, running: none }) == :dimmed
  pool
}

test "a quiet pool loses nothing to lone slow readings, and gets everything back among them" {
  var pool = dimmed_pool(slow_readings: 2), now = 0, changes = List<ChangeKind>()
  pool.policy.longest_wait_seconds = 300

  // With a period of 20, one of the 20 members is always slow.
  period = each(20, 120)
  for round in 0..440 {
    changes += pool.round(edit now, 20, i => round % period == i * period / 20)
  }

  expect changes == [:restored] and pool.dimmer.plan == Plan {} and pool.dimmer.trial is none
}

test "a server that really is slow is dimmed at that many readings, whenever they begin" {
  slow_readings = each(1..11)
  var pool = dimmed_pool(slow_readings), now = 0
  for _ in 0..each(1..9) { expect pool.round(edit now, 1, _ => false) == [] }

  for _ in 1..slow_readings { expect pool.round(edit now, 1, _ => true) == [] }

  expect pool.round(edit now, 1, _ => true) == [:dimmed]
}

test "a server that's only ever quick as it restarts isn't kept from relief" (
  seed: u32,
  slow_readings: SlowReadings,
) {
  var rng = random.new(seed), pool = dimmed_pool(slow_readings), now = 0, refusals = 0
  pool.policy.calm_seconds = 31_536_000
  restart_percent = 10 + rng.below(70)
  while pool.has_more() {
    now += 15
    is_slow = rng.below(100) >= restart_percent
    running: Size = if is_slow { pool.dimmer.revision } else { 0 }
    if pool.answer(Call { name: "0", now, is_over: false, running, is_slow }) == :dimmed {
      refusals = 0
    } else if is_slow {
      refusals += 1
    }

    // After its strays, the timer toward relief is up by the fifth overload.
    expect refusals <= (slow_readings - 1) + 4
  }
}

test "a restoration is reversed if any member turns slow during its trial, and stays so" {
  slow_readings = each(1..11)
  var pool = dimmed_pool(slow_readings), now = 0, changes = List<ChangeKind>()
  while pool.dimmer.trial is none { _ = pool.round(edit now, 2, _ => false) }

  for _ in 0..each(0..7) { expect pool.round(edit now, 2, _ => false) == [] }

  sick = each(0..3)  // The last is a newcomer.
  for _ in 0..slow_readings { changes += pool.round(edit now, 3, i => i == sick) }

  expect changes == [:reversed] and pool.dimmer.holds.has("photos")
}
