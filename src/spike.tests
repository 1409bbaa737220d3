// Plays whole traffic spikes against servers whose readings follow the modes that they're given.
// The rules are checked from outside, by what each server reports and is told.
import random
import ./catalog { Catalog }
import ./costs { Costs }
import ./dimmer { Dimmer, Member, Report }
import ./policy { Gauge, Policy, Reading }
import ./samples { blog, keeps_rules, new_server, random_catalog }

// How far down each feature is, from 0 for full.
type Levels = Map<Text, Int>

// What each feature really takes in each mode, from full to off.
type Ladders = Map<Text, List<Int>>

// How a site's servers really behave. With no `delays`, every response takes 100 ms.
data World {
  catalog: Catalog,
  real_costs: Ladders,
  delays: Ladders? = none,
  noise_percent: Int = 0,  // the most that a load is off by, and twice that for a response time
  lost_reply_percent: Int = 0,
  restart_percent: Int = 0,  // how often a server restarts for no reason, as in a deploy
  fatal_load: Int? = none,   // a load that crashes a server before it can report
}

// Its servers only say which revision they're running if that can be an old one.
fn World.reports_revisions(self) -> Bool {
  @lost_reply_percent > 0 or @restart_percent > 0 or @fatal_load is not none
}

const fixed_cost = 20

fn total_at(ladders: Ladders, levels: Levels) -> Int {
  levels.map((name, level) => ladders[name][level]).sum()
}

// `traffic` is the load that it would make with everything on.
fn World.reading(self, levels: Levels, traffic: Int) -> Reading {
  work = fixed_cost + total_at(@real_costs, levels)
  load_percent = traffic * work / (fixed_cost + @real_costs.values().sum(costs => costs[0]))

  // Delays grow with the traffic, as a shared database's do, and a busy server's requests queue.
  response_ms = @delays.map(delays => {
    (50 + total_at(delays, levels) * traffic / 100) * 120 / max(120 - load_percent, 5)
  }) else 100

  Reading { load_percent, response_ms, requests_per_minute: traffic * 10 }
}

fn blurred(edit rng: random.Rng, amount: Int, percent: Int) -> Int {
  amount * (100 - percent + rng.below(2 * percent + 1)) / 100
}

fn World.with_noise(self, edit rng: random.Rng, real: Reading) -> Reading {
  Reading {
    load_percent: blurred(edit rng, real.load_percent, @noise_percent),
    response_ms: blurred(edit rng, real.response_ms, 2 * @noise_percent),
    requests_per_minute: blurred(edit rng, real.requests_per_minute else 0, @noise_percent),
  }
}

fn is_over(reading: Reading) -> Bool { reading.load_percent > 85 or reading.response_ms > 1000 }

fn levels_of(catalog: Catalog, dimmer: Dimmer) -> Levels {
  modes = dimmer.plan.mode_names(catalog)
  Map.of(modes.keys(), name => {
    ladder = ["full"] + catalog.features[name].modes.map(mode => Text(mode.name)) + ["off"]
    (copy name, ladder.find(modes[name]) else panic("that's not one of its modes"))
  })
}

// Follows what one server is told, and expects it to keep the rules on restorations and waits.
type Referee {
  last_restoration: (Text, Moment, Levels)? = none,  // with the levels from before it
  reversals: Map<Text, (Moment, Duration)> = Map(),  // the latest, and the least wait after it
}

// A reversal counts against its feature, and also against that one step of it, which a trial of
// another step doesn't clear.
fn on_trial(name: Str, before: Levels) -> List<Text> { [name, "{name} from {before[name]}"] }

fn Referee.watch(edit self, report: Report, before: Levels, after: Levels) {
  now = report.at
  is_bad = is_over(report.reading) or (report.running == 0 and @last_restoration is not none)
  restored = after.keys().filter(name => after[name] < before[name])
  expect restored.size <= if is_bad { 0 } else { 1 }
  if not is_bad { expect after.all((name, level) => level <= before[name]) }

  if is_bad {
    if @last_restoration.take() is some((name, _, earlier)) {
      expect after == earlier
      for tried in on_trial(name, earlier) {
        wait = @reversals.get(tried).map(it => min(it.1 * 2, 1h)) else 5m
        @reversals[tried] = (now, wait)
      }
    }
  } else if @last_restoration is some((name, at, earlier)) and now - at >= 2m {
    for tried in on_trial(name, earlier) { @reversals.swap_remove(tried) }
    @last_restoration = none
  }

  if restored.first() is some(name) {
    expect @last_restoration is none
    for tried in on_trial(name, before) {
      if @reversals.get(tried) is some((at, wait)) { expect now - at >= wait }
    }

    @last_restoration = (copy name, now, before)
  }
}

// A trial begins when the server gets its modes.
fn Referee.restart_trial(edit self, now: Moment) {
  if edit @last_restoration is some(restoration) { restoration.1 = now }
}

// `levels` and `revision` are what it's running, which lags behind the dimmer if a reply is lost.
type Server {
  traffic_percent: Int,
  levels: Levels,
  revision: Size = 0,
  dimmer: Dimmer = Dimmer.new(),
  member: Member = new_server(),
  referee: Referee = Referee {},
  overloaded_check_ins: Int = 0,  // by its real readings, as are the next two
  overloaded_in_a_row: Int = 0,
  longest_overload: Int = 0,
  crashes: Int = 0,
}

// A site's servers, which share what's learned.
type Site {
  world: World,
  servers: List<Server>,
  rng: random.Rng,
  costs: Costs = Costs {},
  now: Moment = Moment.from_seconds(1_800_000_000),
}

// Each server gets its own percentage of the traffic.
fn Site.new(world: World, traffic_percents: [Int] = [100], seed: u32 = 0) -> Site {
  levels = levels_of(world.catalog, Dimmer.new())
  servers = traffic_percents.map(traffic_percent => Server { traffic_percent, levels })
  Site { world, servers, rng: random.new(seed) }
}

fn Site.real_reading(self, at: Size, traffic: Int) -> Reading {
  @world.reading(@servers[at].levels, traffic * @servers[at].traffic_percent / 100)
}

// A server starts with everything on, and has had little traffic by its first check-in.
fn Site.restart(edit self, at: Size) -> Reading {
  @servers[at].levels = levels_of(@world.catalog, Dimmer.new())
  @servers[at].revision = 0
  @real_reading(at, 20)
}

fn Site.check_in(edit self, at: Size, traffic: Int) {
  var real = @real_reading(at, traffic)
  crashes = @world.fatal_load is some(fatal) and real.load_percent >= fatal
  if crashes { @servers[at].crashes += 1 }
  if crashes or (@world.restart_percent > 0 and @rng.below(100) < @world.restart_percent) {
    real = @restart(at)
  }

  reading = @world.with_noise(edit @rng, real)
  edit server = @servers[at]
  if is_over(real) { server.overloaded_check_ins += 1 }
  server.overloaded_in_a_row = if is_over(real) { server.overloaded_in_a_row + 1 } else { 0 }
  server.longest_overload = max(server.longest_overload, server.overloaded_in_a_row)

  if server.revision != server.dimmer.revision { server.referee.restart_trial(@now) }

  before = levels_of(@world.catalog, server.dimmer)
  running: Size? = if @world.reports_revisions() { server.revision } else { none }
  report = Report { reading, running, at: @now }
  _ = server.dimmer.check_in(@world.catalog, Policy {}, edit @costs, edit server.member, report)
  expect keeps_rules(@world.catalog, server.dimmer.plan.mode_names(@world.catalog))

  after = levels_of(@world.catalog, server.dimmer)
  server.referee.watch(report, before, after)
  if @rng.below(100) >= @world.lost_reply_percent {
    server.levels = after
    server.revision = server.dimmer.revision
  }
}

fn Site.serve(edit self, traffic: Int, length: Duration) {
  for _ in 0..length.seconds() / 15 {
    @now = @now + 15s
    for at in 0..@servers.size { @check_in(at, traffic) }
  }
}

fn Site.has_everything_on(self) -> Bool { @servers.all(it => it.dimmer.plan.dimmed.is_empty()) }

// Each feature is off, or is in its cheapest mode and can't be switched off.
fn Site.has_nothing_left(self, at: Size) -> Bool {
  modes = @servers[at].dimmer.plan.mode_names(@world.catalog)
  @servers[at].levels.all((name, level) => {
    var less = copy modes
    less[name] = "off"
    level >= @world.catalog.features[name].modes.size
      and (modes[name] == "off" or not keeps_rules(@world.catalog, less))
  })
}

// The maintainer has it backward: search is what's dear, and photos cost little.
fn blog_world() -> World {
  World {
    catalog: blog(),
    real_costs: Map.of_pairs([
      ("database", [10, 0]),
      ("recipes", [10, 0]),
      ("photos", [4, 2, 0]),
      ("search", [50, 0]),
      ("comments", [4, 0]),
      ("ratings", [2, 0]),
    ]),
  }
}

fn random_ladders(edit rng: random.Rng, catalog: Catalog, below: Int) -> Ladders {
  var ladders = Ladders()
  for name, feature in catalog.features {
    amounts = List.filled_by(feature.modes.size + 1, _ => rng.below(below))
    ladders[name] = amounts.sorted().reversed() + [0]
  }

  ladders
}

// ## One server, with exact readings

test "a spike is relieved in spite of bad guesses, and a later one costs only what's dear" {
  var site = Site(blog_world())
  for _ in 0..4 {
    site.serve(140, 5m)
    expect site.real_reading(0, 140).load_percent <= 85
    site.serve(40, 30m)
    expect site.has_everything_on()
  }

  site.servers[0].overloaded_check_ins = 0
  site.serve(140, 20m)
  expect site.servers[0].overloaded_check_ins == 1
  expect site.servers[0].dimmer.plan.dimmed.keys() == ["search"]
}

// Each of the 80 features really takes 1% of the work, so 72 have to go. At a fifth of what's
// expected from each change, that should take about eight.
test "guesses that add up to four times the whole don't slow relief to a feature at a time" {
  var world = World { catalog: Catalog.empty(), real_costs: Ladders() }
  for i in 0..80 {
    world.catalog.put("f{i}", samples.feature(`{"cost_percent":5}`))
    world.real_costs["f{i}"] = [1, 0]
  }

  var site = Site(world)
  site.serve(300, 5m)
  expect site.real_reading(0, 300).load_percent <= 85
}

test "through a day-long spike, trials overload the server for under one check-in in a hundred" {
  var site = Site(blog_world())
  site.serve(140, 24h)
  server = site.servers[0]
  expect not server.referee.reversals.is_empty() and server.overloaded_check_ins * 100 < 24 * 240
}

test "on any site and traffic, the rules hold, relief comes, and everything returns" (seed: u32) {
  set_time_limit(120s)
  var rng = random.new(seed)
  catalog = random_catalog(edit rng, 1 + rng.below(5))
  var site = Site(World { catalog, real_costs: random_ladders(edit rng, catalog, 30) })
  for _ in 0..6 { site.serve(20 + rng.below(200), 15s * (1 + rng.below(40))) }

  // If it's still overloaded after this, then no safe plan has a lower load.
  traffic = 100 + rng.below(200)
  for _ in 0..40 {
    if is_over(site.real_reading(0, traffic)) { site.serve(traffic, 15s) }
  }

  if is_over(site.real_reading(0, traffic)) { expect site.has_nothing_left(0) }

  site.serve(30, 100m)
  expect site.has_everything_on()
}

test "through short bursts of traffic, each restoration that fails waits longer" (seed: u32) {
  set_time_limit(120s)
  var rng = random.new(seed)
  catalog = random_catalog(edit rng, 1 + rng.below(2))
  var site = Site(World { catalog, real_costs: random_ladders(edit rng, catalog, 30) })
  for _ in 0..12 {
    site.serve(100 + rng.below(300), 15s * (1 + rng.below(6)))
    site.serve(20, 15s * (1 + rng.below(60)))
  }
}

// ## Several servers, with noisy readings and lost replies

// Searches also hold up the database a little.
fn noisy_blog_world() -> World {
  delays: Ladders = Map.of_pairs([
    ("database", [10, 0]),
    ("recipes", [10, 0]),
    ("photos", [10, 5, 0]),
    ("search", [40, 0]),
    ("comments", [10, 0]),
    ("ratings", [5, 0]),
  ])

  World { ..blog_world(), delays, noise_percent: 10, lost_reply_percent: 5 }
}

fn Site.estimate(self, name: Str, gauge: Gauge) -> Int {
  feature = @world.catalog.features[name]
  @costs.saving(name, feature, feature.modes.size + 1, gauge) / 100
}

test "noisy servers learn what's dear together, and the one with room to spare loses nothing" {
  var site = Site(noisy_blog_world(), [100, 85, 30], u32(each(0..10)))
  for _ in 0..4 {
    site.serve(140, 5m)
    site.serve(40, 40m)
    expect site.has_everything_on()
  }

  // Search was guessed at 20% of the work, and is really half.
  expect 40 <= site.estimate("search", :load) <= 60

  site.serve(140, 20m)
  for server in site.servers[..2] {
    // Search is only just enough, so noise in its estimate or in the reading can cost small photos.
    expect server.levels.all((name, level) => name == "photos" or (level > 0) == (name == "search"))
    expect server.levels["photos"] <= 1 and server.longest_overload <= 12
  }

  expect site.servers[2].dimmer.revision == 0
}

// Comments add little load, but make responses very slow.
fn slow_comments_world() -> World {
  var world = noisy_blog_world()
  if edit world.delays is some(delays) { delays["comments"] = [900, 0] }
  world
}

test "with exact readings, a feature that only slows responses ends up thought to add little load" {
  var site = Site(World { ..slow_comments_world(), noise_percent: 0 }, [100, 90], u32(each(0..10)))
  for _ in 0..4 {
    site.serve(70, 5m)
    site.serve(20, 90m)
  }

  expect site.estimate("comments", :load) < 15  // That's what they were guessed at.
}

test "a feature that slows responses without adding load is found, and spares the others" {
  var site = Site(slow_comments_world(), [100, 90], u32(each(0..10)))
  expect site.real_reading(0, 70).load_percent == 70 and is_over(site.real_reading(1, 70))
  var load_estimates = List<Int>()
  for _ in 0..4 {
    site.serve(70, 5m)
    site.serve(20, 90m)
    expect site.has_everything_on()
    load_estimates.push(site.estimate("comments", :load))
  }

  // They were guessed at 15. Noise in the latest measurement can put any one estimate over that.
  expect load_estimates.sum() < 15 * load_estimates.size

  // The amount is rough, since a change in traffic during a measurement shows in response times.
  slowest = blog().features.keys().max_by(name => site.estimate(name, :response))
  expect slowest == "comments"

  site.serve(70, 20m)
  for server in site.servers {
    expect server.dimmer.plan.dimmed.keys().sorted() == ["comments", "ratings"]
    expect server.longest_overload <= 12
  }
}

test "noise and lost replies keep a day-long spike's overloads under one check-in in a hundred" {
  set_time_limit(120s)
  var site = Site(noisy_blog_world(), [100, 85], u32(each(0..3)))
  site.serve(140, 24h)
  for server in site.servers {
    expect not server.referee.reversals.is_empty() and server.overloaded_check_ins * 100 < 24 * 240
  }
}

// No amount of the noise can make this reading look healthy.
fn is_clearly_over(reading: Reading) -> Bool {
  reading.load_percent >= 96 or reading.response_ms >= 1252
}

test "on any noisy site, the rules hold, each server is relieved, and everything returns" (
  seed: u32,
) {
  set_time_limit(120s)
  var rng = random.new(seed)
  catalog = random_catalog(edit rng, 1 + rng.below(5))
  world = World {
    catalog,
    real_costs: random_ladders(edit rng, catalog, 30),
    delays: random_ladders(edit rng, catalog, 300),
    noise_percent: 1 + rng.below(10),
    lost_reply_percent: rng.below(10),
  }

  var site = Site(world, List.filled_by(2 + rng.below(2), _ => 50 + rng.below(51)), seed)
  for _ in 0..6 { site.serve(20 + rng.below(200), 15s * (1 + rng.below(40))) }

  traffic = 100 + rng.below(200)
  for at in 0..site.servers.size {
    for _ in 0..60 {
      if is_clearly_over(site.real_reading(at, traffic)) { site.serve(traffic, 15s) }
    }

    if is_clearly_over(site.real_reading(at, traffic)) { expect site.has_nothing_left(at) }
  }

  site.serve(20, 2h)
  expect site.has_everything_on()
}

// ## Servers that restart

test "through a day-long spike, trials crash the server about once for each longest wait" {
  var site = Site(blog_world())
  site.serve(140, 5m)
  site.world.fatal_load = 100
  site.serve(140, 24h)
  expect 20 <= site.servers[0].crashes <= 28
}

test "through crashes, deploys and lost replies, the rules hold, and everything returns" (
  seed: u32,
) {
  set_time_limit(120s)
  var rng = random.new(seed)
  catalog = random_catalog(edit rng, 1 + rng.below(4))
  world = World {
    catalog,
    real_costs: random_ladders(edit rng, catalog, 30),
    lost_reply_percent: rng.below(30),
    restart_percent: 1 + rng.below(10),
    fatal_load: 90 + rng.below(200),
  }

  var site = Site(world, [100], seed)
  for _ in 0..6 {
    site.serve(100 + rng.below(200), 15s * (1 + rng.below(20)))
    site.serve(20, 15s * (1 + rng.below(60)))
  }

  site.world.restart_percent = 0
  site.serve(20, 2h)
  expect site.has_everything_on()
}
