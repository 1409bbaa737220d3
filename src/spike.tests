// Plays whole traffic spikes against a server whose load follows the modes that it's given. The
// rules are checked from outside, by what the server reports and is told.
import random
import ./catalog { Catalog }
import ./costs { Costs }
import ./dimmer { Dimmer, Report }
import ./policy { Policy, Reading }
import ./samples { blog, keeps_rules, random_catalog }

// `real_costs` has what each feature really costs in each mode, from full to off.
type Server {
  catalog: Catalog,
  real_costs: Map<Text, List<Int>>,
  costs: Costs = Costs {},
  dimmer: Dimmer = Dimmer.new(),
  now: Moment = Moment.from_seconds(1_800_000_000),
  overloaded_check_ins: Int = 0,
  last_restoration: (Text, Moment, Map<Text, Int>)? = none,  // with the levels from before it
  reversals: Map<Text, (Moment, Duration)> = Map(),  // the latest, and the least wait after it
}

const fixed_cost = 20

fn Server.levels(self) -> Map<Text, Int> {
  modes = @dimmer.plan.mode_names(@catalog)
  Map.of(modes.keys(), name => {
    ladder = ["full"] + @catalog.features[name].modes.map(mode => Text(mode.name)) + ["off"]
    (copy name, ladder.find(modes[name]) else panic("that's not one of its modes"))
  })
}

// `traffic` is the load that it would make with everything on.
fn Server.load(self, traffic: Int) -> Int {
  work = fixed_cost + @levels().map((name, level) => @real_costs[name][level]).sum()
  traffic * work / (fixed_cost + @real_costs.values().sum(costs => costs[0]))
}

fn Server.check_in(edit self, traffic: Int) {
  @now = @now + 15s
  load_percent = @load(traffic)
  reading = Reading { load_percent, response_ms: 100, requests_per_minute: traffic * 10 }
  before = @levels()
  _ = @dimmer.check_in(@catalog, Policy {}, edit @costs, Report {
    reading,
    running: none,
    at: @now,
  })

  expect keeps_rules(@catalog, @dimmer.plan.mode_names(@catalog))

  after = @levels()
  restored = after.keys().filter(name => after[name] < before[name])
  expect restored.size <= if load_percent > 85 { 0 } else { 1 }
  if load_percent <= 85 { expect after.all((name, level) => level <= before[name]) }

  if load_percent > 85 {
    @overloaded_check_ins += 1
    if @last_restoration.take() is some((name, _, earlier)) {
      expect after == earlier
      wait = @reversals.get(name).map(it => min(it.1 * 2, 1h)) else 5m
      @reversals[name] = (@now, wait)
    }
  } else if @last_restoration is some((name, at, _)) and @now - at >= 2m {
    @reversals.swap_remove(name)
    @last_restoration = none
  }

  if restored.first() is some(name) {
    expect @last_restoration is none
    if @reversals.get(name) is some((at, wait)) { expect @now - at >= wait }
    @last_restoration = (copy name, @now, before)
  }
}

fn Server.serve(edit self, traffic: Int, length: Duration) {
  for _ in 0..length.seconds() / 15 { @check_in(traffic) }
}

// The maintainer has it backward: search is what's dear, and photos cost little.
fn blog_server() -> Server {
  Server {
    catalog: blog(),
    real_costs: Map.of_pairs([
      ("database", [10, 0]),
      ("recipes", [10, 0]),
      ("photos", [4, 2, 0]),
      ("search", [50, 0]),
      ("comments", [4, 0]),
      ("ratings", [2, 0]),
    ]),
  }
}

test "a spike is relieved in spite of bad guesses, and a later one costs only what's dear" {
  var server = blog_server()
  for _ in 0..4 {
    server.serve(140, 5m)
    expect server.load(140) <= 85
    server.serve(40, 30m)
    expect server.dimmer.plan.dimmed.is_empty()
  }

  server.overloaded_check_ins = 0
  server.serve(140, 20m)
  expect server.overloaded_check_ins == 1
  expect server.dimmer.plan.dimmed.keys() == ["search"]
}

test "through a day-long spike, trials overload the server for under one check-in in a hundred" {
  var server = blog_server()
  server.serve(140, 24h)
  expect not server.reversals.is_empty() and server.overloaded_check_ins * 100 < 24 * 240
}

test "on any site and traffic, the rules hold, relief comes, and everything returns" (seed: u32) {
  set_time_limit(120s)
  var rng = random.new(seed)
  site = random_catalog(edit rng, 1 + rng.below(5))
  var real_costs = Map<Text, List<Int>>()
  for name, feature in site.features {
    costs = List.filled_by(feature.modes.size + 1, _ => rng.below(30))
    real_costs[name] = costs.sorted().reversed() + [0]
  }

  var server = Server { catalog: site, real_costs }
  for _ in 0..6 { server.serve(20 + rng.below(200), 15s * (1 + rng.below(40))) }

  // If it's still overloaded after this, then no safe plan has a lower load.
  traffic = 100 + rng.below(200)
  for _ in 0..40 {
    if server.load(traffic) > 85 { server.check_in(traffic) }
  }

  if server.load(traffic) > 85 {
    modes = server.dimmer.plan.mode_names(site)
    for name, level in server.levels() {
      var less = copy modes
      less[name] = "off"
      expect level >= site.features[name].modes.size
      expect modes[name] == "off" or not keeps_rules(site, less)
    }
  }

  server.serve(30, 100m)
  expect server.dimmer.plan.dimmed.is_empty()
}
