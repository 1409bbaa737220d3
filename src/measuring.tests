// If the guesses are right and the readings are exact, then a true measurement changes nothing. So
// any drift shows that a reading was credited to modes that it wasn't taken under.
import random
import ./bench { Bench }
import ./catalog { Catalog, Feature, Ranking }
import ./costs { Costs }
import ./dimmer { Dimmer, Report }
import ./policy { Policy, Reading }
import ./samples { blog, feature, new_server }

// The blog, where search has two cheaper modes. These guesses are what its features really cost.
fn real_site() -> Catalog {
  var site = blog()
  site.put("search", feature(search))
  site
}

const search = """
  \{"cost_percent":20,"modes":[
    \{"name":"cached","cost_percent":12,"worth_percent":90},
    \{"name":"titles","cost_percent":3,"worth_percent":50}]}
  """

fn percent_saved(real: Feature, mode: Str) -> Int {
  if mode == "full" { return 0 }
  real.cost_percent - (real.modes.first_where(it => it.name == mode)?.cost_percent else 0)
}

// Loads are a hundred times the usual, so that rounding them loses nothing.
const limits = Policy { max_load_percent: 8500 }

// A removed feature is left as it was, and the guesses are then shares of the work that remains. So
// a server that had it dimmed is in effect a larger one. If it's recorded again later, it's as a
// new feature that's already running.
fn leave_removed(site: Catalog, edit modes: Map<Text, Text>, edit size: Int) {
  size += modes.count((name, mode) => mode != "full" and not site.features.has(name))
  modes.retain((name, _) => site.features.has(name))
}

// A larger server takes more requests to reach the same load.
fn reading_under(real: Catalog, modes: Map<Text, Text>, size: Int, traffic: Int) -> Reading {
  saved = modes.map((name, mode) => percent_saved(real.features[name], mode)).sum()
  Reading {
    load_percent: traffic * (100 - saved),
    response_ms: 100,
    requests_per_minute: traffic * size,
  }
}

// Marks a feature essential, removes it, or records it with just some of its modes.
fn make_edit(edit rng: random.Rng, real: Catalog, edit site: Catalog, edit costs: Costs) {
  name = ["photos", "search", "ratings"][rng.below(3)]
  if rng.below(2) == 0 {
    essential = site.features.keys().filter(it => it == "recipes" or it == name)
    return site.rank(Ranking { order: [], essential })
  }

  costs.forget(name)
  if site.features.has(name) and not site.is_essential(name) and rng.below(2) == 0 {
    return site.remove(name)
  }

  modes = real.features[name].modes.filter(_ => rng.below(3) > 0)
  site.put(name, Feature { ..real.features[name], modes })
}

fn expect_no_drift(site: Catalog, costs: Costs) {
  for name, recorded in site.features {
    for above, mode in recorded.modes.map(it => Text(it.name)) + ["off"] {
      error = costs.saving(name, recorded, above + 1, :load) - 100 * percent_saved(recorded, mode)
      expect error.abs() <= 10  // a thousandth of the whole, for rounding
    }
  }
}

const pauses = [10s, 30s, 30s, 2m]

test "right guesses stay right, through lost replies, restarts and edits" (seed: u32) {
  real = real_site()
  var rng = random.new(seed), site = copy real, costs = Costs {}, dimmer = Dimmer.new()
  var modes = Map<Text, Text>(), running: Size = 0, now = Moment.from_seconds(1_800_000_000)
  var member = new_server(), size = 1, has_learned = false
  for _ in 0..150 {
    if rng.below(8) == 0 { make_edit(edit rng, real, edit site, edit costs) }
    leave_removed(site, edit modes, edit size)
    if rng.below(30) == 0 {
      modes.clear()
      running = 0
    }

    now = now + pauses[rng.below(pauses.size)]
    traffic = if rng.below(5) == 0 { 90 + rng.below(200) } else { 10 + rng.below(40) }
    report = Report { reading: reading_under(real, modes, size, traffic), running, at: now }
    _ = dimmer.check_in(site, limits, edit costs, edit member, report)
    has_learned = has_learned or not costs.learned.is_empty()
    if rng.below(5) > 0 {
      modes = dimmer.plan.mode_names(site)
      running = dimmer.revision
    }

    expect_no_drift(site, costs)
  }

  expect has_learned
}

// What one member of a pool is running.
data Running { modes: Map<Text, Text> = Map(), revision: Size = 0 }

test "right guesses stay right in a pool whose members differ in size" (seed: u32) {
  real = real_site()
  var rng = random.new(seed), pool = Bench { catalog: real_site(), policy: limits }
  var members = List.filled(3, Running {}), now = Moment.from_seconds(1_800_000_000)
  var sizes = [1, 2, 3], has_learned = false
  for _ in 0..300 {
    if rng.below(30) == 0 {
      make_edit(edit rng, real, edit pool.catalog, edit pool.costs)
    }

    for i in 0..3 {
      leave_removed(pool.catalog, edit members[i].modes, edit sizes[i])
    }

    at = rng.below(3)
    if rng.below(30) == 0 {
      members[at] = Running {}
      if rng.below(2) == 0 { pool.members.swap_remove("{at}") }
    }

    now = now + pauses[rng.below(pauses.size)] / 3
    traffic = if rng.below(15) == 0 { 90 + rng.below(200) } else { 10 + rng.below(40) }
    reading = reading_under(real, members[at].modes, sizes[at], traffic)
    pool.check_in("{at}", Report { reading, running: members[at].revision, at: now })
    has_learned = has_learned or not pool.costs.learned.is_empty()
    if rng.below(5) > 0 {
      members[at] = Running {
        modes: pool.dimmer.plan.mode_names(pool.catalog),
        revision: pool.dimmer.revision,
      }
    }

    expect_no_drift(pool.catalog, pool.costs)
  }

  expect has_learned
}
