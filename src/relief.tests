import random
import ./catalog { CheaperMode, Ranking }
import ./plan { Mode }
import ./samples { blog, keeps_rules, plan_of, random_catalog }

fn for_blog(goal: Int, current: Plan = Plan {}) -> Plan {
  propose(blog(), Costs {}, current, :load, goal)
}

test "a cheaper mode is preferred to losing a feature" {
  expect for_blog(2000) == plan_of([("photos", :cheaper("small"))])
}

test "the comments count as taking the ratings with them" {
  current = plan_of([("photos", :off)])
  expect for_blog(500, current) == plan_of([("photos", :off), ("ratings", :off)])
  expect for_blog(3000, current).dimmed.keys().sorted()
    == ["comments", "photos", "ratings", "search"]
}

test "if nothing is enough, everything goes but the recipes and their database" {
  expect for_blog(9000)
    == plan_of([("photos", :off), ("search", :off), ("ratings", :off), ("comments", :off)])
  expect propose(Catalog.empty(), Costs {}, Plan {}, :load, 9000) == Plan {}
}

test "the relief needed is in proportion to the excess, but slowness is treated in parts" {
  reading = Reading { load_percent: 154, response_ms: 9000 }
  expect needed(Policy {}, reading, :load, 6000) == 3000
  expect needed(Policy {}, reading, :response, 6000) == 2000
}

// ## A slow model, which calls nothing of the search's

// What one mode of a feature saves and loses, going by the maintainer's guesses.
fn plain_effects(catalog: Catalog, name: Str) -> List<(Mode, Int, Int)> {
  feature = catalog.features[name]
  weight = catalog.features.size - (catalog.ranking.order.find(name) else panic("it's ranked"))
  var effects: List<(Mode, Int, Int)> = [(:full, 0, 0)]
  for mode in feature.modes {
    saving = 100 * (feature.cost_percent - mode.cost_percent)
    effects.push((:cheaper(mode.name), saving, weight * (100 - mode.worth_percent)))
  }

  last_cost = feature.modes.last()?.cost_percent else feature.cost_percent
  effects.push(
    (:off, 100 * feature.cost_percent + if last_cost == 0 { 1 } else { 0 }, weight * 100)
  )
  effects
}

fn saving_and_loss(catalog: Catalog, plan: Plan) -> (Int, Int) {
  chosen = catalog.features.keys().flat_map(name => {
    plain_effects(catalog, name).filter(it => it.0 == plan.mode(name))
  })

  (chosen.sum(it => it.1), chosen.sum(it => it.2))
}

// Every safe plan that restores nothing.
fn all_plans(catalog: Catalog, current: Plan) -> List<Plan> {
  var plans: List<Plan> = [Plan {}]
  for name, _ in catalog.features {
    modes = plain_effects(catalog, name).map(it => copy it.0)
    from = modes.find(current.mode(name)) else panic("it's one of them")
    plans = plans.flat_map(plan => modes[from..].map(mode => {
      var next = copy plan
      next.set(name, mode)
      next
    }))
  }

  plans.filter(plan => keeps_rules(catalog, plan.mode_names(catalog)))
}

test "on a small site, no plan gives the relief for less" (seed: u32) {
  var rng = random.new(seed)
  site = random_catalog(edit rng, 1 + rng.below(6))
  current = if rng.below(2) == 0 {
    Plan {}
  } else {
    rng.choice(all_plans(site, Plan {})) else Plan {}
  }

  goal = 1 + rng.below(5000)
  total = saving_and_loss(site, current).0 + goal

  plans = all_plans(site, current)
  proposed = propose(site, Costs {}, current, :load, goal)
  expect plans.has(proposed)

  (saving, loss) = saving_and_loss(site, proposed)
  outcomes = plans.map(plan => saving_and_loss(site, plan))
  expect saving >= total or outcomes.all(it => it.0 <= saving)
  expect outcomes.all(it => it.0 < total or it.1 >= loss)
}

// The least loss for each saving in whole percent, where no feature needs another.
fn least_losses(catalog: Catalog, most: Size) -> List<Int> {
  var least = List.filled_by(most + 1, saving => if saving == 0 { 0 } else { 1 << 40 })
  for name, _ in catalog.features {
    effects = plain_effects(catalog, name)
    least = List.filled_by(most + 1, saving => {
      effects.map(it => it.2 + least[max(saving - it.1 / 100, 0)]).min() else panic("there's full")
    })
  }

  least
}

test "on a large site, the loss is within a tenth of the least" {
  var rng = random.new(each(0..10)), site = Catalog.empty()
  names = List.filled_by(each(20, 40, 100), i => "f{i}")
  for name in names {
    cost_percent = 1 + rng.below(200 / names.size)
    low = CheaperMode {
      name: "low",
      cost_percent: rng.below(cost_percent),
      worth_percent: rng.below(100),
    }

    site.put(name, Feature { cost_percent, modes: if rng.below(2) == 0 { [low] } else { [] } })
  }

  site.rank(Ranking { order: names, essential: [] })
  least = least_losses(site, 60)
  for percent in [5, 20, 40, 60] {
    (saving, loss) = saving_and_loss(site, propose(site, Costs {}, Plan {}, :load, percent * 100))
    expect saving >= percent * 100 and loss * 10 <= least[percent] * 11
  }
}

// ## Large sites whose features need each other

// The least loss that gives each saving, in whole percent up to `most_saved`.
type Losses = List<Int>

const most_saved = 60
const impossible = 1 << 40

fn only(saving: Int, loss: Int) -> Losses {
  List.filled_by(most_saved + 1, percent => if percent * 100 <= saving { loss } else { impossible })
}

fn either(a: Losses, b: Losses) -> Losses { List.filled_by(a.size, at => min(a[at], b[at])) }

fn both(a: Losses, b: Losses) -> Losses {
  var least = List.filled(a.size, impossible)
  for i in 0..a.size {
    for j in 0..a.size - i { least[i + j] = min(least[i + j], a[i] + b[j]) }
  }

  least
}

// The first of these features, and those that are tied to it by needs in either direction.
fn first_group(catalog: Catalog, names: [Text]) -> Set<Text> {
  var group = Set.of(names[..1]), size = 0
  while size < group.size {
    size = group.size
    for name in names {
      for need in catalog.features[name].needs {
        if names.has(need) and (group.has(need) or group.has(name)) { group.extend([name, need]) }
      }
    }
  }

  group
}

// Solves the problem exactly for these features, which each come after their needs. The first is
// either on, or off with all that need it. That's quick as long as the rest fall into groups.
fn exact_losses(catalog: Catalog, names: [Text]) -> Losses {
  first = names.first() else return only(0, 0)
  group = first_group(catalog, names)
  if group.size < names.size {
    return both(
      exact_losses(catalog, names.filter(name => group.has(name))),
      exact_losses(catalog, names.filter(name => not group.has(name))),
    )
  }

  var on = only(0, 0)
  for (mode, saving, loss) in plain_effects(catalog, first) {
    if mode is not :off { on = either(on, only(saving, loss)) }
  }

  on = both(on, exact_losses(catalog, names[1..]))

  var gone = Set.of(names[..1])
  for name in names {
    if catalog.features[name].needs.any(need => gone.has(need)) { gone.add(name) }
  }

  if catalog.ranking.essential.any(name => gone.has(name)) { return on }
  effects = gone.keys().map(name => plain_effects(catalog, name).last() else panic("there's off"))
  off = only(effects.sum(it => it.1), effects.sum(it => it.2))
  either(on, both(off, exact_losses(catalog, names.filter(name => not gone.has(name)))))
}

test "the exact solution agrees with trying every plan" (seed: u32) {
  var rng = random.new(seed)
  site = random_catalog(edit rng, 1 + rng.below(5))
  outcomes = all_plans(site, Plan {}).map(plan => saving_and_loss(site, plan))
  for percent, least in exact_losses(site, site.features.keys()) {
    enough = outcomes.filter(it => it.0 >= percent * 100)
    expect least == (enough.map(it => it.1).min() else impossible)
  }
}

type Shape = forest | chains | hubs | clusters | shared_core | helpers

// The positions of the earlier features that the one at `at` needs.
fn Shape.needs(self, edit rng: random.Rng, at: Size) -> List<Int> {
  if at == 0 { return [] }
  match self {
    :forest => if rng.below(4) == 0 { [] } else { [rng.below(at)] }
    :chains => if rng.below(6) == 0 { [] } else { [at - 1] }
    :hubs => if at < 8 { [] } else { [rng.below(8)] }
    :clusters => List.filled_by(at % 6, i => at - 1 - i).filter(_ => rng.below(2) == 0)
    :helpers => if at % 5 == 4 { List.filled_by(4, i => at - 1 - i) } else { [] }
    :shared_core => if at < 4 {
      []
    } else {
      List.filled_by(4, i => i).filter(_ => rng.below(3) == 0)
    }
  }
}

// The costs add up to about the whole. Half of the rankings put what others need last, as a blogger
// would who only ranks what her visitors see.
fn large_site(edit rng: random.Rng, shape: Shape, size: Int) -> Catalog {
  var site = Catalog.empty(), names = List.filled_by(size, i => "f{i}")
  for at, name in names {
    cost_percent = 1 + rng.below(200 / size)
    low = CheaperMode {
      name: "low",
      cost_percent: rng.below(cost_percent),
      worth_percent: rng.below(100),
    }

    modes: List<CheaperMode> = if rng.below(2) == 0 { [low] } else { [] }
    needs = shape.needs(edit rng, at).map(need => copy names[need])
    site.put(name, Feature { cost_percent, modes, needs })
  }

  rng.shuffle(edit names)
  if rng.below(2) == 0 {
    needed = site.features.values().flat_map(feature => copy feature.needs)
    names.sort_by(name => needed.has(name))
  }

  site.rank(Ranking { order: names, essential: copy names[..rng.below(3)] })
  site
}

// The search has a limit, so a few choices are further out: of 15,000 like these, 12 lost over a
// tenth more than the least, and the worst 23% more.
test "where features need each other, the loss is within a quarter of the least, and 1% on average" {
  set_time_limit(120s)
  (shape, size) = (each(Shape.all), each(20, 40, 100))
  var total = 0, least_total = 0
  for seed in 0..10 {
    var rng = random.new(seed)
    site = large_site(edit rng, shape, size)
    least = exact_losses(site, site.features.keys())
    for percent in [2, 5, 10, 20, 30, 40, 60] {
      if least[percent] == impossible { continue }
      proposed = propose(site, Costs {}, Plan {}, :load, percent * 100)
      (saving, loss) = saving_and_loss(site, proposed)
      expect keeps_rules(site, proposed.mode_names(site)) and saving >= percent * 100
      expect loss * 4 <= least[percent] * 5
      total += loss
      least_total += least[percent]
    }
  }

  expect least_total > 0 and total * 100 <= least_total * 101
}

test "a valued feature goes if that frees many dear ones that only it needs" {
  var site = Catalog.empty()
  (helpers, others) = (List.filled_by(8, i => "index{i}"), List.filled_by(20, i => "widget{i}"))
  for name in helpers { site.put(name, Feature { cost_percent: 5 }) }
  site.put("search", Feature { cost_percent: 1, needs: helpers })
  for name in others { site.put(name, Feature { cost_percent: 3 }) }
  site.rank(Ranking { order: ["search"] + others + helpers, essential: [] })

  expect propose(site, Costs {}, Plan {}, :load, 4000).dimmed.keys().sorted()
    == helpers + ["search"]
}
