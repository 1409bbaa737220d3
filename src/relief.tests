import random
import ./catalog { CheaperMode, Ranking }
import ./plan { Mode }
import ./samples { blog, keeps_rules, plan_of, random_catalog }

fn for_blog(goal: Int, current: Plan = Plan {}) -> Plan {
  propose(blog(), Costs {}, current, :load, goal)
}

test "a cheaper mode is preferred to losing a feature" {
  expect for_blog(2000) == plan_of([("photos", :cheaper("small"))])
}

test "the comments count as taking the ratings with them" {
  current = plan_of([("photos", :off)])
  expect for_blog(500, current) == plan_of([("photos", :off), ("ratings", :off)])
  expect for_blog(3000, current).dimmed.keys().sorted()
    == ["comments", "photos", "ratings", "search"]
}

test "if nothing is enough, everything goes but the recipes and their database" {
  expect for_blog(9000)
    == plan_of([("photos", :off), ("search", :off), ("ratings", :off), ("comments", :off)])
  expect propose(Catalog.empty(), Costs {}, Plan {}, :load, 9000) == Plan {}
}

test "the relief needed is in proportion to the excess, but slowness is treated in parts" {
  reading = Reading { load_percent: 154, response_ms: 9000 }
  expect needed(Policy {}, reading, :load, 6000) == 3000
  expect needed(Policy {}, reading, :response, 6000) == 2000
}

// ## A slow model, which calls nothing of the search's

// What one mode of a feature saves and loses, going by the maintainer's guesses.
fn plain_effects(catalog: Catalog, name: Str) -> List<(Mode, Int, Int)> {
  feature = catalog.features[name]
  weight = catalog.features.size - (catalog.ranking.order.find(name) else panic("it's ranked"))
  var effects: List<(Mode, Int, Int)> = [(:full, 0, 0)]
  for mode in feature.modes {
    saving = 100 * (feature.cost_percent - mode.cost_percent)
    effects.push((:cheaper(mode.name), saving, weight * (100 - mode.worth_percent)))
  }

  last_cost = feature.modes.last()?.cost_percent else feature.cost_percent
  effects.push(
    (:off, 100 * feature.cost_percent + if last_cost == 0 { 1 } else { 0 }, weight * 100)
  )
  effects
}

fn saving_and_loss(catalog: Catalog, plan: Plan) -> (Int, Int) {
  chosen = catalog.features.keys().flat_map(name => {
    plain_effects(catalog, name).filter(it => it.0 == plan.mode(name))
  })

  (chosen.sum(it => it.1), chosen.sum(it => it.2))
}

// Every safe plan that restores nothing.
fn all_plans(catalog: Catalog, current: Plan) -> List<Plan> {
  var plans: List<Plan> = [Plan {}]
  for name, _ in catalog.features {
    modes = plain_effects(catalog, name).map(it => copy it.0)
    from = modes.find(current.mode(name)) else panic("it's one of them")
    plans = plans.flat_map(plan => modes[from..].map(mode => {
      var next = copy plan
      next.set(name, mode)
      next
    }))
  }

  plans.filter(plan => keeps_rules(catalog, plan.mode_names(catalog)))
}

test "on a small site, no plan gives the relief for less" (seed: u32) {
  var rng = random.new(seed)
  site = random_catalog(edit rng, 1 + rng.below(6))
  current = if rng.below(2) == 0 {
    Plan {}
  } else {
    rng.choice(all_plans(site, Plan {})) else Plan {}
  }

  goal = 1 + rng.below(5000)
  total = saving_and_loss(site, current).0 + goal

  plans = all_plans(site, current)
  proposed = propose(site, Costs {}, current, :load, goal)
  expect plans.has(proposed)

  (saving, loss) = saving_and_loss(site, proposed)
  outcomes = plans.map(plan => saving_and_loss(site, plan))
  expect saving >= total or outcomes.all(it => it.0 <= saving)
  expect outcomes.all(it => it.0 < total or it.1 >= loss)
}

// The least loss for each saving in whole percent, where no feature needs another.
fn least_losses(catalog: Catalog, most: Size) -> List<Int> {
  var least = List.filled_by(most + 1, saving => if saving == 0 { 0 } else { 1 << 40 })
  for name, _ in catalog.features {
    effects = plain_effects(catalog, name)
    least = List.filled_by(most + 1, saving => {
      effects.map(it => it.2 + least[max(saving - it.1 / 100, 0)]).min() else panic("there's full")
    })
  }

  least
}

test "on a large site, the loss is within a tenth of the least" {
  var rng = random.new(each(0..10)), site = Catalog.empty()
  names = List.filled_by(each(20, 40, 100), i => "f{i}")
  for name in names {
    cost_percent = 1 + rng.below(200 / names.size)
    low = CheaperMode {
      name: "low",
      cost_percent: rng.below(cost_percent),
      worth_percent: rng.below(100),
    }

    site.put(name, Feature { cost_percent, modes: if rng.below(2) == 0 { [low] } else { [] } })
  }

  site.rank(Ranking { order: names, essential: [] })
  least = least_losses(site, 60)
  for percent in [5, 20, 40, 60] {
    (saving, loss) = saving_and_loss(site, propose(site, Costs {}, Plan {}, :load, percent * 100))
    expect saving >= percent * 100 and loss * 10 <= least[percent] * 11
  }
}
