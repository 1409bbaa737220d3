import ./policy { Amount }
import ./samples { blog, plan_of }

fn sample(plan: Plan, load_percent: Amount, requests_per_minute: Amount? = none) -> Sample {
  Sample { plan, reading: Reading { load_percent, response_ms: 100, requests_per_minute } }
}

fn without(names: [Str]) -> Plan { plan_of(names.map(name => (Text(name), Mode.off))) }

fn Costs.of_feature(self, name: Str, gauge: Gauge = :load) -> Int {
  feature = copy blog().features[name]
  @saving(name, feature, level_of(feature, :off), gauge)
}

fn learned(bright: Sample, dim: Sample) -> Costs {
  var costs = Costs {}
  costs.learn(blog(), bright, dim, :load)
  costs
}

test "costs start as the maintainer's guesses" {
  expect Costs {}.of_feature("photos") == 3000
  plan = plan_of([("photos", :cheaper("small")), ("search", :off)])
  expect Costs {}.whole_less_savings(blog(), plan, :load) == 6000
}

test "relief comes out of all that's still on, even if the guesses add up to too much" {
  var site = Catalog.empty()
  for name in ["a", "b", "c", "d"] { site.put(name, Feature { cost_percent: 40 }) }

  plans = [without([]), without(["a"]), without(["a", "b", "c"]), without(["a", "b", "c", "d"])]
  expect plans.map(plan => Costs {}.running_work(site, plan, :load)) == [10_000, 10_000, 4000, 500]
  expect Costs {}.running_work(blog(), without(["photos"]), :load) == 7000
}

test "a measurement moves an estimate halfway, on its own gauge, until it's forgotten" {
  var costs = learned(sample(Plan {}, 100), sample(without(["search"]), 60))
  expect costs.of_feature("search") == 3000 and costs.of_feature("search", :response) == 2000
  expect costs.of_feature("photos") == 3000
  costs.forget("search")
  expect costs == Costs {}
}

test "a measurement allows for what was already off" {
  // With 70% of the work left, a halving is 35% of the whole.
  costs = learned(sample(without(["photos"]), 100), sample(without(["photos", "search"]), 50))
  expect costs.of_feature("search") == (2000 + 3500) / 2
}

test "features that went off together share the measurement" {
  costs = learned(sample(Plan {}, 100), sample(without(["comments", "ratings"]), 60))
  expect costs.of_feature("comments") == 2250 and costs.of_feature("ratings") == 750
}

test "a count of requests lets the effect show while traffic doubles" {
  costs = learned(sample(Plan {}, 100, 1000), sample(without(["search"]), 120, 2000))
  expect costs.of_feature("search") == 3000
}

test "nothing is learned from a surge, an idle server or no requests" {
  dim = without(["search"])
  expect learned(sample(Plan {}, 100), sample(dim, 111)) == Costs {}
  expect learned(sample(Plan {}, 9), sample(dim, 1)) == Costs {}
  expect learned(sample(Plan {}, 100, 0), sample(dim, 50, 10)) == Costs {}
  expect learned(sample(Plan {}, 100, 10), sample(dim, 50, 0)) == Costs {}
}

test "a feature that makes no difference comes to look nearly free, and can look dear again" {
  var costs = Costs {}
  dim = without(["search"])
  for _ in 0..20 {
    costs.learn(blog(), sample(Plan {}, 100), sample(dim, 102), :load)
  }

  expect costs.of_feature("search") == 1
  costs.learn(blog(), sample(Plan {}, 100), sample(dim, 50), :load)
  expect costs.of_feature("search") == 2501
}

test "no pair of readings breaks the arithmetic" (before: Reading, after: Reading, gauge: Gauge) {
  var costs = Costs {}
  dim = Sample { plan: without(["photos", "search"]), reading: after }
  costs.learn(blog(), Sample { plan: Plan {}, reading: before }, dim, gauge)
  expect costs.whole_less_savings(blog(), dim.plan, gauge) < whole
}
