import random
import ./catalog { Ranking }
import ./samples { blog, feature, keeps_rules, plan_of, random_catalog }

expect must_stay_on(blog()) == Set.of(["recipes", "database"])

test "a feature goes off with what it needs" {
  expect plan_of([("comments", :off)]).made_safe(blog())
    == plan_of([("comments", :off), ("ratings", :off)])
}

test "a feature that's newly essential comes back in its cheapest mode, with all that it needs" {
  var stricter = blog()
  stricter.rank(Ranking { order: [], essential: ["photos", "ratings"] })
  plan = plan_of([("photos", :off), ("ratings", :off), ("comments", :off), ("search", :off)])
  expect plan.made_safe(stricter) == plan_of([("photos", :cheaper("small")), ("search", :off)])
}

test "a removed feature is forgotten, and a removed mode gives way to the cheapest that's left" {
  plan = plan_of([("video", :off), ("photos", :cheaper("tiny")), ("search", :cheaper("cached"))])
  expect plan.made_safe(blog()) == plan_of([("photos", :cheaper("small"))])
}

test "dimming keeps what was already dimmer" {
  plan = plan_of([("photos", :off)])
  wanted = plan_of([("photos", :cheaper("small")), ("search", :off), ("recipes", :off)])
  expect plan.dimmed_to(blog(), wanted) == plan_of([("photos", :off), ("search", :off)])
}

test "any plan can be made safe, and then stays as it is" (seed: u32) {
  var rng = random.new(seed), plan = Plan {}
  features = random_catalog(edit rng, rng.below(9))
  for name, it in features.features { plan.set(name, mode_at(it, rng.below(it.modes.size + 2))) }

  safe = plan.made_safe(features)
  expect keeps_rules(features, safe.mode_names(features))
  expect safe.made_safe(features) == safe
}
