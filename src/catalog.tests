import ./samples { blog, feature }

// Returns the code that the edit is refused with, having checked that a refusal changes nothing.
fn refusal(make_edit: fn(edit Catalog) fails error.Error) -> Text? {
  var edited = blog()
  make_edit(edit edited) catch e {
    expect edited == blog()
    return e.client_code()
  }

  none
}

fn needing(name: Name) -> Feature { Feature { cost_percent: 1, needs: [name] } }

fn with_modes(modes: [(ModeName, Percent, Percent)]) -> Feature {
  Feature {
    cost_percent: 20,
    modes: modes.map(((name, cost_percent, worth_percent)) => {
      CheaperMode { name, cost_percent, worth_percent }
    }),
  }
}

test "a feature can only need others that exist, and never in a circle" {
  expect refusal(it => it.put("print", needing("recipes"))) is none
  expect refusal(it => it.put("print", needing("printer"))) == "unknown_feature"
  expect refusal(it => it.put("print", needing("print"))) == "circular_need"
  expect refusal(it => it.put("comments", needing("ratings"))) == "circular_need"

  var longer = blog()
  longer.put("stars", needing("ratings"))
  expect longer.dependents_of("comments").sorted() == ["ratings", "stars"]
  expect longer.put("comments", needing("stars")) fails _
}

test "modes get cheaper and no better" {
  expect refusal(it => it.put("video", with_modes([("low", 19, 100), ("still", 0, 100)]))) is none
  modes: List<(ModeName, Percent, Percent)> = each(
    [("low", 20, 50)],
    [("low", 10, 50), ("still", 10, 40)],
    [("low", 10, 50), ("still", 5, 51)],
  )
  expect refusal(it => it.put("video", with_modes(modes))) == "bad_modes"
}

test "a feature that's essential or needed can't be removed" {
  expect refusal(it => it.remove("search")) is none
  expect refusal(it => it.remove("recipes")) == "essential"
  expect refusal(it => it.remove("comments")) == "needed"
  expect refusal(it => it.remove("video")) is not none
}

test "a ranking names each known feature at most once" {
  expect refusal(it => it.rank(Ranking { order: ["search", "search"], essential: [] }))
    == "ranked_twice"
  expect refusal(it => it.rank(Ranking { order: ["video"], essential: [] })) == "unknown_feature"
  expect refusal(it => it.rank(Ranking { order: [], essential: ["video"] })) == "unknown_feature"
}

test "unranked features come last, and one that's recorded again gets its rank back" {
  var ranked = blog()
  ranked.rank(Ranking { order: ["search", "photos"], essential: [] })
  ranked.remove("search")
  expect ranked.by_rank() == ["photos", "comments", "database", "ratings", "recipes"]
  ranked.put("search", Feature { cost_percent: 5 })
  expect ranked.by_rank()[0] == "search"
}

test "a full catalog takes no new feature, but its own can still be replaced" {
  var full = Catalog.empty()
  for i in 0..100 { full.put("f{i}", Feature { cost_percent: 1 }) }
  expect full.put("more", Feature { cost_percent: 1 }) fails _
  full.put("f0", Feature { cost_percent: 2 })
  expect full.features["f0"].cost_percent == 2
}

expect Name.of("web-1.example_A") is not none
expect Name.of(each("", "..", "a b", "a/b", "é", "a".repeat(101))) is none
expect ModeName.of(each("full", "off")) is none

test "two modes can't share a name" {
  low = CheaperMode { name: "low", cost_percent: 10, worth_percent: 50 }
  expect CheaperModes.of([low, CheaperMode { ..low, cost_percent: 5 }]) is none
}
