// Catalogs and servers for the tests of the modules that make decisions.
import json
import random
import ./catalog { Catalog, CheaperMode, Feature, Ranking }
import ./dimmer { Dimmer, Member }
import ./plan { Mode, Plan }

pub fn feature(text: Str) -> Feature { json.decode<Feature>(text) }

// A food blog. The recipes are essential, and need the database. Ratings need the comments.
pub fn blog() -> Catalog {
  var blog = Catalog.empty()
  blog.put("database", feature(`{"cost_percent":10}`))
  blog.put("recipes", feature(`{"cost_percent":10,"needs":["database"]}`))
  blog.put("photos", feature(photos))
  blog.put("search", feature(`{"cost_percent":20,"needs":["database"]}`))
  blog.put("comments", feature(`{"cost_percent":15}`))
  blog.put("ratings", feature(`{"cost_percent":5,"needs":["comments"]}`))
  blog.rank(Ranking {
    order: ["recipes", "database", "photos", "search", "ratings", "comments"],
    essential: ["recipes"],
  })

  blog
}

pub const photos =
  `{"cost_percent":30,"modes":[{"name":"small","cost_percent":10,"worth_percent":80}]}`

pub fn plan_of(modes: List<(Text, Mode)>) -> Plan { Plan { dimmed: Map.of_pairs(modes) } }

// A server that has yet to check in with a new dimmer.
pub fn new_server() -> Member { Dimmer.new().newcomer(Moment.epoch()) }

// Features named f0, f1 and so on, with random costs, modes, needs, ranks and essential marks.
pub fn random_catalog(edit rng: random.Rng, size: Int) -> Catalog {
  var made = Catalog.empty(), names = List.filled_by(size, i => "f{i}")
  rng.shuffle(edit names)
  for at, name in names {
    cost_percent = 3 + rng.below(25)
    modes = List.filled_by(rng.below(3), i => CheaperMode {
      name: "m{i}",
      cost_percent: cost_percent / (i + 2) - i,
      worth_percent: 90 - 40 * i - rng.below(40),
    })

    needs = names[..at].filter(_ => rng.below(size) == 0)
    made.put(name, Feature { cost_percent, modes, needs })
  }

  rng.shuffle(edit names)
  made.rank(Ranking { order: names, essential: names.filter(_ => rng.below(6) == 0) })
  made
}

// The first two rules in NOTES.md, as a server would check them.
pub fn keeps_rules(catalog: Catalog, modes: Map<Text, Text>) -> Bool {
  catalog.ranking.essential.all(name => modes[name] != "off")
    and catalog.features.all((name, feature) => {
      modes[name] == "off" or feature.needs.all(need => modes[need] != "off")
    })
}
