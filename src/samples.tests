// Catalogs for the tests of the modules that make decisions.
import json
import ./catalog { Catalog, Feature, Ranking }

pub fn feature(text: Str) -> Feature { json.decode<Feature>(text) }

// A food blog. The recipes are essential, and need the database. Ratings need the comments.
pub fn blog() -> Catalog {
  var blog = Catalog.empty()
  blog.put("database", feature(`{"cost_percent":10}`))
  blog.put("recipes", feature(`{"cost_percent":10,"needs":["database"]}`))
  blog.put("photos", feature(photos))
  blog.put("search", feature(`{"cost_percent":20,"needs":["database"]}`))
  blog.put("comments", feature(`{"cost_percent":15}`))
  blog.put("ratings", feature(`{"cost_percent":5,"needs":["comments"]}`))
  blog.rank(Ranking {
    order: ["recipes", "database", "photos", "search", "ratings", "comments"],
    essential: ["recipes"],
  })

  blog
}

pub const photos =
  `{"cost_percent":30,"modes":[{"name":"small","cost_percent":10,"worth_percent":80}]}`
