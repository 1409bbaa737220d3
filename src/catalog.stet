// What people have recorded about one site's features: the maintainer's modes and dependencies, and
// the blogger's ranking.
import error
import json { Json }
import server/store

pub const max_features = 100
pub const max_cheaper_modes = 8

const name_bytes = ascii_set_where(c => c is 'a'..='z' | 'A'..='Z' | '0'..='9' | '-' | '_' | '.')

// The name of a feature, a mode or a server. It can go in a path as it is.
pub type Name = Text
  where 1 <= it.size <= 100 and it.bytes.all(c => name_bytes.has(c)) and not it.starts_with("."),
    "must be 1 to 100 letters, digits, dashes, underscores or dots, and not begin with a dot"

pub type ModeName = Name where it != "full" and it != "off", "can't be full or off"

pub type Percent = Int where 0 <= it <= 100

// A cost is the maintainer's guess at a share of the work that a server does with everything on. A
// mode's worth is how much of its feature's value is left.
pub data CheaperMode is Json { name: ModeName, cost_percent: Percent, worth_percent: Percent }

pub type CheaperModes = List<CheaperMode>
  where it.size <= max_cheaper_modes and every i in 0..it.size {
    every j in 0..i { it[i].name != it[j].name }
  }, "must be at most 8 modes, each with its own name"

pub type Names = List<Text> where it.size <= max_features

// `modes` goes from the best to the cheapest, and leaves out "full" and "off".
pub data Feature is Json { cost_percent: Percent, modes: CheaperModes = [], needs: Names = [] }

// `order` begins with the most valued. `essential` has no default, so that leaving it out of a
// request can't take a mark away.
pub data Ranking is Json { order: Names, essential: Names }

pub type Catalog {
  pub readonly features: Map<Text, Feature> = Map(),
  pub readonly ranking: Ranking = Ranking { order: [], essential: [] },
}

pub Catalog is store.Row

pub fn Catalog.empty() -> Catalog { Catalog {} }

// Adds a feature, or replaces the one that has this name.
pub fn Catalog.put(edit self, name: Name, take feature: Feature) {
  claim @ranking == old @ranking
  claim if succeeds { @features.get(name) == old feature } else { identical(self, old self) }
  claim every other: Text {
    other == name or @features.get(other) == (old @features).get(other)
  }

  feature.check_modes()
  if feature.needs.has(name) or @dependents_of(name).any(other => feature.needs.has(other)) {
    // Features that need each other could never come back one at a time.
    fail error.conflict("A feature can't need itself, even through others.", code: "circular_need")
  }

  @check_known(feature.needs)
  if not @features.has(name) and @features.size >= max_features {
    fail error.conflict("A site has at most {max_features} features.", code: "too_many_features")
  }

  @features[name] = feature
}

// Whether the two have the same modes and guesses, so that a measurement of one holds for the
// other.
pub fn Feature.costs_the_same(self, other: Feature) -> Bool {
  @cost_percent == other.cost_percent
    and @modes.map(it => (copy it.name, it.cost_percent))
      == other.modes.map(it => (copy it.name, it.cost_percent))
}

fn Feature.check_modes(self) {
  var cost = @cost_percent, worth = 100
  for mode in @modes {
    if mode.cost_percent >= cost or mode.worth_percent > worth {
      fail error.bad_request(
        "Each mode has to cost less than the one before it, and be worth no more.",
        code: "bad_modes",
      )
    }

    cost = mode.cost_percent
    worth = mode.worth_percent
  }
}

fn Catalog.check_known(self, names: [Text]) {
  if not names.all(name => @features.has(name)) {
    fail error.conflict("That names a feature which hasn't been recorded.", code: "unknown_feature")
  }
}

// The feature keeps its place in the ranking, in case it's recorded again.
pub fn Catalog.remove(edit self, name: Str) {
  claim @ranking == old @ranking
  claim if @ranking.essential.has(name) { fails }
  claim if succeeds { not @features.has(name) } else { identical(self, old self) }
  claim every other: Text {
    other == name or @features.get(other) == (old @features).get(other)
  }

  if not @features.has(name) { fail error.not_found() }
  if @is_essential(name) {
    fail error.conflict("That feature is essential.", code: "essential")
  }

  if not @dependents_of(name).is_empty() {
    fail error.conflict("Another feature needs that one.", code: "needed")
  }

  @features.swap_remove(name)
}

pub fn Catalog.rank(edit self, take ranking: Ranking) {
  claim identical(@features, old @features)
  claim @ranking == if succeeds { old ranking } else { old @ranking }

  if Set.of(ranking.order).size < ranking.order.size {
    fail error.bad_request("A feature is ranked twice.", code: "ranked_twice")
  }

  @check_known(ranking.order)
  @check_known(ranking.essential)
  @ranking = ranking
}

pub fn Catalog.is_essential(self, name: Str) -> Bool { @ranking.essential.has(name) }

// Every feature's name, most valued first. Those that haven't been ranked come last.
pub fn Catalog.by_rank(self) -> List<Text> {
  claim every name: Text { result.has(name) == @features.has(name) }

  @features.keys().sorted_by(name => { (@ranking.order.find(name) else max_features, name[..]) })
}

// What each feature is worth: 1 for the last in the ranking, 2 for the one above it, and so on.
pub fn Catalog.weights(self) -> Map<Text, Int> {
  var weights = Map<Text, Int>()
  for at, name in @by_rank() { weights[name] = @features.size - at }

  weights
}

// For each feature, those that need it, directly or through others. All are given by their
// positions in `features`, since comparing names made this the slowest part of a check-in.
pub fn Catalog.dependents(self) -> List<List<Size>> {
  var direct = List.filled(@features.size, List<Size>())
  for at in 0..@features.size {
    for need in @features.value_at(at).needs {
      direct[@features.position(need) else panic("a need is a feature")].push(at)
    }
  }

  List.filled_by(direct.size, at => reachable(direct, at))
}

fn reachable(edges: [List<Size>], start: Size) -> List<Size> {
  var found = List<Size>(), pending: List<Size> = [start], is_found = List.filled(edges.size, false)
  while pending.pop() is some(at) {
    for next in edges[at] {
      if is_found[next] { continue }
      is_found[next] = true
      found.push(next)
      pending.push(next)
    }
  }

  found
}

fn Catalog.dependents_of(self, name: Str) -> List<Text> {
  at = @features.position(name) else return []
  @dependents()[at].map(other => copy @features.key_at(other))
}
