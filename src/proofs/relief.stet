// What the search keeps true of its dials, and why their savings add up to a plan's.
part of relief

// There's a dial for each feature, with its levels and what each saves.
spec fn dials_describe(
  catalog: Catalog,
  costs: Costs,
  gauge: Gauge,
  dials: [Dial],
  current: Plan,
) -> Bool {
  is_permutation(dials.map(dial => dial.name), catalog.features.keys()) and every dial in dials {
    catalog.features.get(dial.name) is some(feature)
      and dial.start == level_of(feature, current.mode(dial.name))
      and dial.lowest == lowest_level(catalog, dial.name, feature)
      and every level in 0..=feature.modes.size + 1 {
        dial.saving_at(level) == costs.saving_spec(dial.name, feature, level, gauge)
      }
  }
}

spec fn Dial.saving_at(self, level: Int) -> Int { @effects.get(level)?.saving else 0 }

// What the first `count` dials save at these levels, compared with the start.
spec fn saved_by(dials: [Dial], levels: [Size], count: Int) -> Int {
  if count <= 0 or count > dials.size or count > levels.size { return 0 }
  dial = dials[count - 1]
  saved_by(dials, levels, count - 1)
    + dial.saving_at(levels[count - 1])
    - dial.saving_at(dial.start)
}

proof fn saved_by_is_sum(
  dials: [Dial],
  levels: [Size],
  names: [Text],
  count: Int,
  before: fn(Text) -> Int,
  after: fn(Text) -> Int,
) {
  require 0 <= count <= dials.size, levels.size == dials.size, names.size == dials.size
  require every at in 0..dials.size {
    dials[at].saving_at(levels[at]) == after(names[at])
      and dials[at].saving_at(dials[at].start) == before(names[at])
  }

  claim saved_by(dials, levels, count) == names[..count].sum(after) - names[..count].sum(before)

  if count > 0 {
    saved_by_is_sum(dials, levels, names, count - 1, before, after)
  }
}

proof fn nothing_saved_at_start(dials: [Dial], levels: [Size], count: Int) {
  claim if levels.size == dials.size
      and every at in 0..dials.size { levels[at] == dials[at].start } {
    saved_by(dials, levels, count) == 0
  }
}

// Each dial is within its range, and the saving has been added up correctly.
spec fn Choice.is_valid(self, dials: [Dial]) -> Bool {
  @levels.size == dials.size
    and (every at in 0..dials.size { dials[at].start <= @levels[at] <= dials[at].lowest })
    and @effect.saving == saved_by(dials, @levels, dials.size)
}

// It saves enough, or there's nothing more to turn down.
spec fn Choice.is_enough(self, dials: [Dial], goal: Int) -> Bool {
  @is_valid(dials)
    and (@effect.saving >= goal or every at in 0..dials.size { @levels[at] == dials[at].lowest })
}

proof fn dials_save_what_plans_do(
  catalog: Catalog,
  costs: Costs,
  gauge: Gauge,
  dials: [Dial],
  levels: [Size],
  current: Plan,
  proposed: Plan,
) {
  require dials_describe(catalog, costs, gauge, dials, current), levels.size == dials.size
  require every at in 0..dials.size {
    level_of(catalog.features[dials[at].name], proposed.mode(dials[at].name)) == levels[at]
  }

  claim saved_by(dials, levels, dials.size)
    == costs.total_saving_spec(catalog, proposed, gauge)
      - costs.total_saving_spec(catalog, current, gauge)

  names = dials.map(dial => dial.name)

  saved_by_is_sum(
    dials,
    levels,
    names,
    dials.size,
    name => costs.saving_in_plan(catalog, current, gauge, name),
    name => costs.saving_in_plan(catalog, proposed, gauge, name),
  )
}
