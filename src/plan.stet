// A plan says which mode each of a server's features runs in. The rules about what may be off are
// all here.
import ./catalog { Catalog, Feature }

pub type Mode = full | cheaper(catalog.ModeName) | off

pub fn Mode.name(self) -> Text {
  claim (result == "off") == (self is :off)
  claim (result == "full") == (self is :full)
  claim if self is :cheaper(name) { result == name }

  match self {
    :full => "full"
    :cheaper(name) => name
    :off => "off"
  }
}

// How far down a mode is: 0 for full, then each cheaper mode in turn, and then off. A mode that the
// maintainer has since removed counts as the cheapest one that's left.
pub fn level_of(feature: Feature, mode: Mode) -> Size {
  claim result <= feature.modes.size + 1
  claim (result == feature.modes.size + 1) == (mode is :off)
  claim if mode is :full { result == 0 }
  claim if mode is :cheaper(name) {
    (every at in 0..feature.modes.size { feature.modes[at].name != name or result == at + 1 })
      and (result == feature.modes.size or any it in feature.modes { it.name == name })
  }

  match mode {
    :full => 0
    :cheaper(name) => {
      at = feature.modes.find_last_where(it => it.name == name) else return feature.modes.size
      at + 1
    }
    :off => feature.modes.size + 1
  }
}

pub fn mode_at(feature: Feature, level: Size) -> Mode {
  require level <= feature.modes.size + 1
  claim (result is :off) == (level == feature.modes.size + 1)
  claim level_of(feature, result) == level

  if level == 0 {
    :full
  } else if level <= feature.modes.size {
    :cheaper(feature.modes[level - 1].name)
  } else {
    :off
  }
}

// A feature that isn't listed runs in full.
pub data Plan { dimmed: Map<Text, Mode> = Map() }

pub fn Plan.mode(self, name: Str) -> Mode { @dimmed.get(name) else :full }

pub fn Plan.is_off(self, name: Str) -> Bool { @mode(name) is :off }

pub fn Plan.set(edit self, name: Str, take mode: Mode) {
  claim @mode(name) == old mode
  claim every other: Text { other == name or @mode(other) == (old self).mode(other) }

  if mode is :full { @dimmed.swap_remove(name) } else { @dimmed[name] = mode }
}

// Whether the catalog still has each feature that this plan dims, and the mode that it's in.
pub fn Plan.is_recorded_in(self, catalog: Catalog) -> Bool {
  @dimmed.all((name, mode) => {
    catalog.features.get(name) is some(feature)
      and mode_at(feature, level_of(feature, mode)) == mode
  })
}

// Leaves out the features that were off and have been removed, which changes nothing that runs.
pub fn Plan.without_removed(self, catalog: Catalog) -> Plan {
  claim every name: Text {
    result.dimmed.get(name)
      == if @is_off(name) and not catalog.features.has(name) { none } else { @dimmed.get(name) }
  }

  claim every name, _ in catalog.features { result.mode(name) == @mode(name) }
  claim if is_safe(catalog, self) { is_safe(catalog, result) }

  var left = copy self
  left.dimmed.retain((name, mode) => catalog.features.has(name) or mode is not :off)
  left
}

// Nothing essential is off, and nothing is on while something that it needs is off.
pub spec fn is_safe(catalog: Catalog, plan: Plan) -> Bool {
  (every name in catalog.ranking.essential { not plan.is_off(name) })
    and every name, feature in catalog.features {
      plan.is_off(name) or every need in feature.needs { not plan.is_off(need) }
    }
}

// No feature is in a better mode than it is in `other`.
pub spec fn is_as_dim(catalog: Catalog, plan: Plan, other: Plan) -> Bool {
  every name, feature in catalog.features {
    level_of(feature, plan.mode(name)) >= level_of(feature, other.mode(name))
  }
}

// Any feature that's in a worse mode than it was `before` is off, because something it needs is.
pub spec fn loses_only_stranded(catalog: Catalog, plan: Plan, before: Plan) -> Bool {
  every name, feature in catalog.features {
    level_of(feature, plan.mode(name)) <= level_of(feature, before.mode(name))
      or (plan.is_off(name) and any need in feature.needs { plan.is_off(need) })
  }
}

// Like `loses_only_stranded`, but a feature may also have gone as low as it is in `wanted`.
pub spec fn loses_only_to(catalog: Catalog, plan: Plan, before: Plan, wanted: Plan) -> Bool {
  every name, feature in catalog.features {
    level_of(feature, plan.mode(name))
        <= max(level_of(feature, before.mode(name)), level_of(feature, wanted.mode(name)))
      or (plan.is_off(name) and any need in feature.needs { plan.is_off(need) })
  }
}

// What was stranded on the way to `middle` is still stranded after more has gone.
pub proof fn stays_stranded(
  catalog: Catalog,
  plan: Plan,
  middle: Plan,
  before: Plan,
  wanted: Plan,
) {
  require loses_only_stranded(catalog, middle, before)
  require loses_only_to(catalog, plan, middle, wanted)
  require every name: Text { not middle.is_off(name) or plan.is_off(name) }
  claim loses_only_to(catalog, plan, before, wanted)
}

// Whether any feature is in a worse mode than it is in `other`.
pub fn Plan.gives_up_more(self, catalog: Catalog, other: Plan) -> Bool {
  claim result == not is_as_dim(catalog, other, self)

  catalog.features.any((name, feature) => {
    level_of(feature, @mode(name)) > level_of(feature, other.mode(name))
  })
}

// The feature is essential, or an essential one needs it, directly or through others.
pub spec fn is_required(catalog: Catalog, name: Str) -> Bool {
  opaque
  every names: Set<Text> { not is_self_sufficient(catalog, names) or names.has(name) }
}

// These features include the essential ones, and need no others.
spec fn is_self_sufficient(catalog: Catalog, names: Set<Text>) -> Bool {
  (every name in catalog.ranking.essential { names.has(name) })
    and every name, feature in catalog.features {
      not names.has(name) or every need in feature.needs { names.has(need) }
    }
}

// How far down a feature may go: off, or to its cheapest mode if it's required.
pub spec fn lowest_level(catalog: Catalog, name: Str, feature: Feature) -> Int {
  feature.modes.size + if is_required(catalog, name) { 0 } else { 1 }
}

pub spec fn has_more_to_give(catalog: Catalog, plan: Plan) -> Bool {
  any name, feature in catalog.features {
    level_of(feature, plan.mode(name)) < lowest_level(catalog, name, feature)
  }
}

// Like `is_as_dim`, but `other` may be from before an edit. If it has a feature off that's now
// required, that one is in its cheapest mode.
pub spec fn is_as_dim_as_allowed(catalog: Catalog, plan: Plan, other: Plan) -> Bool {
  every name, feature in catalog.features {
    level_of(feature, plan.mode(name))
      >= min(level_of(feature, other.mode(name)), lowest_level(catalog, name, feature))
  }
}

// The essential features, and all that they need, directly or through others.
pub fn must_stay_on(catalog: Catalog) -> Set<Text> {
  claim every name: Text { result.has(name) == is_required(catalog, name) }
  claim every name in catalog.ranking.essential { result.has(name) }
  claim every name, feature in catalog.features {
    if result.has(name) {
      every need in feature.needs { result.has(need) }
    }
  }

  claim every plan: Plan {
    if is_safe(catalog, plan) {
      every name in result { not plan.is_off(name) }
    }
  }

  var kept = Set.of(catalog.ranking.essential)
  while missing_need(catalog, kept) is some(need) {
    invariant every name in catalog.ranking.essential { kept.has(name) }
    invariant every name in kept { is_required(catalog, name) }
    invariant every plan: Plan {
      if is_safe(catalog, plan) {
        every name in kept { not plan.is_off(name) }
      }
    }

    kept.add(need)
  }

  prove is_self_sufficient(catalog, kept)
  kept
}

// Finds something that one of these features needs, and that isn't among them.
fn missing_need(catalog: Catalog, names: Set<Text>) -> Text? {
  for name, feature in catalog.features {
    if not names.has(name) { continue }
    for need in feature.needs {
      if not names.has(need) { return need }
    }
  }

  none
}

// Finds a feature that's on while something that it needs is off.
fn Plan.stranded(self, catalog: Catalog) -> Text? {
  claim (result is none) == every name, feature in catalog.features {
    @is_off(name) or every need in feature.needs { not @is_off(need) }
  }

  claim if result is some(name) {
    catalog.features.get(name) is some(feature) and any need in feature.needs { @is_off(need) }
  }

  for name, feature in catalog.features {
    if not @is_off(name) and feature.needs.any(need => @is_off(need)) { return name }
  }

  none
}

// Returns the nearest plan that's safe under this catalog, which may have changed since this plan
// was made. What has to be on comes back in its cheapest mode, and what has lost a need goes off.
pub fn Plan.made_safe(self, catalog: Catalog) -> Plan {
  claim is_safe(catalog, result)
  claim is_as_dim_as_allowed(catalog, result, self)
  claim loses_only_stranded(catalog, result, self)
  claim every name: Text { catalog.features.has(name) or not result.is_off(name) }
  claim if is_safe(catalog, self) {
    is_as_dim(catalog, result, self) and is_as_dim(catalog, self, result)
  }

  claim every other: Plan {
    if is_safe(catalog, other) and is_as_dim(catalog, self, other) {
      is_as_dim(catalog, result, other)
    }
  }

  kept = must_stay_on(catalog)
  var safe = @with_all_on(catalog, kept)
  spec start = safe
  prove if is_safe(catalog, self) {
    is_as_dim(catalog, self, safe) and is_as_dim(catalog, safe, self)
  }

  prove if is_safe(catalog, self) {
    every name, _ in catalog.features { safe.is_off(name) == @is_off(name) }
  }

  prove if is_safe(catalog, self) { is_safe(catalog, safe) }
  while safe.stranded(catalog) is some(name) {
    invariant every other in kept { not safe.is_off(other) }
    invariant every other: Text { catalog.features.has(other) or not safe.is_off(other) }
    invariant is_as_dim(catalog, safe, start)
    invariant loses_only_stranded(catalog, safe, self)
    invariant if is_safe(catalog, self) { identical(safe, start) }

    prove not kept.has(name)  // What it needs would be kept too, and so be on.
    safe.set(name, :off)
  }

  safe
}

fn Plan.with_all_on(self, catalog: Catalog, kept: Set<Text>) -> Plan {
  claim every name: Text { catalog.features.has(name) or result.mode(name) is :full }
  claim every name, feature in catalog.features {
    level_of(feature, result.mode(name))
      == if kept.has(name) {
        min(level_of(feature, @mode(name)), feature.modes.size)
      } else {
        level_of(feature, @mode(name))
      }
  }

  var plan = Plan {}
  for name, feature in catalog.features {
    level = level_of(feature, @mode(name))
    plan.set(
      name,
      mode_at(feature, if kept.has(name) { min(level, feature.modes.size) } else { level }),
    )
  }

  plan
}

// Returns a safe plan in which each feature is at least as dim as in both of these, if it may be.
pub fn Plan.dimmed_to(self, catalog: Catalog, wanted: Plan) -> Plan {
  claim is_safe(catalog, result)
  claim is_as_dim_as_allowed(catalog, result, self)
  claim is_as_dim_as_allowed(catalog, result, wanted)
  claim if is_safe(catalog, self) { is_as_dim(catalog, result, self) }
  claim if is_safe(catalog, wanted) { is_as_dim(catalog, result, wanted) }
  claim loses_only_to(catalog, result, self, wanted)
  claim every name: Text { catalog.features.has(name) or not result.is_off(name) }

  var both = Plan {}
  for name, feature in catalog.features {
    level = max(level_of(feature, @mode(name)), level_of(feature, wanted.mode(name)))
    both.set(name, mode_at(feature, level))
  }

  prove every name, feature in catalog.features {
    level_of(feature, both.mode(name))
      == max(level_of(feature, @mode(name)), level_of(feature, wanted.mode(name)))
  }

  // These steps only make the proof quicker.
  prove is_as_dim(catalog, both, self)
  prove is_as_dim(catalog, both, wanted)
  both.made_safe(catalog)
}

// The feature is dimmed, and all that it needs is on.
pub spec fn can_come_back(catalog: Catalog, plan: Plan, name: Str) -> Bool {
  catalog.features.get(name) is some(feature)
    and level_of(feature, plan.mode(name)) > 0
    and every need in feature.needs { not plan.is_off(need) }
}

// Returns this plan with one feature a level higher, unless something that it needs is off.
pub fn Plan.with_restored(self, catalog: Catalog, name: Str) -> Plan? {
  claim (result is not none) == can_come_back(catalog, self, name)
  claim if result is some(brighter) {
    (if is_safe(catalog, self) { is_safe(catalog, brighter) })
      and catalog.features.get(name) is some(feature)
      and level_of(feature, brighter.mode(name)) == level_of(feature, @mode(name)) - 1
      and every other: Text { other == name or brighter.mode(other) == @mode(other) }
  }

  feature = try catalog.features.get(name)
  level = level_of(feature, @mode(name))
  if level == 0 or feature.needs.any(need => @is_off(need)) { return none }

  var brighter = copy self
  brighter.set(name, mode_at(feature, level - 1))
  brighter
}

// Every feature's mode, as a server is told it.
pub fn Plan.mode_names(self, catalog: Catalog) -> Map<Text, Text> {
  claim every name: Text { result.has(name) == catalog.features.has(name) }
  claim every name, mode in result { mode == @mode(name).name() }

  var names = Map<Text, Text>()
  for name, _ in catalog.features { names[name] = @mode(name).name() }

  names
}
