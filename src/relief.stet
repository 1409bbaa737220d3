// Chooses what to give up for an overloaded server. This is a knapsack problem, so it makes
// greedy choices, and then searches for a better one for a limited time. It only proposes a plan,
// and `Plan.dimmed_to` makes sure that it's safe.
part proofs/relief

import ./catalog { Catalog, Feature }
import ./costs { Costs }
import ./plan {
  Plan, has_more_to_give, is_as_dim, is_safe, level_of, lowest_level, mode_at, must_stay_on,
}
import ./policy { Gauge, Policy, Reading }

// Enough to try every plan for ten features that have a cheaper mode each. Other check-ins wait for
// the search, so it can't run for long.
const max_search_steps = 100_000

// The greedy choices use up those steps too, at about this rate.
const lookups_per_step = 5

// Going from `work` to `left` should bring the reading to 90% of its limit. For slow responses, a
// third less work will do.
pub spec fn is_enough_less(
  policy: Policy,
  reading: Reading,
  gauge: Gauge,
  work: Int,
  left: Int,
) -> Bool {
  match gauge {
    :load => left * reading.load_percent <= work * (policy.max_load_percent * 9).ceil_div(10)
    :response => left * reading.response_ms <= work * (policy.max_response_ms * 9).ceil_div(10)
      or left * 3 <= work * 2
  }
}

// How much of the whole has to be saved to bring a server that does `work` down to its target.
pub fn needed(policy: Policy, reading: Reading, gauge: Gauge, work: Int) -> Int {
  require reading.on(gauge) > policy.target(gauge)
  claim if work > 0 {
    result > 0 and is_enough_less(policy, reading, gauge, work, work - result)
  }

  excess = reading.on(gauge) - policy.target(gauge)
  in_proportion = (work * excess).ceil_div(reading.on(gauge))
  match gauge {
    :load => in_proportion
    // A queue makes responses far slower than the work explains, so go a part of the way and look.
    :response => min(in_proportion, work.ceil_div(3))
  }
}

// The value that's lost by running a feature at `level`.
pub fn loss_at(feature: Feature, weight: Int, level: Size) -> Int {
  if level == 0 {
    0
  } else if level <= feature.modes.size {
    weight * (100 - feature.modes[level - 1].worth_percent)
  } else {
    weight * 100
  }
}

// Returns a plan that saves at least `goal` more than `current` does, for little loss of value. If
// none does, it returns the dimmest.
pub fn propose(catalog: Catalog, costs: Costs, current: Plan, gauge: Gauge, goal: Int) -> Plan {
  proved require is_safe(catalog, current)
  claim every name, feature in catalog.features {
    level_of(feature, current.mode(name))
      <= level_of(feature, result.mode(name))
      <= lowest_level(catalog, name, feature)
  }

  claim if goal > 0 and has_more_to_give(catalog, current) {
    not is_as_dim(catalog, current, result)
  }

  claim not has_more_to_give(catalog, result)
    or costs.total_saving_spec(catalog, result, gauge)
      >= costs.total_saving_spec(catalog, current, gauge) + goal

  dials = dials_of(catalog, costs, current, gauge)
  var start = Choice { levels: dials.map(dial => dial.start) }
  proof nothing_saved_at_start(dials, start.levels, dials.size)
  var lookups = 0
  best = best_greedy(dials, start, goal, edit lookups)
  steps_left = max(max_search_steps - lookups / lookups_per_step, 0)
  var search = Search { goal, best, steps_left }
  search.explore(dials, edit start, 0, dials.sum(dial => dial.headroom()))

  proof nothing_saved_at_start(dials, search.best.levels, dials.size)
  var proposed = Plan {}
  for at, dial in dials {
    invariant every i in 0..at {
      level_of(catalog.features[dials[i].name], proposed.mode(dials[i].name))
        == search.best.levels[i]
    }

    proposed.set(dial.name, mode_at(catalog.features[dial.name], search.best.levels[at]))
  }

  proof dials_save_what_plans_do(
    catalog, costs, gauge, dials, search.best.levels, current, proposed,
  )
  proposed
}

data Effect { saving: Int = 0, loss: Int = 0 }

fn Effect.plus(self, other: Effect) -> Effect {
  Effect { saving: @saving + other.saving, loss: @loss + other.loss }
}

// One feature, as numbers. `effects` has one for each level, and `dependents` are the positions of
// other dials. `lowest` is short of off for a feature that must stay on.
data Dial { name: Text, start: Size, lowest: Size, effects: List<Effect>, dependents: List<Size> }

fn Dial.off(self) -> Size { @effects.size - 1 }

fn Dial.turning(self, from: Size, to: Size) -> Effect {
  Effect {
    saving: @effects[to].saving - @effects[from].saving,
    loss: @effects[to].loss - @effects[from].loss,
  }
}

fn Dial.headroom(self) -> Int { @turning(@start, @lowest).saving }

// Each dial comes after those of its dependents, since they have fewer dependents of their own.
fn dials_of(catalog: Catalog, costs: Costs, current: Plan, gauge: Gauge) -> List<Dial> {
  claim dials_describe(catalog, costs, gauge, result, current)
  claim every name, _ in catalog.features {
    any dial in result { dial.name == name }
  }

  claim every i in 0..result.size {
    every j in 0..i { result[i].name != result[j].name }
  }

  kept = must_stay_on(catalog)
  weights = catalog.weights()
  dependents = catalog.dependents()
  order = List.filled_by(dependents.size, at => at).sorted_by(at => dependents[at].size)
  spec positions = range_list(0, catalog.features.size)
  prove dependents.size == catalog.features.size
  prove is_permutation(order, positions)
  proof permutation_map(order, positions, at => catalog.features.keys().get(at) else "")
  prove positions.map(at => catalog.features.keys().get(at) else "") == catalog.features.keys()
  dials = order.map(at => {
    (name, feature) = (catalog.features.key_at(at), catalog.features.value_at(at))
    Dial {
      name,
      start: level_of(feature, current.mode(name)),
      lowest: feature.modes.size + if kept.has(name) { 0 } else { 1 },
      effects: List.filled_by(feature.modes.size + 2, level => Effect {
        saving: costs.saving(name, feature, level, gauge),
        loss: loss_at(feature, weights[name], level),
      }),
      dependents: dependents[at].map(other => order.find(other) else panic("each has a dial")),
    }
  })

  prove dials.map(dial => dial.name) == order.map(at => catalog.features.keys().get(at) else "")
  dials
}

// A level for each dial, and their effect compared with the start.
data Choice { levels: List<Size>, effect: Effect = Effect {} }

fn Choice.turn(edit self, dials: [Dial], at: Size, level: Size) {
  claim if (old self).is_valid(dials) and dials[at].start <= level <= dials[at].lowest {
    @is_valid(dials)
  }

  @effect = @effect.plus(dials[at].turning(@levels[at], level))
  @levels[at] = level
}

// The effect of turning a dial down. Switching a feature off takes its dependents with it.
fn Choice.effect_of(self, dials: [Dial], at: Size, level: Size) -> Effect {
  var effect = dials[at].turning(@levels[at], level)
  if level == dials[at].off() {
    for other in dials[at].dependents {
      effect = effect.plus(dials[other].turning(@levels[other], dials[other].off()))
    }
  }

  effect
}

fn Choice.turn_down(edit self, dials: [Dial], at: Size, level: Size) {
  claim if (old self).is_valid(dials) and dials[at].start <= level <= dials[at].lowest {
    @is_valid(dials)
  }

  @turn(dials, at, level)
  if level == dials[at].off() {
    // They aren't required if this one isn't, so their lowest level is off.
    for other in dials[at].dependents { @turn(dials, other, dials[other].lowest) }
  }
}

// A greedy choice weighs one turn at a time, so it misses that once a valued feature is off, all
// that it needs can go for little more, and that a large turn can make earlier ones needless. So
// this also tries starting with each feature off, and builds on the starts that do better.
fn best_greedy(dials: [Dial], start: Choice, goal: Int, edit lookups: Int) -> Choice {
  proved require start.is_valid(dials)
  claim result.is_enough(dials, goal)

  var base = copy start, best = greedy(dials, start, goal, edit lookups)
  for at, dial in dials {
    if lookups >= max_search_steps * lookups_per_step { break }
    if dial.lowest != dial.off() { continue }

    var opening = copy base
    opening.turn_down(dials, at, dial.off())
    if opening.effect.loss >= best.effect.loss { continue }
    rival = greedy(dials, opening, goal, edit lookups)
    if rival.effect.loss < best.effect.loss {
      best = rival
      base = opening
    }
  }

  best
}

// Keeps making the turn that loses the least for each bit of the saving that's still needed.
fn greedy(dials: [Dial], start: Choice, goal: Int, edit lookups: Int) -> Choice {
  proved require start.is_valid(dials)
  claim result.is_enough(dials, goal)

  var choice = copy start
  while choice.effect.saving < goal {
    invariant choice.is_valid(dials)

    var best: (Size, Size, Effect)? = none
    for at, dial in dials {
      invariant if best is some((i, to, _)) {
        i < dials.size and dials[i].start <= to <= dials[i].lowest
      }

      invariant if best is none {
        every i in 0..at { choice.levels[i] == dials[i].lowest }
      }

      lookups += dial.effects.size + dial.dependents.size
      for level in choice.levels[at] + 1..=dial.lowest {
        effect = choice.effect_of(dials, at, level)
        useful = Effect { ..effect, saving: min(effect.saving, goal - choice.effect.saving) }
        if best is some((_, _, rival))
            and rival.loss * useful.saving <= useful.loss * rival.saving {
          continue
        }

        best = (at, level, useful)
      }
    }

    (at, level, _) = best else break
    choice.turn_down(dials, at, level)
  }

  choice
}

type Search { goal: Int, best: Choice, steps_left: Int }

// Tries each level of the dials from `at` on, which between them can save `headroom` at most.
fn Search.explore(edit self, dials: [Dial], edit choice: Choice, at: Size, headroom: Int) {
  proved require choice.is_valid(dials), @best.is_enough(dials, @goal)
  claim choice.is_valid(dials) and @best.is_enough(dials, @goal) and @goal == old @goal
  decreases dials.size - at

  if @steps_left == 0 { return }
  @steps_left -= 1
  if choice.effect.loss >= @best.effect.loss or choice.effect.saving + headroom < @goal { return }
  if choice.effect.saving >= @goal {
    @best = choice
    return
  }

  dial = dials[at]
  can_go_off = dial.dependents.all(other => choice.levels[other] == dials[other].off())
  for level in dial.start..=dial.lowest {
    if level == dial.off() and not can_go_off { continue }
    choice.turn(dials, at, level)

    // allow(deep-input): it goes one level for each feature, and a site has at most 100.
    @explore(dials, edit choice, at + 1, headroom - dial.headroom())
  }

  choice.turn(dials, at, dial.start)
}
