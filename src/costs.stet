// What a site's features cost, starting from the maintainer's guesses and corrected by measurement.
//
// A cost is a share of the work that a server does with everything on, so it holds at any level of
// traffic. It's kept for each step down from one mode to the next, so a cheaper mode can never come
// to look dearer than a better one.
//
// A spec function whose name ends in `_spec` says what the function without that ending returns.
import ./catalog { Catalog, Feature }
import ./plan { Mode, Plan, is_as_dim, level_of, mode_at }
import ./policy { Gauge, Reading }

pub const whole = 10_000

// Estimates may add up to more than the whole, but a server always has some work left.
const least_work = whole / 20

// Below this, a reading's rounding would drown out a change's effect.
const least_useful_reading = 10

// It's never 0, so an overloaded server always has a reason to take the next step down.
pub type Share = Int where 1 <= it <= whole

pub data Estimate { saving: Share, measurements: Size = 0 }

// The step down into `mode` from the one above it.
pub data Step { feature: Text, mode: Mode, gauge: Gauge }

pub data Costs { learned: Map<Step, Estimate> = Map() }

// What's saved by the step down to `level` from the one above it.
pub fn Costs.estimate(self, name: Str, feature: Feature, level: Size, gauge: Gauge) -> Estimate {
  require 1 <= level <= feature.modes.size + 1

  @learned.get(Step { feature: name, mode: mode_at(feature, level), gauge }) else {
    percent = guessed_percent(feature, level - 1) - guessed_percent(feature, level)
    return Estimate { saving: max(percent * whole / 100, 1) }
  }
}

fn guessed_percent(feature: Feature, level: Size) -> Int {
  if level == 0 {
    feature.cost_percent
  } else if level <= feature.modes.size {
    feature.modes[level - 1].cost_percent
  } else {
    0
  }
}

// What's saved by running a feature at `level` in place of full.
pub fn Costs.saving(self, name: Str, feature: Feature, level: Size, gauge: Gauge) -> Int {
  claim result == @saving_spec(name, feature, level, gauge)

  var total = 0
  for above in 0..level { total += @estimate(name, feature, above + 1, gauge).saving }

  total
}

pub spec fn Costs.saving_spec(self, name: Str, feature: Feature, level: Int, gauge: Gauge) -> Int {
  claim result >= 0

  if level <= 0 or level > feature.modes.size + 1 { return 0 }
  @saving_spec(name, feature, level - 1, gauge) + @estimate(name, feature, level, gauge).saving
}

// What a plan is thought to save on one feature, and on all of them.
pub spec fn Costs.saving_in_plan(
  self,
  catalog: Catalog,
  plan: Plan,
  gauge: Gauge,
  name: Str,
) -> Int {
  feature = catalog.features.get(name) else return 0
  @saving_spec(name, feature, level_of(feature, plan.mode(name)), gauge)
}

pub spec fn Costs.total_saving_spec(self, catalog: Catalog, plan: Plan, gauge: Gauge) -> Int {
  catalog.features.keys().sum(name => @saving_in_plan(catalog, plan, gauge, name))
}

pub spec fn Costs.whole_less_savings_spec(self, catalog: Catalog, plan: Plan, gauge: Gauge) -> Int {
  max(whole - @total_saving_spec(catalog, plan, gauge), least_work)
}

// What the features are thought to cost with all of them in full.
pub spec fn Costs.cost_of_all(self, catalog: Catalog, gauge: Gauge) -> Int {
  catalog.features.keys().sum(name => @cost_of_one(catalog, gauge, name))
}

spec fn Costs.cost_of_one(self, catalog: Catalog, gauge: Gauge, name: Str) -> Int {
  feature = catalog.features.get(name) else return 0
  @saving_spec(name, feature, feature.modes.size + 1, gauge)
}

// A server has no less work than its running features are thought to cost, up to the whole.
pub spec fn Costs.running_work_spec(self, catalog: Catalog, plan: Plan, gauge: Gauge) -> Int {
  still_on = @cost_of_all(catalog, gauge) - @total_saving_spec(catalog, plan, gauge)
  max(@whole_less_savings_spec(catalog, plan, gauge), min(still_on, whole))
}

pub proof fn dimmer_saves_more(
  costs: Costs,
  catalog: Catalog,
  dim: Plan,
  bright: Plan,
  gauge: Gauge,
) {
  require is_as_dim(catalog, dim, bright)
  claim costs.total_saving_spec(catalog, bright, gauge)
    <= costs.total_saving_spec(catalog, dim, gauge)
}

pub fn Costs.total_saving(self, catalog: Catalog, plan: Plan, gauge: Gauge) -> Int {
  claim result == @total_saving_spec(catalog, plan, gauge)

  var total = 0
  for name, feature in catalog.features {
    total += @saving(name, feature, level_of(feature, plan.mode(name)), gauge)
  }

  total
}

// What's left of the whole after this plan's savings. It's never more than `running_work`, and is
// only less if the estimates add up to more than the whole.
fn Costs.whole_less_savings(self, catalog: Catalog, plan: Plan, gauge: Gauge) -> Int {
  claim result == @whole_less_savings_spec(catalog, plan, gauge)

  max(whole - @total_saving(catalog, plan, gauge), least_work)
}

// The work that relief comes out of, and that a restoration adds to. If the estimates add up to
// more than the whole, `whole_less_savings` runs out while features are still on, and would mislead
// both.
pub fn Costs.running_work(self, catalog: Catalog, plan: Plan, gauge: Gauge) -> Int {
  claim result == @running_work_spec(catalog, plan, gauge)

  var all = 0
  for name, feature in catalog.features {
    all += @saving(name, feature, feature.modes.size + 1, gauge)
  }

  still_on = all - @total_saving(catalog, plan, gauge)
  max(@whole_less_savings(catalog, plan, gauge), min(still_on, whole))
}

// A reading, and the plan that the server was running when it was taken.
pub data Sample { plan: Plan, reading: Reading }

// Moves the estimates of the steps between two plans halfway to what was measured, since traffic
// never holds quite still. Several steps share the measurement in proportion to their estimates.
pub fn Costs.learn(edit self, catalog: Catalog, bright: Sample, dim: Sample, gauge: Gauge) {
  // It only teaches this gauge's costs, and not from a reading under 10 on either side.
  claim every step: Step {
    if step.gauge != gauge or bright.reading.on(gauge) < 10 or dim.reading.on(gauge) < 10 {
      @learned.get(step) == (old @learned).get(step)
    }
  }

  // An edit may have removed what made the difference, or brought something back in between.
  if not bright.plan.is_recorded_in(catalog) or not dim.plan.is_recorded_in(catalog) { return }
  if bright.plan.gives_up_more(catalog, dim.plan) { return }

  relief = relief_between(bright.reading, dim.reading, gauge) else return

  // The drop is a share of the work that the server had. High guesses raise `running_work`, so with
  // that figure they'd inflate the very measurement that's meant to bring them down.
  measured = @whole_less_savings(catalog, bright.plan, gauge) * relief / whole

  var steps = List<(Step, Estimate)>()
  for name, feature in catalog.features {
    invariant every it in steps { it.0.gauge == gauge }

    above = level_of(feature, bright.plan.mode(name))
    for level in above + 1..=level_of(feature, dim.plan.mode(name)) {
      step = Step { feature: name, mode: mode_at(feature, level), gauge }
      steps.push((step, @estimate(name, feature, level, gauge)))
    }
  }

  expected = steps.sum(((_, estimate)) => Int(estimate.saving))
  for (step, estimate) in take steps {
    share = measured * estimate.saving / expected
    @learned[step] = Estimate {
      saving: (estimate.saving + share).ceil_div(2),
      measurements: estimate.measurements + 1,
    }
  }
}

// By what share the dim reading is lower than the bright one, or none if the two can't tell.
fn relief_between(bright: Reading, dim: Reading, gauge: Gauge) -> Int? {
  if min(bright.on(gauge), dim.on(gauge)) < least_useful_reading { return none }

  // Comparing the load for each request keeps a rise in traffic from hiding the effect.
  var before: Int = bright.on(gauge), after: Int = dim.on(gauge)
  if gauge is :load
      and bright.requests_per_minute is some(bright_requests)
      and dim.requests_per_minute is some(dim_requests) {
    if bright_requests == 0 or dim_requests == 0 { return none }
    before *= dim_requests
    after *= bright_requests
  }

  // A little worse is noise around no effect. Much worse means that something else has changed.
  if after * 10 > before * 11 { return none }
  max(before - after, 0) * whole / before
}

pub fn Costs.forget(edit self, name: Str) { @learned.retain((step, _) => step.feature != name) }
