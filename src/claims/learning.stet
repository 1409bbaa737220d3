// Which readings may change what a feature is thought to cost.
part of dimmer

// A reading teaches nothing, now or later, unless the server had settled and it's no stray, or the
// server was overloaded in a trial that it was running.
spec fn Arrival.may_teach(self) -> Bool {
  (@has_settled() and not @is_stray())
    or (@dimmer.trial is not none and @is_overload() and @is_up_to_date())
}

// Nor does a change teach anything once a feature that it left off or restored has been removed.
// `given` is its plan without those that were off.
spec fn Arrival.has_lost_feature(self, catalog: Catalog, given: Plan) -> Bool {
  @dimmer.has_lost_feature
    or given != @dimmer.plan
    or (@dimmer.trial is some(trial) and not catalog.features.has(trial.feature))
}

// The reading that a change will be measured against, if any, is the one that caused it.
spec fn Arrival.keeps_reading_for_change(self, member: Member) -> Bool {
  if member.unmeasured?.before is some(kept) { @may_teach() and kept.reading == @report.reading }
}

// A change that a stray would have measured waits for the next reading.
spec fn Arrival.measures_nothing_at_stray(self, member: Member, outcome: Outcome) -> Bool {
  if @is_stray() {
    not outcome.was_measurement
      and if outcome.change is none and @member.revision == @dimmer.revision {
        identical(member.unmeasured, @member.unmeasured)
      }
  }
}

// An estimate has only changed if both readings were at least 10 on its gauge.
spec fn learned_only_from_useful(
  known: Costs,
  costs: Costs,
  before: Sample?,
  after: Reading,
) -> Bool {
  every step: Step {
    costs.learned.get(step) == known.learned.get(step)
      or (before is some(it) and it.reading.on(step.gauge) >= 10 and after.on(step.gauge) >= 10)
  }
}
