// Which dimmed feature is the best one to bring back next.
import ./catalog { Catalog }
import ./costs { Costs }
import ./plan { Plan, level_of }
import ./policy { Gauge, Policy, Reading }
import ./relief { loss_at }

// A feature's next step up. `fits` says that the server is expected to stay within its targets.
pub data Candidate { feature: Text, fits: Bool, value_for_cost: F64 }

// Lists the dimmed features. Those that fit come first, and then the most value for the cost.
pub fn candidates(
  catalog: Catalog,
  policy: Policy,
  costs: Costs,
  plan: Plan,
  reading: Reading,
) -> List<Candidate> {
  claim every name, feature in catalog.features {
    level_of(feature, plan.mode(name)) == 0 or any it in result { it.feature == name }
  }

  weights = catalog.weights()
  work = Map.of(Gauge.all, gauge => (gauge, costs.running_work(catalog, plan, gauge)))
  var found = catalog.by_rank().filter_map(name => {
    feature = catalog.features[name]
    level = level_of(feature, plan.mode(name))
    if level == 0 { return none }

    fits = Gauge.all.all(gauge => {
      cost = costs.estimate(name, feature, level, gauge)

      // The maintainer's guess is about load, and says little about response times.
      (gauge is :response and cost.measurements == 0)
        or reading.on(gauge) * (work[gauge] + cost.saving) <= policy.target(gauge) * work[gauge]
    })

    value = loss_at(feature, weights[name], level) - loss_at(feature, weights[name], level - 1)
    load = costs.estimate(name, feature, level, :load).saving
    Candidate { feature: name, fits, value_for_cost: F64(value) / F64(load) }
  })

  found.sort_by(it => (not it.fits, -it.value_for_cost))
  found
}
