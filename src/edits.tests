// Mixes edits, readings and jumps of the clock. The claims only cover calls that return, so this
// looks for a panic, and for an edit that leaves a server stuck.
import error
import random
import ./catalog { Catalog, CheaperMode, Feature, Name, Ranking }
import ./costs { Costs }
import ./dimmer { Dimmer, Report }
import ./policy { Policy, Reading }
import ./samples { keeps_rules, new_server }

const names: List<Name> = ["a", "b", "c", "d", "e"]

// Whether one of `needs` is `name`, or leads to it.
fn leads_to(catalog: Catalog, needs: [Text], name: Str) -> Bool {
  needs.any(need => need == name or leads_to(catalog, catalog.features[need].needs, name))
}

fn some_names(edit rng: random.Rng) -> List<Text> {
  names.filter(_ => rng.below(5) == 0).map(name => Text(name))
}

fn some_feature(edit rng: random.Rng) -> Feature {
  var mode_names: List<catalog.ModeName> = ["x", "y", "z"]
  rng.shuffle(edit mode_names)
  modes = List.filled_by(rng.below(4), i => CheaperMode {
    name: mode_names[i],
    cost_percent: 2 - i,
    worth_percent: 100 - 50 * i,
  })

  Feature { cost_percent: 3 + rng.below(98), modes, needs: some_names(edit rng) }
}

fn is_accepted(make_edit: fn() fails error.Error) -> Bool {
  make_edit() catch _ { return false }
  true
}

// Tries a random edit, and expects it to be refused just when NOTES.md says.
fn make_edit(edit rng: random.Rng, edit site: Catalog) {
  name = names[rng.below(names.size)]
  match rng.below(4) {
    0 => {
      is_free = not site.ranking.essential.has(name)
        and site.features.all((_, feature) => not feature.needs.has(name))
      may_go = site.features.has(name) and is_free
      expect is_accepted(() => site.remove(name)) == may_go
    }
    1 => {
      ranking = Ranking { order: some_names(edit rng), essential: some_names(edit rng) }
      is_known = (ranking.order + ranking.essential).all(it => site.features.has(it))
      expect is_accepted(() => site.rank(ranking)) == is_known
    }
    else => {
      feature = some_feature(edit rng)
      is_sound =
        feature.needs.all(it => site.features.has(it)) and not leads_to(site, feature.needs, name)
      expect is_accepted(() => site.put(name, feature)) == is_sound
    }
  }
}

const pauses = [-24h, 0s, 10s, 30s, 2m, 2m, 5m, 1h, 24h * 365]
const amounts = [0, 10, 10, 50, 50, 85, 86, 150, 1001, 10_000_000]

fn some_amount(edit rng: random.Rng) -> Int { amounts[rng.below(amounts.size)] }

test "after any edits and readings, the rules hold, and everything returns in a calm" (seed: u32) {
  var rng = random.new(seed), site = Catalog.empty(), costs = Costs {}, dimmer = Dimmer.new()
  var member = new_server(), now = Moment.from_seconds(1_800_000_000)
  for _ in 0..80 {
    while rng.below(3) == 0 { make_edit(edit rng, edit site) }

    now = now + pauses[rng.below(pauses.size)]
    reading = Reading {
      load_percent: some_amount(edit rng),
      response_ms: some_amount(edit rng),
      requests_per_minute: some_amount(edit rng),
    }

    running: Size = if rng.below(10) == 0 { 0 } else { dimmer.revision }
    _ = dimmer.check_in(site, Policy {}, edit costs, edit member, Report {
      reading,
      running,
      at: now,
    })

    expect keeps_rules(site, dimmer.plan.mode_names(site))

    // The claim that features come back waits for this, so it mustn't look like an edit for ever.
    expect dimmer.plan.made_safe(site) == dimmer.plan
  }

  // Each of five features has at most four levels to climb.
  for _ in 0..22 {
    now = now + 1h
    reading = Reading { load_percent: 85, response_ms: 1000 }
    _ = dimmer.check_in(site, Policy {}, edit costs, edit member, Report {
      reading,
      running: none,
      at: now,
    })
  }

  expect dimmer.plan.dimmed.is_empty() and dimmer.trial is none
}
