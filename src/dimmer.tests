// How a dimmer treats a server that's alone. pooling.tests has several.
import random
import ./bench { Bench }
import ./catalog { Feature, Ranking }
import ./samples { plan_of }

const small_photos = plan_of([("photos", :cheaper("small"))])

// A bench whose server has just been told to use small photos.
fn dimmed() -> Bench {
  var bench = Bench {}
  expect bench.after(0s, 90) == :dimmed and bench.dimmer.plan == small_photos
  bench
}

// ## Dimming

test "a server within its limits keeps everything" {
  var bench = Bench {}
  expect bench.after(0s, 85, 1000) is none and bench.dimmer.revision == 0
}

test "more goes only once the last change has had time to work" {
  var bench = dimmed()
  expect bench.after(29s, 90) is none
  expect bench.after(1s, 90) == :dimmed and bench.dimmer.revision == 2
}

test "there's no change when nothing is left to give" {
  var bench = Bench {}
  expect bench.after(0s, 5000) == :dimmed
  expect bench.after(1m, 5000) is none and bench.dimmer.revision == 1
}

test "a change is measured once, by the first reading after it has settled" {
  var bench = dimmed()
  bench.after(10s, 20)
  expect bench.photo_saving() == 2000
  bench.after(20s, 54)
  bench.after(10s, 20)
  expect bench.photo_saving() == 3000 and bench.photo_saving(:response) == 2000
}

test "a reading that comes long after a change doesn't measure it" {
  var bench = dimmed()
  bench.after(330s, 20)
  expect bench.costs == Costs {}
}

test "slow responses are relieved too, and teach what slows them" {
  var bench = Bench {}
  expect bench.after(0s, 40, 1100) == :dimmed and bench.dimmer.plan == small_photos
  bench.after(30s, 40, 220)
  expect bench.photo_saving(:response) == 5000 and bench.photo_saving(:load) == 1000
}

test "a load or a response time under 10 leaves just the other to be learned from" {
  var bench = Bench {}
  bench.after(0s, 40, 1100)
  (load, response) = (each(9, 10), each(9, 10))
  bench.after(30s, load, response)
  expect (bench.photo_saving(:load) == 2000) == (load == 9)
  expect (bench.photo_saving(:response) == 2000) == (response == 9)
}

test "a server that missed its reply is told again, and isn't judged on modes that it never ran" {
  var bench = dimmed()
  expect bench.after(30s, 90, running: 0) is none and bench.costs == Costs {}
  expect bench.after(29s, 90, running: 1) is none
  expect bench.after(1s, 90, running: 1) == :dimmed
}

test "a clock that's set back doesn't hold up relief" {
  var bench = dimmed()
  bench.after(-24h, 90)
  expect bench.after(30s, 90) == :dimmed
}

test "a feature that's marked essential comes back at once, even in an overload" {
  var bench = Bench {}
  bench.after(0s, 5000)
  bench.catalog.rank(Ranking { order: [], essential: ["recipes", "ratings"] })
  expect bench.after(1s, 5000) == :adjusted
  expect bench.dimmer.plan == plan_of([("photos", :off), ("search", :off)])
}

// ## Restoring

// A bench whose server has had everything optional switched off, and has just become quiet.
fn blacked_out() -> Bench {
  var bench = Bench {}
  bench.after(0s, 5000)
  expect bench.after(10m, 10) is none
  bench
}

test "nothing comes back until the server has been calm for a while" {
  var bench = blacked_out()
  expect bench.after(119s, 10) is none
  expect bench.after(1s, 86) is none
  expect bench.after(1s, 10) is none and bench.after(119s, 10) is none
  expect bench.after(1s, 10) == :restored
}

test "features come back a level at a time, by value for cost, each after what it needs" {
  var bench = blacked_out(), order = List<Text>()
  for _ in 0..5 {
    expect bench.after(119s, 5) is none and bench.after(1s, 5) == :restored
    name = bench.dimmer.trial?.feature else ""
    order.push("{name} {bench.dimmer.plan.mode(name).name()}")
  }

  expect order == ["photos small", "search full", "comments full", "ratings full", "photos full"]
  expect bench.after(2m, 5) is none and bench.dimmer.trial is none
}

test "a restoration is measured too" {
  var bench = dimmed()
  bench.after(10m, 30)
  expect bench.after(2m, 30) == :restored
  bench.after(30s, 50)
  expect bench.photo_saving() == 3000
}

test "what isn't expected to fit is only tried after the longest wait" {
  var bench = dimmed()
  bench.after(10m, 70)
  expect bench.after(59m, 70) is none
  expect bench.after(1m, 70) == :restored
}

test "whatever the guesses add up to, the calm brings a feature back just if one fits" (seed: u32) {
  var rng = random.new(seed), bench = Bench { catalog: Catalog.empty() }
  dearest = 10 + rng.below(91)
  for i in 0..6 {
    bench.catalog.put("f{i}", Feature { cost_percent: 1 + rng.below(dearest) })
  }

  expect bench.after(0s, 86 + rng.below(300)) == :dimmed
  load = rng.below(86)
  expect bench.after(10m, load) is none and bench.costs == Costs {}

  var on = List<Int>(), off = List<Int>()
  for name, it in bench.catalog.features {
    if bench.dimmer.plan.is_off(name) {
      off.push(it.cost_percent)
    } else {
      on.push(it.cost_percent)
    }
  }

  work = max(max(100 - off.sum(), 5), min(on.sum(), 100))
  expect (bench.after(2m, load) == :restored) == off.any(cost => load * (work + cost) <= 77 * work)
}

test "a lesser feature that fits goes before a better one that doesn't" {
  var bench = Bench {}
  bench.catalog.rank(Ranking { order: ["search"], essential: ["recipes", "comments", "photos"] })
  bench.after(0s, 5000)
  bench.after(10m, 68)
  expect bench.after(2h, 68) == :restored and bench.dimmer.trial?.feature == "ratings"
}

test "a feature that's known to slow responses waits for room there too" {
  var bench = Bench {}
  bench.after(0s, 40, 1100)
  bench.after(30s, 40, 500)
  expect bench.after(2m, 40, 800) is none
  expect bench.after(10s, 40, 400) == :restored
}

test "high guesses don't keep off a feature whose response times fit either" {
  var bench = Bench { catalog: Catalog.empty() }
  for name in ["a", "b", "c"] { bench.catalog.put(name, Feature { cost_percent: 100 }) }

  // That's measured as 90, so it's thought to save 95, and the other two still have the whole.
  expect bench.after(0s, 30, 2000) == :dimmed and bench.after(30s, 30, 200) is none
  expect bench.after(2m, 30, 462) is none and bench.after(1s, 30, 461) == :restored
}

// ## Reversing

// A bench whose server has just been told to try full photos again.
fn on_trial() -> Bench {
  var bench = dimmed()
  bench.after(10m, 30)
  expect bench.after(2m, 30) == :restored and bench.dimmer.plan == Plan {}
  bench
}

// Checks in calmly every ten seconds, and returns how long it was until a restoration.
fn Bench.time_to_restore(edit self) -> Duration {
  start = @now
  while @after(10s, 30) != :restored { expect @now - start < 24h }

  @now - start
}

test "a restoration that brings back either overload is reversed at once" {
  var bench = on_trial()
  (load, response) = each((86, 100), (30, 1001))
  expect bench.after(each(1s, 119s), load, response) == :reversed
  expect bench.dimmer.plan == small_photos and bench.dimmer.trial is none
}

test "a server that went silent on trial, and comes back overloaded, still has it reversed" {
  var bench = on_trial()
  expect bench.after(1h, 200) == :reversed
}

test "if a reversal isn't enough, more goes once it has settled" {
  var bench = on_trial()
  expect bench.after(5s, 200) == :reversed and bench.after(29s, 200) is none
  expect bench.after(1s, 200) == :dimmed
}

test "a failed trial teaches the cost, unless the server never ran it" {
  var bench = on_trial(), missed = on_trial()
  expect bench.after(5s, 100, running: 2) == :reversed and bench.photo_saving() == 4500
  expect missed.after(5s, 100, running: 1) == :reversed and missed.photo_saving() == 2000
}

test "reversing a trial that the server never ran doesn't make its feature look free" {
  var bench = on_trial()
  expect bench.after(5s, 100, running: 1) == :reversed
  bench.after(30s, 100, running: 3)
  expect bench.photo_saving() == 2000
}

test "a reversal isn't blamed for the work that an edit brought back with it" {
  var bench = blacked_out()
  _ = bench.time_to_restore()
  bench.catalog.rank(Ranking { order: [], essential: ["recipes", "comments"] })
  expect bench.after(5s, 100) == :reversed
  costs = copy bench.costs
  bench.after(30s, 105)
  expect bench.costs == costs
}

test "the wait doubles with each reversal, up to the limit" {
  var bench = on_trial()
  for wait in [5m, 10m, 20m, 40m, 1h, 1h] {
    expect bench.after(10s, 100) == :reversed
    expect bench.time_to_restore() == wait
  }
}

test "passing a trial forgets the wait, and a later overload isn't blamed on it" {
  var bench = on_trial()
  bench.after(10s, 100)
  _ = bench.time_to_restore()
  bench.after(2m, 50)
  expect bench.dimmer.holds.is_empty()
  expect bench.after(1s, 100) == :dimmed and bench.dimmer.holds.is_empty()
}

test "the wait grows even if the feature went lower, and passed a trial on its way back" {
  var bench = on_trial()
  for wait in [300, 600, 1200] {
    expect bench.after(10s, 100) == :reversed and bench.dimmer.holds["photos"].wait == wait
    expect bench.after(30s, 5000) == :dimmed and bench.dimmer.plan.is_off("photos")
    while bench.dimmer.plan.mode("photos") != :full { _ = bench.time_to_restore() }
  }
}

test "a cheaper mode that fails and then passes doesn't end the wait of a better one" {
  var bench = on_trial()
  expect bench.after(10s, 100) == :reversed and bench.after(30s, 5000) == :dimmed
  while bench.dimmer.plan.is_off("photos") { _ = bench.time_to_restore() }

  expect bench.after(10s, 100) == :reversed
  while bench.dimmer.plan.mode("photos") != :full { _ = bench.time_to_restore() }

  expect bench.after(10s, 100) == :reversed and bench.dimmer.holds["photos"].wait == 1200
}

test "a cheaper mode's own wait ends when it passes" {
  var bench = blacked_out()
  _ = bench.time_to_restore()
  expect bench.after(10s, 100) == :reversed and bench.dimmer.holds.has("photos")
  while bench.dimmer.plan.is_off("photos") { _ = bench.time_to_restore() }

  bench.after(2m, 30)
  expect bench.dimmer.holds.is_empty()
}

test "others come back while one feature waits" {
  var bench = blacked_out()
  _ = bench.time_to_restore()
  waiting = copy bench.dimmer.trial?.feature
  bench.after(10s, 100)
  expect bench.time_to_restore() == 130s and bench.dimmer.trial?.feature != waiting
}

// The owner chose this, as NOTES.md says.
test "while one feature keeps failing its trials, one that isn't expected to fit gets none" {
  var bench = blacked_out()
  while bench.after(10s, 76) != :restored {}

  failing = copy bench.dimmer.trial?.feature
  for _ in 0..8 {
    expect bench.after(10s, 100) == :reversed
    while bench.after(10s, 76) != :restored {}

    expect bench.dimmer.trial?.feature == failing
  }
}

test "neither a lowered limit nor a clock that's set back leaves a wait over the limit" {
  var lowered = on_trial(), set_back = on_trial()
  lowered.after(10s, 100)
  lowered.policy = Policy { first_wait_seconds: 200, longest_wait_seconds: 200 }
  expect lowered.time_to_restore() == 200s

  set_back.after(10s, 100)
  set_back.after(-24h, 30)
  expect set_back.time_to_restore() == 5m
}

test "a reversal doesn't switch off what was marked essential during its trial" {
  var bench = blacked_out()
  _ = bench.time_to_restore()
  bench.catalog.rank(Ranking { order: [], essential: ["recipes", "photos"] })
  expect bench.dimmer.trial?.feature == "photos"
  bench.after(10s, 100)
  expect not bench.dimmer.plan.is_off("photos")
}

test "a restoration is still reversed if another feature was marked essential during its trial" {
  var bench = blacked_out()
  _ = bench.time_to_restore()
  bench.catalog.rank(Ranking { order: [], essential: ["recipes", "search"] })
  if each(true, false) { expect bench.after(5s, 10) == :adjusted }

  expect bench.after(5s, 100) == :reversed
  expect bench.dimmer.plan.is_off("photos") and not bench.dimmer.plan.is_off("search")
}

test "an essential mark in a spike brings back that feature's needs, and ends no wait" {
  var bench = blacked_out()
  _ = bench.time_to_restore()
  expect bench.after(10s, 100) == :reversed
  holds = copy bench.dimmer.holds
  bench.catalog.rank(Ranking { order: [], essential: ["recipes", "ratings"] })
  expect bench.after(each(1s, 2h), each(10, 5000)) == :adjusted
  expect bench.dimmer.plan == plan_of([("photos", :off), ("search", :off)])
  expect bench.dimmer.holds == holds and bench.dimmer.trial is none
}

test "a feature that's marked essential during its trial still goes back to its cheapest mode" {
  var bench = on_trial()
  bench.catalog.rank(Ranking { order: [], essential: ["recipes", "photos"] })
  expect bench.after(5s, 100) == :reversed and bench.dimmer.plan == small_photos
}

// ## Restarts

test "a restart fails a trial whatever it reads, however late, and teaches nothing" {
  var bench = on_trial()
  expect bench.after(each(1s, 119s, 24h), each(20, 100), running: 0) == :reversed
  expect bench.dimmer.plan == small_photos and bench.dimmer.holds["photos"].wait == 300
  bench.after(30s, 15, running: 3)
  expect bench.costs == Costs {}
}

test "after a restart on trial, the calm starts at the next check-in" {
  var bench = blacked_out()
  _ = bench.time_to_restore()
  expect bench.after(10s, 10, running: 0) == :reversed and bench.after(1h, 10) is none
  expect bench.after(119s, 10) is none and bench.after(1s, 10) == :restored
}

test "a restart outside a trial costs no wait and no calm" {
  var bench = blacked_out()
  expect bench.after(90s, 10, running: 0) is none and bench.dimmer.holds.is_empty()
  expect bench.after(30s, 10, running: 1) == :restored
}

test "a restart whose reversal is lost on the way only counts once" {
  var bench = on_trial()
  expect bench.after(10s, 20, running: 0) == :reversed and bench.after(10s, 20, running: 0) is none
  expect bench.dimmer.holds["photos"].wait == 300
}

test "an edit doesn't save a restoration from a restart" {
  var bench = blacked_out()
  _ = bench.time_to_restore()
  bench.catalog.rank(Ranking { order: [], essential: ["recipes", "search"] })
  expect bench.after(5s, 10, running: 0) == :reversed
  expect bench.dimmer.plan.is_off("photos") and not bench.dimmer.plan.is_off("search")
}

test "if an edit has left a restart's reversal nothing to take back, nothing else goes" {
  var bench = on_trial()
  bench.catalog.put("photos", samples.feature(`{"cost_percent":30}`))
  expect bench.after(30s, 20, running: 0) is none and bench.dimmer.plan == Plan {}
  expect bench.dimmer.holds.has("photos") and bench.dimmer.trial is none
}

test "a clock that's set back doesn't hold up relief for a server that never settles" {
  var bench = dimmed()
  expect bench.after(10s, 90, running: 0) is none and bench.after(-24h, 90, running: 0) is none
  expect bench.after(59s, 90, running: 0) is none and bench.after(1s, 90, running: 0) == :dimmed
}

// ## Strays

test "a restoration that's due at a stray waits to see what comes of it" {
  var bench = dimmed()
  bench.policy.slow_readings = 2
  expect bench.after(10m, 30) is none and bench.after(2m, 30, 1200) is none
  (response, change) = each((100, ChangeKind.restored), (1200, ChangeKind.dimmed))
  expect bench.after(15s, 30, response) == change
}

test "a stray doesn't fail a trial, but the overload that follows does" {
  var bench = on_trial()
  bench.policy.slow_readings = 2
  expect bench.after(45s, 30, 1200) is none and bench.photo_saving() == 2000
  expect bench.after(15s, 30, 1200) == :reversed
}

test "a trial whose time is up at a stray passes at the next quick reading" {
  var bench = on_trial()
  bench.policy.slow_readings = 3
  expect bench.after(120s, 30, 1200) is none and bench.dimmer.trial is not none
  expect bench.after(15s, 30) is none and bench.dimmer.trial is none
}

test "a clock that's set back between strays doesn't pass a trial" {
  var bench = on_trial()
  bench.policy.slow_readings = 3
  for pause in [15s, -24h] { expect bench.after(pause, 30, 1200) is none }

  expect bench.after(15s, 30, 1200) == :reversed
}

test "a restart fails a trial at a stray too, and nothing else goes" {
  var bench = on_trial()
  bench.policy.slow_readings = 2
  expect bench.after(45s, 30, 9000, running: 0) == :reversed and bench.dimmer.plan == small_photos
}

test "an edit takes effect at a stray, which doesn't have to pay for it" {
  var bench = without_search()
  bench.policy.slow_readings = 2
  bench.catalog.rank(Ranking { order: [], essential: ["recipes", "search"] })
  expect bench.after(30s, 30, 9000) == :adjusted and bench.dimmer.plan == small_photos
}

// ## Edits don't hold up relief

fn without_search() -> Bench {
  var bench = Bench {}
  bench.after(0s, 110)
  expect bench.dimmer.plan == plan_of([("photos", :cheaper("small")), ("search", :off)])
  bench
}

test "a settled server gives up enough to pay for a feature that's newly essential" {
  var bench = without_search()
  bench.catalog.rank(Ranking { order: [], essential: ["recipes", "search"] })

  // One more step would do for this reading, but not with the search on top of it.
  expect bench.after(10m, 86) == :adjusted
  expect bench.dimmer.plan == plan_of([("photos", :off), ("comments", :off), ("ratings", :off)])
}

test "removing a feature that's off doesn't put off the next dimming" {
  var bench = without_search()
  bench.catalog.remove("search")
  expect bench.after(30s, 500) == :dimmed and bench.dimmer.plan.is_off("photos")
}

test "removing a feature is only a change where it's in a cheaper mode" {
  var bench = without_search()
  name = each("ratings", "photos", "search")
  bench.catalog.remove(name)
  expect bench.after(10s, 70) == if name == "photos" { some(ChangeKind.adjusted) } else { none }
}

test "what a removed feature saved isn't credited to those that went with it" {
  var bench = without_search()
  bench.catalog.remove("search")
  bench.after(30s, 66)
  expect bench.photo_saving() == 2000
}

test "a restoration that's lost on the way, and then removed, teaches its successor nothing" {
  var bench = on_trial()
  bench.catalog.remove("photos")
  expect bench.after(15s, 30, running: 1) is none
  bench.catalog.put("photos", samples.feature(samples.photos))
  expect bench.after(30s, 30, running: 2) is none and bench.costs == Costs {}
}

test "if an edit has switched something off, that settles before more goes" {
  var bench = without_search()
  bench.catalog.put("ratings", samples.feature(`{"cost_percent":5,"needs":["search"]}`))
  expect bench.after(30s, 500) == :adjusted
  expect bench.dimmer.plan
    == plan_of([("photos", :cheaper("small")), ("search", :off), ("ratings", :off)])
}

test "if an edit has left a reversal nothing to take back, something else goes at once" {
  var bench = on_trial()
  bench.catalog.put("photos", samples.feature(`{"cost_percent":30}`))
  bench.catalog.rank(Ranking { order: [], essential: ["recipes", "photos"] })
  expect bench.after(30s, 500) == :dimmed and bench.dimmer.plan.is_off("search")
  expect bench.dimmer.holds.has("photos") and bench.dimmer.trial is none
}

// ## Old data

test "a trial that was saved before there were pools goes on from where it was" {
  var bench = Bench {}
  reading = Reading { load_percent: 30, response_ms: 100 }
  before = Sample { plan: small_photos, reading }
  saved = DimmerV1 {
    revision: 2,
    trial: Trial { feature: "photos", previous: small_photos },
    changed_at: bench.now,
    unmeasured: Unmeasured { kind: :restored, at: bench.now, before },
  }

  (bench.dimmer, bench.members["a"]) = saved.split(reading, bench.now)
  expect bench.after(119s, 50, running: 2) is none and bench.photo_saving() == 3000
  if each(true, false) {
    expect bench.after(0s, 20, running: 0) == :reversed
  } else {
    expect bench.after(1s, 50, running: 2) is none and bench.dimmer.trial is none
  }
}

test "a silent member whose row doesn't say if it was put off is judged by its reading" {
  now = Moment.from_seconds(1_800_000_000)
  reading = Reading { load_percent: each(70, 150), response_ms: 100 }
  saved = Member { reading, seen_at: now, revision: 1, changed_at: now }
  expect saved.keeps_pool_timer(Policy {}, 1, now + 1h) == (reading.load_percent == 150)
}
