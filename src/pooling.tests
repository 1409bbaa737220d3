// How a dimmer treats several servers. pools.tests has the ticket's cases, on the real service.
import ./catalog { Ranking }
import ./costs { Costs }
import ./dimmer { ChangeKind, Report }
import ./policy { Amount, Policy, Reading }
import ./samples { Pool, blog }

// A pool of the blog's servers. `revisions` has what each was last given.
type Bench { pool: Pool = Pool { catalog: blog() }, revisions: Map<Text, Size> = Map() }

// Checks a server in, this many seconds from the start.
fn Bench.at(
  edit self,
  seconds: Int,
  name: Str,
  load_percent: Amount,
  response_ms: Amount = 100,
  running: Size? = none,
) -> ignorable ChangeKind? {
  change = @pool.check_in(name, Report {
    reading: Reading { load_percent, response_ms },
    running: running else @revisions.get(name) else 0,
    at: Moment.from_seconds(1_800_000_000 + seconds),
  })

  @revisions[name] = @pool.dimmer.revision
  change
}

// At 0, a caused the pool's photos to be made small. At 5, b was told, and its relief was put off.
fn dimmed() -> Bench {
  var bench = Bench {}
  expect bench.at(0, "a", 90) == :dimmed and bench.at(5, "b", 90) is none
  bench
}

// ## Relief

test "any member's overload dims a pool that has never changed, even a newcomer's" {
  var bench = Bench {}
  expect bench.at(0, "a", 40) is none and bench.at(1, each("a", "b"), 90) == :dimmed
}

test "a member that was silent through a change settles from when it's told" {
  var bench = Bench {}
  bench.at(0, "b", 40)
  expect bench.at(1, "a", 90) == :dimmed
  expect bench.at(600, "b", 90) is none and bench.at(629, "b", 90) is none
  expect bench.at(630, "b", 90) == :dimmed
}

test "a newcomer hasn't settled just because it reports the pool's revision" {
  var bench = dimmed()
  expect bench.at(600, "a", 70) is none and bench.at(601, "c", 300, running: 1) is none
}

test "only the server that caused a change measures it" {
  var bench = dimmed()
  bench.at(35, "b", 20)
  expect bench.pool.costs == Costs {}
  bench.at(40, "a", 54)
  expect bench.pool.saving("photos") == 3000
}

test "a change isn't measured once another member has caused the next" {
  var bench = dimmed()
  expect bench.at(35, "b", 90) == :dimmed
  bench.at(40, "a", 20)
  bench.at(70, "a", 20)
  expect bench.pool.costs == Costs {}
}

test "the count runs while an unsettled member is present, and is dropped once it isn't" {
  var kept = dimmed(), dropped = dimmed()
  expect kept.at(64, "a", 70) is none and kept.at(66, "c", 300) == :dimmed
  expect dropped.at(65, "a", 70) is none and dropped.at(66, "c", 300) is none
}

test "the count is dropped once every member has settled" {
  var bench = dimmed()
  expect bench.at(35, "b", 70) is none and bench.at(40, "a", 70) is none
  expect bench.at(70, "c", 300) is none
}

test "a settled member with nothing left to give starts no count" {
  var bench = Bench {}
  bench.pool.catalog.rank(Ranking { order: [], essential: bench.pool.catalog.features.keys() })
  expect bench.at(0, "a", 900) == :dimmed and bench.at(25, "b", 40) is none
  expect bench.at(30, "a", 900) is none

  bench.pool.catalog.rank(Ranking { order: [], essential: [] })
  expect bench.at(90, "c", 900) is none
}

test "how long a member stays present is the site's setting" {
  var bench = dimmed()
  bench.pool.policy = Policy { silent_seconds: 600 }
  expect bench.at(604, "a", 70) is none and bench.at(606, "c", 300) == :dimmed
}
