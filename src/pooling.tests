// How a dimmer treats several servers. pools.tests tries pools on the real service.
import ./bench { Bench }
import ./catalog { Ranking }
import ./costs { Costs }
import ./policy { Policy }

// At 0, a caused the pool's photos to be made small. At 5, b was told, and its relief was put off.
fn dimmed() -> Bench {
  var bench = Bench {}
  expect bench.at(0, "a", 90) == :dimmed and bench.at(5, "b", 90) is none
  bench
}

// The same, but b has since been within its limits, so it only keeps the timer while it's present.
fn eased() -> Bench {
  var bench = dimmed()
  expect bench.at(5, "b", 70) is none
  bench
}

// ## Relief

test "any member's overload dims a pool that has never changed, even a newcomer's" {
  var bench = Bench {}
  expect bench.at(0, "a", 40) is none and bench.at(1, each("a", "b"), 90) == :dimmed
}

test "a member that was silent through a change settles from when it's told" {
  var bench = Bench {}
  bench.at(0, "b", 40)
  expect bench.at(1, "a", 90) == :dimmed
  expect bench.at(600, "b", 90) is none and bench.at(629, "b", 90) is none
  expect bench.at(630, "b", 90) == :dimmed
}

test "a newcomer hasn't settled just because it reports the pool's revision" {
  var bench = eased()
  expect bench.at(600, "a", 70) is none and bench.at(601, "c", 300, running: 1) is none
}

test "only the server that caused a change measures it" {
  var bench = dimmed()
  bench.at(35, "b", 20)
  expect bench.costs == Costs {}
  bench.at(40, "a", 54)
  expect bench.photo_saving() == 3000
}

test "a change isn't measured once another member has caused the next" {
  var bench = dimmed()
  expect bench.at(35, "b", 90) == :dimmed
  bench.at(40, "a", 20)
  bench.at(70, "a", 20)
  expect bench.costs == Costs {}
}

test "the timer runs while an unsettled member is present, and is dropped once it isn't" {
  var kept = eased(), dropped = eased()
  expect kept.at(64, "a", 70) is none and kept.at(66, "c", 300) == :dimmed
  expect dropped.at(65, "a", 70) is none and dropped.at(66, "c", 300) is none
}

test "a silent member whose overload was put off keeps the timer, however long it's gone" {
  var bench = dimmed()
  bench.policy.max_load_percent = each(85, 95)
  expect bench.at(9000, "a", 70) is none and bench.at(9001, "c", 300) == :dimmed
}

test "it keeps no timer that began after the modes had changed" {
  var bench = dimmed()
  expect bench.at(30, "a", 90) == :dimmed
  expect bench.at(35, "c", 90) is none and bench.at(40, "c", 70) is none
  expect bench.at(100, "a", 70) is none and bench.at(101, "d", 300) is none
}

test "an unsettled overload that got its relief keeps no timer" {
  var bench = dimmed()
  expect bench.at(65, "b", 90, running: 0) == :dimmed and bench.at(70, "a", 90) is none
  expect bench.at(130, "a", 70) is none and bench.at(131, "c", 300) is none
}

test "a stray keeps no timer, even if today's settings would make it an overload" {
  var bench = dimmed()
  bench.policy.slow_readings = 2
  expect bench.at(10, "b", 70, response_ms: 1200) is none
  bench.policy.slow_readings = each(1, 2)
  expect bench.at(70, "a", 70) is none and bench.at(71, "c", 300) is none
}

test "the timer is dropped once every member has settled" {
  var bench = dimmed()
  expect bench.at(35, "b", 70) is none and bench.at(40, "a", 70) is none
  expect bench.at(70, "c", 300) is none
}

test "a settled member with nothing left to give starts no timer" {
  var bench = Bench {}
  bench.catalog.rank(Ranking { order: [], essential: bench.catalog.features.keys() })
  expect bench.at(0, "a", 900) == :dimmed and bench.at(25, "b", 40) is none
  expect bench.at(30, "a", 900) is none

  bench.catalog.rank(Ranking { order: [], essential: [] })
  expect bench.at(90, "c", 900) is none
}

test "how long a member stays present is the site's setting" {
  var bench = eased()
  bench.policy = Policy { silent_seconds: 600 }
  expect bench.at(604, "a", 70) is none and bench.at(606, "c", 300) == :dimmed
}

test "a member that takes so long to restart that its timer is dropped is still relieved" {
  var bench = eased()
  expect bench.at(70, "a", 70) is none and bench.at(80, "b", 300, running: 0) is none
  expect bench.at(85, "b", 70) is none
  expect bench.at(145, "a", 70) is none and bench.at(150, "c", 300) is none
  expect bench.at(155, "b", 300, running: 0) == :dimmed
  expect bench.at(160, "b", 300, running: 0) is none
}

test "a member's own timer is dropped when it settles, or the modes change" {
  var bench = eased()
  expect bench.at(70, "a", 70) is none and bench.at(80, "b", 300, running: 0) is none
  if each(true, false) {
    expect bench.at(110, "b", 70) is none
  } else {
    expect bench.at(110, "a", 90) == :dimmed
  }

  expect bench.at(155, "b", 300, running: 0) is none
}

test "a stray starts neither the pool's timer nor a member's own" {
  var bench = Bench {}
  bench.policy.slow_readings = 3
  expect bench.at(0, "b", 40) is none and bench.at(1, "a", 90) == :dimmed
  expect bench.at(70, "b", 40, response_ms: 1200, running: 0) is none
  expect bench.at(130, "b", 300, running: 0) is none
}

// ## Coming back

// Both have settled, too late to measure anything, and have been calm since 400.
fn calm() -> Bench {
  var bench = dimmed()
  expect bench.at(400, "a", 30) is none and bench.at(400, "b", 30) is none
  bench
}

test "the calm waits for an overloaded member to recover, or to fall silent" {
  var bench = dimmed()
  expect bench.at(400, "c", 90) == :dimmed and bench.at(410, "a", 10) is none
  began = each(420, 460)
  expect bench.at(began, if began == 420 { "c" } else { "a" }, 10) is none
  expect bench.at(began + 119, "a", 10) is none and bench.at(began + 120, "a", 10) == :restored
}

test "even a newcomer's overload ends the calm" {
  var bench = calm()
  expect bench.at(500, "c", 90) is none and bench.at(510, "c", 30) is none
  expect bench.at(629, "a", 30) is none and bench.at(630, "a", 30) == :restored
}

test "nothing comes back while a lowered limit leaves a member overloaded" {
  var bench = calm()
  expect bench.at(510, "b", 30, response_ms: 900) is none
  bench.policy = Policy { max_response_ms: 800 }
  expect bench.at(520, "a", 30) is none
}

test "another member's stray doesn't end the calm, unless `slow_readings` is lowered to its count" {
  var bench = calm()
  bench.policy.slow_readings = 10
  for seconds in [500, 510] { expect bench.at(seconds, "b", 30, response_ms: 1200) is none }

  bench.policy.slow_readings = each(1, 2, 3)
  expect (bench.at(520, "a", 30) == :restored) == (bench.policy.slow_readings == 3)
}

test "a member that hasn't settled begins no restoration" {
  var bench = calm()
  expect bench.at(520, "c", 30) is none and bench.at(521, "b", 30, running: 0) is none
  expect bench.at(522, "a", 30) == :restored
}

test "a restoration has to fit the highest load and response time, whoever has them" {
  var bench = Bench {}
  bench.at(0, "a", 40, 1100)
  bench.at(30, "a", 40, 500)
  (load, response) = each((76, 100), (10, 800))
  expect bench.at(140, "b", load, response) is none and bench.at(150, "a", 40, 400) is none
  expect bench.at(199, "a", 40, 400) is none and bench.at(200, "a", 40, 400) == :restored
}

// Full photos are on trial. At 520 a was told so, and at 530 b was.
fn on_trial() -> Bench {
  var bench = calm()
  expect bench.at(520, "a", 30) == :restored and bench.at(530, "b", 30) is none
  bench
}

fn Bench.is_on_trial(self) -> Bool { @dimmer.trial is not none }

test "any member's overload or restart reverses a trial, and the wait grows once" {
  var bench = on_trial()
  (name, load, running) = each(("b", 90, 2), ("b", 20, 0), ("c", 90, 0))
  expect bench.at(535, name, load, running: running) == :reversed
  expect bench.at(536, "a", load, running: running) is none
  expect bench.dimmer.holds["photos"].wait == 300
}

test "a member that was last given revision 0 hasn't restarted by reporting it" {
  var bench = Bench {}
  bench.at(0, "b", 30)
  expect bench.at(0, "a", 90) == :dimmed and bench.at(400, "a", 30) is none
  expect bench.at(520, "a", 30) == :restored
  expect bench.at(530, each("b", "c"), 30) is none and bench.is_on_trial()
}

test "a failed trial only teaches a cost if it fails on the server that began it" {
  var own = on_trial(), other = on_trial()
  expect own.at(535, "a", 100) == :reversed and own.photo_saving() == 4500
  expect other.at(535, "b", 100) == :reversed and other.photo_saving() == 2000
}

test "a trial waits for a member until it falls silent, and may then pass at anyone's check-in" {
  var bench = on_trial()
  for (seconds, name) in [(600, "b"), (640, "a"), (659, "a")] { bench.at(seconds, name, 30) }

  expect bench.is_on_trial()
  bench.at(660, each("a", "c"), 30)
  expect not bench.is_on_trial()
}

test "a trial doesn't wait for a member that came after it began" {
  var bench = on_trial()
  for (seconds, name) in [(630, "c"), (640, "a"), (650, "b")] { bench.at(seconds, name, 30) }

  expect not bench.is_on_trial()
}

test "if all the first members have gone, a newcomer has to run the whole trial" {
  var bench = on_trial()
  bench.at(1000, "c", 30)
  bench.at(1119, "c", 30)
  expect bench.is_on_trial()
  bench.at(1120, "c", 30)
  expect not bench.is_on_trial()
}

test "a member whose reply was lost runs the trial from when it got it" {
  var bench = on_trial()
  bench.at(545, "b", 30, running: 1)
  for (seconds, name) in [(600, "b"), (640, "a"), (664, "b")] { bench.at(seconds, name, 30) }

  expect bench.is_on_trial()
  bench.at(665, "b", 30)
  expect not bench.is_on_trial()
}

test "a trial waits to see what comes of a member's strays" {
  var bench = on_trial()
  bench.policy.slow_readings = 3
  bench.at(635, "b", 30)
  for seconds in [650, 665] { bench.at(seconds, "b", 30, response_ms: 1200) }

  bench.at(670, "a", 30)
  expect bench.at(680, "b", 30, response_ms: 1200) == :reversed
}

test "once a member has run a trial, its strays don't hold that up" {
  var bench = on_trial()
  bench.policy.slow_readings = 3
  for (seconds, name) in [(600, "b"), (640, "a")] { bench.at(seconds, name, 30) }

  bench.at(645, "a", 30, response_ms: 1200)
  bench.at(650, "b", 30)
  expect not bench.is_on_trial()
}

test "a trial waits for a newcomer's strays, unless they began after its time was up" {
  var bench = on_trial()
  bench.policy.slow_readings = 2
  bench.at(600, "b", 30)
  began = each(639, 640)
  bench.at(began, "c", 30, response_ms: 1200)
  for (seconds, name) in [(640, "a"), (650, "b")] { bench.at(seconds, name, 30) }

  expect bench.is_on_trial() == (began == 639)
  expect (bench.at(655, "c", 30, response_ms: 1200) == :reversed) == (began == 639)
}

test "a trial doesn't wait for the strays of a member that has fallen silent" {
  var bench = on_trial()
  bench.policy.slow_readings = 2
  bench.at(600, each("b", "c"), 30, response_ms: 1200)
  bench.at(659, "a", 30)
  expect bench.is_on_trial()
  bench.at(660, "a", 30)
  expect not bench.is_on_trial()
}
