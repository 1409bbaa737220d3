fn overload(load_percent: Amount, response_ms: Amount) -> Gauge? {
  Policy {}.overload(Reading { load_percent, response_ms }, slow_in_a_row: each(0, 1))
}

test "a server is overloaded once it's past either limit" {
  expect overload(85, 1000) is none
  expect overload(86, 1000) == :load
  expect overload(85, 1001) == :response
  expect overload(86, 9000) == :load
}

test "the wait doubles up to the limit" {
  var waits: List<Seconds> = []
  for _ in 0..6 { waits.push(Policy {}.next_wait(waits.last())) }

  expect waits == [300, 600, 1200, 2400, 3600, 3600]
}

test "a wait from before the limits changed is brought within them" {
  expect Policy {}.next_wait(10) == 300 and Policy {}.next_wait(86_400) == 3600
}

expect Policy {}.target(:load) == 77 and Policy { max_load_percent: 1 }.target(:load) == 1
