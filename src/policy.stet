// When a site's servers count as overloaded, and how patient to be with them.
import json { Json }

// The two things that a server can have too much of.
pub type Gauge = load | response

// The upper bounds are far above any real reading, and keep the arithmetic from overflowing.
pub type Amount = Int where 0 <= it <= 10_000_000
pub type Limit = Int where 1 <= it <= 10_000_000
pub type Seconds = Int where 1 <= it <= 31_536_000

pub type SlowReadings = Int where 1 <= it <= 10

// `load_percent` is a share of the server's capacity, and is over 100 when work is queueing.
pub data Reading is Json {
  load_percent: Amount,
  response_ms: Amount,
  requests_per_minute: Amount? = none,
}

pub fn Reading.on(self, gauge: Gauge) -> Amount {
  match gauge {
    :load => @load_percent
    :response => @response_ms
  }
}

pub data Policy {
  max_load_percent: Limit = 85,
  max_response_ms: Limit = 1000,
  settle_seconds: Seconds = 30,  // how long a change takes to show in the readings
  calm_seconds: Seconds = 120,   // how long without overload before anything is restored
  trial_seconds: Seconds = 120,  // how long an overload is blamed on a restoration
  first_wait_seconds: Seconds = 300,
  longest_wait_seconds: Seconds = 3600,
  silent_seconds: Seconds = 60,     // how long a pool's member is still present without checking in
  slow_readings: SlowReadings = 1,  // how many slow responses in a row make an overload
}
  where settle_seconds <= trial_seconds, "settle_seconds can't be more than trial_seconds",
    first_wait_seconds <= longest_wait_seconds,
    "first_wait_seconds can't be more than longest_wait_seconds"

pub Policy is Json

fn Policy.limit(self, gauge: Gauge) -> Limit {
  match gauge {
    :load => @max_load_percent
    :response => @max_response_ms
  }
}

// Aiming a tenth below the limit leaves room for the next ripple.
pub fn Policy.target(self, gauge: Gauge) -> Limit { @limit(gauge) - @limit(gauge) / 10 }

pub fn Policy.is_slow(self, reading: Reading) -> Bool { reading.response_ms > @max_response_ms }

// `slow_in_a_row` is the server's count, with this reading. That's 0 for a slow one if the limit
// has been lowered since, or it was saved before there were counts.
pub fn Policy.is_stray(self, reading: Reading, slow_in_a_row: Size) -> Bool {
  @is_slow(reading)
    and reading.load_percent <= @max_load_percent
    and max(slow_in_a_row, 1) < @slow_readings
}

// Returns the gauge that's over its limit, unless the reading is a stray. If both are, the load is
// taken to be the cause.
pub fn Policy.overload(self, reading: Reading, slow_in_a_row: Size) -> Gauge? {
  claim (result is not none) == is_overloaded(self, reading, slow_in_a_row)
  claim (result == :load) == (reading.load_percent > @max_load_percent)
  claim if @slow_readings == 1 { (result is not none) == is_over_a_limit(self, reading) }

  if @is_stray(reading, slow_in_a_row) { return none }
  Gauge.all.first_where(gauge => reading.on(gauge) > @limit(gauge))
}

pub spec fn is_over_a_limit(policy: Policy, reading: Reading) -> Bool {
  reading.load_percent > policy.max_load_percent or reading.response_ms > policy.max_response_ms
}

// With `slow_readings` at 1, a slow reading is an overload even if its count is 0, as it is when
// the limit has been lowered since, or the row was saved before there were counts.
pub spec fn is_overloaded(policy: Policy, reading: Reading, slow_in_a_row: Int) -> Bool {
  reading.load_percent > policy.max_load_percent
    or (reading.response_ms > policy.max_response_ms
      and (policy.slow_readings == 1 or slow_in_a_row >= policy.slow_readings))
}

// How long to leave a feature alone once its restoration has been reversed. `previous` is the wait
// after its last reversal, unless it has passed a trial since.
pub fn Policy.next_wait(self, previous: Seconds?) -> Seconds {
  claim @first_wait_seconds <= result <= @longest_wait_seconds
  claim if previous is some(last) { result > last or result == @longest_wait_seconds }

  doubled = (previous else 0) * 2
  min(max(doubled, @first_wait_seconds), @longest_wait_seconds)
}
