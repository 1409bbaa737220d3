// Reads what earlier builds saved.
part of dimmer

// Whether its latest check-in was an overload that had to wait. An older row is judged by its
// reading under today's settings, which is why that can't be done once, as the row is loaded.
fn Member.was_put_off(self, policy: Policy) -> Bool {
  @recorded_put_off else (not @was_settled and @overload(policy) is not none)
}

// Before there were pools, a dimmer also held its one server's part.
pub type DimmerV1 {
  plan: Plan = Plan {},
  revision: Size = 0,
  trial: Trial? = none,
  holds: Map<Text, Hold> = Map(),
  changed_at: Moment = Moment.epoch(),
  calm_since: Moment? = none,
  unmeasured: Unmeasured? = none,
  put_off_since: Moment? = none,
}

pub DimmerV1 is store.Row

pub fn DimmerV1.split(take self, reading: Reading, seen_at: Moment) -> (Dimmer, Member) {
  DimmerV1 { plan, revision, trial, holds, changed_at, calm_since, unmeasured, put_off_since } =
    take self
  (
    Dimmer { plan, revision, trial, holds, calm_since, pool_timer: put_off_since },
    Member { reading, seen_at, revision, changed_at, unmeasured },
  )
}
