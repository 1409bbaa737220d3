// Reads what was saved before there were pools, when a dimmer also held its one server's part.
part of dimmer

pub type DimmerV1 {
  plan: Plan = Plan {},
  revision: Size = 0,
  trial: Trial? = none,
  holds: Map<Text, Hold> = Map(),
  changed_at: Moment = Moment.epoch(),
  calm_since: Moment? = none,
  unmeasured: Unmeasured? = none,
  put_off_since: Moment? = none,
}

pub DimmerV1 is store.Row

pub fn DimmerV1.split(take self, reading: Reading, seen_at: Moment) -> (Dimmer, Member) {
  DimmerV1 { plan, revision, trial, holds, changed_at, calm_since, unmeasured, put_off_since } =
    take self
  (
    Dimmer { plan, revision, trial, holds, calm_since, put_off_since },
    Member { reading, seen_at, revision, changed_at, unmeasured },
  )
}
