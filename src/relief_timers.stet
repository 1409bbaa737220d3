// Relief is put off while an overloaded server settles, but one that keeps restarting or missing
// its replies may never settle. So two timers limit that, and an overload is relieved once either
// is up.
// - The pool's timer starts when any member's relief is put off.
// - A member that looks healthy just before each crash could lose the pool's timer every time. So
//   once it has come back from a silence, it has a timer of its own too.
//
// A timer is kept as the time when it started, or none. A change of modes drops both.
part of dimmer

fn is_timer_up(policy: Policy, timer: Moment?, now: Moment) -> Bool {
  timer is some(since) and now - since >= Duration.from_seconds(policy.settle_seconds) * 2
}

// Starts a timer, or leaves it running. If the clock was set back, it starts again.
fn run_timer(edit timer: Moment?, now: Moment) { timer = min(timer else now, now) }

// `member` has just been recorded.
fn Dimmer.update_pool_timer(edit self, policy: Policy, member: Member, others: [Member]) {
  now = member.seen_at
  if member.was_settled and not others.any(it => it.keeps_pool_timer(policy, @revision, now)) {
    @pool_timer = none
  } else if @pool_timer is not none or member.was_put_off(policy) {
    run_timer(edit @pool_timer, now)
  }
}

// Whether it keeps the timer running, in a pool that's at this revision. One whose relief was put
// off does even if it's silent, since it may have crashed for lack of it.
fn Member.keeps_pool_timer(self, policy: Policy, revision: Size, now: Moment) -> Bool {
  if @was_settled { return false }
  @is_present(policy, now) or (@revision == revision and @was_put_off(policy))
}

// It has its new reading, but `revision` and `seen_at` are still those of its last check-in.
fn Member.update_own_timer(edit self, policy: Policy, revision: Size, now: Moment) {
  @has_lapsed = not @was_settled and (@has_lapsed or not @is_present(policy, now))
  if @revision != revision or @was_settled { @own_timer = none }
  if @own_timer is not none or (@has_lapsed and @was_put_off(policy)) {
    run_timer(edit @own_timer, now)
  }
}
