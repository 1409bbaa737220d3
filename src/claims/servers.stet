// What a check-in shows of its server, and what has to be recorded of it. The other claims are
// written in these words.
part of dimmer

// A check-in, with its pool and its server as they were just before it.
spec data Arrival {
  dimmer: Dimmer,
  member: Member,
  others: List<Member>,
  policy: Policy,
  report: Report,
}

spec fn Arrival.is_overload(self) -> Bool {
  is_overloaded(@policy, @report.reading, @member.slow_in_a_row + 1)
}

spec fn Arrival.is_stray(self) -> Bool {
  is_over_a_limit(@policy, @report.reading) and not @is_overload()
}

// A server that has never been given a later revision than 0 shows no restart by reporting it.
spec fn Arrival.is_restart(self) -> Bool { @report.running == 0 and @member.revision > 0 }

// The server is overloaded, or has restarted during a trial.
spec fn Arrival.is_setback(self) -> Bool {
  @is_overload() or (@dimmer.trial is not none and @is_restart())
}

// The server has been given the latest modes, and is running them, as far as it says.
spec fn Arrival.is_up_to_date(self) -> Bool {
  @member.revision == @dimmer.revision
    and (@report.running is none or @report.running == @dimmer.revision)
}

spec fn Arrival.has_run_for(self, seconds: Int, by: Moment) -> Bool {
  @is_up_to_date() and (by - @member.changed_at).ms() >= seconds * 1000
}

spec fn Arrival.has_settled(self) -> Bool { @has_run_for(@policy.settle_seconds, @report.at) }

spec fn Arrival.is_back_from_silence(self) -> Bool {
  @member.has_lapsed or not is_heard_from(@member, @policy, @report.at)
}

// The latest reading of a member that's present is an overload.
spec fn has_overloaded(others: [Member], policy: Policy, now: Moment) -> Bool {
  opaque
  any it in others {
    is_heard_from(it, policy, now) and is_overloaded(policy, it.reading, it.slow_in_a_row)
  }
}

// Only its own response times count, whatever else happens.
spec fn Arrival.slow_count_after(self) -> Int {
  if @report.reading.response_ms > @policy.max_response_ms { return @member.slow_in_a_row + 1 }
  if @is_restart() { @member.slow_in_a_row } else { 0 }
}

spec fn Arrival.doubt_after(self) -> Moment? {
  if not @is_stray() { return none }
  some(min(@member.in_doubt_since else @member.seen_at, @report.at))
}

// Only a new plan, or a server that lacks the latest one, starts the settling time again.
spec fn Arrival.changed_at_after(self, is_change: Bool) -> Moment {
  if not is_change and @is_up_to_date() { min(@member.changed_at, @report.at) } else { @report.at }
}

// Calm is counted from the first reading since the last setback that leaves no member overloaded.
spec fn Arrival.calm_since_after(self) -> Moment? {
  if @is_setback() or has_overloaded(@others, @policy, @report.at) { return none }
  some(min(@dimmer.calm_since else @report.at, @report.at))
}

// What later check-ins will know of this one.
spec fn Arrival.is_recorded(self, dimmer: Dimmer, member: Member, is_change: Bool) -> Bool {
  member.reading == @report.reading
    and member.seen_at == @report.at
    and member.revision == dimmer.revision
    and member.joined_under == @member.joined_under
    and member.slow_in_a_row == @slow_count_after()
    and member.in_doubt_since == @doubt_after()
    and member.changed_at == @changed_at_after(is_change)
    and member.was_settled == @has_settled()
    and member.has_lapsed == (not @has_settled() and @is_back_from_silence())
    and dimmer.calm_since == @calm_since_after()
}

// Crashing doesn't make a slow server look healthy.
spec fn Arrival.keeps_count_at_restart(self, member: Member) -> Bool {
  if @is_restart() { member.slow_in_a_row >= @member.slow_in_a_row }
}
