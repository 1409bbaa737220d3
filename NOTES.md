# Notes

README.md explains the words that are used here.

## Rules that must always hold
1. A feature that I marked essential is never switched off.
2. No feature stays on while something that it needs is off.
3. A restoration that brings the overload back, or that the server restarts under, is reversed.
4. After that, the wait before it's tried again grows, but never past the limit that I set.
5. Features are restored one at a time, and never while the server is overloaded. An edit brings
   back only what now has to be on or has lost its mode, and saves nothing else from a reversal.
6. An overloaded server gets the relief that it needs, and I lose little for it. No mix of restarts
   and lost replies keeps relief from it for ever, and relief that was put off for a member isn't
   lost because it falls silent.
7. Nobody else can see or change my site.
8. With a code set, nobody joins without it.
9. A pool's members are told the same modes. Two replies differ only if a listed change or an edit
   came between them.
10. Every rule that must hold for a server holds for a pool, however its members come and go. A pool
    of one behaves just like a server alone.
11. A load over its limit is always an overload. With `slow_readings` at 1, no reading is a stray.
12. One server's readings never add to another's count, and a restart that the service can see never
    lowers it.
13. Removing a feature that's off never makes relief, or the end of another feature's trial, come
    later.
14. No estimate is ever learned from a reading under 10.

## Other rules

### Users
- An owner can add any user as a maintainer without asking.
- A request to join without the right code gets 403 `wrong_code` even if its body can't be parsed,
  and doesn't use up the limit on sign-ups.

### Features and edits
- An essential feature may run in a cheaper mode.
- Worth rises evenly by rank. The last feature is worth 1, the one above it 2, and so on, so one
  dear feature may go in place of several lesser ones. Unranked features come last, in order of
  name.
- Each mode has to cost less than the one before it, and be worth no more.
- A ranking, or a feature's needs, can only name features that are recorded. Features can't need
  each other in a circle, and one that's essential or needed can't be removed.
- An edit is applied at the pool's next check-in. What now has to be on comes back at once, in its
  cheapest mode, and what now lacks a need goes off. If that check-in is a settled server's
  overload, it also gives up enough to pay for what came back, unless the edit or a reversal has
  already taken something away.
- An edit that changes what runs has to settle like any other change, and members run any trial
  afresh. Removing a feature that's in a cheaper mode is such an edit, and makes a revision. Work
  that's added by removing a mode is only relieved once the server has settled.
- Removing a feature that's off lists no change. Replies just stop naming it.
- Recording a removed feature again makes no revision. It gets its rank back, unless the ranking was
  replaced in between.

### Readings
- Check-ins ignore the idempotency-key header, so that a repeat gets today's modes. A repeat of a
  slow reading adds to the count again.
- Each member settles on its own, from the reply that gave it the pool's latest modes, even if it
  leaves out `revision`. One that reports any other revision, as after a restart or a lost reply, is
  sent its modes again, and its settling starts over.
- A slow reading adds to the count whatever the load, and whether or not the server has settled.
  Silence and a change of modes leave the count as it was. A new server's is 0.
- A stray can begin the calm, and can find a server settled, but isn't listed as a change's `after`.
  An edit, or a restart during a trial, takes effect at a stray as at any check-in.
- A member's latest reading is judged by today's settings. So if a limit or `slow_readings` is
  lowered until a present member's is an overload, the calm ends. A slow reading that didn't add to
  the count when it came is taken as the first in a row, unless it came at a restart that kept a
  higher count.
- Silence alone isn't an overload, and a silent server is calm if its last reading was. A member's
  silence or departure takes effect at the pool's next check-in. If that's an overload, it still
  fails the trial, or finds the timer running.

### Timers
- An overload is put off if it finds its server unsettled and doesn't change the modes. That's
  decided when it comes, and no later setting alters it.
- The pool has one timer, which any member's put-off overload starts. It's dropped when the modes
  change, or when every present member's latest check-in found it settled, unless a silent member's
  latest was put off under the same modes. Once it's up, any member's overload dims the pool,
  whatever revision that reports.
- A member that has come back from a silence also has a timer of its own. Its next put-off overload
  starts that, and only its own settling or a change of modes drops it.

### Restorations and trials
- The calm begins at a check-in that leaves no present member overloaded. Any member's overload ends
  it, and so does a failed trial. A restart outside a trial fails nothing.
- A restoration begins only at a settled member's check-in. It's fitted to the highest load and the
  highest response time among the present members' latest readings, strays included.
- Restorations that are expected to stay within 90% of the limits go first, by value for cost. A
  reversed one is tried again when its wait is over and the pool is calm, whatever is expected.
- Any other is only tried after a calm of `longest_wait_seconds`. So while one feature keeps
  failing, another whose cost is overestimated stays dimmed until the spike is over.
- A trial ends only at a check-in, so an overload or a restart after a long silence still fails it.
  It passes once some member, and every present one that was in the pool when it began, has run it
  for `trial_seconds` and then checked in with a reading that isn't a stray.
- A trial also goes on during the strays of any present member, even a newcomer, if the check-in
  before them, or its first, came within `trial_seconds` of the restoration. Other strays don't hold
  it up.
- A feature has one wait, which holds up all of its modes. It's reset once the best mode that has
  failed passes a trial, or the feature is removed. If an edit has left a reversal nothing to take
  back, the wait still grows, but no `reversed` change is listed.

### Estimates
- A measurement moves an estimate halfway. The measured drop is taken as a share of 100% less what
  was already saved, or of 5% if that's more, even if the estimates add up to over 100%.
- An overload early in a trial teaches a cost, if the server was running the trial's modes. No other
  reading does from a server that hasn't settled, even if its timer is up, or that has restarted.
- A load or a response time under 10, on either side of a change, teaches nothing about that kind of
  cost, but is still listed as the change's `after`. Response times teach nothing while the load is
  over its limit.
- Nothing is learned from a reading that comes over five minutes after the change settled, or if the
  dimmer modes read over 10% worse. Nor is it from a change that also brought something back for an
  edit, or once one of its modes, or a feature that was off on either side of it, has been removed.
- Changing a feature's guessed costs or its modes' names forgets what was learned about it.
