# Notes

## Rules that must always hold
1. A feature that I marked essential is never switched off.
2. No feature stays on while something that it needs is off.
3. A restoration that brings the overload back, or that the server restarts under, is reversed.
4. After that, the wait before it's tried again grows, but never past the limit that I set.
5. Features come back one at a time, and never while the server is overloaded. An edit brings back
   only what now has to be on or has lost its mode, and saves nothing else from a reversal.
6. An overloaded server gets the relief that it needs, and I lose little for it. No mix of restarts
   and lost replies keeps relief from it for ever.
7. Nobody else can see or change my site.
8. With a code set, nobody joins without it.
9. A pool's members are told the same modes. Two replies differ only if a listed change or an edit
   came between them.
10. Every rule that must hold for a server holds for a pool, however its members come and go.
11. A pool of one behaves just like a server alone.
12. With `slow_readings` at 1, no reading is a stray.
13. A load over its limit is always an overload, whatever `slow_readings` is.
14. One server's readings never add to another's `slow_in_a_row`.
15. A restart that the service can see never lowers a server's `slow_in_a_row`.
16. Relief that was put off for a member isn't lost because it falls silent.
17. Removing a feature that's off never makes relief, or the end of another feature's trial, come
    later.
18. No estimate is ever learned from a reading under 10.

## Other rules
The owner has settled these:
- An overload early in a trial still teaches a cost, if the server was running the trial's modes.
- A load or a response time under 10, on either side of a change, teaches nothing about that kind of
  cost. It's still listed as the change's `after`.
- An essential feature may run in a cheaper mode.
- Worth rises evenly by rank. The last feature is worth 1, the one above it 2, and so on, so one
  dear feature may go in place of several lesser ones.
- What isn't expected to fit is only tried after a calm of `longest_wait_seconds`, and a failed
  trial ends the calm. So while one feature keeps failing, another whose cost is overestimated stays
  dimmed until the spike is over.
- A mode that's removed while a server is in it gives way to the cheapest one that's left, or to
  full, even in an overload or a trial. The work that this adds is only relieved once the server has
  settled.
- Where a feature is off, removing it makes no revision, lists no change, and disturbs no settling,
  count toward relief or other feature's trial. Replies just stop naming it.
- Silence alone isn't an overload. A silent server is calm if its last reading was.
- The blogger owns the site, and she alone ranks features and marks them essential. She may also do
  whatever her maintainers may.
- A server that changes its pool, or starts or stops naming one, starts over as a new server there.
  A pool is forgotten with its last server.
- Each member settles on its own, from the reply that gave it the pool's latest modes, even if it
  leaves out `revision`. A pool that has never changed dims at its first overload.
- The count toward relief is the pool's. Any member's put-off overload starts it. It's dropped when
  the modes change, or when every present member's latest check-in found it settled. At twice
  `settle_seconds`, any member's overload dims the pool, even a newcomer's.
- A silent member keeps that count running too, until it's forgotten, if its latest check-in was an
  overload that was put off, and the modes haven't changed since. So a much later newcomer's first
  overload may dim the pool at once.
- A member that keeps falling silent has a count of its own. Once it has come back from a silence,
  its next put-off overload starts that, and only its settling or a change of modes drops it.
- `revision` 0 isn't a restart if that's what the member was last given.
- A pool's calm begins at a check-in that leaves no present member's latest reading an overload.
  Any member's overload ends it, and so does a failed trial.
- A restoration begins only at a settled member's check-in, and is fitted to the highest load and the
  highest response time among the present members' latest readings.
- A trial passes once some member, and every present one that was in the pool when it began, has
  checked in after running it for `trial_seconds`.
- A pool's change is listed once, under the server whose check-in caused it, and only that server's
  readings measure it.
- Each server counts its check-ins in a row whose response time is over the limit, whatever the load,
  and whether or not it has settled. One within that limit takes the count to 0, except at a
  restart, which leaves it as it was. So does a change of modes.
- A reading is a stray if its response time is over the limit, its load isn't, and that count, with
  this reading, is under `slow_readings`. A stray isn't an overload. It takes nothing away, doesn't
  end the calm, starts no count toward relief, teaches no cost, and isn't a change's `after`.
- A stray passes no trial. A trial also waits for the strays of any present member, even a newcomer,
  if the check-in before them, or its first, came within `trial_seconds` of the restoration. Other
  strays don't hold it up.
- No restoration begins at a stray, though one may begin during another member's. That member's
  overload then reverses it first, so its relief can take another `settle_seconds`.
- An edit that really changes what runs has to settle like any other change, once any member's
  check-in has applied it.
- The rule on guesses over 100% applies when measurements take the total over 100%, too.
- It doesn't apply to the measurements themselves. A measured drop is taken as a share of 100% less
  what was already saved, or of 5% if that's more.
- Recording a removed feature again makes no revision.
- Removing a feature that's in a cheaper mode makes a revision, and has to settle.

And these also hold:
- If `JOIN_CODE` is set, a request to join without that `code` gets 403 `wrong_code`, even if its
  body can't be parsed. Such requests don't use up the limit on sign-ups.
- An owner can add any member as a maintainer without asking, and a maintainer can leave.
- What an essential feature needs is never off either.
- An edit reaches a server at its next check-in. What now has to be on comes back at once, in its
  cheapest mode, and what now lacks a need goes off.
- If the check-in that applies an edit is a settled server's overload, it also gives up enough to pay
  for what now has to be on, unless the edit or a reversal has already taken something away.
- Features can't need each other in a circle, and one that's essential or needed can't be removed.
- Unranked features come last, in order of name. A feature that's removed and recorded again gets its
  rank back, unless the ranking was replaced in between.
- Each mode has to cost less than the one before it, and be worth no more.
- Guesses may add up to more than 100%. A server is then taken to have as much work left as its
  running features are thought to cost, up to the whole, both for relief and for what's expected to fit.
- If no plan gives enough relief, everything goes as low as it may.
- If only the response time is over its limit, one change asks for at most a third of the work.
- Restorations that are expected to stay within 90% of the limits go first, by value for cost. A
  reversed one is tried again when its wait is over and the server is calm, whatever is expected.
- A trial ends only at a check-in, so an overload or a restart after a long silence still fails it.
- A restart is a check-in with `revision` 0 from a server that has been given a later one, and any
  other old revision is a lost reply. Only a restart during a trial fails anything. Its reading
  teaches no cost, and the calm starts over at the next check-in that isn't an overload.
- If an edit has left a reversal nothing to take back, the wait still grows, but no `reversed` change
  is listed.
- A feature has one wait, which holds up all of its modes. It's reset once the best mode that has
  failed passes a trial.
- A measurement moves an estimate halfway. Nothing is learned from a reading that comes over five
  minutes after the change settled, or if the dimmer modes read over 10% worse. Response times teach
  nothing while the load is over its limit.
- Nor is anything learned from a server that wasn't running the modes that it had been given, from a
  change that also brought something back for an edit, or once one of its modes has been removed.
  That includes removing a feature that was off on either side of the change.
- Changing a feature's guessed costs or its modes' names forgets what was learned about it.
- A server that reports any revision but the latest is sent its modes again, and its settling time
  starts over.
- A lone server's count starts at the first overloaded check-in that finds it unsettled and doesn't
  change its modes. It's dropped when they change, or when a check-in finds the server settled. Once
  it reaches twice `settle_seconds`, an overloaded check-in dims the server as if it had settled,
  whatever revision it reports, though its unsettled reading teaches no cost.
- A member's silence or departure takes effect at the pool's next check-in, which counts too. So if
  that's an overload, it still fails the trial, or finds the count running.
- A member's latest reading is judged by today's settings. So if a limit or `slow_readings` is lowered
  until a present member's is an overload, the pool's calm ends. A slow one that wasn't counted when
  it came is taken as the first in a row, unless it came at a restart that kept a higher count.
- Whether a check-in was an overload that was put off is decided when it comes, and no later setting
  alters that. One that changed the modes wasn't put off.
- A stray can begin the calm, and can find a server settled. An edit, or a restart during a trial,
  takes effect at a stray as at any check-in. Another member's stray counts as the highest response
  time that a restoration is fitted to.
- Silence doesn't take `slow_in_a_row` to 0, but starting over as a new server does.
- If an edit changes a pool's modes during a trial, its members run the trial afresh.
- A server that has been forgotten starts over with everything on, even if it's overloaded, unless
  its pool has other servers.
- Check-ins ignore the idempotency-key header, so that a repeat gets today's modes. A repeat of a
  slow reading counts again.
- A name has 1 to 100 ASCII letters, digits, dashes, underscores or dots, and doesn't begin with a
  dot.
- A member owns at most 10 sites. A site has at most 100 features of 8 cheaper modes each, 20
  maintainers, 100 keys and 1,000 servers, and keeps its latest 1,000 changes. When it's full of
  servers, those that have been silent for a day are forgotten to make room.
