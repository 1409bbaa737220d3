# Feature dimmer

An HTTP service that tells overloaded web servers which optional features to switch off. It learns
what each one costs, and restores them cautiously.

A blogger ranks her site's features and marks the essential ones, and her maintainer records their
cheaper modes and what they need. Each web server checks in with its load and response time, and is
told which mode to run each feature in. Servers behind one load balancer can be dimmed together, as a
pool.

## Running it

    stet build
    tmp/main

It listens on `HOST` (127.0.0.1) and `PORT` (8080), and keeps its data in the folder `DATA` (data).
To serve it under a public name, list that in `HOSTS`, put it behind a proxy that ends TLS, and set
`STET_BEHIND_PROXY=https`. Without that, all callers share one limit on sign-ups and wrong passwords.

**If you serve the public, set `JOIN_CODE`.** Otherwise any stranger can join and fill the store, and
then check-ins fail. With it set, `POST /join` needs a `code` that equals it, or replies 403
`wrong_code`. Logins, members and keys aren't affected. The service won't start if it's empty or has
under 16 characters. Wrong guesses aren't limited, so make it random, as `openssl rand -hex 16` does.

## Trying it

```sh
API=http://127.0.0.1:8080
TOKEN=$(curl -s $API/join --json '{"name":"ann","password":"a long password"}' | jq -r .token)
as_ann() { curl -s -H "Authorization: Bearer $TOKEN" "$@"; }
SITE=$API/sites/$(as_ann $API/sites --json '{"name":"Soup and bread"}' | jq -r .id)

as_ann -X PUT $SITE/features/recipes --json '{"cost_percent":20}'
as_ann -X PUT $SITE/features/comments --json '{"cost_percent":15}'
as_ann -X PUT $SITE/features/ratings --json '{"cost_percent":5,"needs":["comments"]}'
as_ann -X PUT $SITE/features/photos --json \
  '{"cost_percent":30,"modes":[{"name":"small","cost_percent":10,"worth_percent":80}]}'
as_ann -X PUT $SITE/ranking --json \
  '{"order":["recipes","photos","comments","ratings"],"essential":["recipes"]}'

KEY=$(as_ann $SITE/keys --json '{"label":"web servers"}' | jq -r .key)
curl -s $API/check-ins -H "Authorization: Bearer $KEY" --json \
  '{"server":"web-1","load_percent":100,"response_ms":900,"requests_per_minute":6000,"revision":0}'
```

The last reply is:

    {"revision":1,"modes":{"recipes":"full","comments":"full","ratings":"off","photos":"small"}}

## Checking in

A server should check in every 10 to 15 seconds, and keep its last modes if a call fails. **If a reply
doesn't name a feature, it should leave that one as it was.** So removing a feature that's off changes
nothing that runs, and makes no new revision. All the numbers are whole.

| Field | Meaning |
|-|-|
| `server` | Its name, which it chooses |
| `pool` | Optional. The name of the pool that it's dimmed with. Without one, it's dimmed alone |
| `load_percent` | A share of its capacity. Report over 100 when work is queueing, since that says how much relief it needs |
| `response_ms` | A recent response time, such as the 95th percentile. Measure both over no more than `settle_seconds` |
| `requests_per_minute` | Optional. It lets a change's effect be told apart from a change in traffic |
| `revision` | Optional. That of the modes that it's running, or 0 when it starts. It shows a restart, and keeps a lost reply from looking like a change that did nothing |

- **Over a limit,** unless that's a [stray](#stray-slow-readings), the server is given modes that
  should bring it to 90% of that limit, for little loss of value. If it's still over once that has
  settled, more goes. Restarts and lost replies can put that off, but only for twice `settle_seconds`
  from the first overload that had to wait.
- **Each change is measured** by the readings on either side, which correct the maintainer's guesses
  for all of the site's servers.
- **Once it's calm,** one feature goes up by one mode, on trial. If the overload returns during the
  trial, or the server restarts, that's reversed at once, and the feature's wait doubles, up to the
  limit.

The service only knows of a restart by `revision` 0, and can't tell a crash from a deploy. So **a
deploy during a trial costs that feature a wait,** and **a crash goes unnoticed if the server leaves
out `revision`.**

## Stray slow readings

By default, one slow response time is an overload. To make it take three in a row from the same
server:

```sh
as_ann -X PATCH $SITE/policy --json '{"slow_readings":3}'
```

Each server counts its own slow readings, as `slow_in_a_row`, and a quick one takes that to 0, unless
it comes at a restart. Until the count gets to `slow_readings`, a slow reading is a *stray*. It takes
nothing away, doesn't end the calm, and measures nothing. A load over its limit is always an overload.

**The price is that relief for a server that really is slow comes `slow_readings` check-ins later,
less one.** At 3, with a check-in every 15 seconds, that's 30 seconds. Also:
- **In a pool, relief can take another `settle_seconds`.** No restoration begins at a stray, but one
  may begin during another member's, and that member's overload then reverses it first.
- **A trial waits to see what comes of strays** that began during it, so that a restoration which
  makes a server slow is still reversed.
- **The count only outlasts a restart that the service can see.** That can't help a server that leaves
  out `revision`, has only ever been given revision 0, or is quick again after its restart. If such a
  server always crashes before its count gets there, it's never dimmed for being slow.

## Pools

Servers that name the same `pool` share one set of modes, one revision, one trial and one set of
waits. Each gets them at its next check-in, and a newcomer in its first reply:

```sh
for sent in '"server":"web-2","load_percent":100' '"server":"web-3","load_percent":20'; do
  curl -s $API/check-ins -H "Authorization: Bearer $KEY" --json \
    "{$sent,\"pool\":\"web\",\"response_ms\":900,\"revision\":0}"
done
as_ann $SITE/pools
```

Both are told the same, and the list is:

    {"pools":[{"name":"web","revision":1,
      "modes":{"recipes":"full","comments":"full","ratings":"off","photos":"small"},
      "on_trial":null,"waits":{},"present":["web-2","web-3"]}],"next":null}

A member is *present* until it has been silent for `silent_seconds`, so keep that well over the time
between check-ins. Any overloaded member that has settled dims the pool. Features come back once all
the present members are calm, by what should fit the busiest, and any member's overload or restart
fails a trial. A change is listed under the server that caused it, and only that one measures it.

The limits:
- **One sick member dims them all,** even if the others have room to spare.
- **Members differ until each has checked in** after a change.
- **A member that dies and stays silent fails no trial.**
- **A member that dies waiting for relief leaves the pool owed it,** until the modes change or that
  member is forgotten. That helps one which comes back under a new name, but it also lets a much later
  newcomer's first overload dim the pool at once.
- **Changing pools in a spike may switch everything on.** A server that changes its pool, or starts
  or stops naming one, starts over as a new server there, and a pool is forgotten with its last
  server.

## Routes

Send a token or a key as `Authorization: Bearer …`. An error is `{"error": code, "message": text}`.
A list marked * has pages: pass `?limit=`, and the last page's `next` as `?from=`.

| Route | Who | What |
|-|-|-|
| `POST /join`, `POST /login` | anyone | Takes `name` and `password`, and returns a `token`. Joining also takes `code`, if `JOIN_CODE` is set |
| `POST /logout`, `DELETE /me` | a member | Ends the session, or deletes the account and its sites |
| `POST /sites`, `GET /sites`* | a member | Makes a site from a `name`, or lists those that they work on |
| `POST /check-ins` | a site's key | Takes a reading, and returns the modes |
| `GET /healthz` | anyone | Says that the service is up |

The rest are under `/sites/ID`. The owner may use them all, and a maintainer those not marked.

| Route | What |
|-|-|
| `DELETE` (owner) | Deletes the site |
| `GET /maintainers`, `POST /maintainers` (owner) | Lists them, or adds a member by `name` |
| `DELETE /maintainers/ID` (owner, or that maintainer) | Removes one, **and revokes the keys that they made** |
| `GET /features`, `PUT` or `DELETE /features/NAME` | `cost_percent` guesses at its share of a server's work with everything on. `modes` go from best to cheapest, and `worth_percent` is how much of the value each keeps |
| `GET /ranking`, `PUT /ranking` (owner) | `order` begins with the most valued, and `essential` lists those that are never off |
| `GET` or `PATCH /policy` | The settings below |
| `GET` or `POST /keys`, `DELETE /keys/ID` | A new key takes a `label`, and the `password` if the login is over ten minutes old |
| `GET /servers`*, `DELETE /servers/NAME` | Each server's reading, `slow_in_a_row`, `pool`, modes, trial and waits, or forgets one |
| `GET /pools`* | Each pool's modes, trial and waits, and its `present` members |
| `GET /costs` | What each mode is thought to save, and how often that was measured |
| `GET /changes`* | The latest changes, with the `server`, the `pool` and the readings before and after |

| Setting | Default | Meaning |
|-|-|-|
| `max_load_percent`, `max_response_ms` | 85, 1000 | A server that's past either is overloaded, unless the reading is a stray |
| `slow_readings` | 1 | How many slow response times in a row make an overload, from 1 to 10 |
| `settle_seconds` | 30 | How long a change takes to show in the readings |
| `calm_seconds` | 120 | How long without overload before anything is restored |
| `trial_seconds` | 120 | How long an overload or a restart is blamed on a restoration |
| `first_wait_seconds`, `longest_wait_seconds` | 300, 3600 | The wait after a first reversal, and the most that it grows to |
| `silent_seconds` | 60 | How long a pool's member is still present without checking in |

## What's proved, and what's only tested

A server that's alone counts as a pool of one. The rules below use these words:
- A feature is *required* if it's essential, or an essential one needs it, directly or through others.
- A server is *overloaded* if its latest reading is over a limit, and isn't a stray.
- A server has *settled* once it has been given its pool's latest modes and has run them for
  `settle_seconds`, as far as it says. If those have never changed, a new server needn't wait.
- A *restart* is `revision` 0 from a server that has been given a later one.
- A pool is *calm* from a check-in that leaves no present member overloaded. The calm ends at one that
  leaves a member overloaded, or at a restart during a trial. Silence doesn't end it.
- A server is *owed relief* once it has settled, or once relief has been put off for twice
  `settle_seconds`. That time runs from the first overload that had to wait for a member to settle,
  and is dropped when the modes change or every present member has settled. But their settling doesn't
  drop it while a silent member's latest check-in was an overload that had to wait, under the same
  modes. A member that has come back from a silence also has a timer of its own, which the others'
  settling never drops.

Proved of each check-in that gets a reply, for any features, readings, times and other members, and
whatever was edited before it:
- **What's off.** The reply never has an essential feature off, or a feature on while something that
  it needs is off.
- **Strays.** A server's `slow_in_a_row` goes up by one at each slow reading of its own, stays as it
  was at a quick restart, and goes to 0 at any other quick reading, whatever the other members report.
  A load over its limit is always an overload, and with `slow_readings` at 1, so is every slow reading.
  A stray starts no timer toward relief. If a change is waiting to be measured, it goes on waiting,
  unless the modes have changed.
- **Relief.** When an overloaded server that's owed relief checks in, its pool gives something up, if
  anything is left. By the estimates, that's enough to bring the load to 90% of its limit, or else
  it's all that may go. If only the response time is over, the aim is 90% of that limit, and a third
  of the work counts as enough. The amount isn't proved for a check-in that ends a trial, or at which
  an edit switches something off. Guesses that are too high make it take several changes.
- **No loss without a reason.** A check-in that's within the limits, or is a stray, takes nothing
  away. Nor, outside a trial, does an overload that isn't yet owed relief. The exceptions are that a
  restart reverses a trial, and that a feature goes off if an edit leaves it needing one that's off.
- **Reversal.** An overload or a restart during a trial takes every feature at least as low as it was
  before that restoration, except that a required one stops at its cheapest mode. The feature's new
  wait is longer than its last one or is at the limit, and is never over the limit. The wait is
  remembered until the best mode that failed has passed a trial, or the feature is removed. That it's
  remembered when the clock is set back is only tested.
- **Passing.** A trial that isn't reversed passes as soon as these all hold, unless there's an edit
  to apply, and no sooner:
  - Some member has run it for `trial_seconds`, and then checked in with a reading that isn't a stray.
  - So has each present member that was there when it began.
  - No present member is still in a run of strays that goes back to the trial. A run does if the
    check-in before it, or the member's first, came before the restoration was `trial_seconds` old.
- **What teaches nothing.** A stray, or a reading from a server that hasn't settled, changes no
  estimate. If that check-in changes the modes, the reading isn't kept to learn that change's effect
  from. The exception is an overload from a server that's running a trial's modes, as far as it says. A
  load or a response time under 10, on either side of a change, changes no estimate of that kind.
- **Removing a feature that's off** is no change of modes, and no edit to apply, in any of these rules.
  So it makes no revision, and disturbs no settling, timer toward relief or trial. A change that left
  it off, and is still waiting to be measured, teaches nothing.
- **One at a time.** A feature that has become required comes back from off to its cheapest mode.
  Apart from that, only one feature goes up, by one mode, and only at a settled member's check-in
  that's within the limits, after `calm_seconds` of calm, its own wait, and the whole of the last
  trial.
- **Coming back.** After `calm_seconds` of calm, with no trial running and no edit to apply, a settled
  member's check-in that's within the limits restores something, if anything is due. A dimmed feature
  whose needs are on is due when its wait is over, if it was reversed, and otherwise after a calm of
  `longest_wait_seconds`. A feature that's expected to fit should come back sooner, but that's only
  tested, as is the order.
- **What's saved.** The reply has the modes and the revision that are saved for the server's pool.
  They come from its own and its pool's records, and its own site's features and policy.

Where those proofs stop:
- **They're about a pool's modes, one check-in at a time.** A member that's doing well still loses
  what another's overload takes away, and one that has been silent gets all the changes that it
  missed at once. A server that's forgotten, or changes pools, starts over as a new one, so it may get
  everything back in an overload.
- **Some edits count as no change.** A newly recorded feature starts in full, even in an overload. If
  the mode that a server is in is removed or renamed, the server moves to the cheapest one that's
  left, or to full. That may add work to an overloaded server, take value from a calm one, or leave a
  reversal with nothing to go back to. And a pool only knows of a removal if it has a check-in before
  the feature is recorded again.
- **They don't say that a trial ends.** A present member that keeps reporting an old `revision` holds
  it up, and so keeps the other dimmed features from coming back.
- **They don't say that a check-in gets a reply.** A new server is refused if its site has heard from
  1,000 others in the last day.
- **The code around the decision is only tested.** That's the code which fetches the records, finds
  the pool's other members, has a server start over when it changes pools, and saves the estimates
  and the list of changes.

It's also proved that the function which lets a member in to a site admits just its owner and
maintainers, and gives everyone else the same 404. That each route uses it rightly is tested, and
it's proved that a request for a key passes it before the site's keys are counted.

And it's proved that only `POST /join` signs anyone up with a password, and that if the service has a
join code, it does so only after finding the same code in the request. Reading the setting and the
request's `code` is only tested, as is that the code stays out of replies, logs and files.

The proofs are about calls that return, so they don't rule out a panic, and they take the store's
word for what it keeps.

Checked on every write, but not proved: who may change a site, its ranking, its setup and its
measurements, how many sites a member owns, and that a pool is kept for just as long as it has a
server.

Only tested:
- That the estimates come near the real costs, so that the relief is real, and that everything
  returns after a spike. Whole spikes are played on up to three simulated servers that share what
  they learn, with loads off by up to 10%, response times off by up to 20%, slow features, queueing
  and lost replies, and on single servers that crash and are deployed.
- That a feature which is expected to fit comes back after the calm, whatever the guesses add up to.
- That each change is listed once, and a reversal as `reversed`.
- That a pool follows its rules over many check-ins, against a plain model, with up to five members
  that come, go, restart, miss replies and have slow readings, while features that are off are
  removed. Also that neither a slow restart nor a new name keeps relief away, that a restoration is
  fitted to the busiest member, that only the server which caused a change measures it, and that a
  pool of one gets the replies that a server alone does.
- That a check-in leaves other servers' saved counts alone, that a stray isn't listed as a change's
  `after`, and that features still come back in a pool that always has a stray.
- That a reading is only credited to the modes that it was taken under. With exact readings, right
  guesses stay right through lost replies, restarts and edits, if the server reports its `revision`.
  That takes a newly recorded feature to be running already. One that a server only switches on when
  it's named, as after it was removed while off, can spoil a measurement that's made at that time.
- That little value is lost. By the estimates, it's the least possible on generated sites of up to
  six features. On generated sites of 20 to 100, it's within a tenth of the least if there are no
  dependencies. With chains, trees and small groups of them, it's within a quarter, and within 1% on
  average. The search has a limit, so other sites may lose more.
- That features can't need each other in a circle, and that no mix of edits and readings causes a
  panic or leaves a server stuck.
- That pools, modes, trials, waits, `slow_in_a_row` and the count toward relief outlast a crash of the
  service.
- That nobody sees another's site, and that an outsider's replies are the same on a busy site as on
  a quiet one. How long a reply takes isn't compared.
