# Feature dimmer

When a recipe goes viral, a food blogger would rather lose the comments than the whole site. This
HTTP service tells her overloaded web servers which optional features to switch off. It learns what
each one costs, and restores them cautiously.

She owns the site, ranks its features and marks the essential ones. Her maintainer records their
cheaper modes and what they need. Each web server then checks in with its load and response time,
and is told which mode to run each feature in.

## Running it

    stet build
    tmp/main

It listens on `HOST` (127.0.0.1) and `PORT` (8080), and keeps its data in the folder `DATA` (data).
Once it has data, set `DATA_THERE=1`. It then refuses to start if that folder has none, where a
mistyped `DATA` would otherwise start it empty.

To serve it under a public name, list that in `HOSTS`, put it behind a proxy that ends TLS, and set
`STET_BEHIND_PROXY=https`. Without that, all callers share one limit on sign-ups and wrong
passwords.

**If you serve the public, set `JOIN_CODE`.** Otherwise any stranger can join and fill the store,
and then check-ins fail. With it set, `POST /join` needs a `code` that equals it, or replies 403
`wrong_code`. Logins and keys aren't affected. The service won't start if the code is empty or has
under 16 characters. Wrong codes aren't limited, so make it random, as `openssl rand -hex 16` does.

## Trying it

With the service running, this sets up a site and checks in a server that's overloaded. It needs
curl and jq.

```sh
API=http://127.0.0.1:8080
TOKEN=$(curl -s $API/join --json '{"name":"ann","password":"a long password"}' | jq -r .token)
as_ann() { curl -s -H "Authorization: Bearer $TOKEN" "$@"; }
SITE=$API/sites/$(as_ann $API/sites --json '{"name":"Soup and bread"}' | jq -r .id)

as_ann -X PUT $SITE/features/recipes --json '{"cost_percent":20}'
as_ann -X PUT $SITE/features/comments --json '{"cost_percent":15}'
as_ann -X PUT $SITE/features/ratings --json '{"cost_percent":5,"needs":["comments"]}'
as_ann -X PUT $SITE/features/photos --json \
  '{"cost_percent":30,"modes":[{"name":"small","cost_percent":10,"worth_percent":80}]}'
as_ann -X PUT $SITE/ranking --json \
  '{"order":["recipes","photos","comments","ratings"],"essential":["recipes"]}'

KEY=$(as_ann $SITE/keys --json '{"label":"web servers"}' | jq -r .key)
curl -s $API/check-ins -H "Authorization: Bearer $KEY" --json \
  '{"server":"web-1","load_percent":100,"response_ms":900,"requests_per_minute":6000,"revision":0}'
```

The last reply is:

    {"revision":1,"modes":{"recipes":"full","comments":"full","ratings":"off","photos":"small"}}

## Checking in

A server should check in every 10 to 15 seconds, and keep its last modes if a call fails. **If a
reply doesn't name a feature, the server should leave that one as it was.** All the numbers are
whole.

| Field | Meaning |
|-|-|
| `server` | Its name, which it chooses |
| `pool` | Optional. The name of the pool that it's dimmed with. Without one, it's dimmed alone |
| `load_percent` | A share of its capacity. Report over 100 when work is queueing, since that says how much relief it needs |
| `response_ms` | A recent response time, such as the 95th percentile. Measure both over no more than `settle_seconds` |
| `requests_per_minute` | Optional. It lets a change's effect be told apart from a change in traffic |
| `revision` | Optional. That of the modes that it's running, or 0 when it starts. It shows a restart, and keeps a lost reply from looking like a change that did nothing |

A server whose reading is over a limit is *overloaded*, unless the reading is a
[stray](#stray-slow-readings). It has *settled* once it has run its latest modes for
`settle_seconds`, or if they've never changed. It has *restarted* if it reports `revision` 0 after
it was given a later one.

- **An overloaded server gets relief.** It's given modes that should bring it to 90% of the limit,
  for little loss of value. If only its response time is over, one change asks for at most a third
  of the work. If it's still overloaded once it has settled, more goes.
- **Relief is put off while a server settles.** Restarts and lost replies can keep it from settling,
  so the first overload that's put off starts a *timer*. After twice `settle_seconds`, the server
  gets its relief anyway.
- **Each change is measured** by the readings on either side. That corrects the *estimates* of what
  features cost, which begin as the maintainer's guesses, for all of the site's servers.
- **Features are restored one at a time.** After a *calm* of `calm_seconds` with no overload, one
  feature goes up by one mode, on *trial*. If the server is overloaded or restarts during the trial,
  that's reversed at once. The feature then has a *wait* before its next trial, which doubles at
  each reversal, up to `longest_wait_seconds`.

## Stray slow readings

By default, one slow response time is an overload. This makes it take three in a row from the same
server:

```sh
as_ann -X PATCH $SITE/policy --json '{"slow_readings":3}'
```

Each server has a *count* of its own slow readings, shown as `slow_in_a_row`. A quick reading takes
that to 0, unless it comes at a restart. Until the count gets to `slow_readings`, a slow reading is
a *stray*. A stray takes nothing away, doesn't end the calm, starts no timer and measures nothing.
A load over its limit is always an overload.

## Pools

Servers behind one load balancer can be dimmed together, by naming the same `pool`. Its *members*
share one set of modes, one revision, one trial and one set of waits. Each gets them at its next
check-in, and a newcomer in its first reply. So **have a new member check in before it takes
traffic,** or it will run everything in full, even in a spike.

```sh
for sent in '"server":"web-2","load_percent":100' '"server":"web-3","load_percent":20'; do
  curl -s $API/check-ins -H "Authorization: Bearer $KEY" --json \
    "{$sent,\"pool\":\"web\",\"response_ms\":900,\"revision\":0}"
done
as_ann $SITE/pools
```

Both are told the same, and the list is:

    {"pools":[{"name":"web","revision":1,
      "modes":{"recipes":"full","comments":"full","ratings":"off","photos":"small"},
      "on_trial":null,"waits":{},"present":["web-2","web-3"]}],"next":null}

A member is *present* until it has been silent for `silent_seconds`, so keep that well over the time
between check-ins. Any overloaded member that has settled dims the pool. Features are restored once
all the present members are calm, by what should fit the busiest, and any member's overload or
restart fails a trial. A change is listed once, under the server that caused it, and only that one
measures it. A server that's alone behaves as a pool of one.

## Routes

Send a token or a key as `Authorization: Bearer …`. An error is `{"error": code, "message": text}`.
A list marked * has pages: pass `?limit=`, and the last page's `next` as `?from=`.

| Route | Who | What |
|-|-|-|
| `POST /join`, `POST /login` | anyone | Takes `name` and `password`, and returns a `token`. Joining also takes `code`, if `JOIN_CODE` is set |
| `POST /logout`, `DELETE /me` | a user | Ends the session, or deletes the account and its sites |
| `POST /sites`, `GET /sites`* | a user | Makes a site from a `name`, or lists those that they work on |
| `POST /check-ins` | a site's key | Takes a reading, and returns the modes |
| `GET /healthz` | anyone | Says that the service is up |

The rest are under `/sites/ID`. The site's owner may use them all, and a maintainer those that
aren't marked.

| Route | What |
|-|-|
| `DELETE` (owner) | Deletes the site |
| `GET /maintainers`, `POST /maintainers` (owner) | Lists them, or adds a user by `name` |
| `DELETE /maintainers/ID` (owner, or that maintainer) | Removes one, **and revokes the keys that they made** |
| `GET /features`, `PUT` or `DELETE /features/NAME` | `cost_percent` guesses at its share of a server's work with everything on. `modes` go from best to cheapest, and `worth_percent` is how much of the value each keeps |
| `GET /ranking`, `PUT /ranking` (owner) | `order` begins with the most valued, and `essential` lists those that are never off |
| `GET` or `PATCH /policy` | The settings below |
| `GET` or `POST /keys`, `DELETE /keys/ID` | A new key takes a `label`, and the `password` if the login is over ten minutes old |
| `GET /servers`*, `DELETE /servers/NAME` | Each server's reading, `slow_in_a_row`, `pool`, modes, trial and waits, or forgets one |
| `GET /pools`* | Each pool's modes, trial and waits, and its `present` members |
| `GET /costs` | What each mode is thought to save, and how often that was measured |
| `GET /changes`* | The latest changes, with the `server`, the `pool` and the readings before and after |

| Setting | Default | Meaning |
|-|-|-|
| `max_load_percent`, `max_response_ms` | 85, 1000 | A server that's past either is overloaded, unless the reading is a stray |
| `slow_readings` | 1 | How many slow response times in a row make an overload, from 1 to 10 |
| `settle_seconds` | 30 | How long a change takes to show in the readings |
| `calm_seconds` | 120 | How long without overload before anything is restored |
| `trial_seconds` | 120 | How long an overload or a restart is blamed on a restoration |
| `first_wait_seconds`, `longest_wait_seconds` | 300, 3600 | The wait after a first reversal, and the most that it grows to |
| `silent_seconds` | 60 | How long a pool's member is still present without checking in |

## Limits

**Sizes**
- A user owns at most 10 sites. A site has at most 100 features of 8 cheaper modes each, 20
  maintainers and 100 keys, and keeps its latest 1,000 changes.
- A site has at most 1,000 servers. When it's full, those that have been silent for a day are
  forgotten to make room, and if there are none, a new server is refused.
- A name has 1 to 100 ASCII letters, digits, dashes, underscores or dots, and doesn't begin with a
  dot.

**Relief and estimates**
- When no plan is enough, all that may go does, even a feature that costs 0. Slowness from outside
  the site can take all that may go, too.
- Guesses that are too high make relief take several changes. The search for the least loss has a
  limit, so it may not find the best plan.
- The estimates may add up to over 100%, from guesses or from measurements. A server is then taken
  to have as much work left as its running features are thought to cost, up to 100%, both for relief
  and for what should fit. When measurements take the total over 100%, that can bring more failed
  trials.

**Trials**
- The service can't tell a crash from a deploy, so a deploy during a trial fails it. A crash goes
  unnoticed if the server leaves out `revision`.
- A newcomer's lost first reply, or a spare that starts up, looks like a restart and fails a trial.
- A member that dies and stays silent fails no trial. The service's own downtime counts as its
  members' silence, so a trial can pass on one member's word.
- A present member that keeps reporting an old `revision` holds a trial up, and so keeps the other
  features from being restored.
- With `longest_wait_seconds` no longer than `calm_seconds`, a feature that keeps failing can take
  every trial.

**Strays**
- Relief for a server that really is slow comes `slow_readings` check-ins later, less one. At 3,
  with a check-in every 15 seconds, that's 30 seconds.
- In a pool it can take another `settle_seconds`. No restoration begins at a stray, but one may
  begin during another member's, and that member's overload then reverses it first.
- A trial goes on until it's clear what comes of the strays that began during it. If the clock is
  set back in a trial, strays can hold it up until the clock catches up.
- A pool that always has a stray may get back what went for slowness only after
  `longest_wait_seconds`.
- A count only outlasts a restart that the service can see. That can't help a server that leaves out
  `revision`, has only ever been given revision 0, or is quick again after its restart. If such a
  server always crashes before its count gets there, it's never dimmed for being slow.

**Pools**
- One sick member dims them all, even if the others have room to spare.
- Members differ until each has checked in after a change. One that has been silent gets all the
  changes that it missed at once.
- A member that dies while its relief is put off keeps the timer running, until the modes change or
  it's forgotten. That helps one which comes back under a new name, but it also lets a much later
  newcomer's first overload dim the pool at once.
- A server that's forgotten, changes its pool, or starts or stops naming one, starts over as a new
  server, and a pool is forgotten with its last server. In a spike, that may switch everything on.

**Edits**
- A newly recorded feature starts in full, even in an overload.
- If the mode that a server is in is removed or renamed, it moves to the cheapest one that's left,
  or to full. That may add work in an overload, take value in a calm, or leave a reversal with
  nothing to go back to.
- A feature that's removed and recorded again, with no check-in between, keeps its mode and its
  pending measurement.
- A feature that a server only switches on when a reply names it, as after it was removed while off,
  can spoil a measurement that's made at that time.

## What's proved, and what's only tested

These are proved of each check-in that gets a reply, for any features, readings, times and members.
They're about one pool's modes, a check-in at a time, and hold within the limits above.
[src/claims](src/claims) has the exact conditions.
- **Safety.** A reply never has an essential feature off, or a feature on while something that it
  needs is off. It has the modes that are saved for the server's pool.
- **Relief.** An overloaded server that has settled, or whose timer is up, loses something if
  anything is left. By the estimates, that's the relief described above or else all that may go,
  unless a trial ends or an edit switches something off. Without an overload, only a reversal or an
  edit takes anything away.
- **Restoring.** Edits apart, only one feature goes up, by one mode, after the calm, its wait and
  the whole of the last trial. After the calm, with no trial or edit to see to, a settled server
  that's within its limits does get something back, if a dimmed feature's needs are on and its wait
  is over. For a feature with no wait, that's only proved of a calm of `longest_wait_seconds`.
- **Reversal.** An overload or a restart during a trial takes the restoration back, unless an edit
  has made it necessary. The feature's wait grows, up to the limit.
- **Strays and estimates.** Counts and strays work as [described](#stray-slow-readings). A reading
  under 10 changes no estimate of its kind. A server that hasn't settled changes none, unless it's
  overloaded in a trial.
- **Removing a feature that's off** makes no revision, and disturbs no settling, timer or trial.

It's also proved that the check on a site's access admits just its owner and maintainers, and that
with a join code, nobody signs up with a password unless their request was found to have it. The
proofs don't rule out a panic, and they take the store's word for what it keeps. Who may change what
isn't proved, but is checked on every write.

All the rest is only tested. That includes:
- That the estimates come near the real costs, and everything is restored after a simulated spike.
- That little value is lost: the least possible on generated sites of up to six features, and within
  a quarter of that on generated sites of 20 to 100.
- The order of restorations, and that a feature which should fit is restored straight after a calm.
- How a pool behaves over many check-ins, as members come, go, restart and miss replies.
- The code that reads requests and settings, finds a pool's members, lists changes and saves
  estimates, that each route checks access, and that what's saved outlasts a crash.
