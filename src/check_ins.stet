// The route that servers call, with one of their site's keys.
import error
import json { Json }
import server/http { Request, Response, SignedIn }
import server/private_rows { Private }
import server/rules
import server/saved_state { Tx }
import server/verbs { Verbs }
import ./access { Viewer }
import ./catalog { Catalog, Name }
import ./dimmer { Dimmer, Member, Report }
import ./history
import ./plan { is_safe }
import ./policy { Amount, Reading }
import ./pools
import ./state { Change, database, Home, Server, State }

const max_servers = 1000
const forgettable_after = 24h

pub fn add_routes(edit router: http.Router<Text>) {
  router.with(http.Options { caller_kinds: ["team_key"] }, group => {
    group.write("POST /check-ins", check_in)
  })
}

// `revision` is that of the modes that the server is running.
data CheckIn is Json {
  server: Name,
  pool: Name? = none,
  load_percent: Amount,
  response_ms: Amount,
  requests_per_minute: Amount? = none,
  revision: Size? = none,
}

data Instructions is Json { revision: Int, modes: Map<Text, Text> }

// A stored reply could switch off what has since been marked essential, so a repeat runs again.
// The change that it first caused is still settling, though a slow reading is counted twice.
fn check_in(caller: SignedIn<Text>, request: Request, sent: CheckIn) -> Response {
  database.write(request, rules.caller(caller).ignore_idempotency_key(), (state, tx) => {
    viewer = access.viewer_for_key(tx.members, caller)
    admit(edit state, viewer, sent, tx.now)
    http.json_of(200, apply(edit state, edit tx, viewer, sent))
  })
}

// Finds room for a new server. One that has moved to or from a pool is forgotten, and so is new.
fn admit(edit state: State, viewer: Viewer, sent: CheckIn, now: Moment) {
  claim if viewer.server(old state, sent.server) is some(known) and known.pool() == sent.pool {
    succeeds and identical(state, old state)
  } else {
    viewer.server(state, sent.server) is none
  }

  if viewer.server(state, sent.server) is some(known) {
    if known.pool() == sent.pool { return }
    pools.forget_server(edit state, viewer, sent.server)
  }

  make_room(edit state, viewer, now)
}

// The dimmer of the pool that it names, or else its own. Either may be new.
fn dimmer_for(state: State, viewer: Viewer, sent: CheckIn) -> Dimmer {
  if sent.pool is some(pool) { return viewer.pool(state, pool) else Dimmer() }
  if viewer.server(state, sent.server)?.home is some(:alone(dimmer)) { dimmer } else { Dimmer() }
}

fn apply(edit state: State, edit tx: Tx, viewer: Viewer, sent: CheckIn) -> Instructions {
  // What's saved for this server and its pool is the check-in of their own records, under their own
  // site's settings. The reply is what's saved.
  claim if succeeds {
    (dimmer, member) = checked_in(old state, viewer, sent, (old tx).now)
    viewer.server(state, sent.server) is some(saved)
      and saved.pool() == sent.pool
      and identical(saved.member, member)
      and identical(viewer.dimmer_of(state, saved), dimmer)
      and result.tells(viewer.catalog(old state), dimmer)
      and result.keeps_rules(viewer.catalog(old state))
  }

  CheckIn { server: name, pool, load_percent, response_ms, requests_per_minute, revision } = sent
  reading = Reading { load_percent, response_ms, requests_per_minute }
  known = viewer.server(state, name)
  others = pools.others(state, viewer, name, pool)

  recorded = viewer.catalog(state)
  var costs = viewer.costs(state), dimmer = dimmer_for(state, viewer, sent)
  var member = known?.member else dimmer.newcomer(tx.now)
  before = copy dimmer.plan
  report = Report { reading, running: revision, at: tx.now }
  outcome = dimmer.check_in(recorded, viewer.policy(state), edit costs, edit member, report, others)
  reply = instructions(recorded, dimmer)

  site = viewer.site_id()
  var last_change: Text? = known?.last_change
  if outcome.was_measurement {
    state.costs.put(site, Private(site, costs))
    history.add_measurement(edit state, viewer, last_change else panic("it was saved"), reading)
  }

  if outcome.change is some(kind) {
    id = tx.new_id()
    switches = history.switches(recorded, before, dimmer.plan)
    history.add(edit state, viewer, id, Change {
      server: name,
      pool,
      at: tx.now,
      kind,
      switches,
      before: reading,
    })

    last_change = id
  }

  was_clock_set_back = others.any(it => it.seen_at > tx.now)
  if was_clock_set_back and pool is some(shared) {
    pools.set_back(edit state, viewer, shared, tx.now)
  }

  home: Home = if pool is some(shared) {
    state.pools.put((site, shared), Private(site, dimmer))
    :pool(shared)
  } else {
    :alone(dimmer)
  }

  state.servers.put((site, name), Private(site, Server { home, member, last_change }))
  reply
}

// What a check-in should make of the records. Only the claim above calls this.
fn checked_in(state: State, viewer: Viewer, sent: CheckIn, at: Moment) -> (Dimmer, Member) {
  known = viewer.server(state, sent.server)
  saved: Dimmer? = match (sent.pool, known?.home) {
    (some(pool), _) => viewer.pool(state, pool)
    (none, some(:alone(own))) => own
    else => none
  }

  var dimmer = saved else Dimmer(), costs = viewer.costs(state)
  var member = known?.member else dimmer.newcomer(at)
  reading = Reading {
    load_percent: sent.load_percent,
    response_ms: sent.response_ms,
    requests_per_minute: sent.requests_per_minute,
  }

  report = Report { reading, running: sent.revision, at }
  others = pools.others(state, viewer, sent.server, sent.pool)
  _ = dimmer.check_in(
    viewer.catalog(state),
    viewer.policy(state),
    edit costs,
    edit member,
    report,
    others,
  )
  (dimmer, member)
}

spec fn Instructions.tells(self, catalog: Catalog, dimmer: Dimmer) -> Bool {
  @revision == dimmer.revision
    and every name, _ in catalog.features { @modes.get(name) == dimmer.plan.mode(name).name() }
}

// A server is never told to switch off an essential feature, or what a running feature needs.
spec fn Instructions.keeps_rules(self, catalog: Catalog) -> Bool {
  (every name in catalog.ranking.essential { @modes.get(name) != "off" })
    and every name, feature in catalog.features {
      @modes.get(name) is some(mode)
        and (mode == "off" or every need in feature.needs { @modes.get(need) != "off" })
    }
}

fn instructions(catalog: Catalog, dimmer: Dimmer) -> Instructions {
  proved require is_safe(catalog, dimmer.plan)
  claim result.tells(catalog, dimmer) and result.keeps_rules(catalog)

  Instructions { revision: dimmer.revision, modes: dimmer.plan.mode_names(catalog) }
}

// Servers that scale up and down leave names behind, which mustn't keep a new one out in a spike.
fn make_room(edit state: State, viewer: Viewer, now: Moment) {
  if state.servers.count_under(viewer.site_id()) < max_servers { return }

  rows = state.servers.all().under(viewer.site_id()).to_list()
  for ((_, name), stored) in rows {
    if now - viewer.open(stored).member.seen_at >= forgettable_after {
      pools.forget_server(edit state, viewer, name)
    }
  }

  if state.servers.count_under(viewer.site_id()) >= max_servers {
    fail error.conflict("A site has at most {max_servers} servers.", code: "too_many_servers")
  }
}
