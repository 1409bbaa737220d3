// The route that servers call, with one of their site's keys.
import error
import json { Json }
import server/http { Request, Response, SignedIn }
import server/private_rows { Private }
import server/rules
import server/saved_state { Tx }
import server/verbs { Verbs }
import ./access { Viewer }
import ./catalog { Catalog, Name }
import ./dimmer { Dimmer, Report }
import ./history
import ./plan { is_safe }
import ./policy { Amount, Reading }
import ./state { Change, database, Server, State }

const max_servers = 1000
const forgettable_after = 24h

pub fn add_routes(edit router: http.Router<Text>) {
  router.with(http.Options { caller_kinds: ["team_key"] }, group => {
    group.write("POST /check-ins", check_in)
  })
}

// `revision` is that of the modes that the server is running.
data CheckIn is Json {
  server: Name,
  load_percent: Amount,
  response_ms: Amount,
  requests_per_minute: Amount? = none,
  revision: Size? = none,
}

data Instructions is Json { revision: Int, modes: Map<Text, Text> }

// A stored reply could switch off what has since been marked essential, so a repeat runs again.
// That does no harm, since the change that it first caused is still settling.
fn check_in(caller: SignedIn<Text>, request: Request, sent: CheckIn) -> Response {
  database.write(request, rules.caller(caller).ignore_idempotency_key(), (state, tx) => {
    viewer = access.viewer_for_key(tx.members, caller)
    http.json_of(200, apply(edit state, edit tx, viewer, sent))
  })
}

fn apply(edit state: State, edit tx: Tx, viewer: Viewer, sent: CheckIn) -> Instructions {
  // What's saved for this server is the check-in of its own record, under its own site's settings.
  // The reply is what's saved.
  claim if succeeds {
    viewer.server(state, sent.server) is some(saved)
      and identical(saved.dimmer, checked_in(old state, viewer, sent, (old tx).now))
      and result.tells(viewer.catalog(old state), saved.dimmer)
      and result.keeps_rules(viewer.catalog(old state))
  }

  CheckIn { server: name, load_percent, response_ms, requests_per_minute, revision } = sent
  reading = Reading { load_percent, response_ms, requests_per_minute }
  known = viewer.server(state, name)
  if known is none { make_room(edit state, viewer, tx.now) }

  recorded = viewer.catalog(state)
  var costs = viewer.costs(state), dimmer = known?.dimmer else Dimmer()
  var member = known?.member else dimmer.newcomer(tx.now)
  before = copy dimmer.plan
  report = Report { reading, running: revision, at: tx.now }
  outcome = dimmer.check_in(recorded, viewer.policy(state), edit costs, edit member, report)
  reply = instructions(recorded, dimmer)

  site = viewer.site_id()
  var last_change: Text? = known?.last_change
  if outcome.was_measurement {
    state.costs.put(site, Private(site, costs))
    history.add_measurement(edit state, viewer, last_change else panic("it was saved"), reading)
  }

  if outcome.change is some(kind) {
    id = tx.new_id()
    switches = history.switches(recorded, before, dimmer.plan)
    history.add(edit state, viewer, id, Change {
      server: name,
      at: tx.now,
      kind,
      switches,
      before: reading,
    })

    last_change = id
  }

  state.servers.put((site, name), Private(site, Server { dimmer, member, last_change }))

  reply
}

// What a check-in should make of a server's record. Only the claim above calls this.
fn checked_in(state: State, viewer: Viewer, sent: CheckIn, at: Moment) -> Dimmer {
  var dimmer = viewer.server(state, sent.server)?.dimmer else Dimmer(), costs = viewer.costs(state)
  var member = viewer.server(state, sent.server)?.member else dimmer.newcomer(at)
  reading = Reading {
    load_percent: sent.load_percent,
    response_ms: sent.response_ms,
    requests_per_minute: sent.requests_per_minute,
  }

  report = Report { reading, running: sent.revision, at }
  _ = dimmer.check_in(viewer.catalog(state), viewer.policy(state), edit costs, edit member, report)
  dimmer
}

spec fn Instructions.tells(self, catalog: Catalog, dimmer: Dimmer) -> Bool {
  @revision == dimmer.revision
    and every name, _ in catalog.features { @modes.get(name) == dimmer.plan.mode(name).name() }
}

// A server is never told to switch off an essential feature, or what a running feature needs.
spec fn Instructions.keeps_rules(self, catalog: Catalog) -> Bool {
  (every name in catalog.ranking.essential { @modes.get(name) != "off" })
    and every name, feature in catalog.features {
      @modes.get(name) is some(mode)
        and (mode == "off" or every need in feature.needs { @modes.get(need) != "off" })
    }
}

fn instructions(catalog: Catalog, dimmer: Dimmer) -> Instructions {
  proved require is_safe(catalog, dimmer.plan)
  claim result.tells(catalog, dimmer) and result.keeps_rules(catalog)

  Instructions { revision: dimmer.revision, modes: dimmer.plan.mode_names(catalog) }
}

// Servers that scale up and down leave names behind, which mustn't keep a new one out in a spike.
fn make_room(edit state: State, viewer: Viewer, now: Moment) {
  if state.servers.count_under(viewer.site_id()) < max_servers { return }

  rows = state.servers.all().under(viewer.site_id()).to_list()
  for (key, stored) in rows {
    if now - viewer.open(stored).member.seen_at >= forgettable_after { state.servers.remove(key) }
  }

  if state.servers.count_under(viewer.site_id()) >= max_servers {
    fail error.conflict("A site has at most {max_servers} servers.", code: "too_many_servers")
  }
}
