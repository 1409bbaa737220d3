// These tests break each rule in `State.rules` on purpose. The routes never do, so nothing else
// would notice if a rule were weakened or removed.
import ./samples

// Ann owns the site "soup", and Max and Mo maintain it.
fn sample_state() -> State {
  var state = State {}
  state.sites.put("soup", Site { name: "Soup", owner: "ann", maintainers: ["max", "mo"] })
  state
}

// Returns whether the rules let `user_id` make this edit to the sample state.
fn is_allowed(user_id: Str, make_edit: fn(edit State)) -> Bool {
  is_allowed_from(sample_state(), user_id, make_edit)
}

fn is_allowed_from(before: State, user_id: Str, make_edit: fn(edit State)) -> Bool {
  var after = copy before, tx = saved_state.fake_tx(user_id, Moment.epoch())
  make_edit(edit after)
  saved_state.run_rules(before, after, edit tx)
  tx.broken_rule is none
}

fn add_site(edit state: State, id: Str, owner: Str) {
  state.sites.put(id, Site { name: "Stew", owner })
}

test "only its owner changes a site" {
  expect is_allowed("ann", state => state.sites.remove("soup"))
  expect not is_allowed("bo", state => state.sites.remove("soup"))
  expect not is_allowed("bo", state => add_site(edit state, "soup", "bo"))
  expect not is_allowed("bo", state => add_site(edit state, "stew", "ann"))
}

fn add_catalog(edit state: State) { state.catalogs.put("soup", Private("soup", Catalog.empty())) }

fn set_maintainers(edit state: State, maintainers: List<Text>) {
  _ = state.sites.update("soup", site => { site.maintainers = maintainers })
}

test "a maintainer may leave, but not change the site otherwise" {
  expect is_allowed("max", state => set_maintainers(edit state, ["mo"]))
  expect not is_allowed("max", state => set_maintainers(edit state, ["max"]))
  expect not is_allowed("max", state => set_maintainers(edit state, ["mo", "bo"]))
  expect not is_allowed("max", state => state.sites.remove("soup"))
}

fn mark_essential(edit state: State) {
  var marked = Catalog.empty()
  marked.put("recipes", catalog.Feature { cost_percent: 1 })
  marked.rank(catalog.Ranking { order: [], essential: ["recipes"] })
  state.catalogs.put("soup", Private("soup", marked))
}

test "only a site's owner ranks its features" {
  expect is_allowed("ann", state => mark_essential(edit state))
  expect not is_allowed("max", state => mark_essential(edit state))
}

test "only a site's people change its setup" {
  expect is_allowed(each("ann", "max"), state => add_catalog(edit state))
  expect not is_allowed("bo", state => add_catalog(edit state))
  expect not is_allowed("bo", state => state.policies.put("soup", Private("soup", Policy {})))
}

fn add_server(edit state: State) {
  server = Server { home: :alone(Dimmer()), member: samples.new_server() }
  state.servers.put(("soup", "web"), Private("soup", server))
}

fn add_pool(edit state: State) { state.pools.put(("soup", "web"), Private("soup", Dimmer())) }

fn add_member(edit state: State) {
  server = Server { home: :pool("web"), member: samples.new_server() }
  state.servers.put(("soup", "a"), Private("soup", server))
}

fn add_change(edit state: State) {
  before = Reading { load_percent: 1, response_ms: 1 }
  change = Change { server: "web", at: Moment.epoch(), kind: :dimmed, switches: [], before }
  state.changes.put(("soup", "1"), Private("soup", change))
}

test "only a site's people and keys change its measurements" {
  expect is_allowed("ann", state => add_server(edit state))
  stranger = each("bo", "key:other", "")
  expect not is_allowed(stranger, state => add_server(edit state))
  expect not is_allowed(stranger, state => add_change(edit state))
  expect not is_allowed(stranger, state => state.costs.put("soup", Private("soup", Costs {})))
}

fn with_pool() -> State {
  var state = sample_state()
  add_pool(edit state)
  add_member(edit state)
  state
}

test "only a site's people and keys change its pools" {
  var changed = Dimmer(), costs = Costs {}, member = samples.new_server()
  report = dimmer.Report { reading: member.reading, running: none, at: Moment.epoch() }
  _ = changed.check_in(Catalog.empty(), Policy {}, edit costs, edit member, report)

  user_id = each("ann", "bo", "key:other")
  row = Private("soup", changed)
  expect is_allowed_from(with_pool(), user_id, state => state.pools.put(("soup", "web"), row))
    == (user_id == "ann")
}

test "a pool is kept for just as long as it has a server" {
  expect not is_allowed("ann", state => add_pool(edit state))
  expect not is_allowed("ann", state => add_member(edit state))

  (loses_server, loses_pool) = (each(true, false), each(true, false))
  is_accepted = is_allowed_from(with_pool(), "ann", state => {
    if loses_server { state.servers.remove(("soup", "a")) }
    if loses_pool { state.pools.remove(("soup", "web")) }
  })

  expect is_accepted == (loses_server == loses_pool)
}

test "a member owns at most 10 sites" {
  expect is_allowed("bo", state => for i in 0..10 { add_site(edit state, "{i}", "bo") })
  expect not is_allowed("bo", state => for i in 0..11 { add_site(edit state, "{i}", "bo") })
}

test "a removed member's sites are deleted, and nobody else's are" {
  var state = sample_state(), tx = saved_state.fake_tx("ann", Moment.epoch())
  add_site(edit state, "stew", "bo")
  add_catalog(edit state)
  add_server(edit state)
  add_change(edit state)
  add_pool(edit state)
  add_member(edit state)
  state.remove_member(edit tx, "ann")
  expect state.sites.all().keys() == ["stew"]
  expect state.catalogs.size() == 0 and state.servers.size() == 0 and state.changes.size() == 0
  expect state.pools.size() == 0
}
