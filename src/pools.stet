// The servers that share a dimmer, and how they come and go.
import server/private_rows { Private }
import ./access { Viewer }
import ./dimmer { Member }
import ./policy { Policy }
import ./state { Server, State }

// A pool's servers in order of name. Each has its own row, so that a check-in only writes its own.
fn servers_in(state: State, viewer: Viewer, pool: Str) -> List<(Text, Server)> {
  state.servers
    .all_with_key(it => it.pool, (viewer.site_id(), pool))
    .map(row => { (copy row.key().1, viewer.open(row.value())) })
}

// The rest of the pool that this server names, if it names one. Each check-in needs them, and for a
// large pool it's far quicker to walk the whole site than to look each one up by the index.
pub fn others(state: State, viewer: Viewer, name: Str, pool: Str?) -> List<Member> {
  shared = pool else return []
  var found = List<Member>()
  for row in state.servers.all().under(viewer.site_id()) {
    server = viewer.open(row.value())
    if server.home is :pool(its) and its == shared and row.key().1 != name {
      found.push(server.member)
    }
  }

  found
}

// The names of a pool's present members, in order.
pub fn present(state: State, viewer: Viewer, pool: Str, policy: Policy, now: Moment) -> List<Text> {
  servers_in(state, viewer, pool).filter(it => it.1.member.is_present(policy, now)).map(it => it.0)
}

// After the clock is set back, a silent member mustn't stay present until it has caught up.
pub fn set_back(edit state: State, viewer: Viewer, pool: Str, now: Moment) {
  site = viewer.site_id()
  for (name, server) in take servers_in(state, viewer, pool) {
    if server.member.seen_at <= now { continue }
    member = server.member.set_back_to(now)
    state.servers.put((site, name), Private(site, Server { ..server, member }))
  }
}

// Forgets a server, and its pool too if it was the last one there.
pub fn forget_server(edit state: State, viewer: Viewer, name: Str) {
  site = viewer.site_id()
  pool = viewer.server(state, name)?.pool()
  state.servers.remove((site, name))
  if pool is some(left) and not state.has_members(site, left) { state.pools.remove((site, left)) }
}
