// Who may do what. Handlers look inside a site's rows only through these functions, and don't test
// the caller themselves.
import error
import server/api_keys
import server/http { SignedIn }
import server/members { Members }
import server/private_rows { Private, Reader }
import ./catalog { Catalog }
import ./costs { Costs }
import ./dimmer { Dimmer }
import ./policy { Policy }
import ./state { Server, Site, State }

// Someone who has been let in to one site. `member_id` is none for a server.
pub check Viewer { reader: Reader, member_id: Text?, is_owner: Bool }

// Someone else's site gets 404, as if it didn't exist.
pub fn viewer_for(state: State, caller: SignedIn<Text>, site_id: Str) -> Viewer {
  claim if succeeds {
    result.reader.owner == site_id and state.works_on(caller.id, site_id)
  }

  // Its people always get in, each in their own role. Nobody else can tell that it exists.
  claim if state.sites.row(site_id) is some(site)
      and (site.owner == caller.id or site.maintainers.has(caller.id)) {
    succeeds and result.member_id == caller.id and result.is_owner == (site.owner == caller.id)
  } else {
    fails error.Error(refusal) and identical(refusal, error.not_found())
  }

  if not state.works_on(caller.id, site_id) { fail error.not_found() }
  is_owner = state.owns(caller.id, site_id)
  Viewer { reader: private_rows.read_as(site_id), member_id: caller.id, is_owner }
}

// A server is let in to the site whose key it has.
pub fn viewer_for_key(all: Members, caller: SignedIn<Text>) -> Viewer {
  claim if succeeds { api_keys.team_of(all, caller) == result.reader.owner }
  claim if succeeds { not result.is_owner }

  site_id = api_keys.team_of(all, caller) else fail error.new(401, code: "key_revoked")
  Viewer { reader: private_rows.read_as(site_id), member_id: none, is_owner: false }
}

pub fn Viewer.require_owner(self) {
  claim succeeds == @is_owner

  if not @is_owner {
    fail error.forbidden("Only the site's owner may do that.", code: "not_owner")
  }
}

pub fn Viewer.require_owner_or(self, member_id: Str) {
  if @member_id != member_id { @require_owner() }
}

pub fn Viewer.site_id(self) -> Str { @reader.owner }

pub fn Viewer.site(self, state: State) -> Site {
  state.sites.get(@site_id()) else panic("a viewer's site exists")
}

// Opens a row that's keyed by the viewer's site.
pub fn Viewer.open<T>(self, stored: Private<T>) -> read T {
  stored.read(@reader) else panic("a row belongs to the site in its key")
}

pub fn Viewer.catalog(self, state: State) -> Catalog {
  @open(state.catalogs.get(@site_id()) else return Catalog.empty())
}

pub fn Viewer.policy(self, state: State) -> Policy {
  @open(state.policies.get(@site_id()) else return Policy {})
}

pub fn Viewer.costs(self, state: State) -> Costs {
  @open(state.costs.get(@site_id()) else return Costs {})
}

pub fn Viewer.server(self, state: State, name: Str) -> Server? {
  @open(try state.servers.get((@site_id(), name)))
}

pub fn Viewer.pool(self, state: State, name: Str) -> Dimmer? {
  @open(try state.pools.get((@site_id(), name)))
}

// The dimmer that gives a server its modes.
pub fn Viewer.dimmer_of(self, state: State, server: Server) -> Dimmer {
  match server.home {
    :alone(dimmer) => dimmer
    :pool(name) => @pool(state, name) else panic("a server's pool exists")
  }
}
