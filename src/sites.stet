// The routes for sites and their policies.
import json { Json }
import server/http { Created, Reply, Request, Response, SignedIn }
import server/private_rows { Private }
import server/verbs { Verbs }
import ./access
import ./paging { Wanted }
import ./policy { Policy }
import ./state { database, Site, Title }

pub fn add_routes(edit router: http.Router<Text>) {
  router.write("POST /sites", create)
  router.read("GET /sites", list)
  router.write("DELETE /sites/:site", remove)
  router.read("GET /sites/:site/policy", show_policy)
  router.write("PATCH /sites/:site/policy", change_policy)
}

data NewSite is Json { name: Title }
type Role = owner | maintainer
data SiteView is Json { id: Text, name: Text, role: Role }

fn create(caller: SignedIn<Text>, request: Request, new: NewSite) -> Response {
  database.write(request, caller, (state, tx) => {
    id = tx.new_id()
    state.sites.insert(id, Site { name: new.name, owner: tx.user_id })
    Created(SiteView { id, name: new.name, role: :owner }).respond()
  })
}

data SiteList { sites: List<SiteView>, next: Text? }
SiteList is Json { writes_null = true }

fn list(caller: SignedIn<Text>, request: Request, wanted: Wanted) -> SiteList {
  database.read(request, state => {
    sites = state.sites.all_with_key(it => it.person, caller.id)
    page = sites.page(wanted.from, wanted.limit, (id, site) => {
      some(SiteView {
        id,
        name: site.name,
        role: if site.owner == caller.id { :owner } else { :maintainer },
      })
    })

    SiteList { sites: page.items, next: page.next }
  })
}

fn remove(caller: SignedIn<Text>, request: Request, site: Str) -> Response {
  database.write(request, caller, (state, tx) => {
    access.viewer_for(state, caller, site).require_owner()
    state.remove_site(edit tx, site)
    http.empty(204)
  })
}

fn show_policy(caller: SignedIn<Text>, request: Request, site: Str) -> Policy {
  database.read(request, state => access.viewer_for(state, caller, site).policy(state))
}

fn change_policy(
  caller: SignedIn<Text>,
  request: Request,
  site: Str,
  patch: http.Patch<Policy>,
) -> Response {
  database.write(request, caller, (state, _) => {
    // allow(mass-assignment): a site's people may set every part of its policy.
    changed = patch.applied_to(access.viewer_for(state, caller, site).policy(state))
    state.policies.put(site, Private(site, changed))
    http.json_of(200, changed)
  })
}
