// The routes by which a site's owner lets other members work on it.
import error
import json { Json }
import server/http { Request, Response, SignedIn }
import server/verbs { Verbs }
import ./access
import ./state { database, Site }

const max_maintainers = 20

pub fn add_routes(edit router: http.Router<Text>) {
  router.read("GET /sites/:site/maintainers", list)
  router.write("POST /sites/:site/maintainers", add)
  router.write("DELETE /sites/:site/maintainers/:id", remove)
}

data Maintainer is Json { id: Text, name: Text }
data MaintainerList is Json { maintainers: List<Maintainer> }

// A member who has just deleted their account is left out, until their sites have been cleaned up.
fn list(caller: SignedIn<Text>, site: Str) -> MaintainerList {
  state = database.state()
  ids = access.viewer_for(state, caller, site).site(state).maintainers
  all = database.members()
  MaintainerList {
    maintainers: ids.filter_map(id => Maintainer { id, name: (try all.get(id)).name }),
  }
}

data NewMaintainer is Json { name: Text }

fn add(caller: SignedIn<Text>, request: Request, site: Str, new: NewMaintainer) -> Response {
  database.write(request, caller, (state, tx) => {
    viewer = access.viewer_for(state, caller, site)
    viewer.require_owner()
    member = tx.members.by_name(new.name)
      else fail error.conflict("Nobody has that name.", code: "unknown_member")

    var changed = viewer.site(state)
    if not state.works_on(member.id, site) { changed.maintainers.push(member.id) }
    if changed.maintainers.size > max_maintainers {
      fail error.conflict(
        "A site has at most {max_maintainers} maintainers.",
        code: "too_many_maintainers",
      )
    }

    state.sites.put(site, changed)
    http.json_of(200, Maintainer { id: member.id, name: member.name })
  })
}

fn remove(caller: SignedIn<Text>, request: Request, site: Str, id: Str) -> Response {
  database.write(request, caller, (state, tx) => {
    viewer = access.viewer_for(state, caller, site)
    viewer.require_owner_or(id)
    if not viewer.site(state).maintainers.has(id) { fail error.not_found() }
    state.remove_maintainer(edit tx, site, id)
    http.empty(204)
  })
}
