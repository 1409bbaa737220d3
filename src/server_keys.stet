// The routes for the keys that a site's servers check in with.
import json { Json }
import server/account
import server/api_keys
import server/http { Request, Response, SignedIn }
import server/members
import server/verbs { Verbs }
import ./access
import ./state { database }

pub fn add_routes(edit router: http.Router<Text>) {
  router.with(members.slow, group => group.write("POST /sites/:site/keys", create))
  router.read("GET /sites/:site/keys", list)
  router.write("DELETE /sites/:site/keys/:id", revoke)
}

data NewKey is Json { label: Text, password: account.Password? = none }

// Ten minutes after logging in, a member has to send their password to do this.
fn create(caller: SignedIn<Text>, request: Request, site: Str, new: NewKey) -> Response {
  // The library's refusals depend on the site's keys, so only its people may get that far.
  claim before api_keys.create(rights: rights) {
    rights is :team(id) and access.viewer_for(_, caller, id) returned _
  }

  _ = access.viewer_for(database.state(), caller, site)
  api_keys.create(
    request,
    caller,
    new.password,
    new.label,
    database,
    password_grace: 10m,
    rights: :team(site),
    (state, _, key) => {
      _ = access.viewer_for(state, caller, site)  // They may have been removed in the meantime.
      http.json_of(201, key)
    },
  )
}

data KeyList is Json { keys: List<api_keys.Key> }

fn list(caller: SignedIn<Text>, site: Str) -> KeyList {
  viewer = access.viewer_for(database.state(), caller, site)
  KeyList { keys: api_keys.list(database.members(), :team(viewer.site_id())) }
}

fn revoke(caller: SignedIn<Text>, request: Request, site: Str, id: Str) -> Response {
  database.write(request, caller, (state, tx) => {
    viewer = access.viewer_for(state, caller, site)
    api_keys.revoke(edit tx, :team(viewer.site_id()), id)
    http.empty(204)
  })
}
