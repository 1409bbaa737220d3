// Helpers for the tests that run the real server on a simulated network, disk and clock.
import json
import server/scenarios { Reply, TestClient, anonymous, as_user, wait }
import ./main

pub fn sign_up(name: Str) -> TestClient { signed_in("/join", name) }
pub fn log_in(name: Str) -> TestClient { signed_in("/login", name) }

fn signed_in(path: Str, name: Str) -> TestClient {
  as_user(name).with_login(anonymous().post(path, "name={name}&password={name}+password", :form))
}

// Returns the new site's path.
pub fn add_site(owner: TestClient) -> Text {
  reply = owner.post("/sites", json.object().put("name", "{owner.name}'s kitchen").finish())
  "/sites/{reply.text_at("id")}"
}

// Makes a site with three features, of which the recipes are essential, and returns its path.
pub fn add_blog(owner: TestClient) -> Text {
  site = add_site(owner)
  for (name, body) in [
    ("recipes", `{"cost_percent":20}`),
    (
      "photos",
      `{"cost_percent":30,"modes":[{"name":"small","cost_percent":10,"worth_percent":80}]}`,
    ),
    ("comments", `{"cost_percent":15,"needs":["recipes"]}`),
  ] {
    expect owner.put("{site}/features/{name}", body).status() == 200
  }

  ranking = `{"order":["recipes","photos","comments"],"essential":["recipes"]}`
  expect owner.put("{site}/ranking", ranking).status() == 200
  site
}

// Makes a site with essential recipes, search and comments, and returns its path.
fn add_three_features(owner: TestClient) -> Text {
  site = add_site(owner)
  for (name, cost) in [("recipes", 20), ("search", 20), ("comments", 30)] {
    _ = owner.put("{site}/features/{name}", json.object().put("cost_percent", cost).finish())
  }

  ranking = `{"order":["recipes","search","comments"],"essential":["recipes"]}`
  _ = owner.put("{site}/ranking", ranking)
  site
}

pub const all_on = `{"recipes":"full","search":"full","comments":"full"}`
pub const no_comments = `{"recipes":"full","search":"full","comments":"off"}`
pub const recipes_only = `{"recipes":"full","search":"off","comments":"off"}`

pub fn tells(reply: Reply, revision: Int, modes: Str) -> Bool {
  reply.int_at("revision") == revision and reply.json_at("modes") == modes
}

// Returns a client that has a new key for this site, as its servers would.
pub fn add_key(member: TestClient, site: Str) -> TestClient {
  reply = member.post("{site}/keys", json.object().put("label", member.name).finish())
  as_user("{member.name}-server").with_header("authorization", "Bearer {reply.text_at("key")}")
}

// Checks a server in with this load, and quick responses.
pub fn report(key: TestClient, server: Str, load_percent: Int, pool: Str? = none) -> Reply {
  var body = json.object().put("server", server).put("load_percent", load_percent)
  if pool is some(name) { body = body.put("pool", name) }
  key.post("/check-ins", body.put("response_ms", 100).finish())
}

// ## Scenes with a timetable

// Response times on either side of the default limit.
pub const quick = 100
pub const slow = 1200

// Ann's site. Its servers usually name `pool`, if there is one. `seconds` is the time of its last
// check-in, and `revisions` has what each server was last given.
pub data Site {
  ann: TestClient,
  path: Text,
  key: TestClient,
  pool: Text? = none,
  sends_revisions: Bool = true,
  seconds: Int = 0,
  revisions: Map<Text, Int> = Map(),
}

pub fn Site.new(ann: TestClient, pool: Text? = none) -> Site {
  path = add_three_features(ann)
  Site { key: add_key(ann, path), ann, path, pool }
}

pub fn with_site(pool: Text? = none, scene: fn(edit Site)) {
  scenarios.run(main.main, () => {
    var site = Site(sign_up("ann"), pool)
    scene(edit site)
  })
}

// Which pool a check-in names.
pub type Place = usual | alone | pool(Text)

// Checks a server in now, and doesn't keep the revision that it's given.
pub fn Site.send(
  self,
  server: Str,
  load: Int,
  response_ms: Int = quick,
  place: Place = :usual,
) -> Reply {
  pool: Text? = match place {
    :usual => @pool
    :alone => none
    :pool(name) => name
  }

  var body = json.object().put("server", server).put("load_percent", load)
  if pool is some(name) { body = body.put("pool", name) }
  if @sends_revisions { body = body.put("revision", @revisions.get(server) else 0) }
  @key.post("/check-ins", body.put("response_ms", response_ms).finish())
}

// A call takes a moment too, so no two are closer than their times say.
pub fn Site.wait_until(edit self, seconds: Int) {
  wait(Duration.from_seconds(seconds - @seconds))
  @seconds = seconds
}

// Checks a server in at this time. It reports `revision`, or else the one that it was last given.
pub fn Site.at(
  edit self,
  seconds: Int,
  server: Str,
  load: Int,
  response_ms: Int = quick,
  place: Place = :usual,
  revision: Int? = none,
) -> ignorable Reply {
  @wait_until(seconds)
  if revision is some(running) { @revisions[server] = running }
  reply = @send(server, load, response_ms, place)
  @revisions[server] = reply.int_at("revision")
  reply
}

// Has the lone server a check in every 15 seconds, and get this revision. Returns the last reply.
pub fn Site.serve_alone(
  edit self,
  from: Int,
  through: Int,
  load: Int,
  revision: Int,
) -> ignorable Reply {
  for seconds in from..through by 15 {
    expect @at(seconds, "a", load, place: :alone).int_at("revision") == revision
  }

  last = @at(through, "a", load, place: :alone)
  expect last.int_at("revision") == revision
  last
}

// Records a feature that has no cheaper modes and no needs.
pub fn Site.record(self, name: Str, cost_percent: Int) {
  guess = json.object().put("cost_percent", cost_percent).finish()
  expect @ann.put("{@path}/features/{name}", guess).status() == 200
}

pub fn Site.remove(self, name: Str) {
  expect @ann.delete("{@path}/features/{name}").status() == 204
}

// Replaces the ranking. Only the recipes are essential.
pub fn Site.rank(self, order: List<Text>) {
  essential: List<Text> = ["recipes"]
  ranking = json.object().put("order", order).put("essential", essential).finish()
  expect @ann.put("{@path}/ranking", ranking).status() == 200
}

// Returns the reply's status. `value` is JSON.
pub fn Site.set_slow_readings(self, value: Str) -> ignorable Int {
  @ann.patch("{@path}/policy", "\{\"slow_readings\":{value}}").status()
}

pub fn Site.get(self, list: Str) -> Reply { @ann.get("{@path}/{list}") }

// A field of the first server, as JSON.
pub fn Site.shown(self, field: Str) -> Text { @get("servers").json_at("servers.0.{field}") }
