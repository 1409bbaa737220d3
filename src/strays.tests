// What the real service makes of slow readings.
import json
import tasks
import server/scenarios { Reply, TestClient, power_loss, start, wait }
import ./clients { add_key, add_three_features, all_on, no_comments, recipes_only, sign_up, tells }
import ./main

with scenarios

const slow = 1200
const quick = 100

// Ann's site. Its servers name `pool`, if there is one. `seconds` is the time of its last check-in,
// and `revisions` has what each server was last given.
data Site {
  ann: TestClient,
  path: Text,
  key: TestClient,
  pool: Text? = none,
  seconds: Int = 0,
  revisions: Map<Text, Int> = Map(),
}

fn Site.send(self, server: Str, response_ms: Int, load: Int = 40) -> Reply {
  var body = json.object().put("server", server).put("revision", @revisions.get(server) else 0)
  if @pool is some(name) { body = body.put("pool", name) }
  @key.post("/check-ins", body.put("load_percent", load).put("response_ms", response_ms).finish())
}

// A call takes a moment too, so no two are closer than their times say.
fn Site.wait_until(edit self, seconds: Int) {
  wait(Duration.from_seconds(seconds - @seconds))
  @seconds = seconds
}

fn Site.at(
  edit self,
  seconds: Int,
  server: Str,
  response_ms: Int,
  load: Int = 40,
) -> ignorable Reply {
  @wait_until(seconds)
  reply = @send(server, response_ms, load)
  @revisions[server] = reply.int_at("revision")
  reply
}

fn Site.get(self, list: Str) -> Reply { @ann.get("{@path}/{list}") }

// Each server's `slow_in_a_row`, in order of name.
fn Site.counts(self) -> List<Int> {
  shown = @get("servers")
  List.filled_by(shown.int_at("servers.size"), i => shown.int_at("servers.{i}.slow_in_a_row"))
}

fn with_site(scene: fn(edit Site)) {
  scenarios.run(main.main, () => {
    ann = sign_up("ann")
    path = add_three_features(ann)
    var site = Site { key: add_key(ann, path), ann, path }
    scene(edit site)
  })
}

// ## The count

test "slow readings are counted through any load, change or silence, until a quick one" {
  with_site(site => {
    expect tells(site.at(0, "a", slow, load: 100), 1, no_comments) and site.counts() == [1]
    expect tells(site.at(15, "a", 1001), 1, no_comments) and site.counts() == [2]
    power_loss()
    start([])
    expect tells(site.at(600, "a", slow), 2, recipes_only) and site.counts() == [3]
    site.at(615, "a", 1000, load: 100)
    expect site.counts() == [0]
  })
}

test "a server that changes its pool counts afresh" {
  with_site(site => {
    for seconds in [0, 15] { site.at(seconds, "a", slow) }

    site.pool = "web"
    site.at(30, "a", slow)
    expect site.counts() == [1]
  })
}

test "members that check in at the same time each count just their own readings" {
  with_site(site => {
    site.pool = "web"
    sent = [("a", slow), ("b", slow), ("a", slow), ("c", quick)]
    _ = simulate(only: [], () => tasks.map_index(4, i => site.send(sent[i].0, sent[i].1)))
    expect site.counts() == [2, 1, 0]
  })
}
