// What the real service tells the members of a pool.
import random
import tasks
import server/scenarios { day, kill, move_clock, power_loss, start, wait }
import ./clients { Site, all_on, no_comments, recipes_only, sign_up, tells, with_site }

with scenarios

// Runs a scene in which a has dimmed the pool at 0, and b was told at 5.
fn with_dimmed(sends_revisions: Bool, scene: fn(edit Site)) {
  with_site(pool: "web", site => {
    site.sends_revisions = sends_revisions
    expect tells(site.at(0, "a", 100), 1, no_comments)
    expect tells(site.at(5, "b", 100), 1, no_comments)
    scene(edit site)
  })
}

// ## Relief

test "each member settles on its own, and dims the whole pool" {
  with_dimmed(sends_revisions: each(true, false), site => {
    site.at(30, "a", 70)
    expect tells(site.at(32, "b", 100), 1, no_comments)
    expect tells(site.at(35, "b", 100), 2, recipes_only)
    expect tells(site.at(45, "a", 70), 2, recipes_only)

    changes = site.get("changes")
    expect changes.int_at("changes.size") == 2 and changes.text_at("changes.0.server") == "b"
    expect changes.json_at("changes.0.after") == "null"
    expect changes.int_at("changes.1.after.load_percent") == 70
  })
}

test "newcomers don't keep relief away" {
  with_dimmed(sends_revisions: true, site => {
    expect tells(site.at(20, "c", 300), 1, no_comments)
    site.at(30, "a", 70)
    expect tells(site.at(35, "d", 300), 1, no_comments)
    expect tells(site.at(50, "e", 300), 1, no_comments)
    site.at(60, "a", 70)
    expect tells(site.at(65, "f", 300), 2, recipes_only)
  })
}

// Runs a scene in which a has settled, and the newcomer b1's overload was put off at 46.
fn with_relief_put_off(scene: fn(edit Site)) {
  with_site(pool: "web", site => {
    site.at(0, "a", 100)
    for seconds in 15..=45 by 15 { site.at(seconds, "a", 70) }

    expect tells(site.at(46, "b1", 150), 1, no_comments)
    site.at(60, "a", 70)
    scene(edit site)
  })
}

test "a member that crashes and returns under a new name is relieved" {
  with_relief_put_off(site => {
    for seconds in 75..=120 by 15 { site.at(seconds, "a", 70) }

    if each(false, true) {
      site.wait_until(125)
      power_loss()
      start([])
    }

    expect tells(site.at(135, "a", 70), 1, no_comments)
    expect tells(site.at(136, "b2", 150), 2, recipes_only)
  })
}

test "a silent member keeps no timer running if it had recovered, or has been forgotten" {
  with_relief_put_off(site => {
    site.wait_until(61)
    if each(true, false) {
      site.at(61, "b1", 70)
    } else {
      expect site.ann.delete("{site.path}/servers/b1").status() == 204
    }

    for seconds in 75..=135 by 15 { site.at(seconds, "a", 70) }

    expect tells(site.at(136, "b2", 150), 1, no_comments)
  })
}

// ## Coming back

// Has a report load 40 every 15 seconds, and b report this load 5 seconds later.
fn Site.serve(edit self, from: Int, through: Int, b_load: Int, revision: Int, modes: Str) {
  for seconds in from..=through by 15 {
    expect tells(@at(seconds, "a", 40), revision, modes)
    expect tells(@at(seconds + 5, "b", b_load), revision, modes)
  }
}

// Runs a scene in which b got the comments back on trial at 155, and both have checked in since.
fn with_trial(scene: fn(edit Site)) {
  with_dimmed(sends_revisions: true, site => {
    site.at(30, "a", 70)
    site.at(35, "b", 70)
    site.serve(45, 135, 40, 1, no_comments)
    expect tells(site.at(150, "a", 40), 1, no_comments)
    expect tells(site.at(155, "b", 40), 2, all_on)
    site.serve(165, 165, 40, 2, all_on)
    scene(edit site)
  })
}

// A field of the first pool, which the first server has to be listed with too.
fn Site.pool_shown(self, field: Str) -> Text {
  shown = @get("pools").json_at("pools.0.{field}")
  expect @shown(field) == shown
  shown
}

fn Site.present(self) -> Text { @get("pools").json_at("pools.0.present") }

test "a trial passes once every member has run it, even across a restart of the service" {
  with_trial(site => {
    site.serve(180, 195, 40, 2, all_on)
    if each(false, true) {
      power_loss()
      start([])
    }

    site.serve(210, 270, 40, 2, all_on)
    expect site.pool_shown("on_trial") == `"comments"`
    expect tells(site.at(285, "a", 40), 2, all_on)
    expect site.pool_shown("on_trial") == "null" and site.pool_shown("waits") == `{}`
  })
}

test "one member's overload or restart reverses a trial for all, but a newcomer doesn't" {
  with_trial(site => {
    expect tells(site.at(172, "d", 20), 2, all_on) and site.pool_shown("on_trial") == `"comments"`

    restarts = each(false, true)
    if restarts { site.revisions["a"] = 0 }
    expect tells(site.at(180, "a", if restarts { 20 } else { 100 }), 3, no_comments)
    expect tells(site.at(185, "b", 100), 3, no_comments)
    expect site.pool_shown("waits.comments.wait_seconds") == "300"

    changes = site.get("changes")
    expect List.filled_by(changes.int_at("changes.size"), i => changes.text_at("changes.{i}.kind"))
      == ["reversed", "restored", "dimmed"]
  })
}

// The load that a reports at this time, when a spike that began at 0 soon passes.
fn passing_spike(seconds: Int, first: Int) -> Int {
  if seconds == 0 { first } else if seconds <= 30 { 70 } else { 20 }
}

test "a newcomer's lost first reply fails a trial, and so does a spare that starts up" {
  with_site(pool: "web", site => {
    (first, second) = each((151, 166), (16, 181))
    for seconds in 0..second by 15 {
      reply = site.at(seconds, "a", passing_spike(seconds, first: 100))
      expect if seconds < 135 { tells(reply, 1, no_comments) } else { tells(reply, 2, all_on) }
      if seconds + 1 == first {
        expect site.at(first, "b", 20, revision: 0).body == reply.body
      }
    }

    expect tells(site.at(second, "b", 20, revision: 0), 3, no_comments)
    expect site.pool_shown("waits.comments.wait_seconds") == "300"
  })
}

test "the service's downtime is its members' silence, so a trial can pass on one's word" {
  with_site(pool: "web", site => {
    for seconds in 0..=150 by 15 {
      reply = site.at(seconds, "a", passing_spike(seconds, first: 140))
      expect if seconds < 135 {
        tells(reply, 1, recipes_only)
      } else {
        tells(reply, 2, no_comments)
      }

      if seconds > 0 { site.at(seconds + 1, "b", 20) }
    }

    site.wait_until(160)
    kill()
    site.wait_until(280)
    start([])
    expect tells(site.at(285, "a", 20), 3, all_on) and site.pool_shown("on_trial") == `"comments"`
    expect tells(site.at(286, "b", 100), 4, no_comments)
    expect site.pool_shown("waits.comments.wait_seconds") == "300"
    expect not site.pool_shown("waits").contains("search")
  })
}

test "a restoration waits for the busiest member, until that one falls silent" {
  with_dimmed(sends_revisions: true, site => {
    site.at(30, "a", 70)
    site.at(35, "b", 70)
    site.serve(45, 300, 70, 1, no_comments)
    for seconds in 315..=360 by 15 { expect tells(site.at(seconds, "a", 40), 1, no_comments) }

    expect site.present() == `["a","b"]`
    expect tells(site.at(375, "a", 40), 2, all_on) and site.present() == `["a"]`
  })
}

// ## Coming and going

test "a pool is apart from other pools, and from a server of the same name" {
  with_dimmed(sends_revisions: true, site => {
    expect tells(site.at(6, "web", 40, place: :alone), 0, all_on)
    expect tells(site.at(7, "c", 40, place: :pool("api")), 0, all_on)
    expect tells(Site(site.ann, pool: "web").send("a", 40), 0, all_on)

    changes = site.get("changes")
    expect changes.int_at("changes.size") == 1
    expect changes.text_at("changes.0.server") == "a" and changes.text_at("changes.0.pool") == "web"

    listed = site.get("pools")
    expect listed.int_at("pools.size") == 2 and listed.json_at("next") == "null"
    expect listed.text_at("pools.0.name") == "api" and listed.json_at("pools.0.present") == `["c"]`
    expect listed.json_at("pools.1")
      == `{"name":"web","revision":1,"modes":`
        + no_comments
        + `,"on_trial":null,"waits":{},"present":["a","b"]}`
    expect sign_up("bo").get("{site.path}/pools").status() == 404

    (bad_pool, bad_server) = (site.send("a", 40, place: :pool(".web")), site.send(".web", 40))
    expect bad_pool.status() == 400 and bad_pool.body == bad_server.body.replace("server", "pool")
  })
}

test "a pool's calm doesn't wait for servers outside it" {
  with_dimmed(sends_revisions: true, site => {
    elsewhere = Site(site.ann, pool: "web")
    for seconds in [70, 130, 190] {
      site.at(seconds, "c", 900, place: :pool("web2"))
      site.at(seconds, "web", 900, place: :alone)
      _ = elsewhere.send("d", 900)
      expect site.at(seconds, "a", 40).json_at("modes")
        == if seconds < 190 { no_comments } else { all_on }
    }
  })
}

test "a server that leaves starts over, and a pool is forgotten with its last server" {
  with_dimmed(sends_revisions: true, site => {
    expect tells(site.at(10, "b", 40, place: :alone), 0, all_on)
    expect site.pool_shown("modes") == no_comments and site.present() == `["a"]`
    expect site.ann.delete("{site.path}/servers/a").status() == 204
    expect site.get("pools").body == `{"pools":[],"next":null}`
    site.revisions["a"] = 0
    expect tells(site.at(20, "a", 40), 0, all_on)
  })
}

test "a server that moves takes nothing with it, and leaves nothing behind" {
  with_dimmed(sends_revisions: true, site => {
    expect tells(site.at(10, "c", 900, place: :alone), 1, recipes_only)
    expect tells(site.at(60, "c", 100), 1, no_comments)
    expect tells(site.at(61, "c", 40, place: :alone), 0, all_on)

    // It has settled in the pool before, but that was as another server.
    expect tells(site.at(62, "a", 40, place: :pool("api")), 0, all_on)
    expect tells(site.at(63, "a", 70), 1, no_comments)
    site.at(93, "a", 70)
    expect site.get("changes").json_at("changes.1.after") == "null"

    for name in ["a", "b"] { site.at(94, name, 40, place: :pool("api")) }

    expect tells(site.at(95, "d", 40), 0, all_on)
  })
}

test "a full site forgets a pool along with its last silent server" {
  set_time_limit(120s)
  with_dimmed(sends_revisions: true, site => {
    site.at(10, "c", 100, place: :pool("api"))
    for i in 3..1000 {
      expect site.send("web-{i}", 40, place: :alone).status() == 200
    }

    expect site.send("extra", 40).text_at("error") == "too_many_servers"
    expect site.send("web-3", 40).status() == 200  // One that moves needs no more room.
    wait(day, jumps: 2)
    expect tells(site.send("b", 70), 1, no_comments)
    expect tells(site.send("extra", 40), 1, no_comments)
    expect site.get("pools").int_at("pools.size") == 1 and site.present() == `["b","extra"]`
  })
}

// ## What a site's people see

test "a member is listed with its own reading, and a server that's alone has no pool" {
  with_dimmed(sends_revisions: true, site => {
    site.at(30, "a", 70)
    site.at(35, "b", 100)
    site.at(36, "c", 100, place: :alone)

    servers = site.get("servers")
    expect List.filled_by(3, i => servers.json_at("servers.{i}.pool")) == [`"web"`, `"web"`, "null"]
    expect servers.int_at("servers.0.reading.load_percent") == 70
    expect servers.json_at("servers.0.overloaded") == "false"
    expect site.pool_shown("revision") == "2" and site.pool_shown("modes") == recipes_only
    expect site.get("changes").json_at("changes.0.pool") == "null"
  })
}

test "pools are listed in pages, for maintainers too, and presence follows the setting" {
  with_dimmed(sends_revisions: true, site => {
    site.at(6, "c", 40, place: :pool("api"))
    max = sign_up("max")
    _ = site.ann.post("{site.path}/maintainers", `{"name":"max"}`)
    first = max.get("{site.path}/pools?limit=1")
    second = max.get("{site.path}/pools?limit=1&from={first.text_at("next")}")
    expect first.int_at("pools.size") == 1 and second.text_at("pools.0.name") == "web"

    site.wait_until(100)
    expect site.get("policy").int_at("silent_seconds") == 60 and site.present() == "[]"
    expect max.patch("{site.path}/policy", `{"silent_seconds":0}`).status() == 400
    expect max.patch("{site.path}/policy", `{"silent_seconds":600}`).status() == 200
    expect site.present() == `["c"]`
  })
}

// ## Whatever happens

test "members that check in at the same time make one change, and are told the same" {
  with_dimmed(sends_revisions: true, site => {
    site.wait_until(40)
    names = ["a", "b", "a"]
    replies = simulate(only: [], () => tasks.map_index(3, i => site.send(names[i], 100)))
    expect replies.all(reply => tells(reply, 2, recipes_only))
    expect site.get("changes").int_at("changes.size") == 2
  })
}

test "whatever fails, a change that one member was told is listed, and the others get it" {
  with_dimmed(sends_revisions: true, site => {
    site.wait_until(40)
    replies = simulate(() => tasks.map_index(2, i => site.send(["a", "b"][i], 100)))
    for reply in replies {
      if reply.end is not :status(200) { continue }
      expect site.send("c", 40).body == reply.body
      expect site.get("changes").int_at("changes.size") == reply.int_at("revision")
    }
  })
}

test "a clock that's set back doesn't keep a dead member present" {
  with_dimmed(sends_revisions: true, site => {
    move_clock(-day)
    for seconds in [10, 70, 189] { expect tells(site.at(seconds, "a", 40), 1, no_comments) }

    expect site.present() == `["a"]` and tells(site.at(190, "a", 40), 2, all_on)
  })
}

const pauses = [7, 14, 35, 70, 126, 329]

test "a pool of one behaves just like a server alone" (seed: u32) {
  set_time_limit(120s)
  with_site(alone => {
    var rng = random.new(seed), pooled = Site(alone.ann, pool: "web")
    for _ in 0..30 {
      wait(Duration.from_seconds(pauses[rng.below(pauses.size)]))
      load = [20, 40, 40, 70, 100, 300][rng.below(6)]
      reply = alone.send("a", load)
      expect pooled.send("a", load).body == reply.body

      // The reply may be lost, or the server may restart.
      luck = rng.below(8)
      if luck > 0 {
        alone.revisions["a"] = if luck == 1 { 0 } else { reply.int_at("revision") }
      }

      pooled.revisions = alone.revisions
    }

    expect pooled.get("costs").body == alone.get("costs").body
  })
}
