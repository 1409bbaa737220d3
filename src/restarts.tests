// What the real server tells a web server that restarts, or misses its replies.
import json
import server/scenarios { Reply, TestClient, power_loss, start, wait }
import ./clients { add_key, add_three_features, all_on, no_comments, recipes_only, sign_up, tells }
import ./main

with scenarios

// One web server of Ann's site. `seconds` is when it last checked in, counted from its first time.
data Web { ann: TestClient, site: Text, key: TestClient, seconds: Int = 0 }

// Checks in at this time. A call takes a moment too, so no two are closer than their times say.
fn Web.at(edit self, seconds: Int, load: Int, revision: Int) -> Reply {
  wait(Duration.from_seconds(seconds - @seconds))
  @seconds = seconds
  body = json.object().put("server", "web").put("load_percent", load)
  @key.post("/check-ins", body.put("response_ms", 100).put("revision", revision).finish())
}

fn Web.shown(self, field: Str) -> Text { @ann.get("{@site}/servers").json_at("servers.0.{field}") }
fn Web.costs(self) -> Text { @ann.get("{@site}/costs").body }
fn Web.newest_change(self) -> Text { @ann.get("{@site}/changes").text_at("changes.0.kind") }

// Runs a scene with a server that has just lost its comments.
fn with_dimmed(scene: fn(edit Web)) {
  scenarios.run(main.main, () => {
    ann = sign_up("ann")
    site = add_three_features(ann)
    var web = Web { key: add_key(ann, site), ann, site }
    expect tells(web.at(0, load: 100, revision: 0), 1, no_comments)
    scene(edit web)
  })
}

// Runs a scene with a server that got its comments back on trial, at 150 seconds.
fn with_trial(scene: fn(edit Web)) {
  with_dimmed(web => {
    expect tells(web.at(30, load: 70, revision: 1), 1, no_comments)
    expect tells(web.at(150, load: 40, revision: 1), 2, all_on)
    scene(edit web)
  })
}

// ## In a trial

test "a restart fails a trial, and teaches no cost" {
  with_trial(web => {
    costs = web.costs()
    expect tells(web.at(165, load: 20, revision: 0), 3, no_comments)
    expect web.shown("on_trial") == "null" and web.shown("waits.comments.wait_seconds") == "300"
    expect web.newest_change() == "reversed" and web.costs() == costs
  })
}

test "a second restart on trial doubles the wait" {
  with_trial(web => {
    _ = web.at(165, load: 20, revision: 0)
    for seconds in 180..=450 by 15 {
      expect tells(web.at(seconds, load: 40, revision: 3), 3, no_comments)
    }

    expect tells(web.at(465, load: 40, revision: 3), 4, all_on)
    expect tells(web.at(480, load: 20, revision: 0), 5, no_comments)
    expect web.shown("waits.comments.wait_seconds") == "600"
  })
}

test "a lost reply doesn't fail a trial" {
  with_trial(web => {
    expect tells(web.at(165, load: 40, revision: 1), 2, all_on)
    expect web.shown("on_trial") == `"comments"` and web.shown("waits") == `{}`
  })
}

// ## In an overload

test "a server that restarts at every check-in is dimmed further, and teaches no cost" {
  with_dimmed(web => {
    guesses = web.costs()
    for seconds in 15..=60 by 15 {
      expect tells(web.at(seconds, load: 300, revision: 0), 1, no_comments)
    }

    expect tells(web.at(75, load: 300, revision: 0), 2, recipes_only)
    expect web.costs() == guesses

    // Nor is that reading compared with the next one that has settled.
    _ = web.at(105, load: 50, revision: 2)
    expect web.costs() == guesses
  })
}

test "a server that restarts at every other check-in is dimmed further" {
  with_dimmed(web => {
    for seconds in [15, 45] {
      expect tells(web.at(seconds, load: 20, revision: 0), 1, no_comments)
      expect tells(web.at(seconds + 15, load: 300, revision: 1), 1, no_comments)
    }

    expect tells(web.at(75, load: 20, revision: 0), 1, no_comments)
    expect tells(web.at(90, load: 300, revision: 1), 2, recipes_only)
  })
}

test "the count outlasts a power failure" {
  with_dimmed(web => {
    _ = web.at(15, load: 300, revision: 0)
    power_loss()
    start([])
    expect tells(web.at(75, load: 300, revision: 0), 2, recipes_only)
  })
}

test "two overloaded restarts cost nothing if the server settled in between" {
  with_dimmed(web => {
    check_ins = [(30, 70, 1), (45, 100, 0), (60, 70, 1), (75, 70, 1), (120, 100, 0)]
    for (seconds, load, revision) in check_ins {
      expect tells(web.at(seconds, load, revision), 1, no_comments)
    }

    expect web.shown("waits") == `{}`
  })
}
