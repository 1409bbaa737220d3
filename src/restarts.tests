// What the real server tells a web server that restarts, or misses its replies.
import server/scenarios { power_loss, start }
import ./clients { Site, all_on, no_comments, recipes_only, tells, with_site }

with scenarios

// Runs a scene with a server that has just lost its comments.
fn with_dimmed(scene: fn(edit Site)) {
  with_site(site => {
    expect tells(site.at(0, "a", 100, revision: 0), 1, no_comments)
    scene(edit site)
  })
}

// Runs a scene with a server that got its comments back on trial, at 150 seconds.
fn with_trial(scene: fn(edit Site)) {
  with_dimmed(site => {
    expect tells(site.at(30, "a", 70, revision: 1), 1, no_comments)
    expect tells(site.at(150, "a", 40, revision: 1), 2, all_on)
    scene(edit site)
  })
}

// ## In a trial

test "a restart fails a trial, and teaches no cost" {
  with_trial(site => {
    costs = site.get("costs").body
    expect tells(site.at(165, "a", 20, revision: 0), 3, no_comments)
    expect site.shown("on_trial") == "null" and site.shown("waits.comments.wait_seconds") == "300"
    expect site.get("changes").text_at("changes.0.kind") == "reversed"
    expect site.get("costs").body == costs
  })
}

test "a second restart on trial doubles the wait" {
  with_trial(site => {
    site.at(165, "a", 20, revision: 0)
    for seconds in 180..=450 by 15 {
      expect tells(site.at(seconds, "a", 40, revision: 3), 3, no_comments)
    }

    expect tells(site.at(465, "a", 40, revision: 3), 4, all_on)
    expect tells(site.at(480, "a", 20, revision: 0), 5, no_comments)
    expect site.shown("waits.comments.wait_seconds") == "600"
  })
}

test "a lost reply doesn't fail a trial" {
  with_trial(site => {
    expect tells(site.at(165, "a", 40, revision: 1), 2, all_on)
    expect site.shown("on_trial") == `"comments"` and site.shown("waits") == `{}`
  })
}

// ## In an overload

test "a server that restarts at every check-in is dimmed further, and teaches no cost" {
  with_dimmed(site => {
    guesses = site.get("costs").body
    for seconds in 15..=60 by 15 {
      expect tells(site.at(seconds, "a", 300, revision: 0), 1, no_comments)
    }

    expect tells(site.at(75, "a", 300, revision: 0), 2, recipes_only)
    expect site.get("costs").body == guesses

    // Nor is that reading compared with the next one that has settled.
    site.at(105, "a", 50, revision: 2)
    expect site.get("costs").body == guesses
  })
}

test "a server that restarts at every other check-in is dimmed further" {
  with_dimmed(site => {
    for seconds in [15, 45] {
      expect tells(site.at(seconds, "a", 20, revision: 0), 1, no_comments)
      expect tells(site.at(seconds + 15, "a", 300, revision: 1), 1, no_comments)
    }

    expect tells(site.at(75, "a", 20, revision: 0), 1, no_comments)
    expect tells(site.at(90, "a", 300, revision: 1), 2, recipes_only)
  })
}

test "the timer toward relief outlasts a power failure" {
  with_dimmed(site => {
    site.at(15, "a", 300, revision: 0)
    power_loss()
    start([])
    expect tells(site.at(75, "a", 300, revision: 0), 2, recipes_only)
  })
}

test "two overloaded restarts cost nothing if the server settled in between" {
  with_dimmed(site => {
    check_ins = [(30, 70, 1), (45, 100, 0), (60, 70, 1), (75, 70, 1), (120, 100, 0)]
    for (seconds, load, revision) in check_ins {
      expect tells(site.at(seconds, "a", load, revision: revision), 1, no_comments)
    }

    expect site.shown("waits") == `{}`
  })
}
