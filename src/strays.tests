// What the real service makes of slow readings.
import tasks
import server/scenarios { power_loss, start }
import ./clients { Site, all_on, no_comments, quick, recipes_only, slow, tells, with_site }

with scenarios

// Each server's `slow_in_a_row`, in order of name.
fn Site.counts(self) -> List<Int> {
  shown = @get("servers")
  List.filled_by(shown.int_at("servers.size"), i => shown.int_at("servers.{i}.slow_in_a_row"))
}

// Runs a scene in which it takes three slow readings to make an overload.
fn with_patience(scene: fn(edit Site)) {
  with_site(site => {
    expect site.set_slow_readings("3") == 200
    scene(edit site)
  })
}

// ## The count

test "slow readings are counted through any load, change or silence, until a quick one" {
  with_site(site => {
    expect tells(site.at(0, "a", 100, slow), 1, no_comments) and site.counts() == [1]
    expect tells(site.at(15, "a", 40, 1001), 1, no_comments) and site.counts() == [2]
    power_loss()
    start([])
    expect tells(site.at(600, "a", 40, slow), 2, recipes_only) and site.counts() == [3]
    site.at(615, "a", 100, 1000)
    expect site.counts() == [0]
  })
}

test "a server that changes its pool counts afresh" {
  with_site(site => {
    for seconds in [0, 15] { site.at(seconds, "a", 40, slow) }

    site.pool = "web"
    site.at(30, "a", 40, slow)
    expect site.counts() == [1]
  })
}

test "members that check in at the same time each count just their own readings" {
  with_site(pool: "web", site => {
    sent = [("a", slow), ("b", slow), ("a", slow), ("c", quick)]
    _ = simulate(only: [], () => tasks.map_index(4, i => site.send(sent[i].0, 40, sent[i].1)))
    expect site.counts() == [2, 1, 0]
  })
}

// ## Strays

test "only the third slow reading in a row is an overload, and so is each one after it" {
  with_patience(site => {
    for (seconds, response_ms) in [(0, slow), (15, slow), (30, quick), (45, slow), (60, slow)] {
      expect tells(site.at(seconds, "a", 40, response_ms), 0, all_on)
    }

    expect site.get("changes").int_at("changes.size") == 0 and site.counts() == [2]
    expect site.shown("overloaded") == "false"
    if each(false, true) {
      site.wait_until(65)
      power_loss()
      start([])
    }

    expect tells(site.at(75, "a", 40, slow), 1, no_comments)
    expect site.shown("overloaded") == "true"
    expect tells(site.at(90, "a", 40, slow), 1, no_comments)
    expect tells(site.at(105, "a", 40, slow), 2, recipes_only) and site.counts() == [5]
  })
}

test "a repeat of a slow check-in counts again, even with the same idempotency key" {
  with_patience(site => {
    site.key = site.key.with_header("idempotency-key", "k")
    for count in [1, 2] {
      expect tells(site.send("a", 40, slow), 0, all_on) and site.counts() == [count]
    }

    expect tells(site.send("a", 40, slow), 1, no_comments) and site.counts() == [3]
  })
}

test "the strays of a pool's members don't add up" {
  with_patience(site => {
    site.pool = "web"
    for seconds in [0, 15] {
      for name in ["a", "b", "c"] { expect tells(site.at(seconds, name, 40, slow), 0, all_on) }
    }

    expect tells(site.at(30, "a", 40, quick), 0, all_on)
    expect tells(site.at(31, "b", 40, slow), 1, no_comments) and site.counts() == [0, 3, 2]
  })
}

test "a load over its limit dims at once, and a stray doesn't measure the change" {
  with_patience(site => {
    guesses = site.get("costs").body
    expect tells(site.at(0, "a", 100, slow), 1, no_comments)
    expect tells(site.at(30, "a", 70, slow), 1, no_comments)
    expect site.get("changes").json_at("changes.0.after") == "null"
    expect site.get("costs").body == guesses

    site.at(45, "a", 60, quick)
    expect site.get("changes").int_at("changes.0.after.load_percent") == 60
    expect site.get("costs").int_at("costs.comments.0.load.measurements") == 1
  })
}

test "a stray doesn't end the calm" {
  with_patience(site => {
    expect tells(site.at(0, "a", 100, quick), 1, no_comments)
    site.at(30, "a", 70, quick)
    for seconds in 45..=135 by 15 {
      response_ms = if seconds == 90 { slow } else { quick }
      expect tells(site.at(seconds, "a", 40, response_ms), 1, no_comments)
    }

    expect tells(site.at(150, "a", 40, quick), 2, all_on)
  })
}

test "the setting is from 1 to 10, and applies from the next check-in" {
  with_site(site => {
    defaults = site.get("policy")
    expect defaults.int_at("slow_readings") == 1
    for bad in ["0", "11", "2.5", "null", `"3"`] { expect site.set_slow_readings(bad) == 400 }

    expect site.get("policy").body == defaults.body and site.set_slow_readings("10") == 200
    for seconds in [0, 15] { expect tells(site.at(seconds, "a", 40, slow), 0, all_on) }

    site.wait_until(20)
    site.set_slow_readings("3")
    expect tells(site.at(30, "a", 40, slow), 1, no_comments)
  })
}

// ## Restarts

test "a quick reading keeps the count at a restart, and at no other time" {
  with_patience(site => {
    expect tells(site.at(0, "a", 100, quick), 1, no_comments)
    for (seconds, response_ms) in [(15, quick), (30, quick), (45, 9000), (60, 9000)] {
      site.at(seconds, "a", 70, response_ms)
    }

    restarts = each(false, true)
    if restarts { site.revisions["a"] = 0 }
    expect tells(site.at(75, "a", 70, quick), 1, no_comments)
    expect site.counts() == [if restarts { 2 } else { 0 }]
    expect tells(site.at(90, "a", 70, 9000), 1, no_comments)

    reply = site.at(105, "a", 70, 9000)
    expect if restarts { tells(reply, 2, recipes_only) } else { tells(reply, 1, no_comments) }
  })
}

// ## Trials

test "a restoration that makes a server slow is reversed, even if its strays outlast the trial" {
  with_site(site => {
    site.set_slow_readings("10")
    site.at(0, "a", 100, quick)
    site.at(30, "a", 70, quick)
    expect tells(site.at(150, "a", 40, quick), 2, all_on)
    for seconds in 165..=285 by 15 { expect tells(site.at(seconds, "a", 40, slow), 2, all_on) }

    power_loss()
    start([])
    expect tells(site.at(300, "a", 40, slow), 3, no_comments)
    expect site.get("changes").text_at("changes.0.kind") == "reversed"
    expect site.get("servers").int_at("servers.0.waits.comments.wait_seconds") == 300
  })
}
