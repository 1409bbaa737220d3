// These tests run the real server on a simulated network, disk and clock.
import tasks
import server/scenarios { Reply, TestClient, day, power_loss, start, wait }
import ./clients { add_blog, add_key, report, sign_up }
import ./main

with scenarios

// Runs a scene with Ann, the path of her blog, and a client that has its key.
fn with_blog(scene: fn(TestClient, Str, TestClient)) {
  scenarios.run(main.main, () => {
    ann = sign_up("ann")
    site = add_blog(ann)
    scene(ann, site, add_key(ann, site))
  })
}

fn photos(reply: Reply) -> Text { reply.text_at("modes.photos") }

test "only the overloaded server is dimmed" {
  with_blog((_, _, key) => {
    expect report(key, "web-1", 90).body
      == `{"revision":1,"modes":{"recipes":"full","photos":"small","comments":"full"}}`
    expect report(key, "web-2", 50).body
      == `{"revision":0,"modes":{"recipes":"full","photos":"full","comments":"full"}}`
  })
}

test "a trial and its growing wait outlast power failures" {
  with_blog((ann, site, key) => {
    _ = ann.patch("{site}/policy", `{"calm_seconds":1,"first_wait_seconds":60}`)
    _ = report(key, "web", 90)
    _ = report(key, "web", 20)
    wait(30s)
    for pause in [60s, 120s] {
      expect photos(report(key, "web", 20)) == "full"
      power_loss()
      start([])
      expect photos(report(key, "web", 90)) == "small"
      power_loss()
      start([])
      _ = report(key, "web", 20)
      wait(pause - 5s)
      expect photos(report(key, "web", 20)) == "small"
      wait(5s)
    }
  })
}

test "a repeated check-in honors an essential mark that was made since" {
  with_blog((ann, site, key) => {
    repeating = key.with_header("idempotency-key", "k")
    expect report(repeating, "web", 900).text_at("modes.comments") == "off"
    _ = ann.put("{site}/ranking", `{"order":[],"essential":["comments"]}`)
    expect report(repeating, "web", 900).text_at("modes.comments") == "full"
  })
}

test "a server that says it's on an old revision isn't dimmed further at once" {
  with_blog((_, _, key) => {
    behind = `{"server":"web","load_percent":90,"response_ms":100,"revision":0}`
    expect key.post("/check-ins", behind).int_at("revision") == 1
    wait(1m)
    expect key.post("/check-ins", behind).int_at("revision") == 1
  })
}

test "check-ins at the same time make one change between them" {
  with_blog((_, _, key) => {
    replies = simulate(only: [], () => tasks.map_index(3, _ => report(key, "web", 90)))
    expect replies.all(reply => reply.int_at("revision") == 1 and photos(reply) == "small")
  })
}

test "whatever fails, the modes that a server was given are kept" {
  with_blog((_, _, key) => {
    replies = simulate(() => tasks.map_index(2, i => report(key, "web-{i}", 90)))
    for i, reply in replies {
      if reply.end is :status(200) { expect report(key, "web-{i}", 80).body == reply.body }
    }
  })
}

test "a check-in needs a live key and sensible numbers" {
  with_blog((ann, site, key) => {
    expect report(ann, "web", 50).status() == 401
    expect report(key, "web", -1).status() == 400 and report(key, "", 50).status() == 400
    _ = ann.delete(site)
    expect report(key, "web", 50).status() == 401
  })
}

test "a full site takes a new server once others have been silent for a day" {
  set_time_limit(120s)
  with_blog((_, _, key) => {
    for i in 0..1000 { expect report(key, "web-{i}", 90).status() == 200 }

    expect report(key, "extra", 50).text_at("error") == "too_many_servers"
    wait(day, jumps: 2)
    expect report(key, "web-0", 80).status() == 200 and report(key, "extra", 50).status() == 200
    expect report(key, "web-0", 80).int_at("revision") == 1
    expect report(key, "web-1", 80).int_at("revision") == 0
  })
}

// ## What a site's people see

test "a server's modes, trial and waits are shown, until it's forgotten" {
  with_blog((ann, site, key) => {
    _ = report(key, "web", 90)
    _ = report(key, "web", 20)
    wait(2m)
    _ = report(key, "web", 20)
    expect ann.get("{site}/servers").text_at("servers.0.on_trial") == "photos"

    _ = report(key, "web", 95)
    shown = ann.get("{site}/servers")
    expect shown.json_at("servers.0.overloaded") == "true"
    expect shown.text_at("servers.0.modes.photos") == "small"
    expect shown.int_at("servers.0.waits.photos.wait_seconds") == 300
    expect shown.is_time_near("servers.0.waits.photos.until", 5m)

    expect ann.delete("{site}/servers/web").status() == 204
    expect ann.delete("{site}/servers/web").status() == 404
    expect photos(report(key, "web", 20)) == "full"
  })
}

// Has a server find that small photos save 40% of the load, where the guess was 20%.
fn measure_photos(key: TestClient) {
  _ = report(key, "web-1", 90)
  wait(30s)
  _ = report(key, "web-1", 54)
}

test "what one server measures is shown, and spares the next one" {
  with_blog((ann, site, key) => {
    expect report(key, "web-2", 105).text_at("modes.comments") == "off"
    measure_photos(key)
    expect ann.get("{site}/costs").json_at("costs.photos.0.load")
      == `{"saves_percent":30.00,"measurements":1}`
    expect report(key, "web-3", 105).text_at("modes.comments") == "full"
  })
}

test "measurements are kept until a feature's guesses change, or it's removed" {
  with_blog((ann, site, key) => {
    measure_photos(key)
    path = "{site}/features/photos"
    revalued = `{"cost_percent":30,"modes":[{"name":"small","cost_percent":10,"worth_percent":5}]}`
    _ = ann.put(path, revalued)
    expect ann.get("{site}/costs").int_at("costs.photos.0.load.measurements") == 1

    if each(true, false) {
      _ = ann.delete(path)
    } else {
      _ = ann.put(path, revalued.replace("10", "9"))
    }

    _ = ann.put(path, revalued)
    expect ann.get("{site}/costs").int_at("costs.photos.0.load.measurements") == 0
  })
}

test "each change is listed, newest first, with the readings on either side of it" {
  with_blog((ann, site, key) => {
    measure_photos(key)
    wait(2m)
    _ = report(key, "web-1", 20)
    _ = report(key, "web-1", 99)

    shown = ann.get("{site}/changes")
    expect List.filled_by(3, i => shown.text_at("changes.{i}.kind"))
      == ["reversed", "restored", "dimmed"]
    expect shown.json_at("changes.0.after") == "null"
    expect shown.int_at("changes.1.after.load_percent") == 99
    expect shown.json_at("changes.2.switches")
      == `[{"feature":"photos","from":"full","to":"small"}]`
    expect shown.int_at("changes.2.before.load_percent") == 90
    expect shown.int_at("changes.2.after.load_percent") == 54
  })
}

test "only the latest thousand changes are kept, and a dropped one still teaches its cost" {
  set_time_limit(120s)
  with_blog((ann, site, key) => {
    for i in 0..=1000 {
      _ = report(key, "web-{i}", 90)
      if i > 0 { _ = ann.delete("{site}/servers/web-{i}") }
    }

    wait(30s)
    _ = report(key, "web-0", 54)
    expect ann.get("{site}/costs").int_at("costs.photos.0.load.measurements") == 1

    var page = ann.get("{site}/changes?limit=200")
    for _ in 0..4 {
      page = ann.get("{site}/changes?limit=200&from={page.text_at("next")}")
    }

    expect page.text_at("changes.199.server") == "web-1" and page.json_at("next") == "null"
  })
}
