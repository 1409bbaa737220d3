// These tests run the real server on a simulated network, disk and clock.
import tasks
import server/access_test { Customer }
import server/request_search
import server/scenarios { day, kill, start, wait }
import ./clients { add_blog, add_key, add_site, log_in, report, sign_up }

with scenarios

fn with_server(scenario: fn()) { scenarios.run(main, scenario) }

// ## Sites

test "a site is saved once for each idempotency key, and survives a crash" {
  with_server(() => {
    ann = sign_up("ann").with_header("idempotency-key", "k")
    expect add_site(ann) == add_site(ann)
    kill()
    start([])
    expect ann.get("/sites").int_at("sites.size") == 1
  })
}

test "an old session needs the password to delete the account" {
  with_server(() => {
    ann = sign_up("ann")
    wait(day)
    expect ann.delete("/me").status() == 403
    expect ann.call("DELETE", "/me", `{"password":"ann password"}`).status() == 204
  })
}

test "a deleted site is gone" {
  with_server(() => {
    ann = sign_up("ann")
    site = add_blog(ann)
    expect ann.delete(site).status() == 204
    expect ann.get("{site}/features").status() == 404
    expect ann.get("/sites").int_at("sites.size") == 0
  })
}

test "a policy changes a part at a time, and has to make sense" {
  with_server(() => {
    ann = sign_up("ann")
    path = "{add_site(ann)}/policy"
    expect ann.patch(path, `{"max_load_percent":70}`).status() == 200
    expect ann.patch(path, `{"longest_wait_seconds":600}`).status() == 200
    for bad in [`{"first_wait_seconds":601}`, `{"trial_seconds":29}`, `{"calm_seconds":0}`] {
      expect ann.patch(path, bad).status() == 400
    }

    saved = ann.get(path)
    expect saved.int_at("max_load_percent") == 70 and saved.int_at("first_wait_seconds") == 300
  })
}

test "a site's keys are made, listed and revoked by its people, and can't edit the site" {
  with_server(() => {
    ann = sign_up("ann")
    site = add_blog(ann)
    expect add_key(ann, site).delete("{site}/features/photos").status() == 401
    expect sign_up("bo").post("{site}/keys", `{"label":"mine"}`).status() == 404
    expect ann.delete("{site}/keys/{ann.get("{site}/keys").text_at("keys.0.id")}").status() == 204
    expect ann.get("{site}/keys").int_at("keys.size") == 0

    wait(11m)
    expect ann.post("{site}/keys", `{"label":"web"}`).status() == 403
    expect ann.post("{site}/keys", `{"label":"web","password":"ann password"}`).status() == 201
  })
}

// ## Features

test "features are listed by rank, with the unranked last" {
  with_server(() => {
    ann = sign_up("ann")
    site = add_blog(ann)
    expect ann.put("{site}/features/ads", `{"cost_percent":5}`).status() == 200
    expect ann.delete("{site}/features/photos").status() == 204
    expect ann.get("{site}/ranking").body
      == `{"order":["recipes","comments","ads"],"essential":["recipes"]}`
    expect ann.get("{site}/features").json_at("features.1")
      == `{"name":"comments","essential":false,"cost_percent":15,"modes":[],"needs":["recipes"]}`
  })
}

test "a bad feature or ranking is refused" {
  with_server(() => {
    ann = sign_up("ann")
    site = add_blog(ann)
    off = `{"cost_percent":9,"modes":[{"name":"off","cost_percent":1,"worth_percent":1}]}`
    expect ann.put("{site}/features/ads", off).status() == 400
    expect ann.put("{site}/features/ads", `{"cost_percent":101}`).status() == 400
    expect ann.put("{site}/ranking", `{"order":["photos"]}`).status() == 400
    expect ann.delete("{site}/features/recipes").text_at("error") == "essential"
  })
}

test "two edits at once can't make features need each other" {
  with_server(() => {
    ann = sign_up("ann")
    site = add_blog(ann)
    edits = [
      ("photos", `{"cost_percent":1,"needs":["comments"]}`),
      ("comments", `{"cost_percent":1,"needs":["photos"]}`),
    ]
    statuses = simulate(only: [], () => tasks.map_index(2, i => {
      ann.put("{site}/features/{edits[i].0}", edits[i].1).status()
    }))

    expect statuses.sorted() == [200, 409]
  })
}

// ## Every route

// The next two tests find each route by themselves. If they can't make a request work, send that
// route one here.
fn set_up_customer(name: Str) -> Customer {
  (owner, spare) = (sign_up(name), log_in(name))
  site = add_blog(owner)
  for feature in ["{name}-ads", "{name}-polls"] {
    _ = owner.put("{site}/features/{feature}", `{"cost_percent":5}`)
  }

  _ = owner.delete("{site}/features/{name}-polls")
  key = add_key(owner, site)
  _ = report(key, "{name}-web", 200)
  _ = owner.patch("{site}/policy", `{"calm_seconds":1}`)
  Customer { people: [owner, key], leavers: [(spare, spare.new_request("POST", "/logout", ""))] }
}

test "each route keeps customers apart" {
  set_time_limit(5m)
  access_test.run(with_server, set_up_customer)
}

test "no sequence of requests breaks a rule" (seed: request_search.Seed) {
  request_search.run(with_server, seed, set_up_customer)
}
