// These tests run the real server on a simulated network, disk and clock.
import json
import tasks
import server/access_test { Customer }
import server/request_search
import server/scenarios { TestClient, anonymous, becomes_true, day, kill, start, wait }
import server/two_worlds
import ./clients { add_blog, add_key, add_site, log_in, report, sign_up }

with scenarios

fn with_server(scenario: fn()) { scenarios.run(main, scenario) }

// ## Sites

test "a site is saved once for each idempotency key, and survives a crash" {
  with_server(() => {
    ann = sign_up("ann").with_header("idempotency-key", "k")
    expect add_site(ann) == add_site(ann)
    kill()
    start([])
    expect ann.get("/sites").int_at("sites.size") == 1
  })
}

test "an old session needs the password to delete the account" {
  with_server(() => {
    ann = sign_up("ann")
    wait(day)
    expect ann.delete("/me").status() == 403
    expect ann.call("DELETE", "/me", `{"password":"ann password"}`).status() == 204
  })
}

test "a deleted site is gone" {
  with_server(() => {
    ann = sign_up("ann")
    site = add_blog(ann)
    expect ann.delete(site).status() == 204
    expect ann.get("{site}/features").status() == 404
    expect ann.get("/sites").int_at("sites.size") == 0
  })
}

test "a policy changes a part at a time, and has to make sense" {
  with_server(() => {
    ann = sign_up("ann")
    path = "{add_site(ann)}/policy"
    expect ann.patch(path, `{"max_load_percent":70}`).status() == 200
    expect ann.patch(path, `{"longest_wait_seconds":600}`).status() == 200
    for bad in [`{"first_wait_seconds":601}`, `{"trial_seconds":29}`, `{"calm_seconds":0}`] {
      expect ann.patch(path, bad).status() == 400
    }

    saved = ann.get(path)
    expect saved.int_at("max_load_percent") == 70 and saved.int_at("first_wait_seconds") == 300
  })
}

test "a site's keys are made, listed and revoked by its people, and can't edit the site" {
  with_server(() => {
    ann = sign_up("ann")
    site = add_blog(ann)
    expect add_key(ann, site).delete("{site}/features/photos").status() == 401
    expect sign_up("bo").post("{site}/keys", `{"label":"mine"}`).status() == 404
    expect ann.delete("{site}/keys/{ann.get("{site}/keys").text_at("keys.0.id")}").status() == 204
    expect ann.get("{site}/keys").int_at("keys.size") == 0

    wait(11m)
    expect ann.post("{site}/keys", `{"label":"web"}`).status() == 403
    expect ann.post("{site}/keys", `{"label":"web","password":"ann password"}`).status() == 201
  })
}

test "a site has at most 100 keys, and only its people are told so" {
  with_server(() => {
    ann = sign_up("ann")
    site = add_site(ann)
    for _ in 0..100 { _ = add_key(ann, site) }

    expect ann.post("{site}/keys", `{"label":"web"}`).text_at("error") == "too_many_keys"
    expect sign_up("bo").post("{site}/keys", `{"label":"mine"}`).status() == 404
  })
}

// ## Maintainers

// Returns the path of their place on the site.
fn add_maintainer(owner: TestClient, site: Str, name: Str) -> Text {
  reply = owner.post("{site}/maintainers", json.object().put("name", name).finish())
  "{site}/maintainers/{reply.text_at("id")}"
}

test "a maintainer records features, but ranking and people are the owner's" {
  with_server(() => {
    (ann, max, _) = (sign_up("ann"), sign_up("max"), sign_up("mo"))
    site = add_blog(ann)
    expect add_maintainer(ann, site, "max") == add_maintainer(ann, site, "max")
    other = add_maintainer(ann, site, "mo")
    expect ann.post("{site}/maintainers", `{"name":"nobody"}`).text_at("error") == "unknown_member"
    expect max.get("{site}/maintainers").int_at("maintainers.size") == 2
    expect max.get("/sites").text_at("sites.0.role") == "maintainer"

    expect max.put("{site}/features/recipes", `{"cost_percent":5}`).json_at("essential") == "true"
    expect max.put("{site}/ranking", `{"order":[],"essential":[]}`).status() == 403
    expect max.post("{site}/maintainers", `{"name":"max"}`).status() == 403
    expect max.delete(other).status() == 403 and max.delete(site).status() == 403
  })
}

test "a site has at most 20 maintainers" {
  with_server(() => {
    ann = sign_up("ann")
    site = add_site(ann)
    for i in 0..=20 {
      wait(1h)  // Sign-ups are limited.
      _ = sign_up("max{i}")
      reply = ann.post("{site}/maintainers", json.object().put("name", "max{i}").finish())
      expect reply.status() == if i < 20 { 200 } else { 409 }
    }

    expect ann.get("{site}/maintainers").int_at("maintainers.size") == 20
  })
}

test "however a maintainer goes, the keys that they made go too, and no others" {
  with_server(() => {
    (ann, max) = (sign_up("ann"), sign_up("max"))
    site = add_blog(ann)
    place = add_maintainer(ann, site, "max")
    (hers, his) = (add_key(ann, site), add_key(max, site))
    expect report(his, "web", 50).status() == 200

    (who, path) = each((ann, place), (max, place), (max, Text("/me")))
    expect who.delete(path).status() == 204
    expect becomes_true(1m, () => report(his, "web", 50).status() == 401)
    expect report(hers, "web", 50).status() == 200
    expect ann.get("{site}/maintainers").int_at("maintainers.size") == 0
  })
}

test "a site's keys end with its owner's account" {
  with_server(() => {
    ann = sign_up("ann")
    key = add_key(ann, add_blog(ann))
    expect report(key, "web", 200).status() == 200 and ann.delete("/me").status() == 204
    expect becomes_true(1m, () => report(key, "web", 200).status() == 401)
  })
}

// ## Features

test "features are listed by rank, with the unranked last" {
  with_server(() => {
    ann = sign_up("ann")
    site = add_blog(ann)
    expect ann.put("{site}/features/ads", `{"cost_percent":5}`).status() == 200
    expect ann.delete("{site}/features/photos").status() == 204
    expect ann.get("{site}/ranking").body
      == `{"order":["recipes","comments","ads"],"essential":["recipes"]}`
    expect ann.get("{site}/features").json_at("features.1")
      == `{"name":"comments","essential":false,"cost_percent":15,"modes":[],"needs":["recipes"]}`
  })
}

test "a bad feature or ranking is refused" {
  with_server(() => {
    ann = sign_up("ann")
    site = add_blog(ann)
    off = `{"cost_percent":9,"modes":[{"name":"off","cost_percent":1,"worth_percent":1}]}`
    expect ann.put("{site}/features/ads", off).status() == 400
    expect ann.put("{site}/features/ads", `{"cost_percent":101}`).status() == 400
    expect ann.put("{site}/ranking", `{"order":["photos"]}`).status() == 400
    expect ann.delete("{site}/features/recipes").text_at("error") == "essential"
  })
}

test "two edits at once can't make features need each other" {
  with_server(() => {
    ann = sign_up("ann")
    site = add_blog(ann)
    edits = [
      ("photos", `{"cost_percent":1,"needs":["comments"]}`),
      ("comments", `{"cost_percent":1,"needs":["photos"]}`),
    ]
    statuses = simulate(only: [], () => tasks.map_index(2, i => {
      ann.put("{site}/features/{edits[i].0}", edits[i].1).status()
    }))

    expect statuses.sorted() == [200, 409]
  })
}

// ## Every route

// The next three tests find each route by themselves. If they can't make a request work, send that
// route one here.
fn set_up_customer(name: Str, is_pooled: Bool) -> Customer {
  (owner, spare) = (sign_up(name), log_in(name))
  site = add_blog(owner)
  for feature in ["{name}-ads", "{name}-polls"] {
    _ = owner.put("{site}/features/{feature}", `{"cost_percent":5}`)
  }

  _ = owner.delete("{site}/features/{name}-polls")
  key = add_key(owner, site)
  _ = report(key, "{name}-web", 200, if is_pooled { some("{name}-pool") } else { none })
  _ = owner.patch("{site}/policy", `{"calm_seconds":1}`)
  (maintainer, leaver) = (sign_up("{name}-max"), sign_up("{name}-mo"))
  _ = add_maintainer(owner, site, "{name}-max")
  place = add_maintainer(owner, site, "{name}-mo")
  Customer {
    people: [owner, maintainer, key],
    refused: [(maintainer, "PUT /sites/:site/ranking")],
    leavers: [
      (spare, spare.new_request("POST", "/logout", "")),
      (leaver, owner.new_request("DELETE", place, "")),
    ],
  }
}

fn keep_customers_apart(is_pooled: Bool) {
  // A maintainer may work for several bloggers, so an owner can name any member.
  access_test.run(with_server, name => set_up_customer(name, is_pooled), [
    :shared_input("POST /sites/:site/maintainers", "name"),
  ])
}

test "each route keeps customers apart" {
  set_time_limit(5m)
  keep_customers_apart(is_pooled: false)
}

test "each route keeps customers' pools apart" {
  set_time_limit(5m)
  keep_customers_apart(is_pooled: true)
}

test "no sequence of requests breaks a rule" (seed: request_search.Seed, is_pooled: Bool) {
  request_search.run(with_server, seed, name => set_up_customer(name, is_pooled))
}

test "an outsider can't tell what's on Ann's site, or what its servers are going through" {
  set_time_limit(5m)
  two_worlds.run(with_server, worlds => {
    (ann, bo) = (sign_up("ann"), sign_up("bo"))
    (hers, his) = (add_blog(ann), add_blog(bo))
    (her_key, his_key) = (add_key(ann, hers), add_key(bo, his))
    _ = worlds.secretly(owner: ann, outsiders: [bo, his_key, anonymous()], () => {
      _ = ann.put("{hers}/features/shop", `{"cost_percent":5}`)
      _ = ann.put("{hers}/ranking", `{"order":["shop"],"essential":["shop"]}`)
      _ = ann.patch("{hers}/policy", `{"max_load_percent":60}`)
      _ = report(her_key, "web", 200)
      _ = report(her_key, "a", 200, pool: "web")
      wait(30s)
      report(her_key, "web", 100)
    })

    // His server has the same name as hers, and his pool and features too.
    for _ in 0..2 {
      _ = report(his_key, "web", 90)
      _ = report(his_key, "b", 90, pool: "web")
      wait(30s)
    }

    worlds.also_get(["{his}/changes?limit=1"])
  })
}

test "an outsider can't tell that Ann has a site" {
  set_time_limit(5m)
  two_worlds.run(with_server, worlds => {
    (ann, bo) = (sign_up("ann"), sign_up("bo"))
    _ = worlds.secretly(
      owner: ann,
      outsiders: [bo, anonymous()],
      () => ann.post("/sites", `{"name":"Soup"}`),
    )
    _ = add_blog(bo)
  })
}
