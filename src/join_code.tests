// These tests run the real server on a simulated network, disk and clock.
import json
import server/scenarios {
  Reply, anonymous, as_user, checkpoint, count_writes_containing, kill, start, stored_rows,
}
import ./clients { add_blog, add_key, log_in, report, sign_up }
import ./main

with scenarios

const right_code = "soup-and-bread-2027"

fn with_code(scene: fn()) {
  scenarios.run(main.main, settings: ["JOIN_CODE={right_code}"], scene)
}

// `sent` is the code as JSON.
fn join(name: Str, sent: Str? = none) -> Reply {
  more = if sent is some(value) { `,"code":` + value } else { "" }
  anonymous().post("/join", "\{\"name\":\"{name}\",\"password\":\"{name} password\"{more}}")
}

fn is_refused(reply: Reply) -> Bool {
  reply.status() == 403 and reply.text_at("error") == "wrong_code"
}

test "once a code is set, joining needs it, and members and keys work as before" {
  scenarios.run(main.main, () => {
    ann = sign_up("ann")
    key = add_key(ann, add_blog(ann))
    kill()
    start(["JOIN_CODE={right_code}"])

    expect is_refused(join("bob")) and is_refused(join("bob", `"soup-and-bread-2026"`))
    expect is_refused(join("ann")) and join("ann").body == join("bob").body
    expect anonymous().post("/login", `{"name":"bob","password":"bob password"}`).status() == 401

    bob = as_user("bob").with_login(join("bob", json.quote(right_code)))
    expect bob.get("/sites").status() == 200 and join("ann", json.quote(right_code)).status() == 409
    expect log_in("ann").get("/sites").int_at("sites.size") == 1
    expect ann.get("/sites").status() == 200 and report(key, "web", 50).status() == 200
  })
}

const not_the_code: List<Text> = [
  `""`,
  `"soup-and-bread-202"`,
  `"soup-and-bread-20270"`,
  `"Soup-and-bread-2027"`,
  `"soup-and-bread-2027 "`,
  `"soup-and-bread-2027\u0000"`,
  `["soup-and-bread-2027"]`,
  `{}`,
  "null",
  "true",
  "2027",
]

test "nothing but the code will do, and no number of wrong ones shuts out the right one" {
  with_code(() => {
    rows = stored_rows()
    for _ in 0..5 {
      for sent in not_the_code { expect is_refused(join("bob", sent)) }
      for body in ["", "[]", `{"name":`, `{}`] {
        expect is_refused(anonymous().post("/join", body))
      }
    }

    expect stored_rows() == rows
    form = "name=bob&password=bob+password&code={right_code}"
    bob = as_user("bob").with_login(anonymous().post("/join", form, :form))
    expect bob.get("/sites").status() == 200
  })
}

test "with no code set, whatever is sent as one is ignored" {
  scenarios.run(main.main, () => {
    bob = as_user("bob").with_login(join("bob", each(not_the_code)))
    expect bob.get("/sites").status() == 200
  })
}

test "the code is in no reply, log or file" {
  scenarios.run(main.main, autostart: false, () => {
    since = checkpoint()
    start(["JOIN_CODE={right_code}"])
    replies = [
      join("bob"),
      join("bob", json.quote(right_code + "!")),
      join("bob", json.quote(right_code)),
      join("bob", json.quote(right_code)),
      join("", json.quote(right_code)),
      anonymous().post("/join?code={right_code}", `{}`),
    ]

    expect replies.all(reply => not reply.contains(right_code))
    expect not since.log_lines().is_empty() and since.places_reached(right_code).is_empty()
    expect count_writes_containing("bob") > 0 and count_writes_containing(right_code) == 0
  })
}

// test/short_code.sh tries shorter ones.
test "sixteen characters are enough for a code" {
  scenarios.run(main.main, settings: ["JOIN_CODE=soup-and-bread-7"], () => {
    expect is_refused(join("bob")) and not is_refused(join("bob", `"soup-and-bread-7"`))
  })
}
