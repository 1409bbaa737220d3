// Runs the largest site through the built server, on real sockets and files, and kills it partway.
import exec
import json { Json }
import settings
import unix
import web

data Joined is Json { token: Text }
data Created is Json { id: Text }
data Key is Json { key: Text }
data CheaperMode is Json { name: Text, cost_percent: Int, worth_percent: Int }
data Feature is Json { cost_percent: Int, modes: List<CheaperMode>, needs: List<Text> }
data Ranking is Json { order: List<Text>, essential: List<Text> }
data CheckIn is Json { server: Text, pool: Text?, load_percent: Int, response_ms: Int }
data Instructions is Json { revision: Int, modes: Map<Text, Text> }

// Starts the server, and waits until it says that it's ready.
fn start() -> exec.Child {
  program = settings.program("PROGRAM") else panic("PROGRAM isn't set")
  options = exec.Start { output: :pipe, error: :inherit, overrides: exec.any_environment() }
  :started(server) = exec.start(program, options) else panic("the server didn't start")
  if Exec.stream(server, :output)?.next() is none { panic("the server didn't start") }
  server
}

fn longest_name(number: Int) -> Text { "{number}".pad_start(100, 'x') }

fn put(api: web.Client, path: Url, body: Str) {
  _ = api.request(path, web.Request { method: "PUT", body: :bytes("application/json", body) })
}

// A hundred features with eight modes each. Each needs all before it, and the tenth is essential.
fn record_features(api: web.Client, site: Str) {
  names = List.filled_by(100, i => longest_name(i))
  modes = List.filled_by(8, i => CheaperMode {
    name: longest_name(i),
    cost_percent: 8 - i,
    worth_percent: 95 - i * i,
  })

  for at, name in names {
    feature = Feature { cost_percent: 9, modes: copy modes, needs: copy names[..at] }
    put(api, "/sites/{site}/features/{name}", json.encode(feature))
  }

  put(api, "/sites/{site}/ranking", json.encode(Ranking {
    order: names,
    essential: [copy names[9]],
  }))
}

fn check_in(api: web.Client, number: Int, load_percent: Int, pool: Text? = none) -> Instructions {
  sent = CheckIn { server: longest_name(number), pool, load_percent, response_ms: 100 }
  api.post_json<Instructions>("/check-ins", json.encode(sent))
}

fn get_lists(api: web.Client, site: Str) {
  for list in ["features", "ranking", "costs", "servers", "pools", "changes"] {
    _ = api.get("/sites/{site}/{list}?limit=200")
  }
}

fn main() {
  url = settings.url("URL") else panic("URL isn't set")
  var owner = web.Client { site: web.site(url) }, server = start()
  token = owner.post_json<Joined>("/join", `{"name":"ann","password":"a long password"}`).token
  owner.auth = web.bearer_from_secret(copy token, url)
  site = owner.post_json<Created>("/sites", `{"name":"Soup"}`).id
  record_features(owner, site)

  key = owner.post_json<Key>("/sites/{site}/keys", `{"label":"web"}`).key
  servers = web.Client { site: web.site(url), auth: web.bearer_from_secret(copy key, url) }
  given = List.filled_by(1000, i => check_in(servers, i, 10_000_000))
  for instructions in given {
    if instructions.revision != 1 { panic("an overloaded server wasn't dimmed") }
    if List.filled_by(10, i => longest_name(i)).any(name => instructions.modes[name] == "off") {
      panic("something essential is off")
    }
  }

  _ = exec.stop(server, :kill, 0s)
  server = start()
  if check_in(servers, 999, 80) != given[999] { panic("a server's modes were lost") }

  get_lists(owner, site)

  // They all move to one pool, which the first of them dims.
  pool = longest_name(0)
  for i in 0..1000 {
    if check_in(servers, i, 10_000_000, pool) != given[0] { panic("a member was told other modes") }
  }

  _ = exec.stop(server, :kill, 0s)
  server = start()
  for i in 0..1000 {
    if check_in(servers, i, 80, pool) != given[0] { panic("a pool's modes were lost") }
  }

  get_lists(owner, site)

  _ = owner.request("/sites/{site}", web.Request { method: "DELETE" })

  // On Windows, :term is a kill.
  stopped = exec.stop(server, :term, 10s)
  if stopped is not :exited(0) and Process.system() is not :windows {
    panic("the server didn't stop cleanly")
  }
}
