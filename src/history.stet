// The latest changes of modes on a site's servers, and the readings on either side of each.
import json { Json }
import server/http { Request, SignedIn }
import server/private_rows { Private }
import server/verbs { Verbs }
import ./access { Viewer }
import ./catalog { Catalog }
import ./dimmer { ChangeKind }
import ./paging { Wanted }
import ./plan { Plan }
import ./policy { Reading }
import ./state { Change, database, State, Switch }

const max_changes_per_site = 1000

pub fn add_routes(edit router: http.Router<Text>) { router.read("GET /sites/:site/changes", list) }

// The features whose modes differ between two plans.
pub fn switches(catalog: Catalog, before: Plan, after: Plan) -> List<Switch> {
  catalog.by_rank().filter(name => before.mode(name) != after.mode(name)).map(name => {
    Switch { feature: name, from: before.mode(name).name(), to: after.mode(name).name() }
  })
}

// `id` has to sort after those of the earlier changes.
pub fn add(edit state: State, viewer: Viewer, id: Str, take change: Change) {
  site = viewer.site_id()
  state.changes.insert((site, id), Private(site, change))
  if state.changes.count_under(site) > max_changes_per_site {
    _ = state.changes.remove_range(:under(site), limit: 1)
  }
}

// A busy site may have dropped the change by now.
pub fn add_measurement(edit state: State, viewer: Viewer, id: Str, after: Reading) {
  key: (Text, Text) = (viewer.site_id(), id)
  change = viewer.open(state.changes.get(key) else return)
  state.changes.put(key, Private(viewer.site_id(), Change { ..change, after }))
}

data ChangeView {
  server: Text,
  pool: Text?,
  at: Moment,
  kind: ChangeKind,
  switches: List<Switch>,
  before: Reading,
  after: Reading?,
}

ChangeView is Json { writes_null = true }

data ChangeList { changes: List<ChangeView>, next: Text? }
ChangeList is Json { writes_null = true }

fn list(caller: SignedIn<Text>, request: Request, site: Str, wanted: Wanted) -> ChangeList {
  database.read(request, state => {
    viewer = access.viewer_for(state, caller, site)
    newest_first = state.changes.all().under(site).reversed()
    page = newest_first.page(wanted.from, wanted.limit, (_, stored) => {
      it = viewer.open(stored)
      some(ChangeView {
        server: it.server,
        pool: it.pool,
        at: it.at,
        kind: it.kind,
        switches: it.switches,
        before: it.before,
        after: it.after,
      })
    })

    ChangeList { changes: page.items, next: page.next }
  })
}
