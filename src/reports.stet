// The routes that show a site's people how its servers and pools are doing, and what has been
// learned.
import error
import json { Json }
import server/http { Request, Response, SignedIn }
import server/verbs { Verbs }
import ./access
import ./catalog { Catalog, Feature, Name }
import ./costs { Costs }
import ./dimmer { Dimmer }
import ./paging { Wanted }
import ./plan { mode_at }
import ./policy { Gauge, Policy, Reading }
import ./pools
import ./state { database, Server }

pub fn add_routes(edit router: http.Router<Text>) {
  router.read("GET /sites/:site/servers", list_servers)
  router.write("DELETE /sites/:site/servers/:name", forget_server)
  router.read("GET /sites/:site/pools", list_pools)
  router.read("GET /sites/:site/costs", list_costs)
}

// ## Servers

data WaitView is Json { wait_seconds: Int, until: Moment }

fn wait_views(policy: Policy, dimmer: Dimmer) -> Map<Text, WaitView> {
  var waits = Map<Text, WaitView>()
  for feature, hold in dimmer.holds {
    wait_seconds = hold.length(policy)
    waits[feature] = WaitView {
      wait_seconds,
      until: hold.since + Duration.from_seconds(wait_seconds),
    }
  }

  waits
}

data ServerView {
  name: Text,
  pool: Text?,
  seen_at: Moment,
  reading: Reading,
  overloaded: Bool,
  slow_in_a_row: Int,
  revision: Int,
  modes: Map<Text, Text>,
  on_trial: Text?,
  waits: Map<Text, WaitView>,
}

ServerView is Json { writes_null = true }

data ServerList { servers: List<ServerView>, next: Text? }
ServerList is Json { writes_null = true }

fn server_view(
  catalog: Catalog,
  policy: Policy,
  name: Str,
  server: Server,
  dimmer: Dimmer,
) -> ServerView {
  member = server.member
  ServerView {
    name,
    pool: server.pool(),
    seen_at: member.seen_at,
    reading: member.reading,
    overloaded: member.overload(policy) is not none,
    slow_in_a_row: member.slow_in_a_row,
    revision: dimmer.revision,
    modes: dimmer.plan.mode_names(catalog),
    on_trial: dimmer.trial?.feature,
    waits: wait_views(policy, dimmer),
  }
}

fn list_servers(caller: SignedIn<Text>, request: Request, site: Str, wanted: Wanted) -> ServerList {
  database.read(request, state => {
    viewer = access.viewer_for(state, caller, site)
    (recorded, limits) = (viewer.catalog(state), viewer.policy(state))
    page = state.servers.all().under(site).page(wanted.from, wanted.limit, ((_, name), stored) => {
      server = viewer.open(stored)
      some(server_view(recorded, limits, name, server, viewer.dimmer_of(state, server)))
    })

    ServerList { servers: page.items, next: page.next }
  })
}

// If it checks in again, it starts over as a new server.
fn forget_server(caller: SignedIn<Text>, request: Request, site: Str, name: Name) -> Response {
  database.write(request, caller, (state, _) => {
    viewer = access.viewer_for(state, caller, site)
    _ = error.found(viewer.server(state, name))
    pools.forget_server(edit state, viewer, name)
    http.empty(204)
  })
}

// ## Pools

data PoolView {
  name: Text,
  revision: Int,
  modes: Map<Text, Text>,
  on_trial: Text?,
  waits: Map<Text, WaitView>,
  present: List<Text>,
}

PoolView is Json { writes_null = true }

data PoolList { pools: List<PoolView>, next: Text? }
PoolList is Json { writes_null = true }

fn list_pools(caller: SignedIn<Text>, request: Request, site: Str, wanted: Wanted) -> PoolList {
  now = Clock.now()
  database.read(request, state => {
    viewer = access.viewer_for(state, caller, site)
    (recorded, limits) = (viewer.catalog(state), viewer.policy(state))
    page = state.pools.all().under(site).page(wanted.from, wanted.limit, ((_, name), stored) => {
      dimmer = viewer.open(stored)
      some(PoolView {
        name,
        revision: dimmer.revision,
        modes: dimmer.plan.mode_names(recorded),
        on_trial: dimmer.trial?.feature,
        waits: wait_views(limits, dimmer),
        present: pools.present(state, viewer, name, limits, now),
      })
    })

    PoolList { pools: page.items, next: page.next }
  })
}

// ## Costs

// Its units are the ten-thousandths that costs are kept in.
type Percentage = Decimal(2)

// What a mode saves, compared with full. `measurements` are of the step into that mode.
data SavingView is Json { saves_percent: Percentage, measurements: Int }
data ModeCosts is Json { mode: Text, load: SavingView, response: SavingView }
data CostList is Json { costs: Map<Text, List<ModeCosts>> }

fn saving_view(costs: Costs, name: Str, feature: Feature, level: Size, gauge: Gauge) -> SavingView {
  SavingView {
    saves_percent: Percentage.units(costs.saving(name, feature, level, gauge)),
    measurements: costs.estimate(name, feature, level, gauge).measurements,
  }
}

fn mode_costs(costs: Costs, name: Str, feature: Feature) -> List<ModeCosts> {
  List.filled_by(feature.modes.size + 1, above => ModeCosts {
    mode: mode_at(feature, above + 1).name(),
    load: saving_view(costs, name, feature, above + 1, :load),
    response: saving_view(costs, name, feature, above + 1, :response),
  })
}

fn list_costs(caller: SignedIn<Text>, request: Request, site: Str) -> CostList {
  database.read(request, state => {
    viewer = access.viewer_for(state, caller, site)
    (recorded, learned) = (viewer.catalog(state), viewer.costs(state))
    CostList {
      costs: Map.of(recorded.by_rank(), name => {
        (copy name, mode_costs(learned, name, recorded.features[name]))
      }),
    }
  })
}
