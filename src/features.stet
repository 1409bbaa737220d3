// The routes for a site's features and their ranking.
import json { Json }
import server/http { Request, Response, SignedIn }
import server/private_rows { Private }
import server/verbs { Verbs }
import ./access { Viewer }
import ./catalog { Catalog, CheaperMode, Feature, Name, Ranking }
import ./state { database, State }

pub fn add_routes(edit router: http.Router<Text>) {
  router.read("GET /sites/:site/features", list)
  router.write("PUT /sites/:site/features/:name", record)
  router.write("DELETE /sites/:site/features/:name", remove)
  router.read("GET /sites/:site/ranking", show_ranking)
  router.write("PUT /sites/:site/ranking", rank)
}

data FeatureView is Json {
  name: Text,
  essential: Bool,
  cost_percent: Int,
  modes: List<CheaperMode>,
  needs: List<Text>,
}

fn view(catalog: Catalog, name: Str) -> FeatureView {
  Feature { cost_percent, modes, needs } = catalog.features[name]
  FeatureView { name, essential: catalog.is_essential(name), cost_percent, modes, needs }
}

data FeatureList is Json { features: List<FeatureView> }

fn list(caller: SignedIn<Text>, request: Request, site: Str) -> FeatureList {
  database.read(request, state => {
    recorded = access.viewer_for(state, caller, site).catalog(state)
    FeatureList { features: recorded.by_rank().map(name => view(recorded, name)) }
  })
}

fn record(
  caller: SignedIn<Text>,
  request: Request,
  site: Str,
  name: Name,
  feature: Feature,
) -> Response {
  database.write(request, caller, (state, _) => {
    viewer = access.viewer_for(state, caller, site)
    var recorded = viewer.catalog(state)
    if recorded.features.get(name) is some(earlier) and not earlier.costs_the_same(feature) {
      forget_costs(edit state, viewer, name)
    }

    recorded.put(name, feature)
    state.catalogs.put(site, Private(site, recorded))
    http.json_of(200, view(recorded, name))
  })
}

fn remove(caller: SignedIn<Text>, request: Request, site: Str, name: Name) -> Response {
  database.write(request, caller, (state, _) => {
    viewer = access.viewer_for(state, caller, site)
    var recorded = viewer.catalog(state)
    recorded.remove(name)
    forget_costs(edit state, viewer, name)
    state.catalogs.put(site, Private(site, recorded))
    http.empty(204)
  })
}

fn forget_costs(edit state: State, viewer: Viewer, name: Str) {
  var costs = viewer.costs(state)
  costs.forget(name)
  state.costs.put(viewer.site_id(), Private(viewer.site_id(), costs))
}

// The ranking as it's used, which has every feature in it.
fn full_ranking(catalog: Catalog) -> Ranking {
  order = catalog.by_rank()
  Ranking { order, essential: order.filter(name => catalog.is_essential(name)) }
}

fn show_ranking(caller: SignedIn<Text>, request: Request, site: Str) -> Ranking {
  database.read(
    request,
    state => full_ranking(access.viewer_for(state, caller, site).catalog(state)),
  )
}

fn rank(caller: SignedIn<Text>, request: Request, site: Str, ranking: Ranking) -> Response {
  database.write(request, caller, (state, _) => {
    viewer = access.viewer_for(state, caller, site)
    viewer.require_owner()
    var recorded = viewer.catalog(state)
    recorded.rank(ranking)
    state.catalogs.put(site, Private(site, recorded))
    http.json_of(200, full_ranking(recorded))
  })
}
