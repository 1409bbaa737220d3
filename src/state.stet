// The stored data, and the rules that every change to it has to pass.
import server/api_keys
import server/private_rows { Private }
import server/saved_state { Tx }
import server/store
import ./catalog { Catalog }
import ./costs { Costs }
import ./dimmer { ChangeKind, Dimmer, DimmerV1, Member }
import ./policy { Policy, Reading }

const max_sites_per_owner = 10

pub type Title = Text where 1 <= it.size <= 200

// The owner is the blogger. She and the maintainers are listed by their member ids.
pub data Site { name: Title, owner: Text, maintainers: List<Text> = [] }

fn Site.without(self, maintainer_id: Str) -> Site {
  Site { ..self, maintainers: @maintainers.filter(id => id != maintainer_id) }
}

pub data SiteIndexes { pub owner: store.Index<Text>, pub person: store.Index<Text> }

SiteIndexes is store.Indexes<Text, Site> {
  fn add_keys(edit self, _id: Text, site: Site) {
    @owner.add(site.owner)
    @person.add(site.owner)
    for id in site.maintainers { @person.add(id) }
  }
}

// A server has a dimmer of its own, or shares that of the pool with this name.
pub type Home = alone(Dimmer) | pool(Text)

// A web server, as of its latest check-in. `last_change` is an id in `State.changes`.
pub data Server { home: Home, member: Member, last_change: Text? = none }

pub Server is store.Row {
  version = 2
  fn upgrade(take old: ServerV1) -> Server {
    (dimmer, member) = old.dimmer.split(old.reading, old.seen_at)
    Server { home: :alone(dimmer), member, last_change: old.last_change }
  }
}

data ServerV1 { dimmer: DimmerV1, reading: Reading, seen_at: Moment, last_change: Text? = none }
pub ServerV1 is store.Row

pub fn Server.pool(self) -> Text? {
  if @home is :pool(name) { name } else { none }
}

pub data ServerIndexes { pub pool: store.Index<(Text, Text)> }  // by site and name

ServerIndexes is store.Indexes<(Text, Text), Private<Server>> {
  fn add_keys(edit self, id: (Text, Text), stored: Private<Server>) {
    if stored.read_for_index(@pool).home is :pool(name) { @pool.add((id.0, name)) }
  }
}

pub data Switch { feature: Text, from: Text, to: Text }

// One change of a server's modes, or of its pool's that its check-in caused. `after` is none until
// it has been measured.
pub data Change {
  server: Text,
  at: Moment,
  kind: ChangeKind,
  switches: List<Switch>,
  before: Reading,
  after: Reading? = none,
  pool: Text? = none,
}

// Each key is a site's id, or begins with one. A `Private` row belongs to that site, and only
// access.stet can look inside it.
pub type State {
  pub sites: store.Table<Text, Site, store.InMemory, SiteIndexes> = store.Table(),
  pub catalogs: store.Table<Text, Private<Catalog>> = store.Table(),
  pub policies: store.Table<Text, Private<Policy>> = store.Table(),
  pub costs: store.Table<Text, Private<Costs>> = store.Table(),
  // These two are by site and name.
  pub servers: store.Table<(Text, Text), Private<Server>, store.InMemory, ServerIndexes> =
    store.Table(),
  pub pools: store.Table<(Text, Text), Private<Dimmer>> = store.Table(),
  pub changes: store.Table<(Text, Text), Private<Change>> = store.Table(),  // by site and id
}

pub State is store.Tables

pub const database = saved_state.Database<State>.new()

pub fn State.owns(self, member_id: Str, site_id: Str) -> Bool {
  @sites.get(site_id)?.owner == member_id
}

pub fn State.works_on(self, member_id: Str, site_id: Str) -> Bool {
  @sites.get(site_id) is some(site) and (site.owner == member_id or site.maintainers.has(member_id))
}

pub fn State.has_members(self, site_id: Str, pool: Str) -> Bool {
  @servers.count_by(it => it.pool, (site_id, pool)) > 0
}

fn State.may_record(self, tx: Tx, site_id: Str) -> Bool {
  @works_on(tx.user_id, site_id)
    or api_keys.list(tx.members, :team(site_id)).any(key => tx.user_id == "key:{key.id}")
}

pub fn State.remove_site(edit self, edit tx: Tx, id: Str) {
  // A new table won't compile until it's listed here.
  State { sites: _, catalogs: _, policies: _, costs: _, servers: _, pools: _, changes: _ } = self
  @sites.remove(id)
  @catalogs.remove(id)
  @policies.remove(id)
  @costs.remove(id)
  _ = @servers.remove_range(:under(id))
  _ = @pools.remove_range(:under(id))
  _ = @changes.remove_range(:under(id))
  api_keys.revoke_team_keys(edit tx, id)
}

// The keys that they made end too, or they could go on dimming the site with false check-ins.
pub fn State.remove_maintainer(edit self, edit tx: Tx, site_id: Str, member_id: Str) {
  _ = @sites.update(site_id, site => { site = site.without(member_id) })
  for key in api_keys.list(tx.members, :team(site_id)) {
    if key.creator != member_id { continue }
    api_keys.revoke(edit tx, :team(site_id), key.id) catch _ { panic("a listed key exists") }
  }

  tx.withhold_stored_responses(member_id)
}

// Deletes a removed member's sites, and takes them off others'. The library calls it as that
// member.
pub fn State.remove_member(edit self, edit tx: Tx, _member_id: Str) {
  for id in @sites.all_with_key(it => it.owner, tx.user_id).keys() { @remove_site(edit tx, id) }

  member_id = copy tx.user_id
  for id in @sites.all_with_key(it => it.person, member_id).keys() {
    @remove_maintainer(edit tx, id, member_id)
  }
}

pub State is saved_state.Stored {
  keeps_members = true

  fn rules(before: State, after: State, edit tx: Tx) {
    // A new table won't compile until it's listed here.
    State { sites, catalogs, policies, costs, servers, pools, changes } = after

    by_its_owner = sites.all_changes(before.sites, (_, old_site, new_site) => {
      if old_site is some(was) and was.owner != tx.user_id {
        return was.maintainers.has(tx.user_id) and new_site == was.without(tx.user_id)
      }

      new_site is none or new_site?.owner == tx.user_id
    })

    tx.guard_rule("only its owner changes a site, though a maintainer may leave", by_its_owner)

    ranked_by_owner = catalogs.all_changes(before.catalogs, (id, old_row, new_row) => {
      reader = private_rows.read_as(id)
      unranked = Catalog.empty().ranking
      before.owns(tx.user_id, id)
        or (old_row?.read(reader)?.ranking else unranked)
          == (new_row?.read(reader)?.ranking else unranked)
    })

    tx.guard_rule(
      "only a site's owner ranks its features, or marks them essential",
      ranked_by_owner,
    )

    by_its_people = catalogs.all_changes(
      before.catalogs,
      (id, _, _) => before.works_on(tx.user_id, id),
    ) and policies.all_changes(before.policies, (id, _, _) => before.works_on(tx.user_id, id))
    tx.guard_rule("only a site's people change its setup", by_its_people)

    by_its_servers = costs.all_changes(before.costs, (id, _, _) => before.may_record(tx, id))
      and servers.all_changes(before.servers, ((id, _), _, _) => before.may_record(tx, id))
      and pools.all_changes(before.pools, ((id, _), _, _) => before.may_record(tx, id))
      and changes.all_changes(before.changes, ((id, _), _, _) => before.may_record(tx, id))
    tx.guard_rule("only a site's people and keys change its measurements", by_its_servers)

    pools_have_members = pools.all_changes(
      before.pools,
      ((id, name), _, row) => (row is not none) == after.has_members(id, name),
    )
      and servers.all_changes(before.servers, ((id, _), old_row, new_row) => {
        reader = private_rows.read_as(id)
        [old_row?.read(reader)?.pool(), new_row?.read(reader)?.pool()].all(pool => {
          name = pool else return true
          pools.has((id, name)) == after.has_members(id, name)
        })
      })

    tx.guard_rule("a pool is kept for just as long as it has a server", pools_have_members)

    few_sites = sites.all_new_values(
      before.sites,
      site => site.owner,
      owner => sites.count_by(it => it.owner, owner) <= max_sites_per_owner,
    )
    tx.guard_rule("a member owns few sites", few_sites, message: "You have too many sites.")
  }
}
