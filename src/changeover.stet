// A new plan, beside the tables that the relays hold from OLD.
import ./mesh { Site }
import ./old_files { OldTables }
import ./plan { Destination, Entry, Plan }
import ./spelling { name_key }

// An old table's entries for the new plan's destinations, with sites numbered as in the new plan. A
// retired site has a number after the last, so no link leads to it.
data RenumberedTable { to_internet: Entry?, to_site: List<Entry?> }

pub type Changeover {
  pub readonly plan: Plan,
  pub readonly retired: List<Text>,
  renumbered: List<RenumberedTable?>,
  links: List<List<Bool>>,
}
  claim @renumbered.size == @plan.valley.sites.size and @links.size == @plan.valley.sites.size
  claim every a, row in @links {
    row.size == @links.size
      and every b, is_linked in row { is_linked == @plan.valley.mesh.are_linked(a, b) }
  }

pub spec fn has_old_table(change: Changeover, relay: Site) -> Bool {
  relay < change.renumbered.size and change.renumbered[relay] is not none
}

// The relay's entry in OLD for one of the new plan's destinations.
pub spec fn entry_in_old(change: Changeover, relay: Site, to: Destination) -> Entry? {
  if relay >= change.renumbered.size { return none }
  table = change.renumbered[relay] else return none
  :site(site) = to else return table.to_internet
  if site < change.renumbered.size and site < table.to_site.size {
    table.to_site[site]
  } else {
    none
  }
}

pub spec fn entry_in_plan(plan: Plan, relay: Site, to: Destination) -> Entry? {
  if to is :site(site) and site >= plan.to_site.size { return none }
  table = if to is :site(site) { plan.to_site[site] } else { plan.to_internet }
  route = table.best.routes.get(relay) else return none
  Entry { hop: route.hop, backup: table.backups[relay] }
}

// The relay's destinations, hops or backups aren't those in OLD.
pub spec fn table_differs(change: Changeover, relay: Site) -> Bool {
  change.retired.size > 0 or any to: Destination {
    to != :site(relay) and entry_in_old(change, relay, to) != entry_in_plan(change.plan, relay, to)
  }
}

pub fn Changeover.new(take plan: Plan, old_tables: OldTables) -> Changeover {
  claim result.plan == old plan

  keys = plan.valley.sites.map(site => name_key(site.name))
  old_keys = old_tables.sites.map(site => name_key(site.name))
  old_numbers: List<Site?> = keys.map(key => old_keys.find(key))
  new_numbers: List<Site> = old_keys.map(key => keys.find(key) else keys.size)

  retired = old_tables.sites
    .map(site => site.name)
    .filter(name => not keys.has(name_key(name)))
    .sorted_by(name => name_key(name))
  renumbered =
    old_numbers.map(number => renumbered_table(old_tables, try number, old_numbers, new_numbers))
  links = List.filled_by(
    keys.size,
    a => List.filled_by(keys.size, b => plan.valley.mesh.are_linked(a, b)),
  )
  Changeover { plan, retired, renumbered, links }
}

fn renumbered_table(
  old_tables: OldTables,
  relay: Site,
  old_numbers: [Site?],
  new_numbers: [Site],
) -> RenumberedTable? {
  RenumberedTable {
    to_internet: renumbered_entry(old_tables.entry(relay, :internet), new_numbers),
    to_site: old_numbers.map(
      site => renumbered_entry(old_tables.entry(relay, :site(try site)), new_numbers)
    ),
  }
}

fn renumbered_entry(entry: Entry?, numbers: [Site]) -> Entry? {
  Entry { hop, backup } = try entry
  Entry {
    hop: if hop is :via(next) { :via(numbers[next]) } else { hop },
    backup: backup.map(next => numbers[next]),
  }
}

pub fn Changeover.site_count(self) -> Size { @plan.valley.sites.size }

pub fn Changeover.sites(self) -> List<Site> {
  claim result.size == @plan.valley.sites.size and every at, site in result { site == at }

  List.filled_by(@site_count(), site => site)
}

pub fn Changeover.is_new(self, site: Site) -> Bool {
  claim result == not has_old_table(self, site)

  @renumbered[site] is none
}

// This is asked at every hop, so it doesn't search the relay's neighbors as the mesh does.
pub fn Changeover.are_linked(self, relay: Site, other: Site) -> Bool {
  claim result == @plan.valley.mesh.are_linked(relay, other)

  other < @links.size and @links[relay][other]
}

// Returns none if the relay's old table lacks this destination, or it has no old table.
pub fn Changeover.old_entry(self, relay: Site, destination: Destination) -> Entry? {
  require if destination is :site(site) { site < @site_count() }
  claim result == entry_in_old(self, relay, destination)

  table = try @renumbered[relay]
  match destination {
    :internet => table.to_internet
    :site(site) => table.to_site[site]
  }
}

// Every old table has an entry for a retired site, and no new one does.
pub fn Changeover.needs_visit(self, relay: Site) -> Bool {
  require relay < @site_count()
  claim result == table_differs(self, relay)

  not @retired.is_empty()
    or @plan.destinations_from(relay)
      .any(destination => @old_entry(relay, destination) != @plan.entry(relay, destination))
}
