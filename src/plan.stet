// A valley with the forwarding for each of its destinations.
import xxh
import ./backups { Caution, leads_to }
import ./forwarding { Forwarding }
import ./mesh { Site }
import ./paths { Hop }
import ./spelling
import ./valley { SiteDetails, Valley }

pub type Destination = internet | site(Site)

pub type Plan {
  pub readonly valley: Valley,
  pub readonly caution: Caution,
  pub readonly to_internet: Forwarding,
  pub readonly to_site: List<Forwarding>,
}
  // Each table is the one for its own destination, and for the plan's caution.
  claim @to_internet == backups.plan(@valley.mesh, @valley.gateways, @caution)
  claim @to_site.size == @valley.sites.size
  claim every site, table in @to_site { table == backups.plan(@valley.mesh, [site], @caution) }
  // These follow, but a proof can use them without knowing that `backups.plan` returns.
  claim leads_to(@valley.mesh, @valley.gateways, @to_internet)
  claim every site, table in @to_site { leads_to(@valley.mesh, [site], table) }

// The sites at which traffic for the destination has arrived.
spec fn targets(valley: Valley, destination: Destination) -> [Site] {
  match destination {
    :internet => valley.gateways
    :site(site) => [site]
  }
}

pub fn Plan.new(take valley: Valley, caution: Caution = :one_fault) -> Plan {
  claim result.valley == old valley and result.caution == caution

  to_internet = backups.plan(valley.mesh, valley.gateways, caution)
  to_site = List.filled_by(valley.sites.size, site => backups.plan(valley.mesh, [site], caution))
  Plan { valley, caution, to_internet, to_site }
}

pub fn Plan.to(self, destination: Destination) -> read Forwarding {
  claim result == backups.plan(@valley.mesh, targets(@valley, destination), @caution)

  match destination {
    :internet => @to_internet
    :site(site) => @to_site[site]
  }
}

// Lists the destinations in a relay's table, in its order: the internet, and then every other site.
pub fn table_destinations(site_count: Size, relay: Site) -> List<Destination> {
  claim result.first() == :internet
  claim every site: Site {
    result.has(:site(site)) == (site < site_count and site != relay)
  }

  claim every at, destination in result { position_in_table(relay, destination) == at }

  var destinations: List<Destination> = [:internet]
  for site in 0..site_count {
    if site != relay { destinations.push(:site(site)) }
  }

  destinations
}

// The internet's line moves the sites down by one. The relay has no line for its own site, so those
// after it move back up.
pub fn position_in_table(relay: Site, destination: Destination) -> Int? {
  :site(site) = destination else return 0
  if site == relay { return none }
  if site < relay { site + 1 } else { site }
}

pub fn Plan.destinations_from(self, relay: Site) -> List<Destination> {
  claim result.first() == :internet
  claim every site: Site {
    result.has(:site(site)) == (site < @valley.sites.size and site != relay)
  }

  // None is listed twice.
  claim every j in 0..result.size {
    every i in 0..j { result[i] != result[j] }
  }

  table_destinations(@valley.sites.size, relay)
}

pub fn Plan.name(self, destination: Destination) -> Str {
  claim result == if destination is :site(site) { @valley.sites[site].name } else { "internet" }

  match destination {
    :internet => spelling.internet
    :site(site) => @valley.name(site)
  }
}

// One line of a relay's table, without its destination.
pub data Entry { hop: Hop, backup: Site? }

// What the cards and the summary say about an entry's route.
pub type Protection = has_backup | lacks_backup | unreachable

pub fn Entry.protection(self) -> Protection {
  if @hop is :unreachable { return :unreachable }
  if @backup is none { :lacks_backup } else { :has_backup }
}

pub fn Plan.entry(self, relay: Site, destination: Destination) -> Entry {
  table = @to(destination)
  Entry { hop: table.best.routes[relay].hop, backup: table.backups[relay] }
}

fn Plan.entries(self, relay: Site) -> List<Entry> {
  claim result.size == @destinations_from(relay).size
  claim every at, destination in @destinations_from(relay) {
    result[at].hop == @to(destination).best.routes[relay].hop
      and result[at].backup == @to(destination).backups[relay]
  }

  @destinations_from(relay).map(destination => @entry(relay, destination))
}

// Returns a short code for the whole set of tables. Every file carries it, so that a later run can
// check that a folder is one whole set. Changing how it's worked out would make old folders
// invalid.
pub fn Plan.edition(self) -> Text { hash_tables(@valley.sites, relay => @entries(relay)) }

pub fn hash_tables(sites: [SiteDetails], entries_of: fn(Site) -> List<Entry>) -> Text {
  var hash = xxh.Xxh32()
  for relay, site in sites {
    hash.add("{site.name}\n")
    for entry in entries_of(relay) {
      hash.add(match entry.hop {
        :arrived => "arrived"
        :via(next) => "via {next}"
        :unreachable => "unreachable"
      })

      hash.add(if entry.backup is some(backup) { " backup {backup}\n" } else { "\n" })
    }
  }

  hash.digest().hex(8)
}
