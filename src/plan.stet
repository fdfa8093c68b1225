// A valley with the forwarding for each of its destinations.
import xxh
import ./backups { Caution }
import ./forwarding { Forwarding }
import ./mesh { Site }
import ./statements
import ./valley { Valley }

pub type Destination = internet | site(Site)

pub type Plan {
  pub readonly valley: Valley,
  pub readonly to_internet: Forwarding,
  pub readonly to_site: List<Forwarding>,
}

pub fn Plan.new(take valley: Valley, caution: Caution = :one_fault) -> Plan {
  to_internet = backups.plan(valley.mesh, valley.gateways, caution)
  to_site = List.filled_by(valley.sites.size, site => backups.plan(valley.mesh, [site], caution))
  Plan { valley, to_internet, to_site }
}

pub fn Plan.to(self, destination: Destination) -> read Forwarding {
  match destination {
    :internet => @to_internet
    :site(site) => @to_site[site]
  }
}

// Lists the destinations in a relay's table: the internet, and then every other site.
pub fn Plan.destinations_from(self, relay: Site) -> List<Destination> {
  var destinations: List<Destination> = [:internet]
  for site in 0..@valley.sites.size {
    if site != relay { destinations.push(:site(site)) }
  }

  destinations
}

pub fn Plan.name(self, destination: Destination) -> Str {
  match destination {
    :internet => statements.internet
    :site(site) => @valley.name(site)
  }
}

// Returns a short code for the whole set of tables. Tables from different sets can loop together,
// so every file carries this code for volunteers to compare.
pub fn Plan.edition(self) -> Text {
  var hash = xxh.Xxh32()
  for relay, site in @valley.sites {
    hash.add("{site.name}\n")
    for destination in @destinations_from(relay) {
      table = @to(destination)
      hash.add(match table.best.routes[relay].hop {
        :arrived => "arrived"
        :via(next) => "via {next}"
        :unreachable => "unreachable"
      })

      hash.add(if table.backups[relay] is some(backup) { " backup {backup}\n" } else { "\n" })
    }
  }

  hash.digest().hex(8)
}
