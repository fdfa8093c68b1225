// Chooses each relay's backup for one destination.
import ./forwarding { Forwarding, bypass_rescues, gets_through, is_bypass, keeps_the_rules }
import ./mesh { Mesh, Neighbor, Site }
import ./paths { BestPaths, Route, spreads_along_links }

// How many things may fail at once without any risk of a loop.
pub type Caution = one_fault | any_faults

// What a round of choosing asks of a backup. One that `rescues` is safe, and also gets traffic
// through while the preferred neighbor is dark. One that's only `safe` still covers a lost link.
type Standard = rescues | safe

// Traffic only crosses the mesh's links and only arrives at the targets, and a relay that's linked
// to one with a route has a route too.
pub spec fn leads_to(mesh: Mesh, targets: [Site], table: Forwarding) -> Bool {
  spreads_along_links(mesh, table.best.routes) and every relay, route in table.best.routes {
    (route.hop is :arrived) == targets.has(relay)
      and (if route.hop is :via(next) { mesh.are_linked(relay, next) })
      and if table.backups[relay] is some(next) { mesh.are_linked(relay, next) }
  }
}

// Against any number of faults, a backup has to be nearer to the destination than its user.
spec fn is_allowed(caution: Caution, routes: [Route], relay: Site, backup: Site) -> Bool {
  caution is :one_fault
    or (routes.get(relay) is some(from)
      and routes.get(backup) is some(to)
      and (to.cost < from.cost or (to.cost == from.cost and backup < relay)))
}

// The relay may choose this backup in a round of this standard.
spec fn is_open(
  table: Forwarding,
  caution: Caution,
  relay: Site,
  backup: Site,
  standard: Standard,
) -> Bool {
  is_allowed(caution, table.best.routes, relay, backup)
    and keeps_the_rules(table, relay, backup)
    and if standard is :rescues and table.best.routes[relay].hop is :via(preferred) {
      gets_through(table, :dark_site(preferred), backup)
    }
}

spec fn backups_are_allowed(mesh: Mesh, caution: Caution, table: Forwarding) -> Bool {
  every relay, backup in table.backups {
    if backup is some(next) {
      mesh.are_linked(relay, next) and is_allowed(caution, table.best.routes, relay, next)
    }
  }
}

spec fn overlooks_no_backup(
  mesh: Mesh,
  caution: Caution,
  table: Forwarding,
  relay: Site,
  standard: Standard,
) -> Bool {
  if relay < table.backups.size
      and table.backups.size == mesh.neighbors.size
      and table.backups[relay] is none {
    every neighbor in mesh.neighbors[relay] {
      not is_open(table, caution, relay, neighbor.site, standard)
    }
  }
}

// What it costs to cross one of a relay's links, and then follow the best path from its far end.
spec fn cost_by(routes: [Route], link: Neighbor) -> Int {
  link.cost() + (routes.get(link.site)?.cost else 0)
}

// The way by the backup costs no more than the way by `other`.
spec fn is_no_dearer(links: [Neighbor], routes: [Route], backup: Site, other: Neighbor) -> Bool {
  any link in links {
    link.site == backup and cost_by(routes, link) <= cost_by(routes, other)
  }
}

spec fn beats_every_bypass(
  links: [Neighbor],
  caution: Caution,
  routes: [Route],
  relay: Site,
  backup: Site,
) -> Bool {
  every other in links {
    if is_bypass(routes, relay, other.site) and is_allowed(caution, routes, relay, other.site) {
      is_no_dearer(links, routes, backup, other)
    }
  }
}

spec fn backups_are_cheap(mesh: Mesh, caution: Caution, table: Forwarding) -> Bool {
  every relay, backup in table.backups {
    if backup is some(next) and mesh.neighbors.get(relay) is some(links) {
      beats_every_bypass(links, caution, table.best.routes, relay, next)
    }
  }
}

// However many things fail, and whichever of its two hops each relay takes, traffic never visits a
// relay twice.
pub proof fn any_faults_never_loop(mesh: Mesh, targets: [Site], visited: [Site]) {
  claim if plan(mesh, targets, :any_faults) returns table and takes_listed_hops(table, visited) {
    every j in 0..visited.size {
      every i in 0..j { visited[i] != visited[j] }
    }
  }

  if plan(mesh, targets, :any_faults) returns table and takes_listed_hops(table, visited) {
    keeps_getting_nearer(mesh, table, visited)
  }
}

spec fn takes_listed_hops(table: Forwarding, visited: [Site]) -> Bool {
  every relay in visited {
    relay < table.backups.size and relay < table.best.routes.size
  }
    and every i in 1..visited.size {
      table.best.routes[visited[i - 1]].hop == :via(visited[i])
        or table.backups[visited[i - 1]] == visited[i]
    }
}

proof fn keeps_getting_nearer(mesh: Mesh, table: Forwarding, visited: [Site]) {
  require backups_are_allowed(mesh, :any_faults, table), takes_listed_hops(table, visited)
  claim every j in 0..visited.size {
    every i in 0..j {
      is_allowed(:any_faults, table.best.routes, visited[i], visited[j])
    }
  }

  if visited.size > 1 {
    keeps_getting_nearer(mesh, table, visited[..visited.size - 1])
  }
}

pub fn plan(mesh: Mesh, targets: [Site], caution: Caution = :one_fault) -> Forwarding {
  claim result.best == BestPaths.to(mesh, targets)
  claim leads_to(mesh, targets, result)

  // A backup is at the other end of one of the relay's own links, and the caution allows it.
  claim backups_are_allowed(mesh, caution, result)

  // A relay goes without a backup only if each neighbor would break a rule, or isn't allowed.
  claim every relay, backup in result.backups {
    if backup is none {
      every neighbor in mesh.neighbors[relay] {
        not (is_allowed(caution, result.best.routes, relay, neighbor.site)
          and keeps_the_rules(result, relay, neighbor.site))
      }
    }
  }

  // Whatever the other relays chose, no backup is dearer than an allowed neighbor whose best path
  // avoids both the relay and its preferred neighbor.
  claim backups_are_cheap(mesh, caution, result)

  var table = Forwarding.without_backups(BestPaths.to(mesh, targets))

  // One relay's backup can rule out another's, so the most useful ones are chosen first.
  fill_gaps(edit table, mesh, caution, :rescues)
  fill_gaps(edit table, mesh, caution, :safe)
  table
}

// Gives a backup to every relay that can have one of this standard.
fn fill_gaps(edit table: Forwarding, mesh: Mesh, caution: Caution, standard: Standard) {
  require table.backups.size == mesh.neighbors.size
  proved require backups_are_allowed(mesh, caution, table)
  proved require backups_are_cheap(mesh, caution, table)
  claim backups_are_cheap(mesh, caution, table)
  claim table.best == old table.best and backups_are_allowed(mesh, caution, table)
  claim every relay in 0..table.backups.size {
    overlooks_no_backup(mesh, caution, table, relay, standard)
  }

  // Of two relays that can't both have the other, the farther one has the weaker link, and so the
  // greater need.
  relays =
    List.filled_by(mesh.site_count(), site => site).sorted_by(site => -table.best.routes[site].cost)

  // A new backup can open a way out for a relay that was passed over, so this may take many passes.
  loop {
    var has_added = false
    for done, relay in relays {
      invariant has_added or every earlier in relays[..done] {
        overlooks_no_backup(mesh, caution, table, earlier, standard)
      }

      if table.backups[relay] is none
          and cheapest_backup(table, mesh, caution, relay, standard) is some(backup) {
        table.add_backup(relay, backup)
        has_added = true
      }
    }

    if not has_added { return }
  }
}

fn cheapest_backup(
  table: Forwarding,
  mesh: Mesh,
  caution: Caution,
  relay: Site,
  standard: Standard,
) -> Site? {
  require table.backups.size == mesh.neighbors.size, relay < mesh.neighbors.size
  claim match result {
    some(backup) => mesh.are_linked(relay, backup)
      and backup < table.backups.size
      and is_open(table, caution, relay, backup, standard)
    none => overlooks_no_backup(mesh, caution, table, relay, standard)
  }

  // No neighbor that's open to the relay is cheaper.
  claim if result is some(backup) {
    every other in mesh.neighbors[relay] {
      if is_open(table, caution, relay, other.site, standard) {
        is_no_dearer(mesh.neighbors[relay], table.best.routes, backup, other)
      }
    }
  }

  claim if result is some(backup) {
    beats_every_bypass(mesh.neighbors[relay], caution, table.best.routes, relay, backup)
  }

  prove every other in mesh.neighbors[relay] {
    if is_bypass(table.best.routes, relay, other.site)
        and is_allowed(caution, table.best.routes, relay, other.site) {
      is_open(table, caution, relay, other.site, standard)
    }
  } by {
    bypass_rescues(table, relay, other.site)
  }

  candidates =
    mesh.neighbors[relay].filter(neighbor => meets(table, caution, relay, neighbor.site, standard))
  candidates.min_by(
    neighbor => (neighbor.cost() + table.best.routes[neighbor.site].cost, neighbor.site)
  )?.site
}

fn Caution.allows(self, best: BestPaths, relay: Site, backup: Site) -> Bool {
  self is :one_fault or is_nearer(best, backup, relay)
}

// Sites' numbers break ties, so that one of two equally distant relays can back up the other.
fn is_nearer(best: BestPaths, site: Site, other: Site) -> Bool {
  (best.routes[site].cost, site) < (best.routes[other].cost, other)
}

fn meets(
  table: Forwarding,
  caution: Caution,
  relay: Site,
  backup: Site,
  standard: Standard,
) -> Bool {
  claim result == is_open(table, caution, relay, backup, standard)

  caution.allows(table.best, relay, backup)
    and table.is_safe_backup(relay, backup)
    and (standard is :safe or rescues(table, relay, backup))
}

fn rescues(table: Forwarding, relay: Site, backup: Site) -> Bool {
  :via(preferred) = table.best.routes[relay].hop else return true  // A gateway prefers its uplink.
  table.trace(:dark_site(preferred), backup) is :delivered(_)
}
