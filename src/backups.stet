// Chooses each relay's backup for one destination.
import ./forwarding { Forwarding }
import ./mesh { Mesh, Site }
import ./paths { BestPaths }

// What a round of choosing asks of a backup. One that `rescues` is safe, and also gets traffic
// through while the preferred neighbor is dark. One that's only `safe` still covers a lost link.
type Standard = rescues | safe

spec fn backups_are_neighbors(mesh: Mesh, table: Forwarding) -> Bool {
  every relay, backup in table.backups {
    if backup is some(next) { mesh.are_linked(relay, next) }
  }
}

spec fn overlooks_no_backup(
  mesh: Mesh,
  table: Forwarding,
  relay: Site,
  standard: Standard,
) -> Bool {
  if relay < table.backups.size
      and table.backups.size == mesh.neighbors.size
      and table.backups[relay] is none {
    every neighbor in mesh.neighbors[relay] { not meets(table, relay, neighbor.site, standard) }
  }
}

pub fn plan(mesh: Mesh, targets: [Site]) -> Forwarding {
  claim result.best == BestPaths.to(mesh, targets)

  // A backup is at the other end of one of the relay's own links.
  claim backups_are_neighbors(mesh, result)

  // A relay goes without a backup only if none of its neighbors is safe.
  claim every relay, backup in result.backups {
    if backup is none {
      every neighbor in mesh.neighbors[relay] { not result.is_safe_backup(relay, neighbor.site) }
    }
  }

  var table = Forwarding.without_backups(BestPaths.to(mesh, targets))

  // One relay's backup can rule out another's, so the most useful ones are chosen first.
  fill_gaps(edit table, mesh, :rescues)
  fill_gaps(edit table, mesh, :safe)
  table
}

// Gives a backup to every relay that can have one of this standard.
fn fill_gaps(edit table: Forwarding, mesh: Mesh, standard: Standard) {
  require table.backups.size == mesh.neighbors.size
  proved require backups_are_neighbors(mesh, table)
  claim table.best == old table.best and backups_are_neighbors(mesh, table)
  claim every relay in 0..table.backups.size { overlooks_no_backup(mesh, table, relay, standard) }

  // Of two relays that can't both have the other, the farther one has the weaker link, and so the
  // greater need.
  relays =
    List.filled_by(mesh.site_count(), site => site).sorted_by(site => -table.best.routes[site].cost)

  // A new backup can open a way out for a relay that was passed over, so repeat until none is
  // added.
  prove every site in 0..mesh.neighbors.size { relays.has(site) }
  loop {
    invariant table.best == old table.best and backups_are_neighbors(mesh, table)

    var has_added = false
    for done, relay in relays {
      invariant table.best == old table.best and backups_are_neighbors(mesh, table)
      invariant has_added
        or every earlier in relays[..done] { overlooks_no_backup(mesh, table, earlier, standard) }

      if table.backups[relay] is none
          and cheapest_backup(table, mesh, relay, standard) is some(backup) {
        table.add_backup(relay, backup)
        has_added = true
      }
    }

    if not has_added { return }
  }
}

fn cheapest_backup(table: Forwarding, mesh: Mesh, relay: Site, standard: Standard) -> Site? {
  require table.backups.size == mesh.neighbors.size, relay < mesh.neighbors.size
  claim match result {
    some(backup) => mesh.are_linked(relay, backup)
      and backup < table.backups.size
      and table.is_safe_backup(relay, backup)
    none => overlooks_no_backup(mesh, table, relay, standard)
  }

  candidates =
    mesh.neighbors[relay].filter(neighbor => meets(table, relay, neighbor.site, standard))
  candidates.min_by(
    neighbor => (neighbor.cost() + table.best.routes[neighbor.site].cost, neighbor.site)
  )?.site
}

fn meets(table: Forwarding, relay: Site, backup: Site, standard: Standard) -> Bool {
  table.is_safe_backup(relay, backup) and (standard is :safe or rescues(table, relay, backup))
}

fn rescues(table: Forwarding, relay: Site, backup: Site) -> Bool {
  :via(preferred) = table.best.routes[relay].hop else return true  // A gateway prefers its uplink.
  table.trace(:dark_site(preferred), backup) is :delivered(_)
}
