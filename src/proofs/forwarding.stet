// Why forwarding never loops.
part of forwarding

proof fn preferred_hops_have_no_trap(
  routes: [Route],
  backups: [Site?],
  fault: Fault,
  group: [Site],
) {
  require leads_downhill(routes), every backup in backups { backup is none }
  claim not is_trap(routes, backups, fault, group)

  if group.first() is some(relay) { runs_downhill_out_of(routes, backups, fault, group, relay) }
}

// A trap would have to hold ever cheaper relays.
proof fn runs_downhill_out_of(
  routes: [Route],
  backups: [Site?],
  fault: Fault,
  group: [Site],
  relay: Site,
) {
  require leads_downhill(routes), every backup in backups { backup is none }
  require group.has(relay)
  claim not is_trap(routes, backups, fault, group)
  decreases if routes.get(relay) is some(route) { route.cost } else { 0 }

  if forwards_to(routes, backups, fault, relay) is some(next) and group.has(next) {
    runs_downhill_out_of(routes, backups, fault, group, next)
  }
}

// Traffic that comes to an end didn't start in a trap.
proof fn journey_is_outside(
  routes: [Route],
  backups: [Site?],
  fault: Fault,
  relays: [Site],
  group: [Site],
) {
  require is_journey(routes, backups, fault, relays), is_trap(routes, backups, fault, group)
  claim not group.has(relays[0])

  if relays.size > 1 {
    journey_is_outside(routes, backups, fault, relays[1..], group)
  }
}

proof fn journey_ends_at_last_stop(table: Forwarding, fault: Fault, relays: [Site], hops: Int) {
  require is_journey(table.best.routes, table.backups, fault, relays), hops >= relays.size
  claim after_hops(table, fault, relays[0], hops) == relays[relays.size - 1]

  if relays.size > 1 {
    journey_ends_at_last_stop(table, fault, relays[1..], hops - 1)
  }
}

// The preferred hops visit these relays in order, and go no further.
spec fn is_whole_path(routes: [Route], path: [Site]) -> Bool {
  path.size > 0
    and every site in path { site < routes.size }
    and every i in 1..path.size { routes[path[i - 1]].hop == :via(path[i]) }
    and routes[path[path.size - 1]].hop is not :via(_)
}

proof fn path_has_all_it_visits(routes: [Route], path: [Site], relay: Site) {
  require leads_downhill(routes), is_whole_path(routes, path)
  claim is_on_best_path(routes, path[0], relay) == path.has(relay)

  if path.size > 1 { path_has_all_it_visits(routes, path[1..], relay) }
}

// A new trap would hold the relay and its backup. But the backup's traffic comes to an end without
// visiting the relay, so the new entry doesn't change that journey.
proof fn way_out_adds_no_trap(
  before: Forwarding,
  relay: Site,
  backup: Site,
  path: [Site],
  detour: [Site],
) {
  require relay < before.best.routes.size, backup < before.best.routes.size
  require is_whole_path(before.best.routes, path), path[0] == backup, not path.has(relay)
  require if before.best.routes[relay].hop is :via(preferred) {
    is_journey(before.best.routes, before.backups, :dark_site(preferred), detour)
      and detour[0] == backup
      and not detour.has(relay)
      and preferred != backup
  }

  claim not would_loop(before, relay, backup)

  routes = before.best.routes
  backups = before.backups.with_item_at(relay, backup)
  prove every fault: Fault {
    every group: List<Site> { not is_trap(routes, backups, fault, group) }
  } by {
    if is_trap(routes, backups, fault, group) {
      // Nothing else has changed, so a new trap has to use the new entry.
      prove group.has(relay) and group.has(backup) and fault.blocks(relay, routes[relay].hop)
      way_out = if fault is :dark_site(_) { detour } else { path }
      journey_is_outside(routes, backups, fault, way_out, group)
    }
  }
}

// If the backup's traffic comes back to the relay, the relays on its way would be a trap.
proof fn coming_back_is_a_loop(
  before: Forwarding,
  relay: Site,
  preferred: Site,
  detour: List<Site>,
) {
  require relay < before.best.routes.size, before.best.routes[relay].hop == :via(preferred)
  require is_journey(before.best.routes, before.backups, :dark_site(preferred), detour)
  require detour.has(relay), detour.size <= before.best.routes.size
  claim would_loop(before, relay, detour[0])

  if detour.find(relay) is some(back) {
    backups = before.backups.with_item_at(relay, detour[0])
    group = detour[..back + 1]

    // Each relay forwards to the next one, and the last one to the first.
    prove every i in 0..=back {
      forwards_to(before.best.routes, backups, :dark_site(preferred), group[i])
        == group[if i < back { i + 1 } else { 0 }]
    }

    trap_is_a_loop(before, relay, detour[0], :dark_site(preferred), group)
  }
}

proof fn trap_is_a_loop(
  before: Forwarding,
  relay: Site,
  backup: Site,
  fault: Fault,
  group: List<Site>,
) {
  require relay < before.backups.size, group.size <= Size.max_items()
  require is_trap(before.best.routes, before.backups.with_item_at(relay, backup), fault, group)
  claim would_loop(before, relay, backup)
}

spec fn whole_path(best: BestPaths, start: Site) -> [Site] {
  require start < best.routes.size
  claim is_whole_path(best.routes, result) and result[0] == start
  claim every site in result { best.routes[site].cost <= best.routes[start].cost }
  claim every j in 0..result.size {
    every i in 0..j { result[i] != result[j] }
  }

  claim best.routes[start].hop is :unreachable
    or best.routes[result[result.size - 1]].hop is :arrived
  decreases best.routes[start].cost

  :via(next) = best.routes[start].hop else return [start]
  [start] + whole_path(best, next)
}

// No other relay's backup comes into it, since the traffic never meets the dark site.
pub proof fn bypass_rescues(table: Forwarding, relay: Site, backup: Site) {
  require is_bypass(table.best.routes, relay, backup)
  claim keeps_the_rules(table, relay, backup)
  claim if table.best.routes[relay].hop is :via(preferred) {
    gets_through(table, :dark_site(preferred), backup)
  }

  routes = table.best.routes
  path = whole_path(table.best, backup)
  if routes[relay].hop is :via(preferred) {
    path_has_all_it_visits(routes, path, preferred)
    pigeonhole_in_range(path, site => site, 0, routes.size)
    journey_ends_at_last_stop(table, :dark_site(preferred), path, routes.size)
  }

  way_out_adds_no_trap(table, relay, backup, path, path)
}

pub proof fn preferred_hops_get_through(table: Forwarding, start: Site) {
  require start < table.best.routes.size, table.best.routes[start].hop is not :unreachable
  claim gets_through(table, :nothing, start)

  path = whole_path(table.best, start)
  pigeonhole_in_range(path, site => site, 0, table.best.routes.size)
  journey_ends_at_last_stop(table, :nothing, path, table.best.routes.size)
}
