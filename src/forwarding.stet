// Every relay's preferred hop and backup for one destination, and where they take traffic when
// something fails.
import ./mesh { Site }
import ./paths { BestPaths, Hop, Route, leads_downhill }

part proofs/forwarding

pub type Fault = nothing | dark_site(Site) | lost_link(Site, Site) | lost_uplink(Site)

// Each case holds the last relay that the traffic visits.
pub type Outcome = delivered(Site) | dropped(Site)

pub type Forwarding { pub readonly best: BestPaths, pub readonly backups: List<Site?> }
  claim @backups.size == @best.routes.size
  // A backup isn't the preferred neighbor, and its own best path avoids the relay that uses it.
  claim every relay, backup in @backups {
    if backup is some(next) {
      next < @backups.size
        and @best.routes[relay].hop != :via(next)
        and not is_on_best_path(@best.routes, next, relay)
    }
  }
  // No fault leaves a group of relays passing traffic among themselves for ever.
  claim every fault: Fault {
    every group: List<Site> { not is_trap(@best.routes, @backups, fault, group) }
  }

// The preferred hops from `start` visit `relay`.
pub spec fn is_on_best_path(routes: [Route], start: Int, relay: Int) -> Bool {
  decreases if routes.get(start) is some(route) { route.cost } else { 0 }

  if start == relay { return true }
  route = routes.get(start) else return false
  :via(next) = route.hop else return false
  next < routes.size and routes[next].cost < route.cost and is_on_best_path(routes, next, relay)
}

// Where a relay sends traffic: to its preferred neighbor, or to its backup if the fault is in the
// way.
pub spec fn forwards_to(routes: [Route], backups: [Site?], fault: Fault, relay: Int) -> Site? {
  if not (0 <= relay < routes.size and relay < backups.size) { return none }
  match routes[relay].hop {
    :unreachable => none
    :arrived => if fault is :lost_uplink(site) and site == relay { backups[relay] } else { none }
    :via(next) => {
      is_lost =
        fault is :lost_link(a, b) and ((a == relay and b == next) or (a == next and b == relay))
      if is_lost or fault == :dark_site(next) { backups[relay] } else { next }
    }
  }
}

// The fault keeps traffic from going directly from one relay to the other.
pub spec fn is_cut(fault: Fault, from: Site, to: Site) -> Bool {
  fault == :dark_site(to) or fault == :lost_link(from, to) or fault == :lost_link(to, from)
}

// Each relay in the group forwards to another of them.
pub spec fn is_trap(routes: [Route], backups: [Site?], fault: Fault, group: [Site]) -> Bool {
  group.size > 0 and every relay in group {
    forwards_to(routes, backups, fault, relay) is some(next) and group.has(next)
  }
}

// Traffic passes through these relays in order, and the last one sends it no further.
pub spec fn is_journey(routes: [Route], backups: [Site?], fault: Fault, relays: [Site]) -> Bool {
  relays.size > 0
    and every i in 1..relays.size {
      forwards_to(routes, backups, fault, relays[i - 1]) == relays[i]
    }
    and forwards_to(routes, backups, fault, relays[relays.size - 1]) is none
}

// With this backup added, some fault would leave relays passing traffic among themselves.
pub spec fn would_loop(table: Forwarding, relay: Site, backup: Site) -> Bool {
  relay < table.backups.size and any fault: Fault {
    any group: List<Site> {
      is_trap(table.best.routes, table.backups.with_item_at(relay, backup), fault, group)
    }
  }
}

// The rules let the relay use this backup. They say nothing of how `is_safe_backup` finds out.
pub spec fn keeps_the_rules(table: Forwarding, relay: Site, backup: Site) -> Bool {
  table.best.routes.get(relay) is some(route)
    and route.hop is not :unreachable
    and route.hop != :via(backup)
    and not is_on_best_path(table.best.routes, backup, relay)
    and not would_loop(table, relay, backup)
}

// The backup's best path reaches the destination, and avoids both the relay and its preferred
// neighbor. So it works whatever backups the other relays have.
pub spec fn is_bypass(routes: [Route], relay: Site, backup: Site) -> Bool {
  relay < routes.size
    and backup < routes.size
    and routes[relay].hop is not :unreachable
    and routes[backup].hop is not :unreachable
    and not is_on_best_path(routes, backup, relay)
    and not (routes[relay].hop is :via(preferred) and is_on_best_path(routes, backup, preferred))
}

pub fn Fault.blocks(self, relay: Site, hop: Hop) -> Bool {
  match self {
    :nothing => false
    :dark_site(site) => hop == :via(site)
    :lost_link(a, b) => (relay == a and hop == :via(b)) or (relay == b and hop == :via(a))
    :lost_uplink(site) => relay == site and hop is :arrived
  }
}

// Where traffic is after this many hops, or where it stopped before then.
pub spec fn after_hops(table: Forwarding, fault: Fault, start: Site, hops: Int) -> Site {
  if hops <= 0 { return start }
  next = forwards_to(table.best.routes, table.backups, fault, start) else return start
  after_hops(table, fault, next, hops - 1)
}

// Where traffic stops. It never visits a relay twice, so one hop for each relay is enough.
pub spec fn last_stop(table: Forwarding, fault: Fault, start: Site) -> Site {
  after_hops(table, fault, start, table.best.routes.size)
}

// Traffic stops at a target, and that isn't a gateway whose uplink has failed.
pub spec fn gets_through(table: Forwarding, fault: Fault, start: Site) -> Bool {
  last = last_stop(table, fault, start)
  table.best.routes.get(last) is some(route)
    and route.hop is :arrived
    and fault != :lost_uplink(last)
}

pub fn Forwarding.without_backups(take best: BestPaths) -> Forwarding {
  claim result.best == old best and every backup in result.backups { backup is none }

  backups: List<Site?> = List.filled(best.routes.size, none)
  prove every fault: Fault {
    every group: List<Site> { not is_trap(best.routes, backups, fault, group) }
  } by {
    preferred_hops_have_no_trap(best.routes, backups, fault, group)
  }

  Forwarding { best, backups }
}

fn Forwarding.next_hop(self, fault: Fault, relay: Site) -> Site? {
  require relay < @best.routes.size
  claim result == forwards_to(@best.routes, @backups, fault, relay)

  hop = @best.routes[relay].hop
  if fault.blocks(relay, hop) { return @backups[relay] }
  if hop is :via(next) { next } else { none }
}

// Lists the relays that traffic from `start` visits, until it arrives or is dropped.
pub fn Forwarding.journey(self, fault: Fault, start: Site) -> List<Site> {
  require start < @best.routes.size
  claim terminates
  claim result.first() == start and is_journey(@best.routes, @backups, fault, result)
  claim result.size <= @best.routes.size and every relay in result { relay < @best.routes.size }

  // Traffic never visits a relay twice.
  claim every j in 0..result.size {
    every i in 0..j { result[i] != result[j] }
  }

  // It never enters a dark site, or crosses a lost link.
  claim every i in 1..result.size { not is_cut(fault, result[i - 1], result[i]) }

  var visited: List<Site> = [start], at = start
  while @next_hop(fault, at) is some(next) {
    decreases @best.routes.size - visited.size
    invariant visited.first() == start
      and visited.last() == at
      and visited.size <= @best.routes.size
    invariant every i in 1..visited.size {
      forwards_to(@best.routes, @backups, fault, visited[i - 1]) == visited[i]
    }

    // If `next` had been visited, the relays so far would be a trap.
    prove not visited.has(next)
    visited.push(next)
    proof pigeonhole_in_range(visited, relay => relay, 0, @best.routes.size)
    at = next
  }

  visited
}

// Says where traffic from `start` ends up.
pub fn Forwarding.trace(self, fault: Fault, start: Site) -> Outcome {
  require start < @best.routes.size
  claim (result is :delivered(_)) == gets_through(self, fault, start)
  claim match result {
    :delivered(last) | :dropped(last) =>
      last == last_stop(self, fault, start) and last < @best.routes.size
  }

  visited = @journey(fault, start)
  proof journey_ends_at_last_stop(self, fault, visited, @best.routes.size)
  last = visited[visited.size - 1]
  has_arrived = @best.routes[last].hop is :arrived and not fault.blocks(last, :arrived)
  if has_arrived { :delivered(last) } else { :dropped(last) }
}

// A backup is safe if traffic that's handed to it doesn't come back, either by the backup's best
// path, or by other relays' backups while the preferred neighbor is dark.
pub fn Forwarding.is_safe_backup(self, relay: Site, backup: Site) -> Bool {
  require relay < @best.routes.size, backup < @best.routes.size
  claim result == keeps_the_rules(self, relay, backup)

  hop = @best.routes[relay].hop
  if hop is :unreachable or hop == :via(backup) { return false }

  // This is the usual reason, and it saves walking the whole path.
  if @best.routes[backup].hop == :via(relay) { return false }

  path = @best.path_from(backup)
  proof path_has_all_it_visits(@best.routes, path, relay)
  if path.has(relay) { return false }

  // Only a dark neighbor can make other relays use their backups too.
  :via(preferred) = hop else {
    proof way_out_adds_no_trap(self, relay, backup, path, path)
    return true
  }

  detour = @journey(:dark_site(preferred), backup)
  proof if detour.has(relay) {
    coming_back_is_a_loop(self, relay, preferred, detour)
  } else {
    way_out_adds_no_trap(self, relay, backup, path, detour)
  }

  not detour.has(relay)
}

pub fn Forwarding.add_backup(edit self, relay: Site, backup: Site) {
  require relay < @best.routes.size, backup < @best.routes.size
  proved require keeps_the_rules(self, relay, backup)
  claim @best == old @best and @backups == (old @backups).with_item_at(relay, backup)

  @backups[relay] = backup
}
