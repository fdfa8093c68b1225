// Why it's safe to visit all the remaining relays at once: the new tables never loop, and they
// deliver wherever any tables could.
part of mixed

pub proof fn finishing_is_safe(change: Changeover, before: [Bool], after: [Bool]) {
  require is_finished(change, after)
  claim is_safe_step(change, before, after)

  count = change.plan.valley.sites.size
  finishing_harms_no_route(change, before, after, :internet)

  // The same goes for the routes to each site.
  prove every site: Site {
    if site < count { harms_no_route(change, before, after, :site(site)) }
  } by {
    if site < count { finishing_harms_no_route(change, before, after, :site(site)) }
  }

  prove every site: Site {
    if site < count and is_online(change, before, site) { is_online(change, after, site) }
  } by {
    if site < count and is_online(change, before, site) {
      finishing_keeps_service(change, before, after, site)
    }
  }
}

spec fn is_in_valley(change: Changeover, to: Destination) -> Bool {
  if to is :site(site) { site < change.plan.valley.sites.size }
}

spec fn new_routes(change: Changeover, to: Destination) -> [Route] {
  require is_in_valley(change, to)
  claim spreads_along_links(change.plan.valley.mesh, result)

  if to is :site(site) {
    change.plan.to_site[site].best.routes
  } else {
    change.plan.to_internet.best.routes
  }
}

spec fn has_route(routes: [Route], relay: Site) -> Bool {
  relay < routes.size and routes[relay].hop is not :unreachable
}

proof fn finishing_harms_no_route(
  change: Changeover,
  before: [Bool],
  after: [Bool],
  to: Destination,
) {
  require is_finished(change, after), is_in_valley(change, to)
  claim harms_no_route(change, before, after, to)

  count = change.plan.valley.sites.size
  prove every start: Site {
    if start < count {
      does_no_harm(fate_of(change, before, to, start), fate_of(change, after, to, start))
    }
  } by {
    if start < count {
      delivery_follows_links(change, before, to, start, count, new_routes(change, to))
      new_tables_deliver(change, after, to, start)
    }
  }
}

// The traffic may now reach another gateway, but the links that it crosses also lead back.
proof fn finishing_keeps_service(change: Changeover, before: [Bool], after: [Bool], site: Site) {
  require is_finished(change, after),
    site < change.plan.valley.sites.size,
    is_online(change, before, site)
  claim is_online(change, after, site)

  finishing_harms_no_route(change, before, after, :internet)
  delivery_follows_links(
    change,
    after,
    :internet,
    site,
    change.plan.valley.sites.size,
    new_routes(change, :site(site)),
  )
  if fate_of(change, after, :internet, site) is :delivered(gateway) {
    new_tables_deliver(change, after, :site(site), gateway)
  }
}

// Delivered traffic has crossed real links to a real target, whichever tables took it there.
proof fn delivery_follows_links(
  change: Changeover,
  visited: [Bool],
  to: Destination,
  start: Site,
  hops: Int,
  routes: [Route],
) {
  require spreads_along_links(change.plan.valley.mesh, routes)
  claim if fate_within(change, visited, to, start, hops) is :delivered(last) {
    last < change.plan.valley.sites.size
      and has_route(routes, start) == has_route(routes, last)
      and (to == :site(last) or (to is :internet and change.plan.valley.gateways.has(last)))
  }

  decreases max(hops, 0)

  if hops > 0 and move_of(change, visited, to, start) is :forward(next) {
    delivery_follows_links(change, visited, to, next, hops - 1, routes)
  }
}

proof fn new_tables_deliver(change: Changeover, after: [Bool], to: Destination, start: Site) {
  require is_finished(change, after),
    is_in_valley(change, to),
    start < change.plan.valley.sites.size
  claim if has_route(new_routes(change, to), start) {
    fate_of(change, after, to, start) is :delivered(_)
  } else {
    fate_of(change, after, to, start) is :dropped
  }

  decreases new_routes(change, to)[start].cost

  takes_preferred_hop(change, after, to, start)
  more_hops_change_nothing(change, after, to, start, change.plan.valley.sites.size + 1)
  if new_routes(change, to)[start].hop is :via(next) { new_tables_deliver(change, after, to, next) }
}

proof fn takes_preferred_hop(change: Changeover, after: [Bool], to: Destination, relay: Site) {
  require is_finished(change, after),
    is_in_valley(change, to),
    relay < change.plan.valley.sites.size
  claim match new_routes(change, to)[relay].hop {
    :arrived => move_of(change, after, to, relay) is :deliver
    :via(next) => move_of(change, after, to, relay) == :forward(next)
    :unreachable => move_of(change, after, to, relay) is :drop
  }

  // A new site has no old entry for the internet, so it has been visited.
  prove every site: Site {
    if site < after.size { is_lit(change, after, site) }
  } by {
    if site < after.size and not after[site] {
      prove entry_in_old(change, site, :internet) == entry_in_plan(change.plan, site, :internet)
    }
  }
}
