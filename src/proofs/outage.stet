// How having service relates to the radio links themselves.
part of outage

spec fn chain_taken(plan: Plan, fault: Fault, site: Site, hops: Int) -> [Site] {
  require fault != :dark_site(site)
  claim is_working_chain(plan.valley.mesh, fault, result) and result[0] == site
  claim result[result.size - 1] == after_hops(plan.to_internet, fault, site, hops)

  table = plan.to_internet
  if hops <= 0 { return [site] }
  next = forwards_to(table.best.routes, table.backups, fault, site) else return [site]
  [site] + chain_taken(plan, fault, next, hops - 1)
}

proof fn chain_is_reachable_together(mesh: Mesh, routes: [Route], chain: [Site]) {
  require spreads_along_links(mesh, routes), is_working_chain(mesh, :nothing, chain)
  require chain[0] < routes.size
  claim chain[chain.size - 1] < routes.size
  claim (routes[chain[0]].hop is :unreachable)
    == (routes[chain[chain.size - 1]].hop is :unreachable)

  if chain.size > 1 { chain_is_reachable_together(mesh, routes, chain[1..]) }
}

// The replies may take another way, but the one that the traffic took shows that there is one.
proof fn replies_have_a_route(plan: Plan, back: [Route], site: Site, hops: Int) {
  require spreads_along_links(plan.valley.mesh, back)
  require site < back.size, back[site].hop is not :unreachable
  claim back.get(after_hops(plan.to_internet, :nothing, site, hops)) is some(route)
    and route.hop is not :unreachable
  decreases max(hops, 0)

  if hops > 0 and plan.to_internet.best.routes[site].hop is :via(next) {
    replies_have_a_route(plan, back, next, hops - 1)
  }
}
