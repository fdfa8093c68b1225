// Which villages lose the internet when a site goes dark. This follows the relays' own tables,
// since a radio path is no use if no table sends traffic along it.
import ./forwarding {
  Fault, after_hops, gets_through, is_cut, forwards_to, last_stop, preferred_hops_get_through,
}
import ./mesh { Mesh, Site }
import ./paths { Route, spreads_along_links }
import ./plan { Plan }
import ./valley { Village }

part proofs/outage

// Why people who connect to a site can't use the internet.
pub type Cause = site_is_dark | traffic_stops_at(Site) | replies_stop_at(Site)

// `causes` has one entry for each of the village's sites.
pub data Loss { village: Text, causes: List<Cause> }

// The site is working, its traffic gets to a gateway, and that gateway's replies get back to it.
pub spec fn is_online(plan: Plan, fault: Fault, site: Site) -> Bool {
  site < plan.to_site.size
    and fault != :dark_site(site)
    and gets_through(plan.to_internet, fault, site)
    and gets_through(plan.to_site[site], fault, last_stop(plan.to_internet, fault, site))
}

pub spec fn loses_service(plan: Plan, dark: Site, village: Village) -> Bool {
  village.sites.any(site => is_online(plan, :nothing, site))
    and not village.sites.any(site => is_online(plan, :dark_site(dark), site))
}

// Radio links lead from the first of these sites to the last, and the fault cuts none of them.
spec fn is_working_chain(mesh: Mesh, fault: Fault, chain: [Site]) -> Bool {
  chain.size > 0 and fault != :dark_site(chain[0]) and every i in 1..chain.size {
    mesh.are_linked(chain[i - 1], chain[i]) and not is_cut(fault, chain[i - 1], chain[i])
  }
}

spec fn is_way_out(plan: Plan, fault: Fault, chain: [Site]) -> Bool {
  is_working_chain(plan.valley.mesh, fault, chain)
    and plan.valley.gateways.has(chain[chain.size - 1])
}

spec data Chain { sites: List<Site> }

// No card promises service where the fault has cut every chain of radio links to a gateway.
pub proof fn service_needs_a_way_out(plan: Plan, fault: Fault, site: Site) {
  require is_online(plan, fault, site)
  claim any chain: Chain {
    is_way_out(plan, fault, chain.sites) and chain.sites[0] == site
  }

  chain = Chain { sites: chain_taken(plan, fault, site, plan.to_site.size) }
  prove is_way_out(plan, fault, chain.sites)
}

// No village is left off the cards as never having service, if radio links join it to a gateway.
pub proof fn a_way_out_gives_service(plan: Plan, chain: [Site]) {
  require is_way_out(plan, :nothing, chain)
  claim is_online(plan, :nothing, chain[0])

  site = chain[0]
  chain_is_reachable_together(plan.valley.mesh, plan.to_internet.best.routes, chain)
  preferred_hops_get_through(plan.to_internet, site)
  replies_have_a_route(plan, plan.to_site[site].best.routes, site, plan.to_site.size)

  // So the gateway that the traffic reached has a route back, and the replies follow it.
  preferred_hops_get_through(plan.to_site[site], last_stop(plan.to_internet, :nothing, site))
}

// Returns none if traffic from the site reaches a gateway, and that gateway's replies get back.
pub fn interruption(plan: Plan, fault: Fault, site: Site) -> Cause? {
  require site < plan.to_site.size
  claim (result is none) == is_online(plan, fault, site)

  // A cause sends the volunteers to the relay where the traffic really stops.
  spec outward = last_stop(plan.to_internet, fault, site)
  claim if result is some(cause) {
    match cause {
      :site_is_dark => fault == :dark_site(site)
      :traffic_stops_at(relay) =>
        relay == outward and not gets_through(plan.to_internet, fault, site)
      :replies_stop_at(relay) => gets_through(plan.to_internet, fault, site)
        and relay == last_stop(plan.to_site[site], fault, outward)
    }
  }

  if fault == :dark_site(site) { return :site_is_dark }
  gateway = match plan.to_internet.trace(fault, site) {
    :delivered(gateway) => gateway
    :dropped(relay) => return :traffic_stops_at(relay)
  }

  match plan.to_site[site].trace(fault, gateway) {
    :delivered(_) => none
    :dropped(relay) => :replies_stop_at(relay)
  }
}

pub fn has_service(plan: Plan, fault: Fault, village: Village) -> Bool {
  claim result == village.sites.any(site => is_online(plan, fault, site))

  village.sites.any(site => interruption(plan, fault, site) is none)
}

// Leaves out the villages that have no service to lose.
pub fn losses(plan: Plan, dark: Site) -> List<Loss> {
  claim result.map(loss => loss.village)
    == plan.valley.villages
      .filter(village => loses_service(plan, dark, village))
      .map(village => village.name)

  fault = Fault.dark_site(dark)
  plan.valley.villages
    .filter(
      village => not has_service(plan, fault, village) and has_service(plan, :nothing, village)
    )
    .map(village => Loss {
      village: village.name,
      causes: village.sites.filter_map(site => interruption(plan, fault, site)),
    })
}
