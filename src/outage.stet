// Which villages lose the internet when a site goes dark. This follows the relays' own tables,
// since a radio path is no use if no table sends traffic along it.
import ./forwarding { Fault, gets_through, last_stop }
import ./mesh { Site }
import ./plan { Plan }
import ./valley { Village }

// Why people who connect to a site can't use the internet.
pub type Cause = site_is_dark | traffic_stops_at(Site) | replies_stop_at(Site)

// `causes` has one entry for each of the village's sites.
pub data Loss { village: Text, causes: List<Cause> }

// The site is working, its traffic gets to a gateway, and that gateway's replies get back to it.
pub spec fn is_online(plan: Plan, fault: Fault, site: Site) -> Bool {
  site < plan.to_site.size
    and fault != :dark_site(site)
    and gets_through(plan.to_internet, fault, site)
    and gets_through(plan.to_site[site], fault, last_stop(plan.to_internet, fault, site))
}

pub spec fn loses_service(plan: Plan, dark: Site, village: Village) -> Bool {
  village.sites.any(site => is_online(plan, :nothing, site))
    and not village.sites.any(site => is_online(plan, :dark_site(dark), site))
}

// Returns none if traffic from the site reaches a gateway, and that gateway's replies get back.
pub fn interruption(plan: Plan, fault: Fault, site: Site) -> Cause? {
  require site < plan.to_site.size
  claim (result is none) == is_online(plan, fault, site)

  // A cause sends the volunteers to the relay where the traffic really stops.
  spec outward = last_stop(plan.to_internet, fault, site)
  claim if result is some(cause) {
    match cause {
      :site_is_dark => fault == :dark_site(site)
      :traffic_stops_at(relay) =>
        relay == outward and not gets_through(plan.to_internet, fault, site)
      :replies_stop_at(relay) => gets_through(plan.to_internet, fault, site)
        and relay == last_stop(plan.to_site[site], fault, outward)
    }
  }

  if fault == :dark_site(site) { return :site_is_dark }
  gateway = match plan.to_internet.trace(fault, site) {
    :delivered(gateway) => gateway
    :dropped(relay) => return :traffic_stops_at(relay)
  }

  match plan.to_site[site].trace(fault, gateway) {
    :delivered(_) => none
    :dropped(relay) => :replies_stop_at(relay)
  }
}

pub fn has_service(plan: Plan, fault: Fault, village: Village) -> Bool {
  claim result == village.sites.any(site => is_online(plan, fault, site))

  village.sites.any(site => interruption(plan, fault, site) is none)
}

// Leaves out the villages that have no service to lose.
pub fn losses(plan: Plan, dark: Site) -> List<Loss> {
  claim result.map(loss => loss.village)
    == plan.valley.villages
      .filter(village => loses_service(plan, dark, village))
      .map(village => village.name)

  fault = Fault.dark_site(dark)
  plan.valley.villages
    .filter(
      village => not has_service(plan, fault, village) and has_service(plan, :nothing, village)
    )
    .map(village => Loss {
      village: village.name,
      causes: village.sites.filter_map(site => interruption(plan, fault, site)),
    })
}
