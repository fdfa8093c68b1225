// Which villages lose the internet when a site goes dark. This follows the relays' own tables,
// since a radio path is no use if no table sends traffic along it.
import ./forwarding { Fault }
import ./mesh { Site }
import ./plan { Plan }
import ./valley { Village }

// Why people who connect to a site can't use the internet.
pub type Cause = site_is_dark | traffic_stops_at(Site) | replies_stop_at(Site)

// `causes` has one entry for each of the village's sites.
pub data Loss { village: Text, causes: List<Cause> }

// Returns none if traffic from the site reaches a gateway, and that gateway's replies get back.
pub fn interruption(plan: Plan, fault: Fault, site: Site) -> Cause? {
  if fault == :dark_site(site) { return :site_is_dark }
  gateway = match plan.to_internet.trace(fault, site) {
    :delivered(gateway) => gateway
    :dropped(relay) => return :traffic_stops_at(relay)
  }

  match plan.to_site[site].trace(fault, gateway) {
    :delivered(_) => none
    :dropped(relay) => :replies_stop_at(relay)
  }
}

pub fn has_service(plan: Plan, fault: Fault, village: Village) -> Bool {
  village.sites.any(site => interruption(plan, fault, site) is none)
}

// Leaves out the villages that have no service to lose.
pub fn losses(plan: Plan, dark: Site) -> List<Loss> {
  fault = Fault.dark_site(dark)
  plan.valley.villages
    .filter(
      village => not has_service(plan, fault, village) and has_service(plan, :nothing, village)
    )
    .map(village => Loss {
      village: village.name,
      causes: village.sites.filter_map(site => interruption(plan, fault, site)),
    })
}
