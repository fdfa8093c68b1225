// What the command tells the person who ran it.
import ./outage
import ./plan { Plan }

pub fn heading(plan: Plan, edition: Str) -> Text {
  sites = plan.valley.sites.size.with_noun("site", "sites")
  "Wrote the settings and repair cards for {sites}, edition {edition}."
}

// Counts the lines of all the relays' tables.
pub fn coverage(plan: Plan) -> Text {
  var protected = 0, exposed = 0, unreachable = 0
  for relay in 0..plan.valley.sites.size {
    for destination in plan.destinations_from(relay) {
      match plan.entry(relay, destination).protection() {
        :has_backup => protected += 1
        :lacks_backup => exposed += 1
        :unreachable => unreachable += 1
      }
    }
  }

  "Routes: {protected} with a backup, {exposed} with no safe backup, {unreachable} unreachable."
}

// These usually mean that a link was left out of the file.
pub fn warnings(plan: Plan) -> List<Text> {
  var warnings = List<Text>()
  for relay, site in plan.valley.sites {
    if plan.entry(relay, :internet).protection() is :unreachable {
      warnings.push("no links lead from the site \"{site.name}\" to a gateway")
    }
  }

  for village in plan.valley.villages {
    if not outage.has_service(plan, :nothing, village) {
      warnings.push("the village \"{village.name}\" has no service even with every site working")
    }
  }

  if plan.valley.villages.is_empty() {
    warnings.push("no site serves a village, so no card will name one")
  }

  warnings
}
