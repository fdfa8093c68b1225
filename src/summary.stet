// What the command tells the person who ran it.
import ./outage
import ./plan { Plan }

// Counts the lines of all the relays' tables.
pub fn coverage(plan: Plan) -> Text {
  var protected = 0, exposed = 0, unreachable = 0
  for relay in 0..plan.valley.sites.size {
    for destination in plan.destinations_from(relay) {
      table = plan.to(destination)
      if table.best.routes[relay].hop is :unreachable {
        unreachable += 1
      } else if table.backups[relay] is none {
        exposed += 1
      } else {
        protected += 1
      }
    }
  }

  "Routes: {protected} with a backup, {exposed} with no safe backup, {unreachable} unreachable."
}

// These usually mean that a link was left out of the file.
pub fn warnings(plan: Plan) -> List<Text> {
  var warnings = List<Text>()
  for relay, site in plan.valley.sites {
    if plan.to_internet.best.routes[relay].hop is :unreachable {
      warnings.push("no links lead from the site \"{site.name}\" to a gateway")
    }
  }

  for village in plan.valley.villages {
    if not outage.has_service(plan, :nothing, village) {
      warnings.push("the village \"{village.name}\" has no service even with every site working")
    }
  }

  if plan.valley.villages.is_empty() {
    warnings.push("no site serves a village, so no card will name one")
  }

  warnings
}
