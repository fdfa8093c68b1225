// The settings file for one relay.
import unicode
import ./mesh { Site }
import ./plan { Destination, Plan }

pub fn text(plan: Plan, edition: Str, relay: Site) -> Text {
  rows = plan.destinations_from(relay).map(destination => row(plan, relay, destination))
  """
    # Use a backup only while the preferred way is down. With no safe backup, drop the traffic.
    # Every relay needs the same edition, or traffic may loop.
    relay {plan.valley.name(relay)}
    edition {edition}

    {unicode.format_table(rows, [])}
    """
}

// The marks are in capitals and begin with no keyword, so a site's name can't be taken for one.
fn row(plan: Plan, relay: Site, destination: Destination) -> List<Text> {
  table = plan.to(destination)
  preferred = match table.best.routes[relay].hop {
    :arrived => "by uplink"
    :via(next) => "via {plan.valley.name(next)}"
    :unreachable => "UNREACHABLE"
  }

  backup = if table.backups[relay] is some(next) {
    "backup {plan.valley.name(next)}"
  } else {
    "NO SAFE BACKUP"
  }

  ["to {plan.name(destination)}", preferred, backup]
}
