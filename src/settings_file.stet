// The settings file for one relay.
import unicode
import ./mesh { Site }
import ./plan { Destination, Plan }
import ./spelling { is_line_break }
import ./valley { Valley }

// What a file says, with its names as they're spelled there.
pub data Settings { relay: Text, edition: Text, rows: List<Row> }
pub data Row { destination: Text, preferred: Way, backup: Text? }
pub type Way = uplink | via(Text) | unreachable

pub data Malformed { message: Text }

const instructions = """
  # Use a backup only while this relay's own link to the preferred neighbor (or its uplink) is down.
  # Never use it for a fault further on, or traffic may loop. With no safe backup, drop the traffic.
  # Tables from different editions can loop, so change them in the order of visits.txt (see --from).
  # A relay that needs no visit keeps its older edition's label, since its table is the same.
  """

pub fn text(plan: Plan, edition: Str, relay: Site) -> Text {
  // The file ends with its relay, its edition and its rows.
  claim result.ends_with(
    "\nrelay {plan.valley.sites[relay].name}\nedition {edition}\n\n{unicode.format_table(rows(plan, relay), [])}"
  )

  """
    {instructions}
    relay {plan.valley.name(relay)}
    edition {edition}

    {unicode.format_table(rows(plan, relay), [])}
    """
}

fn rows(plan: Plan, relay: Site) -> List<List<Text>> {
  claim result.size == plan.destinations_from(relay).size
  claim every at, destination in plan.destinations_from(relay) {
    result[at] == row(plan, relay, destination)
  }

  plan.destinations_from(relay).map(destination => row(plan, relay, destination))
}

// The cell is the keyword, and then this site's name.
spec fn names_site(cell: Str, keyword: Str, valley: Valley, site: Site) -> Bool {
  valley.sites.get(site) is some(details) and cell.strip_prefix(keyword) == details.name
}

// The marks are in capitals and begin with no keyword, so a site's name can't be taken for one.
fn row(plan: Plan, relay: Site, destination: Destination) -> List<Text> {
  claim result.size == 3 and result[0].strip_prefix("to ") == plan.name(destination)
  claim match plan.to(destination).best.routes[relay].hop {
    :arrived => result[1] == "by uplink"
    :via(next) => names_site(result[1], "via ", plan.valley, next)
    :unreachable => result[1] == "UNREACHABLE"
  }

  // The mark appears exactly where the table has no backup.
  claim (result[2] == "NO SAFE BACKUP") == (plan.to(destination).backups[relay] is none)
  claim if plan.to(destination).backups[relay] is some(next) {
    names_site(result[2], "backup ", plan.valley, next)
  }

  entry = plan.entry(relay, destination)
  preferred = match entry.hop {
    :arrived => "by uplink"
    :via(next) => "via {plan.valley.name(next)}"
    :unreachable => "UNREACHABLE"
  }

  backup = if entry.backup is some(next) {
    "backup {plan.valley.name(next)}"
  } else {
    "NO SAFE BACKUP"
  }

  ["to {plan.name(destination)}", preferred, backup]
}

// Reads back what `text` wrote, whatever has happened to its comments, spacing and line endings.
pub fn parse(file: Str) -> Settings {
  // No name has a # in it, so one can only start a comment.
  lines = unicode.split_where(file.trim_prefix("\u{feff}"), is_line_break)
    .map(line => unicode.words(line.cut('#').0))
    .filter(words => not words.is_empty())

  [["relay", relay], ["edition", edition], _, ..] = lines
    else fail Malformed { message: "expected its relay, its edition and then its table" }

  Settings { relay, edition, rows: lines[2..].map(words => parse_row(words)) }
}

fn parse_row(words: [Str]) -> Row {
  (preferred, rest) = match words {
    ["to", _, "by", "uplink", ..] => (Way.uplink, words[4..])
    ["to", _, "via", next, ..] => (Way.via(next), words[4..])
    ["to", _, "UNREACHABLE", ..] => (Way.unreachable, words[3..])
    else => fail not_a_row(words)
  }

  match rest {
    ["backup", next] => Row { destination: words[1], preferred, backup: Text(next) }
    ["NO", "SAFE", "BACKUP"] => Row { destination: words[1], preferred, backup: none }
    else => fail not_a_row(words)
  }
}

fn not_a_row(words: [Str]) -> Malformed {
  Malformed { message: "\"{words.join(" ")}\" isn't a row of a table" }
}
