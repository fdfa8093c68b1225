// A site's repair card, as plain text that fits the width of a printed page.
import unicode
import unicode/wrapping
import ./layout { settings_extension, settings_name }
import ./mesh { Site }
import ./outage { Cause, loses_service }
import ./plan { Plan }

const width = 72
const indent = "  "
const item_width = width - indent.size
const tibetan_syllable_end = '\u{0f0b}'

pub fn text(plan: Plan, edition: Str, site: Site) -> Text {
  claim result.contains(
    section("IF THIS SITE GOES DARK, THESE VILLAGES LOSE SERVICE", losses(plan, site))
  )

  details = plan.valley.sites[site]
  rule = "=".repeat(width)
  role = if plan.valley.gateways.has(site) { " (internet gateway)" } else { "" }
  var card = """
    {rule}
    REPAIR CARD: {details.name}{role}
    Settings: {settings_name(details.name)}, edition {edition}
    {rule}

    """
  card.add(section("IF THIS SITE GOES DARK, THESE VILLAGES LOSE SERVICE", losses(plan, site)))
  card.add(section("RADIO LINKS TO CHECK", links(plan, site)))
  card.add(section("DESTINATIONS WITH NO SAFE BACKUP FROM HERE", exposed_destinations(plan, site)))
  if not details.notes.is_empty() { card.add(section("NOTES", details.notes)) }
  card
}

// An old card says all that this site's card does, apart from the edition in its heading.
pub fn is_current(old_card: [u8], plan: Plan, site: Site) -> Bool {
  (_, some(rest)) = old_card.cut_bytes("{settings_extension}, edition ") else return false
  edition = rest.cut('\n').0.utf8() else return false
  edition.bytes.all(byte => byte.is_letter() or byte.is_digit())
    and old_card == text(plan, edition, site).bytes
}

// Each item is a bullet, whose later lines are indented.
fn section(title: Str, items: [Text]) -> Text {
  var text = "\n{title}\n"
  if items.is_empty() { text.add("{indent}None.\n") }
  for item in items {
    rows = wrapping.at_spaces(item, F64(item_width), word => F64(unicode.display_width(word)))
    text.add("- " + rows.flat_map(row => split_to_fit(row)).join("\n{indent}") + "\n")
  }

  text
}

// A row is too wide if it has no spaces to wrap at, as in Tibetan or Chinese. It's cut after a
// Tibetan syllable where there is one, and otherwise between two characters.
fn split_to_fit(row: Str) -> List<Text> {
  if unicode.display_width(row) <= item_width { return [row] }
  var rows = List<Text>(), current = ""
  for grapheme in unicode.graphemes(row) {
    while not current.is_empty() and unicode.display_width(current + grapheme) > item_width {
      (syllables, rest) = unicode.split_suffix_where(current, c => c != tibetan_syllable_end)
      cut = if syllables.is_empty() { rest.size } else { syllables.size }
      rows.push(current[..cut])
      current = Text(current[cut..])
    }

    current.add(grapheme)
  }

  rows + [current]
}

fn losses(plan: Plan, site: Site) -> List<Text> {
  // There's one item for each village that loses service, and it begins with that village's name.
  spec cut_off = plan.valley.villages.filter(village => loses_service(plan, site, village))
  claim result.size == cut_off.size
  claim every at, item in result { item.starts_with(cut_off[at].name + " (") }

  outage.losses(plan, site).map(loss => {
    var causes = List<Text>()
    for cause in loss.causes { _ = causes.push_unique(describe(plan, cause)) }
    "{loss.village} ({causes.join("; ")})"
  })
}

fn describe(plan: Plan, cause: Cause) -> Text {
  match cause {
    :site_is_dark => "served from this site"
    :traffic_stops_at(relay) => "its traffic stops at {plan.valley.name(relay)}"
    :replies_stop_at(relay) => "replies to it stop at {plan.valley.name(relay)}"
  }
}

fn links(plan: Plan, site: Site) -> List<Text> {
  to_internet = plan.entry(site, :internet)
  plan.valley.mesh.neighbors[site].sorted_by(neighbor => neighbor.site).map(neighbor => {
    role = if to_internet.hop == :via(neighbor.site) {
      ", the preferred way to the internet"
    } else if to_internet.backup == neighbor.site {
      ", the backup way to the internet"
    } else {
      ""
    }

    "{plan.valley.name(neighbor.site)}: {neighbor.quality}% expected{role}"
  })
}

fn exposed_destinations(plan: Plan, site: Site) -> List<Text> {
  var exposed = List<Text>(), unreachable = List<Text>()
  for destination in plan.destinations_from(site) {
    match plan.entry(site, destination).protection() {
      :has_backup => {}
      :lacks_backup => exposed.push(plan.name(destination))
      :unreachable => unreachable.push(plan.name(destination))
    }
  }

  var items = List<Text>()
  if not exposed.is_empty() { items.push(exposed.join(", ")) }
  if not unreachable.is_empty() {
    items.push("Can't be reached at all: {unreachable.join(", ")}")
  }

  items
}
