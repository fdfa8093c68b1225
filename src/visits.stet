// The order in which volunteers bring the relays to a new edition.
import ./card
import ./changeover { Changeover }
import ./edition { Edition }
import ./mesh { Site }
import ./mixed { is_safe_visit }
import ./plan { Plan }

// What the relays were last set up from. `cards` has the cards that are there, by their sites'
// names.
pub data OldFolder { edition: Edition, cards: Map<Text, List<u8>> }

// `together` is the last step, for the relays that are left when no single visit is safe.
pub data Visits { in_turn: List<Site>, together: List<Site> }

// Sites are numbered in order of their names, so each step is the safe visit whose name comes
// first.
pub fn order(change: Changeover) -> Visits {
  var waiting = change.sites().filter(site => change.needs_visit(site))
  var visited = List.filled(change.site_count(), false), in_turn = List<Site>()
  while waiting.find_where(site => is_safe_visit(change, visited, site)) is some(at) {
    relay = waiting.remove(at)
    visited[relay] = true
    in_turn.push(relay)
  }

  Visits { in_turn, together: waiting }
}

pub fn text(plan: Plan, earlier: OldFolder) -> Text {
  change = Changeover(plan, earlier.edition)
  var lines: List<Text> = ["Visits from edition {earlier.edition.label} to {plan.edition()}:"]
  for at, step in steps(change, order(change)) { lines.push("{at + 1}. {step}") }

  unvisited = change.sites().filter(site => not change.needs_visit(site))
  reprinted = change.sites().filter(site => needs_new_card(change, earlier, site))
  lines.push("No visit needed: {listed(unvisited.map(site => plan.valley.sites[site].name))}")
  lines.push("Retired: {listed(change.retired)}")
  lines.push("Cards to reprint: {listed(reprinted.map(site => plan.valley.sites[site].name))}")
  lines.join("\n") + "\n"
}

fn steps(change: Changeover, visits: Visits) -> List<Text> {
  var steps = visits.in_turn.map(site => marked_name(change, site))
  if not visits.together.is_empty() {
    steps.push("At the same time: {listed(visits.together.map(site => marked_name(change, site)))}")
  }

  steps
}

fn marked_name(change: Changeover, site: Site) -> Text {
  change.plan.valley.name(site) + if change.is_new(site) { " (new)" } else { "" }
}

fn needs_new_card(change: Changeover, earlier: OldFolder, site: Site) -> Bool {
  if change.needs_visit(site) { return true }
  old_card = earlier.cards.get(change.plan.valley.name(site)) else return true
  not card.is_current(old_card, change.plan, site)
}

fn listed(names: [Text]) -> Text {
  if names.is_empty() { "none" } else { names.join(", ") }
}
