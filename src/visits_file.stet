// The wording of visits.txt: the steps, the lists under them and any warnings.
import ./card
import ./changeover { Changeover, has_old_table }
import ./mesh { Site }
import ./old_files { OldFolder }
import ./plan { Plan }
import ./visits { Visits }

const rename_warning = "Warning: if a working site was only renamed, this order can cut off its villages. Keep its old name."
const strict_warning = "Warning: the old edition was written with --strict, and this one wasn't."

// A site that seems retired may still be running, as one that seems new. The order can't know that.
spec fn may_hide_a_rename(change: Changeover) -> Bool {
  change.retired.size > 0
    and any site in 0..change.plan.valley.sites.size { not has_old_table(change, site) }
}

pub fn text(plan: Plan, old_folder: OldFolder, first: Site? = none) -> Text {
  claim if succeeds and may_hide_a_rename(Changeover(plan, old_folder.tables)) {
    result.contains(rename_warning)
  }

  claim if succeeds and old_folder.is_strict and plan.caution is :one_fault {
    result.ends_with("{strict_warning}\n")
  }

  change = Changeover(plan, old_folder.tables)
  var lines: List<Text> = ["Visits from edition {old_folder.tables.edition} to {plan.edition()}:"]
  for at, step in steps(change, visits.order(change, first)) { lines.push("{at + 1}. {step}") }

  unvisited = change.sites().filter(site => not change.needs_visit(site))
  reprinted = change.sites().filter(site => needs_new_card(change, old_folder, site))
  lines.push("No visit needed: {listed(unvisited.map(site => plan.valley.sites[site].name))}")
  lines.push("Retired: {listed(change.retired)}")
  lines.push("Cards to reprint: {listed(reprinted.map(site => plan.valley.sites[site].name))}")
  as_text(lines + warnings(change, old_folder))
}

fn as_text(lines: [Text]) -> Text {
  claim every line in lines { result.contains(line) }
  claim if lines.last() is some(line) { result.ends_with("{line}\n") }

  var text = ""
  for line in lines { text.add("{line}\n") }
  text
}

fn warnings(change: Changeover, old_folder: OldFolder) -> List<Text> {
  claim if may_hide_a_rename(change) { result.first() == rename_warning }

  var warnings = List<Text>()
  if not change.retired.is_empty() and change.sites().any(site => change.is_new(site)) {
    warnings.push(rename_warning)
  }

  if old_folder.is_strict and change.plan.caution is :one_fault { warnings.push(strict_warning) }
  warnings
}

fn steps(change: Changeover, order: Visits) -> List<Text> {
  var steps = order.in_turn.map(site => marked_name(change, site))
  if not order.together.is_empty() {
    steps.push("At the same time: {listed(order.together.map(site => marked_name(change, site)))}")
  }

  steps
}

fn marked_name(change: Changeover, site: Site) -> Text {
  change.plan.valley.name(site) + if change.is_new(site) { " (new)" } else { "" }
}

fn needs_new_card(change: Changeover, old_folder: OldFolder, site: Site) -> Bool {
  if change.needs_visit(site) { return true }
  old_card = old_folder.cards.get(change.plan.valley.name(site)) else return true
  not card.is_current(old_card, change.plan, site)
}

fn listed(names: [Text]) -> Text {
  if names.is_empty() { "none" } else { names.join(", ") }
}
