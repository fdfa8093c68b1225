// The order in which volunteers bring the relays to a new edition.
import ./changeover { Changeover }
import ./mesh { Site }
import ./mixed { is_safe_visit }

// `together` is the last step, for the relays that are left when no single visit is safe.
pub data Visits { in_turn: List<Site>, together: List<Site> }

// Sites are numbered in order of their names, so each step is the safe visit whose name comes
// first.
pub fn order(change: Changeover) -> Visits {
  var waiting = change.sites().filter(site => change.needs_visit(site))
  var visited = List.filled(change.site_count(), false), in_turn = List<Site>()
  while waiting.find_where(site => is_safe_visit(change, visited, site)) is some(at) {
    relay = waiting.remove(at)
    visited[relay] = true
    in_turn.push(relay)
  }

  Visits { in_turn, together: waiting }
}
