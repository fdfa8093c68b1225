// The order in which volunteers bring the relays to a new edition.
import ./changeover { Changeover, table_differs }
import ./mesh { Site }
import ./mixed { finishing_is_safe, is_finished, is_safe_step, is_safe_visit }

// `together` is the last step, for the relays that are left when no single visit is safe.
pub data Visits { in_turn: List<Site>, together: List<Site> }

// The visit that was asked for as step 1 would do harm there.
pub data UnsafeFirst { relay: Site }

// Says for each relay whether it's one of these.
spec fn visited_after(change: Changeover, relays: [Site]) -> [Bool] {
  claim result.size == change.plan.valley.sites.size
  claim every site, is_visited in result { is_visited == relays.has(site) }

  range_list(0, change.plan.valley.sites.size).map(site => relays.any(relay => relay == site))
}

// A relay whose table has changed needs one visit, and no other needs any.
spec fn visits_needed(change: Changeover, site: Site) -> Int {
  if site < change.plan.valley.sites.size and table_differs(change, site) { 1 } else { 0 }
}

// The relay needs a visit that it hasn't had, and it would be safe to make that one next.
spec fn could_be_next(change: Changeover, visited: [Bool], relay: Site) -> Bool {
  relay < visited.size
    and not visited[relay]
    and table_differs(change, relay)
    and is_safe_step(change, visited, visited.with_item_at(relay, true))
}

spec fn is_first_safe(change: Changeover, visited: [Bool], relay: Site) -> Bool {
  could_be_next(change, visited, relay) and every other: Site {
    if other < relay { not could_be_next(change, visited, other) }
  }
}

// Step 1 is the visit that was asked for, if that relay needs one. Any other is the first safe one.
spec fn is_due(change: Changeover, first: Site?, done: [Site], relay: Site) -> Bool {
  if done.is_empty() and first is some(chosen) and table_differs(change, chosen) {
    relay == chosen and could_be_next(change, visited_after(change, done), relay)
  } else {
    is_first_safe(change, visited_after(change, done), relay)
  }
}

// `first` is the relay that the volunteers want to start at. Sites are numbered in order of their
// names, so each other step is the safe visit whose name comes first.
pub fn order(change: Changeover, first: Site? = none) -> Visits {
  require if first is some(chosen) { chosen < change.site_count() }

  // A choice is refused only if its visit is needed, and would do harm.
  claim fails
    == (first is some(chosen)
      and table_differs(change, chosen)
      and not could_be_next(change, visited_after(change, []), chosen))

  claim if succeeds {
    every step, relay in result.in_turn { is_due(change, first, result.in_turn[..step], relay) }
  }

  // A choice is never dropped, and no step does harm, whoever chose it.
  claim if succeeds and first is some(chosen) and table_differs(change, chosen) {
    result.in_turn.first() == chosen
  }

  claim if succeeds {
    every step, relay in result.in_turn {
      is_safe_step(
        change,
        visited_after(change, result.in_turn[..step]),
        visited_after(change, result.in_turn[..step]).with_item_at(relay, true),
      )
    }
  }

  // Relays only go together if none of them can go alone.
  claim if succeeds {
    every relay: Site {
      not could_be_next(change, visited_after(change, result.in_turn), relay)
    }
  }

  // That last step is safe too, and leaves every relay with its new table.
  claim if succeeds {
    is_safe_step(
      change,
      visited_after(change, result.in_turn),
      visited_after(change, result.in_turn + result.together),
    )
  }

  claim if succeeds {
    is_finished(change, visited_after(change, result.in_turn + result.together))
  }

  // Each relay gets just the visits that it needs.
  claim if succeeds {
    every site: Site {
      result.in_turn.count(relay => relay == site) + result.together.count(relay => relay == site)
        == visits_needed(change, site)
    }
  }

  var waiting = change.sites().filter(site => change.needs_visit(site))
  var visited = List.filled(change.site_count(), false), in_turn = List<Site>()
  prove visited == visited_after(change, [])
  prove every site: Site {
    waiting.count(relay => relay == site) == visits_needed(change, site)
  }

  if first is some(chosen) and waiting.find(chosen) is some(at) {
    if not is_safe_visit(change, visited, chosen) { fail UnsafeFirst { relay: chosen } }
    visited[chosen] = true
    in_turn.push(waiting.remove(at))
  }

  while waiting.find_where(site => is_safe_visit(change, visited, site)) is some(at) {
    invariant visited == visited_after(change, in_turn)
    invariant every j in 0..waiting.size {
      every i in 0..j { waiting[i] < waiting[j] }
    }

    invariant every site: Site {
      waiting.has(site)
        == (site < visited.size and not visited[site] and table_differs(change, site))
    }

    invariant every site: Site {
      in_turn.count(relay => relay == site) + waiting.count(relay => relay == site)
        == visits_needed(change, site)
    }

    invariant if first is some(chosen) and table_differs(change, chosen) {
      in_turn.first() == chosen
    }

    invariant every step, relay in in_turn { is_due(change, first, in_turn[..step], relay) }

    prove is_first_safe(change, visited, waiting[at])
    relay = waiting.remove(at)
    visited[relay] = true
    in_turn.push(relay)
  }

  proof finishing_is_safe(change, visited, visited_after(change, in_turn + waiting))
  Visits { in_turn, together: waiting }
}
