// Why a few routes show whether a visit is safe.
part of mixed

// Once traffic has arrived or been dropped, allowing it more hops makes no difference.
proof fn an_end_is_final(
  change: Changeover,
  visited: [Bool],
  to: Destination,
  start: Site,
  hops: Int,
  more: Int,
) {
  require hops <= more, fate_within(change, visited, to, start, hops) is not :loops
  claim fate_within(change, visited, to, start, more)
    == fate_within(change, visited, to, start, hops)
  decreases max(hops, 0)

  if move_of(change, visited, to, start) is :forward(next) {
    an_end_is_final(change, visited, to, next, hops - 1, more - 1)
  }
}

// Traffic that needs all of these hops to come to an end visits as many different relays.
spec fn relays_on_the_way(
  change: Changeover,
  visited: [Bool],
  to: Destination,
  start: Site,
  hops: Int,
) -> [Site] {
  require start < change.plan.valley.sites.size
  require fate_within(change, visited, to, start, hops) is not :loops
  require fate_within(change, visited, to, start, hops - 1) is :loops
  claim result.size == hops
  claim every relay in result {
    relay < change.plan.valley.sites.size
      and fate_within(change, visited, to, relay, hops) is not :loops
  }

  claim every j in 0..result.size {
    every i in 0..j { result[i] != result[j] }
  }

  decreases max(hops, 0)

  :forward(next) = move_of(change, visited, to, start) else return [start]
  rest = relays_on_the_way(change, visited, to, next, hops - 1)
  prove every relay in rest { fate_within(change, visited, to, relay, hops) is not :loops } by {
    an_end_is_final(change, visited, to, relay, hops - 1, hops)
  }

  [start] + rest
}

// So traffic that counts as looping really does go on for ever.
proof fn more_hops_change_nothing(
  change: Changeover,
  visited: [Bool],
  to: Destination,
  start: Site,
  hops: Int,
) {
  require start < change.plan.valley.sites.size, hops >= change.plan.valley.sites.size
  claim fate_within(change, visited, to, start, hops) == fate_of(change, visited, to, start)
  decreases max(hops, 0)

  count = change.plan.valley.sites.size
  if hops > count {
    more_hops_change_nothing(change, visited, to, start, hops - 1)
    if fate_within(change, visited, to, start, hops - 1) is not :loops {
      an_end_is_final(change, visited, to, start, hops - 1, hops)
    } else if fate_within(change, visited, to, start, hops) is not :loops {
      pigeonhole_in_range(
        relays_on_the_way(change, visited, to, start, hops),
        relay => relay,
        0,
        count,
      )
    }
  }
}

spec fn harms_no_changed_relay(
  change: Changeover,
  before: [Bool],
  after: [Bool],
  to: Destination,
) -> Bool {
  every relay: Site {
    if relay < change.plan.valley.sites.size
        and move_of(change, before, to, relay) != move_of(change, after, to, relay) {
      does_no_harm(fate_of(change, before, to, relay), fate_of(change, after, to, relay))
    }
  }
}

proof fn changed_moves_decide(change: Changeover, before: [Bool], after: [Bool], to: Destination) {
  claim harms_no_route(change, before, after, to)
    == harms_no_changed_relay(change, before, after, to)

  count = change.plan.valley.sites.size
  if harms_no_changed_relay(change, before, after, to) {
    prove every start: Site {
      if start < count {
        does_no_harm(fate_of(change, before, to, start), fate_of(change, after, to, start))
      }
    } by {
      if start < count {
        follows_to_a_changed_relay(change, before, after, to, start, count)
      }
    }
  }
}

proof fn follows_to_a_changed_relay(
  change: Changeover,
  before: [Bool],
  after: [Bool],
  to: Destination,
  start: Site,
  hops: Int,
) {
  require harms_no_changed_relay(change, before, after, to)
  require start < change.plan.valley.sites.size, hops <= change.plan.valley.sites.size
  claim does_no_harm(
    fate_within(change, before, to, start, hops),
    fate_of(change, after, to, start),
  )
  decreases max(hops, 0)

  count = change.plan.valley.sites.size
  if fate_within(change, before, to, start, hops) is not :loops {
    an_end_is_final(change, before, to, start, hops, count)
    more_hops_change_nothing(change, after, to, start, count + 1)
    if move_of(change, before, to, start) is :forward(next) {
      follows_to_a_changed_relay(change, before, after, to, next, hops - 1)
    }
  }
}

spec fn moves_only_change_at(
  change: Changeover,
  before: [Bool],
  after: [Bool],
  to: Destination,
  affected: [Site],
) -> Bool {
  every relay: Site {
    affected.has(relay) or move_of(change, before, to, relay) == move_of(change, after, to, relay)
  }
}

proof fn a_visit_is_local(
  change: Changeover,
  before: [Bool],
  after: [Bool],
  to: Destination,
  relay: Site,
  affected: [Site],
) {
  require before.size == change.plan.valley.sites.size, relay < before.size
  require after == before.with_item_at(relay, true), affected.has(relay)
  require has_old_table(change, relay)
    or every neighbor in change.plan.valley.mesh.neighbors[relay] { affected.has(neighbor.site) }
  claim moves_only_change_at(change, before, after, to, affected)
}
