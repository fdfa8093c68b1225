// Where traffic goes between visits, while the editions are mixed, and whether a visit is safe.
// `visited` says for each relay whether it has been given its new table.
import ./changeover { Changeover, entry_in_old, entry_in_plan, has_old_table, table_differs }
import ./mesh { Site }
import ./paths { Route, spreads_along_links }
import ./plan { Destination, Entry }

part proofs/mixed, proofs/last_step

// What one relay does with traffic for one destination.
type Move = deliver | drop | forward(Site)

// `delivered` holds the relay at which the traffic arrived.
type Fate = delivered(Site) | dropped | loops

spec fn is_lit(change: Changeover, visited: [Bool], site: Site) -> Bool {
  has_old_table(change, site) or (site < visited.size and visited[site])
}

spec fn is_up(change: Changeover, visited: [Bool], relay: Site, next: Site) -> Bool {
  change.plan.valley.mesh.are_linked(relay, next) and is_lit(change, visited, next)
}

// A relay follows the table that it holds, over the links and uplinks that the valley has now.
spec fn move_of(change: Changeover, visited: [Bool], to: Destination, relay: Site) -> Move {
  if relay >= change.plan.valley.sites.size or not is_lit(change, visited, relay) { return :drop }
  if to == :site(relay) { return :deliver }
  is_visited = relay < visited.size and visited[relay]
  held = if is_visited {
    entry_in_plan(change.plan, relay, to)
  } else {
    entry_in_old(change, relay, to)
  }

  entry = held else return :drop
  if entry.hop is :unreachable { return :drop }
  if entry.hop is :arrived and to is :internet and change.plan.valley.gateways.has(relay) {
    return :deliver
  }

  if entry.hop is :via(next) and is_up(change, visited, relay, next) { return :forward(next) }
  if entry.backup is some(next) and is_up(change, visited, relay, next) { return :forward(next) }
  :drop
}

// Traffic that's still moving after this many hops counts as looping.
spec fn fate_within(
  change: Changeover,
  visited: [Bool],
  to: Destination,
  start: Site,
  hops: Int,
) -> Fate {
  if hops <= 0 { return :loops }
  match move_of(change, visited, to, start) {
    :deliver => :delivered(start)
    :drop => :dropped
    :forward(next) => fate_within(change, visited, to, next, hops - 1)
  }
}

// `more_hops_change_nothing` shows that one hop for each relay is enough.
spec fn fate_of(change: Changeover, visited: [Bool], to: Destination, start: Site) -> Fate {
  fate_within(change, visited, to, start, change.plan.valley.sites.size)
}

spec fn is_online(change: Changeover, visited: [Bool], site: Site) -> Bool {
  fate_of(change, visited, :internet, site) is :delivered(gateway)
    and fate_of(change, visited, :site(site), gateway) is :delivered(_)
}

spec fn does_no_harm(before: Fate, after: Fate) -> Bool {
  (if before is :delivered(_) { after is :delivered(_) })
    and if after is :loops { before is :loops }
}

spec fn harms_no_route(change: Changeover, before: [Bool], after: [Bool], to: Destination) -> Bool {
  every start: Site {
    if start < change.plan.valley.sites.size {
      does_no_harm(fate_of(change, before, to, start), fate_of(change, after, to, start))
    }
  }
}

spec fn harms_no_village(change: Changeover, before: [Bool], after: [Bool]) -> Bool {
  every village in change.plan.valley.villages {
    if village.sites.any(site => is_online(change, before, site)) {
      village.sites.any(site => is_online(change, after, site))
    }
  }
}

// Of all the routes, none stops delivering or starts to loop, and no village loses service.
pub spec fn is_safe_step(change: Changeover, before: [Bool], after: [Bool]) -> Bool {
  harms_no_route(change, before, after, :internet)
    and every site: Site {
      if site < change.plan.valley.sites.size { harms_no_route(change, before, after, :site(site)) }
    }
    and harms_no_village(change, before, after)
}

// Every relay has been given its new table, or had it already.
pub spec fn is_finished(change: Changeover, visited: [Bool]) -> Bool {
  visited.size == change.plan.valley.sites.size
    and every relay, is_visited in visited { is_visited or not table_differs(change, relay) }
}

fn is_dark(change: Changeover, visited: [Bool], site: Site) -> Bool {
  change.is_new(site) and not visited[site]
}

fn can_reach(change: Changeover, visited: [Bool], relay: Site, next: Site) -> Bool {
  change.are_linked(relay, next) and not is_dark(change, visited, next)
}

fn next_move(change: Changeover, visited: [Bool], to: Destination, relay: Site) -> Move {
  proved require relay < change.site_count()
  claim result == move_of(change, visited, to, relay)
  claim if result is :forward(next) { next < change.site_count() }

  if is_dark(change, visited, relay) { return :drop }
  if to == :site(relay) { return :deliver }
  held: Entry? = if visited[relay] {
    change.plan.entry(relay, to)
  } else {
    change.old_entry(relay, to)
  }

  entry = held else return :drop
  match entry.hop {
    :unreachable => return :drop
    :arrived => if to is :internet and change.plan.valley.gateways.has(relay) { return :deliver }
    :via(next) => if can_reach(change, visited, relay, next) { return :forward(next) }
  }

  if entry.backup is some(next) and can_reach(change, visited, relay, next) {
    :forward(next)
  } else {
    :drop
  }
}

// Traffic that has made as many hops as there are relays has visited one of them twice.
fn trace(change: Changeover, visited: [Bool], to: Destination, start: Site) -> Fate {
  proved require start < change.site_count()
  claim result == fate_of(change, visited, to, start)
  claim if result is :delivered(last) { last < change.site_count() }

  var at = start
  for hops in 0..change.site_count() {
    invariant fate_of(change, visited, to, start)
      == fate_within(change, visited, to, at, change.site_count() - hops)

    match next_move(change, visited, to, at) {
      :deliver => return :delivered(at)
      :drop => return :dropped
      :forward(next) => at = next
    }
  }

  :loops
}

// The site's traffic gets to a gateway, and that gateway's replies get back to it.
fn site_is_online(change: Changeover, visited: [Bool], site: Site) -> Bool {
  proved require site < change.site_count()
  claim result == is_online(change, visited, site)

  trace(change, visited, :internet, site) is :delivered(gateway)
    and trace(change, visited, :site(site), gateway) is :delivered(_)
}

table is_worse(before: Fate, after: Fate) -> Bool {
  :delivered(_) | :dropped or :loops => true
  :dropped      | :loops             => true
  _             | _                  => false
}

pub fn is_safe_visit(change: Changeover, visited: [Bool], relay: Site) -> Bool {
  require visited.size == change.site_count(), relay < visited.size
  claim result == is_safe_step(change, visited, visited.with_item_at(relay, true))

  var after = copy visited
  after[relay] = true

  // When a new site comes on, its neighbors stop using their backups in its place.
  var affected: List<Site> = [relay]
  if change.is_new(relay) {
    affected += change.plan.valley.mesh.neighbors[relay].map(neighbor => neighbor.site)
  }

  prove every to: Destination { moves_only_change_at(change, visited, after, to, affected) } by {
    a_visit_is_local(change, visited, after, to, relay, affected)
  }

  if not keeps_routes(change, visited, after, :internet, affected) { return false }
  for site in 0..change.site_count() {
    invariant every done: Site {
      if done < site { harms_no_route(change, visited, after, :site(done)) }
    }

    if not keeps_routes(change, visited, after, :site(site), affected) { return false }
  }

  keeps_villages(change, visited, after)
}

// Traffic shares the fate of the first relay on its way whose move has changed. So only the routes
// from those relays have to be followed.
fn keeps_routes(
  change: Changeover,
  before: [Bool],
  after: [Bool],
  to: Destination,
  affected: [Site],
) -> Bool {
  proved require every relay in affected { relay < change.site_count() }
  proved require moves_only_change_at(change, before, after, to, affected)
  claim result == harms_no_route(change, before, after, to)

  proof changed_moves_decide(change, before, after, to)
  affected.all(relay => {
    next_move(change, before, to, relay) == next_move(change, after, to, relay)
      or not is_worse(trace(change, before, to, relay), trace(change, after, to, relay))
  })
}

// Every route may still deliver, but to another gateway, whose replies don't get back.
fn keeps_villages(change: Changeover, before: [Bool], after: [Bool]) -> Bool {
  claim result == harms_no_village(change, before, after)

  is_online_after = List.filled_by(change.site_count(), site => site_is_online(change, after, site))
  change.plan.valley.villages.all(village => {
    village.sites.any(site => is_online_after[site])
      or not village.sites.any(site => site_is_online(change, before, site))
  })
}
