// Where traffic goes between visits, while the editions are mixed, and whether a visit is safe.
// `visited` says for each relay whether it has been given its new table.
import ./changeover { Changeover }
import ./mesh { Site }
import ./plan { Destination, Entry }

// What one relay does with traffic for one destination.
type Move = deliver | drop | forward(Site)

// `delivered` holds the relay at which the traffic arrived.
type Fate = delivered(Site) | dropped | loops

fn is_dark(change: Changeover, visited: [Bool], site: Site) -> Bool {
  change.is_new(site) and not visited[site]
}

fn can_reach(change: Changeover, visited: [Bool], relay: Site, next: Site) -> Bool {
  change.are_linked(relay, next) and not is_dark(change, visited, next)
}

fn next_move(change: Changeover, visited: [Bool], to: Destination, relay: Site) -> Move {
  if is_dark(change, visited, relay) { return :drop }
  if to == :site(relay) { return :deliver }
  held: Entry? = if visited[relay] {
    change.plan.entry(relay, to)
  } else {
    change.old_entry(relay, to)
  }

  entry = held else return :drop
  match entry.hop {
    :unreachable => return :drop
    :arrived => if to is :internet and change.plan.valley.gateways.has(relay) { return :deliver }
    :via(next) => if can_reach(change, visited, relay, next) { return :forward(next) }
  }

  if entry.backup is some(next) and can_reach(change, visited, relay, next) {
    :forward(next)
  } else {
    :drop
  }
}

// Traffic that has made as many hops as there are relays has visited one of them twice.
fn trace(change: Changeover, visited: [Bool], to: Destination, start: Site) -> Fate {
  var at = start
  for _ in 0..change.site_count() {
    match next_move(change, visited, to, at) {
      :deliver => return :delivered(at)
      :drop => return :dropped
      :forward(next) => at = next
    }
  }

  :loops
}

// The site's traffic gets to a gateway, and that gateway's replies get back to it.
fn has_service(change: Changeover, visited: [Bool], site: Site) -> Bool {
  trace(change, visited, :internet, site) is :delivered(gateway)
    and trace(change, visited, :site(site), gateway) is :delivered(_)
}

table is_worse(before: Fate, after: Fate) -> Bool {
  :delivered(_) | :dropped or :loops => true
  :dropped      | :loops             => true
  _             | _                  => false
}

// No route stops delivering or starts to loop, and no village loses service.
pub fn is_safe_visit(change: Changeover, visited: [Bool], relay: Site) -> Bool {
  var after = copy visited
  after[relay] = true

  // When a new site comes on, its neighbors stop using their backups in its place.
  var affected: List<Site> = [relay]
  if change.is_new(relay) {
    affected += change.plan.valley.mesh.neighbors[relay].map(neighbor => neighbor.site)
  }

  keeps_routes(change, visited, after, :internet, affected)
    and change.sites().all(site => keeps_routes(change, visited, after, :site(site), affected))
    and keeps_villages(change, visited, after)
}

// Traffic shares the fate of the first relay on its way whose move has changed. So only the routes
// from those relays have to be followed.
fn keeps_routes(
  change: Changeover,
  before: [Bool],
  after: [Bool],
  to: Destination,
  affected: [Site],
) -> Bool {
  affected.all(relay => {
    next_move(change, before, to, relay) == next_move(change, after, to, relay)
      or not is_worse(trace(change, before, to, relay), trace(change, after, to, relay))
  })
}

// Every route may still deliver, but to another gateway, whose replies don't get back.
fn keeps_villages(change: Changeover, before: [Bool], after: [Bool]) -> Bool {
  is_served = List.filled_by(change.site_count(), site => has_service(change, after, site))
  change.plan.valley.villages.all(village => {
    village.sites.any(site => is_served[site])
      or not village.sites.any(site => has_service(change, before, site))
  })
}
