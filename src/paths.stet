// The best path from every relay to one destination.
import ./mesh { Mesh, Neighbor, Site }

// Where a relay sends traffic while nothing has failed.
pub type Hop = arrived | via(Site) | unreachable

// `cost` is that of the whole path. It means nothing if the destination is unreachable.
pub data Route { hop: Hop, cost: Size }

pub type BestPaths { pub readonly routes: List<Route> }
  // Each hop goes to a relay that's nearer to the destination.
  claim leads_downhill(@routes)

pub spec fn leads_downhill(routes: [Route]) -> Bool {
  every route in routes {
    if route.hop is :via(next) {
      next < routes.size and routes[next].hop is not :unreachable and routes[next].cost < route.cost
    }
  }
}

// No neighbor of this site would do better by going through it.
spec fn is_settled(mesh: Mesh, routes: [Route], site: Int) -> Bool {
  if 0 <= site < routes.size
      and site < mesh.neighbors.size
      and routes[site].hop is not :unreachable {
    every neighbor in mesh.neighbors[site] {
      routes.get(neighbor.site) is some(route)
        and route.hop is not :unreachable
        and route.cost <= routes[site].cost + neighbor.cost()
    }
  }
}

// Of two linked sites, either both have a route or neither does.
pub spec fn spreads_along_links(mesh: Mesh, routes: [Route]) -> Bool {
  routes.size == mesh.neighbors.size and every site, links in mesh.neighbors {
    every link in links {
      (routes[site].hop is :unreachable) == (routes[link.site].hop is :unreachable)
    }
  }
}

// The site's hop crosses a real link, and its cost covers that link and the rest of the path.
spec fn uses_a_link(mesh: Mesh, routes: [Route], site: Int) -> Bool {
  if routes.get(site) is some(route) and route.hop is :via(next) {
    next < routes.size and next < mesh.neighbors.size and any neighbor in mesh.neighbors[next] {
      neighbor.site == site and route.cost >= routes[next].cost + neighbor.cost()
    }
  }
}

// The steps follow radio links from `start` to one of the targets.
spec fn is_trail(mesh: Mesh, start: Int, steps: [Neighbor], targets: [Site]) -> Bool {
  if not 0 <= start < mesh.neighbors.size { return false }
  first = steps.first() else return targets.has(start)
  mesh.neighbors[start].has(first) and is_trail(mesh, first.site, steps[1..], targets)
}

// If any trail of links leads to a target, the relay has a route, and that route is no dearer.
pub proof fn no_trail_is_better(mesh: Mesh, targets: [Site], start: Site, steps: [Neighbor]) {
  require is_trail(mesh, start, steps, targets)
  claim if BestPaths.to(mesh, targets) returns best {
    best.routes[start].hop is not :unreachable
      and best.routes[start].cost <= steps.sum(step => step.cost())
  }

  if steps.first() is some(first) { no_trail_is_better(mesh, targets, first.site, steps[1..]) }
}

// Finds each relay's cheapest path to any of the targets, by Dijkstra's algorithm. Between equally
// cheap paths, it takes the neighbor that's nearer to a target, and then the lower-numbered one.
pub fn BestPaths.to(mesh: Mesh, targets: [Site]) -> BestPaths {
  claim result.routes.size == mesh.neighbors.size

  // Traffic only arrives at a target.
  claim every site, route in result.routes { (route.hop is :arrived) == targets.has(site) }
  claim every route in result.routes {
    if route.hop is :arrived { route.cost == 0 }
  }

  claim every site, route in result.routes {
    if route.hop is :via(next) { mesh.are_linked(site, next) }
  }

  claim every site in 0..result.routes.size { uses_a_link(mesh, result.routes, site) }
  claim every site in 0..result.routes.size { is_settled(mesh, result.routes, site) }
  claim spreads_along_links(mesh, result.routes)

  var routes = List<Route>(), waiting = Heap<(Size, Site)>()
  for site in 0..mesh.site_count() {
    invariant routes.size == site

    if targets.has(site) {
      routes.push(Route { hop: :arrived, cost: 0 })
      waiting.push((0, site), (a, b) => a < b)
    } else {
      routes.push(Route { hop: :unreachable, cost: 0 })
    }
  }

  while waiting.pop((a, b) => a < b) is some((cost, site)) {
    invariant routes.size == mesh.neighbors.size and leads_downhill(routes)

    invariant every entry in waiting.items() {
      entry.1 < routes.size and routes[entry.1].hop is not :unreachable
    }

    invariant every at, route in routes {
      waiting.items().has((route.cost, at)) or is_settled(mesh, routes, at)
    }

    if cost != routes[site].cost { continue }  // A cheaper path has been found since.
    for done, neighbor in mesh.neighbors[site] {
      invariant routes[site].cost == cost and routes[site].hop is not :unreachable
      invariant every route in routes {
        if route.hop is :arrived { route.cost == 0 }
      }

      // A neighbor that gets cheaper still leaves each cost covering its own path.
      invariant every at in 0..routes.size { uses_a_link(mesh, routes, at) }

      invariant every at, route in routes {
        at == site or waiting.items().has((route.cost, at)) or is_settled(mesh, routes, at)
      }

      invariant every earlier in mesh.neighbors[site][..done] {
        routes[earlier.site].hop is not :unreachable
          and routes[earlier.site].cost <= cost + earlier.cost()
      }

      offer = cost + neighbor.cost()
      known = routes[neighbor.site]
      if known.hop is :unreachable or offer < known.cost {
        routes[neighbor.site] = Route { hop: :via(site), cost: offer }
        waiting.push((offer, neighbor.site), (a, b) => a < b)
      }
    }
  }

  BestPaths { routes }
}

// Lists the relays that the preferred hops visit, starting with `start`.
pub fn BestPaths.path_from(self, start: Site) -> List<Site> {
  require start < @routes.size
  claim terminates
  claim result.first() == start
  claim every site in result { site < @routes.size }
  claim every i in 1..result.size { @routes[result[i - 1]].hop == :via(result[i]) }

  claim @routes[result[result.size - 1]].hop is not :via(_)

  // The path reaches the destination.
  claim @routes[start].hop is :unreachable or @routes[result[result.size - 1]].hop is :arrived

  // It never visits a relay twice.
  claim every j in 0..result.size {
    every i in 0..j { result[i] != result[j] }
  }

  var path: List<Site> = [start], at = start
  while @routes[at].hop is :via(next) {
    decreases @routes[at].cost
    invariant path.first() == start and path.last() == at

    // Costs only fall along the path, so the next relay can't be one that it has visited.
    invariant every site in path {
      site < @routes.size and @routes[site].cost >= @routes[at].cost
    }

    path.push(next)
    at = next
  }

  path
}
