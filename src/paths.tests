import ./samples { SampleLink, SampleSite, mesh_of, sample_mesh, seeded_links, site_count, usable }

test "two good links beat one poor link" {
  best = BestPaths.to(mesh_of(3, [(0, 2, 30), (0, 1, 90), (1, 2, 90)]), [2])
  expect best.path_from(0) == [0, 1, 2] and best.routes[0].cost == 2222
}

test "each relay heads for the nearest target" {
  best = BestPaths.to(mesh_of(5, [(0, 1, 90), (1, 2, 90), (2, 3, 90)]), [0, 3])
  expect best.routes.map(route => route.hop) == [:arrived, :via(0), :via(3), :arrived, :unreachable]
}

test "a tie goes to the nearer neighbor, and then to the lower number" {
  expect BestPaths.to(mesh_of(3, [(0, 1, 100), (1, 2, 100), (0, 2, 50)]), [2]).path_from(0)
    == [0, 2]
  square = mesh_of(4, [(0, 2, 90), (2, 3, 90), (0, 1, 90), (1, 3, 90)])
  expect BestPaths.to(square, [3]).path_from(0) == [0, 1, 3]
}

// Tries every path that visits no site twice.
fn cheapest(links: [SampleLink], targets: [Site], at: Int, visited: [Int]) -> Int? {
  if targets.has(at) { return 0 }
  var costs = List<Int>()
  for link in links {
    next = if link.a == at { link.b } else if link.b == at { link.a } else { continue }
    if visited.has(next) { continue }
    if cheapest(links, targets, next, visited + [at]) is some(rest) {
      costs.push(link.quality.cost + rest)
    }
  }

  costs.min()
}

test "each cost matches a search of all paths" (
  links: List<SampleLink>,
  a: SampleSite,
  b: SampleSite,
) {
  best = BestPaths.to(sample_mesh(links), [a, b])
  for site in 0..site_count {
    route = best.routes[site]
    found: Int? = if route.hop is :unreachable { none } else { route.cost }
    expect found == cheapest(usable(links), [a, b], site, [])
  }
}

test "each hop is the cheapest, then the nearer, and then the lower-numbered neighbor" {
  for seed in 0..300 {
    links = usable(seeded_links(seed))
    routes = BestPaths.to(sample_mesh(links), [seed % site_count]).routes
    for site, route in routes {
      :via(next) = route.hop else continue
      var offers = List<(Int, Int, Int)>()
      for link in links {
        other: Int = if link.a == site {
          link.b
        } else if link.b == site {
          link.a
        } else {
          continue
        }

        offers.push((link.quality.cost + routes[other].cost, routes[other].cost, other))
      }

      expect offers.min()?.2 == next
    }
  }
}
