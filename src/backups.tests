import ./samples { SampleLink, SampleSite, mesh_of, sample_mesh, seeded_links, site_count, usable }

test "the two relays on the far side of a ring back each other up" {
  ring = mesh_of(5, [(0, 1, 90), (1, 2, 90), (2, 3, 90), (3, 4, 90), (4, 0, 90)])
  expect plan(ring, [0]).backups == [none, none, 3, 2, none]
}

test "against any number of faults, only one of them backs up the other" {
  ring = mesh_of(5, [(0, 1, 90), (1, 2, 90), (2, 3, 90), (3, 4, 90), (4, 0, 90)])
  expect plan(ring, [0], :any_faults).backups == [none, none, none, 2, none]
}

test "when only one of two relays can have the other, the farther one does" {
  expect plan(mesh_of(3, [(0, 1, 90), (0, 2, 70), (1, 2, 90)]), [0]).backups == [none, none, 1]
  expect plan(mesh_of(3, [(0, 1, 70), (0, 2, 90), (1, 2, 90)]), [0]).backups == [none, 2, none]
}

test "a backup that gets round the preferred neighbor beats a cheaper one that doesn't" {
  mesh = mesh_of(4, [(0, 1, 90), (1, 2, 90), (1, 3, 90), (2, 3, 90), (3, 0, 10)])
  expect plan(mesh, [0]).backups == [none, none, 3, 0]
}

test "a backup's cost includes the relay's own link to it" {
  (g, r, a, b) = (0, 1, 2, 3)
  mesh = mesh_of(4, [(r, g, 60), (a, g, 100), (b, g, 90), (r, a, 10), (r, b, 100)])
  expect plan(mesh, [g], each(Caution.all)).backups[r] == b
}

test "a backup's cost includes the rest of its path" {
  (g, r, a, b) = (0, 1, 2, 3)
  mesh = mesh_of(4, [(r, g, 60), (a, g, 65), (b, g, 100), (r, a, 100), (r, b, 90)])
  expect plan(mesh, [g], each(Caution.all)).backups[r] == b
}

test "of two equally cheap backups, the lower-numbered one is chosen" {
  mesh = mesh_of(4, [(1, 0, 50), (3, 0, 100), (2, 0, 80), (1, 3, 80), (1, 2, 100)])
  expect plan(mesh, [0], each(Caution.all)).backups[1] == 2
}

test "backups form a chain toward the only way out" {
  hub = [(0, 1, 100), (1, 2, 100), (1, 3, 90), (1, 4, 100)]
  table = plan(mesh_of(5, hub + [(2, 3, 100), (3, 4, 50), (4, 0, 10)]), [0])
  expect table.journey(:dark_site(1), 2) == [2, 3, 4, 0]
}

// The rest of this file is a model, which only reads the finished hops and backups.

fn preferred(table: Forwarding, relay: Int) -> Int? {
  if table.best.routes[relay].hop is :via(next) { next } else { none }
}

fn best_path_avoids(table: Forwarding, start: Int, relay: Int) -> Bool {
  if start == relay { return false }
  next = preferred(table, start) else return true
  best_path_avoids(table, next, relay)
}

// Sends a packet, and returns false if it's still traveling after visiting more relays than exist.
fn comes_to_rest(table: Forwarding, start: Int, is_down: fn(Int, Int) -> Bool) -> Bool {
  var at = start
  for _ in 0..site_count {
    next = preferred(table, at) else return true
    at = if is_down(at, next) { table.backups[at] else return true } else { next }
  }

  false
}

test "no lost site or link makes a packet loop" (
  links: List<SampleLink>,
  a: SampleSite,
  b: SampleSite,
) {
  table = plan(sample_mesh(links), [a, b])
  for start in 0..site_count {
    if table.backups[start] is some(backup) { expect best_path_avoids(table, backup, start) }
    for dark in 0..site_count { expect comes_to_rest(table, start, (_, to) => to == dark) }
    for link in links {
      ends = [link.a, link.b]
      expect comes_to_rest(table, start, (from, to) => ends.has(from) and ends.has(to))
    }
  }
}

test "against any number of faults, no set of dark sites makes a packet loop" (
  links: List<SampleLink>,
  target: SampleSite,
  dark: List<SampleSite>,
) {
  table = plan(sample_mesh(links), [target], :any_faults)
  for start in 0..site_count {
    expect comes_to_rest(table, start, (_, to) => dark.any(site => site == to))
  }
}

// Lists the relays that could get through if each could pick any backup that the spec allows.
fn could_get_through(
  table: Forwarding,
  links: [SampleLink],
  targets: [Int],
  dark: Int,
) -> Set<Int> {
  var saved = Set.of(targets.filter(target => target != dark))
  for _ in 0..site_count {
    for link in links {
      for (from, to) in [(link.a, link.b), (link.b, link.a)] {
        may_use = preferred(table, from) == to
          or (preferred(table, from) == dark and best_path_avoids(table, to, from))
        if from != dark and may_use and saved.has(to) { saved.add(from) }
      }
    }
  }

  saved
}

test "no other choice of backups would save more relays from a dark site" (
  links: List<SampleLink>,
  a: SampleSite,
  b: SampleSite,
) {
  table = plan(sample_mesh(links), [a, b])
  for dark in 0..site_count {
    saved = could_get_through(table, usable(links), [a, b], dark)
    for start in 0..site_count {
      if start != dark {
        expect (table.trace(:dark_site(dark), start) is :delivered(_)) == saved.has(start)
      }
    }
  }
}

// Returns where a packet stops while `dark` is dark, or none if it never does.
fn last_stop(table: Forwarding, backups: [Int?], dark: Int, start: Int) -> Int? {
  var at = start
  for _ in 0..site_count {
    next = preferred(table, at) else return at
    at = if next == dark { backups[at] else return at } else { next }
  }

  none
}

// Chooses the backups as NOTES.md says, by trying each one out.
fn model_backups(table: Forwarding, links: [SampleLink], is_strict: Bool) -> List<Int?> {
  routes = table.best.routes
  turns = List.filled_by(site_count, site => site).sorted_by(site => (-routes[site].cost, site))
  var backups: List<Int?> = List.filled(site_count, none)
  for must_get_through in [true, false] {
    for _pass in 0..site_count {
      for relay in turns {
        if backups[relay] is not none or routes[relay].hop is :unreachable { continue }
        var offers = List<(Int, Int)>()
        for link in links {
          other: Int = if link.a == relay {
            link.b
          } else if link.b == relay {
            link.a
          } else {
            continue
          }

          if preferred(table, relay) == other or not best_path_avoids(table, other, relay) {
            continue
          }

          if is_strict and (routes[other].cost, other) > (routes[relay].cost, relay) { continue }
          if preferred(table, relay) is some(dark) {
            var tried = copy backups
            tried[relay] = other
            stop = last_stop(table, tried, dark, relay) else continue
            if must_get_through and routes[stop].hop is not :arrived { continue }
          }

          offers.push((link.quality.cost + routes[other].cost, other))
        }

        backups[relay] = offers.min()?.1
      }
    }
  }

  backups
}

fn expect_model_backups(links: [SampleLink], targets: [Site], caution: Caution) {
  table = plan(sample_mesh(links), targets, caution)
  expected = model_backups(table, usable(links), caution is :any_faults)
  for relay in 0..site_count {
    expect (table.backups[relay] else -1) == (expected[relay] else -1)
  }
}

test "each relay has the backup that the model chooses" (
  links: List<SampleLink>,
  a: SampleSite,
  b: SampleSite,
  caution: Caution,
) {
  expect_model_backups(links, [a, b], caution)
}

test "so does each relay of a well-linked mesh" {
  for seed in 0..300 {
    targets: List<Site> = if seed % 3 == 0 { [0, 1] } else { [0] }
    for caution in Caution.all { expect_model_backups(seeded_links(seed), targets, caution) }
  }
}
