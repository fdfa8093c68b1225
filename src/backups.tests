import ./samples { SampleLink, SampleSite, mesh_of, sample_mesh, site_count, usable }

test "the two relays on the far side of a ring back each other up" {
  ring = mesh_of(5, [(0, 1, 90), (1, 2, 90), (2, 3, 90), (3, 4, 90), (4, 0, 90)])
  expect plan(ring, [0]).backups == [none, none, 3, 2, none]
}

test "against any number of faults, only one of them backs up the other" {
  ring = mesh_of(5, [(0, 1, 90), (1, 2, 90), (2, 3, 90), (3, 4, 90), (4, 0, 90)])
  expect plan(ring, [0], :any_faults).backups == [none, none, none, 2, none]
}

test "when only one of two relays can have the other, the farther one does" {
  expect plan(mesh_of(3, [(0, 1, 90), (0, 2, 70), (1, 2, 90)]), [0]).backups == [none, none, 1]
  expect plan(mesh_of(3, [(0, 1, 70), (0, 2, 90), (1, 2, 90)]), [0]).backups == [none, 2, none]
}

test "a backup that gets round the preferred neighbor beats a cheaper one that doesn't" {
  mesh = mesh_of(4, [(0, 1, 90), (1, 2, 90), (1, 3, 90), (2, 3, 90), (3, 0, 10)])
  expect plan(mesh, [0]).backups == [none, none, 3, 0]
}

test "backups form a chain toward the only way out" {
  hub = [(0, 1, 100), (1, 2, 100), (1, 3, 90), (1, 4, 100)]
  table = plan(mesh_of(5, hub + [(2, 3, 100), (3, 4, 50), (4, 0, 10)]), [0])
  expect table.journey(:dark_site(1), 2) == [2, 3, 4, 0]
}

// The rest of this file is a model, which only reads the finished hops and backups.

fn preferred(table: Forwarding, relay: Int) -> Int? {
  if table.best.routes[relay].hop is :via(next) { next } else { none }
}

fn best_path_avoids(table: Forwarding, start: Int, relay: Int) -> Bool {
  if start == relay { return false }
  next = preferred(table, start) else return true
  best_path_avoids(table, next, relay)
}

// Sends a packet, and returns false if it's still traveling after visiting more relays than exist.
fn comes_to_rest(table: Forwarding, start: Int, is_down: fn(Int, Int) -> Bool) -> Bool {
  var at = start
  for _ in 0..site_count {
    next = preferred(table, at) else return true
    at = if is_down(at, next) { table.backups[at] else return true } else { next }
  }

  false
}

test "no lost site or link makes a packet loop" (
  links: List<SampleLink>,
  a: SampleSite,
  b: SampleSite,
) {
  table = plan(sample_mesh(links), [a, b])
  for start in 0..site_count {
    if table.backups[start] is some(backup) { expect best_path_avoids(table, backup, start) }
    for dark in 0..site_count { expect comes_to_rest(table, start, (_, to) => to == dark) }
    for link in links {
      ends = [link.a, link.b]
      expect comes_to_rest(table, start, (from, to) => ends.has(from) and ends.has(to))
    }
  }
}

test "against any number of faults, no set of dark sites makes a packet loop" (
  links: List<SampleLink>,
  target: SampleSite,
  dark: List<SampleSite>,
) {
  table = plan(sample_mesh(links), [target], :any_faults)
  for start in 0..site_count {
    expect comes_to_rest(table, start, (_, to) => dark.any(site => site == to))
  }
}

// Lists the relays that could get through if each could pick any backup that the spec allows.
fn could_get_through(
  table: Forwarding,
  links: [SampleLink],
  targets: [Int],
  dark: Int,
) -> Set<Int> {
  var saved = Set.of(targets.filter(target => target != dark))
  for _ in 0..site_count {
    for link in links {
      for (from, to) in [(link.a, link.b), (link.b, link.a)] {
        may_use = preferred(table, from) == to
          or (preferred(table, from) == dark and best_path_avoids(table, to, from))
        if from != dark and may_use and saved.has(to) { saved.add(from) }
      }
    }
  }

  saved
}

test "no other choice of backups would save more relays from a dark site" (
  links: List<SampleLink>,
  a: SampleSite,
  b: SampleSite,
) {
  table = plan(sample_mesh(links), [a, b])
  for dark in 0..site_count {
    saved = could_get_through(table, usable(links), [a, b], dark)
    for start in 0..site_count {
      if start != dark {
        expect (table.trace(:dark_site(dark), start) is :delivered(_)) == saved.has(start)
      }
    }
  }
}
