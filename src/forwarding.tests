import ./samples { mesh_of }

fn forwarding_to(targets: [Site], size: Size, links: [(Int, Int)]) -> Forwarding {
  mesh = mesh_of(size, links.map(((a, b)) => (a, b, 90)))
  Forwarding.without_backups(BestPaths.to(mesh, targets))
}

fn ring_of_five() -> Forwarding {
  forwarding_to([0], 5, [(0, 1), (1, 2), (2, 3), (3, 4), (4, 0)])
}

test "a neighbor that would send traffic back isn't safe, and nor is the preferred one" {
  ring = ring_of_five()
  expect not ring.is_safe_backup(1, 2)
    and not ring.is_safe_backup(2, 1)
    and ring.is_safe_backup(2, 3)
}

test "a neighbor whose path comes back by a detour isn't safe" {
  mesh = mesh_of(4, [(0, 1, 90), (1, 2, 90), (2, 3, 90), (3, 1, 10)])
  expect not Forwarding.without_backups(BestPaths.to(mesh, [0])).is_safe_backup(1, 3)
}

test "a relay uses its backup only when the fault is in its way" {
  var ring = ring_of_five()
  expect ring.journey(:dark_site(1), 2) == [2] and ring.trace(:dark_site(1), 2) == :dropped(2)

  ring.add_backup(2, 3)
  expect ring.journey(each(:dark_site(1), :lost_link(1, 2), :lost_link(2, 1)), 2) == [2, 3, 4, 0]
  expect ring.journey(each(:nothing, :dark_site(4), :lost_uplink(2)), 2) == [2, 1, 0]
  expect ring.journey(:lost_link(0, 1), 2) == [2, 1]
}

test "two relays that prefer the same neighbor can't back each other up" {
  var kite = forwarding_to([0], 4, [(0, 1), (1, 2), (1, 3), (2, 3)])
  expect kite.is_safe_backup(2, 3) and kite.is_safe_backup(3, 2)

  kite.add_backup(3, 2)
  expect not kite.is_safe_backup(2, 3)
}

test "a gateway whose uplink fails falls back on another gateway" {
  var pair = forwarding_to([0, 1], 2, [(0, 1)])
  expect pair.trace(:nothing, 0) == :delivered(0) and pair.trace(:lost_uplink(0), 0) == :dropped(0)

  pair.add_backup(0, 1)
  expect pair.journey(:lost_uplink(0), 0) == [0, 1]
    and pair.trace(:lost_uplink(0), 0) == :delivered(1)
}
