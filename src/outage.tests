// Sites are numbered in order of their names, so a is 0 and b is 1.
fn plan_of(links: Str, rest: Str) -> Plan {
  var text = ""
  for name in "a b c d e".words() { text.add("site {name}\n") }
  for link in links.split(',') { text.add("link {link}\n") }
  Plan(valley.parse(text + rest))
}

test "a dark site cuts off its own villages and those behind it" {
  chain = plan_of("a b 90%, b c 90%", "gateway a\nserves a Low\nserves b Mid\nserves c Top")
  expect losses(chain, 1) == [
    Loss { village: "Mid", causes: [:site_is_dark] },
    Loss { village: "Top", causes: [:traffic_stops_at(2)] },
  ]
  expect losses(chain, 0).map(loss => loss.village) == ["Low", "Mid", "Top"]
}

test "a village keeps its service through another of its sites" {
  fork = plan_of("a b 90%, a c 90%", "gateway a\nserves b Tal\nserves c Tal")
  expect losses(fork, each(1, 2)).is_empty() and losses(fork, 0).size == 1
}

test "a village keeps its service through another gateway" {
  chain = plan_of("a b 90%, b c 80%", "gateway a\ngateway c\nserves b Tal")
  expect losses(chain, each(0, 2)).is_empty()
}

test "a village that never had service has none to lose" {
  split = plan_of("a b 90%, c d 90%", "gateway a\nserves c Far")
  expect losses(split, each(0..5)).is_empty()
}

test "a radio path that no table uses doesn't count" {
  // With b dark, c could go by d. But d's best path is through c, so d isn't a safe backup.
  ring = plan_of("a b 100%, b c 100%, c d 100%, d a 10%", "gateway a\nserves c Tal")
  expect losses(ring, 1) == [Loss { village: "Tal", causes: [:traffic_stops_at(2)] }]
}

test "traffic that gets out isn't enough if the replies can't get back" {
  // With b dark, c falls back on e. But e's best path to c is through a, so a can't use it.
  ring = plan_of("a b 100%, b c 100%, c e 10%, e a 100%", "gateway a\nserves c Tal")
  expect losses(ring, 1) == [Loss { village: "Tal", causes: [:replies_stop_at(0)] }]
}
