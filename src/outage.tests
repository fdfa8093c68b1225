// Sites are numbered in order of their names, so a is 0 and b is 1.
import ./samples { plan_from }

test "a dark site cuts off its own villages and those behind it" {
  chain = plan_from(
    "a b c d e: link a b 90%; link b c 90%; gateway a; serves a Low; serves b Mid; serves c Top"
  )
  expect losses(chain, 1) == [
    Loss { village: "Mid", causes: [:site_is_dark] },
    Loss { village: "Top", causes: [:traffic_stops_at(2)] },
  ]
  expect losses(chain, 0).map(loss => loss.village) == ["Low", "Mid", "Top"]
}

test "a village keeps its service through another of its sites" {
  fork = plan_from("a b c d e: link a b 90%; link a c 90%; gateway a; serves b Tal; serves c Tal")
  expect losses(fork, each(1, 2)).is_empty() and losses(fork, 0).size == 1
}

test "a village keeps its service through another gateway" {
  chain = plan_from("a b c d e: link a b 90%; link b c 80%; gateway a; gateway c; serves b Tal")
  expect losses(chain, each(0, 2)).is_empty()
}

test "a village that never had service has none to lose" {
  split = plan_from("a b c d e: link a b 90%; link c d 90%; gateway a; serves c Far")
  expect losses(split, each(0..5)).is_empty()
}

test "a radio path that no table uses doesn't count" {
  // With b dark, c could go by d. But d's best path is through c, so d isn't a safe backup.
  ring = plan_from(
    "a b c d e: link a b 100%; link b c 100%; link c d 100%; link d a 10%; gateway a; serves c Tal"
  )
  expect losses(ring, 1) == [Loss { village: "Tal", causes: [:traffic_stops_at(2)] }]
}

test "traffic that gets out isn't enough if the replies can't get back" {
  // With b dark, c falls back on e. But e's best path to c is through a, so a can't use it.
  ring = plan_from(
    "a b c d e: link a b 100%; link b c 100%; link c e 10%; link e a 100%; gateway a; serves c Tal"
  )
  expect losses(ring, 1) == [Loss { village: "Tal", causes: [:replies_stop_at(0)] }]
}
