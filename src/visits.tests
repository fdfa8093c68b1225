// Sites are numbered in order of their names, so a is 0 and b is 1.
import ./samples { changeover_between }

const line = "link a b 90%; link b c 90%"
const gateway_at_a = "a b c: gateway a; {line}"
const gateway_at_c = "a b c: gateway c; {line}"
const gateway_at_each_end = "{gateway_at_a}; gateway c"

test "with the same tables, there are no visits" {
  change = changeover_between(gateway_at_a, "{gateway_at_a}; serves c Tal")
  expect order(change) == Visits { in_turn: [], together: [] }
}

test "when the gateway moves, the visits spread out from the new one" {
  change = changeover_between(gateway_at_a, gateway_at_c)
  expect order(change) == Visits { in_turn: [2, 1, 0], together: [] }
}

test "of two safe visits, the name that comes first wins" {
  change = changeover_between(gateway_at_a, gateway_at_each_end)
  expect order(change) == Visits { in_turn: [1, 2], together: [] }
}

test "if no visit is safe, the rest are made together" {
  kept = "a b c d: gateway d; link a d 100%; link b c 80%; link b d 20%"
  change = changeover_between("{kept}; link a c 30%", "{kept}; gateway c")
  expect order(change) == Visits { in_turn: [3, 0], together: [1, 2] }
}

test "the chosen visit is step 1" {
  change = changeover_between(gateway_at_a, gateway_at_each_end)
  expect order(change, first: 2) == Visits { in_turn: [2, 1], together: [] }
}

test "choosing the usual first visit, or a relay that needs none, changes nothing" {
  change = changeover_between(gateway_at_a, gateway_at_each_end)
  expect order(change, first: each(0, 1)) == Visits { in_turn: [1, 2], together: [] }
}

test "a first visit that would start a loop is refused" {
  change = changeover_between(gateway_at_a, gateway_at_c)
  expect order(change, first: each(0, 1)) fails UnsafeFirst { .. }
}

test "a first visit that would break a working route is refused" {
  // With its new table, a sends its traffic for c through b, whose old table can't reach c.
  before = "a b c: gateway a; link a c 10%"
  change = changeover_between(before, "{before}; {line}")
  expect order(change, first: 0) fails UnsafeFirst { relay: 0 }
}

test "a first visit that would cut off a village is refused" {
  // With its new table, b sends its traffic to c, whose old table can't reply.
  before = "a b c: gateway a; gateway c; link a b 50%"
  after = "{before}; link b c 90%"
  expect order(changeover_between(before, after), first: 1).in_turn[0] == 1

  with_village = changeover_between(before, "{after}; serves b Tal")
  expect order(with_village, first: 1) fails UnsafeFirst { relay: 1 }
}
