// Sites are numbered in order of their names, so a is 0 and b is 1.
import ./samples { changeover_between, plan_from }

const line = "link a b 90%; link b c 90%"

fn order_of(sites: Str, earlier: Str, now: Str) -> Visits {
  order(changeover_between(plan_from(sites, earlier), plan_from(sites, now)))
}

test "with the same tables, there are no visits" {
  expect order_of("a b c", "gateway a; {line}", "gateway a; {line}; serves c Tal")
    == Visits { in_turn: [], together: [] }
}

test "when the gateway moves, the visits spread out from the new one" {
  expect order_of("a b c", "gateway a; {line}", "gateway c; {line}")
    == Visits { in_turn: [2, 1, 0], together: [] }
}

test "of two safe visits, the name that comes first wins" {
  expect order_of("a b c", "gateway a; {line}", "gateway a; gateway c; {line}")
    == Visits { in_turn: [1, 2], together: [] }
}

test "if no visit is safe, the rest are made together" {
  links = "link a d 100%; link b c 80%; link b d 20%"
  expect order_of("a b c d", "gateway d; link a c 30%; {links}", "gateway d; gateway c; {links}")
    == Visits { in_turn: [3, 0], together: [1, 2] }
}
