import ./samples { changeover_between, plan_from }

const line = "gateway a; link a b 90%; link b c 90%"

fn from_line(sites: Str, statements: Str) -> Changeover {
  changeover_between(plan_from("a b c", line), plan_from(sites, statements))
}

fn Changeover.to_visit(self) -> List<Site> { @sites().filter(site => @needs_visit(site)) }

test "nobody walks to a relay whose table is the same" {
  expect from_line("a b c", line + each("", "; serves b Tal; note c Hello")).to_visit() == []
  expect from_line("a b c", "gateway a; link a b 20%; link b c 90%").to_visit() == []
}

test "a name that only changes its case or its joiners is the same site" {
  change = from_line("A b\u{200d} C", line)
  expect change.to_visit() == [] and change.retired == [] and not change.is_new(each(0..3))
}

test "a changed hop needs a visit, and so does a changed backup" {
  // Now c has its own uplink, and b has c as a backup.
  expect from_line("a b c", line + "; gateway c").to_visit() == [1, 2]
}

test "a new site is a new destination for every relay, even if no link leads to it" {
  change = from_line("a aa b c", line)
  expect change.to_visit() == [0, 1, 2, 3] and change.is_new(1) and not change.is_new(2)
  expect change.old_entry(0, :site(1)) is none and change.old_entry(1, :internet) is none
  expect change.old_entry(0, :site(3)) == Entry { hop: :via(2), backup: none }
}

test "every relay has to drop a retired site" {
  change = from_line("a b", "gateway a; link a b 90%")
  expect change.to_visit() == [0, 1] and change.retired == ["c"]
}

test "a hop to a retired site isn't taken for one to the site that has its number now" {
  change = from_line("a bb c", "gateway a; link a bb 90%; link bb c 90%")
  expect change.old_entry(2, :internet) == Entry { hop: :via(3), backup: none }
}

test "retired sites are in name order, and spelled as they were" {
  change = changeover_between(plan_from("a C b", line), plan_from("a", "gateway a"))
  expect change.retired == ["b", "C"]
}
