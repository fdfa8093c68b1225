import ./samples { changeover_between }

const line = "gateway a; link a b 90%; link b c 90%"
const original = "a b c: {line}"

fn Changeover.to_visit(self) -> List<Site> { @sites().filter(site => @needs_visit(site)) }

test "nobody walks to a relay whose table is the same" {
  after = each(
    "{original}",
    "{original}; serves b Tal; note c Hello",
    "a b c: gateway a; link a b 20%; link b c 90%",
  )
  expect changeover_between(original, after).to_visit() == []
}

test "a name that only changes its case or its joiners is the same site" {
  change = changeover_between(original, "A b\u{200d} C: {line}")
  expect change.to_visit() == [] and change.retired == [] and not change.is_new(each(0..3))
}

test "a changed hop needs a visit, and so does a changed backup" {
  // Now c has its own uplink, and b has c as a backup.
  expect changeover_between(original, "{original}; gateway c").to_visit() == [1, 2]
}

test "a new site is a new destination for every relay, even if no link leads to it" {
  change = changeover_between(original, "a aa b c: {line}")
  expect change.to_visit() == [0, 1, 2, 3] and change.is_new(1) and not change.is_new(2)
  expect change.old_entry(0, :site(1)) is none and change.old_entry(1, :internet) is none
  expect change.old_entry(0, :site(3)) == Entry { hop: :via(2), backup: none }
}

test "every relay has to drop a retired site" {
  change = changeover_between(original, "a b: gateway a; link a b 90%")
  expect change.to_visit() == [0, 1] and change.retired == ["c"]
}

test "a hop to a retired site isn't taken for one to the site that has its number now" {
  change = changeover_between(original, "a bb c: gateway a; link a bb 90%; link bb c 90%")
  expect change.old_entry(2, :internet) == Entry { hop: :via(3), backup: none }
}

test "retired sites are in name order, and spelled as they were" {
  change = changeover_between("a C b: {line}", "a: gateway a")
  expect change.retired == ["b", "C"]
}
