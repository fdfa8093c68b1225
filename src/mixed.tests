// Sites are numbered in order of their names, so a is 0 and b is 1.
import ./samples { changeover_between }

const line = "link a b 90%; link b c 90%"
const triangle = "link a b 90%; link b c 90%; link a c 90%"

fn after_visits(change: Changeover, relays: [Site]) -> List<Bool> {
  change.sites().map(site => relays.has(site))
}

fn Changeover.fate(self, relays: [Site], to: Destination, start: Site) -> Fate {
  trace(self, after_visits(self, relays), to, start)
}

fn Changeover.safe_after(self, relays: [Site]) -> List<Site> {
  @sites()
    .filter(site => not relays.has(site) and is_safe_visit(self, after_visits(self, relays), site))
}

test "an old table uses its backup for a link, a site or an uplink that's gone" {
  before = "a b c: gateway a; gateway b; {triangle}"
  lost_link = changeover_between(before, "a b c: gateway a; gateway b; {line}")
  lost_site = changeover_between(before, "b c: gateway b; link b c 90%")
  lost_uplink = changeover_between(before, "a b c: gateway b; {triangle}")
  expect lost_link.fate([], :internet, 2) == :delivered(1)
  expect lost_site.fate([], :internet, 1) == :delivered(0)
  expect lost_uplink.fate([], :internet, 0) == :delivered(1)
}

test "traffic is dropped if the backup is down too" {
  change = changeover_between("a b c: gateway a; {triangle}", "a b c: gateway a; link a b 90%")
  expect change.fate([], :internet, 2) == :dropped
}

test "a new uplink or link isn't used until the relay's table says so" {
  change =
    changeover_between("a b c: gateway a; link a b 90%", "a b c: gateway a; gateway b; {line}")
  expect change.fate([], :internet, 1) == :delivered(0)
  expect change.fate([1], :internet, 1) == :delivered(1)
  expect change.fate([], :site(2), 1) == :dropped and change.fate([1], :site(2), 1) == :delivered(2)
}

test "a new site is dark until its visit, and old tables drop its traffic" {
  change = changeover_between("a b: gateway a; link a b 90%", "a b c: gateway a; gateway c; {line}")
  expect change.fate([0, 1], each(:internet, :site(2)), 2) == :dropped
  expect change.fate([0, 1], :site(2), 0) == :dropped
    and change.fate([1, 2], :site(2), 0) == :dropped
  expect change.fate([0, 1, 2], :site(2), 0) == :delivered(2)
}

test "a visit that starts a loop isn't safe, even on a route that was broken" {
  change = changeover_between("a b c: gateway a; {line}", "a b c: gateway c; {line}")
  expect change.fate([], :internet, 0) == :dropped and change.fate([0], :internet, 0) == :loops
  expect change.safe_after([]) == [2] and change.safe_after([2]) == [1]
}

test "a loop that was there before doesn't make a visit unsafe" {
  change = changeover_between("a b c: gateway a; gateway b; {line}", "a b c: gateway c; {line}")
  expect change.fate([], :internet, 0) == :loops and change.fate([0], :internet, 0) == :loops
  expect change.safe_after([]).has(0)
}

test "a visit that breaks a working route isn't safe" {
  // With its new table, a sends its traffic for c through b, whose old table can't reach c.
  change =
    changeover_between("a b c: gateway a; link a c 10%", "a b c: gateway a; link a c 10%; {line}")
  expect change.fate([], :site(2), 0) == :delivered(2) and change.fate([0], :site(2), 0) == :dropped
  expect change.safe_after([]) == [1] and change.safe_after([1]) == [0, 2]
}

test "a new site can break a route that doesn't start there" {
  // While b is dark, a keeps its own link to d. Then it prefers b, which hands the traffic to c.
  kept = "gateway a; link a d 10%"
  change = changeover_between("a c d: {kept}", "a b c d: {kept}; {line}; link c d 90%")
  expect change.fate([0], :site(3), 0) == :delivered(3)
  expect change.fate([0, 1], :site(3), 0) == :dropped
  expect not change.safe_after([0]).has(1)
}

test "a village can lose service though every route still delivers" {
  // With its new table, b sends its traffic to c, whose old table can't reply.
  before = "a b c: gateway a; gateway c; link a b 50%"
  after = "{before}; link b c 90%"
  expect changeover_between(before, after).safe_after([]).has(1)
  expect not changeover_between(before, "{after}; serves b Tal").safe_after([]).has(1)
  expect changeover_between(before, "{after}; serves b Tal; serves a Tal").safe_after([]).has(1)
}
