import ./samples { changeover_between, plan_from, settings_of }

const line = "gateway a; link a b 90%; link b c 90%"

fn folder_of(plan: Plan) -> OldFolder {
  var cards = Map<Text, List<u8>>()
  for relay, site in plan.valley.sites {
    cards[site.name] = card.text(plan, plan.edition(), relay).into_bytes()
  }

  OldFolder {
    tables: old_files.parse_tables(settings_of(plan)),
    cards,
    is_strict: plan.caution is :any_faults,
  }
}

test "with no visits there are no numbered lines, and an empty list says none" {
  plan = plan_from("a b c: {line}")
  expect text(plan, folder_of(plan)) == """
    Visits from edition {plan.edition()} to {plan.edition()}:
    No visit needed: a, b, c
    Retired: none
    Cards to reprint: none

    """
}

test "a card is reprinted if it's missing or says something else, even with no visit" {
  var folder = folder_of(plan_from("a b c: {line}"))
  _ = folder.cards.swap_remove("a")
  expect text(plan_from("a b c: {line}; note c Hello"), folder).lines()[1..]
    == ["No visit needed: a, b, c", "Retired: none", "Cards to reprint: a, c"]
}

test "names are spelled as in the valley, and in their usual order" {
  folder = folder_of(plan_from("a b c Old: {line}"))
  expect text(plan_from("a B c: {line}"), folder).lines()[1..] == [
    "1. a",
    "2. B",
    "3. c",
    "No visit needed: none",
    "Retired: Old",
    "Cards to reprint: a, B, c",
  ]
}

test "a new site is marked in its own step, and in the last one" {
  change = changeover_between("b: gateway b", "a b c: gateway b")
  expect steps(change, Visits { in_turn: [0], together: [1, 2] })
    == ["a (new)", "At the same time: b, c (new)"]
}

test "retiring one site and adding another gives a warning, but a change of case doesn't" {
  folder = folder_of(plan_from("a b: gateway a"))
  expect text(plan_from("a c: gateway a"), folder).lines().last() == rename_warning
  sites = each("a", "a b c", "a B", "a b\u{200d} c")
  expect not text(plan_from("{sites}: gateway a"), folder).contains("Warning")
}

test "the warning about --strict comes after the one about renaming" {
  folder = OldFolder { ..folder_of(plan_from("a b: gateway a")), is_strict: true }
  expect text(plan_from("a c: gateway a"), folder).lines().last_items(3)
    == ["Cards to reprint: a, c", rename_warning, strict_warning]
}
