import ./valley

const example: Str = embed "../examples/valley.txt"

fn card_for(name: Str, description: Str) -> Text {
  plan = Plan(valley.parse(description))
  site = plan.valley.sites.find_where(site => site.name == name) else panic("no such site")
  text(plan, "0badcafe", site)
}

test "a card has the losses, the links, the gaps and the notes" {
  expect card_for("ridge", example) == """
    ========================================================================
    REPAIR CARD: ridge
    Settings: ridge.conf, edition 0badcafe
    ========================================================================

    IF THIS SITE GOES DARK, THESE VILLAGES LOSE SERVICE
    - Deurali (served from this site)
    - Gompa Gaun (replies to it stop at dam)

    RADIO LINKS TO CHECK
    - clinic: 70% expected, the backup way to the internet
    - dam: 85% expected, the preferred way to the internet
    - pass: 80% expected

    DESTINATIONS WITH NO SAFE BACKUP FROM HERE
    - clinic, dam, gompa, pass

    NOTES
    - Three hours above the dam. Pema at the tea house has the key.

    """
}

test "a card says so when no village loses service" {
  expect card_for("dam", example).contains("LOSE SERVICE\n  None.\n")
}

test "a gateway's card says what it is, and gives each cause once" {
  lines = card_for("bazaar", example).lines()
  expect lines.has("REPAIR CARD: bazaar (internet gateway)")
  expect lines.has("- Dhara (its traffic stops at school)")
}

test "unreachable destinations are listed apart" {
  lines = card_for("b", "site a\nsite b\nsite c\ngateway a\nlink b c 90%").lines()
  expect lines.last_items(2) == ["- c", "- Can't be reached at all: internet, a"]
}

test "a long note is wrapped to the page" {
  card = card_for("a", "site a\ngateway a\nnote a " + "Go uphill. ".repeat(40))
  expect card.lines().all(line => line.size <= 72) and card.count("uphill") == 40
}

test "a joiner that nobody can see doesn't make two villages of one" {
  fork = "site a\nsite b\nsite g\ngateway g\nlink g a 90%\nlink g b 90%\n"
  card = card_for(each("a", "b"), fork + "serves a भञ्ज्याङ्\nserves b भञ्ज्याङ्\u{200c}")
  expect card.contains("LOSE SERVICE\n  None.\n")
}

test "an Urdu keyboard's comma doesn't make one village of two" {
  fork = "site a\nsite b\nsite g\ngateway g\nlink g a 90%\nlink g b 90%\n"
  card = card_for("b", fork + "serves a ہنزہ، نگر\nserves b نگر")
  expect card.contains("LOSE SERVICE\n  None.\n")
}

test "a note that has no spaces is wrapped to the page too, and loses nothing" {
  note = each("ལྡེ་མིག་ཇ་ཁང་ན་ཡོད་", "钥匙在茶馆。", "9841000000/").repeat(20)
  card = card_for("a", "site a\ngateway a\nnote a {note}")
  expect card.lines().all(line => unicode.display_width(line) <= 72)
  expect card.replace("\n  ", "").ends_with("NOTES\n- {note}\n")
}

test "Tibetan is cut after a syllable" {
  rows = split_to_fit("ལྡེ་མིག་ཇ་ཁང་ན་ཡོད་".repeat(20))
  expect rows.size == 5 and rows.all(row => row.ends_with("་"))
}

table Sample | text: Str {
  word       | "key"
  digits     | "9841000000984100000098410000009841"
  nepali     | "भञ्ज्याङ्"
  tibetan    | "ཡོད་"
  chinese    | "钥匙在茶馆钥匙在茶馆"
  space      | " "
}

test "any item fits the page, and loses nothing but spaces" (samples: List<Sample>) {
  item = "a" + samples.map(sample => sample.text).join("")
  lines = section("T", [item]).lines().map(line => Text(line))
  expect lines.all(line => unicode.display_width(line) <= 72)
  expect lines.join("").replace(" ", "") == "T-" + item.replace(" ", "")
}

test "an old card is current if only the edition in its heading differs" {
  plan = Plan(valley.parse("site a\ngateway a\nnote a See a.conf, edition 0badcafe"))
  expect is_current(text(plan, each("0badcafe", plan.edition()), 0), plan, 0)

  renoted = Plan(valley.parse("site a\ngateway a\nnote a See a.conf, edition {plan.edition()}"))
  expect not is_current(text(plan, "0badcafe", 0), renoted, 0)
}

test "a card that's been cut short or changed isn't current" {
  plan = Plan(valley.parse("site a\ngateway a"))
  card = text(plan, "0badcafe", 0)
  expect not is_current(card[..each(0..card.size)], plan, 0)
  expect not is_current(card.replace("\n", "\r\n"), plan, 0)
  expect not is_current(card.replace("0badcafe", "0badcafe (old)"), plan, 0)
  expect not is_current(concat([card, [0xe9]]), plan, 0)
}
