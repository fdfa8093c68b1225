import ./valley

const sample = """
  site bazaar
  site pass
  site ridge
  site island
  gateway bazaar
  gateway pass
  link bazaar ridge 90%
  link ridge pass 70%
  link bazaar pass 20%
  """

// For the destination ridge, bazaar and pass could loop if each had the other. Pass is farther.
test "a relay's file has a line for the internet and for every other site" {
  expect text(Plan(valley.parse(sample)), "0badcafe", 0) == """
    # Use a backup only while this relay's own link to the preferred neighbor (or its uplink) is down.
    # Never use it for a fault further on, or traffic may loop. With no safe backup, drop the traffic.
    # Tables from different editions can loop, so change them in the order of visits.txt (see --from).
    # A relay that needs no visit keeps its older edition's label, since its table is the same.
    relay bazaar
    edition 0badcafe

    to internet  by uplink    backup pass
    to island    UNREACHABLE  NO SAFE BACKUP
    to pass      via ridge    backup pass
    to ridge     via ridge    NO SAFE BACKUP

    """
}

test "a reachable destination with no safe backup is marked" {
  lines = text(Plan(valley.parse(sample)), "0badcafe", 3).lines()
  expect lines.has("to internet  via bazaar   backup pass")
  expect lines.has("to bazaar    via bazaar   NO SAFE BACKUP")
}

fn sample_file() -> Text { text(Plan(valley.parse(sample)), "0badcafe", 0) }

test "a file is read back as it was written" {
  expect parse(sample_file()) == Settings {
    relay: "bazaar",
    edition: "0badcafe",
    rows: [
      Row { destination: "internet", preferred: :uplink, backup: "pass" },
      Row { destination: "island", preferred: :unreachable, backup: none },
      Row { destination: "pass", preferred: :via("ridge"), backup: "pass" },
      Row { destination: "ridge", preferred: :via("ridge"), backup: none },
    ],
  }
}

test "comments, spacing and line endings don't matter" {
  line_end = each("\n", "\r\n", "\r", "\n\n \t\n", "  # Checked.\n", "#2\n  ", "\n# to a via b\n")
  edited = sample_file().replace(" ", each(" ", "\t", "\u{a0} ")).replace("\n", line_end)
  expect parse(each("", "\u{feff}") + edited.trim_end()) == parse(sample_file())
}

test "a site may be named after any word of the file" {
  name = each("to", "by", "uplink", "via", "backup", "NO", "UNREACHABLE", "relay", "edition")
  plan = Plan(valley.parse("site 0\nsite {name}\ngateway {name}\nlink 0 {name} 90%"))
  expect parse(text(plan, "0badcafe", 0)).rows[1]
    == Row { destination: name, preferred: :via(name), backup: none }
}

test "a line with a word too few or too many is malformed" {
  var lines = sample_file()
    .lines()
    .filter(line => not line.starts_with("#") and line != "")
    .map(line => line.words().map(word => Text(word)))
  edit words = lines[each(0..lines.size)]
  at = each(0..words.size)
  if each(true, false) { _ = words.remove(at) } else { words.insert(at + 1, "extra") }
  expect parse(lines.map(line => line.join(" ")).join("\n")) fails Malformed { .. }
}

test "a file with no heading or no table is malformed" {
  expect parse(
    each("", "relay a\nedition 0badcafe\n", "to internet by uplink NO SAFE BACKUP")
  ) fails Malformed { .. }
}
