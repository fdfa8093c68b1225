import ./plan { Plan }
import ./samples { plan_from, settings_of }

const square = "gateway a; link a b 90%; link b c 90%; link c d 90%; link d a 80%"

fn square_files() -> List<File> { settings_of(plan_from("a b c d: {square}")) }

fn refusal(files: [File]) -> Text {
  _ = parse_tables(files) catch e { return e.message }
  "accepted"
}

test "every table is read back, in any script and whatever the order of the files" {
  names = "Zed alp डाँडा भञ्\u{200d}ज्याङ སྒང\u{0f0b}ཐོག"
  plan = plan_from("{names}: gateway zed; link zed alp 90%; link alp डाँडा 50%; link zed डाँडा 70%")
  old_tables = parse_tables(settings_of(plan).reversed())
  expect old_tables.edition == plan.edition() and old_tables.sites == plan.valley.sites
  for relay in 0..5 {
    expect old_tables.entry(relay, :site(relay)) is none
    for destination in plan.destinations_from(relay) {
      table = plan.to(destination)
      expect old_tables.entry(relay, destination)
        == Entry { hop: table.best.routes[relay].hop, backup: table.backups[relay] }
    }
  }
}

test "an early version's files are read, though it numbered a name with a joiner differently" {
  joined = "a\u{200d}a"
  files = [
    File {
      name: "{joined}.conf",
      text: """
        relay {joined}
        edition a0326b54
        to internet  via ab  NO SAFE BACKUP
        to ab        via ab  NO SAFE BACKUP
        """,
    },
    File {
      name: "ab.conf",
      text: """
        relay ab
        edition a0326b54
        to internet  by uplink     NO SAFE BACKUP
        to {joined}  via {joined}  NO SAFE BACKUP
        """,
    },
  ]
  expect parse_tables(files).sites.map(site => site.name) == ["ab", joined]
}

test "a missing file is named" {
  var files = square_files()
  gone = files.remove(each(0..4))
  expect refusal(files).ends_with("but {gone.name} is missing")
  expect refusal([]) == "it has no .conf files in settings/"
}

test "a file from another edition is refused, even if its table is the same" {
  var files = square_files()
  files[2].text = files[2].text.replace(parse_tables(files).edition, "0badcafe")
  expect refusal(files).ends_with("but c has 0badcafe")
}

test "an edition that isn't the tables' own is refused, even if every file has it" {
  edition = parse_tables(square_files()).edition
  files = square_files().map(file => File { ..file, text: file.text.replace(edition, "0badcafe") })
  expect refusal(files) == "a table was edited, so they don't add up to 0badcafe"
}

test "a file has to be named after its relay, and be its only one" {
  files = square_files()
  expect refusal(files + [File { ..files[1], name: "b copy.conf" }])
    == "b copy.conf has the settings of b"
  expect refusal(files + [File { ..files[1], name: "B.conf" }]) == "b has two files"
  expect refusal(files[1..] + [File { ..files[0], name: "A.conf" }]) == "accepted"
}

test "changing any name or keyword in any file is refused" {
  others = ["a", "b", "c", "d", "e", "internet", "uplink", "via", "backup"]
  for relay, file in square_files() {
    lines = file.text.lines().filter(line => not line.starts_with("#"))
    words = lines.join(" \n ").split(' ').filter(word => word != "").map(word => Text(word))
    for at, word in words {
      var files = square_files(), edited = copy words
      for other in others[..] + [word] {
        edited[at] = other
        files[relay].text = edited.join(" ")
        expect (refusal(files) == "accepted") == (other == word)
      }
    }
  }
}

test "dropping, repeating or moving any row is refused" {
  var files = square_files()
  edit file = files[each(0..4)]
  var lines = file.text.lines().map(line => Text(line))
  at = lines.size - 1 - each(0..4)
  row = lines.remove(at)
  match each("drop", "repeat", "move") {
    "repeat" => for _ in 0..2 { lines.insert(at, row) }
    "move" => lines.insert(if at == lines.size { at - 1 } else { at + 1 }, row)
    else => {}
  }

  file.text = lines.join("\n")
  expect refusal(files).contains("needs one row for the internet and then each other site")
}
