import ./settings_file

const sites = "site a\nsite b\nsite c\nsite d\ngateway a\n"
const square = "link a b 90%\nlink b c 90%\nlink c d 90%\nlink d a 90%\n"

fn edition_of(text: Str) -> Text { Plan(valley.parse(text)).edition() }

test "an entry has a backup, lacks one or is unreachable" {
  hop: Hop = each(:arrived, :via(1))
  expect Entry { hop, backup: 2 }.protection() == :has_backup
  expect Entry { hop, backup: none }.protection() == :lacks_backup
  expect Entry { hop: :unreachable, backup: none }.protection() == :unreachable
}

test "the order of the lines doesn't change the edition, even where paths tie" {
  expect edition_of((sites + square).lines().reversed().join("\n")) == edition_of(sites + square)
}

test "the edition changes with the tables, and not with notes or villages" {
  original = edition_of(sites + square)
  expect edition_of(sites + square + "note a Hello\nserves b Tal") == original
  expect edition_of(sites + square + each("link a c 90%", "gateway c", "site e")) != original
}

test "renaming a site changes the edition" {
  expect edition_of("site a\ngateway a") != edition_of("site b\ngateway b")
}

// Every entry that a relay could have among this many sites.
fn possible_entries(site_count: Size) -> List<Entry> {
  var hops: List<Hop> = [:arrived, :unreachable], backups: List<Site?> = [none]
  for site in 0..site_count {
    hops.push(:via(site))
    backups.push(site)
  }

  hops.flat_map(hop => backups.map(backup => Entry { hop, backup }))
}

test "changing any one hop or backup gives an edition of its own" {
  plan = Plan(valley.parse(sites + square))
  var editions = Set.of([plan.edition()])
  for changed in 0..4 {
    for at, original in plan.entries(changed) {
      for entry in possible_entries(4).filter(entry => entry != original) {
        edition = hash_tables(plan.valley.sites, relay => {
          var entries = plan.entries(relay)
          if relay == changed { entries[at] = entry }
          entries
        })

        expect editions.add(edition)
      }
    }
  }

  expect editions.size == 1 + 4 * 4 * (6 * 5 - 1)
}

test "valleys of four sites share an edition exactly when their settings are the same" {
  pairs = ["a b", "a c", "a d", "b c", "b d", "c d"]
  var settings_by_edition = Map<Text, Text>(), editions_by_settings = Map<Text, Text>()

  // Each digit in base 3 says whether one link is missing, good or poor.
  for digits in 0..3.pow(pairs.size) {
    var text = copy sites
    for at, pair in pairs {
      digit = digits / 3.pow(at) % 3
      if digit > 0 {
        text.add("link {pair} {if digit == 1 { 90 } else { 40 }}%\n")
      }
    }

    for caution in Caution.all {
      plan = Plan(valley.parse(text), caution)
      edition = plan.edition()
      settings = List.filled_by(4, relay => settings_file.text(plan, "", relay)).join("")
      expect settings_by_edition.get_or_insert(edition, settings) == settings
      expect editions_by_settings.get_or_insert(settings, edition) == edition
    }
  }
}
