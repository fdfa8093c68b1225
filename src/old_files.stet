// What the files in OLD hold. That's the folder that --from names, which the relays were last set
// up from.
import unicode
import ./layout { settings_extension, settings_folder, settings_name }
import ./mesh { Site }
import ./paths { Hop }
import ./plan { Destination, Entry, hash_tables, position_in_table, table_destinations }
import ./settings_file { Row, Settings }
import ./spelling { name_key }
import ./valley { SiteDetails }

// `cards` has the cards that are there, by their sites' names.
pub data OldFolder { tables: OldTables, cards: Map<Text, List<u8>>, is_strict: Bool }

pub data File { name: Text, text: Text }

// The files aren't one whole edition, as it was written.
pub data NotWhole { message: Text }

// Sites are numbered as in the run that wrote them. `entries_of` has checked that each relay's
// entries are in the order of `table_destinations`.
pub type OldTables {
  pub readonly edition: Text,
  pub readonly sites: List<SiteDetails>,
  entries: List<List<Entry>>,
}

// Returns none for the relay's own site, which has no entry.
pub fn OldTables.entry(self, relay: Site, destination: Destination) -> Entry? {
  @entries[relay][try position_in_table(relay, destination)]
}

// The edition is a hash of all the tables, so working it out again shows whether any was edited.
pub fn parse_tables(files: [File]) -> OldTables {
  all = files.map(file => parse_file(file))
  first = all.first()
    else fail NotWhole { message: "it has no {settings_extension} files in {settings_folder}/" }
  if all.first_where(settings => settings.edition != first.edition) is some(other) {
    fail NotWhole {
      message: "{first.relay} has edition {first.edition}, but {other.relay} has {other.edition}",
    }
  }

  in_order(all.sorted_by(settings => name_key(settings.relay))) catch e {
    // Early versions let a joiner in a name count when they numbered the sites.
    in_order(all.sorted_by(settings => unicode.name_key(settings.relay))) catch _ { fail e }
  }
}

fn parse_file(file: File) -> Settings {
  settings = settings_file.parse(file.text) catch e {
    fail NotWhole { message: "{file.name}: {e.message}" }
  }

  if name_key(file.name.trim_suffix(settings_extension)) != name_key(settings.relay) {
    fail NotWhole { message: "{file.name} has the settings of {settings.relay}" }
  }

  settings
}

// Numbers the sites in this order, and checks that the tables then give their edition.
fn in_order(all: [Settings]) -> OldTables {
  var numbers = Map<Text, Site>()
  for relay, settings in all {
    if numbers.put(name_key(settings.relay), relay) is not none {
      fail NotWhole { message: "{settings.relay} has two files" }
    }
  }

  sites = all.map(settings => SiteDetails { name: settings.relay })
  entries = List.filled_by(all.size, relay => entries_of(all[relay], relay, numbers))
  edition = hash_tables(sites, relay => entries[relay])
  if edition != all[0].edition {
    fail NotWhole { message: "a table was edited, so they don't add up to {all[0].edition}" }
  }

  OldTables { edition, sites, entries }
}

// The hash leaves out the rows' destinations, so they're checked here.
fn entries_of(settings: Settings, relay: Site, numbers: Map<Text, Site>) -> List<Entry> {
  expected = table_destinations(numbers.size, relay)
  if settings.rows.map(row => destination_named(row.destination, numbers)) != expected {
    fail NotWhole {
      message: "{settings.relay} needs one row for the internet and then each other site, in order",
    }
  }

  settings.rows.map(row => entry_of(row, numbers))
}

fn entry_of(row: Row, numbers: Map<Text, Site>) -> Entry {
  hop: Hop = match row.preferred {
    :uplink => :arrived
    :via(next) => :via(site_named(next, numbers))
    :unreachable => :unreachable
  }

  Entry { hop, backup: if row.backup is some(next) { site_named(next, numbers) } else { none } }
}

fn destination_named(name: Str, numbers: Map<Text, Site>) -> Destination {
  if name == spelling.internet { :internet } else { :site(site_named(name, numbers)) }
}

fn site_named(name: Str, numbers: Map<Text, Site>) -> Site {
  numbers.get(name_key(name))
    else fail NotWhole { message: "a table names {name}, but {settings_name(name)} is missing" }
}
