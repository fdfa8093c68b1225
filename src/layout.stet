// Where each file is in a folder that the command writes, and so in OLD.

pub const settings_folder = "settings"
pub const settings_extension = ".conf"

// A folder has this file if it was written with --from.
pub const visits_name = "visits.txt"

// A folder has this file if it was written with --strict.
pub const strict_name = "strict.txt"

pub fn settings_name(site: Str) -> Text { "{site}{settings_extension}" }

fn card_name(site: Str) -> Text { "{site}.txt" }

// Hidden files, such as a Mac's ._clinic.conf, are no relay's.
pub fn is_settings_name(name: Str) -> Bool {
  name.ends_with(settings_extension) and not name.starts_with(".")
}

// Where a site's files are written, from the top of the new folder.
pub fn settings_place(site: Str) -> Text { "{settings_folder}/{settings_name(site)}" }
pub fn card_place(site: Str) -> Text { "cards/{card_name(site)}" }

// Where they're read. These spell out their folders, since a constant in a Path counts as outside
// data, and a link that leaves OLD would then be refused with another message.
pub fn settings_in(folder: Path) -> Path { "{folder}/settings" }
pub fn card_in(folder: Path, site: Str) -> Path { "{folder}/cards/{card_name(site)}" }

test "a site's files are read from where they're written" {
  expect "{settings_in("old").display()}/{settings_name("dam")}" == "old/{settings_place("dam")}"
  expect card_in("old", "dam").display() == "old/{card_place("dam")}"
}

test "a relay's settings are told apart from stray files" {
  expect is_settings_name(settings_name(each("dam", "डाँडा")))
  expect not is_settings_name(each("._dam.conf", ".conf", "dam.conf.bak", "dam.txt"))
}
