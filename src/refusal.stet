// Why a run writes nothing, what it says about that, and its exit code.
import io
import ./valley { Mistake }

// The files and folders are as they were named on the command line.
pub type Refusal =
  | cannot_read(io.Error)
  | invalid_valley(file: Text, mistakes: List<Mistake>)
  | unknown_first(file: Text, site: Text)
  | unsafe_first(site: Text)
  | old_is_not_whole(old_folder: Text, problem: Text)
  | inside_old(old_folder: Text)
  | already_exists(folder: Text)
  | cannot_create(reason: Text)

pub fn Refusal.exit_code(self) -> u8 {
  match self {
    :invalid_valley(_, _) | :old_is_not_whole(_, _) => 1
    :cannot_read(_) | :unknown_first(_, _) | :unsafe_first(_) => 2
    :inside_old(_) | :already_exists(_) | :cannot_create(_) => 3
  }
}

pub fn Refusal.messages(self) -> List<Text> {
  match self {
    :cannot_read(failure) => ["{failure}"]
    :invalid_valley(file, mistakes) => mistakes.map(mistake => with_place(file, mistake))
    :unknown_first(file, site) => ["--first: {file} has no site named \"{site}\""]
    :unsafe_first(site) => [
      "visiting {site} first would start a loop, break a working route or cut off a village, so choose another site or leave out --first",
    ]
    :old_is_not_whole(old_folder, problem) => ["{old_folder} isn't one whole edition: {problem}"]
    :inside_old(old_folder) => ["choose a folder outside {old_folder}, which is never altered"]
    :already_exists(folder) => ["{folder} already exists, so choose a new name"]
    :cannot_create(reason) => ["can't create the folder: {reason}"]
  }
}

fn with_place(file: Str, mistake: Mistake) -> Text {
  place = if mistake.line is some(line) { "{file}:{line}" } else { "{file}" }
  "{place}: {mistake.message}"
}
