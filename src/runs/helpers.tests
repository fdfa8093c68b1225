// Valleys and helpers for the tests that run the real main on a simulated machine.
import server/scenarios { CommandResult, main_host, read_file, run_command, write_file }
import ../main
import ../samples { valley_text }

pub const example: Str = embed "../../examples/valley.txt"

// README.md's example of a change, and what the command prints for it.
pub const second_gateway = example + "gateway clinic\n"
pub const second_gateway_output = """
  Wrote the settings and repair cards for 7 sites, edition a8656115.
  Routes: 26 with a backup, 23 with no safe backup, 0 unreachable.
  Visits from edition 985872e5 to a8656115:
  1. clinic
  2. dam
  3. pass
  4. ridge
  5. school
  No visit needed: bazaar, gompa
  Retired: none
  Cards to reprint: bazaar, clinic, dam, pass, ridge, school
  """

pub const pair = "site a\nsite b\ngateway a\nlink a b 90%\nserves b Tal\n"
pub const other_pair = "site a\nsite c\ngateway c\nlink a c 90%\n"
pub const grown_pair = pair + "site c\nlink b c 90%\n"

// The lines of a shorthand for a valley that has the sites bazaar, clinic and dam.
pub const triangle = """
  gateway bazaar; link bazaar clinic 90%; link bazaar dam 80%; link clinic dam 70%
  serves clinic Tal; serves dam Kot
  """

// The shorthand's valley, with a village at each site.
pub fn populated(shorthand: Str) -> Text {
  valley_text(shorthand)
    + shorthand.cut(':').0.words().map(site => "serves {site} {site} village\n").join("")
}

// The machine has the files pair and other.
pub fn with_tool(scene: fn()) {
  scenarios.run(main.main, autostart: false, files: [("pair", pair), ("other", other_pair)], scene)
}

// It also has the file grown, and the folder old with the settings and cards of `pair`.
pub fn with_old(scene: fn()) {
  with_tool(() => {
    write_file("grown", grown_pair)
    expect run_command("pair old").exit_code == 0
    scene()
  })
}

// The folder old was written for one valley, and the file after has the other.
pub fn with_change(before: Str, after: Str, scene: fn()) {
  with_tool(() => {
    write_file("before", before)
    write_file("after", after)
    expect run_command("before old").exit_code == 0
    scene()
  })
}

pub fn text_of(path: Str) -> Text { read_file(path) else panic("{path} is missing") }

pub fn has_line(path: Str, line: Str) -> Bool {
  read_file(path) is some(text) and text.lines().has(line)
}

// The run prints only this message, and leaves every file on the machine as it was.
pub fn expect_refusal(arguments: Str, exit_code: Int, message: Str) {
  files = all_files()
  expect run_command(arguments) == CommandResult { exit_code, stderr: "relays: {message}\n" }
  expect all_files() == files
}

fn all_files() -> Map<Text, List<u8>> { main_host().edit_disk(disk => disk.files) }

// A run from old to out prints this, and saves all but the summary's two lines as its visits.
pub fn expect_output(printed: Str, options: Str = "") {
  expect run_command("--from old after out {options}") == CommandResult { stdout: printed + "\n" }
  expect text_of("out/visits.txt").lines() == printed.lines()[2..]
}

pub fn expect_visits(before: Str, after: Str, printed: Str, options: Str = "") {
  with_change(before, after, () => expect_output(printed, options))
}
