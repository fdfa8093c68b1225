// Valleys and helpers for the tests that run the real main on a simulated machine.
import server/scenarios { CommandResult, read_file, run_command, write_file }
import ../main
import ../samples { valley_text }

pub const example: Str = embed "../../examples/valley.txt"
pub const pair = "site a\nsite b\ngateway a\nlink a b 90%\nserves b Tal\n"
pub const other_pair = "site a\nsite c\ngateway c\nlink a c 90%\n"
pub const grown_pair = pair + "site c\nlink b c 90%\n"

// The shorthand's valley, with a village at each site.
pub fn populated(shorthand: Str) -> Text {
  valley_text(shorthand)
    + shorthand.cut(':').0.words().map(site => "serves {site} {site} village\n").join("")
}

pub fn with_tool(scene: fn()) {
  scenarios.run(main.main, autostart: false, files: [("pair", pair), ("other", other_pair)], scene)
}

// The folder old has the settings and cards of `pair`.
pub fn with_old(scene: fn()) {
  with_tool(() => {
    write_file("grown", grown_pair)
    expect run_command("pair old").exit_code == 0
    scene()
  })
}

pub fn text_of(path: Str) -> Text { read_file(path) else panic("{path} is missing") }

pub fn has_line(path: Str, line: Str) -> Bool {
  read_file(path) is some(text) and text.lines().has(line)
}

pub fn expect_refusal(arguments: Str, exit_code: Int, message: Str) {
  expect run_command(arguments) == CommandResult { exit_code, stderr: "relays: {message}\n" }
  expect read_file("out/visits.txt") is none and read_file("out/settings/a.conf") is none
}

pub fn expect_visits(earlier: Str, now: Str, printed: Str, options: Str = "--from old") {
  with_tool(() => {
    write_file("earlier", earlier)
    write_file("now", now)
    expect run_command("earlier old").exit_code == 0
    expect run_command("{options} now out") == CommandResult { stdout: printed + "\n" }
    expect text_of("out/visits.txt").lines() == printed.lines()[2..]
  })
}
