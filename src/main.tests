// These tests run the real main on a simulated machine.
import server/scenarios {
  CommandResult, check_all_or_nothing, check_concurrent, read_file, run_command, write_file,
}

const pair = "site a\nsite b\ngateway a\nlink a b 90%\nserves b Tal\n"
const other_pair = "site a\nsite c\ngateway c\nlink a c 90%\n"

fn with_tool(scene: fn()) {
  scenarios.run(main, autostart: false, files: [("pair", pair), ("other", other_pair)], scene)
}

fn has_line(path: Str, line: Str) -> Bool {
  read_file(path) is some(text) and text.lines().has(line)
}

test "each relay gets a settings file and a card" with scenarios {
  with_tool(() => {
    expect run_command("pair out").exit_code == 0
    expect has_line("out/settings/a.conf", "to b         via b      NO SAFE BACKUP")
    expect has_line("out/settings/b.conf", "to internet  via a  NO SAFE BACKUP")
    expect has_line("out/cards/a.txt", "- Tal (its traffic stops at b)")
  })
}

test "a valley with mistakes writes nothing" with scenarios {
  with_tool(() => {
    write_file("bad", "site a\nlink a b 90%\n")
    expect run_command("bad out") == CommandResult {
      exit_code: 1,
      stderr: """
        relays: bad:2: there's no site named "b"
        relays: bad: no site has the internet: add a line like "gateway bazaar"

        """,
    }

    expect read_file("out/settings/a.conf") is none
  })
}

test "a file that's missing or isn't UTF-8 is refused" with scenarios {
  with_tool(() => {
    expect run_command("x out")
      == CommandResult { exit_code: 2, stderr: "relays: \"x\": no such file or folder\n" }
    write_file("latin", [0xe9, '\n'])
    expect run_command("latin out").exit_code == 2
  })
}

test "new settings are never mixed with old ones" with scenarios {
  with_tool(() => {
    expect run_command("pair out").exit_code == 0
    before = read_file("out/settings/a.conf")
    expect run_command("other out") == CommandResult {
      exit_code: 3,
      stderr: "relays: can't create the folder out: it already exists, so choose a new name\n",
    }

    expect read_file("out/settings/a.conf") == before and read_file("out/settings/c.conf") is none
  })
}

test "two runs at once act as if one ran after the other" with scenarios {
  with_tool(() => check_concurrent("pair out", "other out", busy: ["busy"]))
}

test "whatever fails, the folder is whole or absent" with scenarios {
  with_tool(() => check_all_or_nothing("pair out"))
}
