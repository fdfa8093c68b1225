// Tests of a plain run and of the command line. Those in runs/ take the command's other subjects in
// turn. They all run the real main on a simulated machine.
import server/scenarios { CommandResult, read_file, run_command, write_file }
import ./runs/helpers {
  example, expect_refusal, has_line, pair, second_gateway, triangle, with_change, with_old,
  with_tool,
}
import ./samples { valley_text }

test "each relay gets a settings file and a card" with scenarios {
  with_tool(() => {
    expect run_command("pair out").exit_code == 0
    expect has_line("out/settings/a.conf", "to b         via b      NO SAFE BACKUP")
    expect has_line("out/settings/b.conf", "to internet  via a  NO SAFE BACKUP")
    expect has_line("out/cards/a.txt", "- Tal (its traffic stops at b)")
  })
}

test "the summary counts the routes, and gives the files' edition" with scenarios {
  with_tool(() => {
    write_file("triangle", pair + "site c\nlink a c 90%\nlink b c 90%")
    expect run_command("triangle out") == CommandResult {
      stdout: """
        Wrote the settings and repair cards for 3 sites, edition e70e3f7d.
        Routes: 4 with a backup, 5 with no safe backup, 0 unreachable.

        """,
    }

    expect has_line("out/settings/c.conf", "edition e70e3f7d")
    expect has_line("out/cards/c.txt", "Settings: c.conf, edition e70e3f7d")
  })
}

test "a site with no way to a gateway gets its files, and a warning" with scenarios {
  with_tool(() => {
    write_file("split", pair + "site c\nserves c Far")
    run = run_command("split out")
    expect run.exit_code == 0 and run.stdout.contains("5 unreachable")
    expect run.stderr == """
      relays: warning: no links lead from the site "c" to a gateway
      relays: warning: the village "Far" has no service even with every site working

      """
    expect has_line("out/settings/c.conf", "to internet  UNREACHABLE  NO SAFE BACKUP")
  })
}

test "sites that only link to each other get their files too" with scenarios {
  with_tool(() => {
    write_file(
      "split",
      valley_text(
        "bazaar clinic dam gompa pass: {triangle}; link gompa pass 75%; serves gompa Lete"
      ),
    )
    expect run_command("split out") == CommandResult {
      stdout: """
        Wrote the settings and repair cards for 5 sites, edition 64572184.
        Routes: 4 with a backup, 7 with no safe backup, 14 unreachable.

        """,
      stderr: """
        relays: warning: no links lead from the site "gompa" to a gateway
        relays: warning: no links lead from the site "pass" to a gateway
        relays: warning: the village "Lete" has no service even with every site working

        """,
    }

    expect has_line(
      "out/cards/pass.txt",
      "- Can't be reached at all: internet, bazaar, clinic, dam",
    )
  })
}

test "a valley with no villages gets a warning" with scenarios {
  with_tool(() => {
    expect run_command("other out").stderr
      == "relays: warning: no site serves a village, so no card will name one\n"
  })
}

test "--first without --from writes nothing" with scenarios {
  with_tool(() => expect_refusal("--first a pair out", 2, "--first needs --from (see --help)"))
}

test "a second --first isn't taken in place of the first" with scenarios {
  with_change(example, second_gateway, () => {
    expect_refusal(
      "--from old --first dam --first pass after out",
      2,
      "--first was given twice (see --help)",
    )
  })
}

test "any option that's given twice writes nothing, even with the same value" with scenarios {
  with_old(() => {
    expect run_command("other second").exit_code == 0
    again = each("--strict", "--from old", "--from=second", "--first c", "--first=a")
    expect_refusal(
      "--strict --from old --first c grown out {again}",
      2,
      "{again.replace("=", " ").cut(' ').0} was given twice (see --help)",
    )
  })
}

test "--strict can't be given both before and after the operands" with scenarios {
  with_tool(
    () => expect_refusal("--strict pair out --strict", 2, "--strict was given twice (see --help)")
  )
}

test "a folder that's named --strict isn't a repeat" with scenarios {
  with_tool(() => {
    expect run_command("--strict pair -- --strict").exit_code == 0
    expect read_file("--strict/strict.txt") is not none
  })
}
