// Tests of --strict, and of strict.txt, which tells the next run about it.
import server/scenarios { CommandResult, read_file, run_command, write_file }
import ../samples { valley_text }
import ./helpers { example, expect_output, has_line, pair, text_of, triangle, with_old, with_tool }

const strict_warning = "Warning: the old edition was written with --strict, and this one wasn't.\n"

test "--strict drops a backup that could loop if two sites went dark" with scenarios {
  with_tool(() => {
    write_file(
      "ring",
      pair + "site c\nsite d\nsite e\nlink b c 90%\nlink c d 90%\nlink d e 90%\nlink e a 90%",
    )
    expect run_command("ring usual").exit_code == 0
      and run_command("--strict ring strict").exit_code == 0
    expect has_line("usual/settings/c.conf", "to internet  via b  backup d")
    expect has_line("strict/settings/c.conf", "to internet  via b  NO SAFE BACKUP")
    expect has_line("strict/settings/d.conf", "to internet  via e  backup c")
  })
}

test "only a folder that's written with --strict gets strict.txt" with scenarios {
  with_tool(() => {
    expect run_command("--strict pair first").exit_code == 0
    expect run_command("--strict --from first pair second").exit_code == 0
    expect run_command("--from second pair third").exit_code == 0
    expect run_command("pair plain").exit_code == 0
    expect read_file("{each("first", "second")}/strict.txt")
      == "This edition was written with --strict.\n"
    expect read_file("third/strict.txt") is none and read_file("plain/strict.txt") is none
  })
}

test "forgetting --strict gives the same visits, and a warning" with scenarios {
  with_tool(() => {
    write_file("valley", example)
    expect run_command("--strict valley old") == CommandResult {
      stdout: """
        Wrote the settings and repair cards for 7 sites, edition 5687a4ff.
        Routes: 15 with a backup, 34 with no safe backup, 0 unreachable.

        """,
    }

    expect run_command("--from old valley out") == CommandResult {
      stdout: """
        Wrote the settings and repair cards for 7 sites, edition 985872e5.
        Routes: 24 with a backup, 25 with no safe backup, 0 unreachable.
        {text_of("out/visits.txt")}
        """,
    }

    expect text_of("out/visits.txt") == """
      Visits from edition 5687a4ff to 985872e5:
      1. bazaar
      2. clinic
      3. dam
      4. pass
      5. school
      No visit needed: gompa, ridge
      Retired: none
      Cards to reprint: bazaar, clinic, dam, pass, school
      {strict_warning}
      """
  })
}

test "whatever OLD's strict.txt holds, it gives the warning, even with no visits" with scenarios {
  with_old(() => {
    contents: List<u8> = each([], [0xff], copy "no".bytes)
    write_file("old/strict.txt", contents)
    expect run_command("--from old pair out").stdout
      .ends_with("No visit needed: a, b\nRetired: none\nCards to reprint: none\n{strict_warning}")
    expect run_command("--strict --from old pair kept").stdout.ends_with("Cards to reprint: none\n")
  })
}

test "both warnings follow the visits, even with --first" with scenarios {
  shorthand = """
    bazaar clinic dam gompa: {triangle}
    link clinic gompa 50%; link dam gompa 60%; serves gompa Lete
    """
  with_tool(() => {
    write_file("before", valley_text(shorthand))
    write_file("after", valley_text(shorthand.replace("gompa", "mill")))
    expect run_command("--strict before old").exit_code == 0
    expect_output(
      """
        Wrote the settings and repair cards for 4 sites, edition 498aa95d.
        Routes: 10 with a backup, 6 with no safe backup, 0 unreachable.
        Visits from edition 7c2550ed to 498aa95d:
        1. mill (new)
        2. bazaar
        3. clinic
        4. dam
        No visit needed: none
        Retired: gompa
        Cards to reprint: bazaar, clinic, dam, mill
        Warning: if a working site was only renamed, this order can cut off its villages. Keep its old name.
        Warning: the old edition was written with --strict, and this one wasn't.
        """,
      options: "--first mill",
    )
  })
}
