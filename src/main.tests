// Tests of a plain run and of the command line. Those in runs/ take the command's other subjects in
// turn. They all run the real main on a simulated machine.
import server/scenarios { CommandResult, read_file, run_command, write_file }
import ./runs/helpers {
  example, expect_refusal, expect_visits, has_line, pair, populated, text_of, with_old, with_tool,
}

test "each relay gets a settings file and a card" with scenarios {
  with_tool(() => {
    expect run_command("pair out").exit_code == 0
    expect has_line("out/settings/a.conf", "to b         via b      NO SAFE BACKUP")
    expect has_line("out/settings/b.conf", "to internet  via a  NO SAFE BACKUP")
    expect has_line("out/cards/a.txt", "- Tal (its traffic stops at b)")
  })
}

test "the summary counts the routes, and gives the files' edition" with scenarios {
  with_tool(() => {
    write_file("triangle", pair + "site c\nlink a c 90%\nlink b c 90%")
    expect run_command("triangle out") == CommandResult {
      stdout: """
        Wrote the settings and repair cards for 3 sites, edition e70e3f7d.
        Routes: 4 with a backup, 5 with no safe backup, 0 unreachable.

        """,
    }

    expect has_line("out/settings/c.conf", "edition e70e3f7d")
    expect has_line("out/cards/c.txt", "Settings: c.conf, edition e70e3f7d")
  })
}

test "a site with no way to a gateway gets its files, and a warning" with scenarios {
  with_tool(() => {
    write_file("split", pair + "site c\nserves c Far")
    run = run_command("split out")
    expect run.exit_code == 0 and run.stdout.contains("5 unreachable")
    expect run.stderr == """
      relays: warning: no links lead from the site "c" to a gateway
      relays: warning: the village "Far" has no service even with every site working

      """
    expect has_line("out/settings/c.conf", "to internet  UNREACHABLE  NO SAFE BACKUP")
  })
}

test "a valley with no villages gets a warning" with scenarios {
  with_tool(() => {
    expect run_command("other out").stderr
      == "relays: warning: no site serves a village, so no card will name one\n"
  })
}

test "--from adds the visits, and changes nothing else" with scenarios {
  with_old(() => {
    plain = run_command("grown plain")
    run = run_command("--from old grown out")
    expect run == CommandResult { stdout: plain.stdout + text_of("out/visits.txt") }
    expect text_of("out/visits.txt").lines()[1..4] == ["1. a", "2. b", "3. c (new)"]
    expect read_file("plain/visits.txt") is none
    for name in ["a", "b", "c"] {
      expect text_of("out/settings/{name}.conf") == text_of("plain/settings/{name}.conf")
      expect text_of("out/cards/{name}.txt") == text_of("plain/cards/{name}.txt")
    }
  })
}

test "a second gateway needs visits to some of the relays" with scenarios {
  expect_visits(example, example + "gateway clinic", """
    Wrote the settings and repair cards for 7 sites, edition a8656115.
    Routes: 26 with a backup, 23 with no safe backup, 0 unreachable.
    Visits from edition 985872e5 to a8656115:
    1. clinic
    2. dam
    3. pass
    4. ridge
    5. school
    No visit needed: bazaar, gompa
    Retired: none
    Cards to reprint: bazaar, clinic, dam, pass, ridge, school
    """)
}

test "a retired site is down from the start" with scenarios {
  kept = "gateway dam; link bazaar gompa 20%; link dam gompa 80%"
  expect_visits(
    populated("bazaar clinic dam gompa: {kept}; link bazaar clinic 50%; link clinic dam 90%"),
    populated("bazaar dam gompa: {kept}"),
    """
      Wrote the settings and repair cards for 3 sites, edition 4f395beb.
      Routes: 0 with a backup, 9 with no safe backup, 0 unreachable.
      Visits from edition 77867b56 to 4f395beb:
      1. bazaar
      2. gompa
      3. dam
      No visit needed: none
      Retired: clinic
      Cards to reprint: bazaar, dam, gompa
      """,
  )
}

test "a new site is visited before the relays that will depend on it" with scenarios {
  kept = """
    gateway bazaar; link bazaar dam 30%; link bazaar gompa 50%
    link clinic dam 20%
    """
  expect_visits(
    populated("bazaar clinic dam gompa: {kept}"),
    populated("bazaar clinic dam gompa mill: {kept}; link clinic mill 100%; link gompa mill 70%"),
    """
      Wrote the settings and repair cards for 5 sites, edition 732ff844.
      Routes: 12 with a backup, 13 with no safe backup, 0 unreachable.
      Visits from edition 6473ba4d to 732ff844:
      1. clinic
      2. dam
      3. mill (new)
      4. gompa
      5. bazaar
      No visit needed: none
      Retired: none
      Cards to reprint: bazaar, clinic, dam, gompa, mill
      """,
  )
}

test "a new gateway waits until its replies can get back" with scenarios {
  kept = """
    gateway bazaar; link bazaar clinic 90%; link clinic dam 90%
    link clinic gompa 100%; link clinic pass 100%; link dam gompa 50%
    link dam pass 50%; link gompa pass 20%
    """
  expect_visits(
    populated("bazaar clinic dam gompa pass: {kept}; link bazaar dam 20%"),
    populated(
      "bazaar bridge clinic dam gompa pass: {kept}; gateway clinic; link bazaar dam 50%; link bazaar bridge 40%; link bridge pass 70%"
    ),
    """
      Wrote the settings and repair cards for 6 sites, edition 4defee00.
      Routes: 30 with a backup, 6 with no safe backup, 0 unreachable.
      Visits from edition 16d66ddd to 4defee00:
      1. bazaar
      2. bridge (new)
      3. dam
      4. gompa
      5. pass
      6. clinic
      No visit needed: none
      Retired: none
      Cards to reprint: bazaar, bridge, clinic, dam, gompa, pass
      """,
  )
}

test "relays that can't go one at a time go together" with scenarios {
  kept = """
    gateway gompa; link bazaar gompa 100%; link clinic dam 80%
    link clinic gompa 20%
    """
  expect_visits(
    populated("bazaar clinic dam gompa: {kept}; link bazaar dam 30%"),
    populated("bazaar clinic dam gompa: {kept}; gateway dam"),
    """
      Wrote the settings and repair cards for 4 sites, edition 2a828c89.
      Routes: 2 with a backup, 14 with no safe backup, 0 unreachable.
      Visits from edition 96fd8f08 to 2a828c89:
      1. gompa
      2. bazaar
      3. At the same time: clinic, dam
      No visit needed: none
      Retired: none
      Cards to reprint: bazaar, clinic, dam, gompa
      """,
  )
}

test "a change that leaves the tables alone only needs new cards" with scenarios {
  expect_visits(
    example,
    example.replace("95%", "94%").replace("Gompa Gaun", "Gompa Gaun, Lete"),
    """
      Wrote the settings and repair cards for 7 sites, edition 985872e5.
      Routes: 24 with a backup, 25 with no safe backup, 0 unreachable.
      Visits from edition 985872e5 to 985872e5:
      No visit needed: bazaar, clinic, dam, gompa, pass, ridge, school
      Retired: none
      Cards to reprint: bazaar, dam, gompa, pass, ridge
      """,
  )
}

test "--first changes the steps, and nothing else" with scenarios {
  with_old(() => {
    usual = run_command("--from old grown usual")
    run = run_command("--from old --first c grown out")
    expect run == CommandResult {
      stdout: usual.stdout.replace("1. a\n2. b\n3. c (new)\n", "1. c (new)\n2. a\n3. b\n"),
    }

    expect run != usual and run.stdout.ends_with(text_of("out/visits.txt"))
    for name in ["a", "b", "c"] {
      expect text_of("out/settings/{name}.conf") == text_of("usual/settings/{name}.conf")
      expect text_of("out/cards/{name}.txt") == text_of("usual/cards/{name}.txt")
    }
  })
}

test "--first matches a name whatever its case or its joiners" with scenarios {
  with_old(() => {
    name = each("C", "c\u{200d}")
    expect run_command("--from old --first {name} grown out").stdout.contains("\n1. c (new)\n")
  })
}

test "--first with a site that the valley lacks writes nothing" with scenarios {
  with_old(() => {
    // The site b is retired, and Tal is a village.
    name = each("B", "Tal", "internet", "x\u{200d}y")
    expect_refusal(
      "--from old --first {name} other out",
      2,
      "--first: other has no site named \"{name}\"",
    )
  })
}

test "--first without --from writes nothing" with scenarios {
  with_tool(() => expect_refusal("--first a pair out", 2, "--first needs --from (see --help)"))
}

test "a first visit that isn't safe writes nothing" with scenarios {
  with_old(() => {
    // With its new table, a would send its traffic to b, whose old table sends it back.
    write_file("moved", pair.replace("gateway a", "gateway b"))
    expect_refusal(
      "--from old --first A moved out",
      2,
      "visiting a first would start a loop, break a working route or cut off a village, so choose another site or leave out --first",
    )
    expect run_command("--from old --first b moved out").stdout.contains("\n1. b\n2. a\n")
  })
}

const four_sites = "bazaar clinic dam gompa"
const four_links = """
  gateway dam; link bazaar dam 80%; link bazaar clinic 80%
  link clinic dam 70%; link clinic gompa 60%
  """

test "after a link falls, the chosen visit is step 1" with scenarios {
  expect_visits(
    populated("{four_sites}: {four_links}; link dam gompa 100%"),
    populated("{four_sites}: {four_links}"),
    """
      Wrote the settings and repair cards for 4 sites, edition b191543f.
      Routes: 5 with a backup, 11 with no safe backup, 0 unreachable.
      Visits from edition f3849a1c to b191543f:
      1. dam
      2. bazaar
      3. clinic
      4. gompa
      No visit needed: none
      Retired: none
      Cards to reprint: bazaar, clinic, dam, gompa
      """,
    options: "--from old --first dam",
  )
}

test "the later steps start from how the chosen visit leaves the valley" with scenarios {
  // The usual steps are clinic, dam, bazaar, gompa.
  kept = "gateway dam; link bazaar dam 100%; link clinic gompa 90%; link dam gompa 100%"
  expect_visits(
    populated("{four_sites}: {kept}; link bazaar clinic 90%"),
    populated("{four_sites}: {kept}"),
    """
      Wrote the settings and repair cards for 4 sites, edition 5f5702cc.
      Routes: 0 with a backup, 16 with no safe backup, 0 unreachable.
      Visits from edition 6a6c474c to 5f5702cc:
      1. dam
      2. bazaar
      3. clinic
      4. gompa
      No visit needed: none
      Retired: none
      Cards to reprint: bazaar, clinic, dam, gompa
      """,
    options: "--from old --first dam",
  )
}

test "a new site can be chosen, and is spelled as in the valley" with scenarios {
  kept = "{four_links}; link dam gompa 100%"
  expect_visits(
    populated("Bazaar Clinic Dam Gompa: {kept}"),
    populated("Bazaar Clinic Dam Gompa Mill: {kept}; link Gompa Mill 90%"),
    """
      Wrote the settings and repair cards for 5 sites, edition 3a4af544.
      Routes: 12 with a backup, 13 with no safe backup, 0 unreachable.
      Visits from edition 9a94aac8 to 3a4af544:
      1. Mill (new)
      2. Bazaar
      3. Clinic
      4. Dam
      5. Gompa
      No visit needed: none
      Retired: none
      Cards to reprint: Bazaar, Clinic, Dam, Gompa, Mill
      """,
    options: "--from old --first MILL",
  )
}

test "after the chosen visit, the last relays may still go together" with scenarios {
  kept = "gateway bazaar; link bazaar dam 60%; link bazaar gompa 50%; link clinic dam 100%"
  expect_visits(
    populated("{four_sites}: {kept}; link bazaar clinic 80%; link clinic gompa 40%"),
    populated("{four_sites}: {kept}; gateway clinic"),
    """
      Wrote the settings and repair cards for 4 sites, edition 374f17e6.
      Routes: 2 with a backup, 14 with no safe backup, 0 unreachable.
      Visits from edition 164094c2 to 374f17e6:
      1. gompa
      2. bazaar
      3. At the same time: clinic, dam
      No visit needed: none
      Retired: none
      Cards to reprint: bazaar, clinic, dam, gompa
      """,
    options: "--from old --first gompa",
  )
}

test "choosing a site that needs no visit changes nothing" with scenarios {
  expect_visits(
    example,
    example + "gateway clinic",
    """
      Wrote the settings and repair cards for 7 sites, edition a8656115.
      Routes: 26 with a backup, 23 with no safe backup, 0 unreachable.
      Visits from edition 985872e5 to a8656115:
      1. clinic
      2. dam
      3. pass
      4. ridge
      5. school
      No visit needed: bazaar, gompa
      Retired: none
      Cards to reprint: bazaar, clinic, dam, pass, ridge, school
      """,
    options: "--from old --first gompa",
  )
}

test "a retired site can't be chosen, and nor can any without --from" with scenarios {
  with_tool(() => {
    kept = "{four_links}; link dam gompa 100%"
    write_file("earlier", populated("{four_sites} mill: {kept}; link gompa mill 90%"))
    write_file("now", populated("{four_sites}: {kept}"))
    expect run_command("earlier old").exit_code == 0
    expect_refusal("--from old --first mill now out", 2, "--first: now has no site named \"mill\"")
    expect_refusal("--first dam now out", 2, "--first needs --from (see --help)")
    expect read_file("out/settings/dam.conf") is none
  })
}

test "the README's example of --first runs as shown" with scenarios {
  expect_visits(
    example,
    example.replace("link bazaar dam    95%\n", ""),
    """
      Wrote the settings and repair cards for 7 sites, edition ed80c7fb.
      Routes: 8 with a backup, 41 with no safe backup, 0 unreachable.
      Visits from edition 985872e5 to ed80c7fb:
      1. school
      2. bazaar
      3. clinic
      4. pass
      5. ridge
      6. dam
      No visit needed: gompa
      Retired: none
      Cards to reprint: bazaar, clinic, dam, pass, ridge, school
      """,
    options: "--from old --first school",
  )
}

test "renaming a working site gives the same order, and a warning" with scenarios {
  expect_visits(example, example.replace("school", "shala"), """
    Wrote the settings and repair cards for 7 sites, edition b21a2d19.
    Routes: 24 with a backup, 25 with no safe backup, 0 unreachable.
    Visits from edition 985872e5 to b21a2d19:
    1. bazaar
    2. clinic
    3. dam
    4. gompa
    5. pass
    6. ridge
    7. shala (new)
    No visit needed: none
    Retired: school
    Cards to reprint: bazaar, clinic, dam, gompa, pass, ridge, shala
    Warning: if a working site was only renamed, this order can cut off its villages. Keep its old name.
    """)
}

test "a second --first isn't taken in place of the first" with scenarios {
  with_tool(() => {
    write_file("earlier", example)
    write_file("now", example + "gateway clinic")
    expect run_command("earlier old").exit_code == 0
    expect_refusal(
      "--from old --first dam --first pass now out",
      2,
      "--first was given twice (see --help)",
    )
  })
}

test "any option that's given twice writes nothing, even with the same value" with scenarios {
  with_old(() => {
    expect run_command("other second").exit_code == 0
    again = each("--strict", "--from old", "--from=second", "--first c", "--first=a")
    expect_refusal(
      "--strict --from old --first c grown out {again}",
      2,
      "{again.replace("=", " ").cut(' ').0} was given twice (see --help)",
    )
  })
}

test "a folder that's named --strict isn't a repeat" with scenarios {
  with_tool(() => {
    expect run_command("--strict pair -- --strict").exit_code == 0
    expect read_file("--strict/strict.txt") is not none
  })
}
