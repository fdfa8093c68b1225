// Tests of the visits that --from prints and saves.
import server/scenarios { CommandResult, read_file, run_command }
import ./helpers {
  example, expect_visits, populated, second_gateway, second_gateway_output, text_of, with_old,
}

test "--from adds the visits, and changes nothing else" with scenarios {
  with_old(() => {
    plain = run_command("grown plain")
    run = run_command("--from old grown out")
    expect run == CommandResult { stdout: plain.stdout + text_of("out/visits.txt") }
    expect text_of("out/visits.txt").lines()[1..4] == ["1. a", "2. b", "3. c (new)"]
    expect read_file("plain/visits.txt") is none
    for name in ["a", "b", "c"] {
      expect text_of("out/settings/{name}.conf") == text_of("plain/settings/{name}.conf")
      expect text_of("out/cards/{name}.txt") == text_of("plain/cards/{name}.txt")
    }
  })
}

test "a second gateway needs visits to some of the relays" with scenarios {
  expect_visits(example, second_gateway, second_gateway_output)
}

test "a change that leaves the tables alone only needs new cards" with scenarios {
  expect_visits(
    example,
    example.replace("95%", "94%").replace("Gompa Gaun", "Gompa Gaun, Lete"),
    """
      Wrote the settings and repair cards for 7 sites, edition 985872e5.
      Routes: 24 with a backup, 25 with no safe backup, 0 unreachable.
      Visits from edition 985872e5 to 985872e5:
      No visit needed: bazaar, clinic, dam, gompa, pass, ridge, school
      Retired: none
      Cards to reprint: bazaar, dam, gompa, pass, ridge
      """,
  )
}

test "a retired site is down from the start" with scenarios {
  kept = "gateway dam; link bazaar gompa 20%; link dam gompa 80%"
  expect_visits(
    populated("bazaar clinic dam gompa: {kept}; link bazaar clinic 50%; link clinic dam 90%"),
    populated("bazaar dam gompa: {kept}"),
    """
      Wrote the settings and repair cards for 3 sites, edition 4f395beb.
      Routes: 0 with a backup, 9 with no safe backup, 0 unreachable.
      Visits from edition 77867b56 to 4f395beb:
      1. bazaar
      2. gompa
      3. dam
      No visit needed: none
      Retired: clinic
      Cards to reprint: bazaar, dam, gompa
      """,
  )
}

test "a new site is visited before the relays that will depend on it" with scenarios {
  kept = """
    gateway bazaar; link bazaar dam 30%; link bazaar gompa 50%
    link clinic dam 20%
    """
  expect_visits(
    populated("bazaar clinic dam gompa: {kept}"),
    populated("bazaar clinic dam gompa mill: {kept}; link clinic mill 100%; link gompa mill 70%"),
    """
      Wrote the settings and repair cards for 5 sites, edition 732ff844.
      Routes: 12 with a backup, 13 with no safe backup, 0 unreachable.
      Visits from edition 6473ba4d to 732ff844:
      1. clinic
      2. dam
      3. mill (new)
      4. gompa
      5. bazaar
      No visit needed: none
      Retired: none
      Cards to reprint: bazaar, clinic, dam, gompa, mill
      """,
  )
}

test "a new gateway waits until its replies can get back" with scenarios {
  kept = """
    gateway bazaar; link bazaar clinic 90%; link clinic dam 90%
    link clinic gompa 100%; link clinic pass 100%; link dam gompa 50%
    link dam pass 50%; link gompa pass 20%
    """
  expect_visits(
    populated("bazaar clinic dam gompa pass: {kept}; link bazaar dam 20%"),
    populated(
      "bazaar bridge clinic dam gompa pass: {kept}; gateway clinic; link bazaar dam 50%; link bazaar bridge 40%; link bridge pass 70%"
    ),
    """
      Wrote the settings and repair cards for 6 sites, edition 4defee00.
      Routes: 30 with a backup, 6 with no safe backup, 0 unreachable.
      Visits from edition 16d66ddd to 4defee00:
      1. bazaar
      2. bridge (new)
      3. dam
      4. gompa
      5. pass
      6. clinic
      No visit needed: none
      Retired: none
      Cards to reprint: bazaar, bridge, clinic, dam, gompa, pass
      """,
  )
}

test "relays that can't go one at a time go together" with scenarios {
  kept = """
    gateway gompa; link bazaar gompa 100%; link clinic dam 80%
    link clinic gompa 20%
    """
  expect_visits(
    populated("bazaar clinic dam gompa: {kept}; link bazaar dam 30%"),
    populated("bazaar clinic dam gompa: {kept}; gateway dam"),
    """
      Wrote the settings and repair cards for 4 sites, edition 2a828c89.
      Routes: 2 with a backup, 14 with no safe backup, 0 unreachable.
      Visits from edition 96fd8f08 to 2a828c89:
      1. gompa
      2. bazaar
      3. At the same time: clinic, dam
      No visit needed: none
      Retired: none
      Cards to reprint: bazaar, clinic, dam, gompa
      """,
  )
}

test "renaming a working site gives the same order, and a warning" with scenarios {
  expect_visits(example, example.replace("school", "shala"), """
    Wrote the settings and repair cards for 7 sites, edition b21a2d19.
    Routes: 24 with a backup, 25 with no safe backup, 0 unreachable.
    Visits from edition 985872e5 to b21a2d19:
    1. bazaar
    2. clinic
    3. dam
    4. gompa
    5. pass
    6. ridge
    7. shala (new)
    No visit needed: none
    Retired: school
    Cards to reprint: bazaar, clinic, dam, gompa, pass, ridge, shala
    Warning: if a working site was only renamed, this order can cut off its villages. Keep its old name.
    """)
}
