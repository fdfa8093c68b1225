// Tests of --first.
import server/scenarios { CommandResult, run_command, write_file }
import ../samples { valley_text }
import ./helpers {
  example, expect_refusal, expect_visits, pair, populated, second_gateway, second_gateway_output,
  text_of, with_change, with_old,
}

const unsafe_advice = "would start a loop, break a working route or cut off a village, so choose another site or leave out --first"

const four_sites = "bazaar clinic dam gompa"
const four_links = """
  gateway dam; link bazaar dam 80%; link bazaar clinic 80%
  link clinic dam 70%; link clinic gompa 60%
  """

test "--first changes the steps, and nothing else" with scenarios {
  with_old(() => {
    usual = run_command("--from old grown usual")
    run = run_command("--from old --first c grown out")
    expect run == CommandResult {
      stdout: usual.stdout.replace("1. a\n2. b\n3. c (new)\n", "1. c (new)\n2. a\n3. b\n"),
    }

    expect run != usual and run.stdout.ends_with(text_of("out/visits.txt"))
    for name in ["a", "b", "c"] {
      expect text_of("out/settings/{name}.conf") == text_of("usual/settings/{name}.conf")
      expect text_of("out/cards/{name}.txt") == text_of("usual/cards/{name}.txt")
    }
  })
}

test "--first matches a name whatever its case or its joiners" with scenarios {
  with_old(() => {
    name = each("C", "c\u{200d}")
    expect run_command("--from old --first {name} grown out").stdout.contains("\n1. c (new)\n")
  })
}

test "the README's example of --first runs as shown" with scenarios {
  expect_visits(
    example,
    example.replace("link bazaar dam    95%\n", ""),
    """
      Wrote the settings and repair cards for 7 sites, edition ed80c7fb.
      Routes: 8 with a backup, 41 with no safe backup, 0 unreachable.
      Visits from edition 985872e5 to ed80c7fb:
      1. school
      2. bazaar
      3. clinic
      4. pass
      5. ridge
      6. dam
      No visit needed: gompa
      Retired: none
      Cards to reprint: bazaar, clinic, dam, pass, ridge, school
      """,
    options: "--first school",
  )
}

test "after a link falls, the chosen visit is step 1" with scenarios {
  expect_visits(
    populated("{four_sites}: {four_links}; link dam gompa 100%"),
    populated("{four_sites}: {four_links}"),
    """
      Wrote the settings and repair cards for 4 sites, edition b191543f.
      Routes: 5 with a backup, 11 with no safe backup, 0 unreachable.
      Visits from edition f3849a1c to b191543f:
      1. dam
      2. bazaar
      3. clinic
      4. gompa
      No visit needed: none
      Retired: none
      Cards to reprint: bazaar, clinic, dam, gompa
      """,
    options: "--first dam",
  )
}

test "the later steps start from how the chosen visit leaves the valley" with scenarios {
  // The usual steps are clinic, dam, bazaar, gompa.
  kept = "gateway dam; link bazaar dam 100%; link clinic gompa 90%; link dam gompa 100%"
  expect_visits(
    populated("{four_sites}: {kept}; link bazaar clinic 90%"),
    populated("{four_sites}: {kept}"),
    """
      Wrote the settings and repair cards for 4 sites, edition 5f5702cc.
      Routes: 0 with a backup, 16 with no safe backup, 0 unreachable.
      Visits from edition 6a6c474c to 5f5702cc:
      1. dam
      2. bazaar
      3. clinic
      4. gompa
      No visit needed: none
      Retired: none
      Cards to reprint: bazaar, clinic, dam, gompa
      """,
    options: "--first dam",
  )
}

test "a new site can be chosen, and is spelled as in the valley" with scenarios {
  kept = "{four_links}; link dam gompa 100%"
  expect_visits(
    populated("Bazaar Clinic Dam Gompa: {kept}"),
    populated("Bazaar Clinic Dam Gompa Mill: {kept}; link Gompa Mill 90%"),
    """
      Wrote the settings and repair cards for 5 sites, edition 3a4af544.
      Routes: 12 with a backup, 13 with no safe backup, 0 unreachable.
      Visits from edition 9a94aac8 to 3a4af544:
      1. Mill (new)
      2. Bazaar
      3. Clinic
      4. Dam
      5. Gompa
      No visit needed: none
      Retired: none
      Cards to reprint: Bazaar, Clinic, Dam, Gompa, Mill
      """,
    options: "--first MILL",
  )
}

test "after the chosen visit, the last relays may still go together" with scenarios {
  kept = "gateway bazaar; link bazaar dam 60%; link bazaar gompa 50%; link clinic dam 100%"
  expect_visits(
    populated("{four_sites}: {kept}; link bazaar clinic 80%; link clinic gompa 40%"),
    populated("{four_sites}: {kept}; gateway clinic"),
    """
      Wrote the settings and repair cards for 4 sites, edition 374f17e6.
      Routes: 2 with a backup, 14 with no safe backup, 0 unreachable.
      Visits from edition 164094c2 to 374f17e6:
      1. gompa
      2. bazaar
      3. At the same time: clinic, dam
      No visit needed: none
      Retired: none
      Cards to reprint: bazaar, clinic, dam, gompa
      """,
    options: "--first gompa",
  )
}

test "choosing a site that needs no visit changes nothing" with scenarios {
  expect_visits(example, second_gateway, second_gateway_output, options: "--first gompa")
}

test "--first with a site that the valley lacks writes nothing" with scenarios {
  with_old(() => {
    // The site b is retired, and Tal is a village.
    name = each("B", "Tal", "internet", "x\u{200d}y")
    expect_refusal(
      "--from old --first {name} other out",
      2,
      "--first: other has no site named \"{name}\"",
    )
  })
}

test "a retired site can't be chosen" with scenarios {
  kept = "{four_links}; link dam gompa 100%"
  with_change(
    populated("{four_sites} mill: {kept}; link gompa mill 90%"),
    populated("{four_sites}: {kept}"),
    () => expect_refusal(
      "--from old --first mill after out",
      2,
      "--first: after has no site named \"mill\"",
    ),
  )
}

test "a first visit that isn't safe writes nothing" with scenarios {
  with_old(() => {
    // With its new table, a would send its traffic to b, whose old table sends it back.
    write_file("moved", pair.replace("gateway a", "gateway b"))
    expect_refusal("--from old --first A moved out", 2, "visiting a first {unsafe_advice}")
    expect run_command("--from old --first b moved out").stdout.contains("\n1. b\n2. a\n")
  })
}

test "when the gateway moves along a line, the old one can't be visited first" with scenarios {
  line = "bazaar clinic dam: link bazaar clinic 90%; link clinic dam 90%"
  villages = "serves clinic Tal; serves dam Kot"
  with_change(
    valley_text("{line}; {villages}; gateway bazaar"),
    valley_text("{line}; {villages}; gateway dam"),
    () => expect_refusal(
      "--from old --first bazaar after out",
      2,
      "visiting bazaar first {unsafe_advice}",
    ),
  )
}
