// Tests of a valley's file that the command refuses.
import server/scenarios { CommandResult, read_file, run_command, write_file }
import ../samples { valley_text }
import ./helpers { expect_refusal, pair, triangle, with_tool }

const two_spurs = "site g\nsite a\nsite b\ngateway g\nlink g a 90%\nlink g b 90%\n"

fn expect_mistakes(serves: Str, mistakes: [Str]) {
  with_tool(() => {
    write_file("valley.txt", two_spurs + serves)
    expect_refusal("valley.txt out", 1, mistakes.join("\nrelays: "))
  })
}

test "a file that's missing or isn't UTF-8 is refused" with scenarios {
  with_tool(() => {
    expect run_command("x out")
      == CommandResult { exit_code: 2, stderr: "relays: \"x\": no such file or folder\n" }
    write_file("latin", [0xe9, '\n'])
    expect run_command("latin out").exit_code == 2
  })
}

test "a valley with mistakes writes nothing" with scenarios {
  with_tool(() => {
    write_file("bad", "site a\nlink a b 90%\n")
    expect run_command("bad out") == CommandResult {
      exit_code: 1,
      stderr: """
        relays: bad:2: there's no site named "b"
        relays: bad: no site has the internet: add a line like "gateway bazaar"

        """,
    }

    expect read_file("out/settings/a.conf") is none
  })
}

test "a link that's repeated the other way round is refused" with scenarios {
  with_tool(() => {
    write_file("twice", valley_text("bazaar clinic dam: {triangle}; link DAM clinic 60%"))
    expect_refusal(
      "twice out",
      1,
      "twice:10: \"DAM\" and \"clinic\" are already linked: one line covers both directions",
    )
  })
}

test "wards that are written with a spaced # aren't taken for one village" with scenarios {
  with_tool(() => {
    write_file("wards", pair + "serves a Ward # 3, Kot\nserves b Ward # 4\nnote b Phone # 98410")
    run = run_command("wards out")
    expect run.exit_code == 1 and read_file("out/cards/b.txt") is none
    expect run.stderr.lines().map(line => line.first_bytes(16))
      == ["relays: wards:6:", "relays: wards:7:", "relays: wards:8:"]
  })
}

test "wards that share a name's start aren't taken for one village" with scenarios {
  advice = "since it has no letter: write each name in full, as in \"Ward 1, Ward 2\""
  expect_mistakes("serves a Kot Ward 1,2\nserves b Tal Ward 1,2\n", [
    "valley.txt:7: \"2\" can't name a village, {advice}",
    "valley.txt:8: \"2\" can't name a village, {advice}",
  ])
}

test "a comma inside brackets doesn't make two half names" with scenarios {
  advice =
    "since its ( and ) don't pair up: write each name in full, as in \"Tal (upper), Tal (lower)\""
  expect_mistakes("serves b Kot\nserves a Tal (upper, lower)\n", [
    "valley.txt:8: \"Tal (upper\" can't name a village, {advice}",
    "valley.txt:8: \"lower)\" can't name a village, {advice}",
  ])
}

test "a full stop after a list doesn't make a second village" with scenarios {
  stop = each(".", "।")
  expect_mistakes("serves a Kot, Tal{stop}\nserves b Tal\n", [
    "valley.txt:7: \"Tal{stop}\" can't name a village: write it without the \"{stop}\" at its end",
  ])
}
