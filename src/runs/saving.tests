// Tests that the new folder is whole or absent, and never touches another.
import server/scenarios {
  CommandResult, check_all_or_nothing, check_concurrent, read_file, run_command, write_file,
}
import ./helpers { expect_refusal, pair, with_old, with_tool }

test "new settings are never mixed with old ones" with scenarios {
  with_tool(() => {
    expect run_command("pair out").exit_code == 0
    before = read_file("out/settings/a.conf")
    write_file("grown", pair + "site c\nlink a c 90%")
    expect run_command("grown out") == CommandResult {
      exit_code: 3,
      stderr: "relays: out already exists, so choose a new name\n",
    }

    expect read_file("out/settings/a.conf") == before and read_file("out/settings/c.conf") is none
  })
}

test "a folder that has any other file in it is left alone" with scenarios {
  with_tool(() => {
    write_file("out/plan.txt", "Take a ladder.\n")
    expect_refusal("pair out", 3, "out already exists, so choose a new name")
  })
}

test "a folder that can't be created is named once" with scenarios {
  with_tool(() => {
    expect run_command("pair no/out") == CommandResult {
      exit_code: 3,
      stderr: "relays: can't create the folder: no/out: no such file or folder\n",
    }
  })
}

test "nothing is written inside OLD" with scenarios {
  with_old(() => {
    folder = each("old", "old/out", "./old/cards/../settings/out")
    expect_refusal(
      "--from old grown {folder}",
      3,
      "choose a folder outside old, which is never altered",
    )
    expect read_file("{folder}/visits.txt") is none
  })
}

test "whatever fails, the folder is whole or absent" with scenarios {
  with_tool(() => check_all_or_nothing("pair out"))
}

test "whatever fails, the folder is absent or has its visits too" with scenarios {
  with_old(() => check_all_or_nothing("--from old grown out"))
}

test "two runs at once act as if one ran after the other" with scenarios {
  with_tool(() => check_concurrent("pair out", "other out", busy: ["busy"]))
}

test "two runs from one OLD at once act as if one ran after the other" with scenarios {
  with_old(() => check_concurrent("--from old grown out", "--from old other out", busy: ["busy"]))
}
