// Tests of what --from accepts as OLD, and what it refuses.
import server/scenarios { remove_file, run_command, write_file }
import ../samples { valley_text }
import ./helpers {
  example, expect_output, expect_refusal, populated, second_gateway, second_gateway_output, text_of,
  with_change, with_old, with_tool,
}

// A file as it was written before there was a --from.
fn write_old_settings(relay: Str, edition: Str, rows: [Str]) {
  write_file(
    "old/settings/{relay}.conf",
    """
      # Use a backup only while this relay's own link to the preferred neighbor (or its uplink) is down.
      # Never use it for a fault further on, or traffic may loop. With no safe backup, drop the traffic.
      # Every relay needs the same edition, or traffic may loop.
      relay {relay}
      edition {edition}

      {rows.join("\n")}

      """,
  )
}

test "a folder that has visits can be the next OLD" with scenarios {
  with_old(() => {
    expect run_command("--from old grown second").exit_code == 0
    expect run_command("--from second grown out").exit_code == 0
    expect text_of("out/visits.txt").lines()[1..]
      == ["No visit needed: a, b, c", "Retired: none", "Cards to reprint: none"]
  })
}

test "stray files and a comment that isn't UTF-8 don't matter, and a lost card is reprinted"
    with scenarios {
  with_old(() => {
    write_file("old/settings/a.conf.bak", "rubbish")
    write_file("old/settings/a.conf", concat([text_of("old/settings/a.conf"), "# caf", [0xe9]]))
    remove_file("old/cards/b.txt")
    expect run_command("--from old pair out").stdout
      .ends_with("No visit needed: a, b\nRetired: none\nCards to reprint: b\n")
  })
}

test "files that a Windows editor saved are read as usual" with scenarios {
  valley = valley_text("""
    गुम्बा डाँडा बजार: gateway बजार; link गुम्बा डाँडा 70%; link गुम्बा बजार 40%
    link डाँडा बजार 90%; serves डाँडा ताल; serves गुम्बा वडा ३
    """)
  with_change(valley, "\u{feff}" + valley.replace("\n", "\r\n"), () => {
    remove_file("old/cards/गुम्बा.txt")
    for site in ["गुम्बा", "डाँडा", "बजार"] {
      path = "old/settings/{site}.conf"
      write_file(path, text_of(path).replace("\n", "\r\n"))
    }

    expect_output("""
      Wrote the settings and repair cards for 3 sites, edition 5cadffa4.
      Routes: 4 with a backup, 5 with no safe backup, 0 unreachable.
      Visits from edition 5cadffa4 to 5cadffa4:
      No visit needed: गुम्बा, डाँडा, बजार
      Retired: none
      Cards to reprint: गुम्बा
      """)
  })
}

test "an OLD that a Mac copied to a memory stick is read as usual" with scenarios {
  after = second_gateway + "serves pass Tal (upper), Ward #3, Ward No. 4, वडा ३\n"
  with_change(example, after, () => {
    for name in ["settings/._clinic.conf", "settings/._dam.conf", "cards/._dam.txt"] {
      write_file("old/{name}", "Mac OS X\nATTR com.apple.quarantine\n")
    }

    expect_output(second_gateway_output)
  })
}

test "no hidden file in OLD changes a run, wherever it is and whatever it holds" (
  contents: List<u8>?,
) with scenarios {
  with_old(() => {
    usual = run_command("--from old pair usual")
    for folder in ["old", "old/settings", "old/cards"] {
      for name in [".conf", ".a.conf", "._b.conf", "..c.conf", "._a.txt", "._strict.txt"] {
        write_file("{folder}/{name}", contents else text_of("old/settings/a.conf").into_bytes())
      }
    }

    expect run_command("--from old pair out") == usual
  })
}

test "an OLD that can't be read writes nothing" with scenarios {
  with_old(() => {
    expect_refusal("--from x grown out", 2, "\"x\": no such file or folder")
    expect_refusal("--from pair grown out", 2, "\"pair\": it isn't a folder")
  })
}

test "an OLD that isn't one whole edition writes nothing" with scenarios {
  with_old(() => {
    expect_refusal(
      "--from old/cards grown out",
      1,
      "old/cards isn't one whole edition: it has no .conf files in settings/",
    )

    write_file("old/settings/b.conf", [0xe9, '\n'])
    expect_refusal(
      "--from old grown out",
      1,
      "old isn't one whole edition: b.conf: expected its relay, its edition and then its table",
    )

    remove_file("old/settings/b.conf")
    expect_refusal(
      "--from old grown out",
      1,
      "old isn't one whole edition: a table names b, but b.conf is missing",
    )
  })
}

test "any other stray .conf in OLD is refused" with scenarios {
  with_old(() => {
    name = each("_a.conf", "a.old.conf")
    write_file("old/settings/{name}", text_of("old/settings/a.conf"))
    expect_refusal(
      "--from old pair out",
      1,
      "old isn't one whole edition: {name} has the settings of a",
    )
  })
}

test "an edited table is refused, and so is one from another edition" with scenarios {
  with_tool(() => {
    write_file(
      "now",
      populated("bazaar clinic dam: gateway bazaar; link bazaar dam 80%; link clinic dam 30%"),
    )
    write_old_settings("bazaar", "92f8ed2f", [
      "to internet  by uplink   NO SAFE BACKUP",
      "to clinic    via clinic  NO SAFE BACKUP",
      "to dam       via dam     NO SAFE BACKUP",
    ])
    write_old_settings("dam", "92f8ed2f", [
      "to internet  via bazaar  NO SAFE BACKUP",
      "to bazaar    via bazaar  NO SAFE BACKUP",
      "to clinic    via bazaar  backup clinic",
    ])

    write_old_settings("clinic", "92f8ed2f", [
      "to internet  via dam     backup bazaar",
      "to bazaar    via bazaar  backup dam",
      "to dam       via bazaar  backup dam",
    ])
    expect_refusal(
      "--from old now out",
      1,
      "old isn't one whole edition: a table was edited, so they don't add up to 92f8ed2f",
    )

    write_old_settings("clinic", "d62f4e77", [
      "to internet  via dam  NO SAFE BACKUP",
      "to bazaar    via dam  NO SAFE BACKUP",
      "to dam       via dam  NO SAFE BACKUP",
    ])
    expect_refusal(
      "--from old now out",
      1,
      "old isn't one whole edition: bazaar has edition 92f8ed2f, but clinic has d62f4e77",
    )

    write_old_settings("clinic", "92f8ed2f", [
      "to internet  via bazaar  backup dam",
      "to bazaar    via bazaar  backup dam",
      "to dam       via bazaar  backup dam",
    ])
    expect run_command("--from old now out").stdout
      .contains("Visits from edition 92f8ed2f to d62f4e77")
  })
}
