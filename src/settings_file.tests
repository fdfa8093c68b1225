import ./valley

const sample = """
  site bazaar
  site pass
  site ridge
  site island
  gateway bazaar
  gateway pass
  link bazaar ridge 90%
  link ridge pass 70%
  link bazaar pass 20%
  """

// For the destination ridge, bazaar and pass could loop if each had the other. Pass is farther.
test "a relay's file has a line for the internet and for every other site" {
  expect text(Plan(valley.parse(sample)), "0badcafe", 0) == """
    # Use a backup only while this relay's own link to the preferred neighbor (or its uplink) is down.
    # Never use it for a fault further on, or traffic may loop. With no safe backup, drop the traffic.
    # Every relay needs the same edition, or traffic may loop.
    relay bazaar
    edition 0badcafe

    to internet  by uplink    backup pass
    to island    UNREACHABLE  NO SAFE BACKUP
    to pass      via ridge    backup pass
    to ridge     via ridge    NO SAFE BACKUP

    """
}

test "a reachable destination with no safe backup is marked" {
  lines = text(Plan(valley.parse(sample)), "0badcafe", 3).lines()
  expect lines.has("to internet  via bazaar   backup pass")
  expect lines.has("to bazaar    via bazaar   NO SAFE BACKUP")
}
