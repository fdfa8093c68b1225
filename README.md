# Village Relay Settings

`relays` reads one file that describes a valley's radio network. For each site it writes:

- **settings/SITE.conf**, with the preferred neighbor and a backup for every destination
- **cards/SITE.txt**, a repair card to print, which says which villages lose service if the site goes dark

## Build and run

    stet build -o tmp/relays
    tmp/relays examples/valley.txt tmp/january

This prints:

    Wrote the settings and repair cards for 7 sites, edition 985872e5.
    Routes: 24 with a backup, 25 with no safe backup, 0 unreachable.

The folder has to be new or empty, so old and new settings are never mixed. Every file in it has the
same *edition*, which changes when any relay's table does. **Give all the relays the same edition,**
since tables from different editions can loop together.

The exit code is 1 for mistakes in the valley's file, which are listed with their lines, 2 for a wrong
command line or a file that can't be read, and 3 if the folder can't be written.

## Describe a valley

    # Lines can come in any order.
    site bazaar
    site ridge
    gateway bazaar
    link bazaar ridge 90%
    serves ridge Deurali, Upper Tal
    note ridge Pema at the tea house has the key.

| Line | Meaning |
|-|-|
| `site NAME` | A site with one relay. Its name is one word, in any script. |
| `gateway SITE` | The site has an uplink to the internet. A valley needs at least one. |
| `link SITE SITE QUALITY%` | A two-way radio link, and the share of packets that cross it at the first try, from 1% to 100%. |
| `serves SITE VILLAGE, …` | Villages that connect to the site. A village may be served by several. |
| `note SITE TEXT` | A line for the site's card. |

## Read the results

These lines are from settings/clinic.conf:

    to internet  via school  backup ridge
    to dam       via ridge   backup school
    to school    via school  NO SAFE BACKUP

A gateway reaches the internet `by uplink`, and a destination that no links lead to is `UNREACHABLE`.
The preferred path is the one that needs the fewest transmissions, so a 50% link counts as two perfect
ones.

A backup is safe if its own best path avoids the relay that uses it, and if traffic also can't come
back through other relays' backups while the preferred neighbor is dark. That rules out loops when any
one site, link or uplink fails. **If several fail at once, backups can still loop.** Add `--strict` to
rule that out too. It lists only backups that are nearer to the destination, so there are fewer, and
one dark site may cut off more villages.

This is from cards/ridge.txt:

    IF THIS SITE GOES DARK, THESE VILLAGES LOSE SERVICE
    - Deurali (served from this site)
    - Gompa Gaun (replies to it stop at dam)

A village has service if, for one of its sites, the tables carry traffic to a gateway and the replies
back. So a village can be on a card even though radio links still lead to it.

## What's proved, and what's tested

These are proved for the tables that the program computes, for every network:

- Following the preferred hops reaches the destination, and never visits a relay twice.
- A destination is unreachable only if no chain of links leads to it, and no chain is cheaper than the
  preferred path.
- A backup is a linked neighbor other than the preferred one, and its best path avoids the relay that
  uses it.
- With any one site, link or uplink down, traffic never visits a relay twice. With `--strict`'s rule,
  that holds however many are down.
- A relay goes without a backup only if every neighbor fails the program's test for a safe one. That
  this test refuses no more than it should is only tested.

Reading the valley's file, turning quality into cost, choosing among safe backups, finding the villages
that lose service and writing the files are only tested. test/follow_the_files.py forwards packets
through the written settings of generated valleys, and checks the rules above and the cards against
what happens. Simulated kills, power cuts and disk failures test that the folder is whole or absent.
Site numbers' ranges and the sums of costs are checked at run time.

A valley of 1,000 sites takes from 2 to 10 seconds, depending on its shape.
