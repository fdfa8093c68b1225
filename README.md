# Village Relay Settings

`relays` is a command for the volunteers who look after a Himalayan valley's radio network. The relays
pass internet traffic from one to the next to reach the villages. A relay with the wrong settings can send
traffic round in a loop, and mending it may mean half a day's walk, so the settings have to be right
before anyone sets out.

You describe the valley's sites, links, gateways and villages in one file. The command then writes a
folder with two files for each site:

- **settings/SITE.conf** is the relay's forwarding table. For every destination, it gives the preferred
  neighbor, and a backup if there's a safe one.
- **cards/SITE.txt** is a repair card to print. It says which villages lose service if the site goes dark.

When the valley changes, the command also works out which relays to visit, and a safe order for the visits.

## Build and run

You need the Stet toolchain. Run the commands on this page in order, from the top of the project. These
two build the program, and write the files for [an example valley](examples/valley.txt):

    stet build -o tmp/relays
    tmp/relays examples/valley.txt tmp/january

The second one prints:

    Wrote the settings and repair cards for 7 sites, edition 985872e5.
    Routes: 24 with a backup, 25 with no safe backup, 0 unreachable.

The folder has to be new or empty, so old and new settings are never mixed. All its settings and cards
have the same *edition*, a code that's worked out from all the relays' tables. Two different sets of
tables have about one chance in four billion of sharing one. **Tables from different editions can loop
together,** so [plan the visits](#plan-the-visits-after-a-change) when you change edition, and keep the
folder for next time.

| Exit code | Meaning |
|-|-|
| 0 | The folder was written, though there may be warnings. |
| 1 | The valley's file has mistakes, which are listed with their lines, or the folder that `--from` names isn't one whole edition. |
| 2 | The command line is wrong, as when an option is given twice. Or `--first` is refused, or a file can't be read. |
| 3 | The folder can't be written. |
| 101 | The program crashed or its output was lost. **If the summary can't be printed, the folder is still saved.** |

## Describe a valley

A valley's file has one fact on each line:

    # Lines can come in any order.
    site bazaar
    site ridge
    gateway bazaar
    link bazaar ridge 90%
    serves ridge Deurali, Upper Tal
    note ridge Pema at the tea house has the key.

| Line | Meaning |
|-|-|
| `site NAME` | A site with one relay. Its name is one word, in any script. |
| `gateway SITE` | The site has an uplink to the internet. A valley needs at least one. |
| `link SITE SITE QUALITY%` | A two-way radio link, and the share of packets that cross it at the first try, from 1% to 100%. |
| `serves SITE VILLAGE, …` | Villages that connect to the site. A village may be served by several, so give two villages of the same name different ones, such as Upper and Lower Deurali. |
| `note SITE TEXT` | A line for the site's card. |

A comment starts with a `#` that begins a line or stands alone. It can't follow a `serves` or a `note`, so
put it on a line of its own there. In a village's name, a digit has to follow a `#`, as in `Ward #3`.

Every comma in a `serves` starts a new village, so write each name in full: `Ward 1, Ward 2`, and not
`Ward 1,2`. A village's name is a mistake if it has no letter of any script, has unequal numbers of `(`
and `)`, or ends in `.` or `।`. `Tal (upper)`, `Ward No. 4` and `वडा ३` are all good. **Other slips can't
be caught,** and can make a card wrong. If you write both `वडा ३` and `वडा 3`, they count as two villages.

## Read the results

These lines are from settings/clinic.conf:

    to internet  via school  backup ridge
    to dam       via ridge   backup school
    to school    via school  NO SAFE BACKUP

A gateway reaches the internet `by uplink`, and a destination that no links lead to is `UNREACHABLE`.
The preferred path is the one that needs the fewest transmissions. A link costs 100,000 divided by its
quality, rounded to the nearest whole number, so a 50% link counts as two perfect ones.

**A relay must use a backup only while it can't reach the preferred neighbor itself,** or for a gateway,
while its own uplink is down. Relays that switch because of a fault further along can loop.

A backup is safe if its own best path avoids the relay that uses it, and if traffic also can't come
back through other relays' backups while the preferred neighbor is dark. That rules out loops when any
one site, link or uplink fails. **If several fail at once, backups can still loop.** Add `--strict` to
rule that out too. It lists only backups that are nearer to the destination, so there are fewer, and
one dark site may cut off more villages. A folder that's written with `--strict` also gets
**strict.txt**, which says so.

A backup always covers the loss of the link, but its path may still need the preferred neighbor. So go by
that neighbor's card to see who loses service when it's dark. A backup isn't always the cheapest safe one,
since relays choose in turn and favor those that get round a dark site.

This is from cards/ridge.txt:

    IF THIS SITE GOES DARK, THESE VILLAGES LOSE SERVICE
    - Deurali (served from this site)
    - Gompa Gaun (replies to it stop at dam)

A village has service if, for one of its sites, the tables carry traffic to a gateway and the replies
back. So a village can be on a card even though radio links still lead to it.

## Plan the visits after a change

Give `--from OLD`, where OLD is the folder that the relays were last set up from. Say that clinic gets
an uplink, so you add a line to the valley's file:

    cp examples/valley.txt tmp/changed.txt
    echo 'gateway clinic' >> tmp/changed.txt
    tmp/relays --from tmp/january tmp/changed.txt tmp/february

The new folder has the same settings and cards as usual, and also **visits.txt**, which is printed too:

    Visits from edition 985872e5 to a8656115:
    1. clinic
    2. dam
    3. pass
    4. ridge
    5. school
    No visit needed: bazaar, gompa
    Retired: none
    Cards to reprint: bazaar, clinic, dam, pass, ridge, school

A relay is visited if its destinations, hops or backups have changed. **One that needs no visit still
shows its old edition,** though its table is the new edition's too. So the editions on relays and cards may
differ, and the next run's OLD is still the newest folder, once all its visits are made. A site that OLD
lacks is marked `(new)`, and one that only OLD has is retired. A card is reprinted if its site is visited,
or if OLD's card is missing or differs in more than its edition.

**Make the visits in the listed order.** Each is the first by name that breaks no working route, starts
no loop and cuts off no village. If no single visit is safe, the last step lists all the remaining relays
after `At the same time:`. Traffic may loop or be lost until all of those are done. Another order of the
earlier steps might have avoided that, but the command doesn't look for one.

**A second change can't be planned until the first one's visits are done.** The command takes every relay
to hold its table from OLD. Before then, a relay that hasn't been visited can be listed under
`No visit needed`.

**The order assumes no further fault during the visits.** It also takes the valley to be as its file
describes from the start: any other site, link or uplink is already down, and a new site is dark until
its visit. `--strict` governs only the new tables.

**Don't rename a working site.** The file can't tell a rename from a move, so the old name counts as
retired and the new one as dark until its visit. The listed order can then cut off that site's villages,
and any that depend on it. Keep the old name, and put the new one in a note, as in
`note school Now called Shala.` Whenever a run both retires a site and adds one, this follows
`Cards to reprint`, and the exit code is still 0:

    Warning: if a working site was only renamed, this order can cut off its villages. Keep its old name.

A rename may get no warning if a name is reused, as when two sites swap theirs.

**Give `--strict` on every run if you want to keep it.** If OLD has a strict.txt and the option is left
out, the visits end with this line, even if no table changes. The exit code is still 0.

    Warning: the old edition was written with --strict, and this one wasn't.

A strict folder from before there was a strict.txt still works as OLD, but gets no warning.

OLD's settings have to be one whole edition, as it was written. If a file is missing, malformed, edited
or from another edition, nothing is written. Comments, spacing and line endings don't matter. Nor do files
in settings/ that don't end in `.conf`, or whose names start with `.`, such as the `._clinic.conf` that a
Mac leaves on a memory stick. Any other stray `.conf` there is refused. OLD is never altered, so the new
folder can't be inside it.

## Choose the first visit

Add `--first SITE` to `--from` to make that site's visit step 1. Say that the link from bazaar to dam has
fallen since [tmp/january was written](#build-and-run), and you want to start at school:

    grep -v 'link bazaar dam' examples/valley.txt > tmp/fallen.txt
    tmp/relays --from tmp/january --first school tmp/fallen.txt tmp/march

The visits would usually go clinic, pass, ridge, dam, school, bazaar. Now they are:

    Visits from edition 985872e5 to ed80c7fb:
    1. school
    2. bazaar
    3. clinic
    4. pass
    5. ridge
    6. dam
    No visit needed: gompa
    Retired: none
    Cards to reprint: bazaar, clinic, dam, pass, ridge, school

The later steps are chosen as usual, starting from how that visit leaves the valley, so their order may
change too. Nothing else does. If SITE needs no visit, the option has no effect.

**`--first` can lead to an `At the same time:` step that the usual order avoids,** and there's no warning.
If you get such a step, try again without the option.

**A visit that isn't safe to make first is refused,** and nothing is written. Here `--first dam` is
refused, since dam's new table sends traffic to ridge, whose old one sends it back. Choose another site,
or leave the option out. A site that the valley's file lacks, such as a retired one, is refused too.

## How long it takes

A valley of 200 sites takes a second or less, or 3 to 6 seconds if every site links to every other.
`--from` added under half a second to each one that we tried, even with every relay to visit. One of 1,000
sites with a few links each takes up to about 20 seconds, depending on its shape and the computer, and
minutes if every site links to every other.

## Run the proofs and the tests

A change has to pass both of these. The second needs Python 3, and takes about a minute.

    stet prove --thorough
    stet test --thorough --scripts

To find your way in the code, start at `run` in src/main.stet, which has the steps of a run. A module's
tests are beside it, those in src/runs/ run the whole command on a simulated machine, and the scripts in
test/ try the built program. [NOTES.md](NOTES.md) has the rules that must always hold, and the finer ones
that this page leaves out.

## What's proved

The proofs cover every valley, once its file has been read. They assume that relays use their backups only
as described above and, except during the visits, all hold one edition's tables. They don't show that a run
finishes or can't crash. Indexes and the sums of costs are checked at run time.

- **The preferred hops** reach the destination without visiting a relay twice, and no path is cheaper. A
  destination is unreachable only if no chain of links leads to it.
- **A backup** is another linked neighbor, whose best path avoids the relay that uses it. With any one site,
  link or uplink down, traffic never loops, enters the dark site or crosses the lost link. With `--strict`,
  it never loops however many are down.
- **No safe backup is overlooked,** given the other relays' backups. Nor does a backup cost more than a
  neighbor whose best path avoids both the relay and its preferred neighbor. With `--strict`, only nearer
  neighbors count for either rule.
- **A relay's settings** have a row for the internet and for each other site. Each names its table's hop
  and backup, and says `NO SAFE BACKUP` exactly when there's none.
- **A card's list of villages** has exactly those that have service with everything working, but not while
  its site is dark. Service needs a chain of working links to a gateway, and with nothing down, any will do.
- **No visit** breaks a working route, starts a loop or cuts off a village, under the assumptions given
  above. For `At the same time:`, that holds once all of those relays are done. A relay gets one visit if its
  table has changed and otherwise none, so in the end every relay holds its new table.
- **The order** starts with the visit that `--first` asks for, if it's needed, and that's refused exactly
  when it's unsafe. Every other single visit is the first safe one by name, and relays only go together if
  none can safely go next.
- **The visits' text** warns of a rename whenever a site is retired and another is new. It warns about
  `--strict` whenever OLD was found to be strict and the new tables aren't.
- **The folder** is written by one call, which is told to sync it and not to replace one that has files,
  and only after a check has found it to be outside OLD. Its settings and cards come from the same tables,
  and are given their edition. The tables are strict, and there's a strict.txt, exactly with `--strict`.

## What's only tested

- **Reading the input** is only tested. That covers the command line, the valley's file, OLD and whether it's
  one whole edition or strict, and matching and sorting names. So it covers finding the new and retired
  sites, and the one that `--first` names. It's proved only that the sites of a valley's links, gateways
  and villages exist.
- **Choosing among safe backups and breaking ties** are compared with plain models. That a backup gets
  traffic through when the link is lost is only tested too.
- **The rest of the wording and layout** is only tested. That covers the settings' columns, a card's page,
  its other sections and the reason beside each village, the written steps and the three lists under them,
  strict.txt's line, the summary and the messages. So is that the visits' warnings appear at no other time,
  and that the same text is printed and saved.
- **The folder is whole or absent** after simulated kills, power cuts and disk failures. Tests also show that
  each site gets its own two files, that a refusal writes nothing, and that `--first` changes only the steps.
- **Different tables get different editions** for every change to one hop or backup in a small valley, and
  among 1,458 plans for valleys of four sites.

Two scripts share no code with the program. test/follow_the_files.py forwards packets through the written
settings of generated valleys, and checks the routes, the cards and the summary against what happens.
test/follow_the_visits.py compares visits.txt with a slow model on 450 generated changes, with and without
`--first`.
