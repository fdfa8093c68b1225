# Village Relay Settings

`relays` reads one file that describes a valley's radio network. For each site it writes:

- **settings/SITE.conf**, with the preferred neighbor and a backup for every destination
- **cards/SITE.txt**, a repair card to print, which says which villages lose service if the site goes dark

## Build and run

    stet build -o tmp/relays
    tmp/relays examples/valley.txt tmp/january

This prints:

    Wrote the settings and repair cards for 7 sites, edition 985872e5.
    Routes: 24 with a backup, 25 with no safe backup, 0 unreachable.

The folder has to be new or empty, so old and new settings are never mixed. All its settings and cards
have the same *edition*, a code that's worked out from all the relays' tables. Two different sets of
tables have about one chance in four billion of sharing one. **Tables from different editions can loop
together,** so [plan the visits](#plan-the-visits-after-a-change) when you change edition, and keep the
folder for next time.

The exit code is 1 for mistakes in the valley's file, which are listed with their lines, or an OLD that
isn't one whole edition. It's 2 for a wrong command line, such as one that gives an option twice, a
`--first` that's refused or a file that can't be read, and 3 if the folder can't be written.

## Describe a valley

    # Lines can come in any order.
    site bazaar
    site ridge
    gateway bazaar
    link bazaar ridge 90%
    serves ridge Deurali, Upper Tal
    note ridge Pema at the tea house has the key.

| Line | Meaning |
|-|-|
| `site NAME` | A site with one relay. Its name is one word, in any script. |
| `gateway SITE` | The site has an uplink to the internet. A valley needs at least one. |
| `link SITE SITE QUALITY%` | A two-way radio link, and the share of packets that cross it at the first try, from 1% to 100%. |
| `serves SITE VILLAGE, …` | Villages that connect to the site. A village may be served by several, so give two villages of the same name different ones, such as Upper and Lower Deurali. |
| `note SITE TEXT` | A line for the site's card. |

A comment starts with a `#` that begins a line or stands alone. It can't follow a `serves` or a `note`, so
put it on a line of its own there. In a village's name, a digit has to follow a `#`, as in `Ward #3`.

Every comma in a `serves` starts a new village, so write each name in full: `Ward 1, Ward 2`, and not
`Ward 1,2`. A village's name is a mistake if it has no letter of any script, has unequal numbers of `(`
and `)`, or ends in `.` or `।`. `Tal (upper)`, `Ward No. 4` and `वडा ३` are all good. **Other slips can't
be caught,** and can make a card wrong. If you write both `वडा ३` and `वडा 3`, they count as two villages.

## Read the results

These lines are from settings/clinic.conf:

    to internet  via school  backup ridge
    to dam       via ridge   backup school
    to school    via school  NO SAFE BACKUP

A gateway reaches the internet `by uplink`, and a destination that no links lead to is `UNREACHABLE`.
The preferred path is the one that needs the fewest transmissions, so a 50% link counts as two perfect
ones.

**A relay must use a backup only while it can't reach the preferred neighbor itself,** or for a gateway,
while its own uplink is down. Relays that switch because of a fault further along can loop.

A backup is safe if its own best path avoids the relay that uses it, and if traffic also can't come
back through other relays' backups while the preferred neighbor is dark. That rules out loops when any
one site, link or uplink fails. **If several fail at once, backups can still loop.** Add `--strict` to
rule that out too. It lists only backups that are nearer to the destination, so there are fewer, and
one dark site may cut off more villages. A folder that's written with `--strict` also gets
**strict.txt**, which says so.

A backup always covers the loss of the link, but its path may still need the preferred neighbor. So go by
that neighbor's card to see who loses service when it's dark.

This is from cards/ridge.txt:

    IF THIS SITE GOES DARK, THESE VILLAGES LOSE SERVICE
    - Deurali (served from this site)
    - Gompa Gaun (replies to it stop at dam)

A village has service if, for one of its sites, the tables carry traffic to a gateway and the replies
back. So a village can be on a card even though radio links still lead to it.

## Plan the visits after a change

Give `--from OLD`, where OLD is the folder that the relays were last set up from. Say that clinic gets
an uplink, so changed.txt is the example with the line `gateway clinic` added:

    tmp/relays --from tmp/january changed.txt tmp/february

The new folder has the same settings and cards as usual, and also **visits.txt**, which is printed too:

    Visits from edition 985872e5 to a8656115:
    1. clinic
    2. dam
    3. pass
    4. ridge
    5. school
    No visit needed: bazaar, gompa
    Retired: none
    Cards to reprint: bazaar, clinic, dam, pass, ridge, school

A relay is visited if its destinations, hops or backups have changed. **One that needs no visit keeps its
old edition's label,** though its table is the new edition's too. So labels on relays and cards may
differ, and the next run's OLD is still the newest folder, once all its visits are made. A site that OLD
lacks is marked `(new)`, and one that only OLD has is retired. A card is reprinted if its site is visited,
or if OLD's card is missing or differs in more than its edition.

**Make the visits in the listed order.** Each is the first by name that breaks no working route, starts
no loop and cuts off no village. If no single visit is safe, the last step lists all the remaining relays
after `At the same time:`. Traffic may loop or be lost until all of those are done.

**The order assumes no further fault during the visits.** It also takes the valley to be as its file
describes from the start: any other site, link or uplink is already down, and a new site is dark until
its visit. `--strict` governs only the new tables.

**Don't rename a working site.** The file can't tell a rename from a move, so the old name counts as
retired and the new one as dark until its visit. The listed order can then cut off that site's villages,
and any that depend on it. Keep the old name, and put the new one in a note, as in
`note school Now called Shala.` Whenever a run both retires a site and adds one, this follows
`Cards to reprint`, and the exit code is still 0:

    Warning: if a working site was only renamed, this order can cut off its villages. Keep its old name.

A rename may get no warning if a name is reused, as when two sites swap theirs.

**Give `--strict` on every run if you want to keep it.** If OLD has a strict.txt and the option is left
out, the visits end with this line, even if no table changes. The exit code is still 0.

    Warning: the old edition was written with --strict, and this one wasn't.

A strict folder from before there was a strict.txt still works as OLD, but gets no warning.

OLD's settings have to be one whole edition, as it was written. If a file is missing, malformed, edited
or from another edition, nothing is written. Comments, spacing and line endings don't matter. Nor do files
in settings/ that don't end in `.conf`, or whose names start with `.`, such as the `._clinic.conf` that a
Mac leaves on a memory stick. Any other stray `.conf` there is refused. OLD is never altered, so the new
folder can't be inside it.

## Choose the first visit

Add `--first SITE` to `--from` to make that site's visit step 1. Say that the link from bazaar to dam has
fallen since [tmp/january was written](#build-and-run), and you want to start at school:

    grep -v 'link bazaar dam' examples/valley.txt > tmp/fallen.txt
    tmp/relays --from tmp/january --first school tmp/fallen.txt tmp/march

The visits would usually go clinic, pass, ridge, dam, school, bazaar. Now they are:

    Visits from edition 985872e5 to ed80c7fb:
    1. school
    2. bazaar
    3. clinic
    4. pass
    5. ridge
    6. dam
    No visit needed: gompa
    Retired: none
    Cards to reprint: bazaar, clinic, dam, pass, ridge, school

The later steps are chosen as usual, starting from how that visit leaves the valley, so their order may
change too. Nothing else does. If SITE needs no visit, the option has no effect.

**A visit that isn't safe to make first is refused,** and nothing is written. Here `--first dam` is
refused, since dam's new table sends traffic to ridge, whose old one sends it back. Choose another site,
or leave the option out. A site that the valley's file lacks, such as a retired one, is refused too.

## What's proved, and what's tested

The proofs cover every valley, from the point where its file has been read. They're about runs that
finish, and don't show that a run can't crash. They assume that relays use their backups only as
described above and, except for the visits, that every relay's table is the one in the same edition.

**The tables**

- Each table is the one for its own destination, and is strict exactly when `--strict` is given.
- Following the preferred hops reaches the destination, and never visits a relay twice.
- A destination is unreachable only if no chain of links leads to it, and no chain is cheaper than the
  preferred path. A link's cost is 100,000 divided by its quality, rounded.
- A backup is a linked neighbor other than the preferred one, and its best path avoids the relay that
  uses it.
- With any one site, link or uplink down, traffic never visits a relay twice, and never enters the dark
  site or crosses the lost link. With `--strict`, it never visits a relay twice however many are down.
- A relay that has a route goes without a backup only if each other neighbor's best path leads back
  through it, or that neighbor would make a loop under some single fault, given the other relays'
  backups. With `--strict`, a neighbor is also ruled out if it isn't nearer to the destination.
- Going by the backup costs no more than going by any neighbor whose best path avoids both the relay and
  its preferred neighbor. With `--strict`, only nearer neighbors count.

A backup isn't always the cheapest safe one, since relays choose in turn and favor those that get round a
dark site. That choosing, and how ties are broken, are only tested, against plain models. So is that a
backup gets traffic through when the link is lost.

**The settings**

- A relay's settings have one row for the internet and one for each other site. Each row names its
  table's hop and backup, and says `NO SAFE BACKUP` exactly when the table has none.

Lining the rows up in columns is left to a library, and is only tested.

**The cards**

- The list that's made for a card has exactly the villages that have service with everything working,
  but not while its site is dark, going by where the tables take traffic and replies.
- A village only counts as having service if a chain of working links joins one of its sites to a
  gateway. With everything working, any such chain is enough.

Laying that list out on the page and the card's other sections are only tested. So is the reason beside
each village, such as "replies to it stop at dam", though the search for that relay is proved.

**The visits**

These start from OLD's tables once they've been read and their sites matched with the valley's. They
assume that every relay holds its table from OLD until its visit, that the valley is already as its file
describes, and that nothing else fails during the visits.

- No step stops a route from delivering, makes one loop that didn't, or takes a village's service away.
  That includes the visit that `--first` asks for. For `At the same time:`, it holds only once all of
  those relays are done.
- If the site that `--first` names needs a visit, that visit is step 1, unless it would break the rule
  above. Then, and only then, it's refused as unsafe. Without `--first`, no visit is moved up.
- Every other single visit is the first safe one by name. Relays only go together if none of them can
  safely go next, though another order of the earlier steps might have avoided that.
- With or without `--first`, a relay gets exactly one visit if its destinations, hops or backups have
  changed, and otherwise none. So after the last step, every relay holds its new table.
- The text of the visits has the warning about renaming whenever a site is retired and another is new. It
  ends with the one about `--strict` whenever OLD was found to be strict and the new tables aren't.

Reading OLD, checking that it's one whole edition, matching and sorting names, finding the new and retired
sites, and writing out the steps and the three lists under them are only tested. So are finding the site
that `--first` names, that a refusal writes nothing, and that the option leaves the settings, the cards
and the lists as they are. It's also only tested that OLD's strict.txt is found, that neither warning
appears at other times, and that the same text is printed and saved. test/follow_the_visits.py compares
visits.txt with a slow model on 450 generated changes, with and without `--first`.

**The folder**

- Files are only written by one call that saves a whole folder, and that call is told to sync it and not
  to replace one that has files. All the settings and cards are made from the same tables, and are
  given their edition.
- With `--from`, that call is only made after a check has found the new folder to be outside OLD.
- A folder that's saved is given a strict.txt exactly when `--strict` is given. Its one line is only tested.

That the folder is then whole or absent is tested by simulated kills, power cuts and disk failures. That
every site gets both files, each with its own text, is only tested. So is the edition: the tests make
every change to one hop or backup in a small valley, and compare 1,458 plans for valleys of four sites.

**The rest**

Reading the valley's file is only tested, except that every link, gateway and village is proved to
refer to a site that exists. Refusing a repeated option, the summary and the warnings about the valley
are only tested. test/follow_the_files.py, which shares no code with the program, forwards packets
through the written settings of generated valleys, and checks the routes, the cards and the summary
against what happens. Indexes and the sums of costs are checked at run time.

A valley of 200 sites takes a second or less, or 3 to 6 seconds if every site links to every other.
`--from` added under half a second to each one that we tried, even with every relay to visit. One of 1,000
sites with a few links each takes up to about 20 seconds, depending on its shape and the computer, and
minutes if every site links to every other.
