# Notes

## Open questions for the owner
None.

## Rules that must always hold
1. Following the preferred hops reaches the destination, and never visits a relay twice.
2. A backup is listed only if its own best path avoids the relay that is using it.
3. When a site, a link or an uplink fails, one edition's tables never send traffic round in a loop.
   With `--strict`, they never do however many fail.
4. A destination with no safe backup is plainly marked, and a safe backup is never overlooked.
5. A site's card names exactly the villages that lose service when that site goes dark.
6. Nobody carries a half-written or mixed set of settings up a mountain.
7. Taken in the listed order, no step of the visits starts a loop, breaks a working route or cuts off a
   village. That includes a step that `--first` asks for.
8. After the last step, every relay holds exactly its new table, and nobody has walked to a relay whose
   table didn't change.
9. OLD, the folder that `--from` names, is never altered.
10. `--first` changes only the order of the visits, never who is visited or what table they get.
11. No visit moves up the list unless `--first` asks for it.
12. The visits warn of a rename exactly when the run both retires a site and adds one. They warn about
    `--strict` exactly when OLD has strict.txt and the option isn't given. Each warning is in visits.txt
    as well as printed, and never changes the settings, the cards, the edition or the steps.
13. A folder has strict.txt exactly when it was written with `--strict`.

## Other rules that a user would notice
- The rule for a backup is stricter than the spec's. If two relays prefer the same neighbor, only one
  can have the other as its backup, since they'd loop while that neighbor is dark.
- A link costs 100,000 divided by its quality in percent, rounded to the nearest whole number.
- Between equally cheap paths, a relay prefers the neighbor that's nearer to the destination, and then
  the one whose name comes first. The order of the file's lines never changes a table.
- All uplinks count as equally good, and traffic between two sites never goes through the internet.
- A gateway's backup for the internet is a neighbor whose best path leads to another gateway. With
  `--strict`, it can only be a gateway that it links to directly.
- A backup that gets traffic through while the preferred neighbor is dark beats one that only covers a
  lost link. Relays choose in turn, the farthest from the destination first, and each takes the
  cheapest that's open to it then. So if only one of two relays can have the other, it's usually the
  farther one.
- A backup costs the relay's link to it plus its own best path. Between equally cheap backups, and
  between equally distant relays that are waiting to choose, the name that comes first wins.
- With `--strict`, of two equally distant relays, the one whose name comes first counts as nearer.
- A site with no links to a gateway still gets its files, with a warning. A village that never has
  service gets a warning, and is on no card. A valley with no villages gets a warning too.
- Names of sites and villages match whatever their case, and whatever invisible characters they have,
  such as joiners. A site's name has letters, digits, `_` and `-`, can't start with `-`, and can't be
  `internet`.
- Villages are separated by `,`, or by the comma of Urdu, Chinese or Newa. Any other mark, such as `;`
  or Tibetan's `།`, is part of a name.
- Each village's name that's a mistake is listed, even if a line has several. Invisible characters don't
  count, so one can't stand for a letter or hide a last `.`.
- A repeated site or link is a mistake, and so is a link from a site to itself. A repeated `gateway` or
  `serves` isn't.
- A comment starts with `#` at the start of a line, or with a `#` that stands alone. On a `serves` or
  `note` line, a `#` that stands alone is a mistake. In a village's name, a digit has to follow a `#`.
- The file is UTF-8, and its lines end with LF or CR LF. Any other line break inside a line is a mistake,
  even in a comment.
- `--help` prints the help and exits with 0, even if it's given twice.
- An empty folder has to be given by its own name. `.` and a link to a folder are refused.
- OLD's settings are the `.conf` files directly in OLD/settings, unless their names start with `.`. Each
  has to be named after its relay, and keep its lines in their order. A `#` anywhere starts a comment
  there, and a byte-order mark is ignored.
- An OLD that can be read but has no settings isn't a whole edition, so the exit code is 1. A card that's
  there but can't be read gives 2.
- A FOLDER inside OLD is refused with exit code 3, since it would alter OLD.
- A change to just the case or the invisible characters of a site's name needs no visit, though it makes
  a new edition. Any other change of name retires one site and adds another.
- Adding or retiring a site changes every relay's destinations, so every relay is visited.
- Between visits, a relay drops traffic if its preferred way and its backup are both down. A new gateway
  doesn't use its uplink until its visit. Traffic for a retired site isn't a route.
- There's no warning of a loop or a lost service that's there before the first visit.
- `--first` is refused if its visit would do any harm, even if it would also bring a village back, and
  even if no other single visit is safe.
- Old and new cards are compared byte for byte, apart from the edition in the heading. So a card whose
  line endings were changed is reprinted.
