# Notes

## Open questions for the owner
None.

## Rules that must always hold
1. Following the preferred hops reaches the destination, and never visits a relay twice.
2. A backup is listed only if its own best path avoids the relay that is using it.
3. When a site, a link or an uplink fails, one edition's tables never send traffic round in a loop.
   With `--strict`, they never do however many fail.
4. A destination with no safe backup is plainly marked, and a safe backup is never overlooked.
5. A site's card names exactly the villages that lose service when that site goes dark.
6. Nobody carries a half-written or mixed set of settings up a mountain.
7. Taken in the listed order, no step of the visits starts a loop, breaks a working route or cuts off a
   village. That includes a step that `--first` asks for.
8. After the last step, every relay holds exactly its new table, and nobody has walked to a relay whose
   table didn't change.
9. OLD, the folder that `--from` names, is never altered.
10. A visit moves up the list only when `--first` asks for it. That option changes only the order, and
    never who is visited or what table they get.
11. A folder has strict.txt exactly when it was written with `--strict`.
12. The visits warn of a rename exactly when the run both retires a site and adds one. They warn about
    `--strict` exactly when OLD has strict.txt and the option isn't given. Each warning is both saved and
    printed, and changes nothing else.

## Other rules that a user would notice

### The valley's file
- The file is UTF-8, and its lines end with LF or CR LF. Any other line break inside a line is a mistake,
  even in a comment.
- Names of sites and villages match whatever their case, and whatever invisible characters they have,
  such as joiners.
- A site's name has letters, digits, `_` and `-`, can't start with `-`, and can't be `internet`.
- The commas of Urdu, Chinese and Newa separate villages, as `,` does. Any other mark, such as `;` or
  Tibetan's `།`, is part of a name.
- A line with a missing name or a misplaced `#` among its villages gets one message. Otherwise each
  village's name that's a mistake gets its own. An invisible character can't stand for a letter or hide a
  last `.`.
- A repeated site or link is a mistake, and so is a link from a site to itself. A repeated `gateway` or
  `serves` isn't.
- A site with no links to a gateway still gets its files, with a warning. A village that never has
  service gets a warning, and is on no card. A valley with no villages gets a warning too.

### Paths and backups
- Between equally cheap paths, a relay prefers the neighbor that's nearer to the destination, and then
  the one whose name comes first. The order of the file's lines never changes a table.
- All uplinks count as equally good, and traffic between two sites never goes through the internet.
- A gateway's backup for the internet is a neighbor whose best path leads to another gateway. With
  `--strict`, it can only be a gateway that it links to directly.
- Relays choose their backups in turn, the farthest from the destination first, and each takes the
  cheapest that's open to it then. Backups that get traffic through while the preferred neighbor is dark
  are chosen before those that only cover a lost link. So of two relays that prefer the same neighbor,
  and can't both have the other as a backup, it's usually the farther one that does.
- A backup costs the relay's link to it plus its own best path. Between equally cheap backups, and
  between equally distant relays that are waiting to choose, the name that comes first wins.
- With `--strict`, of two equally distant relays, the one whose name comes first counts as nearer.

### The command line and the folders
- `--help` prints the help and exits with 0, even if it's given twice.
- An empty folder has to be given by its own name. `.` and a link to a folder are refused.
- Each settings file in OLD has to be named after its relay, and keep its lines in their order. A `#`
  anywhere starts a comment there, and a byte-order mark is ignored.
- An OLD that can be read but has no settings gives the exit code 1. A card that's there but can't be
  read gives 2, and a FOLDER inside OLD gives 3.

### The visits
- A change to just the case or the invisible characters of a site's name needs no visit, though it makes
  a new edition.
- Adding or retiring a site changes every relay's destinations, so every relay is visited.
- Between visits, a relay drops traffic if its preferred way and its backup are both down. A new gateway
  doesn't use its uplink until its visit. Traffic for a retired site isn't a route.
- There's no warning of a loop or a lost service that's there before the first visit.
- `--first` is refused if its visit would do any harm, even if it would also bring a village back, and
  even if no other single visit is safe.
- Old and new cards are compared byte for byte, apart from the edition in the heading. So a card whose
  line endings were changed is reprinted.
