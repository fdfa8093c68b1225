# Notes

## Open questions for the owner
1. **The spec's rule for a backup can loop, so ours is stricter.** Say that A and B both prefer E, and
   each is the other's backup. Each one's best path avoids the other, as the spec asks. But when E
   goes dark, they pass traffic back and forth. The spec also says that backups can't loop, so we
   list only one of those two, and mark the other relay as having no safe backup.
2. **Should `--strict` be the default?** In a ring, the two relays on the far side back each other up.
   That saves their villages when either side fails, but they loop if both sides do. Two gateways
   that back each other up likewise loop if both uplinks fail. We keep such backups, since ruling
   them out costs service in the commoner case of one fault. `--strict` rules them out. In
   examples/valley.txt, 5 of the 21 pairs of dark sites cause a loop. `--strict` has none, but then three
   more villages lose service to one dark site.
3. **Which format do the relays read?** The spec names no firmware, so the settings are plain text.
   Whichever it is has to switch to a backup on the state of its own link, and not of the whole path.
4. **Can two villages have the same name?** We take them for one village with two sites. So with
   `serves a Deurali` and `serves b Deurali`, neither card lists Deurali, and there's no warning. The
   other way round, a misspelled name is a second village. Declaring villages, as sites are, would
   catch both, but every file would need more lines.
5. **Should a village lose service while radio links still lead to it?** In examples/valley.txt, Gompa
   Gaun does when ridge is dark, though pass links to clinic. The spec's rule allows dam no backup for
   the replies. Saving it would take tunnels, or tables that change after a fault.
6. **Should a card have an edition of its own?** The edition covers just the tables. After a change to
   villages or notes alone, relays need no visit, but an outdated card looks as current as a new one.

## Rules that must always hold
1. Following the preferred hops reaches the destination, and never visits a relay twice.
2. A backup is listed only if its own best path avoids the relay that is using it.
3. When a site, a link or an uplink fails, traffic never goes round in a loop. With `--strict`, it
   never does however many fail.
4. A destination with no safe backup is plainly marked, and a safe backup is never overlooked.
5. A site's card names exactly the villages that lose service when that site goes dark.
6. Nobody carries a half-written or mixed set of settings up a mountain.

## Other rules that a user would notice
- A link costs 100,000 divided by its quality in percent, rounded to the nearest whole number.
- Between equally cheap paths, a relay prefers the neighbor that's nearer to the destination, and then
  the one whose name comes first. The order of the file's lines never changes a table.
- All uplinks count as equally good, and traffic between two sites never goes through the internet.
- A gateway's backup for the internet is a neighbor whose best path leads to another gateway. With
  `--strict`, it can only be a gateway that it links to directly.
- A backup that gets traffic through while the preferred neighbor is dark beats one that only covers a
  lost link. Relays choose in turn, the farthest from the destination first, and each takes the
  cheapest that's open to it then. So if only one of two relays can have the other, it's usually the
  farther one.
- A backup costs the relay's link to it plus its own best path. Between equally cheap backups, and
  between equally distant relays that are waiting to choose, the name that comes first wins.
- With `--strict`, of two equally distant relays, the one whose name comes first counts as nearer.
- A site with no links to a gateway still gets its files, with a warning. A village that never has
  service gets a warning, and is on no card. A valley with no villages gets a warning too.
- Names of sites and villages match whatever their case, and whatever invisible characters they have,
  such as joiners. A site's name has letters, digits, `_` and `-`, can't start with `-`, and can't be
  `internet`.
- Villages are separated by `,`, or by the comma of Urdu, Chinese or Newa. Any other mark, such as `;`
  or Tibetan's `།`, is part of a name.
- A repeated site or link is a mistake, and so is a link from a site to itself. A repeated `gateway` or
  `serves` isn't.
- A comment starts with `#` at the start of a line, or with a `#` that stands alone. On a `serves` or
  `note` line, a `#` that stands alone is a mistake. In a village's name, a digit has to follow a `#`.
- The file is UTF-8, and its lines end with LF or CR LF. Any other line break inside a line is a mistake,
  even in a comment.
- An empty folder has to be given by its own name. `.` and a link to a folder are refused.
