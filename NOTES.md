# Notes

## Open questions for the owner
1. **The spec's rule for a backup can loop, so ours is stricter.** Say that A and B both prefer E, and
   each is the other's backup. Each one's best path avoids the other, as the spec asks. But when E
   goes dark, they pass traffic back and forth. The spec also says that backups can't loop, so we
   list only one of those two, and mark the other relay as having no safe backup.
2. **Should backups be safe when several things fail at once?** In a ring, the two relays on the far
   side back each other up. That saves their villages when either side fails, but they loop if both
   sides do. We keep such backups, since ruling them out costs service in the commoner case.
3. **Which format do the relays read?** The spec names no firmware, so the settings are plain text.

## Rules that must always hold
1. Following the preferred hops reaches the destination, and never visits a relay twice.
2. A backup is listed only if its own best path avoids the relay that is using it.
3. When a site, a link or an uplink fails, traffic never goes round in a loop.
4. A destination with no safe backup is plainly marked, and a safe backup is never overlooked.
5. A site's card names exactly the villages that lose service when that site goes dark.
6. Nobody carries a half-written or mixed set of settings up a mountain.
