# Reviews

## 2027-01-07, at 8b49d66

**No bug found.** Some cases that could hurt a user are listed below for the owner.

### What was tried
- **Text:** about 50 odd site names (other scripts, joiners, the settings' own keywords, the longest
  that fits), with each that's allowed read back by `--from` and `--first`. Also byte-order marks, UTF-16,
  odd qualities, long notes, and the program's own output given as VALLEY.
- **Folders:** OLD through a link, FOLDER inside OLD by several paths, one edition's folder inside
  another's, and a settings file cut at every byte. Only losing its last newline was accepted. 40 runs
  with a kill sent at different times left the folder whole or absent, and so did 20 races of two runs.
- **Visits:** about 6,000 more generated changes of up to 7 sites agreed with the slow model in
  test/follow_the_visits.py. They were also run with `--first` for each site, and searched for better orders.
- **Size:** 14 shapes of 200 sites took up to about 5 seconds (README.md says about 3 for the densest).
  Two shapes of 1,000 took 8 and 17 seconds, and the first took 19 with `--from`.

### For the owner to decide
"The example" is examples/valley.txt, and january, february and changed.txt are as in README.md.

1. **`--first` can turn single visits into a step that has to be made at the same time, with no warning.**
   Take sites a to e, each serving its own village, with links a-b 50%, b-c 100%, c-d 90% and d-e 10%.
   OLD also has the link a-e 30%, and gateways a and d. The new gateways are b and e. The usual order is
   d, c, b, a, e. `--first e` exits 0 with `1. e` and `2. At the same time: a, b, c, d`. That needs four
   teams, since any one of those visits alone starts a loop, and nothing says that leaving the option out
   avoids it. It follows the ticket, and was rare: 5 of about 27,000 accepted choices. Should it warn?
2. **A second change before the visits are finished can't be planned.** OLD has to be one whole edition.
   Say that only clinic has been given february's table when the link clinic-pass falls. `--from february`
   lists dam, ridge and school under `No visit needed`, though they still hold january's tables.
   `--from january` lists them, but checks its order as if clinic hadn't been visited. README.md says to
   use the newest folder "once all its visits are made", but not what to do before then.
3. **`--first` is refused if that visit isn't safe,** though the ticket makes it step 1 with no exception.
   This is NOTES.md's open question. In the example, with bazaar-school down, both of those sites are
   refused. The message doesn't say which harm applies, or which site would do. But for each fallen link
   in the example, every relay whose visit alone brings a village back was safe to visit first. So it was
   in 1,500 generated valleys of 4 or 5 sites, each with one fallen link.
4. **How villages are typed can make a card wrong, with no warning.** Sites a and b link only to a gateway.
   - `serves a Deurali` and `serves b Deurali`, meant as two villages: neither card lists one.
   - `serves a Kot Ward 1,2` and `serves b Tal Ward 1,2` make one shared village named "2", so a's card
     lists only Kot Ward 1.
   - `serves a Kot, Tal।` and `serves b Tal`: a's card lists "Tal।", which keeps its service through b.
     `वडा ३` and `वडा 3` are two villages as well.
   - `;` and Tibetan's `།` don't separate villages, and in `serves a Tal #2 is seasonal, ask Pema` the
     remark is read as two villages.

   These follow NOTES.md and README.md. Printing the villages that were read would show most of them.
5. **Without `--strict`, two faults at once can loop.** In the example, 5 of the 21 pairs of dark sites
   do, and 5 of the 28 pairs of lost links. With dam and school dark, clinic's internet traffic loops.
   `--from` doesn't mention a loop that's there before the first visit, as with bazaar-dam and
   school-clinic both down. Earlier tickets settled both points.
6. **Taking the first safe name can end in `At the same time:` when single visits would do.** Take sites
   a to e, each serving its own village, with links a-c 50%, a-d 30%, b-c 10%, b-e 30%, c-d 30% and
   d-e 90%, and gateways c and d. Then b-c becomes 30%, b-e 10% and d-e 50%, and the gateways b and e.
   It gives a, b, c and then d and e together, though c, d, e, b, a is safe. It follows the earlier ticket,
   and was rare: 2 of 163 such last steps could have been avoided.
7. **Smaller things.** `--first dam --first pass` ignores dam without saying so. A `._clinic.conf`, as a
   Mac leaves on a USB stick, makes OLD "not one whole edition", though the message names the file. If
   OLD/settings is a link to a folder elsewhere, it exits 2 with advice about package.stet.

## 2027-01-07, a second look, at 77d9d3b

**No bug found.** This review looked where the one above didn't.

### What was tried
- **Earlier folders and respelled names:** 2,000 generated changes, about three quarters with OLD written by
  an earlier build (a6598c2, 082c743 or 66b6ce5). Names were in several scripts, and their case, accents'
  encoding and joiners varied between OLD, VALLEY and `--first`. The steps, the refusals, `No visit needed`
  and `Retired` all agreed with the slow model.
- **Text:** about 135,000 non-ASCII letters, marks and digits were each put in a site's name and a note, and
  read back. 6,000 damaged copies of the example gave no panic, and each accepted one was a good OLD.
- **OLD:** 25 kinds of handling, such as swapped, doubled, relabeled or linked files, other line endings and
  stray files whose names aren't UTF-8. Each was read correctly or refused.
- **The command line and the disk:** other ways to write and order the options, empty arguments, VALLEY from
  a pipe, and limits on file size and open files. A failed save left no folder.
- **Size:** 162 changes to valleys of 200 sites (9 shapes, 6 changes, 3 orders of names), and one valley
  built to make choosing backups slow. The slowest took 6.5 seconds with four running, and 4.6 alone.
- **The visits' assumptions:** the listed steps were followed through valleys that break them (1 and 3 below).
  Taking a spare link out of the file while it still works did no harm in 1,208 generated valleys.

### For the owner to decide
None of these breaks a stated rule. The example, january and february are as above.

1. **Renaming a working site gives an order that cuts off its villages, with no warning.** In the example,
   change every `school` to `shala`, and run `--from january`. It lists bazaar first and `shala (new)`
   seventh. But that relay is still running as school, and bazaar's new table has no row for school, so
   Simal has no service from step 1 until step 7. Renaming ridge to `ridge-top` cuts off Deurali from step 1
   and Gompa Gaun from step 3, both until step 6. The order counts those villages as cut off already, since
   it takes a retired site to be down and a new one to be dark. NOTES.md says that a rename is one of each,
   but README.md doesn't mention renaming, and someone who mends a spelling wouldn't expect an outage of
   days. Should README.md warn of it, or the command when a run both retires and adds a site?
2. **Forgetting `--strict` on a later run undoes it, with no warning.** Write the example with `--strict`,
   and run the same file `--from` that folder without it. It lists five visits, which put in the backups
   that can loop under two faults. No file says whether its edition was strict, so next year's volunteer
   can't look it up, and after a real change those visits wouldn't stand out.
3. **One fault during the visits can loop,** as README.md's assumption allows. On the way from january to
   february, if the link bazaar-dam falls after step 2, internet traffic from dam, ridge, pass and gompa
   loops. Neither edition loops by itself with that link down.
4. **A valley's file that's cut short can give wrong cards.** Drop the example's lines from `serves ridge`
   on. It exits 0 with no warning and the same edition, 985872e5, but ridge's card says `None.` in place of
   Deurali and Gompa Gaun. The summary doesn't count the villages, and only `--from` gives a hint, under
   `Cards to reprint`. Printing the villages that were read, as the first review suggests, would show this too.
5. **Smaller things.** `serves a Tal (upper, lower)` makes the villages "Tal (upper" and "lower)". An empty
   FOLDER that a group shares (mode 2775) comes back as 755. A shell that was inside it sees no files until
   it enters the folder again. If the summary can't be printed, as on a full disk, the folder is saved but
   the exit code is 101, which README.md doesn't list.
