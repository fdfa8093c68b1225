# Reviews

## 2027-01-07, at 8b49d66

**No bug found.** Some cases that could hurt a user are listed below for the owner.

### What was tried
- **Text:** about 50 odd site names (other scripts, joiners, the settings' own keywords, the longest
  that fits), with each that's allowed read back by `--from` and `--first`. Also byte-order marks, UTF-16,
  odd qualities, long notes, and the program's own output given as VALLEY.
- **Folders:** OLD through a link, FOLDER inside OLD by several paths, one edition's folder inside
  another's, and a settings file cut at every byte. Only losing its last newline was accepted. 40 runs
  with a kill sent at different times left the folder whole or absent, and so did 20 races of two runs.
- **Visits:** about 6,000 more generated changes of up to 7 sites agreed with the slow model in
  test/follow_the_visits.py. They were also run with `--first` for each site, and searched for better orders.
- **Size:** 14 shapes of 200 sites took up to about 5 seconds (README.md says about 3 for the densest).
  Two shapes of 1,000 took 8 and 17 seconds, and the first took 19 with `--from`.

### For the owner to decide
"The example" is examples/valley.txt, and january, february and changed.txt are as in README.md.

1. **`--first` can turn single visits into a step that has to be made at the same time, with no warning.**
   Take sites a to e, each serving its own village, with links a-b 50%, b-c 100%, c-d 90% and d-e 10%.
   OLD also has the link a-e 30%, and gateways a and d. The new gateways are b and e. The usual order is
   d, c, b, a, e. `--first e` exits 0 with `1. e` and `2. At the same time: a, b, c, d`. That needs four
   teams, since any one of those visits alone starts a loop, and nothing says that leaving the option out
   avoids it. It follows the ticket, and was rare: 5 of about 27,000 accepted choices. Should it warn?
2. **A second change before the visits are finished can't be planned.** OLD has to be one whole edition.
   Say that only clinic has been given february's table when the link clinic-pass falls. `--from february`
   lists dam, ridge and school under `No visit needed`, though they still hold january's tables.
   `--from january` lists them, but checks its order as if clinic hadn't been visited. README.md says to
   use the newest folder "once all its visits are made", but not what to do before then.
3. **`--first` is refused if that visit isn't safe,** though the ticket makes it step 1 with no exception.
   This is NOTES.md's open question. In the example, with bazaar-school down, both of those sites are
   refused. The message doesn't say which harm applies, or which site would do. But for each fallen link
   in the example, every relay whose visit alone brings a village back was safe to visit first. So it was
   in 1,500 generated valleys of 4 or 5 sites, each with one fallen link.
4. **How villages are typed can make a card wrong, with no warning.** Sites a and b link only to a gateway.
   - `serves a Deurali` and `serves b Deurali`, meant as two villages: neither card lists one.
   - `serves a Kot Ward 1,2` and `serves b Tal Ward 1,2` make one shared village named "2", so a's card
     lists only Kot Ward 1.
   - `serves a Kot, Tal।` and `serves b Tal`: a's card lists "Tal।", which keeps its service through b.
     `वडा ३` and `वडा 3` are two villages as well.
   - `;` and Tibetan's `།` don't separate villages, and in `serves a Tal #2 is seasonal, ask Pema` the
     remark is read as two villages.

   These follow NOTES.md and README.md. Printing the villages that were read would show most of them.
5. **Without `--strict`, two faults at once can loop.** In the example, 5 of the 21 pairs of dark sites
   do, and 5 of the 28 pairs of lost links. With dam and school dark, clinic's internet traffic loops.
   `--from` doesn't mention a loop that's there before the first visit, as with bazaar-dam and
   school-clinic both down. Earlier tickets settled both points.
6. **Taking the first safe name can end in `At the same time:` when single visits would do.** Take sites
   a to e, each serving its own village, with links a-c 50%, a-d 30%, b-c 10%, b-e 30%, c-d 30% and
   d-e 90%, and gateways c and d. Then b-c becomes 30%, b-e 10% and d-e 50%, and the gateways b and e.
   It gives a, b, c and then d and e together, though c, d, e, b, a is safe. It follows the earlier ticket,
   and was rare: 2 of 163 such last steps could have been avoided.
7. **Smaller things.** `--first dam --first pass` ignores dam without saying so. A `._clinic.conf`, as a
   Mac leaves on a USB stick, makes OLD "not one whole edition", though the message names the file. If
   OLD/settings is a link to a folder elsewhere, it exits 2 with advice about package.stet.
