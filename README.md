# Instrument Drift History

This page is a calibration log for a plant's ordinary gauges. It compares how each gauge was left
with how it was next found, projects when it might leave its tolerance, and prepares the evidence
for a shorter or longer checking interval. Planners log the checks, and an engineer approves any
change of interval. It runs in the browser with no server, so the log is kept only there, and you
should keep a backup.

## From checks to an approved interval

The page is written in Stet, whose pages are experimental. To serve it at http://127.0.0.1:8080, run
`stet run --watch`, with Node 22.15 or later. To publish it, run `stet release`, and serve site/dist
at the top of a site that answers unknown paths with its index.html.

This example takes one gauge from 12 months to 18. Its last check is made on the day that you try
it, so it works on any day.

1. A first visit opens on a made-up plant of 216 gauges. Press **Start your own log**, and then
   **Remove**.
2. Save these lines as checks.csv. They're three checks of a gauge that's tested at three points,
   with the error that was found at each point and the error that was left.

   ```csv
   tag,system,model,tolerance,months,date,found_1,found_2,found_3,left_1,left_2,left_3
   PI-101,Cooling,Acme,1.00,12,2021-06-01,0,0.05,0.10,0,0,0
   PI-101,Cooling,Acme,1.00,12,2022-06-01,0,0.05,0.12,0,0,0.02
   PI-101,Cooling,Acme,1.00,12,2023-06-01,0,0.05,0.12,0,0,0
   ```

3. Open **Data**, press **Choose a CSV file** and pick that file. The preview says "This adds 3
   checks and 1 gauge." Press **Import**.
4. Open **Schedule**, which lists the gauges by due date, and then **PI-101**. It's overdue, and the
   advice is "Keep the interval at 12 months".
5. Press **Log a check**, and leave the date as today. Type 0, 0.05 and 0.10 under Found, type 0 at
   each point under Left, and press **Save check**. The gauge is now due in 12 months, and the page
   proposes "Lengthen the interval from 12 to 18 months".
6. Open **Reviews**, which lists what waits for an engineer, and then **PI-101**. This is its sheet
   of evidence, which can be printed. All five findings are in its favor. The last says that at
   0.12%/yr, its error "grows to 0.23%", which is well inside its tolerance of 1.00%.
7. Type a name under **Engineer** and a **Reason**. Press **Approve**, and then **Record approval**.
   The sheet now says "Keep the interval at 18 months", and the gauge is due 18 months from today.

You can also add a gauge by hand on the schedule. A gauge's screen has menus that correct a check,
strike one out and change the tolerance. **Models** compares the gauges of each model and points out
those that drift unusually fast, and **Data** also exports checks, and makes and restores backups.

## Rules and limits

### Checks and drift

- Errors and tolerances are in percent of span, to two decimals, at 3, 5 or 9 test points. An error
  that's exactly at the limit is in tolerance.
- A gauge has at most one check a day, dated from 1950 to today. So for a repair on the day of a
  failure, put the first readings under Found and the last under Left. Correcting the check to the
  later readings would make the failure stop counting.
- A gauge in service is due one interval after its latest check, and is overdue from the day after.
- A *run* is the time from one check to the next, and it's *long* if that's 21 days or more. Its
  drift goes from the previous visit's final reading to this visit's first.
- A run's *rate* is the yearly drift of the test point that moved most, rounded up. A run of under
  30 days is rated as if it took 30.
- An entry that's corrected or struck out stops counting, but stays on the record. If it showed a
  failure, the evidence warns the reviewer of that.
- A check that was saved while the device's clock ran fast gets no warning. It moves the due date
  and counts as evidence. Backups still download, but until that day comes they can't be restored,
  and another log won't import its row. Correcting its date mends all of that.

### Replacements

A *unit* is one physical instrument that has served under a gauge's tag. A check can be marked as a
*replacement*, with the new unit's model. Found is then the old unit's errors, and Left is the new
unit's. Only in a replacement may Found be blank, and only wholly, if the old unit wasn't read.

- In every other rule a replacement is a check, and a correction can add or remove the mark. The
  gauge keeps its tolerance, test points and interval.
- Checks belong to units by date. The run that ends at a replacement is the old unit's, and there's
  none if that wasn't read.
- A gauge's rate, average, trend, projection and proposals use only its present unit's runs, and the
  schedule and Reviews show that unit's model.
- Editing the description mends the first unit's model, and correcting a replacement mends a later
  one's.

### Projections and models

- A unit's *recent runs* are all from its fourth-latest long run on, or every one if it has fewer.
  So a quick recheck counts, but pushes no other run out. Its *own rate* is the fastest of them.
- A *model's rate* is the one that nine in ten of its runs kept to. Retired gauges and removed units
  count under their own models, each unit as one of the "Gauges". A replacement counts as a check of
  the old unit, if that was read, and a check counts as out of tolerance only by what it found.
- A unit stands out if its average is over twice the median of five or more.
- "Could be out by" is when the smallest margin that was left is used up, at the unit's own rate.
  Until the unit has a long run, it goes by its model's rate if that's faster. This date and the
  trend's are given unless they're ten years or more from today.
- A gauge that was left in tolerance is "At risk" if that date has passed, or comes before it's due.
  Otherwise it's "Holding", unless its unit has no long run, and either was found out of tolerance
  or is of a model that has none. Then it reads "No projection", and has no date, trend or cone.
- Quick rechecks count in a gauge's trend and average, and many of them flatten both. They can also
  lower a model's rate, and so put off the date of a unit that's projected at it.
- The evidence is drawn in straight lines. It isn't a statistical tolerance analysis, and follows no
  standard.

### Tolerances and failures

A gauge's tolerance can be widened or tightened, even if it's retired, with a name and a reason. Its
screen and its sheet list every change, and a slip is mended by another one. The heading, the
chart's limits, the projection, the proposals and the flag for repair go by the present tolerance at
once. A check has to meet three tolerances:

1. It has to meet the present one. So a tighter tolerance can make failures of earlier checks.
2. It has to meet the one that it was logged under, which was in force as it was entered or
   imported, whatever its date. A correction keeps that of the entry it mends.
3. It has to meet the one of its day, which is the one from just before any changes that are dated
   later. A change on the check's own day counts only if it was recorded before the check was first
   entered. This holds however the check came in, even from an earlier version, and a corrected
   check goes by the date that the correction gives.

A *failure* is a check that found or left its gauge outside any of those, or a replacement whose old
unit wasn't read. It's *recent* if it's one of the gauge's last three checks, or is in the two years
up to the latest, whichever units those were of. So only later checks age it, and waiting doesn't.

- A recent failure bars a longer interval. It also waits in Reviews until an engineer signs for it,
  even on a retired gauge, and the gauge's screen and its row in the schedule say so.
- A failure's worst error is the one farthest from zero, whether it was found or left. A replacement
  that wasn't read shows none, unless its new unit was left out.
- An engineer signs for all of a gauge's waiting failures at once, on its sheet, with a name and a
  reason. That changes no interval, due date or proposal. Approving or declining an interval signs
  for them too.
- A signature covers only the entries that were waiting on the sheet. One that's logged, imported or
  corrected afterwards waits, whatever its date, and even if only its note was corrected. So does a
  check that became a failure only afterwards.
- A change of tolerance signs for no failure and undoes no signature. So if a tighter one makes a
  signed failure worse, the gauge may be flagged for repair with nothing in Reviews.
- A wider tolerance doesn't clear a check that failed when it was logged, which also goes on
  counting in Models. A mistyped tolerance stays with the checks that were made or logged under it,
  so if that made one a failure, sign for it.
- Even with no signature, a failure stops waiting, and stops barring a longer interval, if:
  - It's struck out, or corrected to good readings.
  - Later checks age it.
  - Only a later, tighter tolerance made it a failure, and that's widened to any that it meets.
  - It failed only the tolerance of its day, and is corrected to a day that had a wider one.
  - It's struck out and logged again after a widening, and the tolerance that it broke wasn't in
    force at the end of its own day.
- Earlier versions saved no list of failures with a decision. Such a decision covers the latest
  check that it went by. It covers earlier ones too, so long as no check up to that day has been
  added, moved or struck out. It doesn't cover an entry that has been corrected since, or one that
  only *left* the gauge out, which its sheet didn't call a failure. With no name, it covers nothing.

### Proposals and approvals

A proposal changes no due date until someone records an approval. Intervals are proposed in steps of
1, 2, 3, 4, 6, 9, 12, 18, 24, 36 and 48 months, and nothing is proposed for a retired gauge.

- **Repair** is advised, in place of any interval, if the latest check *left* the gauge outside the
  present tolerance. That includes a new unit.
- **A shorter interval** is proposed if the gauge wouldn't last its present one at its own rate, or
  if its latest check *found* it outside the present tolerance. It's the longest shorter step that
  the gauge would last, or else one month. Being found out doesn't call for one if:
  - That check was the gauge's first, or a replacement.
  - The gauge is already checked monthly.
  - The latest approval shortened the interval, the gauge would last that, and the check already
    showed a failure when the engineer approved.
- **A new unit goes back to the first interval.** Until it has a long run, an interval that's longer
  than the gauge's first is proposed to go back to that, unless its own runs call for a shorter one.
- **A longer interval** goes up one step, and is proposed only if all of these hold:
  - The gauge has no recent failure, and isn't overdue.
  - Its present unit has had three long runs.
  - One of the recent runs lasted nine tenths of the present interval, and there has been a check
    since that was approved.
  - It would last the new interval and a quarter more, at the faster of its own rate and its
    model's.
- Otherwise the page says to keep the interval.
- An engineer can always shorten an interval, but can lengthen it only as far as is proposed.
- A declined proposal waits again once a check of the gauge is logged, corrected or struck out, or
  its tolerance is changed. One that an earlier version saved also does if a late check now counts
  as found out.
- A longer interval that was approved stands when a correction or a late entry shows that an earlier
  check had failed. The failure waits, and the engineer may shorten the interval. Nor is it reviewed
  when its other grounds go, as when a mistyped tolerance is mended, if the gauge would last it.
- A mistaken approval can't be undone. An interval that was shortened too far goes back up only a
  step at a time, with a check and an approval for each.
- A gauge can be at risk with nothing in Reviews. A unit with no long run may be at risk by its
  model's rate, which proposes no shorter interval. And the advice takes a month as a twelfth of 365
  days, while a due date goes by the calendar, so a gauge that's at risk by a few days may be told
  to keep its interval.
- Anyone who types a name and a reason can sign, since with no server, nobody's identity is checked.

### Spreadsheets

- A file has a row for each check, in any order. Its cells can be separated by commas, semicolons,
  tabs or bars, and its header row shows which. If several files are dropped, only the first is
  read, and the preview doesn't say so.
- An import only adds gauges and checks, and skips the checks that the log has had. It adds nothing
  if there's a problem. It counts the bad lines and names the first ten, but stops at a row that
  isn't CSV.
- The preview names each column that has something in it and isn't in the template. If its name
  begins with "found", "left" or "new", in capitals or not, the file is refused. Any other is
  ignored, and one with no heading is named by its number.
- An import goes by the tag alone, so rows with one tag in two systems become one gauge, with no
  warning. A new row is refused if it gives any tolerance but the present one.
- A new gauge's system, tolerance and interval come from its first line in the file. Its first model
  comes from the earliest of that unit's rows that gives one.
- `new_model` marks a replacement, and `model` is that of the unit in place as the visit began. A
  new row that gives another model is refused. So is one that differs from a logged check in its
  `new_model`, unless it repeats a struck entry. While a replacement's own row is refused, the
  models of that gauge's other rows aren't judged.
- An imported text keeps its line breaks until it's edited in a form, and then they become spaces.
- An export gives the present tolerance on every row. It leaves out the sample, and with nothing
  else it's just the header row, which is the template.
- An export has no decisions, changes of tolerance or retirements, and doesn't say so. In another
  log, a gauge takes the file's interval as its first, so a new unit isn't proposed to go back from
  it. Every row goes by the file's tolerance, even one that failed a tighter one here, and a retired
  gauge is back in service. A backup keeps all of that.

### Saving and backups

- A form asks before Escape, a link, Back or a reload throws away what was typed in it. It's cleared
  anyway if another tab deletes its gauge or restores it with other test points. The engineer's is
  also cleared if the proposal or the waiting failures change, or another tab decides them.
- A change is called saved only once the browser has stored it. If the browser refuses, as when its
  storage is full, the change shows in that tab under a warning, and a reload loses it. Until then a
  backup includes it, and the next change tries to save it again. But if another tab has saved
  meanwhile, this one refuses every change until it's reloaded, so as not to erase that tab's.
- Open tabs follow each other's changes. But if two save the same gauge in the same instant, only
  the later save is kept, though both say that they saved.
- Retiring, deleting and restoring need a yes, and no signature. Each can change a due date, and
  none leaves a record. Deleting a gauge takes its waiting failures with it. So can a restore, whose
  question gives only the numbers of gauges, and not what would be lost or changed.
- A saved gauge or a backup is refused as it's read if its checks are out of order, a test point has
  no reading, a replacement has no model, or a number is out of range. Its changes of tolerance have
  to lead one to the next and to the present one, and no check or decision may go by a change that
  isn't there.
- A backup is restored whole or not at all. It's also refused, naming the gauge and the reason, if a
  check is dated after today on this device, or a decision, a signature for a failure or a change of
  tolerance has no name. A log that took in an unsigned decision under an earlier version opens, but
  its backups are refused until that name is filled in.
- A backup is otherwise taken on trust. One that's edited by hand can set any interval or tolerance,
  or sign for any failure.
- A saved gauge that can't be read is named on every screen and left out of backups. It can't be
  removed, and only a backup that has its tag replaces it.
- A gauge can't be added, by hand or with the sample, under a tag that's already taken.

## What is proved, and what is only tested

`stet prove` checks the proofs, and `stet test` runs the tests, some of which need Chromium.

### Proved for every input

The rules are in site/src/rules, and a replacement counts as a check in all of these.

- **Drift is measured from the previous visit's final reading to this visit's first,** at every test
  point, and never from one unit to another. Checks stay in date order however they're entered, and
  no run passes over one. Each row of the table of checks has the run that ended at that check,
  unless it's the first or wasn't read.
- **A gauge's own rate and trend use only its present unit's runs.** A run counts until four long
  ones have followed it, and until then the gauge is taken to drift at least that fast. An earlier
  unit's readings reach the present one in just two ways, which are a recent failure and, if both
  are of one model, that model's rate. The rate can change what's projected before the first long
  run, and whether a longer interval is proposed.
- **A unit that was found out of tolerance isn't "Holding" until it has a long run.**
- **A gauge that's overdue, or has a recent failure, is never proposed for a longer interval,** and
  can't be approved for one. A failure goes by all three tolerances, however late its check was
  entered. That holds of the advice that the screens are given, and of the rows of the schedule and
  the review list.
- **An interval can always be shortened, but can be lengthened only as far as is proposed.** A
  longer one needs three long runs by the present unit, and a check dated on or after any earlier
  approval. It's at most twice the present one.
- **A gauge would last the interval that it's proposed for or told to keep,** if each test point
  went on drifting as in its *latest* run. Nothing is promised of an interval of one month, a
  retired gauge, or a unit with no run.
- **Repair is advised just when a gauge in service was last left outside the present tolerance.** If
  it was only found outside it, a shorter interval is proposed, but for the three cases above.
- **A new unit with no run is proposed for just one change,** from a longer interval back to the
  gauge's first. It always is, unless the gauge is retired or flagged for repair. Until it has a
  long run, it's still proposed for the first interval or a shorter one.
- **Proposals change no due date until someone records an approval.** A gauge in service is due one
  interval after its latest check, and that's the date in its row of the schedule. It's overdue just
  when that date has passed. Nothing that's done to a gauge changes that interval, except an
  approval with a name on it.
- **A recent failure either waits, or an engineer has signed for it.** A signature has a name, lists
  just the entries that were waiting then, and doesn't cover one that's corrected afterwards. Each
  waiting failure has a row in Reviews, and is counted in its gauge's row of the schedule. Signing
  leaves none waiting, changes no due date, interval or advice, and doesn't lift the bar on a longer
  interval.
- **A change of tolerance is accepted just when it has a name, a reason and a new value.** It alters
  no reading, drift, interval or due date, and clears no check that failed when it was logged. A
  proposal that was declined waits again after it, if that's still advised.
- **Nothing goes from a gauge's record.** Logging adds just that check, under the present tolerance.
  Striking out moves just that check to the struck entries. Correcting does both, and keeps the
  tolerance that the entry was logged under. A decision, a signature for failures or a change of
  tolerance, with both its values, is added after the earlier ones. Nothing else touches any of
  those, and a change that's refused changes nothing.
- **An import only adds gauges and checks,** and adds none if it reports a problem. A gauge that's
  already there keeps its description, tolerance and its changes, interval, checks, struck entries,
  decisions and signatures.

### Proved of the whole page

These are proved on Stet's experimental model of a page. They cover screens that are added later
too, since only site/src/archive.stet may write a gauge.

- Every save keeps the gauge's decisions, signatures, changes of tolerance and struck entries, and
  each of its checks is kept or struck out. It keeps the tolerance too, unless it adds a change with
  a name on it. Nothing is saved over a gauge that can't be read.
- No save changes an interval, except by way of the engineer's form, after a yes to its question.
  A decision or a signature for failures is saved only if the gauge is still as that form was given
  it, and a description only over the one that its form started from. A longer interval isn't saved
  if the gauge is overdue by the page's date.
- Restoring a backup, deleting a gauge and removing the sample are outside those two rules, and each
  needs a yes first. So a person can still change an interval or a tolerance with no name on it, by
  restoring a backup, or by deleting a gauge and adding it again. The sample comes with made-up
  approvals.
- A restore saves no decision, signature or change of tolerance that has no name, and no gauge is
  retired without a yes.

### Where the proofs stop

- They go by what counts as a failure now, so they allow each of the ways above in which one stops
  waiting with no signature.
- They go by the device's clock, which dates each change of tolerance. The page reads the date once
  a minute, and again just before an approval, which is tested.
- What an engineer was shown is worked out by today's rules. So a late failure counts as shown to
  one who shortened the interval under an earlier version. It still waits for a signature.
- A decision from an earlier version is proved to cover a failure only if it has a name and went by
  a check on that day or later, and the entry was found outside the tolerance of the time and hasn't
  been corrected since. That it doesn't cover an entry which came in afterwards is only tested.
- A save is compared with what this tab has read. So another tab's save in the same instant can be
  lost, and a gauge that the browser wouldn't let this tab read at all could be saved over. The page
  warns of that refusal.
- They don't say that a form passes on what was typed, that a change is saved at all, that a longer
  interval is ever proposed, or that the failures which an approval or a decline signed for stop
  waiting.
- Most say nothing of a call that panics.

### Only tested

The refusals of a saved gauge, a backup or a tag that's taken are checked as the page runs. They're
tested, as is every other rule that isn't listed as proved. That includes these:

- The forms, the screens' words, markup and charts, what the browser stores and the files' formats
  are only tested. Generated files test that an import names every filled column that it doesn't
  know, and that it reads any export, whatever its texts say.
- But for the one rule about "Holding", the Outlook column and its totals are only tested, and so
  are the dates under "Could be out by".
- A model's figures are only tested, including its rate and whether it has a long run. It's proved
  that no unit in them has a run from before it went in or after it came out, but not that it has
  the right model or dates.
- "Would last" is proved of the latest run alone, however short, with a run rated as at least 30
  days and a month as a twelfth of 365. That the advice goes by the other recent runs too is only
  tested.
- It's only tested whether a new unit with quick rechecks goes back to the first interval or a
  shorter one, and that a unit which isn't new keeps its interval in the three cases above.

The advice and its cause, the due date, the outlook and its date, the waiting failures and each
model's counts are also compared with a plain version of the method, over generated lives of a
gauge. A page test follows the example above on several days.

## Stet's parts

The page uses the starter's look, data_table for every table, uploads, icons, and the dialog,
toasts, tabs, menus, tooltips and combobox widgets. Stet has no part for charts here, so those are
drawn in site/src/charts. These parts were left out:

- data_table's grid, for entering readings. They're one form that's saved whole, in which Tab has to
  go down the "Found" column first.
- undo, since a correction has to stay on the record.
- zoomable, since each chart already shows its whole history.
- shortcuts, since there are four screens and the schedule has a search.
