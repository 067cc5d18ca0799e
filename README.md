# Instrument Drift History

A calibration log for a plant's ordinary gauges. It compares how each gauge was left with how it was
next found, projects when it might leave its tolerance, and prepares the evidence for a shorter or
longer checking interval. It runs in the browser with no server, and is written in Stet, whose pages
are experimental.

    stet run --watch    # serves it at http://127.0.0.1:8080, with Node 22.15 or later
    stet test           # some of the tests need Chromium
    stet prove
    stet release        # writes site/dist

Serve site/dist at the top of a site that answers unknown paths with its index.html.

## Using it

A first visit opens on a made-up plant of 216 gauges. **Start your own log** removes them.

- **Schedule** lists the gauges by due date. Open one to see its drift, log a check or a
  replacement, correct one, or change its tolerance.
- **Models** compares the gauges of each model, and points out those that drift unusually fast.
- **Reviews** lists the failures and the proposed changes of interval that wait for an engineer.
  Each gauge has a sheet of evidence that can be printed, where an engineer signs for its failures,
  and approves or declines its proposal.
- **Data** imports and exports checks as CSV, and makes and restores backups. An export leaves out
  the sample, and with nothing else it's just the header row, as a template. The log is kept only in
  your browser, so keep a backup.

A file's cells can be separated by commas, semicolons, tabs or bars, and its header row shows which.
An import's preview names each column that has something in it and isn't in the template. If its
name begins with "found", "left" or "new", in capitals or not, the file is refused. Any other is
ignored, and one with no heading is named by its number.

Errors and tolerances are in percent of span, to two decimals, at 3, 5 or 9 test points. A *run* is
the time from one check to the next, and it's *long* if that's 21 days or more. A unit's *recent
runs* are all from its fourth-latest long run on, or every one if it has fewer. So a quick recheck
counts, but pushes no other run out.

## Replacements

A *unit* is one physical instrument that has served under a gauge's tag. A check can be marked as a
*replacement*, with the new unit's model. Found is then the old unit's errors, and Left is the new
unit's. Found may be wholly blank, if the old unit wasn't read, but only in a replacement.

- In other ways it's a check, and a correction can add or remove the mark. Checks belong to units by
  date. The tolerance, test points and interval stay. Editing the description mends the first unit's
  model, and correcting a replacement mends a later one's.
- The run that ends at a replacement is the old unit's, and there's none if that wasn't read.
- A gauge's rate, average, trend, projection and proposals use only its present unit's runs. Until
  that has a long one, it's projected at the faster of its own rate and its model's.
- Finding the old unit out proposes no shorter interval. A new unit that's left out is flagged for
  repair.
- Until a new unit has a long run, an interval that's longer than the gauge's first is proposed to
  go back to the first, unless its own runs call for a shorter one, or the gauge is retired or
  flagged for repair.
- A removed unit counts under its own model, as a retired gauge does. A replacement counts there as
  a check of the old unit, if that was read. The schedule and Reviews show the present model.
- In a spreadsheet, `new_model` marks a replacement, and `model` is that of the unit in place as the
  visit began. Rows may come in any order, and a new row that gives another model is refused. So is
  one that differs from a logged check in its `new_model`, unless it repeats a struck entry.
- A new gauge's first model comes from the earliest of that unit's rows that gives one. Its system,
  tolerance and interval come from its first line in the file. While a replacement's own row is
  refused, the models of that gauge's other rows aren't judged.

## Changing a tolerance

**Change tolerance** is in a gauge's menu, even if it's retired. It takes a new tolerance, wider or
tighter, with a name and a reason. The gauge's screen and its sheet of evidence list every change,
and a slip is mended by another one. No reading, drift, interval or due date changes.

- The heading, the chart's limits, the projection and the proposals go by the present tolerance at
  once. So do the flag for repair, and the shorter interval for a gauge that was just found out. A
  declined proposal waits again.
- **A check has to meet the present tolerance, the one that it was logged under and the one of its
  day.** So a tighter one can make failures of earlier checks, and those go again if it's changed
  back.
- **A wider tolerance doesn't clear a check that failed when it was logged.** That failure still
  waits, counts in Models and bars a longer interval while it's recent, since a gauge that was
  recently found out of tolerance is never proposed for one.
- A check is logged under the tolerance in force as it's entered or imported, whatever its date. A
  correction keeps the tolerance that the entry it mends was logged under.
- **The tolerance of a check's day** is the one from just before any changes that are dated later,
  even if it was mistyped. A change on the check's own day counts only if it was recorded before the
  check was first entered. That goes for imports, struck entries that are logged again and checks
  that an earlier version saved, and a correction goes by the date that it gives.
- A change signs for no failure, and undoes no signature. An earlier decision doesn't answer for a
  check that became a failure only afterwards.
- An export gives the present tolerance on every row. An import never changes a tolerance: it
  refuses a new row that gives any but the present one, and skips the checks that the log has had.
  A backup keeps the changes, and is refused if one has no name.

## Failures

A *failure* is a check that found or left its gauge outside the present tolerance, the one that it
was logged under or the one of its day, or a replacement whose old unit wasn't read. It's *recent*
if it's one of the gauge's last three checks, or is in the two years up to the latest, whichever
units those were of. So only later checks age a failure, and waiting doesn't.

- Each recent failure waits in Reviews until an engineer signs for it, even on a retired gauge. The
  gauge's screen and its row in the schedule say so.
- An engineer signs for all of a gauge's waiting failures at once, on its sheet of evidence, with a
  name and a reason. That changes no interval, due date or proposal. Approving or declining an
  interval signs for them too.
- A signature covers only the entries that were waiting on the sheet. One that's logged, imported
  or corrected afterwards waits, whatever its date, and even if only its note was corrected.
- Earlier versions saved no list of failures with a decision. Such a decision covers the latest
  check that it went by. It covers earlier ones too, so long as no check up to that day has been
  added, moved or struck out. It doesn't cover an entry that has been corrected since, or one that
  only *left* the gauge out, which its sheet didn't call a failure. With no name, it covers nothing.

## Limits

- **The evidence is drawn in straight lines.** It isn't a statistical tolerance analysis, and
  follows no standard.
- **Anyone who types a name and a reason can sign.** With no server, nobody's identity is checked,
  and nor is the truth of a backup. One that's edited by hand can set any interval or tolerance, or
  sign for any failure.
- **Retiring, deleting and restoring need a yes, and no signature.** Each can change a due date, and
  none leaves a record. Deleting a gauge takes its waiting failures with it, and so can a restore,
  whose question gives only the numbers of gauges, and not what would be lost or changed.
- **A backup is restored whole or not at all.** One unsigned decision or change of tolerance, or one
  check after today on this device, refuses it. A log that took in an unsigned decision under an
  earlier version still opens, but its backups are refused until that name is filled in.
- **A check that was saved while the device's clock ran fast gets no warning.** It moves the due
  date and counts as evidence. Backups still download, but can't be restored until that day comes,
  and another log won't import its row until then. Correcting its date mends all of that.
- **If two tabs save the same gauge in the same instant, only the later save is kept,** though both
  say that they saved. Otherwise open tabs follow each other's changes.
- **An unreadable gauge can't be removed,** only replaced from a backup.
- **A mistyped failure stops counting,** and stops waiting, once it's corrected or struck out. The
  first entry is kept, and the evidence warns the reviewer of it.
- **A check that's made or logged under a mistyped tolerance keeps it.** If that made it a failure,
  sign for it. Striking it out and logging it again, once the tolerance is mended, clears it only if
  the slip wasn't in force at the end of the check's own day.
- **A failure that's no longer recent doesn't wait,** even if nobody signed for it.
- **A failure that only a later, tighter tolerance made goes unsigned** once the tolerance is
  widened to any that it meets. A longer interval can then be proposed.
- **A failure that was signed for doesn't wait again** if a tighter tolerance makes it worse. The
  gauge may then be flagged for repair with nothing in Reviews.
- **A longer interval that was approved stands** when a correction or a late entry shows that an
  earlier check had failed. The failure waits, and the engineer may shorten the interval. Nor is
  it reviewed when its other grounds go, as when a mistyped tolerance is mended, so long as the
  gauge would last it.
- **A mistaken approval can't be undone.** An interval that was shortened too far goes back up only
  a step at a time, with a check and an approval for each.
- **A gauge can be at risk with nothing in Reviews.** A unit with no long run may be at risk by its
  model's rate, which proposes no shorter interval. And the advice takes a month as a twelfth of 365
  days, while a due date goes by the calendar, so a gauge that's at risk by a few days may be told
  to keep its interval.
- **Quick rechecks still count in averages and in a model's rate.** Many of them flatten a gauge's
  trend and its average. They can also lower the rate that nine in ten of a model's runs kept to,
  and so put off the date of a unit that's projected at it.
- **A gauge has one check a day.** For a repair on the day of a failure, the first readings go under
  Found and the last under Left. Correcting the check to the later readings would make the failure
  stop counting.
- **A spreadsheet has no decisions.** A gauge that's imported takes the file's interval as its
  first, so a new unit isn't proposed to go back from it. Nor has it changes of tolerance, so in
  another log every row goes by the file's, even one that failed a tighter one here. A retired gauge
  is back in service there. The export doesn't say what it leaves out, and a backup keeps all of it.
- **An import goes by the tag alone.** Rows with one tag in two systems become one gauge, with no
  warning.
- **One file is imported at a time.** If several are dropped, only the first is read, and the
  preview doesn't say so.

## The rules, and what's proved

The rules are in site/src/rules. These are proved for every input:

- **Drift is measured from the previous visit's final reading to this visit's first,** at every test
  point. Checks stay in date order however they're entered, and no run passes over one. Each row of
  the table of checks has the run that ended at that check, unless it's the first or wasn't read.
- **Drift is never measured from one unit to another.** A gauge's own rate and trend use only its
  present unit's runs.
- **An earlier unit's readings reach the present one in just two ways.** A recent failure still bars
  a longer interval. And the earlier unit counts toward its model's rate, so if the present one is
  of that model, it can change what's projected before the first long run, and whether a longer
  interval is proposed.
- **A replacement is a check in all the rules below.** So it hides no failure, changes no interval
  and takes nothing from the record, and one that wasn't read is a failure itself.
- **A new unit with no run is proposed for just one change,** from a longer interval back to the
  gauge's first. It always is, unless the gauge is retired or flagged for repair. Until it has a
  long run, it's still proposed for the first interval or a shorter one. Which of those is only
  tested.
- **No run of under 21 days pushes another out of a gauge's own rate.** A run counts until four long
  ones have followed it, and until then the gauge is taken to drift at least that fast.
- **A unit that was found out of tolerance isn't "Holding" until it has a long run.**
- **A gauge that's overdue, or has a recent failure, is never proposed for a longer interval,** and
  can't be approved for one. Due today isn't overdue. That holds of the advice that the screens are
  given, and of the rows of the schedule and the review list.
- **A recent failure either waits, or an engineer has signed for it.** A signature has a name, and
  lists just the entries that were waiting then. It doesn't cover one that's corrected afterwards.
  Each waiting failure has a row in Reviews, and is counted in its gauge's row of the schedule.
- **Signing for failures leaves none waiting, and changes no due date, interval or advice.** It
  needs a name, and the gauge is still barred from a longer interval.
- **Proposals change no due date until someone records an approval.** A gauge in service is due one
  interval after its latest check, and that's the date in its row of the schedule. It's overdue just
  when that date has passed. Nothing that's done to a gauge changes that interval, except an
  approval with a name on it.
- **Nothing goes from a gauge's record.** Logging adds just that check, striking out moves just that
  check to the struck entries, and correcting does both. A decision, or a signature for failures, is
  added after the earlier ones. Nothing else touches any of those, and a change that's refused
  changes nothing.
- **A tolerance changes only with a name on it, and each change stays on the record.** A change is
  accepted just when it has a name, a reason and a new value. It's added after the earlier ones,
  with both tolerances, and nothing else touches them.
- **Changing a tolerance alters no reading, drift, interval or due date.**
- **No change of tolerance clears a check that failed when it was logged.** If it was waiting it
  still is, and while it's recent it bars a longer interval.
- **A check has to meet the present tolerance, the one in force when it was entered and the one of
  its day.** A correction keeps the tolerance that the entry it mends was logged under.
- **A gauge that was recently outside the tolerance of the day is never proposed for a longer
  interval,** however late that check was entered.
- A proposal that was declined waits again after a change of tolerance, if it's still advised.
- **An import only adds gauges and checks,** and adds none if it reports a problem. A gauge that's
  already there keeps its description, tolerance and its changes, interval, checks, struck entries,
  decisions and signatures.
- An interval can always be shortened, but can be lengthened only as far as is proposed. A longer
  one needs three runs of 21 days or more by the present unit, and a check dated on or after any
  earlier approval. It's at most twice the present one.
- A gauge would last the interval that it's proposed for or told to keep, if each test point went
  on drifting as in its *latest* run. Nothing is promised of an interval of one month, a retired
  gauge, or a unit with no run.
- Repair is advised for a gauge in service just when its latest check *left* it outside the present
  tolerance.
- A gauge in service that its latest check *found* outside the present tolerance, and left inside
  it, is proposed for a shorter interval. There are three exceptions:
  - That check was the gauge's first, or a replacement.
  - The gauge is already checked monthly.
  - The latest approval shortened the interval, the gauge would last that, and the check already
    showed a failure when the engineer approved.

  In those cases the page says to keep the interval, unless a new unit is to go back to the first.
  For a unit that isn't new, that's only tested.

These are proved of the whole page, on Stet's experimental model of one. They cover screens that are
added later too, since only site/src/archive.stet may write a gauge.

- Every save keeps the gauge's decisions, signatures, changes of tolerance and struck entries, and
  each of its checks is kept or struck out. It keeps the tolerance too, unless it adds a change with
  a name on it. Nothing is saved over a gauge that can't be read.
- No save changes an interval, except by way of the engineer's form, after a yes to its question.
  A decision or a signature for failures is saved only if the gauge is still as that form was given
  it, and a description only over the one that its form started from. A longer interval isn't saved
  if the gauge is overdue by the page's date.
- Restoring a backup, deleting a gauge and removing the sample are outside those two rules, and each
  needs a yes first. So a person can still change an interval or a tolerance with no name on it, by
  restoring a backup, or by deleting a gauge and adding it again. The sample comes with made-up
  approvals.
- A restore saves no decision, signature or change of tolerance that has no name, and no gauge is
  retired without a yes.

### Where the proofs stop

- **The rules about failures go by what counts as one now.** With no signature, a failure stops
  waiting, and stops barring a longer interval, if:
  - It's struck out, or corrected to good readings.
  - Later checks age it.
  - It passed when it was entered, and the tolerance is widened until it passes again.
  - It failed only the tolerance of its day, and is corrected to a day that had a wider one.
  - It's struck out and logged again, after a widening on its own day.
- **The tolerance of a day goes by the dates of the changes,** which come from the device's clock.
- **What an engineer was shown is worked out by today's rules.** So a late failure counts as shown
  to one who shortened the interval under an earlier version. It still waits for a signature.
- **"Would last" goes by the latest run alone,** however short. That the advice goes by the gauge's
  own rate, and so by its other recent runs too, is only tested. A run of under 30 days is rated as
  if it took 30, and a month is a twelfth of 365 days.
- They cover the advice, due dates, drift and waiting failures that a screen is given, and not its
  words, markup or charts. But for the one rule about "Holding", the Outlook column and its totals,
  such as "At risk" and "Left out of tolerance", are only tested, and so are the dates under "Could
  be out by".
- A model's figures are only tested, including its rate and whether it has a long run. It's proved
  that no unit in them has a run from before it went in or after it came out, but not that it has
  the right model or dates.
- A decision from an earlier version has no list of failures. It's proved to cover a failure only if
  it has a name and went by a check on that day or later, and the entry was found outside the
  tolerance of the time and hasn't been corrected since. That it doesn't cover an entry which came
  in afterwards is only tested.
- They don't say that a form passes on what was typed, or that a change is saved at all.
- A save is compared with what this tab has read. So another tab's save in the same instant can be
  lost, and a gauge that the browser wouldn't let this tab read at all could be saved over. The page
  warns of that refusal.
- They don't say that a longer interval is ever proposed, or that the failures which an approval or
  a decline signed for stop waiting.
- They go by the page's date. It's read from the device once a minute, and again just before an
  approval, which is tested.
- Most say nothing of a call that panics.

## What's checked as the page runs

A saved gauge or a backup is refused as it's read if its checks are out of order, a test point has
no reading, a replacement has no model, or a number is out of range. Only a replacement's Found may
be blank, and only wholly. Its changes of tolerance have to lead one to the next and to the present
one, and no check or decision may go by a change that isn't there. A whole backup is also refused if
a check in it is dated after today on this device, or a decision, a signature for a failure or a
change of tolerance has no name. Those two refusals name the gauge and the reason. A saved gauge
that can't be read is named on every screen and left out of backups, and only a backup that has its
tag replaces it. A gauge that's added, by hand or with the sample, is checked for a tag that's
already taken.

## What's only tested

The rest is only tested: the method below, the forms, all that the screens draw, what the browser
stores, and the files' formats. The advice, the due date, the outlook and its date, the waiting
failures and each model's counts are also compared with a plain version of the method, over
generated lives of a gauge.

- **A run's rate** is the yearly drift of the test point that moved most, rounded up. A run of under
  30 days is rated as if it took 30. An error exactly at the limit is in tolerance.
- **A model's rate** is the one that nine in ten of its runs kept to, counting retired gauges and
  removed units. A unit stands out if its average is over twice the median of five or more. Models
  counts a check as out of tolerance only by what it found, and each unit as one of its "Gauges".
- **"Could be out by"** is when the smallest margin that was left is used up, at the fastest of the
  present unit's recent runs. One with no long run goes by its model's rate if that's faster. It's
  *at risk* if that date has passed, or comes before it's due. This date and the trend's are given
  unless they're ten years or more from today.
- **"No projection"** is shown in place of "Holding", with no date, trend or cone, for a unit that
  has no long run, if it was found out of tolerance or its model has none either. "At risk" still
  shows.
- **A shorter interval** is proposed if the latest check found the gauge out, but for the three
  cases above, or if the gauge wouldn't last its present one at its own rate. It's the longest
  shorter step that the gauge would last, or else one month. The steps are 1, 2, 3, 4, 6, 9, 12, 18,
  24, 36 and 48 months.
- **A longer interval** goes up one step. One of the recent runs must have lasted nine tenths of
  the present interval, and there must have been a check since that was approved. The gauge has to
  last the new interval and a quarter more, at the faster of its own rate and its model's.
- **A failure's worst error** is the one farthest from zero, whether it was found or left. A
  replacement that wasn't read shows none, unless its new unit was left out.
- **A declined proposal** waits again once a check of the gauge is logged, corrected or struck out,
  or its tolerance is changed. One that an earlier version saved also does if a late check now
  counts as found out.
- **A gauge has one check a day at most,** dated from 1950 to today.
- **A form asks** before Escape, a link, Back or a reload throws away what was typed in it. It's
  still cleared if another tab deletes its gauge or restores it with other test points, and the
  engineer's is if the proposal or the waiting failures change, or another tab decides them.
- **An imported text keeps its line breaks** until it's edited in a form, and then they become
  spaces.
- **An import** counts the bad lines and names the first ten, but stops at a row that isn't CSV. It
  skips checks that the log has already had. Generated files test that it names every filled column
  that it doesn't know, and that it reads any export, whatever its texts say.
- **A change is called saved** only once the browser has stored it. If the browser refuses, as when
  its storage is full, the change shows in that tab under a warning, and a reload loses it. Until
  then a backup includes it, and the next change tries to save it again. But if another tab has
  saved meanwhile, this one refuses every change until it's reloaded, so as not to erase that tab's.

## Stet's parts

The page uses the starter's look, data_table for every table, uploads, icons, and the dialog,
toasts, tabs, menus, tooltips and combobox widgets. Stet has no part for charts here, so those are
drawn in site/src/charts. These parts were left out:

- data_table's grid, for entering readings. They're one form that's saved whole, in which Tab has to
  go down the "Found" column first.
- undo, since a correction has to stay on the record.
- zoomable, since each chart already shows its whole history.
- shortcuts, since there are four screens and the schedule has a search.
