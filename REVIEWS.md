# Reviews

## 2027-01-08, of 0cfc788

One bug, which loses nothing and gives no wrong answer. No proved rule broke.

I drove the released page in Chromium, with the date at 2027-01-08, and tried:

- 400 generated gauges with replacements and changes of tolerance. Each one's proposal, due date,
  "Could be out by" and count of failures matched a model that I wrote apart from the project's.
- Odd numbers in the forms, 29 odd tags and models, a double submit, Escape, Back and printing.
- Importing and restoring twice, files cut short, odd notes, and replacing a log and getting it back.
- A second tab that was frozen, came back by Back or had a form open, and two far time zones.
- 1,100 checks of one gauge, and 72,000 of 600. The import took 6 s, and each screen under 3 s.

### Bug: a good CSV file with semicolons in notes of several lines is refused, even the page's own export

In an empty log, import this on the Data screen:

    tag,system,model,tolerance,months,date,note,found_1,found_2,found_3,left_1,left_2,left_3
    PI-1,Cooling,Acme,1,12,2025-06-01,"Zeroed; span OK
    Sealed; tagged",0,0,0.1,0,0,0
    PI-1,Cooling,Acme,1,12,2026-06-01,"Zeroed; span OK
    Sealed; tagged",0,0,0.1,0,0,0

- **The right answer** is "This adds 2 checks and 1 gauge." It's standard CSV, with a line break in
  a quoted cell, and the page accepts either check in a file of its own.
- **The page** imports nothing, and says "This isn't CSV: an unquoted cell contains a quote, on line
  2 (put the whole cell in quotes, and double any quote inside it)". That cell is already in quotes.
- **Its own export fails too.** Import the two checks one at a time, press "Export every check", and
  import that. It should skip both, or add both to another log. In each log it says "This isn't
  CSV: there's text after a cell's closing quote, on line 2".

One check is enough if its note has three such lines, and tabs do the same as semicolons. With the
note above on every check, a file of 17 was refused and one of 18 was accepted. Notes of one line
were always accepted.

### For the owner to decide

I saw each of these, and README.md allows each. The gauge has a tolerance of 1.00 and an interval of
12 months, is checked on each June 1 up to 2026, and is left at 0, unless it says otherwise.

1. **Should a wider tolerance clear, unsigned, the failures that a tighter one made?** Found at 0.60
   four times, and tightened to 0.50, a gauge has three failures waiting. Widen it to 2.00, and they
   go, the sheet says "It has had no recent failure", and 18 months are proposed. Any tolerance that
   they meet does this, and not only a change back.
2. **Should a check that's entered late go by the tolerance of its own day?** After three checks at
   0.10, the tolerance goes to 3.00. Then the check of 2026-06-01 is imported, at 1.20. It was out
   when it was made, but it reads "In tolerance", and 18 months are proposed with no warning.
   Striking out a failure after a widening, and logging it again, clears it too, though the sheet
   then warns of the struck entry.
3. **Should a quick recheck count as a run when an interval is to be shortened?** A gauge is found
   at 1.90, and 6 months are proposed. After rechecks at 0 on each of the next four days, it's
   "Holding" for "Over 10 years", and is to keep 12 months, though its failure still waits. Likewise,
   one recheck the day after a replacement ends the proposal to go back from 18 months to 12.
4. **Should an export say what it leaves out?** In another log, a retired gauge came back into
   service, with a due date. One whose latest check had failed an earlier, tighter tolerance was
   proposed for 18 months. The button says "Export every check".
5. **Should a longer interval be reviewed when its grounds go?** Found at 0.60 four times, a gauge's
   tolerance is mistyped as 10.00, and 18 months are approved. Once it's mended to 1.00, the page
   says to keep 18, which it would never have proposed, and nothing waits in Reviews.
6. **Should a signed failure wait again if a tighter tolerance makes it worse?** A replacement found
   the old unit at 1.20, left the new one at 0.80, and was signed for. At a tolerance of 0.50 the
   new unit is flagged for repair, but Reviews doesn't list it.
7. **Should a failure stop waiting when nobody has signed for it?** Found at 1.20 in 2024, and at
   0.10 in 2025 and 2026, a gauge's failure waits. A check on 2026-12-01 takes it out of Reviews.
8. **Should an import refuse one tag in two systems?** Rows for one tag under "Cooling" and "Unit 2
   Feedwater" became one gauge with no warning, and drift was measured from one to the other.
9. **Should a restore say what it would lose or change?** It gives only the numbers of gauges. An
   older backup erased a waiting failure. One with a tolerance edited to 5.00 cleared a failure,
   listed no change, and had 18 months proposed.
10. **Is it acceptable that one of two saves in the same instant is lost?** By script, one tab logged
    a check as another changed that gauge's tolerance. Both said that it was saved, and the change of
    tolerance was gone. A person could hardly do this.
11. **Should a gauge that's at risk by a day or two be told to keep its interval?** One on 6 months,
    left at 0.50 on 2026-07-01 and drifting 1.00%/yr, could be out by Dec 30, is due on Jan 1, and is
    told to keep 6 months.

## 2027-01-08, a second look, of 8512be9

Two small bugs. No proved rule broke. The code is as it was above, so that bug is still open too.

I drove the released page in Chromium, with the date at 2027-01-08, and looked where the first
review didn't:

- A full disk during a restore, an import and a check, and killing the browser just after a save.
  Each refusal was warned of, no restore was left half done, and nothing that was saved was lost.
- Logs and backups made by three earlier versions, which gave the same answers. A tab that was still
  running one of them couldn't save over a change of tolerance.
- The models' figures, the Outlook, the average and the trend's date, for 300 generated gauges of 20
  models. All matched a model that I wrote apart from the project's.
- A backup of 60,000 checks of 2,000 gauges (21 MB). It came back whole in another browser, in 5 s.
- Numbers typed in six locales, a leap day, a wrong clock, a phone's width, and going Back from one
  gauge to another with each form open.
- Filters on names with punctuation, sorting, later pages of the tables, bad addresses, and CSV with
  other separators, encodings and headers.

### Bug: correcting a note of several lines runs its words and numbers together

In an empty log, import this. Then open PI-1, choose Correct on its check, type a full stop at the
end of the note, and save with a name and a reason.

    tag,system,model,tolerance,months,date,note,found_1,found_2,found_3,left_1,left_2,left_3
    PI-1,Cooling,Acme,1,12,2026-06-01,"Lifted lead 1
    2 turns on zero screw",0,0,0.1,0,0,0

- **The right answer** keeps the line break, or at least a space, since only a full stop was added.
  Before the correction, the table of checks reads "Lifted lead 1 2 turns on zero screw".
- **The page** opens the form with "Lifted lead 12 turns on zero screw", and saves that. The sheet
  of evidence and the export then say "lead 12". The struck entry is listed without its note, so the
  first wording can be found only in a backup.

A correction that leaves the note alone keeps it as it was.

### Bug: a gauge whose projected date has passed reads "Over 10 years" and "Holding"

In an empty log, import this, as might come from a plant's old records:

    tag,system,model,tolerance,months,date,note,found_1,found_2,found_3,left_1,left_2,left_3
    PI-2,Cooling,Acme,1,12,2014-06-01,,0,0,0,0,0,0
    PI-2,Cooling,Acme,1,12,2015-06-01,,0,0,0.09,0,0,0

- **The right answer** is "At risk". At 0.09%/yr, the margin of 1.00 was used up on Jul 8, 2026, and
  README.md says that a gauge is at risk "if that date has passed". With 0.10 in place of 0.09, the
  page does say "At risk", and May 29, 2025.
- **The page** says "Holding", "Over 10 years" and "it would stay in tolerance for over 10 years",
  and counts no gauge as at risk. It does show the gauge as overdue.

That takes a gauge that hasn't been checked for ten years. But the words can mislead sooner: one on
120 months, last checked on 2017-02-01 and drifting 0.09%/yr, reads "Over 10 years" with 14 months
to go.

### For the owner to decide

I saw each of these, and README.md rules out none. The gauge is as in the first list, and is found
at 0.10.

12. **Should an import say which columns it ignored?** With `new model` for `new_model`, a
    replacement by the same model came in as a plain check, and the new unit was proposed for 18
    months on the old one's runs. With six test points numbered from `found_0`, errors of 3.00 at
    the first were dropped: no failure waited, and 18 months were proposed. Neither preview warned.
13. **Should the page warn of a saved check that's dated after today?** With the device's clock a
    year fast, a check was logged on the form's own date, and the clock was then mended. The gauge
    was due in 731 days and proposed for 18 months, with no warning. A backup downloaded as usual,
    and was then refused whole when I tried to restore it.
14. **Should a new unit that's at risk come before an engineer?** On 2026-12-01 a gauge gets a unit
    whose model drifts 2.00%/yr. It's "At risk", could be out by Jun 1, 2027 and is due on Dec 1,
    but it's told to keep 12 months, and nothing waits in Reviews.
15. **Should a mistaken approval have a way back?** An engineer approves 1 month in place of 18. The
    gauge is at once 191 days overdue, and the form offers no interval at all. After a check it
    offers 2 months, so getting back to 12 takes six checks and six approvals.
16. **Should dropping several CSV files say that only one is read?** I dropped two, of one gauge
    each. The preview said "This adds 4 checks and 1 gauge", and named neither file.
