# Instrument Drift History

A calibration log for a plant's ordinary gauges. It compares how each gauge was left with how it was
next found, projects when it might leave its tolerance, and prepares the evidence for a shorter or
longer checking interval. It runs in the browser with no server, and is written in Stet, whose pages
are experimental.

    stet run --watch    # serves it at http://127.0.0.1:8080, with Node 22.15 or later
    stet test           # some of the tests need Chromium
    stet prove
    stet release        # writes site/dist

Serve site/dist at the top of a site that answers unknown paths with its index.html.

## Using it

A first visit opens on a made-up plant of 216 gauges. **Start your own log** removes them.

- **Schedule** lists the gauges by due date. Open one to see its drift, log a check or correct one.
- **Models** compares the gauges of each model, and points out those that drift unusually fast.
- **Reviews** lists the proposed changes of interval. Each has a sheet of evidence that can be
  printed, where an engineer approves or declines it.
- **Data** imports and exports checks as CSV, and makes and restores backups. The log is kept only
  in your browser, so keep a backup.

Errors and tolerances are in percent of span, to two decimals, at 3, 5 or 9 test points. A *run* is
the time from one check to the next.

## Open questions

The brief leaves these open, so an engineer should confirm the answers before relying on the page.

- **What is "recently"?** Here it's any of the last three checks, or any check in the two years up
  to the latest. So only good checks clear a failure, and waiting doesn't.
- **What is enough evidence?** The method below draws straight lines. It isn't a statistical
  tolerance analysis, and follows no standard.
- **Who may approve?** Anyone who types a name and a reason. With no server, nobody's identity is
  checked, and nor is the truth of a backup.
- **Does a mistyped failure count?** Once it's corrected or struck out, it doesn't. The first entry
  is kept, and the evidence warns the reviewer of it.

## The rules, and what's proved

The rules are in site/src/rules. These are proved there, for every input:

- **Drift is measured from the previous visit's final reading to this visit's first,** at every test
  point. Checks stay in date order however they're entered, and no run passes over one.
- **A gauge recently found out of tolerance is never proposed for a longer interval,** and can't be
  approved for one.
- **Proposals change no due date until someone records an approval.** A gauge in service is due one
  interval after its latest check, and nothing that's done to a gauge changes that interval, except
  an approval with a name on it. Restoring a backup is outside this rule, since it replaces the
  gauges, and so is deleting a gauge and adding it again.
- An interval can always be shortened, but can be lengthened only as far as is proposed.
- A longer interval needs four checks, and is at most twice the present one. The gauge would stay in
  tolerance through it, if each test point kept the rate of its latest run.
- A gauge in service that's just been found out of tolerance is put up for a shorter interval or
  for repair. That leaves out a first check, a gauge that's checked monthly, and one that has had
  any decision, for which it's only tested.
- A tolerance never changes, and an entry that's corrected or struck out is kept.

It's also proved, on Stet's experimental model of a page, that the screens ask before they record an
approval, delete a gauge, remove the sample or restore a backup.

## What's only tested

The rest is only tested: the method below, the passing of each gauge to the rules, all that the
screens show, saving, and the files.

- **A run's rate** is the yearly drift of the test point that moved most, rounded up. A run of under
  30 days is rated as if it took 30. An error exactly at the limit is in tolerance.
- **A model's rate** is the one that nine in ten of its runs kept to, counting retired gauges. A
  gauge stands out if its average is over twice the median of five or more.
- **"Could be out by"** is when the smallest margin that was left is used up, at the fastest of the
  gauge's last four runs. A gauge with one check goes by its model's rate. It's *at risk* if that
  date has passed, or comes before it's due.
- **A shorter interval** is proposed after a failure, or if the gauge wouldn't last its present one
  at that rate. It's the longest step that the gauge would last, or else one month. The steps are 1,
  2, 3, 4, 6, 9, 12, 18, 24, 36 and 48 months. A gauge that's left out of tolerance is flagged for
  repair instead.
- **A longer interval** goes up one step. One of the last four runs must have lasted nine tenths of
  the present interval, and there must have been a check since that was approved. The gauge has to
  last the new interval and a quarter more, at the faster of its own rate and its model's.
- **A declined proposal** waits again once the gauge's own evidence changes.
- **A gauge has one check a day at most,** dated from 1950 to today.
- **An import** is all or nothing, skips checks that the log has already had, and never changes an
  existing gauge's interval.

Open tabs follow each other's changes, but if two save the same gauge in the same instant, the
browser keeps only the later save.

## Stet's parts

The page uses the starter's look, data_table for every table, uploads, icons, and the dialog, toasts,
tabs, menus, tooltips and combobox widgets. Stet has no part for charts here, so those are drawn in
site/src/charts. These parts were left out:

- data_table's grid, for entering readings. They're one form that's saved whole, in which Tab has to
  go down the "Found" column first.
- undo, since a correction has to stay on the record.
- zoomable, since each chart already shows its whole history.
- shortcuts, since there are four screens and the schedule has a search.
