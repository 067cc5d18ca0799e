import json
import test_tabs { BrowserTab, css, open_tab }
import ../rules/examples { gauge_of, signed, yearly }
import ./setup { figure, one_new_gauge, open_with, rows, small_plant }
import ./steps {
  approve, download_backup, start_approval, start_check, start_import, start_restore,
}

with test_tabs

test "an export gives another browser the same schedule, and importing it twice adds nothing" {
  here = open_with(small_plant(), address: "/data")
  here.click("Export every check")
  there = open_with([], address: "/data", browser: "other")
  start_import(there, here.downloads()[0].text())
  expect there.is_visible("This adds 9 checks and 4 gauges.")
  there.click("Import")

  there.drop_files(css(".drop-zone"), ["log.csv"])
  expect there.has_text(css(".preview"), "skips 9 checks") and there.is_disabled("Import")
  for tab in [here, there] { tab.visit("/") }
  expect rows(there) == rows(here) and rows(there).size == 4
}

test "a bad file says what's wrong with it" {
  tab = open_with([], address: "/data")
  start_import(tab, "tag,date\nA,yesterday")
  expect tab.is_visible("Line 2: date must be like 2026-03-31.") and tab.is_disabled("Import")
  start_restore(tab, "[]")
  expect tab.has_text(css(".toast"), "isn't a backup")
}

test "a backup replaces the log, with its approvals, but only after a yes" {
  var gauge = small_plant()[0]
  gauge.approve(18, signed("Eve"), 0)
  saved = download_backup(open_with([gauge], address: "/data"))

  there = open_with(small_plant(), browser: "other")
  for (answer, count) in [("Cancel", 4), ("Replace", 1)] {
    there.click("Data")
    start_restore(there, saved)
    there.click(answer)
    there.visit("/")
    expect rows(there).size == count
  }

  expect rows(there)[0].contains("18 months Dec 1, 2027")
}

test "an import isn't saved over a gauge that can't be read" {
  tab = open_with([], address: "/data")
  tab.store_file("gauges/A", "damaged".bytes)
  tab.reload()
  start_import(tab, one_new_gauge)
  expect tab.is_visible("Line 2: A is saved here but can't be read, so nothing can be added to it.")
  expect tab.is_disabled("Import")
}

test "an import, an approval and a check that overlap in three tabs are all kept" {
  importer = open_with(small_plant(), address: "/data")
  heading = "tag,months,date,found_1,found_2,found_3,left_1,left_2,left_3"
  start_import(importer, "{heading}\nPI-2,48,2024-06-01,0,0,0,0,0,0")

  engineer = open_tab("/reviews/PI-2")
  start_approval(engineer)

  planner = open_tab("/gauges/PI-2")
  start_check(planner, "0")

  // Each tab takes a turn at finishing last.
  last_steps = [(importer, "Import"), (engineer, "Record approval"), (planner, "Save check")]
  first = each(0..3)
  for turn in first..first + 3 {
    (tab, button) = last_steps[turn % 3]
    tab.click(button)
  }

  // Unless the engineer went first, the evidence changed under the question, which is asked again.
  if first != 1 {
    expect engineer.has_text(css(".toast"), "Review it again")
    approve(engineer)
  }

  planner.reload()
  expect planner.texts(css(".checks tbody strong"))
    == ["Mar 1, 2027", "Jun 1, 2026", "Jun 1, 2025", "Jun 1, 2024"]
  expect figure(planner, "Next due") == "Sep 1, 2027" and figure(planner, "Interval") == "6 months"
}

test "a backup with an unsigned approval or a check after today is refused, with the reason" {
  set_time_limit(120s)
  var gauge = gauge_of(yearly([1.2, 0.1, 0.1, 0.1, 0.1]), tag: "PI-7")
  gauge.approve(18, signed("Eve"), 0.1)
  saved = download_backup(open_with([gauge], address: "/data"))

  (from, to, reason) = each(
    ("Eve", "", "PI-7 has a decision with no engineer's name."),
    ("2026-06-01", "2027-03-02", "PI-7 has a check dated Mar 2, 2027, which is after today"),
  )

  there = open_with(small_plant(), browser: "other")
  original = rows(there)
  there.click("Data")
  start_restore(there, saved.replace(from, to))
  expect there.count(css("dialog")) == 0
  expect there.has_text(css(".toast"), reason)
  there.visit("/")
  expect rows(there) == original
}

test "an export leaves the sample out, and with nothing else is just the header" {
  set_time_limit(120s)
  tab = open_tab("/data")
  tab.click("Export every check")
  template = tab.downloads()[0].text().lines()
  expect template.size == 1 and template[0].contains("tag,service,system,model,")

  own = gauge_of(yearly([1.2, 0.1, 0.1, 0.1, 0.1]))
  tab.store_file("gauges/PI-1", json.encode(own).bytes)
  tab.click("Export every check")
  lines = tab.downloads()[1].text().lines()
  expect lines.size == 6 and lines[1..].all(line => line.starts_with("PI-1,"))
}

fn preview_of(tab: BrowserTab, text: Str) -> List<Text> {
  start_import(tab, text)
  tab.texts(css(".preview :is(strong, p, li)"))
}

// The file of one new gauge, with one more column at its end.
fn one_gauge_with(heading: Str, cell: Str) -> Text {
  lines = one_new_gauge.lines()
  "{lines[0]},{heading}\n{lines[1]},{cell}"
}

test "a file is refused if a column that's unknown may have readings or a replacement" {
  set_time_limit(120s)
  from_zero = """
    tag,system,model,tolerance,months,date,found_0,found_1,found_2,found_3,found_4,found_5,left_0,left_1,left_2,left_3,left_4,left_5
    A,Cooling,Acme,1,12,2026-06-01,3.00,0,0,0,0,0,0,0,0,0,0,0
    """

  tab = open_with([], address: "/data")
  for (text, columns) in [
    ("{from_zero}", `columns "found_0", "left_0"`),
    (one_gauge_with("New Model", "Bolt"), `column "New Model"`),
  ] {
    expect preview_of(tab, text) == [
      "Nothing can be imported until you fix 1 problem.",
      "The {columns} can't be read. Use found_1 to found_9, left_1 to left_9 and new_model.",
    ]

    expect tab.is_disabled("Import")
  }
}

test "any other unknown column is named and ignored, and a blank one isn't mentioned" {
  set_time_limit(120s)
  tab = open_with([], address: "/data")
  adds = "This adds 1 check and 1 gauge."
  for heading in ["New Model", "work order"] {
    expect preview_of(tab, one_gauge_with(heading, " ")) == [adds]
  }

  expect preview_of(tab, one_gauge_with("work order", "WO-7"))
    == [adds, `The column "work order" is ignored.`]
  for button in ["Import", "Schedule"] { tab.click(button) }
  expect rows(tab).size == 1
}

test "notes with a semicolon or a tab on each line are imported, and so is their export" {
  set_time_limit(120s)
  text = """
    tag,system,model,tolerance,months,date,note,found_1,found_2,found_3,left_1,left_2,left_3
    PI-1,Cooling,Acme,1,12,2025-06-01,"Zeroed; span OK
    Sealed; tagged",0,0,0.1,0,0,0
    PI-1,Cooling,Acme,1,12,2026-06-01,"Zeroed; span OK
    Sealed; tagged",0,0,0.1,0,0,0
    """

  here = open_with([], address: "/data")
  adds_both = "This adds 2 checks and 1 gauge."
  expect preview_of(here, text.replace(";", each(";", "\t"))) == [adds_both]
  for button in ["Import", "Export every check"] { here.click(button) }
  export = here.downloads()[0].text()
  expect preview_of(here, export)
    == ["This adds 0 checks and 0 gauges.", "It skips 2 checks that the log has already had."]
  expect preview_of(open_with([], address: "/data", browser: "other"), export) == [adds_both]
}

test "a preview counts every problem, lists the first ten, and then names the ignored columns" {
  heading = "tag,date,found_0,shift,crew"
  lines = List.filled_by(12, i => "A,June {i + 1},0,late,B")
  expect preview_of(open_with([], address: "/data"), "{heading}\n{lines.join("\n")}")
    == [
      "Nothing can be imported until you fix 13 problems.",
      `The column "found_0" can't be read. Use found_1 to found_9, left_1 to left_9 and new_model.`,
    ]
      + List.filled_by(9, i => "Line {i + 2}: date must be like 2026-03-31.")
      + [`The columns "shift", "crew" are ignored.`]
}
