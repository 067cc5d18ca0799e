// Follows the example in README.md, step by step.
import test_tabs { css, open_blank_tab, wait }
import ./screens/setup { figure }
import ./screens/steps { approve, start_import, type_errors }

with test_tabs

const checks_csv = """
  tag,system,model,tolerance,months,date,found_1,found_2,found_3,left_1,left_2,left_3
  PI-101,Cooling,Acme,1.00,12,2021-06-01,0,0.05,0.10,0,0,0
  PI-101,Cooling,Acme,1.00,12,2022-06-01,0,0.05,0.12,0,0,0.02
  PI-101,Cooling,Acme,1.00,12,2023-06-01,0,0.05,0.12,0,0,0
  """

test "the example runs as shown, today, on a leap day and in twenty years" {
  set_time_limit(120s)
  (days, due, approved_due) = each(
    (0, "Mar 1, 2028", "Sep 1, 2028"),
    (365, "Feb 28, 2029", "Aug 29, 2029"),
    (7305, "Mar 1, 2048", "Sep 1, 2048"),
  )

  tab = open_blank_tab()
  wait(24h * days)
  tab.visit("/")
  for button in ["Start your own log", "Remove", "Data"] { tab.click(button) }
  start_import(tab, checks_csv)
  expect tab.is_visible("This adds 3 checks and 1 gauge.")

  for button in ["Import", "Schedule", "PI-101"] { tab.click(button) }
  expect tab.has_text(css(".stats"), "days overdue")
  expect tab.is_visible("Keep the interval at 12 months")

  tab.click("Log a check")
  type_errors(tab, "Found", ["0", "0.05", "0.10"])
  type_errors(tab, "Left", ["0", "0", "0"])
  tab.click("Save check")
  expect figure(tab, "Next due") == due
  expect tab.is_visible("Lengthen the interval from 12 to 18 months")

  for button in ["Reviews", "PI-101"] { tab.click(button) }
  expect tab.count(css(".findings .good")) == 5
  expect tab.has_text(
    css(".findings li:last-child"),
    "its own 0.12%/yr and its model's 0.12%/yr, over 18 months plus 25% for a late check, that grows to 0.23%.",
  )

  approve(tab)
  expect tab.is_visible("Keep the interval at 18 months")
  expect tab.is_visible("It's due on {approved_due}.")
}
