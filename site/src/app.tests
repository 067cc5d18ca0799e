import test_tabs { css, open_tab }
import ./screens/setup { open_with, small_plant }

with test_tabs

test "a first visit shows the sample plant, which stays away once it's removed" {
  tab = open_tab("/")
  expect tab.is_visible("216 gauges in service on Mar 1, 2027")
  tab.click("Start your own log")
  tab.click("Remove")
  tab.reload()
  expect tab.is_visible("No gauges yet")
}

test "a saved gauge that can't be read is named, and doesn't hide the rest" {
  tab = open_with(small_plant())
  tab.store_file("gauges/PI-2", "damaged".bytes)
  tab.reload()
  expect tab.has_text(css(".alert"), "missing from every list: PI-2.")
  expect tab.count(css("tbody tr")) == 3
}
