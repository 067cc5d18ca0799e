import test_tabs { css, open_tab }
import ./screens/setup { open_with, small_plant }

with test_tabs

test "a first visit shows the sample plant, which stays away once it's removed" {
  tab = open_tab("/")
  expect tab.is_visible("216 gauges in service on Mar 1, 2027")
  tab.click("Start your own log")
  tab.click("Remove")
  tab.reload()
  expect tab.is_visible("No gauges yet")
}

test "a saved gauge that can't be read is named, and doesn't hide the rest" {
  tab = open_with(small_plant())
  tab.store_file("gauges/PI-2", "damaged".bytes)
  tab.reload()
  expect tab.has_text(css(".alert"), "missing from every list: PI-2.")
  expect tab.count(css("tbody tr")) == 3
}

// In the sample, this gauge has nine test points, which make for the widest screens.
const widest = "PI-6067"

test "every screen fits a phone, and the evidence fits a sheet of paper" {
  set_time_limit(120s)
  tab = open_tab("/")
  tab.resize(390, 800)
  for address in [
    "/",
    "/gauges/{widest}",
    "/models",
    "/models/Halden%20B40",
    "/reviews",
    "/data",
    "/reviews/{widest}",
  ] {
    tab.visit(address)
    expect tab.title() != "Not found" and not tab.overflows_horizontally(css("html"))
  }

  tab.resize(720, 1000)
  tab.set_printing(true)
  expect not tab.overflows_horizontally(css("html"))
}

test "clicking and typing at random breaks nothing" {
  set_time_limit(120s)
  address = each("/", "/gauges/PI-2", "/reviews/PI-1")
  open_with(small_plant(), address: address).run_random_steps(50)
}
