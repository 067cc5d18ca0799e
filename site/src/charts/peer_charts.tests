import test_tabs { BoundingBox, css }
import ../rules/check { Percent }
import ../rules/examples { gauge_of, yearly }
import ../rules/gauge { Gauge }
import ../screens/setup { open_with }

with test_tabs

// Each drifts a little faster than the one before.
fn family(count: Size) -> List<Gauge> {
  List.filled_by(count, i => gauge_of(yearly([0, Percent.units(20 + 2 * i)]), tag: "PI-10{i}"))
}

fn middle(box: BoundingBox) -> F64 { box.x + box.width / 2.0 }

test "a gauge's tag is centered on its bar, and clear of the median" {
  tab = open_with(family(5), address: "/gauges/PI-101")
  tag = tab.bounding_box(css(".ranking .tag"))
  expect (middle(tag) - middle(tab.bounding_box(css(".bar.marked")))).abs() <= 1.0
  expect not tag.overlaps(tab.bounding_box(css(".level.median")))
}

test "any bar's tag is just above it, inside the chart, and centered unless it's against an edge" {
  set_time_limit(120s)
  gauges = family(each(1, 16))
  tab = open_with(gauges, address: "/models/Acme")
  for place in [0, 5, 7, 8, 15] {
    gauge = gauges.get(place) else break
    tab.visit("/gauges/{gauge.tag}")
    for width in [1280, 390] {
      tab.resize(width, 800)
      (tag, bar) = (tab.bounding_box(css(".ranking .tag")), tab.bounding_box(css(".bar.marked")))
      chart = tab.bounding_box(css(".ranking"))
      room = min(tag.x - chart.x, chart.x + chart.width - tag.x - tag.width)
      expect room >= -1.0 and (room <= 1.0 or (middle(tag) - middle(bar)).abs() <= 1.0)
      expect tag.x <= middle(bar) <= tag.x + tag.width
      expect 0.0 <= bar.y - (tag.y + tag.height) <= 1.5 * tag.height
      expect not tag.overlaps(tab.bounding_box(css(".level.median")))
    }
  }
}
