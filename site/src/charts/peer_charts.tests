import test_tabs { BoundingBox, css }
import ../rules/check { Percent }
import ../rules/examples { gauge_of, yearly }
import ../rules/gauge { Gauge }
import ../screens/setup { open_with }

with test_tabs

// Each drifts a little faster than the one before.
fn family(count: Size) -> List<Gauge> {
  List.filled_by(count, i => gauge_of(yearly([0, Percent.units(20 + 2 * i)]), tag: "PI-10{i}"))
}

fn middle(box: BoundingBox) -> F64 { box.x + box.width / 2.0 }

test "a gauge's tag is centered on its bar, and clear of the median" {
  tab = open_with(family(5), address: "/gauges/PI-101")
  tag = tab.bounding_box(css(".ranking .tag"))
  expect (middle(tag) - middle(tab.bounding_box(css(".bar.marked")))).abs() <= 1.0
  expect not tag.overlaps(tab.bounding_box(css(".level.median")))
}
