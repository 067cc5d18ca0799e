// The geometry of a gauge's chart. Its error slopes away between visits, and drops back at each
// adjustment.
import time { Date }
import ../rules/check { Check, Percent, largest }
import ../rules/drift { days_a_year }
import ../rules/fleet { Outlook }
import ../rules/gauge { Gauge }
import ../rules/history { History }
import ../rules/projection
import ./scale { Scale }

pub data Point { x: F64, y: F64 }
pub data Segment { from: Point, to: Point }
pub data Frame { days: Scale, errors: Scale, last_day: Date }

// The frame holds the whole history, today and the due date. It holds the earliest exit
// too, unless that's so far off that it would squeeze the history.
pub fn frame(outlook: Outlook) -> Frame? {
  gauge = outlook.gauge
  last = try gauge.last_checked()
  far = last.plus_months(2 * gauge.months()) else last
  planned = max(gauge.due() else last, outlook.proposed_due() else last)
  last_day = if gauge.is_retired {
    last
  } else {
    max(max(outlook.as_of, planned), min(outlook.forecast.earliest_exit else far, far))
  }

  frame_until(gauge, last_day)
}

// A frame that holds every reading and both limits.
pub fn frame_until(gauge: Gauge, last_day: Date) -> Frame? {
  first = try gauge.history.checks.first()
  margin = max(F64(time.days_between(first.day, last_day)) * 0.04, 10.0)

  readings = gauge.history.checks.flat_map(check => check.readings)
  worst = largest(readings.filter_map(it => it.found) + readings.map(it => it.left))
  top = 1.25 * F64(max(worst.abs(), gauge.tolerance))
  Frame {
    days: Scale {
      start: F64(first.day.day_number()) - margin,
      end: F64(last_day.day_number()) + margin,
    },
    errors: Scale { start: top, end: -top },
    last_day,
  }
}

pub fn Frame.x(self, day: Date) -> F64 { @days.place(F64(day.day_number())) }
pub fn Frame.y(self, error: Percent) -> F64 { @errors.place(F64(error)) }
pub fn Frame.at(self, day: Date, error: Percent) -> Point { Point { x: @x(day), y: @y(error) } }

// The first days of months that are evenly spread across the frame, and never more than six.
pub fn Frame.date_ticks(self) -> List<Date> {
  months = (@days.end - @days.start) / 30.4
  step = [1, 3, 6, 12, 24, 60, 120].first_where(it => months / F64(it) < 6.0) else 600
  var ticks = List<Date>(), day = @last_day.with_day(1)
  while @x(day) >= 0.0 {
    if (day.year * 12 + day.month - 1) % step == 0 { ticks.push(day) }
    day = day.plus_months(-1) else break
  }

  ticks.reversed()
}

// There's no line to a unit that wasn't read.
pub fn Frame.drifts(self, checks: [Check], point: Size) -> List<Segment> {
  var segments = List<Segment>()
  for i in 1..checks.size {
    (previous, next) = (checks[i - 1], checks[i])
    segments.push(Segment {
      from: @at(previous.day, previous.readings[point].left),
      to: @at(next.day, next.readings[point].found else continue),
    })
  }

  segments
}

// A line from an error on one day to where a yearly rate would take it by another.
fn Frame.ray(self, from: Date, error: Percent, rate: Percent, to: Date) -> Segment {
  moved = F64(rate) * F64(time.days_between(from, to)) / F64(days_a_year)
  Segment { from: @at(from, error), to: Point { x: @x(to), y: @errors.place(F64(error) + moved) } }
}

// A test point's trend, up to the limit that it's heading for or the edge of the frame.
pub fn Frame.trend(self, outlook: Outlook, point: Size) -> Segment? {
  gauge = outlook.gauge
  last = try gauge.history.checks.last()
  runs = projection.recent_runs(gauge.history)
  if runs.is_empty() or outlook.forecast.basis.rate() is none { return none }
  if last.was_left_out(gauge.tolerance) { return none }

  exit = projection.point_exit(last, runs, point, gauge.tolerance, outlook.as_of) else @last_day
  @ray(last.day, last.readings[point].left, projection.trend(runs, point), min(exit, @last_day))
}

// The corners of all that any test point could reach at the cautious rate, until the first might
// be out.
pub fn Frame.cone(self, outlook: Outlook) -> [Point; 4]? {
  last = try outlook.gauge.history.checks.last()
  rate = try outlook.forecast.basis.rate()
  errors = last.readings.map(reading => reading.left)
  end = min(outlook.forecast.earliest_exit else @last_day, @last_day)
  upper = @ray(last.day, try errors.max(), rate, end)
  lower = @ray(last.day, try errors.min(), -rate, end)
  [upper.from, upper.to, lower.to, lower.from]
}

// The chart opens on the test point that has been found with the largest error.
pub fn worst_point(history: History) -> Size {
  points = List.filled_by(history.pattern.count, point => point)
  points.max_by(
    point => largest(history.checks.filter_map(check => check.readings[point].found)).abs()
  ) else 0
}
