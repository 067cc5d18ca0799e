// A gauge's error over the years, against its tolerance, and where it may go next.
import locale
import time { Date }
import ../rules/check { Check, Percent, is_outside }
import ../rules/fleet { Outlook }
import ../rules/gauge { Gauge }
import ../rules/limits
import ../words
import ./sawtooth { Frame, Segment }
import ./scale

pub view DriftChart(outlook: Outlook) {
  var chosen: Size? = none
  live history = outlook.gauge.history
  live point = @chosen else sawtooth.worst_point(@history)

  frame = sawtooth.frame(outlook) else return

  <section class="chart">
    <header>
      <h2>"Error over time"</h2>
      <div class="segmented" role="group" aria-label="Test point">
        for i, label in @history.pattern.points() key i {
          <button aria-pressed={i == @point} on.click={@chosen = i}>{label}</button>
        }
      </div>
    </header>
    <Plot outlook={outlook} frame={frame} point={@point}/>
    <ul class="legend">
      <li><i class="key found"></i>"Found"</li>
      <li><i class="key left"></i>"Left"</li>
      <li><i class="key run"></i>"Drift"</li>
      <li><i class="key other"></i>"Other test points"</li>
      if @history.last_replacement() is not none {
        <li><i class="key replacement"></i>"Replacement"</li>
      }
      <li><i class="key trend"></i>"Trend"</li>
      <li><i class="key cone"></i>"Cautious projection"</li>
      <li><i class="key limit"></i>"Tolerance"</li>
    </ul>
    <p class="projection">{words.projection(outlook)}</p>
  </section>
}

view Plot(outlook: Outlook, frame: Frame, point: Size) {
  live gauge = outlook.gauge

  <svg
    class="plot"
    role="img"
    aria-label="Error at the {@gauge.history.pattern.points()[point]} test point, in percent of span"
  >
    <Axes frame={frame} tolerance={@gauge.tolerance}/>
    if not @gauge.is_retired {
      <Future outlook={outlook} frame={frame} point={point}/>
    }
    <Replacements gauge={@gauge} frame={frame}/>
    for other in 0..@gauge.history.pattern.count if other != point {
      for i, segment in frame.drifts(@gauge.history.checks, other) key i {
        <Line segment={segment} class="other"/>
      }
    }
    for i, segment in frame.drifts(@gauge.history.checks, point) key i {
      <Line segment={segment} class="run"/>
    }
    <Visits gauge={@gauge} frame={frame} point={point}/>
  </svg>
}

view Axes(frame: Frame, tolerance: Percent) {
  (top, bottom) = (frame.y(tolerance), frame.y(-tolerance))

  <rect class="beyond" width="100%" height="{top}%"/>
  <rect class="beyond" y="{bottom}%" width="100%" height="{top}%"/>

  ticks = scale.ticks(frame.errors.start)

  for i, tick in ticks + ticks[1..].map(it => -it) key i {
    y = frame.errors.place(tick)
    <line class="grid" x2="100%" y1="{y}%" y2="{y}%"/>
    <text class="side" x="-8" y="{y}%">"{locale.number(tick)}%"</text>
  }
  <line class="limit" x2="100%" y1="{top}%" y2="{top}%"/>
  <line class="limit" x2="100%" y1="{bottom}%" y2="{bottom}%"/>
  for i, day in frame.date_ticks() key i {
    <line class="tick" x1="{frame.x(day)}%" x2="{frame.x(day)}%" y1="100%" y2="101.5%"/>
    <text x="{frame.x(day)}%" y="100%" dy="18">
      if day.month == 1 { "{day.year}" } else { {locale.date(day, :short_month)} }
    </text>
  }
}

view Future(outlook: Outlook, frame: Frame, point: Size) {
  if frame.cone(outlook) is some([a, b, c, d]) {
    // A polygon's corners can't be in percent, so it gets a box of its own that's 100 units each
    // way.
    <svg viewBox="0 0 100 100" preserveAspectRatio="none">
      <polygon class="cone" points="{a.x},{a.y} {b.x},{b.y} {c.x},{c.y} {d.x},{d.y}"/>
    </svg>
  }
  if frame.trend(outlook, point) is some(segment) { <Line segment={segment} class="trend"/> }

  // Each label has its own height, since the dates are often close together.
  <DayMarker frame={frame} day={outlook.as_of} label="Today" y={98} class="today"/>
  if outlook.gauge.due() is some(day) {
    <DayMarker frame={frame} day={day} label="Due" y={-2} class="due"/>
  }
  if outlook.proposed_due() is some(day) {
    <DayMarker frame={frame} day={day} label="If approved" y={6} class="proposed"/>
  }
}

view DayMarker(frame: Frame, day: Date, label: Str, y: Int, ...g) {
  x = frame.x(day)
  <g ...>
    <line x1="{x}%" x2="{x}%" y2="100%"/>
    <text x="{x}%" y="{y}%" dx="-4">{label}</text>
  </g>
}

view Replacements(gauge: Gauge, frame: Frame) {
  for i, check in gauge.history.checks key i {
    models = words.replacement(gauge.model_before(check.day), check.new_model else continue)
    x = frame.x(check.day)
    <line
      class="replacement"
      x1="{x}%"
      x2="{x}%"
      y2="100%"
      data-tip="{words.day(check.day)}: {models}"
    />
  }
}

view Visits(gauge: Gauge, frame: Frame, point: Size) {
  for i, check in gauge.history.checks key i {
    reading = check.readings[point]
    left = frame.at(check.day, reading.left)
    tip = visit_tip(check, point)
    if reading.found is some(error) {
      found = frame.at(check.day, error)

      // At a replacement, the two readings are of different units.
      if not check.is_replacement() {
        <Line segment={Segment { from: found, to: left }} class="adjustment"/>
      }
      <circle
        class="found"
        class.out={is_outside(error, limits.of_check(gauge, check))}
        cx="{found.x}%"
        cy="{found.y}%"
        r="5.5"
        data-tip={tip}
      />
    }
    <circle class="left" cx="{left.x}%" cy="{left.y}%" r="3.5" data-tip={tip}/>
  }
}

fn visit_tip(check: Check, point: Size) -> Text {
  reading = check.readings[point]
  found = if reading.found is some(error) { "found {words.signed(error)}%" } else { "not read" }
  left = "left {words.signed(reading.left)}%"
  if not check.is_replacement() { return "{words.day(check.day)}: {found}, {left}" }
  "{words.day(check.day)}: old unit {found}, new unit {left}"
}

view Line(segment: Segment, ...line) {
  <line
    x1="{segment.from.x}%"
    y1="{segment.from.y}%"
    x2="{segment.to.x}%"
    y2="{segment.to.y}%"
    ...
  />
}
