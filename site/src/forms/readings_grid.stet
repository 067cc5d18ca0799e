// The fields for a check's readings, which show each point's drift as it's typed.
import ../rules/check { Check, Deviation, Reading, is_outside }
import ../rules/drift
import ../rules/gauge { Gauge }
import ../words

pub data Entries { found: List<Deviation?>, left: List<Deviation?>, is_unadjusted: Bool = false }

pub fn Entries.blank(count: Size) -> Entries {
  blanks = List.filled<Deviation?>(count, none)
  Entries { found: blanks, left: blanks }
}

pub fn Entries.of(check: Check) -> Entries {
  Entries {
    found: check.readings.map(it => it.found),
    left: check.readings.map(it => some(it.left)),
  }
}

fn Entries.left_at(self, point: Size) -> Deviation? {
  if @is_unadjusted { @found[point] } else { @left[point] }
}

// A blank is never taken for zero, so there are no readings until every one is filled in.
pub fn Entries.readings(self) -> List<Reading>? {
  var readings = List<Reading>()
  for point, found in @found {
    readings.push(Reading { found: some(try found), left: try @left_at(point) })
  }

  readings
}

pub view ReadingsGrid(gauge: Gauge, previous: Check?, edit entries: Entries) {
  live points = gauge.history.pattern.points()
  live left = List.filled_by(@points.size, point => @entries.left_at(point))

  fn is_out(error: Deviation?) -> Bool {
    error is some(known) and is_outside(known, gauge.tolerance)
  }

  <fieldset>
    <legend>"Error in % of span, with a tolerance of ±{gauge.tolerance}"</legend>
    // The grid fills by columns, so Tab goes through the readings in the order that they're taken.
    <div class="grid" style.grid-template-rows="repeat({@points.size + 1}, auto)">
      <small>"Point"</small>
      for label in @points { <strong>{label}</strong> }
      <small>"Last left"</small>
      for point in 0..@points.size {
        <span class="muted">
          if previous is some(check) { {words.signed(check.readings[point].left)} } else { "—" }
        </span>
      }
      <small>"Found"</small>
      for point, label in @points key point {
        <input
          aria-label="Found at {label}"
          autocomplete="off"
          class.out={is_out(@entries.found[point])}
          value={edit @entries.found[point]}
        />
      }
      <small>"Drift"</small>
      for point, found in @entries.found key point {
        <span class="drift">
          if previous is some(check) and found is some(error) {
            {words.signed(drift.since(check, point, error))}
          } else {
            "—"
          }
        </span>
      }
      <small>"Left"</small>
      for point, label in @points key point {
        if @entries.is_unadjusted {
          <input aria-label="Left at {label}" disabled value={@entries.found[point]}/>
        } else {
          <input
            aria-label="Left at {label}"
            autocomplete="off"
            class.out={is_out(@entries.left[point])}
            value={edit @entries.left[point]}
          />
        }
      }
    </div>
    <label>
      <input type="checkbox" checked={edit @entries.is_unadjusted}/>"Not adjusted, so left as found"
    </label>
  </fieldset>
  if @left.any(error => is_out(error)) {
    <p class="alert warning" role="status">"This leaves the gauge out of tolerance."</p>
  } else if @entries.found.any(error => is_out(error)) {
    <p class="alert warning" role="status">"This will be logged as found out of tolerance."</p>
  }
}
