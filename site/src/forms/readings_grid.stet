// The fields for a check's readings, which show each point's drift as it's typed.
import ../rules/check { Check, Deviation, Reading, Tolerance, is_outside }
import ../rules/drift
import ../rules/gauge { Gauge }
import ../words

pub data Entries {
  found: List<Deviation?>,
  left: List<Deviation?>,
  is_unadjusted: Bool = false,
  is_replacement: Bool = false,
}

pub fn Entries.blank(count: Size) -> Entries {
  blanks = List.filled<Deviation?>(count, none)
  Entries { found: blanks, left: blanks }
}

pub fn Entries.of(check: Check) -> Entries {
  Entries {
    found: check.readings.map(it => it.found),
    left: check.readings.map(it => some(it.left)),
    is_replacement: check.is_replacement(),
  }
}

// A new unit is never left as the old one was found.
fn Entries.is_left_as_found(self) -> Bool { @is_unadjusted and not @is_replacement }

fn Entries.is_unread(self) -> Bool { @is_replacement and @found.all(found => found is none) }

fn Entries.left_at(self, point: Size) -> Deviation? {
  if @is_left_as_found() { @found[point] } else { @left[point] }
}

// A blank is never taken for zero, so there are no readings until every one is filled in, but for
// the Found of an old unit that wasn't read at all.
pub fn Entries.readings(self) -> List<Reading>? {
  var readings = List<Reading>()
  for point, found in @found {
    if found is none and not @is_unread() { return none }
    readings.push(Reading { found, left: try @left_at(point) })
  }

  readings
}

pub fn Entries.what_is_needed(self) -> LogLine {
  if not @is_replacement { return "Enter the error found and left at every test point." }
  "Enter the new unit's error at every test point, and the old unit's at every one or at none."
}

pub view ReadingsGrid(gauge: Gauge, limit: Tolerance, previous: Check?, edit entries: Entries) {
  live points = gauge.history.pattern.points()
  live left = List.filled_by(@points.size, point => @entries.left_at(point))

  fn is_out(error: Deviation?) -> Bool { error is some(known) and is_outside(known, limit) }

  <fieldset>
    <legend>"Error in % of span, with a tolerance of ±{limit}"</legend>
    // The grid fills by columns, so Tab goes through the readings in the order that they're taken.
    <div class="grid" style.grid-template-rows="repeat({@points.size + 1}, auto)">
      <small>"Point"</small>
      for label in @points { <strong>{label}</strong> }
      <small>"Last left"</small>
      for point in 0..@points.size {
        <span class="muted">
          if previous is some(check) { {words.signed(check.readings[point].left)} } else { "—" }
        </span>
      }
      <small>"Found"</small>
      for point, label in @points key point {
        <input
          aria-label="Found at {label}"
          autocomplete="off"
          class.out={is_out(@entries.found[point])}
          value={edit @entries.found[point]}
        />
      }
      <small>"Drift"</small>
      for point, found in @entries.found key point {
        <span class="drift">
          if previous is some(check) and found is some(error) {
            {words.signed(drift.since(check, point, error))}
          } else {
            "—"
          }
        </span>
      }
      <small>"Left"</small>
      for point, label in @points key point {
        if @entries.is_left_as_found() {
          <input aria-label="Left at {label}" disabled value={@entries.found[point]}/>
        } else {
          <input
            aria-label="Left at {label}"
            autocomplete="off"
            class.out={is_out(@entries.left[point])}
            value={edit @entries.left[point]}
          />
        }
      }
    </div>
    if @entries.is_replacement {
      <p class="muted">
        "Found is the old unit's errors, and Left is the new unit's. "
        "Leave Found blank if the old unit wasn't read."
      </p>
    } else {
      <label>
        <input type="checkbox" checked={edit @entries.is_unadjusted}/>
        "Not adjusted, so left as found"
      </label>
    }
  </fieldset>
  if @left.any(error => is_out(error)) {
    <p class="alert warning" role="status">"This leaves the gauge out of tolerance."</p>
  } else if @entries.found.any(error => is_out(error)) {
    <p class="alert warning" role="status">"This will be logged as found out of tolerance."</p>
  } else if @entries.is_unread() {
    <p class="alert warning" role="status">
      "With Found blank, this will be logged as a failure, since the old unit may have been wrong."
    </p>
  }
}
