// Every reading in a gauge's history, with the drift from each check to the next.
import fields
import time { Date }
import extra/data_table { Column, Query, column }
import ../rules/check { Check, Percent, Tolerance, is_outside }
import ../rules/drift { Run }
import ../rules/gauge { Gauge }
import ../rules/limits
import ../words
import ./badges { FailureBadges }

data Row { day: Date, check: Check, run: Run?, replacement: Text?, earlier_tolerance: Text? }
Row is fields.Fields

fn rows_of(gauge: Gauge) -> List<Row> {
  // Every check has a row, latest first, with the run that ended at it. The first check has none.
  spec checks = gauge.history.checks
  claim result.size == checks.size
  claim every i, row in result {
    place = checks.size - 1 - i
    row.check == checks[place] and row.run == drift.run_to(gauge.history, place)
  }

  count = gauge.history.checks.size
  List.filled_by(count, i => row_at(gauge, count - 1 - i))
}

fn row_at(gauge: Gauge, place: Size) -> Row {
  check = gauge.history.checks[place]
  Row {
    day: check.day,
    check,
    run: drift.run_to(gauge.history, place),
    replacement: check.new_model.map(
      model => words.replacement(gauge.model_before(check.day), model)
    ),
    earlier_tolerance: words.earlier_tolerance(gauge, check),
  }
}

// A test point's column is named by its position.
fn columns(gauge: Gauge) -> List<Column> {
  var all: List<Column> = [
    column("day", "Checked", sortable: false),
    column("legend", "% of span", has_data: false),
  ]

  for point, label in gauge.history.pattern.points() {
    all.push(column("{point}", label, numeric: true, has_data: false))
  }

  all.push(column("rate", "Worst drift", numeric: true, has_data: false))
  all.push(column("result", "Result", cell_class: "wrap", has_data: false))
  all.push(data_table.actions_column("Actions"))
  all
}

// `actions` draws the buttons at the end of a check's row.
pub view ChecksTable(gauge: Gauge, actions: view(Check)) {
  live rows = rows_of(gauge)
  live table =
    data_table.table(@rows, row => "{row.day}", columns(gauge), Query { page_size: @rows.size })

  <data_table.Table
    table={@table}
    label="Checks"
    empty="No checks have been logged."
    cards={false}
    class="checks"
  >
    view cell(row, field) {
      if field == "actions" {
        actions(row.check)
      } else {
        <Cell row={row} field={field} limit={limits.of_check(gauge, row.check)}/>
      }
    }
  </data_table.Table>
}

view Cell(row: Row, field: Str, limit: Tolerance) {
  match field {
    "day" => <div class="two-lines">
      <strong>{words.day(row.day)}</strong>
      <small>{row.check.technician}</small>
    </div>
    "legend" => <div class="readings muted">
      <span>"Found"</span>
      <span>"Left"</span>
      <span>"Drift"</span>
    </div>
    "rate" => if row.run is some(run) {
      <div class="two-lines">
        {words.rate(run.rate())}
        <small>"{words.signed(run.worst())} in {words.days(run.days())}"</small>
      </div>
    } else {
      <span class="muted">
        if row.check.was_read() { "First check" } else { "—" }
      </span>
    }
    "result" => <Result row={row} limit={limit}/>
    else => {
      point = field.to_int() else return
      reading = row.check.readings[point]
      <div class="readings">
        <Error error={reading.found} limit={limit}/>
        <Error error={reading.left} limit={limit}/>
        <span class="drift">
          if row.run is some(run) { {words.signed(run.drift[point])} } else { "—" }
        </span>
      </div>
    }
  }
}

view Error(error: Percent?, limit: Tolerance) {
  <span class.out={error is some(known) and is_outside(known, limit)}>
    {words.signed_or_dash(error)}
  </span>
}

view Result(row: Row, limit: Tolerance) {
  check = row.check

  <div class="two-lines result">
    <FailureBadges check={check} limit={limit}/>
    if not check.has_failed(limit) {
      <span class="status success">"In tolerance"</span>
    }
    if row.earlier_tolerance is some(remark) { <small>{remark}</small> }
    if row.replacement is some(models) {
      <span class="badge primary">"Replacement"</span>
      <small>{models}</small>
    }
    if not check.note.is_empty() { <small>{check.note}</small> }
  </div>
}
