// The failures that are waiting for an engineer, in the whole plant.
import fields
import extra/data_table { column }
import ../links
import ../rules/check { Check, Tolerance }
import ../rules/fleet { Outlook }
import ../rules/limits
import ../words
import ./badges { FailureBadges, GaugeLink }

pub data Failure { tag: Text, service: Text, limit: Tolerance, check: Check }
Failure is fields.Fields

pub fn failures_of(outlooks: [Outlook]) -> List<Failure> {
  // Every waiting failure has one row, under its own gauge's tag.
  claim result.size == outlooks.sum(outlook => outlook.waiting_failures.size)
  claim every outlook in outlooks {
    every check in outlook.waiting_failures {
      any row in result { row.tag == outlook.gauge.tag and row.check == check }
    }
  }

  outlooks.flat_map(rows_of)
}

fn rows_of(outlook: Outlook) -> List<Failure> {
  gauge = outlook.gauge
  outlook.waiting_failures.map(check => Failure {
    tag: gauge.tag,
    service: gauge.description.service,
    limit: limits.of_check(gauge, check),
    check,
  })
}

pub view FailuresTable(failures: List<Failure>) {
  live columns = [
    column("tag", "Gauge", also_shows: ["service"]),
    column("check.day", "Checked"),
    column("error", "Worst error", numeric: true, has_data: false),
    column("result", "Result", has_data: false),
  ]
  live table = data_table.table(
    failures,
    row => "{row.check.day} {row.tag}",
    @columns,
    default_sort: "check.day",
  )

  <div class="failures stack">
    <data_table.Table table={@table} label="Failures" empty="No failure is waiting.">
      view cell(row, field) {
        match field {
          "tag" => <GaugeLink tag={row.tag} service={row.service} to={links.review(row.tag)}/>
          "check.day" => "{words.day(row.check.day)}"
          "error" => "{words.worst_error(row.check, row.limit) else "—"}"
          else => <div class="row">
            <FailureBadges check={row.check} limit={row.limit}/>
          </div>
        }
      }
    </data_table.Table>
    <data_table.Footer table={@table}/>
  </div>
}
