// The failures and proposals that are waiting for an engineer, and what has been decided.
import fields
import time { Date }
import extra/data_table { DataTable, FilterOption, Query, column }
import widgets/tabs
import ../layout { Layout }
import ../links
import ../parts/badges { GaugeLink, SignedBadge, VerdictBadge }
import ../parts/failures_table { FailuresTable, failures_of }
import ../plant
import ../rules/assurances { has_clean_recent_record, is_on_time }
import ../rules/fleet { Outlook }
import ../rules/record { Signature }
import ../words

table Tab | label: Str {
  waiting | "Waiting"
  decided | "Decided"
}

// Shorter intervals sort first, since those gauges may be out before they're next seen.
type Direction = shorter | longer

data Proposal {
  tag: Text,
  service: Text,
  model: Text,
  direction: Direction,
  change: Text,
  due: Date?,
  proposed_due: Date?,
}

type Act = approved | declined | signed

data Decided {
  id: Text,
  tag: Text,
  service: Text,
  act: Act,
  change: Text?,
  failures: Text?,
  signature: Signature,
}

Proposal is fields.Fields
Decided is fields.Fields

fn proposal_of(outlook: Outlook) -> Proposal? {
  claim (result is none) == (outlook.waiting_proposal() is none)
  claim if result is some(row) {
    row.tag == outlook.gauge.tag
      and row.due == outlook.gauge.due()
      and row.proposed_due == outlook.proposed_due()
  }

  claim if result?.direction == :longer {
    has_clean_recent_record(outlook.gauge) and is_on_time(outlook.gauge, outlook.as_of)
  }

  claim if result?.direction == :shorter { outlook.advice is :shorten(_, _) }

  gauge = outlook.gauge
  months = try outlook.waiting_proposal()
  Proposal {
    tag: gauge.tag,
    service: gauge.description.service,
    model: outlook.model.name,
    direction: if months < gauge.months() { :shorter } else { :longer },
    change: words.change(gauge.months(), months),
    due: gauge.due(),
    proposed_due: outlook.proposed_due(),
  }
}

fn decisions_of(outlook: Outlook) -> List<Decided> {
  gauge = outlook.gauge
  (tag, service) = (gauge.tag, gauge.description.service)
  var rows = List<Decided>()
  for decision in gauge.decisions {
    signed_for = decision.signed_for else []
    rows.push(Decided {
      id: "{rows.size} {tag}",
      tag,
      service,
      act: if decision.verdict == :approved { :approved } else { :declined },
      change: words.change(decision.from, decision.to),
      failures: if signed_for.is_empty() {
        none
      } else {
        words.failures(signed_for, gauge, decision.grounds.revision)
      },
      signature: decision.signature,
    })
  }

  for sign_off in gauge.sign_offs {
    rows.push(Decided {
      id: "{rows.size} {tag}",
      tag,
      service,
      act: :signed,
      change: none,
      failures: words.failures(sign_off.failures, gauge, sign_off.revision),
      signature: sign_off.signature,
    })
  }

  rows
}

view Reviews(edit tab: Tab = :waiting) at "/reviews" in Layout {
  live failures = failures_of(plant.survey.outlooks)
  live proposals = plant.survey.outlooks.filter_map(proposal_of)

  <title>"Reviews · Instrument Drift History"</title>
  <header>
    <hgroup>
      <h1>"Reviews"</h1>
      <p>
        "A failure waits until an engineer signs for it. A proposal changes no due date until an engineer records an approval."
      </p>
    </hgroup>
  </header>
  <dl class="stats">
    <div><dt>"Failures waiting"</dt><dd>"{@failures.size}"</dd></div>
    <div><dt>"To shorten"</dt><dd>"{@proposals.count(it => it.direction == :shorter)}"</dd></div>
    <div><dt>"To lengthen"</dt><dd>"{@proposals.count(it => it.direction == :longer)}"</dd></div>
    <div><dt>"Checks a year now"</dt><dd>{plant.survey.checks_a_year().to_fixed(1)}</dd></div>
    <div>
      <dt>"If all are approved"</dt>
      <dd>{plant.survey.checks_a_year(with_proposals: true).to_fixed(1)}</dd>
    </div>
  </dl>
  <tabs.Tabs
    id="reviews"
    aria-label="Reviews"
    items={Tab.all}
    selected={@tab}
    on.select={@tab = value}
  >
    view label(choice) { {choice.label} }
  </tabs.Tabs>
  <tabs.Panel id="reviews">
    match @tab {
      :waiting => <div class="stack">
        <h2>"Failures"</h2>
        <FailuresTable failures={@failures}/>
        <h2>"Proposed intervals"</h2>
        <Waiting proposals={@proposals}/>
      </div>
      :decided => <Register/>
    }
  </tabs.Panel>
}

// An engineer works through the list a gauge at a time, so its filters outlast the screen.
var waiting_query = Query {}

view Waiting(proposals: List<Proposal>) {
  live columns = [
    column("tag", "Gauge", also_shows: ["service"]),
    column("model", "Model", filter: true),
    column("direction", "Proposal", filter: true),
    column("change", "Interval", sortable: false),
    column("due", "Due"),
    column("proposed_due", "Due if approved"),
  ]
  live table = data_table.table(
    proposals,
    row => row.tag,
    @columns,
    @waiting_query,
    default_sort: "direction,due",
    on.query: @waiting_query = value,
  )

  <DataTable table={@table} class="proposals" label="Proposals" empty="No proposal is waiting.">
    view cell(row, field) {
      match field {
        "tag" => <GaugeLink tag={row.tag} service={row.service} to={links.review(row.tag)}/>
        "direction" if row.direction == :shorter => <span class="badge warning">"Shorter"</span>
        "direction" => <span class="badge primary">"Longer"</span>
        "due" => "{words.day(row.due)}"
        "proposed_due" => "{words.day(row.proposed_due)}"
        else => "{@table.cell_text(row, field)}"
      }
    }
  </DataTable>
}

view Register() {
  live rows = plant.survey.outlooks.flat_map(decisions_of)
  live columns = [
    column("tag", "Gauge", also_shows: ["service"]),
    column("signature.day", "Date"),
    column("act", "Decision", filter: true),
    column("subject", "About", cell_class: "wrap", has_data: false),
    column("signature.name", "Engineer", filter: true),
    column("signature.reason", "Reason", sortable: false, cell_class: "wrap"),
  ]
  live table = data_table.table(@rows, row => row.id, @columns, default_sort: "-signature.day")

  <DataTable table={@table} label="Decisions" empty="No decision has been recorded.">
    view cell(row, field) {
      match field {
        "tag" => <GaugeLink tag={row.tag} service={row.service} to={links.review(row.tag)}/>
        "signature.day" => "{words.day(row.signature.day)}"
        "act" => match row.act {
          :approved => <VerdictBadge verdict={:approved}/>
          :declined => <VerdictBadge verdict={:declined}/>
          :signed => <SignedBadge/>
        }
        "subject" => <div class="two-lines">
          if row.change is some(change) { <span>{change}</span> }
          if row.failures is some(failures) { <span>{failures}</span> }
        </div>
        else => "{@table.cell_text(row, field)}"
      }
    }
  </DataTable>
}
