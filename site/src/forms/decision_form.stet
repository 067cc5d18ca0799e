// Where an engineer approves or declines a change of interval, or signs for failures.
import widgets/dialog
import ../parts/saving
import ../plant
import ../rules/advice
import ../rules/fleet { Outlook }
import ../rules/gauge { Gauge }
import ../rules/record { Months, Signature }
import ../words
import ./form_dialog { Incomplete, guard_entries, sign }

pub view DecisionForm(outlook: Outlook) {
  var months = outlook.advice.proposed()
  var name = ""
  var reason = ""
  var problem: Text? = none

  live gauge = outlook.gauge
  live failures = if outlook.waiting_failures.size == 1 { "failure" } else { "failures" }
  live longest = @gauge.longest_allowed(outlook.model.rate_for_advice(), outlook.as_of)
  live choices = steps_for(outlook).filter(step => step <= @longest and step != @gauge.months())

  task guard {
    run while not (@name.is_blank() and @reason.is_blank())

    await guard_entries()
  }

  fn approve() {
    @problem = none
    chosen = @months else fail Incomplete { message: "Choose the new interval." }
    ask_to_approve(outlook, chosen, sign(@name, @reason))
  }

  fn decline(proposed: Months) {
    plant.decline(@gauge, proposed, sign(@name, @reason))
    saving.announce("Declined. The due date is unchanged.", kind: :info)
  }

  fn sign_off() {
    plant.sign_off(@gauge, sign(@name, @reason))
    saving.announce("Signature recorded. The due date is unchanged.")
  }

  <div class="card stack screen-only" role="group" aria-label="Decision">
    <h2>"Engineer's decision"</h2>
    if outlook.advice.proposed() is none {
      <p class="muted">"Nothing is proposed, but an engineer may always shorten an interval."</p>
    } else if not outlook.awaits_review() {
      <p class="muted">"This proposal was declined. It can still be approved."</p>
    }
    if not outlook.waiting_failures.is_empty() {
      <p class="muted">
        "Approving or declining an interval signs for the waiting {@failures} too."
      </p>
    }
    <div class="pair">
      <label>
        "New interval"
        <select value={edit @months}>
          <option value="">"Choose…"</option>
          for step in @choices { <option value="{step}">{words.months(step)}</option> }
        </select>
      </label>
      <label>"Engineer" <input value={edit @name}/></label>
    </div>
    <label>"Reason" <textarea value={edit @reason}></textarea></label>
    if @problem is some(message) { <p class="alert danger" role="alert">{message}</p> }
    <div class="row">
      <button class="primary" on.click={approve() catch refusal { @problem = "{refusal}" }}>
        "Approve"
      </button>
      if outlook.awaits_review() and outlook.advice.proposed() is some(proposed) {
        <button on.click={decline(proposed) catch refusal { @problem = "{refusal}" }}>
          "Decline the proposal"
        </button>
      }
      if not outlook.waiting_failures.is_empty() {
        <button on.click={sign_off() catch refusal { @problem = "{refusal}" }}>
          "Sign for the {@failures}"
        </button>
      }
    </div>
  </div>
}

// A gauge's first interval can be proposed for a new unit, and needn't be one of the usual steps.
fn steps_for(outlook: Outlook) -> List<Months> {
  var steps: List<Months> = advice.ladder
  if outlook.advice.proposed() is some(months) and not steps.has(months) { steps.push(months) }
  steps.sorted()
}

// Another tab may change the evidence while the question is open, so the answer can be refused.
action ask_to_approve(reviewed: Outlook, months: Months, signature: Signature) {
  skip if running

  gauge = reviewed.gauge
  question = "Check {gauge.tag} every {words.months(months)}?"
  if not await dialog.confirm(
    question,
    detail: consequence(gauge, months),
    accept: "Record approval",
  ) {
    return
  }

  // It may be past midnight by now, and the gauge overdue.
  plant.catch_up_with_the_date()
  plant.approve(reviewed, months, signature) catch refusal { return saving.report("{refusal}") }
  saving.announce("Approval recorded.")
}

fn consequence(gauge: Gauge, months: Months) -> Text {
  warning = "An approval stays on the record."
  due = gauge.due() else return warning
  "Its due date will move from {words.day(due)} to {words.day(gauge.due_after(months))}. {warning}"
}
