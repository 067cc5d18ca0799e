// The form that logs a check.
import time { Date }
import unicode
import widgets/toasts
import ../plant
import ../rules/check { Check }
import ../rules/gauge { Gauge }
import ./form_dialog { FormDialog }
import ./readings_grid { Entries, ReadingsGrid }

pub view CheckForm(gauge: Gauge, on.close) {
  var day: Date? = plant.today
  var technician = ""
  var note = ""
  var entries = Entries.blank(gauge.history.pattern.count)
  var problem: Text? = none

  live previous = gauge.history.checks.last_where(check => check.day < (@day else plant.today))

  fn save() {
    checked_on = @day else return refuse("Give the date of the check.")
    readings = @entries.readings()
      else return refuse("Enter the error found and the error left at every test point.")
    check = Check {
      day: checked_on,
      readings,
      technician: unicode.trim(@technician),
      note: unicode.trim(@note),
    }

    plant.log(gauge.tag, check) catch refusal { return refuse(refusal.message) }
    toasts.show("Check saved for {gauge.tag}.", kind: :success)
    on.close()
  }

  fn refuse(message: Str) { @problem = message }

  <FormDialog
    title="Log a check of {gauge.tag}"
    action_label="Save check"
    problem={@problem}
    on.save={save()}
    on.close={on.close()}
  >
    <div class="pair">
      <label>"Date" <input type="date" value={edit @day}/></label>
      <label>"Technician" <input value={edit @technician}/></label>
    </div>
    <ReadingsGrid gauge={gauge} previous={@previous} entries={edit @entries}/>
    <label>"Note" <input value={edit @note}/></label>
  </FormDialog>
}
