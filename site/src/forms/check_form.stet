// The forms that log a check, correct one and strike one out.
import time { Date }
import unicode
import ../parts/saving
import ../plant
import ../rules/check { Check }
import ../rules/gauge { Gauge }
import ../rules/limits
import ../words
import ./form_dialog { FormDialog, Incomplete, SignatureFields, Suggesting, TextField, sign }
import ./readings_grid { Entries, ReadingsGrid }

// With a `mistaken` check, the form starts from that and replaces it.
pub view CheckForm(gauge: Gauge, mistaken: Check? = none, on.close) {
  var day: Date? = mistaken?.day else plant.today
  var technician: Text = mistaken?.technician else ""
  var note: Text = mistaken?.note else ""
  var new_model: Text = mistaken?.new_model else ""
  var entries = if mistaken is some(check) {
    Entries.of(check)
  } else {
    Entries.blank(gauge.history.pattern.count)
  }

  var name = ""
  var reason = ""

  live previous = gauge.history.check_before(@day else plant.today, mistaken)
  live revision = mistaken?.revision else gauge.revision()
  live limit = limits.of_unsaved_check(gauge, @day else plant.today, @revision)
  live models = plant.survey.models.map(model => model.name)

  fn save() {
    check = Check {
      day: @day else fail Incomplete { message: "Give the date of the check." },
      readings: @entries.readings() else fail Incomplete { message: @entries.what_is_needed() },
      technician: unicode.trim(@technician),
      note: unicode.trim(@note),
      new_model: if @entries.is_replacement { unicode.trim(@new_model) } else { none },
      revision: @revision,
    }

    if mistaken is some(original) {
      if check == original { fail Incomplete { message: "Nothing has been changed." } }
      plant.correct(gauge.tag, original, check, sign(@name, @reason))
    } else {
      plant.log(gauge.tag, check)
    }

    saving.announce("Check saved for {gauge.tag}.")
    on.close()
  }

  verb = if mistaken is none { "Log" } else { "Correct" }

  <FormDialog
    title="{verb} a check of {gauge.tag}"
    action_label="Save check"
    save={save}
    on.close={on.close()}
  >
    <div class="pair">
      <label>"Date" <input type="date" value={edit @day}/></label>
      <TextField label="Technician" text={edit @technician}/>
    </div>
    <label>
      <input type="checkbox" checked={edit @entries.is_replacement}/>"The gauge was replaced"
    </label>
    if @entries.is_replacement {
      <Suggesting label="New unit's model" known={@models} text={edit @new_model}/>
    }
    <ReadingsGrid gauge={gauge} limit={@limit} previous={@previous} entries={edit @entries}/>
    <TextField label="Note" text={edit @note}/>
    if mistaken is not none {
      <SignatureFields name={edit @name} reason={edit @reason}/>
    }
  </FormDialog>
}

pub view StrikeForm(gauge: Gauge, mistaken: Check, on.close) {
  var name = ""
  var reason = ""

  fn save() {
    plant.strike(gauge.tag, mistaken, sign(@name, @reason))
    on.close()
  }

  <FormDialog
    title="Strike out the check of {words.day(mistaken.day)}?"
    action_label="Strike it out"
    save={save}
    on.close={on.close()}
  >
    <p>
      "This is for a visit that never happened to this gauge. It will no longer count toward drift "
      "or the due date, but reviewers will still see it."
    </p>
    <SignatureFields name={edit @name} reason={edit @reason}/>
  </FormDialog>
}
