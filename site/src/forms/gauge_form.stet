// The forms that add a gauge and change its description.
import router
import ../links
import ../plant
import ../rules/check { Tolerance }
import ../rules/description { Description, read_tag }
import ../rules/gauge { Gauge }
import ../rules/history { Pattern }
import ../rules/record { Months }
import ./form_dialog { FormDialog, Incomplete, Suggesting, TextField }

pub view NewGaugeForm(on.close) {
  var typed_tag = ""
  var description = Description { service: "", system: "", model: "" }
  var tolerance: Tolerance? = none
  var months: Months? = none
  var pattern = Pattern.five

  fn save() {
    tag = read_tag(@typed_tag)
      else fail Incomplete { message: "Give the gauge a tag, such as PI-101." }
    if plant.is_taken(tag) { fail Incomplete { message: "Another gauge has that tag." } }
    described = completed(@description)
    allowed = @tolerance else fail Incomplete { message: "Give the gauge's tolerance." }
    interval = @months else fail Incomplete { message: "Give the gauge's present interval." }

    plant.add(Gauge(tag, described, allowed, @pattern, interval))
    on.close()
    router.push(links.gauge(tag))
  }

  <FormDialog title="Add a gauge" action_label="Add gauge" save={save} on.close={on.close()}>
    <label>"Tag" <input autocomplete="off" value={edit @typed_tag}/></label>
    <DescriptionFields description={edit @description}/>
    <div class="pair">
      <label>"Tolerance, ± % of span" <input inputmode="decimal" value={edit @tolerance}/></label>
      <label>"Interval in months" <input inputmode="numeric" value={edit @months}/></label>
    </div>
    <label>
      "Test points"
      <select value={edit @pattern}>
        for choice in Pattern.all { <option value={choice.name}>{choice.label}</option> }
      </select>
    </label>
    <p class="muted">
      "The test points can't be changed later. The tolerance can, with a name and a reason, and the "
      "interval only by an approval."
    </p>
  </FormDialog>
}

pub view DescriptionForm(gauge: Gauge, on.close) {
  var replaced = gauge.description
  var description = gauge.description

  fn save() {
    plant.describe(gauge.tag, @replaced, completed(@description))
    on.close()
  }

  <FormDialog title="Describe {gauge.tag}" action_label="Save" save={save} on.close={on.close()}>
    <DescriptionFields description={edit @description}/>
    if gauge.history.last_replacement() is not none {
      <p class="muted">
        "This is the first unit's model. To mend a later unit's, correct its replacement."
      </p>
    }
  </FormDialog>
}

fn completed(typed: Description) -> Description {
  typed.tidied() else fail Incomplete { message: "Give the gauge's system and its model." }
}

view DescriptionFields(edit description: Description) {
  live systems = plant.survey.outlooks.map(outlook => outlook.gauge.description.system)
  live models = plant.survey.models.map(model => model.name)

  <TextField label="What it measures" text={edit @description.service}/>
  <div class="pair">
    <Suggesting label="System" known={@systems} text={edit @description.system}/>
    <Suggesting label="Model" known={@models} text={edit @description.model}/>
  </div>
}
