// The form that changes a gauge's tolerance.
import ../parts/saving
import ../plant
import ../rules/check { Tolerance }
import ../rules/gauge { Gauge }
import ./form_dialog { FormDialog, Incomplete, SignatureFields, sign }

pub view ToleranceForm(gauge: Gauge, on.close) {
  var tolerance: Tolerance? = none
  var name = ""
  var reason = ""

  fn save() {
    typed = @tolerance else fail Incomplete { message: "Give the new tolerance." }
    plant.change_tolerance(gauge.tag, typed, sign(@name, @reason))
    saving.announce("Tolerance changed for {gauge.tag}.")
    on.close()
  }

  <FormDialog
    title="Change the tolerance of {gauge.tag}"
    action_label="Record change"
    save={save}
    on.close={on.close()}
  >
    <p>
      "It's now ±{gauge.tolerance}% of span. A change takes effect at once, and stays on the record."
    </p>
    <label>"New tolerance, ± % of span" <input inputmode="decimal" value={edit @tolerance}/></label>
    <SignatureFields name={edit @name} reason={edit @reason}/>
    <p class="muted">
      "A tighter tolerance can make failures of earlier checks. A wider one doesn't clear a check "
      "that failed when it was logged, or one from an earlier day that's entered late."
    </p>
  </FormDialog>
}
