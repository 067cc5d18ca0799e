// The things that are seldom done to a gauge.
import icons { Icon }
import router
import widgets/dialog
import widgets/menus { Menu, MenuItem }
import ../forms/gauge_form { DescriptionForm }
import ../forms/tolerance_form { ToleranceForm }
import ../plant
import ../rules/gauge { Gauge }
import ./saving

pub view GaugeMenu(gauge: Gauge) {
  var is_describing = false
  var is_changing_tolerance = false

  fn retire_or_return() {
    if not gauge.is_retired { return ask_to_retire(gauge.tag) }
    plant.set_retired(gauge.tag, false) catch refusal { saving.report("{refusal}") }
  }

  <Menu class="icon" aria-label="More">
    view label() { <Icon name={icons.ellipsis}/> }
    <MenuItem on.click={@is_describing = true}>"Edit description"</MenuItem>
    <MenuItem on.click={@is_changing_tolerance = true}>"Change tolerance"</MenuItem>
    <MenuItem on.click={retire_or_return()}>
      if gauge.is_retired { "Return to service" } else { "Retire" }
    </MenuItem>
    <MenuItem class="danger" on.click={ask_to_delete(gauge.tag)}>"Delete gauge"</MenuItem>
  </Menu>
  if @is_describing {
    <DescriptionForm gauge={gauge} on.close={@is_describing = false}/>
  }
  if @is_changing_tolerance {
    <ToleranceForm gauge={gauge} on.close={@is_changing_tolerance = false}/>
  }
}

action ask_to_retire(tag: Text) {
  skip if running

  detail = "It will no longer come due. Its record stays, and it can be returned to service."
  if await dialog.confirm("Retire {tag}?", detail: detail, accept: "Retire it") {
    plant.set_retired(tag, true) catch refusal { saving.report("{refusal}") }
  }
}

action ask_to_delete(tag: Text) {
  skip if running

  detail = "Its checks and decisions will be erased. To keep them as evidence, retire it instead."
  if await dialog.confirm("Delete {tag}?", detail: detail, accept: "Delete", is_destructive: true) {
    plant.delete(tag) catch refusal { return saving.report("{refusal}") }
    router.replace("/")
  }
}
