// Getting the log into and out of this browser.
import browser
import icons { Icon }
import uploads { DropZone, FileButton }
import widgets/dialog
import widgets/toasts
import ../files/backup
import ../files/spreadsheet/exporting
import ../layout { Layout }
import ../parts/saving
import ../plant
import ../words

const most_problems_shown = 10

view DataScreen() at "/data" in Layout {
  <title>"Data · Instrument Drift History"</title>
  <header>
    <hgroup>
      <h1>"Your data"</h1>
      <p>"The log is kept only in this browser. Nothing is sent anywhere, so keep a backup."</p>
    </hgroup>
  </header>
  <Spreadsheets/>
  <section>
    <h2>"Backup"</h2>
    <p>
      "A backup has everything, including the decisions, the changes of tolerance and the entries that were struck out."
    </p>
    <div class="row">
      <button on.click={download(backup.write(plant.gauges.values()), "json")}>
        <Icon name={icons.download}/>"Download a backup"
      </button>
      <FileButton accept=".json" multiple={false} on.files={for file in value { restore(file) }}>
        "Restore a backup"
      </FileButton>
      if plant.gauges.is_empty() {
        <button on.click={plant.add_sample() catch refusal { saving.report("{refusal}") }}>
          "Load the sample plant"
        </button>
      }
    </div>
  </section>
}

fn download(text: Str, extension: Str) {
  Files.download(File([text], "drift-history-{plant.today}.{extension}"))
}

action restore(file: File) {
  skip if running

  text = await Files.read_text(file) else ""
  gauges = backup.read(text, plant.today) catch refusal { return saving.report(explain(refusal)) }
  detail = "This log has {words.gauges(plant.gauges.size)}, and the backup has {gauges.size}. Any check, approval or change of tolerance that isn't in the backup will be lost."
  if await dialog.confirm(
    "Replace the whole log?",
    detail: detail,
    accept: "Replace",
    is_destructive: true,
  ) {
    plant.replace_all(gauges) catch refusal { return saving.report("{refusal}") }
    saving.announce("Backup restored.")
  }
}

fn explain(refusal: backup.Refusal) -> Text {
  match refusal {
    :unusable => "That file isn't a backup that this page can use."
    :unsigned(tag) => "Nothing was restored. {tag} has a decision with no engineer's name."
    :unnamed_change(tag) => "Nothing was restored. {tag} has a change of tolerance with no name."
    :after_today(tag, day) => "Nothing was restored. {tag} has a check dated {words.day(day)}, "
      + "which is after today on this device. If that date is right, check the device's clock."
  }
}

view Spreadsheets() {
  var opened: Text? = none

  action open(file: File) {
    restart if running

    @opened = await Files.read_text(file)
    if @opened is none {
      toasts.show("Save the file as CSV in UTF-8, and try again.", kind: :error)
    }
  }

  <section>
    <h2>"Spreadsheets"</h2>
    <p>
      "Each row is one check, with a "
      <code>"tag"</code>
      ", a "
      <code>"date"</code>
      ", and errors under "
      <code>"found_1"</code>", "<code>"left_1"</code>" and so on. A new gauge also needs its "
      <code>"system"</code>", "
      <code>"model"</code>", "
      <code>"tolerance"</code>
      " and "
      <code>"months"</code>". "
      "A replacement gives the new unit's model under "
      <code>"new_model"</code>
      ", and its "
      <code>"model"</code>
      " is the old unit's. "
      "An import never changes the interval or the tolerance of a gauge that's already here. "
      "An export leaves out the sample, and its header row is a template."
    </p>
    <DropZone class="empty" on.files={if value.first() is some(file) { open(file) }}>
      <Icon name={icons.file_spreadsheet}/>
      <p>"Drop a CSV file here. You'll see what it adds before anything is saved."</p>
      <FileButton accept=".csv" multiple={false} on.files={for file in value { open(file) }}>
        "Choose a CSV file"
      </FileButton>
    </DropZone>
    if @opened is some(text) { <Preview text={text} on.close={@opened = none}/> }
    <div class="row">
      <button on.click={download(exporting.write(plant.gauges.values()), "csv")}>
        <Icon name={icons.download}/>"Export every check"
      </button>
    </div>
  </section>
}

view Preview(text: Str, on.close) {
  live plan = plant.plan_import(text)

  fn save() {
    added = words.checks(@plan.new_checks)
    plant.import_checks(text) catch refusal { return saving.report("{refusal}") }
    saving.announce("Imported {added}.")
    on.close()
  }

  <div class="card stack preview" role="status">
    if @plan.problems.is_empty() {
      <strong>
        "This adds {words.checks(@plan.new_checks)} and {words.gauges(@plan.new_gauges)}."
      </strong>
      if @plan.repeats > 0 {
        <p>"It skips {words.checks(@plan.repeats)} that the log has already had."</p>
      }
    } else {
      <strong class="danger">
        "Nothing can be imported until you fix {@plan.problems.size.with_noun("problem", "problems")}."
      </strong>
      <ul>
        for i, problem in @plan.problems if i < most_problems_shown key i { <li>{problem}</li> }
      </ul>
    }
    if not @plan.ignored_columns.is_empty() {
      verb = if @plan.ignored_columns.size == 1 { "is" } else { "are" }
      <p>"{words.columns(@plan.ignored_columns)} {verb} ignored."</p>
    }
    <div class="row">
      <button class="primary" disabled={@plan.new_checks == 0} on.click={save()}>"Import"</button>
      <button on.click={on.close()}>"Discard"</button>
    </div>
  </div>
}
