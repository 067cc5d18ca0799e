// What the page's forms have in common.
import router
import text_search
import unicode
import widgets/combobox { Combobox }
import widgets/dialog
import ../archive { Outdated }
import ../plant { Conflict }
import ../rules/gauge { ToleranceRefusal }
import ../rules/history { CheckRefusal }
import ../rules/record { Signature }

pub data Incomplete { message: LogLine }

pub Incomplete is Shown {
  fn text(self) -> LogLine { @message }
}

pub fn sign(name: Str, reason: Str) -> Signature {
  signature = Signature { name: unicode.trim(name), day: plant.today, reason: unicode.trim(reason) }
  if signature.name.is_empty() or signature.reason.is_empty() {
    fail Incomplete { message: "Give your name and your reason, for the record." }
  }

  signature
}

pub view SignatureFields(edit name: Text, edit reason: Text) {
  <div class="pair">
    <label>"Your name" <input value={edit @name}/></label>
    <label>"Reason" <input value={edit @reason}/></label>
  </div>
}

// An imported text may have line breaks, which a field of one line would drop.
fn on_one_line(text: Str) -> Text {
  text.replace("\r\n", " ").replace("\r", " ").replace("\n", " ")
}

// The text keeps its line breaks until it's typed in, and then they become spaces.
pub view TextField(label: Str, edit text: Text) {
  <label>{label}<input value={on_one_line(@text)} on.input={@text = value}/></label>
}

pub view Suggesting(label: Str, known: [Text], edit text: Text) {
  live matches = Set.of(known.filter(name => text_search.contains(name, @text))).keys().sorted()

  <label>
    {label}
    <Combobox
      aria-label={label}
      text={on_one_line(@text)}
      options={@matches}
      on.input={@text = value}
      on.pick={@text = value}
    >
      view row(name) { {name} }
    </Combobox>
  </label>
}

// Await this in a task that runs while a form has something to lose.
pub fn guard_entries() {
  await router.ask_before_leaving("Leave without saving what you've entered?")
}

// A form in a dialog, which shows why if `save` fails. Only its Cancel throws away what has been
// typed without asking.
pub view FormDialog(
  title: Str,
  action_label: Str,
  save: later nonblocking fn() fails Incomplete | CheckRefusal | ToleranceRefusal | Conflict | Outdated,
  children: view(),
  on.close,
) {
  var has_entries = false
  var problem: Text? = none

  task guard {
    run while @has_entries

    await guard_entries()
  }

  action dismiss() {
    skip if running

    if not @has_entries
        or await dialog.confirm(
          "Discard what you've entered?",
          accept: "Discard",
          decline: "Keep editing",
          is_destructive: true,
        ) {
      await on.close()
    }
  }

  <dialog.AlertDialog aria-label={title} class="form-dialog" on.close={dismiss()}>
    <form
      on.input={@has_entries = true}
      on.submit={save() catch refusal { @problem = "{refusal}" }}
    >
      <h2>{title}</h2>
      children()
      if @problem is some(message) { <p class="alert danger" role="alert">{message}</p> }
      <footer>
        <button type="button" on.click={on.close()}>"Cancel"</button>
        <button class="primary">{action_label}</button>
      </footer>
    </form>
  </dialog.AlertDialog>
}
