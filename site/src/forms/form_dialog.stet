// What the page's forms have in common.
import unicode
import widgets/dialog
import ../plant
import ../rules/gauge { Signature }

pub data Incomplete { message: LogLine }

pub Incomplete is Shown {
  fn text(self) -> LogLine { @message }
}

pub fn sign(name: Str, reason: Str) -> Signature {
  signature = Signature { name: unicode.trim(name), day: plant.today, reason: unicode.trim(reason) }
  if signature.name.is_empty() or signature.reason.is_empty() {
    fail Incomplete { message: "Give your name and your reason, for the record." }
  }

  signature
}

// A form in a dialog. A stray click outside it doesn't throw away what has been typed.
pub view FormDialog(
  title: Str,
  action_label: Str,
  problem: Text?,
  children: view(),
  on.save,
  on.close,
) {
  <dialog.AlertDialog aria-label={title} class="form-dialog" on.close={on.close()}>
    <form on.submit={on.save()}>
      <h2>{title}</h2>
      children()
      if problem is some(message) { <p class="alert danger" role="alert">{message}</p> }
      <footer>
        <button type="button" on.click={on.close()}>"Cancel"</button>
        <button class="primary">{action_label}</button>
      </footer>
    </form>
  </dialog.AlertDialog>
}
