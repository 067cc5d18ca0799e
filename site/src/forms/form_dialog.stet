import widgets/dialog

// A form in a dialog. A stray click outside it doesn't throw away what has been typed.
pub view FormDialog(
  title: Str,
  action_label: Str,
  problem: Text?,
  children: view(),
  on.save,
  on.close,
) {
  <dialog.AlertDialog aria-label={title} class="form-dialog" on.close={on.close()}>
    <form on.submit={on.save()}>
      <h2>{title}</h2>
      children()
      if problem is some(message) { <p class="alert danger" role="alert">{message}</p> }
      <footer>
        <button type="button" on.click={on.close()}>"Cancel"</button>
        <button class="primary">{action_label}</button>
      </footer>
    </form>
  </dialog.AlertDialog>
}
