// Tells people whether their changes have been kept.
import widgets/toasts
import ../plant

// Call this after making the change. The message waits until the browser has stored it.
pub action announce(message: Text, kind: toasts.Kind = :success) {
  overlap if running

  await until plant.is_saved
  toasts.show(message, kind: kind)
}

// For a change that's refused where there's no form to say so.
pub fn report(refusal: Str) { toasts.show(refusal, kind: :error, duration: 0s) }

pub view UnsavedNotice() {
  if not plant.has_failed_to_save { return }
  <p class="alert danger unsaved" role="alert">
    <span>
      "Your latest changes aren't saved, and will be lost if this tab is closed or reloaded. "
      <a href="/data">"Make a backup"</a>
      " to keep them."
      if plant.is_outdated {
        " Another tab has changed the log since, so this one can't save any more. Reload it, and "
        "enter those changes again."
      }
    </span>
  </p>
}
