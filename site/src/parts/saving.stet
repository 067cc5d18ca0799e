// Tells people whether their changes have been kept.
import widgets/toasts
import ../plant

// Call this after making the change. The message waits until the browser has stored it.
pub action announce(message: Text, kind: toasts.Kind = :success) {
  overlap if running

  await until plant.is_saved
  toasts.show(message, kind: kind)
}

pub view UnsavedNotice() {
  if not plant.has_failed_to_save { return }
  <p class="alert danger unsaved" role="alert">
    <span>
      "Your latest changes aren't saved, and will be lost if this tab is closed or reloaded. "
      <a href="/data">"Make a backup"</a>
      " to keep them."
    </span>
  </p>
}
