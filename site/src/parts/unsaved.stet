import ../downloads { download_backup }
import ../store

// The page draws this under its top bar. A dialog may cover that one, and so draws its own.
pub view UnsavedWarning() {
  if not store.is_unsaved { return }
  <p class="unsaved screen-only" role="alert">
    <b>"Your latest changes aren't saved."</b>
    " A reload would lose them. This browser's storage may be full, or another tab may have saved since. "
    <button type="button" class="small" on.click={download_backup()}>"Download backup"</button>
  </p>
}
