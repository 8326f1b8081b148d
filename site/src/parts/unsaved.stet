import ../dialogs/backup { download_backup }
import ../store

// The page draws this under its top bar. A dialog may cover that one, and so draws its own.
pub view UnsavedWarning() {
  if not store.is_unsaved { return }
  <p class="unsaved screen-only" role="alert">
    <b>"Your latest changes aren't saved."</b>
    " This browser's storage is full or blocked, so a reload would lose them. "
    <button type="button" class="small" on.click={download_backup()}>"Download backup"</button>
  </p>
}
