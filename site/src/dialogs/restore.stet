// Replaces the household with the one in a backup.
import uploads
import widgets/dialog
import ../parts/unsaved { UnsavedWarning }
import ../refusals { attempt }
import ../rules/backup_file { read_backup }
import ../screen
import ../store

pub view RestoreDialog(on.close) {
  var is_refused = false

  action restore(file: File) {
    skip if running

    text = await Files.read_text(file) else ""
    restored = read_backup(text) else {
      @is_refused = true
      return
    }

    attempt(home => home = copy restored)
    screen.go(:belongings)
    store.announce("{restored.name} is restored.")
    await on.close()
  }

  <dialog.Dialog aria-label="Restore a backup" on.close={on.close()}>
    <div class="stack">
      <h2>"Restore a backup"</h2>
      <UnsavedWarning/>
      <p>"The file takes the place of {store.home.name} in this browser."</p>
      <uploads.DropZone class="empty" on.files={for file in value { restore(file) }}>
        <uploads.FileButton
          accept=".json"
          multiple={false}
          on.files={for file in value { restore(file) }}
        >
          "Choose a file"
        </uploads.FileButton>
        <p>"or drop it here"</p>
      </uploads.DropZone>
      if @is_refused {
        <p class="alert danger" role="alert">
          "That file isn't a backup, or it's damaged. Nothing was changed."
        </p>
      }
      <div class="row"><button class="end" on.click={on.close()}>"Cancel"</button></div>
    </div>
  </dialog.Dialog>
}
