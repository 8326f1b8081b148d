import widgets/dialog
import ../parts/unsaved { UnsavedWarning }

// A dialog with a title, a form and its buttons. A stray click outside doesn't close it, since that
// would lose what has been entered. Without `accepts_on_enter`, only its button accepts it, and
// Enter in a field doesn't.
pub view FormDialog(
  title: Str,
  accept: Str,
  problem: Text?,
  can_accept: Bool = true,
  accepts_on_enter: Bool = true,
  is_wide: Bool = false,
  is_destructive: Bool = false,
  children: view(),
  on.accept,
  on.close,
) {
  <dialog.AlertDialog
    class="form-dialog"
    class.wide={is_wide}
    aria-label={title}
    on.close={on.close()}
  >
    <form on.submit={if accepts_on_enter { on.accept() }}>
      <h2>{title}</h2>
      <div class="dialog-body">children()</div>
      <UnsavedWarning/>
      <footer>
        if problem is some(message) { <p class="problem" role="alert">{message}</p> }
        <button type="button" autofocus={is_destructive} on.click={on.close()}>"Cancel"</button>
        tone: HtmlName = if is_destructive { "danger" } else { "primary" }
        if accepts_on_enter {
          <button class={tone} disabled={not can_accept}>{accept}</button>
        } else {
          <button type="button" class={tone} disabled={not can_accept} on.click={on.accept()}>
            {accept}
          </button>
        }
      </footer>
    </form>
  </dialog.AlertDialog>
}
