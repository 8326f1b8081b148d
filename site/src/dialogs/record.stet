// The dialog that records any settlement: its questions, and beside them what would be recorded.
import ../parts/receipt { ParcelRow, PaymentRow }
import ../rules/settlement { Settlement }
import ../screen
import ../store
import ./frame { FormDialog }

pub type Preview = shown(Settlement) | problem(Text)

// `refusal` is why the last press of its button recorded nothing. The preview's problem goes first.
pub view RecordDialog(
  title: Str,
  preview: Preview,
  refusal: Text? = none,
  children: view(),
  on.record,
  on.close,
) {
  <FormDialog
    title={title}
    accept="Record settlement"
    problem={if preview is :problem(message) { message } else { refusal }}
    can_accept={preview is :shown(_)}
    accepts_on_enter={false}
    is_wide
    on.accept={on.record()}
    on.close={on.close()}
  >
    <div class="settle">
      <div class="questions">children()</div>
      <aside class="receipt" aria-label="Preview">
        match preview {
          :shown(settlement) => <Receipt settlement={settlement}/>
          :problem(_) => <p class="muted">"The payments will show here once every answer is in."</p>
        }
      </aside>
    </div>
  </FormDialog>
}

view Receipt(settlement: Settlement) {
  <h3>"Payments"</h3>
  if settlement.payments.is_empty() { <p class="muted">"Nobody owes anything."</p> }
  for position, payment in settlement.payments key position { <PaymentRow payment={payment}/> }
  if settlement.occasion is not :combination(_) {
    <h3>"To carry out"</h3>
    if settlement.outgoing().is_empty() { <p class="muted">"Everything stays where it is."</p> }
    for line in settlement.outgoing() key Int(line.id) { <ParcelRow line={line}/> }
  }
}

pub fn show_recorded() {
  screen.go(:settlement(store.home.settlements.size - 1))
  store.announce("The settlement is recorded.")
}
