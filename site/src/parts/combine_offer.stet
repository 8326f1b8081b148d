// A screen's banner, for while there are payments to combine.
import ../dialogs/current
import ../rules/ledger { open_payments }
import ../store

pub view CombineOffer() {
  live count = open_payments(store.home.settlements).size

  if @count < 2 { return }
  <div class="banner screen-only">
    <span>"{@count} payments are open."</span>
    <button class="small" on.click={current.open(:combine)}>"Combine payments"</button>
  </div>
}
