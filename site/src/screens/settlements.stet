// Every settlement so far, newest first.
import locale
import ../parts/combine_offer { CombineOffer }
import ../parts/drawing { Drawing }
import ../rules/ledger { open_payments }
import ../rules/settlement { Due, Settlement }
import ../screen { Screen }
import ../statement { title_of }
import ../store
import ../words { amount }

pub view Settlements() {
  live dues = open_payments(store.home.settlements).group_by(due => due.id.settlement)

  <title>"Settlements · Whose Sofa?"</title>
  <header>
    <hgroup>
      <h1>"Settlements"</h1>
      <p>
        "Each time that shares changed hands or payments were combined, and what's left to do about it."
      </p>
    </hgroup>
  </header>
  <CombineOffer/>
  if store.home.settlements.is_empty() {
    <p class="empty">"When someone moves out or buys in, the payments will be listed here."</p>
  }
  <ul class="settlements">
    for number, settlement in reverse store.home.settlements key number {
      <Summary number={number} settlement={settlement} dues={@dues.get(number) else []}/>
    }
  </ul>
}

view Summary(number: Int, settlement: Settlement, dues: List<Due>) {
  unpaid = dues.sum(due => due.rest.amount)
  unpacked = settlement.outgoing().count(line => not settlement.is_packed(line.id))

  <li class="panel clickable">
    <div class="about">
      <h3><a class="cover" href={Screen.settlement(number).link()}>{title_of(settlement)}</a></h3>
      <p class="muted">{locale.date(settlement.day)}</p>
    </div>
    <div class="pictures">
      for line in settlement.lines key Int(line.id) {
        <span class="thumbnail">
          <Drawing kind={line.before.kind} shares={line.before.shares()}/>
        </span>
      }
    </div>
    <div class="progress">
      if unpaid > 0 { <span class="badge warning">"{amount(unpaid)} to pay"</span> }
      if unpacked > 0 { <span class="badge warning">"{unpacked} to carry out"</span> }
      if unpaid == 0 and unpacked == 0 { <span class="badge success">"All done"</span> }
    </div>
  </li>
}
