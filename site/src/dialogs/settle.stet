// What the dialogs that settle something share: a live preview, and the button that records it.
import time { Date }
import ../parts/drawing { Drawing }
import ../parts/owners { Owners }
import ../parts/receipt { ParcelRow, PaymentRow }
import ../refusals { attempt, explain }
import ../rules/deal { Deal, carry_out }
import ../rules/household { Proposal }
import ../rules/item { Item }
import ../rules/payments { Payment }
import ../rules/settlement { Settlement }
import ../screen
import ../store
import ../words { amount, name_of }
import ./frame { FormDialog }

// Either a proposal, or what has to be entered before there is one.
pub type Draft = ready(Proposal) | incomplete(Text)

pub type Preview = shown(Settlement) | problem(Text)

pub view SettleDialog(title: Str, draft: Draft, children: view(), on.close) {
  live preview = preview_of(draft)

  fn record() {
    :ready(proposal) = copy draft else return
    if not attempt(home => home.settle(proposal)) { return }
    on.close()
    show_recorded()
  }

  <FormDialog
    title={title}
    accept="Record settlement"
    problem={if @preview is :problem(message) { message } else { none }}
    can_accept={@preview is :shown(_)}
    accepts_on_enter={false}
    is_wide
    on.accept={record()}
    on.close={on.close()}
  >
    <WithPreview preview={@preview}>children()</WithPreview>
  </FormDialog>
}

pub fn show_recorded() {
  screen.go(:settlement(store.home.settlements.size - 1))
  store.announce("The settlement is recorded.")
}

pub view WithPreview(preview: Preview, children: view()) {
  <div class="settle">
    <div class="questions">children()</div>
    <aside class="receipt" aria-label="Preview">
      match preview {
        :shown(settlement) => <Receipt settlement={settlement}/>
        :problem(_) => <p class="muted">"The payments will show here once every answer is in."</p>
      }
    </aside>
  </div>
}

view Receipt(settlement: Settlement) {
  <h3>"Payments"</h3>
  if settlement.payments.is_empty() { <p class="muted">"Nobody owes anything."</p> }
  for position, payment in settlement.payments key position { <PaymentRow payment={payment}/> }
  if settlement.occasion is not :combination(_) {
    <h3>"To carry out"</h3>
    if settlement.outgoing().is_empty() { <p class="muted">"Everything stays where it is."</p> }
    for line in settlement.outgoing() key Int(line.id) { <ParcelRow line={line}/> }
  }
}

// One thing and the controls that decide it. Its picture shows the shares as the deal leaves them.
pub view DealRow(item: Item, deal: Deal?, day: Date, controls: view(), children: view()) {
  live (after, debts) = try_out(deal, item, day)

  <li class="question" role="group" aria-label={item.name}>
    <span class="picture" class.leaving={not @after.is_here()}>
      <Drawing kind={item.kind} shares={@after.shares()}/>
    </span>
    <div class="about">
      <h3>
        {item.name} if not item.is_lent() {
          <small class="worth">" worth {amount(item.worth_on(day))}"</small>
        }
      </h3>
      <Owners item={item}/>
    </div>
    controls()
    <div class="more">
      children()
      if not @debts.is_empty() {
        <p class="hint debts">{@debts.map(debt => describe_debt(debt)).join(" · ")}</p>
      }
    </div>
  </li>
}

fn describe_debt(debt: Payment) -> Text {
  "{name_of(debt.from)} owes {name_of(debt.to)} {amount(debt.amount)}"
}

// A deal that's refused leaves the thing as it is, and the dialog's footer says why.
fn try_out(deal: Deal?, item: Item, day: Date) -> (Item, List<Payment>) {
  var after = copy item
  debts = if deal is some(chosen) {
    carry_out(chosen, edit after, day) catch _ { [] }
  } else {
    []
  }

  (after, debts)
}

fn preview_of(draft: Draft) -> Preview {
  match draft {
    :ready(proposal) =>
      :shown(store.home.preview(proposal) catch refusal { return :problem(explain(refusal)) })
    :incomplete(message) => :problem(message)
  }
}
