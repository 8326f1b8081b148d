// One settlement: its payments and its things to tick off, and how it was worked out.
import icons { Icon }
import locale
import widgets/dialog
import widgets/toasts
import ../parts/receipt { ParcelRow, PaymentRow }
import ../parts/workings { Workings }
import ../refusals { attempt }
import ../rules/item { ItemId }
import ../rules/settlement { Settlement }
import ../screen
import ../statement { as_message, describe_payment, title_of }
import ../store

pub view SettlementDetail(number: Int, settlement: Settlement) {
  <title>"{title_of(settlement)} · Whose Sofa?"</title>
  <header>
    <hgroup>
      <h1>{title_of(settlement)}</h1>
      <p>{locale.date(settlement.day, :long)}</p>
    </hgroup>
    <div class="row screen-only">
      if number == store.home.settlements.size - 1 {
        <button class="ghost" on.click={take_back(settlement)}>
          <Icon name={icons.rotate_ccw}/>"Take back"
        </button>
      }
      <button class="ghost" on.click={Window.print()}><Icon name={icons.printer}/>"Print"</button>
      <button class="primary" on.click={copy_message(as_message(settlement))}>
        <Icon name={icons.clipboard_copy}/>"Copy for the group chat"
      </button>
    </div>
  </header>
  <div class="columns lists">
    <Payments number={number} settlement={settlement}/>
    <Parcels number={number} settlement={settlement}/>
  </div>
  if not settlement.lines.is_empty() {
    <section class="panel">
      <h2>"How it was worked out"</h2>
      <p class="muted">
        "A plus is money to get, and a minus is money to pay. Every row adds up to zero."
      </p>
      <Workings settlement={settlement}/>
    </section>
  }
}

view Payments(number: Int, settlement: Settlement) {
  <section class="panel">
    <h2>"Payments"</h2>
    if settlement.payments.is_empty() { <p class="muted">"Nobody owes anything."</p> }
    for position, payment in settlement.payments key position {
      <label class="to-do">
        <input
          type="checkbox"
          aria-label={describe_payment(payment)}
          checked={settlement.is_paid(position)}
          on.change={mark_paid(number, position, checked)}
        />
        <PaymentRow payment={payment}/>
      </label>
    }
  </section>
}

view Parcels(number: Int, settlement: Settlement) {
  <section class="panel">
    <h2>"To carry out"</h2>
    if settlement.outgoing().is_empty() { <p class="muted">"Everything stays where it is."</p> }
    for line in settlement.outgoing() key Int(line.id) {
      <label class="to-do">
        <input
          type="checkbox"
          aria-label="Carried out: {line.before.name}"
          checked={settlement.is_packed(line.id)}
          on.change={mark_packed(number, line.id, checked)}
        />
        <ParcelRow line={line}/>
      </label>
    }
  </section>
}

fn mark_paid(number: Int, position: Int, is_paid: Bool) {
  attempt(home => home.mark_paid(number, position, is_paid))
}

fn mark_packed(number: Int, id: ItemId, is_packed: Bool) {
  attempt(home => home.mark_packed(number, id, is_packed))
}

action copy_message(message: Text) {
  skip if running

  if await Clipboard.write(message) {
    toasts.show("Copied.", kind: :success)
  } else {
    toasts.show("This browser wouldn't copy it.", kind: :error)
  }
}

action take_back(settlement: Settlement) {
  skip if running

  is_sure = await dialog.confirm(
    "Take this settlement back?",
    detail: "Every share and thing goes back to how it was. Any money that was paid is for you to return.",
    accept: "Take it back",
    is_destructive: true,
  )

  if is_sure and attempt(home => home.take_back(settlement)) {
    screen.go(:settlements)
    store.announce("The settlement was taken back.")
  }
}
