// One settlement: its payments and its things to tick off, and how it was worked out.
import icons { Icon }
import locale
import widgets/toasts
import ../dialogs/current
import ../parts/receipt { ParcelRow, PaymentRow }
import ../parts/workings { Workings }
import ../refusals { attempt }
import ../rules/item { ItemId }
import ../rules/ledger { combined_into, open_payment }
import ../rules/payments { Part }
import ../rules/settlement { Due, PaymentId, Settlement }
import ../screen { Screen }
import ../statement { as_message, dated_title_of, describe_payment, title_of }
import ../store
import ../words { amount }

pub view SettlementDetail(number: Int, settlement: Settlement) {
  <title>"{title_of(settlement)} · Whose Sofa?"</title>
  <header>
    <hgroup>
      <h1>{title_of(settlement)}</h1>
      <p>{locale.date(settlement.day, :long)}</p>
    </hgroup>
    <div class="row screen-only">
      if number == store.home.settlements.size - 1 {
        <button class="ghost" on.click={current.open(:take_back(number))}>
          <Icon name={icons.rotate_ccw}/>"Take back"
        </button>
      }
      <button class="ghost" on.click={Window.print()}><Icon name={icons.printer}/>"Print"</button>
      <button class="primary" on.click={copy_message(as_message(number, settlement))}>
        <Icon name={icons.clipboard_copy}/>"Copy for the group chat"
      </button>
    </div>
  </header>
  <div class="columns lists">
    <Payments number={number} settlement={settlement}/>
    if settlement.occasion is :combination(replaced) {
      <Replaced dues={replaced}/>
    } else {
      <Parcels number={number} settlement={settlement}/>
    }
  </div>
  if not settlement.lines.is_empty() {
    <section class="panel">
      <h2>"How it was worked out"</h2>
      <p class="muted">
        "A plus is money to get, and a minus is money to pay. Every row adds up to zero."
      </p>
      <Workings settlement={settlement}/>
    </section>
  }
}

view Payments(number: Int, settlement: Settlement) {
  <section class="panel">
    <h2>"Payments"</h2>
    if settlement.payments.is_empty() { <p class="muted">"Nobody owes anything."</p> }
    for position, payment in settlement.payments key position {
      id = PaymentId { settlement: number, position }
      combination = combined_into(store.home.settlements, id)
      <label class="to-do">
        <input
          type="checkbox"
          aria-label={describe_payment(payment)}
          checked={settlement.is_paid(position)}
          disabled={combination is not none}
          on.change={mark_paid(id, checked)}
        />
        <PaymentRow payment={payment}/>
      </label>
      <SoFar id={id} settlement={settlement} combination={combination}/>
    }
  </section>
}

// A payment's parts, and what has become of the rest.
view SoFar(id: PaymentId, settlement: Settlement, combination: Int?) {
  payment = describe_payment(settlement.payments.get(id.position) else return)
  parts = settlement.parts[id.position]
  left = open_payment(store.home.settlements, id)?.amount

  <div class="so-far" tabindex="-1">
    // Removing a part gives every row a new key. The page drops the second half of a double-click
    // on a button that's new, and wouldn't on one that had been handed to the next part.
    for at, part in parts key (parts.size, at) {
      words = "{amount(part.amount)} paid on {locale.date(part.day)}"
      <p class="part">
        <span>{words}</span>
        if left is not none {
          <button
            class="small ghost screen-only"
            aria-label="Remove {words}: {payment}"
            on.click={remove_part(id, at, part)}
          >
            "Remove"
          </button>
        }
      </p>
    }
    if left is some(cents) {
      <p>
        if not parts.is_empty() { <b class="rest">"{amount(cents)} left"</b> }
        <button
          class="small screen-only"
          aria-label="Record a part: {payment}"
          on.click={current.open(:pay_part(id))}
        >
          "Record a part"
        </button>
      </p>
    } else if combination is some(into) and settlement.unpaid_at(id.position) is some(rest) {
      <p class="rest">
        <span><b>"Combined:"</b> " {amount(rest.amount)} carried into " <Link number={into}/></span>
      </p>
    } else if not parts.is_empty() {
      <p class="rest">"The rest is paid"</p>
    }
  </div>
}

view Replaced(dues: List<Due>) {
  <section class="panel replaced">
    <h2>"What it replaced"</h2>
    <p class="muted">"This was left of each, and is no longer to be paid there."</p>
    for position, due in dues key position {
      <PaymentRow payment={due.rest}><small><Link number={due.id.settlement}/></small></PaymentRow>
    }
  </section>
}

view Link(number: Int) {
  settlement = store.home.settlements.get(number) else return

  <a href={Screen.settlement(number).link()}>{dated_title_of(settlement)}</a>
}

view Parcels(number: Int, settlement: Settlement) {
  <section class="panel">
    <h2>"To carry out"</h2>
    if settlement.outgoing().is_empty() { <p class="muted">"Everything stays where it is."</p> }
    for line in settlement.outgoing() key Int(line.id) {
      <label class="to-do">
        <input
          type="checkbox"
          aria-label="Carried out: {line.before.name}"
          checked={settlement.is_packed(line.id)}
          on.change={mark_packed(number, line.id, checked)}
        />
        <ParcelRow line={line}/>
      </label>
    }
  </section>
}

fn mark_paid(id: PaymentId, is_paid: Bool) { attempt(home => home.mark_paid(id, is_paid)) }

fn remove_part(id: PaymentId, at: Int, part: Part) {
  attempt(home => home.remove_part(id, at, part))
}

fn mark_packed(number: Int, id: ItemId, is_packed: Bool) {
  attempt(home => home.mark_packed(number, id, is_packed))
}

action copy_message(message: Text) {
  skip if running

  if await Clipboard.write(message) {
    toasts.show("Copied.", kind: :success)
  } else {
    toasts.show("This browser wouldn't copy it.", kind: :error)
  }
}
