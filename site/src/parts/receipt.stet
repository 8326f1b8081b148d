// The rows of a settlement's two lists, which a dialog's preview shows too.
import ../rules/payments { Payment }
import ../rules/settlement { Line }
import ../statement { destination_of }
import ../words { amount, name_of }
import ./drawing { Drawing }
import ./people { Face }

pub view PaymentRow(payment: Payment, children: view()) {
  <span class="entry payment">
    <span class="faces"><Face id={payment.from}/><Face id={payment.to}/></span>
    <span class="words">
      <span class="who"><b>{name_of(payment.from)}</b> " pays " <b>{name_of(payment.to)}</b></span>
      children()
    </span>
    <span class="amount">{amount(payment.amount)}</span>
  </span>
}

pub view ParcelRow(line: Line) {
  <span class="entry parcel">
    <span class="thumbnail"><Drawing kind={line.before.kind} shares={line.before.shares()}/></span>
    <span class="words"><b>{line.before.name}</b> <small>{destination_of(line)}</small></span>
  </span>
}
