// A settlement in words.
import locale
import ./rules/fractions
import ./rules/ledger { combined_into }
import ./rules/payments { Payment }
import ./rules/settlement { Line, PaymentId, Settlement }
import ./store
import ./words { amount, lender_name, name_of }

pub fn title_of(settlement: Settlement) -> Text {
  match settlement.occasion {
    :move_out(leaver, _) => "{name_of(leaver)} moves out"
    :settle_up(person) => "Settling up with {name_of(person)}"
    :buy_in(buyer) => "{name_of(buyer)} buys in"
    :clear_out => "Parting with {locale.list(settlement.lines.map(line => line.before.name))}"
    :combination(_) => "Combined payments"
  }
}

pub fn dated_title_of(settlement: Settlement) -> Text {
  "{title_of(settlement)} ({locale.date(settlement.day)})"
}

pub fn describe_deal(line: Line) -> Text {
  match line.deal {
    :buyout(seller, buyers) => {
      share = line.before.shares().map(shares => fractions.label_of(shares, seller) else "") else ""
      verb = if buyers.size == 1 { "buys" } else { "buy" }
      "{locale.list(buyers.map(buyer => name_of(buyer)))} {verb} {name_of(seller)}'s {share}"
    }
    :buy_in(buyer) => "{name_of(buyer)} buys in for 1/{line.before.holders().size + 1}"
    :taken(taker) => "{name_of(taker)} takes it"
    :sold(price, collector) => "{name_of(collector)} sells it for {amount(price)}"
    :discarded => "Given away or thrown out"
    :returned => destination_of(line)
  }
}

// Where a thing that's carried out has to go.
pub fn destination_of(line: Line) -> Text {
  if line.before.tenure is :lent(lender) { return "Goes back to {lender_name(lender)}" }
  match line.deal {
    :taken(taker) => "Goes with {name_of(taker)}"
    :sold(_, _) => "Goes to its buyer"
    else => "To give away or throw out"
  }
}

pub fn describe_payment(payment: Payment) -> Text {
  "{name_of(payment.from)} pays {name_of(payment.to)} {amount(payment.amount)}"
}

// Its lists as plain text, to paste into a chat.
pub fn as_message(number: Int, settlement: Settlement) -> Text {
  var message = "{dated_title_of(settlement)}\n\n"
  message += if settlement.payments.is_empty() { "Nobody owes anything.\n" } else { "Payments:\n" }
  for position, payment in settlement.payments {
    mark = mark_of(settlement, PaymentId { settlement: number, position })
    message += "- {describe_payment(payment)}{mark}\n"
  }

  // These don't say "pays", so that nobody takes one for a payment to make.
  if not settlement.replaced().is_empty() { message += "\nIn place of what was left of these:\n" }
  for due in settlement.replaced() {
    people = "{name_of(due.rest.from)} to {name_of(due.rest.to)}"
    source = dated_title_of(store.home.settlements[due.id.settlement])
    message += "- {people} {amount(due.rest.amount)}, from {source}\n"
  }

  if not settlement.outgoing().is_empty() { message += "\nTo carry out:\n" }
  for line in settlement.outgoing() { message += "- {line.before.name}: {destination_of(line)}\n" }
  message
}

fn mark_of(settlement: Settlement, id: PaymentId) -> Text {
  rest = settlement.unpaid_at(id.position) else return " (paid)"
  paid = settlement.payments[id.position].amount - rest.amount
  so_far = if paid == 0 { "" } else { "{amount(paid)} paid, " }
  if combined_into(store.home.settlements, id) is some(number) {
    day = locale.date(store.home.settlements[number].day)
    return " ({so_far}combined: {amount(rest.amount)} carried into the list of {day})"
  }

  if paid == 0 { "" } else { " ({so_far}{amount(rest.amount)} left)" }
}
