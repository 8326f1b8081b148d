// A settlement in words.
import locale
import ./rules/fractions
import ./rules/payments { Payment }
import ./rules/settlement { Line, Settlement }
import ./words { amount, lender_name, name_of }

pub fn title_of(settlement: Settlement) -> Text {
  match settlement.occasion {
    :move_out(leaver, _) => "{name_of(leaver)} moves out"
    :settle_up(person) => "Settling up with {name_of(person)}"
    :buy_in(buyer) => "{name_of(buyer)} buys in"
    :clear_out => "Parting with {locale.list(settlement.lines.map(line => line.before.name))}"
    :combination(_) => "Combined payments"
  }
}

pub fn dated_title_of(settlement: Settlement) -> Text {
  "{title_of(settlement)} ({locale.date(settlement.day)})"
}

pub fn describe_deal(line: Line) -> Text {
  match line.deal {
    :buyout(seller, buyers) => {
      share = line.before.shares().map(shares => fractions.label_of(shares, seller) else "") else ""
      verb = if buyers.size == 1 { "buys" } else { "buy" }
      "{locale.list(buyers.map(buyer => name_of(buyer)))} {verb} {name_of(seller)}'s {share}"
    }
    :buy_in(buyer) => "{name_of(buyer)} buys in for 1/{line.before.holders().size + 1}"
    :taken(taker) => "{name_of(taker)} takes it"
    :sold(price, collector) => "{name_of(collector)} sells it for {amount(price)}"
    :discarded => "Given away or thrown out"
    :returned => destination_of(line)
  }
}

// Where a thing that's carried out has to go.
pub fn destination_of(line: Line) -> Text {
  if line.before.tenure is :lent(lender) { return "Goes back to {lender_name(lender)}" }
  match line.deal {
    :taken(taker) => "Goes with {name_of(taker)}"
    :sold(_, _) => "Goes to its buyer"
    else => "To give away or throw out"
  }
}

pub fn describe_payment(payment: Payment) -> Text {
  "{name_of(payment.from)} pays {name_of(payment.to)} {amount(payment.amount)}"
}

// The two lists as plain text, to paste into a chat.
pub fn as_message(settlement: Settlement) -> Text {
  var message = "{dated_title_of(settlement)}\n\n"
  message += if settlement.payments.is_empty() { "Nobody owes anything.\n" } else { "Payments:\n" }
  for position, payment in settlement.payments {
    message += "- {describe_payment(payment)}{mark_of(settlement, position)}\n"
  }

  if not settlement.outgoing().is_empty() { message += "\nTo carry out:\n" }
  for line in settlement.outgoing() { message += "- {line.before.name}: {destination_of(line)}\n" }
  message
}

fn mark_of(settlement: Settlement, position: Int) -> Text {
  rest = settlement.rest_of(position) else return " (paid)"
  paid = settlement.payments[position].amount - rest.amount
  if paid == 0 { "" } else { " ({amount(paid)} paid, {amount(rest.amount)} left)" }
}
