// What's still owed, over all of a household's settlements.
import ./payments { Balances, Payment, balances_of, effect, net }
import ./person { PersonId }
import ./settlement { Due, PaymentId, Settlement }

part proofs/ledger

// What a person is owed overall: all that their deals gave them, less the money that they've had.
// It's negative for someone who owes.
pub spec fn standing(settlements: [Settlement], person: PersonId) -> Int {
  settlements.sum(settlement => {
    net(settlement.lines.flat_map(line => line.debts), person) - settlement.received_by(person)
  })
}

// It's 0 for a payment that isn't open.
pub spec fn open_cents(settlements: [Settlement], id: PaymentId) -> Int {
  if open_payment(settlements, id) is some(rest) { rest.amount } else { 0 }
}

// All that's been carried into combinations.
pub spec fn carried(settlements: [Settlement]) -> [Due] {
  settlements.flat_map(settlement => settlement.replaced())
}

// Each payment's agreed amount is what's been paid on it, plus what's either left or carried into
// one combination. Every Household's settlements are accounted for.
pub proof fn no_cent_is_doubled_or_forgotten(settlements: [Settlement], id: PaymentId) {
  require is_accounted_for(settlements) and 0 <= id.settlement < settlements.size
  require 0 <= id.position < settlements[id.settlement].payments.size

  spec settlement = settlements[id.settlement]
  spec left = open_cents(settlements, id)
  spec moved = carried(settlements).filter(due => due.id == id)
  claim settlement.payments[id.position].amount
    == settlement.paid_on(id.position) + left + moved.sum(due => due.rest.amount)
  claim moved.size <= if left > 0 { 0 } else { 1 }

  nothing_is_carried_twice(settlements, settlements.size)
  prove moved.size <= 1
  prove moved.is_empty() == (combined_into(settlements, id) is none)
  prove every due in moved { unpaid_even_if_combined(settlements, id) == due.rest }
}

// Whether each combination carries exactly what's left of payments that were open until then, and
// none of them twice.
pub fn is_accounted_for(settlements: [Settlement]) -> Bool {
  every number, settlement in settlements {
    every at, due in settlement.replaced() {
      due.id.settlement < number
        and unpaid_even_if_combined(settlements, due.id) == due.rest
        and (every earlier in 0..number { not settlements[earlier].replaces(due.id) })
        and every earlier in 0..at { settlement.replaced()[earlier].id != due.id }
    }
  }
}

// What hasn't been paid of a payment. A combined one isn't owed, so to know what is, ask
// `open_payment`.
pub fn unpaid_even_if_combined(settlements: [Settlement], id: PaymentId) -> Payment? {
  claim never panics
  claim terminates

  (try settlements.get(id.settlement)).unpaid_at(id.position)
}

// The position of the combination that replaced a payment, if any did.
pub fn combined_into(settlements: [Settlement], id: PaymentId) -> Int? {
  settlements.find_where(settlement => settlement.replaces(id))
}

// What's left of a payment that's open. It's none for one that's ticked or combined.
pub fn open_payment(settlements: [Settlement], id: PaymentId) -> Payment? {
  claim never panics
  claim terminates

  if combined_into(settlements, id) is none {
    unpaid_even_if_combined(settlements, id)
  } else {
    none
  }
}

// What's left of each open payment, oldest first.
pub fn open_payments(settlements: [Settlement]) -> List<Due> {
  claim every due: Due {
    result.has(due) == (open_payment(settlements, due.id) == due.rest)
  }

  claim result.all_distinct(due => due.id)
  claim if is_accounted_for(settlements) {
    every person: PersonId {
      net(result.map(due => due.rest), person) == standing(settlements, person)
    }
  }

  var all = List<Due>()
  for number, settlement in settlements {
    invariant all.all_distinct(due => due.id)
    invariant every due: Due {
      all.has(due)
        == (due.id.settlement < number and unpaid_even_if_combined(settlements, due.id) == due.rest)
    }

    all.append(unticked_in(number, settlement))
  }

  open = all.filter(due => combined_into(settlements, due.id) is none)
  prove every person: PersonId {
    if is_accounted_for(settlements) {
      net(open.map(due => due.rest), person) == standing(settlements, person)
    }
  } by {
    open_payments_add_up(settlements, all, open, person)
  }

  open
}

fn unticked_in(number: Int, settlement: Settlement) -> List<Due> {
  claim result.all_distinct(due => due.id)
  claim every due: Due {
    result.has(due)
      == (due.id.settlement == number and settlement.unpaid_at(due.id.position) == due.rest)
  }

  claim every person: PersonId {
    net_of(result, person) == net(settlement.payments, person) - settlement.received_by(person)
  }

  var all = List<Due>()
  for position in 0..settlement.payments.size {
    invariant all.all_distinct(due => due.id)
    invariant every due: Due {
      all.has(due)
        == (due.id.settlement == number
          and due.id.position < position
          and settlement.unpaid_at(due.id.position) == due.rest)
    }

    invariant every person: PersonId {
      net_of(all, person)
        == net(settlement.payments[..position], person) - range_list(0, position)
          .sum(at => effect(settlement.payments[at], settlement.paid_on(at), person))
    }

    if settlement.unpaid_at(position) is some(rest) {
      all.push(Due { id: PaymentId { settlement: number, position }, rest })
    }
  }

  all
}

// What each person is owed overall.
pub fn standings(settlements: [Settlement]) -> Balances {
  claim if is_accounted_for(settlements) {
    every person: PersonId { (result.get(person) else 0) == standing(settlements, person) }
  }

  balances_of(open_payments(settlements).map(due => due.rest))
}
