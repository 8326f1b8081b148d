// What's still owed, over all of a household's settlements.
import ./payments { Balances, Payment, balances_of }
import ./settlement { Due, PaymentId, Settlement }

// Whether each combination carries exactly what's left of payments that were open until then, and
// none of them twice.
pub fn is_accounted_for(settlements: [Settlement]) -> Bool {
  every number, settlement in settlements {
    every at, due in settlement.replaced() {
      due.id.settlement < number
        and rest_of(settlements, due.id) == due.rest
        and (every earlier in 0..number { not settlements[earlier].replaces(due.id) })
        and every earlier in 0..at { settlement.replaced()[earlier].id != due.id }
    }
  }
}

// What hasn't been paid of a payment, whether or not it's been combined.
pub fn rest_of(settlements: [Settlement], id: PaymentId) -> Payment? {
  (try settlements.get(id.settlement)).rest_of(id.position)
}

// The position of the combination that replaced a payment, if any did.
pub fn combined_into(settlements: [Settlement], id: PaymentId) -> Int? {
  settlements.find_where(settlement => settlement.replaces(id))
}

// What's left of a payment. It's none for one that isn't open.
pub fn left_of(settlements: [Settlement], id: PaymentId) -> Payment? {
  if combined_into(settlements, id) is none { rest_of(settlements, id) } else { none }
}

// What's left of each open payment, oldest first.
pub fn open_payments(settlements: [Settlement]) -> List<Due> {
  var all = List<Due>()
  for number, settlement in settlements { all.append(unticked_in(number, settlement)) }
  all.filter(due => combined_into(settlements, due.id) is none)
}

fn unticked_in(number: Int, settlement: Settlement) -> List<Due> {
  var all = List<Due>()
  for position in 0..settlement.payments.size {
    if settlement.rest_of(position) is some(rest) {
      all.push(Due { id: PaymentId { settlement: number, position }, rest })
    }
  }

  all
}

// What each person is owed overall.
pub fn standings(settlements: [Settlement]) -> Balances {
  balances_of(open_payments(settlements).map(due => due.rest))
}
