// What's still owed, over all of a household's settlements.
import ./payments { Balances, balances_of }
import ./settlement { Due, PaymentId, Settlement }

// What's left of each open payment, oldest first.
pub fn open_payments(settlements: [Settlement]) -> List<Due> {
  var all = List<Due>()
  for number, settlement in settlements { all.append(unticked_in(number, settlement)) }
  all
}

fn unticked_in(number: Int, settlement: Settlement) -> List<Due> {
  var all = List<Due>()
  for position in 0..settlement.payments.size {
    if settlement.rest_of(position) is some(rest) {
      all.push(Due { id: PaymentId { settlement: number, position }, rest })
    }
  }

  all
}

// What each person is owed overall.
pub fn standings(settlements: [Settlement]) -> Balances {
  balances_of(open_payments(settlements).map(due => due.rest))
}
