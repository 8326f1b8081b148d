// Why leaving out the combined payments takes away just what the combinations carry.
part of ledger

spec fn net_of(dues: [Due], person: PersonId) -> Int {
  dues.sum(due => effect(due.rest, due.rest.amount, person))
}

proof fn net_of_is_net(dues: [Due], person: PersonId) {
  claim net_of(dues, person) == net(dues.map(due => due.rest), person)
}

proof fn nothing_is_carried_twice(settlements: [Settlement], count: Int) {
  require is_accounted_for(settlements) and 0 <= count <= settlements.size
  claim carried(settlements[..count]).all_distinct(due => due.id)

  if count > 0 {
    nothing_is_carried_twice(settlements, count - 1)
    (earlier, latest) = (carried(settlements[..count - 1]), settlements[count - 1].replaced())
    prove carried(settlements[..count]) == earlier + latest
    prove latest.all_distinct(due => due.id)
    prove every due in latest {
      every other in earlier { other.id != due.id }
    }
  }
}

proof fn leaving_out(all: [Due], gone: [Due], person: PersonId) {
  require all.all_distinct(due => due.id) and gone.all_distinct(due => due.id)
  require every due in gone { all.has(due) }
  claim all.sum(due => effect_unless(gone, due, person))
    == net_of(all, person) - net_of(gone, person)

  if gone.last() is some(last) and all.find(last) is some(at) {
    others = gone[..gone.size - 1]
    leaving_out(all, others, person)

    // Leaving out one more changes just one term of the sum.
    sum_differs_at(
      all,
      at,
      due => effect_unless(gone, due, person),
      due => effect_unless(others, due, person),
    )
  }
}

spec fn effect_unless(gone: [Due], due: Due, person: PersonId) -> Int {
  if gone.any(other => other.id == due.id) { 0 } else { effect(due.rest, due.rest.amount, person) }
}

// Combined payments count here too.
spec fn unticked_net(settlements: [Settlement], person: PersonId) -> Int {
  settlements.sum(settlement => net(settlement.payments, person) - settlement.received_by(person))
}

proof fn combinations_balance(settlements: [Settlement], person: PersonId) {
  claim unticked_net(settlements, person) - net_of(carried(settlements), person)
    == standing(settlements, person)

  if settlements.last() is some(last) {
    earlier = settlements[..settlements.size - 1]
    combinations_balance(earlier, person)
    net_of_is_net(last.replaced(), person)
  }
}

proof fn open_payments_add_up(
  settlements: [Settlement],
  all: [Due],
  open: [Due],
  person: PersonId,
) {
  require is_accounted_for(settlements) and all.all_distinct(due => due.id)
  require every due in carried(settlements) { all.has(due) }
  require net_of(all, person) == unticked_net(settlements, person)
  require open == all.filter(due => combined_into(settlements, due.id) is none)
  claim net(open.map(due => due.rest), person) == standing(settlements, person)

  gone = carried(settlements)
  nothing_is_carried_twice(settlements, settlements.size)
  leaving_out(all, gone, person)
  prove every due in all {
    (combined_into(settlements, due.id) is none) != gone.any(other => other.id == due.id)
  }

  combinations_balance(settlements, person)
}
