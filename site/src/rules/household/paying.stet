// Ticking off payments and things to carry out, and paying in parts.
part of household

pub fn Household.mark_paid(edit self, id: PaymentId, is_paid: Bool) {
  if combined_into(@settlements, id) is not none { fail Refusal.not_open }
  if edit @settlements.get(id.settlement) is some(settlement) {
    settlement.mark_paid(id.position, is_paid)
  }
}

pub fn Household.pay_part(edit self, id: PaymentId, amount: Cents, day: Date) {
  claim succeeds == (1 <= amount <= open_cents(old @settlements, id))
  claim if fails {
    identical(self, old self)
  } else {
    open_cents(@settlements, id) == open_cents(old @settlements, id) - amount
  }

  left = open_payment(@settlements, id)?.amount else fail Refusal.not_open
  if not (1 <= amount <= left) { fail Refusal.bad_part(left) }
  @settlements[id.settlement].pay_part(id.position, Part { amount, day })
}

// `part` is the one that was seen in that place, so that no other goes by mistake.
pub fn Household.remove_part(edit self, id: PaymentId, at: Int, part: Part) {
  claim if fails {
    identical(self, old self)
  } else {
    open_cents(old @settlements, id) > 0
      and open_cents(@settlements, id) == open_cents(old @settlements, id) + part.amount
  }

  if open_payment(@settlements, id) is none { fail Refusal.not_open }
  if @settlements[id.settlement].parts[id.position].get(at) != part { fail Refusal.unknown_part }
  @settlements[id.settlement].remove_part(id.position, at)
}

pub fn Household.mark_packed(edit self, number: Int, id: ItemId, is_packed: Bool) {
  if edit @settlements.get(number) is some(settlement) { settlement.mark_packed(id, is_packed) }
}
