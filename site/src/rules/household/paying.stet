// Ticking off payments and things to carry out, and paying in parts.
part of household

pub fn Household.mark_paid(edit self, number: Int, position: Int, is_paid: Bool) {
  id = PaymentId { settlement: number, position }
  if combined_into(@settlements, id) is not none { fail Refusal.not_open }
  if edit @settlements.get(number) is some(settlement) { settlement.mark_paid(position, is_paid) }
}

pub fn Household.pay_part(edit self, number: Int, position: Int, amount: Cents, day: Date) {
  spec id = PaymentId { settlement: number, position }
  claim succeeds == (1 <= amount <= cents_left(old @settlements, id))
  claim if fails {
    identical(self, old self)
  } else {
    cents_left(@settlements, id) == cents_left(old @settlements, id) - amount
  }

  left = @left_to_pay(number, position) else fail Refusal.not_open
  if not (1 <= amount <= left) { fail Refusal.bad_part(left) }
  @settlements[number].pay_part(position, Part { amount, day })
}

// `part` is the one that was seen in that place, so that no other goes by mistake.
pub fn Household.remove_part(edit self, number: Int, position: Int, at: Int, part: Part) {
  spec id = PaymentId { settlement: number, position }
  claim if fails {
    identical(self, old self)
  } else {
    cents_left(old @settlements, id) > 0
      and cents_left(@settlements, id) == cents_left(old @settlements, id) + part.amount
  }

  if @left_to_pay(number, position) is none { fail Refusal.not_open }
  if @settlements[number].parts[position].get(at) != part { fail Refusal.unknown_part }
  @settlements[number].remove_part(position, at)
}

// It's none for a payment that isn't open.
pub fn Household.left_to_pay(self, number: Int, position: Int) -> Cents? {
  (try left_of(@settlements, PaymentId { settlement: number, position })).amount
}

pub fn Household.mark_packed(edit self, number: Int, id: ItemId, is_packed: Bool) {
  if edit @settlements.get(number) is some(settlement) { settlement.mark_packed(id, is_packed) }
}
