// Combining open payments into one shorter list.
part of household

// Replaces some open payments with a list that comes to the same.
pub fn Household.combine(edit self, chosen: [PaymentId], today: Date) {
  claim succeeds == can_combine(chosen, old @settlements)
  claim if fails {
    identical(self, old self)
  } else {
    @settlements.size == old @settlements.size + 1
      and identical(@settlements[..old @settlements.size], old @settlements[..])
      and is_combination_of(chosen, today, old @settlements, @settlements[old @settlements.size])
  }

  // It moves no share and changes no roommate, and nobody gains or loses a cent by it.
  claim identical(self, Household { ..old self, settlements: @settlements })
  claim keeps_standings(old @settlements, @settlements)

  @settlements.push(@combination_of(chosen, today))
}

// What `combine` would record.
pub fn Household.combination_of(self, chosen: [PaymentId], today: Date) -> Settlement {
  claim succeeds == can_combine(chosen, @settlements)
  claim if succeeds { is_combination_of(chosen, today, @settlements, result) }

  if chosen.size < 2 { fail Refusal.too_few_to_combine }
  var replaced = List<Due>()
  for at, id in chosen {
    invariant replaced.map(due => due.id) == chosen[..at]
      and chosen[..at].all_distinct(each => each)
    invariant every due in replaced { open_payment(@settlements, due.id) == due.rest }
    invariant replaced.sum(due => due.rest.amount)
      == chosen[..at].sum(each => open_cents(@settlements, each))

    if chosen[..at].has(id) { fail Refusal.chosen_twice }
    replaced.push(Due { id, rest: open_payment(@settlements, id) else fail Refusal.not_open })
  }

  // They may all become one payment. Only an edited backup has amounts that wouldn't fit in it.
  if replaced.sum(due => due.rest.amount) > max_amount { fail Refusal.too_much_to_combine }
  Settlement.combining(replaced, today)
}

pub spec fn keeps_standings(before: [Settlement], after: [Settlement]) -> Bool {
  every person: PersonId { standing(after, person) == standing(before, person) }
}

// Whether they're two or more different payments that are open, and would fit in one.
pub spec fn can_combine(chosen: [PaymentId], settlements: [Settlement]) -> Bool {
  chosen.size >= 2
    and chosen.all_distinct(id => id)
    and (every id in chosen { open_payment(settlements, id) is not none })
    and chosen.sum(id => open_cents(settlements, id)) <= max_amount
}

// Whether it replaces just what was left of the chosen payments, with a short list on which nothing
// has been paid.
pub spec fn is_combination_of(
  chosen: [PaymentId],
  day: Date,
  before: [Settlement],
  added: Settlement,
) -> Bool {
  added.occasion is :combination(replaced)
    and added.day == day
    and replaced.map(due => due.id) == chosen
    and (every due in replaced { open_payment(before, due.id) == due.rest })
    and is_short_for(added.payments, replaced.map(due => due.rest))
    and not added.has_tick_or_part()
}
