// A form stays open while other tabs save. Each of these refuses its change if what the form was
// filled from, which is `seen`, has changed since.
part of household

// A form saves all of its fields, so it would erase a change to any of them.
pub fn check_unchanged<T: Equal>(seen: T, now: T) fails Refusal {
  if seen != now { fail Refusal.changed_meanwhile }
}

// A move-out saves the leaver's moving day, and that day decides whether it's a settling up.
pub fn Household.check_leaver_unchanged(self, seen: Household, occasion: Occasion) fails Refusal {
  if occasion is :move_out(leaver, _) | :settle_up(leaver) {
    check_unchanged(seen.moving_day(leaver), @moving_day(leaver))
  }
}

// Another settlement may have taken the place of the one that was seen, with the same amounts.
pub fn Household.check_payment_unchanged(self, seen: Household, id: PaymentId) fails Refusal {
  was = seen.settlements.get(id.settlement) else fail Refusal.changed_meanwhile
  now = @settlements.get(id.settlement) else fail Refusal.changed_meanwhile
  is_unchanged = was.occasion == now.occasion
    and was.day == now.day
    and was.lines == now.lines
    and was.payments == now.payments
    and was.parts.get(id.position) == now.parts.get(id.position)
    and open_payment(seen.settlements, id) == open_payment(@settlements, id)

  if not is_unchanged { fail Refusal.changed_meanwhile }
}

// The question before taking back has shown what's paid, so even a tick is a change.
pub fn Household.check_settlement_unchanged(self, seen: Settlement, number: Int) fails Refusal {
  if @settlements.get(number) != seen { fail Refusal.settlement_changed }
}

// Records the proposal of a dialog that was opened when the household was as in `seen`. It isn't
// a method, since it moves shares, and so would need an exception in Household's claim about which
// methods may. Its last claim says instead that it does just what `settle` does.
pub fn settle_as_seen(edit home: Household, seen: Household, proposal: Proposal) {
  // No moving day that was saved meanwhile is replaced.
  claim every at, person in old home.people {
    saved = person.stay.moved_out
    saved == seen.people.get(at)?.stay.moved_out or home.people[at].stay.moved_out == saved
  }

  // A new moving day for the leaver stops it, and nothing else that `settle` would accept does.
  spec is_outdated = proposal.occasion is :move_out(leaver, _) | :settle_up(leaver)
    and old home.moving_day(leaver) != seen.moving_day(leaver)
  claim succeeds == (old home.accepts(proposal) and not is_outdated)
  claim if fails { identical(home, old home) }
  claim if succeeds and (old home).settled(proposal) returns some(after) { identical(home, after) }

  home.check_leaver_unchanged(seen, proposal.occasion)
  home.settle(proposal)
}
