// Taking the latest settlement back.
part of household

// Puts everything back as it was before a settlement. Later ones may rely on it, so it has to be
// the latest.
pub fn Household.take_back(edit self, settlement: Settlement) {
  claim if fails {
    identical(self, old self)
  } else {
    old @settlements.last() == settlement
      and identical(@settlements[..], old @settlements[..old @settlements.size - 1])
  }

  claim if succeeds { undoes_lines(settlement.lines, old @items, @items) }
  claim if succeeds {
    if settlement.occasion is :move_out(leaver, planned) {
      sets_moving_day(leaver, planned, old @people, @people)
    } else {
      @people == old @people
    }
  }

  // Besides the settlement's own debts, all that anyone's standing loses is what `paid_so_far`
  // lists.
  claim if succeeds and old @settlements.last() is some(latest) {
    every person: PersonId {
      owed = net(latest.lines.flat_map(line => line.debts), person)
      standing(@settlements, person)
        == standing(old @settlements, person) - owed + net(latest.paid_so_far(), person)
    }
  }

  claim if settlement.occasion is :combination(_) {
    keeps_standings(old @settlements, @settlements)
      and succeeds == (old @settlements.last() == settlement and not settlement.has_tick_or_part())
  }

  if @settlements.last() != settlement { fail Refusal.not_the_latest }
  if settlement.occasion is :combination(_) and settlement.has_tick_or_part() {
    fail Refusal.combination_is_paid_on
  }

  var items = copy @items
  for at, line in reverse settlement.lines {
    invariant undoes_lines(settlement.lines[at..], @items, items)

    @check_active(line.before.holders())
    edit item = items.get(line.id) else fail Refusal.unknown_item
    item.restore_ownership(line.before)
  }

  if settlement.occasion is :move_out(leaver, planned) {
    @check_active([leaver])
    if not Stay { ..@people[Int(leaver)].stay, moved_out: planned }.is_in_order() {
      fail Refusal.dates_out_of_order
    }

    @people[Int(leaver)].stay.moved_out = planned
  }

  @items = items
  @settlements.pop()
}

// Whether each line's thing is back with those who had it, and every other thing is untouched.
pub spec fn undoes_lines(
  lines: [Line],
  before: Map<ItemId, Item>,
  after: Map<ItemId, Item>,
) -> Bool {
  after.keys() == before.keys() and every id, item in before {
    match lines.first_where(line => line.id == id) {
      some(line) => after[id].is_held_like(line.before)
      none => identical(after[id], item)
    }
  }
}
