// The step behind `a_value_changes_only_its_own_money`.
part of household

// Two settlements make the same deals from the same things, at any values.
proof fn lines_agree(
  day: Date,
  before: Map<ItemId, Item>,
  ours: [Line],
  our_items: Map<ItemId, Item>,
  theirs: [Line],
  their_items: Map<ItemId, Item>,
) {
  require follows_lines(ours, day, before, our_items)
    and follows_lines(theirs, day, before, their_items)
  require ours.size == theirs.size
  require every at, line in ours { line.id == theirs[at].id and line.deal == theirs[at].deal }
  claim identical(our_items, their_items)
  claim every at, line in ours {
    by_rate = line.before.worth_on(day)
    (line.agreed else by_rate) != (theirs[at].agreed else by_rate) or line.debts == theirs[at].debts
  }

  maps_go_by_entries()
  prove every at, line in ours {
    by_rate = line.before.worth_on(day)
    is_revalued = (line.agreed else by_rate) != (theirs[at].agreed else by_rate)
    identical(our_items[line.id], their_items[line.id])
      and (is_revalued or line.debts == theirs[at].debts)
  } by {
    a_value_moves_no_share(line.deal, line.before, day, line.agreed, theirs[at].agreed)
  }

  prove every id, _ in before { identical(our_items[id], their_items[id]) }
}
