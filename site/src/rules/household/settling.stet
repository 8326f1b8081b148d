// Recording a settlement. settling_spec.stet has the terms that these claims use.
part of household

// A settlement that hasn't been recorded yet.
pub data Proposal {
  occasion: Occasion,
  day: Date,
  deals: List<(ItemId, Deal)>,
  // The values that stand in for the rate's.
  agreed: Map<ItemId, Price> = Map(),
}

// Carries out every deal in the proposal, or else none of them.
pub fn Household.settle(edit self, proposal: Proposal) {
  claim succeeds == old @accepts(proposal)
  claim if fails {
    identical(self, old self)
  } else {
    @settlements.size == old @settlements.size + 1
      and identical(@settlements[..old @settlements.size], old @settlements[..])
  }

  claim loans_are_untouched(old @items, @items)
  claim if succeeds and @settlements.last() is some(recorded) {
    recorded.lines.size == proposal.deals.size
      and every line in recorded.lines { is_fair_line(line, proposal.day) }
  }

  claim if succeeds and @settlements.last() is some(recorded) {
    is_record_of(proposal, recorded)
      and recorded.has_few_payments()
      and follows_lines(recorded.lines, proposal.day, old @items, @items)
  }

  // The only other change is to the leaver's moving day.
  claim identical(self, Household {
    ..old self,
    people: @people,
    items: @items,
    settlements: @settlements,
  })

  claim if succeeds and proposal.occasion is :move_out(leaver, _) {
    sets_moving_day(leaver, proposal.day, old @people, @people)
  } else {
    @people == old @people
  }

  @check_occasion(proposal)
  @check_order(proposal)
  var items = copy @items, lines = List<Line>()
  for at, (id, deal) in proposal.deals {
    invariant lines.size == at
    invariant every i, line in lines { (line.id, line.deal) == proposal.deals[i] }
    invariant proposal.deals[..at].all_distinct(((each, _)) => each)
    invariant follows_lines(lines, proposal.day, @items, items)
    invariant every line in lines {
      makes_sense(line.deal, line.before, proposal.day)
        and @are_takers_free(line.deal, proposal.day)
    }

    if lines.any(line => line.id == id) { fail Refusal.dealt_twice }
    @check_takers(deal, proposal.day)
    edit item = items.get(id) else fail Refusal.unknown_item
    lines.push(Line.make(id, edit item, deal, proposal.day, proposal.agreed.get(id)) catch problem {
      fail Refusal.bad_deal(id, problem)
    })
  }

  @settlements.push(Settlement(proposal.occasion, proposal.day, lines))
  @items = items
  if proposal.occasion is :move_out(leaver, _) {
    @people[Int(leaver)].stay.moved_out = proposal.day
  }
}

// A move-out is worth recording even if nothing changes hands. Only `combine` makes a combination.
fn Household.check_occasion(self, proposal: Proposal) {
  claim succeeds == @is_occasion_possible(proposal)

  if proposal.occasion is :move_out(leaver, _) {
    @check_active([leaver])
    if proposal.day < @people[Int(leaver)].stay.moved_in { fail Refusal.dates_out_of_order }
  } else if proposal.deals.is_empty() or proposal.occasion is :combination(_) {
    fail Refusal.nothing_to_settle
  }
}

// A deal uses a thing's shares as they are now, which they weren't before its last settlement. The
// refusal has the latest date of all, so that choosing it suits every thing.
fn Household.check_order(self, proposal: Proposal) {
  claim succeeds == comes_after(proposal, @settlements)

  obstacles = @settlements.filter_map(settlement => {
    if settlement.day <= proposal.day { return none }
    dealt = settlement.lines.map(line => line.id)
    (try dealt.first_where(id => proposal.deals.any(((other, _)) => other == id)), settlement.day)
  })

  if obstacles.max_by(((_, day)) => day) is some((id, day)) { fail Refusal.backdated(id, day) }
}

// Someone who has left can still take a thing away or sell it, but can't buy more of one.
fn Household.check_takers(self, deal: Deal, day: Date) {
  claim succeeds == @are_takers_free(deal, day)

  @check_active(deal.takers())
  if deal.removes_item() { return }
  for buyer in deal.takers() {
    if @people[Int(buyer)].stay.has_ended_by(day) { fail Refusal.moved_out(buyer) }
  }
}

// What `settle` would record. It goes through the same code, so the two can't differ.
pub fn Household.preview(self, proposal: Proposal) -> Settlement {
  var trial = copy self
  trial.settle(proposal)
  trial.settlements.pop() else panic("a settlement was just added")
}
