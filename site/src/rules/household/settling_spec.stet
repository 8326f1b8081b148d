// What the claims about settling mean, and the proof about agreed values. The page runs none of it.
part of household

// Whether a proposal has something to record, comes in order, deals with each thing once, and makes
// sense for it.
pub spec fn Household.accepts(self, proposal: Proposal) -> Bool {
  @is_occasion_possible(proposal)
    and comes_after(proposal, @settlements)
    and proposal.deals.all_distinct(((id, _)) => id)
    and every (id, deal) in proposal.deals {
      @items.get(id) is some(item)
        and makes_sense(deal, item, proposal.day)
        and @are_takers_free(deal, proposal.day)
    }
}

pub spec fn Household.is_occasion_possible(self, proposal: Proposal) -> Bool {
  if proposal.occasion is :combination(_) { return false }
  :move_out(leaver, _) = proposal.occasion else return not proposal.deals.is_empty()
  @person(leaver) is some(person)
    and not person.is_archived
    and person.stay.moved_in <= proposal.day
}

// Whether none of the proposal's things is in a settlement with a later date.
pub spec fn comes_after(proposal: Proposal, settlements: [Settlement]) -> Bool {
  every settlement in settlements {
    settlement.day <= proposal.day or every line in settlement.lines {
      every (id, _) in proposal.deals { id != line.id }
    }
  }
}

// Nobody who's archived gets anything, and nobody who has left buys a share of what stays.
pub spec fn Household.are_takers_free(self, deal: Deal, day: Date) -> Bool {
  every id in deal.takers() {
    @person(id) is some(person)
      and not person.is_archived
      and not (deal is :buyout(_, _) | :buy_in(_) and person.stay.has_ended_by(day))
  }
}

// Whether the settlement has the proposal's occasion, date, deals and agreed values, in its order.
pub spec fn is_record_of(proposal: Proposal, recorded: Settlement) -> Bool {
  (recorded.occasion, recorded.day) == (proposal.occasion, proposal.day)
    and recorded.lines.size == proposal.deals.size
    and every at, line in recorded.lines {
      (line.id, line.deal) == proposal.deals[at]
        and records_value(line, proposal.agreed.get(line.id))
    }
}

// Whether each line starts from its thing as the register had it, that thing ends as the line says,
// and every other thing is untouched.
pub spec fn follows_lines(
  lines: [Line],
  day: Date,
  before: Map<ItemId, Item>,
  after: Map<ItemId, Item>,
) -> Bool {
  after.keys() == before.keys()
    and (every line in lines {
      before.has(line.id)
        and identical(line.before, before[line.id])
        and is_outcome(line.deal, day, line.before, after[line.id])
        and is_tried_out(line, day, after[line.id])
    })
    and every id, item in before {
      lines.any(line => line.id == id) or identical(after[id], item)
    }
}

// Whether the leaver has that moving day, and nothing else about anyone has changed.
pub spec fn sets_moving_day(
  leaver: PersonId,
  day: Date?,
  before: [Person],
  after: [Person],
) -> Bool {
  after.size == before.size and every at, person in before {
    if at == Int(leaver) {
      after[at] == Person { ..person, stay: Stay { ..person.stay, moved_out: day } }
    } else {
      after[at] == person
    }
  }
}

// Whether everything that was on loan still belongs to its lender alone.
pub spec fn loans_are_untouched(before: Map<ItemId, Item>, after: Map<ItemId, Item>) -> Bool {
  every id, item in before {
    if item.is_lent() { after.has(id) and identical(after[id].tenure, item.tenure) }
  }
}

// The household as `settle` would leave it, or none if it would refuse.
fn Household.settled(self, proposal: Proposal) -> Household? {
  var trial = copy self
  trial.settle(proposal) catch _ { return none }
  trial
}

// Agree on other values, and every share, roommate and earlier settlement ends up just the same. So
// does the money for each thing whose value is the same, be that agreed or the rate's.
pub proof fn a_value_changes_only_its_own_money(
  home: Household,
  proposal: Proposal,
  values: Map<ItemId, Price>,
) {
  spec revalued = Proposal { ..proposal, agreed: values }
  spec count = home.settlements.size
  claim home.accepts(revalued) == home.accepts(proposal)
  claim if home.settled(proposal) returns some(one) and home.settled(revalued) returns some(other) {
    identical(other, Household { ..one, settlements: other.settlements })
      and identical(other.settlements[..count], one.settlements[..count])
      and every at, line in one.settlements[count].lines {
        by_rate = line.before.worth_on(proposal.day)
        is_revalued =
          (values.get(line.id) else by_rate) != (proposal.agreed.get(line.id) else by_rate)
        is_revalued or other.settlements[count].lines[at].debts == line.debts
      }
  }

  if home.settled(proposal) is some(one) and home.settled(revalued) is some(other) {
    (ours, theirs) = (one.settlements[count].lines, other.settlements[count].lines)
    lines_agree(proposal.day, home.items, ours, one.items, theirs, other.items)
  }
}
