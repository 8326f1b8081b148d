import ./fixtures { ana, ben, dev, flat, new_year, sofa, sofa_id }
import ./person { Stay }

const day = new_year(2022)

fn offers(plan: BuyIn, home: Household) -> List<(ItemId, List<Offer>)> {
  plan.chances(home).map(chance => (chance.id, chance.offers))
}

test "a thing is on offer from the day that it's bought, and not before" {
  var home = flat()
  bought = Date { year: 2022, month: 1, day: 2 }
  newer = home.add_item(Item { ..sofa(), since: bought })

  var plan = BuyIn { buyer: dev, day }
  plan.choices[newer] = :equal_share
  expect offers(plan, home) == [(sofa_id, [:pass, :equal_share])]
  expect plan.proposal(home).deals == [(sofa_id, :buy_in(dev))]

  plan.day = bought
  expect plan.proposal(home).deals == [(sofa_id, :buy_in(dev)), (newer, :buy_in(dev))]
}

test "a thing that has left the home isn't on offer" {
  var home = flat()
  home.settle(Proposal { occasion: :clear_out, day, deals: [(sofa_id, :discarded)] })
  expect offers(BuyIn { buyer: dev, day }, home).is_empty()
}

test "a former roommate's share is the usual choice for a newcomer, but not for an owner" {
  var home = flat()
  home.correct_person(ben, "Ben", Stay { moved_in: new_year(2020), moved_out: day })
  expect BuyIn { buyer: dev, day }.proposal(home).deals == [(sofa_id, :buyout(ben, [dev]))]
  expect offers(BuyIn { buyer: ana, day }, home) == [(sofa_id, [:pass, :take_over(ben)])]
  expect BuyIn { buyer: ana, day }.proposal(home).deals.is_empty()
}

test "a choice that an earlier date rules out gives way to the usual one" {
  var home = flat()
  home.correct_person(ben, "Ben", Stay { moved_in: new_year(2020), moved_out: new_year(2023) })
  var plan = BuyIn { buyer: dev, day }
  plan.choices[sofa_id] = :take_over(ben)
  expect plan.proposal(home).deals == [(sofa_id, :buy_in(dev))]
}

test "a newcomer can join or pass, though a former roommate's share is on offer" {
  var home = flat(), plan = BuyIn { buyer: dev, day }
  home.correct_person(ben, "Ben", Stay { moved_in: new_year(2020), moved_out: day })
  plan.choices[sofa_id] = :equal_share
  expect plan.proposal(home).deals == [(sofa_id, :buy_in(dev))]
  plan.choices[sofa_id] = :pass
  expect plan.proposal(home).deals.is_empty()
}
