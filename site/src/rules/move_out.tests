import ./fixtures { ana, ben, cleo, dev, flat, lamp_id, new_year, sofa_id }
import ./person { Stay }

const day = new_year(2022)
const today = day

fn deals(plan: MoveOut, home: Household) -> List<(ItemId, Deal)> {
  plan.proposal(home, :move_out(plan.leaver, none)).deals
}

fn move_out_early(edit home: Household, id: PersonId) {
  name = copy (home.person(id)?.name else "")
  home.correct_person(id, name, Stay { moved_in: new_year(2020), moved_out: new_year(2021) })
}

test "unless told otherwise, the other owners buy a share and a loan goes with its lender" {
  expect deals(MoveOut { leaver: ben, day, today }, flat())
    == [(sofa_id, :buyout(ben, [ana, cleo])), (lamp_id, :returned)]
}

test "owners who have left don't buy, and a newcomer does if no owner is staying" {
  var home = flat()
  move_out_early(edit home, cleo)
  expect deals(MoveOut { leaver: ana, day, today }, home) == [(sofa_id, :buyout(ana, [ben]))]
  move_out_early(edit home, ben)
  expect deals(MoveOut { leaver: ana, day, today }, home) == [(sofa_id, :buyout(ana, [dev]))]
  move_out_early(edit home, dev)
  expect deals(MoveOut { leaver: ana, day, today }, home) == [(sofa_id, :taken(ana))]
}

test "someone with no share has nothing to settle, but can buy a thing to take along" {
  var plan = MoveOut { leaver: dev, day, today }
  expect deals(plan, flat()).is_empty()
  plan.answers[sofa_id] = Answer { fate: :leaves }
  expect deals(plan, flat()) == [(sofa_id, :taken(dev))]
}

test "a sale needs a price, and one for nothing is giving it away" {
  var plan = MoveOut { leaver: ana, day, today }
  plan.answers[sofa_id] = Answer { fate: :sold }
  expect deals(plan, flat()) fails MissingPrice { .. }
  plan.answers[sofa_id].price = 0.00
  expect deals(plan, flat()) == [(sofa_id, :discarded)]
}

test "whatever is answered, a loan is only ever returned" (answer: Answer) {
  var plan = MoveOut { leaver: ben, day, today }
  plan.answers[lamp_id] = answer
  expect deals(plan, flat()).all(((id, deal)) => id != lamp_id or deal is :returned)
}

test "each answer becomes the deal that it says, for the people that it names" {
  (answer, expected) = each<(Answer, Deal?)>(
    (Answer { fate: :stays, buyers: [dev, cleo] }, :buyout(ana, [dev, cleo])),
    (Answer { fate: :leaves }, :taken(ana)),
    (Answer { fate: :leaves, taker: cleo }, :taken(cleo)),
    (Answer { fate: :sold, price: 12.34 }, :sold(12_34, ana)),
    (Answer { fate: :sold, price: 12.34, taker: dev }, :sold(12_34, dev)),
    (Answer { fate: :later }, none),
  )

  var plan = MoveOut { leaver: ana, day, today }
  plan.answers[sofa_id] = answer
  expect deals(plan, flat()).first().map(((_, deal)) => deal) == expected
}

test "a lender can leave their loan behind" {
  var plan = MoveOut { leaver: ben, day, today }
  plan.answers[lamp_id] = Answer { fate: :stays }
  expect deals(plan, flat()) == [(sofa_id, :buyout(ben, [ana, cleo]))]
}

test "someone is a usual buyer from the day that they move in, until the day that they leave" {
  (eve, later) = (Date { year: 2021, month: 12, day: 31 }, new_year(2023))
  morrow = Date { year: 2023, month: 1, day: 2 }
  (stay, dated, now, is_ticked) = each<(Stay, Date, Date, Bool)>(
    (Stay { moved_in: day }, day, later, true),
    (Stay { moved_in: day }, eve, later, false),
    (Stay { moved_in: day }, day, eve, true),
    (Stay { moved_in: day, moved_out: later }, day, later, false),
    (Stay { moved_in: day, moved_out: morrow }, day, later, true),
    (Stay { moved_in: day, moved_out: later }, later, day, false),
    (Stay { moved_in: day, moved_out: morrow }, later, day, true),
  )

  var home = flat()
  home.correct_person(ben, "Ben", stay)
  buyers: List<PersonId> = if is_ticked { [ben, cleo] } else { [cleo] }
  expect deals(MoveOut { leaver: ana, day: dated, today: now }, home)
    == [(sofa_id, :buyout(ana, buyers))]
}
