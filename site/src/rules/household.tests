import ./fixtures {
  ana, ben, cleo, dev, flat, lamp_id, lamp_lent_by, new_year, pays, sofa, sofa_id,
}
import ./ledger
import ./loose_ends { loose_ends }
import ./story { chapters }

const today = new_year(2024)
const past_stay = Stay { moved_in: new_year(2020), moved_out: new_year(2023) }

test "a roommate needs a name of their own, and dates that are in order" {
  var home = flat()
  expect home.add_person(" ", past_stay) fails Refusal.no_name
  expect home.add_person(" ANA ", past_stay) fails Refusal.name_taken
  backward = Stay { moved_in: today, moved_out: new_year(2023) }
  expect home.add_person("Eli", backward) fails Refusal.dates_out_of_order
  home.correct_person(ana, "ANA", past_stay)
  expect home.person(ana)?.name == "ANA"
}

test "nobody is archived while they own a share or have something on loan" {
  var home = flat()
  home.correct_person(ben, "Ben", past_stay)
  expect home.archive(ben, today) fails Refusal.still_owns(_)
  home.delete_item(sofa_id)
  expect home.archive(ben, today) fails Refusal.still_owns(_)
  home.delete_item(lamp_id)
  home.archive(ben, today)
}

test "nobody is archived before their moving day" {
  var home = flat()
  expect home.archive(dev, today) fails Refusal.still_lives_here(_)
  home.correct_person(dev, "Dev", past_stay)
  expect home.archive(dev, new_year(2022)) fails Refusal.still_lives_here(_)
}

test "someone who's archived can't be given anything until they're brought back" {
  var home = flat()
  home.correct_person(dev, "Dev", past_stay)
  home.archive(dev, today)
  expect home.add_item(lamp_lent_by(dev)) fails Refusal.archived(_)
  expect home.correct_item(lamp_id, lamp_lent_by(dev)) fails Refusal.archived(_)
  home.unarchive(dev)
  home.correct_item(lamp_id, lamp_lent_by(dev))
}

test "a deleted item's id isn't used again" {
  var home = flat()
  home.delete_item(lamp_id)
  expect home.add_item(sofa()) != lamp_id
}

test "a saved household in which an owner is archived isn't read" {
  var home = flat()
  home.correct_person(dev, "Dev", past_stay)
  saved = json.encode(home)
  expect json.try_decode<Household>(saved) == home
  expect json.try_decode<Household>(saved.replace(`"is_archived":false`, `"is_archived":true`))
    is none
}

fn bens_move() -> Proposal {
  Proposal {
    occasion: :move_out(ben, none),
    day: new_year(2022),
    deals: [(sofa_id, :buyout(ben, [ana, cleo])), (lamp_id, :returned)],
  }
}

// The two payments of that move-out.
const ana_to_ben = PaymentId { settlement: 0, position: 0 }
const cleo_to_ben = PaymentId { settlement: 0, position: 1 }

test "a move-out ends the stay, pays the leaver and frees them to be archived" {
  var home = flat()
  preview = home.preview(bens_move())
  home.settle(bens_move())
  expect home.settlements == [preview]
  expect preview.payments == [pays(ana, ben, 100_00), pays(cleo, ben, 100_00)]
  expect home.person(ben)?.stay.moved_out == new_year(2022)
  home.archive(ben, today)
}

test "one bad deal stops the whole settlement" {
  var home = flat(), proposal = bens_move()
  proposal.deals[1] = (lamp_id, :buyout(ben, [ana]))
  expect home.settle(proposal) fails Refusal.bad_deal(_, :only_lent)
  expect home == flat()
}

test "the same settlement can't be made twice" {
  var home = flat()
  home.settle(bens_move())
  expect home.settle(bens_move()) fails Refusal.bad_deal(_, :nothing_to_sell)
}

test "someone who has left can't buy in" {
  var home = flat()
  home.settle(bens_move())
  proposal = Proposal { occasion: :buy_in(ben), day: today, deals: [(sofa_id, :buy_in(ben))] }
  expect home.settle(proposal) fails Refusal.moved_out(_)
}

test "what a settlement relied on can't be corrected or deleted" {
  var home = flat()
  home.settle(bens_move())
  expect home.correct_item(sofa_id, sofa()) fails Refusal.has_history
  expect home.delete_item(sofa_id) fails Refusal.has_history
}

test "taking a settlement back restores the shares and the stay, and keeps a new rate" {
  var home = flat(), expected = flat()
  home.settle(bens_move())
  home.describe_item(sofa_id, "Couch", :sofa, 5)
  expected.describe_item(sofa_id, "Couch", :sofa, 5)
  settlement = copy home.settlements[0]
  home.take_back(settlement)
  expect home == expected
  expect home.take_back(settlement) fails Refusal.not_the_latest
}

test "a settlement isn't taken back if that would give a share to someone archived" {
  var home = flat()
  home.settle(bens_move())
  home.archive(ben, today)
  settlement = copy home.settlements[0]
  expect home.take_back(settlement) fails Refusal.archived(_)
}

test "a move-out with many things still comes down to one payment from each buyer" {
  var home = flat(), proposal = bens_move()
  for _ in 0..39 {
    proposal.deals.push((home.add_item(sofa()), :buyout(ben, [ana, cleo])))
  }

  home.settle(proposal)
  expect home.settlements[0].payments == [pays(ana, ben, 4000_00), pays(cleo, ben, 4000_00)]
}

test "a settlement deals with a thing only once" {
  var home = flat(), proposal = bens_move()
  proposal.deals.push((sofa_id, :taken(ana)))
  expect home.settle(proposal) fails Refusal.dealt_twice
  expect home == flat()
}

test "a saved household in which a loan was bought out isn't read" {
  var home = flat()
  home.settle(bens_move())
  saved = json.encode(home)
  expect json.try_decode<Household>(saved) == home

  // Throwing a thing out costs nothing either, so the settlement still balances.
  tampered = saved.replace(json.encode(Deal.returned), json.encode(Deal.discarded))
  expect tampered != saved and json.try_decode<Household>(tampered) is none
}

test "a move-out isn't taken back if the planned day would come before moving in" {
  var home = flat()
  home.correct_person(ben, "Ben", Stay { moved_in: new_year(2020), moved_out: new_year(2021) })
  home.settle(Proposal { ..bens_move(), occasion: :move_out(ben, new_year(2021)) })
  home.correct_person(ben, "Ben", Stay { moved_in: new_year(2022), moved_out: new_year(2022) })
  settlement = copy home.settlements[0]
  expect home.take_back(settlement) fails Refusal.dates_out_of_order
}

test "a payment that isn't ticked doesn't stop someone from being archived" {
  var home = flat()
  home.settle(bens_move())
  home.archive(ben, new_year(2022))
  expect ledger.open_payments(home.settlements).size == 2
}

test "a thing needs a name" {
  var home = flat()
  expect home.add_item(Item { ..sofa(), name: " " }) fails Refusal.no_name
  expect home.describe_item(sofa_id, " ", :sofa, 5) fails Refusal.no_name
  expect home == flat()
}

test "a thing that's described without a rate keeps the one that it has, and a loan stays a loan" {
  var home = flat()
  for id in [sofa_id, lamp_id] { home.describe_item(id, "Fern", :plant, none) }
  expect home.items.values()
    == [sofa(), lamp_lent_by(ben)].map(item => Item { ..item, name: "Fern", kind: :plant })
}

test "a settlement in the middle of a month keeps its date and its values" {
  var home = flat()
  home.correct_item(sofa_id, Item { ..sofa(), since: Date { year: 2020, month: 1, day: 20 } })
  day = Date { year: 2022, month: 1, day: 20 }
  home.settle(Proposal { ..bens_move(), day })
  home.describe_item(sofa_id, "Sofa", :sofa, 5)
  settlement = home.settlements[0]
  expect settlement.lines.map(line => Int(settlement.worth_of(line))) == [600_00, 0]
  expect chapters(home, sofa_id).map(chapter => chapter.day) == [day]
}

test "an earlier settlement has its own ticks, and its payments stay loose ends until then" {
  var home = flat()
  home.settle(bens_move())
  home.settle(Proposal { occasion: :clear_out, day: today, deals: [(sofa_id, :sold(60_00, ana))] })
  home.mark_paid(cleo_to_ben, true)
  home.mark_packed(0, lamp_id, true)
  expect home.settlements.map(settlement => settlement.is_packed(lamp_id)) == [true, false]
  expect loose_ends(home, today)
    == [:unpaid(0, pays(ana, ben, 100_00)), :unpaid(1, pays(ana, cleo, 20_00))]
  expect json.try_decode<Household>(json.encode(home)) == home
}

test "someone who's archived can't take a thing, or collect the money for it" {
  var home = flat()
  home.correct_person(dev, "Dev", past_stay)
  home.archive(dev, today)
  deals = [(sofa_id, each(Deal.taken(dev), Deal.sold(5_00, dev)))]
  expect home.settle(Proposal { occasion: :clear_out, day: today, deals }) fails Refusal.archived(_)
}

fn sale_on(day: Date, ids: [ItemId]) -> Proposal {
  Proposal { occasion: :clear_out, day, deals: ids.map(id => (id, Deal.taken(ana))) }
}

fn devs_buy_in(day: Date, id: ItemId) -> Proposal {
  Proposal { occasion: :buy_in(dev), day, deals: [(id, :buy_in(dev))] }
}

test "a backdated settlement is refused with the one date that suits all of its things" {
  var home = flat()
  (second, third) = (home.add_item(sofa()), home.add_item(sofa()))
  for (id, year) in [(sofa_id, 2023), (second, 2025), (third, 2024)] {
    home.settle(devs_buy_in(new_year(year), id))
  }

  expect home.settle(sale_on(new_year(2022), [sofa_id, second, third])) fails Refusal.backdated(
    id, day,
  ) and (id, day) == (second, new_year(2025))
  home.settle(sale_on(new_year(2025), [sofa_id, second, third]))
}

test "among saved settlements that are out of order, a thing's latest date is the limit" {
  var home = flat()
  home.settle(bens_move())
  home.settle(devs_buy_in(new_year(2023), sofa_id))
  home = json.decode<Household>(json.encode(home).replace("2023-01-01", "2021-01-01"))
  expect home.settle(sale_on(new_year(2021), [sofa_id])) fails Refusal.backdated(_, day)
    and day == new_year(2022)
  home.settle(sale_on(new_year(2022), [sofa_id]))
}

// Ana and Cleo each owe Ben $100.
fn after_bens_move() -> Household {
  var home = flat()
  home.settle(bens_move())
  home
}

test "a part runs from one cent to what's left, and all that's left is a tick" {
  var home = after_bens_move()
  home.pay_part(cleo_to_ben, 1, today)
  var ticked = copy home
  for amount in [Int.min_value(), -1, 0, 100_00, Int.max_value()] {
    expect home.pay_part(cleo_to_ben, amount, today) fails Refusal.bad_part(99_99)
  }

  expect home == ticked
  home.pay_part(cleo_to_ben, 99_99, today)
  ticked.mark_paid(cleo_to_ben, true)
  expect home == ticked and open_payment(home.settlements, ana_to_ben)?.amount == 100_00
}

test "parts can't be changed while their payment is ticked, and are kept for when it isn't" {
  var home = after_bens_move()
  part = Part { amount: 40_00, day: today }
  home.pay_part(cleo_to_ben, part.amount, part.day)
  home.mark_paid(cleo_to_ben, true)
  expect home.pay_part(cleo_to_ben, 1, today) fails Refusal.not_open
  expect home.remove_part(cleo_to_ben, 0, part) fails Refusal.not_open
  home.mark_paid(cleo_to_ben, false)
  expect open_payment(home.settlements, cleo_to_ben)?.amount == 60_00
  home.remove_part(cleo_to_ben, 0, part)
  expect home == after_bens_move()
}

test "only the very part that was seen is removed" {
  var home = after_bens_move()
  for amount in [40_00, 5_00, 40_00] { home.pay_part(ana_to_ben, amount, today) }
  part = Part { amount: 40_00, day: today }
  expect home.remove_part(ana_to_ben, 1, part) fails Refusal.unknown_part
  home.remove_part(ana_to_ben, 2, part)
  expect home.settlements[0].parts[0] == [part, Part { amount: 5_00, day: today }]
  expect home.remove_part(ana_to_ben, 2, part) fails Refusal.unknown_part
}

test "a payment that isn't there takes no part" {
  var home = after_bens_move()
  (settlement, position) = each((-1, 0), (1, 0), (0, -1), (0, 2))
  expect home.pay_part(PaymentId { settlement, position }, 1, today) fails Refusal.not_open
}

// Both the sofa and the lamp that's only lent are given the value.
fn bens_move_at(value: Price) -> Proposal {
  Proposal { ..bens_move(), agreed: Map.of([sofa_id, lamp_id], id => (id, value)) }
}

test "an agreed value is recorded only where it's used, and leaves the register as the rate would" {
  var home = flat(), by_rate = flat()
  home.settle(bens_move_at(90_00))
  by_rate.settle(bens_move())
  expect home.settlements[0].payments == [pays(ana, ben, 15_00), pays(cleo, ben, 15_00)]
  expect home.settlements[0].lines.map(line => line.agreed) == [90_00, none]
  expect home.items == by_rate.items
  expect not json.encode(by_rate).contains("agreed")
}

test "a saved agreed value is read only if it's in range, and on a deal that uses one" {
  var home = flat()
  home.settle(bens_move_at(0))
  saved = json.encode(home)
  expect json.try_decode<Household>(saved) == home

  (honest, edited) = each(
    (`"agreed":0`, `"agreed":-1`),
    (`"agreed":0`, `"agreed":100000001`),
    (`"deal":"returned"`, `"deal":"returned","agreed":0`),
  )

  expect saved.contains(honest)
    and json.try_decode<Household>(saved.replace(honest, edited)) is none
}
