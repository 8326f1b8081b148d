import ./fixtures { ana, ben, cleo, dev, lamp_lent_by, new_year, pays, sofa }

const day = new_year(2022)

fn twelfths(item: Item) -> List<Int> {
  shares = item.shares() else panic("it's shared")
  [ana, ben, cleo, dev].map(person => Int(shares.of(person)) * 12 / whole)
}

test "the buyers split a seller's share and its cost" {
  var item = sofa()
  debts = carry_out(:buyout(ben, [cleo, dev]), edit item, day)
  expect debts == [pays(cleo, ben, 100_00), pays(dev, ben, 100_00)]
  expect twelfths(item) == [6, 0, 4, 2] and item.is_here()
}

test "a fourth owner pays a quarter of the value, to each owner by their share" {
  var item = sofa()
  debts = carry_out(:buy_in(dev), edit item, day)
  expect debts == [pays(dev, ana, 75_00), pays(dev, ben, 50_00), pays(dev, cleo, 25_00)]
  expect twelfths(item)[3] == 3
}

test "whoever takes a thing pays the other owners" {
  var item = sofa()
  expect carry_out(:taken(ben), edit item, day) == [pays(ben, ana, 300_00), pays(ben, cleo, 100_00)]
  expect item.left_on == day and item.holders().is_empty()
}

test "a sale divides what it fetched, and not what the thing was worth" {
  var item = sofa()
  debts = carry_out(:sold(100_00, cleo), edit item, day)
  expect debts == [pays(cleo, ana, 50_00), pays(cleo, ben, 33_33)]
}

test "a thing that's worth nothing changes hands for nothing" {
  var item = sofa()
  expect carry_out(:buyout(ana, [ben]), edit item, new_year(2030)).is_empty()
  expect twelfths(item) == [0, 10, 2, 0]
}

test "a loan can be returned, and nothing else" {
  var lamp = lamp_lent_by(ben)
  for deal in [Deal.buyout(ben, [ana]), :buy_in(ana), :taken(ana), :sold(5, ben), :discarded] {
    expect carry_out(deal, edit lamp, day) fails BadDeal.only_lent
  }

  expect carry_out(:returned, edit lamp, day).is_empty()
  expect carry_out(:returned, edit lamp, day) fails BadDeal.already_gone
}

test "deals that make no sense are refused" {
  var item = sofa()
  expect carry_out(:buyout(dev, [ana]), edit item, day) fails BadDeal.nothing_to_sell
  expect carry_out(:buyout(ana, []), edit item, day) fails BadDeal.no_buyer
  expect carry_out(:buy_in(ana), edit item, day) fails BadDeal.already_an_owner
  expect carry_out(:returned, edit item, day) fails BadDeal.not_a_loan
  expect carry_out(:discarded, edit item, new_year(2019)) fails BadDeal.not_here_yet
}

test "a buyer who's named twice is refused, and doesn't get two parts" {
  var item = sofa()
  expect carry_out(:buyout(ana, [ben, cleo, ben]), edit item, day) fails BadDeal.buyer_twice
}

test "an agreed value stands in for the rate's, but not for a sale's price" {
  (deal, expected) = each<(Deal, List<Payment>)>(
    (:buyout(ben, [cleo, dev]), [pays(cleo, ben, 400_00), pays(dev, ben, 400_00)]),
    (:buy_in(dev), [pays(dev, ana, 300_00), pays(dev, ben, 200_00), pays(dev, cleo, 100_00)]),
    (:taken(ben), [pays(ben, ana, 1200_00), pays(ben, cleo, 400_00)]),
    (:sold(60_00, cleo), [pays(cleo, ana, 30_00), pays(cleo, ben, 20_00)]),
    (:discarded, []),
  )

  // That's twice what it cost, and by 2030 the rate makes it worth nothing.
  var item = sofa()
  expect carry_out(deal, edit item, each(day, new_year(2030)), agreed: 2400_00) == expected
}
