import ./fixtures { ana, ben, lamp_lent_by, new_year, sofa }

expect guess_kind("Coffee Table") == :dining_table
expect guess_kind("table lamp") == :lamp
expect guess_kind("Toaster") == :other

expect read_rate(each("7", " 7 ", "007", "+7", "٧", "７")) == 7

expect read_rate(each("", " ", "-1", "101", "7.5", "7,5", "1 0", "1e1", "99999999999999999999"))
  is none

test "opening a thing's form and saving it changes nothing" {
  for item in [sofa(), lamp_lent_by(ben)] {
    entry = Entry.of(item)
    expect entry.to_item(entry.chosen_payers else []) == item
  }
}

test "uneven amounts have to add up to the price" {
  var entry = Entry { name: "Desk", since: new_year(2020), price: 100.00, is_uneven: true }
  entry.amounts[ana] = 99.99
  expect entry.to_item([ana, ben]) fails Mistake.amounts_differ(99_99)
  expect Entry { ..entry, price: 0.00 }.to_item([ana, ben]) fails Mistake.amounts_differ(99_99)
  entry.amounts[ana] = 101.00
  entry.amounts[ben] = -1.00
  expect entry.to_item([ana, ben]) fails Mistake.bad_amount
}

test "a price can be nothing, but not less, or over a million" {
  entry = Entry { name: "Desk", since: new_year(2020) }
  expect Entry { ..entry, price: 0.00, is_uneven: true }.to_item([ana, ben]).holders() == [ana, ben]
  expect Entry { ..entry, price: -0.01 }.to_item([ana]) fails Mistake.bad_price
  expect Entry { ..entry, price: 1_000_000.01 }.to_item([ana]) fails Mistake.bad_price
}

type EighthOfMaxPrice = Int where 0 <= it <= 12_500_000
type Amounts = List<EighthOfMaxPrice> where 1 <= it.size <= 8

test "a thing remembers what each payer paid, and its form shows that again" (
  paid: Amounts,
  rate: Rate,
  since: Date,
) {
  payers = List.filled_by(paid.size, at => PersonId(at))
  price = paid.sum(cents => Int(cents))
  item = Entry {
    name: "Desk",
    since,
    price: Money.units(price),
    is_uneven: true,
    amounts: Map.of(payers, payer => (payer, Money.units(paid[Int(payer)]))),
    typed_rate: "{rate}",
  }.to_item(payers)

  :shared(asset) = item.tenure else panic("it isn't a loan")
  expect (item.since, Int(asset.price), asset.rate) == (since, price, rate)
  portions = asset.shares.divide(price)
  for at, payer in payers { expect (portions.get(payer) else 0) == paid[at] }

  reopened = Entry.of(item)
  expect reopened.to_item(reopened.chosen_payers else []) == item
}
