import ./fixtures { ana, ben, lamp_lent_by, new_year, sofa }

expect guess_kind("Coffee Table") == :dining_table
expect guess_kind("table lamp") == :lamp
expect guess_kind("Toaster") == :other

test "opening a thing's form and saving it changes nothing" {
  for item in [sofa(), lamp_lent_by(ben)] {
    entry = Entry.of(item)
    expect entry.to_item(entry.chosen_payers else []) == item
  }
}

test "uneven amounts have to add up to the price" {
  var entry = Entry { name: "Desk", since: new_year(2020), price: 100.00, is_uneven: true }
  entry.amounts[ana] = 99.99
  expect entry.to_item([ana, ben]) fails Mistake.amounts_differ(99_99)
  expect Entry { ..entry, price: 0.00 }.to_item([ana, ben]) fails Mistake.amounts_differ(99_99)
  entry.amounts[ana] = 101.00
  entry.amounts[ben] = -1.00
  expect entry.to_item([ana, ben]) fails Mistake.bad_amount
}

test "a price can be nothing, but not less, or over a million" {
  entry = Entry { name: "Desk", since: new_year(2020) }
  expect Entry { ..entry, price: 0.00, is_uneven: true }.to_item([ana, ben]).holders() == [ana, ben]
  expect Entry { ..entry, price: -0.01 }.to_item([ana]) fails Mistake.bad_price
  expect Entry { ..entry, price: 1_000_000.01 }.to_item([ana]) fails Mistake.bad_price
}
