import ./deal { Deal }
import ./fixtures { ana, ben, dev, new_year, sofa_id }

test "an amount is read as people write it" {
  (typed, cents) = each<(Text, Price)>(
    ("0", 0),
    ("120", 120_00),
    (" $ 120.00 ", 120_00),
    ("12.", 12_00),
    (".5", 50),
    ("12,5", 12_50),
    ("12,50", 12_50),
    ("1,250", 1250_00),
    ("1,250.5", 1250_50),
    ("$1,000,000.00", 1_000_000_00),
  )

  expect Valuation.read(typed, "$") == :agreed(cents)
}

test "nothing but spaces is blank, and anything else that isn't such an amount is invalid" {
  for typed in ["", " ", "\u{a0}"] { expect Valuation.read(typed, "$") == :blank }
  out_of_range = ["-5", "-0.01", "1000000.01", "99999999999999999999999"]
  for typed in out_of_range { expect Valuation.read(typed, "$") == :invalid }
  garbled = ["abc", "12abc", "$", ".", ",", "€5", "1e3", "1 2", "1.2.3", "1,.5", "1,2,3"]
  for typed in garbled { expect Valuation.read(typed, "$") == :invalid }
  doubtful = ["1.250", "0.001", "0,500", "1250,000", "1,25.00", "1,250,00", "1.250,00", ",250"]
  for typed in doubtful { expect Valuation.read(typed, "$") == :invalid }
}

test "any price reads back, however it's written" (price: Price) {
  (units, cents) = (Int(price) / 100, (Int(price) % 100).zero_pad(2))
  typed = each("{units}.{cents}", "{units},{cents}", "€{units.with_commas()}.{cents}")
  expect Valuation.read(typed, "€") == :agreed(price)
}

test "only a deal that uses a value takes one, or is stopped by one that's invalid" {
  (deal, uses_value) = each<(Deal, Bool)>(
    (:buyout(ana, [ben]), true),
    (:buy_in(dev), true),
    (:taken(ana), true),
    (:sold(5, ana), false),
    (:discarded, false),
    (:returned, false),
  )

  proposal = Proposal { occasion: :clear_out, day: new_year(2022), deals: [(sofa_id, deal)] }
  var valuations = Map<ItemId, Valuation>()
  valuations[ItemId(7)] = :invalid
  valuations[sofa_id] = :agreed(0)
  expect with_values(proposal, valuations).agreed.has(sofa_id) == uses_value
  valuations[sofa_id] = :invalid
  if uses_value {
    expect with_values(proposal, valuations) fails InvalidValue { item: ItemId(0) }
  } else {
    expect with_values(proposal, valuations) == proposal
  }
}
