import ./fixtures { flat, new_year, sofa, sofa_id }

test "each owner's stake is their share of today's value" {
  expect stakes(flat(), new_year(2022)).map(stake => stake.worth) == [300_00, 200_00, 100_00]
  expect total_worth(flat(), new_year(2022)) == 600_00
}

test "stakes fall on the day that a month is full, and not on the 1st" {
  var home = flat()
  home.correct_item(sofa_id, Item { ..sofa(), since: Date { year: 2020, month: 1, day: 20 } })
  (eve, full) = (Date { year: 2022, month: 1, day: 19 }, Date { year: 2022, month: 1, day: 20 })
  expect stakes(home, eve).map(stake => stake.worth) == [312_50, 208_33, 104_17]
  expect stakes(home, full).map(stake => stake.worth) == [300_00, 200_00, 100_00]
  expect (total_worth(home, eve), total_worth(home, full)) == (625_00, 600_00)
}
