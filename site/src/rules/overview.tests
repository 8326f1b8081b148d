import ./fixtures { flat, new_year }

test "each owner's stake is their share of today's value" {
  expect stakes(flat(), new_year(2022)).map(stake => stake.worth) == [300_00, 200_00, 100_00]
  expect total_worth(flat(), new_year(2022)) == 600_00
}
