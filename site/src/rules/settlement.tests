import ./fixtures { ana, ben, cleo, lamp_lent_by, new_year, pays, sofa }

const day = new_year(2022)

// Ben sells his share of one sofa to Ana, takes another, and takes back his lamp.
fn bens_move() -> Settlement {
  var kept = sofa(), taken = sofa(), lamp = lamp_lent_by(ben)
  lines = [
    Line.make(ItemId(1), edit kept, :buyout(ben, [ana]), day),
    Line.make(ItemId(2), edit taken, :taken(ben), day),
    Line.make(ItemId(3), edit lamp, :returned, day),
  ]

  Settlement(:move_out(ben, none), day, lines)
}

test "what someone is owed for one thing counts against what they owe for another" {
  expect bens_move().payments == [pays(ben, ana, 100_00), pays(ben, cleo, 100_00)]
  expect bens_move().outgoing().map(line => line.id) == [ItemId(2), ItemId(3)]
}

test "a payment can be ticked off, and unticked" {
  var settlement = bens_move()
  settlement.mark_paid(0, true)
  expect settlement.unpaid_at(0) is none and settlement.unpaid_at(1) == pays(ben, cleo, 100_00)
  settlement.mark_paid(0, false)
  expect settlement == bens_move()
}

test "a saved settlement that's a cent out isn't read" {
  var saved = bens_move().stand_in()
  expect Settlement.from_stand_in(saved) == bens_move()
  saved.payments[0].amount += 1
  expect Settlement.from_stand_in(saved) is none
}

test "saved parts are read only if they leave some of their payment" {
  var settlement = bens_move()
  for amount in [60_00, 39_99] { settlement.pay_part(1, Part { amount, day }) }
  saved = settlement.stand_in()
  expect Settlement.from_stand_in(saved) == settlement

  cent = Part { amount: 1, day }
  damaged: List<List<List<Part>>> = [[[], settlement.parts[1] + [cent]], [[cent]], [[], [], [cent]]]
  expect Settlement.from_stand_in(SavedSettlement { ..saved, parts: each(damaged) }) is none
}
