fn payment(from: Int, to: Int, amount: Amount) -> Payment {
  Payment { from: PersonId(from), to: PersonId(to), amount }
}

test "a chain of debts becomes one payment" {
  expect simplify([payment(0, 1, 500), payment(1, 2, 500)]) == [payment(0, 2, 500)]
}

test "a circle of debts needs no payment" {
  expect simplify([payment(0, 1, 7), payment(1, 2, 7), payment(2, 0, 7)]).is_empty()
  expect simplify([]).is_empty()
}

test "two people whose balances cancel settle with each other" {
  // Paying the largest balances first would take four payments here.
  debts = [payment(0, 3, 400), payment(1, 4, 300), payment(2, 4, 200)]
  expect simplify(debts) == debts
}

type OneOfFive = Int where 0 <= it <= 4
type FewCents = Int where 1 <= it <= 6

test "five people never need fewer payments than they're given" (
  drawn: List<(OneOfFive, OneOfFive, FewCents)>,
) {
  debts = drawn.map(((from, to, amount)) => payment(from, to, amount))
  unsettled = balances_of(debts).values().filter(cents => cents != 0)

  // Each group that can settle by itself saves a payment. Five people make two groups at most, and
  // one of those is a pair.
  has_two_groups = unsettled.size >= 4 and unsettled.any(cents => unsettled.has(-cents))
  fewest = max(0, unsettled.size - if has_two_groups { 2 } else { 1 })
  expect simplify(debts).size == fewest
  expect are_equivalent(simplify(debts), debts)
}

expect not are_equivalent([payment(0, 1, 5)], [payment(0, 1, 4)])
