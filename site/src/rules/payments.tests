fn payment(from: Int, to: Int, amount: Amount) -> Payment {
  Payment { from: PersonId(from), to: PersonId(to), amount }
}

test "a chain of debts becomes one payment" {
  expect simplify([payment(0, 1, 500), payment(1, 2, 500)]) == [payment(0, 2, 500)]
}

test "a circle of debts needs no payment" {
  expect simplify([payment(0, 1, 7), payment(1, 2, 7), payment(2, 0, 7)]).is_empty()
  expect simplify([]).is_empty()
}

test "two people whose balances cancel settle with each other" {
  // Paying the largest balances first would take four payments here.
  debts = [payment(0, 3, 400), payment(1, 4, 300), payment(2, 4, 200)]
  expect simplify(debts) == debts
}

type OneOfFive = Int where 0 <= it <= 4
type FewCents = Int where 1 <= it <= 6

test "five people never need fewer payments than they're given" (
  drawn: List<(OneOfFive, OneOfFive, FewCents)>,
) {
  debts = drawn.map(((from, to, amount)) => payment(from, to, amount))
  unsettled = balances_of(debts).values().filter(cents => cents != 0)

  // Each group that can settle by itself saves a payment. Five people make two groups at most, and
  // one of those is a pair.
  has_two_groups = unsettled.size >= 4 and unsettled.any(cents => unsettled.has(-cents))
  fewest = max(0, unsettled.size - if has_two_groups { 2 } else { 1 })
  expect simplify(debts).size == fewest
  expect are_equivalent(simplify(debts), debts)
}

expect not are_equivalent([payment(0, 1, 5)], [payment(0, 1, 4)])

test "two circles settle by themselves, where mixing them would take more payments" {
  debts = [payment(0, 1, 60), payment(0, 2, 40), payment(3, 4, 70), payment(3, 5, 20)]
  expect simplify(debts).size == 5 and shorten(debts) == debts
}

test "two circles are mixed, where that saves a payment" {
  debts = [payment(0, 2, 5), payment(1, 2, 5), payment(3, 4, 5), payment(3, 5, 5)]
  expect shorten(debts).size == 3
}

type OneOfTwelve = Int where 0 <= it <= 11
type SomeCents = Int where 1 <= it <= 100

test "a shortened list comes to the same, goes from debtors to creditors, and is never longer" (
  drawn: List<(OneOfTwelve, OneOfTwelve, SomeCents)>,
) {
  // Unless it's 12, people only owe their neighbors, which makes several circles.
  size = each(3, 4, 12)
  debts = drawn.map(((from, to, amount)) => payment(from, from - from % size + to % size, amount))
  (payments, balances) = (shorten(debts), balances_of(debts))
  expect are_equivalent(payments, debts) and payments.size <= debts.size
  expect payments.all(made => balances[made.from] < 0 < balances[made.to])
  expect payments.size < max(1, balances.count((_, cents) => cents != 0))
}
