// Turns a tangle of debts into a short list of payments.
import json { Json }
import time { Date }
import ./money { Cents }
import ./person { PersonId }

// Far above any real payment. It keeps a damaged file from overflowing a sum.
pub const max_amount = 1_000_000_000_000

pub type Amount = Cents where 1 <= it <= max_amount

pub data Payment { from: PersonId, to: PersonId, amount: Amount }
pub Payment is Json

// Some of a payment, which was handed over ahead of the rest.
pub data Part { amount: Amount, day: Date }
pub Part is Json

// What each person is owed. It's negative for someone who owes.
pub type Balances = Map<PersonId, Cents>

// What the payments bring a person, less what they cost them.
pub spec fn net(payments: [Payment], person: PersonId) -> Int {
  payments.sum(payment => {
    received = if payment.to == person { payment.amount } else { 0 }
    paid = if payment.from == person { payment.amount } else { 0 }
    received - paid
  })
}

// What that many cents of a payment bring a person. It's negative for the payer.
pub spec fn effect(payment: Payment, cents: Int, person: PersonId) -> Int {
  (if payment.to == person { cents } else { 0 }) - (if payment.from == person { cents } else { 0 })
}

pub spec fn involves(payments: [Payment], person: PersonId) -> Bool {
  claim result or net(payments, person) == 0

  any payment in payments { payment.from == person or payment.to == person }
}

pub fn balances_of(payments: [Payment]) -> Balances {
  claim result.values().sum() == 0
  claim every person: PersonId { (result.get(person) else 0) == net(payments, person) }
  claim every person, _ in result { involves(payments, person) }

  var balances = Balances()
  for payment in payments {
    balances.get_or_insert(payment.from, 0) -= payment.amount
    balances.get_or_insert(payment.to, 0) += payment.amount
  }

  balances
}

// Whether two lists of payments come to the same for everyone.
pub fn are_equivalent(some_payments: [Payment], others: [Payment]) -> Bool {
  claim result == every person: PersonId { net(some_payments, person) == net(others, person) }

  (ours, theirs) = (balances_of(some_payments), balances_of(others))
  ours.all((person, cents) => cents == (theirs.get(person) else 0))
    and theirs.all((person, cents) => cents == (ours.get(person) else 0))
}

pub spec fn count_unsettled(balances: Balances) -> Int {
  balances.values().count(cents => cents != 0)
}

proof fn two_are_unsettled(balances: Balances, from: PersonId, to: PersonId) {
  require balances.has(from) and balances.has(to) and balances[from] < 0 < balances[to]
  claim count_unsettled(balances) >= 2
}

pub fn simplify(debts: [Payment]) -> List<Payment> {
  // Everyone ends up exactly where the debts would have left them.
  claim every person: PersonId { net(result, person) == net(debts, person) }

  // Only those who owe overall pay, and only those who are owed are paid.
  claim every payment in result { net(debts, payment.from) < 0 < net(debts, payment.to) }

  // There are fewer payments than people with something to settle.
  claim result.is_empty() or result.size < count_unsettled(balances_of(debts))

  var unsettled = balances_of(debts), payments = List<Payment>()
  spec involved = count_unsettled(unsettled)
  while next_pair(unsettled) is some((from, to)) {
    invariant unsettled.values().sum() == 0
    invariant every person: PersonId {
      net(payments, person) + (unsettled.get(person) else 0) == net(debts, person)
    }

    invariant every person, cents in unsettled {
      min(0, net(debts, person)) <= cents <= max(0, net(debts, person))
    }

    invariant every payment in payments { net(debts, payment.from) < 0 < net(debts, payment.to) }
    invariant payments.size + max(1, count_unsettled(unsettled)) <= max(1, involved)

    // Each payment settles at least one of the two, and there are always at least two left.
    spec left = count_unsettled(unsettled)
    proof two_are_unsettled(unsettled, from, to)
    amount = min(-unsettled[from], unsettled[to])
    payments.push(Payment { from, to, amount })
    unsettled[from] += amount
    unsettled[to] -= amount
    prove count_unsettled(unsettled) < left
  }

  payments
}

// Chooses who pays whom next. Two people whose balances cancel go first, since one payment settles
// them both. Otherwise whoever owes the most pays whoever is owed the most.
fn next_pair(balances: Balances) -> (PersonId, PersonId)? {
  proved require balances.values().sum() == 0
  claim if result is some((from, to)) {
    balances.has(from) and balances.has(to) and balances[from] < 0 < balances[to]
  }

  claim if result is none {
    every _, cents in balances { cents == 0 }
  }

  for debtor, owing in balances {
    for creditor, owed in balances {
      if owing < 0 and owed == -owing { return (debtor, creditor) }
    }
  }

  debtor = try balances.keys().min_by(person => balances[person])
  creditor = try balances.keys().max_by(person => balances[person])
  if balances[debtor] < 0 < balances[creditor] { (debtor, creditor) } else { none }
}

// Only those who owe overall pay, and only those who are owed are paid. There are fewer payments
// than people with something to settle, and no more than there were debts.
pub spec fn is_short_for(payments: [Payment], debts: [Payment]) -> Bool {
  (every payment in payments { net(debts, payment.from) < 0 < net(debts, payment.to) })
    and (payments.is_empty() or payments.size < count_unsettled(balances_of(debts)))
    and payments.size <= debts.size
}

// Like `simplify`, but never gives more payments than there were debts. `simplify` can, by having
// someone pay a person they've had no dealings with, so this also tries each circle by itself.
pub fn shorten(debts: [Payment]) -> List<Payment> {
  claim every person: PersonId { net(result, person) == net(debts, person) }
  claim is_short_for(result, debts)

  var rest: List<Payment> = debts, apart = List<Payment>()
  while not rest.is_empty() {
    invariant apart.size + rest.size <= debts.size
    invariant every person: PersonId {
      net(apart, person) + net(rest, person) == net(debts, person)
    }

    invariant every person: PersonId { net(apart, person) == 0 or not involves(rest, person) }
    invariant every payment in apart { net(debts, payment.from) < 0 < net(debts, payment.to) }

    (circle, people) = take_circle(edit rest)
    payments = simplify(circle)
    proof pigeonhole(balances_of(circle).keys(), person => person, people)
    prove payments.size <= circle.size
    apart.append(payments)
  }

  together = simplify(debts)
  if together.size < apart.size { together } else { apart }
}

// Takes out the first debt, and each that's linked to it by a chain of people. It returns them
// with those people, of whom each debt after the first brings one at most.
fn take_circle(edit debts: List<Payment>) -> (List<Payment>, List<PersonId>) {
  claim result.0.size + debts.size == old debts.size
  claim every person: PersonId {
    net(result.0, person) + net(debts, person) == net(old debts, person)
  }

  claim result.1.size <= result.0.size + 1
  claim every person: PersonId {
    if involves(result.0, person) { result.1.has(person) and not involves(debts, person) }
  }

  claim every person: PersonId {
    if involves(result.0, person) or involves(debts, person) { involves(old debts, person) }
  }

  var people: List<PersonId> = [debts[0].from], circle = List<Payment>()
  while debts.find_where(debt => people.has(debt.from) or people.has(debt.to)) is some(at) {
    invariant circle.size + debts.size == old debts.size and people.size <= circle.size + 1
    invariant every person: PersonId {
      net(circle, person) + net(debts, person) == net(old debts, person)
    }

    invariant every debt in circle {
      people.has(debt.from) and people.has(debt.to) and (old debts).has(debt)
    }

    invariant every debt in debts { (old debts).has(debt) }

    linked = debts.remove(at)
    if not people.has(linked.from) { people.push(linked.from) }
    if not people.has(linked.to) { people.push(linked.to) }
    circle.push(linked)
  }

  (circle, people)
}
