import json
import ./backup_file { read_backup, write_backup }
import ./fixtures { ana, ben, cleo, flat, new_year, pays, sofa_id }
import ./household { Household, Proposal, Refusal }
import ./payments { Part, max_amount }
import ./settlement { Occasion }

const today = new_year(2024)
const part = Part { amount: 40_00, day: today }

const ana_to_ben = PaymentId { settlement: 0, position: 0 }
const cleo_to_ben = PaymentId { settlement: 0, position: 1 }
const cleo_to_ana = PaymentId { settlement: 1, position: 0 }

// Ana has paid Ben $40 of $100, and Cleo owes Ben $100 and Ana $400.
fn owing() -> Household {
  var home = flat()
  day = new_year(2022)
  home.settle(Proposal {
    occasion: :move_out(ben, none),
    day,
    deals: [(sofa_id, :buyout(ben, [ana, cleo]))],
  })

  home.settle(Proposal { occasion: :clear_out, day, deals: [(sofa_id, :taken(cleo))] })
  home.pay_part(ana_to_ben, part.amount, part.day)
  home
}

fn combined() -> Household {
  var home = owing()
  home.combine([ana_to_ben, cleo_to_ana], today)
  home
}

test "a combination carries what's left of its payments, which are then no longer open" {
  expect open_payments(combined().settlements).map(due => due.rest)
    == [pays(cleo, ben, 100_00), pays(cleo, ana, 340_00), pays(cleo, ben, 60_00)]
  expect combined_into(combined().settlements, ana_to_ben) == 2
  expect standings(combined().settlements) == standings(owing().settlements)
}

test "it takes two or more different payments that are open" {
  var home = owing()
  home.mark_paid(cleo_to_ben, true)
  before = copy home
  expect home.combine([ana_to_ben], today) fails Refusal.too_few_to_combine
  expect home.combine([ana_to_ben, ana_to_ben], today) fails Refusal.chosen_twice
  for id in [cleo_to_ben, PaymentId { settlement: 2, position: 0 }] {
    expect home.combine([ana_to_ben, id], today) fails Refusal.not_open
  }

  expect home == before
}

test "a combined payment can't be ticked, paid, changed or combined again" {
  var home = combined()
  expect home.mark_paid(ana_to_ben, true) fails Refusal.not_open
  expect home.pay_part(ana_to_ben, 1, today) fails Refusal.not_open
  expect home.remove_part(ana_to_ben, 0, part) fails Refusal.not_open
  expect home.combine([ana_to_ben, cleo_to_ben], today) fails Refusal.not_open
  expect home == combined()
}

fn take_back_latest(edit home: Household) {
  home.take_back(copy home.settlements[home.settlements.size - 1])
}

test "a combination is taken back only while it has no tick and no part" {
  var home = combined()
  its_own = PaymentId { settlement: 2, position: 1 }
  home.mark_paid(its_own, true)
  expect take_back_latest(edit home) fails Refusal.combination_is_paid_on
  home.mark_paid(its_own, false)
  home.pay_part(its_own, part.amount, part.day)
  expect take_back_latest(edit home) fails Refusal.combination_is_paid_on
  home.remove_part(its_own, 0, part)
  take_back_latest(edit home)
  expect home == owing()
}

test "a backup in which a cent is asked for twice or forgotten is refused" {
  text = write_backup(combined())
  expect read_backup(text) == combined()

  file = json.parse(text)
  combination = file.at("settlements").item(2).json()
  (honest, edited) = each(
    (combination, "{combination},{combination}"),
    (`"paid":[]`, `"paid":[0]`),
    (`"amount":4000,`, `"amount":3999,`),
    (`"amount":4000,`, `"amount":4001,`),
    (`"amount":34000`, `"amount":33999`),
    (`"settlement":0,"position":0`, `"settlement":0,"position":1`),
    (`"settlement":1,`, `"settlement":2,`),
    (`"settlement":1,`, `"settlement":-1,`),
    (`"lines":[]`, `"lines":` + file.at("settlements").item(1).at("lines").json()),
  )

  expect text.contains(honest) and read_backup(text.replace(honest, edited)) is none
}

test "a combination that balances is still damaged if it carries a payment twice, or its own" {
  due = Due { id: ana_to_ben, rest: pays(ana, ben, 60_00) }
  own = Due { ..due, id: PaymentId { settlement: 2, position: 0 } }
  expect is_accounted_for(owing().settlements + [Settlement.combining([due], today)])
  expect not is_accounted_for(owing().settlements + [Settlement.combining([due, due], today)])
  expect not is_accounted_for(owing().settlements + [Settlement.combining([own], today)])
}

test "payments from an edited backup that are too large to add up are refused, without a crash" {
  text = write_backup(owing()).replace(`"amount":10000}`, `"amount":` + "{max_amount}}")
  var home = read_backup(text) else panic("it still balances")
  expect home.combine([ana_to_ben, cleo_to_ben], today) fails Refusal.too_much_to_combine
}

test "a proposal can't pass itself off as a combination" {
  var home = flat()
  proposal = Proposal {
    occasion: Occasion.combination([]),
    day: today,
    deals: [(sofa_id, :discarded)],
  }

  expect home.settle(proposal) fails Refusal.nothing_to_settle
}
