// Runs random histories through the household, beside a plain model that uses fractions and no
// rounding.
import json
import ./deal { Deal }
import ./fixtures { new_year }
import ./household { Household, Proposal }
import ./item { Asset, Item, ItemId }
import ./money { Price }
import ./overview
import ./payments { balances_of }
import ./person { PersonId, Stay }
import ./shares { Shares, whole }
import ./wear { Rate }

pub type Who = Int where 0 <= it <= 3
type Which = Int where 0 <= it <= 2
pub type Step = buyout(Who, [Bool; 4]) | buy_in(Who) | taken(Who) | sold(Price, Who)

pub data Model { price: F64, rate: F64, shares: [F64; 4], is_gone: Bool = false }

// Returns what each person is owed, or none if the step makes no sense.
pub fn Model.apply(edit self, step: Step, months: Int, agreed: Price?) -> [F64; 4]? {
  if @is_gone { return none }
  by_rate = @price * max(0.0, 1.0 - @rate / 100.0 * F64(months) / 12.0)
  worth = if agreed is some(cents) { F64(cents) } else { by_rate }
  before = copy @shares
  var owed = [0.0; 4]
  match step {
    :buyout(seller, buys) => {
      count = F64(buys.count(is_buying => is_buying))
      if before[seller] == 0.0 or count == 0.0 or buys[seller] { return none }
      for who in 0..4 {
        if buys[who] { @shares[who] += before[seller] / count }
      }

      @shares[seller] = 0.0
    }
    :buy_in(buyer) => {
      if before[buyer] > 0.0 { return none }
      share = 1.0 / F64(before.count(held => held > 0.0) + 1)
      for who in 0..4 { @shares[who] *= 1.0 - share }
      @shares[buyer] = share
    }
    :taken(who) | :sold(_, who) => {
      @shares = [0.0; 4]
      @shares[who] = 1.0
      @is_gone = true
    }
  }

  value = if step is :sold(price, _) { F64(price) } else { worth }
  for who in 0..4 { owed[who] = (before[who] - @shares[who]) * value }
  owed
}

pub fn deal_of(step: Step) -> Deal {
  match step {
    :buyout(seller, buys) =>
      :buyout(PersonId(seller), [0, 1, 2, 3].filter(who => buys[who]).map(who => PersonId(who)))
    :buy_in(who) => :buy_in(PersonId(who))
    :taken(who) => :taken(PersonId(who))
    :sold(price, who) => :sold(price, PersonId(who))
  }
}

fn household_with(things: [(Price, Rate)]) -> Household {
  var home = Household("Model")
  for name in ["A", "B", "C", "D"] { _ = home.add_person(name, Stay { moved_in: new_year(2020) }) }
  paid_by = Shares.as_paid([PersonId(0), PersonId(1), PersonId(2)], [10, 6, 1])
  for (price, rate) in things {
    _ = home.add_item(Item {
      name: "Thing",
      kind: :other,
      since: new_year(2020),
      tenure: :shared(Asset.bought(price, rate, paid_by)),
    })
  }

  home
}

test "any history pays what a plain model does, and can be saved and taken back" (
  things: [(Price, Rate); 3],
  steps: [(Which, Step, Price?); 8],
) {
  var home = household_with(things)
  shares = [10.0 / 17.0, 6.0 / 17.0, 1.0 / 17.0, 0.0]
  var models = things.map(((price, rate)) => Model { price: F64(price), rate: F64(rate), shares })
  for years, (which, step, agreed) in steps {
    day = new_year(2020 + years)
    var proposal = Proposal { occasion: :clear_out, day, deals: [(ItemId(which), deal_of(step))] }
    if agreed is some(value) { proposal.agreed[ItemId(which)] = value }
    owed = models[which].apply(step, years * 12, agreed) else {
      expect home.settle(proposal) fails _
      continue
    }

    home.settle(proposal)

    // The value is rounded to a cent, and then divided twice at most.
    paid = balances_of(home.settlements[home.settlements.size - 1].payments)
    for who in 0..4 {
      expect (F64(paid.get(PersonId(who)) else 0) - owed[who]).abs() < 3.0
    }

    if not models[which].is_gone and home.items[ItemId(which)].shares() is some(held) {
      for who in 0..4 {
        expect (F64(held.of(PersonId(who))) / F64(whole) - models[which].shares[who]).abs() < 1e-7
      }
    }

    expect overview.stakes(home, day).sum(stake => stake.worth) == overview.total_worth(home, day)
  }

  expect json.try_decode<Household>(json.encode(home)) == home
  while copy home.settlements.last() is some(latest) { home.take_back(latest) }
  expect home == household_with(things)
}
