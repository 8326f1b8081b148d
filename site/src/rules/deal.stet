// What can happen to one thing in a settlement, and who owes whom for it.
import json { Json }
import time { Date }
import ./item { Asset, Item }
import ./money { Price, is_fair, split_evenly }
import ./payments { Payment, net }
import ./person { PersonId, are_distinct }
import ./shares { Parts, Shares, is_diluted, is_passed_on, whole }

part proofs/deal

pub type Deal =
  // The thing stays, and the buyers take over the seller's share in equal parts.
  | buyout(seller: PersonId, buyers: List<PersonId>)
  // The thing stays, and the buyer becomes one more owner.
  | buy_in(buyer: PersonId)
  // Someone takes the thing away, and pays the other owners.
  | taken(taker: PersonId)
  // It's sold outside the home, and whoever gets the money passes it on to the owners.
  | sold(price: Price, collector: PersonId)
  | discarded
  // A loan goes back to its lender.
  | returned

pub Deal is Json

pub type BadDeal =
  | already_gone
  | not_here_yet
  | only_lent
  | not_a_loan
  | nothing_to_sell
  | no_buyer
  | buyer_twice
  | already_an_owner

pub fn Deal.removes_item(self) -> Bool { not (self is :buyout(_, _) | :buy_in(_)) }

// Whether its money goes by what the thing is worth. A sale goes by its price.
pub fn Deal.uses_worth(self) -> Bool { self is :buyout(_, _) | :buy_in(_) | :taken(_) }

// Everyone whom the deal names, apart from a seller.
pub fn Deal.takers(self) -> List<PersonId> {
  claim if self is :buyout(_, buyers) { result == buyers }
  claim if self is :buy_in(person) | :taken(person) | :sold(_, person) { result == [person] }
  claim if self is :discarded | :returned { result.is_empty() }

  match self {
    :buyout(_, buyers) => buyers
    :buy_in(person) | :taken(person) | :sold(_, person) => [person]
    :discarded | :returned => []
  }
}

// Whether everyone pays or is paid for just the share that they gain or give up, to within a cent.
pub spec fn is_fair_deal(deal: Deal, shares: Shares, worth: Int, debts: [Payment]) -> Bool {
  match deal {
    :buyout(seller, buyers) => is_fair_buyout(debts, seller, buyers, shares, worth)
    :buy_in(buyer) => is_fair_buy_in(debts, buyer, shares, worth)
    :taken(taker) => pays_each_owner(debts, taker, shares, worth)
    :sold(price, collector) => pays_each_owner(debts, collector, shares, price)
    :discarded | :returned => debts.is_empty()
  }
}

// The seller gets what their share is worth, each buyer pays an equal part of that, and nobody else
// pays or is paid.
pub spec fn is_fair_buyout(
  debts: [Payment],
  seller: PersonId,
  buyers: [PersonId],
  shares: Shares,
  worth: Int,
) -> Bool {
  is_fair(net(debts, seller), worth, shares.of(seller), whole) and every person: PersonId {
    if buyers.has(person) {
      is_fair(-net(debts, person), worth, shares.of(seller), whole * buyers.size)
    } else {
      person == seller or net(debts, person) == 0
    }
  }
}

// The newcomer pays for an equal part of the thing, and the owners divide that by their shares.
pub spec fn is_fair_buy_in(debts: [Payment], buyer: PersonId, shares: Shares, worth: Int) -> Bool {
  cost = -net(debts, buyer)
  is_fair(cost, worth, 1, shares.parts.size + 1) and pays_each_owner(debts, buyer, shares, cost)
}

pub spec fn pays_each_owner(
  debts: [Payment],
  payer: PersonId,
  shares: Shares,
  amount: Int,
) -> Bool {
  every person: PersonId {
    kept = if person == payer { amount } else { 0 }
    is_fair(kept + net(debts, person), amount, shares.of(person), whole)
  }
}

// Whether the deal can be made for the item on that day.
pub spec fn makes_sense(deal: Deal, item: Item, day: Date) -> Bool {
  item.left_on is none and item.since <= day and match item.tenure {
    :shared(asset) => can_trade(deal, asset.shares)
    :lent(_) => deal is :returned
  }
}

pub spec fn can_trade(deal: Deal, shares: Shares) -> Bool {
  match deal {
    :buyout(seller, buyers) => shares.has(seller)
      and not buyers.is_empty()
      and not buyers.has(seller)
      and are_distinct(buyers)
    :buy_in(buyer) => not shares.has(buyer)
    :taken(_) | :sold(_, _) | :discarded => true
    :returned => false
  }
}

// Whether `after` is the item as the deal leaves it. Only its shares change, or else it leaves.
pub spec fn is_outcome(deal: Deal, day: Date, before: Item, after: Item) -> Bool {
  match deal {
    :buyout(_, _) | :buy_in(_) => before.tenure is :shared(was)
      and after.tenure is :shared(now)
      and moves_shares(deal, was.shares, now.shares)
      and identical(after, Item { ..before, tenure: :shared(Asset { ..was, shares: now.shares }) })
    :taken(_) | :sold(_, _) | :discarded | :returned =>
      identical(after, Item { ..before, left_on: day })
  }
}

pub spec fn moves_shares(deal: Deal, before: Shares, after: Shares) -> Bool {
  match deal {
    :buyout(seller, buyers) => is_passed_on(before, after, seller, buyers)
    :buy_in(buyer) => is_diluted(before, after, buyer)
    :taken(_) | :sold(_, _) | :discarded | :returned => identical(after, before)
  }
}

// Said from each person's side: counting both their money and their share of the thing, a deal for
// one that stays leaves nobody three cents better or worse off. A cent can be lost in setting the
// price, another in dividing it, and a little in rounding the shares.
pub proof fn nobody_loses_by_a_deal(
  deal: Deal,
  before: Shares,
  after: Shares,
  worth: Price,
  debts: [Payment],
  person: PersonId,
) {
  require not deal.removes_item() and can_trade(deal, before)
  require is_fair_deal(deal, before, worth, debts) and moves_shares(deal, before, after)

  spec parts_gained = Int(after.of(person)) - before.of(person)
  claim (net(debts, person) * whole + parts_gained * worth).abs() < 3 * whole

  if deal is :buyout(seller, buyers) and buyers.has(person) {
    a_buyer_breaks_even(-net(debts, person), parts_gained, worth, before.of(seller), buyers.size)
  }

  if deal is :buy_in(buyer) {
    (cost, bought) = (-net(debts, buyer), Int(after.of(buyer)))
    a_buyer_breaks_even(cost, bought, worth, whole, before.parts.size + 1)
    if person != buyer {
      an_owner_breaks_even(
        net(debts, person),
        -parts_gained,
        before.of(person),
        cost,
        bought,
        worth,
      )
    }
  }
}

// Changes the item as the deal says, and returns the debts that it creates. An agreed value stands
// in for the rate's.
pub fn carry_out(deal: Deal, edit item: Item, day: Date, agreed: Price? = none) -> List<Payment> {
  claim succeeds == makes_sense(deal, old item, day)
  claim if succeeds { is_outcome(deal, day, old item, item) }

  // A loan can only be given back, and no money changes hands for it.
  claim if old item.is_lent() and succeeds { deal is :returned and result.is_empty() }
  claim if old item.is_lent() { identical(item.tenure, old item.tenure) }
  claim if succeeds and old item.tenure is :shared(asset) {
    is_fair_deal(deal, asset.shares, agreed else old item.worth_on(day), result)
  }

  claim if fails { identical(item, old item) }
  claim if succeeds { item.is_here() == not deal.removes_item() }
  claim every holder in item.holders() {
    old item.holders().has(holder) or deal.takers().has(holder)
  }

  if not item.is_here() { fail BadDeal.already_gone }
  if day < item.since { fail BadDeal.not_here_yet }

  worth = agreed else item.worth_on(day)
  debts = match edit item.tenure {
    :shared(asset) => trade(deal, edit asset.shares, worth)
    :lent(_) => if deal is :returned { List<Payment>() } else { fail BadDeal.only_lent }
  }

  if deal.removes_item() { item.left_on = day }
  debts
}

// The item and the debts that `carry_out` would give, or none if it would refuse.
pub fn try_out(deal: Deal, item: Item, day: Date, agreed: Price?) -> (Item, List<Payment>)? {
  var after = copy item
  debts = carry_out(deal, edit after, day, agreed) catch _ { return none }
  (after, debts)
}

// Whatever is agreed, the thing ends up the same. The debts go by the value alone, to the cent, and
// not by whether it was agreed or is the rate's.
pub proof fn a_value_moves_no_share(deal: Deal, item: Item, day: Date, one: Price?, other: Price?) {
  claim if try_out(deal, item, day, one) is some(first)
      and try_out(deal, item, day, other) is some(second) {
    is_same_value = (one else item.worth_on(day)) == (other else item.worth_on(day))
    identical(first.0, second.0) and (not is_same_value or first.1 == second.1)
  }
}

fn trade(deal: Deal, edit shares: Shares, worth: Price) -> List<Payment> {
  claim succeeds == can_trade(deal, old shares)
  claim if fails {
    identical(shares, old shares)
  } else {
    is_fair_deal(deal, old shares, worth, result) and moves_shares(deal, old shares, shares)
  }

  claim every owner, _ in shares.parts { (old shares).has(owner) or deal.takers().has(owner) }

  match deal {
    :buyout(seller, buyers) => buy_out(edit shares, worth, seller, buyers)
    :buy_in(buyer) => buy_in(edit shares, worth, buyer)
    :taken(taker) => pay_owners(shares, worth, taker)
    :sold(price, collector) => pay_owners(shares, price, collector)
    :discarded => []
    :returned => fail BadDeal.not_a_loan
  }
}

fn buy_out(
  edit shares: Shares,
  worth: Price,
  seller: PersonId,
  buyers: [PersonId],
) -> List<Payment> {
  spec are_buyers = not buyers.is_empty() and not buyers.has(seller) and are_distinct(buyers)
  claim succeeds == ((old shares).has(seller) and are_buyers)
  claim if fails { identical(shares, old shares) }
  claim if succeeds { is_fair_buyout(result, seller, buyers, old shares, worth) }
  claim if succeeds { is_passed_on(old shares, shares, seller, buyers) }

  claim if succeeds {
    every debt in result { buyers.has(debt.from) and debt.to == seller }
  }

  if not shares.has(seller) { fail BadDeal.nothing_to_sell }
  if buyers.is_empty() or buyers.has(seller) { fail BadDeal.no_buyer }
  if not are_distinct(buyers) { fail BadDeal.buyer_twice }

  debts = pay_seller(shares, worth, seller, buyers)
  shares = shares.without(seller, buyers)
  debts
}

// Each buyer owes the seller an equal part of what their share is worth.
fn pay_seller(shares: Shares, worth: Price, seller: PersonId, buyers: [PersonId]) -> List<Payment> {
  proved require shares.has(seller) and not buyers.is_empty()
  proved require not buyers.has(seller) and are_distinct(buyers)
  claim is_fair_buyout(result, seller, buyers, shares, worth)
  claim every debt in result { buyers.has(debt.from) and debt.to == seller }

  costs = split_evenly(shares.divide(worth)[seller], buyers.size)
  var debts = List<Payment>()
  for at, buyer in buyers {
    invariant net(debts, seller) == costs[..at].sum()
    invariant every i, other in buyers {
      net(debts, other) == if i < at { -costs[i] } else { 0 }
    }

    if costs[at] > 0 {
      debts.push(Payment { from: buyer, to: seller, amount: costs[at] })
    }
  }

  debts
}

fn buy_in(edit shares: Shares, worth: Price, buyer: PersonId) -> List<Payment> {
  claim fails == (old shares).has(buyer)
  claim if fails { identical(shares, old shares) }
  claim if succeeds { is_fair_buy_in(result, buyer, old shares, worth) }
  claim if succeeds { is_diluted(old shares, shares, buyer) }

  if shares.has(buyer) { fail BadDeal.already_an_owner }

  debts = pay_owners(shares, worth / (shares.parts.size + 1), buyer)
  shares = shares.with_newcomer(buyer)
  debts
}

// The payer owes each owner their share of the amount, and keeps their own.
fn pay_owners(shares: Shares, amount: Price, payer: PersonId) -> List<Payment> {
  claim pays_each_owner(result, payer, shares, amount)
  claim every debt in result { debt.from == payer and shares.has(debt.to) }

  portions = shares.divide(amount)
  var debts = List<Payment>()
  for owner, portion in portions {
    invariant every person: PersonId {
      is_paid = not _rest.has(person)
      person == payer or net(debts, person) == if is_paid { portions.get(person) else 0 } else { 0 }
    }

    invariant amount + net(debts, payer)
      == _rest.entry_list().sum(entry => entry.value)
        + if _rest.has(payer) { 0 } else { portions.get(payer) else 0 }

    if owner != payer and portion > 0 {
      debts.push(Payment { from: payer, to: owner, amount: portion })
    }
  }

  prove every person: PersonId {
    is_fair(portions.get(person) else 0, amount, shares.of(person), whole)
  }

  debts
}
