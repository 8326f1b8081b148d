// A thing in the home, which is either owned in shares or only lent.
import json { Json }
import time { Date }
import ./money { Price }
import ./person { PersonId }
import ./shares { Shares }
import ./wear { Rate, full_months, worth_after }

pub type ItemId = distinct Int

// The rate is only a suggestion, for the roommates to agree on or change.
pub table Kind | label: Str | usual_rate: Rate {
  sofa         | "Sofa"     | 15
  chair        | "Chair"    | 15
  dining_table | "Table"    | 10
  shelves      | "Shelves"  | 10
  lamp         | "Lamp"     | 15
  rug          | "Rug"      | 20
  television   | "TV"       | 20
  speaker      | "Speaker"  | 20
  fridge       | "Fridge"   | 10
  washer       | "Washer"   | 12
  coffee       | "Coffee"   | 20
  cookware     | "Cookware" | 20
  vacuum       | "Vacuum"   | 25
  plant        | "Plant"    | 0
  other        | "Other"    | 20
}

// `paid_by` is how it was owned when it was bought, and `shares` is how it's owned now.
pub data Asset { price: Price, rate: Rate, paid_by: Shares, shares: Shares }

pub type Lender = roommate(PersonId) | outsider(Text)

// A loan has no price and no shares, so there's nothing in it to buy.
pub type Tenure = shared(Asset) | lent(Lender)

pub data Item { name: Text, kind: Kind, since: Date, tenure: Tenure, left_on: Date? = none }
pub Item is Json

pub fn Asset.bought(price: Price, rate: Rate, paid_by: Shares) -> Asset {
  Asset { price, rate, paid_by, shares: paid_by }
}

pub fn Item.is_here(self) -> Bool { @left_on is none }

pub fn Item.is_lent(self) -> Bool { @tenure is :lent(_) }

// It's none for a loan.
pub fn Item.shares(self) -> Shares? {
  if @tenure is :shared(asset) { asset.shares } else { none }
}

// It's none for a loan.
pub fn Item.rate(self) -> Rate? {
  if @tenure is :shared(asset) { asset.rate } else { none }
}

// A loan is worth nothing to the household.
pub fn Item.worth_on(self, day: Date) -> Price {
  claim if @tenure is :shared(asset) {
    result == worth_after(asset.price, asset.rate, full_months(@since, day))
  } else {
    result == 0
  }

  match @tenure {
    :shared(asset) => worth_after(asset.price, asset.rate, full_months(@since, day))
    :lent(_) => 0
  }
}

// Nobody pays more for a share than it cost new, or more for having waited.
pub proof fn a_thing_never_gains_value(item: Item, sooner: Date, later: Date) {
  claim if sooner <= later { item.worth_on(later) <= item.worth_on(sooner) }
  claim if item.tenure is :shared(asset) and sooner <= item.since {
    item.worth_on(sooner) == asset.price
  }
}

// The roommates who own it or have lent it. Nobody holds a thing that has left the home.
pub fn Item.holders(self) -> List<PersonId> {
  claim if @is_here() and @tenure is :shared(asset) {
    every person: PersonId { result.has(person) == asset.shares.has(person) }
  }

  claim if @is_here() and @tenure is :lent(lender) {
    every person: PersonId { result.has(person) == (lender == :roommate(person)) }
  }

  claim if not @is_here() { result.is_empty() }

  if not @is_here() { return [] }
  match @tenure {
    :shared(asset) => asset.shares.owners()
    :lent(:roommate(lender)) => [lender]
    :lent(:outsider(_)) => []
  }
}

// Whether two items differ in nothing but their name, picture or rate.
pub spec fn Item.is_owned_like(self, other: Item) -> Bool {
  @since == other.since and @is_held_like(other)
}

pub spec fn Item.is_held_like(self, other: Item) -> Bool {
  @left_on == other.left_on
    and if @tenure is :shared(ours) and other.tenure is :shared(theirs) {
      identical(ours, Asset { ..theirs, rate: ours.rate })
    } else {
      identical(@tenure, other.tenure)
    }
}

// Gives the item back to those who had it, and keeps any change to its name, picture or rate.
pub fn Item.restore_ownership(edit self, before: Item) {
  claim @holders() == before.holders()
  claim @is_held_like(before)

  var tenure = copy before.tenure
  if edit tenure is :shared(asset) and @tenure is :shared(current) { asset.rate = current.rate }
  @tenure = tenure
  @left_on = before.left_on
}
