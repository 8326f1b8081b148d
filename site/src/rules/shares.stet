// Who owns how much of a thing.
import json { Json }
import ./money { is_fair, split, split_evenly }
import ./person { PersonId, are_distinct }

// A thing is owned in this many parts. Every number up to 16 divides it, so that thirds and
// sevenths are exact, and a part of the dearest thing is worth well under a cent.
pub const whole = 720_720_000

pub type Parts = Int where 0 <= it <= whole

// An amount for each of several people, in cents or in parts.
pub type Portions = Map<PersonId, Int>

// Only this file can make or change a Shares, and saved ones are tested as they're read.
pub type Shares { pub readonly parts: Map<PersonId, Parts> }
  claim @parts.values().sum() == whole, "the shares don't make up the whole"
  claim every _, parts in @parts { parts > 0 }

pub Shares is Json

pub fn Shares.evenly(owners: [PersonId]) -> Shares {
  require not owners.is_empty()
  claim every owner, _ in result.parts { owners.has(owner) }
  claim if are_distinct(owners) {
    every owner in owners { is_fair(result.of(owner), whole, 1, owners.size) }
  }

  var parts = Map<PersonId, Parts>()
  give(edit parts, owners, split_evenly(whole, owners.size))
  Shares { parts }
}

// Each payer owns as much of a thing as they paid of its price.
pub fn Shares.as_paid(payers: [PersonId], paid: [Int]) -> Shares {
  require payers.size == paid.size and paid.all(cents => cents >= 0) and paid.sum() > 0
  claim every owner, _ in result.parts { payers.has(owner) }
  claim if are_distinct(payers) {
    every at, payer in payers { is_fair(result.of(payer), whole, paid[at], paid.sum()) }
  }

  var parts = Map<PersonId, Parts>()
  give(edit parts, payers, split(whole, paid))
  Shares { parts }
}

pub fn Shares.has(self, person: PersonId) -> Bool { @parts.has(person) }

pub fn Shares.of(self, person: PersonId) -> Parts { @parts.get(person) else 0 }

pub fn Shares.owners(self) -> List<PersonId> { @parts.keys() }

// Divides an amount among the owners, each according to their share.
pub fn Shares.divide(self, amount: Int) -> Portions {
  require amount >= 0
  claim result.keys() == @parts.keys() and result.values().sum() == amount
  claim every owner, portion in result {
    portion >= 0 and is_fair(portion, amount, @of(owner), whole)
  }

  portions = split(amount, @parts.values().map(parts => Int(parts)))
  var divided = Portions()
  for at in 0..@parts.size { divided[@parts.key_at(at)] = portions[at] }
  divided
}

// Whether the seller's share has gone to the buyers in equal parts, and nobody else's has changed.
pub spec fn is_passed_on(
  before: Shares,
  after: Shares,
  seller: PersonId,
  buyers: [PersonId],
) -> Bool {
  not after.has(seller) and every person: PersonId {
    gained = Int(after.of(person)) - before.of(person)
    if buyers.has(person) {
      is_fair(gained, before.of(seller), 1, buyers.size)
    } else {
      person == seller or gained == 0
    }
  }
}

// Whether the newcomer has an equal part of the thing, which came from the owners by their shares.
pub spec fn is_diluted(before: Shares, after: Shares, newcomer: PersonId) -> Bool {
  after.of(newcomer) == whole / (before.parts.size + 1) and every person: PersonId {
    given_up = Int(before.of(person)) - after.of(person)
    person == newcomer or is_fair(given_up, after.of(newcomer), before.of(person), whole)
  }
}

pub fn Shares.without(self, seller: PersonId, buyers: [PersonId]) -> Shares {
  require not buyers.is_empty() and not buyers.has(seller) and are_distinct(buyers)
  claim is_passed_on(self, result, seller, buyers)
  claim every buyer in buyers { result.of(buyer) >= @of(buyer) }
  claim every owner, _ in result.parts { @has(owner) or buyers.has(owner) }

  var parts = copy @parts
  sold = parts.swap_remove(seller) else 0
  give(edit parts, buyers, split_evenly(sold, buyers.size))
  Shares { parts }
}

// How much of a thing a newcomer gets: a third if it has two owners, a quarter if it has three.
fn Shares.newcomers_parts(self) -> Parts { whole / (@parts.size + 1) }

// The owners make room for a newcomer, and keep their proportions among themselves.
pub fn Shares.with_newcomer(self, newcomer: PersonId) -> Shares {
  require not @has(newcomer)
  claim is_diluted(self, result, newcomer)
  claim every owner, _ in result.parts { @has(owner) or owner == newcomer }

  kept = @divide(whole - @newcomers_parts())
  var parts = Map<PersonId, Parts>()
  give(edit parts, kept.keys(), kept.values())
  give(edit parts, [newcomer], [@newcomers_parts()])
  Shares { parts }
}

// Someone whose gift rounds to nothing doesn't become an owner.
fn give(edit parts: Map<PersonId, Parts>, people: [PersonId], gifts: [Int]) {
  proved require people.size == gifts.size and gifts.all(gift => gift >= 0)
  proved require every _, held in parts { held > 0 }
  claim parts.values().sum() == old parts.values().sum() + gifts.sum()
  claim every _, held in parts { held > 0 }
  claim every person: PersonId {
    (parts.get(person) else 0) >= ((old parts).get(person) else 0)
  }

  claim every person: PersonId {
    people.has(person) or parts.get(person) == (old parts).get(person)
  }

  claim if people.all_distinct(person => person) {
    every at, person in people {
      (parts.get(person) else 0) == ((old parts).get(person) else 0) + gifts[at]
    }
  }

  for at, person in people {
    invariant if people.all_distinct(other => other) {
      every i, other in people {
        given = if i < at { gifts[i] } else { 0 }
        (parts.get(other) else 0) == ((old parts).get(other) else 0) + given
      }
    }

    if gifts[at] > 0 { parts[person] = (parts.get(person) else 0) + gifts[at] }
  }
}
