// The lists and totals that the page shows, which are all derived from the household.
import time { Date }
import ./household { Household }
import ./item { Item, ItemId }
import ./money { Cents }
import ./person { Person, PersonId, Stay }

pub data Roommate { key id: PersonId, person: Person }
pub data Thing { key id: ItemId, item: Item }

// What someone's shares are worth.
pub data Stake { key owner: PersonId, worth: Cents }

pub fn roommates(home: Household) -> List<Roommate> {
  List.filled_by(home.people.size, at => Roommate { id: PersonId(at), person: home.people[at] })
}

pub fn things(home: Household) -> List<Thing> {
  claim every thing in result {
    home.items.has(thing.id) and identical(home.items[thing.id], thing.item)
  }

  claim every id, _ in home.items { result.any(thing => thing.id == id) }

  home.items.map((id, item) => Thing { id, item })
}

// The most valuable things come first, which leaves the loans for last.
pub fn things_here(home: Household, day: Date) -> List<Thing> {
  things(home)
    .filter(thing => thing.item.is_here())
    .sorted_by(thing => (thing.item.is_lent(), -thing.item.worth_on(day)))
}

pub fn total_worth(home: Household, day: Date) -> Cents {
  things_here(home, day).sum(thing => thing.item.worth_on(day))
}

pub fn worth_to(item: Item, owner: PersonId, day: Date) -> Cents {
  shares = item.shares() else return 0
  shares.divide(item.worth_on(day)).get(owner) else 0
}

pub fn stake_of(home: Household, owner: PersonId, day: Date) -> Cents {
  things_here(home, day).sum(thing => worth_to(thing.item, owner, day))
}

// One for each person who owns or has lent something that's here.
pub fn stakes(home: Household, day: Date) -> List<Stake> {
  roommates(home)
    .filter(roommate => home.holds_anything(roommate.id))
    .map(roommate => Stake { owner: roommate.id, worth: stake_of(home, roommate.id, day) })
}

pub fn things_of(home: Household, holder: PersonId, day: Date) -> List<Thing> {
  things_here(home, day).filter(thing => thing.item.holders().has(holder))
}

// Everyone who isn't archived and whose stay passes the test.
pub fn people_where(home: Household, passes: fn(Stay) -> Bool) -> List<PersonId> {
  roommates(home)
    .filter(roommate => not roommate.person.is_archived and passes(roommate.person.stay))
    .map(roommate => roommate.id)
}

pub fn unarchived(home: Household) -> List<PersonId> { people_where(home, _ => true) }

pub fn residents(home: Household, day: Date) -> List<PersonId> {
  people_where(home, stay => stay.includes(day))
}
