// What a newcomer can buy into, and the proposal that their choices make.
import time { Date }
import ./deal { Deal }
import ./household { Household, Proposal }
import ./item { Item, ItemId }
import ./overview
import ./person { PersonId }

pub type Offer = pass | equal_share | take_over(seller: PersonId)

// One thing, with the offers that are open and the one that's chosen.
pub data Chance { key id: ItemId, item: Item, offers: List<Offer>, chosen: Offer }

pub data BuyIn { buyer: PersonId, day: Date, choices: Map<ItemId, Offer> = Map() }

// Only a shared thing that's in the home on that day can be bought into, and only someone who has
// left by then can have their share taken over.
pub spec fn BuyIn.is_open(self, home: Household, item: Item, offer: Offer) -> Bool {
  :shared(asset) = item.tenure else return offer is :pass
  is_in_the_home = item.since <= @day and item.left_on is none
  match offer {
    :pass => true
    :equal_share => is_in_the_home and not asset.shares.has(@buyer)
    :take_over(seller) => {
      has_left = home.person(seller) is some(person)
        and not person.is_archived
        and person.stay.has_ended_by(@day)
      is_in_the_home and has_left and seller != @buyer and asset.shares.has(seller)
    }
  }
}

pub fn BuyIn.chances(self, home: Household) -> List<Chance> {
  claim every chance in result {
    home.items.get(chance.id) == chance.item
      and chance.offers.has(chance.chosen)
      and every offer: Offer {
        chance.offers.has(offer) == @is_open(home, chance.item, offer)
      }
  }

  claim every chance in result {
    if @choices.get(chance.id) is some(offer) and chance.offers.has(offer) {
      chance.chosen == offer
    }
  }

  claim every id, item in home.items {
    if @is_open(home, item, :equal_share) { result.any(chance => chance.id == id) }
  }

  overview.things(home).filter_map(thing => {
    offers = @offers_for(home, thing.item)
    usual = if thing.item.holders().has(@buyer) { Offer.pass } else { try offers.last() }
    chosen = if @choices.get(thing.id) is some(offer) and offers.has(offer) { offer } else { usual }
    if offers.size > 1 { Chance { id: thing.id, item: thing.item, offers, chosen } } else { none }
  })
}

pub fn BuyIn.proposal(self, home: Household) -> Proposal {
  claim result.day == @day and result.occasion == :buy_in(@buyer)

  // Whatever is chosen, nobody else is made to buy, and nobody who still lives here is bought out.
  claim every (id, deal) in result.deals {
    home.items.get(id) is some(item) and match deal {
      :buy_in(buyer) => buyer == @buyer and @is_open(home, item, :equal_share)
      :buyout(seller, buyers) => buyers == [@buyer] and @is_open(home, item, :take_over(seller))
      else => false
    }
  }

  deals = @chances(home).filter_map(chance => (chance.id, try chance.deal(@buyer)))
  Proposal { occasion: :buy_in(@buyer), day: @day, deals }
}

pub fn Chance.deal(self, buyer: PersonId) -> Deal? {
  match @chosen {
    :pass => none
    :equal_share => :buy_in(buyer)
    :take_over(seller) => :buyout(seller, [buyer])
  }
}

// Taking over from someone who has left comes last, and so is the usual choice if it's open.
fn BuyIn.offers_for(self, home: Household, item: Item) -> List<Offer> {
  claim every offer: Offer { result.has(offer) == @is_open(home, item, offer) }

  var offers: List<Offer> = [:pass]
  if item.is_lent() or not item.is_here() or item.since > @day { return offers }
  if not item.holders().has(@buyer) { offers.push(:equal_share) }
  leavers = overview.people_where(home, stay => stay.has_ended_by(@day))
  for at, seller in leavers {
    invariant every offer: Offer {
      offers.has(offer) == match offer {
        :pass => true
        :equal_share => not item.holders().has(@buyer)
        :take_over(id) => leavers[..at].has(id) and id != @buyer and item.holders().has(id)
      }
    }

    if seller != @buyer and item.holders().has(seller) { offers.push(:take_over(seller)) }
  }

  offers
}
