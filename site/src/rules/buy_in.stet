// What a newcomer can buy into, and the proposal that their choices make.
import time { Date }
import ./deal { Deal }
import ./household { Household, Proposal }
import ./item { Item, ItemId }
import ./overview
import ./person { PersonId }

pub type Offer = pass | equal_share | take_over(seller: PersonId)

// One thing, with the offers that are open and the one that's chosen.
pub data Chance { key id: ItemId, item: Item, offers: List<Offer>, chosen: Offer }

pub data BuyIn { buyer: PersonId, day: Date, choices: Map<ItemId, Offer> = Map() }

pub fn BuyIn.chances(self, home: Household) -> List<Chance> {
  overview.things(home).filter_map(thing => {
    offers = @offers_for(home, thing.item)
    usual = if thing.item.holders().has(@buyer) { Offer.pass } else { try offers.last() }
    chosen = if @choices.get(thing.id) is some(offer) and offers.has(offer) { offer } else { usual }
    if offers.size > 1 { Chance { id: thing.id, item: thing.item, offers, chosen } } else { none }
  })
}

pub fn BuyIn.proposal(self, home: Household) -> Proposal {
  deals = @chances(home).filter_map(chance => (chance.id, try chance.deal(@buyer)))
  Proposal { occasion: :buy_in(@buyer), day: @day, deals }
}

pub fn Chance.deal(self, buyer: PersonId) -> Deal? {
  match @chosen {
    :pass => none
    :equal_share => :buy_in(buyer)
    :take_over(seller) => :buyout(seller, [buyer])
  }
}

// Taking over from someone who has left comes last, and so is the usual choice if it's open.
fn BuyIn.offers_for(self, home: Household, item: Item) -> List<Offer> {
  var offers: List<Offer> = [:pass]
  if item.is_lent() or not item.is_here() or item.since > @day { return offers }
  if not item.holders().has(@buyer) { offers.push(:equal_share) }
  for seller in overview.people_where(home, stay => stay.has_ended_by(@day)) {
    if seller != @buyer and item.holders().has(seller) { offers.push(:take_over(seller)) }
  }

  offers
}
