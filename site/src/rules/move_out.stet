// The questions that a move-out asks, and the proposal that their answers make.
import time { Date }
import ./deal { Deal }
import ./household { Household, Proposal }
import ./item { Item, ItemId }
import ./money { Money, as_price }
import ./overview { Thing }
import ./person { PersonId }
import ./settlement { Occasion }

// With `later`, the thing stays and the leaver keeps their share of it.
pub type Fate = stays | leaves | sold | later

// What has been entered for one thing. Whatever is none takes its usual answer.
pub data Answer {
  fate: Fate? = none,
  buyers: List<PersonId>? = none,
  // Any other buyers were ticked to begin with, and were only left that way.
  ticked_by_hand: List<PersonId> = [],
  // Whoever takes the thing, or collects the money for it.
  taker: PersonId? = none,
  price: Money? = none,
}

// `shown` is who was ticked until now.
pub fn Answer.choose_buyers(edit self, shown: [PersonId], chosen: [PersonId]) {
  claim @buyers is some(buyers) and buyers[..] == chosen
  claim every id: PersonId {
    is_newly_ticked = chosen.has(id) and not shown.has(id)
    @ticked_by_hand.has(id) == (is_newly_ticked or (old @ticked_by_hand).has(id))
  }

  @buyers = chosen
  @ticked_by_hand += chosen.filter(id => not shown.has(id))
}

// One thing, with the fates that are open to it and its answer filled in.
pub data Question {
  key id: ItemId,
  item: Item,
  is_leavers: Bool,
  fates: List<Fate>,
  fate: Fate,
  buyers: List<PersonId>,
  taker: PersonId,
  price: Money?,
}

pub data MissingPrice { item: ItemId }

pub data MoveOut { leaver: PersonId, day: Date, today: Date, answers: Map<ItemId, Answer> = Map() }

// Anyone who's staying can buy a share, and so can someone who has yet to move in.
pub fn MoveOut.possible_buyers(self, home: Household) -> List<PersonId> {
  claim every id: PersonId { result.has(id) == @is_staying(home, id) }

  overview.people_where(home, stay => not stay.has_ended_by(@day)).filter(id => id != @leaver)
}

pub spec fn MoveOut.is_staying(self, home: Household, id: PersonId) -> Bool {
  id != @leaver
    and home.person(id) is some(person)
    and not person.is_archived
    and not person.stay.has_ended_by(@day)
}

// Whether someone else lives here on the settlement's date, and hasn't since left.
pub spec fn MoveOut.lives_here(self, home: Household, id: PersonId) -> Bool {
  id != @leaver
    and home.person(id) is some(person)
    and not person.is_archived
    and person.stay.moved_in <= @day
    and if person.stay.moved_out is some(last) { @day < last and @today < last }
}

// Whether each buyer of a thing either lives here or was ticked by hand.
pub spec fn MoveOut.may_bill(self, home: Household, id: ItemId, buyers: [PersonId]) -> Bool {
  every buyer in buyers {
    @lives_here(home, buyer)
      or (@answers.get(id) is some(answer) and answer.ticked_by_hand.has(buyer))
  }
}

// Whether the buyers are the owners who live here, or else everyone who does, if no owner does.
pub spec fn MoveOut.are_usual(self, home: Household, item: Item, buyers: [PersonId]) -> Bool {
  has_owner_here = any owner in item.holders() { @lives_here(home, owner) }
  every id: PersonId {
    buyers.has(id) == (@lives_here(home, id) and (item.holders().has(id) or not has_owner_here))
  }
}

pub spec fn MoveOut.is_sound(self, home: Household, question: Question) -> Bool {
  question.item.is_here()
    and question.is_leavers == question.item.holders().has(@leaver)
    and (question.is_leavers or not question.item.is_lent())
    and question.buyers.all(buyer => @is_staying(home, buyer))
    and @may_bill(home, question.id, question.buyers)
    and (@answers.get(question.id)?.buyers is not none
      or @are_usual(home, question.item, question.buyers))
    and (question.fate != :later or @answers.get(question.id)?.fate == Fate.later)
}

// It asks about all that the leaver has, and about the other shared things, which they may want to
// buy. Other people's loans are none of their business.
pub fn MoveOut.questions(self, home: Household) -> List<Question> {
  claim every question in result {
    home.items.has(question.id)
      and identical(home.items[question.id], question.item)
      and @is_sound(home, question)
  }

  claim every id, item in home.items {
    if item.holders().has(@leaver) { result.any(question => question.id == id) }
  }

  // The order doesn't depend on the date, so that the rows keep still while it's being typed.
  asked = overview.things(home)
    .filter(thing => thing.item.is_here())
    .filter(thing => thing.item.holders().has(@leaver) or not thing.item.is_lent())
    .sorted_by(thing => thing.item.is_lent())
  prove every id, item in home.items {
    if item.holders().has(@leaver) { asked.any(thing => thing.id == id) }
  }

  asked.map(thing => @question(home, thing))
}

pub fn MoveOut.proposal(self, home: Household, occasion: Occasion) -> Proposal fails MissingPrice {
  claim if succeeds { result.day == @day and result.occasion == occasion }

  // Only the leaver's share is bought out, by people who are staying, and only their loans go back.
  claim if succeeds {
    every (id, deal) in result.deals {
      home.items.get(id) is some(item) and match deal {
        :buyout(seller, buyers) =>
          seller == @leaver and not item.is_lent() and buyers.all(buyer => @is_staying(home, buyer))
        :taken(_) | :sold(_, _) | :discarded => not item.is_lent()
        :returned => item.tenure == :lent(:roommate(@leaver))
        :buy_in(_) => false
      }
    }
  }

  // Nobody is billed for a share of a home that they don't live in, unless they were picked by
  // hand.
  claim if succeeds {
    every (id, deal) in result.deals {
      if deal is :buyout(_, buyers) { @may_bill(home, id, buyers) }
    }
  }

  // None of the leaver's shares is forgotten, unless they chose to leave it for later.
  claim if succeeds {
    every id, item in home.items {
      if item.holders().has(@leaver)
          and not item.is_lent()
          and @answers.get(id)?.fate != Fate.later {
        result.deals.any(((dealt, _)) => dealt == id)
      }
    }
  }

  var deals = List<(ItemId, Deal)>()
  questions = @questions(home)
  for at, question in questions {
    invariant every asked in questions[..at] {
      if asked.is_leavers and not asked.item.is_lent() and asked.fate != :later {
        deals.any(((dealt, _)) => dealt == asked.id)
      }
    }

    if question.deal(@leaver) is some(deal) { deals.push((question.id, deal)) }
  }

  Proposal { occasion, day: @day, deals }
}

// It's none if nothing changes hands.
pub fn Question.deal(self, leaver: PersonId) -> Deal? fails MissingPrice {
  if @item.is_lent() {
    return if @fate is :leaves { Deal.returned } else { none }
  }

  match @fate {
    :stays if @is_leavers => :buyout(leaver, @buyers)
    :stays | :later => none
    :leaves => :taken(@taker)
    :sold => {
      price = as_price(@price) else fail MissingPrice { item: @id }
      if price == 0 { :discarded } else { :sold(price, @taker) }
    }
  }
}

fn MoveOut.question(self, home: Household, thing: Thing) -> Question {
  claim result.id == thing.id and identical(result.item, thing.item)
  claim if thing.item.is_here()
      and (thing.item.holders().has(@leaver) or not thing.item.is_lent()) {
    @is_sound(home, result)
  }

  answer = @answers.get(thing.id) else Answer {}
  is_leavers = thing.item.holders().has(@leaver)
  fates = open_fates(thing.item, is_leavers)
  possible = @possible_buyers(home)
  residents = @residents(home)
  buyers = answer.buyers else usual_buyers(residents, thing.item)
  Question {
    id: thing.id,
    item: thing.item,
    is_leavers,
    fates,
    fate: if answer.fate is some(fate) and fates.has(fate) {
      fate
    } else {
      @usual_fate(home, thing.item)
    },
    // The date may have changed since they were ticked.
    buyers: buyers.filter(buyer => {
      if answer.ticked_by_hand.has(buyer) { possible.has(buyer) } else { residents.has(buyer) }
    }),
    taker: answer.taker else @leaver,
    price: answer.price,
  }
}

fn open_fates(item: Item, is_leavers: Bool) -> List<Fate> {
  if item.is_lent() { return [:stays, :leaves] }
  if is_leavers { [:stays, :leaves, :sold, :later] } else { [:stays, :leaves, :sold] }
}

// A thing that's the leaver's alone goes with them, as does one that nobody is left to buy.
fn MoveOut.usual_fate(self, home: Household, item: Item) -> Fate {
  if not item.holders().has(@leaver) { return :stays }
  if item.holders().size == 1 or @possible_buyers(home).is_empty() { :leaves } else { :stays }
}

// The others who live here on the settlement's date, and haven't since left.
fn MoveOut.residents(self, home: Household) -> List<PersonId> {
  claim every id: PersonId { result.has(id) == @lives_here(home, id) }

  overview
    .people_where(home, stay => stay.includes(@day) and not stay.has_ended_by(@today))
    .filter(id => id != @leaver)
}

// The other owners who live here buy the share. If there are none, everyone who lives here does.
fn usual_buyers(residents: [PersonId], item: Item) -> List<PersonId> {
  co_owners = residents.filter(id => item.holders().has(id))
  if co_owners.is_empty() { residents } else { co_owners }
}
