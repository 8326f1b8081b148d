// The whole register. Every change to it goes through this file, which has to keep its claims.
import json { Json }
import time { Date }
import unicode
import ./deal { BadDeal, Deal, a_value_moves_no_share, is_outcome, makes_sense }
import ./item { Item, ItemId, Kind }
import ./ledger { cents_left, combined_into, is_accounted_for, left_of, standing }
import ./money { Cents, Price }
import ./payments { Part, is_short_for, max_amount, net }
import ./person { Person, PersonId, Stay }
import ./settlement {
  Due, Line, Occasion, PaymentId, Settlement, is_fair_line, is_tried_out, records_value,
}
import ./wear { Rate }

part proofs/household

// These are all counted in hundredths.
pub type Currency = usd | eur | gbp | cad | aud | nzd | chf | sek | inr | mxn | brl

pub type Refusal =
  | no_name
  | name_taken
  | dates_out_of_order
  | unknown_person
  | unknown_item
  | archived(PersonId)
  | moved_out(PersonId)
  | still_owns(PersonId)
  | still_lives_here(PersonId)
  | has_history
  | bad_deal(ItemId, BadDeal)
  | dealt_twice
  | backdated(ItemId, last_dealt_on: Date)
  | nothing_to_settle
  | not_the_latest
  | settlement_changed
  | not_open
  | bad_part(left: Cents)
  | unknown_part
  | too_few_to_combine
  | chosen_twice
  | too_much_to_combine
  | combination_is_paid_on
  | changed_meanwhile

// A form saves all of its fields, so it would erase any change since it was filled from `seen`.
pub fn check_unchanged<T: Equal>(seen: T, now: T) fails Refusal {
  if seen != now { fail Refusal.changed_meanwhile }
}

// A settlement that hasn't been recorded yet.
pub data Proposal {
  occasion: Occasion,
  day: Date,
  deals: List<(ItemId, Deal)>,
  // The values that stand in for the rate's.
  agreed: Map<ItemId, Price> = Map(),
}

pub type Household {
  pub name: Text,
  pub currency: Currency = :usd,
  pub is_example: Bool = false,
  pub readonly people: List<Person> = [],
  pub readonly items: Map<ItemId, Item> = Map(),
  pub readonly settlements: List<Settlement> = [],
  items_added: Size = 0,
}
  // Whoever owns a share, or has something on loan here, is a roommate who isn't archived.
  // allow(slow-guard): A thing has only a few owners.
  claim every _, item in @items { are_active(@people, item.holders()) }
  claim every id, _ in @items { Int(id) < @items_added }
  // No cent is asked for twice or forgotten.
  // allow(slow-guard): A household combines few payments.
  claim is_accounted_for(@settlements)
  // A settlement stays as it was agreed, whatever is edited later, unless it's taken back.
  claim every method except [take_back] { keeps_terms(old @settlements, @settlements) }
  // No new settlement deals with a thing at an earlier date than a recorded one did. This is a rule
  // for changes and not for the list, since a saved household may have some that are out of order.
  claim every method {
    every at in (old @settlements.size)..@settlements.size {
      every recorded in old @settlements { not is_backdated(@settlements[at], recorded) }
    }
  }
  // Only a settlement moves a share or ends a loan. A thing can be corrected or deleted too, but
  // only until a settlement has dealt with it.
  claim every method except [settle, take_back, correct_item, delete_item] {
    every id, item in old @items { @items.get(id) is some(now) and now.is_owned_like(item) }
  }
  // Nobody is ever deleted, since their position is their id.
  claim every method { @people.size >= old @people.size }

pub Household is Json

pub fn Household.new(name: Str) -> Household { Household { name } }

pub spec fn keeps_terms(before: [Settlement], after: [Settlement]) -> Bool {
  after.size >= before.size
    and every at, settlement in before { after[at].has_terms_of(settlement) }
}

// Whether a settlement has an earlier date than a recorded one, and they have a thing in common.
pub spec fn is_backdated(added: Settlement, recorded: Settlement) -> Bool {
  added.day < recorded.day
    and any line in added.lines { recorded.lines.any(other => other.id == line.id) }
}

// Whether every thing but one is just as it was.
pub spec fn changes_only(id: ItemId, before: Map<ItemId, Item>, after: Map<ItemId, Item>) -> Bool {
  every other: ItemId {
    other == id or identical(after.get(other), before.get(other))
  }
}

fn is_active(people: [Person], id: PersonId) -> Bool {
  people.get(Int(id)) is some(person) and not person.is_archived
}

fn are_active(people: [Person], ids: [PersonId]) -> Bool { ids.all(id => is_active(people, id)) }

pub fn Household.person(self, id: PersonId) -> Person? { @people.get(Int(id)) }

pub fn Household.moving_day(self, id: PersonId) -> Date? { @person(id)?.stay.moved_out }

pub fn Household.holds_anything(self, id: PersonId) -> Bool {
  claim result == any _, item in @items { item.holders().has(id) }

  @items.any((_, item) => item.holders().has(id))
}

// Whether any settlement has dealt with the item.
pub fn Household.has_history(self, id: ItemId) -> Bool {
  claim result == any settlement in @settlements {
    any line in settlement.lines { line.id == id }
  }

  @settlements.any(settlement => settlement.lines.any(line => line.id == id))
}

pub fn Household.add_person(edit self, name: Str, stay: Stay) -> PersonId {
  id = PersonId(@people.size)
  @check_details(id, name, stay)
  @people.push(Person { name: unicode.trim(name), stay })
  id
}

pub fn Household.correct_person(edit self, id: PersonId, name: Str, stay: Stay) {
  @check_active([id])
  @check_details(id, name, stay)
  @people[Int(id)] = Person { name: unicode.trim(name), stay }
}

pub fn Household.archive(edit self, id: PersonId, today: Date) {
  spec has_left = old @person(id) is some(person) and person.stay.has_ended_by(today)
  claim succeeds == (has_left and not old @holds_anything(id))
  claim if fails { identical(self, old self) } else { @people[Int(id)].is_archived }

  // Said from the owner's side: no share of a thing that's here is left with someone archived.
  claim if succeeds {
    every _, item in @items {
      if item.is_here() and item.tenure is :shared(asset) { asset.shares.of(id) == 0 }
    }
  }

  // Nor is anything left that they lent.
  claim if succeeds {
    every _, item in @items {
      item.left_on is not none or item.tenure != :lent(:roommate(id))
    }
  }

  person = @person(id) else fail Refusal.unknown_person
  if @holds_anything(id) { fail Refusal.still_owns(id) }
  if not person.stay.has_ended_by(today) { fail Refusal.still_lives_here(id) }
  @people[Int(id)].is_archived = true
}

pub fn Household.unarchive(edit self, id: PersonId) {
  if @person(id) is none { fail Refusal.unknown_person }
  @people[Int(id)].is_archived = false
}

pub fn Household.add_item(edit self, item: Item) -> ItemId {
  claim succeeds == (not unicode.trim(item.name).is_empty() and are_active(@people, item.holders()))
  claim if succeeds {
    not (old @items).has(result)
      and @items.get(result) == item
      and changes_only(result, old @items, @items)
  }

  // A backup can bring any count that its type allows.
  claim never panics except [run_out_of_ids]

  @check_item(item)
  id = @allot_id()
  @items[id] = item
  id
}

// Ids count up, so that a deleted thing's isn't used again. Only an edited backup can bring the
// count to its end, and then the first id that's free will do.
fn Household.allot_id(edit self) -> ItemId {
  if Size.of(Int(@items_added) + 1) is some(count) {
    @items_added = count
    return ItemId(count - 1)
  }

  for number in 0..@items_added {
    if not @items.has(ItemId(number)) { return ItemId(number) }
  }

  run_out_of_ids(@items)
}

fn run_out_of_ids(items: Map<ItemId, Item>) -> never {
  proved require every number in 0..2.pow(56) { items.has(ItemId(number)) }

  panic("no browser can hold 2^56 things")
}

// Who paid what can be corrected until a settlement has relied on it.
pub fn Household.correct_item(edit self, id: ItemId, item: Item) {
  claim if fails {
    identical(self, old self)
  } else {
    not @has_history(id) and @items.get(id) == item
  }

  claim changes_only(id, old @items, @items)

  @check_no_history(id)
  @check_item(item)
  @items[id] = item
}

// These details can change at any time, since each settlement keeps the ones that it used.
pub fn Household.describe_item(edit self, id: ItemId, name: Str, kind: Kind, rate: Rate) {
  if unicode.trim(name).is_empty() { fail Refusal.no_name }
  edit item = @items.get(id) else fail Refusal.unknown_item
  item.name = unicode.trim(name)
  item.kind = kind
  if edit item.tenure is :shared(asset) { asset.rate = rate }
}

pub fn Household.delete_item(edit self, id: ItemId) {
  claim if fails { identical(self, old self) } else { not @has_history(id) and not @items.has(id) }
  claim changes_only(id, old @items, @items)

  @check_no_history(id)
  @items.retain((other, _) => other != id)
}

// Carries out every deal in the proposal, or else none of them.
pub fn Household.settle(edit self, proposal: Proposal) {
  claim succeeds == old @accepts(proposal)
  claim if fails {
    identical(self, old self)
  } else {
    @settlements.size == old @settlements.size + 1
      and identical(@settlements[..old @settlements.size], old @settlements[..])
  }

  claim loans_are_untouched(old @items, @items)
  claim if succeeds and @settlements.last() is some(recorded) {
    recorded.lines.size == proposal.deals.size
      and every line in recorded.lines { is_fair_line(line, proposal.day) }
  }

  claim if succeeds and @settlements.last() is some(recorded) {
    is_record_of(proposal, recorded)
      and recorded.has_few_payments()
      and follows_lines(recorded.lines, proposal.day, old @items, @items)
  }

  // The only other change is to the leaver's moving day.
  claim identical(self, Household {
    ..old self,
    people: @people,
    items: @items,
    settlements: @settlements,
  })

  claim if succeeds and proposal.occasion is :move_out(leaver, _) {
    sets_moving_day(leaver, proposal.day, old @people, @people)
  } else {
    @people == old @people
  }

  @check_occasion(proposal)
  @check_order(proposal)
  var items = copy @items, lines = List<Line>()
  for at, (id, deal) in proposal.deals {
    invariant lines.size == at
    invariant every i, line in lines { (line.id, line.deal) == proposal.deals[i] }
    invariant proposal.deals[..at].all_distinct(((each, _)) => each)
    invariant follows_lines(lines, proposal.day, @items, items)
    invariant every line in lines {
      makes_sense(line.deal, line.before, proposal.day)
        and @are_takers_free(line.deal, proposal.day)
    }

    if lines.any(line => line.id == id) { fail Refusal.dealt_twice }
    @check_takers(deal, proposal.day)
    edit item = items.get(id) else fail Refusal.unknown_item
    lines.push(Line.make(id, edit item, deal, proposal.day, proposal.agreed.get(id)) catch problem {
      fail Refusal.bad_deal(id, problem)
    })
  }

  @settlements.push(Settlement(proposal.occasion, proposal.day, lines))
  @items = items
  if proposal.occasion is :move_out(leaver, _) {
    @people[Int(leaver)].stay.moved_out = proposal.day
  }
}

// Whether a proposal has something to record, comes in order, deals with each thing once, and makes
// sense for it.
pub spec fn Household.accepts(self, proposal: Proposal) -> Bool {
  @is_occasion_possible(proposal)
    and comes_after(proposal, @settlements)
    and proposal.deals.all_distinct(((id, _)) => id)
    and every (id, deal) in proposal.deals {
      @items.get(id) is some(item)
        and makes_sense(deal, item, proposal.day)
        and @are_takers_free(deal, proposal.day)
    }
}

pub spec fn Household.is_occasion_possible(self, proposal: Proposal) -> Bool {
  if proposal.occasion is :combination(_) { return false }
  :move_out(leaver, _) = proposal.occasion else return not proposal.deals.is_empty()
  @person(leaver) is some(person)
    and not person.is_archived
    and person.stay.moved_in <= proposal.day
}

// Whether none of the proposal's things is in a settlement with a later date.
pub spec fn comes_after(proposal: Proposal, settlements: [Settlement]) -> Bool {
  every settlement in settlements {
    settlement.day <= proposal.day or every line in settlement.lines {
      every (id, _) in proposal.deals { id != line.id }
    }
  }
}

// Nobody who's archived gets anything, and nobody who has left buys a share of what stays.
pub spec fn Household.are_takers_free(self, deal: Deal, day: Date) -> Bool {
  every id in deal.takers() {
    @person(id) is some(person)
      and not person.is_archived
      and not (deal is :buyout(_, _) | :buy_in(_) and person.stay.has_ended_by(day))
  }
}

// Whether the settlement has the proposal's occasion, date, deals and agreed values, in its order.
pub spec fn is_record_of(proposal: Proposal, recorded: Settlement) -> Bool {
  (recorded.occasion, recorded.day) == (proposal.occasion, proposal.day)
    and recorded.lines.size == proposal.deals.size
    and every at, line in recorded.lines {
      (line.id, line.deal) == proposal.deals[at]
        and records_value(line, proposal.agreed.get(line.id))
    }
}

// Whether each line starts from its thing as the register had it, that thing ends as the line says,
// and every other thing is untouched.
pub spec fn follows_lines(
  lines: [Line],
  day: Date,
  before: Map<ItemId, Item>,
  after: Map<ItemId, Item>,
) -> Bool {
  after.keys() == before.keys()
    and (every line in lines {
      before.has(line.id)
        and identical(line.before, before[line.id])
        and is_outcome(line.deal, day, line.before, after[line.id])
        and is_tried_out(line, day, after[line.id])
    })
    and every id, item in before {
      lines.any(line => line.id == id) or identical(after[id], item)
    }
}

// Whether the leaver has that moving day, and nothing else about anyone has changed.
pub spec fn sets_moving_day(
  leaver: PersonId,
  day: Date?,
  before: [Person],
  after: [Person],
) -> Bool {
  after.size == before.size and every at, person in before {
    if at == Int(leaver) {
      after[at] == Person { ..person, stay: Stay { ..person.stay, moved_out: day } }
    } else {
      after[at] == person
    }
  }
}

// Whether everything that was on loan still belongs to its lender alone.
pub spec fn loans_are_untouched(before: Map<ItemId, Item>, after: Map<ItemId, Item>) -> Bool {
  every id, item in before {
    if item.is_lent() { after.has(id) and identical(after[id].tenure, item.tenure) }
  }
}

// The household as `settle` would leave it, or none if it would refuse.
fn Household.settled(self, proposal: Proposal) -> Household? {
  var trial = copy self
  trial.settle(proposal) catch _ { return none }
  trial
}

// Agree on other values, and every share, roommate and earlier settlement ends up just the same. So
// does the money for each thing whose value is the same, be that agreed or the rate's.
pub proof fn a_value_changes_only_its_own_money(
  home: Household,
  proposal: Proposal,
  values: Map<ItemId, Price>,
) {
  spec revalued = Proposal { ..proposal, agreed: values }
  spec count = home.settlements.size
  claim home.accepts(revalued) == home.accepts(proposal)
  claim if home.settled(proposal) returns some(one) and home.settled(revalued) returns some(other) {
    identical(other, Household { ..one, settlements: other.settlements })
      and identical(other.settlements[..count], one.settlements[..count])
      and every at, line in one.settlements[count].lines {
        by_rate = line.before.worth_on(proposal.day)
        is_revalued =
          (values.get(line.id) else by_rate) != (proposal.agreed.get(line.id) else by_rate)
        is_revalued or other.settlements[count].lines[at].debts == line.debts
      }
  }

  if home.settled(proposal) is some(one) and home.settled(revalued) is some(other) {
    (ours, theirs) = (one.settlements[count].lines, other.settlements[count].lines)
    lines_agree(proposal.day, home.items, ours, one.items, theirs, other.items)
  }
}

// What `settle` would record. It goes through the same code, so the two can't differ.
pub fn Household.preview(self, proposal: Proposal) -> Settlement {
  var trial = copy self
  trial.settle(proposal)
  trial.settlements.pop() else panic("a settlement was just added")
}

// Records the proposal of a dialog that was opened when the household was as in `seen`.
pub fn settle_as_seen(edit home: Household, seen: Household, proposal: Proposal) {
  // No moving day that was saved meanwhile is replaced.
  claim every at, person in old home.people {
    saved = person.stay.moved_out
    saved == seen.people.get(at)?.stay.moved_out or home.people[at].stay.moved_out == saved
  }

  // A new moving day for the leaver stops it, and nothing else that `settle` would accept does.
  spec is_outdated = proposal.occasion is :move_out(leaver, _) | :settle_up(leaver)
    and old home.moving_day(leaver) != seen.moving_day(leaver)
  claim succeeds == (old home.accepts(proposal) and not is_outdated)
  claim if fails { identical(home, old home) }
  claim if succeeds and (old home).settled(proposal) returns some(after) { identical(home, after) }

  home.check_leaver_unchanged(seen, proposal.occasion)
  home.settle(proposal)
}

pub fn Household.check_leaver_unchanged(self, seen: Household, occasion: Occasion) fails Refusal {
  if occasion is :move_out(leaver, _) | :settle_up(leaver) {
    check_unchanged(seen.moving_day(leaver), @moving_day(leaver))
  }
}

// Replaces some open payments with a list that comes to the same.
pub fn Household.combine(edit self, chosen: [PaymentId], today: Date) {
  claim succeeds == can_combine(chosen, old @settlements)
  claim if fails {
    identical(self, old self)
  } else {
    @settlements.size == old @settlements.size + 1
      and identical(@settlements[..old @settlements.size], old @settlements[..])
      and is_combination_of(chosen, today, old @settlements, @settlements[old @settlements.size])
  }

  // It moves no share and changes no roommate, and nobody gains or loses a cent by it.
  claim identical(self, Household { ..old self, settlements: @settlements })
  claim keeps_standings(old @settlements, @settlements)

  @settlements.push(@combination_of(chosen, today))
}

pub spec fn keeps_standings(before: [Settlement], after: [Settlement]) -> Bool {
  every person: PersonId { standing(after, person) == standing(before, person) }
}

// Whether they're two or more different payments that are open, and would fit in one.
pub spec fn can_combine(chosen: [PaymentId], settlements: [Settlement]) -> Bool {
  chosen.size >= 2
    and chosen.all_distinct(id => id)
    and (every id in chosen { left_of(settlements, id) is not none })
    and chosen.sum(id => cents_left(settlements, id)) <= max_amount
}

// Whether it replaces just what was left of the chosen payments, with a short list on which nothing
// has been paid.
pub spec fn is_combination_of(
  chosen: [PaymentId],
  day: Date,
  before: [Settlement],
  added: Settlement,
) -> Bool {
  added.occasion is :combination(replaced)
    and added.day == day
    and replaced.map(due => due.id) == chosen
    and (every due in replaced { left_of(before, due.id) == due.rest })
    and is_short_for(added.payments, replaced.map(due => due.rest))
    and not added.has_tick_or_part()
}

// What `combine` would record.
pub fn Household.combination_of(self, chosen: [PaymentId], today: Date) -> Settlement {
  claim succeeds == can_combine(chosen, @settlements)
  claim if succeeds { is_combination_of(chosen, today, @settlements, result) }

  if chosen.size < 2 { fail Refusal.too_few_to_combine }
  var replaced = List<Due>()
  for at, id in chosen {
    invariant replaced.map(due => due.id) == chosen[..at]
      and chosen[..at].all_distinct(each => each)
    invariant every due in replaced { left_of(@settlements, due.id) == due.rest }
    invariant replaced.sum(due => due.rest.amount)
      == chosen[..at].sum(each => cents_left(@settlements, each))

    if chosen[..at].has(id) { fail Refusal.chosen_twice }
    replaced.push(Due { id, rest: left_of(@settlements, id) else fail Refusal.not_open })
  }

  // They may all become one payment. Only an edited backup has amounts that wouldn't fit in it.
  if replaced.sum(due => due.rest.amount) > max_amount { fail Refusal.too_much_to_combine }
  Settlement.combining(replaced, today)
}

// Puts everything back as it was before a settlement. Later ones may rely on it, so it has to be
// the latest.
pub fn Household.take_back(edit self, settlement: Settlement) {
  claim if fails {
    identical(self, old self)
  } else {
    old @settlements.last() == settlement
      and identical(@settlements[..], old @settlements[..old @settlements.size - 1])
  }

  claim if succeeds { undoes_lines(settlement.lines, old @items, @items) }
  claim if succeeds {
    if settlement.occasion is :move_out(leaver, planned) {
      sets_moving_day(leaver, planned, old @people, @people)
    } else {
      @people == old @people
    }
  }

  // Besides the settlement's own debts, all that anyone's standing loses is what `paid_so_far`
  // lists.
  claim if succeeds and old @settlements.last() is some(latest) {
    every person: PersonId {
      owed = net(latest.lines.flat_map(line => line.debts), person)
      standing(@settlements, person)
        == standing(old @settlements, person) - owed + net(latest.paid_so_far(), person)
    }
  }

  claim if settlement.occasion is :combination(_) {
    keeps_standings(old @settlements, @settlements)
      and succeeds == (old @settlements.last() == settlement and not settlement.has_tick_or_part())
  }

  if @settlements.last() != settlement { fail Refusal.not_the_latest }
  if settlement.occasion is :combination(_) and settlement.has_tick_or_part() {
    fail Refusal.combination_is_paid_on
  }

  var items = copy @items
  for at, line in reverse settlement.lines {
    invariant undoes_lines(settlement.lines[at..], @items, items)

    @check_active(line.before.holders())
    edit item = items.get(line.id) else fail Refusal.unknown_item
    item.restore_ownership(line.before)
  }

  if settlement.occasion is :move_out(leaver, planned) {
    @check_active([leaver])
    if not Stay { ..@people[Int(leaver)].stay, moved_out: planned }.is_in_order() {
      fail Refusal.dates_out_of_order
    }

    @people[Int(leaver)].stay.moved_out = planned
  }

  @items = items
  @settlements.pop()
}

// Whether each line's thing is back with those who had it, and every other thing is untouched.
pub spec fn undoes_lines(
  lines: [Line],
  before: Map<ItemId, Item>,
  after: Map<ItemId, Item>,
) -> Bool {
  after.keys() == before.keys() and every id, item in before {
    match lines.first_where(line => line.id == id) {
      some(line) => after[id].is_held_like(line.before)
      none => identical(after[id], item)
    }
  }
}

pub fn Household.mark_paid(edit self, number: Int, position: Int, is_paid: Bool) {
  id = PaymentId { settlement: number, position }
  if combined_into(@settlements, id) is not none { fail Refusal.not_open }
  if edit @settlements.get(number) is some(settlement) { settlement.mark_paid(position, is_paid) }
}

pub fn Household.pay_part(edit self, number: Int, position: Int, amount: Cents, day: Date) {
  spec id = PaymentId { settlement: number, position }
  claim succeeds == (1 <= amount <= cents_left(old @settlements, id))
  claim if fails {
    identical(self, old self)
  } else {
    cents_left(@settlements, id) == cents_left(old @settlements, id) - amount
  }

  left = @left_to_pay(number, position) else fail Refusal.not_open
  if not (1 <= amount <= left) { fail Refusal.bad_part(left) }
  @settlements[number].pay_part(position, Part { amount, day })
}

// `part` is the one that was seen in that place, so that no other goes by mistake.
pub fn Household.remove_part(edit self, number: Int, position: Int, at: Int, part: Part) {
  spec id = PaymentId { settlement: number, position }
  claim if fails {
    identical(self, old self)
  } else {
    cents_left(old @settlements, id) > 0
      and cents_left(@settlements, id) == cents_left(old @settlements, id) + part.amount
  }

  if @left_to_pay(number, position) is none { fail Refusal.not_open }
  if @settlements[number].parts[position].get(at) != part { fail Refusal.unknown_part }
  @settlements[number].remove_part(position, at)
}

// It's none for a payment that isn't open.
pub fn Household.left_to_pay(self, number: Int, position: Int) -> Cents? {
  (try left_of(@settlements, PaymentId { settlement: number, position })).amount
}

// Another settlement may have taken the place of the one that was seen, with the same amounts.
pub fn Household.check_payment_unchanged(self, seen: Household, number: Int, position: Int)
    fails Refusal {
  was = seen.settlements.get(number) else fail Refusal.changed_meanwhile
  now = @settlements.get(number) else fail Refusal.changed_meanwhile
  is_unchanged = was.occasion == now.occasion
    and was.day == now.day
    and was.lines == now.lines
    and was.payments == now.payments
    and was.parts.get(position) == now.parts.get(position)
    and seen.left_to_pay(number, position) == @left_to_pay(number, position)

  if not is_unchanged { fail Refusal.changed_meanwhile }
}

pub fn Household.mark_packed(edit self, number: Int, id: ItemId, is_packed: Bool) {
  if edit @settlements.get(number) is some(settlement) { settlement.mark_packed(id, is_packed) }
}

// A move-out is worth recording even if nothing changes hands. Only `combine` makes a combination.
fn Household.check_occasion(self, proposal: Proposal) {
  claim succeeds == @is_occasion_possible(proposal)

  if proposal.occasion is :move_out(leaver, _) {
    @check_active([leaver])
    if proposal.day < @people[Int(leaver)].stay.moved_in { fail Refusal.dates_out_of_order }
  } else if proposal.deals.is_empty() or proposal.occasion is :combination(_) {
    fail Refusal.nothing_to_settle
  }
}

// A deal uses a thing's shares as they are now, which they weren't before its last settlement. The
// refusal has the latest date of all, so that choosing it suits every thing.
fn Household.check_order(self, proposal: Proposal) {
  claim succeeds == comes_after(proposal, @settlements)

  obstacles = @settlements.filter_map(settlement => {
    if settlement.day <= proposal.day { return none }
    dealt = settlement.lines.map(line => line.id)
    (try dealt.first_where(id => proposal.deals.any(((other, _)) => other == id)), settlement.day)
  })

  if obstacles.max_by(((_, day)) => day) is some((id, day)) { fail Refusal.backdated(id, day) }
}

// Someone who has left can still take a thing away or sell it, but can't buy more of one.
fn Household.check_takers(self, deal: Deal, day: Date) {
  claim succeeds == @are_takers_free(deal, day)

  @check_active(deal.takers())
  if deal.removes_item() { return }
  for buyer in deal.takers() {
    if @people[Int(buyer)].stay.has_ended_by(day) { fail Refusal.moved_out(buyer) }
  }
}

fn Household.check_details(self, id: PersonId, name: Str, stay: Stay) {
  if unicode.trim(name).is_empty() { fail Refusal.no_name }
  if not stay.is_in_order() { fail Refusal.dates_out_of_order }
  for position, other in @people {
    is_namesake = unicode.name_key(other.name) == unicode.name_key(name)
    if is_namesake and position != Int(id) { fail Refusal.name_taken }
  }
}

fn Household.check_active(self, ids: [PersonId]) {
  claim succeeds == are_active(@people, ids)

  for id in ids {
    person = @person(id) else fail Refusal.unknown_person
    if person.is_archived { fail Refusal.archived(id) }
  }
}

fn Household.check_item(self, item: Item) {
  if unicode.trim(item.name).is_empty() { fail Refusal.no_name }
  @check_active(item.holders())
}

fn Household.check_no_history(self, id: ItemId) {
  if not @items.has(id) { fail Refusal.unknown_item }
  if @has_history(id) { fail Refusal.has_history }
}
