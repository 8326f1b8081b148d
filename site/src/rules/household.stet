// The whole register, and the claims that every change to it has to keep. Only this module changes
// it, and has a part in household/ for each subject.
import json { Json }
import time { Date }
import unicode
import ./deal { BadDeal, Deal, a_value_moves_no_share, is_outcome, makes_sense }
import ./item { Item, ItemId, Kind }
import ./ledger { open_cents, combined_into, is_accounted_for, open_payment, standing }
import ./money { Cents, Price }
import ./payments { Part, is_short_for, max_amount, net }
import ./person { Person, PersonId, Stay }
import ./settlement {
  Due, Line, Occasion, PaymentId, Settlement, is_fair_line, is_tried_out, records_value,
}
import ./wear { Rate }

part household/people, household/things, household/settling, household/settling_spec
part household/taking_back, household/paying, household/combining, household/stale_forms
part proofs/household

// These are all counted in hundredths.
pub type Currency = usd | eur | gbp | cad | aud | nzd | chf | sek | inr | mxn | brl

pub type Refusal =
  | no_name
  | name_taken
  | dates_out_of_order
  | unknown_person
  | unknown_item
  | archived(PersonId)
  | moved_out(PersonId)
  | still_owns(PersonId)
  | still_lives_here(PersonId)
  | has_history
  | bad_deal(ItemId, BadDeal)
  | dealt_twice
  | backdated(ItemId, last_dealt_on: Date)
  | nothing_to_settle
  | not_the_latest
  | settlement_changed
  | not_open
  | bad_part(left: Cents)
  | unknown_part
  | too_few_to_combine
  | chosen_twice
  | too_much_to_combine
  | combination_is_paid_on
  | changed_meanwhile

pub type Household {
  pub name: Text,
  pub currency: Currency = :usd,
  pub is_example: Bool = false,
  pub readonly people: List<Person> = [],
  pub readonly items: Map<ItemId, Item> = Map(),
  pub readonly settlements: List<Settlement> = [],
  items_added: Size = 0,
}
  // Whoever owns a share, or has something on loan here, is a roommate who isn't archived.
  // allow(slow-guard): A thing has only a few owners.
  claim every _, item in @items { are_active(@people, item.holders()) }
  claim every id, _ in @items { Int(id) < @items_added }
  // No cent is asked for twice or forgotten.
  // allow(slow-guard): A household combines few payments.
  claim is_accounted_for(@settlements)
  // A settlement stays as it was agreed, whatever is edited later, unless it's taken back.
  claim every method except [take_back] { keeps_terms(old @settlements, @settlements) }
  // No new settlement deals with a thing at an earlier date than a recorded one did. This is a rule
  // for changes and not for the list, since a saved household may have some that are out of order.
  claim every method {
    every at in (old @settlements.size)..@settlements.size {
      every recorded in old @settlements { not is_backdated(@settlements[at], recorded) }
    }
  }
  // Only a settlement moves a share or ends a loan. A thing can be corrected or deleted too, but
  // only until a settlement has dealt with it.
  claim every method except [settle, take_back, correct_item, delete_item] {
    every id, item in old @items { @items.get(id) is some(now) and now.is_owned_like(item) }
  }
  // Nobody is ever deleted, since their position is their id.
  claim every method { @people.size >= old @people.size }

pub Household is Json

pub fn Household.new(name: Str) -> Household { Household { name } }

pub spec fn keeps_terms(before: [Settlement], after: [Settlement]) -> Bool {
  after.size >= before.size
    and every at, settlement in before { after[at].has_terms_of(settlement) }
}

// Whether a settlement has an earlier date than a recorded one, and they have a thing in common.
pub spec fn is_backdated(added: Settlement, recorded: Settlement) -> Bool {
  added.day < recorded.day
    and any line in added.lines { recorded.lines.any(other => other.id == line.id) }
}
