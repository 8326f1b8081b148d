// Says why the rules refused a change, and what to do about it.
import locale
import widgets/toasts
import ./rules/deal { BadDeal }
import ./rules/household { Household, Refusal }
import ./rules/item { ItemId }
import ./rules/overview
import ./store
import ./words { amount, name_of }

// Makes a change, and says whether it was made. It shows a refusal as a passing message, so a form
// that shows its own calls `store.change` instead.
pub fn attempt(make_change: pure fn(edit Household) fails Refusal) -> ignorable Bool {
  store.change(make_change) catch refusal {
    toasts.show(explain(refusal), kind: :warning, duration: 8s)
    return false
  }

  true
}

pub fn explain(refusal: Refusal) -> Text {
  match refusal {
    :no_name => "Please enter a name."
    :name_taken => "A roommate already has that name. Add an initial to tell them apart."
    :dates_out_of_order => "Nobody can move out before they've moved in."
    :unknown_person => "That roommate is no longer in the register."
    :unknown_item => "That thing is no longer in the register."
    :archived(id) => "{name_of(id)} is archived. Bring them back first, under Roommates."
    :moved_out(id) => "{name_of(id)} has moved out by that date, and so can't buy a share."
    :still_owns(id) => {
      held = overview.things_of(store.home, id, store.today).map(thing => thing.item.name)
      "{name_of(id)} can't be archived yet. First settle up for: {locale.list(held)}."
    }
    :still_lives_here(id) => "{name_of(id)} hasn't moved out yet."
    :has_history => "A settlement relies on this thing, so its price and payers have to stay."
    :bad_deal(id, problem) => explain_deal(id, problem)
    :dealt_twice => "A settlement can only deal with each thing once."
    :backdated(id, day) => {
      item = store.home.items.get(id) else return explain(:unknown_item)
      "{item.name} was last in a settlement on {locale.date(day)}. Choose that date or later, or take that settlement back."
    }
    :nothing_to_settle => "There's nothing to settle yet."
    :not_the_latest => "Only the latest settlement can be taken back."
    :settlement_changed =>
      "This settlement has changed since you were asked, so it wasn't taken back."
    :not_open => "That payment is no longer open."
    :bad_part(left) =>
      "A part can be from {amount(1)} to {amount(left)}, which is what's left to pay."
    :unknown_part => "That part is no longer in the register."
    :too_few_to_combine => "Choose at least two payments."
    :chosen_twice => "A payment can only be combined once."
    :too_much_to_combine => "Those payments come to more than one payment can be. Choose fewer."
    :combination_is_paid_on => "This combination can't be taken back while one of its payments has a tick or a part, since that money would be forgotten."
    :changed_meanwhile => "This has changed since the form was opened. Cancel, and open it again."
  }
}

fn explain_deal(id: ItemId, problem: BadDeal) -> Text {
  item = store.home.items.get(id) else return explain(:unknown_item)
  match problem {
    :already_gone => "{item.name} has already left the home."
    :not_here_yet => "{item.name} only arrived on {locale.date(item.since)}. Choose a later date."
    :only_lent => "{item.name} is only on loan, so it can't be bought or sold."
    :not_a_loan => "{item.name} isn't on loan."
    :nothing_to_sell => "That share of {item.name} has already been sold."
    :no_buyer => "Choose who buys the share of {item.name}."
    :buyer_twice => "Someone is named twice as a buyer of {item.name}."
    :already_an_owner => "The buyer already has a share of {item.name}."
  }
}
