// What the household has yet to see to.
import time { Date }
import ./household { Household }
import ./ledger { open_payments }
import ./overview
import ./payments { Payment }
import ./person { PersonId }
import ./wear { full_months }

// After this long, someone who hasn't bought in probably doesn't mean to.
const months_as_newcomer = 3

pub type LooseEnd =
  | unpaid(settlement: Int, payment: Payment)
  | left_behind(owner: PersonId)
  | newcomer(PersonId)

pub fn loose_ends(home: Household, today: Date) -> List<LooseEnd> {
  var all = List<LooseEnd>()
  for id in overview.people_where(home, stay => stay.has_ended_by(today)) {
    if home.holds_anything(id) { all.push(:left_behind(id)) }
  }

  for id in overview.people_where(home, stay => stay.moved_out is none) {
    if could_buy_in(home, id, today) { all.push(:newcomer(id)) }
  }

  for due in open_payments(home.settlements) { all.push(:unpaid(due.id.settlement, due.rest)) }
  all
}

fn could_buy_in(home: Household, id: PersonId, today: Date) -> Bool {
  moved_in = home.person(id)?.stay.moved_in else return false
  if full_months(moved_in, today) >= months_as_newcomer { return false }
  if home.settlements.any(settlement => settlement.occasion == :buy_in(id)) { return false }
  overview.things_here(home, today).any(thing => {
    item = thing.item
    not item.is_lent() and item.since < moved_in and not item.holders().has(id)
  })
}
