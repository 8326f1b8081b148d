// The record of one occasion when things changed hands or payments were combined, with the payments
// that square it.
import json { Json }
import time { Date }
import ./deal { Deal, carry_out, is_fair_deal, is_outcome, makes_sense, try_out }
import ./item { Item, ItemId }
import ./money { Price }
import ./payments {
  Balances, Part, Payment, are_equivalent, balances_of, count_unsettled, effect, is_short_for, net,
  shorten, simplify,
}
import ./person { PersonId }

// A settlement's position in the household's list, and a payment's in that settlement.
pub data PaymentId { settlement: Int, position: Int }

// What's left of one payment.
pub data Due { id: PaymentId, rest: Payment }

pub type Occasion =
  // `planned` is the moving day that was on record until then, if any.
  | move_out(leaver: PersonId, planned: Date?)
  // Someone who left earlier parts with what they still own.
  | settle_up(PersonId)
  | buy_in(PersonId)
  | clear_out
  // What was left of some earlier payments is carried into a new list.
  | combination(replaced: List<Due>)

// What happened to one thing. `before` is the thing as it was, so later edits don't rewrite
// history.
pub type Line {
  pub readonly id: ItemId,
  pub readonly before: Item,
  pub readonly deal: Deal,
  pub readonly debts: List<Payment>,
  // The value of the whole thing that was used in place of the rate's, if any.
  pub readonly agreed: Price? = none,
}
  claim if @before.is_lent() { @deal is :returned and @debts.is_empty() }
  claim @agreed is none or @deal.uses_worth()

pub Line is Json

// Whether the line's debts are fair for its deal, at the agreed value, or else at what the thing
// was worth on that day.
pub spec fn is_fair_line(line: Line, day: Date) -> Bool {
  if line.before.tenure is :shared(asset) {
    is_fair_deal(line.deal, asset.shares, line.agreed else line.before.worth_on(day), line.debts)
  } else {
    line.debts.is_empty()
  }
}

// Whether the line has the value that was agreed, if a share was bought or the thing was taken, and
// otherwise has none.
pub spec fn records_value(line: Line, agreed: Price?) -> Bool {
  match line.deal {
    :buyout(_, _) | :buy_in(_) | :taken(_) => line.agreed == agreed
    :sold(_, _) | :discarded | :returned => line.agreed is none
  }
}

// Whether the line's debts, and its thing afterwards, depend on nothing but what the line records.
pub spec fn is_tried_out(line: Line, day: Date, after: Item) -> Bool {
  try_out(line.deal, line.before, day, line.agreed) is some((item, debts))
    and identical(item, after)
    and debts == line.debts
}

// Carries out the deal on the item, and records it.
pub fn Line.make(
  id: ItemId,
  edit item: Item,
  deal: Deal,
  day: Date,
  agreed: Price? = none,
) -> Line {
  claim succeeds == makes_sense(deal, old item, day)
  claim if succeeds {
    is_fair_line(result, day) and is_outcome(deal, day, old item, item)
  }

  claim if succeeds {
    result.id == id and result.deal == deal and identical(result.before, old item)
  }

  claim if succeeds {
    records_value(result, agreed) and is_tried_out(result, day, item)
  }

  before = copy item
  used = if deal.uses_worth() { agreed } else { none }
  debts = carry_out(deal, edit item, day, used)
  Line { id, before, deal, debts, agreed: used }
}

pub fn debts_of(lines: [Line]) -> List<Payment> { lines.flat_map(line => line.debts) }

pub type Settlement {
  pub readonly occasion: Occasion,
  pub readonly day: Date,
  pub readonly lines: List<Line>,
  pub readonly payments: List<Payment>,
  // The parts of each payment, in the order that they were recorded.
  pub readonly parts: List<List<Part>>,
  // The positions of the payments that have been made, and the things that have been carried out.
  paid: Set<Int>,
  packed: Set<ItemId>,
}
  // It balances to the cent: the payments leave everyone exactly where the lines say, or in a
  // combination, which has no lines, where the payments that it replaced would have.
  claim every person: PersonId {
    if @occasion is :combination(replaced) {
      net(@payments, person) == net(replaced.map(due => due.rest), person)
    } else {
      net(@payments, person) == net(@lines.flat_map(line => line.debts), person)
    }
  }
  claim if @occasion is :combination(_) { @lines.is_empty() }
  // Parts never come to a whole payment, since paying the rest ticks it.
  claim leaves_some_of_each(@parts, @payments)
  // Ticking things off never changes what was agreed.
  claim every method { @has_terms_of(old self) }

pub spec fn leaves_some_of_each(parts: [List<Part>], payments: [Payment]) -> Bool {
  parts.size == payments.size and every position, payment in payments {
    parts[position].sum(part => part.amount) < payment.amount
  }
}

pub spec fn Settlement.has_terms_of(self, other: Settlement) -> Bool {
  identical(@lines, other.lines)
    and (@occasion, @day) == (other.occasion, other.day)
    and @payments == other.payments
}

// Only those who owe overall pay, only those who are owed are paid, and there are fewer payments
// than people with something to settle.
pub spec fn Settlement.has_few_payments(self) -> Bool {
  debts = @lines.flat_map(line => line.debts)
  (every payment in @payments { net(debts, payment.from) < 0 < net(debts, payment.to) })
    and (@payments.is_empty() or @payments.size < count_unsettled(@balances()))
}

pub fn Settlement.new(occasion: Occasion, day: Date, take lines: List<Line>) -> Settlement {
  require occasion is not :combination(_)
  claim identical(result.lines, old lines) and result.occasion == occasion and result.day == day
  claim result.has_few_payments()

  payments = simplify(debts_of(lines))
  Settlement {
    occasion,
    day,
    lines,
    payments,
    parts: no_parts(payments),
    paid: Set(),
    packed: Set(),
  }
}

pub fn Settlement.combining(replaced: [Due], day: Date) -> Settlement {
  claim result.occasion == :combination(replaced) and result.day == day
  claim is_short_for(result.payments, replaced.map(due => due.rest))
  claim not result.has_tick_or_part()

  payments = shorten(replaced.map(due => due.rest))
  Settlement {
    occasion: :combination(replaced),
    day,
    lines: [],
    payments,
    parts: no_parts(payments),
    paid: Set(),
    packed: Set(),
  }
}

fn no_parts(payments: [Payment]) -> List<List<Part>> { List.filled(payments.size, List<Part>()) }

// What the rate made of the thing, whether or not another value was agreed.
pub fn Settlement.worth_of(self, line: Line) -> Price { line.before.worth_on(@day) }

pub fn Settlement.balances(self) -> Balances {
  claim every person: PersonId { (result.get(person) else 0) == net(@payments, person) }

  balances_of(debts_behind(@occasion, @lines))
}

fn debts_behind(occasion: Occasion, lines: [Line]) -> List<Payment> {
  if occasion is :combination(replaced) { replaced.map(due => due.rest) } else { debts_of(lines) }
}

pub fn Settlement.replaced(self) -> [Due] {
  if @occasion is :combination(replaced) { replaced } else { [] }
}

pub fn Settlement.replaces(self, id: PaymentId) -> Bool { @replaced().any(due => due.id == id) }

// The list of what to carry out has every thing that leaves the home, and none that stays.
pub fn Settlement.outgoing(self) -> List<Line> {
  claim identical(
    result[..],
    @lines.filter(line => {
      line.deal is :taken(_) | :sold(_, _) | :discarded | :returned
    })[..],
  )

  @lines.filter(line => line.deal.removes_item())
}

pub fn Settlement.is_paid(self, position: Int) -> Bool { @paid.has(position) }

pub fn Settlement.has_tick_or_part(self) -> Bool {
  claim result == any position, parts in @parts { @paid.has(position) or parts.size > 0 }
  claim result or every person: PersonId { @received_by(person) == 0 }

  any position, parts in @parts { @is_paid(position) or not parts.is_empty() }
}

pub fn Settlement.is_packed(self, id: ItemId) -> Bool { @packed.has(id) }

// Ticking a payment pays whatever its parts don't.
pub spec fn Settlement.paid_on(self, position: Int) -> Int {
  if @paid.has(position) {
    @payments[position].amount
  } else {
    @parts[position].sum(part => part.amount)
  }
}

// The money that a person has had from its payments, less what they've handed over.
pub spec fn Settlement.received_by(self, person: PersonId) -> Int {
  range_list(0, @payments.size).sum(at => effect(@payments[at], @paid_on(at), person))
}

// Each payment with anything paid on it, with all that's been paid as its amount.
pub fn Settlement.paid_so_far(self) -> List<Payment> {
  claim result.map(paid => (paid.from, paid.to, Int(paid.amount)))
    == range_list(0, @payments.size)
      .filter(at => @paid_on(at) > 0)
      .map(at => (@payments[at].from, @payments[at].to, @paid_on(at)))
  claim every person: PersonId { net(result, person) == @received_by(person) }

  var all = List<Payment>()
  for position, payment in @payments {
    paid = payment.amount - (@unpaid_at(position)?.amount else 0)
    if paid > 0 { all.push(Payment { ..payment, amount: paid }) }
  }

  all
}

// What's left of a payment after its parts. It's none for one that's ticked, or isn't there. A
// settlement can't tell whether a later one has combined it, as `ledger.open_payment` does.
pub fn Settlement.unpaid_at(self, position: Int) -> Payment? {
  claim never panics
  claim terminates

  payment = try @payments.get(position)
  if @is_paid(position) { return none }
  Payment { ..payment, amount: payment.amount - @parts[position].sum(part => part.amount) }
}

pub fn Settlement.mark_paid(edit self, position: Int, is_paid: Bool) {
  if is_paid { @paid.add(position) } else { @paid.swap_remove(position) }
}

// Paying exactly what's left is the same as ticking.
pub fn Settlement.pay_part(edit self, position: Int, part: Part) {
  require @unpaid_at(position) is some(rest) and part.amount <= rest.amount

  if @unpaid_at(position)?.amount == part.amount {
    @paid.add(position)
  } else {
    @parts[position].push(part)
  }
}

pub fn Settlement.remove_part(edit self, position: Int, at: Int) {
  require @parts.get(position) is some(parts) and 0 <= at < parts.size

  @parts[position].remove(at)
}

pub fn Settlement.mark_packed(edit self, id: ItemId, is_packed: Bool) {
  if is_packed { @packed.add(id) } else { @packed.swap_remove(id) }
}

pub data SavedSettlement {
  occasion: Occasion,
  day: Date,
  lines: List<Line>,
  payments: List<Payment>,
  // It's left out if there are none, as it was before there could be any.
  parts: List<List<Part>>? = none,
  paid: Set<Int>,
  packed: Set<ItemId>,
}

// A saved settlement is read only if it still balances, and its parts fit its payments.
pub Settlement is StandIn {
  fn stand_in(self) -> SavedSettlement {
    SavedSettlement {
      occasion: @occasion,
      day: @day,
      lines: @lines,
      payments: @payments,
      parts: if @parts == no_parts(@payments) { none } else { @parts },
      paid: @paid,
      packed: @packed,
    }
  }

  fn from_stand_in(take saved: SavedSettlement) -> Settlement? {
    SavedSettlement { occasion, day, lines, payments, parts: saved_parts, paid, packed } =
      take saved
    if occasion is :combination(_) and not lines.is_empty() { return none }
    if not are_equivalent(payments, debts_behind(occasion, lines)) { return none }
    parts = saved_parts else no_parts(payments)
    if parts.size != payments.size { return none }
    for position, payment in payments {
      if parts[position].sum(part => part.amount) >= payment.amount { return none }
    }

    Settlement { occasion, day, lines, payments, parts, paid, packed }
  }
}
