// Runs the whole life of a household, with loans, move-outs and archiving, on any dates, beside a
// plain model that's written from README.md. model.tests has the model of one thing's shares.
import json
import time { Date }
import ./backup_file { read_backup, write_backup }
import ./buy_in { BuyIn }
import ./deal { Deal }
import ./fixtures { new_year }
import ./household { Household, Proposal, Refusal }
import ./item { Asset, Item, ItemId, Lender, Tenure }
import ./model { Model, Step, Who, deal_of }
import ./money { Price }
import ./move_out { Answer, MoveOut }
import ./payments { Payment }
import ./person { PersonId, Stay }
import ./settlement { Occasion }
import ./shares { Shares, whole }
import ./wear { Rate }

const thing_count = 6

type MonthNumber = Int where 0 <= it <= 59
type DayNumber = Int where 0 <= it <= 7
type Which = Int where 0 <= it < thing_count
type Weight = Int where 0 <= it <= 9

// A date from 2020 to 2024, which is often at the end of a month.
data Day { month: MonthNumber, day: DayNumber }

data Thing { since: Day, price: Price, rate: Rate, paid: [Weight; 4] }

type Act = trade(Step) | discard | give_back

// The value that's agreed for each thing, whether or not its deal uses one.
type Values = [Price?; thing_count]

type Event =
  | settle(Day, leaver: Who?, acts: [Act?; thing_count], Values)
  // These two take their deals from the dialogs' usual answers.
  | move_out(Who, Day, today: Day, Values)
  | buy_in(Who, Day, Values)
  | set_moving_day(Who, Day?)
  | archive(Who, today: Day)
  | unarchive(Who)
  | set_rate(Which, Rate)
  | take_back

data Roommate { moved_in: Date, moved_out: Date? = none, is_archived: Bool = false }

// A loan has a lender, and a model with no shares. `dealt_on` has the dates of its settlements.
data Entry { since: Date, lender: Lender?, model: Model, dealt_on: List<Date> = [] }

// What taking a settlement back has to restore.
data Undo { entries: List<Entry>, dealt: List<Int>, leaver: Who?, planned: Date? }

data Register { people: List<Roommate>, entries: List<Entry> = [], undos: List<Undo> = [] }

fn Day.date(self) -> Date {
  first = Date { year: 2020 + @month / 12, month: 1 + @month % 12, day: 1 }
  first.with_day([31, 30, 29, 28, 1, 2, 15, 27][@day])
}

// Turns the calendar's pages one by one.
fn count_months(since: Date, day: Date) -> Int {
  var months = 0, year = Int(since.year), month = Int(since.month)
  loop {
    (year, month) = if month == 12 { (year + 1, 1) } else { (year, month + 1) }
    full_on = Date.of(year, month, since.day) else Date { year, month: month + 1, day: 1 }
    if full_on > day { return months }
    months += 1
  }
}

fn Roommate.has_left(self, day: Date) -> Bool { @moved_out is some(last) and last <= day }

fn Entry.is_held_by(self, who: Int) -> Bool {
  not @model.is_gone and (@model.shares[who] > 0.0 or @lender == Lender.roommate(PersonId(who)))
}

// Returns what each person is owed, or none if the act makes no sense.
fn Register.apply(edit self, which: Int, act: Act, day: Date, agreed: Price?) -> [F64; 4]? {
  edit entry = @entries[which]
  if entry.model.is_gone or day < entry.since { return none }
  if entry.dealt_on.any(recorded => day < recorded) { return none }
  if (entry.lender is not none) != (act is :give_back) { return none }
  :trade(step) = act else {
    entry.model.is_gone = true
    return [0.0; 4]
  }

  for who, person in @people {
    is_refused = match step {
      :buyout(_, buys) => buys[who] and (person.is_archived or person.has_left(day))
      :buy_in(buyer) => buyer == who and (person.is_archived or person.has_left(day))
      :taken(taker) | :sold(_, taker) => taker == who and person.is_archived
    }

    if is_refused { return none }
  }

  entry.model.apply(step, count_months(entry.since, day), agreed)
}

// Returns false if it can't be taken back.
fn Register.take_back(edit self, undo: Undo) -> Bool {
  for who, person in @people {
    is_affected = undo.leaver == who or undo.dealt.any(which => undo.entries[which].is_held_by(who))
    if is_affected and person.is_archived { return false }
  }

  for which in undo.dealt {
    @entries[which].model = Model { ..undo.entries[which].model, rate: @entries[which].model.rate }
    @entries[which].dealt_on.pop()
  }

  if undo.leaver is some(who) { @people[who].moved_out = undo.planned }
  @undos.pop()
  true
}

fn Act.deal(self) -> Deal {
  match self {
    :trade(step) => deal_of(step)
    :discard => :discarded
    :give_back => :returned
  }
}

fn Act.of(deal: Deal) -> Act {
  match deal {
    :buyout(seller, buyers) => {
      var buys = [false; 4]
      for buyer in buyers { buys[Int(buyer)] = true }
      :trade(:buyout(Int(seller), buys))
    }
    :buy_in(buyer) => :trade(:buy_in(Int(buyer)))
    :taken(taker) => :trade(:taken(Int(taker)))
    :sold(price, collector) => :trade(:sold(price, Int(collector)))
    :discarded => :discard
    :returned => :give_back
  }
}

// Four things are shared, one is lent by a roommate, and one by an outsider.
fn start(things: [Thing], lender: Who) -> (Household, Register) {
  var home = Household("Model"), register = Register { people: [] }
  for who, year in [2020, 2020, 2020, 2021] {
    _ = home.add_person("Roommate {who}", Stay { moved_in: new_year(year) })
    register.people.push(Roommate { moved_in: new_year(year) })
  }

  loans: List<Lender> = [:roommate(PersonId(lender)), :outsider("An aunt")]
  for which, thing in things {
    // Things arrive in the first year, so that most deals come after that.
    since = Day { ..thing.since, month: thing.since.month % 12 }.date()
    var paid = thing.paid.map(weight => Int(weight))
    paid[which % 4] += 1
    var model = Model { price: F64(thing.price), rate: F64(thing.rate), shares: [0.0; 4] }
    tenure: Tenure = if loans.get(which - 4) is some(loan) {
      :lent(loan)
    } else {
      for who in 0..4 { model.shares[who] = F64(paid[who]) / F64(paid.sum()) }
      payers = List.filled_by(4, who => PersonId(who))
      :shared(Asset.bought(thing.price, thing.rate, Shares.as_paid(payers, paid)))
    }

    _ = home.add_item(Item { name: "Thing", kind: :other, since, tenure })
    register.entries.push(Entry { since, lender: loans.get(which - 4), model })
  }

  (home, register)
}

fn received(payments: [Payment], who: Int) -> F64 {
  F64(payments.sum(payment => if Int(payment.to) == who { Int(payment.amount) } else { 0 }))
    - F64(payments.sum(payment => if Int(payment.from) == who { Int(payment.amount) } else { 0 }))
}

// An act that makes no sense has to stop the settlement, which then goes ahead without it.
fn settle(
  edit home: Household,
  edit register: Register,
  day: Date,
  leaver: Who?,
  acts: [Act?],
  values: Values,
) {
  planned = if leaver is some(who) { register.people[who].moved_out } else { none }
  occasion: Occasion = if leaver is some(who) {
    :move_out(PersonId(who), planned)
  } else {
    :clear_out
  }

  var proposal = Proposal { occasion, day, deals: [] }
  var after = copy register, dealt = List<Int>(), owed = List<[F64; 4]>()
  for which, drawn in acts {
    if values[which] is some(value) { proposal.agreed[ItemId(which)] = value }
    act = drawn else continue
    proposal.deals.push((ItemId(which), act.deal()))
    if after.apply(which, act, day, values[which]) is some(amounts) {
      after.entries[which].dealt_on.push(day)
      dealt.push(which)
      owed.push(amounts)
    } else {
      expect home.settle(proposal) fails _
      proposal.deals.pop()
    }
  }

  is_possible = match leaver {
    some(who) => not register.people[who].is_archived and register.people[who].moved_in <= day
    none => not dealt.is_empty()
  }

  if not is_possible {
    expect home.settle(proposal) fails _
    return
  }

  preview = home.preview(proposal)
  home.settle(proposal)
  expect home.settlements.last() == preview
  if leaver is some(who) { after.people[who].moved_out = day }
  after.undos.push(Undo { entries: register.entries, dealt, leaver, planned })
  register = after

  // Four people never need more than three payments, however many things there are.
  expect preview.payments.size <= 3
  for who in 0..4 {
    for at, line in preview.lines {
      expect (received(line.debts, who) - owed[at][who]).abs() < 3.0
    }

    expect received(preview.payments, who) == preview.lines.sum(line => received(line.debts, who))
  }
}

// A proposal that's dated too early has to be refused. This returns the date to try next, if so.
fn later_day(home: Household, register: Register, proposal: Proposal) -> Date? {
  days = proposal.deals.flat_map(((id, _)) => register.entries[Int(id)].dealt_on)
  latest = try days.filter(day => day > proposal.day).max()
  expect home.preview(proposal) fails _
  latest
}

// The usual buyers have to be the model's. Where it has none, someone is ticked by hand.
fn check_buyers(home: Household, register: Register, edit plan: MoveOut) {
  residents = [0, 1, 2, 3].filter(who => {
    person = register.people[who]
    is_gone = person.is_archived or person.has_left(plan.day) or person.has_left(plan.today)
    who != Int(plan.leaver) and person.moved_in <= plan.day and not is_gone
  })

  for (id, deal) in plan.proposal(home, :move_out(plan.leaver, none)).deals {
    :buyout(_, buyers) = deal else continue
    owners = residents.filter(who => register.entries[Int(id)].is_held_by(who))
    expect buyers.map(buyer => Int(buyer)) == if owners.is_empty() { residents } else { owners }
    if buyers.is_empty() {
      offered = plan.possible_buyers(home)
      plan.answers[id] = Answer { buyers: offered, ticked_by_hand: offered }
    }
  }
}

// Once it has its buyers and a late enough date, none of a dialog's deals may be refused.
fn settle_all(
  edit home: Household,
  edit register: Register,
  proposal: Proposal,
  leaver: Who?,
  values: Values,
) {
  var acts: [Act?; thing_count] = [none; thing_count]
  for (id, deal) in proposal.deals { acts[Int(id)] = Act.of(deal) }
  number = home.settlements.size
  settle(edit home, edit register, proposal.day, leaver, acts, values)
  expect home.settlements[number..].sum(made => made.lines.size) == proposal.deals.size
}

fn run(event: Event, edit home: Household, edit register: Register) {
  match event {
    :settle(day, leaver, acts, values) =>
      settle(edit home, edit register, day.date(), leaver, acts, values)
    :move_out(who, drawn, today, values) => {
      // By 2021 everyone and everything has arrived.
      var plan = MoveOut {
        leaver: PersonId(who),
        day: max(drawn.date(), new_year(2021)),
        today: today.date(),
      }

      occasion = Occasion.move_out(plan.leaver, none)
      if later_day(home, register, plan.proposal(home, occasion)) is some(day) { plan.day = day }
      check_buyers(home, register, edit plan)
      settle_all(edit home, edit register, plan.proposal(home, occasion), who, values)
      expect not register.entries.any(entry => entry.is_held_by(who))
    }
    :buy_in(who, drawn, values) => {
      var plan = BuyIn { buyer: PersonId(who), day: drawn.date() }

      // More things may have arrived by a later date.
      while later_day(home, register, plan.proposal(home)) is some(day) { plan.day = day }
      if register.people[who].is_archived or register.people[who].has_left(plan.day) { return }
      settle_all(edit home, edit register, plan.proposal(home), none, values)
      for entry in register.entries {
        is_for_sale = entry.lender is none and not entry.model.is_gone and entry.since <= plan.day
        if is_for_sale { expect entry.is_held_by(who) }
      }
    }
    :set_moving_day(who, day) => {
      edit person = register.people[who]
      stay = Stay { moved_in: person.moved_in, moved_out: day.map(drawn => drawn.date()) }
      if person.is_archived or (stay.moved_out is some(last) and last < person.moved_in) {
        expect home.correct_person(PersonId(who), "Roommate {who}", stay) fails _
      } else {
        home.correct_person(PersonId(who), "Roommate {who}", stay)
        person.moved_out = stay.moved_out
      }
    }
    :archive(who, today) => {
      is_holder = register.entries.any(entry => entry.is_held_by(who))
      if is_holder or not register.people[who].has_left(today.date()) {
        expect home.archive(PersonId(who), today.date()) fails _
      } else {
        home.archive(PersonId(who), today.date())
        register.people[who].is_archived = true
      }
    }
    :unarchive(who) => {
      home.unarchive(PersonId(who))
      register.people[who].is_archived = false
    }
    :set_rate(which, rate) => {
      home.describe_item(ItemId(which), "Thing", :other, rate)
      register.entries[which].model.rate = F64(rate)
    }
    :take_back => {
      latest = copy (home.settlements.last() else return)
      undo = copy (register.undos.last() else panic("each settlement has one"))
      if register.take_back(undo) {
        home.take_back(latest)
      } else {
        expect home.take_back(latest) fails Refusal.archived(_)
      }
    }
  }
}

fn expect_agreement(home: Household, register: Register) {
  expect home.settlements.size == register.undos.size
  for who, person in register.people {
    expect home.people[who].stay == Stay { moved_in: person.moved_in, moved_out: person.moved_out }
    expect home.people[who].is_archived == person.is_archived
  }

  for which, entry in register.entries {
    item = home.items[ItemId(which)]
    expect item.is_here() == not entry.model.is_gone
    if entry.lender is some(lender) { expect item.tenure == :lent(lender) }
    for who in 0..4 {
      expect item.holders().has(PersonId(who)) == entry.is_held_by(who)
      if item.is_here() and item.shares() is some(held) {
        expect (F64(held.of(PersonId(who))) / F64(whole) - entry.model.shares[who]).abs() < 1e-7
      }
    }
  }
}

test "any life of a household goes as a plain model says, and can be saved" (
  things: [Thing; thing_count],
  lender: Who,
  events: [Event; 16],
) {
  set_time_limit(120s)
  var (home, register) = start(things, lender)
  for event in events {
    run(event, edit home, edit register)
    expect_agreement(home, register)
  }

  expect json.try_decode<Household>(json.encode(home)) == home
  expect read_backup(write_backup(home)) == home
}
