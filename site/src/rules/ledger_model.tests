// Runs ticks, parts and combinations beside a plain model that's written from README.md.
import ./backup_file { read_backup, write_backup }
import ./fixtures { new_year }
import ./household { Household, Proposal }
import ./item { Asset, Item }
import ./ledger { combined_into, open_payments, standings }
import ./person { PersonId, Stay }
import ./settlement { PaymentId }
import ./shares { Shares }

const day = new_year(2024)
const head_count = 6

type Who = Int where 0 <= it < head_count
type Cost = Int where 1 <= it <= 9
type Offered = Int where 0 <= it <= 5

// A u8 picks one of the payments so far, and a bit of `chosen` does too.
type Event =
  | hand_over(taker: Who, payer: Who, first: Cost, second: Cost)
  | tick(u8, Bool)
  | pay(u8, Offered)
  | remove_first_part(u8)
  | combine(chosen: [Bool; 7], only_open: Bool)
  | take_back

type State = open | ticked | combined(into: Int)

data Slip {
  id: PaymentId,
  from: Int,
  to: Int,
  agreed: Int,
  parts: List<Int> = [],
  state: State = :open,
}

fn Slip.left(self) -> Int {
  if @state is :open { @agreed - @parts.sum() } else { 0 }
}

fn overall(slips: [Slip]) -> [Int; head_count] {
  var owed = [0; head_count]
  for slip in slips {
    owed[slip.from] -= slip.left()
    owed[slip.to] += slip.left()
  }

  owed
}

fn latest_slips(home: Household) -> List<Slip> {
  settlement = home.settlements.size - 1
  var slips = List<Slip>()
  for position, made in home.settlements[settlement].payments {
    id = PaymentId { settlement, position }
    slips.push(Slip { id, from: Int(made.from), to: Int(made.to), agreed: made.amount })
  }

  slips
}

fn combine(edit home: Household, edit slips: List<Slip>, chosen: [Slip]) {
  ids = chosen.map(slip => slip.id)
  if chosen.size < 2 or chosen.any(slip => slip.state is not :open) {
    expect home.combine(ids, day) fails _
    return
  }

  home.combine(ids, day)
  (added, owed) = (latest_slips(home), overall(chosen))
  expect overall(added) == owed and added.all(slip => owed[slip.from] < 0 < owed[slip.to])
  expect added.size <= chosen.size and added.size < max(1, owed.count(cents => cents != 0))
  for edit slip in slips {
    if ids.has(slip.id) { slip.state = :combined(home.settlements.size - 1) }
  }

  slips.append(added)
}

fn take_back(edit home: Household, edit slips: List<Slip>) {
  latest = copy (home.settlements.last() else return)
  number = home.settlements.size - 1
  is_combination = slips.any(slip => slip.state == :combined(number))
  if is_combination
      and slips.any(slip => slip.id.settlement == number and slip.left() < slip.agreed) {
    expect home.take_back(latest) fails _
    return
  }

  owed = overall(slips)
  home.take_back(latest)
  slips.retain(slip => slip.id.settlement != number)
  for edit slip in slips {
    if slip.state == :combined(number) { slip.state = :open }
  }

  if is_combination { expect overall(slips) == owed }
}

fn change_one(event: Event, edit home: Household, edit slip: Slip) {
  id = slip.id
  match event {
    :tick(_, is_paid) if slip.state is :combined(_) => {
      expect home.mark_paid(id, is_paid) fails _
    }
    :tick(_, is_paid) => {
      home.mark_paid(id, is_paid)
      slip.state = if is_paid { :ticked } else { :open }
    }
    :pay(_, cents) if cents == 0 or cents > slip.left() => {
      expect home.pay_part(id, cents, day) fails _
    }
    :pay(_, cents) => {
      home.pay_part(id, cents, day)
      if cents == slip.left() { slip.state = :ticked } else { slip.parts.push(cents) }
    }
    else => {
      part = home.settlements[id.settlement].parts[id.position].first() else return
      if slip.state is :open {
        home.remove_part(id, 0, part)
        slip.parts.remove(0)
      } else {
        expect home.remove_part(id, 0, part) fails _
      }
    }
  }
}

fn run(event: Event, edit home: Household, edit slips: List<Slip>) {
  match event {
    :hand_over(taker, payer, first, second) => {
      payers = [PersonId(payer), PersonId((payer + 1) % head_count)]
      asset = Asset.bought(Int(first) + second, 0, Shares.as_paid(payers, [first, second]))
      id = home.add_item(Item { name: "Thing", kind: :other, since: day, tenure: :shared(asset) })
      home.settle(Proposal { occasion: :clear_out, day, deals: [(id, :taken(PersonId(taker)))] })
      slips.append(latest_slips(home))
    }
    :tick(which, _) | :pay(which, _) | :remove_first_part(which) => if not slips.is_empty() {
      at = slips.size - 1 - which % slips.size
      change_one(event, edit home, edit slips[at])
    }
    :combine(bits, only_open) => {
      var chosen = List<Slip>()
      for at, slip in slips {
        if bits[at % bits.size] and (slip.state is :open or not only_open) { chosen.push(slip) }
      }

      combine(edit home, edit slips, chosen)
    }
    :take_back => take_back(edit home, edit slips)
  }
}

test "any run of ticks, parts and combinations goes as a plain model says, and can be saved" (
  events: [Event; 40],
) {
  set_time_limit(120s)
  var home = Household("Model"), slips = List<Slip>()
  for who in 0..head_count {
    _ = home.add_person("Roommate {who}", Stay { moved_in: day })
  }

  for event in events {
    run(event, edit home, edit slips)
    expect open_payments(home.settlements).map(due => (due.id, Int(due.rest.amount)))
      == slips.filter(slip => slip.state is :open).map(slip => (slip.id, slip.left()))
    for slip in slips {
      into = if slip.state is :combined(number) { number } else { none }
      expect combined_into(home.settlements, slip.id) == into
    }

    balances = standings(home.settlements)
    for who, cents in overall(slips) { expect (balances.get(PersonId(who)) else 0) == cents }
  }

  expect read_backup(write_backup(home)) == home
}
