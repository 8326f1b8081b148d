// The household that a first visit shows. It's built by the same calls as a real one, and its dates
// count back from today, so that it never goes stale.
import time { Date }
import ./household { Household, Proposal }
import ./item { Asset, Item, ItemId, Kind, Lender }
import ./money { Price }
import ./person { Stay }
import ./settlement { PaymentId }
import ./shares { Shares }

pub fn example(today: Date) -> Household {
  build(today.with_day(1)) catch _ { panic("the example breaks a rule") }
}

fn build(now: Date) -> Household {
  var home = Household("14 Juniper Street")
  home.is_example = true

  maya = home.add_person("Maya", Stay { moved_in: ago(now, 36) })
  theo = home.add_person("Theo", Stay { moved_in: ago(now, 36) })
  priya = home.add_person("Priya", Stay { moved_in: ago(now, 36) })
  founders = Shares.evenly([maya, theo, priya])
  _ = home.add_item(bought("Sofa", :sofa, 1260_00, ago(now, 36), founders))
  fridge = home.add_item(bought("Fridge", :fridge, 720_00, ago(now, 36), founders))
  tv_payers = Shares.as_paid([theo, priya], [450_00, 150_00])
  tv = home.add_item(bought("TV", :television, 600_00, ago(now, 30), tv_payers))
  table_payers = Shares.as_paid([maya, priya], [300_00, 100_00])
  dining = home.add_item(bought("Oak table", :dining_table, 400_00, ago(now, 30), table_payers))
  _ = home.add_item(lent("Wool rug", :rug, ago(now, 27), :outsider("Maya's aunt")))

  home.settle(Proposal {
    occasion: :move_out(priya, none),
    day: ago(now, 18),
    deals: [
      (fridge, :buyout(priya, [maya, theo])),
      (tv, :buyout(priya, [theo])),
      (dining, :buyout(priya, [maya])),
    ],
  })

  jonas = home.add_person("Jonas", Stay { moved_in: ago(now, 18) })
  home.settle(Proposal {
    occasion: :buy_in(jonas),
    day: ago(now, 18),
    deals: [(fridge, :buy_in(jonas)), (tv, :buy_in(jonas)), (dining, :buy_in(jonas))],
  })

  _ = home.add_item(lent("Reading chair", :chair, ago(now, 18), :roommate(jonas)))
  trio = Shares.evenly([maya, theo, jonas])
  washer = home.add_item(bought("Washing machine", :washer, 600_00, ago(now, 15), trio))
  speaker = home.add_item(bought("Speaker", :speaker, 240_00, ago(now, 12), trio))
  coffee_payers = Shares.as_paid([maya, jonas], [120_00, 360_00])
  _ = home.add_item(bought("Espresso machine", :coffee, 480_00, ago(now, 9), coffee_payers))

  home.settle(Proposal {
    occasion: :move_out(theo, none),
    day: ago(now, 3),
    deals: [
      (fridge, :buyout(theo, [maya, jonas])),
      (tv, :buyout(theo, [maya])),
      (washer, :buyout(theo, [maya, jonas])),
      (speaker, :taken(theo)),
    ],
  })

  noor = home.add_person("Noor", Stay { moved_in: ago(now, 2) })
  _ = home.add_item(
    bought("Monstera", :plant, 45_00, ago(now, 1), Shares.evenly([maya, jonas, noor]))
  )
  _ = home.add_item(bought("Floor lamp", :lamp, 120_00, ago(now, 1), Shares.evenly([jonas, noor])))

  tick_off(edit home, speaker)
  home
}

// Everything has been paid and carried out, but for the very last payment.
fn tick_off(edit home: Household, carried: ItemId) {
  for number in 0..home.settlements.size {
    for position in 0..home.settlements[number].payments.size {
      home.mark_paid(PaymentId { settlement: number, position }, true)
    }
  }

  latest = home.settlements.size - 1
  last = PaymentId { settlement: latest, position: home.settlements[latest].payments.size - 1 }
  home.mark_paid(last, false)
  home.mark_packed(latest, carried, true)
}

fn ago(now: Date, months: Int) -> Date { now.plus_months(-months) else now }

fn bought(name: Str, kind: Kind, price: Price, since: Date, paid_by: Shares) -> Item {
  Item { name, kind, since, tenure: :shared(Asset.bought(price, kind.usual_rate, paid_by)) }
}

fn lent(name: Str, kind: Kind, since: Date, lender: Lender) -> Item {
  Item { name, kind, since, tenure: :lent(lender) }
}

test "the sofa was bought by three people, and only one of them still lives here" {
  today = Date { year: 2027, month: 3, day: 31 }
  home = example(today)
  owners = home.items[ItemId(0)].holders().filter_map(id => home.person(id))
  expect owners.map(owner => owner.stay.includes(today)) == [true, false, false]
}
