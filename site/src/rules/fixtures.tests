// People, dates and things that several files' tests use.
import time { Date }
import ./household { Household }
import ./item { Asset, Item, ItemId, Tenure }
import ./payments { Amount, Payment }
import ./person { PersonId, Stay }
import ./shares { Shares }

pub const ana = PersonId(0)
pub const ben = PersonId(1)
pub const cleo = PersonId(2)
pub const dev = PersonId(3)

pub fn new_year(year: Int) -> Date { Date { year, month: 1, day: 1 } }

pub fn pays(from: PersonId, to: PersonId, amount: Amount) -> Payment {
  Payment { from, to, amount }
}

// It's worth $600 at the start of 2022, of which Ana owns $300, Ben $200 and Cleo $100.
pub fn sofa() -> Item {
  paid_by = Shares.as_paid([ana, ben, cleo], [600_00, 400_00, 200_00])
  tenure = Tenure.shared(Asset.bought(1200_00, 25, paid_by))
  Item { name: "Sofa", kind: :sofa, since: new_year(2020), tenure }
}

pub fn lamp_lent_by(lender: PersonId) -> Item {
  Item { name: "Lamp", kind: :lamp, since: new_year(2020), tenure: :lent(:roommate(lender)) }
}

pub const sofa_id = ItemId(0)
pub const lamp_id = ItemId(1)

// Ana, Ben and Cleo share the sofa, and Ben has lent a lamp. Dev came in 2022, and owns nothing.
pub fn flat() -> Household {
  var home = Household("The flat")
  for name in ["Ana", "Ben", "Cleo"] {
    _ = home.add_person(name, Stay { moved_in: new_year(2020) })
  }

  _ = home.add_person("Dev", Stay { moved_in: new_year(2022) })
  _ = home.add_item(sofa())
  _ = home.add_item(lamp_lent_by(ben))
  home
}
