// A thing as it's being typed in, which may still have gaps and mistakes.
import time { Date }
import unicode
import ./item { Asset, Item, Kind, Lender, Tenure }
import ./money { Cents, Money, Price }
import ./person { PersonId }
import ./shares { Shares }
import ./wear { Rate }

pub data Entry {
  name: Text = "",
  since: Date?,
  is_loan: Bool = false,
  price: Money? = none,
  is_uneven: Bool = false,
  amounts: Map<PersonId, Money> = Map(),
  // With no lender among the roommates, it's lent by the outsider.
  lender: PersonId? = none,
  outsider: Text = "",
  // Until these are chosen, they follow the name and the date.
  chosen_kind: Kind? = none,
  chosen_rate: Rate? = none,
  chosen_payers: List<PersonId>? = none,
}

pub type Mistake =
  | no_date
  | bad_price
  | no_payer
  | bad_amount
  | amounts_differ(total: Cents)
  | no_lender

pub fn Entry.of(item: Item) -> Entry {
  entry = Entry { name: item.name, since: item.since, chosen_kind: item.kind }
  match item.tenure {
    :lent(:roommate(lender)) => Entry { ..entry, is_loan: true, lender }
    :lent(:outsider(outsider)) => Entry { ..entry, is_loan: true, outsider }
    :shared(asset) => {
      payers = asset.paid_by.owners()
      paid = asset.paid_by.divide(asset.price)
      Entry {
        ..entry,
        price: Money.units(asset.price),
        is_uneven: asset.paid_by != Shares.evenly(payers),
        amounts: Map.of(payers, payer => (payer, Money.units(paid[payer]))),
        chosen_rate: asset.rate,
        chosen_payers: payers,
      }
    }
  }
}

pub fn Entry.kind(self) -> Kind { @chosen_kind else guess_kind(@name) }

pub fn Entry.rate(self) -> Rate { @chosen_rate else @kind().usual_rate }

pub fn Entry.to_item(self, payers: [PersonId]) -> Item fails Mistake {
  since = @since else fail Mistake.no_date
  tenure = if @is_loan { Tenure.lent(@read_lender()) } else { :shared(@read_asset(payers)) }
  Item { name: unicode.trim(@name), kind: @kind(), since, tenure }
}

// It's none for an amount that's missing, negative or too large.
pub fn as_price(typed: Money?) -> Price? { Price.of((try typed).units) }

fn Entry.read_lender(self) -> Lender fails Mistake {
  if @lender is some(id) { return :roommate(id) }
  if unicode.trim(@outsider).is_empty() { fail Mistake.no_lender }
  :outsider(unicode.trim(@outsider))
}

fn Entry.read_asset(self, payers: [PersonId]) -> Asset fails Mistake {
  price = as_price(@price) else fail Mistake.bad_price
  if payers.is_empty() { fail Mistake.no_payer }
  if not @is_uneven { return Asset.bought(price, @rate(), Shares.evenly(payers)) }

  paid =
    payers.map(payer => Int(as_price(@amounts.get(payer) else 0.00) else fail Mistake.bad_amount))
  if paid.sum() != price { fail Mistake.amounts_differ(paid.sum()) }

  // A thing that was free belongs to everyone who's named, equally.
  shares = if price == 0 { Shares.evenly(payers) } else { Shares.as_paid(payers, paid) }
  Asset.bought(price, @rate(), shares)
}

// The last word that's known decides, since a coffee table is a table and a table lamp is a lamp.
fn guess_kind(name: Str) -> Kind {
  unicode.lower(name).words().list().filter_map(word => kind_called(word)).last() else :other
}

table kind_called(word: Str) -> Kind? {
  "sofa" or "couch" or "futon"                => :sofa
  "chair" or "chairs" or "armchair"           => :chair
  "table" or "desk"                           => :dining_table
  "shelf" or "shelves" or "bookshelf" or "bookcase" => :shelves
  "lamp" or "light"                           => :lamp
  "rug" or "carpet"                           => :rug
  "tv" or "television" or "monitor"           => :television
  "speaker" or "speakers" or "stereo"         => :speaker
  "fridge" or "refrigerator" or "freezer"     => :fridge
  "washer" or "washing" or "dryer" or "dishwasher" => :washer
  "coffee" or "espresso"                      => :coffee
  "pot" or "pots" or "pan" or "pans" or "cooker" => :cookware
  "vacuum" or "hoover"                        => :vacuum
  "plant" or "plants" or "fern" or "monstera" => :plant
  else                                        => none
}
