// A thing as it's being typed in, which may still have gaps and mistakes.
import time { Date }
import unicode
import ./item { Asset, Item, Kind, Lender, Tenure }
import ./money { Cents, Money, as_price }
import ./person { PersonId }
import ./shares { Shares }
import ./wear { Rate }

pub data Entry {
  name: Text = "",
  since: Date?,
  is_loan: Bool = false,
  price: Money? = none,
  is_uneven: Bool = false,
  amounts: Map<PersonId, Money> = Map(),
  // With no lender among the roommates, it's lent by the outsider.
  lender: PersonId? = none,
  outsider: Text = "",
  // Until these are chosen, they follow the name and the date.
  chosen_kind: Kind? = none,
  chosen_payers: List<PersonId>? = none,
  // Until something is typed in its field, even a mistake, the rate follows the kind.
  typed_rate: Text? = none,
}

pub type Mistake =
  | no_date
  | bad_price
  | bad_rate
  | no_payer
  | bad_amount
  | amounts_differ(total: Cents)
  | no_lender

pub fn Entry.of(item: Item) -> Entry {
  entry = Entry { name: item.name, since: item.since, chosen_kind: item.kind }
  match item.tenure {
    :lent(:roommate(lender)) => Entry { ..entry, is_loan: true, lender }
    :lent(:outsider(outsider)) => Entry { ..entry, is_loan: true, outsider }
    :shared(asset) => {
      payers = asset.paid_by.owners()
      paid = asset.paid_by.divide(asset.price)
      Entry {
        ..entry,
        price: Money.units(asset.price),
        is_uneven: asset.paid_by != Shares.evenly(payers),
        amounts: Map.of(payers, payer => (payer, Money.units(paid[payer]))),
        typed_rate: "{asset.rate}",
        chosen_payers: payers,
      }
    }
  }
}

pub fn Entry.kind(self) -> Kind { @chosen_kind else guess_kind(@name) }

// What the rate's field holds.
pub fn Entry.rate_text(self) -> Text { @typed_rate else "{@kind().usual_rate}" }

// It takes the digits of any script, as the other fields for numbers do.
pub fn read_rate(typed: Str) -> Rate? {
  var digits = ""
  for char in unicode.trim(typed).chars {
    if unicode.digit_value(char) is some(digit) {
      digits += "{digit}"
    } else {
      digits.push_char(char)
    }
  }

  Rate.of(try digits.to_int())
}

pub fn Entry.to_item(self, payers: [PersonId]) -> Item fails Mistake {
  // Whatever its name and picture, a purchase gets the rate that was typed, or else is refused.
  claim if succeeds and not @is_loan and @typed_rate is some(typed) {
    result.tenure is :shared(asset) and read_rate(typed) == asset.rate
  }

  since = @since else fail Mistake.no_date
  tenure = if @is_loan { Tenure.lent(@read_lender()) } else { :shared(@read_asset(payers)) }
  Item { name: unicode.trim(@name), kind: @kind(), since, tenure }
}

fn Entry.read_lender(self) -> Lender fails Mistake {
  if @lender is some(id) { return :roommate(id) }
  if unicode.trim(@outsider).is_empty() { fail Mistake.no_lender }
  :outsider(unicode.trim(@outsider))
}

fn Entry.read_asset(self, payers: [PersonId]) -> Asset fails Mistake {
  price = as_price(@price) else fail Mistake.bad_price
  rate = read_rate(@rate_text()) else fail Mistake.bad_rate
  if payers.is_empty() { fail Mistake.no_payer }
  if not @is_uneven { return Asset.bought(price, rate, Shares.evenly(payers)) }

  paid =
    payers.map(payer => Int(as_price(@amounts.get(payer) else 0.00) else fail Mistake.bad_amount))
  if paid.sum() != price { fail Mistake.amounts_differ(paid.sum()) }

  // A thing that was free belongs to everyone who's named, equally.
  shares = if price == 0 { Shares.evenly(payers) } else { Shares.as_paid(payers, paid) }
  Asset.bought(price, rate, shares)
}

// The last word that's known decides, since a coffee table is a table and a table lamp is a lamp.
fn guess_kind(name: Str) -> Kind {
  unicode.lower(name).words().list().filter_map(word => kind_called(word)).last() else :other
}

table kind_called(word: Str) -> Kind? {
  "sofa" or "couch" or "futon"                => :sofa
  "chair" or "chairs" or "armchair"           => :chair
  "table" or "desk"                           => :dining_table
  "shelf" or "shelves" or "bookshelf" or "bookcase" => :shelves
  "lamp" or "light"                           => :lamp
  "rug" or "carpet"                           => :rug
  "tv" or "television" or "monitor"           => :television
  "speaker" or "speakers" or "stereo"         => :speaker
  "fridge" or "refrigerator" or "freezer"     => :fridge
  "washer" or "washing" or "dryer" or "dishwasher" => :washer
  "coffee" or "espresso"                      => :coffee
  "pot" or "pots" or "pan" or "pans" or "cooker" => :cookware
  "vacuum" or "hoover"                        => :vacuum
  "plant" or "plants" or "fern" or "monstera" => :plant
  else                                        => none
}
