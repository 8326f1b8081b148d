// How the page puts the household's facts into words.
import locale
import unicode
import ./rules/item { Lender }
import ./rules/money { Cents, Money }
import ./rules/person { PersonId }
import ./store

pub fn amount(cents: Cents) -> Text {
  locale.money(Money.units(cents), unicode.upper(store.home.currency.name))
}

// What comes before the digits of an amount.
pub fn currency_sign() -> Text { unicode.trim(amount(0).cut('0').0) }

// An Undo can take a person away while a dialog or a link still names them.
pub fn name_of(id: PersonId) -> Text { store.home.person(id)?.name else "Someone" }

pub fn lender_name(lender: Lender) -> Text {
  match lender {
    :roommate(id) => name_of(id)
    :outsider(name) => name
  }
}
