// The values that are typed for things in a dialog, and what they add to its proposal.
import unicode
import ./household { Proposal }
import ./item { ItemId }
import ./money { Money, Price, as_price }

// What's in one thing's field.
pub type Valuation = blank | agreed(Price) | invalid

pub data InvalidValue { item: ItemId }

// `sign` is the currency's, which may come first.
pub fn Valuation.read(typed: Str, sign: Str) -> Valuation {
  text = unicode.trim(typed)
  if text.is_empty() { return :blank }
  amount = read_amount(unicode.trim(text.strip_prefix(sign) else text))
  :agreed(as_price(amount) else return :invalid)
}

// Some phones' keypads have only a comma, which can't be one between thousands if two digits at
// most follow it.
fn read_amount(text: Str) -> Money? {
  has_decimal_comma = text.cut(',').1 is some(rest) and rest.size <= 2
  (units, after_mark) = text.cut(if has_decimal_comma { ',' } else { '.' })
  cents = after_mark else ""
  groups = units.split(',').list()
  are_thousands = 1 <= groups[0].size <= 3
    and not units.starts_with("0")
    and groups[1..].all(group => group.size == 3)
  if cents.size > 2 or (groups.size > 1 and not are_thousands) { return none }

  digits = groups.join("")
  if not (digits + cents).bytes.all(byte => byte.is_digit()) { return none }
  Money.read("{digits}.{cents}")
}

// Gives the proposal the values that its deals use, and ignores any others.
pub fn with_values(proposal: Proposal, valuations: Map<ItemId, Valuation>) -> Proposal
    fails InvalidValue {
  claim fails == any (id, deal) in proposal.deals {
    deal is :buyout(_, _) | :buy_in(_) | :taken(_) and valuations.get(id) == Valuation.invalid
  }

  // No other answer changes.
  claim if succeeds {
    identical(result, Proposal { ..proposal, agreed: result.agreed })
  }

  // A thing has no value but the one that was typed for it, and has that if its deal uses one.
  claim if succeeds {
    every id, value in result.agreed { valuations.get(id) == Valuation.agreed(value) }
  }

  claim if succeeds {
    every (id, deal) in proposal.deals {
      if deal is :buyout(_, _) | :buy_in(_) | :taken(_)
          and valuations.get(id) is some(:agreed(value)) {
        result.agreed.get(id) == value
      }
    }
  }

  var agreed = Map<ItemId, Price>()
  for (id, deal) in proposal.deals {
    if not deal.uses_worth() { continue }
    match valuations.get(id) else :blank {
      :blank => {}
      :agreed(value) => agreed[id] = value
      :invalid => fail InvalidValue { item: id }
    }
  }

  Proposal { ..proposal, agreed }
}
