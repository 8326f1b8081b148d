// Shares as people would say them.
import ./person { PersonId }
import ./shares { Shares, whole }

pub data Slice { key owner: PersonId, label: Text, from_percent: F64, to_percent: F64 }

// The owners' shares side by side, from 0 to 100 percent. They're labeled as fractions if all of
// them are simple ones, and otherwise as percentages that add up to exactly 100.
pub fn slices(shares: Shares) -> List<Slice> {
  are_simple = shares.parts.all((_, parts) => as_fraction(parts) is not none)
  tenths = shares.divide(1000)
  var all = List<Slice>(), so_far = 0
  for owner in shares.owners().sorted_by(person => Int(person)) {
    parts = shares.of(owner)
    label = if are_simple and as_fraction(parts) is some(fraction) {
      fraction
    } else {
      as_percentage(tenths[owner])
    }

    all.push(Slice {
      owner,
      label,
      from_percent: percent(so_far),
      to_percent: percent(so_far + parts),
    })

    so_far += parts
  }

  all
}

pub fn label_of(shares: Shares, owner: PersonId) -> Text? {
  slices(shares).first_where(slice => slice.owner == owner)?.label
}

fn percent(parts: Int) -> F64 { F64(parts) * 100.0 / F64(whole) }

fn as_fraction(parts: Int) -> Text? {
  if parts == whole { return "100%" }
  for denominator in 2..=12 {
    if parts * denominator % whole == 0 { return "{parts * denominator / whole}/{denominator}" }
  }

  none
}

fn as_percentage(tenths: Int) -> Text {
  if tenths % 10 == 0 { "{tenths / 10}%" } else { "{tenths / 10}.{tenths % 10}%" }
}

fn labels_for(paid: [Int]) -> List<Text> {
  payers = List.filled_by(paid.size, at => PersonId(at))
  slices(Shares.as_paid(payers, paid)).map(slice => slice.label)
}

expect labels_for([5]) == ["100%"]
expect labels_for([3, 2, 1]) == ["1/2", "1/3", "1/6"]
expect labels_for([50, 27, 23]) == ["50%", "27%", "23%"]
expect labels_for([1, 1, 1, 10]) == ["7.7%", "7.7%", "7.7%", "76.9%"]
