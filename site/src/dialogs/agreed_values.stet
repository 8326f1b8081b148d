// The field for a thing's agreed value, and what those fields add to a dialog's proposal.
import ../rules/agreed { Valuation, with_values }
import ../rules/household { Proposal }
import ../rules/item { ItemId }
import ../rules/money { max_price }
import ../store
import ../words { amount, currency_sign }
import ./settle { Draft }

// What's in one thing's field, and what that's read as.
pub data TypedValue { text: Text, valuation: Valuation }

pub const nothing_typed = TypedValue { text: "", valuation: :blank }

// A form keeps the texts and derives this from them, since another tab may change the currency.
pub fn read_values(texts: Map<ItemId, Text>) -> Map<ItemId, TypedValue> {
  Map.of(texts.keys(), id => {
    (id, TypedValue { text: texts[id], valuation: Valuation.read(texts[id], currency_sign()) })
  })
}

pub fn draft_with_values(proposal: Proposal, values: Map<ItemId, TypedValue>) -> Draft {
  valuations = Map.of(values.keys(), id => (id, values[id].valuation))
  :ready(with_values(proposal, valuations) catch invalid {
    name = store.home.items[invalid.item].name
    return :incomplete(
      "The agreed value of {name} has to be from {amount(0)} to {amount(max_price)}, in whole cents, or empty."
    )
  })
}

// Most things go by the rate, so the field stays behind a button until it's wanted. It holds text
// and not Money, since a mistake has to stay in it, and mustn't count as empty.
pub view AgreedField(name: Str, typed: TypedValue, on.type: Text) {
  var came_with_text = not typed.text.is_empty()
  var was_asked_for = false

  if @came_with_text or @was_asked_for {
    <label class="inline agreed-value">
      "Agreed value"
      <input
        inputmode="decimal"
        size="8"
        autocomplete="off"
        aria-label="{name}: Agreed value"
        aria-invalid={typed.valuation is :invalid}
        autofocus={@was_asked_for}
        value={typed.text}
        on.input={on.type(value)}
      />
      <span class="hint">"of the whole thing"</span>
    </label>
  } else {
    <button
      type="button"
      class="small ghost agree"
      aria-label="{name}: Agree on a value"
      on.click={@was_asked_for = true}
    >
      "Agree on a value"
    </button>
  }
}
