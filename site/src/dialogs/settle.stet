// What the dialogs that settle something share: a live preview, and the button that records it.
import time { Date }
import ../parts/drawing { Drawing }
import ../parts/owners { Owners }
import ../refusals { attempt, explain }
import ../rules/agreed { Valuation, with_values }
import ../rules/deal { Deal, try_out }
import ../rules/household { Household, Proposal, settle_as_seen }
import ../rules/item { Item, ItemId }
import ../rules/money { Price, max_price }
import ../rules/payments { Payment }
import ../store
import ../words { amount, currency_sign, name_of }
import ./record { Preview, RecordDialog, show_recorded }

// Either a proposal, or what has to be entered before there is one.
pub type Draft = ready(Proposal) | incomplete(Text)

pub view SettleDialog(title: Str, draft: Draft, children: view(), on.close) {
  var seen = store.home
  live preview = preview_of(draft, @seen)

  fn record() {
    :ready(proposal) = copy draft else return
    seen_home = @seen
    if not attempt(home => settle_as_seen(edit home, seen_home, proposal)) { return }
    on.close()
    show_recorded()
  }

  <RecordDialog title={title} preview={@preview} on.record={record()} on.close={on.close()}>
    children()
  </RecordDialog>
}

// `typed` has the text of each thing's field for an agreed value.
pub fn draft_with_values(proposal: Proposal, typed: Map<ItemId, Text>) -> Draft {
  valuations = Map.of(typed.keys(), id => (id, Valuation.read(typed[id], currency_sign())))
  :ready(with_values(proposal, valuations) catch invalid {
    name = store.home.items[invalid.item].name
    return :incomplete(
      "The agreed value of {name} has to be from {amount(0)} to {amount(max_price)}, in whole cents, or empty."
    )
  })
}

// One thing and the controls that decide it. Its picture shows the shares as the deal leaves them.
// `typed` is the text of its agreed value, or none in a dialog that doesn't take one.
pub view DealRow(
  item: Item,
  deal: Deal?,
  day: Date,
  typed: Text? = none,
  controls: view(),
  children: view(),
  on.type: Text,
) {
  live text = if deal is some(chosen) and chosen.uses_worth() { typed } else { none }
  live valuation = if @text is some(text) { Valuation.read(text, currency_sign()) } else { :blank }
  live (after, debts) = outcome_of(deal, item, day, @valuation)

  <li class="question" role="group" aria-label={item.name}>
    <span class="picture" class.leaving={not @after.is_here()}>
      <Drawing kind={item.kind} shares={@after.shares()}/>
    </span>
    <div class="about">
      <h3>
        {item.name} if not item.is_lent() {
          <small class="worth">" worth {amount(item.worth_on(day))}"</small>
        }
      </h3>
      <Owners item={item}/>
    </div>
    controls()
    <div class="more">
      children()
      if @text is not none or not @debts.is_empty() {
        <div class="money">
          if @text is some(text) {
            <AgreedField
              name={item.name}
              text={text}
              is_invalid={@valuation is :invalid}
              on.type={on.type(value)}
            />
          }
          if not @debts.is_empty() {
            <p class="hint debts">{@debts.map(debt => describe_debt(debt)).join(" · ")}</p>
          }
        </div>
      }
    </div>
  </li>
}

// Most things go by the rate, so the field stays behind a button until it's wanted. It holds text
// and not Money, since a mistake has to stay in it, and mustn't count as empty.
view AgreedField(name: Str, text: Text, is_invalid: Bool, on.type: Text) {
  var came_with_text = not text.is_empty()
  var was_asked_for = false

  if @came_with_text or @was_asked_for {
    <label class="inline agreed-value">
      "Agreed value"
      <input
        inputmode="decimal"
        size="8"
        autocomplete="off"
        aria-label="{name}: Agreed value"
        aria-invalid={is_invalid}
        autofocus={@was_asked_for}
        value={text}
        on.input={on.type(value)}
      />
      <span class="hint">"of the whole thing"</span>
    </label>
  } else {
    <button
      type="button"
      class="small ghost agree"
      aria-label="{name}: Agree on a value"
      on.click={@was_asked_for = true}
    >
      "Agree on a value"
    </button>
  }
}

fn describe_debt(debt: Payment) -> Text {
  "{name_of(debt.from)} owes {name_of(debt.to)} {amount(debt.amount)}"
}

// A deal that's refused leaves the thing as it is, and the dialog's footer says why.
fn outcome_of(deal: Deal?, item: Item, day: Date, valuation: Valuation) -> (Item, List<Payment>) {
  chosen = deal else return (item, [])
  agreed: Price? = if valuation is :agreed(value) { value } else { none }
  (after, debts) = try_out(chosen, item, day, agreed) else return (item, [])
  (after, if valuation is :invalid { [] } else { debts })
}

fn preview_of(draft: Draft, seen: Household) -> Preview {
  match draft {
    :ready(proposal) => {
      store.home.check_leaver_unchanged(seen, proposal.occasion) catch refusal {
        return :problem(explain(refusal))
      }

      :shown(store.home.preview(proposal) catch refusal { return :problem(explain(refusal)) })
    }
    :incomplete(message) => :problem(message)
  }
}
