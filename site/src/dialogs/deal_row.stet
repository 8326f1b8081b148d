// One thing in a settlement's dialog, and the controls that decide it.
import time { Date }
import ../parts/drawing { Drawing }
import ../parts/owners { Owners }
import ../rules/agreed { Valuation }
import ../rules/deal { Deal, try_out }
import ../rules/item { Item }
import ../rules/money { Price }
import ../rules/payments { Payment }
import ../words { amount, name_of }
import ./agreed_values { AgreedField, TypedValue, nothing_typed }

// Its picture shows the shares as the deal leaves them. With `takes_value`, it has a field for an
// agreed value whenever the deal would use one.
pub view DealRow(
  item: Item,
  deal: Deal?,
  day: Date,
  takes_value: Bool = false,
  typed: TypedValue = nothing_typed,
  controls: view(),
  children: view(),
  on.type: Text,
) {
  live has_field = takes_value and deal is some(chosen) and chosen.uses_worth()
  live valuation = if @has_field { typed.valuation } else { :blank }
  live (after, debts) = outcome_of(deal, item, day, @valuation)

  <li class="question" role="group" aria-label={item.name}>
    <span class="picture" class.leaving={not @after.is_here()}>
      <Drawing kind={item.kind} shares={@after.shares()}/>
    </span>
    <div class="about">
      <h3>
        {item.name} if not item.is_lent() {
          <small class="worth">" worth {amount(item.worth_on(day))}"</small>
        }
      </h3>
      <Owners item={item}/>
    </div>
    controls()
    <div class="more">
      children()
      if @has_field or not @debts.is_empty() {
        <div class="money">
          if @has_field {
            <AgreedField name={item.name} typed={typed} on.type={on.type(value)}/>
          }
          if not @debts.is_empty() {
            <p class="hint debts">{@debts.map(debt => describe_debt(debt)).join(" · ")}</p>
          }
        </div>
      }
    </div>
  </li>
}

fn describe_debt(debt: Payment) -> Text {
  "{name_of(debt.from)} owes {name_of(debt.to)} {amount(debt.amount)}"
}

// A deal that's refused leaves the thing as it is, and the dialog's footer says why.
fn outcome_of(deal: Deal?, item: Item, day: Date, valuation: Valuation) -> (Item, List<Payment>) {
  chosen = deal else return (item, [])
  agreed: Price? = if valuation is :agreed(value) { value } else { none }
  (after, debts) = try_out(chosen, item, day, agreed) else return (item, [])
  (after, if valuation is :invalid { [] } else { debts })
}
