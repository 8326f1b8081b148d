// Lets a newcomer buy an equal share of each thing, or take over the share of someone who has left.
import time { Date }
import ../parts/switcher { Choice }
import ../rules/buy_in { BuyIn, Chance, Offer }
import ../rules/item { Item, ItemId }
import ../rules/person { PersonId }
import ../store
import ../words { name_of }
import ./agreed_values { TypedValue, draft_with_values, nothing_typed, read_values }
import ./deal_row { DealRow }
import ./settle { SettleDialog, day_for_rows, draft_on }

pub view BuyInForm(buyer: PersonId, on.close) {
  var day: Date? = max(store.today, store.home.person(buyer)?.stay.moved_in else store.today)
  var choices = Map<ItemId, Offer>()
  var texts = Map<ItemId, Text>()
  live values = read_values(@texts)
  live plan = BuyIn { buyer, day: day_for_rows(@day), choices: @choices }
  live chances = @plan.chances(store.home)

  <SettleDialog
    title="{name_of(buyer)} buys in"
    draft={draft_on(@day, _ => draft_with_values(@plan.proposal(store.home), @values))}
    on.close={on.close()}
  >
    <div class="row">
      <label class="inline">"Value things as of" <input type="date" value={edit @day}/></label>
      <button
        type="button"
        class="ghost end"
        on.click={@choices = Map.of(@chances, chance => (chance.id, Offer.pass))}
      >
        "Pass on all"
      </button>
    </div>
    if @chances.is_empty() {
      <p class="muted">"There's nothing to buy into on that date."</p>
    }
    <ul>
      for chance in @chances {
        <ChanceRow
          chance={chance}
          plan={@plan}
          typed={@values.get(chance.id) else nothing_typed}
          on.choose={@choices[chance.id] = value}
          on.type={@texts[chance.id] = value}
        />
      }
    </ul>
  </SettleDialog>
}

view ChanceRow(chance: Chance, plan: BuyIn, typed: TypedValue, on.choose: Offer, on.type: Text) {
  <DealRow
    item={chance.item}
    deal={chance.deal(plan.buyer)}
    day={plan.day}
    takes_value
    typed={typed}
    on.type={on.type(value)}
  >
    view controls() {
      <div class="switcher" role="radiogroup" aria-label="What to buy of {chance.item.name}">
        for position, offer in chance.offers key position {
          label = label_of(offer, chance.item)
          <Choice
            group="offer-{Int(chance.id)}"
            aria-label="{chance.item.name}: {label}"
            is_chosen={offer == chance.chosen}
            on.choose={on.choose(offer)}
          >
            {label}
          </Choice>
        }
      </div>
    }
  </DealRow>
}

fn label_of(offer: Offer, item: Item) -> Text {
  match offer {
    :pass => "Pass"
    :equal_share => "Join for 1/{item.holders().size + 1}"
    :take_over(seller) => "{name_of(seller)}'s share"
  }
}
