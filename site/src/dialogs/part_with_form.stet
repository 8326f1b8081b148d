// Sells one thing, gives it away, lets someone take it, or returns a loan, with nobody moving out.
import time { Date }
import ../parts/people { PersonSelect }
import ../parts/switcher { Choice }
import ../rules/deal { Deal }
import ../rules/household { Proposal }
import ../rules/item { Item, ItemId }
import ../rules/money { Money, as_price, max_price }
import ../rules/overview
import ../rules/person { PersonId }
import ../store
import ../words { amount }
import ./deal_row { DealRow }
import ./settle { Draft, SettleDialog, day_for_rows, draft_on }

table Way   | label: Str {
  sold      | "Sold"
  taken     | "Taken"
  discarded | "Thrown out"
}

pub view PartWithForm(id: ItemId, item: Item, on.close) {
  var day: Date? = store.today
  var way = Way.sold
  var price: Money? = Money.units(item.worth_on(store.today))
  var person: PersonId? = likely_taker(item)
  live deal = if item.is_lent() { Deal.returned } else { deal_for(@way, @price, @person) }

  <SettleDialog
    title={if item.is_lent() { "Give back {item.name}" } else { "Part with {item.name}" }}
    draft={draft_of(id, @deal, @day)}
    on.close={on.close()}
  >
    <label class="inline">"Date" <input type="date" value={edit @day}/></label>
    <ul>
      <DealRow item={item} deal={@deal} day={day_for_rows(@day)}>
        view controls() {
          if not item.is_lent() {
            <div class="switcher" role="radiogroup" aria-label="What happens to it">
              for option in Way.all {
                <Choice group="way" is_chosen={option == @way} on.choose={@way = option}>
                  {option.label}
                </Choice>
              }
            </div>
          }
        }
        if not item.is_lent() and @way != :discarded {
          <div class="inline">
            if @way == :sold {
              <label class="inline">
                "Sold for" <input inputmode="decimal" size="8" value={edit @price}/>
              </label>
            }
            <label class="inline">
              if @way == :sold { "Money goes to" } else { "Goes with" }
              <PersonSelect
                options={overview.unarchived(store.home)}
                chosen={@person}
                on.pick={@person = value}
              />
            </label>
          </div>
        }
      </DealRow>
    </ul>
  </SettleDialog>
}

fn likely_taker(item: Item) -> PersonId? {
  residents = overview.residents(store.home, store.today)
  item.holders().max_by(owner => residents.has(owner))
}

fn deal_for(way: Way, price: Money?, person: PersonId?) -> Deal? {
  match way {
    :sold => :sold(try as_price(price), try person)
    :taken => :taken(try person)
    :discarded => :discarded
  }
}

fn draft_of(id: ItemId, deal: Deal?, day: Date?) -> Draft {
  chosen = deal else return :incomplete("Enter a price from 0 to {amount(max_price)}.")
  draft_on(day, date => :ready(Proposal { occasion: :clear_out, day: date, deals: [(id, chosen)] }))
}
