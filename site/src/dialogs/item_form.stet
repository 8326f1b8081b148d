// The form that adds a thing, or corrects one.
import ../parts/drawing { Drawing }
import ../parts/people { PeoplePicker, PersonSelect }
import ../parts/switcher { Choice }
import ../refusals { explain }
import ../rules/entry { Entry, Mistake, read_rate }
import ../rules/household { check_unchanged }
import ../rules/item { Item, ItemId, Kind }
import ../rules/money { Money, max_price }
import ../rules/overview
import ../rules/person { PersonId }
import ../store
import ../words { amount, name_of }
import ./frame { FormDialog }

pub view ItemForm(id: ItemId? = none, on.close) {
  var seen: Item? = if id is some(known) { store.home.items.get(known) } else { none }
  var entry = if @seen is some(item) { Entry.of(item) } else { Entry { since: store.today } }
  var problem: Text? = none
  live is_locked = id is some(known) and store.home.has_history(known)
  live payers =
    @entry.chosen_payers else overview.residents(store.home, @entry.since else store.today)
  live preview: Item? = @entry.to_item(@payers) catch _ { none }

  fn save() {
    item = @entry.to_item(@payers) catch mistake {
      @problem = explain_mistake(mistake)
      return
    }

    save_item(id, @seen, item, @is_locked) catch refusal {
      @problem = explain(refusal)
      return
    }

    if id is none { store.announce("{item.name} is in the register.") }
    on.close()
  }

  <FormDialog
    title={if id is none { "Add a thing" } else { "Edit thing" }}
    accept="Save"
    problem={@problem}
    on.accept={save()}
    on.close={on.close()}
  >
    <label>
      "What is it?"
      <input
        value={edit @entry.name}
        maxlength="50"
        autocomplete="off"
        placeholder="Green sofa"
        autofocus
      />
    </label>
    <KindPicker entry={edit @entry} preview={@preview}/>
    if @is_locked {
      if not @entry.is_loan { <div class="fields"><RateField entry={edit @entry}/></div> }
      <p class="hint">
        "A settlement relies on this thing, so its price, date and payers can't change."
      </p>
    } else {
      <div class="switcher" role="radiogroup" aria-label="How it came here">
        <Choice group="tenure" is_chosen={not @entry.is_loan} on.choose={@entry.is_loan = false}>
          "We bought it"
        </Choice>
        <Choice group="tenure" is_chosen={@entry.is_loan} on.choose={@entry.is_loan = true}>
          "It's only lent"
        </Choice>
      </div>
      if @entry.is_loan {
        <LoanFields entry={edit @entry}/>
      } else {
        <PurchaseFields entry={edit @entry} payers={@payers}/>
      }
    }
    if @preview is some(item) and not item.is_lent() {
      <p class="hint worth">
        "At that rate, it's worth {amount(item.worth_on(store.today))} today."
      </p>
    }
  </FormDialog>
}

view KindPicker(edit entry: Entry, preview: Item?) {
  <div class="kinds" role="radiogroup" aria-label="Picture">
    for kind in Kind.all {
      is_chosen = kind == @entry.kind()
      <Choice
        group="kind"
        aria-label="{kind.label} picture"
        is_chosen={is_chosen}
        on.choose={@entry.chosen_kind = kind}
      >
        <Drawing kind={kind} shares={if is_chosen { preview?.shares() } else { none }}/>
      </Choice>
    }
  </div>
}

view PurchaseFields(edit entry: Entry, payers: List<PersonId>) {
  <div class="fields">
    <label>"Price" <input inputmode="decimal" value={edit @entry.price} placeholder="0.00"/></label>
    <label>"Bought on" <input type="date" value={edit @entry.since} required/></label>
    <RateField entry={edit @entry}/>
  </div>
  <div class="payers">
    <strong>"Who paid?"</strong>
    <PeoplePicker
      label="Paid"
      options={overview.unarchived(store.home)}
      chosen={payers}
      on.change={@entry.chosen_payers = value}
    />
  </div>
  <label>
    <input type="checkbox" role="switch" checked={edit @entry.is_uneven}/>
    "They paid different amounts"
  </label>
  if @entry.is_uneven {
    <div class="fields">
      for payer in payers key Int(payer) { <AmountField entry={edit @entry} payer={payer}/> }
    </div>
  }
}

view AmountField(edit entry: Entry, payer: PersonId) {
  var paid: Money? = @entry.amounts.get(payer)

  <label>
    "{name_of(payer)} paid"
    <input
      inputmode="decimal"
      placeholder="0.00"
      value={edit @paid}
      on.input={@entry.amounts[payer] = @paid else 0.00}
    />
  </label>
}

// It holds text and not a Rate, so that a mistake stays in it. It hears every key, since typing the
// suggested rate again is no change.
view RateField(edit entry: Entry) {
  <label>
    "Loses % a year"
    <input
      inputmode="numeric"
      aria-invalid={read_rate(@entry.rate_text()) is none}
      value={@entry.rate_text()}
      on.input={@entry.typed_rate = value}
    />
  </label>
}

view LoanFields(edit entry: Entry) {
  <div class="fields">
    <label>
      "Lent by"
      <PersonSelect
        options={overview.unarchived(store.home)}
        chosen={@entry.lender}
        nobody="Someone else"
        on.pick={@entry.lender = value}
      />
    </label>
    if @entry.lender is none {
      <label>
        "Their name" <input value={edit @entry.outsider} maxlength="30" autocomplete="off"/>
      </label>
    }
    <label>"Here since" <input type="date" value={edit @entry.since} required/></label>
  </div>
  <p class="hint">"A loan is never bought out. It only goes back to its lender."</p>
}

fn save_item(id: ItemId?, seen: Item?, item: Item, is_locked: Bool) {
  store.change(home => {
    if id is some(known) { check_unchanged<Item?>(seen, home.items.get(known)) }
    match id {
      none => _ = home.add_item(item)
      some(known) if is_locked => home.describe_item(known, item.name, item.kind, item.rate())
      some(known) => home.correct_item(known, item)
    }
  })
}

fn explain_mistake(mistake: Mistake) -> Text {
  match mistake {
    :no_date => "Please enter a date."
    :bad_price => "Enter a price from 0 to {amount(max_price)}."
    :bad_rate => "The rate has to be a whole number from 0 to 100."
    :no_payer => "Tick at least one person who paid."
    :bad_amount => "Each amount has to be from 0 to the price."
    :amounts_differ(total) => "The amounts come to {amount(total)}, which isn't the price."
    :no_lender => "Say who lent it."
  }
}
