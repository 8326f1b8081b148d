import unicode
import ../refusals { attempt, explain }
import ../rules/example { example }
import ../rules/household { Currency, Household, check_unchanged }
import ../screen
import ../store
import ./frame { FormDialog }

// Renames the household, or starts an empty one in its place.
pub view HouseholdForm(is_new: Bool, on.close) {
  var seen = label_of(store.home)
  var name = if is_new { "" } else { store.home.name }
  var currency = store.home.currency
  var problem: Text? = none

  fn save() {
    chosen = unicode.trim(@name)
    if is_new {
      start_afresh(chosen, @currency)
    } else {
      rename(@seen, chosen, @currency) catch refusal {
        @problem = explain(refusal)
        return
      }
    }

    on.close()
  }

  <FormDialog
    title={if is_new { "Start a new household" } else { "Name and currency" }}
    accept={if is_new { "Start" } else { "Save" }}
    problem={@problem}
    can_accept={not unicode.trim(@name).is_empty()}
    on.accept={save()}
    on.close={on.close()}
  >
    <label>
      "What do you call your home?"
      <input value={edit @name} maxlength="40" autocomplete="off" placeholder="Flat 3B" autofocus/>
    </label>
    <label>
      "Currency"
      <select value={edit @currency}>
        for option in Currency.all {
          <option value={option.name}>{unicode.upper(option.name)}</option>
        }
      </select>
    </label>
    if not is_new {
      <p class="hint">"Changing the currency doesn't convert any amounts."</p>
    } else if store.home != example(store.today) {
      <p class="alert warning">
        "This replaces {store.home.name}. Download a backup first if you want to keep it."
      </p>
    }
  </FormDialog>
}

fn label_of(home: Household) -> (Text, Currency) { (home.name, home.currency) }

fn rename(seen: (Text, Currency), name: Str, currency: Currency) {
  store.change(home => {
    check_unchanged(seen, label_of(home))
    home.name = name
    home.currency = currency
  })
}

fn start_afresh(name: Str, currency: Currency) {
  attempt(home => {
    home = Household(name)
    home.currency = currency
  })

  screen.go(:roommates)
  store.announce("Welcome to {name}.")
}
