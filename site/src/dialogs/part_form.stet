// Records some of a payment as paid.
import time { Date }
import ../refusals { explain }
import ../rules/household { Household }
import ../rules/money { Money }
import ../statement { describe_payment }
import ../store
import ../words { amount }
import ./frame { FormDialog }

pub view PartForm(number: Int, position: Int, on.close) {
  var seen = store.home
  var paid: Money? = none
  var day: Date? = store.today
  var problem: Text? = none

  fn record(left: Int) {
    part = @paid else {
      @problem = explain(:bad_part(left))
      return
    }

    save_part(@seen, number, position, part, @day else return) catch refusal {
      @problem = explain(refusal)
      return
    }

    on.close()
  }

  left = @seen.left_to_pay(number, position) else return

  <FormDialog
    title="Record a part"
    accept="Record part"
    problem={@problem}
    on.accept={record(left)}
    on.close={on.close()}
  >
    <p>
      "{describe_payment(@seen.settlements[number].payments[position])}, and {amount(left)} is left."
    </p>
    <div class="fields">
      <label>
        "Amount"
        <input
          inputmode="decimal"
          value={edit @paid}
          autocomplete="off"
          autofocus
          on.invalid={@problem = explain(:bad_part(left))}
        />
      </label>
      <label>"Date" <input type="date" value={edit @day} required/></label>
    </div>
  </FormDialog>
}

fn save_part(seen: Household, number: Int, position: Int, paid: Money, day: Date) {
  store.change(home => {
    home.check_payment_unchanged(seen, number, position)
    home.pay_part(number, position, paid.units, day)
  })
}
