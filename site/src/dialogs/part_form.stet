// Records some of a payment as paid.
import time { Date }
import ../refusals { explain }
import ../rules/household { Household }
import ../rules/ledger { open_payment }
import ../rules/money { Money }
import ../rules/settlement { PaymentId }
import ../statement { describe_payment }
import ../store
import ../words { amount }
import ./frame { FormDialog }

pub view PartForm(id: PaymentId, on.close) {
  var seen = store.home
  var paid: Money? = none
  var day: Date? = store.today
  var problem: Text? = none

  fn record(left: Int) {
    part = @paid else {
      @problem = explain(:bad_part(left))
      return
    }

    save_part(@seen, id, part, @day else return) catch refusal {
      @problem = explain(refusal)
      return
    }

    on.close()
  }

  left = open_payment(@seen.settlements, id)?.amount else return
  payment = @seen.settlements[id.settlement].payments[id.position]

  <FormDialog
    title="Record a part"
    accept="Record part"
    problem={@problem}
    on.accept={record(left)}
    on.close={on.close()}
  >
    <p>"{describe_payment(payment)}, and {amount(left)} is left."</p>
    <div class="fields">
      <label>
        "Amount"
        <input
          inputmode="decimal"
          value={edit @paid}
          autocomplete="off"
          autofocus
          on.invalid={@problem = explain(:bad_part(left))}
        />
      </label>
      <label>"Date" <input type="date" value={edit @day} required/></label>
    </div>
  </FormDialog>
}

fn save_part(seen: Household, id: PaymentId, paid: Money, day: Date) {
  store.change(home => {
    home.check_payment_unchanged(seen, id)
    home.pay_part(id, paid.units, day)
  })
}
