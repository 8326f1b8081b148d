// Asks before a settlement is taken back, and shows the paid money that would go with it.
import ../refusals { attempt, explain }
import ../rules/settlement { Settlement }
import ../screen
import ../store
import ../words { amount, name_of }
import ./frame { FormDialog }

// It goes on showing the settlement as it was when it opened, and takes back no other.
pub view TakeBackQuestion(number: Int, on.close) {
  var seen = store.home.settlements.get(number)

  // After Back or Forward, it would seem to be about another screen.
  task close_on_leaving {
    await Window.wait_for(["popstate"])
    await on.close()
  }

  settlement = @seen else return
  paid = settlement.paid_so_far()
  is_combination = settlement.occasion is :combination(_)

  <FormDialog
    title="Take this settlement back?"
    accept="Take it back"
    problem={none}
    is_destructive
    on.accept={
      take_back(number, settlement)
      on.close()
    }
    on.close={on.close()}
  >
    if not is_combination {
      <p>"Every share and thing goes back to how it was."</p>
    } else if paid.is_empty() {
      <p>"The payments that it replaced will be open again, just as they were."</p>
    }
    if not paid.is_empty() {
      <ul>
        for position, payment in paid key position {
          <li>
            "{name_of(payment.from)} has paid {name_of(payment.to)} {amount(payment.amount)}."
          </li>
        }
      </ul>
      <p>
        if is_combination {
          {explain(:combination_is_paid_on)}
        } else {
          "The page will forget this money, so you'll have to return it or enter it again."
        }
      </p>
    }
  </FormDialog>
}

fn take_back(number: Int, seen: Settlement) {
  is_done = attempt(home => {
    home.check_settlement_unchanged(seen, number)
    home.take_back(seen)
  })

  if not is_done { return }
  screen.go(:settlements)
  store.announce("The settlement was taken back.")
}
