// The household's loose ends, each with the button that ties it up.
import locale
import ../dialogs/current
import ../rules/loose_ends { LooseEnd, loose_ends }
import ../rules/overview
import ../rules/person { PersonId }
import ../screen { Screen }
import ../store
import ../words { amount, name_of }
import ./people { Face }

pub view Reminders() {
  live ends = loose_ends(store.home, store.today)

  if @ends.is_empty() { return }
  <ul class="reminders" aria-label="Loose ends">
    for position, end in @ends key position { <Reminder end={end}/> }
  </ul>
}

view Reminder(end: LooseEnd) {
  <li>
    match end {
      :left_behind(id) => {
        <Face id={id}/>
        <p>"{name_of(id)} left, but still has a stake in {things_of(id)}."</p>
        <button
          class="small"
          aria-label="Settle up with {name_of(id)}"
          on.click={current.open(:move_out(id))}
        >
          "Settle up"
        </button>
      }
      :newcomer(id) => {
        <Face id={id}/>
        <p>"{name_of(id)} is new, and hasn't bought in."</p>
        <button
          class="small"
          aria-label="Buy in: {name_of(id)}"
          on.click={current.open(:buy_in(id))}
        >
          "Buy in"
        </button>
      }
      :unpaid(number, payment) => {
        <Face id={payment.from}/>
        <p>"{name_of(payment.from)} still owes {name_of(payment.to)} {amount(payment.amount)}."</p>
        <a class="button small" href={Screen.settlement(number).link()}>"See why"</a>
      }
    }
  </li>
}

fn things_of(id: PersonId) -> Text {
  names = overview.things_of(store.home, id, store.today).map(thing => thing.item.name)
  if names.size <= 2 { locale.list(names) } else { "{names.size} things" }
}
