// Who lives here, who used to, and what each of them still owns.
import icons { Icon }
import locale
import ../dialogs/current
import ../parts/drawing { Drawing }
import ../parts/people { Face, color_class }
import ../parts/timeline { Timeline }
import ../refusals { attempt }
import ../rules/ledger { standings }
import ../rules/overview { Roommate }
import ../rules/person { PersonId, Stay }
import ../store
import ../words { amount, name_of }

// A card has room for this many pictures.
const shelf_size = 12

live balances = standings(store.home.settlements)

pub view Roommates() {
  live everyone = overview.roommates(store.home)
  live listed = @everyone.filter(roommate => not roommate.person.is_archived)
  live archived = @everyone.filter(roommate => roommate.person.is_archived)

  <title>"Roommates · Whose Sofa?"</title>
  <header>
    <hgroup>
      <h1>"Roommates"</h1>
      <p>"Someone who has left can be archived once nothing here is theirs."</p>
    </hgroup>
    <button class="primary" on.click={current.open(:add_person)}>
      <Icon name={icons.user_plus}/>"Add a roommate"
    </button>
  </header>
  if @listed.is_empty() {
    <p class="empty">"Add everyone who has paid for something, even if they've since moved out."</p>
  } else {
    <Timeline roommates={@listed}/>
    <ul class="roommates" tabindex="-1">
      for roommate in @listed { <Card roommate={roommate}/> }
    </ul>
  }
  if not @archived.is_empty() {
    <section>
      <h2>"Archived"</h2>
      <ul class="list archived" tabindex="-1">
        for roommate in @archived { <ArchivedRow roommate={roommate}/> }
      </ul>
    </section>
  }
}

view Card(roommate: Roommate) {
  (id, person) = (roommate.id, roommate.person)

  <li class="roommate panel {color_class(id)}">
    <div class="heading">
      <Face id={id}/>
      <div>
        <h3>{person.name}</h3>
        <p class="dates">{describe(person.stay)}</p>
      </div>
      <button
        class="icon ghost end"
        aria-label="Edit {person.name}"
        on.click={current.open(:edit_person(id))}
      >
        <Icon name={icons.pencil}/>
      </button>
    </div>
    <Standing id={id}/>
    <Holdings id={id}/>
    <Actions id={id} name={person.name} has_left={person.stay.has_ended_by(store.today)}/>
  </li>
}

view Actions(id: PersonId, name: Str, has_left: Bool) {
  <div class="row">
    if not has_left {
      <button aria-label="Buy in: {name}" on.click={current.open(:buy_in(id))}>
        <Icon name={icons.hand_coins}/>"Buy in"
      </button>
      <button aria-label="Move out: {name}" on.click={current.open(:move_out(id))}>
        <Icon name={icons.door_open}/>"Move out"
      </button>
    } else {
      if store.home.holds_anything(id) {
        <button aria-label="Settle up with {name}" on.click={current.open(:move_out(id))}>
          <Icon name={icons.scale}/>"Settle up"
        </button>
      }
      <button class="ghost" aria-label="Archive {name}" on.click={archive(id)}>
        <Icon name={icons.archive}/>"Archive"
      </button>
    }
  </div>
}

view Standing(id: PersonId) {
  cents = @balances.get(id) else 0

  if cents < 0 {
    <span class="standing badge warning">"Owes {amount(-cents)} overall"</span>
  } else if cents > 0 {
    <span class="standing badge success">"Is owed {amount(cents)} overall"</span>
  }
}

view Holdings(id: PersonId) {
  live held = overview.things_of(store.home, id, store.today)
  live lent = @held.count(thing => thing.item.is_lent())
  live shared = @held.size - @lent

  <p class="holdings">
    if @shared > 0 {
      <span class="amount">{amount(overview.stake_of(store.home, id, store.today))}</span>
      " in {@shared.with_noun("thing", "things")}"
    } else {
      "No shares"
    }
    if @lent > 0 { ", and {@lent} on loan" }
  </p>
  <ul class="shelf">
    for thing in @held[..min(@held.size, shelf_size)] {
      <li class="thumbnail" role="img" aria-label={thing.item.name} data-tip={thing.item.name}>
        <Drawing kind={thing.item.kind} shares={thing.item.shares()} spotlight={id}/>
      </li>
    }
    if @held.size > shelf_size { <li class="muted">"and {@held.size - shelf_size} more"</li> }
  </ul>
}

view ArchivedRow(roommate: Roommate) {
  <li>
    <Face id={roommate.id}/>
    <div>
      {roommate.person.name} <small>{describe(roommate.person.stay)}</small> <Standing
        id={roommate.id}
      />
    </div>
    <button
      class="small"
      aria-label="Bring back {roommate.person.name}"
      on.click={unarchive(roommate.id)}
    >
      "Bring back"
    </button>
  </li>
}

fn describe(stay: Stay) -> Text {
  moved_in = locale.date(stay.moved_in)
  if stay.moved_out is some(last) { return "{moved_in} to {locale.date(last)}" }
  if stay.moved_in > store.today { "Moves in on {moved_in}" } else { "Here since {moved_in}" }
}

fn archive(id: PersonId) {
  today = store.today
  if attempt(home => home.archive(id, today)) { store.announce("{name_of(id)} is archived.") }
}

fn unarchive(id: PersonId) { attempt(home => home.unarchive(id)) }
