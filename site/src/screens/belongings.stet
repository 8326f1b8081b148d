// The first screen: everything in the home, and whose it is.
import icons { Icon }
import widgets/menus
import widgets/tabs
import ../dialogs/current
import ../parts/combine_offer { CombineOffer }
import ../parts/drawing { Drawing }
import ../parts/owners { Owners }
import ../parts/people { Dot, Face, color_class }
import ../parts/register { Register }
import ../parts/reminders { Reminders }
import ../rules/overview { Thing }
import ../rules/person { PersonId }
import ../screen { Screen }
import ../store
import ../words { amount, name_of }

table Layout | label: Str {
  pictures   | "In the home"
  register   | "Full register"
}

// It's kept outside the view, so that it lasts through a visit to another screen.
var layout = Layout.pictures

pub view Belongings() {
  var spotlight: PersonId? = none

  // The spotlight goes out if its person loses their last share, since their button goes too.
  live lit = if @spotlight is some(id) and store.home.holds_anything(id) { id } else { none }
  live things = overview.things_here(store.home, store.today)
  live total = overview.total_worth(store.home, store.today)

  <title>"Whose Sofa?"</title>
  <header>
    <hgroup>
      <h1>{store.home.name}</h1>
      <p class="summary">
        "{@things.size.with_noun("thing", "things")}, worth {amount(@total)} today"
      </p>
    </hgroup>
    <div class="row screen-only">
      <MoveOutMenu/>
      <button class="primary" on.click={current.open(:add_item)}>
        <Icon name={icons.plus}/>"Add a thing"
      </button>
    </div>
  </header>
  if not @things.is_empty() { <Stakes spotlight={edit @spotlight}/> }
  <Reminders/>
  <CombineOffer/>
  if store.home.items.is_empty() {
    <NothingYet/>
  } else {
    <section class="stack">
      <tabs.Tabs
        id="layout"
        aria-label="Show as"
        items={Layout.all}
        selected={@layout}
        on.select={@layout = value}
      >
        view label(option) { {option.label} }
      </tabs.Tabs>
      <tabs.Panel id="layout">
        match @layout {
          :pictures if @things.is_empty() => <NothingYet/>
          :pictures => <ul class="things">
            for thing in @things { <Card thing={thing} spotlight={@lit}/> }
          </ul>
          :register => <Register/>
        }
      </tabs.Panel>
    </section>
  }
}

view MoveOutMenu() {
  live staying = overview.people_where(store.home, stay => not stay.has_ended_by(store.today))

  if @staying.is_empty() { return }
  <menus.Menu>
    view label() { <Icon name={icons.door_open}/>"Someone's moving out" }
    for id in @staying key Int(id) {
      <menus.MenuItem on.click={current.open(:move_out(id))}>
        <Dot id={id}/>{name_of(id)}
      </menus.MenuItem>
    }
  </menus.Menu>
}

view NothingYet() {
  <div class="panel nothing-yet">
    <Drawing kind={:sofa}/>
    if store.home.people.is_empty() {
      <p>"Begin with the people. Then add the things, and who paid for each."</p>
      <button on.click={current.open(:add_person)}>"Add a roommate"</button>
    } else {
      <p>"Nothing is here yet. Add what you bought together, and what you've been lent."</p>
    }
  </div>
}

// What each person's shares add up to. Pressing one picks out their stripes in the drawings.
view Stakes(edit spotlight: PersonId?) {
  live stakes = overview.stakes(store.home, store.today)

  <section class="stakes" aria-label="Who owns how much">
    <div class="bar" aria-hidden="true">
      for stake in @stakes if stake.worth > 0 {
        <span class={color_class(stake.owner)} style.flex-grow="{stake.worth}"></span>
      }
    </div>
    <div class="legend">
      for stake in @stakes {
        is_lit = @spotlight == stake.owner
        has_left = store.home.person(stake.owner)?.stay.has_ended_by(store.today) else false
        <button
          class="plain stake"
          aria-pressed={is_lit}
          on.click={@spotlight = if is_lit { none } else { stake.owner }}
        >
          <Face id={stake.owner}/>
          <span class="who">
            <span>
              {name_of(stake.owner)} if has_left { <small>" · moved out"</small> }
            </span>
            <span class="amount">{amount(stake.worth)}</span>
          </span>
        </button>
      }
    </div>
  </section>
}

view Card(thing: Thing, spotlight: PersonId?) {
  item = thing.item

  <li
    class="thing clickable"
    class.faded={spotlight is some(person) and not item.holders().has(person)}
  >
    <div class="stage">
      <Drawing kind={item.kind} shares={item.shares()} spotlight={spotlight}/>
    </div>
    <div class="caption">
      <h3><a class="cover" href={Screen.thing(thing.id).link()}>{item.name}</a></h3>
      if item.is_lent() {
        <span class="badge">"On loan"</span>
      } else {
        <span class="amount">{amount(item.worth_on(store.today))}</span>
      }
    </div>
    <Owners item={item}/>
  </li>
}
