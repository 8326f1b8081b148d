// Whose Sofa? is a register of what roommates bought together.
import icons { Icon }
import site
import widgets/dialog
import widgets/shortcuts
import widgets/toasts
import widgets/tooltips
import ./dialogs/current { CurrentDialog }
import ./screen { Screen }
import ./screens/belongings { Belongings }
import ./screens/roommates { Roommates }
import ./screens/settlement_detail { SettlementDetail }
import ./screens/settlements { Settlements }
import ./screens/thing_detail { ThingDetail }
import ./store

// The page works from any folder of any host.
const config = site.Config { base: "./" }

type Command = undo | redo

const commands = [
  shortcuts.Command { id: Command.undo, label: "Undo", keys: "mod+z" },
  shortcuts.Command { id: Command.redo, label: "Redo", keys: "mod+shift+z" },
]

view Page() {
  var listener = shortcuts.Listener()

  fn hear(key: KeyEvent) {
    match @listener.press(key, commands) else return {
      :undo => store.step_back()
      :redo => store.step_forward()
    }
  }

  <div class="shell" on.keydown={hear(event)}>
    <TopBar/>
    <main class="flow"><CurrentScreen/></main>
    <CurrentDialog/>
    <dialog.ConfirmDialog/>
    <toasts.ToastList/>
    <tooltips.Tooltips/>
  </div>
}

// A link to something that's no longer there leads to the list that it was in.
view CurrentScreen() {
  match screen.current {
    :thing(id) if store.home.items.get(id) is some(item) => <ThingDetail
      key={Int(id)}
      id={id}
      item={item}
    />
    :belongings | :thing(_) => <Belongings/>
    :roommates => <Roommates/>
    :settlement(number) if store.home.settlements.get(number) is some(settlement) => {
      <SettlementDetail key={number} number={number} settlement={settlement}/>
    }
    :settlements | :settlement(_) => <Settlements/>
  }
}

view TopBar() {
  <header>
    <a class="brand" href={Screen.belongings.link()}>
      <img src="./icon.svg" alt="" width="32" height="32"/>"Whose Sofa?"
    </a>
    <nav>
      <Tab to={:belongings}><Icon name={icons.sofa}/>"Belongings"</Tab>
      <Tab to={:roommates}><Icon name={icons.users}/>"Roommates"</Tab>
      <Tab to={:settlements}><Icon name={icons.receipt_text}/>"Settlements"</Tab>
    </nav>
    <div class="row tools">
      <button
        class="icon ghost"
        aria-label="Undo last change"
        data-tip="Undo"
        disabled={not store.can_undo}
        on.click={store.step_back()}
      >
        <Icon name={icons.undo_2}/>
      </button>
      <button
        class="icon ghost"
        aria-label="Redo"
        data-tip="Redo"
        disabled={not store.can_redo}
        on.click={store.step_forward()}
      >
        <Icon name={icons.redo_2}/>
      </button>
    </div>
  </header>
}

view Tab(to: Screen, children: view()) {
  <a href={to.link()} aria-current={if screen.current.section() == to { "page" }}>
    children()
  </a>
}
