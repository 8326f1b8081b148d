// Whose Sofa? is a register of what roommates bought together.
import site
import widgets/shortcuts
import widgets/toasts
import widgets/tooltips
import ./dialogs/current { CurrentDialog }
import ./downloads { download_unread }
import ./parts/unsaved { UnsavedWarning }
import ./screen
import ./screens/belongings { Belongings }
import ./screens/roommates { Roommates }
import ./screens/settlement_detail { SettlementDetail }
import ./screens/settlements { Settlements }
import ./screens/thing_detail { ThingDetail }
import ./store
import ./top_bar { TopBar }

// The page works from any folder of any host.
const config = site.Config { base: "./" }

type Command = undo | redo

const commands = [
  shortcuts.Command { id: Command.undo, label: "Undo", keys: "mod+z" },
  shortcuts.Command { id: Command.redo, label: "Redo", keys: "mod+shift+z" },
]

view Page() {
  var listener = shortcuts.Listener()

  fn hear(key: KeyEvent) {
    match @listener.press(key, commands) else return {
      :undo => store.step_back()
      :redo => store.step_forward()
    }
  }

  <div class="shell" on.keydown={hear(event)}>
    <TopBar/>
    <UnsavedWarning/>
    <main class="flow">
      <Banner/>
      <CurrentScreen/>
    </main>
    <CurrentDialog/>
    <toasts.ToastList/>
    <tooltips.Tooltips/>
  </div>
}

// A link to something that's no longer there leads to the list that it was in.
view CurrentScreen() {
  match screen.current {
    :thing(id) if store.home.items.get(id) is some(item) => <ThingDetail
      key={Int(id)}
      id={id}
      item={item}
    />
    :belongings | :thing(_) => <Belongings/>
    :roommates => <Roommates/>
    :settlement(number) if store.home.settlements.get(number) is some(settlement) => {
      <SettlementDetail key={number} number={number} settlement={settlement}/>
    }
    :settlements | :settlement(_) => <Settlements/>
  }
}

view Banner() {
  if store.is_unreadable {
    <div class="alert danger row" role="alert">
      <p>
        "What was saved in this browser couldn't be read, so this is the example. If you have a backup, restore it from the Household menu."
      </p>
      <button
        class="small"
        on.click={if store.unread_text() is some(text) { download_unread(text) }}
      >
        "Download what was saved"
      </button>
    </div>
  } else if store.home.is_example {
    <div class="banner screen-only">
      <span>
        "This is an example. "
        <span class="wide-only">
          "Each thing is painted in its owners' colors. Move someone out, and see who pays whom."
        </span>
      </span>
      <button class="small" on.click={current.open(:new_household)}>"Start your own"</button>
    </div>
  }
}
