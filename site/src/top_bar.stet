import icons { Icon }
import widgets/menus
import ./dialogs/current
import ./downloads { download_backup, download_unread }
import ./screen { Screen }
import ./store

pub view TopBar() {
  <header>
    <a class="brand" href={Screen.belongings.link()}>
      <img src="./icon.svg" alt="" width="32" height="32"/>"Whose Sofa?"
    </a>
    <nav>
      <Tab to={:belongings}><Icon name={icons.sofa}/>"Belongings"</Tab>
      <Tab to={:roommates}><Icon name={icons.users}/>"Roommates"</Tab>
      <Tab to={:settlements}><Icon name={icons.receipt_text}/>"Settlements"</Tab>
    </nav>
    <div class="row tools">
      <button
        class="icon ghost"
        aria-label="Undo last change"
        data-tip="Undo"
        disabled={not store.can_undo}
        on.click={store.step_back()}
      >
        <Icon name={icons.undo_2}/>
      </button>
      <button
        class="icon ghost"
        aria-label="Redo"
        data-tip="Redo"
        disabled={not store.can_redo}
        on.click={store.step_forward()}
      >
        <Icon name={icons.redo_2}/>
      </button>
      <HouseholdMenu/>
    </div>
  </header>
}

view Tab(to: Screen, children: view()) {
  <a href={to.link()} aria-current={if screen.current.section() == to { "page" }}>
    children()
  </a>
}

view HouseholdMenu() {
  <menus.Menu class="icon ghost" aria-label="Household">
    view label() { <Icon name={icons.settings}/> }
    <menus.MenuItem on.click={current.open(:rename_household)}>"Name and currency"</menus.MenuItem>
    <menus.MenuItem on.click={download_backup()}>"Download a backup"</menus.MenuItem>
    <UnreadItems/>
    <menus.MenuItem on.click={current.open(:restore)}>"Restore a backup"</menus.MenuItem>
    <menus.MenuItem on.click={current.open(:new_household)}>"Start a new household"</menus.MenuItem>
  </menus.Menu>
}

// It looks for them each time that the menu opens. While there's a warning, that has the latest.
view UnreadItems() {
  var texts = store.texts_set_aside()

  for position, text in @texts key position {
    age = if store.is_unreadable { position + 1 } else { position }
    <menus.MenuItem on.click={download_unread(text)}>
      if age == 0 { "Download what was saved" } else { "Download an older unread save ({age})" }
    </menus.MenuItem>
  }
}
