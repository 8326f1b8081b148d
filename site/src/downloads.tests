import test_tabs { BrowserTab, css, open_tab, wait }
import ./steps { add_roommate, choose_from_menu, open_roommates, put_saved, saved, storage_key }

with test_tabs

const rescue = "Download what was saved"
const cut_short = `{"name":"Flat 3B","peo`

fn damage(tab: BrowserTab, text: Str) {
  put_saved(tab, text)
  tab.reload()
}

fn warns_of_unreadable(tab: BrowserTab) -> Bool { tab.count(css(".alert.danger")) > 0 }

fn downloaded(tab: BrowserTab) -> List<Text> { tab.downloads().map(file => file.text()) }

test "saved text that can't be read is downloaded from the warning, and later from the menu" {
  tab = open_roommates()
  damage(tab, cut_short)
  tab.click(rescue)
  expect downloaded(tab) == [cut_short] and warns_of_unreadable(tab)
  expect tab.stored_keys(:local) == [storage_key] and saved(tab) == cut_short

  add_roommate(tab, "Sam", "2027-01-01")
  tab.reload()
  expect not warns_of_unreadable(tab) and not tab.is_visible(rescue)
  choose_from_menu(tab, rescue)
  expect downloaded(tab) == [cut_short, cut_short]

  phone = open_tab("/", browser: "phone")
  phone.click("Household")
  expect phone.is_visible("Download a backup") and not phone.is_visible(rescue)
}

// The ways in which the warning can go.
type Ending = change | undone_change | fresh_start | other_tab | change_once_there_is_room

fn end_warning(tab: BrowserTab, ending: Ending) {
  match ending {
    :change => add_roommate(tab, "Sam", "2027-01-01")
    :undone_change => {
      add_roommate(tab, "Sam", "2027-01-01")
      tab.click("Undo last change")
    }
    :fresh_start => {
      choose_from_menu(tab, "Start a new household")
      tab.type("What do you call your home?", "Flat 3B")
      tab.click("Start")
    }
    :other_tab => add_roommate(open_roommates(), "Sam", "2027-01-01")
    :change_once_there_is_room => {
      tab.set_storage_full(true)
      add_roommate(tab, "Sam", "2027-01-01")
      expect warns_of_unreadable(tab)
      tab.set_storage_full(false)
      add_roommate(tab, "Tam", "2027-01-01")
    }
  }
}

test "any text that can't be read can be had exactly, however its warning goes" {
  set_time_limit(120s)
  (text, ending) = (each("", " Zoë’s 🛋\r\n\t\n", `{"name":7}`), each(Ending.all))
  tab = open_roommates()
  damage(tab, text)
  tab.click(rescue)
  end_warning(tab, ending)
  expect not warns_of_unreadable(tab)
  choose_from_menu(tab, rescue)
  tab.reload()
  choose_from_menu(tab, rescue)
  expect downloaded(tab) == [text, text, text]

  tab.store(:local, "{storage_key}.unread", none)
  tab.click("Household")
  expect tab.is_visible("Download a backup") and not tab.is_visible(rescue)
}

test "however often what's saved can't be read, the menu has the latest text and each older one" {
  set_time_limit(120s)
  tab = open_roommates()
  texts = List.filled_by(11, number => "text {number}")
  for text in texts {
    damage(tab, text)
    add_roommate(tab, "Sam", "2027-01-01")
  }

  choose_from_menu(tab, rescue)
  for age in 1..texts.size {
    wait(1s)
    choose_from_menu(tab, "Download an older unread save ({age})")
  }

  expect downloaded(tab) == texts.reversed()
}

test "a new warning gives its own text, and the menu still has the one before" {
  tab = open_roommates()
  damage(tab, "first")
  add_roommate(tab, "Sam", "2027-01-01")
  damage(tab, "second")
  tab.click(rescue)
  choose_from_menu(tab, "Download an older unread save (1)")
  expect downloaded(tab) == ["second", "first"]
}

test "the warning gives its text though another tab has just saved over it" {
  tab = open_roommates()
  damage(tab, cut_short)
  tab.store(:local, "{storage_key}.unread", cut_short, is_heard: false)
  put_saved(tab, `{"name":"Elsewhere"}`, is_heard: false)
  tab.click(rescue)
  expect downloaded(tab) == [cut_short]
}
