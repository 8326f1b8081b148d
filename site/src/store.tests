import test_tabs { BrowserTab, open_tab }
import ./steps { add_roommate, choose_from_menu, open_roommates, restore, start_own_household }

with test_tabs

// All that ends in a toast.
type Announced =
  | add_thing
  | delete_thing
  | archive
  | settle
  | take_back
  | restore_another
  | restore_the_same
  | start_another
  | start_the_same

fn saved(tab: BrowserTab) -> Text { tab.stored(:local, "whose-sofa") else "" }

fn start_afresh(tab: BrowserTab, name: Str) {
  choose_from_menu(tab, "Start a new household")
  tab.type("What do you call your home?", name)
  tab.click("Start")
}

fn perform(tab: BrowserTab, step: Announced) {
  match step {
    :add_thing => {
      for label in ["Belongings", "Add a thing"] { tab.click(label) }
      tab.type("What is it?", "Kettle")
      tab.type("Price", "30")
      tab.click("Save")
    }
    :delete_thing => for label in ["Belongings", "Monstera", "Delete"] { tab.click(label) }
    :archive => tab.click("Archive Sam")
    :settle => for label in ["Move out: Jonas", "Record settlement"] { tab.click(label) }
    :take_back => for label in ["Settlements", "Theo moves out", "Take back", "Take it back"] {
      tab.click(label)
    }
    :restore_another => restore(tab, saved(tab).replace("Juniper", "Cedar"))
    :restore_the_same => restore(tab, saved(tab))
    :start_another => start_afresh(tab, "Elsewhere")
    :start_the_same => start_afresh(tab, "Flat 3B")
  }
}

test "a toast's Undo takes back just what the toast says, and never the change before" {
  set_time_limit(240s)
  step = each(Announced.all)
  tab = if step is :start_the_same { start_own_household() } else { open_roommates() }
  if step is not :start_the_same {
    add_roommate(tab, "Sam", "2025-01-01", moved_out: "2025-06-01")
  }

  before = saved(tab)
  perform(tab, step)
  expect tab.is_visible("Undo") == (saved(tab) != before)
  if tab.is_visible("Undo") { tab.click("Undo") }
  expect saved(tab) == before
}
