import test_tabs { BrowserTab, css, open_tab }

with test_tabs

// Each of the dialogs that settle something, with every kind of field that it has showing.
fn open_dialog(clicks: [Text]) -> BrowserTab {
  tab = open_tab("/")
  for label in clicks { tab.click(label) }
  tab
}

const dialogs: List<List<Text>> = [
  ["Roommates", "Move out: Noor", "Monstera: Sold"],
  ["Settle up with Priya"],
  ["Buy in: Noor"],
  ["Sofa", "Part with it"],
  ["Wool rug", "Give it back"],
]

test "Enter records a settlement on its button, and on no field that Tab comes to" {
  set_time_limit(240s)
  tab = open_dialog(each(dialogs))
  key = each("enter", "shift+enter")
  tab.focus(css("dialog input[type=date]"))
  for _ in 0..40 {
    if tab.is_focused("Cancel") { break }
    if tab.count(css("dialog :is(input, select):focus")) == 1 { tab.press(key) }
    expect tab.stored(:local, "whose-sofa") is none
    tab.press("tab")
  }

  expect tab.is_focused("Cancel")
  tab.press_in("Record settlement", "enter")
  expect tab.is_visible("The settlement is recorded.")
}
