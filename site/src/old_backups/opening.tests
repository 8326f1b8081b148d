// Earlier versions of the page wrote the files in this folder, so don't edit or regenerate them.
// Each name begins with the number of its layout in saved/.
import test_tabs { css, open_tab }
import ../steps { choose_from_menu, payments, progress, put_saved, restore, saved }

with test_tabs

// Settlements could then be recorded out of order. Noor buys into the TV on 1 March 2027, and Maya
// then takes it as of 1 September 2024.
const before_parts: Str = embed "0001_before_parts.json"

test "a household whose settlements are out of order restores and opens, just as it was" {
  set_time_limit(120s)
  tab = open_tab("/")
  restore(tab, before_parts)
  tab.visit("/?settlement=5")
  expect payments(tab) == ["Maya pays Jonas $200.00", "Maya pays Noor $200.00"]
  expect saved(tab) == before_parts
}

test "a household from before there were parts restores and opens with its ticks as they were" {
  set_time_limit(120s)
  tab = open_tab("/")
  if each(true, false) { restore(tab, before_parts) } else { put_saved(tab, before_parts) }

  tab.visit("/?show=settlements")
  expect tab.texts(css(".progress .badge:first-child"))
    == ["$400.00 to pay", "$100.00 to pay", "$107.00 to pay", "All done", "All done"]
  tab.click("Theo moves out")
  expect payments(tab).map(payment => tab.is_checked(payment)) == [true, false]
}

// Jonas moves out and pays Theo $40, and the three payments that are left are combined.
const before_agreed_values: Str = embed "0003_before_agreed_values.json"

test "a household from before there were agreed values restores and opens as it was" {
  set_time_limit(120s)
  tab = open_tab("/")
  if each(true, false) {
    restore(tab, before_agreed_values)
  } else {
    put_saved(tab, before_agreed_values)
  }

  tab.visit("/?settlement=5")
  expect payments(tab, within: ".to-do")
    == ["Maya pays Jonas $1,120.25", "Noor pays Theo $66.75", "Maya pays Theo $0.25"]
  tab.visit("/?settlement=3")
  expect progress(tab)[0] == "$40.00 paid on Mar 1, 2027"
  choose_from_menu(tab, "Download a backup")
  expect tab.downloads()[0].text() == before_agreed_values
}
