import test_tabs { css, open_tab }
import ../steps { Step, choose_from_menu, debts, follow, payments }

with test_tabs

// One for each part of a household that can be changed.
const changes: List<List<Step>> = [
  [:click("Household"), :click("Name and currency"), :fill("Currency", "EUR"), :click("Save")],
  [:click("Roommates"), :click("Edit Maya"), :fill("Name", "Ana"), :click("Save")],
  [:click("Sofa"), :click("Edit"), :fill("Price", "900"), :click("Save")],
  [:click("Monstera"), :click("Delete")],
  [:click("Settle up with Priya"), :click("Record settlement")],
  [:click("See why"), :click("Jonas pays Theo $107.00")],
]

test "starting over warns after any change to the example, unless that was undone" {
  set_time_limit(120s)
  (change, is_undone) = (each(changes), each(false, true))
  tab = open_tab("/")
  follow(tab, change)
  if is_undone { tab.click("Undo last change") }
  tab.reload()
  tab.click("Start your own")
  expect tab.count(css("dialog .alert.warning")) == if is_undone { 0 } else { 1 }
}

test "a new currency converts nothing, even in past settlements" {
  tab = open_tab("/")
  choose_from_menu(tab, "Name and currency")
  tab.type("Currency", "EUR")
  tab.click("Save")
  expect tab.texts(css(".thing:first-child :is(h3, .amount)")) == ["Sofa", "€693.00"]
  expect debts(tab) == ["Jonas still owes Theo €107.00."]
  for label in ["Settlements", "Theo moves out"] { tab.click(label) }
  expect payments(tab) == ["Maya pays Theo €272.00", "Jonas pays Theo €107.00"]
}
