import test_tabs { css, open_tab }
import ../steps { Step, follow }

with test_tabs

// One for each part of a household that can be changed.
const changes: List<List<Step>> = [
  [:click("Household"), :click("Name and currency"), :fill("Currency", "EUR"), :click("Save")],
  [:click("Roommates"), :click("Edit Maya"), :fill("Name", "Ana"), :click("Save")],
  [:click("Sofa"), :click("Edit"), :fill("Price", "900"), :click("Save")],
  [:click("Monstera"), :click("Delete")],
  [:click("Settle up with Priya"), :click("Record settlement")],
  [:click("See why"), :click("Jonas pays Theo $107.00")],
]

test "starting over warns after any change to the example, unless that was undone" {
  set_time_limit(120s)
  (change, is_undone) = (each(changes), each(false, true))
  tab = open_tab("/")
  follow(tab, change)
  if is_undone { tab.click("Undo last change") }
  tab.reload()
  tab.click("Start your own")
  expect tab.count(css("dialog .alert.warning")) == if is_undone { 0 } else { 1 }
}
