import test_tabs { BrowserTab, css, open_tab }
import ../steps { owners_of, parcels, payments, problem }

with test_tabs

fn start_parting_with(name: Str, button: Str = "Part with it") -> BrowserTab {
  tab = open_tab("/")
  tab.click(name)
  tab.click(button)
  tab
}

test "a sale's money is passed on to the cent, to owners who have left too" {
  tab = start_parting_with("Sofa")
  tab.type("Sold for", "")
  expect problem(tab) == "Enter a price from 0 to $1,000,000.00."
  tab.type("Sold for", "100")
  tab.click("Record settlement")
  expect tab.texts(css("h1")) == ["Parting with Sofa"]
  expect payments(tab) == ["Maya pays Theo $33.33", "Maya pays Priya $33.33"]
  expect owners_of(tab, "Sofa").is_empty()
}

test "someone who takes a thing pays for the shares that aren't theirs" {
  tab = start_parting_with("Espresso machine")
  tab.click("Taken")
  tab.type("Goes with", "Jonas")
  expect payments(tab) == ["Jonas pays Maya $102.00"]
  expect parcels(tab) == ["Espresso machine: Goes with Jonas"]
}

test "a thing that's thrown out costs nobody anything, and can't be parted with again" {
  tab = start_parting_with("TV")
  tab.click("Thrown out")
  tab.click("Record settlement")
  expect tab.is_visible("Nobody owes anything.")
  tab.back()
  expect tab.is_visible("Left the home on Mar 1, 2027") and not tab.is_visible("Part with it")
}

test "a loan can only be given back" {
  tab = start_parting_with("Wool rug", button: "Give it back")
  expect not tab.is_visible("Sold") and payments(tab).is_empty()
  tab.click("Record settlement")
  expect parcels(tab) == ["Wool rug: Goes back to Maya's aunt"]
}
