import test_tabs { css }
import ../steps { open_roommates, owners_of, payments, problem }

with test_tabs

test "a newcomer is offered what they don't own, and no loans" {
  tab = open_roommates(["Buy in: Noor"])
  expect tab.texts(css(".question h3")).map(text => text.cut_text(" worth").0)
    == ["Sofa", "Fridge", "TV", "Oak table", "Washing machine", "Espresso machine"]

  // A third of each is 168, 100, 100, 170 and 136. Maya has a quarter of the last, and half of the
  // others.
  expect payments(tab)
    == ["Noor pays Jonas $371.00", "Noor pays Maya $303.00", "Noor pays Priya $231.00"]
}

test "a newcomer can join one thing and take over a share of another" {
  tab = open_roommates(["Buy in: Noor"])
  tab.click("Pass on all")
  expect problem(tab) == "There's nothing to settle yet."
  tab.click("Sofa: Theo's share")
  tab.click("Espresso machine: Join for 1/3")
  tab.click("Record settlement")
  expect payments(tab)
    == ["Noor pays Theo $231.00", "Noor pays Jonas $102.00", "Noor pays Maya $34.00"]
  expect owners_of(tab, "Sofa") == ["Maya 1/3", "Priya 1/3", "Noor 1/3"]
  expect owners_of(tab, "Espresso machine") == ["Maya 1/6", "Jonas 1/2", "Noor 1/3"]
  expect owners_of(tab, "Fridge") == ["Maya 1/2", "Jonas 1/2"]
}

test "buying in again doesn't buy the same things twice" {
  tab = open_roommates(["Buy in: Noor"])
  tab.click("Record settlement")
  tab.click("Roommates")
  tab.click("Buy in: Noor")
  expect tab.count(css(".question")) == 1 and tab.is_checked("Sofa: Pass")
}

test "the share of someone who only plans to leave isn't on offer until their moving day" {
  tab = open_roommates()
  tab.click("Edit Jonas")
  tab.type("Moved out", "2027-09-01")
  tab.click("Save")
  tab.click("Buy in: Noor")
  expect tab.is_checked("Fridge: Join for 1/3") and not tab.is_visible("Fridge: Jonas's share")
  tab.type("Value things as of", "2027-09-01")
  expect tab.is_checked("Fridge: Jonas's share")
}

test "a buy-in can come before a settlement only for the things that it didn't touch" {
  tab = open_roommates(["Buy in: Noor"])
  tab.type("Value things as of", "2026-11-30")
  for label in ["Pass on all", "Oak table: Join for 1/3", "Fridge: Join for 1/3"] {
    tab.click(label)
  }

  expect tab.is_disabled("Record settlement")
  expect problem(tab).starts_with("Fridge was last in a settlement on Dec 1, 2026.")
  for label in ["Fridge: Pass", "Record settlement"] { tab.click(label) }
  expect payments(tab) == ["Noor pays Maya $52.22", "Noor pays Jonas $52.22"]
}

test "a choice gives way on a date that rules it out, and comes back with the date" {
  tab = open_roommates(["Buy in: Noor"])
  for label in ["Pass on all", "Sofa: Theo's share"] { tab.click(label) }
  expect payments(tab) == ["Noor pays Theo $231.00"]
  tab.type("Value things as of", "2026-09-15")
  expect payments(tab) == ["Noor pays Priya $262.50"]
  tab.type("Value things as of", "2027-03-01")
  expect payments(tab) == ["Noor pays Theo $231.00"]
}
