import test_tabs { css }
import ../steps { open_belongings, owners_of, parcels, payments, problem }

with test_tabs

test "a sale's money is passed on to the cent, to owners who have left too" {
  tab = open_belongings(["Sofa", "Part with it"])
  tab.type("Sold for", "")
  expect problem(tab) == "Enter a price from 0 to $1,000,000.00."
  tab.type("Sold for", "100")
  tab.click("Record settlement")
  expect tab.texts(css("h1")) == ["Parting with Sofa"]
  expect payments(tab) == ["Maya pays Theo $33.33", "Maya pays Priya $33.33"]
  expect owners_of(tab, "Sofa").is_empty()
}

test "a thing that's sold for nothing still goes to its buyer" {
  tab = open_belongings(["TV", "Part with it"])
  tab.type("Sold for", "0")
  tab.click("Record settlement")
  expect tab.is_visible("Nobody owes anything.") and parcels(tab) == ["TV: Goes to its buyer"]
  expect tab.is_visible("Jonas sells it for $0.00")
}

test "a thing that's taken on a later date is out of the home at once" {
  tab = open_belongings(["TV", "Part with it"])
  tab.click("Taken")
  tab.type("Goes with", "Maya")
  tab.type("Date", "2027-06-01")
  tab.click("Record settlement")
  expect payments(tab) == ["Maya pays Jonas $135.00"]
  tab.click("Belongings")
  expect tab.is_visible("9 things, worth $2,578.50 today")
  for label in ["Full register", "TV"] { tab.click(label) }
  expect tab.texts(css(".summary")) == ["Leaves the home on Jun 1, 2027"]
}

test "someone who takes a thing pays for the shares that aren't theirs" {
  tab = open_belongings(["Espresso machine", "Part with it"])
  tab.click("Taken")
  tab.type("Goes with", "Jonas")
  expect payments(tab) == ["Jonas pays Maya $102.00"]
  expect parcels(tab) == ["Espresso machine: Goes with Jonas"]
}

test "a thing that's thrown out costs nobody anything, and can't be parted with again" {
  tab = open_belongings(["TV", "Part with it"])
  tab.click("Thrown out")
  tab.click("Record settlement")
  expect tab.is_visible("Nobody owes anything.")
  tab.back()
  expect tab.is_visible("Left the home on Mar 1, 2027") and not tab.is_visible("Part with it")
}

test "a loan can only be given back" {
  tab = open_belongings(["Wool rug", "Give it back"])
  expect not tab.is_visible("Sold") and payments(tab).is_empty()
  tab.click("Record settlement")
  expect parcels(tab) == ["Wool rug: Goes back to Maya's aunt"]
}

test "a thing can't be taken as of a date before someone bought into it" {
  tab = open_belongings(["Buy in: Noor", "Pass on all", "TV: Join for 1/3", "Record settlement"])
  expect payments(tab) == ["Noor pays Jonas $50.00", "Noor pays Maya $50.00"]
  for label in ["Belongings", "TV", "Part with it", "Taken"] { tab.click(label) }
  tab.type("Goes with", "Maya")
  for day in ["2024-09-01", "2027-02-28"] {
    tab.type("Date", day)
    expect tab.is_disabled("Record settlement") and payments(tab).is_empty()
    expect problem(tab)
      == "TV was last in a settlement on Mar 1, 2027. Choose that date or later, or take that settlement back."
  }

  tab.type("Date", "2027-03-01")
  tab.click("Record settlement")
  expect payments(tab) == ["Maya pays Jonas $100.00", "Maya pays Noor $100.00"]
}
