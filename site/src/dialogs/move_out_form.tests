import test_tabs { BrowserTab, css, open_tab }
import ../steps {
  add_roommate, jonas_moves_out, open_roommates, owners_of, parcels, payments, problem, put_saved,
  saved, start_own_household,
}

with test_tabs

test "by default the other owners buy the leaver's shares, and a loan goes for nothing" {
  tab = open_roommates(["Move out: Jonas"])

  // Maya buys half of the fridge, TV, table and washer (807), three quarters of the espresso
  // machine (306) and half of his third of the plant. Noor buys the rest of that, and half the
  // lamp.
  expect payments(tab) == ["Maya pays Jonas $1,120.50", "Noor pays Jonas $66.75"]
  expect parcels(tab) == ["Reading chair: Goes back to Jonas"]
}

test "things that stay, leave and are sold come down to two payments" {
  tab = open_roommates(["Move out: Jonas"])
  tab.click("Espresso machine: Leaves")
  tab.click("TV: Sold")
  tab.type("TV: Sold for", "250.01")
  tab.type("TV: Money goes to", "Noor")
  tab.click("Buys Fridge: Noor")
  tab.click("Oak table: Later")

  // Maya: -126 fridge, -255 washer, +102 espresso, +125.00 TV, -7.50 plant.
  // Noor: -126 fridge, -250.01 TV, -7.50 plant, -59.25 lamp.
  expected: List<Text> = ["Noor pays Jonas $442.76", "Maya pays Jonas $161.50"]
  expect payments(tab) == expected
  tab.click("Record settlement")
  expect tab.texts(css("h1")) == ["Jonas moves out"] and payments(tab) == expected
  expect parcels(tab) == [
    "TV: Goes to its buyer",
    "Espresso machine: Goes with Jonas",
    "Reading chair: Goes back to Jonas",
  ]

  expect owners_of(tab, "Fridge") == ["Maya 3/4", "Noor 1/4"]
  expect owners_of(tab, "Oak table") == ["Maya 1/2", "Jonas 1/2"]
  expect owners_of(tab, "TV").is_empty()
  tab.click("Roommates")
  tab.click("Archive Jonas")
  expect tab.is_visible("Jonas can't be archived yet. First settle up for: Oak table.")
}

test "a thing that's sold for nothing is given away" {
  tab = open_roommates(["Move out: Jonas"])
  tab.click("TV: Sold")
  tab.type("TV: Sold for", "0")
  tab.click("Record settlement")
  expect parcels(tab) == ["TV: To give away or throw out", "Reading chair: Goes back to Jonas"]
  expect payments(tab) == ["Maya pays Jonas $970.50", "Noor pays Jonas $66.75"]
}

test "the moving day decides what things are worth" {
  tab = open_roommates(["Move out: Jonas"])
  tab.type("Moving day", "2028-03-01")
  expect tab.texts(css(".question .worth"))[0] == "worth $432.00"
  expect tab.texts(css(".debts"))[0] == "Maya owes Jonas $216.00"
}

test "someone who left earlier can be bought out, and then archived" {
  tab = open_roommates()
  tab.click("Settle up with Priya")
  expect payments(tab) == ["Maya pays Priya $231.00"]
  tab.click("Record settlement")
  expect owners_of(tab, "Sofa") == ["Maya 2/3", "Theo 1/3"]
  tab.click("Roommates")
  tab.click("Archive Priya")
  expect tab.texts(css(".archived small")) == ["Mar 1, 2024 to Sep 1, 2025"]
}

test "a leaver can buy a thing that they had no share in, from owners who have left too" {
  tab = open_roommates(["Move out: Jonas"])
  tab.click("1 thing that Jonas has no share in")
  tab.click("Sofa: Leaves")
  expect payments(tab).sorted() == [
    "Maya pays Jonas $494.25",
    "Maya pays Priya $164.25",
    "Maya pays Theo $231.00",
    "Noor pays Priya $66.75",
  ]
}

test "nothing can be recorded while an answer is missing or impossible" {
  tab = open_roommates(["Move out: Jonas"])
  tab.click("Buys Fridge: Maya")
  expect problem(tab) == "Choose who buys the share of Fridge."
    and tab.is_disabled("Record settlement")
  tab.click("Fridge: Sold")
  tab.type("Fridge: Sold for", "-5")
  expect problem(tab) == "Enter what Fridge sold for, from 0 to $1,000,000.00."
  tab.type("Fridge: Sold for", "5")
  tab.type("Moving day", "2020-01-01")
  expect problem(tab) == "Nobody can move out before they've moved in."
  tab.type("Moving day", "")
  expect problem(tab) == "Please enter a date." and payments(tab).is_empty()
}

test "a dialog that's canceled changes nothing, and starts afresh" {
  tab = open_roommates(["Move out: Jonas"])
  tab.click("Fridge: Leaves")
  tab.press("escape")
  expect tab.is_disabled("Undo last change")
  tab.click("Move out: Jonas")
  expect tab.is_checked("Fridge: Stays")
}

test "a buyout that another tab has just recorded isn't paid twice" {
  first = open_roommates()
  second = open_roommates()
  first.click("Settle up with Priya")
  second.click("Settle up with Priya")
  second.click("Record settlement")
  expect problem(first) == "There's nothing to settle yet."
    and first.is_disabled("Record settlement")
}

test "Enter in a field doesn't record the settlement" {
  tab = open_roommates(["Move out: Jonas"])
  tab.click("TV: Sold")
  tab.press_in("TV: Sold for", "enter")
  tab.press_in("Moving day", "enter")
  expect tab.is_visible("Record settlement")
}

test "Enter on a buyer's checkbox doesn't record the settlement" {
  tab = open_roommates(["Move out: Jonas"])
  tab.press_in("Buys Fridge: Noor", "enter")
  expect tab.is_visible("Record settlement")
}

test "a thing's picture shows the shares as the answer would leave them" {
  tab = open_roommates(["Move out: Jonas"])
  expect tab.count(css(".question[aria-label=Fridge] .stripe.person-3")) == 0
  tab.click("Fridge: Later")
  expect tab.count(css(".question[aria-label=Fridge] .stripe.person-3")) == 1
}

test "a planned moving day is offered, and comes back if the settlement is taken back" {
  tab = open_roommates()
  tab.click("Edit Noor")
  tab.type("Moved out", "2027-06-30")
  tab.click("Save")
  tab.click("Move out: Noor")
  expect tab.value("Moving day") == "2027-06-30"
  tab.type("Moving day", "2027-05-31")
  tab.click("Record settlement")
  tab.click("Take back")
  tab.click("Take it back")
  tab.click("Roommates")
  expect tab.is_visible("Jan 1, 2027 to Jun 30, 2027")
}

test "a move-out can't come before one that dealt with the same things, until that's taken back" {
  tab = open_roommates(["Move out: Jonas"])
  tab.type("Moving day", "2027-06-01")
  for label in ["Record settlement", "Roommates", "Move out: Noor"] { tab.click(label) }
  tab.type("Moving day", "2027-04-01")
  expect tab.is_disabled("Record settlement")
  expect problem(tab).starts_with("Monstera was last in a settlement on Jun 1, 2027.")

  for label in ["Cancel", "Settlements", "Jonas moves out", "Take back", "Take it back"] {
    tab.click(label)
  }

  for label in ["Roommates", "Move out: Noor"] { tab.click(label) }
  tab.type("Moving day", "2027-04-01")
  tab.click("Record settlement")
  expect payments(tab) == ["Jonas pays Noor $66.00", "Maya pays Noor $7.50"]
}

test "settling up can't come before another tab's deal, unless the thing is left for later" {
  (first, second) = (open_roommates(), open_roommates())
  first.click("Settle up with Priya")
  first.type("Value things as of", "2027-02-01")
  for label in ["Settle up with Theo", "Record settlement"] { second.click(label) }
  expect first.is_disabled("Record settlement")
  expect problem(first).starts_with("Sofa was last in a settlement on Mar 1, 2027.")

  for label in ["Cancel", "Move out: Maya"] { first.click(label) }
  first.type("Moving day", "2027-02-01")
  expect first.is_disabled("Record settlement")
  first.click("Sofa: Later")
  expect not first.is_disabled("Record settlement")
}

// Each of these has to be offered as a buyer. It returns those who are ticked.
fn ticked(tab: BrowserTab, thing: Str, offered: [Text]) -> List<Text> {
  offered.filter(name => tab.is_checked("Buys {thing}: {name}"))
}

test "someone who has left since the settlement's date only buys if they're ticked by hand" {
  tab = open_roommates()
  tab.click("Settle up with Priya")
  tab.type("Value things as of", "2025-09-01")
  expect ticked(tab, "Sofa", ["Maya", "Theo", "Jonas", "Noor"]) == ["Maya"]
  expect payments(tab) == ["Maya pays Priya $325.50"]
  tab.click("Buys Sofa: Theo")
  expect payments(tab) == ["Maya pays Priya $162.75", "Theo pays Priya $162.75"]
}

test "someone who moves in next year is offered as a buyer, but isn't ticked" {
  tab = open_roommates()
  add_roommate(tab, "Zed", "2028-03-01")
  tab.click("Move out: Maya")
  expect ticked(tab, "Sofa", ["Jonas", "Noor", "Zed"]) == ["Jonas", "Noor"]
  expect payments(tab) == ["Jonas pays Maya $1,032.00", "Noor pays Maya $123.00"]
}

test "if nobody else lives here, a shared thing stays and the dialog asks who buys" {
  tab = start_own_household()
  add_roommate(tab, "Ana", "2026-01-01")
  add_roommate(tab, "Ben", "2026-01-01", moved_out: "2026-06-01")
  add_roommate(tab, "Cy", "2027-04-01")
  for label in ["Belongings", "Add a thing"] { tab.click(label) }
  tab.type("What is it?", "Lamp")
  tab.type("Price", "100")
  tab.type("Bought on", "2026-01-01")
  tab.type("Loses % a year", "0")
  for label in ["Save", "Roommates", "Move out: Ana"] { tab.click(label) }

  expect tab.is_checked("Lamp: Stays") and ticked(tab, "Lamp", ["Cy"]).is_empty()
  expect problem(tab) == "Choose who buys the share of Lamp."
  tab.click("Buys Lamp: Cy")
  expect payments(tab) == ["Cy pays Ana €50.00"]
}

test "a new date unticks someone who wasn't here then, unless they were ticked by hand" {
  tab = open_roommates()
  add_roommate(tab, "Zed", "2028-03-01")
  tab.click("Move out: Maya")
  tab.type("Moving day", "2028-03-01")
  tab.click("Buys Sofa: Noor")
  expect ticked(tab, "Sofa", ["Jonas", "Noor", "Zed"]) == ["Jonas", "Zed"]
  tab.type("Moving day", "2028-02-29")
  expect ticked(tab, "Sofa", ["Jonas", "Noor", "Zed"]) == ["Jonas"]
  tab.click("Buys Sofa: Zed")
  tab.type("Moving day", "2027-03-01")
  expect ticked(tab, "Sofa", ["Jonas", "Noor", "Zed"]) == ["Jonas", "Zed"]
}

const has_changed = "This has changed since the form was opened. Cancel, and open it again."

fn set_jonas_moving_day(tab: BrowserTab, day: Str) {
  tab.click("Edit Jonas")
  tab.type("Moved out", day)
  tab.click("Save")
}

// Presses the dialog's button, if it can be pressed.
fn try_to_record(tab: BrowserTab) {
  if tab.is_enabled("Record settlement") { tab.click("Record settlement") }
}

// Jonas's move-out is open in the first tab, at 1 April.
fn two_tabs_at_april() -> (BrowserTab, BrowserTab) {
  first = open_roommates()
  set_jonas_moving_day(first, "2027-04-01")
  first.click("Move out: Jonas")
  (first, open_roommates())
}

test "a move-out doesn't erase a moving day that another tab has corrected" {
  (first, second) = two_tabs_at_april()
  set_jonas_moving_day(second, "2027-06-01")
  try_to_record(first)
  expect problem(first) == has_changed
  first.click("Cancel")
  expect first.is_visible("Sep 1, 2025 to Jun 1, 2027")
  for label in jonas_moves_out { first.click(label) }
  expect payments(first) == ["Maya pays Jonas $1,064.50", "Noor pays Jonas $64.50"]
}

test "a move-out isn't recorded over another tab's, for another day" {
  (first, second) = two_tabs_at_april()
  second.click("Move out: Jonas")
  second.type("Moving day", "2027-05-01")
  second.click("Record settlement")
  try_to_record(first)
  expect problem(first) == has_changed
  first.click("Cancel")
  expect first.is_visible("Sep 1, 2025 to May 1, 2027")
  first.click("Settlements")
  expect first.count(css(".settlements h3", text: "Jonas moves out")) == 1
}

test "a move-out is recorded though another tab has renamed a buyer" {
  (first, second) = (open_roommates(["Move out: Jonas"]), open_roommates())
  second.click("Edit Noor")
  second.type("Name", "Nora")
  second.click("Save")
  first.click("Record settlement")
  expect first.texts(css("h1")) == ["Jonas moves out"]
  expect payments(first) == ["Maya pays Jonas $1,120.50", "Nora pays Jonas $66.75"]
}

test "a move-out doesn't turn into a settling up when another tab gives a past moving day" {
  first = open_roommates(["Move out: Jonas"])
  set_jonas_moving_day(open_roommates(), "2027-02-01")
  try_to_record(first)
  expect problem(first) == has_changed and first.is_visible("Jonas is moving out")
}

// None, one that makes the dialog a settling up, and two that lie ahead.
const moving_days: List<Text> = ["", "2027-02-01", "2027-04-01", "2027-06-01"]

test "whatever the moving day was and becomes, the dialog records just if it's still the same" {
  set_time_limit(240s)
  (before, after, is_heard) = (each(moving_days), each(moving_days), each(true, false))
  tab = open_roommates()
  set_jonas_moving_day(tab, before)
  tab.click(if before == "2027-02-01" { "Settle up with Jonas" } else { "Move out: Jonas" })

  // The other tab always corrects the day that he moved in. A frozen tab doesn't hear of its save.
  other = open_tab("/?show=roommates", browser: "phone")
  other.click("Edit Jonas")
  other.type("Moved in", "2025-08-15")
  other.type("Moved out", after)
  other.click("Save")
  theirs = saved(other)
  put_saved(tab, theirs, is_heard: is_heard)

  try_to_record(tab)
  expect tab.is_visible("The settlement is recorded.") == (after == before)
  expect (saved(tab) == theirs) == (after != before)
  expect (problem(tab) == has_changed) == (after != before)
}

test "taking a move-out back restores the planned day, even over a later correction" {
  tab = open_roommates()
  set_jonas_moving_day(tab, "2027-04-01")
  for label in jonas_moves_out + ["Roommates"] { tab.click(label) }
  set_jonas_moving_day(tab, "2027-06-01")
  expect tab.is_visible("Sep 1, 2025 to Jun 1, 2027")
  for label in ["Settlements", "Jonas moves out", "Take back", "Take it back", "Roommates"] {
    tab.click(label)
  }

  expect tab.is_visible("Sep 1, 2025 to Apr 1, 2027")
}
