// Agreed values, from the dialogs that take them to the settlements that keep them.
import test_tabs { BrowserTab, css, open_tab }
import ../steps {
  agree, agreed_values, choose_from_menu, open_belongings, open_roommates, owners_of, parcels,
  payments, problem, restore,
}

with test_tabs

const noors = "Noor pays Jonas $66.75"
const tv_marked = "TV: $120.00 agreed $300.00 by the rate"

fn debts_for(tab: BrowserTab, thing: Str) -> List<Text> {
  tab.texts(css(".question[aria-label='{thing}'] .debts"))
}

fn refusal_of(thing: Str) -> Text {
  "The agreed value of {thing} has to be from $0.00 to $1,000,000.00, in whole cents, or empty."
}

test "the payments follow an agreed value, and the register goes on by the rate" {
  tab = open_roommates(["Move out: Jonas"])
  expect not tab.is_visible("TV: Agreed value")
  tab.click("TV: Agree on a value")
  expect tab.is_focused("TV: Agreed value") and tab.value("TV: Agreed value") == ""
  tab.type("TV: Agreed value", "120.00")
  expect payments(tab) == ["Maya pays Jonas $1,030.50", noors]
  expect debts_for(tab, "TV") == ["Maya owes Jonas $60.00"]
  tab.type("TV: Agreed value", "")
  expect payments(tab) == ["Maya pays Jonas $1,120.50", noors]
  tab.type("TV: Agreed value", "$120.00")
  tab.click("Record settlement")
  expect payments(tab) == ["Maya pays Jonas $1,030.50", noors] and agreed_values(tab) == [tv_marked]
  expect owners_of(tab, "TV") == ["Maya 100%"]
  position = tab.texts(css(".thing h3")).find("TV") else panic("it's still here")
  expect tab.texts(css(".thing:nth-child({position + 1}) .amount")) == ["$300.00"]
}

test "a thing can be taken at more than it cost" {
  tab = open_roommates(["Move out: Jonas"])
  agree(tab, "Espresso machine", "500.00")
  tab.click("Espresso machine: Leaves")
  expect debts_for(tab, "Espresso machine") == ["Jonas owes Maya $125.00"]
  tab.click("Record settlement")
  expect payments(tab) == ["Maya pays Jonas $689.50", noors]
  expect parcels(tab) == ["Espresso machine: Goes with Jonas", "Reading chair: Goes back to Jonas"]
}

test "things that are agreed at nothing still change hands" {
  tab = open_roommates(["Move out: Jonas"])
  for thing in ["Monstera", "Floor lamp"] { agree(tab, thing, "0.00") }
  tab.click("Record settlement")
  expect payments(tab) == ["Maya pays Jonas $1,113.00"]
  expect owners_of(tab, "Floor lamp") == ["Noor 100%"]
  expect owners_of(tab, "Monstera") == ["Maya 1/2", "Noor 1/2"]
}

test "a thing that the rate makes worthless can have an agreed value" {
  tab = open_tab("/")
  tab.click("Add a thing")
  tab.type("What is it?", "Kettle")
  tab.type("Price", "60")
  tab.type("Bought on", "2025-09-01")
  tab.type("Loses % a year", "100")
  for label in ["Paid: Theo", "Save", "Roommates", "Move out: Jonas"] { tab.click(label) }
  agree(tab, "Kettle", "25.00")
  tab.click("Record settlement")
  expect payments(tab) == ["Maya pays Jonas $1,133.00", noors]
  expect agreed_values(tab) == ["Kettle: $25.00 agreed $0.00 by the rate"]
}

test "a newcomer joins at the agreed value, whatever the date" {
  tab = open_roommates(["Buy in: Noor"])
  agree(tab, "Fridge", "abc")
  expect problem(tab) == refusal_of("Fridge")
  for label in ["Pass on all", "Sofa: Join for 1/4"] { tab.click(label) }
  agree(tab, "Sofa", "480.00")
  expected = ["Maya", "Priya", "Theo"].map(owner => "Noor pays {owner} $40.00")
  expect payments(tab).sorted() == expected
  tab.type("Value things as of", "2027-02-01")
  expect payments(tab).sorted() == expected
  tab.click("Record settlement")
  expect agreed_values(tab) == ["Sofa: $480.00 agreed $708.75 by the rate"]
  expect owners_of(tab, "Sofa") == ["Maya 1/4", "Theo 1/4", "Priya 1/4", "Noor 1/4"]
}

test "a value is kept while a date takes its thing off the list" {
  tab = open_roommates(["Buy in: Noor"])
  tab.click("Pass on all")
  tab.click("Sofa: Theo's share")
  agree(tab, "Sofa", "90")
  tab.type("Value things as of", "2020-01-01")
  expect not tab.is_visible("Sofa: Agreed value")
  tab.type("Value things as of", "2027-02-01")
  expect tab.value("Sofa: Agreed value") == "90" and payments(tab) == ["Noor pays Theo $30.00"]
  expect tab.is_focused("Value things as of")
}

test "the largest value fits a phone, in a dialog and in the workings" {
  set_time_limit(120s)
  tab = open_roommates([each("Move out: Jonas", "Buy in: Noor")])
  tab.resize(360, 740)
  agree(tab, "TV", "1000000")
  expect not tab.overflows_horizontally(css(".dialog-body"))
  tab.click("Record settlement")
  expect agreed_values(tab) == ["TV: $1,000,000.00 agreed $300.00 by the rate"]
  expect not tab.overflows_horizontally(css("html"))
}

test "an agreed value is for that settlement alone" {
  tab = open_roommates(["Settle up with Priya"])
  agree(tab, "Sofa", "300.00")
  tab.click("Record settlement")
  expect payments(tab) == ["Maya pays Priya $100.00"]
  for label in ["Roommates", "Settle up with Theo", "Sofa: Agree on a value"] { tab.click(label) }
  expect tab.value("Sofa: Agreed value") == ""
  tab.click("Record settlement")
  expect payments(tab) == ["Maya pays Theo $231.00"] and agreed_values(tab).is_empty()
}

test "a value that isn't accepted stops the settlement, and a sale goes by its price" {
  set_time_limit(120s)
  tab = open_roommates(["Move out: Jonas"])
  agree(tab, "TV", each("-5", "abc", "1000000.01"))
  expect problem(tab) == refusal_of("TV") and tab.is_disabled("Record settlement")
  expect payments(tab).is_empty() and debts_for(tab, "TV").is_empty()
  if each(true, false) { tab.type("TV: Agreed value", "120.00") }
  tab.click("TV: Sold")
  expect tab.value("TV: Sold for") == "300.00" and not tab.is_visible("TV: Agreed value")
  tab.type("TV: Sold for", "200.00")
  tab.type("TV: Money goes to", "Jonas")
  tab.click("Record settlement")
  expect payments(tab) == ["Maya pays Jonas $870.50", noors] and agreed_values(tab).is_empty()
}

test "what was typed outlasts other answers and dates, even if it's wrong" {
  tab = open_roommates(["Move out: Jonas"])
  agree(tab, "TV", "abc")
  agree(tab, "Fridge", "4")
  for day in ["", "2028-03-01"] { tab.type("Moving day", day) }
  expect problem(tab) == refusal_of("TV")
  tab.click("TV: Later")
  expect problem(tab) == "" and debts_for(tab, "Fridge") == ["Maya owes Jonas $2.00"]
  tab.click("TV: Stays")
  expect tab.value("TV: Agreed value") == "abc" and problem(tab) == refusal_of("TV")
  expect tab.is_focused("TV: Stays")
  tab.type("TV: Agreed value", "")
  expect tab.is_focused("TV: Agreed value") and debts_for(tab, "TV") == ["Maya owes Jonas $90.00"]
}

test "what was typed is read again when another tab changes the currency" {
  tab = open_roommates(["Move out: Jonas"])
  agree(tab, "TV", "€120")
  expect problem(tab) == refusal_of("TV")
  other = open_tab("/")
  choose_from_menu(other, "Name and currency")
  other.type("Currency", "EUR")
  other.click("Save")
  expect problem(tab) == "" and debts_for(tab, "TV") == ["Maya owes Jonas €60.00"]
}

test "a thing that the leaver has no share in takes a value once it leaves, and a loan never" {
  tab = open_roommates(["Move out: Jonas"])
  tab.click("1 thing that Jonas has no share in")
  expect not tab.is_visible("Sofa: Agree on a value")
  expect not tab.is_visible("Reading chair: Agree on a value")
  tab.click("Sofa: Leaves")
  agree(tab, "Sofa", "30")
  expect debts_for(tab, "Sofa")
    == ["Jonas owes Maya $10.00 · Jonas owes Theo $10.00 · Jonas owes Priya $10.00"]
}

test "parting with a thing takes no agreed value" {
  tab = open_belongings(["TV", "Part with it", "Taken"])
  expect not tab.is_visible("TV: Agree on a value")
  expect debts_for(tab, "TV") == ["Jonas owes Maya $150.00"]
}

test "an agreed value outlasts a new rate, a reload and a backup, and can be taken back" {
  set_time_limit(180s)
  var tab = open_roommates(["Move out: Jonas"])
  agree(tab, "TV", "120.00")
  for label in ["Record settlement", "Belongings", "TV", "Edit"] { tab.click(label) }
  tab.type("Loses % a year", "5")
  tab.click("Save")
  way = each("stay", "reload", "restore")
  if way == "reload" { tab.reload() }
  if way == "restore" {
    choose_from_menu(tab, "Download a backup")
    backup = tab.downloads()[0].text()
    tab = open_tab("/", browser: "phone")
    restore(tab, backup)
  }

  for label in ["Settlements", "Jonas moves out"] { tab.click(label) }
  expect payments(tab) == ["Maya pays Jonas $1,030.50", noors] and agreed_values(tab) == [tv_marked]
  for label in ["Take back", "Take it back"] { tab.click(label) }
  expect owners_of(tab, "TV") == ["Maya 1/2", "Jonas 1/2"]
}
