import test_tabs { BrowserTab, css, open_tab }
import ../steps { problem }

with test_tabs

fn start_adding(name: Str) -> BrowserTab {
  tab = open_tab("/")
  tab.click("Add a thing")
  tab.type("What is it?", name)
  tab
}

// Each test's thing is dearer than the example's, so that it's listed first.
fn first_card(tab: BrowserTab) -> List<Text> {
  tab.texts(css(".thing:first-child :is(h3, .amount, .owner)"))
}

test "a thing is shared by those who lived here when it was bought, at its kind's usual rate" {
  tab = start_adding("Big couch")
  tab.type("Price", "2000")
  tab.type("Bought on", "2026-03-01")
  expect tab.is_checked("Sofa picture") and tab.value("Loses % a year") == "15"
  expect tab.is_visible("At that rate, it's worth $1,700.00 today.")
  tab.click("Save")
  expect first_card(tab) == ["Big couch", "$1,700.00", "Maya 1/3", "Theo 1/3", "Jonas 1/3"]
}

test "people who paid different amounts own different shares, at the rate that they agree" {
  tab = start_adding("Piano")
  tab.type("Price", "1000")
  tab.type("Bought on", "2027-01-01")
  tab.type("Loses % a year", "6")
  tab.click("Paid: Jonas")
  tab.click("They paid different amounts")
  tab.type("Maya paid", "730")
  tab.click("Save")
  expect problem(tab) == "The amounts come to $730.00, which isn't the price."
  tab.type("Noor paid", "270")
  tab.click("Save")
  expect first_card(tab) == ["Piano", "$990.00", "Maya 73%", "Noor 27%"]
}

test "a half-filled form says what's missing" {
  tab = start_adding("")
  tab.click("Save")
  expect problem(tab) == "Enter a price from 0 to $1,000,000.00."
  tab.type("Price", "900")
  tab.click("Save")
  expect problem(tab) == "Please enter a name."
  for name in ["Maya", "Jonas", "Noor"] { tab.click("Paid: {name}") }
  tab.click("Save")
  expect problem(tab) == "Tick at least one person who paid."
}

test "a rate over 100 isn't saved, and nor is another in its place" {
  tab = start_adding("Piano")
  tab.type("Price", "1000")
  tab.type("Loses % a year", "150")
  tab.click("Save")
  expect tab.is_visible("Save") and tab.count(css(".thing")) == 10
}

test "a loan needs a lender, and adds nothing to the total even if a price was typed" {
  tab = start_adding("Ladder")
  tab.type("Price", "900")
  tab.click("It's only lent")
  tab.click("Save")
  expect problem(tab) == "Say who lent it."
  tab.type("Lent by", "Noor")
  tab.click("Save")
  expect tab.texts(css(".thing:last-child .owner")) == ["Lent by Noor"]
  expect tab.is_visible("11 things, worth $2,878.50 today")
}
