import test_tabs { BrowserTab, css, open_tab }
import ../steps { open_belongings, problem, saved }

with test_tabs

fn start_adding(name: Str) -> BrowserTab {
  tab = open_belongings(["Add a thing"])
  tab.type("What is it?", name)
  tab
}

// Each test's thing is dearer than the example's, so that it's listed first.
fn first_card(tab: BrowserTab) -> List<Text> {
  tab.texts(css(".thing:first-child :is(h3, .amount, .owner)"))
}

test "a thing is shared by those who lived here when it was bought, at its kind's usual rate" {
  tab = start_adding("Big couch")
  tab.type("Price", "2000")
  tab.type("Bought on", "2026-03-01")
  expect tab.is_checked("Sofa picture") and tab.value("Loses % a year") == "15"
  expect tab.is_visible("At that rate, it's worth $1,700.00 today.")
  tab.click("Save")
  expect first_card(tab) == ["Big couch", "$1,700.00", "Maya 1/3", "Theo 1/3", "Jonas 1/3"]
}

test "people who paid different amounts own different shares, at the rate that they agree" {
  tab = start_adding("Piano")
  tab.type("Price", "1000")
  tab.type("Bought on", "2027-01-01")
  tab.type("Loses % a year", "6")
  tab.click("Paid: Jonas")
  tab.click("They paid different amounts")
  tab.type("Maya paid", "730")
  tab.click("Save")
  expect problem(tab) == "The amounts come to $730.00, which isn't the price."
  tab.type("Noor paid", "270")
  tab.click("Save")
  expect first_card(tab) == ["Piano", "$990.00", "Maya 73%", "Noor 27%"]
}

test "a half-filled form says what's missing" {
  tab = start_adding("")
  tab.click("Save")
  expect problem(tab) == "Enter a price from 0 to $1,000,000.00."
  tab.type("Price", "900")
  tab.click("Save")
  expect problem(tab) == "Please enter a name."
  for name in ["Maya", "Jonas", "Noor"] { tab.click("Paid: {name}") }
  tab.click("Save")
  expect problem(tab) == "Tick at least one person who paid."
}

test "a loan needs a lender, and adds nothing to the total even if a price was typed" {
  tab = start_adding("Ladder")
  tab.type("Price", "900")
  tab.click("It's only lent")
  tab.click("Save")
  expect problem(tab) == "Say who lent it."
  tab.type("Lent by", "Noor")
  tab.click("Save")
  expect tab.texts(css(".thing:last-child .owner")) == ["Lent by Noor"]
  expect tab.is_visible("11 things, worth $2,878.50 today")
}

// What a thing's own screen says of its owners and their stakes.
fn stakes(tab: BrowserTab) -> List<Text> { tab.texts(css(".owner-list :is(.name, .amount)")) }

fn enter_desk(tab: BrowserTab) {
  for label in ["Belongings", "Add a thing"] { tab.click(label) }
  tab.type("What is it?", "Desk")
  tab.type("Price", "300")
  tab.type("Bought on", "2025-03-01")
}

test "someone who's archived isn't offered as a payer until they're brought back" {
  tab = open_belongings(["Settle up with Priya", "Record settlement", "Roommates", "Archive Priya"])
  enter_desk(tab)
  expect ["Maya", "Theo", "Jonas", "Noor"].filter(name => tab.is_checked("Paid: {name}"))
    == ["Maya", "Theo"]
  expect not tab.is_visible("Paid: Priya")

  for label in ["Cancel", "Roommates", "Bring back Priya"] { tab.click(label) }
  enter_desk(tab)
  expect tab.is_checked("Paid: Priya")
  expect save_and_open(tab, "Desk").starts_with("Worth $240.00 today")
  expect stakes(tab)
    == ["Maya owns 1/3", "$80.00", "Theo owns 1/3", "$80.00", "Priya owns 1/3", "$80.00"]
}

test "a loan that has been given back takes a new name and picture, and no rate" {
  tab = open_belongings(["Wool rug", "Give it back", "Record settlement"])
  for label in ["Belongings", "Full register", "Wool rug", "Edit"] { tab.click(label) }
  expect not tab.is_visible(rate_field) and not tab.is_visible("We bought it")
  tab.type("What is it?", "Red rug")
  for label in ["Plant picture", "Save"] { tab.click(label) }

  expect tab.texts(css("h1")) == ["Red rug"]
  expect tab.is_visible("A loan has no shares, and is never bought out.")
  expect tab.texts(css(".chapters :is(span, a)"))
    == ["Lent by Maya's aunt", "Goes back to Maya's aunt"]
  tab.click("Edit")
  expect tab.is_checked("Plant picture")
  for label in ["Cancel", "Goes back to Maya's aunt"] { tab.click(label) }
  expect tab.texts(css("h1")) == ["Parting with Wool rug"]
}

test "a loan that's still here can be corrected into a purchase" {
  tab = open_belongings(["Wool rug", "Edit", "We bought it"])
  tab.type("Price", "300")
  tab.click("Save")
  expect tab.texts(css(".summary")) == ["Worth $165.00 today, and loses 20% of its price a year"]
  expect stakes(tab)
    == ["Maya owns 1/3", "$55.00", "Theo owns 1/3", "$55.00", "Priya owns 1/3", "$55.00"]
}

const rate_field = "Loses % a year"
const bad_rate = "The rate has to be a whole number from 0 to 100."

fn start_cactus() -> BrowserTab {
  tab = start_adding("Cactus")
  tab.type("Price", "600")
  tab.type("Bought on", "2026-03-01")
  tab
}

fn worth_shown(tab: BrowserTab) -> List<Text> { tab.texts(css("dialog .worth")) }

// Saves the thing, and returns what its own screen then says of it.
fn save_and_open(tab: BrowserTab, name: Str) -> Text {
  for label in ["Save", name] { tab.click(label) }
  tab.texts(css(".summary")).join(" ")
}

test "a rate that's typed over the same suggestion is kept, whatever the picture or the name" {
  tab = start_cactus()
  expect tab.value(rate_field) == "20"
  tab.type(rate_field, "20")
  name = each("Cactus", "Fern")
  if name == "Fern" { tab.type("What is it?", name) } else { tab.click("Plant picture") }
  expect tab.is_checked("Plant picture")
  expect save_and_open(tab, name) == "Worth $480.00 today, and loses 20% of its price a year"
}

test "until a rate is typed, it follows the picture" {
  tab = start_cactus()
  for (picture, rate, worth) in [("Plant", "0", "$600.00"), ("Sofa", "15", "$510.00")] {
    tab.click("{picture} picture")
    expect tab.value(rate_field) == rate
    expect worth_shown(tab) == ["At that rate, it's worth {worth} today."]
  }
}

test "a rate that isn't a whole number from 0 to 100 stays in its field, and stops Save" {
  set_time_limit(120s)
  (name, typed) = (each("Cactus", "TV"), each("7.5", "101", "abc", ""))
  tab = if name == "Cactus" { start_cactus() } else { open_tab("/") }
  if name == "TV" {
    for label in ["TV", "Edit"] { tab.click(label) }
  }

  tab.type(rate_field, typed)
  tab.click("Plant picture")
  expect tab.value(rate_field) == typed and worth_shown(tab).is_empty()
  tab.click("Save")
  expect problem(tab) == bad_rate and saved(tab) is none

  // The TV cost $600 too, 30 months ago.
  tab.type(rate_field, "7")
  tab.click("Save")
  if name == "Cactus" { tab.click(name) }
  worth = if name == "Cactus" { "$558.00" } else { "$495.00" }
  expect tab.texts(css(".summary")) == ["Worth {worth} today, and loses 7% of its price a year"]
}

test "a loan is saved whatever was typed for a rate" {
  tab = start_cactus()
  tab.type(rate_field, "7.5")
  tab.click("It's only lent")
  tab.type("Lent by", "Noor")
  expect save_and_open(tab, "Cactus") == "On loan from Noor"
}

table Typed | text: Str | rate: Int? {
  nothing   | "0"       | 0
  sofas     | "15"      | 15
  others    | "20"      | 20
  whole     | "100"     | 100
  too_high  | "101"     | none
  negative  | "-1"      | none
  fraction  | "7.5"     | none
  letters   | "abc"     | none
  emptied   | ""        | none
}

table Look | thing: Str | picture: Str | rate: Int {
  plant    | "Fern"     | "Plant"      | 0
  sofa     | "Couch"    | "Sofa"       | 15
  other    | "Cactus"   | "Other"      | 20
}

type Change = enter(Typed) | rename(Look) | choose(Look) | lend_and_buy_again

test "in any order of entries, the rate is the last that was typed, or else follows the picture" (
  changes: [Change; 4],
) {
  set_time_limit(120s)
  tab = start_cactus()
  var typed: Typed? = none, named = Look.other, chosen: Look? = none
  for change in changes {
    match change {
      :enter(entered) => {
        tab.type(rate_field, entered.text)
        typed = entered
      }
      :rename(look) => {
        tab.type("What is it?", look.thing)
        named = look
      }
      :choose(look) => if not tab.is_checked("{look.picture} picture") {
        tab.click("{look.picture} picture")
        chosen = look
      }
      :lend_and_buy_again => for label in ["It's only lent", "We bought it"] { tab.click(label) }
    }

    expect tab.value(rate_field) == (typed?.text else "{(chosen else named).rate}")
  }

  expected: Int? = if typed is some(last) { last.rate } else { (chosen else named).rate }
  if expected is some(rate) {
    expect save_and_open(tab, named.thing).starts_with("Worth ${600 - 6 * rate}.00 today")
  } else {
    tab.click("Save")
    expect problem(tab) == bad_rate and worth_shown(tab).is_empty()
  }
}
