import test_tabs { css, open_blank_tab, wait }
import ../steps { open_belongings }

with test_tabs

test "a thing's screen shows its owners, their stakes and its story" {
  tab = open_belongings(["TV"])
  expect tab.is_visible("Worth $300.00 today, and loses 20% of its price a year")
  expect tab.texts(css(".owner-list :is(.name, .amount)"))
    == ["Maya owns 1/2", "$150.00", "Jonas owns 1/2", "$150.00"]
  expect tab.texts(css(".chapters :is(span, a)")) == [
    "Bought for $600.00 by Theo ($450.00) and Priya ($150.00)",
    "Theo buys Priya's 1/4",
    "Jonas buys in for 1/2",
    "Maya buys Theo's 1/2",
  ]
}

test "who paid what can be corrected until a settlement relies on it" {
  tab = open_belongings(["Espresso machine"])
  tab.click("Edit")
  expect tab.value("Maya paid") == "120.00" and tab.value("Jonas paid") == "360.00"
  tab.click("They paid different amounts")
  tab.click("Save")
  expect tab.texts(css(".owner-list .amount")) == ["$204.00", "$204.00"]
}

test "after a settlement the name and rate can change, but not the price or the shares" {
  tab = open_belongings(["TV"])
  expect not tab.is_visible("Delete")
  tab.click("Edit")
  expect not tab.is_visible("Price")
  tab.type("What is it?", "Telly")
  tab.type("Loses % a year", "10")
  tab.click("Save")
  expect tab.texts(css("h1")) == ["Telly"]
  expect tab.texts(css(".owner-list :is(.name, .amount)"))
    == ["Maya owns 1/2", "$225.00", "Jonas owns 1/2", "$225.00"]
  tab.click("Maya buys Theo's 1/2")
  expect tab.is_visible("$330.00")
}

test "a thing that's deleted by mistake comes back with Undo" {
  tab = open_belongings(["Monstera"])
  tab.click("Delete")
  expect tab.is_visible("9 things, worth $2,833.50 today")
  tab.click("Undo")
  expect tab.is_visible("10 things, worth $2,878.50 today")
}

test "values fall in a tab that stays open past the turn of a month" {
  // In Honolulu the simulated clock starts an hour before February ends.
  tab = open_blank_tab()
  tab.set_time_zone("Pacific/Honolulu")
  tab.visit("/?thing=0")

  // The example's dates follow the calendar until it's first saved.
  tab.click("Edit")
  tab.click("Save")
  expect tab.is_visible("Worth $693.00 today, and loses 15% of its price a year")
  wait(62m)
  expect tab.is_visible("Worth $677.25 today, and loses 15% of its price a year")
}

test "the graph has a band for each owner in each period, and looks a year ahead" {
  tab = open_belongings(["TV"])
  expect [0, 1, 2, 3].map(color => tab.count(css("polygon.person-{color}"))) == [1, 2, 1, 2]

  // Priya's quarter lies on top of the first 12 months of 42, in which the TV lost a fifth.
  expect tab.attribute(css("polygon.person-2"), "points") == "0.0,0.0 28.6,20.0 28.6,40.0 0.0,25.0"
  expect tab.texts(css("figcaption"))
    == ["From $600.00 on Sep 1, 2024 to $180.00 on Mar 1, 2028. Only full months count."]
}
