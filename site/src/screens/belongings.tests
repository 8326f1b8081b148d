import test_tabs { css, open_tab }

with test_tabs

test "a first visit shows the example's things, dearest first, at today's value" {
  tab = open_tab("/")
  expect tab.texts(css(".thing h3")) == [
    "Sofa", "Washing machine", "Fridge", "Espresso machine", "TV", "Oak table", "Floor lamp",
    "Monstera", "Wool rug", "Reading chair",
  ]

  // The sofa cost $1,260 three years ago and loses 15% a year, so 55% of that is left.
  expect tab.texts(css(".thing .amount"))
    == ["$693.00", "$510.00", "$504.00", "$408.00", "$300.00", "$300.00", "$118.50", "$45.00"]

  expect tab.is_visible("10 things, worth $2,878.50 today")
}

test "a thing's stripes and its caption follow its shares" {
  tab = open_tab("/")
  expect tab.texts(css(".thing:nth-child(4) .owner")) == ["Maya 1/4", "Jonas 3/4"]
  expect tab.attribute(css(".thing:nth-child(4) .stripe.person-3"), "style") is some(style)
    and style.contains("25%")
  expect tab.texts(css(".thing:nth-child(9) .owner")) == ["Lent by Maya's aunt"]
  expect tab.count(css(".thing:nth-child(9) .stripe")) == 0
}

test "each owner's stake is the sum of their shares" {
  tab = open_tab("/")

  // Maya has 231 of the sofa, 255 of the washer, 252 of the fridge, 102 of the espresso machine,
  // 150 of the table, 150 of the TV and 15 of the plant.
  expect tab.texts(css(".stake .amount"))
    == ["$1,155.00", "$231.00", "$231.00", "$1,187.25", "$74.25"]
}

test "pressing an owner fades the things that aren't theirs, until it's pressed again" {
  tab = open_tab("/")
  tab.click(css(".stake", showing: "Noor"))
  expect tab.texts(css(".thing:not(.faded) h3")) == ["Floor lamp", "Monstera"]
  tab.click(css(".stake", showing: "Noor"))
  expect tab.count(css(".faded")) == 0
}

test "loose ends are listed until they're tied up" {
  tab = open_tab("/")
  expect tab.texts(css(".reminders p")) == [
    "Theo left, but still has a stake in Sofa.",
    "Priya left, but still has a stake in Sofa.",
    "Noor is new, and hasn't bought in.",
    "Jonas still owes Theo $107.00.",
  ]

  tab.click("See why")
  tab.click("Jonas pays Theo $107.00")
  tab.click("Belongings")
  tab.click("Buy in: Noor")
  tab.click("Pass on all")
  tab.click("Sofa: Theo's share")
  tab.click("Record settlement")
  tab.click("Belongings")
  expect tab.texts(css(".reminders p"))
    == ["Priya left, but still has a stake in Sofa.", "Noor still owes Theo $231.00."]
}

test "a move-out can be started for anyone who still lives here" {
  tab = open_tab("/")
  tab.click("Someone's moving out")
  expect tab.texts(css("[role=menuitem]")) == ["Maya", "Jonas", "Noor"]
  tab.click(css("[role=menuitem]", text: "Noor"))
  expect tab.is_visible("Noor is moving out")
}

test "nothing stays faded once the chosen owner has been bought out in another tab" {
  tab = open_tab("/")
  tab.click(css(".stake", showing: "Priya"))
  expect tab.count(css(".faded")) == 9
  other = open_tab("/")
  other.click("Settle up with Priya")
  other.click("Record settlement")
  expect tab.count(css(".faded")) == 0
}

test "each owner's part of the bar grows with their stake" {
  tab = open_tab("/")
  expect tab.attribute(css(".bar .person-0"), "style") == "flex-grow: 115500;"
  expect tab.attribute(css(".bar .person-4"), "style") == "flex-grow: 7425;"
}

test "a newcomer is only reminded to buy in for their first three months" {
  tab = open_tab("/?show=roommates")
  tab.click("Edit Noor")
  tab.type("Moved in", "2026-12-01")
  tab.click("Save")
  tab.click("Belongings")
  expect tab.texts(css(".reminders p")).map(text => text.cut(' ').0) == ["Theo", "Priya", "Jonas"]
}
