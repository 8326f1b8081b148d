import test_tabs { BrowserTab, css }
import ../steps {
  add_roommate, after_changeover, jonas_moves_out, open_roommates, pay_part, problem,
}

with test_tabs

const example_names: List<Text> = ["Maya", "Theo", "Priya", "Jonas", "Noor"]

fn names(tab: BrowserTab) -> List<Text> { tab.texts(css(".roommate h3")) }

test "each roommate's dates and holdings are shown" {
  tab = open_roommates()
  expect names(tab) == example_names
  expect tab.texts(css(".dates"))[..2] == ["Here since Mar 1, 2024", "Mar 1, 2024 to Dec 1, 2026"]
  expect tab.texts(css(".holdings")) == [
    "$1,155.00 in 7 things", "$231.00 in 1 thing", "$231.00 in 1 thing",
    "$1,187.25 in 7 things, and 1 on loan", "$74.25 in 2 things",
  ]
}

test "a new roommate is still there after a reload, and can be renamed" {
  tab = open_roommates()
  add_roommate(tab, " Sam ", "2027-04-01")
  tab.reload()
  expect tab.is_visible("Moves in on Apr 1, 2027") and tab.is_visible("No shares")
  tab.click("Edit Sam")
  tab.type("Name", "Samir")
  tab.click("Save")
  expect names(tab)[5..] == ["Samir"]
}

test "the form explains a mistake, and keeps what was typed" {
  tab = open_roommates()
  add_roommate(tab, "maya", "2027-01-01", moved_out: "2026-01-01")
  expect problem(tab) == "Nobody can move out before they've moved in."
  tab.type("Moved out", "")
  tab.click("Save")
  expect problem(tab).starts_with("A roommate already has that name.")
  tab.click("Cancel")
  expect names(tab) == example_names
}

test "someone who still owns a share can't be archived, and is told what it is" {
  tab = open_roommates()
  tab.click("Archive Priya")
  expect tab.is_visible("Priya can't be archived yet. First settle up for: Sofa.")
  expect names(tab) == example_names
}

test "someone who has left and owns nothing can be archived and brought back" {
  tab = open_roommates()
  add_roommate(tab, "Sam", "2025-01-01", moved_out: "2025-06-01")
  tab.click("Archive Sam")
  expect names(tab) == example_names
  tab.click("Bring back Sam")
  expect names(tab).has("Sam")
}

test "a change can be undone from its toast, and redone by the keyboard" {
  tab = open_roommates()
  add_roommate(tab, "Sam", "2025-01-01", moved_out: "2025-06-01")
  tab.click("Archive Sam")
  tab.click("Undo")
  expect names(tab).has("Sam")
  tab.press("control+shift+z")
  expect not names(tab).has("Sam")
}

test "a toast's Undo goes once there's a later change" {
  tab = open_roommates()
  add_roommate(tab, "Sam", "2025-01-01", moved_out: "2025-06-01")
  tab.click("Archive Sam")
  expect tab.is_visible("Sam is archived.")
  add_roommate(tab, "Kit", "2027-01-01")
  expect not tab.is_visible("Sam is archived.")
}

test "two tabs keep each other's changes, and can't undo them" {
  first = open_roommates()
  second = open_roommates()
  add_roommate(first, "Sam", "2027-01-01")
  first.click("Add a roommate")
  first.type("Name", "Lou")
  add_roommate(second, "Kit", "2027-01-01")
  first.click("Save")
  expect names(second)[5..] == ["Sam", "Kit", "Lou"]
  expect second.is_disabled("Undo last change")
  first.click("Undo last change")
  expect names(first)[5..] == ["Sam", "Kit"] and first.is_disabled("Undo last change")
}

test "a form that was open before another tab recorded a move-out doesn't erase the moving day" {
  first = open_roommates()
  second = open_roommates()
  first.click("Edit Jonas")
  for label in jonas_moves_out { second.click(label) }
  first.type("Name", "Jon")
  first.click("Save")
  second.click("Roommates")
  expect second.texts(css(".dates"))[3] == "Sep 1, 2025 to Mar 1, 2027"
}

test "the timeline has a bar for each stay, from the first arrival to three months ahead" {
  tab = open_roommates()

  // Of its 1,187 days, 549 came before Priya left and Jonas arrived.
  expect tab.attribute(css(".stay.person-2"), "style") == "margin-left: 0%; margin-right: 53.7%;"
  expect tab.attribute(css(".stay.person-3"), "style") == "margin-left: 46.3%; margin-right: 0%;"
  expect tab.count(css(".stay.ongoing")) == 3
  expect tab.attribute(css(".today"), "style") == "left: 92.25%;"
  expect tab.attribute(css(".year", text: "2025"), "style") == "left: 25.78%;"
}

test "everyone who isn't even has what they owe or are owed overall, archived or not" {
  tab = after_changeover()
  tab.click("Roommates")
  tab.click("Archive Priya")
  expect steps.standings(tab, ["Maya", "Noor", "Jonas", "Theo", "Priya"]) == [
    "Owes $109.50 overall",
    "Owes $1,308.75 overall",
    "Is owed $1,080.25 overall",
    "Is owed $107.00 overall",
    "Is owed $231.00 overall",
  ]

  // Maya then owes just what she's owed, and Theo has no open payment.
  tab.visit("/?settlement=4")
  pay_part(tab, "Maya pays Jonas $1,120.50", "109.50")
  tab.visit("/?settlement=3")
  tab.click("Jonas pays Theo $107.00")
  expect steps.standings(tab, ["Maya", "Jonas", "Theo"]) == ["", "Is owed $1,077.75 overall", ""]
}
