import test_tabs { BrowserTab, css, open_tab, wait }
import ../steps { debts, pay_part, payments, problem, progress, saved }

with test_tabs

const to_theo = "Jonas pays Theo $107.00"
const remove_part = "Remove $40.00 paid on Feb 15, 2027: Jonas pays Theo $107.00"

fn with_a_part() -> BrowserTab {
  tab = open_tab("/?settlement=3")
  tab.click("Record a part: {to_theo}")
  expect tab.value("Date") == "2027-03-01"
  tab.type("Amount", "40")
  tab.type("Date", "2027-02-15")
  tab.click("Record part")
  tab
}

test "after a part, the settlement has both amounts, and the other screens have what's left" {
  tab = with_a_part()
  tab.reload()
  expect payments(tab) == ["Maya pays Theo $272.00", to_theo]
  expect progress(tab) == ["$40.00 paid on Feb 15, 2027", "$67.00 left"]
  tab.click("Copy for the group chat")
  expect (tab.copied() else "").contains("- {to_theo} ($40.00 paid, $67.00 left)\n")
  tab.click("Settlements")
  expect tab.texts(css(".progress")) == ["$67.00 to pay", "All done", "All done"]
  expect debts(tab) == ["Jonas still owes Theo $67.00."]
}

test "a printout has the agreed amount, the parts and what's left, and none of their buttons" {
  set_time_limit(120s)
  tab = with_a_part()
  tab.set_printing(true)
  expect payments(tab)[1] == to_theo
  expect progress(tab) == ["$40.00 paid on Feb 15, 2027", "$67.00 left"]
  expect not tab.is_visible(remove_part) and not tab.is_visible("Record a part: {to_theo}")
}

test "a part that isn't from one cent to what's left is refused, with the reason" {
  tab = with_a_part()
  before = saved(tab)
  pay_part(tab, to_theo, each("0.00", "67.01", "-5", "", "1.2345", "ten", "99999999999999999999"))
  expect problem(tab) == "A part can be from $0.01 to $67.00, which is what's left to pay."
  expect saved(tab) == before
}

test "paying what's left ticks the payment, and unticking keeps the parts before it" {
  tab = with_a_part()
  pay_part(tab, to_theo, "67.00")
  expect tab.is_checked(to_theo)
  expect progress(tab) == ["$40.00 paid on Feb 15, 2027", "The rest is paid"]
  expect not tab.is_visible(remove_part) and not tab.is_visible("Record a part: {to_theo}")
  tab.click(to_theo)
  expect progress(tab) == ["$40.00 paid on Feb 15, 2027", "$67.00 left"]
  tab.click(remove_part)
  expect progress(tab).is_empty()
  expect debts(tab) == ["Jonas still owes Theo $107.00."]
}

test "Undo covers a part, and its removal" {
  tab = with_a_part()
  tab.click(remove_part)
  tab.click("Undo last change")
  expect debts(tab) == ["Jonas still owes Theo $67.00."]
  tab.click("Undo last change")
  expect debts(tab) == ["Jonas still owes Theo $107.00."]
}

fn with_parts(dollars: [Int]) -> BrowserTab {
  tab = open_tab("/?settlement=3")
  for paid in dollars { pay_part(tab, to_theo, "{paid}") }
  tab
}

// The button beside a part, which may have the same label as another's.
fn remove_at(at: Int) -> Text { css(".part:nth-child({at + 1}) button") }

fn part_of(dollars: Int) -> Text { "${dollars}.00 paid on Mar 1, 2027" }

test "a double-click on Remove takes one part, and the next can then be removed too" {
  tab = with_parts([10, 20])
  tab.double_click(remove_at(0))
  expect progress(tab) == [part_of(20), "$87.00 left"]
  tab.click(remove_at(0))
  expect progress(tab).is_empty() and debts(tab) == ["Jonas still owes Theo $107.00."]
}

test "a double-click on Remove takes one of two parts that are alike" {
  tab = with_parts([10, 10, 20])
  tab.double_click(remove_at(0))
  expect progress(tab) == [part_of(10), part_of(20), "$77.00 left"]
}

type Gesture = mouse | finger

// Both presses are at one point of the window, whatever is there by the time of the second.
fn press_twice(tab: BrowserTab, target: Str, gesture: Gesture) {
  if gesture is :mouse { return tab.double_click(target) }
  tab.hover(target)
  (button, page) = (tab.bounding_box(target), tab.bounding_box(css(".shell")))
  for _ in 0..2 {
    tab.finger_down(css(".shell"), button.x - page.x + 20.0, button.y - page.y + 10.0)
    tab.finger_up()
    wait(150ms)
  }
}

const runs_of_parts: List<List<Int>> = [[10], [10, 10], [10, 20, 10], [20, 10, 10]]

test "a double press on any part's Remove takes just that part, and the rest go one by one" {
  set_time_limit(240s)
  var dollars = copy each(runs_of_parts)
  (at, gesture) = (each(0..dollars.size), each(Gesture.all))
  tab = with_parts(dollars)
  tab.resize(360, 740)
  press_twice(tab, remove_at(at), gesture)
  dollars.remove(at)
  while not dollars.is_empty() {
    expect progress(tab) == dollars.map(part_of) + ["${107 - dollars.sum()}.00 left"]
    wait(1s)
    tab.click(remove_at(0))
    dollars.remove(0)
  }

  // Nor has the second press gone to whatever else came under it.
  expect tab.count(css("dialog")) == 0 and debts(tab) == ["Jonas still owes Theo $107.00."]
}
