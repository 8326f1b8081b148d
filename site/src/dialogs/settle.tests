import test_tabs { css }
import ../steps { open_belongings, payments, problem, saved }

with test_tabs

// The clicks that open a dialog which settles something, and each kind of field that it then has.
data Case { clicks: List<Text>, fields: List<Text> }

const cases = [
  Case {
    clicks: ["Roommates", "Move out: Noor", "Monstera: Sold"],
    fields: [
      "Moving day",
      "Monstera: Sold",
      "Monstera: Sold for",
      "Buys Floor lamp: Maya",
      "Monstera: Money goes to",
    ],
  },
  Case {
    clicks: ["Settle up with Priya"],
    fields: ["Value things as of", "Sofa: Stays", "Buys Sofa: Noor"],
  },
  Case { clicks: ["Buy in: Noor"], fields: ["Value things as of", "Fridge: Join for 1/3"] },
  Case { clicks: ["Buy in: Noor", "TV: Agree on a value"], fields: ["TV: Agreed value"] },
  Case { clicks: ["Sofa", "Part with it"], fields: ["Date", "Sold", "Sold for", "Money goes to"] },
  Case { clicks: ["Wool rug", "Give it back"], fields: ["Date"] },
]

test "Enter records a settlement on its button, and in no field of any dialog" {
  set_time_limit(240s)
  case = each(cases)
  (field, key) = (each(case.fields), each("enter", "shift+enter"))
  tab = open_belongings(case.clicks)

  tab.press_in(field, key)
  expect saved(tab) is none and tab.count(css(".form-dialog")) == 1
  tab.press_in("Record settlement", "enter")
  expect tab.is_visible("The settlement is recorded.")
}

test "no dialog records a settlement without a date" {
  case = each(cases)
  tab = open_belongings(case.clicks)
  tab.type(css("input[type=date]"), "")
  expect problem(tab) == "Please enter a date." and tab.is_disabled("Record settlement")
  expect payments(tab).is_empty()
}

test "with neither a date nor a price, a move-out asks for the date, and parting for the price" {
  tab = open_belongings(["TV", "Part with it"])
  for field in ["Date", "Sold for"] { tab.type(field, "") }
  expect problem(tab) == "Enter a price from 0 to $1,000,000.00."

  for label in ["Cancel", "Roommates", "Move out: Jonas", "TV: Sold"] { tab.click(label) }
  for field in ["Moving day", "TV: Sold for"] { tab.type(field, "") }
  expect problem(tab) == "Please enter a date."
}
