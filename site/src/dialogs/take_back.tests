import test_tabs { BrowserTab, css, open_tab }
import ../steps { Step, follow, jonas_moves_out, open_roommates, owners_of, pay_part, saved }

with test_tabs

const from_maya = "Maya pays Jonas $1,120.50"
const from_noor = "Noor pays Jonas $66.75"

const will_forget =
  "The page will forget this money, so you'll have to return it or enter it again."

const has_changed = "This settlement has changed since you were asked, so it wasn't taken back."
const not_the_latest = "Only the latest settlement can be taken back."

// Presses Take back, and returns the payments that the question lists.
fn ask(tab: BrowserTab) -> List<Text> {
  tab.click("Take back")
  tab.texts(css("dialog li"))
}

test "the question says who has paid whom how much in all, and that this will be forgotten" {
  tab = open_roommates(jonas_moves_out)
  for (payment, part) in [(from_maya, "500"), (from_maya, "100"), (from_noor, "16.75")] {
    pay_part(tab, payment, part)
  }

  tab.click(from_noor)
  before = saved(tab)
  expect ask(tab) == ["Maya has paid Jonas $600.00.", "Noor has paid Jonas $66.75."]
  expect tab.is_visible(will_forget)
  tab.click("Cancel")
  expect saved(tab) == before
  for label in ["Take back", "Take it back"] { tab.click(label) }
  expect owners_of(tab, "TV") == ["Maya 1/2", "Jonas 1/2"]
}

test "with nothing paid, the question doesn't speak of money" {
  tab = open_roommates(jonas_moves_out)
  expect ask(tab).is_empty()
  expect tab.texts(css("dialog p")) == ["Every share and thing goes back to how it was."]
}

test "a settlement that's ticked in another tab stays, until the question has shown that" {
  (first, second) = (open_tab("/?settlement=3"), open_tab("/?settlement=3"))
  expect ask(first) == ["Maya has paid Theo $272.00."]
  second.click("Jonas pays Theo $107.00")
  before = saved(second)
  first.click("Take it back")
  expect first.is_visible(has_changed) and saved(first) == before

  expect ask(first) == ["Maya has paid Theo $272.00.", "Jonas has paid Theo $107.00."]
  first.click("Take it back")
  expect first.texts(css(".settlements h3")) == ["Jonas buys in", "Priya moves out"]
}

test "a settlement that another tab has followed with its own is no longer the latest" {
  first = open_tab("/?settlement=3")
  first.click("Take back")
  before = saved(open_roommates(jonas_moves_out))
  first.click("Take it back")
  expect first.is_visible(not_the_latest) and saved(first) == before
}

// What has been done to a payment: its parts in dollars, and then the presses of its checkbox.
data Paying { parts: List<Int> = [], presses: Int = 0 }

const payings = [
  Paying {},
  Paying { parts: [10, 20] },
  Paying { presses: 1 },
  Paying { parts: [10], presses: 1 },
  Paying { presses: 2 },
  Paying { parts: [10], presses: 2 },
]

test "however its payments stand, the question lists just the money that has changed hands" {
  set_time_limit(240s)
  tab = open_roommates(jonas_moves_out)
  var expected = List<Text>()
  for (payer, whole) in [("Maya", "$1,120.50"), ("Noor", "$66.75")] {
    (paying, payment) = (each(payings), "{payer} pays Jonas {whole}")
    for part in paying.parts { pay_part(tab, payment, "{part}") }
    for _ in 0..paying.presses { tab.click(payment) }
    if paying.presses == 1 {
      expected.push("{payer} has paid Jonas {whole}.")
    } else if not paying.parts.is_empty() {
      expected.push("{payer} has paid Jonas ${paying.parts.sum()}.00.")
    }
  }

  expect ask(tab) == expected
  expect tab.has_text(css("dialog"), "money") == not expected.is_empty()
}

// `answer` is what the first tab then says.
data Meanwhile { steps: List<Step>, answer: Text }

const record_part: List<Step> = [
  :click("Record a part: {from_maya}"),
  :fill("Amount", "40"),
  :click("Record part"),
]

const take_it_back: List<Step> = [:click("Take back"), :click("Take it back")]
const record_settlement = Step.click("Record settlement")

const changes_meanwhile = [
  Meanwhile { steps: [:click(from_noor)], answer: has_changed },
  Meanwhile { steps: record_part, answer: has_changed },
  Meanwhile {
    steps: [:click("Remove $500.00 paid on Mar 1, 2027: {from_maya}")],
    answer: has_changed,
  },
  Meanwhile { steps: [:click("Carried out: Reading chair")], answer: has_changed },
  Meanwhile { steps: take_it_back, answer: has_changed },
  Meanwhile {
    steps: take_it_back + [:click("Roommates"), :click("Move out: Noor"), record_settlement],
    answer: has_changed,
  },
  Meanwhile {
    steps: [:click("Settlements"), :click("Combine payments"), record_settlement],
    answer: not_the_latest,
  },
  Meanwhile {
    steps: [:click("Settlements"), :click("Theo moves out"), :click("Jonas pays Theo $107.00")],
    answer: "The settlement was taken back.",
  },
]

test "whatever another tab does, a settlement is taken back only as the question showed it" {
  set_time_limit(240s)
  change = each(changes_meanwhile)
  first = open_roommates(jonas_moves_out)
  pay_part(first, from_maya, "500")
  first.click("Take back")
  second = open_tab("/?settlement=4")
  follow(second, change.steps)
  before = saved(second)
  first.click("Take it back")
  expect first.is_visible(change.answer)
  expect (saved(first) == before) == [has_changed, not_the_latest].has(change.answer)
}

test "the question about a combination that's paid on lists that, and doesn't offer to forget it" {
  tab = open_roommates(jonas_moves_out)
  for label in ["Settlements", "Combine payments", "Record settlement"] { tab.click(label) }
  expect ask(tab).is_empty() and not tab.has_text(css("dialog"), "money")
  tab.click("Cancel")
  pay_part(tab, "Noor pays Theo $66.75", "5")
  expect ask(tab) == ["Noor has paid Theo $5.00."] and not tab.is_visible(will_forget)
  expect tab.has_text(css("dialog"), "This combination can't be taken back while")
}

test "Enter, Escape and the browser's Back all decline the question" {
  tab = open_roommates(jonas_moves_out)
  before = saved(tab)
  tab.click("Take back")
  way = each("enter", "escape", "back")
  if way == "back" { tab.back() } else { tab.press(way) }
  expect tab.count(css("dialog")) == 0 and saved(tab) == before
}
