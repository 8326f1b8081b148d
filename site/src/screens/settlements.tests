import test_tabs { BrowserTab, css, open_tab }
import ../steps { open_roommates, parcels, payments }

with test_tabs

test "settlements are listed newest first, with what's left to do" {
  tab = open_tab("/")
  tab.click("Settlements")
  expect tab.texts(css(".settlements h3")) == ["Theo moves out", "Jonas buys in", "Priya moves out"]
  expect tab.texts(css(".progress")) == ["$107.00 to pay", "All done", "All done"]
}

test "a settlement shows its payments, what to carry out, and its workings" {
  tab = open_tab("/?show=settlements")
  tab.click("Theo moves out")
  expect payments(tab) == ["Maya pays Theo $272.00", "Jonas pays Theo $107.00"]
  expect parcels(tab) == ["Speaker: Goes with Theo"]

  // The columns are for Maya, Theo and Jonas.
  expect tab.texts(css(".workings tbody :is(th, td)")).chunks(6).map(row => row.join(" | ")) == [
    "Fridge | Maya and Jonas buy Theo's 1/3 | $522.00 | −$87.00 | +$174.00 | −$87.00",
    "TV | Maya buys Theo's 1/2 | $330.00 | −$165.00 | +$165.00 | –",
    "Washing machine | Maya and Jonas buy Theo's 1/3 | $528.00 | −$88.00 | +$176.00 | −$88.00",
    "Speaker | Theo takes it | $204.00 | +$68.00 | −$136.00 | +$68.00",
    "In all |  |  | −$272.00 | +$379.00 | −$107.00",
  ]
}

test "payments and things can be ticked off, and that's remembered" {
  tab = open_tab("/?settlement=3")
  tab.click("Jonas pays Theo $107.00")
  tab.click("Carried out: Speaker")
  tab.reload()
  tab.click("Settlements")
  expect tab.texts(css(".progress"))[0] == "1 to carry out"
}

test "a settlement can be copied as a message" {
  tab = open_tab("/?settlement=3")
  tab.click("Copy for the group chat")
  expect tab.copied() == """
    Theo moves out (Dec 1, 2026)

    Payments:
    - Maya pays Theo $272.00 (paid)
    - Jonas pays Theo $107.00

    To carry out:
    - Speaker: Goes with Theo

    """
}

test "only the latest settlement can be taken back, and only after a yes" {
  tab = open_tab("/?settlement=2")
  expect not tab.is_visible("Take back")
  tab.visit("/?settlement=3")
  tab.click("Take back")
  tab.click("Cancel")
  tab.click("Take back")
  tab.click("Take it back")
  expect tab.texts(css(".settlements h3")) == ["Jonas buys in", "Priya moves out"]
  tab.click("Belongings")
  expect tab.is_visible("Speaker")
}

test "a link to a settlement that isn't there shows the list" {
  number = each("0", "4", "-9223372036854775808", "x")
  expect open_tab("/?show=settlements&settlement={number}").texts(css("h1")) == ["Settlements"]
}

// The row of totals has nothing but amounts, so it's one line high unless one of them is split.
fn height_of_totals(tab: BrowserTab, width: Int) -> F64 {
  tab.resize(width, 800)
  tab.bounding_boxes(css(".workings tbody tr")).last()?.height else panic("there are totals")
}

test "on a tablet, a minus sign stays beside its amount" {
  set_time_limit(120s)
  tab = open_tab("/?settlement=3")
  expect height_of_totals(tab, 820) == height_of_totals(tab, 2000)
}

test "no total is split over two lines, at any width of the table, on a screen or on paper" {
  set_time_limit(240s)
  tab = open_roommates(["Move out: Jonas", "1 thing that Jonas has no share in", "Sofa: Leaves"])
  tab.click("Record settlement")

  // On a narrower screen, the table turns into a card for each row.
  (is_printing, narrowest) = each((false, 820), (true, 720))
  tab.set_printing(is_printing)
  one_line = height_of_totals(tab, 2000)
  for width in narrowest..=1280 by 40 { expect height_of_totals(tab, width) == one_line }
}
