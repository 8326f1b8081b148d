import test_tabs { BrowserTab, css, role, wait }
import ../steps { open_belongings }

with test_tabs

fn cells_of(tab: BrowserTab, name: Str) -> List<Text> {
  position = tab.texts(css(".row-link")).find(name) else return []
  tab.texts(css("tbody tr:nth-child({position + 1}) :is(th, td:not(:has(.owner)), .owner)"))
}

test "the register has what's owned, what's on loan and what has gone" {
  tab = open_belongings(["Full register"])
  expect tab.count(css(".row-link")) == 11
  expect cells_of(tab, "TV")
    == ["TV", "Owned", "Maya 1/2", "Jonas 1/2", "Sep 1, 2024", "$600.00", "20%", "$300.00"]
  expect cells_of(tab, "Speaker") == ["Speaker", "Gone", "", "Mar 1, 2026", "$240.00", "20%", "–"]
  expect cells_of(tab, "Reading chair")
    == ["Reading chair", "On loan", "Lent by Jonas", "Sep 1, 2025", "–", "–", "–"]
}

test "it can be searched by an owner's name, and sorted by value as a number" {
  tab = open_belongings(["Full register"])
  tab.type(css("input[type=search]"), "noor")
  wait(1s)
  tab.click(role(:button, "Worth today"))
  expect tab.texts(css(".row-link")) == ["Monstera", "Floor lamp"]
}
