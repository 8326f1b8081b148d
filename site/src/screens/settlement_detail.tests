import test_tabs { BrowserTab, css, open_tab }
import ../steps {
  after_changeover, choose_from_menu, debts, jonas_moves_out, pay_part, payments, progress, restore,
  saved,
}

with test_tabs

const carried = "carried into Combined payments (Mar 1, 2027)"
const remove_500 = "Remove $500.00 paid on Mar 1, 2027: Noor pays Jonas $1,077.75"

// All of the changeover's payments are combined, but for those to Theo and Priya.
fn three_combined() -> BrowserTab {
  tab = after_changeover()
  for label in [
    "Settlements",
    "Combine payments",
    "Jonas pays Theo $107.00, from Theo moves out (Dec 1, 2026)",
    "Noor pays Priya $231.00, from Noor buys in (Mar 1, 2027)",
    "Record settlement",
  ] {
    tab.click(label)
  }

  tab
}

test "a combination shows what it replaced, on its screen, on paper and in its message" {
  set_time_limit(120s)
  tab = three_combined()
  tab.click("Copy for the group chat")
  expect tab.copied() == """
    Combined payments (Mar 1, 2027)

    Payments:
    - Noor pays Jonas $1,077.75
    - Maya pays Jonas $109.50

    In place of what was left of these:
    - Maya to Jonas $1,120.50, from Jonas moves out (Mar 1, 2027)
    - Noor to Jonas $66.75, from Jonas moves out (Mar 1, 2027)
    - Noor to Maya $1,011.00, from Noor buys in (Mar 1, 2027)

    """

  tab.set_printing(each(false, true))
  expect payments(tab, within: ".to-do") == ["Noor pays Jonas $1,077.75", "Maya pays Jonas $109.50"]
  expect payments(tab, within: ".replaced")
    == ["Maya pays Jonas $1,120.50", "Noor pays Jonas $66.75", "Noor pays Maya $1,011.00"]
  expect tab.attribute("Noor buys in (Mar 1, 2027)", "href") == "?settlement=5"
}

test "an old payment keeps its amount, is marked as combined, can't be ticked and isn't owed" {
  set_time_limit(120s)
  tab = three_combined()
  tab.click("Settlements")
  expect tab.texts(css(".progress"))[..4]
    == ["$1,187.25 to pay", "$231.00 to pay", "1 to carry out", "$107.00 to pay"]

  tab.click("Jonas moves out")
  expect payments(tab) == ["Maya pays Jonas $1,120.50", "Noor pays Jonas $66.75"]
  expect payments(tab)
    .all(payment => tab.is_disabled(payment) and not tab.is_visible("Record a part: {payment}"))
  tab.click("Copy for the group chat")
  expect (tab.copied() else "").contains(
    "- Noor pays Jonas $66.75 (combined: $66.75 carried into the list of Mar 1, 2027)\n"
  )

  tab.set_printing(each(false, true))
  expect progress(tab) == ["Combined: $1,120.50 {carried}", "Combined: $66.75 {carried}"]
  expect tab.count(css(".rest a[href='?settlement=6']")) == 2
}

fn take_back_at(tab: BrowserTab, address: Str) {
  tab.visit(address)
  for label in ["Take back", "Take it back"] { tab.click(label) }
}

test "a combination is paid in part and combined again, and it's all taken back" {
  tab = three_combined()
  pay_part(tab, "Noor pays Jonas $1,077.75", "500")
  take_back_at(tab, "/?settlement=6")
  expect tab.is_visible(
    "This combination can't be taken back while one of its payments has a tick or a part, since that money would be forgotten."
  )

  // Noor pays $808.75, and Maya $109.50.
  for label in ["Settlements", "Combine payments", "Record settlement"] { tab.click(label) }
  expect payments(tab, within: ".to-do") == [
    "Noor pays Jonas $580.25",
    "Noor pays Priya $228.50",
    "Maya pays Theo $107.00",
    "Maya pays Priya $2.50",
  ]

  take_back_at(tab, "/?settlement=7")
  for label in ["Combined payments", remove_500] { tab.click(label) }
  take_back_at(tab, "/?settlement=6")
  expect debts(tab) == [
    "Jonas still owes Theo $107.00.",
    "Maya still owes Jonas $1,120.50.",
    "Noor still owes Jonas $66.75.",
    "Noor still owes Maya $1,011.00.",
    "Noor still owes Priya $231.00.",
  ]
}

// Jonas pays Theo $40 and moves out, Noor pays him, and the two payments that are left are
// combined.
fn combined_after_a_part() -> BrowserTab {
  tab = open_tab("/?settlement=3")
  pay_part(tab, "Jonas pays Theo $107.00", "40")
  tab.click("Roommates")
  for label in jonas_moves_out + ["Noor pays Jonas $66.75"] { tab.click(label) }
  for label in ["Settlements", "Combine payments"] { tab.click(label) }
  expect payments(tab, within: ".questions")
    == ["Jonas pays Theo $67.00", "Maya pays Jonas $1,120.50"]
  tab.click("Record settlement")
  choose_from_menu(tab, "Download a backup")
  tab
}

test "parts and combinations survive a reload and a backup, and limit no date" {
  set_time_limit(180s)
  var tab = combined_after_a_part()
  way = each("stay", "reload", "restore")
  if way == "reload" { tab.reload() }
  if way == "restore" {
    backup = tab.downloads()[0].text()
    tab = open_tab("/", browser: "phone")
    restore(tab, backup)
  }

  expect debts(tab) == ["Maya still owes Jonas $1,053.50.", "Maya still owes Theo $67.00."]
  for label in ["Settlements", "Theo moves out", "Copy for the group chat"] { tab.click(label) }
  expect progress(tab) == ["$40.00 paid on Mar 1, 2027", "Combined: $67.00 {carried}"]
  expect tab.count(css(".so-far button")) == 0
  expect (tab.copied() else "").contains("$107.00 ($40.00 paid, combined: $67.00 carried into")

  for label in ["Roommates", "Buy in: Noor"] { tab.click(label) }
  tab.type("Value things as of", "2027-02-01")
  for label in ["Pass on all", "Sofa: Join for 1/4", "Record settlement"] { tab.click(label) }
  expect tab.texts(css("main hgroup > *")) == ["Noor buys in", "February 1, 2027"]
}

test "a backup whose part or combination was tampered with is refused, and changes nothing" {
  set_time_limit(180s)
  (honest, tampered) = each((4000, 10701), (4000, 3900), (105350, 105349))
  tab = combined_after_a_part()
  backup = tab.downloads()[0].text()
  restore(tab, backup.replace(`"amount":` + "{honest}", `"amount":` + "{tampered}"))
  expect tab.is_visible("That file isn't a backup, or it's damaged. Nothing was changed.")
  expect saved(tab) == backup
}
