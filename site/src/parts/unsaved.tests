import test_tabs { BrowserTab, css, open_tab, wait }
import ../steps { add_roommate, debts, open_roommates, restore }

with test_tabs

const rescue = "Download backup"

fn is_warning(tab: BrowserTab) -> Bool {
  tab.texts(css("[role=alert]")).any(text => text.contains("Your latest changes aren't saved"))
}

fn dismiss_all(tab: BrowserTab) {
  while tab.is_visible("Dismiss") { tab.click("Dismiss") }
}

fn expect_zed_and_debts(tab: BrowserTab, owed_to_jonas: [Text]) {
  expect debts(tab).filter(debt => debt.contains("owes Jonas")) == owed_to_jonas
  tab.click("Roommates")
  expect tab.is_visible("Edit Zed")
}

test "a settlement that isn't saved is warned of on every screen, and backed up, until it is" {
  set_time_limit(120s)
  is_full = each(true, false)
  tab = open_roommates()
  tab.set_storage_full(is_full)
  add_roommate(tab, "Zed", "2027-03-01")
  dismiss_all(tab)
  wait(1m)
  for label in ["Move out: Jonas", "Record settlement", "Belongings", "Roommates", "Settlements"] {
    tab.click(label)
    expect is_warning(tab) == is_full
  }

  if is_full {
    tab.click(rescue)
    phone = open_tab("/", browser: "phone")
    restore(phone, tab.downloads()[0].text())
    expect_zed_and_debts(phone, [
      "Maya still owes Jonas $1,120.50.",
      "Noor still owes Jonas $66.75.",
    ])
  }

  tab.set_storage_full(false)
  for label in ["Jonas moves out", "Noor pays Jonas $66.75"] { tab.click(label) }
  expect not is_warning(tab)
  tab.reload()
  expect_zed_and_debts(tab, ["Maya still owes Jonas $1,120.50."])
}
