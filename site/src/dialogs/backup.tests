import test_tabs { BrowserTab, css, open_tab }
import ../steps { add_roommate, choose_from_menu, open_roommates }

with test_tabs

const rescue = "Download what was saved"
const cut_short = `{"name":"Flat 3B","peo`

fn damage(tab: BrowserTab, text: Str) {
  tab.store(:local, "whose-sofa", text)
  tab.reload()
}

fn has_warning(tab: BrowserTab) -> Bool { tab.count(css(".alert.danger")) > 0 }

fn downloaded(tab: BrowserTab) -> List<Text> { tab.downloads().map(file => file.text()) }

test "saved text that can't be read is downloaded from the warning, and later from the menu" {
  tab = open_roommates()
  damage(tab, cut_short)
  tab.click(rescue)
  expect downloaded(tab) == [cut_short] and has_warning(tab)
  expect tab.stored_keys(:local) == ["whose-sofa"] and tab.stored(:local, "whose-sofa") == cut_short

  add_roommate(tab, "Sam", "2027-01-01")
  tab.reload()
  expect not has_warning(tab) and not tab.is_visible(rescue)
  choose_from_menu(tab, rescue)
  expect downloaded(tab) == [cut_short, cut_short]

  phone = open_tab("/", browser: "phone")
  phone.click("Household")
  expect phone.is_visible("Download a backup") and not phone.is_visible(rescue)
}
