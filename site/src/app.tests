import test_tabs { css, open_tab }
import ./steps {
  add_roommate, choose_from_menu, open_belongings, parcels, payments, put_saved, restore, saved,
  start_own_household,
}

with test_tabs

test "the example in README.md runs as shown" {
  tab = open_belongings(["Someone's moving out"])
  tab.click(css("[role=menuitem]", text: "Jonas"))
  expect payments(tab) == ["Maya pays Jonas $1,120.50", "Noor pays Jonas $66.75"]
  row = ".question[aria-label='Espresso machine'] :is(.worth, .debts)"
  expect tab.texts(css(row)) == ["worth $408.00", "Maya owes Jonas $306.00"]
  tab.click("Espresso machine: Leaves")
  expect tab.texts(css(row)) == ["worth $408.00", "Jonas owes Maya $102.00"]
  tab.click("Record settlement")
  expect payments(tab) == ["Maya pays Jonas $712.50", "Noor pays Jonas $66.75"]
  expect parcels(tab) == ["Espresso machine: Goes with Jonas", "Reading chair: Goes back to Jonas"]
  for label in ["Roommates", "Archive Jonas"] { tab.click(label) }
  expect tab.is_visible("Jonas is archived.")
}

test "a household goes from nothing to its first move-out" {
  tab = start_own_household()
  expect not tab.is_visible("Start your own")
  for name in ["Ana", "Ben", "Cleo"] { add_roommate(tab, name, "2025-01-01") }
  tab.click("Belongings")
  tab.click("Add a thing")
  tab.type("What is it?", "Sofa")
  tab.type("Price", "1000")
  tab.type("Bought on", "2025-02-15")
  tab.click("Save")
  tab.click("Roommates")
  tab.click("Move out: Cleo")
  tab.click("Record settlement")

  // After 24 full months at 15% it's worth 700, and a third of that can't be halved exactly.
  expect payments(tab) == ["Ana pays Cleo €116.67", "Ben pays Cleo €116.66"]
  tab.click("Roommates")
  tab.click("Archive Cleo")
  tab.reload()
  expect tab.texts(css(".roommate h3")) == ["Ana", "Ben"]
}

test "every screen of an empty household says what to do" {
  tab = start_own_household()
  expect tab.is_visible("Add everyone who has paid for something, even if they've since moved out.")
  tab.click("Settlements")
  expect tab.is_visible("When someone moves out or buys in, the payments will be listed here.")
  tab.click("Belongings")
  expect tab.is_visible("Begin with the people. Then add the things, and who paid for each.")
}

test "starting over warns that a real household is replaced, and can be undone" {
  tab = start_own_household()
  add_roommate(tab, "Ana", "2025-01-01")
  choose_from_menu(tab, "Start a new household")
  expect tab.is_visible("This replaces Flat 3B. Download a backup first if you want to keep it.")
  expect tab.is_disabled("Start")
  tab.type("What do you call your home?", "Elsewhere")
  tab.click("Start")
  tab.click("Undo")
  expect tab.texts(css(".roommate h3")) == ["Ana"]
}

test "starting over warns that an example which was made one's own is replaced" {
  tab = open_tab("/?show=roommates")
  add_roommate(tab, "Sam", "2027-01-01")
  tab.click("Start your own")
  expect tab.is_visible(
    "This replaces 14 Juniper Street. Download a backup first if you want to keep it."
  )
}

test "a backup restores the household in another browser" {
  set_time_limit(120s)
  tab = open_tab("/")
  choose_from_menu(tab, "Name and currency")
  tab.type("What do you call your home?", "The Burrow")
  tab.click("Save")
  choose_from_menu(tab, "Download a backup")

  phone = open_tab("/", browser: "phone")
  restore(phone, tab.downloads()[0].text())
  expect phone.texts(css("h1")) == ["The Burrow"]
  expect saved(phone) == saved(tab)
}

test "a backup whose shares or payments were tampered with is refused" {
  set_time_limit(120s)
  (honest, tampered) = each(("240240000", "240240001"), (`"amount":10700`, `"amount":10699`))
  tab = open_tab("/")
  choose_from_menu(tab, "Download a backup")
  restore(tab, tab.downloads()[0].text().replace(honest, tampered))
  expect tab.is_visible("That file isn't a backup, or it's damaged. Nothing was changed.")
}

test "things can be added to a restored household, however many its backup says there have been" {
  set_time_limit(120s)
  count = each(72057594037927936, 72057594037927935)
  tab = open_tab("/")
  choose_from_menu(tab, "Download a backup")
  restore(tab, tab.downloads()[0].text().replace(`"items_added":11`, `"items_added":` + "{count}"))
  expect (saved(tab) else "").contains("{count}")

  before = tab.count(css(".thing"))
  for name in ["Kettle", "Toaster"] {
    tab.click("Add a thing")
    tab.type("What is it?", name)
    tab.type("Price", "30")
    tab.click("Save")
  }

  for name in ["Kettle", "Toaster"] {
    tab.visit("/")
    expect tab.count(css(".thing")) == before + 2
    tab.click(name)
    expect tab.texts(css("h1")) == [name]
  }
}

test "another program's JSON file isn't taken for a backup" {
  set_time_limit(120s)
  tab = open_tab("/")
  restore(tab, `{"name":"my-app","version":"1.0.0"}`)
  expect tab.texts(css("h1")) == ["14 Juniper Street"]
  expect tab.is_visible("That file isn't a backup, or it's damaged. Nothing was changed.")
}

test "restoring the household as it already is doesn't offer to undo the change before" {
  set_time_limit(120s)
  tab = open_tab("/?show=roommates")
  add_roommate(tab, "Sam", "2027-01-01")
  choose_from_menu(tab, "Download a backup")
  restore(tab, tab.downloads()[0].text())
  expect tab.is_visible("14 Juniper Street is restored.")
  expect not tab.is_visible("Undo")
}

test "the page says so if what was saved can't be read" {
  tab = open_tab("/")
  put_saved(tab, "not JSON")
  tab.reload()
  expect tab.has_text(css(".alert"), "couldn't be read")
}

test "every screen fits a phone" {
  set_time_limit(120s)
  tab = open_tab("/")
  tab.resize(360, 740)
  for address in ["/", "/?thing=1", "/?show=roommates", "/?show=settlements", "/?settlement=3"] {
    tab.visit(address)
    expect not tab.overflows_horizontally(css("html"))
  }

  tab.visit("/?show=roommates")
  tab.click("Move out: Jonas")
  expect not tab.overflows_horizontally(css(".dialog-body"))
}

test "random clicking and typing never breaks the page, or what it has saved" {
  set_time_limit(300s)
  tab = open_tab(each("/", "/?show=roommates", "/?thing=0", "/?settlement=3"))
  tab.run_random_steps(80)
  tab.visit("/")
  expect tab.count(css(".alert")) == 0
}

test "a new screen starts at its top, after a link or a dialog" {
  set_time_limit(120s)
  tab = open_tab("/")
  tab.resize(360, 500)
  tab.click("Monstera")
  expect tab.bounding_box(css("h1")).y > 0.0
  tab.click("Roommates")
  tab.click("Move out: Noor")
  tab.click("Record settlement")
  expect tab.bounding_box(css("h1")).y > 0.0
}
