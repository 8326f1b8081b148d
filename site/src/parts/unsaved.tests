import test_tabs { BoundingBox, BrowserTab, css, open_tab, wait }
import ../steps {
  add_roommate, choose_from_menu, debts, jonas_moves_out, open_roommates, put_saved, restore, saved,
  ways_to_dialogs,
}

with test_tabs

const rescue = "Download backup"

fn warns_of_unsaved(tab: BrowserTab) -> Bool {
  tab.texts(css("[role=alert]")).any(text => text.contains("Your latest changes aren't saved"))
}

fn dismiss_all(tab: BrowserTab) {
  while tab.is_visible("Dismiss") { tab.click("Dismiss") }
}

fn expect_zed_and_debts(tab: BrowserTab, owed_to_jonas: [Text]) {
  expect debts(tab).filter(debt => debt.contains("owes Jonas")) == owed_to_jonas
  tab.click("Roommates")
  expect tab.is_visible("Edit Zed")
}

test "a settlement that isn't saved is warned of on every screen, and backed up, until it is" {
  set_time_limit(120s)
  is_full = each(true, false)
  tab = open_roommates()
  tab.set_storage_full(is_full)
  add_roommate(tab, "Zed", "2027-03-01")
  dismiss_all(tab)
  wait(1m)
  for label in jonas_moves_out + ["Belongings", "Roommates", "Settlements"] {
    tab.click(label)
    expect warns_of_unsaved(tab) == is_full
  }

  if is_full {
    tab.click(rescue)
    phone = open_tab("/", browser: "phone")
    restore(phone, tab.downloads()[0].text())
    expect_zed_and_debts(phone, [
      "Maya still owes Jonas $1,120.50.",
      "Noor still owes Jonas $66.75.",
    ])
  }

  tab.set_storage_full(false)
  for label in ["Jonas moves out", "Noor pays Jonas $66.75"] { tab.click(label) }
  expect not warns_of_unsaved(tab)
  tab.reload()
  expect_zed_and_debts(tab, ["Maya still owes Jonas $1,120.50."])
}

type Place = belongings | roommates | settlements | thing

type Event =
  | fill_storage
  | make_room
  | rename_home(is_long: Bool)
  | tick
  | refused_change
  | undo
  | redo
  | dismiss
  | go(Place)
  | reload

fn run(tab: BrowserTab, event: Event) {
  match event {
    :fill_storage => tab.set_storage_full(true)
    :make_room => tab.set_storage_full(false)
    :rename_home(is_long) => {
      choose_from_menu(tab, "Name and currency")
      tab.type("What do you call your home?", if is_long { "Flat 3B, up the stairs" } else { "3B" })
      tab.click("Save")
    }
    :tick => for label in ["Settlements", "Theo moves out", "Jonas pays Theo $107.00"] {
      tab.click(label)
    }
    :refused_change => for label in ["Roommates", "Archive Theo", "Dismiss"] { tab.click(label) }
    :undo => if tab.is_enabled("Undo last change") { tab.click("Undo last change") }
    :redo => if tab.is_enabled("Redo") { tab.click("Redo") }
    :dismiss => dismiss_all(tab)
    :go(:belongings) => tab.click("Belongings")
    :go(:roommates) => tab.click("Roommates")
    :go(:settlements) => tab.click("Settlements")
    :go(:thing) => for label in ["Belongings", "Sofa"] { tab.click(label) }
    :reload => tab.reload()
  }
}

test "whatever is done, the page warns just while it has something that a reload would lose" (
  events: [Event; 6],
) {
  set_time_limit(240s)
  tab = open_tab("/")
  run(tab, :rename_home(false))
  run(tab, :fill_storage)
  for event in events {
    run(tab, event)
    wait(1s)
    choose_from_menu(tab, "Download a backup")
    backup = tab.downloads().last()?.text()
    expect warns_of_unsaved(tab) == (backup != saved(tab))
  }
}

fn with_zed_unsaved() -> BrowserTab {
  tab = open_roommates()
  tab.set_storage_full(true)
  add_roommate(tab, "Zed", "2027-03-01")
  tab
}

const sizes = [(1280, 500), (780, 500), (320, 600), (740, 360)]

fn is_in_window(box: BoundingBox, size: (Int, Int)) -> Bool {
  (width, height) = size
  0.0 <= box.x
    and box.x + box.width <= F64(width)
    and 0.0 <= box.y
    and box.y + box.height <= F64(height)
}

test "the warning stays in view on every screen, in any size of window, and isn't printed" {
  set_time_limit(240s)
  size = each(sizes)
  tab = with_zed_unsaved()
  tab.resize(size.0, size.1)
  for label in ["Belongings", "Sofa", "Roommates", "Settlements", "Theo moves out"] {
    tab.click(label)
    tab.scroll_by(css(".unsaved"), 0.0, 5000.0)
    warning = tab.bounding_box(css(".unsaved"))
    expect is_in_window(warning, size) and not tab.overflows_horizontally(css("html"))
    expect not tab.bounding_boxes(css(".shell > header, nav")).any(bar => bar.overlaps(warning))
    tab.hover(rescue)
  }

  tab.set_printing(true)
  expect not warns_of_unsaved(tab)
}

test "an open dialog has the warning in view, clear of its buttons, and its backup works" {
  set_time_limit(240s)
  (size, way) = (each(sizes), each(ways_to_dialogs("Move out: Jonas", "Theo moves out")))
  tab = with_zed_unsaved()
  tab.resize(size.0, size.1)
  for label in way { tab.click(label) }

  warning = tab.bounding_box(css(".unsaved"))
  buttons = tab.bounding_boxes(css("dialog :is(footer, .row) > button"))
  expect is_in_window(warning, size) and not buttons.any(button => button.overlaps(warning))
  tab.click(rescue)
  expect tab.downloads()[0].text().contains("Zed")
  tab.click("Cancel")
  expect warns_of_unsaved(tab)
}

test "a change that isn't saved is warned of beside saved text that can't be read" {
  tab = open_roommates()
  put_saved(tab, "not JSON")
  tab.reload()
  tab.set_storage_full(true)
  add_roommate(tab, "Zed", "2027-03-01")
  for label in ["Download what was saved", rescue] { tab.click(label) }
  expect warns_of_unsaved(tab) and tab.downloads()[0].text() == "not JSON"
  expect tab.downloads()[1].text().contains("Zed")
}

const later_changes: List<List<Text>> = [
  jonas_moves_out,
  ["Edit Jonas", "Save"],
  ["Settlements", "Theo moves out", "Take back", "Take it back"],
  ["Undo last change"],
  ["Redo"],
]

test "a tab with unsaved changes never erases what another has saved since, and goes on warning" {
  set_time_limit(120s)
  tab = with_zed_unsaved()
  for name in ["Yan", "Xia"] { add_roommate(tab, name, "2027-03-01") }
  tab.click("Undo last change")
  tab.set_storage_full(false)
  other = open_roommates()
  other.click("Edit Jonas")
  other.type("Moved out", "2027-06-01")
  other.click("Save")
  before = saved(other)

  for label in each(later_changes) { tab.click(label) }
  expect saved(tab) == before and warns_of_unsaved(tab)
  tab.click(rescue)
  expect tab.downloads()[0].text().contains("Zed")
}
