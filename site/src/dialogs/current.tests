import test_tabs { css }
import ../steps { jonas_moves_out, open_roommates, ways_to_dialogs }

with test_tabs

test "one settlement can be recorded straight after another" {
  set_time_limit(120s)
  tab = open_roommates(jonas_moves_out + ["Roommates", "Buy in: Noor"])
  expect not tab.bounding_box(css(".toast")).overlaps(tab.bounding_box("Record settlement"))
  tab.click("Record settlement")
  expect tab.texts(css("h1")) == ["Noor buys in"]
}

test "however many messages are passing, none covers a dialog's buttons, in any size of window" {
  set_time_limit(240s)
  (width, height) = each((1280, 720), (360, 640), (740, 360))
  way = each(ways_to_dialogs("Buy in: Noor", "Jonas moves out"))
  tab = open_roommates()
  tab.resize(width, height)
  announced = jonas_moves_out + ["Roommates", "Archive Priya", "Archive Theo"]
  for label in announced + way { tab.press_in(label, "enter") }

  messages = tab.bounding_boxes(css(".toast"))
  buttons = tab.bounding_boxes(css("dialog button:not(.toast *)"))
  expect tab.has_text(css(".toast"), "Theo can't be archived yet.") and not buttons.is_empty()
  expect not messages.any(message => buttons.any(button => message.overlaps(button)))
}
