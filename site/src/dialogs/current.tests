import test_tabs { css }
import ../steps { open_roommates }

with test_tabs

test "one settlement can be recorded straight after another" {
  set_time_limit(120s)
  tab = open_roommates()
  for label in ["Move out: Jonas", "Record settlement", "Roommates", "Buy in: Noor"] {
    tab.click(label)
  }

  expect not tab.bounding_box(css(".toast")).overlaps(tab.bounding_box("Record settlement"))
  tab.click("Record settlement")
  expect tab.texts(css("h1")) == ["Noor buys in"]
}

// A tall dialog, a short one, one without a form, and a question.
const ways_to_dialogs: List<List<Text>> = [
  ["Buy in: Noor"],
  ["Add a roommate"],
  ["Household", "Restore a backup"],
  ["Settlements", "Jonas moves out", "Take back"],
]

test "however many messages are passing, none covers a dialog's buttons, in any size of window" {
  set_time_limit(240s)
  ((width, height), way) = (each((1280, 720), (360, 640), (740, 360)), each(ways_to_dialogs))
  tab = open_roommates()
  tab.resize(width, height)
  announced: List<Text> = ["Move out: Jonas", "Record settlement", "Roommates", "Archive Priya"]
  for label in announced + ["Archive Theo"] + way { tab.press_in(label, "enter") }

  messages = tab.bounding_boxes(css(".toast"))
  buttons = tab.bounding_boxes(css("dialog button:not(.toast *)"))
  expect tab.has_text(css(".toast"), "Theo can't be archived yet.") and not buttons.is_empty()
  expect not messages.any(message => buttons.any(button => message.overlaps(button)))
}
