import ./example { example }
import ./fixtures { flat, new_year }

// It has something in every field, so that none can go missing unnoticed.
fn full_household() -> Household {
  var home = example(new_year(2027))
  home.currency = :eur
  home
}

test "a backup reads back as it was written, even that of an empty household" (name: Text) {
  home = each(full_household(), flat(), Household(name))
  expect read_backup(write_backup(home)) == home
}

test "a file with only some of a backup's parts is refused" (is_kept: [Bool; 7]) {
  parts = ["name", "currency", "is_example", "people", "items", "settlements", "items_added"]
  var file = json.parse(write_backup(full_household())).tree()
  for at, part in parts {
    if not is_kept[at] { expect file.remove(part) is not none }
  }

  expect (read_backup(file.json()) is none) == is_kept.has(false)
}

test "a backup is never restored in part, whichever of its names is garbled" {
  set_time_limit(120s)
  text = write_backup(full_household())
  for at in 0..text.size {
    if not text.bytes[at..].starts_with(`":`) { continue }
    expect read_backup("{text[..at]}x{text[at..]}") is none
  }
}

test "a backup in which an owner is archived is refused" {
  text = write_backup(flat())
  expect read_backup(text.replace(`"is_archived":false`, `"is_archived":true`)) is none
}
