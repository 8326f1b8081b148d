import ./example { example }
import ./fixtures { ana, flat, lamp_lent_by, new_year }
import ./household { Proposal }
import ./person { Stay }

// It has something in every field, so that none can go missing unnoticed.
fn full_household() -> Household {
  var home = example(new_year(2027))
  home.currency = :eur
  home
}

test "a backup reads back as it was written, even that of an empty household" (name: Text) {
  home = each(full_household(), flat(), Household(name))
  expect read_backup(write_backup(home)) == home
}

test "a file with only some of a backup's parts is refused" (is_kept: [Bool; 7]) {
  parts = ["name", "currency", "is_example", "people", "items", "settlements", "items_added"]
  var file = json.parse(write_backup(full_household())).tree()
  for at, part in parts {
    if not is_kept[at] { expect file.remove(part) is not none }
  }

  expect (read_backup(file.json()) is none) == is_kept.has(false)
}

test "a backup is never restored in part, whichever of its names is garbled" {
  set_time_limit(120s)
  text = write_backup(full_household())
  for at in 0..text.size {
    if not text.bytes[at..].starts_with(`":`) { continue }
    expect read_backup("{text[..at]}x{text[at..]}") is none
  }
}

test "a backup in which an owner is archived is refused" {
  text = write_backup(flat())
  expect read_backup(text.replace(`"is_archived":false`, `"is_archived":true`)) is none
}

// Where each number in the text starts and ends, leaving out those in dates.
fn numbers_in(text: Str) -> List<(Int, Int)> {
  var found = List<(Int, Int)>()
  for at in 1..text.size {
    if text[at].is_digit() and text[at - 1] is ':' | ',' | '[' {
      found.push((at, text.bytes.skip(at, digits)))
    }
  }

  found
}

const digits = ascii_set("0123456789")
const max_size = 2.pow(56)

test "whatever number is put anywhere in a backup, it's refused or else can go on being used" {
  set_time_limit(120s)
  number = each(Int.min_value(), -1, 0, max_size - 1, max_size, max_size + 1, Int.max_value())
  text = write_backup(full_household())
  for (start, end) in numbers_in(text) {
    var home = read_backup("{text[..start]}{number}{text[end..]}") else continue
    count = home.items.size
    for name in ["Ana", "Ben"] {
      _ = home.add_person(name, Stay { moved_in: new_year(2027) })
      id = home.add_item(lamp_lent_by(ana))
      expect not home.has_history(id)
      home.settle(Proposal { occasion: :clear_out, day: new_year(2027), deals: [(id, :returned)] })
    }

    expect home.items.size == count + 2
    expect read_backup(write_backup(home)) == home
  }
}
