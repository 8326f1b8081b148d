// Roommates, and the dates between which they live here.
import json { Json }
import time { Date }

// A person's place in the household's list, which nobody is ever removed from.
pub type PersonId = distinct Int

pub fn are_distinct(people: [PersonId]) -> Bool {
  claim result == people.all_distinct(person => person)

  for at, person in people {
    if people[..at].has(person) { return false }
  }

  true
}

pub data Stay { moved_in: Date, moved_out: Date? = none }

pub data Person { name: Text, stay: Stay, is_archived: Bool = false }
pub Person is Json

pub fn Stay.is_in_order(self) -> Bool { @moved_in <= (@moved_out else @moved_in) }

// Someone counts as gone from their moving day on.
pub fn Stay.has_ended_by(self, day: Date) -> Bool { @moved_out is some(last) and last <= day }

pub fn Stay.includes(self, day: Date) -> Bool { @moved_in <= day and not @has_ended_by(day) }

test "a stay includes the day of moving in, and not the day of moving out" {
  first = Date { year: 2024, month: 3, day: 1 }
  last = Date { year: 2024, month: 3, day: 2 }
  stay = Stay { moved_in: first, moved_out: last }
  expect stay.includes(first) and not stay.includes(last)
  expect not stay.includes(Date { year: 2024, month: 2, day: 29 })
  expect stay.is_in_order() and not Stay { moved_in: last, moved_out: first }.is_in_order()
}
