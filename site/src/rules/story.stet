// What has happened to one thing since it came.
import time { Date }
import ./household { Household }
import ./item { ItemId }
import ./settlement { Line }

// `number` is the settlement's position in the household's list.
pub data Chapter { key number: Int, day: Date, line: Line }

pub fn chapters(home: Household, id: ItemId) -> List<Chapter> {
  var all = List<Chapter>()
  for number, settlement in home.settlements {
    if settlement.lines.first_where(line => line.id == id) is some(line) {
      all.push(Chapter { number, day: settlement.day, line })
    }
  }

  all
}
