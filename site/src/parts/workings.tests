import test_tabs { BrowserTab, css, open_tab }
import time { Date }
import ../rules/backup_file { write_backup }
import ../rules/example { example }
import ../rules/item { ItemId }
import ../rules/move_out { MoveOut }
import ../rules/person { PersonId }
import ../steps { put_saved }

with test_tabs

// Jonas moves out. The fridge is agreed at just what the rate says, and the TV at nothing.
fn open_workings() -> BrowserTab {
  today = Date { year: 2027, month: 3, day: 1 }
  plan = MoveOut { leaver: PersonId(3), day: today, today }
  var home = example(today)
  var proposal = plan.proposal(home, :move_out(plan.leaver, none))
  proposal.agreed[ItemId(1)] = 504_00
  proposal.agreed[ItemId(2)] = 0
  home.settle(proposal)

  tab = open_tab("/")
  put_saved(tab, write_backup(home))
  tab.visit("/?settlement=4")
  tab
}

test "an agreed value is marked beside the rate's, on screen and in print" {
  set_time_limit(120s)
  tab = open_workings()
  tab.set_printing(each(false, true))
  expect tab.texts(css(".workings tbody tr[aria-rowindex] > :nth-child(3)"))[..3]
    == ["$504.00 agreed $504.00 by the rate", "$0.00 agreed $300.00 by the rate", "$300.00"]
  expect tab.count(css(".agreed")) == 2
}
