import test_tabs { BrowserTab, open_tab }
import ./steps {
  Step, add_roommate, choose_from_menu, follow, jonas_moves_out, open_roommates, problem, restore,
  saved, start_own_household,
}

with test_tabs

// All that ends in a toast.
type Announced =
  | add_thing
  | delete_thing
  | archive
  | settle
  | take_back
  | restore_another
  | restore_the_same
  | start_another
  | start_the_same

fn start_afresh(tab: BrowserTab, name: Str) {
  choose_from_menu(tab, "Start a new household")
  tab.type("What do you call your home?", name)
  tab.click("Start")
}

fn perform(tab: BrowserTab, step: Announced) {
  match step {
    :add_thing => {
      for label in ["Belongings", "Add a thing"] { tab.click(label) }
      tab.type("What is it?", "Kettle")
      tab.type("Price", "30")
      tab.click("Save")
    }
    :delete_thing => for label in ["Belongings", "Monstera", "Delete"] { tab.click(label) }
    :archive => tab.click("Archive Sam")
    :settle => for label in jonas_moves_out { tab.click(label) }
    :take_back => for label in ["Settlements", "Theo moves out", "Take back", "Take it back"] {
      tab.click(label)
    }
    :restore_another => restore(tab, (saved(tab) else "").replace("Juniper", "Cedar"))
    :restore_the_same => restore(tab, saved(tab) else "")
    :start_another => start_afresh(tab, "Elsewhere")
    :start_the_same => start_afresh(tab, "Flat 3B")
  }
}

test "a toast's Undo takes back just what the toast says, and never the change before" {
  set_time_limit(240s)
  step = each(Announced.all)
  tab = if step is :start_the_same { start_own_household() } else { open_roommates() }
  if step is not :start_the_same {
    add_roommate(tab, "Sam", "2025-01-01", moved_out: "2025-06-01")
  }

  before = saved(tab)
  perform(tab, step)
  expect tab.is_visible("Undo") == (saved(tab) != before)
  if tab.is_visible("Undo") { tab.click("Undo") }
  expect saved(tab) == before
}

type Subject = jonas | sofa | household | payment

// The steps of one change, but for the press of its last button.
data Edit { subjects: List<Subject>, steps: List<Step>, button: Text = "Save" }

const open_jonas: List<Step> = [:click("Roommates"), :click("Edit Jonas")]
const open_sofa: List<Step> = [:click("Sofa"), :click("Edit")]
const open_household: List<Step> = [:click("Household"), :click("Name and currency")]
const open_settlement: List<Step> = [:click("Settlements"), :click("Theo moves out")]
const open_part: List<Step> = open_settlement + [:click("Record a part: Jonas pays Theo $107.00")]

// One for each form that starts from what's saved.
const corrections = [
  Edit { subjects: [:jonas], steps: open_jonas + [:fill("Name", "Jon")] },
  Edit { subjects: [:sofa], steps: open_sofa + [:fill("Price", "2000")] },
  Edit { subjects: [:household], steps: open_household + [:fill("Currency", "EUR")] },
  Edit { subjects: [:payment], steps: open_part + [:fill("Amount", "40")], button: "Record part" },
]

const changes_meanwhile = [
  Edit { subjects: [:jonas], steps: open_jonas + [:fill("Moved in", "2025-08-15")] },
  Edit { subjects: [:sofa], steps: open_sofa + [:fill("Loses % a year", "5")] },
  Edit {
    subjects: [:household],
    steps: open_household + [:fill("What do you call your home?", "The Burrow")],
  },
  Edit {
    subjects: [:jonas],
    steps: [:click("Roommates"), :click("Move out: Jonas")],
    button: "Record settlement",
  },
  Edit { subjects: [:sofa], steps: [:click("Settle up with Priya")], button: "Record settlement" },
  Edit { subjects: [:sofa], steps: [:click("Sofa")], button: "Delete" },
  Edit { subjects: [:payment], steps: open_part + [:fill("Amount", "40")], button: "Record part" },
  Edit { subjects: [:payment], steps: open_settlement, button: "Jonas pays Theo $107.00" },
  Edit {
    subjects: Subject.all,
    steps: [:click("Start your own"), :fill("What do you call your home?", "Flat 3B")],
    button: "Start",
  },
]

fn make(tab: BrowserTab, change: Edit) {
  tab.visit("/")
  follow(tab, change.steps)
  tab.click(change.button)
}

test "a form keeps what another tab did while it was open, and is saved unless they clash" {
  set_time_limit(600s)
  (ours, theirs) = (each(corrections), each(changes_meanwhile))
  (first, second) = (open_tab("/"), open_tab("/"))
  follow(first, ours.steps)
  make(second, theirs)
  first.click(ours.button)

  // In another browser, the changes are made one after the other.
  in_turn = open_tab("/", browser: "phone")
  make(in_turn, theirs)
  do_clash = ours.subjects.any(subject => theirs.subjects.has(subject))
  if not do_clash { make(in_turn, ours) }
  expect saved(first) == saved(in_turn)
  expect problem(first).starts_with("This has changed since the form was opened.") == do_clash
}

test "Undo goes back 50 steps, and no further" {
  set_time_limit(120s)
  payment = "Jonas pays Theo $107.00"
  tab = open_tab("/?settlement=3")
  for _ in 0..55 { tab.click(payment) }
  for _ in 0..50 {
    expect tab.is_enabled("Undo last change")
    tab.click("Undo last change")
  }

  expect tab.is_disabled("Undo last change") and tab.is_checked(payment)
}
