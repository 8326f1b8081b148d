import test_tabs { BrowserTab, css, open_tab }
import ../steps {
  Step, add_roommate, after_changeover, debts, follow, open_roommates, pay_part, payments, problem,
  saved, standings,
}

with test_tabs

const everyone: List<Text> = ["Maya", "Noor", "Jonas", "Theo", "Priya"]
const to_theo = "Jonas pays Theo $107.00, from Theo moves out (Dec 1, 2026)"
const to_priya = "Noor pays Priya $231.00, from Noor buys in (Mar 1, 2027)"

fn listed(tab: BrowserTab) -> List<Text> { payments(tab, within: ".questions") }

fn new_list(tab: BrowserTab) -> List<Text> { payments(tab, within: ".receipt") }

test "combining is offered on two screens, while two or more payments are open" {
  screen = each("Belongings", "Settlements")
  tab = open_tab("/")
  tab.click(screen)
  expect not tab.is_visible("Combine payments")
  tab.visit("/?settlement=3")
  tab.click("Maya pays Theo $272.00")
  tab.click(screen)
  expect tab.is_visible("Combine payments")
}

test "a changeover's five payments become four, and everyone stands as before" {
  tab = after_changeover()
  for label in ["Roommates", "Archive Priya"] { tab.click(label) }
  (stood, owed) = (standings(tab, everyone), debts(tab))
  for label in ["Combine payments", "Record settlement"] { tab.click(label) }
  expect tab.texts(css("main hgroup > *")) == ["Combined payments", "March 1, 2027"]

  // These come to $1,418.25.
  expect debts(tab) == [
    "Noor still owes Jonas $1,080.25.",
    "Noor still owes Priya $228.50.",
    "Maya still owes Theo $107.00.",
    "Maya still owes Priya $2.50.",
  ]
  expect standings(tab, everyone) == stood and tab.is_visible("Bring back Priya")
  tab.click("Undo")
  expect debts(tab) == owed and owed.size == 5
}

test "the new list follows what's chosen" {
  tab = after_changeover()
  for label in ["Settlements", "Combine payments"] { tab.click(label) }
  expect listed(tab) == [
    "Jonas pays Theo $107.00",
    "Maya pays Jonas $1,120.50",
    "Noor pays Jonas $66.75",
    "Noor pays Maya $1,011.00",
    "Noor pays Priya $231.00",
  ]

  for label in [to_theo, to_priya] { tab.click(label) }
  expect new_list(tab) == ["Noor pays Jonas $1,077.75", "Maya pays Jonas $109.50"]
  tab.click(to_theo)
  expect new_list(tab)
    == ["Noor pays Jonas $1,077.75", "Maya pays Theo $107.00", "Maya pays Jonas $2.50"]
}

test "payments that cancel are recorded as all done, and one alone can't be recorded" {
  tab = open_roommates()
  for label in [
    "Buy in: Noor", "Pass on all", "TV: Join for 1/3", "Record settlement", "Roommates",
    "Move out: Noor", "Monstera: Later", "Floor lamp: Later", "Record settlement", "Settlements",
    "Combine payments",
  ] {
    tab.click(label)
  }

  noors = [
    "Noor pays Jonas $50.00, from Noor buys in (Mar 1, 2027)",
    "Noor pays Maya $50.00, from Noor buys in (Mar 1, 2027)",
    "Jonas pays Noor $50.00, from Noor moves out (Mar 1, 2027)",
    "Maya pays Noor $50.00, from Noor moves out (Mar 1, 2027)",
  ]
  for label in noors { tab.click(label) }
  expect tab.is_disabled("Record settlement") and problem(tab) == "Choose at least two payments."

  for label in noors { tab.click(label) }
  tab.click(to_theo)
  expect tab.is_visible("Nobody owes anything.")
  for label in ["Record settlement", "Settlements"] { tab.click(label) }
  expect tab.texts(css(".progress"))[..4] == ["All done", "All done", "All done", "$107.00 to pay"]
  expect debts(tab) == ["Jonas still owes Theo $107.00."]
}

fn add_and_take(tab: BrowserTab, thing: Str, paid: [(Text, Int)], taker: Str) {
  for label in ["Belongings", "Add a thing"] { tab.click(label) }
  tab.type("What is it?", thing)
  tab.type("Price", "{paid.sum(((_, dollars)) => dollars)}")
  for name in six {
    if not paid.any(((payer, _)) => payer == name) { tab.click("Paid: {name}") }
  }

  tab.click("They paid different amounts")
  for (payer, dollars) in paid { tab.type("{payer} paid", "{dollars}") }
  for label in ["Save", thing, "Part with it", "Taken"] { tab.click(label) }
  tab.type("Goes with", taker)
  tab.click("Record settlement")
}

const six = ["Ana", "Ben", "Cy", "Dee", "Eli", "Flo"]

test "combining never gives more payments than were chosen" {
  tab = open_tab("/")
  follow(tab, [
    :click("Start your own"),
    :fill("What do you call your home?", "Six"),
    :click("Start"),
  ])
  for name in six { add_roommate(tab, name, "2027-01-01") }
  add_and_take(tab, "Desk", [("Ben", 60), ("Cy", 40)], "Ana")
  add_and_take(tab, "Bike", [("Eli", 70), ("Flo", 20)], "Dee")
  for label in ["Settlements", "Combine payments"] { tab.click(label) }
  expect new_list(tab)
    == ["Ana pays Ben $60.00", "Ana pays Cy $40.00", "Dee pays Eli $70.00", "Dee pays Flo $20.00"]
}

data Meanwhile { address: Text, steps: List<Step>, does_clash: Bool }

const open_part = Step.click("Record a part: Jonas pays Theo $107.00")
const remove_part = Step.click("Remove $40.00 paid on Mar 1, 2027: Jonas pays Theo $107.00")
const take_back: List<Step> = [:click("Take back"), :click("Take it back")]

const changes_meanwhile = [
  Meanwhile {
    address: "/?settlement=3",
    steps: [:click("Jonas pays Theo $107.00")],
    does_clash: true,
  },
  Meanwhile { address: "/?settlement=3", steps: [remove_part], does_clash: true },
  Meanwhile {
    address: "/?settlement=3",
    steps: [open_part, :fill("Amount", "1"), :click("Record part")],
    does_clash: true,
  },
  Meanwhile {
    address: "/",
    steps: [:click("Combine payments"), :click("Record settlement")],
    does_clash: true,
  },
  Meanwhile { address: "/?settlement=5", steps: take_back, does_clash: true },
  // The same amounts, in another settlement.
  Meanwhile {
    address: "/?settlement=5",
    steps: take_back + [
      :click("Roommates"),
      :click("Buy in: Noor"),
      :fill("Value things as of", "2027-03-02"),
      :click("Record settlement"),
    ],
    does_clash: true,
  },
  Meanwhile {
    address: "/?settlement=5",
    steps: [:click("Noor pays Priya $231.00")],
    does_clash: false,
  },
  Meanwhile {
    address: "/?settlement=3",
    steps: [:click("Maya pays Theo $272.00")],
    does_clash: false,
  },
]

test "it isn't recorded if another tab has changed a chosen payment, and is as shown otherwise" {
  set_time_limit(240s)
  change = each(changes_meanwhile)
  tab = after_changeover()
  tab.visit("/?settlement=3")
  pay_part(tab, "Jonas pays Theo $107.00", "40")
  for label in ["Settlements", "Combine payments", to_priya] { tab.click(label) }
  shown = new_list(tab)

  other = open_tab(change.address)
  follow(other, change.steps)
  before = saved(other)
  tab.click("Record settlement")
  if change.does_clash {
    expect problem(tab).starts_with("This has changed since the form was opened.")
    expect saved(tab) == before
  } else {
    expect tab.texts(css("h1")) == ["Combined payments"]
      and payments(tab, within: ".to-do") == shown
  }
}

test "the dialog and the combination fit a phone" {
  set_time_limit(120s)
  tab = after_changeover()
  tab.resize(360, 740)
  tab.visit("/")
  tab.click("Combine payments")
  expect not tab.overflows_horizontally(css(".dialog-body"))
  tab.click("Record settlement")
  expect not tab.overflows_horizontally(css("html"))
}
