// What several files' page tests do.
import test_tabs { BrowserTab, css, open_tab }

// These two open a screen of the example household, and then click each label in turn. The
// simulated calendar starts on 1 March 2027.
pub fn open_belongings(labels: [Text] = []) -> BrowserTab { open_and_click("/", labels) }

pub fn open_roommates(labels: [Text] = []) -> BrowserTab {
  open_and_click("/?show=roommates", labels)
}

fn open_and_click(address: Str, labels: [Text]) -> BrowserTab {
  tab = open_tab(address)
  for label in labels { tab.click(label) }
  tab
}

// From Roommates, these record his move-out with the usual answers.
pub const jonas_moves_out: List<Text> = ["Move out: Jonas", "Record settlement"]

// The ways from Roommates to a tall dialog, a short one, one without a form, and a question. `tall`
// is the button of the first, and `latest` is the title of the latest settlement.
pub fn ways_to_dialogs(tall: Str, latest: Str) -> List<List<Text>> {
  [
    [tall],
    ["Add a roommate"],
    ["Household", "Restore a backup"],
    ["Settlements", latest, "Take back"],
  ]
}

// It's spelled out again here, since a page with another key would lose what people have saved.
pub const storage_key = "whose-sofa"

// What the tab's browser has saved. It's none until the first change.
pub fn saved(tab: BrowserTab) -> Text? { tab.stored(:local, storage_key) }

// Saves the text as another tab would. A frozen tab doesn't hear of that.
pub fn put_saved(tab: BrowserTab, text: Text?, is_heard: Bool = true) {
  tab.store(:local, storage_key, text, is_heard: is_heard)
}

// Something to click, or a field and what to type in it.
pub type Step = click(Text) | fill(Text, Text)

pub fn follow(tab: BrowserTab, steps: [Step]) {
  for step in steps {
    match step {
      :click(label) => tab.click(label)
      :fill(label, text) => tab.type(label, text)
    }
  }
}

pub fn add_roommate(tab: BrowserTab, name: Str, moved_in: Str, moved_out: Str = "") {
  tab.click("Add a roommate")
  tab.type("Name", name)
  tab.type("Moved in", moved_in)
  tab.type("Moved out", moved_out)
  tab.click("Save")
}

pub fn choose_from_menu(tab: BrowserTab, item: Str) {
  tab.click("Household")
  tab.click(item)
}

pub fn start_own_household() -> BrowserTab {
  tab = open_tab("/")
  tab.click("Start your own")
  tab.type("What do you call your home?", "Flat 3B")
  tab.type("Currency", "EUR")
  tab.click("Start")
  tab
}

pub fn restore(tab: BrowserTab, text: Str) {
  choose_from_menu(tab, "Restore a backup")
  tab.add_file("backup.json", "application/json", text.bytes)
  tab.drop_files(css(".drop-zone"), ["backup.json"])
}

pub fn problem(tab: BrowserTab) -> Text { tab.texts(css(".problem")).join(" ") }

// The payments that a settlement's screen or its preview lists, such as "Ana pays Ben $5.00".
pub fn payments(tab: BrowserTab, within: Str = "body") -> List<Text> {
  in_pairs(tab.texts(css("{within} .payment :is(.who, .amount)")), " ")
}

// The things that it says to carry out, such as "Lamp: Goes with Ben".
pub fn parcels(tab: BrowserTab) -> List<Text> {
  in_pairs(tab.texts(css(".parcel :is(b, small)")), ": ")
}

fn in_pairs(texts: [Text], separator: Str) -> List<Text> {
  texts.chunks(2).map(pair => pair.join(separator))
}

// Whose a thing is, as its card on the first screen says.
pub fn owners_of(tab: BrowserTab, name: Str) -> List<Text> {
  tab.click("Belongings")
  position = tab.texts(css(".thing h3")).find(name) else return []
  tab.texts(css(".thing:nth-child({position + 1}) .owner"))
}

// What a settlement's screen says under its payments: their parts, and what's left.
pub fn progress(tab: BrowserTab) -> List<Text> { tab.texts(css(".so-far :is(.part span, .rest)")) }

// `payment` is one of those that `payments` lists.
pub fn pay_part(tab: BrowserTab, payment: Str, amount: Str) {
  tab.click("Record a part: {payment}")
  tab.type("Amount", amount)
  tab.click("Record part")
}

// Opens a thing's field for an agreed value, in a dialog, and types in it.
pub fn agree(tab: BrowserTab, thing: Str, value: Str) {
  tab.click("{thing}: Agree on a value")
  tab.type("{thing}: Agreed value", value)
}

// What a settlement's workings mark as agreed, such as "TV: $5.00 agreed $9.00 by the rate".
pub fn agreed_values(tab: BrowserTab) -> List<Text> {
  in_pairs(tab.texts(css(".workings :is(tr:has(.agreed) > :first-child, .agreed)")), ": ")
}

// The payments on the first screen, such as "Ana still owes Ben $5.00."
pub fn debts(tab: BrowserTab) -> List<Text> {
  tab.click("Belongings")
  tab.texts(css(".reminders p")).filter(text => text.contains(" still owes "))
}

// Where Roommates says that these people stand, with "" for anyone who's even.
pub fn standings(tab: BrowserTab, names: [Text]) -> List<Text> {
  tab.click("Roommates")
  names.map(name => {
    buttons = "[aria-label='Edit {name}'], [aria-label='Bring back {name}']"
    tab.texts(css("li:has({buttons}) .standing")).join(" ")
  })
}

// Jonas moves out, and then Noor buys in, both with the usual answers.
pub fn after_changeover() -> BrowserTab {
  open_roommates(jonas_moves_out + ["Roommates", "Buy in: Noor", "Record settlement"])
}
