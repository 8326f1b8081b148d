# Whose Sofa?

Three people bought the sofa, and only one of them still lives here. This page keeps a register of the things that roommates bought together, and of who owns how much of each. When someone moves out or buys in, it works out a short list of payments and a list of what to carry out.

It's a web page with no server, written in Stet. All that you enter is saved in your browser, and nowhere else. **Stet's pages are experimental,** and this one has only been tried in Chromium.

## Starting it

You need Stet, and Node 22.15 or later. Run this in the project's folder, and open http://127.0.0.1:8080.

    stet run --watch

To put it on a host, run `stet release`. That writes the site to site/dist, which works from any folder.

## An example: Jonas moves out

A first visit shows an example household. Each thing is drawn in its owners' colors, with a stripe as wide as each share. The example's dates count back from today until you change something, so you'll get these amounts on any day.

1. Press **Someone's moving out,** and choose **Jonas.** The dialog asks whether each of his things stays, leaves, is sold or is left for later. At first the others buy all his shares, so Maya pays him $1,120.50 and Noor pays him $66.75.
2. He wants the Espresso machine, so choose **Leaves** in its row. It's worth $408.00, and a quarter of it is Maya's. She no longer buys his $306.00 share, and he owes her $102.00 for hers.
3. Press **Record settlement.** You get these two lists, which you can tick off, print or copy to a chat. Below them are the workings for each thing.

| Payments | To carry out |
|-|-|
| Maya pays Jonas $712.50 | Espresso machine: Goes with Jonas |
| Noor pays Jonas $66.75 | Reading chair: Goes back to Jonas |

The Reading chair was only lent, so nobody pays for it. Nothing here is Jonas's now, and you can **Archive** him under **Roommates.**

## Your own household

1. Press **Start your own,** which replaces the example.
2. Add the **roommates** with their dates, including any who have already left.
3. **Add a thing** with its price, who paid and how fast it loses value, or say that it's only lent.
4. Record each change as it comes. Besides moving out, a newcomer can **buy in,** someone who left earlier can **settle up,** and you can **part with** one thing from its own screen.
5. Tick each payment once it's made. You can also **record a part** of one, or **combine payments** from several settlements into a shorter list.

The Household menu downloads a backup, and restores one.

## What's proved, and what's only tested

The calculations are in site/src/rules, which knows nothing about the page. Stet proves these four rules of them, for every input:

- **An item's shares always make up the whole,** and each is more than nothing (shares.stet).
- **Each settlement balances to the cent.** Its payments leave every person exactly where its debts for each thing do, or in a combination, where the payments that it replaced would have (settlement.stet).
- **A loan is never bought out.** A settlement can only give it back, for no money, and can't change its lender (deal.stet, settlement.stet, household/settling.stet).
- **Nobody who's archived owns a share** of something in the home, or has a loan here (household.stet).

It also proves rules about what things are worth, how fair each buyout is, how short the list of payments is, and where each cent goes. Those are marked **Proved** below. A proof covers every call that returns, and rests on [a few assumptions](#how-its-checked).

Everything else is only tested. That includes:

- how the forms read what's typed and chosen, and pass it on to the rules;
- all that the page shows, such as each owner's stake, the loose ends and the charts;
- saving, Undo, backups, older households, and what happens with two tabs or a full storage.

## The fine points

A *settlement* is the record of a move-out, a settling up, a buy-in, parting with a thing or a combination of payments. A *deal* is what a settlement does with one thing.

### Roommates

- A roommate has one stay, and is archived and never deleted. Editing their dates moves no shares.
- Someone counts as gone from their moving day on. Apart from who's ticked as a buyer, the proofs take that from the same function as the code does.
- An archived roommate has to be brought back to be a payer.
- **Proved:** Anyone who has left, and has neither a share nor a loan here, can be archived. An unpaid payment doesn't stop that (household/people.stet).

### Things and shares

- A price can be up to a million.
- Until a settlement has dealt with a thing, it can be deleted, and you can correct its price, date and payers, and whether it's a loan. So until a loan has been given back, it can be corrected into a purchase, and then bought out like any other thing.
- A thing is out of the home once its leaving is recorded, even for a later date.
- **Proved:** A thing can always be added, if it has a name, and the roommates who own or lend it are in the register and aren't archived. It never takes another thing's place, even after restoring a backup, and there's room for 2^56 things (household/things.stet).
- **Proved:** Shares start in proportion to what each payer paid, buyers split a seller's share equally, and a newcomer dilutes the owners in proportion, each to within one part in 720,720,000 (shares.stet).
- **Proved:** Nothing moves a share but recording a settlement, taking it back, or correcting or deleting a thing that no settlement has dealt with (household.stet).

### Values and rates

- A thing loses a fixed percentage of its *price* each year, a twelfth for each full month. A new rate applies from the purchase, with no record of the old one.
- A month is full when the day of the purchase comes round. If a month has no such day, it's full on the 1st of the next. So a month from 31 January is full on 1 March, and two months on 31 March.
- A new thing's rate follows its picture, which its name suggests, until something is typed in the rate's field. Anything there but a whole number from 0 to 100 stops Save, and no worth is shown for it. A loan ignores it.
- **Proved:** A purchase that's entered gets the rate that was typed for it, whatever its name and picture, or else is refused. Taking the text from its field and reading it are only tested (entry.stet).
- **Proved:** A thing's value on any date is right to the nearest cent, for the full months since it was bought. It never rises with time, or falls below zero (wear.stet, item.stet).

### Settlements

The proofs here and under the next heading are about every settlement but a combination. They're in household/settling.stet and household.stet, and build on deal.stet, payments.stet and settlement.stet.

- A settlement is recorded only by its button, and not by Enter in a field.
- It deals with each thing once at most, and a buyout names each buyer once.
- A share is bought at the thing's value on the settlement's date, unless another is [agreed](#agreed-values).
- One that's dated ahead takes effect at once, and settlements apply in the order that they're recorded.
- **Proved:** It does what was proposed, and nothing else. It records the proposed deals, each thing ends as its deal says, a leaver gets their moving day, and every other thing, person and settlement is untouched. It's always accepted if its deals are possible for those things and people and it isn't dated too early. One that's refused changes nothing.
- **Proved:** It never deals with a thing at an earlier date than a recorded settlement did. The same date is fine, and a thing that either of them left untouched doesn't count.
- If it's dated too early, the dialog names the thing with the latest such date. It says to choose that date or later, or to take that settlement back, which lifts the limit.
- **Proved:** The list of payments is short. Going by that settlement alone, only those who owe pay, only those who are owed are paid, and there are fewer payments than people with something to settle. That up to five people get the fewest possible is only tested.
- **Proved:** The list of what to carry out has every thing that leaves, and none that stays.
- **Proved:** Its deals and amounts stay as they were agreed, whatever is edited or ticked later, even a rate.
- It's shown with today's currency and names of roommates. The currency can be changed at any time, and converts nothing, even in past settlements.

### Fairness and rounding

- **Proved:** Each deal is fair to both sides, to within a cent, at the agreed value if there is one, and otherwise at the rate's. A seller gets their share of the thing's value, each buyer pays an equal part of that, and nobody else pays or is paid. When a thing is taken or sold, every owner gets their share of the value or the price. A newcomer who becomes the fourth owner gets a quarter and pays for a quarter, and the owners divide that payment by their shares (deal.stet).
- **Proved:** Counting both money and shares, no buyout or buy-in of a thing leaves anyone three cents better or worse off. A buy-in rounds its price and then each owner's part of it, so an owner can be over a cent out (deal.stet).
- The owner has accepted that bound. Odd cents are rounded for each thing and aren't evened out, so over a whole settlement they can add up.
- An odd cent goes to whoever lost the most by rounding, or else to the first of them.

### Moving out and settling up

- Settling up with someone who left earlier asks the same questions as a move-out. It starts at today's date, which can be changed.
- **Proved:** A move-out forgets none of the leaver's shares, unless it's left for later. Of a thing that stays, only the leaver's share is bought, and only by people who haven't left by the settlement's date. Only the leaver's loans go back (move_out.stet).
- **Proved:** Nobody is ticked as a buyer for you unless they live here on the settlement's date, and haven't left by today. At first, the ticks are the thing's other owners among those people, or all of them if none is an owner. Anyone else who's billed for a share was ticked by hand. That the dialog passes on today's date, and which ticks were made by hand, is only tested (move_out.stet).
- If there's nobody to tick, the dialog asks who buys. Anyone who isn't archived and hasn't left by the settlement's date can be ticked by hand, even before they move in. A new date keeps those ticks while they're possible, and drops any other that's for someone who doesn't live here then.
- Each answer becomes the very deal that it says, except that a thing which is sold for 0 is given away. In "Part with it", it still goes to its buyer.
- The usual answers are accepted, here and in a buy-in, given a buyer and a late enough date.

### Buying in

- A newcomer joins as one more owner, or takes over a former roommate's share. A new date can change what's offered and chosen.
- **Proved:** They're offered only what's for sale, which is a shared thing that's in the home on the buy-in's date, or a share in one whose owner has left by then. Whatever they choose, nobody else is made to buy (buy_in.stet).

### Agreed values

- Moving out, settling up and buying in let you **agree on a value** for each thing that's listed, even one that the rate makes worthless. It's the value of the whole thing, from nothing to a million, and may be more than it cost. "Part with it" takes none.
- It stands in for the rate's value when a share is bought or the thing is taken, and only then is its field offered. With any other answer, what was typed is ignored, even if it's wrong, and comes back if the answer does. A sale goes by its price, which still starts at the rate's value.
- It's typed in digits, with a point or a comma before the cents, and may have the currency's sign in front and commas between its thousands. So "12,50" is twelve and a half, "1,250" is over a thousand, and "1.250" is refused. Empty or blank means the rate's value. If any can't be read, the dialog names the first such thing.
- A new date keeps what was typed, even for a thing that's off the list meanwhile.
- The settlement's workings mark it as agreed, beside the rate's value, even if the two are the same. The register and later settlements go by the rate.
- **Proved:** It goes to the thing that it was given for, and changes no deal, date or sale price. One that can't be read stops the settlement just when that thing's deal would use it. Taking the text from its field and reading it are only tested (agreed.stet).
- **Proved:** It changes only the money for that thing, in that settlement. It doesn't decide whether the settlement is accepted, and changes no share, roommate or earlier settlement, nor what's owed for any other thing. The list of payments adds up all the things, so who pays whom can change. Agreeing on the rate's own value changes no money. The value is recorded just when its deal uses it (household/settling_spec.stet).

### Payments and parts

- A payment is *open,* and stays on the first screen, until it's ticked or combined. That screen, the list of settlements and Roommates count only what's left of the open ones. Roommates shows what each person owes or is owed overall, even if they're archived, and nothing for someone who's even.
- A part can have any date, and keeps it. Paying exactly what's left ticks the payment, and records no part. Ticking pays the rest, and unticking keeps the parts. A tick or a part touches no other payment.
- A part can be removed, and a double-click on Remove takes only the one that it was aimed at.
- **Proved:** A part is accepted just when it's from one cent to what's left of an open payment, and takes exactly that much off it. Removing one puts that much back, and is refused unless the payment is open (household/paying.stet).
- **Proved:** No cent is asked for twice or forgotten. Each payment's agreed amount is exactly what's been paid on it, plus what's either left or carried into one combination. The list of open payments has each of them once, and no other (ledger.stet).
- **Proved:** What's left of a person's open payments always comes to what their deals gave them, less the money that's recorded as paid (ledger.stet).

### Combining payments

- A combination is dated today, and limits no later date. Its list is empty if everything cancels. Groups of people with no chosen payment between them settle apart, unless mixing them gives a shorter list.
- A combined payment keeps its agreed amount and its parts, and can't be ticked. A combination's own payments are like any others.
- **Proved:** Any two or more open payments can be combined, up to ten billion in all, which is the most that one payment can be. That adds one settlement, which carries just what was left of them, and changes nothing else. So it moves no shares, and leaves archived people archived (household/combining.stet).
- **Proved:** Combining payments, or taking a combination back, never changes by a cent what anyone owes or is owed overall (household/combining.stet, household/taking_back.stet).
- **Proved:** A combination's list is short. Going by the chosen payments alone, only those who owe pay, and only those who are owed are paid. There are fewer payments than people with something to settle, and never more than were chosen (payments.stet).

### Taking a settlement back

The proofs are in household/taking_back.stet and settlement.stet.

- Only the latest settlement can be taken back, so to reach an earlier one, take back those after it first. Unless it's a combination, it can be taken back whatever has been paid.
- **Taking a settlement back forgets what was paid on it,** in ticks or in parts. The rules about money cover only the settlements that still stand. If it's recorded again, it asks for the whole amount again, so what was paid has to be returned or entered again.
- **Proved:** It forgets only the money that's listed as paid on it. That list has each of its payments with a tick or a part, and all that was paid on it. What anyone owes overall changes by that and by the settlement's own debts, and by nothing else.
- The question that comes first shows that list, with who paid whom. It says that the page will forget the money, or if it's a combination's, that it can't be taken back. With nothing paid, it doesn't speak of money.
- **Proved:** Its things go back to those who had them, and no others are touched.
- A leaver gets back the moving day that they had before, even over a later correction.
- **Proved:** A combination can be taken back just when it's the latest settlement and none of its payments has a tick or a part. The earlier settlements are then just as they were, so the old payments are open again.

### Undo and backups

- Undo goes back 50 steps at most, and lasts until a reload or a change in another tab.
- Undo, restoring a backup and starting afresh replace the whole household, and so aren't among the edits that the proofs cover.
- A backup is restored whole or not at all. A file is refused if it lacks any part of a backup, or has a part that the page doesn't know.
- Older households and backups open with their amounts, ticks, parts and combinations as they were, even if their settlements are out of order.
- Saved data and backups are checked as they're loaded. One is damaged, and isn't read, if:
  - it breaks one of the four rules above;
  - it asks for a cent twice or forgets one;
  - a payment's parts come to the whole of it, since the page saves that as a tick;
  - an agreed value is out of range, or is on a deal that uses none.
- Settlements aren't worked out again as they're loaded. So a file that was edited by hand can still have an unfair deal, an agreed value that doesn't match its debts, a long list of payments, or a history that doesn't match its shares.

### Two tabs

- A form isn't saved if what it edits has changed since it was opened, so it doesn't erase another tab's change.
- Neither a part nor a combination is recorded if one of its payments has changed since the dialog was opened. A change to any other payment doesn't matter.
- A settlement isn't taken back if it has changed since the question was asked, even by a tick on something to carry out, and the page says so.
- **Proved:** No settlement replaces a moving day that has changed since its dialog was opened. A move-out or a settling up is refused if the leaver's has, and is otherwise accepted and recorded as usual. That the dialog remembers the household as it opened, and says why it refuses, is only tested (household/stale_forms.stet).
- That dialog's preview follows any other change. So if another tab records the move-out for the day that was already planned, the dialog may record a second, empty one.

### If saving goes wrong

- A browser that's killed can lose the last minute's changes.
- If the storage is full or blocked, the page keeps your changes until a reload, and a warning stays in view on every screen and in every dialog. It can't be dismissed, and isn't printed. Its **Download backup** includes the unsaved changes. Each later change tries to save them all, and the warning goes once that works.
- If another tab saves meanwhile, or what was saved is cleared, this tab saves nothing more, so as not to erase anything, and goes on warning. Download its backup and reload, and then restore that if it's the one to keep.
- If what was saved can't be read, the page says so and shows the example. **Download what was saved,** in that warning, gives a file with exactly the unread text, and changes nothing. The next change sets the text aside and ends the warning, and the Household menu then offers the same for as long as the browser keeps it. If other texts can't be read later, that item gives the last to be set aside, and the menu lists each older one below it.

### Printing and messages

- Printed workings can be too wide for upright paper, from about seven people.
- A passing message leaves a dialog's buttons free. While a dialog is open, only the newest one shows, at the top of the window.

## For programmers

AGENTS.md says where things are in the code.

### How it's checked

`stet prove` proves the claims, and lists what it assumes. Adding up the balances, working out a deal and looking up what's left of a payment are taken to finish without a crash, and the last of those is also proved to. Two tables with the same entries in the same order are taken to be the same.

`stet test` runs the tests, some of which need Chromium. They also compare random histories with a plain model. model.tests makes one deal at a time, and history.tests has several to a settlement, on days that are often at a month's end, with loans, move-outs, buy-ins, archiving, new rates and taking back. Both have agreed values. ledger_model.tests has ticks, parts and combinations.

### Stet's parts

The page uses the look, icons, avatar, dialog, toasts, tabs, menus, tooltips, shortcuts, uploads, extra/data_table and extra/undo. It does without a part in these places:

- It leaves out combobox's MultiSelect, since a home has so few people that a row of checkboxes shows them all and takes one press.
- The payments to combine are rows of checkboxes and not a data table, so that they look like the new list beside them.
- An agreed value's field holds text, which agreed.stet reads, since a field that's tied to an amount can't tell a mistake from an empty field. So does the rate's, which has to keep a mistake.
- The question before taking back is a dialog like the forms, since `dialog.confirm` has no place for a list, or for the warning of unsaved changes.
- Stet has no part for charts here, so the value graph and the timeline are drawn by hand.
