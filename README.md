# Whose Sofa?

A register of the things that roommates bought together. It tracks their shares as people come and go, and settles who keeps what. Each thing is drawn in its owners' colors, with a stripe as wide as each share.

It's a web page with no server, written in Stet. **Stet's pages are experimental,** and this one has only been tried in Chromium.

    stet run --watch    # serves it at http://127.0.0.1:8080, and needs Node 22.15 or later
    stet release        # writes the site to site/dist, which works from any folder of a host

## Using it

A first visit shows an example household to play with. **Start your own** replaces it.

1. Add the **roommates**, with their dates, including any who have already left.
2. **Add a thing** with its price, who paid and how fast it loses value, or say that it's only lent.
3. When **someone's moving out**, say whether each thing stays, leaves or is sold, or leave it for later. The payments follow as you choose. Someone who left earlier can **settle up** in the same way.
4. A newcomer can **buy in**, as one more owner or by taking over a former roommate's share. Here, and when moving out or settling up, you can **agree on a value** for a thing in place of the rate's.
5. Each **settlement** has a short list of payments and a list of what to carry out, to tick off, print or copy to a chat.
6. **Record a part** of a payment that isn't made all at once, or **combine payments** from several settlements into one shorter list. Roommates shows what each person owes or is owed overall.

It's all saved in this browser, and nowhere else. The Household menu downloads and restores a backup, and refuses a file that lacks any part of one, or has a part that it doesn't know. Undo goes back 50 steps at most, and lasts until a reload or a change in another tab. The latest settlement can be taken back later too. A form isn't saved if what it edits has changed since it was opened.

If the browser's storage is full or blocked, the page keeps your changes until a reload, and a warning stays in view on every screen and in every dialog. It can't be dismissed, and isn't printed. Its **Download backup** includes the unsaved changes. Each later change tries to save them all, and the warning goes once that works. But if another tab saves meanwhile, or what was saved is cleared, this tab saves nothing more, so as not to erase anything, and goes on warning. Download its backup and reload, and then restore that if it's the one to keep.

A browser that's killed can lose the last minute's changes. If what was saved can't be read, the page says so and shows the example. **Download what was saved,** in that warning, gives a file with exactly the unread text, and changes nothing. The next change sets the text aside and ends the warning, and the Household menu then offers the same for as long as the browser keeps it. If other texts can't be read later, that item gives the last to be set aside, and the menu lists each older one below it.

## The rules, and what's proved

The rules are in site/src/rules, which knows nothing about the page. What follows is proved of those rules, for every call that returns. The forms that feed them and the screens that show their answers are only tested. A *deal* is what a settlement does with one thing.

The four rules in SPEC.md:

- **An item's shares always make up the whole,** and each is more than nothing (shares.stet).
- **Each settlement balances to the cent.** Its payments leave every person exactly where its debts for each thing do, or in a combination, where the payments that it replaced would have (settlement.stet).
- **A loan is never bought out.** A settlement can only give it back, for no money, and can't change its lender (deal.stet, settlement.stet, household.stet).
- **Nobody who's archived owns a share** of something in the home, or has a loan here. Anyone who has left and has neither can be archived (household.stet).

**A thing can always be added,** if it has a name, and the roommates who own or lend it are in the register and aren't archived. It never takes another thing's place, even after restoring a backup, and there's room for 2^56 things (household.stet).

Values and shares:

- **A thing's value** on any date is right to the nearest cent, for the full months since it was bought. It never rises with time, or falls below zero (wear.stet, item.stet).
- **A purchase that's entered gets the rate that was typed for it,** whatever its name and picture, or else is refused. Taking the text from its field and reading it are only tested (entry.stet).
- **Shares follow the money.** They start in proportion to what each payer paid, buyers split a seller's share equally, and a newcomer dilutes the owners in proportion, each to within one part in 720,720,000 (shares.stet).

Every settlement that's recorded, apart from a combination (household.stet, from claims in deal.stet, payments.stet and settlement.stet):

- **It does what was proposed, and nothing else.** It records the proposed deals, each thing ends as its deal says, a leaver gets their moving day, and every other thing, person and settlement is untouched. It's always accepted if its deals are possible for those things and people and it isn't dated too early. One that's refused changes nothing.
- **It never deals with a thing at an earlier date than a recorded settlement did.** The same date is fine, and a thing that either of them left untouched doesn't count.
- **Each deal is fair to both sides, to within a cent,** at the agreed value if there is one, and otherwise at the rate's. A seller gets their share of the thing's value, each buyer pays an equal part of that, and nobody else pays or is paid. When a thing is taken or sold, every owner gets their share of the value or the price. A newcomer who becomes the fourth owner gets a quarter and pays for a quarter, and the owners divide that payment by their shares.
- **Rounding stays small for each thing.** A buy-in rounds its price and then each owner's part of it, so an owner can be over a cent out. Counting both money and shares, no buyout or buy-in leaves anyone three cents better or worse off. Over a whole settlement, those cents can add up.
- **An agreed value changes only the money for that thing, in that settlement.** It doesn't decide whether the settlement is accepted, and changes no share, roommate or earlier settlement, nor what's owed for any other thing. The list of payments adds up all the things, so who pays whom can change. Agreeing on the rate's own value changes no money. The value is recorded just when a share is bought or the thing is taken.
- **The list of payments is short.** Going by that settlement alone, only those who owe pay, only those who are owed are paid, and there are fewer payments than people with something to settle.
- **The list of what to carry out** has every thing that leaves, and none that stays.
- **Its deals and amounts stay as they were agreed,** whatever is edited or ticked later. They're shown with today's currency and names of roommates. Taking it back gives its things back to those who had them, and touches no others. Nothing else moves a share, apart from correcting or deleting a thing that no settlement has dealt with.

Parts and combinations (household.stet, from claims in ledger.stet and payments.stet):

- **Combining payments, or taking a combination back, never changes by a cent what anyone owes or is owed overall.** What's left of a person's open payments always comes to what their deals gave them, less the money that's recorded as paid.
- **No cent is asked for twice or forgotten.** Each payment's agreed amount is exactly what's been paid on it, plus what's either left or carried into one combination. The list of open payments has each of them once, and no other.
- **A part is accepted just when it's from one cent to what's left** of an open payment, and takes exactly that much off it. Removing one puts that much back, and is refused unless the payment is open.
- **Any two or more open payments can be combined,** up to ten billion in all. That adds one settlement, which carries just what was left of them, and changes nothing else.
- **A combination's list is short.** Going by the chosen payments alone, only those who owe pay, and only those who are owed are paid. There are fewer payments than people with something to settle, and never more than were chosen.
- **Taking a settlement back forgets only the money that's listed as paid on it.** That list has each of its payments with a tick or a part, and all that was paid on it. What anyone owes overall changes by that and by the settlement's own debts, and by nothing else. Showing the list in the question is only tested (settlement.stet).
- **A combination can be taken back just when** it's the latest settlement and none of its payments has a tick or a part. The earlier settlements are then just as they were.

What the dialogs propose:

- **No settlement replaces a moving day that has changed since its dialog was opened.** A move-out or a settling up is refused if the leaver's has, and is otherwise accepted and recorded just as above. That the dialog remembers the household as it opened is only tested (household.stet).
- **A move-out forgets none of the leaver's shares,** unless it's left for later. Of a thing that stays, only the leaver's share is bought, and only by people who haven't left by the settlement's date. Only the leaver's loans go back (move_out.stet).
- **Nobody is ticked as a buyer for you unless they live here** on the settlement's date, and haven't left by today. At first, the ticks are the thing's other owners among those people, or all of them if none is an owner. Anyone else who's billed for a share was ticked by hand (move_out.stet).
- **A newcomer is offered only what's for sale:** a shared thing that's in the home on the buy-in's date, or a share in one whose owner has left by then. Whatever they choose, nobody else is made to buy (buy_in.stet).
- **An agreed value goes to the thing that it was given for,** and changes no deal, date or sale price. One that can't be read stops the settlement just when that thing's deal would use it. Taking the text from the thing's field and reading it are only tested (agreed.stet).

### Where the proofs stop

- **Taking a settlement back forgets what was paid on it.** The rules about money cover only the settlements that still stand. So if it's recorded again, it asks for the whole amount again, and what was paid has to be returned or entered again. A combination can't be taken back while anything is paid on it.
- **Saved data and backups are checked as they're loaded,** for the four rules in SPEC.md and that no cent is asked for twice or forgotten. One that breaks any of those isn't read. One that was edited by hand can still have an unfair deal, an agreed value that doesn't match its debts, a long list of payments, or a history that doesn't match its shares.
- **A thing is out of the home once its leaving is recorded,** even for a later date.
- **A loan can be edited into a purchase** until it has been given back, and can then be bought out like any other thing.
- **Undo, restoring a backup and starting afresh** replace the whole household, and so aren't among the edits above.
- **The proofs make a few assumptions,** which `stet prove` lists. Adding up the balances, working out a deal and looking up what's left of a payment are taken to finish without a crash, and the last of those is also proved to. Two tables with the same entries in the same order are taken to be the same.

### What's only tested

- That someone counts as gone from their moving day on. Apart from who's ticked as a buyer, the proofs take that from the same function as the code does.
- That the question before taking back shows what's been paid, and says so if another tab has changed the settlement.
- That a settlement other than a combination can be taken back, and that a leaver then gets back the moving day that they had before.
- Which thing and date are named when a settlement is dated too early, and that a household whose settlements are out of order still opens.
- Who gets an odd cent, and that up to five people get the fewest payments possible.
- That the move-out dialog gives the rules today's date, and tells them which ticks were made by hand.
- That a dialog's usual answers are accepted, given a buyer and a late enough date, that each answer becomes the very deal that it says, and that a thing's form passes on its price and payers.
- That a backup is restored whole or not at all, and that a form doesn't erase another tab's change.
- That a tick or a part touches no other payment, that a part keeps its date and can be removed, that a double-click removes only one, and that unticking keeps the parts.
- That the dialogs pass on the chosen payments, the amount and the date, and refuse a payment that another tab has changed.
- How a typed value is read, that the dialogs keep it and pass it on, and that it survives a reload and a backup.
- That older households open with their ticks, parts and combinations as they were.
- That saved text which can't be read can be downloaded.
- That the page warns for as long as a change is unsaved, and that such a tab doesn't erase another's save.
- Each owner's stake, the loose ends, the charts, and all that the page shows, saves and undoes.

Random histories are also compared with a plain model. model.tests makes one deal at a time, and history.tests has several to a settlement, on days that are often at a month's end, with loans, move-outs, buy-ins, archiving, new rates and taking back. Both have agreed values. ledger_model.tests has ticks, parts and combinations.

## The other rules

- A thing loses a fixed percentage of its *price* each year, a twelfth for each full month, down to nothing. A new rate applies from the purchase, with no record of the old one, but never changes a past settlement.
- A new thing's rate follows its picture, which its name suggests, until something is typed in the rate's field. From then on neither changes it. Anything there but a whole number from 0 to 100 stops Save, and no worth is shown for it. A loan ignores it.
- A month is full when the day of the purchase comes round. If a month has no such day, it's full on the 1st of the next. So a month from 31 January is full on 1 March, and two months on 31 March.
- A share is bought at the thing's value on the settlement's date, unless another is agreed (below). Settling up with someone who left earlier starts at today's value, and the date can be changed.
- A settlement that's dated ahead takes effect at once, and settlements apply in the order that they're recorded. Editing someone's dates moves no shares.
- A move-out or a settling up isn't recorded if the leaver's moving day has changed since its dialog was opened, and the dialog says so. Its preview follows any other change, which doesn't stop it so long as its deals are still possible.
- A settlement that's dated before another for one of its things can't be recorded. The dialog names the thing with the latest such date, and says to choose that date or later, or to take that settlement back, which lifts the limit. Any that were recorded after it have to be taken back first. A saved household whose settlements are out of order still opens and restores, with its amounts unchanged.
- If there's nobody to tick as a buyer, the dialog asks who buys. Anyone who isn't archived and hasn't left by the settlement's date can be ticked by hand, even before they move in. A new date keeps those ticks while they're possible, and drops any other that's for someone who doesn't live here then.
- A new date in a buy-in can change what's offered and chosen.
- Taking a move-out back restores the earlier moving day, even over a later correction.
- A settlement is recorded only by its button, and not by Enter in a field.
- A settlement deals with each thing once at most, and a buyout names each buyer once.
- Odd cents are rounded for each thing, and aren't evened out over a settlement. The bound of three cents for each thing is accepted. An odd cent goes to whoever lost the most by rounding, or else to the first of them.
- A loan that's still here stops its lender from being archived. An unpaid payment doesn't, and stays on the first screen until it's ticked or combined.
- A thing's price, date and payers, and whether it's a loan, can be corrected until a settlement has dealt with it. Until then it can be deleted too. So a loan can be corrected into a purchase until it has been given back.
- The currency can be changed at any time, and converts nothing, even in past settlements.
- A backup's settlements have to balance, and aren't worked out again as it's restored.
- A roommate has one stay, and is archived and never deleted. An archived roommate has to be brought back to be a payer.
- A price can be up to a million.
- Printed workings can be too wide for upright paper, from about seven people.
- A passing message leaves a dialog's buttons free. While a dialog is open, only the newest one shows, at the top of the window.

### Agreed values

- Moving out, settling up and buying in take an agreed value for each thing that's listed, even one that the rate makes worthless. It's the value of the whole thing, from nothing to a million, and may be more than it cost. "Part with it" takes none.
- It stands in for the rate's value when a share is bought or the thing is taken, and only then is its field offered. With any other answer, what was typed is ignored, even if it's wrong, and comes back if the answer does. A sale goes by its price, which still starts at the rate's value.
- Empty or blank means the rate's value. Anything else that isn't such an amount stops the settlement, and the dialog names the first such thing. A new date keeps what was typed, even for a thing that's off the list meanwhile.
- It's typed in digits, with a point or a comma before the cents, and may have the currency's sign in front and commas between its thousands. So "12,50" is twelve and a half, "1,250" is over a thousand, and "1.250" is refused.
- It's for that settlement alone, whose workings mark it as agreed, beside the rate's value, even if the two are the same. The register and later settlements go by the rate.
- Saved data or a backup is damaged if an agreed value is out of range, or is on a deal that uses none.

### Parts and combinations

- A payment is *open* until it's ticked or combined. The first screen, the list of settlements and Roommates count only what's left of the open ones. Roommates includes archived people, and shows nothing for someone who's even.
- A part runs from one cent to what's left, and can have any date. Paying exactly what's left ticks the payment, and records no part. Ticking pays the rest, and unticking keeps the parts. Parts are added and removed only while their payment is open. A double-click on Remove takes only the part that it was aimed at.
- A combination takes two or more open payments, and is dated today. Its list is empty if everything cancels. Groups of people with no chosen payment between them settle apart, unless mixing them gives a shorter list. A payment has always been limited to ten billion, and so the chosen ones can't come to more.
- A combined payment keeps its agreed amount and its parts, and can't be ticked. A combination's own payments are like any others.
- A combination moves no shares, limits no later date, and leaves archived people archived.
- Neither a part nor a combination is recorded if one of its payments has changed since the dialog was opened. A change to any other payment doesn't matter.
- Before a settlement is taken back, the question lists each payment with anything paid on it: who paid whom, and how much in all. It says that the page will forget that money, or if it's a combination's, that it can't be taken back. With nothing paid, it doesn't speak of money. If the settlement changes in another tab meanwhile, even by a tick on something to carry out, it isn't taken back, and the page says that it has changed.
- Taking a combination back reopens the old payments just as they were. It's refused while one of its own payments has a tick or a part. Any other settlement can be taken back whatever has been paid, and its parts go with it.
- Saved data or a backup is damaged if it asks for a cent twice or forgets one, or if a combination doesn't balance. So is one whose parts come to the whole of a payment, since the page saves that as a tick.

## Stet's parts

The page uses the look, icons, avatar, dialog, toasts, tabs, menus, tooltips, shortcuts, uploads, extra/data_table and extra/undo. It leaves out combobox's MultiSelect, since a home has so few people that a row of checkboxes shows them all and takes one press. The payments to combine are rows of checkboxes and not a data table, so that they look like the new list beside them. An agreed value's field holds text, which agreed.stet reads, since a field that's tied to an amount can't tell a mistake from an empty field. So does the rate's, which has to keep a mistake. The question before taking back is a dialog like the forms, since `dialog.confirm` has no place for a list, or for the warning of unsaved changes. Stet has no part for charts here, so the value graph and the timeline are drawn by hand.
