# Whose Sofa?

A register of the things that roommates bought together. It tracks their shares as people come and go, and settles who keeps what. Each thing is drawn in its owners' colors, with a stripe as wide as each share.

It's a web page with no server, written in Stet. **Stet's pages are experimental,** and this one has only been tried in Chromium.

    stet run --watch    # serves it at http://127.0.0.1:8080, and needs Node 22.15 or later
    stet release        # writes the site to site/dist, which works from any folder of a host

## Using it

A first visit shows an example household to play with. **Start your own** replaces it.

1. Add the **roommates**, with their dates, including any who have already left.
2. **Add a thing** with its price, who paid and how fast it loses value, or say that it's only lent.
3. When **someone's moving out**, say whether each thing stays, leaves or is sold, or leave it for later. The payments follow as you choose. Someone who left earlier can **settle up** in the same way.
4. A newcomer can **buy in**, as one more owner or by taking over a former roommate's share.
5. Each **settlement** has a short list of payments and a list of what to carry out, to tick off, print or copy to a chat.

It's all saved in this browser, and nowhere else. The Household menu downloads and restores a backup. Undo lasts until a reload or a change in another tab, and the latest settlement can be taken back later too.

## The rules, and what's proved

The rules are in site/src/rules, which knows nothing about the page. These are proved for every call that returns:

- **An item's shares always make up the whole,** and each is more than nothing. They start in proportion to what was paid, buyers split a seller's share equally, and a newcomer dilutes the owners in proportion (shares.stet).
- **Each settlement balances to the cent.** Its payments leave every person exactly where its debts for each thing do (settlement.stet).
- **A loan is never bought out.** A settlement can only give it back, for no money, and can't change its lender (deal.stet, settlement.stet, household.stet).
- **Nobody who's archived owns a share** of something in the home (household.stet).
- **Each deal is fair to within a cent.** A seller gets their share of the thing's value, and keeps none of the thing. Each buyer pays an equal part of that, and nobody else pays or is paid. When it's taken or sold, every owner gets their share of the value or the price. A newcomer who becomes the fourth owner gets a quarter, and pays for a quarter, which the owners divide by their shares (deal.stet, household.stet).
- **Nobody loses by a buyout or a buy-in.** Counting both their money and their share, the roundings together leave nobody three cents better or worse off for a thing (deal.stet).
- **The list of payments is short.** In every settlement that's recorded, only those who owe overall pay, only those who are owed are paid, and there are fewer payments than people with something to settle (payments.stet, settlement.stet, household.stet).
- **A move-out forgets none of the leaver's shares,** unless it's left for later. Only the leaver is bought out, only by people who are staying, and only the leaver's loans go back (move_out.stet).
- **A newcomer is offered only what's for sale:** a shared thing that's in the home on the buy-in's date, or the share in one of someone who has left by then. Whatever they choose, nobody else is made to buy (buy_in.stet).
- **A thing's value** on any date is right to the nearest cent, for the full months since it was bought. It never rises, or falls below zero (wear.stet, item.stet).
- **A settlement does what was proposed, and nothing else.** Its lines are the proposal's deals, each thing ends as its line says, a leaver gets their moving day, and every other thing, person and settlement is untouched. One that makes sense is always accepted, and one that's refused changes nothing (household.stet).
- **History stays put.** No edit changes a recorded settlement. Only making one or taking one back moves a share, apart from correcting or deleting a thing that no settlement has dealt with. Taking one back gives its things back to those who had them, and touches no others (household.stet).

The first four also hold for whatever is loaded: saved data or a backup that breaks one isn't read.

These are only tested:

- Random histories are compared with a plain model (model.tests).
- That someone can be archived once they've left and have nothing here, shared or lent.
- That a settlement can be taken back, and that up to five people get the fewest payments possible.
- Turning a dialog's answers into deals, and all that the page shows, saves and undoes.

## What the brief left open

- A thing loses a fixed percentage of its *price* each year, a twelfth for each full month, down to nothing. A new rate applies from the purchase, but never changes a past settlement.
- A month is full when the day of the purchase comes round. If a month has no such day, it's full on the 1st of the next. So a thing bought on 31 January is a month old on 1 March, and two months old on 31 March.
- A share is bought at the thing's value on the settlement's date. For someone who left earlier that starts as today, and can be changed.
- Shares move when a settlement is recorded, even if it's dated ahead, and settlements apply in the order that they're recorded. Editing someone's dates moves no shares.
- An odd cent goes to whoever lost the most by rounding, or else to the first of them.
- A loan that's still here stops its lender from being archived. An unpaid payment doesn't, and stays on the first screen until it's ticked.
- A thing's price, date and payers, and whether it's a loan, can be corrected until a settlement has dealt with it. Until then it can be deleted too.
- A roommate has one stay, and is archived and never deleted. A price can be up to a million.

## Stet's parts

The page uses the look, icons, avatar, dialog, toasts, tabs, menus, tooltips, shortcuts, uploads, extra/data_table and extra/undo. It leaves out combobox's MultiSelect, since a home has so few people that a row of checkboxes shows them all and takes one press. Stet has no part for charts here, so the value graph and the timeline are drawn by hand.
