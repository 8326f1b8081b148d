# Reviews

Each is of the commit that it names. All that these two found has since been fixed, or accepted by the owner, and README.md says what holds today.

## 9 January 2027, at 3902d77

I drove the built page in Chromium. Each case starts from the example household, on that date, unless it says otherwise.

### Bugs, worst first

All three are small. None breaks a proved rule.

1. **A double-click on a part's Remove deletes two parts.**
   - Input: open Settlements, then "Theo moves out". On "Jonas pays Theo $107.00", record a part of $10.00 and then one of $20.00. Double-click Remove beside the $10.00.
   - Right: only the $10.00 goes, and $87.00 is left. Nobody chose the $20.00, which is money that Jonas has paid.
   - Seen: both go, with no question or message, and the first screen says "Jonas still owes Theo $107.00." It's the same with 0 to 200 ms between the clicks. Undo brings the $20.00 back, if it's noticed before a reload.

2. **The move-out dialog erases a moving day that another tab has corrected.**
   - Input: edit Jonas, and set Moved out to 2027-02-01. Open his Move out, which starts at that date. In a second tab, edit Jonas, set Moved out to 2027-06-01, and save. In the first, press Record settlement without touching anything.
   - Right: it isn't recorded at the old date. README.md says "A form isn't saved if what it edits has changed since it was opened", and that a form doesn't erase another tab's change. Opened afresh, the dialog has 1 June, and Maya pays $1,027.16 and Noor $63.00.
   - Seen: with no warning, his moving day goes back to 1 February, and Maya pays $1,101.83 and Noor $66.00. If the second tab instead records his move-out for 1 March, the first can still record another, empty one, which changes his moving day to 1 February.

3. **Choosing a picture can replace the rate that was typed for a new thing.**
   - Input: Add a thing, "Cactus", for $600, bought on 2026-01-01. Type 20 in "Loses % a year", over the suggested 20. Choose the Plant picture, and save.
   - Right: it loses 20% a year, and is worth $480.00. That's the rate that was entered, and a typed 21 is kept.
   - Seen: the field changes to 0 with no message, and the thing is saved at 0%, worth $600.00. A typed 7.5, which Save would refuse, also becomes 0 and is saved.

### For the owner to decide

I tried these, and each is as README.md says, but could hurt someone.

- **Taking a settlement back forgets what was paid on it.** Jonas moves out, and Maya pays $500.00 of her $1,120.50. Take it back and record it again, as one must to mend an agreed value, and she's asked for all $1,120.50. The question says that paid money "is for you to return", and not who paid or how much.
- **Restoring a backup replaces the household as soon as a file is chosen.** It doesn't suggest a backup first, as starting afresh does, and after a reload the old household is gone.
- **An agreed value can't always be typed as the page shows it.** In Indian English with INR, a TV is "worth ₹1,20,000.00". That text is refused as not being "from ₹0.00 to ₹10,00,000.00", though "Sold for" takes 1,20,000. The other way round, "Sold for" refuses "$200", and in English "12,50", which the agreed value in the same row takes.
- **A move-out that's dated ahead holds up the others.** Record Jonas's for 1 June, and Noor can't buy into those things, nor Maya move out, at an earlier date. Maya's dialog also ticks Jonas as a buyer of the Sofa, though he's already been bought out of everything.
- **A loan can be edited into a purchase.** The Wool rug from Maya's aunt becomes a third each of Maya's, Theo's and Priya's, and the aunt's name is gone.
- **A new currency relabels old debts.** Jonas's open $107.00 becomes ₹107.00.
- **A backup that was edited by hand can show workings that don't add up.** With the TV's agreed $120.00 changed to $900.00, it restores, and shows half of $900.00 as $60.00.

### What held

- Three random sessions of 260 steps, with prices and agreed values up to a million, checked by separate arithmetic. In about 600 deals, the shares made up the whole, the money was fair, and the preview was what got recorded. Roommates always had the right totals, through parts, combinations, taking back, archiving, Undo and reloads.
- Agreed values in many spellings, in American and Indian English and in German. Printing the workings on A4 for six and eight people. Names with markup, emoji and Arabic, and two things with one name.
- A move-out with 1,200 things of about a million each, which opens in 4 s and is recorded in 3 s.
- Backups that were empty, cut short, doubled or broke a rule were refused. A full storage and an unreadable save were both reported.
- Double-clicks on Record settlement and Record part. Undo in a tab that was frozen, left and returned to, or open overnight while another tab saved.

I didn't try Firefox or Safari.

## 9 January 2027, a second review, at 7c41f3d

I drove the built page in Chromium, and looked where the review above didn't. The code hasn't changed since, and I didn't try its bugs again. Each case starts from the example household, on that date, unless it says otherwise.

### Bugs, worst first

All three are small. None changes a share or a payment, or breaks a proved rule.

1. **Printed workings leave out the last people's columns.**
   - Input: start your own household, with Maya Richardson, Theo Papadopoulos, Priya Ramachandran, Jonas Zimmermann, Noor Al-Mansouri, Alexander Whitaker and Charlotte Thompson. Add a Washing machine that all seven bought today for $1,400. Move Maya out, choose Leaves, record it, and print on upright A4.
   - Right: "How it was worked out" has −$1,200.00 for Maya and +$200.00 for each of the other six, as it does on screen. The sheet itself says "Every row adds up to zero."
   - Seen: Charlotte's amounts are off the paper, and aren't on a second page, so each row comes to −$200.00. With an eighth full name, two columns go. With first names alone, amounts are cut short at eight people in CHF, and at twelve in dollars. The list of payments is whole, and the seven fit in landscape.

2. **Taking back the latest settlement can be refused as not being the latest.**
   - Input: open "Theo moves out" in two tabs. Press Take back in the first. In the second, tick "Jonas pays Theo $107.00". In the first, press Take it back.
   - Right: it's taken back, or the page says that it has changed meanwhile. It's still the latest settlement.
   - Seen: it's refused with "Only the latest settlement can be taken back."

3. **Undo ends sooner than README.md says.**
   - Input: tick and untick "Jonas pays Theo $107.00", 55 presses in all, and then press Undo for as long as it's offered.
   - Right: all 55 are undone, since "Undo lasts until a reload or a change in another tab". Or else README.md gives the limit.
   - Seen: Undo is disabled after 50.

### For the owner to decide

I tried each of these. README.md doesn't rule them out, but they could hurt someone.

- **The page warns only once that it can't save.** With storage full or blocked, add a roommate, and dismiss "Your changes couldn't be saved on this device." Then record Jonas's move-out. The only message is "The settlement is recorded.", and after a reload it's gone.
- **A new date in a buy-in can undo what was chosen.** In Noor's, press Pass on all and choose Theo's share of the Sofa, for $231.00. Set the date to 2026-09-15, before he left, and she buys Priya's share instead, for $252.00. Or press Pass on all at 2026-03-01, join the Sofa alone, and go back to today: she also buys into the Espresso machine, for $136.00. The rows and the preview show this, but nothing points it out.
- **Taking a move-out back erases a later correction of the moving day.** Set Jonas's to 2027-02-01, record his move-out, correct the day to 2027-06-01, and take the settlement back. He's leaving on 1 February again, and the question didn't mention dates.
- **An archived roommate is left out of an old purchase with no hint.** Settle up with Priya and archive her. Add a thing bought on 2024-02-01, when she lived here. Only Maya and Theo are ticked, and the form doesn't say that she has to be brought back to be a payer.
- **The eleventh roommate gets the first one's color,** even if the nine between are archived. A sofa that those two share is drawn in one color, as if it had one owner.
- **The copy for the group chat doesn't mark what's been carried out.** For "Theo moves out", it marks Maya's payment as paid, but lists the Speaker under "To carry out" with no mark, though that's ticked too.
- **Odd cents keep falling on the same person.** Two equal buyers of a third of 300 things paid $91,715.00 and $91,713.60.

### What held

- About 2,800 random presses and entries over two tabs, one of them phone-sized, with Undo, Escape and Back among them. Nothing panicked, no screen went blank, and the save could always be read. I didn't check the arithmetic in these.
- Dates that were half typed, impossible, or had a two- or five-digit year were refused. The years 1000 and 9999 worked. So did time zones from UTC−11 to UTC+14, and passing midnight with changes that couldn't be saved.
- A sale price in seven spellings and nine languages was either read rightly or refused. Uneven payers, bad rates, and the register's sorting and search.
- Names that differ only by an accent or a vowel sign, or have quotes, control characters or half an emoji. Links to things and settlements that don't exist. Ctrl+Z in a dialog or the search box undid no saved change.
- The main screens and dialogs at 320 and 360 pixels wide, the latter with long names, and on a phone held sideways. Printing 300 things, and printing in dark mode.
- A history of 1,500 settlements opens in 2 s, and its 4,500 open payments are combined in 4 s.
- Backups with a byte order mark or Windows line ends were restored exactly. An unreadable save that was too large to set aside wasn't overwritten.

I didn't try Firefox or Safari, or a real phone or printer.
