# Reviews

## 2027-01-09, at "Say what's proved about the carrier bag, and what's only tested"
Two small bugs, both on the packer's screen. I found none in a basket, a total, the takings or who may see what.

### Bugs
1. **A new picture tells the packer to take out a pack that the basket still needs.**
   - *Input:* An order's basket has Sugar 1 kg, and the packer ticks that row. The owner edits Sugar on **Shelf**, changes only its picture, and saves.
   - *Right answer:* The row stays ticked, with nothing to take out. NOTES.md says that a tick means that that many are in the bag, and that the packer is told to take some out if the basket needs fewer. It needs the same.
   - *What it did:* It unticked "Sugar 1 kg", and said "Take Sugar 1 kg out of the bag." Ticking the row again leaves that warning up, and pressing "Done" leaves the row ticked. So a packer who does as they're told has a ticked row and no sugar in the bag, and the customer is charged KSh 165 for it. Renaming "Milk" to "Fresh milk" does the same, though an owner might want that when the product has changed.
2. **A customer's name can reverse the amount that the shopkeeper is asked to confirm.**
   - *Input:* Join with the name "Eve" followed by U+202E, the invisible right-to-left override, which the form accepts. Order Cooking oil 2 L for KSh 610. The shopkeeper packs it, and presses "Paid and collected".
   - *Right answer:* "Has Eve paid KSh 610?" A customer shouldn't be able to change the figure that their payment is checked against, and NOTES.md says that the counter has the receipt's total.
   - *What it did:* Chromium drew "Has Eve?016 hSK diap". The name looks like plain "Eve" in the heading. The screen behind the question still shows KSh 610, and the saved total is right.

### For the owner to decide
Each of these is as README.md or NOTES.md says, but could hurt someone. I saw each happen.
- **A customer can miss that they get no carrier bag.** Maize flour from 1 kg, Cooking oil from 250 ml and Sugar from 500 g, with a KSh 20 bag and a limit of 270, gets none. Only the list's screen says so. The order's screen and the letter don't mention a bag.
- **A price that rises as Send is pressed gives no notice.** That list at a limit of 800 was previewed at KSh 665. The bag went from 20 to 200 while it was on its way, and the order was KSh 765 with half the sugar, and no "refigured" notice.
- **A stranger can push every payment out of "Past orders".** The day's 50 new accounts each sent and canceled ten orders, in four seconds. The list then had 500 canceled orders, and not the one that was paid that day, which the shop needs to check against M-Pesa. "Taken today" stayed right. Nobody else could join that day.
- **Nobody is emailed when their basket is left empty.** An order of only Wheat flour 1 kg got no letter in the hour after that sold out, though the customer was told to wait for one.
- **A renamed staple gives no notice.** An order of "Sugar" became one of "Brown sugar".
- **"Mark packed" doesn't look at the ticks, and stock isn't counted.** With no row ticked, it charged for 3 × 1 L of milk.
- **"Sold out" is also said of an amount that was never sold.** Milk 2 L with "One pack only" on reads "Sold out", with every size of milk in stock. Switching that off would buy it, and nothing says so.

### What I tried
- **Baskets:** 4,455 from the built server against a separate brute-force model, with changing prices, sold-out packs and bag prices. All agreed.
- **Callers at once, and restarts:** 297 orders, with two packers for each, customers switching bags, the bag's price changing, and three kills. The receipts, letters and takings agreed. One letter came twice. Two owners never managed to demote each other at once.
- **Strangers and mail:** other people's orders and the staff's calls, as a customer and as a visitor, a relay that refuses some addresses, and odd text in a reason and in names.
- **The page:** 60 random runs of edits and reloads on the three list screens, two phones on one list, a shared device, a double press, Undo after packing, midnight with the counter open, oddly typed numbers, and the longest name and note at 320 px.
- **Size:** with 482 staples and 990 waiting orders of 30 each, the counter was fetched in 0.5 s.
