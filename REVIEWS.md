# Reviews

## 2027-01-09, at "Say what's proved about the carrier bag, and what's only tested"
Two small bugs, both on the packer's screen. I found none in a basket, a total, the takings or who may see what.

### Bugs
1. **A new picture tells the packer to take out a pack that the basket still needs.**
   - *Input:* An order's basket has Sugar 1 kg, and the packer ticks that row. The owner edits Sugar on **Shelf**, changes only its picture, and saves.
   - *Right answer:* The row stays ticked, with nothing to take out. NOTES.md says that a tick means that that many are in the bag, and that the packer is told to take some out if the basket needs fewer. It needs the same.
   - *What it did:* It unticked "Sugar 1 kg", and said "Take Sugar 1 kg out of the bag." Ticking the row again leaves that warning up, and pressing "Done" leaves the row ticked. So a packer who does as they're told has a ticked row and no sugar in the bag, and the customer is charged KSh 165 for it. Renaming "Milk" to "Fresh milk" does the same, though an owner might want that when the product has changed.
2. **A customer's name can reverse the amount that the shopkeeper is asked to confirm.**
   - *Input:* Join with the name "Eve" followed by U+202E, the invisible right-to-left override, which the form accepts. Order Cooking oil 2 L for KSh 610. The shopkeeper packs it, and presses "Paid and collected".
   - *Right answer:* "Has Eve paid KSh 610?" A customer shouldn't be able to change the figure that their payment is checked against, and NOTES.md says that the counter has the receipt's total.
   - *What it did:* Chromium drew "Has Eve?016 hSK diap". The name looks like plain "Eve" in the heading. The screen behind the question still shows KSh 610, and the saved total is right.

### For the owner to decide
Each of these is as README.md or NOTES.md says, but could hurt someone. I saw each happen.
- **A customer can miss that they get no carrier bag.** Maize flour from 1 kg, Cooking oil from 250 ml and Sugar from 500 g, with a KSh 20 bag and a limit of 270, gets none. Only the list's screen says so. The order's screen and the letter don't mention a bag.
- **A price that rises as Send is pressed gives no notice.** That list at a limit of 800 was previewed at KSh 665. The bag went from 20 to 200 while it was on its way, and the order was KSh 765 with half the sugar, and no "refigured" notice.
- **A stranger can push every payment out of "Past orders".** The day's 50 new accounts each sent and canceled ten orders, in four seconds. The list then had 500 canceled orders, and not the one that was paid that day, which the shop needs to check against M-Pesa. "Taken today" stayed right. Nobody else could join that day.
- **Nobody is emailed when their basket is left empty.** An order of only Wheat flour 1 kg got no letter in the hour after that sold out, though the customer was told to wait for one.
- **A renamed staple gives no notice.** An order of "Sugar" became one of "Brown sugar".
- **"Mark packed" doesn't look at the ticks, and stock isn't counted.** With no row ticked, it charged for 3 × 1 L of milk.
- **"Sold out" is also said of an amount that was never sold.** Milk 2 L with "One pack only" on reads "Sold out", with every size of milk in stock. Switching that off would buy it, and nothing says so.

### What I tried
- **Baskets:** 4,455 from the built server against a separate brute-force model, with changing prices, sold-out packs and bag prices. All agreed.
- **Callers at once, and restarts:** 297 orders, with two packers for each, customers switching bags, the bag's price changing, and three kills. The receipts, letters and takings agreed. One letter came twice. Two owners never managed to demote each other at once.
- **Strangers and mail:** other people's orders and the staff's calls, as a customer and as a visitor, a relay that refuses some addresses, and odd text in a reason and in names.
- **The page:** 60 random runs of edits and reloads on the three list screens, two phones on one list, a shared device, a double press, Undo after packing, midnight with the counter open, oddly typed numbers, and the longest name and note at 320 px.
- **Size:** with 482 staples and 990 waiting orders of 30 each, the counter was fetched in 0.5 s.

## 2027-01-09, second review, at "Say what's proved more plainly, and name the gaps that the rules share"
This looked where the first didn't, with the built server and Chromium. Three small bugs, all on the page. None loses data or changes a total. The code is as it was, so the two bugs above are still open.

### Bugs
1. **A space after a name makes a search say that it isn't there.** A phone's keyboard adds one when a suggested word is tapped.
   - *Input:* Amina Wanjiru has a packed order. On **Counter**, search for "Amina Wanjiru " or "Wanjiru ". Or, with 18 staples so that **New list** has a search, a customer searches for "Sugar ". Or a shopkeeper does, on **Shelf**.
   - *Right answer:* Her order, or Sugar, as without the space. "Past orders" finds her with one, and adding a staple called "Sugar " is refused as the same name.
   - *What it did:* "None of these match.", "Nothing on the shelf has that name." and "No staple has that name." So a customer is told that the shop has no sugar, and a shopkeeper can't find a bag that's ready.
2. **On a narrow phone, a shopkeeper can't read the price that they're editing.**
   - *Input:* On a screen 320 px wide, open **Shelf**, and edit the common Cooking oil.
   - *Right answer:* 90, 170, 320 and 610. The counter is tested at that width, and a mistyped price refigures every waiting basket at once.
   - *What it did:* Each field has room for one digit, so they read "9.", "1.", "3." and "6.". An added pack at 1,450 reads "1." too, like the one at 170. At 360 px they all fit.
3. **"Past orders" doesn't find a payment by the amount or the time that it shows.**
   - *Input:* An order was collected, and its row reads "Jan 9, 2027, 11:25 AM" and "KSh 645". Search for "KSh 645", or for "11:2".
   - *Right answer:* That row. The screen is for checking phone payments, and those are its own words.
   - *What it did:* It showed no rows, as if nobody had paid that. "645" and "Jan 9" do find it.

### For the owner to decide
I saw each happen.
- **An owner who is removed can come back by an invitation that they sent.** Kim, an owner, invited a second address as an owner, and was then disabled. The link still worked. The new account changed the till number and disabled the first owner, and a restart with the same ADMIN_EMAIL didn't let them back in. The invitation is listed on **People**, but not who sent it, and nothing says to look for one.
- **"Make owner" doesn't ask first.** On a phone it's beside "Disable" in every customer's row. One press made a customer an owner, who can then change the till or disable whoever pressed it.
- **Each price has its own Save, and leaving doesn't warn of the others.** I typed three new prices for Sugar, pressed the last one's Save and went back to **Shelf**. Two kept their old prices. The page only said so when I next opened Sugar.
- **Blemishes:** "Maize  flour", with two spaces, is accepted beside "Maize flour", and their tiles read the same. At 360 px, a shop's name of 40 letters is cut off at the top, and a long link in a reason for canceling runs off the customer's screen.

### What I tried
- **Accounts:** inviting members, disabled people and the same address twice, old links, withdrawing, a reset link after a new password, ADMIN_EMAIL set to a customer's or a disabled owner's address, nine odd addresses, and four forms of SITE_URL.
- **Saved data:** its files cut short, emptied, removed or with a bit changed, the folder missing or reached through a link, and two servers on it. It lost nothing or refused to start, except with a journal that was cut short after a kill. Then it started without the last orders, and its log said that it had removed bytes.
- **An upgrade with pages open:** from the release before carrier bags, with a half-ticked bag, two unsent lists and the owner's form. Each old page that tried to save was refused and asked for a reload, and the lists and ticks were kept. An open order caught up after a 50 s outage.
- **Staff at once:** two on one price, a size removed as another is edited, two owners on the shop's details, a packer demoted midway, a basket changed twice under "Mark packed", an order ended under "Has Amina paid?", and Undo from another screen.
- **Text:** sizes and prices typed in four languages, and markup, NUL and line breaks in names and notes, through to packing.
- **Size:** **People** drew 6,000 accounts in under 2 s. With 300 staples and a list of 30 in eight sizes, each edit took about a second or less on a CPU slowed six times.
- **Not tried:** a backup and a restore, since `stet deploy docker` needs a tool that wasn't installed.
