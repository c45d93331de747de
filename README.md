# Shopping to the Last Shilling

This is the order page of a minimart in Nairobi, for customers who have a fixed sum to spend. A customer gives a spending limit and a ranked list, with a smallest and a preferred amount of each staple. The app fills a basket that never goes over that limit, and that shrinks to smaller amounts before it drops anything.

The basket covers the smallest amounts in rank order, then pays for a carrier bag if the customer asked for one, and then upgrades the items with what's left. An amount can be made of up to six packs in two sizes, unless the customer asks for "One pack only". If a pack sells out or a price changes, every waiting basket is refigured. Packing an order fixes it, and the customer pays by phone at pickup. The app takes no payments itself.

SPEC.md is the owner's brief, NOTES.md has the detailed rules, and AGENTS.md is for whoever changes the code.

## One order, from start to finish
You need Stet, and Node 22.15 or later. Start the server from this folder, with no data saved yet:

    ADMIN_EMAIL=owner@example.com ADMIN_PASSWORD=a-long-password stet run --watch

1. **Stock the shelf.** Open http://127.0.0.1:8081, and sign in with that address and password. You're the owner. On **Shelf**, press "Add the common staples".
2. **Join as a customer.** Open the same address in a private window, and press "Create an account". Enter amina@example.com, the name Amina and a password, and press "Join". The server prints its mail instead of sending it, so copy the code from the terminal, and press "Join" again.
3. **Send a list.** As Amina, type a limit of 420. Tap Maize flour, Cooking oil and Sugar, in that order, and press "Send to the shop". The smallest amounts cost KSh 180, and upgrades bring the basket to KSh 415.
4. **Have it refigured.** As the owner, open Amina's order on **Counter**, and press "Sold out" beside Maize flour 2 kg. Two packs of 1 kg cost more, so the sugar shrinks, and the basket comes to KSh 385. Amina's screen tells her of both changes.
5. **Pack it.** Tick each row, and press "Mark packed". Amina's screen reads "Ready for pickup", with KSh 385 to pay, and her letter is printed in the terminal.
6. **Take the payment.** Press "Paid and collected", which asks "Has Amina paid KSh 385?" Press "Yes, it's paid". **Counter** now shows KSh 385 under "Taken today", from 1 order.

| Item | She asks for | As it's sent | Once it's refigured |
|-|-|-|-|
| Maize flour | 500 g to 2 kg | 2 kg for KSh 160 | 2 × 1 kg for KSh 170 |
| Cooking oil | 250 ml to 1 L | 500 ml for KSh 170 | 500 ml for KSh 170 |
| Sugar | 250 g to 1 kg | 500 g for KSh 85 | 250 g for KSh 45 |
| **Total** | At most KSh 420 | **KSh 415** | **KSh 385** |

For a real shop, go to **Account**, and set its name, its M-Pesa till, the price of a carrier bag and how many new customers it takes a day. Invite shopkeepers from **People**, which is linked from there.

## Known limits
- A search in "Past orders" finds "165", but not "KSh 165" or a time.
- "Past orders" has only the latest 500 that ended, so canceled orders can push a paid one out. That order is still kept, and still counts in its day's takings.
- Only the list's screen says that a carrier bag didn't fit. The order's screen and the letter just leave it out.
- "Make owner" acts on one press, and doesn't ask first. Any owner can demote or disable any other.
- Each of a staple's prices has its own Save, so press it for every price that you change.
- With "One pack only" on, an amount that no single pack makes reads "Sold out", even if every size is in stock.
- In a window that's about 800 px wide, a shopkeeper's name overlaps "Account" in the top bar.

## If there are too few of a size
The app doesn't count stock. It only knows whether a size is sold out, so a basket may ask for 3 × 1 L when two are left. A packer who has too few can:
- **Press "Sold out" on that row.** The basket is refigured without that size, and the checklist says what to take out of the bag. Every other waiting order is refigured too. Once this bag is marked packed, switch the size back on from **Shelf**, so that what's left can go to an order that needs fewer.
- **Ask the customer** to lower the amount, or to switch "One pack only" on. Only they can change their list.
- **Cancel the order,** and say why.

"Mark packed" charges for the whole basket, whatever is ticked, so don't pack it short.

## If a name looks like an amount
No name is refused for its words. So someone can join as "Eve paid KSh 10?", and the shopkeeper is then asked "Has Eve paid KSh 10? paid KSh 610?" **The true total always comes last in that question.**

## If a staple becomes another product
**Add a new staple for it,** and take the old one off the shelf. The app can't know whether a new name means another product. So a renamed staple stays on everyone's list, and a packer's ticks for it stay too.

## If a stranger floods the shop
A stranger with many addresses, such as a+1@ and a+2@, can still use up a day's places, and keep three orders waiting on each account. They can do it again the next day, and keep the accounts that they have. Real newcomers are then told to ask at the counter, and those who already have an account can go on ordering. The shop can:
- **Invite real customers** from **People**. An invitation needs no place.
- **Disable the stranger's accounts** there, one at a time. That cancels their waiting orders, but doesn't give the places back.
- **Change "New customers a day"** on **Account**, which only an owner can. At 0 everyone needs an invitation. A higher number makes room today, for the stranger too.

## If an owner leaves
Disable or demote them on **People**. That withdraws every invitation for a shopkeeper or an owner that hasn't been accepted, whoever sent it, so invite again those whom you still want. Accounts that were already accepted stay, so **look through People after removing an owner,** and disable any shopkeeper or owner whom you don't know.

## What's proved
A *choice* is one to six packs of a staple, in at most two sizes and all in stock. It *suits* an item if it adds up to between the customer's two amounts, and is a single pack if they asked for that. An item is *covered* once the limit pays for its cheapest choice that suits. An order's *quote* is the basket that its list gave when the customer last saved it. An owner counts as a shopkeeper.

These gaps apply to every rule below:
- The proofs stop at what's figured, saved and sent. What the page draws and sends back, including a list's preview, is only tested.
- A rule about a call says what happens if it succeeds. That it isn't refused is only proved where the rule says so. Even then Stet can turn it away first, as when an account has used up its 5,000 changes for the day.
- The proofs trust Stet's store and its sign-in, which says who is calling. They say nothing of a call that panics.

### The basket
For every shelf, list and limit (share/):
- A basket never costs more than its limit, with its carrier bag counted.
- Items are covered in rank order. One is skipped only if no choice suits it, or if the items above leave too little.
- A skipped item couldn't be afforded even with every upgrade undone and no carrier bag.
- A basket has a carrier bag if, and only if, its list asks for one, the shop has a price, some item is bought, and the limit pays for the bag once the items are covered. It costs the shop's price.
- What's left then upgrades the items in rank order. The money left over at the end couldn't have bought a larger amount that suits.
- Whatever is bought is a choice that suits, at the sum of its packs' shelf prices. Its line has that staple's name, picture and measure.
- Nobody overpays for an item: no other choice that suits gives as much or more for less money. If two tie in amount and price, the one with fewer packs wins, and then the one with larger packs.
- An advised limit is the lowest that would cover every item in stock, or the lowest that would pay for every upgrade. It pays for a carrier bag too, if one is wanted and on sale. That advice is given at all is only tested.
- There's a "refigured" notice to give if, and only if, an item's packs or price, or the carrier bag or its price, differ from the quote. Which changes it lists, and in what words, is only tested.

### What's saved
For every change that the server can make (src/state.stet). Each is also checked as it's saved:
- Only the customer can change their limit, note or list, including "One pack only" and asking for a carrier bag.
- A quote changes only when a waiting order's list is saved, and is then that list's basket.
- What's packed is the list's basket, figured from the shelf and the carrier bag's price at that moment. After that, its sizes, counts, carrier bag, total and limit never change.
- No quote or packed basket is over its limit, or has a carrier bag that its list doesn't ask for. Orders that an earlier release saved are checked for those two as the server starts, and for none of the other rules.
- An order is never erased or moved back, and its times are true. Only a shopkeeper can pack it, hand it over, or cancel it once it's packed.
- A new order's code isn't that of another that's waiting or packed. Finding those by their code is only tested.
- Only a shopkeeper can change the shelf. A staple is never erased, and keeps its measure.
- Only an owner can change the till number, the carrier bag's price or the number of new customers a day.
- The count of people who joined on a day in Nairobi changes only on that day. It goes up one at a time, and only while it's under the owner's number.

### Orders and money
These, and the rules about the shop and its people, are proved of today's calls. A new call needs claims of its own.
- Sending or changing a list saves that list. A call about one order changes no other.
- The customer and the counter are sent an order's packed basket if it has one. A waiting order's is figured from the stock and prices as they are now, and one that was canceled before packing has its quote. So none is over its limit.
- An order is sent with its own code, customer's name and reason for being canceled. The counter's list misses no order that's waiting or packed.
- "Mark packed" is accepted if, and only if, the order is waiting, its basket isn't empty, and the shopkeeper saw it as it is now. That covers each item's name, measure, sizes, counts and price, the carrier bag and its price, and the note. The ticks play no part.
- A customer can always cancel a waiting order. A shopkeeper can always hand over a packed one, and cancel a waiting or packed one whose status is still what they saw.
- The day's takings count each order collected since midnight in Nairobi once, at its packed total, and no other. A past order has that total if it was collected, and otherwise none.
- Packing writes one letter for the order's customer, with a line for each item, then one for any carrier bag, and the packed total. Canceling by the shop saves the reason, and writes one letter that gives it.

So the letter, the takings, the customer and the counter all get the same total. The rest of a letter is only tested: the packs and price on each item's line, how an amount is written, the order's code, and that it's sent to the customer's address. It can arrive twice if the server stops while sending it.

### The shop and its people
- Once a pack is marked sold out, no waiting basket has it. Changing a price, a name or the staple's other sizes, or putting the staple back on the shelf, leaves it sold out.
- The carrier bag's price that an owner sends is the one that's saved, and the one that customers are sent. The same for the till number and for a pack's price is only tested.
- Joining takes one of today's places, and there's a place if, and only if, today's count is under the owner's number. The owner is sent the true count and number. That the account and the count are saved together is only tested.
- Disabling someone cancels each of their waiting orders, with the reason "Your account has been disabled.", and changes no other order. Nothing is canceled if the disabling is refused, and enabling changes no order. That they're then locked out, and get a letter for each order, is only tested.
- Only an owner can make someone a shopkeeper or an owner, whether by invitation or by changing their role. The owner that ADMIN_EMAIL adds is the exception.
- Disabling or demoting an owner withdraws each staff invitation that's found, and disabling or changing a role withdraws no other. Finding them, telling whether it's an owner who has accepted, and that their links are then refused, are only tested.

### Privacy
These are in src/access.stet and src/privacy.stet:
- A call can look inside a saved order only for its customer or a shopkeeper. "My orders" has only the caller's.
- Other people's orders make no difference to what a customer is told as they open, change or cancel an order, or read the shelf, the shop's details or their account. This says nothing of how long a reply takes.

## What's checked at run time
- That only a shopkeeper can set someone else's name is checked as each change is saved, and isn't proved.

## What's only tested
- Everything that the page shows, including the amounts on offer and their prices, the carrier bag's switch, the packer's ticks, and where text wraps. Page tests compare its figures with ones worked out by hand.
- That the packer is only told to take out packs that the basket doesn't need. src/ticks.tests compares the checklist with a model of the bag, as the shelf and the list change.
- That no name changes how the text around it reads, including the amount that a shopkeeper confirms. test/drawn_names.py reads back where Chromium draws each letter.
- That a valid list is accepted, the limits on how many orders one customer can send, and which orders are in "My orders" and "Past orders", and in what order. src/shop_model.tests runs generated days on the server and on a plain model, and compares every basket and the takings after each step.
- That no other call tells a customer about another's order, and that only staff can use the counter, the takings and the people's list.
- That a "ready for pickup" letter which is still unsent is dropped when its order ends. One that the relay is already taking may still arrive after that.
- The limit on how much one account can save in a day.
- That no code is mailed once the day is full, the words of the refusals, and that invitations, signing in and resetting a password are never stopped or counted.
- That an order which is on its way as its customer is disabled is refused. Stet's store does that.
- That data from before there was a number of new customers opens as it was (test/before_daily_places.py), that orders from before there were several packs do, with "One pack only" on (test/before_several_packs.py), and that those from before there were carrier bags do, with none (test/before_carrier_bags.py).
- That removing an owner also withdraws an invitation that an earlier release saved (test/before_withdrawals.py).
- That the counter fetches 300 waiting orders, each of 30 staples in eight sizes and a carrier bag, in under a second (test/full_counter.py).
- The rest of keeping the shelf, and of inviting and disabling people.
- People acting at once, two phones on one list, lost replies, crashes and restarts.

## Where things are
- share/ figures the basket. The server and the page both use it, so a customer's preview needs no network.
- src/ is the server. Start at state.stet, which has the data and its rules, and access.stet. The .tests files are the tests.
- site/ is the page, which starts in site/src/app.stet.

The page uses Stet's look, sortable, data_table, dialog, toasts, icons and relative_time. It leaves out range_slider, since a pack's sizes are a few uneven steps that each need a price beside them, and combobox, since picture tiles need no typing on a phone. It leaves out tabs so that both of the counter's queues are in view. A receipt is a plain list and not a data_table, since its order is the customer's ranking.

## Putting it online
Stet's pages are experimental.

For a hosting service, run `stet release --verify --target x86_64-linux-gnu` and then `stet deploy docker`, which adds a Dockerfile and out/backup. Ship everything in out/, and give it these settings. `stet doc DEPLOY BACKUPS` has the rest.
- HOST=0.0.0.0 serves other machines, and PORT is 8080 by default. HOSTS lists the names that people call it by, separated by commas, such as shop.example.com or a router's nas.lan or nas.fritz.box. The server refuses any other, apart from an address or a local name such as localhost.
- STET_BEHIND_PROXY=https says that a proxy in front of it handles TLS. With no proxy, as on a local network, set it to `none`. Passwords and cookies then travel unencrypted.
- DATA is the folder that it saves in, which has to be on a disk that lasts. After the first start, set DATA_THERE=1, so that it won't start empty if that disk is missing. Back it up with `out/backup --from FOLDER --to NEW_FOLDER`, and never with cp.
- ADMIN_EMAIL and ADMIN_PASSWORD add the owner. Use an address that's yours, since its mail can reset the password. If no owner can sign in, a new address adds another.
- SMTP is the mail relay's HOST:PORT, and SMTP_LOGIN is user:password@HOST if it needs a login. MAIL_FROM is the sender's address, and SITE_URL is where a mail's links lead. Without them nobody can join, and no customer is emailed.

A release from before there were carrier bags can't read the orders that this one saves, and going back to one takes a backup. So back up before you upgrade (`stet doc STORE-MIGRATIONS.back`).
