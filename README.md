# Shopping to the Last Shilling

This is the order page of a minimart in Nairobi, for customers who have a fixed sum to spend. A customer gives a spending limit and a ranked list, with a smallest and a preferred amount of each staple. The app fills a basket that never goes over that limit, and that shrinks to smaller amounts before it drops anything.

The basket covers the smallest amounts in rank order, then pays for a carrier bag if the customer asked for one, and then upgrades the items with what's left. An amount can be made of up to six packs in two sizes, unless the customer asks for "One pack only". If a pack sells out or a price changes, every waiting basket is refigured. Packing an order fixes it, and the customer pays by phone at pickup. The app takes no payments itself.

SPEC.md is the owner's brief, NOTES.md has the detailed rules, and AGENTS.md is for whoever changes the code.

## One order, from start to finish
You need Stet, and Node 22.15 or later. Start the server from this folder, with no data saved yet:

    ADMIN_EMAIL=owner@example.com ADMIN_PASSWORD=a-long-password stet run --watch

1. **Stock the shelf.** Open http://127.0.0.1:8081, and sign in with that address and password. You're the owner. On **Shelf**, press "Add the common staples".
2. **Join as a customer.** Open the same address in a private window, and press "Create an account". Enter amina@example.com, the name Amina and a password, and press "Join". The server prints its mail instead of sending it, so copy the code from the terminal, and press "Join" again.
3. **Send a list.** As Amina, type a limit of 420. Tap Maize flour, Cooking oil and Sugar, in that order, and press "Send to the shop". The smallest amounts cost KSh 180, and upgrades bring the basket to KSh 415.
4. **Have it refigured.** As the owner, open Amina's order on **Counter**, and press "Sold out" beside Maize flour 2 kg. Two packs of 1 kg cost more, so the sugar shrinks, and the basket comes to KSh 385. Amina's screen tells her of both changes.
5. **Pack it.** Tick each row, and press "Mark packed". Amina's screen reads "Ready for pickup", with KSh 385 to pay, and her letter is printed in the terminal.
6. **Take the payment.** Press "Paid and collected", which asks "Has Amina paid KSh 385?" Press "Yes, it's paid". **Counter** now shows KSh 385 under "Taken today", from 1 order.

| Item | She asks for | As it's sent | Once it's refigured |
|-|-|-|-|
| Maize flour | 500 g to 2 kg | 2 kg for KSh 160 | 2 × 1 kg for KSh 170 |
| Cooking oil | 250 ml to 1 L | 500 ml for KSh 170 | 500 ml for KSh 170 |
| Sugar | 250 g to 1 kg | 500 g for KSh 85 | 250 g for KSh 45 |
| **Total** | At most KSh 420 | **KSh 415** | **KSh 385** |

For a real shop, go to **Account**, and set its name, its M-Pesa till, the price of a carrier bag and how many new customers it takes a day. Invite shopkeepers from **People**, which is linked from there.

## Known limits
- A search in "Past orders" finds "165", but not "KSh 165" or a time.
- "Past orders" has only the latest 500 that ended, so canceled orders can push a paid one out. That order is still kept, and still counts in its day's takings.
- Only the list's screen says that a carrier bag didn't fit. The order's screen and the letter just leave it out.
- "Make owner" acts on one press, and doesn't ask first. Any owner can demote or disable any other.
- Each of a staple's prices has its own Save, so press it for every price that you change.
- With "One pack only" on, an amount that no single pack makes reads "Sold out", even if every size is in stock.
- In a window that's about 800 px wide, a shopkeeper's name overlaps "Account" in the top bar.

## If there are too few of a size
The app doesn't count stock. It only knows whether a size is sold out, so a basket may ask for 3 × 1 L when two are left. A packer who has too few can:
- **Press "Sold out" on that row.** The basket is refigured without that size, and the checklist says what to take out of the bag. Every other waiting order is refigured too. Once this bag is marked packed, switch the size back on from **Shelf**, so that what's left can go to an order that needs fewer.
- **Ask the customer** to lower the amount, or to switch "One pack only" on. Only they can change their list.
- **Cancel the order,** and say why.

"Mark packed" charges for the whole basket, whatever is ticked, so don't pack it short.

## If a name looks like an amount
No name is refused for its words. So someone can join as "Eve paid KSh 10?", and the shopkeeper is then asked "Has Eve paid KSh 10? paid KSh 610?" **The true total always comes last in that question.**

## If a staple becomes another product
**Add a new staple for it,** and take the old one off the shelf. The app can't know whether a new name means another product. So a renamed staple stays on everyone's list under its new name, with no "refigured" notice, and a packer's ticks for it stay too.

## If a stranger floods the shop
A stranger with many addresses, such as a+1@ and a+2@, can still use up a day's places, and keep three orders waiting on each account. They can do it again the next day, and keep the accounts that they have. Real newcomers are then told to ask at the counter, and those who already have an account can go on ordering. The shop can:
- **Invite real customers** from **People**. An invitation needs no place.
- **Disable the stranger's accounts** there, one at a time. That cancels their waiting orders, but doesn't give the places back.
- **Change "New customers a day"** on **Account**, which only an owner can. At 0 everyone needs an invitation. A higher number makes room today, for the stranger too.

## If an owner leaves
Disable or demote them on **People**. That withdraws every invitation for a shopkeeper or an owner that hasn't been accepted, whoever sent it, so invite again those whom you still want. Accounts that were already accepted stay, so **look through People after removing an owner,** and disable any shopkeeper or owner whom you don't know.

## What's proved, and what's only tested
A rule that's proved holds for every input, while a test tries only some. These commands check both:

    stet prove --thorough
    stet test --thorough --scripts    # This also needs Python 3, and Chromium.

The proofs cover what's figured, saved and sent, and not what the page draws or sends back. They trust Stet's store and its sign-in, and say nothing of a call that panics. They say what a call does if it succeeds. Where they also say that it's accepted, Stet may still turn it away first, as when an account has used up its changes for the day.

Below, an owner counts as a shopkeeper. The proofs on orders, people and privacy are about today's calls, so a new call needs claims of its own.

### The basket
A *choice* for an item is one to six packs that are in stock, in at most two sizes. It adds up to between the customer's two amounts, and is a single pack if they asked for that. An order's *quote* is the basket that its list gave when it was last saved.

These are proved for every shelf, list and limit:
- A basket never costs more than its limit, with its carrier bag counted.
- Items are covered in rank order, each by its cheapest choice. One is skipped only if it has no choice, or if the items above leave too little. Giving up every upgrade and the carrier bag wouldn't pay for it.
- A basket has a carrier bag, at the shop's price, exactly when one is wanted and on sale, some item is bought, and the limit pays for it once the items are covered.
- What's left upgrades the items in rank order, until the change can't buy a larger amount.
- Each item that's bought is a choice, at the shelf's prices and under its staple's own name, picture and measure.
- No other choice gives as much or more for less money. A tie goes to the fewest packs, and then to the larger ones, from the largest down.
- An advised limit is the lowest that covers every item in stock, or that pays for every upgrade, with any carrier bag counted.
- There's a "refigured" notice to give exactly when an item's packs or price, or the carrier bag or its price, differ from the quote.

It's only tested that advice is given at all, and what a notice says.

### What's saved
These are proved of every change that the server can make, and are also checked as each is saved:
- Only the customer can change their limit, note or list.
- A quote changes only as a waiting order's list is saved, and is then that list's basket.
- What's packed is the list's basket at that moment. Its contents, total and limit never change after that.
- No quote or packed basket is over its limit, or has a carrier bag that wasn't asked for. This is the only rule that's also checked of an earlier release's orders.
- An order is never erased or moved back, and its times are true. Only a shopkeeper can pack it, hand it over, or cancel it once it's packed.
- A new order's code isn't that of another that's waiting or packed.
- Only a shopkeeper can change the shelf, and a staple is never erased or given another measure.
- Only an owner can change the shop's details, such as its till number.
- The count of people who have joined changes only for today, in Nairobi. It goes up one at a time, and only while it's under the owner's number.

Finding the open orders that have a code is only tested. That only a shopkeeper can set someone else's name is checked on every save, and isn't proved.

### Orders and money
These are proved:
- Sending or changing a list saves that list, and a call about one order changes no other.
- The customer and the counter are sent an order's true basket, code, customer and reason for being canceled. That basket is the packed one if there is one, follows the shelf while it waits, and is otherwise the quote.
- The counter's list misses no order that's waiting or packed.
- "Mark packed" is accepted exactly when the order is waiting, its basket isn't empty, and the shopkeeper saw that basket and its note as they are now.
- A customer can always cancel a waiting order. A shopkeeper can always hand over a packed one, and cancel a waiting or packed one whose status is what they saw.
- The day's takings count each order that was collected since midnight in Nairobi once, at its packed total, and no other. "Past orders" is sent that total for a collected order, and nothing for a canceled one.
- Packing writes the customer one letter, with a line for each item, any carrier bag and the packed total. The shop's canceling saves its reason, and writes one letter that gives it.

So the customer, the letter, the counter and the takings all get the same total. These are only tested:
- A valid list is accepted, within the limits on how many one customer can send.
- "My orders" and "Past orders" have the right orders, in the right order.
- A letter has the right packs, prices and code, writes its amounts properly, and goes to the right address. It can arrive twice if the server stops while sending it.
- An unsent "ready for pickup" letter is dropped when its order ends. One that the relay is already taking may still arrive.

### The shop and its people
These are proved:
- Once a pack is marked sold out, no waiting basket has it. A change to its price, or to its staple's name, other sizes or place on the shelf, leaves it sold out.
- The carrier bag's price that an owner sends is the one that's saved, and that customers are sent.
- Joining takes one of today's places, and there's a place exactly when today's count is under the owner's number. The owner is sent the true count and number.
- Disabling someone cancels their waiting orders, with the reason "Your account has been disabled.", and changes no other. Enabling them changes none, and nor does a disabling that's refused.
- Only an owner can make someone a shopkeeper or an owner, apart from the owner that ADMIN_EMAIL adds.
- Disabling or demoting an owner withdraws each staff invitation that's found. No disabling or change of role withdraws any other.

These are only tested:
- The till number and a pack's price are saved as they're sent.
- An account and its place are saved together. A full day mails no code, and stops no invitation, sign-in or password reset. None of those takes a place.
- Someone who is disabled is locked out, gets a letter for each order, and has an order that's still on its way refused.
- Removing an owner is recognized as that, every staff invitation is found, and their links are then refused.

### Privacy
These are proved:
- A call can look inside a saved order only for its customer or a shopkeeper, and "My orders" has only the caller's.
- Other people's orders make no difference to what a customer is told as they open, change or cancel an order, or read the shelf, the shop's details or their account. That says nothing of how long a reply takes.

It's only tested that no other call gives away someone's order, and that only staff can use the counter, the takings and **People**.

### Everything else is only tested
- Page tests compare what the page shows with figures that were worked out by hand, and test/drawn_names.py reads where Chromium draws the text around a name.
- src/shop_model.tests compares generated days at the shop with a plain model, and src/ticks.tests does that for what a packer is told to take out.
- Other tests cover the rest of keeping the shelf and the accounts, the daily limit on saving, people acting at once, lost replies, crashes and restarts.
- Each test/before_*.py opens data that an earlier release saved. test/full_counter.py checks that the counter fetches 300 waiting orders, each of 30 staples in eight sizes, in under a second.

## Where things are
- share/ figures the basket. The server and the page both use it, so a customer's preview needs no network.
- src/ is the server. Start at state.stet, which has the data and lists its rules, and access.stet. The .tests files are the tests.
- site/ is the page, which starts in site/src/app.stet.
- test/ has the scripts that run the built server.

The page uses Stet's look, sortable, data_table, dialog, toasts, icons and relative_time. It leaves out range_slider, since a pack's sizes are a few uneven steps that each need a price beside them, and combobox, since picture tiles need no typing on a phone. It leaves out tabs so that both of the counter's queues are in view. A receipt is a plain list and not a data_table, since its order is the customer's ranking.

## Putting it online
Stet's pages are experimental.

For a hosting service, run `stet release --verify --target x86_64-linux-gnu` and then `stet deploy docker`, which adds a Dockerfile and out/backup. Ship everything in out/, and give it these settings. `stet doc DEPLOY BACKUPS` has the rest.
- HOST=0.0.0.0 serves other machines, and PORT is 8080 by default. HOSTS lists the names that people call it by, separated by commas, such as shop.example.com or a router's nas.lan or nas.fritz.box. The server refuses any other, apart from an address or a local name such as localhost.
- STET_BEHIND_PROXY=https says that a proxy in front of it handles TLS. With no proxy, as on a local network, set it to `none`. Passwords and cookies then travel unencrypted.
- DATA is the folder that it saves in, which has to be on a disk that lasts. After the first start, set DATA_THERE=1, so that it won't start empty if that disk is missing. Back it up with `out/backup --from FOLDER --to NEW_FOLDER`, and never with cp.
- ADMIN_EMAIL and ADMIN_PASSWORD add the owner. Use an address that's yours, since its mail can reset the password. If no owner can sign in, a new address adds another.
- SMTP is the mail relay's HOST:PORT, and SMTP_LOGIN is user:password@HOST if it needs a login. MAIL_FROM is the sender's address, and SITE_URL is where a mail's links lead. Without them nobody can join, and no customer is emailed.

## Upgrading
**Back up before you upgrade.** A release from before there were carrier bags can't read the orders that this one saves, so going back to one takes a backup (`stet doc STORE-MIGRATIONS.back`).

This release opens every earlier one's data, and doesn't apply newer rules to what has already happened:
- A list from before there was a "One pack only" switch has it on for every item, also under "Use this list again". One from before there were carrier bags asks for none.
- A shop that had no number of new customers a day starts at 50, and the accounts that it already has don't count.
- Disabling someone didn't always cancel their waiting orders. An account that was disabled back then still has them, until it's enabled and disabled again.
- Removing an owner didn't always withdraw the staff invitations. If one was removed back then, look through **People** once.
