# Notes

## Rules that must always hold
### The basket
A *choice* is one to six packs of a staple, in at most two sizes, none sold out. Its amount and price are the sums of its packs'. It *suits* an item if its amount is from the smallest to the preferred, and, with "One pack only" on, if it's a single pack.
- A basket never costs more than its limit, with its carrier bag counted.
- No item is upgraded while any choice that suits a skipped one could be afforded, even by undoing every upgrade.
- Items are covered in rank order, each by its cheapest choice that suits. One is skipped only if it has none, or if the items above it leave too little.
- What's left, after any carrier bag, upgrades items in rank order, each to the largest amount that suits and that it pays for.
- Nobody overpays for an item: no other choice that suits gives as much or more for less money.
- Nobody gets anything but a choice that suits.
- Nobody pays for a carrier bag that they didn't ask for.
- Until it's packed, a basket follows the shelf and the carrier bag's price as they are now.

### An order
- Only the customer can ever change their limit, their note or their list, including "One pack only" and asking for a carrier bag.
- An order has the same total on its receipt, in its letter, at the counter and in the takings.
- The amount that a shopkeeper is asked to confirm reads as the order's total, whatever the customer is called. No person's name changes how the text around it reads, on any screen.
- Once an order is packed, its sizes, counts, carrier bag, total and limit are fixed, and only a shopkeeper can cancel it.
- What's packed is the basket that the list, the shelf and the carrier bag's price give at that moment, and that the shopkeeper was looking at, down to each item's name, sizes and counts, and the carrier bag and its price.
- The packer is only told to take out packs that the basket doesn't need.
- An order's quote, which "refigured" is told from, is the basket that its list gave when the customer last saved it. Nothing else changes it.
- An order goes from waiting to packed to collected, or is canceled on the way. It never goes back, and is never erased.
- A new order's code, which goes on its bag, isn't that of any other that's waiting or packed.
- An order's times are when it was really placed, and when it really got its status.

### Joining and disabling
- Nobody joins by themselves once the day's number of new customers has been reached, even if several try at once or the server restarts.
- Disabling someone leaves them no waiting order, even one sent at that moment. It changes no packed order, and nobody else's.
- Once an owner has been disabled or demoted, no staff invitation from before then can be used, even one sent at that moment.

### Who may see and do what
- **A visitor** sees the shop's details, and can sign in, or join while the day has a place.
- **A customer** sees the shelf and their own orders, and nobody else's. They can send a list, and change or cancel it until it's packed.
- **A shopkeeper** also sees every order, keeps the shelf, and marks orders packed, collected or canceled. They see everyone's email address, and can invite and disable customers. Nobody else can.
- **The owner** is a shopkeeper who also gives out roles and sets the shop's details. Nobody else can change the till number that customers pay, the carrier bag's price, or the number of new customers a day.

## Other rules
- Prices and limits are whole shillings.
- A list names each staple once, and each is one line with one price.
- Of the choices with the same amount, an item gets the cheapest, then the one with the fewest packs, then the one with the larger packs, comparing from the largest down.
- "One pack only" starts off for a newly added item, and switching it leaves the two amounts alone. It's on for every item in a list from before there was a switch, also under "Use this list again".
- The amounts on offer are one to six times each pack size, up to 1,000 kg, 1,000 L or a million pieces, and the two that are already on the list. Each has the price of the cheapest choice that makes exactly that, or else "sold out". With "One pack only" on, they're the pack sizes, and an amount on the list that isn't one reads "not sold".
- The example basket that a visitor can try has one pack of each staple.
- Packs are written largest first, as in "2 kg + 3 × 500 g". Text never wraps inside "3 × 500 g" or "500 g", on a page or in a letter.
- An item reads "Preferred size" if it gets its preferred amount, and "Smaller amount" if it gets less.
- The "refigured" notice is given whenever an item's packs or its price differ from its quote, even if its amount is the same, or the carrier bag or its price does. It never wraps between "KSh" and a figure.
- If an item is too dear but a lower one fits, the dear one is skipped and the lower one is bought.
- A price is held only from packing. Until then a new price refigures the basket, as a sold-out pack does.
- Renaming a staple renames it in waiting baskets, with no "refigured" notice.
- If the shelf changes as a customer presses Send, they aren't stopped or told. The order's screen shows the basket that was saved.
- If no choice makes the smallest amount, a larger one up to the preferred covers the item. If a larger amount costs no more than a smaller one, the larger is used.
- A customer can have three orders waiting, each of up to 30 items, and can send ten in any 24 hours. A new order has to buy something, but a waiting one may be left with an empty basket. That can't be packed, and waits until stock returns or someone cancels it.
- No name is refused for its words, its script or its direction. It's saved as typed, and shown without any invisible direction controls, with a space for a line break. A right-to-left name is drawn right to left, in its place in the sentence.
- An account can save 5,000 changes of any kind in a day.
- An order that's canceled before it's packed shows its quote.
- The page advises the limit that would cover a list, or pay for every upgrade, only if that's a limit that can be set, which is up to KSh 100,000.
- The day's takings run from midnight in Nairobi, and count an order when it's collected.
- The shop sees today's takings, and the latest 500 orders that ended, including those that customers canceled. Older ones are kept, but no list at the counter has them.
- A customer is emailed when their order is packed or the shop cancels it. If "ready for pickup" hasn't gone by the time that the order is collected or canceled, it's dropped. A basket that's refigured or left empty shows on their screen, and sends no email.
- The checklist has a row for each size, and a tick means that that many are in the bag. If the basket then needs more, the row shows unticked. If it needs fewer, the row stays ticked, and the packer is told to take out the difference. Unticking a row means that none are in the bag.
- A new name or picture changes no tick, and asks for nothing to be taken out. While a staple is on the order's list, its row and any warning use its current name. Once it's off the list, a warning uses the name that it was ticked under.
- A packer's ticks are kept on their own device, until they sign out. A colleague doesn't see them.
- In the searches on "New list", "Shelf" and "Counter", spaces at either end don't count, and several in a row count as one, both in what's typed and in the name. Spaces alone show everything.
- On a screen as narrow as 320 px, a price that's being edited shows in full, up to 100,000, with its size and its buttons in view and no sideways scrolling.
- A staple is taken off the shelf, and never erased. Whether it's sold by weight, by volume or by the piece never changes, since lists rely on that.

### A carrier bag
- The owner sets "Carrier bag price" under "Your shop", from 1 to 500 whole shillings, or blank for no bags. It starts blank, and is as public as the shop's other details.
- A list has a switch, such as "Add a carrier bag (KSh 20)". It starts off, also in older lists, and "Use this list again" keeps it. While the price is blank, it shows only on a list that has it on, as "Add a carrier bag (none today)".
- With it on, a basket gets one bag if there's a price, some item is bought, and the limit still pays for the bag once the items are covered. Upgrades give way to it, and no item is ever dropped to pay for it.
- If the bag is left out for want of money, the list says "The carrier bag doesn't fit within your limit." The switch stays on, so the bag comes back if it fits later.
- A limit that's advised for a list that asks for a bag pays for the bag too, and the advice says so.
- The bag is the last line of the receipt and of the letter, as "Carrier bag: KSh 20". The receipt's bar has a part for it, called "Bag".
- If the bag differs from the quote's, the "refigured" notice ends with "Carrier bag is now KSh 30, instead of KSh 20.", "Carrier bag is no longer in the basket." or "Carrier bag is now in the basket: KSh 20."
- Above the checklist of a basket that has one, the packer reads "Pack this in a carrier bag."

### New customers a day
- The owner sets "New customers a day" under "Your shop", to a whole number from 0 to 1,000. It starts at 50, also in a shop that was already running. Only an owner sees it, and how many have joined today.
- It's the most people who can join by themselves between one midnight in Nairobi and the next. A join counts when the account is made, and not when its code is mailed. Disabling an account doesn't give its place back, and accounts from before there was a number don't count.
- Once the day is full, joining is refused with "We can't take more new customers today. Ask at the counter for an invitation.", even for someone who holds a code. No code is mailed and no account is made.
- At 0, a visitor reads "Ask at the counter for an invitation." in place of "Create an account", and a join is refused with those words.
- A new number takes effect at once, and does nothing to those who have already joined.
- Invitations, signing in and resetting a password never count, and are never stopped by it.

### Disabling an account
- Disabling someone cancels each of their waiting orders, as if that shopkeeper had canceled it with the reason "Your account has been disabled.", including the letter. Their packed orders can still be handed over or canceled.
- If they have waiting orders when Disable is pressed, the page asks first, as in "Disable Otieno and cancel 2 waiting orders?" One that they send while it's asking is canceled too.
- If the disabling is refused, nothing is canceled. Enabling them again brings no order back.
- An account that was disabled before disabling canceled orders keeps them, unless it's disabled again.

### Removing an owner
- Disabling or demoting an owner withdraws every unaccepted invitation for a shopkeeper or an owner, whoever sent it, as "Delete" does. That goes by the invitation's role at that moment, and includes one that's disabled. Customers' invitations stay, and so do accounts that were accepted.
- Nothing is withdrawn if the change is refused, or if that owner is only invited. Demoting or disabling an owner who is already disabled does withdraw them.
- Enabling or promoting them again brings none back, but the same address can be invited afresh.
- On "People", an owner reads "Disabling or demoting an owner withdraws all staff invitations."
- An owner who was removed before this rule left the invitations as they were.
