# Notes
These are the rules that must always hold, and then the others that SPEC.md and README.md don't give.

## Rules that must always hold
### The basket
A *choice* is one to six packs of a staple, in at most two sizes, none sold out. Its amount and price are the sums of its packs'. It *suits* an item if its amount is from the smallest to the preferred, and, with "One pack only" on, if it's a single pack.
- A basket never costs more than its limit, with its carrier bag counted. Nobody pays for a carrier bag that they didn't ask for.
- No item is upgraded while any choice that suits a skipped one could be afforded, even by undoing every upgrade.
- Items are covered in rank order, each by its cheapest choice that suits. One is skipped only if it has none, or if the items above it leave too little.
- What's left, after any carrier bag, upgrades items in rank order, each to the largest amount that suits and that it pays for.
- Nobody gets anything but a choice that suits, and no other that suits gives as much or more for less money.
- Until it's packed, a basket follows the shelf and the carrier bag's price as they are now.

### An order
- Only the customer can ever change their limit, their note or their list, including "One pack only" and asking for a carrier bag.
- An order has the same total on its receipt, in its letter, at the counter and in the takings.
- The amount that a shopkeeper is asked to confirm reads as the order's total, whatever the customer is called. No person's name changes how the text around it reads, on any screen.
- Once an order is packed, its sizes, counts, carrier bag, total and limit are fixed, and only a shopkeeper can cancel it.
- What's packed is the basket that the list, the shelf and the carrier bag's price give at that moment, and that the shopkeeper was looking at, down to each item's name, sizes and counts, and the carrier bag and its price.
- The packer is only told to take out packs that the basket doesn't need.
- An order's quote, which "refigured" is told from, is the basket that its list gave when the customer last saved it. Nothing else changes it.
- An order goes from waiting to packed to collected, or is canceled on the way. It never goes back, and is never erased.
- A new order's code, which goes on its bag, isn't that of any other that's waiting or packed.
- An order's times are when it was really placed, and when it really got its status.

### Joining and disabling
- Nobody joins by themselves once the day's number of new customers has been reached, even if they hold a code, several try at once or the server restarts.
- Disabling someone leaves them no waiting order, even one sent at that moment. It changes no packed order, and nobody else's.
- Once an owner has been disabled or demoted, no staff invitation from before then can be used, even one sent at that moment.

### Who may see and do what
- **A visitor** sees the shop's details, and can sign in, or join while the day has a place.
- **A customer** sees the shelf and their own orders, and nobody else's. They can send a list, and change or cancel it until it's packed.
- **A shopkeeper** also sees every order, keeps the shelf, and marks orders packed, collected or canceled. They see everyone's email address, and can invite and disable customers. Nobody else can.
- **The owner** is a shopkeeper who also gives out roles and sets the shop's details. Nobody else can change the till number that customers pay, the carrier bag's price, or the number of new customers a day.

## Other rules
### Lists
- Prices and limits are whole shillings. A limit is up to KSh 100,000, and a higher one is never advised.
- A list names up to 30 staples, each once, and each is one line with one price.
- "One pack only" starts off for a new item, and switching it leaves the two amounts alone.
- The amounts on offer are one to six times each pack size, up to 1,000 kg, 1,000 L or a million pieces, and the two that are already on the list. Each has the price of the cheapest choice that makes exactly that, or else "sold out". With "One pack only" on, they're the pack sizes, and an amount on the list that isn't one reads "not sold".
- An item reads "Preferred size" if it gets its preferred amount, and "Smaller amount" if it gets less.
- The example basket that a visitor can try has one pack of each staple.

### Orders
- A customer can have three orders waiting, and can send ten in any 24 hours. An account can save 5,000 changes of any kind in a day.
- A new order has to buy something, but a waiting one may be left with an empty basket. It then waits until stock returns or someone cancels it.
- If the shelf changes as a customer presses Send, they aren't stopped or told. The order's screen shows the basket that was saved.
- A customer is only emailed when their order is packed or the shop cancels it, and not when its basket is refigured or left empty.

### A carrier bag
- The owner sets "Carrier bag price" from 1 to 500, or leaves it blank for no bags, as it starts. It's as public as the shop's other details.
- A list has a switch, such as "Add a carrier bag (KSh 20)", which starts off and is kept by "Use this list again". While the price is blank, it shows only on a list that has it on, as "Add a carrier bag (none today)".
- If the bag is left out for want of money, the list says "The carrier bag doesn't fit within your limit." The switch stays on, so the bag comes back if it fits later. Advice that counts the bag says so.
- The bag is the last line of the receipt and of the letter, as "Carrier bag: KSh 20", and is "Bag" in the receipt's bar. The packer reads "Pack this in a carrier bag." above the checklist.
- If the bag differs from the quote's, the "refigured" notice ends with "Carrier bag is now KSh 30, instead of KSh 20.", "Carrier bag is no longer in the basket." or "Carrier bag is now in the basket: KSh 20."

### A packer's ticks
- The checklist has a row for each size, and a tick means that that many have been put in. If the basket then needs more, the row shows unticked. If it needs fewer, the row stays ticked, and the packer is told to take out the difference. Unticking a row means that none are in.
- A new name or picture changes no tick. A row and its warning use the staple's current name while it's on the list, and after that the name that it was ticked under.
- Ticks are kept on the packer's own device until they sign out, and a colleague doesn't see them.

### Joining
- "New customers a day" is a whole number from 0 to 1,000, and starts at 50. Only an owner sees it, and how many have joined today. A new number takes effect at once, and does nothing to those who have joined.
- A join counts when the account is made, and not when its code is mailed. On a full day it's refused with "We can't take more new customers today. Ask at the counter for an invitation." At 0 it's refused with just that last sentence, which a visitor also reads in place of "Create an account".

### Disabling and demoting
- Disabling cancels each waiting order as if that shopkeeper had, and leaves packed ones to be handed over or canceled. If there are waiting orders, the page asks first, as in "Disable Otieno and cancel 2 waiting orders?" One that's sent while it's asking is canceled too.
- Removing an owner withdraws invitations as "Delete" does. That goes by each one's role at that moment, includes one that's disabled, and leaves customers' alone. It happens even if the owner is already disabled, but not if they're only invited or the change is refused. On "People", an owner reads "Disabling or demoting an owner withdraws all staff invitations."
- Enabling or promoting someone again brings back no order or invitation, but the same address can be invited afresh.

### On the screen
- Packs are written largest first, as in "2 kg + 3 × 500 g". Text never wraps inside "3 × 500 g" or "500 g", on a page or in a letter, nor between "KSh" and a figure in a "refigured" notice.
- No name is refused for its script or its direction. It's saved as typed, and shown without any invisible direction controls, with a space for a line break. A right-to-left name is drawn right to left, in its place in the sentence.
- In the searches on "New list", "Shelf" and "Counter", spaces at either end don't count, and several in a row count as one, both in what's typed and in the name. Spaces alone show everything.
- On a screen as narrow as 320 px, a price that's being edited shows in full, up to 100,000, with its size and its buttons in view and no sideways scrolling.
