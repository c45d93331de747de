# Notes

## Open questions
The brief is silent on these. Each says what the app does until the owner decides otherwise.

1. **Can the customer change the limit after packing?** No. The basket is fixed by then, so a new limit could only be ignored or broken.
2. **Can an item be more than one pack?** No. A list names each staple once and gets one pack of it, so two 1 kg packs never stand in for a sold-out 2 kg.
3. **What if a high-ranked item is too dear, but a lower one fits?** The dear one is skipped, and the lower one is bought.
4. **Is a price held from the moment of ordering?** No, only from packing. Until then a new price refigures the basket, as a sold-out pack does.
5. **Can a packed order be canceled?** Only by a shopkeeper, as when nobody comes for it.
6. **Should a customer be told that an item on their waiting list was renamed?** They aren't, since that's usually a spelling. So if "Sugar" is renamed "Brown sugar", they get brown sugar with no notice. It could count as refiguring.
7. **Should a customer be told if the shelf changes as they press Send?** They aren't. The order's screen shows the basket that was saved, which may lack an item that the preview had, with no "refigured" notice. Sending could stop once instead, as "Mark packed" does.
8. **Should a customer be emailed when their basket is refigured, or left empty?** They aren't. An empty one can't be packed, and waits until stock returns or someone cancels it.
9. **Should anyone be able to join?** They can, and the caps are per account. So one person with many addresses, such as a+1@ and a+2@, can put 1,800 orders an hour on the counter, and in time fill the server. Disabling an account leaves its orders, which have to be canceled one by one. Setting `anyone_may_join` to false has staff invite each customer instead.
10. **How far back should the shop see its sales?** It sees today's takings, and the latest 500 orders that ended, including those that customers canceled. Older ones are kept, but no list at the counter has them.

## Rules that must always hold
### The basket
- A basket never costs more than its limit.
- No item is upgraded while a skipped one could still be afforded, even by undoing every upgrade.
- Items are covered in rank order. One is skipped only if the shop has no size that suits, or if the items above it leave too little.
- What's left upgrades items in rank order, each to the largest size that it pays for.
- Nobody gets a pack that's sold out, smaller than their smallest size, or larger than their preferred one.
- Until it's packed, a basket follows the shelf as it is now.

### An order
- Only the customer can ever change their limit, their list or their note.
- Once an order is packed, its contents and total are fixed.
- What's packed is the basket that the list and the shelf give at that moment, and that the shopkeeper was looking at, down to each item's name.
- An order's quote, which "refigured" is told from, is the basket that its list gave when the customer last saved it. Nothing else changes it.
- An order goes from waiting to packed to collected, or is canceled on the way. It never goes back, and is never erased.
- A new order's code, which goes on its bag, isn't that of any other that's waiting or packed.
- An order's times are when it was really placed, and when it really got its status.

### Who may see and do what
- **A visitor** sees the shop's details, and can join or sign in.
- **A customer** sees the shelf and their own orders, and nobody else's. They can send a list, and change or cancel it until it's packed.
- **A shopkeeper** also sees every order, keeps the shelf, and marks orders packed, collected or canceled. They see everyone's email address, and can invite and disable customers. Nobody else can.
- **The owner** is a shopkeeper who also gives out roles and sets the shop's details. Nobody else can change the till number that customers pay.

## Other rules
- Prices and limits are whole shillings.
- If the smallest size is sold out, a larger one up to the preferred size covers the item. If a larger pack costs no more than a smaller one, the larger is used.
- A customer can have three orders waiting, each of up to 30 items, and can send ten in any 24 hours. A new order has to buy something, but a waiting one may be left with an empty basket.
- An account can save 5,000 changes of any kind in a day.
- An order that's canceled before it's packed shows its quote.
- The page advises the limit that would cover a list, or pay for every upgrade, only if that's a limit that can be set, which is up to KSh 100,000.
- The day's takings run from midnight in Nairobi, and count an order when it's collected.
- A customer is emailed when their order is packed or the shop cancels it. If "ready for pickup" hasn't gone by the time that the order is collected or canceled, it's dropped. A refigured basket shows on their screen, and sends no email.
- A packer's ticks are kept on their own device, until they sign out. A colleague doesn't see them.
- A staple is taken off the shelf, and never erased. Whether it's sold by weight, by volume or by the piece never changes, since lists rely on that.
