# Notes

## Rules that must always hold
1. My boxes in one consignment count as one shipment, in exactly one year: the year it arrives.
2. If I follow a suggestion, my shipment is within every limit. After I book a plan, all my open shipments are.
3. A suggestion or a plan never changes a value that I declared, loses or adds an item, or splits a set, even one that's packed in several boxes.
4. A suggestion holds nothing that could have gone. A plan leaves nothing that could go on a consignment that it may use, unless it or part of its set is in a loose box that isn't ready. Neither keeps something back to make room for what matters less to me.
5. Earlier shipments that have sailed, or are within their limits, keep what they use. But I'm never told to hold something for want of allowance that's taken by an earlier shipment of mine which is still open and over a limit.
6. If my open shipment is over a limit, I get either a suggestion or a pointer to a shipment of mine that has one.
7. A loose box that isn't ready uses none of my allowance. No plan books anything from it, and booking a plan leaves it untouched.
8. A plan never books a ship whose arrival date has passed.
9. Names that differ only in case, extra spaces, invisible characters or curly quotes are one kind or set.
10. Only I can change my boxes, nobody can once they've sailed, and nothing that another sender is told depends on them.
11. Only the customs specialist sets limits, exchange rates and arrivals, or reads others' boxes. One who has been replaced does none of that.
12. No ship becomes arrived without the specialist stating the date.

## Other rules

### Accounts and requests
- Nothing stops one person from having two accounts, each with its own allowance, or knows what they sent with another forwarder. No route disables an account or changes a password.
- A replaced specialist's account becomes an ordinary sender's, with the same password, sessions and boxes.
- A write that repeats an `idempotency-key` within a day isn't done again. It gets the first reply, or 409 `already_done` if that was over 8 KiB. An account may use 4,000 keys a day, and then gets 429 for a new one.
- A page of the specialist's list of senders ends once their boxes, on any consignment, list 10,000 items.

### Boxes and names
- A box lists 1 to 200 items, of up to 10,000 pieces each, and is worth at most 1,000,000,000 in its own currency. A value is above zero, with up to three decimal places. `ready` has to be true or false, so null gets 400.
- A box's currency needs a rate, except PHP. A rate is at most 1,000 pesos, with up to six decimal places. Each piece is converted by itself and rounded up to the centavo, so splitting a box never changes a total.
- A kind, a set or a consignment has a name of up to 40 characters. A description or a recipient has up to 200.
- Names are saved and shown as typed, except that `excesses` gives a kind in the form that's compared, in lower case and with straight quotes.
- The invisible characters are Unicode's default ignorable ones, and the control characters that aren't spaces. A tab, a line break and the blank U+2800 count as spaces. The curly quotes are ‘, ’, “ and ”.
- What the quota refuses gets 409 `too_many_boxes` or `too_many_items`. A plan that's too large for it is still shown.

### Limits and consignments
- Shipments that have arrived get the allowance first, then those at sea, then those still open, and within each by arrival date and then by the consignment's age. So a box that can still be repacked is never cleared at the cost of one that can't.
- A shipment that's over a limit still uses its whole value, and one shipment.
- A year before any limits gets 409 `no_limits`. Limits can be overwritten, but not removed. Corrected ones apply to the whole year, so a shipment that has arrived and was cleared can later show as over.
- If limits that were saved earlier now list a kind twice, they're shown as entered, and the smaller quantity applies.
- An arrival is a date in the Philippines. A consignment that's overdue takes boxes by hand, and they count in the year of its estimate until the specialist changes that.
- A new consignment is open. The specialist may then set any stage, to undo a mistake. Reopening one lets its boxes change again.
- A change to `arrived` that gives no date gets 400 `bad_request`, with `field` set to `arrival`. The estimate's own date will do.
- Correcting the date of a consignment that stays `arrived` never changes its rates, even back to the date of an arrival that was undone.
- A ship gets back only the rates of its last arrival. If one request both undoes that and changes the date, the date from before the request is the one that brings them back. A currency that it had no rate for keeps the current one, as all do if an earlier release undid the arrival.

### Suggestions and plans
- Items take turns by priority, then the dearest first, then in the order they were declared, older boxes first. A set ranks by its most important item, and then by its whole value. Nothing searches for the fullest possible load.
- A suggestion may hold part of an item's quantity, unless the item is in a set. If the year's shipments are used up, it holds everything, and no shipment is then counted.
- Following a suggestion makes a loose box for each box that something is held from, and a box that's held whole keeps its id. So a set that's held from several boxes stays in several, and may be booked by hand a box at a time, with no warning.
- Following gets 409 `out_of_date` if it has been done already, what should be held has changed, or the shipment now waits. A sender who refills a box to just what it had gets the same suggestion, and may follow it again.
- A plan uses only consignments whose year has limits, the older first if two arrive together. Joining one of the sender's own shipments starts no new one.
- Something fits if, counting what's booked and planned so far, that shipment keeps to its quantity limits, and its whole year, later shipments included, keeps to the yearly value and the number of shipments.
- A plan's `settle_first` names the first open shipment that's over a limit, by year and then in that year's order, whatever the options are. A shipment in a year with no limits isn't over any.
- A plan's option that's empty in a query is a bad one. One that's null in a body is left out.
- Booking a plan makes all of its sender's earlier plans out of date, even if the boxes are taken off again. Otherwise an id holds so long as the same items go from the same boxes on the same consignments, in the same order.
- A plan that needs more than a request's 256 MiB gets 507. A full quota of the longest items, each divided ten ways, still fits. Fewer `new_shipments` make a plan shorter.
