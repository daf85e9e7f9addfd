# Notes

## Open questions
None.

## Rules that must always hold
1. My boxes in one consignment count as one shipment, in exactly one year: the year it arrives.
2. If I follow a suggestion, my shipment is within every limit.
3. A suggestion never changes a value that I declared, and never loses or adds an item.
4. A suggestion never splits a set, even one that's packed in several boxes.
5. Nothing is held back that could have gone, or to make room for something that matters less to me. Earlier shipments that have sailed, or are within their limits, keep what they use. But I'm never told to hold something for want of allowance that's taken by an earlier shipment of mine which is still open and over a limit.
6. Only I can change my boxes, nobody can once they've sailed, and nothing that another sender is told depends on them.
7. Only the customs specialist sets limits, exchange rates and arrivals.
8. If my open shipment is over a limit, I get either a suggestion or a pointer to a shipment of mine that has one.
9. No ship becomes arrived without the specialist stating the date.
10. After I book a plan, none of my open shipments is over any limit.
11. A plan never changes a declared value, loses or adds an item, or splits a set.
12. Nothing stays that could still be added to a consignment that the plan may use, unless it or part of its set is in a loose box that isn't ready. Nothing stays to make room for something that matters less.
13. A plan never books anything from a box that isn't ready, and booking a plan leaves that box untouched.
14. A loose box that isn't ready uses none of my allowance.
15. Names that differ only in case, extra spaces, invisible characters or curly quotes are one kind or set.
16. A plan never books a ship whose arrival date has passed.
17. Once a specialist is replaced, only the new one sets limits, rates and arrivals, or reads others' boxes.

## Other rules
- A sender is an account, and anyone may sign up. No route disables an account or changes a password. Nothing stops one person from having two, each with its own allowance and quota, or knows what they sent with another forwarder.
- A replaced specialist's account becomes an ordinary sender's, with the same password, sessions and boxes.
- A box's `ready` has to be true or false, so null gets 400 too. Boxes that were saved before it existed are ready.
- Shipments that have arrived get the allowance first, then those at sea, then those still open, and within each by arrival date and then by the consignment's age. So a box that can still be repacked is never cleared at the cost of one that can't.
- A shipment that's over a limit still uses its whole value, and one shipment.
- A quantity limit is for one shipment, over all its boxes.
- A kind is the sender's own word. Names are saved and shown as typed, except that `excesses` gives a kind in the form that's compared, in lower case and with straight quotes.
- The invisible characters are Unicode's default ignorable ones, and the control characters that aren't spaces. A tab, a line break and the blank U+2800 count as spaces.
- A year's limits stay in force until a later year has its own. A year before any limits gets 409 `no_limits`.
- Corrected limits apply to the whole year, so a shipment that has arrived and was cleared can later show as over. Limits can be overwritten, but not removed.
- Limits that list a kind twice are refused. If limits that were saved earlier now do, they're shown as entered, and the smaller quantity applies.
- The year comes only from the arrival date that the specialist enters, which is the date in the Philippines. An overdue ship doesn't move by itself.
- A request that takes a consignment to `arrived` from another stage has to give `arrival`, and the estimate's own date will do. Without it, it gets 400 `bad_request` with `field` set to `arrival`, and nothing changes. No other change needs a date.
- A new consignment is open. The specialist may then set any stage, to undo a mistake. Reopening one lets its boxes change again.
- Correcting the date of a consignment that stays `arrived` never changes its rates, even back to the date of an arrival that was undone. If one request both undoes an arrival and changes the date, the date from before that request is the one that brings its rates back. Arrivals that were undone under an earlier release have no rates to get back.
- A box's currency needs a rate, except PHP. Each piece is converted by itself and rounded up to the centavo, so splitting a box never changes a total.
- A suggestion keeps items by priority, then the dearest first, then in the order they were declared. It may hold part of an item's quantity, unless the item is in a set. It doesn't search for the fullest possible load.
- If the year's shipments are used up, a suggestion holds everything. Nothing then travels, so no shipment is counted.
- A set is the items of one shipment with the same `set` name, compared as kinds are. It ranks by its most important item, and then by its whole value.
- A shipment that has sailed is still checked, but gets no suggestion.
- An open shipment waits if it exceeds the yearly value or the number of shipments, and an open shipment ahead of it in its sender's year is over any limit. It's still checked, but gets no suggestion, and `settle_first` names the consignment of the first such shipment. Following any suggestion for it gets 409 `out_of_date`. A shipment that exceeds only quantities doesn't wait.
- Following a suggestion moves what's held from each box into a box with the same recipient and `ready`, on no consignment. A box that's held whole keeps its id. The sender books those later. A set that's held from several boxes stays in several, and may be booked a box at a time, with no warning.
- If what should be held has changed since the sender saw the suggestion, or it has been followed already, following it gets 409 `out_of_date`. A sender who refills a box to just what it had gets the same suggestion, and may follow it again.
- A plan may use any open consignment whose year has limits and that isn't overdue, and values loose boxes at the current rates. What's already booked never moves. What's on an overdue ship still counts in the year of its estimate, and may have to be settled first.
- In a plan, items take turns in the order that a suggestion keeps them, older boxes first on ties. Each piece goes on the earliest-arriving consignment where it fits, the older on ties. It doesn't search for the fullest possible plan.
- Loose items with the same set name are one set, even across boxes. It all goes on one consignment, or all stays. If part of it is in a box that isn't ready, it stays whole, even if it's too large, and keeps no room.
- Something fits if, counting what's booked and planned so far, that shipment keeps to its quantity limits, and its whole year, later shipments included, keeps to the yearly value and the number of shipments.
- What stays is `not_ready` if it or part of its set is in a loose box that isn't ready. Anything else is `too_large` if one piece, or its whole set, exceeds the yearly value or a quantity limit by itself, under the limits of the latest year that has its own. Otherwise it's `no_room`, as it is when no limits are entered at all.
- A plan's `settle_first` names the first open shipment that's over a limit, by year and then in that year's order, whatever the options are. A shipment in a year with no limits isn't over any.
- A plan that needs more than a request's 256 MiB gets 507. A full quota of the longest items, each divided ten ways, still fits. Fewer `new_shipments` make a plan shorter.
- A plan's option that's empty in a query is a bad one. One that's null in a body is left out.
- Booking a plan saves all of it or nothing. A box's first booked part keeps its id, what stays of it becomes one new loose box, and a box with nothing booked is untouched.
- Booking gets 409 `out_of_date` if the plan would now book anything differently, or its sender has booked it or any other since, even if the boxes were taken off again. Those then get a plan with a new id. A change to a rate, a date, a recipient, `ready` or what stays doesn't matter, so long as the same items go from the same boxes on the same consignments, in the same order.
- A box lists 1 to 200 items, of up to 10,000 pieces each, and is worth at most 1,000,000,000 in its own currency. A value is above zero, with up to three decimal places. A rate is at most 1,000 pesos, with up to six.
- A kind, a set or a consignment has a name of up to 40 characters. A description or a recipient has up to 200.
- A sender may keep 1,000 boxes that list 10,000 items, counting past years', which can't be deleted. Following a suggestion or booking a plan may go over that. They then can't add a box or an item, but can make any other change until they're over twice the quota. A plan that would leave them over twice the quota is shown, but booking it gets 409 `too_many_boxes` or `too_many_items`.
- A page of the specialist's list of senders ends once their boxes, on any consignment, list 10,000 items.
- A write that repeats an `idempotency-key` within a day isn't done again. It gets the first reply, or 409 `already_done` if that was over 8 KiB. An account may use 4,000 keys a day, and then gets 429 for a new one.
