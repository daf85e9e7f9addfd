# Notes

## Open questions
SPEC.md leaves these open. Each has the answer that the service gives today.

- **Which shipment gets the allowance first?** Those that have arrived, then those at sea, then those still open, and within each by arrival date and then by the consignment's age. So a box that can still be repacked is never cleared at the cost of one that can't.
- **Does a shipment that's over a limit use up allowance?** Yes: its whole value, and one shipment. If customs doesn't count a shipment on which duty was paid, the service is too strict.
- **Is a quantity limit for a shipment or for a year?** For one shipment, over all its boxes.
- **What is a kind?** The sender's own word, compared without case or outer spaces. "shoe" and "shoes" are two kinds, so the specialist still has to read the declarations.
- **What if the year's shipments are used up?** The suggestion is to hold everything. Nothing then travels, so no shipment is counted.
- **Which exchange rate applies?** The specialist's current one, until the consignment is marked as arrived. It then keeps the rates of that moment.
- **Who is a sender?** An account. Anyone may sign up, and nothing stops one person from having two, or knows what they sent with another forwarder.

## Rules that must always hold
1. My boxes in one consignment count as one shipment, in exactly one year: the year it arrives.
2. If I follow a suggestion, my shipment is within every limit.
3. A suggestion never changes a value that I declared, and never loses or adds an item.
4. A suggestion never splits a set, even one that's packed in several boxes.
5. Nothing is held back that could have gone, or to make room for something that matters less to me.
6. Only I can change my boxes, nobody can once they've sailed, and no other sender can see them.
7. Only the customs specialist sets limits, exchange rates and arrivals.
