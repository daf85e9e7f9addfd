# Reviews

## 2027-01-08, at 204fdf3

One small bug, and none in plans or `ready`.

The cases below use limits from 2027 of 150,000 pesos, 3 shipments, 12 of a kind and 2 of `phone`. Boxes are in USD, at 50 pesos.

### Bug: some invisible characters make a different kind or set
- **Input:** a box on an open consignment has 2 of the kind `"phone"` and 10 of the kind `"phone\u007f"`, all at 100. The control character U+0001 and the blank U+2800 do the same as U+007F.
- **Right answer:** the shipment is over, with 12 phones declared and 2 allowed, as it is with U+200B. Refusing the name would do too. README.md and NOTES.md say that invisible characters in a kind are ignored, and a specialist who reads the kinds may see no difference.
- **What it did:** the box got 201, and the shipment has `within_limits` true and no `excesses`.
- **Sets too:** a box has 1 `computer` at 2,000 in the set `"pc"`, and 1 `monitor` at 1,500 in the set `"pc\u007f"`. The suggestion should hold both, by rule 4. It holds only the monitor.

### For the owner to decide
These follow the tickets or the notes, but could hurt a sender.
1. **A plan prefers an overdue ship, and counts it in a year that's over.** On 2027-01-08, 2026 has limits too, and a ship that was due on 2026-12-20 is still open. A sender has a fridge at 2,900 on March's ship, and a loose TV at 2,900. The plan books the TV on the overdue ship, against 2026's allowance. Once that ship sails with its real date, 2027-02-10, the fridge is over the limit. Should a plan skip a ship whose date has passed?
2. **A plan still books after its ship is delayed.** A sender sees a plan that puts their ham on 2027-12-20, and the ship is then moved to 2028-03-01. Booking the plan's id gets 200, with no word of the new date, and uses one of 2028's shipments. Should a new date, or at least a new year, make a plan out of date?
3. **A set's name has to match in its punctuation.** `Lola's tea` and `Lola’s tea`, with the apostrophe that a phone types, are two sets, so a suggestion sent one part and held the other. README.md warns of spelling only for kinds. Should the two apostrophes count as one?
4. **A set that's partly in a box that isn't ready waits whole.** It does as the open question in NOTES.md says. So a held teapot stays for as long as the Christmas box has anything in a set of the same name.

The owner has already chosen to keep one more gap, which is still as README.md says: a plan put a set's loose cups on March, though its teapot was booked on December.

### What was tried
All of it ran against the built server.
- **An independent model,** over 44,000 random steps by two senders, with `ready`, sets across boxes, ties, delays, stages, and new rates and limits. Every check, suggestion and plan matched. So did 6,000 followed suggestions and 7,000 bookings of plans that had been noted earlier, a third of them out of date.
- **Odd input:** wrong types, nulls, unknown and repeated fields, extreme numbers and dates, and many spellings of a name. A misspelled option in a query, such as `/plan?new_shipment=0`, is ignored, though a misspelled field in a body gets 400.
- **Strangers and repeats:** another sender's boxes and plan, the specialist's routes, and idempotency keys across senders and a restart. Also paging while boxes are deleted.
- **Callers at once:** 150 rounds of three bookings racing two patches. No plan was booked twice, and no patch or item was lost.
- **Stored data:** kills during a booking, which was saved whole or not at all, data and a plan's id from before `ready`, and a linked folder. A second server on the same data, or one whose journal is cut in half, refuses to start.
- **The largest input:** a full quota of the longest items divided ten ways, a suggestion at twice the quota, and one set of 10,000 items with 1,000 ships. The slowest request took about a second.
- **README.md's example** runs as written.
