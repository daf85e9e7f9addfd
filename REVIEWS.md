# Reviews

## 2027-01-08, at 204fdf3

One small bug, and none in plans or `ready`.

The cases below use limits from 2027 of 150,000 pesos, 3 shipments, 12 of a kind and 2 of `phone`. Boxes are in USD, at 50 pesos.

### Bug: some invisible characters make a different kind or set
- **Input:** a box on an open consignment has 2 of the kind `"phone"` and 10 of the kind `"phone\u007f"`, all at 100. The control character U+0001 and the blank U+2800 do the same as U+007F.
- **Right answer:** the shipment is over, with 12 phones declared and 2 allowed, as it is with U+200B. Refusing the name would do too. README.md and NOTES.md say that invisible characters in a kind are ignored, and a specialist who reads the kinds may see no difference.
- **What it did:** the box got 201, and the shipment has `within_limits` true and no `excesses`.
- **Sets too:** a box has 1 `computer` at 2,000 in the set `"pc"`, and 1 `monitor` at 1,500 in the set `"pc\u007f"`. The suggestion should hold both, by rule 4. It holds only the monitor.

### For the owner to decide
These follow the tickets or the notes, but could hurt a sender.
1. **A plan prefers an overdue ship, and counts it in a year that's over.** On 2027-01-08, 2026 has limits too, and a ship that was due on 2026-12-20 is still open. A sender has a fridge at 2,900 on March's ship, and a loose TV at 2,900. The plan books the TV on the overdue ship, against 2026's allowance. Once that ship sails with its real date, 2027-02-10, the fridge is over the limit. Should a plan skip a ship whose date has passed?
2. **A plan still books after its ship is delayed.** A sender sees a plan that puts their ham on 2027-12-20, and the ship is then moved to 2028-03-01. Booking the plan's id gets 200, with no word of the new date, and uses one of 2028's shipments. Should a new date, or at least a new year, make a plan out of date?
3. **A set's name has to match in its punctuation.** `Lola's tea` and `Lola’s tea`, with the apostrophe that a phone types, are two sets, so a suggestion sent one part and held the other. README.md warns of spelling only for kinds. Should the two apostrophes count as one?
4. **A set that's partly in a box that isn't ready waits whole.** It does as the open question in NOTES.md says. So a held teapot stays for as long as the Christmas box has anything in a set of the same name.

The owner has already chosen to keep one more gap, which is still as README.md says: a plan put a set's loose cups on March, though its teapot was booked on December.

### What was tried
All of it ran against the built server.
- **An independent model,** over 44,000 random steps by two senders, with `ready`, sets across boxes, ties, delays, stages, and new rates and limits. Every check, suggestion and plan matched. So did 6,000 followed suggestions and 7,000 bookings of plans that had been noted earlier, a third of them out of date.
- **Odd input:** wrong types, nulls, unknown and repeated fields, extreme numbers and dates, and many spellings of a name. A misspelled option in a query, such as `/plan?new_shipment=0`, is ignored, though a misspelled field in a body gets 400.
- **Strangers and repeats:** another sender's boxes and plan, the specialist's routes, and idempotency keys across senders and a restart. Also paging while boxes are deleted.
- **Callers at once:** 150 rounds of three bookings racing two patches. No plan was booked twice, and no patch or item was lost.
- **Stored data:** kills during a booking, which was saved whole or not at all, data and a plan's id from before `ready`, and a linked folder. A second server on the same data, or one whose journal is cut in half, refuses to start.
- **The largest input:** a full quota of the longest items divided ten ways, a suggestion at twice the quota, and one set of 10,000 items with 1,000 ships. The slowest request took about a second.
- **README.md's example** runs as written.

## 2027-01-08, at 05404e2

No new bug. This review looked where the one above didn't, with the same limits and rate. The code hasn't changed since, so that one's bug and questions still stand.

### For the owner to decide
These follow README.md and NOTES.md, but could hurt a user.
1. **A specialist can't be removed, and a leaked password can't be changed.** After a restart with a new `SPECIALIST_PASSWORD`, the new password got 401 and the old one still logged in. After a restart with a new `SPECIALIST_NAME`, there were two specialists, and the first one's token still set USD to 1 peso. Should there be a way to end a specialist's access?
2. **Undoing an arrival loses its rates, with no warning.** A TV at 2,000 arrives in June, worth 100,000. USD rises to 55, and the sender books a fridge at 900 on December, within the limits. The specialist sets June to `sailed` by mistake, and then back to `arrived` with the same date. The TV is now worth 110,000, and the sender is told to hold the fridge. No route shows the rates that a ship kept. Should they come back when it's marked as arrived again?
3. **A suggestion leaves no margin for the exchange rate.** A sender with 4 laptops at 1,000 follows the suggestion, and ships 3, worth 150,000. USD goes from 50 to 50.01 while the ship is at sea. It arrives 30 pesos over, when nothing can be taken out. Should rates be kept from the day that a ship sails, or a suggestion leave some room?
4. **One stranger can fill the server, since the quota is for each account.** With `STET_MEMORY=1G`, one client signed up and filled 57 accounts with the longest items in under 30 seconds, all on March's ship. Other senders got 507 for a new box, a suggestion and a plan, though small writes worked again 10 seconds later. The specialist's list of March's senders got 503, and still did after a restart. The specialist can't delete those boxes or disable the accounts. Should sign-up be limited, or the specialist be able to remove a sender?
5. **Two sets with the same name are one, even for different recipients.** Boxes for Lola and for Tita each have 8 of `plate` in the set `dinner set`. The suggestion holds both, though either could go, and the plan then calls both `too_large`. Nothing tells the sender to rename one. Should README.md warn of that?
6. **A kind in look-alike letters escapes its limit.** 2 `phone` and 2 `ｐｈｏｎｅ`, in the wide letters of a Japanese keyboard, pass a limit of 2. So do 2 `phone` and 2 with a Cyrillic first letter (U+0440), which a specialist who reads the kinds can't tell apart. Should those be one kind, or be refused?

### What was tried
All of it ran against the built server.
- **Accounts:** names that differ in case, spaces, accents or invisible characters, a `role` sent at sign-up, weak and wrong passwords, logging out and restarting, and naming an existing sender as the specialist, which gives them no rights.
- **The specialist's list and `/allowance`,** against an independent model in exact fractions, with 230 senders, six currencies, changing rates, stages and years, and restarts. All 30,320 rows matched, with their `excesses` and `used_before`, at page sizes from 1 to 100.
- **Senders racing the specialist:** 300 rounds of an arrival, a new rate and a new name against a new box and the same suggestion followed twice. Nothing changed on a ship once it had arrived, and no item or change to the ship was lost. Callers at once also couldn't pass the quota, share a name or repeat an idempotency key.
- **Repeats and odd requests:** a key with another body or path, a reply over 8 KiB, the 4,001st key, odd cursors, years and content types, very long ids, and a line break in a path.
- **A failing disk:** under a limit on file size, writes got 507, worked again once it was lifted, and a restart had just those that had succeeded. With each of the store's files removed, emptied, cut short or changed by a bit, the server either had every box or refused to start. With its files or folder replaced while it ran, writes got 503. One write just after the folder was swapped got 201, and wasn't in the new folder.
- **The largest input:** 1,900 listed kinds with 1,000 shipments in a year, a page of 100 senders with 52 shipments each, and a sender who had grown to six times the quota by following suggestions. The slowest request took under 2 seconds.
