// Works out where a sender's loose boxes can go. `plan_for` calls each step in turn. placing.stet
// makes the choice, and this module's parts prepare for it and turn it into boxes.
part dividing, fates, loose_items, open_years, plan_rules, reasons, sailings

import codec
import json { Json }
import sha256 { Sha256 }
import time { Date }
import server/http
import ./allowance { Allowance, Line, Pieces, Usage, value_of }
import ./boxes { Item, Portion, SavedBox, is_like, pieces_if_like, pieces_like }
import ./bulletin { Bulletin }
import ./labels { name_key }
import ./limits { Limits }
import ./lots { Lot, are_lots_of, lots_of }
import ./money { Currency, Pesos }
import ./placing { place }
import ./preference { go_together }
import ./room { Placement, Room, Sailing, count_placed }
import ./sender_years { SenderYear }
import ./shipments { assess_year, line_for }

pub type NewShipments = Int where it >= 0
pub data PlanOptions { not_before: Date? = none, new_shipments: NewShipments? = none }
pub PlanOptions is Json
pub PlanOptions is http.Query { null_is_none = false }

// Each of `boxes` has what goes on this consignment from one loose box.
pub data Booking { consignment: Text, arrival: Date, value_after: Pesos, boxes: List<Portion> }
pub Booking is Json

pub type Reason = too_large | no_room | not_ready
pub data Stay { box: Text, item: Item, reason: Reason }
pub Stay is Json

pub data Plan {
  id: Text? = none,
  book: List<Booking> = [],
  stay: List<Stay> = [],
  settle_first: Text? = none,
}

pub Plan is Json { writes_null = true }

// Takes all of one sender's boxes, oldest first.
pub fn plan_for(
  bulletin: Bulletin,
  boxes: [SavedBox],
  plans_booked: Int,
  options: PlanOptions,
  today: Date,
) -> Plan {
  claim every booking in result.book {
    bulletin.is_open_and_not_overdue(booking.consignment, today)
  }

  claim every booking in result.book {
    every portion in booking.boxes {
      is_loose_in(boxes, portion.box, portion.currency, ready: true)
    }
  }

  // What goes and what stays of each loose box add up to just what was declared.
  claim if result.settle_first is none {
    every id: Text {
      every sample: Item {
        pieces_planned(result.book, result.stay, id, sample) == pieces_loose(boxes, id, sample)
      }
    }
  }

  claim splits_no_set(result.book, result.stay)

  years = open_years(bulletin, boxes)
  if first_unsettled(years) is some(consignment) { return Plan { settle_first: consignment } }

  room = Room {
    sailings: usable_sailings(bulletin, years, options.not_before, today),
    allowances: allowances_by_year(years),
    new_shipments: options.new_shipments,
  }

  items = loose_items(boxes)
  lines = items.map(it => it.line(bulletin))
  lots = lots_of(lines)
  reasons = reasons_to_stay(lots, items, bulletin.latest_limits())

  ready = ready_lots(lots, items, proof_only(lines))
  placed = place(ready, room)
  fates = fates_of(lines, ready, placed, reasons)
  (book, stay) = divide(items, fates, room.sailings)
  Plan { id: id_of(book, plans_booked), book, stay }
}

// The id is a hash of what goes where, so it names exactly what the sender agrees to book. It
// leaves out dates, pesos and what stays, which can change while the plan still books the same.
fn id_of(book: [Booking], plans_booked: Int) -> Text? {
  if book.is_empty() { return none }

  var hash = Sha256.new()
  hash.add("{plans_booked}")
  for booking in book {
    hash.add(json.quote(booking.consignment))
    for portion in booking.boxes { hash.add(json.encode(portion)) }
  }

  codec.hex(hash.digest())
}
