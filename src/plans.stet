// Works out where a sender's loose boxes can go. placing.stet chooses, and this module tells it
// what room there is and turns its choice into boxes.
part dividing, plan_rules

import codec
import json { Json }
import sha256 { Sha256 }
import time { Date }
import server/http
import ./allowance { Allowance, Line, Pieces, Usage, value_of }
import ./boxes { Item, Portion, SavedBox, is_like, pieces_if_like, pieces_like }
import ./bulletin { Bulletin }
import ./labels { name_key }
import ./limits { Limits }
import ./lots { Lot, lots_of }
import ./money { Currency, Pesos }
import ./placing { place }
import ./preference { go_together }
import ./room { Placement, Room, Sailing, count_placed }
import ./sender_years { SenderYear }
import ./shipments { assess_year, line_for }

pub type NewShipments = Int where it >= 0
pub data PlanOptions { not_before: Date? = none, new_shipments: NewShipments? = none }
pub PlanOptions is Json
pub PlanOptions is http.Query { null_is_none = false }

// Each of `boxes` has what goes on this consignment from one loose box.
pub data Booking { consignment: Text, arrival: Date, value_after: Pesos, boxes: List<Portion> }

pub Booking is Json

pub type Reason = too_large | no_room | not_ready
pub data Stay { box: Text, item: Item, reason: Reason }
pub Stay is Json

pub data Plan {
  id: Text? = none,
  book: List<Booking> = [],
  stay: List<Stay> = [],
  settle_first: Text? = none,
}

pub Plan is Json { writes_null = true }

// Takes all of one sender's boxes, oldest first.
pub fn plan_for(
  bulletin: Bulletin,
  boxes: [SavedBox],
  plans_booked: Int,
  options: PlanOptions,
  today: Date,
) -> Plan {
  claim every booking in result.book {
    bulletin.is_open_and_not_overdue(booking.consignment, today)
  }

  claim every booking in result.book {
    every portion in booking.boxes {
      is_loose_in(boxes, portion.box, portion.currency, ready: true)
    }
  }

  // What goes and what stays of each loose box add up to just what was declared.
  claim if result.settle_first is none {
    every id: Text {
      every sample: Item {
        pieces_planned(result.book, result.stay, id, sample) == pieces_loose(boxes, id, sample)
      }
    }
  }

  claim splits_no_set(result.book, result.stay)

  years = open_years(bulletin, boxes)
  if first_unsettled(years) is some(consignment) { return Plan { settle_first: consignment } }

  items = loose_items(boxes)
  (room, bookings) = room_in(bulletin, years, options, today)
  lines = items.map(it => it.line(bulletin))
  fates = fates_of(lines, ready_lots(items, lines), room, bulletin.latest_limits())

  (book, stay) = divide(items, fates, bookings)
  Plan { id: id_of(book, plans_booked), book, stay }
}

// Whether none of one sender's shipments is unsettled.
pub fn is_settled(bulletin: Bulletin, boxes: [SavedBox]) -> Bool {
  claim if result { is_settled_spec(bulletin, boxes) }

  first_unsettled(open_years(bulletin, boxes)) is none
}

pub spec fn is_settled_spec(bulletin: Bulletin, boxes: [SavedBox]) -> Bool {
  every year: Int {
    if assess_year(bulletin, boxes, year) returns shipments {
      every it in shipments { not it.is_unsettled_spec() }
    }
  }
}

// Returns each year that has limits and an open consignment, earliest first.
fn open_years(bulletin: Bulletin, boxes: [SavedBox]) -> List<SenderYear> {
  claim every it in result {
    identical(it.shipments, assess_year(bulletin, boxes, it.year))
  }

  claim every id: Text {
    if bulletin.consignments.row(id) is some(it)
        and it.is_open()
        and bulletin.has_limits_for(it.year()) {
      any found in result { found.year == it.year() }
    }
  }

  var years = bulletin.open_arrivals().map(it => Int(it.0.year))
  years.dedup()
  var open = List<SenderYear>()
  for at, year in years {
    invariant every done in years[..at] {
      if bulletin.has_limits_for(done) {
        any found in open { found.year == done }
      }
    }

    // This fails only for a year with no limits.
    sender_year = SenderYear(bulletin, boxes, year) catch _ { continue }
    open.push(sender_year)
  }

  open
}

// Returns the consignment of the first unsettled shipment.
fn first_unsettled(years: [SenderYear]) -> Text? {
  claim (result is none) == every open in years {
    every it in open.shipments { not it.is_unsettled_spec() }
  }

  for open in years {
    for assessment in open.shipments {
      if assessment.is_unsettled() { return assessment.shipment.consignment_id }
    }
  }

  none
}

// Returns the room that a plan may use, and a booking with no boxes for each of its sailings.
fn room_in(
  bulletin: Bulletin,
  years: [SenderYear],
  options: PlanOptions,
  today: Date,
) -> (Room, List<Booking>) {
  claim every booking in result.1 {
    bulletin.is_open_and_not_overdue(booking.consignment, today) and booking.boxes.is_empty()
  }

  var allowances = Map<Int, Allowance>(), booked_on = Map<Text, List<Line>>()
  for open in years {
    allowances[open.year] = open.left()
    for it in open.shipments { booked_on[it.shipment.consignment_id] = it.lines }
  }

  var sailings = List<Sailing>(), bookings = List<Booking>()
  for (arrival, consignment) in bulletin.open_arrivals() {
    if arrival < today { continue }
    if options.not_before is some(earliest) and arrival < earliest { continue }
    if not allowances.has(arrival.year) { continue }

    booked: List<Line> = booked_on.get(consignment) else []
    bookings.push(Booking { consignment, arrival, value_after: value_of(booked), boxes: [] })
    sailings.push(Sailing { year: arrival.year, booked })
  }

  (Room { sailings, allowances, new_shipments: options.new_shipments }, bookings)
}

// The id is a hash of what goes where, so it names exactly what the sender agrees to book. It
// leaves out dates, pesos and what stays, which can change while the plan still books the same.
fn id_of(book: [Booking], plans_booked: Int) -> Text? {
  if book.is_empty() { return none }

  var hash = Sha256.new()
  hash.add("{plans_booked}")
  for booking in book {
    hash.add(json.quote(booking.consignment))
    for portion in booking.boxes { hash.add(json.encode(portion)) }
  }

  codec.hex(hash.digest())
}
