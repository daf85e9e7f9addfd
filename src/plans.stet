// Works out where a sender's loose boxes can go. placing.stet chooses, and this module tells it
// what room there is and turns its choice into boxes.
import codec
import json { Json }
import sha256 { Sha256 }
import time { Date }
import server/http
import ./allowance { Allowance, Line, Pieces, Usage, value_of }
import ./boxes { Item, SavedBox }
import ./bulletin { Bulletin }
import ./limits { Limits }
import ./money { Pesos }
import ./placing { place }
import ./planner { lots_of }
import ./room { Room, Sailing }
import ./shipments { Assessment, assess_year, line_for }
import ./suggestions { Hold }

pub type NewShipments = Int where it >= 0
pub data PlanOptions { not_before: Date? = none, new_shipments: NewShipments? = none }
pub PlanOptions is Json
pub PlanOptions is http.Query { null_is_none = false }

// Each of `boxes` has what goes on this consignment from one loose box.
pub data Booking { consignment: Text, arrival: Date, value_after: Pesos, boxes: List<Hold> }
pub Booking is Json

pub type Reason = too_large | no_room
pub data Stay { box: Text, item: Item, reason: Reason }
pub Stay is Json

pub data Plan {
  id: Text? = none,
  book: List<Booking> = [],
  stay: List<Stay> = [],
  settle_first: Text? = none,
}

pub Plan is Json { writes_null = true }

// Takes all of one sender's boxes, oldest first.
pub fn plan_for(
  bulletin: Bulletin,
  boxes: [SavedBox],
  plans_booked: Int,
  options: PlanOptions,
) -> Plan {
  claim every booking in result.book { bulletin.is_open(booking.consignment) }
  claim every booking in result.book {
    every hold in booking.boxes {
      boxes.any(saved => saved.id == hold.box and saved.box.consignment is none)
    }
  }

  years = open_years(bulletin, boxes)
  if first_unsettled(years) is some(consignment) { return Plan { settle_first: consignment } }

  loose = boxes.filter(saved => saved.box.consignment is none)
  (room, bookings) = room_in(bulletin, years, options)
  fates = fates_of(loose_lines(bulletin, loose), room, bulletin.latest_limits())

  var book = bookings, stay = List<Stay>(), start = 0
  for saved in loose {
    invariant every booking in book { bulletin.is_open(booking.consignment) }
    invariant every booking in book {
      every hold in booking.boxes { loose.any(it => it.id == hold.box) }
    }

    end = start + saved.box.items.size
    divide(saved, fates[start..end], edit book, edit stay)
    start = end
  }

  book.retain(booking => not booking.boxes.is_empty())
  Plan { id: id_of(book, plans_booked), book, stay }
}

// Whether none of one sender's open shipments is over a limit.
pub fn is_settled(bulletin: Bulletin, boxes: [SavedBox]) -> Bool {
  claim if result { none_is_open_and_over(bulletin, boxes) }

  first_unsettled(open_years(bulletin, boxes)) is none
}

pub spec fn none_is_open_and_over(bulletin: Bulletin, boxes: [SavedBox]) -> Bool {
  every year: Int {
    if assess_year(bulletin, boxes, year) returns shipments {
      every it in shipments { not it.is_unsettled() }
    }
  }
}

// A year that has limits and an open consignment, with all of the sender's shipments in it.
data OpenYear { year: Int, limits: Limits, shipments: List<Assessment> }

// Returns them earliest first.
fn open_years(bulletin: Bulletin, boxes: [SavedBox]) -> List<OpenYear> {
  claim every it in result {
    identical(it.shipments, assess_year(bulletin, boxes, it.year))
  }

  claim every id: Text {
    if bulletin.consignments.row(id) is some(it)
        and it.is_open()
        and bulletin.has_limits_for(it.year()) {
      any found in result { found.year == it.year() }
    }
  }

  var years = bulletin.open_arrivals().map(it => Int(it.0.year))
  years.dedup()
  var open = List<OpenYear>()
  for at, year in years {
    invariant every done in years[..at] {
      if bulletin.has_limits_for(done) {
        any found in open { found.year == done }
      }
    }

    // These fail only for a year with no limits.
    limits = bulletin.limits_in(year) catch _ { continue }
    shipments = assess_year(bulletin, boxes, year) catch _ { continue }
    open.push(OpenYear { year, limits, shipments })
  }

  open
}

// Returns the consignment of the first shipment that's open and over a limit.
fn first_unsettled(years: [OpenYear]) -> Text? {
  claim (result is none) == every open in years {
    every it in open.shipments { not it.is_unsettled() }
  }

  for open in years {
    for assessment in open.shipments {
      if assessment.is_open_and_over() { return assessment.shipment.consignment_id }
    }
  }

  none
}

// Returns the room that a plan may use, and a booking with no boxes for each of its sailings.
fn room_in(bulletin: Bulletin, years: [OpenYear], options: PlanOptions) -> (Room, List<Booking>) {
  claim every booking in result.1 {
    bulletin.is_open(booking.consignment) and booking.boxes.is_empty()
  }

  var allowances = Map<Int, Allowance>(), booked_on = Map<Text, List<Line>>()
  for open in years {
    used = open.shipments.last()?.used_after() else Usage {}
    allowances[open.year] = Allowance.after(used, open.limits)
    for it in open.shipments { booked_on[it.shipment.consignment_id] = it.lines }
  }

  var sailings = List<Sailing>(), bookings = List<Booking>()
  for (arrival, consignment) in bulletin.open_arrivals() {
    if options.not_before is some(earliest) and arrival < earliest { continue }
    if not allowances.has(arrival.year) { continue }

    booked: List<Line> = booked_on.get(consignment) else []
    bookings.push(Booking { consignment, arrival, value_after: value_of(booked), boxes: [] })
    sailings.push(Sailing { year: arrival.year, booked })
  }

  (Room { sailings, allowances, new_shipments: options.new_shipments }, bookings)
}

// Returns a line for each item, box after box. An open consignment has no rates of its own, so an
// item is worth the same on any of them.
fn loose_lines(bulletin: Bulletin, loose: [SavedBox]) -> List<Line> {
  loose.flat_map(saved => {
    rate = bulletin.current_rate(saved.box.currency) else panic("a currency never loses its rate")
    saved.box.items.map(item => line_for(item, rate))
  })
}

// What goes of one line on one sailing.
data Share { sailing: Int, quantity: Pieces, value: Pesos }

// Where one line goes, and the reason to give for any of it that stays.
data Fate { shares: List<Share> = [], reason: Reason = :no_room }

fn fates_of(lines: [Line], room: Room, latest: Limits?) -> List<Fate> {
  lots = lots_of(lines)
  var fates = List.filled(lines.size, Fate {})
  for placement in place(lots, room) {
    lot = lots[placement.lot]
    for at, member in lot.members {
      line = lot.bundle[at]
      fates[member].shares.push(Share {
        sailing: placement.sailing,
        quantity: line.quantity * placement.count,
        value: line.value() * placement.count,
      })
    }
  }

  whole_year = Allowance.after(Usage {}, latest else return fates)
  for lot in lots {
    if whole_year.excesses(lot.bundle).any(excess => excess is not :shipments) {
      for member in lot.members { fates[member].reason = :too_large }
    }
  }

  fates
}

// Adds what goes from one box to the bookings, and the rest of it to `stay`.
fn divide(saved: SavedBox, fates: [Fate], edit book: List<Booking>, edit stay: List<Stay>) {
  claim book.size == (old book).size and every at, booking in book {
    booking.consignment == (old book)[at].consignment
      and every hold in booking.boxes { hold.box == saved.id or (old book)[at].boxes.has(hold) }
  }

  var parts = Map<Int, List<Item>>()
  for at, item in saved.box.items {
    var left: Pieces = item.quantity
    for share in fates[at].shares {
      parts.get_or_insert(share.sailing, []).push(Item { ..item, quantity: share.quantity })
      book[share.sailing].value_after += share.value
      left -= share.quantity
    }

    if left > 0 {
      stay.push(Stay {
        box: saved.id,
        item: Item { ..item, quantity: left },
        reason: fates[at].reason,
      })
    }
  }

  for sailing, items in take parts {
    book[sailing].boxes.push(Hold { box: saved.id, currency: saved.box.currency, items })
  }
}

// The id is a hash of what goes where, so it names exactly what the sender agrees to book. It
// leaves out dates, pesos and what stays, which can change while the plan still books the same.
fn id_of(book: [Booking], plans_booked: Int) -> Text? {
  if book.is_empty() { return none }

  var hash = Sha256.new()
  hash.add("{plans_booked}")
  for booking in book {
    hash.add(json.quote(booking.consignment))
    for part in booking.boxes { hash.add(json.encode(part)) }
  }

  codec.hex(hash.digest())
}
