// The room that a plan may fill, and the terms in which the claims about filling it are written.
import time { Date }
import ./allowance { Allowance, Line, centavos_in, pieces_of }
import ./boxes { Quantity }
import ./lots { Lot }

// A consignment that a plan may use, with what the sender has booked on it.
pub data Sailing { consignment: Text, arrival: Date, booked: List<Line> }

// `sailings` are in the order that they're tried. `allowances` has what's left in each of their
// years after all of its shipments, so that filling an early one can't put a later one over.
pub data Room { sailings: List<Sailing>, allowances: Map<Int, Allowance>, new_shipments: Int? }

// `count` bundles of a lot go on a sailing. Both are named by their positions.
pub data Placement { lot: Int, sailing: Int, count: Quantity }

// Whether these placements keep to each year's value and shipments, to each sailing's quantities,
// and to the sender's own limit on new shipments.
pub spec fn Room.holds(self, placed: [Placement], lots: [Lot]) -> Bool {
  (every year: Int {
    if @allowances.get(year) is some(left) {
      @centavos_in_year(placed, lots, year) <= left.value.units
        and @started_in(placed, year) <= left.shipments
    }
  })
    and (every at, sailing in @sailings {
      every kind: Text {
        pieces_on(placed, lots, at, kind) == 0
          or (@allowances.get(sailing.arrival.year) is some(left)
            and pieces_of(sailing.booked, kind) + pieces_on(placed, lots, at, kind)
              <= left.quantity_of(kind))
      }
    })
    and if @new_shipments is some(most) { @started(placed) <= max(most, 0) }
}

// Whether `count` more of a bundle could go on the sailing at `at`.
pub spec fn Room.fits(
  self,
  placed: [Placement],
  lots: [Lot],
  at: Int,
  bundle: [Line],
  count: Int,
) -> Bool {
  sailing = @sailings.get(at) else return false
  left = @allowances.get(sailing.arrival.year) else return false
  may_start = @started_in(placed, sailing.arrival.year) < left.shipments
    and if @new_shipments is some(most) { @started(placed) < most }

  (may_start or not sailing.booked.is_empty() or @starts(placed, at))
    and @centavos_in_year(placed, lots, sailing.arrival.year) + centavos_in(bundle) * count
      <= left.value.units
    and every kind: Text {
      pieces_of(bundle, kind) == 0
        or pieces_of(sailing.booked, kind)
            + pieces_on(placed, lots, at, kind)
            + pieces_of(bundle, kind) * count
          <= left.quantity_of(kind)
    }
}

pub spec fn Room.centavos_in_year(self, placed: [Placement], lots: [Lot], year: Int) -> Int {
  placed.sum(it => {
    if @sailings.get(it.sailing)?.arrival.year == year and lots.get(it.lot) is some(lot) {
      centavos_in(lot.bundle) * it.count
    } else {
      0
    }
  })
}

pub spec fn pieces_on(placed: [Placement], lots: [Lot], sailing: Int, kind: Str) -> Int {
  placed.sum(it => {
    if it.sailing == sailing and lots.get(it.lot) is some(lot) {
      pieces_of(lot.bundle, kind) * it.count
    } else {
      0
    }
  })
}

// Whether the placements start a shipment on the sailing at `at`.
pub spec fn Room.starts(self, placed: [Placement], at: Int) -> Bool {
  @sailings.get(at) is some(sailing)
    and sailing.booked.is_empty()
    and placed.any(it => it.sailing == at)
}

pub spec fn Room.started(self, placed: [Placement]) -> Int {
  range_list(0, @sailings.size).count(at => @starts(placed, at))
}

pub spec fn Room.started_in(self, placed: [Placement], year: Int) -> Int {
  range_list(0, @sailings.size)
    .count(at => @starts(placed, at) and @sailings.get(at)?.arrival.year == year)
}

pub spec fn count_placed(placed: [Placement], lot: Int) -> Int {
  placed.sum(it => if it.lot == lot { it.count } else { 0 })
}
