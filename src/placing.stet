// Chooses which consignment each loose piece goes on.
import ./allowance { Allowance, Line, Pieces, count_kinds, value_of }
import ./planner { Lot }

// A consignment that a plan may use, with what the sender has booked on it.
pub data Sailing { year: Int, booked: List<Line> }

// `sailings` are in the order that they're tried. `allowances` has what's left in each of their
// years after all of its shipments, so that filling an early one can't put a later one over.
pub data Room { sailings: List<Sailing>, allowances: Map<Int, Allowance>, new_shipments: Int? }

// `count` bundles of a lot go on a sailing. Both are named by their positions.
pub data Placement { lot: Int, sailing: Int, count: Pieces }

// Gives each lot its turn, and puts each of its bundles on the first sailing where that fits.
pub fn place(lots: [Lot], room: Room) -> List<Placement> {
  var stowage = Stowage.empty(room)
  for turn, lot in lots { stowage.place(room, turn, lot) }
  stowage.placements
}

// What has been placed so far, with running totals.
type Stowage {
  placements: List<Placement> = [],
  is_used: List<Bool>,                 // by sailing, counting what's booked
  pieces: List<Map<Text, Int>>,        // by sailing and kind, counting what's booked
  centavos_in: Map<Int, Int> = Map(),  // by year
  started_in: Map<Int, Int> = Map(),   // by year
  started: Int = 0,
}

fn Stowage.empty(room: Room) -> Stowage {
  Stowage {
    is_used: room.sailings.map(sailing => not sailing.booked.is_empty()),
    pieces: room.sailings.map(sailing => count_kinds(sailing.booked)),
  }
}

// What one bundle takes up.
data Bulk { centavos: Int, pieces: Map<Text, Int> }

fn Stowage.place(edit self, room: Room, turn: Int, lot: Lot) {
  bulk = Bulk { centavos: value_of(lot.bundle).units, pieces: count_kinds(lot.bundle) }
  var left = lot.count
  for sailing in 0..room.sailings.size {
    if left == 0 { break }

    count = min(left, @room_for(room, sailing, bulk))
    if count > 0 {
      @add(room, Placement { lot: turn, sailing, count }, bulk)
      left -= count
    }
  }
}

// Returns how many more bundles would fit on a sailing.
fn Stowage.room_for(self, room: Room, sailing: Int, bulk: Bulk) -> Int {
  year = room.sailings[sailing].year
  allowance = room.allowances[year]
  if not @is_used[sailing] {
    if (@started_in.get(year) else 0) >= allowance.shipments { return 0 }
    if room.new_shipments is some(most) and @started >= most { return 0 }
  }

  var count = (allowance.value.units - (@centavos_in.get(year) else 0)) / bulk.centavos
  for kind, pieces in bulk.pieces {
    if count <= 0 { return 0 }
    count = min(count, (allowance.quantity_of(kind) - (@pieces[sailing].get(kind) else 0)) / pieces)
  }

  count
}

fn Stowage.add(edit self, room: Room, placement: Placement, bulk: Bulk) {
  Placement { sailing, count, .. } = placement
  year = room.sailings[sailing].year
  if not @is_used[sailing] {
    @is_used[sailing] = true
    @started_in.increment(year)
    @started += 1
  }

  @centavos_in.get_or_insert(year, 0) += bulk.centavos * count
  for kind, pieces in bulk.pieces { @pieces[sailing].get_or_insert(kind, 0) += pieces * count }
  @placements.push(placement)
}
