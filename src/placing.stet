// Chooses which consignment each loose piece goes on.
part proofs/one_more_placement

import ./allowance { Line, centavos_in, count_kinds, pieces_of, value_of }
import ./lots { Lot }
import ./room { Placement, Room, count_placed, pieces_on }

// Gives each lot its turn, and puts each of its bundles on the first sailing where that fits.
pub fn place(lots: [Lot], room: Room) -> List<Placement> {
  claim room.holds(result, lots)
  claim every turn, lot in lots { count_placed(result, turn) <= lot.count }

  // What stays wouldn't fit anywhere, even if nothing with a later turn were placed.
  claim every turn in 0..lots.size {
    had_its_turn(result.filter(it => it.lot <= turn), lots, room, turn)
  }

  var stowage = Stowage.empty(lots, room)
  for turn in 0..lots.size {
    invariant every earlier in 0..turn {
      had_its_turn(stowage.placed.filter(it => it.lot <= earlier), lots, room, earlier)
    }

    stowage.place(turn)
    prove stowage.placed.filter(it => it.lot <= turn) == stowage.placed
  }

  stowage.placed
}

// Whether all of a lot is placed, or no sailing has room for one more of it.
pub spec fn had_its_turn(placed: [Placement], lots: [Lot], room: Room, turn: Int) -> Bool {
  lot = lots.get(turn) else return false
  count_placed(placed, turn) == lot.count
    or every at in 0..room.sailings.size { not room.fits(placed, lots, at, lot.bundle, 1) }
}

// What has been placed so far, with running totals.
type Stowage {
  lots: [Lot],
  room: read Room,
  placed: List<Placement> = [],
  is_used: List<Bool>,                 // by sailing, counting what's booked
  pieces: List<Map<Text, Int>>,        // by sailing and kind, counting what's booked
  centavos_in: Map<Int, Int> = Map(),  // by year
  started_in: Map<Int, Int> = Map(),   // by year
  started: Int = 0,
}
  claim @is_used.size == @room.sailings.size and every at, sailing in @room.sailings {
    @is_used[at] == (not sailing.booked.is_empty() or @room.starts(@placed, at))
  }
  claim @pieces.size == @room.sailings.size and every at, sailing in @room.sailings {
    every kind: Text {
      (@pieces[at].get(kind) else 0)
        == pieces_of(sailing.booked, kind) + pieces_on(@placed, @lots, at, kind)
    }
  }
  claim every year: Int {
    (@centavos_in.get(year) else 0) == @room.centavos_in_year(@placed, @lots, year)
  }
  claim every year: Int {
    (@started_in.get(year) else 0) == @room.started_in(@placed, year)
  }
  claim @started == @room.started(@placed)
  claim @room.holds(@placed, @lots)

fn Stowage.empty(lots: [Lot], room: Room) -> Stowage {
  Stowage {
    lots,
    room,
    is_used: room.sailings.map(sailing => not sailing.booked.is_empty()),
    pieces: room.sailings.map(sailing => count_kinds(sailing.booked)),
  }
}

// What one bundle takes up.
type Bulk { bundle: [Line], centavos: Int, pieces: Map<Text, Int> }
  claim @centavos == centavos_in(@bundle)
  claim every kind: Text { (@pieces.get(kind) else 0) == pieces_of(@bundle, kind) }

fn Stowage.place(edit self, turn: Int) {
  proved require 0 <= turn < @lots.size and every it in @placed { it.lot < turn }
  claim @lots == old @lots and identical(@room, old @room)
  claim only_adds(old @placed, @placed, turn)
  claim count_placed(@placed, turn) <= @lots[turn].count
  claim had_its_turn(@placed, @lots, @room, turn)

  lot = @lots[turn]
  bulk = Bulk {
    bundle: lot.bundle,
    centavos: value_of(lot.bundle).units,
    pieces: count_kinds(lot.bundle),
  }

  var left = lot.count
  for sailing in 0..@room.sailings.size {
    invariant only_adds(old @placed, @placed, turn)
    invariant count_placed(@placed, turn) + left == lot.count
    invariant left == 0
      or every tried in 0..sailing { not @room.fits(@placed, @lots, tried, lot.bundle, 1) }

    if left == 0 { break }

    count = min(left, @room_for(sailing, bulk))
    if count > 0 {
      placement = Placement { lot: turn, sailing, count }
      proof one_more_takes_room(@placed, placement, @lots, @room, lot.bundle)
      @add(placement, bulk)
      left -= count
    }
  }
}

// Whether `after` has all that `before` has, and otherwise only placements of the lot at `turn`.
spec fn only_adds(before: [Placement], after: [Placement], turn: Int) -> Bool {
  (every it in after { it.lot <= turn }) and every earlier in 0..turn {
    after.filter(it => it.lot <= earlier) == before.filter(it => it.lot <= earlier)
      and count_placed(after, earlier) == count_placed(before, earlier)
  }
}

// Returns how many more bundles would fit on a sailing.
fn Stowage.room_for(self, sailing: Int, bulk: Bulk) -> Int {
  claim every count: Int {
    if count >= 1 {
      @room.fits(@placed, @lots, sailing, bulk.bundle, count) == (count <= result)
    }
  }

  year = @room.sailings[sailing].arrival.year
  allowance = @room.allowances[year]
  if not @is_used[sailing] {
    if (@started_in.get(year) else 0) >= allowance.shipments { return 0 }
    if @room.new_shipments is some(most) and @started >= most { return 0 }
  }

  centavos_left = allowance.value.units - (@centavos_in.get(year) else 0)
  var count = times_into(bulk.centavos, centavos_left)
  for kind, pieces in bulk.pieces {
    // `count` is what the value and the kinds so far allow.
    invariant every more: Int {
      if more >= 1 {
        (more <= count)
          == (bulk.centavos * more <= centavos_left and every done: Text {
            _rest.has(done)
              or pieces_of(bulk.bundle, done) == 0
              or (@pieces[sailing].get(done) else 0) + pieces_of(bulk.bundle, done) * more
                <= allowance.quantity_of(done)
          })
      }
    }

    if count <= 0 { return 0 }
    count = min(
      count,
      times_into(pieces, allowance.quantity_of(kind) - (@pieces[sailing].get(kind) else 0)),
    )
  }

  count
}

fn times_into(size: Int, space: Int) -> Int {
  require size > 0
  claim every count: Int {
    if count >= 1 { (size * count <= space) == (count <= result) }
  }

  space / size
}

fn Stowage.add(edit self, placement: Placement, bulk: Bulk) {
  proved require @lots.get(placement.lot) is some(lot) and lot.bundle == bulk.bundle
  proved require @room.fits(@placed, @lots, placement.sailing, bulk.bundle, placement.count)
  claim @lots == old @lots and identical(@room, old @room)
  claim @placed == old @placed + [placement]

  proof one_more_adds_up(@placed, placement, @lots, @room, bulk.bundle)
  proof what_fits_is_held(@placed, placement, @lots, @room, bulk.bundle)
  Placement { sailing, count, .. } = placement
  year = @room.sailings[sailing].arrival.year
  if not @is_used[sailing] {
    @is_used[sailing] = true
    @started_in.increment(year)
    @started += 1
  }

  @centavos_in.get_or_insert(year, 0) += bulk.centavos * count
  add_pieces(edit @pieces[sailing], bulk.pieces, count)
  @placed.push(placement)
}

fn add_pieces(edit totals: Map<Text, Int>, pieces: Map<Text, Int>, times: Int) {
  claim every kind: Text {
    (totals.get(kind) else 0) == ((old totals).get(kind) else 0) + (pieces.get(kind) else 0) * times
  }

  for kind, count in pieces { totals.get_or_insert(kind, 0) += count * times }
}
