// Chooses what a suggestion lets travel when a shipment is over its allowance.
import ./allowance { Allowance, Line, Pieces, centavos_in, is_within, pieces_of }
import ./cargo_rules { covers, fits, keeps_sets_whole, only_lowers_quantities, sends_all_it_can }
import ./preference { go_together, order_of_preference, rank }

// Returns the lines with each quantity lowered to what should travel. It starts from an empty load,
// and adds whatever still fits, in order of preference.
pub fn choose_cargo(lines: [Line], allowance: Allowance) -> List<Line> {
  claim is_within(result, allowance)
  claim only_lowers_quantities(result, lines)
  claim keeps_sets_whole(result, lines)
  claim every at in 0..lines.size { sends_all_it_can(result, lines, allowance, at) }

  sets = List.filled_by(lines.size, at => at).group_by(at => lines[at].set)
  order = order_of_preference(lines, sets)
  var load = Load.empty(lines, allowance)
  for turn, at in order {
    invariant keeps_sets_whole(load.cargo, lines)
    invariant every i in 0..lines.size {
      every later in turn..order.size {
        load.cargo[i].quantity == 0 or rank(lines, i) <= rank(lines, order[later])
      }
    }

    // Whatever has had its turn sends all that it can.
    invariant every i in 0..lines.size {
      every earlier in 0..turn {
        if go_together(lines, order[earlier], i) {
          sends_all_it_can(load.cargo, lines, allowance, i)
        }
      }
    }

    spec before = load.cargo
    if lines[at].set is none {
      load.fill(lines, at)
    } else {
      load.add_set(lines, sets.get(lines[at].set) else panic("every line is in a group"))
    }

    // A turn takes nothing out.
    prove covers(load.cargo, before)

    // It changes only its own lines, so it spoils no earlier turn.
    prove every i in 0..lines.size { go_together(lines, at, i) or load.cargo[i] == before[i] }
    prove every i in 0..lines.size {
      if sends_all_it_can(before, lines, allowance, i) {
        sends_all_it_can(load.cargo, lines, allowance, i)
      }
    }

    prove every i in 0..lines.size {
      if go_together(lines, at, i) { sends_all_it_can(load.cargo, lines, allowance, i) }
    }
  }

  load.cargo
}

// What has been chosen so far, with running totals.
type Load { allowance: Allowance, cargo: List<Line>, centavos: Int, pieces: Map<Text, Int> }
  claim @centavos == centavos_in(@cargo)
  claim every kind: Text { (@pieces.get(kind) else 0) == pieces_of(@cargo, kind) }
  claim is_within(@cargo, @allowance)

fn Load.empty(lines: [Line], allowance: Allowance) -> Load {
  Load {
    allowance,
    cargo: lines.map(line => Line { ..line, quantity: 0 }),
    centavos: 0,
    pieces: Map(),
  }
}

// Returns the largest quantity that a line could have, beside the rest of the load.
fn Load.room_for(self, at: Int) -> Int {
  if @allowance.shipments == 0 { return 0 }

  line = @cargo[at]
  by_value = (@allowance.value.units - @centavos) / line.unit_value.units
  by_kind = @allowance.quantity_of(line.kind) - (@pieces.get(line.kind) else 0)
  line.quantity + min(by_value, by_kind)
}

fn Load.set_quantity(edit self, at: Int, quantity: Pieces) {
  require 0 <= at < @cargo.size
  require quantity <= @room_for(at)
  claim identical(@allowance, old @allowance)
  claim @cargo == (old @cargo).with_item_at(at, Line { ..(old @cargo)[at], quantity })

  added = quantity - @cargo[at].quantity
  @centavos += @cargo[at].unit_value.units * added
  @pieces.get_or_insert(@cargo[at].kind, 0) += added
  @cargo[at].quantity = quantity
}

// Adds as much of one line as there's room for.
fn Load.fill(edit self, lines: [Line], at: Int) {
  proved require only_lowers_quantities(@cargo, lines) and 0 <= at < lines.size
  claim identical(@allowance, old @allowance) and only_lowers_quantities(@cargo, lines)
  claim every i in 0..lines.size { i == at or @cargo[i] == (old @cargo)[i] }
  claim covers(@cargo, old @cargo)
  claim every other: List<Line> {
    if fits(other, lines, @allowance) and covers(other, old @cargo) {
      other[at].quantity <= @cargo[at].quantity
    }
  }

  room = @room_for(at)
  prove every other: List<Line> {
    if fits(other, lines, @allowance) and covers(other, @cargo) { other[at].quantity <= room }
  } by {
    cargo_rules.more_pieces_raise_totals(other, @cargo, lines, at)
  }

  @set_quantity(at, min(lines[at].quantity, room))
}

// Adds all of the lines at `members`, or none of them.
fn Load.add_set(edit self, lines: [Line], members: [Int]) {
  proved require only_lowers_quantities(@cargo, lines)
  proved require every at in members { 0 <= at < lines.size }
  claim identical(@allowance, old @allowance) and only_lowers_quantities(@cargo, lines)
  claim every at in 0..lines.size { members.has(at) or @cargo[at] == (old @cargo)[at] }
  claim (every at in members { @cargo[at].quantity == lines[at].quantity })
    or every at in members { @cargo[at].quantity == 0 }

  // They're added if there's any way to do that without taking something out.
  claim every other: List<Line> {
    if fits(other, lines, @allowance)
        and covers(other, old @cargo)
        and has_all(other, lines, members) {
      has_all(@cargo, lines, members)
    }
  }

  for done, at in members {
    invariant every other: List<Line> {
      if fits(other, lines, @allowance)
          and covers(other, old @cargo)
          and has_all(other, lines, members) {
        covers(other, @cargo) and has_all(@cargo, lines, members[..done])
      }
    }

    @fill(lines, at)
  }

  if members.any(at => @cargo[at].quantity < lines[at].quantity) {
    for at in members { @set_quantity(at, 0) }
  }
}

spec fn has_all(cargo: [Line], lines: [Line], members: [Int]) -> Bool {
  every at in members { cargo.get(at)?.quantity == lines.get(at)?.quantity }
}
