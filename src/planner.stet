// Chooses what can travel when a shipment is over its allowance.
import ./allowance { Allowance, Line, Pieces, centavos_in, is_within, pieces_of }

// Returns the lines with each quantity lowered to what should travel. It starts from an empty load,
// and adds whatever still fits, in order of preference.
pub fn choose_cargo(lines: [Line], allowance: Allowance) -> List<Line> {
  claim is_within(result, allowance)
  claim only_lowers_quantities(result, lines)
  claim keeps_sets_whole(result, lines)

  sets = List.filled_by(lines.size, at => at).group_by(at => lines[at].set)
  var load = Load.empty(lines, allowance)
  for at in order_of_preference(lines, sets) {
    invariant identical(load.allowance, allowance)
    invariant only_lowers_quantities(load.cargo, lines)
    invariant keeps_sets_whole(load.cargo, lines)

    if lines[at].set is none {
      load.set_quantity(at, min(lines[at].quantity, load.room_for(at)))
    } else {
      load.add_set(lines, sets.get(lines[at].set) else panic("every line is in a group"))
    }
  }

  load.cargo
}

pub spec fn only_lowers_quantities(cargo: [Line], lines: [Line]) -> Bool {
  cargo.size == lines.size and every at, line in lines {
    cargo[at].quantity <= line.quantity
      and cargo[at] == Line { ..line, quantity: cargo[at].quantity }
  }
}

// If any piece of a set travels, then every piece of it does.
pub spec fn keeps_sets_whole(cargo: [Line], lines: [Line]) -> Bool {
  cargo.size == lines.size and every i in 0..lines.size {
    every j in 0..lines.size {
      if lines[i].set is not none and lines[i].set == lines[j].set and cargo[i].quantity > 0 {
        cargo[j].quantity == lines[j].quantity
      }
    }
  }
}

// Returns the position of each loose line and of each set's first line. What matters most comes
// first. Among equals the dearest does, so that cheap things fill the room that's left.
fn order_of_preference(lines: [Line], sets: Map<Text?, List<Int>>) -> List<Int> {
  var ranked = List<(Int, Int, Int)>()
  for set, members in sets {
    if set is none {
      for at in members {
        ranked.push((Int(lines[at].priority), -lines[at].unit_value.units, at))
      }
    } else {
      priority = members.map(at => Int(lines[at].priority)).min() else panic("a set has a member")
      ranked.push((priority, -members.sum(at => lines[at].value().units), members[0]))
    }
  }

  ranked.sorted().map(((_, _, at)) => at)
}

// What has been chosen so far, with running totals.
type Load { allowance: Allowance, cargo: List<Line>, centavos: Int, pieces: Map<Text, Int> }
  claim @centavos == centavos_in(@cargo)
  claim every kind: Text { (@pieces.get(kind) else 0) == pieces_of(@cargo, kind) }
  claim is_within(@cargo, @allowance)

fn Load.empty(lines: [Line], allowance: Allowance) -> Load {
  Load {
    allowance,
    cargo: lines.map(line => Line { ..line, quantity: 0 }),
    centavos: 0,
    pieces: Map(),
  }
}

// Returns the largest quantity that a line could have, beside the rest of the load.
fn Load.room_for(self, at: Int) -> Int {
  if @allowance.shipments == 0 { return 0 }

  line = @cargo[at]
  by_value = (@allowance.value.units - @centavos) / line.unit_value.units
  by_kind = @allowance.quantity_of(line.kind) - (@pieces.get(line.kind) else 0)
  line.quantity + min(by_value, by_kind)
}

fn Load.set_quantity(edit self, at: Int, quantity: Pieces) {
  require 0 <= at < @cargo.size
  require quantity <= @room_for(at)
  claim identical(@allowance, old @allowance)
  claim @cargo == (old @cargo).with_item_at(at, Line { ..(old @cargo)[at], quantity })

  added = quantity - @cargo[at].quantity
  @centavos += @cargo[at].unit_value.units * added
  @pieces.get_or_insert(@cargo[at].kind, 0) += added
  @cargo[at].quantity = quantity
}

// Adds all of the lines at `members`, or none of them.
fn Load.add_set(edit self, lines: [Line], members: [Int]) {
  proved require only_lowers_quantities(@cargo, lines)
  proved require every at in members { 0 <= at < lines.size }
  claim identical(@allowance, old @allowance) and only_lowers_quantities(@cargo, lines)
  claim every at in 0..lines.size { members.has(at) or @cargo[at] == (old @cargo)[at] }
  claim (every at in members { @cargo[at].quantity == lines[at].quantity })
    or every at in members { @cargo[at].quantity == 0 }

  for at in members { @set_quantity(at, min(lines[at].quantity, @room_for(at))) }

  if members.any(at => @cargo[at].quantity < lines[at].quantity) {
    for at in members { @set_quantity(at, 0) }
  }
}
