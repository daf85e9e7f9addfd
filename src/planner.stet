// Chooses what can travel when a shipment is over its allowance.
import ./allowance { Allowance, Line, Pieces, centavos_in, is_within, pieces_of }
import ./cargo_rules {
  covers, fits, go_together, keeps_sets_whole, only_lowers_quantities, rank, sends_all_it_can,
}

// Returns the lines with each quantity lowered to what should travel. It starts from an empty load,
// and adds whatever still fits, in order of preference.
pub fn choose_cargo(lines: [Line], allowance: Allowance) -> List<Line> {
  claim is_within(result, allowance)
  claim only_lowers_quantities(result, lines)
  claim keeps_sets_whole(result, lines)
  claim every at in 0..lines.size { sends_all_it_can(result, lines, allowance, at) }

  sets = List.filled_by(lines.size, at => at).group_by(at => lines[at].set)
  order = order_of_preference(lines, sets)
  var load = Load.empty(lines, allowance)
  for turn, at in order {
    invariant keeps_sets_whole(load.cargo, lines)
    invariant every i in 0..lines.size {
      every later in turn..order.size {
        load.cargo[i].quantity == 0 or rank(lines, i) <= rank(lines, order[later])
      }
    }

    // Whatever has had its turn sends all that it can.
    invariant every i in 0..lines.size {
      every earlier in 0..turn {
        if go_together(lines, order[earlier], i) {
          sends_all_it_can(load.cargo, lines, allowance, i)
        }
      }
    }

    spec before = load.cargo
    if lines[at].set is none {
      load.fill(lines, at)
    } else {
      load.add_set(lines, sets.get(lines[at].set) else panic("every line is in a group"))
    }

    // A turn takes nothing out.
    prove covers(load.cargo, before)

    // It changes only its own lines, so it spoils no earlier turn.
    prove every i in 0..lines.size { go_together(lines, at, i) or load.cargo[i] == before[i] }
    prove every i in 0..lines.size {
      if sends_all_it_can(before, lines, allowance, i) {
        sends_all_it_can(load.cargo, lines, allowance, i)
      }
    }

    prove every i in 0..lines.size {
      if go_together(lines, at, i) { sends_all_it_can(load.cargo, lines, allowance, i) }
    }
  }

  load.cargo
}

// What takes one turn, which is a set or a line that's in none. There are `count` of it, and each
// is a bundle that can't be divided: the whole set, or one piece. `members` are the positions of
// the lines that it's made from.
pub data Lot { members: List<Int>, bundle: List<Line>, count: Pieces }

// Returns the lots that these lines make, in the order that `choose_cargo` keeps them.
pub fn lots_of(lines: [Line]) -> List<Lot> {
  claim every lot in result { lot.is_made_of(lines) }
  claim every at in 0..lines.size {
    any lot in result { lot.members.has(at) }
  }

  claim result.sorted((one, other) => one.rank_in(lines) < other.rank_in(lines))

  sets = List.filled_by(lines.size, at => at).group_by(at => lines[at].set)
  order_of_preference(lines, sets).map(at => lot_at(at, lines, sets))
}

fn lot_at(at: Int, lines: [Line], sets: Map<Text?, List<Int>>) -> Lot {
  proved require 0 <= at < lines.size and are_sets_of(sets, lines)
  claim result.is_made_of(lines) and result.rank_in(lines) == rank(lines, at)
  claim every i: Int { result.members.has(i) == go_together(lines, at, i) }

  line = lines[at]
  if line.set is none {
    return Lot { members: [at], bundle: [Line { ..line, quantity: 1 }], count: line.quantity }
  }

  members = sets.get(line.set) else panic("every line is in a group")
  Lot { members, bundle: members.map(member => lines[member]), count: 1 }
}

// Whether it's one piece of a line, as many times as the line has it, or else a whole set once.
pub spec fn Lot.is_made_of(self, lines: [Line]) -> Bool {
  first = @members.first() else return false
  line = lines.get(first) else return false
  if line.set is none {
    return @members == [first]
      and @bundle == [Line { ..line, quantity: 1 }]
      and @count == line.quantity
  }

  @count == 1
    and @bundle.size == @members.size
    and (every at, member in @members {
      lines.get(member) == @bundle[at] and @bundle[at].set == line.set
    })
    and every at, other in lines { other.set != line.set or @members.has(at) }
}

pub spec fn Lot.rank_in(self, lines: [Line]) -> Int { rank(lines, @members.first() else 0) }

// Returns the position of each loose line and of each set's first line. What matters most comes
// first. Among equals the dearest does, so that cheap things fill the room that's left.
fn order_of_preference(lines: [Line], sets: Map<Text?, List<Int>>) -> List<Int> {
  proved require are_sets_of(sets, lines)
  claim every at in result { 0 <= at < lines.size }
  claim every i in 0..lines.size {
    any at in result { go_together(lines, at, i) }
  }

  claim result.sorted((one, other) => rank(lines, one) < rank(lines, other))

  var ranked = List<(Int, Int, Int)>()
  for set, members in sets {
    invariant every entry in ranked {
      0 <= entry.2 < lines.size and entry.0 == rank(lines, entry.2)
    }

    invariant every i, line in lines {
      _rest.has(line.set) or any entry in ranked { go_together(lines, entry.2, i) }
    }

    if set is none {
      ranked += members.map(at => (Int(lines[at].priority), -lines[at].unit_value.units, at))
    } else {
      priority = members.map(at => Int(lines[at].priority)).min() else panic("a set has a member")
      prove priority == rank(lines, members[0])
      ranked.push((priority, -members.sum(at => lines[at].value().units), members[0]))
    }
  }

  ranked.sorted().map(((_, _, at)) => at)
}

spec fn are_sets_of(sets: Map<Text?, List<Int>>, lines: [Line]) -> Bool {
  (every at, line in lines { sets.get(line.set) is some(members) and members.has(at) })
    and every set, members in sets {
      members.size > 0 and every at in members { 0 <= at < lines.size and lines[at].set == set }
    }
}

// What has been chosen so far, with running totals.
type Load { allowance: Allowance, cargo: List<Line>, centavos: Int, pieces: Map<Text, Int> }
  claim @centavos == centavos_in(@cargo)
  claim every kind: Text { (@pieces.get(kind) else 0) == pieces_of(@cargo, kind) }
  claim is_within(@cargo, @allowance)

fn Load.empty(lines: [Line], allowance: Allowance) -> Load {
  Load {
    allowance,
    cargo: lines.map(line => Line { ..line, quantity: 0 }),
    centavos: 0,
    pieces: Map(),
  }
}

// Returns the largest quantity that a line could have, beside the rest of the load.
fn Load.room_for(self, at: Int) -> Int {
  if @allowance.shipments == 0 { return 0 }

  line = @cargo[at]
  by_value = (@allowance.value.units - @centavos) / line.unit_value.units
  by_kind = @allowance.quantity_of(line.kind) - (@pieces.get(line.kind) else 0)
  line.quantity + min(by_value, by_kind)
}

fn Load.set_quantity(edit self, at: Int, quantity: Pieces) {
  require 0 <= at < @cargo.size
  require quantity <= @room_for(at)
  claim identical(@allowance, old @allowance)
  claim @cargo == (old @cargo).with_item_at(at, Line { ..(old @cargo)[at], quantity })

  added = quantity - @cargo[at].quantity
  @centavos += @cargo[at].unit_value.units * added
  @pieces.get_or_insert(@cargo[at].kind, 0) += added
  @cargo[at].quantity = quantity
}

// Adds as much of one line as there's room for.
fn Load.fill(edit self, lines: [Line], at: Int) {
  proved require only_lowers_quantities(@cargo, lines) and 0 <= at < lines.size
  claim identical(@allowance, old @allowance) and only_lowers_quantities(@cargo, lines)
  claim every i in 0..lines.size { i == at or @cargo[i] == (old @cargo)[i] }
  claim covers(@cargo, old @cargo)
  claim every other: List<Line> {
    if fits(other, lines, @allowance) and covers(other, old @cargo) {
      other[at].quantity <= @cargo[at].quantity
    }
  }

  room = @room_for(at)
  prove every other: List<Line> {
    if fits(other, lines, @allowance) and covers(other, @cargo) { other[at].quantity <= room }
  } by {
    cargo_rules.more_pieces_raise_totals(other, @cargo, lines, at)
  }

  @set_quantity(at, min(lines[at].quantity, room))
}

// Adds all of the lines at `members`, or none of them.
fn Load.add_set(edit self, lines: [Line], members: [Int]) {
  proved require only_lowers_quantities(@cargo, lines)
  proved require every at in members { 0 <= at < lines.size }
  claim identical(@allowance, old @allowance) and only_lowers_quantities(@cargo, lines)
  claim every at in 0..lines.size { members.has(at) or @cargo[at] == (old @cargo)[at] }
  claim (every at in members { @cargo[at].quantity == lines[at].quantity })
    or every at in members { @cargo[at].quantity == 0 }

  // They're added if there's any way to do that without taking something out.
  claim every other: List<Line> {
    if fits(other, lines, @allowance)
        and covers(other, old @cargo)
        and has_all(other, lines, members) {
      has_all(@cargo, lines, members)
    }
  }

  for done, at in members {
    invariant every other: List<Line> {
      if fits(other, lines, @allowance)
          and covers(other, old @cargo)
          and has_all(other, lines, members) {
        covers(other, @cargo) and has_all(@cargo, lines, members[..done])
      }
    }

    @fill(lines, at)
  }

  if members.any(at => @cargo[at].quantity < lines[at].quantity) {
    for at in members { @set_quantity(at, 0) }
  }
}

spec fn has_all(cargo: [Line], lines: [Line], members: [Int]) -> Bool {
  every at in members { cargo.get(at)?.quantity == lines.get(at)?.quantity }
}
