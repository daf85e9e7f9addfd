// Groups loose items into the lots that take turns in a plan.
import ./allowance { Line, Pieces }
import ./preference { are_sets_of, go_together, order_of_preference, rank }

// What takes one turn, which is a set or a line that's in none. There are `count` of it, and each
// is a bundle that can't be divided: the whole set, or one piece. `members` are the positions of
// the lines that it's made from.
pub data Lot { members: List<Int>, bundle: List<Line>, count: Pieces }

// Returns the lots that these lines make, in order of preference.
pub fn lots_of(lines: [Line]) -> List<Lot> {
  claim are_lots_of(result, lines)

  sets = List.filled_by(lines.size, at => at).group_by(at => lines[at].set)
  order_of_preference(lines, sets).map(at => lot_at(at, lines, sets))
}

fn lot_at(at: Int, lines: [Line], sets: Map<Text?, List<Int>>) -> Lot {
  proved require 0 <= at < lines.size and are_sets_of(sets, lines)
  claim result.is_made_of(lines) and result.rank_in(lines) == rank(lines, at)
  claim every i: Int { result.members.has(i) == go_together(lines, at, i) }

  line = lines[at]
  if line.set is none {
    return Lot { members: [at], bundle: [Line { ..line, quantity: 1 }], count: line.quantity }
  }

  members = sets.get(line.set) else panic("every line is in a group")
  Lot { members, bundle: members.map(member => lines[member]), count: 1 }
}

// Whether these lots have all of the lines and nothing else, with what matters most first.
pub spec fn are_lots_of(lots: [Lot], lines: [Line]) -> Bool {
  (every lot in lots { lot.is_made_of(lines) })
    and (every at in 0..lines.size {
      any lot in lots { lot.members.has(at) }
    })
    and lots.sorted((one, other) => one.rank_in(lines) < other.rank_in(lines))
}

// Whether it's one piece of a line, as many times as the line has it, or else a whole set once.
pub spec fn Lot.is_made_of(self, lines: [Line]) -> Bool {
  first = @members.first() else return false
  line = lines.get(first) else return false
  if line.set is none {
    return @members == [first]
      and @bundle == [Line { ..line, quantity: 1 }]
      and @count == line.quantity
  }

  @count == 1
    and @bundle.size == @members.size
    and (every at, member in @members {
      lines.get(member) == @bundle[at] and @bundle[at].set == line.set
    })
    and every at, other in lines { other.set != line.set or @members.has(at) }
}

pub spec fn Lot.rank_in(self, lines: [Line]) -> Int { rank(lines, @members.first() else 0) }
