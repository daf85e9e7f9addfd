// The order in which suggestions and plans give items their turns.
import ./allowance { Line }

// Returns the position of each line that's in no set, and of each set's first line. What matters
// most comes first. Among equals the dearest does, so that cheap things fill the room that's left.
pub fn order_of_preference(lines: [Line], sets: Map<Text?, List<Int>>) -> List<Int> {
  proved require are_sets_of(sets, lines)
  claim every at in result { 0 <= at < lines.size }
  claim every i in 0..lines.size {
    any at in result { go_together(lines, at, i) }
  }

  claim result.sorted((one, other) => rank(lines, one) < rank(lines, other))

  var ranked = List<(Int, Int, Int)>()
  for set, members in sets {
    invariant every entry in ranked {
      0 <= entry.2 < lines.size and entry.0 == rank(lines, entry.2)
    }

    invariant every i, line in lines {
      _rest.has(line.set) or any entry in ranked { go_together(lines, entry.2, i) }
    }

    if set is none {
      ranked += members.map(at => (Int(lines[at].priority), -lines[at].unit_value.units, at))
    } else {
      priority = members.map(at => Int(lines[at].priority)).min() else panic("a set has a member")
      prove priority == rank(lines, members[0])
      ranked.push((priority, -members.sum(at => lines[at].value().units), members[0]))
    }
  }

  ranked.sorted().map(((_, _, at)) => at)
}

pub spec fn are_sets_of(sets: Map<Text?, List<Int>>, lines: [Line]) -> Bool {
  (every at, line in lines { sets.get(line.set) is some(members) and members.has(at) })
    and every set, members in sets {
      members.size > 0 and every at in members { 0 <= at < lines.size and lines[at].set == set }
    }
}

pub spec fn go_together(lines: [Line], i: Int, j: Int) -> Bool {
  0 <= i < lines.size
    and 0 <= j < lines.size
    and (i == j or (lines[i].set is not none and lines[i].set == lines[j].set))
}

// This is 0 for what matters most. A set matters as much as its most important line.
pub spec fn rank(lines: [Line], at: Int) -> Int {
  if any i in 0..lines.size { go_together(lines, at, i) and lines[i].priority is :high } {
    0
  } else if any i in 0..lines.size { go_together(lines, at, i) and lines[i].priority is :normal } {
    1
  } else {
    2
  }
}
