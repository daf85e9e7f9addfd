// The terms in which the claims of cargo_choice.stet are written. A cargo is a shipment's lines,
// with each quantity lowered to what travels.
import ./allowance { Allowance, Line, centavos_in, is_within, is_within_yearly, pieces_of }
import ./preference { rank }

pub spec fn only_lowers_quantities(cargo: [Line], lines: [Line]) -> Bool {
  cargo.size == lines.size and every at, line in lines {
    cargo[at].quantity <= line.quantity
      and cargo[at] == Line { ..line, quantity: cargo[at].quantity }
  }
}

// If any piece of a set travels, then every piece of it does.
pub spec fn keeps_sets_whole(cargo: [Line], lines: [Line]) -> Bool {
  cargo.size == lines.size and every i in 0..lines.size {
    every j in 0..lines.size {
      if lines[i].set is not none and lines[i].set == lines[j].set and cargo[i].quantity > 0 {
        cargo[j].quantity == lines[j].quantity
      }
    }
  }
}

// Any other choice that keeps the rules, and sends more of the line at `at`, has to give up
// something that matters at least as much. So nothing is held that could simply have been added,
// or to make room for what matters less.
pub spec fn sends_all_it_can(cargo: [Line], lines: [Line], allowance: Allowance, at: Int) -> Bool {
  cargo.size == lines.size and 0 <= at < lines.size and every other: List<Line> {
    if fits(other, lines, allowance)
        and keeps_sets_whole(other, lines)
        and other[at].quantity > cargo[at].quantity {
      any i in 0..lines.size {
        other[i].quantity < cargo[i].quantity and rank(lines, i) <= rank(lines, at)
      }
    }
  }
}

pub spec fn fits(cargo: [Line], lines: [Line], allowance: Allowance) -> Bool {
  only_lowers_quantities(cargo, lines) and is_within(cargo, allowance)
}

// Whether `more` has at least as many of each line as `less` does.
pub spec fn covers(more: [Line], less: [Line]) -> Bool {
  more.size == less.size and every at in 0..less.size { less[at].quantity <= more[at].quantity }
}

pub proof fn more_pieces_raise_totals(more: [Line], less: [Line], lines: [Line], at: Int) {
  require only_lowers_quantities(more, lines), only_lowers_quantities(less, lines)
  require covers(more, less), 0 <= at < lines.size

  spec added = more[at].quantity - less[at].quantity
  claim centavos_in(less) + lines[at].unit_value.units * added <= centavos_in(more)
  claim pieces_of(less, lines[at].kind) + added <= pieces_of(more, lines[at].kind)

  fewer_pieces_lower_totals(less.with_item_at(at, more[at]), more, lines[at].kind)
}

// If only quantities keep something back, no other yearly value or number of shipments sends more.
pub proof fn only_quantities_matter(
  cargo: [Line],
  lines: [Line],
  allowance: Allowance,
  roomier: Allowance,
  at: Int,
) {
  require is_within_yearly(lines, allowance), sends_all_it_can(cargo, lines, allowance, at)
  require every kind: Text { roomier.quantity_of(kind) == allowance.quantity_of(kind) }
  claim sends_all_it_can(cargo, lines, roomier, at)
}

proof fn fewer_pieces_lower_totals(cargo: [Line], lines: [Line], kind: Str) {
  require only_lowers_quantities(cargo, lines)
  claim centavos_in(cargo) <= centavos_in(lines)
  claim pieces_of(cargo, kind) <= pieces_of(lines, kind)
}
