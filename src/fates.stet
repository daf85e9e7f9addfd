// Carries the placements, which are about lots, back to each line.
part of plans

// What goes of one line on one sailing.
data Share { sailing: Int, quantity: Pieces, value: Pesos }

// Where one line goes, and the reason to give for any of it that stays.
data Fate { shares: List<Share> = [], reason: Reason }

// Takes the lots that had a turn and where they were placed, and returns a fate for each line.
fn fates_of(
  lines: [Line],
  lots: [Lot],
  placed: [Placement],
  reasons: Map<Int, Reason>,
) -> List<Fate> {
  proved require every lot in lots { lot.is_made_of(lines) }
  proved require every turn, lot in lots { count_placed(placed, turn) <= lot.count }
  claim keeps_sets_together(result, lines)
  claim every at, fate in result { has_a_turn(lots, at) or fate.shares.is_empty() }

  by_lot = placed.group_by(it => it.lot)
  var fates = List.filled_by(lines.size, at => Fate { reason: reasons[at] })
  for turn, lot in lots {
    invariant every at, fate in fates { has_a_turn(lots, at) or fate.shares.is_empty() }

    placements: List<Placement> = by_lot.get(turn) else []

    // These are the placements that the lemma speaks of, so a set has at most one.
    prove placements == placed.filter(it => it.lot == turn)
    proof one_bundle_goes_once(placed, turn)
    record(lot, placements, proof_only(lines), edit fates)
  }

  fates
}

// Gives each of a lot's lines its share of that lot's placements.
fn record(lot: Lot, placements: [Placement], lines: ProofOnly<[Line]>, edit fates: List<Fate>) {
  proved require lot.is_made_of(lines) and keeps_sets_together(fates, lines)
  proved require if lot.count <= 1 { is_at_most_one(placements) }
  claim keeps_sets_together(fates, lines)
  claim every at in 0..lines.size { lot.members.has(at) or fates[at] == (old fates)[at] }

  for at, member in lot.members {
    invariant fates.size == lines.size and every i in 0..lines.size {
      if lot.members[..at].has(i) {
        lines[i].set is none
          or (fates[i].is_whole(lines[i].quantity)
            and fates[i].sailing() == placements.first()?.sailing)
      } else {
        fates[i] == (old fates)[i]
      }
    }

    line = lot.bundle[at]
    fates[member].shares = placements.map(it => {
      Share {
        sailing: it.sailing,
        quantity: line.quantity * it.count,
        value: line.value() * it.count,
      }
    })
  }
}

spec fn is_at_most_one(placements: [Placement]) -> Bool {
  placements.size <= 1 and every it in placements { it.count == 1 }
}

proof fn one_bundle_goes_once(placed: [Placement], turn: Int) {
  claim if count_placed(placed, turn) <= 1 { is_at_most_one(placed.filter(it => it.lot == turn)) }
}

// Each line of a set goes whole or stays whole, and all of that set's lines do the same.
spec fn keeps_sets_together(fates: [Fate], lines: [Line]) -> Bool {
  fates.size == lines.size and every i, line in lines {
    line.set is none
      or (fates[i].is_whole(line.quantity) and every j, other in lines {
        other.set != line.set or fates[j].sailing() == fates[i].sailing()
      })
  }
}

spec fn Fate.is_whole(self, quantity: Int) -> Bool {
  @shares.size <= 1 and every share in @shares { share.quantity == quantity }
}

spec fn Fate.sailing(self) -> Int? { @shares.first()?.sailing }

// The consignment that a line goes on, if it's not divided.
spec fn Fate.consignment(self, bookings: [Booking]) -> Text? {
  bookings.get(try @sailing())?.consignment
}
