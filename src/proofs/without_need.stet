// Proves that nothing is held back that could have gone, even if the sender's earlier shipments
// that are open and over a limit took no allowance at all. Nothing calls this code.
part of suggestions

// Whether `kept` is what these shipments use, leaving out those that are open and over a limit.
spec fn is_kept_by(kept: Usage, ahead: [Assessment]) -> Bool {
  kept.shipments == ahead.count(it => not it.is_unsettled_spec())
    and kept.value.units
      == ahead.sum(it => if it.is_unsettled_spec() { 0 } else { centavos_in(it.lines) })
}

pub proof fn nothing_is_held_without_need(
  bulletin: Bulletin,
  boxes: [SavedBox],
  year: Int,
  checked: [Assessment],
  turn: Int,
  kept: Usage,
  roomier: Allowance,
) {
  require assess_year(bulletin, boxes, year) returns all and identical(all[..], checked)
  require 0 <= turn < checked.size, is_kept_by(kept, checked[..turn])
  require identical(roomier, Allowance.after(kept, checked[turn].limits))

  spec assessment = checked[turn]
  spec cargo = choose_cargo(assessment.lines, assessment.allowance)
  claim if suggest(assessment) is some(suggestion) {
    lines_sent(suggestion.repackings, assessment.rates) == without_empty(cargo)
      and every at in 0..cargo.size { sends_all_it_can(cargo, assessment.lines, roomier, at) }
  }

  // Either those ahead all keep what they use, or it isn't short of anything that they took.
  if assessment.first_unsettled is none {
    prove kept == assessment.used_before
  } else if suggest(assessment) is not none {
    prove every at in 0..cargo.size { sends_all_it_can(cargo, assessment.lines, roomier, at) } by {
      cargo_rules.only_quantities_matter(cargo, assessment.lines, assessment.allowance, roomier, at)
    }
  }
}
