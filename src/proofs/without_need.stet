// Proves that nothing is held back that could have gone, even if the sender's earlier shipments
// that are open and over a limit took no allowance at all. Nothing calls this code.
part of suggestions

// Whether a shipment keeps what it uses, because it has sailed or is within its limits.
spec fn keeps_its_share(assessment: Assessment) -> Bool {
  assessment.shipment.consignment.schedule.stage is not :open
    or is_within(assessment.lines, assessment.allowance)
}

spec fn is_kept_by(kept: Usage, ahead: [Assessment]) -> Bool {
  kept.shipments == ahead.count(it => keeps_its_share(it))
    and kept.value.units == ahead.sum(it => if keeps_its_share(it) { centavos_in(it.lines) } else { 0 })
}

pub proof fn nothing_is_held_without_need(
  bulletin: Bulletin,
  boxes: [SavedBox],
  year: Int,
  checked: [Assessment],
  turn: Int,
  kept: Usage,
) {
  require assess_year(bulletin, boxes, year) returns all and identical(all[..], checked)
  require 0 <= turn < checked.size, is_kept_by(kept, checked[..turn])

  spec assessment = checked[turn]
  spec cargo = choose_cargo(assessment.lines, assessment.allowance)
  claim if suggest(assessment) is some(suggestion) {
    lines_sent(suggestion.repackings, assessment.rates) == without_empty(cargo)
      and every at in 0..cargo.size {
        sends_all_it_can(cargo, assessment.lines, Allowance.after(kept, assessment.limits), at)
      }
  }
}
