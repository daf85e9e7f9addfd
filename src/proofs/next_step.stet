// Proves that a sender whose open shipment is over a limit always has something to do about it.
// Nothing calls this code.
part of suggestions

pub fn suggests_or_points_to_a_suggestion(
  bulletin: Bulletin,
  boxes: [SavedBox],
  id: Str,
) -> ProofOnly<Bool> fails nothing {
  claim result

  assessment = assess(bulletin, boxes, id) catch _ { return proof_only(true) }
  if not assessment.is_unsettled() or suggest(assessment) is not none { return proof_only(true) }

  earlier = assessment.settle_first() else return proof_only(false)
  proof shipments.first_unsettled_doesnt_wait(bulletin, boxes, id, assessment, earlier)
  first = assess(bulletin, boxes, earlier) catch _ { return proof_only(false) }
  suggestion = suggest(first)
  proof_only(suggestion is not none)
}
