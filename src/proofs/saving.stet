// Lemmas for following.stet.
part of suggestions

proof fn one_more_is_saved(
  done: [Repacking],
  held_ids: [Text],
  it: Repacking,
  held_id: Text,
  sender: Str,
  before: State,
  midway: State,
  after: State,
) {
  require saves_just(done, held_ids, sender, before, midway)
  require not held_ids.has(it.saved.id), not done.any(other => other.saved.id == it.saved.id)
  require is_saved(it, held_id, sender, midway, after)
  require changes_only([it.saved.id, held_id], sender, midway, after)
  claim saves_just(done + [it], held_ids + [held_id], sender, before, after)

  prove not held_ids.has(held_id) and not done.any(other => other.saved.id == held_id)
}

proof fn booked_boxes_are_in_order(boxes: [SavedBox], consignment_id: Str) {
  require boxes.strictly_sorted((one, other) => one.id < other.id)
  claim booked_on(boxes, consignment_id).strictly_sorted((one, other) => one.id < other.id)
}

proof fn saving_spares_other_consignments(
  repackings: [Repacking],
  held_ids: [Text],
  sender: Str,
  before: State,
  after: State,
  consignment_id: Str,
) {
  require saves_just(repackings, held_ids, sender, before, after)
  require every it in repackings {
    stored_box(before, sender, it.saved.id) == it.saved.box
      and it.saved.box.consignment == consignment_id
  }

  claim spares_other_consignments(consignment_id, before, after)
}
