// Proves SPEC.md's last sentence from end to end: once a suggestion is followed, the shipment
// that's then stored is within its limits. Nothing calls this code.
part of suggestions

pub fn following_brings_it_within_limits(
  edit state: State,
  edit tx: Tx,
  id: Str,
  suggestion_id: Str,
) -> ProofOnly<Bool> fails nothing {
  claim result

  viewer = access.writer_for(tx)
  original = copy state
  boxes = viewer.boxes(original)
  suggestion = approved(original.bulletin(), boxes, id, suggestion_id) catch _ {
    return proof_only(true)
  }

  before = assess(original.bulletin(), boxes, id) catch _ { return proof_only(false) }
  held_ids = follow_approved(edit state, edit tx, id, suggestion_id) catch _ {
    return proof_only(false)
  }

  // If everything was held, there's no shipment left to check.
  repacked = viewer.boxes(state)
  if not repacked.any(saved => saved.box.consignment == id) { return proof_only(true) }

  after = assess(state.bulletin(), repacked, id) catch _ { return proof_only(false) }

  // The stored boxes have the lines that the suggestion sent, and the allowance hasn't moved.
  proof {
    repackings = suggestion.repackings
    saved_boxes_are_listed(repackings, held_ids, tx.user_id, original, state, id, boxes, repacked)
    shipments.own_boxes_dont_change_allowance(state.bulletin(), boxes, repacked, id, before, after)
    stored_lines_are_those_sent(repackings, id, boxes, repacked, before.rates)
    prove every saved in after.shipment.boxes { before.rates.has(saved.box.currency) }
    shipments.rates_agree(state.bulletin(), after, before)
  }

  proof_only(is_within(after.lines, after.allowance))
}

// Whether these boxes are just those that something is sent in, each with just what's sent.
spec fn are_left(left: [SavedBox], repackings: [Repacking]) -> Bool {
  (every saved in left {
    traveling(repackings).any(it => sent_from(it) == contents_of(saved))
  })
    and every it in traveling(repackings) { left.any(saved => sent_from(it) == contents_of(saved)) }
}

spec fn traveling(repackings: [Repacking]) -> [Repacking] {
  repackings.filter(it => not it.split.sent.is_empty())
}

data Contents { id: Text, currency: Text, items: List<Item> }

spec fn contents_of(saved: SavedBox) -> Contents {
  Contents { id: saved.id, currency: saved.box.currency, items: saved.box.items }
}

spec fn sent_from(it: Repacking) -> Contents {
  Contents { id: it.saved.id, currency: it.saved.box.currency, items: it.split.sent }
}

proof fn saved_boxes_are_listed(
  repackings: [Repacking],
  held_ids: [Text],
  sender: Str,
  before: State,
  after: State,
  id: Str,
  boxes: [SavedBox],
  repacked: [SavedBox],
) {
  require are_boxes_of(boxes, before, sender), are_boxes_of(repacked, after, sender)
  require repackings.map(it => it.saved) == booked_on(boxes, id)
  require every it in repackings { it.split.adds_up_to(it.saved.box.items) }
  require saves_just(changed(repackings), held_ids, sender, before, after)
  claim are_left(booked_on(repacked, id), repackings)
  claim shipments.differ_only_on(id, boxes, repacked)
  claim every saved in booked_on(repacked, id) {
    booked_on(boxes, id).any(other => other.box.currency == saved.box.currency)
  }

  prove every it in repackings {
    stored_box(before, sender, it.saved.id) == it.saved.box and it.saved.box.consignment == id
  }

  prove every box_id: Text {
    stored_box(after, sender, box_id) == stored_box(before, sender, box_id)
      or repackings.any(it => it.saved.id == box_id)
      or (stored_box(before, sender, box_id) is none
        and stored_box(after, sender, box_id)?.consignment is none)
  } by {
    other_box_is_unchanged_or_new(repackings, held_ids, sender, before, after, box_id)
  }

  booked_boxes_are_in_order(boxes, id)
  prove every it in repackings { is_left(it, stored_box(after, sender, it.saved.id)) } by {
    repacked_box_is_left(repackings, held_ids, sender, before, after, it)
  }

  prove every saved: SavedBox {
    boxes.has(saved) == (stored_box(before, sender, saved.id) == saved.box)
  }

  prove every saved: SavedBox {
    repacked.has(saved) == (stored_box(after, sender, saved.id) == saved.box)
  }

  prove every saved in booked_on(repacked, id) { repackings.any(it => it.saved.id == saved.id) }
  prove every saved in booked_on(repacked, id) {
    repackings.any(it => not it.split.sent.is_empty() and sent_from(it) == contents_of(saved))
  }

  prove every it in traveling(repackings) {
    repacked.any(saved => saved.box.consignment == id and sent_from(it) == contents_of(saved))
  }

  prove every saved: SavedBox {
    saved.box.consignment is none
      or saved.box.consignment == id
      or repacked.has(saved) == boxes.has(saved)
  }

  prove every other: Text {
    if other != id { booked_on(boxes, other) == booked_on(repacked, other) }
  } by {
    other_shipment_is_unchanged(boxes, repacked, other)
  }
}

// Whether this is what should be stored under the id of a box that has been repacked.
spec fn is_left(it: Repacking, stored: GiftBox?) -> Bool {
  if it.split.sent.is_empty() {
    stored is some(box) and box.consignment is none
  } else {
    is_repacked(stored, it.saved.box, it.saved.box.consignment, it.split.sent)
  }
}

proof fn other_box_is_unchanged_or_new(
  repackings: [Repacking],
  held_ids: [Text],
  sender: Str,
  before: State,
  after: State,
  box_id: Text,
) {
  require saves_just(changed(repackings), held_ids, sender, before, after)
  claim stored_box(after, sender, box_id) == stored_box(before, sender, box_id)
    or repackings.any(it => it.saved.id == box_id)
    or (stored_box(before, sender, box_id) is none
      and stored_box(after, sender, box_id)?.consignment is none)
}

proof fn repacked_box_is_left(
  repackings: [Repacking],
  held_ids: [Text],
  sender: Str,
  before: State,
  after: State,
  it: Repacking,
) {
  require saves_just(changed(repackings), held_ids, sender, before, after)
  require repackings.has(it), repackings.all_distinct(other => other.saved.id)
  require stored_box(before, sender, it.saved.id) == it.saved.box,
    it.split.adds_up_to(it.saved.box.items)
  claim is_left(it, stored_box(after, sender, it.saved.id))

  if it.split.held.is_empty() {
    prove not changed(repackings).any(other => other.saved.id == it.saved.id)
  }
}

proof fn other_shipment_is_unchanged(boxes: [SavedBox], repacked: [SavedBox], id: Str) {
  require boxes.strictly_sorted((one, other) => one.id < other.id)
  require repacked.strictly_sorted((one, other) => one.id < other.id)
  require every saved: SavedBox {
    saved.box.consignment != id or repacked.has(saved) == boxes.has(saved)
  }

  claim booked_on(boxes, id) == booked_on(repacked, id)

  same_members_sorted(
    booked_on(boxes, id),
    booked_on(repacked, id),
    (one, other) => one.id < other.id,
  )
}

proof fn stored_lines_are_those_sent(
  repackings: [Repacking],
  id: Str,
  boxes: [SavedBox],
  repacked: [SavedBox],
  rates: Map<Text, Rate>,
) {
  require boxes.strictly_sorted((one, other) => one.id < other.id)
  require repacked.strictly_sorted((one, other) => one.id < other.id)
  require repackings.map(it => it.saved) == booked_on(boxes, id)
  require are_left(booked_on(repacked, id), repackings)
  claim lines_in(booked_on(repacked, id), rates) == lines_sent(repackings, rates)

  booked_boxes_are_in_order(boxes, id)
  (stored, sent) = (
    booked_on(repacked, id).map(saved => contents_of(saved)),
    traveling(repackings).map(it => sent_from(it)),
  )
  same_members_sorted(stored, sent, (one, other) => one.id < other.id)
  flat_map_same(
    booked_on(repacked, id),
    saved => lines_of(saved.box.items, rates.get(saved.box.currency)),
    traveling(repackings),
    it => lines_of(it.split.sent, rates.get(it.saved.box.currency)),
  )

  filter_flat_map(
    repackings,
    it => not it.split.sent.is_empty(),
    it => lines_of(it.split.sent, rates.get(it.saved.box.currency)),
  )
}
