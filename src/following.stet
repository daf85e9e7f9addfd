// Saves the boxes that a suggestion leaves, and those that it holds.
part of suggestions

// Follows the suggestion that the sender approved, and returns the ids of the held boxes.
pub fn follow_approved(
  edit state: State,
  edit tx: Tx,
  consignment_id: Str,
  suggestion_id: Str,
) -> List<Text> {
  spec offer = approved(
    (old state).bulletin(),
    access.writer_for(old tx).boxes(old state),
    consignment_id,
    suggestion_id,
  )
  claim succeeds == (offer succeeds)
  claim if succeeds {
    saves_just(changed(offer.repackings), result, tx.user_id, old state, state)
  }

  claim if succeeds {
    state.consignments.row(consignment_id)?.schedule.stage == :open
      and spares_other_consignments(consignment_id, old state, state)
  }

  claim identical(state, State { ..old state, boxes: state.boxes })
  claim if fails { identical(state, old state) }

  boxes = access.writer_for(tx).boxes(state)
  suggestion = approved(state.bulletin(), boxes, consignment_id, suggestion_id)
  held_ids = suggestion.follow(edit state, edit tx)
  proof saving_spares_other_consignments(
    changed(suggestion.repackings),
    held_ids,
    tx.user_id,
    old state,
    state,
    consignment_id,
  )
  held_ids
}

// Moves what's held from each box into one for the same recipient, on no consignment, and returns
// the ids of those. A box that's held whole keeps its id.
pub fn Suggestion.follow(self, edit state: State, edit tx: Tx) -> List<Text> {
  proved require every it in @repackings {
    stored_box(state, tx.user_id, it.saved.id) == it.saved.box
  }

  proved require @repackings.all_distinct(it => it.saved.id)
  claim saves_just(changed(@repackings), result, tx.user_id, old state, state)
  claim identical(state, State { ..old state, boxes: state.boxes })

  var held_ids = List<Text>()
  for at, it in @repackings {
    invariant saves_just(changed(@repackings[..at]), held_ids, tx.user_id, old state, state)

    if it.split.held.is_empty() { continue }

    spec midway = state
    held_id = save(it, edit state, edit tx)
    proof one_more_is_saved(
      changed(@repackings[..at]),
      held_ids,
      it,
      held_id,
      tx.user_id,
      old state,
      midway,
      state,
    )
    held_ids.push(held_id)
  }

  held_ids
}

// Returns the id of the box that has what's held.
fn save(it: Repacking, edit state: State, edit tx: Tx) -> Text {
  claim is_saved(it, result, tx.user_id, old state, state)
  claim changes_only([it.saved.id, result], tx.user_id, old state, state)
  claim identical(state, State { ..old state, boxes: state.boxes })

  Repacking { saved, split } = it
  held = Private(tx.user_id, GiftBox { ..saved.box, consignment: none, items: split.held })
  if split.sent.is_empty() {
    state.boxes.put((tx.user_id, saved.id), held)
    return saved.id
  }

  lighter = GiftBox { ..saved.box, items: split.sent }
  state.boxes.put((tx.user_id, saved.id), Private(tx.user_id, lighter))
  held_id = tx.new_id()
  state.boxes.insert((tx.user_id, held_id), held)
  held_id
}

// Each repacking is saved, with a held box of its own, and no other box is added, changed or
// removed.
pub spec fn saves_just(
  repackings: [Repacking],
  held_ids: [Text],
  sender: Str,
  before: State,
  after: State,
) -> Bool {
  held_ids.size == repackings.size
    and held_ids.all_distinct(id => id)
    and (every at, it in repackings { is_saved(it, held_ids[at], sender, before, after) })
    and changes_only(repackings.map(it => it.saved.id) + held_ids, sender, before, after)
}

pub spec fn is_saved(
  it: Repacking,
  held_id: Str,
  sender: Str,
  before: State,
  after: State,
) -> Bool {
  Repacking { saved, split } = it
  is_repacked(stored_box(after, sender, held_id), saved.box, none, split.held)
    and if split.sent.is_empty() {
      held_id == saved.id
    } else {
      is_repacked(stored_box(after, sender, saved.id), saved.box, saved.box.consignment, split.sent)
        and held_id != saved.id
        and stored_box(before, sender, held_id) is none
    }
}

pub spec fn is_repacked(
  stored: GiftBox?,
  original: GiftBox,
  consignment: Text?,
  items: [Item],
) -> Bool {
  stored is some(box)
    and box.has_details_of(original)
    and box.consignment == consignment
    and box.items == items
}

// No box is put on any other consignment, taken off one or changed there.
pub spec fn spares_other_consignments(consignment_id: Str, before: State, after: State) -> Bool {
  every key: (Text, Text) {
    was_on = stored_box(before, key.0, key.1)?.consignment
    is_on = stored_box(after, key.0, key.1)?.consignment
    identical(after.boxes.row(key), before.boxes.row(key))
      or ((was_on is none or was_on == consignment_id)
        and (is_on is none or is_on == consignment_id))
  }
}
