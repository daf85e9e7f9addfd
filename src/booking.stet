// Saves the boxes that a plan makes.
import error
import server/private_rows { Private }
import server/saved_state { Tx }
import ./access { Viewer, stored_box }
import ./box_routes { check_scaled_quota }
import ./boxes { GiftBox, SavedBox }
import ./bulletin { Bulletin }
import ./plans { Plan, PlanOptions, is_settled, none_is_open_and_over, plan_for }
import ./state { State }
import ./suggestions { changes_only }

// Books the plan that the sender approved, and returns the ids of the booked boxes.
pub fn book_approved(
  edit state: State,
  edit tx: Tx,
  options: PlanOptions,
  plan_id: Str,
) -> List<Text> {
  spec offer = approved_parts(old state, access.writer_for(old tx), options, plan_id)
  claim succeeds == (offer succeeds)
  claim if fails { identical(state, old state) }
  claim identical(state, State {
    ..old state,
    boxes: state.boxes,
    plans_booked: state.plans_booked,
  })

  claim if succeeds { moves_only_loose_boxes(old state, state) }
  claim if succeeds {
    any ids: List<Text> {
      saves_parts(offer, ids, tx.user_id, old state, state) and result.is_prefix_of(ids)
    }
  }

  // This one is checked on every call.
  claim if succeeds {
    none_is_open_and_over(state.bulletin(), access.writer_for(tx).boxes(state))
  }

  viewer = access.writer_for(tx)
  parts = approved_parts(state, viewer, options, plan_id)
  var ids = save_parts(parts, edit state, edit tx)
  state.plans_booked.put(tx.user_id, Private(tx.user_id, viewer.plans_booked(state) + 1))
  if not is_settled(state.bulletin(), viewer.boxes(state)) {
    panic("a plan left a shipment over a limit")
  }

  ids.truncate(parts.count(it => it.box.consignment is not none))
  ids
}

// A box that's made from some or all of the loose box whose id is `source`.
pub data BoxPart { source: Text, box: GiftBox }

// Returns the boxes that the sender's plan makes, if it's the one that they approved. It's worked
// out again, since a box, a rate, a limit or a consignment may have changed since they saw it.
pub fn approved_parts(
  state: State,
  viewer: Viewer,
  options: PlanOptions,
  plan_id: Str,
) -> List<BoxPart> {
  claim if succeeds {
    every it in result {
      is_loose(state, viewer.sender(), it.source) and it.is_ashore(state.bulletin())
    }
  }

  boxes = viewer.boxes(state)
  plan = plan_for(state.bulletin(), boxes, viewer.plans_booked(state), options)
  if plan.id != plan_id {
    fail error.conflict("That plan is out of date. Ask for a new one.", code: "out_of_date")
  }

  parts = parts_of(plan, boxes)
  sources = Set.of(parts.map(it => it.source))
  check_scaled_quota(
    boxes.filter(saved => not sources.has(saved.id)),
    added_boxes: parts.size,
    added_items: parts.sum(it => it.box.items.size),
    scale: 2,
  )
  parts
}

// Returns what's booked, in the plan's order, and then what stays of those same boxes.
fn parts_of(take plan: Plan, boxes: [SavedBox]) -> List<BoxPart> {
  claim every it in result {
    any booking in (old plan).book { booking.boxes.any(hold => hold.box == it.source) }
  }

  claim every it in result {
    it.box.consignment is none
      or (old plan).book.any(booking => booking.consignment == it.box.consignment)
  }

  declared = Map.of(boxes, saved => (saved.id, saved.box))
  var parts = List<BoxPart>()
  for booking in take plan.book {
    for hold in take booking.boxes {
      box = GiftBox { ..declared[hold.box], consignment: booking.consignment, items: hold.items }
      parts.push(BoxPart { source: hold.box, box })
    }
  }

  booked = Set.of(parts.map(it => it.source))
  for source, staying in plan.stay.group_by(it => it.box) {
    if booked.has(source) {
      box = GiftBox { ..declared[source], consignment: none, items: staying.map(it => it.item) }
      parts.push(BoxPart { source, box })
    }
  }

  parts
}

// The first part of each box takes that box's place. Returns the id of each part.
fn save_parts(parts: [BoxPart], edit state: State, edit tx: Tx) -> List<Text> {
  proved require every it in parts { is_loose(state, tx.user_id, it.source) }
  claim saves_parts(parts, result, tx.user_id, old state, state)
  claim identical(state, State { ..old state, boxes: state.boxes })

  var ids = List<Text>(), replaced = Set<Text>()
  for at, it in parts {
    invariant identical(state, State { ..old state, boxes: state.boxes })
    invariant saves_parts(parts[..at], ids, tx.user_id, old state, state)
    invariant every id: Text {
      replaced.has(id) == parts[..at].any(done => done.source == id)
    }

    row = Private(tx.user_id, it.box)
    if replaced.add(it.source) {
      state.boxes.put((tx.user_id, it.source), row)
      ids.push(it.source)
    } else {
      id = tx.new_id()
      state.boxes.insert((tx.user_id, id), row)
      ids.push(id)
    }
  }

  ids
}

// Each part is saved under an id of its own, which is new unless it's the first part of its box.
// No other box is added, changed or removed.
spec fn saves_parts(
  parts: [BoxPart],
  ids: [Text],
  sender: Str,
  before: State,
  after: State,
) -> Bool {
  ids.size == parts.size
    and ids.all_distinct(id => id)
    and (every at, it in parts { stored_box(after, sender, ids[at]) == it.box })
    and (every at, it in parts {
      if any earlier in 0..at { parts[earlier].source == it.source } {
        before.boxes.row((sender, ids[at])) is none
      } else {
        ids[at] == it.source
      }
    })
    and changes_only(ids, sender, before, after)
}

spec fn is_loose(state: State, sender: Str, id: Str) -> Bool {
  stored_box(state, sender, id) is some(box) and box.consignment is none
}

spec fn BoxPart.is_ashore(self, bulletin: Bulletin) -> Bool {
  if @box.consignment is some(id) { bulletin.is_open(id) }
}

// Whatever was booked stays as it was, and nothing is put on a consignment that has sailed.
spec fn moves_only_loose_boxes(before: State, after: State) -> Bool {
  every key: (Text, Text) {
    identical(after.boxes.row(key), before.boxes.row(key))
      or ((before.boxes.row(key) is none or is_loose(before, key.0, key.1))
        and stored_box(after, key.0, key.1) is some(box)
        and if box.consignment is some(id) { before.bulletin().is_open(id) })
  }
}
