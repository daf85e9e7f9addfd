// Saves the boxes that a plan makes.
import error
import server/private_rows { Private }
import server/saved_state { Tx }
import ./access { Viewer }
import ./box_routes { check_scaled_quota }
import ./boxes { GiftBox, SavedBox }
import ./plans { Plan, PlanOptions, is_settled, plan_for }
import ./state { State }

// Books the plan that the sender approved, and returns the ids of the booked boxes.
pub fn book_approved(
  edit state: State,
  edit tx: Tx,
  options: PlanOptions,
  plan_id: Str,
) -> List<Text> {
  viewer = access.writer_for(tx)
  parts = approved_parts(state, viewer, options, plan_id)
  state.plans_booked.put(tx.user_id, Private(tx.user_id, viewer.plans_booked(state) + 1))
  var ids = save_parts(parts, edit state, edit tx)
  if not is_settled(state.bulletin(), viewer.boxes(state)) {
    panic("a plan left a shipment over a limit")
  }

  ids.truncate(parts.count(it => it.box.consignment is not none))
  ids
}

// A box that's made from some or all of the loose box whose id is `source`.
pub data BoxPart { source: Text, box: GiftBox }

// Returns the boxes that the sender's plan makes, if it's the one that they approved. It's worked
// out again, since a box, a rate, a limit or a consignment may have changed since they saw it.
pub fn approved_parts(
  state: State,
  viewer: Viewer,
  options: PlanOptions,
  plan_id: Str,
) -> List<BoxPart> {
  boxes = viewer.boxes(state)
  plan = plan_for(state.bulletin(), boxes, viewer.plans_booked(state), options)
  if plan.id != plan_id {
    fail error.conflict("That plan is out of date. Ask for a new one.", code: "out_of_date")
  }

  parts = parts_of(plan, boxes)
  sources = Set.of(parts.map(it => it.source))
  check_scaled_quota(
    boxes.filter(saved => not sources.has(saved.id)),
    added_boxes: parts.size,
    added_items: parts.sum(it => it.box.items.size),
    scale: 2,
  )
  parts
}

// Returns what's booked, in the plan's order, and then what stays of those same boxes.
fn parts_of(take plan: Plan, boxes: [SavedBox]) -> List<BoxPart> {
  declared = Map.of(boxes, saved => (saved.id, saved.box))
  var parts = List<BoxPart>()
  for booking in take plan.book {
    for hold in take booking.boxes {
      box = GiftBox { ..declared[hold.box], consignment: booking.consignment, items: hold.items }
      parts.push(BoxPart { source: hold.box, box })
    }
  }

  booked = Set.of(parts.map(it => it.source))
  for source, staying in plan.stay.group_by(it => it.box) {
    if booked.has(source) {
      box = GiftBox { ..declared[source], items: staying.map(it => it.item) }
      parts.push(BoxPart { source, box })
    }
  }

  parts
}

// The first part of each box takes that box's place. Returns the id of each part.
fn save_parts(parts: [BoxPart], edit state: State, edit tx: Tx) -> List<Text> {
  var ids = List<Text>(), replaced = Set<Text>()
  for it in parts {
    row = Private(tx.user_id, it.box)
    if replaced.add(it.source) {
      state.boxes.put((tx.user_id, it.source), row)
      ids.push(it.source)
    } else {
      id = tx.new_id()
      state.boxes.insert((tx.user_id, id), row)
      ids.push(id)
    }
  }

  ids
}
