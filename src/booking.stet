// Saves the boxes that a plan makes.
import error
import time { Date }
import server/private_rows { Private }
import server/saved_state { Tx }
import ./access { Viewer, changes_only, stored_box }
import ./boxes { GiftBox, Item, SavedBox, pieces_like }
import ./bulletin { Bulletin }
import ./consignments { philippine_date }
import ./plans {
  Booking, Plan, PlanOptions, Stay, is_settled, is_settled_spec, pieces_booked, pieces_loose,
  pieces_planned, pieces_staying, plan_for,
}
import ./quota
import ./state { State }

// Books the plan that the sender approved, and returns the ids of the booked boxes.
pub fn book_approved(
  edit state: State,
  edit tx: Tx,
  options: PlanOptions,
  plan_id: Str,
) -> List<Text> {
  spec today = philippine_date((old tx).now)
  spec offer = approved_parts(old state, access.writer_for(old tx), options, today, plan_id)
  claim succeeds == (offer succeeds)
  claim if fails { identical(state, old state) }
  claim identical(state, State {
    ..old state,
    boxes: state.boxes,
    plans_booked: state.plans_booked,
  })

  claim if succeeds { moves_only_loose_boxes(old state, state, today) }
  claim if succeeds {
    any ids: List<Text> {
      saves_parts(offer, ids, tx.user_id, old state, state) and result.is_prefix_of(ids)
    }
  }

  // The ids that it returns are just those of the booked parts.
  claim if succeeds {
    every at, it in offer { (at < result.size) == it.is_booked() }
  }

  // This one is checked on every call.
  claim if succeeds {
    is_settled_spec(state.bulletin(), access.writer_for(tx).boxes(state))
  }

  viewer = access.writer_for(tx)
  parts = approved_parts(state, viewer, options, philippine_date(tx.now), plan_id)
  var ids = save_parts(parts, edit state, edit tx)
  state.plans_booked.put(tx.user_id, Private(tx.user_id, viewer.plans_booked(state) + 1))
  if not is_settled(state.bulletin(), viewer.boxes(state)) {
    panic("a plan left a shipment over a limit")
  }

  // The booked parts come first, so this drops just the ids of the boxes that stay loose.
  ids.truncate(parts.count(it => it.is_booked()))
  ids
}

// A box that's made from some or all of the loose box whose id is `source`.
pub data BoxPart { source: Text, box: GiftBox }

fn BoxPart.is_booked(self) -> Bool { @box.consignment is not none }

spec fn booked_come_first(parts: [BoxPart]) -> Bool {
  every at, it in parts {
    it.is_booked() == (at < parts.count(other => other.is_booked()))
  }
}

// Returns the boxes that the sender's plan makes, if it's the one that they approved. It's worked
// out again, since a box, a rate, a limit or a consignment may have changed since they saw it.
pub fn approved_parts(
  state: State,
  viewer: Viewer,
  options: PlanOptions,
  today: Date,
  plan_id: Str,
) -> List<BoxPart> {
  claim if succeeds {
    every it in result {
      is_loose_and_ready(state, viewer.sender(), it.source)
        and it.is_loose_or_in_time(state.bulletin(), today)
    }
  }

  // A box's parts have its recipient, currency and `ready`, and add up to just what it declared.
  claim if succeeds {
    every it in result {
      stored_box(state, viewer.sender(), it.source) is some(source)
        and it.box.has_details_of(source)
    }
  }

  claim if succeeds {
    every it in result {
      every sample: Item {
        pieces_in(result, it.source, sample) == pieces_loose(viewer.boxes(state), it.source, sample)
      }
    }
  }

  claim if succeeds { booked_come_first(result) }

  boxes = viewer.boxes(state)
  plan = plan_for(state.bulletin(), boxes, viewer.plans_booked(state), options, today)
  if plan.id != plan_id {
    fail error.conflict("That plan is out of date. Ask for a new one.", code: "out_of_date")
  }

  parts = parts_of(plan, boxes)
  sources = Set.of(parts.map(it => it.source))
  quota.check_divided(
    boxes.filter(saved => not sources.has(saved.id)),
    added_boxes: parts.size,
    added_items: parts.sum(it => it.box.items.size),
  )
  parts
}

// Returns what's booked, in the plan's order, and then what stays of those same boxes.
fn parts_of(take plan: Plan, boxes: [SavedBox]) -> List<BoxPart> {
  claim booked_come_first(result)
  claim every it in result { it.comes_from((old plan).book, boxes) }
  claim every it in result {
    every sample: Item {
      pieces_in(result, it.source, sample)
        == pieces_planned((old plan).book, (old plan).stay, it.source, sample)
    }
  }

  declared = Map.of(boxes, saved => (saved.id, saved.box))
  var parts = List<BoxPart>()
  for at, booking in take plan.book {
    invariant every it in parts { it.is_booked() and it.comes_from((old plan).book, boxes) }
    invariant every id: Text {
      every sample: Item {
        pieces_in(parts, id, sample) == pieces_booked((old plan).book[..at], id, sample)
      }
    }

    parts += booked_parts(booking, declared)
  }

  booked = Set.of(parts.map(it => it.source))
  rests = items_by_box(plan.stay)
  for source, items in rests {
    invariant booked_come_first(parts)
    invariant every it in parts {
      booked.has(it.source) and it.comes_from((old plan).book, boxes)
    }

    invariant every id: Text {
      every sample: Item {
        pieces_in(parts, id, sample)
          == pieces_booked((old plan).book, id, sample)
            + if booked.has(id) and not _rest.has(id) {
              pieces_staying((old plan).stay, id, sample)
            } else {
              0
            }
      }
    }

    if booked.has(source) {
      parts.push(BoxPart { source, box: GiftBox { ..declared[source], consignment: none, items } })
    }
  }

  parts
}

fn booked_parts(take booking: Booking, declared: Map<Text, GiftBox>) -> List<BoxPart> {
  claim every it in result {
    it.box.consignment == (old booking).consignment
      and (old booking).boxes.any(portion => portion.box == it.source)
      and declared.get(it.source) is some(box)
      and it.box.has_details_of(box)
  }

  claim every id: Text {
    every sample: Item {
      pieces_in(result, id, sample) == (old booking).pieces_from(id, sample)
    }
  }

  var parts = List<BoxPart>()
  for portion in take booking.boxes {
    box = GiftBox {
      ..declared[portion.box],
      consignment: booking.consignment,
      items: portion.items,
    }

    parts.push(BoxPart { source: portion.box, box })
  }

  parts
}

fn items_by_box(stay: [Stay]) -> Map<Text, List<Item>> {
  claim every id: Text {
    every sample: Item {
      pieces_staying(stay, id, sample)
        == if result.get(id) is some(items) { pieces_like(items, sample) } else { 0 }
    }
  }

  var items = Map<Text, List<Item>>()
  for it in stay { items.get_or_insert(it.box, []).push(it.item) }
  items
}

// Counts the pieces from the box with this id that are declared just as `sample` is.
spec fn pieces_in(parts: [BoxPart], id: Str, sample: Item) -> Int {
  parts.sum(it => if it.source == id { pieces_like(it.box.items, sample) } else { 0 })
}

// Whether something of its box is booked, and it's loose or on one of the plan's consignments.
spec fn BoxPart.comes_from(self, book: [Booking], boxes: [SavedBox]) -> Bool {
  (any booking in book { booking.boxes.any(portion => portion.box == @source) })
    and (@box.consignment is none or book.any(booking => booking.consignment == @box.consignment))
    and boxes.any(saved => saved.id == @source and @box.has_details_of(saved.box))
}

// The first part of each box takes that box's place. Returns the id of each part.
fn save_parts(parts: [BoxPart], edit state: State, edit tx: Tx) -> List<Text> {
  proved require every it in parts { is_loose_and_ready(state, tx.user_id, it.source) }
  claim saves_parts(parts, result, tx.user_id, old state, state)
  claim identical(state, State { ..old state, boxes: state.boxes })

  var ids = List<Text>(), replaced = Set<Text>()
  for at, it in parts {
    invariant identical(state, State { ..old state, boxes: state.boxes })
    invariant saves_parts(parts[..at], ids, tx.user_id, old state, state)
    invariant every id: Text {
      replaced.has(id) == parts[..at].any(done => done.source == id)
    }

    row = Private(tx.user_id, it.box)
    if replaced.add(it.source) {
      state.boxes.put((tx.user_id, it.source), row)
      ids.push(it.source)
    } else {
      id = tx.new_id()
      state.boxes.insert((tx.user_id, id), row)
      ids.push(id)
    }
  }

  ids
}

// Each part is saved under an id of its own, which is new unless it's the first part of its box.
// No other box is added, changed or removed.
spec fn saves_parts(
  parts: [BoxPart],
  ids: [Text],
  sender: Str,
  before: State,
  after: State,
) -> Bool {
  ids.size == parts.size
    and ids.all_distinct(id => id)
    and (every at, it in parts { stored_box(after, sender, ids[at]) == it.box })
    and (every at, it in parts {
      if any earlier in 0..at { parts[earlier].source == it.source } {
        before.boxes.row((sender, ids[at])) is none
      } else {
        ids[at] == it.source
      }
    })
    and changes_only(ids, sender, before, after)
}

spec fn is_loose_and_ready(state: State, sender: Str, id: Str) -> Bool {
  stored_box(state, sender, id) is some(box) and box.consignment is none and box.ready
}

spec fn BoxPart.is_loose_or_in_time(self, bulletin: Bulletin, today: Date) -> Bool {
  if @box.consignment is some(id) { bulletin.is_open_and_not_overdue(id, today) }
}

// Whatever was booked or isn't ready stays as it was, and nothing is put on a consignment that has
// sailed or is overdue.
spec fn moves_only_loose_boxes(before: State, after: State, today: Date) -> Bool {
  every key: (Text, Text) {
    identical(after.boxes.row(key), before.boxes.row(key))
      or ((before.boxes.row(key) is none or is_loose_and_ready(before, key.0, key.1))
        and stored_box(after, key.0, key.1) is some(box)
        and if box.consignment is some(id) { before.bulletin().is_open_and_not_overdue(id, today) })
  }
}
