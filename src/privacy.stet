// Proves that what a sender is told doesn't depend on anyone else's boxes. Nothing calls this code.
// Each function runs one route's work on two states. Add one for each new route that reads boxes.
import error
import time { Date, Year }
import server/http
import ./access { Viewer }
import ./booking
import ./box_routes
import ./boxes { GiftBox }
import ./plan_routes
import ./plans { PlanOptions }
import ./shipment_routes
import ./state { State }
import ./suggestions

// Whether two states differ in nothing but other senders' boxes and their counts of plans.
pub spec fn look_alike(one: State, other: State, viewer: Viewer) -> Bool {
  identical(one, State { ..other, boxes: one.boxes, plans_booked: one.plans_booked })
    and identical(one.plans_booked.row(viewer.sender()), other.plans_booked.row(viewer.sender()))
    and every id: Text {
      identical(one.boxes.row((viewer.sender(), id)), other.boxes.row((viewer.sender(), id)))
    }
}

proof fn own_boxes_are_the_same(one: State, other: State, viewer: Viewer) {
  claim if look_alike(one, other, viewer)
      and viewer.boxes(one) returns first
      and viewer.boxes(other) returns second {
    identical(first, second)
  }

  if look_alike(one, other, viewer)
      and viewer.boxes(one) returns first
      and viewer.boxes(other) returns second {
    same_members_sorted(first, second, (a, b) => a.id < b.id)
  }
}

// A refusal could give something away too, so it's compared like a reply.
type Outcome<T> = replied(T) | refused(error.Error)

fn outcome<T>(reply: fn() -> T fails error.Error) -> Outcome<T> {
  :replied(reply() catch refusal { return :refused(refusal) })
}

pub fn shipment_is_private(one: State, other: State, viewer: Viewer, id: Str) -> ProofOnly<Bool>
    fails nothing {
  proved require look_alike(one, other, viewer)
  claim result

  first = outcome(() => shipment_routes.shipment_view(one, viewer, id))
  second = outcome(() => shipment_routes.shipment_view(other, viewer, id))
  proof own_boxes_are_the_same(one, other, viewer)
  proof_only(identical(first, second))
}

pub fn allowance_is_private(one: State, other: State, viewer: Viewer, year: Year) -> ProofOnly<Bool>
    fails nothing {
  proved require look_alike(one, other, viewer)
  claim result

  first = outcome(() => shipment_routes.year_view(one, viewer, year))
  second = outcome(() => shipment_routes.year_view(other, viewer, year))
  proof own_boxes_are_the_same(one, other, viewer)
  proof_only(identical(first, second))
}

// This decides whether a hold is refused, and what it saves. The new boxes' ids come from the
// store.
pub fn approval_is_private(
  one: State,
  other: State,
  viewer: Viewer,
  id: Str,
  suggestion: Str,
) -> ProofOnly<Bool> fails nothing {
  proved require look_alike(one, other, viewer)
  claim result

  first = outcome(() => suggestions.approved(one.bulletin(), viewer.boxes(one), id, suggestion))
  second =
    outcome(() => suggestions.approved(other.bulletin(), viewer.boxes(other), id, suggestion))
  proof own_boxes_are_the_same(one, other, viewer)
  proof_only(identical(first, second))
}

pub fn plan_is_private(
  one: State,
  other: State,
  viewer: Viewer,
  options: PlanOptions,
  today: Date,
) -> ProofOnly<Bool> fails nothing {
  proved require look_alike(one, other, viewer)
  claim result

  first = plan_routes.current_plan(one, viewer, options, today)
  second = plan_routes.current_plan(other, viewer, options, today)
  proof own_boxes_are_the_same(one, other, viewer)
  proof_only(identical(first, second))
}

// This decides whether booking a plan is refused, and what it saves.
pub fn booking_is_private(
  one: State,
  other: State,
  viewer: Viewer,
  options: PlanOptions,
  today: Date,
  id: Str,
) -> ProofOnly<Bool> fails nothing {
  proved require look_alike(one, other, viewer)
  claim result

  first = outcome(() => booking.approved_parts(one, viewer, options, today, id))
  second = outcome(() => booking.approved_parts(other, viewer, options, today, id))
  proof own_boxes_are_the_same(one, other, viewer)
  proof_only(identical(first, second))
}

pub fn finding_a_box_is_private(
  one: State,
  other: State,
  viewer: Viewer,
  id: Str,
) -> ProofOnly<Bool> fails nothing {
  proved require look_alike(one, other, viewer)
  claim result

  first = outcome(() => box_routes.find_box(one, viewer, id))
  second = outcome(() => box_routes.find_box(other, viewer, id))
  proof_only(identical(first, second))
}

pub fn creating_a_box_is_private(
  edit one: State,
  edit other: State,
  viewer: Viewer,
  id: Str,
  box: GiftBox,
) -> ProofOnly<Bool> fails nothing {
  proved require look_alike(one, other, viewer)
  claim result

  proof own_boxes_are_the_same(one, other, viewer)
  first = outcome(() => box_routes.create_box(edit one, viewer, id, box))
  second = outcome(() => box_routes.create_box(edit other, viewer, id, box))
  proof_only(identical(first, second))
}

pub fn changing_a_box_is_private(
  edit one: State,
  edit other: State,
  viewer: Viewer,
  id: Str,
  patch: http.Patch<GiftBox>,
) -> ProofOnly<Bool> fails nothing {
  proved require look_alike(one, other, viewer)
  claim result

  proof own_boxes_are_the_same(one, other, viewer)
  first = outcome(() => box_routes.change_box(edit one, viewer, id, patch))
  second = outcome(() => box_routes.change_box(edit other, viewer, id, patch))
  proof_only(identical(first, second))
}

pub fn deleting_a_box_is_private(
  edit one: State,
  edit other: State,
  viewer: Viewer,
  id: Str,
) -> ProofOnly<Bool> fails nothing {
  proved require look_alike(one, other, viewer)
  claim result

  first = outcome(() => box_routes.delete_box(edit one, viewer, id))
  second = outcome(() => box_routes.delete_box(edit other, viewer, id))
  proof_only(identical(first, second))
}
