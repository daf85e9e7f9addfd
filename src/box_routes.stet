// The routes by which senders declare their boxes and book them on consignments.
import error
import format
import json { Json }
import server/http { Request, Response, SignedIn }
import server/private_rows { Private }
import server/verbs { Verbs }
import ./access { Viewer }
import ./boxes { GiftBox }
import ./bulletin { Bulletin }
import ./money { Currency, max_amount }
import ./paging { Page, PageQuery }
import ./quota
import ./state { State, database }

pub fn add_routes(edit router: http.Router<Text>) {
  router.read("GET /boxes", list)
  router.read("GET /boxes/:id", show)
  router.write("DELETE /boxes/:id", delete)

  router.with(http.Options { max_body: 1 << 20 }, group => {
    // allow(mass-assignment): the sender sets every field.
    group.write("POST /boxes", create)
    group.write("PATCH /boxes/:id", change)
  })
}

pub data BoxView { id: Text, declared: format.Flat<GiftBox> }
pub BoxView is Json

pub fn view(id: Str, box: GiftBox) -> BoxView { BoxView { id, declared: format.Flat(box) } }

// A proof can't tell which rows the store puts on a page, so privacy.stet leaves this route to
// tests.
fn list(caller: SignedIn<Text>, request: Request, query: PageQuery) -> Page<BoxView> {
  database.read(request, state => {
    viewer = access.viewer_for(caller)
    newest_first = state.boxes.all().under(viewer.sender()).reversed()
    page = newest_first.page(query.from, query.limit, ((_, id), row) => view(id, viewer.open(row)))
    Page { items: page.items, next: page.next }
  })
}

// The other handlers only pass their inputs on to the functions below them. Put new logic in those,
// where privacy.stet covers it.
fn show(caller: SignedIn<Text>, request: Request, id: Str) -> BoxView {
  database.read(request, state => find_box(state, access.viewer_for(caller), id))
}

fn create(caller: SignedIn<Text>, request: Request, box: GiftBox) -> Response {
  database.write(request, caller, (state, tx) => {
    http.json_of(201, create_box(edit state, access.writer_for(tx), tx.new_id(), box))
  })
}

fn change(
  caller: SignedIn<Text>,
  request: Request,
  id: Str,
  patch: http.Patch<GiftBox>,
) -> Response {
  database.write(request, caller, (state, tx) => {
    http.json_of(200, change_box(edit state, access.writer_for(tx), id, patch))
  })
}

fn delete(caller: SignedIn<Text>, request: Request, id: Str) -> Response {
  database.write(request, caller, (state, tx) => {
    delete_box(edit state, access.writer_for(tx), id)
    http.empty(204)
  })
}

pub fn find_box(state: State, viewer: Viewer, id: Str) -> BoxView {
  view(id, viewer.box(state, id))
}

pub fn create_box(edit state: State, viewer: Viewer, id: Str, box: GiftBox) -> BoxView {
  check_declaration(state.bulletin(), box)
  quota.check_declared(viewer.boxes(state), added_boxes: 1, added_items: box.items.size)
  state.boxes.insert(viewer.key(id), Private(viewer.sender(), box))
  view(id, box)
}

pub fn change_box(
  edit state: State,
  viewer: Viewer,
  id: Str,
  patch: http.Patch<GiftBox>,
) -> BoxView {
  // A suggestion or a plan can double a full quota. That doesn't stop its sender from booking,
  // unbooking, correcting or lightening a box.
  claim if viewer.box(old state, id) returns before
      and patch.applied_to(before) returns after
      and viewer.boxes(old state) returns kept
      and (check_not_sailed((old state).bulletin(), before) succeeds)
      and (check_declaration((old state).bulletin(), after) succeeds)
      and after.items.size <= before.items.size
      and kept.size <= 2_000
      and kept.sum(saved => saved.box.items.size) <= 20_000 {
    succeeds
  }

  current = viewer.box(state, id)
  check_not_sailed(state.bulletin(), current)

  // allow(mass-assignment): the sender sets every field.
  box = patch.applied_to(current)
  check_declaration(state.bulletin(), box)
  quota.check_declared(
    viewer.boxes(state),
    added_boxes: 0,
    added_items: box.items.size - current.items.size,
  )
  state.boxes.put(viewer.key(id), Private(viewer.sender(), box))
  view(id, box)
}

pub fn delete_box(edit state: State, viewer: Viewer, id: Str) {
  check_not_sailed(state.bulletin(), viewer.box(state, id))
  state.boxes.remove(viewer.key(id))
}

fn check_declaration(bulletin: Bulletin, box: GiftBox) {
  _ = error.check_field("currency", bulletin.current_rate(box.currency), "has no exchange rate yet")

  // With the quota, this keeps a year's total in pesos far from overflowing.
  if box.declared_value() > max_amount {
    fail error.bad_request("A box may be worth at most 1,000,000,000 in its own currency.")
  }

  check_not_sailed(bulletin, box)
}

fn check_not_sailed(bulletin: Bulletin, box: GiftBox) {
  id = box.consignment else return
  error.check_field("consignment", bulletin.consignments.get(id), "doesn't exist").check_open()
}
