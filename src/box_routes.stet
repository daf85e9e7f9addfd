// The routes by which senders declare their boxes and book them on consignments.
import error
import format
import json { Json }
import server/http { Request, Response, SignedIn }
import server/private_rows { Private }
import server/verbs { Verbs }
import ./access { Viewer }
import ./boxes { GiftBox }
import ./money { Currency, max_amount }
import ./paging { Page, PageQuery }
import ./state { State, database }

// Checking a shipment reads all of its sender's boxes, so these bound its time and memory.
const max_boxes_per_sender = 1_000
const max_items_per_sender = 10_000

pub fn add_routes(edit router: http.Router<Text>) {
  router.read("GET /boxes", list)
  router.read("GET /boxes/:id", show)
  router.write("DELETE /boxes/:id", delete)

  router.with(http.Options { max_body: 1 << 20 }, group => {
    // allow(mass-assignment): the sender sets every field.
    group.write("POST /boxes", create)
    group.write("PATCH /boxes/:id", change)
  })
}

pub data BoxView { id: Text, declared: format.Flat<GiftBox> }
pub BoxView is Json

pub fn view(id: Str, box: GiftBox) -> BoxView { BoxView { id, declared: format.Flat(box) } }

fn list(caller: SignedIn<Text>, request: Request, query: PageQuery) -> Page<BoxView> {
  database.read(request, state => {
    viewer = access.viewer_for(caller)
    newest_first = state.boxes.all().under(viewer.sender()).reversed()
    page = newest_first.page(query.from, query.limit, ((_, id), row) => view(id, viewer.open(row)))
    Page { items: page.items, next: page.next }
  })
}

fn show(caller: SignedIn<Text>, request: Request, id: Str) -> BoxView {
  database.read(request, state => view(id, access.viewer_for(caller).box(state, id)))
}

fn create(caller: SignedIn<Text>, request: Request, box: GiftBox) -> Response {
  database.write(request, caller, (state, tx) => {
    (viewer, id) = (access.writer_for(tx), tx.new_id())
    check_declaration(state, box)
    state.boxes.insert(viewer.key(id), Private(tx.user_id, box))
    check_quota(state, viewer)
    http.json_of(201, view(id, box))
  })
}

fn change(
  caller: SignedIn<Text>,
  request: Request,
  id: Str,
  patch: http.Patch<GiftBox>,
) -> Response {
  database.write(request, caller, (state, tx) => {
    viewer = access.writer_for(tx)
    current = viewer.box(state, id)
    check_not_sailed(state, current)

    // allow(mass-assignment): the sender sets every field.
    box = patch.applied_to(current)
    check_declaration(state, box)
    state.boxes.put(viewer.key(id), Private(tx.user_id, box))
    check_quota(state, viewer)
    http.json_of(200, view(id, box))
  })
}

fn delete(caller: SignedIn<Text>, request: Request, id: Str) -> Response {
  database.write(request, caller, (state, tx) => {
    viewer = access.writer_for(tx)
    check_not_sailed(state, viewer.box(state, id))
    state.boxes.remove(viewer.key(id))
    http.empty(204)
  })
}

fn check_declaration(state: State, box: GiftBox) {
  _ = error.check_field(
    "currency",
    state.bulletin().current_rate(box.currency),
    "has no exchange rate yet",
  )

  // With the quota, this keeps a year's total in pesos far from overflowing.
  if box.declared_value() > max_amount {
    fail error.bad_request("A box may be worth at most 1,000,000,000 in its own currency.")
  }

  check_not_sailed(state, box)
}

fn check_not_sailed(state: State, box: GiftBox) {
  id = box.consignment else return
  error.check_field("consignment", state.consignments.get(id), "doesn't exist").check_open()
}

fn check_quota(state: State, viewer: Viewer) {
  if state.boxes.count_under(viewer.sender()) > max_boxes_per_sender {
    fail error.conflict("You have too many boxes.", code: "too_many_boxes")
  }

  if viewer.boxes(state).sum(saved => saved.box.items.size) > max_items_per_sender {
    fail error.conflict("Your boxes list too many items.", code: "too_many_items")
  }
}
