// Steps for the tests that run the real server on a simulated network, disk and clock.
import json { Json }
import time
import server/scenarios { Reply, TestClient, anonymous, as_user, checkpoint, move_clock }
import ./box_routes { BoxView, view }
import ./boxes { GiftBox, Item, Priority, Quantity }
import ./labels { Label }
import ./main { with_server }
import ./money { Amount }
import ./plans { Booking, Stay }

// An empty name adds no specialist. The password is the one that `log_in` sends.
pub fn settings_for(name: Str) -> List<Text> {
  ["SPECIALIST_NAME={name}", "SPECIALIST_PASSWORD={name} password"]
}

pub fn set_clock(timestamp: Str) {
  moment = time.parse(timestamp) else panic("it's a timestamp")
  move_clock(moment - Moment.from_ms(checkpoint().at))
}

pub fn sign_up(name: Str) -> TestClient {
  as_user(name).with_login(anonymous().post("/join", "name={name}&password={name}+password", :form))
}

pub fn log_in(name: Str) -> TestClient {
  as_user(name)
    .with_login(anonymous().post("/login", "name={name}&password={name}+password", :form))
}

data ListedKind is Json { kind: Text, quantity: Int }

// The defaults are the usual limits. The types are loose, so that a test can send invalid ones.
pub fn limits_json(
  yearly_value: Int = 150_000,
  shipments_per_year: Int = 3,
  kinds: List<(Text, Int)> = [("Phone", 2)],
) -> Text {
  json.object()
    .put("yearly_value", yearly_value)
    .put("shipments_per_year", shipments_per_year)
    .put("quantity_per_kind", 12)
    .put("kinds", kinds.map(((kind, quantity)) => ListedKind { kind, quantity }))
    .finish()
}

// Logs the specialist in, and enters the usual limits from 2027 on, and 50 pesos to the dollar.
pub fn open_office() -> TestClient {
  cora = log_in("cora")
  expect cora.put("/limits/2027", limits_json()).status() == 200
  expect cora.put("/rates/USD", `{"pesos":50}`).status() == 200
  cora
}

pub fn add_consignment(specialist: TestClient, arrival: Str) -> Text {
  body = json.object().put("name", "MV Mabuhay").put("arrival", arrival).finish()
  specialist.post("/consignments", body).text_at("id")
}

pub data Ships { march: Text, june: Text, september: Text, december: Text, february: Text }

// Runs a scene with the specialist, a sender and five open consignments, made out of order.
pub fn with_ships(scene: fn(TestClient, TestClient, Ships)) {
  with_server(() => {
    set_clock("2027-01-08T04:00:00Z")
    cora = open_office()
    ships = Ships {
      february: add_consignment(cora, "2028-02-15"),
      june: add_consignment(cora, "2027-06-15"),
      march: add_consignment(cora, "2027-03-15"),
      december: add_consignment(cora, "2027-12-20"),
      september: add_consignment(cora, "2027-09-15"),
    }

    scene(cora, sign_up("ana"), ships)
  })
}

pub fn change_schedule(specialist: TestClient, consignment: Str, changes: Str) {
  expect specialist.patch("/consignments/{consignment}", changes).status() == 200
}

pub fn item(
  kind: Label,
  quantity: Quantity,
  dollars: Amount,
  priority: Priority = :normal,
  set: Label? = none,
) -> Item {
  Item { description: "Some {kind}", kind, quantity, unit_value: dollars, priority, set }
}

// Unlike a GiftBox, this may be invalid. A field that's none is left out of the JSON.
data Declaration is Json {
  recipient: Text,
  currency: Text,
  consignment: Text?,
  items: List<Item>,
  ready: Bool?,
}

pub fn box_json(
  consignment: Text?,
  items: [Item],
  ready: Bool? = none,
  currency: Str = "USD",
  recipient: Str = "Lola Nena",
) -> Text {
  json.encode(Declaration { recipient, currency, consignment, items: copy items, ready })
}

pub fn add_box(sender: TestClient, consignment: Str, items: [Item], currency: Str = "USD") -> Text {
  sender.post("/boxes", box_json(consignment, items, currency: currency)).text_at("id")
}

pub fn add_loose_box(sender: TestClient, items: [Item], ready: Bool = true) -> Text {
  sender.post("/boxes", box_json(none, items, ready)).text_at("id")
}

pub fn book_by_hand(sender: TestClient, box: Str, consignment: Str) {
  body = json.object().put("consignment", consignment).finish()
  expect sender.patch("/boxes/{box}", body).status() == 200
}

// Returns the sender's boxes, oldest first.
pub fn boxes_of(sender: TestClient) -> List<BoxView> {
  json.decode<List<BoxView>>(sender.get("/boxes").json_at("items")).reversed()
}

// Returns a box as `boxes_of` should show it.
pub fn stored(id: Str, consignment: Text?, items: [Item], ready: Bool = true) -> BoxView {
  view(id, json.decode<GiftBox>(box_json(consignment, items, ready)))
}

// Returns the quantity of the first item in each of the sender's boxes, oldest first.
pub fn quantities(sender: TestClient) -> List<Int> {
  boxes_of(sender).map(it => Int(it.declared.value.items[0].quantity))
}

pub fn shipment(sender: TestClient, consignment: Str) -> Reply {
  sender.get("/consignments/{consignment}/shipment")
}

// Puts a plan in a few words, such as "03-15: 2 phone; no_room: 5 phone".
pub fn outline(plan: Reply) -> Text {
  book = json.decode<List<Booking>>(plan.json_at("book")).map(booking => {
    items = booking.boxes.flat_map(portion => portion.items.map(it => "{it.quantity} {it.kind}"))
    "{"{booking.arrival}"[5..]}: {items.join(", ")}"
  })

  stay = json.decode<List<Stay>>(plan.json_at("stay"))
  (book + stay.map(it => "{it.reason.name}: {it.item.quantity} {it.item.kind}")).join("; ")
}

// `options` are more fields for the body, each with a comma before it.
pub fn book_plan(sender: TestClient, id: Str, options: Str = "") -> Reply {
  sender.post("/plan/book", `{"plan":` + json.quote(id) + options + `}`)
}

pub fn booked_ids(reply: Reply) -> List<Text> {
  json.decode<List<Text>>(reply.json_at("booked_boxes"))
}

pub fn is_out_of_date(reply: Reply) -> Bool {
  reply.status() == 409 and reply.text_at("error") == "out_of_date"
}

pub fn follow(sender: TestClient, consignment: Str, suggestion: Str) -> Reply {
  body = json.object().put("suggestion", suggestion).finish()
  sender.post("/consignments/{consignment}/shipment/hold", body)
}
