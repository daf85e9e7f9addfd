// The yearly value in these tests is 150,000 pesos, which is 3,000 dollars.
import json
import server/scenarios { Reply, TestClient }
import ./main { with_server }
import ./plans { Booking, Stay }
import ./scenes {
  add_box, add_consignment, add_loose_box, change_schedule, follow, item, log_in, open_office,
  shipment, sign_up, usual_limits,
}

with scenarios

data Ships { march: Text, june: Text, september: Text, december: Text, february: Text }

// Runs a scene with the specialist, a sender and five open consignments, made out of order.
fn with_ships(scene: fn(TestClient, TestClient, Ships)) {
  with_server(() => {
    cora = open_office()
    ships = Ships {
      february: add_consignment(cora, "2028-02-15"),
      june: add_consignment(cora, "2027-06-15"),
      march: add_consignment(cora, "2027-03-15"),
      december: add_consignment(cora, "2027-12-20"),
      september: add_consignment(cora, "2027-09-15"),
    }

    scene(cora, sign_up("ana"), ships)
  })
}

// Puts a plan in a few words, such as "03-15: 2 phone; no_room: 5 phone".
fn outline(plan: Reply) -> Text {
  book = json.decode<List<Booking>>(plan.json_at("book")).map(booking => {
    items = booking.boxes.flat_map(part => part.items.map(it => "{it.quantity} {it.kind}"))
    "{"{booking.arrival}"[5..]}: {items.join(", ")}"
  })

  stay = json.decode<List<Stay>>(plan.json_at("stay"))
  (book + stay.map(it => "{it.reason.name}: {it.item.quantity} {it.item.kind}")).join("; ")
}

const empty_plan = `{"id":null,"book":[],"stay":[],"settle_first":null}`

test "seven phones are spread over two years" {
  with_ships((_, ana, ships) => {
    box = add_loose_box(ana, [item("phone", 7, 100)])
    before = ana.get("/boxes").body
    plan = ana.get("/plan")
    expect outline(plan) == "03-15: 2 phone; 06-15: 2 phone; 09-15: 2 phone; 02-15: 1 phone"
    expect plan.json_at("settle_first") == "null" and ana.get("/boxes").body == before
    expect plan.text_at("book.3.consignment") == ships.february
    expect plan.text_at("book.3.arrival") == "2028-02-15"
    expect plan.json_at("book.3.value_after") == "5000.00"
    expect plan.json_at("book.3.boxes")
      == `[{"box":"`
        + box
        + `","currency":"USD","items":`
        + json.encode([item("phone", 1, 100)])
        + `}]`
  })
}

test "a plan joins a shipment, and keeps to its options" {
  with_ships((_, ana, ships) => {
    _ = add_loose_box(ana, [item("phone", 7, 100)])
    _ = add_box(ana, ships.december, [item("phone", 1, 100)])
    plan = ana.get("/plan")
    expect outline(plan) == "03-15: 2 phone; 06-15: 2 phone; 12-20: 1 phone; 02-15: 2 phone"
    expect plan.json_at("book.2.value_after") == "10000.00"
    expect outline(ana.get("/plan?new_shipments=0")) == "12-20: 1 phone; no_room: 6 phone"
    expect outline(ana.get("/plan?new_shipments=1"))
      == "03-15: 2 phone; 12-20: 1 phone; no_room: 4 phone"
    expect outline(ana.get("/plan?not_before=2027-12-20"))
      == "12-20: 1 phone; 02-15: 2 phone; no_room: 4 phone"
  })
}

test "March's toys leave room for December's TV" {
  with_ships((_, ana, ships) => {
    _ = add_box(ana, ships.december, [item("tv", 1, 2_900)])
    _ = add_loose_box(ana, [item("toy", 3, 40)])
    expect outline(ana.get("/plan")) == "03-15: 2 toy; 02-15: 1 toy"
  })
}

test "what matters most gets the earliest sailings" {
  with_ships((_, ana, _) => {
    _ = add_loose_box(ana, [item("tv", 1, 2_700, :low), item("phone", 4, 100, :high)])
    expect outline(ana.get("/plan")) == "03-15: 2 phone; 06-15: 2 phone; 02-15: 1 tv"
  })
}

test "a set from two boxes goes on one consignment" {
  with_ships((_, ana, ships) => {
    _ = add_box(ana, ships.december, [item("tv", 1, 2_000)])
    _ = add_loose_box(ana, [item("computer", 1, 900, set: "pc")])
    _ = add_loose_box(ana, [item("monitor", 1, 400, set: "PC"), item("soap", 1, 1)])
    plan = ana.get("/plan")
    expect outline(plan) == "03-15: 1 soap; 02-15: 1 computer, 1 monitor"
    expect plan.json_at("book.1.value_after") == "65000.00"
  })
}

test "what could never fit is too large, and what could has no room" {
  with_ships((_, ana, _) => {
    box = add_loose_box(ana, [item("piano", 1, 3_001), item("phone", 3, 100, set: "trio")])
    plan = ana.get("/plan")
    expect outline(plan) == "too_large: 1 piano; too_large: 3 phone"
    expect plan.json_at("id") == "null" and plan.text_at("stay.1.box") == box
    expect plan.json_at("stay.1.item") == json.encode(item("phone", 3, 100, set: "trio"))

    _ = ana.delete("/boxes/{box}")
    _ = add_loose_box(ana, [item("piano", 3, 3_000)])
    expect outline(ana.get("/plan")) == "03-15: 1 piano; 02-15: 1 piano; no_room: 1 piano"
  })
}

test "the reason goes by the latest limits, and there may be none" {
  with_server(() => {
    (cora, ana) = (log_in("cora"), sign_up("ana"))
    _ = cora.put("/rates/USD", `{"pesos":50}`)
    _ = add_box(ana, add_consignment(cora, "2027-03-15"), [item("phone", 3, 100)])
    _ = add_loose_box(ana, [item("piano", 1, 3_001), item("phone", 1, 100)])
    expect outline(ana.get("/plan")) == "no_room: 1 piano; no_room: 1 phone"

    _ = cora.put("/limits/2028", usual_limits)
    expect outline(ana.get("/plan")) == "too_large: 1 piano; no_room: 1 phone"

    no_phones = usual_limits.replace("150000", "150050").replace(`"quantity":2`, `"quantity":0`)
    _ = cora.put("/limits/2040", no_phones.replace(`_year":3`, `_year":0`))
    expect outline(ana.get("/plan")) == "no_room: 1 piano; too_large: 1 phone"
  })
}

test "there's no plan until every open shipment is within its limits" {
  with_ships((cora, ana, ships) => {
    _ = add_box(ana, ships.february, [item("phone", 3, 100)])
    _ = add_box(ana, ships.december, [item("phone", 3, 100)])
    _ = add_box(ana, ships.june, [item("phone", 3, 100)])
    _ = add_loose_box(ana, [item("soap", 1, 1)])
    for ship in [ships.june, ships.december, ships.february] {
      expect ana.get("/plan?not_before=2030-01-01").body
        == empty_plan.replace(`first":null`, `first":` + json.quote(ship))
      change_schedule(cora, ship, `{"stage":"sailed"}`)
    }

    expect outline(ana.get("/plan")) == "03-15: 1 soap"
  })
}

test "a bad option is named, and a sender with no boxes has an empty plan" {
  with_ships((_, ana, _) => {
    _ = add_loose_box(ana, [item("phone", 7, 100)])
    mistakes = [
      "not_before=2027-02-30", "not_before=", "not_before=soon", "new_shipments=-1",
      "new_shipments=1.5", "new_shipments=",
    ]

    for query in mistakes {
      refusal = ana.get("/plan?{query}")
      expect refusal.status() == 400 and refusal.text_at("error") == "bad_request"
      expect refusal.text_at("field") == query.cut('=').0
    }

    expect sign_up("ben").get("/plan").body == empty_plan
  })
}
