// Tests of the whole server. Those that take `set_up_customer` find each route by themselves.
import server/access_test { Customer }
import server/request_search
import server/scenarios { TestClient, anonymous }
import server/two_worlds
import ./scenes {
  add_box, add_consignment, add_loose_box, book_plan, box_json, change_schedule, follow, item,
  log_in, open_office, settings_for, shipment, sign_up,
}

pub fn with_server(scene: fn()) { scenarios.run(main, settings: settings_for("cora"), scene) }

// The access test below fails if a route that's for the specialist alone isn't listed here.
pub const specialists_routes: List<Text> = [
  "PUT /limits/:year",
  "PUT /rates/:currency",
  "POST /consignments",
  "PATCH /consignments/:id",
  "GET /consignments/:id/senders",
  "GET /consignments/:id/senders/:sender",
]

fn set_up_customer(name: Str) -> Customer {
  cora = open_office()
  earlier = add_consignment(cora, "2027-02-01")
  change_schedule(cora, earlier, `{"stage":"arrived","arrival":"2027-02-01"}`)
  ship = add_consignment(cora, "2027-12-20")
  (sender, spare) = (sign_up(name), log_in(name))
  items = [item("phone", 3, 100), item("{name} soap", 1, 2)]
  _ = add_box(sender, ship, items)
  _ = follow(sender, ship, shipment(sender, ship).text_at("suggestion.id"))

  // A new shipment could be on the other customer's ship, whose id would then look like a leak.
  _ = add_loose_box(sender, items)
  _ = book_plan(sender, sender.get("/plan?new_shipments=0").text_at("id"), `,"new_shipments":0`)
  _ = add_box(sender, ship, items)
  Customer {
    people: [sender],
    staff: [cora],
    staff_only: specialists_routes,
    leavers: [(spare, spare.new_request("POST", "/logout", ""))],
  }
}

test "each route keeps senders apart" with scenarios {
  set_time_limit(5m)

  // Senders share the limits, the rates and the consignments.
  access_test.run(with_server, set_up_customer, [
    :shared("GET /limits/:year"),
    :shared("GET /rates"),
    :shared("GET /consignments"),
    :shared("GET /consignments/:id"),
    :shared_reply("GET /plan"),  // It names consignments. privacy.stet covers the rest of it.
    :shared_input("POST /boxes", "consignment"),
    :shared_input("PATCH /boxes/:id", "consignment"),
  ])
}

test "no sequence of requests breaks a rule" (seed: request_search.Seed) with scenarios {
  request_search.run(with_server, seed, set_up_customer)
}

test "Ben can't tell that Ana has a box on his ship" with scenarios {
  set_time_limit(5m)

  two_worlds.run(with_server, worlds => {
    (cora, ana, ben) = (open_office(), sign_up("ana"), sign_up("ben"))
    ship = add_consignment(cora, "2027-12-20")
    _ = add_consignment(cora, "2027-12-27")
    _ = add_box(ben, ship, [item("phone", 3, 100), item("cup", 4, 5, set: "tea")])

    // If these counted for Ben, they would change his totals, his excesses and what he has to hold.
    secret = box_json(ship, [item("phone", 2, 1_400, :high), item("cup", 12, 5, set: "tea")])
    _ = worlds.secretly(owner: ana, outsiders: [ben, anonymous()], () => ana.post("/boxes", secret))

    _ = add_box(ben, ship, [item("soap", 1, 2)])
    _ = ben.get("/boxes?limit=1&from={ben.get("/boxes?limit=1").text_at("next")}")
    expect follow(ben, ship, shipment(ben, ship).text_at("suggestion.id")).status() == 200
    worlds.also_get(["/allowance/2027", "/boxes?limit=1", "/plan"])
  })
}

fn with_key(sender: TestClient, number: Int) -> TestClient {
  sender.with_header("idempotency-key", "request-{number}")
}

test "a retry adds no second box, and only a small reply is kept for it" with scenarios {
  with_server(() => {
    (cora, ana) = (open_office(), sign_up("ana"))
    ship = add_consignment(cora, "2027-12-20")
    small = box_json(ship, List.filled(50, item("soap", 1, 1)))
    id = with_key(ana, 0).post("/boxes", small).text_at("id")
    expect with_key(ana, 0).post("/boxes", small).text_at("id") == id

    large = box_json(ship, List.filled(200, item("soap", 1, 1)))
    expect with_key(ana, 1).post("/boxes", large).status() == 201
    expect with_key(ana, 1).post("/boxes", large).text_at("error") == "already_done"
    expect ana.get("/boxes").int_at("items.size") == 2
  })
}

test "each sender has 4,000 idempotency keys, and can still write without one" with scenarios {
  set_time_limit(5m)

  with_server(() => {
    (cora, ana) = (open_office(), sign_up("ana"))
    box = box_json(add_consignment(cora, "2027-12-20"), [item("soap", 1, 1)])
    path = "/boxes/{with_key(ana, 0).post("/boxes", box).text_at("id")}"
    for number in 1..4_000 {
      expect with_key(ana, number).patch(path, `{}`).status() == 200
    }

    expect with_key(ana, 4_000).patch(path, `{}`).status() == 429
    expect ana.patch(path, `{}`).status() == 200
    expect with_key(sign_up("ben"), 0).post("/boxes", box).status() == 201
  })
}
