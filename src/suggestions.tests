// The yearly value in these tests is 150,000 pesos, which is 3,000 dollars.
import tasks
import server/scenarios { TestClient }
import ./main { with_server }
import ./scenes {
  add_box, add_consignment, book_by_hand, change_schedule, follow, item, limits_json, open_office,
  outline, quantities, shipment, sign_up, with_ships,
}

with scenarios

test "a suggestion says what to take out of each box, and holds a set from all its boxes" {
  with_server(() => {
    (cora, ana) = (open_office(), sign_up("ana"))
    ship = add_consignment(cora, "2027-12-20")
    first = add_box(ana, ship, [item("computer", 1, 900, set: "PC"), item("soap", 20, 1.25)])
    _ = add_box(ana, ship, [item("wheelchair", 1, 2_000, :high)])
    last = add_box(ana, ship, [item("towel", 1, 5, :low), item("monitor", 1, 200, set: " pc")])

    reply = shipment(ana, ship)
    expect reply.json_at("suggestion.value_after") == "101000.00"
    expect json.decode<List<Portion>>(reply.json_at("suggestion.hold")) == [
      Portion {
        box: first,
        currency: "USD",
        items: [item("computer", 1, 900, set: "PC"), item("soap", 8, 1.25)],
      },
      Portion { box: last, currency: "USD", items: [item("monitor", 1, 200, set: " pc")] },
    ]
  })
}

test "a delay into the next year withdraws one suggestion and brings another" {
  with_server(() => {
    (cora, ana) = (open_office(), sign_up("ana"))
    ships = ["2027-06-01", "2027-12-31", "2028-03-01"].map(day => add_consignment(cora, day))
    for ship in ships { _ = add_box(ana, ship, [item("watch", 4, 500)]) }
    expect shipment(ana, ships[1]).int_at("suggestion.hold.0.items.0.quantity") == 2
    expect shipment(ana, ships[2]).json_at("suggestion") == "null"

    change_schedule(cora, ships[1], `{"arrival":"2028-01-01"}`)
    expect shipment(ana, ships[1]).json_at("suggestion") == "null"
    expect shipment(ana, ships[2]).int_at("suggestion.hold.0.items.0.quantity") == 2
  })
}

test "a shipment that has sailed is shown as over, with nothing to hold" {
  with_server(() => {
    (cora, ana) = (open_office(), sign_up("ana"))
    ship = add_consignment(cora, "2027-12-20")
    _ = add_box(ana, ship, [item("phone", 3, 100)])
    change_schedule(cora, ship, `{"stage":"sailed"}`)

    reply = shipment(ana, ship)
    expect reply.json_at("within_limits") == "false" and reply.json_at("suggestion") == "null"
  })
}

test "a suggestion leaves no margin for a rate that rises at sea" {
  with_ships((cora, ana, ships) => {
    _ = add_box(ana, ships.march, [item("laptop", 4, 1_000)])
    _ = follow(ana, ships.march, shipment(ana, ships.march).text_at("suggestion.id"))
    followed = shipment(ana, ships.march)
    expect followed.json_at("value") == "150000.00" and followed.json_at("within_limits") == "true"

    change_schedule(cora, ships.march, `{"stage":"sailed"}`)
    _ = cora.put("/rates/USD", `{"pesos":50.01}`)
    at_sea = shipment(ana, ships.march)
    expect at_sea.json_at("excesses")
      == `[{"limit":"value","declared":150030.00,"allowed":150000.00}]`
    expect at_sea.json_at("suggestion") == "null" and at_sea.json_at("settle_first") == "null"
    expect outline(ana.get("/plan")) == "02-15: 1 laptop"
  })
}

test "held items wait in a box of their own, as declared, for a later consignment" {
  with_server(() => {
    (cora, ana) = (open_office(), sign_up("ana"))
    (ship, later) = (add_consignment(cora, "2027-12-20"), add_consignment(cora, "2028-02-01"))
    mixed = add_box(ana, ship, [item("phone", 3, 999.995), item("soap", 2, 1)])
    whole = add_box(ana, ship, [item("tv", 1, 1_500, :low)])
    held = follow(ana, ship, shipment(ana, ship).text_at("suggestion.id"))

    after = shipment(ana, ship)
    expect after.json_at("within_limits") == "true" and after.int_at("boxes.size") == 1
    expect after.text_at("boxes.0.id") == mixed and held.text_at("held_boxes.1") == whole
    expect after.json_at("boxes.0.items")
      == json.encode([item("phone", 2, 999.995), item("soap", 2, 1)])

    for at in 0..2 { book_by_hand(ana, held.text_at("held_boxes.{at}"), later) }

    next = shipment(ana, later)
    expect next.json_at("boxes.0.items") == json.encode([item("tv", 1, 1_500, :low)])
    expect next.json_at("boxes.1.items") == json.encode([item("phone", 1, 999.995)])
    expect next.text_at("boxes.1.recipient") == "Lola Nena" and next.json_at("value") == "124999.75"
  })
}

test "a fourth shipment is held entirely, and then isn't counted" {
  with_server(() => {
    (cora, ana) = (open_office(), sign_up("ana"))
    ships = List.filled_by(4, _ => add_consignment(cora, "2027-12-31"))
    for ship in ships { _ = add_box(ana, ship, [item("soap", 1, 1)]) }

    suggestion = shipment(ana, ships[3]).text_at("suggestion.id")
    expect follow(ana, "unknown", suggestion).status() == 404
    expect follow(ana, ships[3], suggestion).status() == 200
    expect follow(ana, ships[3], suggestion).text_at("error") == "out_of_date"
    expect shipment(ana, ships[3]).status() == 404
    expect ana.get("/allowance/2027").int_at("used.shipments") == 3
    expect quantities(ana) == [1, 1, 1, 1]
  })
}

test "a suggestion that's out of date changes nothing" {
  with_server(() => {
    (cora, ana) = (open_office(), sign_up("ana"))
    ship = add_consignment(cora, "2027-12-20")
    _ = add_box(ana, ship, [item("watch", 7, 500)])
    first = shipment(ana, ship).text_at("suggestion.id")
    _ = cora.put("/rates/USD", `{"pesos":51}`)
    expect follow(ana, ship, first).text_at("error") == "out_of_date"

    second = shipment(ana, ship).text_at("suggestion.id")
    change_schedule(cora, ship, `{"stage":"sailed"}`)
    expect follow(ana, ship, second).text_at("error") == "out_of_date"
    expect quantities(ana) == [7]
  })
}

test "a request that's sent again holds nothing more, even if the shipment is over again" {
  with_server(() => {
    (cora, ana) = (open_office(), sign_up("ana"))
    ship = add_consignment(cora, "2027-12-20")
    _ = add_box(ana, ship, [item("watch", 7, 500)])
    first = shipment(ana, ship).text_at("suggestion.id")
    expect follow(ana, ship, first).status() == 200

    // The new suggestion is also to hold one watch from that box.
    _ = cora.put("/rates/USD", `{"pesos":51}`)
    expect follow(ana, ship, first).status() == 409
    expect quantities(ana) == [6, 1]

    expect follow(ana, ship, shipment(ana, ship).text_at("suggestion.id")).status() == 200
    expect quantities(ana) == [5, 1, 1]
  })
}

test "following twice while the ship sails holds the items once, or not at all" {
  with_server(() => {
    (cora, ana) = (open_office(), sign_up("ana"))
    ship = add_consignment(cora, "2027-12-20")
    _ = add_box(ana, ship, [item("phone", 3, 100)])
    suggestion = shipment(ana, ship).text_at("suggestion.id")
    (first, second, _) = simulate(
      only: [],
      () => tasks.all(
        () => follow(ana, ship, suggestion).status(),
        () => follow(ana, ship, suggestion).status(),
        () => change_schedule(cora, ship, `{"stage":"sailed"}`),
      ),
    )

    expect (first, second) is (200, 409) | (409, 200) | (409, 409)
    if first == second { expect quantities(ana) == [3] } else { expect quantities(ana) == [2, 1] }
  })
}

test "whatever fails while a suggestion is followed, no item is lost or held twice" {
  with_server(() => {
    (cora, ana) = (open_office(), sign_up("ana"))
    ship = add_consignment(cora, "2027-12-20")
    _ = add_box(ana, ship, [item("phone", 3, 100)])
    suggestion = shipment(ana, ship).text_at("suggestion.id")
    reply = simulate(() => follow(ana, ship, suggestion))
    expect quantities(ana) == [2, 1] or (reply.end is not :status(200) and quantities(ana) == [3])

    _ = follow(ana, ship, suggestion)
    expect quantities(ana) == [2, 1]
  })
}

test "December's medicine isn't held for March's phones, which can't all go" {
  with_ships((cora, ana, ships) => {
    _ = add_box(ana, ships.march, [item("phone", 30, 100)])
    _ = add_box(ana, ships.december, [item("medicine", 10, 20)])

    waiting = shipment(ana, ships.december)
    expect waiting.json_at("within_limits") == "false"
    expect waiting.json_at("excesses") == `[{"limit":"value","declared":10000.00,"allowed":0.00}]`
    expect waiting.json_at("suggestion") == "null"
    expect waiting.text_at("settle_first") == ships.march

    senders = "/consignments/{ships.december}/senders"
    expect cora.get("{senders}/{cora.get(senders).text_at("items.0.sender")}").body == waiting.body

    first = shipment(ana, ships.march)
    expect first.json_at("settle_first") == "null"
    expect first.int_at("suggestion.hold.0.items.0.quantity") == 28
    expect follow(ana, ships.march, first.text_at("suggestion.id")).status() == 200

    after = shipment(ana, ships.december)
    expect after.json_at("within_limits") == "true"
    expect after.json_at("used_before") == `{"shipments":1,"value":10000.00}`
    expect after.json_at("suggestion") == "null" and after.json_at("settle_first") == "null"
  })
}

test "a shipment doesn't wait for one that has sailed, or for one in another year" {
  with_ships((cora, ana, ships) => {
    _ = add_box(ana, ships.march, [item("phone", 30, 100)])
    _ = add_box(ana, ships.december, [item("medicine", 10, 20)])

    change_schedule(cora, ships.december, `{"arrival":"2028-01-04"}`)
    delayed = shipment(ana, ships.december)
    expect delayed.json_at("within_limits") == "true"
    expect delayed.json_at("suggestion") == "null" and delayed.json_at("settle_first") == "null"

    change_schedule(cora, ships.december, `{"arrival":"2027-12-20"}`)
    change_schedule(cora, ships.march, `{"stage":"sailed"}`)
    too_late = shipment(ana, ships.december)
    expect too_late.json_at("settle_first") == "null"
    expect too_late.json_at("suggestion.hold.0.items") == json.encode([item("medicine", 10, 20)])
  })
}

test "a shipment that exceeds only a quantity doesn't wait" {
  with_ships((_, ana, ships) => {
    _ = add_box(ana, ships.march, [item("phone", 3, 100)])
    _ = add_box(ana, ships.december, [item("soap", 13, 1)])

    reply = shipment(ana, ships.december)
    expect reply.json_at("settle_first") == "null"
    expect reply.json_at("suggestion.hold.0.items") == json.encode([item("soap", 1, 1)])
  })
}

test "a shipment waits for each earlier one in turn, and then holds what still can't go" {
  with_ships((_, ana, ships) => {
    for ship in [ships.march, ships.june] { _ = add_box(ana, ship, [item("phone", 3, 100)]) }
    _ = add_box(ana, ships.december, [item("tv", 1, 2_900)])

    for ship in [ships.march, ships.june] {
      expect shipment(ana, ships.december).text_at("settle_first") == ship
      expect follow(ana, ship, shipment(ana, ship).text_at("suggestion.id")).status() == 200
    }

    reply = shipment(ana, ships.december)
    expect reply.json_at("settle_first") == "null"
    expect reply.json_at("excesses.0.allowed") == "130000.00"
    expect reply.json_at("suggestion.hold.0.items") == json.encode([item("tv", 1, 2_900)])
  })
}

test "a suggestion can't be followed once its shipment waits" {
  with_ships((_, ana, ships) => {
    _ = add_box(ana, ships.march, [item("phone", 2, 100)])
    tv = add_box(ana, ships.december, [item("tv", 1, 2_900)])
    noted = shipment(ana, ships.december)
    expect noted.json_at("suggestion.hold.0.items") == json.encode([item("tv", 1, 2_900)])

    _ = add_box(ana, ships.march, [item("phone", 1, 100)])
    boxes = ana.get("/boxes").body
    refusal = follow(ana, ships.december, noted.text_at("suggestion.id"))
    expect refusal.status() == 409 and refusal.text_at("error") == "out_of_date"
    expect ana.get("/boxes/{tv}").text_at("consignment") == ships.december
    expect ana.get("/boxes").body == boxes
  })
}

test "a shipment that's one too many waits for an earlier one that may be held whole" {
  with_ships((cora, ana, ships) => {
    _ = cora.put("/limits/2027", limits_json(shipments_per_year: 1))
    trio = [item("phone", 3, 100, set: "trio")]
    _ = add_box(ana, ships.march, trio)
    _ = add_box(ana, ships.december, [item("soap", 1, 1)])

    waiting = shipment(ana, ships.december)
    expect waiting.json_at("excesses") == `[{"limit":"shipments"}]`
    expect waiting.json_at("suggestion") == "null"
      and waiting.text_at("settle_first") == ships.march

    first = shipment(ana, ships.march)
    expect first.json_at("suggestion.hold.0.items") == json.encode(trio)
    expect follow(ana, ships.march, first.text_at("suggestion.id")).status() == 200

    after = shipment(ana, ships.december)
    expect after.json_at("within_limits") == "true"
    expect after.json_at("used_before") == `{"shipments":0,"value":0.00}`
  })
}
