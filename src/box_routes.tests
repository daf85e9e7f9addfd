import server/scenarios { kill, start }
import ./main { with_server }
import ./scenes {
  add_box, add_consignment, box_json, change_schedule, follow, item, open_office, shipment, sign_up,
  book_by_hand,
}

with scenarios

test "a box is saved as it was declared, and survives a crash" {
  with_server(() => {
    (cora, ana) = (open_office(), sign_up("ana"))
    ship = add_consignment(cora, "2027-12-20")
    items = [item("Soap", 6, 1.255), item("cup", 4, 3, :high, set: "tea set")]
    id = add_box(ana, ship, items)

    kill()
    start([])
    expect ana.get("/boxes/{id}").json_at("items") == json.encode(items)
    expect ana.get("/boxes").text_at("items.0.consignment") == ship
    expect sign_up("ben").get("/boxes/{id}").status() == 404
  })
}

test "a declaration that can't be valued or booked is refused" {
  with_server(() => {
    (cora, ana) = (open_office(), sign_up("ana"))
    ship = add_consignment(cora, "2027-12-20")
    soap = [item("soap", 2, 7.5)]
    good = box_json(ship, soap)
    id = ana.post("/boxes", good).text_at("id")
    mistakes = [
      box_json(ship, soap, currency: "XYZ"),
      box_json("unknown", soap),
      good.replace("7.500", "0"),
      good.replace("7.500", "7.5001"),
      good.replace("7.500", "500000000.001"),
      box_json(ship, []),
      box_json(ship, List.filled(201, item("soap", 1, 1))),
    ]

    for body in mistakes {
      expect ana.post("/boxes", body).status() == 400
      expect ana.patch("/boxes/{id}", body).status() == 400
    }
  })
}

test "a box can be unbooked, moved and deleted only until it sails" {
  with_server(() => {
    (cora, ana) = (open_office(), sign_up("ana"))
    (early, late) = (add_consignment(cora, "2027-06-01"), add_consignment(cora, "2027-12-20"))
    soap = [item("soap", 2, 1)]
    (id, spare) = (add_box(ana, late, soap), add_box(ana, late, soap))
    expect not ana.patch("/boxes/{id}", `{"consignment":null}`).contains(late)
    expect ana.patch("/boxes/{id}", box_json(early, soap)).text_at("consignment") == early

    change_schedule(cora, early, `{"stage":"sailed"}`)
    expect ana.patch("/boxes/{id}", box_json(late, soap)).text_at("error") == "sailed"
    expect ana.patch("/boxes/{spare}", box_json(early, soap)).text_at("error") == "sailed"
    expect ana.post("/boxes", box_json(early, soap)).text_at("error") == "sailed"
    expect ana.delete("/boxes/{id}").text_at("error") == "sailed"
    expect ana.delete("/boxes/{spare}").status() == 204
    expect ana.get("/boxes").int_at("items.size") == 1
  })
}

test "a box is ready until its sender says otherwise" {
  with_server(() => {
    (cora, ana) = (open_office(), sign_up("ana"))
    march = add_consignment(cora, "2027-03-15")
    posted = ana.post("/boxes", box_json(march, [item("ham", 2, 20)]))
    path = "/boxes/{posted.text_at("id")}"
    expect posted.json_at("ready") == "true"
    expect ana.patch(path, `{"consignment":null,"ready":false}`).json_at("ready") == "false"
    expect ana.patch(path, `{"recipient":"Tito Boy"}`).json_at("ready") == "false"

    kill()
    start([])
    expect ana.get(path).json_at("ready") == "false"
    expect ana.get("/boxes").json_at("items.0.ready") == "false"

    book_by_hand(ana, posted.text_at("id"), march)
    sender = cora.get("/consignments/{march}/senders").text_at("items.0.sender")
    expect shipment(ana, march).json_at("boxes.0.ready") == "false"
    expect cora.get("/consignments/{march}/senders/{sender}").json_at("boxes.0.ready") == "false"

    change_schedule(cora, march, `{"stage":"sailed"}`)
    refusal = ana.patch(path, `{"ready":true}`)
    expect refusal.status() == 409 and refusal.text_at("error") == "sailed"
  })
}

test "ready has to be true or false" {
  with_server(() => {
    (cora, ana) = (open_office(), sign_up("ana"))
    ship = add_consignment(cora, "2027-03-15")
    good = box_json(ship, [item("ham", 2, 20)], ready: false)
    path = "/boxes/{ana.post("/boxes", good).text_at("id")}"
    for value in [`"no"`, `"true"`, `""`, "0", "1", "null"] {
      posted = ana.post("/boxes", good.replace("false", value))
      for refusal in [posted, ana.patch(path, `{"ready":` + value + `}`)] {
        expect refusal.status() == 400 and refusal.text_at("error") == "bad_request"
        expect refusal.text_at("field") == "ready"
      }
    }

    expect ana.get("/boxes").int_at("items.size") == 1 and ana.get(path).json_at("ready") == "false"
  })
}

test "a sender whom a suggestion took over the quota can still book what was held" {
  set_time_limit(120s)

  with_server(() => {
    (cora, ana) = (open_office(), sign_up("ana"))
    (ship, later) = (add_consignment(cora, "2027-12-20"), add_consignment(cora, "2028-02-01"))
    far_off = add_consignment(cora, "2030-01-01")
    for _ in 0..49 { _ = add_box(ana, far_off, List.filled(200, item("a", 1, 1))) }

    items = List.filled_by(200, at => item("{at}", if at == 0 { 13 } else { 1 }, 1))
    sent = "/boxes/{add_box(ana, ship, items)}"
    followed = follow(ana, ship, shipment(ana, ship).text_at("suggestion.id"))
    held = followed.text_at("held_boxes.0")

    book_by_hand(ana, held, later)
    expect ana.patch(sent, `{"consignment":null}`).status() == 200
    expect ana.patch("/boxes/{held}", box_json(later, items[..2])).text_at("error")
      == "too_many_items"
    expect ana.post("/boxes", box_json(later, items[..1])).text_at("error") == "too_many_items"
  })
}
