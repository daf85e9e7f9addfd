// The yearly value in these tests is 150,000 pesos, which is 3,000 dollars.
import server/scenarios { start }
import ./main { with_server }
import ./scenes {
  add_box, add_consignment, change_schedule, item, limits_json, open_office, shipment, sign_up,
  with_ships,
}

with scenarios

test "one sender's boxes in a consignment are one shipment, whatever their currency" {
  with_server(() => {
    (cora, ana, ben) = (open_office(), sign_up("ana"), sign_up("ben"))
    ship = add_consignment(cora, "2027-12-20")
    for kind in ["phone", "PHONE", " Phone "] { _ = add_box(ana, ship, [item(kind, 1, 100)]) }
    _ = add_box(ana, ship, [item("soap", 2, 30.25)], currency: "PHP")
    expect shipment(ben, ship).status() == 404
    _ = add_box(ben, ship, [item("phone", 2, 100)])

    expect ana.get("/allowance/2027").json_at("used") == `{"shipments":1,"value":15060.50}`
    expect shipment(ana, ship).int_at("boxes.size") == 4
    expect shipment(ana, ship).json_at("excesses")
      == `[{"limit":"quantity","kind":"phone","declared":3,"allowed":2}]`
    expect shipment(ben, ship).json_at("within_limits") == "true"
  })
}

test "the fourth shipment of a year is over, until an earlier one is unbooked" {
  with_server(() => {
    (cora, ana) = (open_office(), sign_up("ana"))
    ships = List.filled_by(4, _ => add_consignment(cora, "2027-12-31"))
    ids = ships.map(ship => add_box(ana, ship, [item("soap", 1, 1)]))
    expect shipment(ana, ships[2]).json_at("excesses") == "[]"
    expect shipment(ana, ships[3]).json_at("excesses") == `[{"limit":"shipments"}]`

    _ = ana.patch("/boxes/{ids[0]}", `{"consignment":null}`)
    expect shipment(ana, ships[3]).json_at("excesses") == "[]"
  })
}

test "a delay moves a shipment into the next year, and under that year's limits" {
  with_server(() => {
    (cora, ana) = (open_office(), sign_up("ana"))
    _ = cora.put("/limits/2028", limits_json(yearly_value: 120_000))
    ships = ["2027-06-01", "2027-12-31", "2028-03-01"].map(day => add_consignment(cora, day))
    for ship in ships { _ = add_box(ana, ship, [item("laptop", 1, 2_000)]) }
    expect shipment(ana, ships[1]).json_at("excesses.0.allowed") == "50000.00"
    expect shipment(ana, ships[2]).json_at("within_limits") == "true"

    change_schedule(cora, ships[1], `{"arrival":"2028-01-01"}`)
    expect shipment(ana, ships[1]).json_at("within_limits") == "true"
    expect shipment(ana, ships[2]).json_at("excesses.0.allowed") == "20000.00"
    expect ana.get("/allowance/2027").json_at("left") == `{"shipments":2,"value":50000.00}`
    expect ana.get("/allowance/2028").json_at("used") == `{"shipments":2,"value":200000.00}`
    expect ana.get("/allowance/9999").json_at("left") == `{"shipments":3,"value":120000.00}`
  })
}

test "a shipment at sea keeps its allowance when an open one will arrive before it" {
  with_server(() => {
    (cora, ana) = (open_office(), sign_up("ana"))
    (open, at_sea) = (add_consignment(cora, "2028-01-10"), add_consignment(cora, "2027-12-20"))
    for ship in [open, at_sea] { _ = add_box(ana, ship, [item("laptop", 1, 2_000)]) }

    change_schedule(cora, at_sea, `{"stage":"sailed","arrival":"2028-02-01"}`)
    expect shipment(ana, at_sea).json_at("within_limits") == "true"
    expect shipment(ana, open).json_at("within_limits") == "false"
  })
}

test "a shipment follows the exchange rate until it arrives" {
  with_server(() => {
    (cora, ana) = (open_office(), sign_up("ana"))
    ship = add_consignment(cora, "2027-02-01")
    _ = add_box(ana, ship, [item("soap", 1, 1)])
    _ = cora.put("/rates/USD", `{"pesos":55}`)
    expect shipment(ana, ship).json_at("value") == "55.00"

    change_schedule(cora, ship, `{"stage":"arrived","arrival":"2027-02-01"}`)
    _ = cora.put("/rates/USD", `{"pesos":60}`)
    change_schedule(cora, ship, `{"arrival":"2027-02-02"}`)
    expect shipment(ana, ship).json_at("value") == "55.00"

    change_schedule(cora, ship, `{"stage":"sailed"}`)
    expect shipment(ana, ship).json_at("value") == "60.00"
  })
}

test "a ship that arrives again on the same date gets its rates back, even after a restart" {
  with_server(() => {
    (cora, ana) = (open_office(), sign_up("ana"))
    (june, december) = (add_consignment(cora, "2027-06-15"), add_consignment(cora, "2027-12-20"))
    _ = add_box(ana, june, [item("tv", 1, 2_000)])
    change_schedule(cora, june, `{"stage":"arrived","arrival":"2027-06-15"}`)
    _ = cora.put("/rates/USD", `{"pesos":55}`)
    _ = add_box(ana, december, [item("fridge", 1, 900)])
    change_schedule(cora, june, `{"stage":"sailed"}`)
    expect shipment(ana, june).json_at("value") == "110000.00"

    start([])
    change_schedule(cora, june, `{"stage":"arrived","arrival":"2027-06-15"}`)
    expect shipment(ana, june).json_at("value") == "100000.00"
    expect shipment(ana, december).json_at("value") == "49500.00"
    expect shipment(ana, december).json_at("within_limits") == "true"

    change_schedule(cora, june, `{"stage":"sailed"}`)
    change_schedule(cora, june, `{"stage":"arrived","arrival":"2027-06-20"}`)
    expect shipment(ana, june).json_at("value") == "110000.00"
    _ = cora.put("/rates/USD", `{"pesos":60}`)
    expect shipment(ana, june).json_at("value") == "110000.00"
  })
}

test "only the date that a ship had while arrived brings its rates back, and not by a correction" {
  with_ships((cora, ana, ships) => {
    _ = add_box(ana, ships.june, [item("tv", 1, 2_000)])
    change_schedule(cora, ships.june, `{"stage":"arrived","arrival":"2027-06-15"}`)
    _ = cora.put("/rates/USD", `{"pesos":55}`)
    change_schedule(cora, ships.june, `{"stage":"sailed","arrival":"2027-06-20"}`)
    change_schedule(cora, ships.june, `{"stage":"arrived","arrival":"2027-06-15"}`)
    expect shipment(ana, ships.june).json_at("value") == "100000.00"

    change_schedule(cora, ships.june, `{"stage":"sailed"}`)
    change_schedule(cora, ships.june, `{"stage":"arrived","arrival":"2027-06-16"}`)
    change_schedule(cora, ships.june, `{"arrival":"2027-06-15"}`)
    expect shipment(ana, ships.june).json_at("value") == "110000.00"
  })
}

test "a currency that's new since a ship first arrived keeps the rate of its second arrival" {
  with_server(() => {
    (cora, ana) = (open_office(), sign_up("ana"))
    june = add_consignment(cora, "2027-06-15")
    _ = add_box(ana, june, [item("tv", 1, 2_000)])
    change_schedule(cora, june, `{"stage":"arrived","arrival":"2027-06-15"}`)
    change_schedule(cora, june, `{"stage":"open"}`)
    _ = cora.put("/rates/USD", `{"pesos":55}`)
    _ = cora.put("/rates/EUR", `{"pesos":60}`)
    _ = add_box(ana, june, [item("toy", 1, 10)], currency: "EUR")

    change_schedule(cora, june, `{"stage":"arrived","arrival":"2027-06-15"}`)
    _ = cora.put("/rates/EUR", `{"pesos":70}`)
    expect shipment(ana, june).json_at("value") == "100600.00"
  })
}

test "a shipment in a year without limits isn't cleared" {
  with_server(() => {
    (cora, ana) = (open_office(), sign_up("ana"))
    ship = add_consignment(cora, "2026-12-31")
    _ = add_box(ana, ship, [item("soap", 1, 1)])
    expect shipment(ana, ship).text_at("error") == "no_limits"
  })
}

test "the specialist sees each sender in a consignment once, and what they should hold" {
  with_server(() => {
    (cora, ana, ben) = (open_office(), sign_up("ana"), sign_up("ben"))
    (ship, other) = (add_consignment(cora, "2027-12-20"), add_consignment(cora, "2027-12-21"))
    for sender in [ana, ben, ana] { _ = add_box(sender, ship, [item("phone", 2, 100)]) }
    _ = add_box(sign_up("dan"), other, [item("soap", 1, 1)])

    path = "/consignments/{ship}/senders"
    first = cora.get("{path}?limit=1")
    second = cora.get("{path}?limit=1&from={first.text_at("next")}")
    expect first.text_at("items.0.name") == "ana"
      and first.json_at("items.0.within_limits") == "false"
    expect second.text_at("items.0.name") == "ben" and second.json_at("next") == "null"
    expect cora.get(path).int_at("items.size") == 2

    anas_path = "{path}/{first.text_at("items.0.sender")}"
    expect cora.get(anas_path).body == shipment(ana, ship).body
    expect ben.get(path).status() == 403 and ben.get(anas_path).status() == 403
  })
}

// A sender's boxes on the ship that's listed, and on another. Each has 200 items.
type BoxCount = Int where 0 <= it <= 25
data DrawnSender { on_board: BoxCount, elsewhere: BoxCount }
type DrawnLimit = Int where 1 <= it <= 6

test "pages list each sender once, and end at their limit or once 10,000 items have been read" (
  drawn: [DrawnSender; 5],
  limit: DrawnLimit,
) {
  set_time_limit(5m)

  with_server(() => {
    cora = open_office()
    (ship, other) = (add_consignment(cora, "2027-12-20"), add_consignment(cora, "2027-06-01"))
    items = List.filled(200, item("a", 1, 1))
    var unlisted = Deque<(Text, Int)>()
    for at, it in drawn {
      (name, boxes) = ("sender{at}", it.on_board + it.elsewhere)
      sender = sign_up(name)
      for box in 0..boxes {
        _ = add_box(sender, if box < it.on_board { ship } else { other }, items)
      }

      if it.on_board > 0 { unlisted.push_back((name, boxes * items.size)) }
    }

    var from = ""
    loop {
      page = cora.get("/consignments/{ship}/senders?limit={limit}&from={from}")
      var names = List<Text>(), items_read = 0
      while names.size < limit and items_read < 10_000 {
        (name, item_count) = unlisted.pop_front() else break
        names.push(name)
        items_read += item_count
      }

      expect List.filled_by(page.int_at("items.size"), at => page.text_at("items.{at}.name"))
        == names
      expect (page.json_at("next") == "null") == unlisted.is_empty()
      if unlisted.is_empty() { break }
      from = page.text_at("next")
    }
  })
}
