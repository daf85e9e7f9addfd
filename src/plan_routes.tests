// Tests what a plan puts where. The yearly value is 150,000 pesos, which is 3,000 dollars.
import json
import server/scenarios
import ./main { with_server }
import ./scenes {
  add_box, add_consignment, add_loose_box, book_by_hand, book_plan, booked_ids, boxes_of,
  change_schedule, follow, is_out_of_date, item, limits_json, log_in, outline, set_clock, shipment,
  sign_up, stored, with_ships,
}

with scenarios

const empty_plan = `{"id":null,"book":[],"stay":[],"settle_first":null}`

fn plan_waiting_for(consignment: Str) -> Text {
  `{"id":null,"book":[],"stay":[],"settle_first":` + json.quote(consignment) + `}`
}

test "seven phones are spread over two years" {
  with_ships((_, ana, ships) => {
    box = add_loose_box(ana, [item("phone", 7, 100)])
    before = ana.get("/boxes").body
    plan = ana.get("/plan")
    expect outline(plan) == "03-15: 2 phone; 06-15: 2 phone; 09-15: 2 phone; 02-15: 1 phone"
    expect plan.json_at("settle_first") == "null" and ana.get("/boxes").body == before
    expect plan.text_at("book.3.consignment") == ships.february
    expect plan.text_at("book.3.arrival") == "2028-02-15"
    expect plan.json_at("book.3.value_after") == "5000.00"
    expect plan.json_at("book.3.boxes")
      == `[{"box":"`
        + box
        + `","currency":"USD","items":`
        + json.encode([item("phone", 1, 100)])
        + `}]`

    ids = booked_ids(book_plan(ana, plan.text_at("id")))
    expect ids.size == 4 and ids[0] == box
    expect boxes_of(ana) == [
      stored(box, ships.march, [item("phone", 2, 100)]),
      stored(ids[1], ships.june, [item("phone", 2, 100)]),
      stored(ids[2], ships.september, [item("phone", 2, 100)]),
      stored(ids[3], ships.february, [item("phone", 1, 100)]),
    ]

    expect ana.get("/allowance/2027").json_at("used") == `{"shipments":3,"value":30000.00}`
    expect ana.get("/allowance/2028").json_at("used") == `{"shipments":1,"value":5000.00}`
    expect is_out_of_date(book_plan(ana, plan.text_at("id")))
    expect ana.get("/plan").body == empty_plan
  })
}

test "a plan joins a shipment, and keeps to its options" {
  with_ships((_, ana, ships) => {
    box = add_loose_box(ana, [item("phone", 7, 100)])
    _ = add_box(ana, ships.december, [item("phone", 1, 100)])
    plan = ana.get("/plan")
    expect outline(plan) == "03-15: 2 phone; 06-15: 2 phone; 12-20: 1 phone; 02-15: 2 phone"
    expect plan.json_at("book.2.value_after") == "10000.00"
    expect outline(ana.get("/plan?new_shipments=0")) == "12-20: 1 phone; no_room: 6 phone"
    expect outline(ana.get("/plan?new_shipments=1"))
      == "03-15: 2 phone; 12-20: 1 phone; no_room: 4 phone"

    late = ana.get("/plan?not_before=2027-12-20")
    expect outline(late) == "12-20: 1 phone; 02-15: 2 phone; no_room: 4 phone"
    expect is_out_of_date(book_plan(ana, late.text_at("id")))

    ids = booked_ids(book_plan(ana, late.text_at("id"), `,"not_before":"2027-12-20"`))
    loose = boxes_of(ana).filter(it => it.declared.value.consignment is none)
    expect loose == [stored(loose[0].id, none, [item("phone", 4, 100)])]
    expect ids.size == 2 and ids[0] == box and not ids.has(loose[0].id)
  })
}

test "March's toys leave room for December's TV" {
  with_ships((_, ana, ships) => {
    _ = add_box(ana, ships.december, [item("tv", 1, 2_900)])
    _ = add_loose_box(ana, [item("toy", 3, 40)])
    plan = ana.get("/plan")
    expect outline(plan) == "03-15: 2 toy; 02-15: 1 toy"
    expect book_plan(ana, plan.text_at("id")).status() == 200

    december = shipment(ana, ships.december)
    expect december.json_at("within_limits") == "true"
    expect december.json_at("used_before.value") == "4000.00"
  })
}

test "what matters most gets the earliest sailings" {
  with_ships((_, ana, _) => {
    _ = add_loose_box(ana, [item("tv", 1, 2_700, :low), item("phone", 4, 100, :high)])
    expect outline(ana.get("/plan")) == "03-15: 2 phone; 06-15: 2 phone; 02-15: 1 tv"
  })
}

test "a set from two boxes goes on one consignment" {
  with_ships((_, ana, ships) => {
    _ = add_box(ana, ships.december, [item("tv", 1, 2_000)])
    first = add_loose_box(ana, [item("computer", 1, 900, set: "pc")])
    second = add_loose_box(ana, [item("monitor", 1, 400, set: "PC"), item("soap", 1, 1)])
    plan = ana.get("/plan")
    expect outline(plan) == "03-15: 1 soap; 02-15: 1 computer, 1 monitor"
    expect plan.json_at("book.1.value_after") == "65000.00"

    ids = booked_ids(book_plan(ana, plan.text_at("id")))
    expect ids.size == 3 and ids[0] == second and ids[1] == first
    expect boxes_of(ana)[1..] == [
      stored(first, ships.february, [item("computer", 1, 900, set: "pc")]),
      stored(second, ships.march, [item("soap", 1, 1)]),
      stored(ids[2], ships.february, [item("monitor", 1, 400, set: "PC")]),
    ]
  })
}

test "what could never fit is too large, and what could has no room" {
  with_ships((_, ana, _) => {
    box = add_loose_box(ana, [item("piano", 1, 3_001), item("phone", 3, 100, set: "trio")])
    plan = ana.get("/plan")
    expect outline(plan) == "too_large: 1 piano; too_large: 3 phone"
    expect plan.json_at("id") == "null" and plan.text_at("stay.1.box") == box
    expect plan.json_at("stay.1.item") == json.encode(item("phone", 3, 100, set: "trio"))

    _ = ana.delete("/boxes/{box}")
    _ = add_loose_box(ana, [item("piano", 3, 3_000)])
    expect outline(ana.get("/plan")) == "03-15: 1 piano; 02-15: 1 piano; no_room: 1 piano"
  })
}

test "the reason goes by the latest limits, and there may be none" {
  with_server(() => {
    (cora, ana) = (log_in("cora"), sign_up("ana"))
    _ = cora.put("/rates/USD", `{"pesos":50}`)
    _ = add_box(ana, add_consignment(cora, "2027-03-15"), [item("phone", 3, 100)])
    _ = add_loose_box(ana, [item("piano", 1, 3_001), item("phone", 1, 100)])
    expect outline(ana.get("/plan")) == "no_room: 1 piano; no_room: 1 phone"

    _ = cora.put("/limits/2028", limits_json())
    expect outline(ana.get("/plan")) == "too_large: 1 piano; no_room: 1 phone"

    no_phones = limits_json(yearly_value: 150_050, shipments_per_year: 0, kinds: [("Phone", 0)])
    _ = cora.put("/limits/2040", no_phones)
    expect outline(ana.get("/plan")) == "no_room: 1 piano; too_large: 1 phone"
  })
}

test "there's no plan until every open shipment is within its limits" {
  with_ships((cora, ana, ships) => {
    _ = add_box(ana, ships.february, [item("phone", 3, 100)])
    _ = add_box(ana, ships.december, [item("phone", 3, 100)])
    _ = add_box(ana, ships.june, [item("phone", 3, 100)])
    _ = add_loose_box(ana, [item("soap", 1, 1)])
    for ship in [ships.june, ships.december, ships.february] {
      expect ana.get("/plan?not_before=2030-01-01").body == plan_waiting_for(ship)
      change_schedule(cora, ship, `{"stage":"sailed"}`)
    }

    expect outline(ana.get("/plan")) == "03-15: 1 soap"
  })
}

test "a bad option is named, and a sender with no boxes has an empty plan" {
  with_ships((_, ana, _) => {
    _ = add_loose_box(ana, [item("phone", 7, 100)])
    mistakes = [
      "not_before=2027-02-30", "not_before=", "not_before=soon", "new_shipments=-1",
      "new_shipments=1.5", "new_shipments=",
    ]

    for query in mistakes {
      refusal = ana.get("/plan?{query}")
      expect refusal.status() == 400 and refusal.text_at("error") == "bad_request"
      expect refusal.text_at("field") == query.cut('=').0
    }

    (id, before) = (ana.get("/plan").text_at("id"), boxes_of(ana))
    for (field, value) in [("not_before", `"2027-02-30"`), ("new_shipments", "-1")] {
      refusal = book_plan(ana, id, ",{json.quote(field)}:{value}")
      expect refusal.status() == 400 and refusal.text_at("field") == field
    }

    ben = sign_up("ben")
    expect ben.get("/plan").body == empty_plan
    expect is_out_of_date(book_plan(ben, id))
    expect boxes_of(ana) == before and boxes_of(ben) == []
    expect book_plan(ana, id, `,"not_before":null,"new_shipments":4`).status() == 200
  })
}

test "a misspelled option is ignored in a query, and refused in a body" {
  with_ships((_, ana, _) => {
    _ = add_loose_box(ana, [item("soap", 1, 1)])
    expect outline(ana.get("/plan?new_shipments=0")) == "no_room: 1 soap"
    plan = ana.get("/plan?new_shipment=0")
    expect outline(plan) == "03-15: 1 soap"

    refusal = book_plan(ana, plan.text_at("id"), `,"new_shipment":0`)
    expect refusal.status() == 400 and refusal.text_at("error") == "unknown_name"
    expect book_plan(ana, plan.text_at("id")).status() == 200
  })
}

test "held boxes are planned, and a plan is out of date once its ship sails" {
  with_ships((cora, ana, ships) => {
    _ = add_box(ana, ships.december, [item("phone", 3, 100)])
    _ = add_loose_box(ana, [item("soap", 1, 1)])
    expect ana.get("/plan").body == plan_waiting_for(ships.december)

    _ = follow(ana, ships.december, shipment(ana, ships.december).text_at("suggestion.id"))
    (noted, before) = (ana.get("/plan"), boxes_of(ana))
    expect outline(noted) == "03-15: 1 soap, 1 phone"

    change_schedule(cora, ships.march, `{"stage":"sailed"}`)
    expect is_out_of_date(book_plan(ana, noted.text_at("id"))) and boxes_of(ana) == before
    expect outline(ana.get("/plan")) == "06-15: 1 soap, 1 phone"
  })
}

test "a plan doesn't use an overdue ship until it has a new date" {
  with_ships((cora, ana, ships) => {
    _ = cora.put("/limits/2026", limits_json())
    overdue = add_consignment(cora, "2026-12-20")
    _ = add_box(ana, ships.march, [item("fridge", 1, 2_900)])
    _ = add_loose_box(ana, [item("tv", 1, 2_900), item("soap", 1, 1)])
    plan = ana.get("/plan")
    expect outline(plan) == "03-15: 1 soap; 02-15: 1 tv"
    expect plan.json_at("book.0.value_after") == "145050.00"
    expect plan.json_at("book.1.value_after") == "145000.00"
    expect ana.get("/plan?not_before=2026-01-01").body == plan.body

    change_schedule(cora, overdue, `{"arrival":"2027-02-10"}`)
    later = ana.get("/plan")
    expect outline(later) == "02-10: 1 soap; 02-15: 1 tv"
    expect later.json_at("book.0.value_after") == "50.00"
  })
}

test "a ship is overdue from midnight in the Philippines, and can then only be booked by hand" {
  with_ships((cora, ana, _) => {
    due = add_consignment(cora, "2027-01-08")
    box = add_loose_box(ana, [item("soap", 1, 1)])
    set_clock("2027-01-08T15:59:00Z")
    noted = ana.get("/plan")
    expect outline(noted) == "01-08: 1 soap"

    set_clock("2027-01-08T16:00:00Z")
    expect is_out_of_date(book_plan(ana, noted.text_at("id")))
    expect outline(ana.get("/plan")) == "03-15: 1 soap"

    book_by_hand(ana, box, due)
    expect ana.get("/allowance/2027").json_at("used") == `{"shipments":1,"value":50.00}`

    _ = add_box(ana, due, [item("phone", 3, 100)])
    expect ana.get("/plan").text_at("settle_first") == due
  })
}
