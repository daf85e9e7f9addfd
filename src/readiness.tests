// Tests what plans do with a box that isn't ready. The yearly value is 3,000 dollars.
import json
import tasks
import server/scenarios { TestClient }
import ./scenes {
  add_loose_box, book_by_hand, book_plan, booked_ids, boxes_of, follow, is_out_of_date, item,
  outline, shipment, stored, with_ships,
}

with scenarios

fn set_ready(sender: TestClient, box: Str, ready: Bool) {
  expect sender.patch("/boxes/{box}", json.object().put("ready", ready).finish()).status() == 200
}

test "a box that isn't ready is left out of the plan until it is" {
  with_ships((_, ana, ships) => {
    gifts = [item("ham", 2, 20), item("toy", 6, 15)]
    phone = add_loose_box(ana, [item("phone", 1, 100)])
    christmas = add_loose_box(ana, gifts, ready: false)
    plan = ana.get("/plan")
    expect outline(plan) == "03-15: 1 phone; not_ready: 2 ham; not_ready: 6 toy"
    expect plan.json_at("book.0.value_after") == "5000.00"
    expect booked_ids(book_plan(ana, plan.text_at("id"))) == [phone]
    expect boxes_of(ana) == [
      stored(phone, ships.march, [item("phone", 1, 100)]),
      stored(christmas, none, gifts, ready: false),
    ]

    next = ana.get("/plan")
    expect next.json_at("id") == "null" and next.json_at("book") == "[]"
    expect next.json_at("stay") == plan.json_at("stay")

    set_ready(ana, christmas, true)
    last = ana.get("/plan")
    expect outline(last) == "03-15: 2 ham, 6 toy"
    expect last.json_at("book.0.value_after") == "11500.00"
  })
}

test "no room is kept for a box that isn't ready, and nothing in it is too large" {
  with_ships((_, ana, _) => {
    box = add_loose_box(ana, [item("tv", 1, 3_000, :high), item("piano", 1, 3_001)], ready: false)
    _ = add_loose_box(ana, [item("toy", 1, 40, :low)])
    expect outline(ana.get("/plan")) == "03-15: 1 toy; not_ready: 1 tv; not_ready: 1 piano"
    expect ana.get("/allowance/2027").json_at("used") == `{"shipments":0,"value":0.00}`

    set_ready(ana, box, true)
    expect outline(ana.get("/plan")) == "03-15: 1 tv; 02-15: 1 toy; too_large: 1 piano"
  })
}

test "a plan is out of date while a box that it books isn't ready" {
  with_ships((_, ana, ships) => {
    soap = add_loose_box(ana, [item("soap", 1, 1)])
    toy = add_loose_box(ana, [item("toy", 1, 40)])
    id = ana.get("/plan").text_at("id")
    set_ready(ana, toy, false)
    expect is_out_of_date(book_plan(ana, id))
    expect boxes_of(ana).all(it => it.declared.value.consignment is none)

    set_ready(ana, toy, true)
    expect booked_ids(book_plan(ana, id)) == [soap, toy]
    expect boxes_of(ana).all(it => it.declared.value.consignment == ships.march)
  })
}

test "a plan isn't out of date if the box that isn't ready would have stayed anyway" {
  with_ships((_, ana, ships) => {
    soap = add_loose_box(ana, [item("soap", 1, 1)])
    piano = add_loose_box(ana, [item("piano", 1, 3_001)])
    id = ana.get("/plan").text_at("id")
    set_ready(ana, piano, false)
    expect booked_ids(book_plan(ana, id)) == [soap]
    expect boxes_of(ana) == [
      stored(soap, ships.march, [item("soap", 1, 1)]),
      stored(piano, none, [item("piano", 1, 3_001)], ready: false),
    ]
  })
}

test "a box that isn't ready can be booked by hand, and what's held from it isn't ready either" {
  with_ships((_, ana, ships) => {
    box = add_loose_box(ana, [item("phone", 3, 100)], ready: false)
    book_by_hand(ana, box, ships.december)
    checked = shipment(ana, ships.december)
    expect checked.json_at("value") == "15000.00"
    expect checked.json_at("suggestion.hold.0.items") == json.encode([item("phone", 1, 100)])
    expect ana.get("/plan").text_at("settle_first") == ships.december

    held = follow(ana, ships.december, checked.text_at("suggestion.id")).text_at("held_boxes.0")
    expect boxes_of(ana) == [
      stored(box, ships.december, [item("phone", 2, 100)], ready: false),
      stored(held, none, [item("phone", 1, 100)], ready: false),
    ]

    plan = ana.get("/plan")
    expect plan.json_at("id") == "null" and outline(plan) == "not_ready: 1 phone"
  })
}

test "a set waits whole, and keeps no room, while part of it is in a box that isn't ready" {
  with_ships((_, ana, ships) => {
    (computer, tv) = (item("computer", 1, 900, :high, set: "pc"), item("tv", 1, 3_000))
    monitor = item("monitor", 1, 400, set: " PC")
    first = add_loose_box(ana, [computer, tv])
    second = add_loose_box(ana, [monitor], ready: false)
    plan = ana.get("/plan")
    expect outline(plan) == "03-15: 1 tv; not_ready: 1 computer; not_ready: 1 monitor"
    expect booked_ids(book_plan(ana, plan.text_at("id"))) == [first]

    after = boxes_of(ana)
    expect after == [
      stored(first, ships.march, [tv]),
      stored(second, none, [monitor], ready: false),
      stored(after[2].id, none, [computer]),
    ]

    set_ready(ana, second, true)
    expect outline(ana.get("/plan")) == "02-15: 1 monitor, 1 computer"
  })
}

test "the loose rest of a set neither waits for nor joins a part that was booked by hand" {
  with_ships((_, ana, ships) => {
    box = add_loose_box(ana, [item("monitor", 1, 400, set: "pc")], ready: false)
    _ = add_loose_box(ana, [item("computer", 1, 900, set: "pc")])
    book_by_hand(ana, box, ships.december)
    expect outline(ana.get("/plan")) == "03-15: 1 computer"
  })
}

test "a box that's marked as not ready while a plan is booked was booked first, or is untouched" {
  with_ships((_, ana, ships) => {
    box = add_loose_box(ana, [item("phone", 3, 100)])
    id = ana.get("/plan").text_at("id")
    (reply, _) = simulate(
      only: [],
      () => tasks.all(() => book_plan(ana, id), () => set_ready(ana, box, false)),
    )

    if is_out_of_date(reply) {
      expect boxes_of(ana) == [stored(box, none, [item("phone", 3, 100)], ready: false)]
    } else {
      expect boxes_of(ana) == [
        stored(box, ships.march, [item("phone", 2, 100)], ready: false),
        stored(booked_ids(reply)[1], ships.june, [item("phone", 1, 100)]),
      ]
    }
  })
}
