// Tests when a plan can be booked, and that it's booked once and whole.
import tasks
import server/scenarios
import ./scenes {
  add_box, add_loose_box, book_plan, booked_ids, boxes_of, change_schedule, is_out_of_date, item,
  outline, quantities, stored, with_ships,
}

with scenarios

test "a plan is out of date just when it would book differently" {
  with_ships((cora, ana, ships) => {
    box = add_loose_box(ana, [item("soap", 1, 1)])
    id = ana.get("/plan").text_at("id")
    declared = ana.get("/boxes/{box}").json_at("items")
    _ = ana.patch("/boxes/{box}", `{"items":` + declared.replace("1.000", "2") + `}`)
    expect is_out_of_date(book_plan(ana, id))

    _ = ana.patch("/boxes/{box}", `{"items":` + declared + `}`)
    over = add_box(ana, ships.february, [item("phone", 3, 100)])
    expect is_out_of_date(book_plan(ana, id))

    _ = ana.delete("/boxes/{over}")
    _ = cora.put("/rates/USD", `{"pesos":51}`)
    change_schedule(cora, ships.march, `{"arrival":"2027-03-22"}`)
    piano = add_loose_box(ana, [item("piano", 1, 9_000)])
    expect booked_ids(book_plan(ana, id)) == [box]
    expect boxes_of(ana) == [
      stored(box, ships.march, [item("soap", 1, 1)]),
      stored(piano, none, [item("piano", 1, 9_000)]),
    ]
  })
}

test "a plan still books after its ship is delayed into another year" {
  with_ships((cora, ana, ships) => {
    _ = add_loose_box(ana, [item("ham", 2, 20)])
    noted = ana.get("/plan?not_before=2027-12-01")
    expect outline(noted) == "12-20: 2 ham"

    change_schedule(cora, ships.december, `{"arrival":"2028-01-10"}`)
    expect book_plan(ana, noted.text_at("id"), `,"not_before":"2027-12-01"`).status() == 200
    expect ana.get("/allowance/2027").json_at("used") == `{"shipments":0,"value":0.00}`
    expect ana.get("/allowance/2028").json_at("used") == `{"shipments":1,"value":2000.00}`
  })
}

test "a plan can't be booked again after its box is taken off, but a new one can" {
  with_ships((_, ana, _) => {
    box = add_loose_box(ana, [item("soap", 1, 1)])
    var booked = List<Text>()
    for _ in 0..3 {
      id = ana.get("/plan").text_at("id")
      expect booked_ids(book_plan(ana, id)) == [box]
      booked.push(id)

      expect ana.patch("/boxes/{box}", `{"consignment":null}`).status() == 200
      for earlier in booked { expect is_out_of_date(book_plan(ana, earlier)) }
    }
  })
}

test "booking twice while a ship sails books the plan once, or not at all" {
  with_ships((cora, ana, ships) => {
    _ = add_loose_box(ana, [item("phone", 9, 100)])
    id = ana.get("/plan").text_at("id")
    (first, second, _) = simulate(
      only: [],
      () => tasks.all(
        () => book_plan(ana, id).status(),
        () => book_plan(ana, id).status(),
        () => change_schedule(cora, ships.june, `{"stage":"sailed"}`),
      ),
    )

    expect (first, second) is (200, 409) | (409, 200) | (409, 409)
    if first == second {
      expect quantities(ana) == [9]
    } else {
      expect quantities(ana) == [2, 2, 2, 2, 1]
    }
  })
}

test "whatever fails while a plan is booked, it's booked whole or not at all" {
  with_ships((_, ana, _) => {
    _ = add_loose_box(ana, [item("phone", 9, 100)])
    id = ana.get("/plan").text_at("id")
    reply = simulate(() => book_plan(ana, id))
    expect quantities(ana) == [2, 2, 2, 2, 1]
      or (reply.end is not :status(200) and quantities(ana) == [9])

    _ = book_plan(ana, id)
    expect quantities(ana) == [2, 2, 2, 2, 1]
  })
}
