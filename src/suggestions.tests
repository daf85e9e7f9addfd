// The yearly value in these tests is 150,000 pesos, which is 3,000 dollars.
import server/scenarios
import ./main { with_server }
import ./scenes { add_box, add_consignment, change_schedule, item, open_office, shipment, sign_up }

with scenarios

test "a suggestion says what to take out of each box, and holds a set from all its boxes" {
  with_server(() => {
    (cora, ana) = (open_office(), sign_up("ana"))
    ship = add_consignment(cora, "2027-12-20")
    first = add_box(ana, ship, [item("computer", 1, 900, set: "PC"), item("soap", 20, 1.25)])
    _ = add_box(ana, ship, [item("wheelchair", 1, 2_000, :high)])
    last = add_box(ana, ship, [item("towel", 1, 5, :low), item("monitor", 1, 200, set: " pc")])

    reply = shipment(ana, ship)
    expect reply.json_at("suggestion.value_after") == "101000.00"
    expect json.decode<List<Hold>>(reply.json_at("suggestion.hold")) == [
      Hold {
        box: first,
        currency: "USD",
        items: [item("computer", 1, 900, set: "PC"), item("soap", 8, 1.25)],
      },
      Hold { box: last, currency: "USD", items: [item("monitor", 1, 200, set: " pc")] },
    ]
  })
}

test "a delay into the next year withdraws one suggestion and brings another" {
  with_server(() => {
    (cora, ana) = (open_office(), sign_up("ana"))
    ships = ["2027-06-01", "2027-12-31", "2028-03-01"].map(day => add_consignment(cora, day))
    for ship in ships { _ = add_box(ana, ship, [item("watch", 4, 500)]) }
    expect shipment(ana, ships[1]).int_at("suggestion.hold.0.items.0.quantity") == 2
    expect shipment(ana, ships[2]).json_at("suggestion") == "null"

    change_schedule(cora, ships[1], `{"arrival":"2028-01-01"}`)
    expect shipment(ana, ships[1]).json_at("suggestion") == "null"
    expect shipment(ana, ships[2]).int_at("suggestion.hold.0.items.0.quantity") == 2
  })
}

test "a shipment that has sailed is shown as over, with nothing to hold" {
  with_server(() => {
    (cora, ana) = (open_office(), sign_up("ana"))
    ship = add_consignment(cora, "2027-12-20")
    _ = add_box(ana, ship, [item("phone", 3, 100)])
    change_schedule(cora, ship, `{"stage":"sailed"}`)

    reply = shipment(ana, ship)
    expect reply.json_at("within_limits") == "false" and reply.json_at("suggestion") == "null"
  })
}
