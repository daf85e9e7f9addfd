import server/scenarios
import ./main { with_server }
import ./scenes { add_box, add_consignment, change_schedule, item, open_office, sign_up }

with scenarios

test "the specialist delays a consignment, and senders see it" {
  with_server(() => {
    (cora, ana) = (open_office(), sign_up("ana"))
    ship = add_consignment(cora, "2027-12-20")
    change_schedule(cora, ship, `{"arrival":"2028-01-05"}`)

    shown = ana.get("/consignments/{ship}")
    expect shown.text_at("arrival") == "2028-01-05" and shown.text_at("stage") == "open"
    expect ana.patch("/consignments/{ship}", `{"arrival":"2027-12-20"}`).status() == 403
    expect cora.patch("/consignments/{ship}", `{"arrival":"2027-02-29"}`).status() == 400
    expect cora.patch("/consignments/unknown", `{"stage":"sailed"}`).status() == 404
  })
}

test "consignments are listed in pages, newest first" {
  with_server(() => {
    cora = open_office()
    (first, second) = (add_consignment(cora, "2027-05-01"), add_consignment(cora, "2027-04-01"))
    page = cora.get("/consignments?limit=1")
    expect page.text_at("items.0.id") == second

    last_page = cora.get("/consignments?limit=1&from={page.text_at("next")}")
    expect last_page.text_at("items.0.id") == first and last_page.json_at("next") == "null"
  })
}

test "an overdue ship isn't marked as arrived without a date" {
  with_server(() => {
    (cora, ana) = (open_office(), sign_up("ana"))
    (march, december) = (add_consignment(cora, "2027-03-15"), add_consignment(cora, "2027-12-20"))
    _ = add_box(ana, december, [item("soap", 1, 1)])
    change_schedule(cora, december, `{"stage":"sailed"}`)

    path = "/consignments/{december}"
    refusal = cora.patch(path, `{"stage":"arrived"}`)
    expect refusal.status() == 400
    expect refusal.text_at("error") == "bad_request" and refusal.text_at("field") == "arrival"
    expect cora.get(path).text_at("stage") == "sailed"

    change_schedule(cora, december, `{"stage":"arrived","arrival":"2028-01-04"}`)
    expect ana.get("/allowance/2027").int_at("used.shipments") == 0
    expect ana.get("/allowance/2028").int_at("used.shipments") == 1

    for changes in [`{"name":"MV Ligaya"}`, `{"stage":"arrived"}`] {
      change_schedule(cora, december, changes)
      expect cora.get(path).text_at("arrival") == "2028-01-04"
    }

    change_schedule(cora, march, `{"stage":"arrived","arrival":"2027-03-15"}`)
  })
}
