import server/scenarios
import ./main { with_server }
import ./scenes { add_consignment, open_office, change_schedule, sign_up }

with scenarios

test "the specialist delays a consignment, and senders see it" {
  with_server(() => {
    (cora, ana) = (open_office(), sign_up("ana"))
    ship = add_consignment(cora, "2027-12-20")
    change_schedule(cora, ship, `{"arrival":"2028-01-05"}`)

    shown = ana.get("/consignments/{ship}")
    expect shown.text_at("arrival") == "2028-01-05" and shown.text_at("stage") == "open"
    expect ana.patch("/consignments/{ship}", `{"arrival":"2027-12-20"}`).status() == 403
    expect cora.patch("/consignments/{ship}", `{"arrival":"2027-02-29"}`).status() == 400
    expect cora.patch("/consignments/unknown", `{"stage":"sailed"}`).status() == 404
  })
}

test "consignments are listed in pages, newest first" {
  with_server(() => {
    cora = open_office()
    (first, second) = (add_consignment(cora, "2027-05-01"), add_consignment(cora, "2027-04-01"))
    page = cora.get("/consignments?limit=1")
    expect page.text_at("items.0.id") == second

    last_page = cora.get("/consignments?limit=1&from={page.text_at("next")}")
    expect last_page.text_at("items.0.id") == first and last_page.json_at("next") == "null"
  })
}
