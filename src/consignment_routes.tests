import server/scenarios
import ./main { with_server }
import ./scenes { add_box, add_consignment, change_schedule, item, open_office, sign_up }

with scenarios

test "the specialist delays a consignment, and senders see it" {
  with_server(() => {
    (cora, ana) = (open_office(), sign_up("ana"))
    ship = add_consignment(cora, "2027-12-20")
    change_schedule(cora, ship, `{"arrival":"2028-01-05"}`)

    shown = ana.get("/consignments/{ship}")
    expect shown.text_at("arrival") == "2028-01-05" and shown.text_at("stage") == "open"
    expect ana.patch("/consignments/{ship}", `{"arrival":"2027-12-20"}`).status() == 403
    expect cora.patch("/consignments/{ship}", `{"arrival":"2027-02-29"}`).status() == 400
    expect cora.patch("/consignments/unknown", `{"stage":"sailed"}`).status() == 404
  })
}

test "consignments are listed in pages, newest first" {
  with_server(() => {
    cora = open_office()
    (first, second) = (add_consignment(cora, "2027-05-01"), add_consignment(cora, "2027-04-01"))
    page = cora.get("/consignments?limit=1")
    expect page.text_at("items.0.id") == second

    last_page = cora.get("/consignments?limit=1&from={page.text_at("next")}")
    expect last_page.text_at("items.0.id") == first and last_page.json_at("next") == "null"
  })
}

test "an overdue ship isn't marked as arrived without a date" {
  with_server(() => {
    (cora, ana) = (open_office(), sign_up("ana"))
    (march, december) = (add_consignment(cora, "2027-03-15"), add_consignment(cora, "2027-12-20"))
    _ = add_box(ana, december, [item("soap", 1, 1)])
    change_schedule(cora, december, `{"stage":"sailed"}`)

    path = "/consignments/{december}"
    refusal = cora.patch(path, `{"stage":"arrived"}`)
    expect refusal.status() == 400
    expect refusal.text_at("error") == "bad_request" and refusal.text_at("field") == "arrival"
    expect cora.get(path).text_at("stage") == "sailed"

    change_schedule(cora, december, `{"stage":"arrived","arrival":"2028-01-04"}`)
    expect ana.get("/allowance/2027").int_at("used.shipments") == 0
    expect ana.get("/allowance/2028").int_at("used.shipments") == 1

    for changes in [`{"name":"MV Ligaya"}`, `{"stage":"arrived"}`] {
      change_schedule(cora, december, changes)
      expect cora.get(path).text_at("arrival") == "2028-01-04"
    }

    change_schedule(cora, march, `{"stage":"arrived","arrival":"2027-03-15"}`)
  })
}

// A field that's none is left out of the JSON.
data Patch is Json { name: Text? = none, arrival: Text? = none, stage: Text? = none }

test "from any stage, a change saves what it gives, unless the ship would arrive on an unstated date" {
  with_server(() => {
    cora = open_office()
    estimate = "2027-12-20"
    stages: List<Text?> = [none, "open", "sailed", "arrived"]
    arrivals: List<Text?> = [none, estimate, "2028-01-04"]
    names: List<Text?> = [none, "MV Ligaya"]
    (from, stage) = (each(Stage.all).name, each(stages))
    (arrival, name) = (each(arrivals), each(names))

    ship = add_consignment(cora, estimate)
    change_schedule(cora, ship, json.encode(Patch { stage: from, arrival: estimate }))
    path = "/consignments/{ship}"
    before = cora.get(path)
    reply = cora.patch(path, json.encode(Patch { name, arrival, stage }))
    after = cora.get(path)

    if from != "arrived" and stage == "arrived" and arrival is none {
      expect reply.status() == 400 and reply.text_at("field") == "arrival"
      expect after.body == before.body
    } else {
      expect reply.status() == 200 and reply.body == after.body
      expect after.text_at("name") == (name else "MV Mabuhay")
      expect after.text_at("arrival") == (arrival else estimate)
      expect after.text_at("stage") == (stage else from)
    }
  })
}

test "a new consignment can't start as arrived, and a null isn't a date" {
  with_server(() => {
    cora = open_office()
    for arrival in ["", `,"arrival":"2027-12-20"`] {
      body = `{"name":"MV","stage":"arrived"` + arrival + `}`
      expect cora.post("/consignments", body).status() == 400
    }

    path = "/consignments/{add_consignment(cora, "2027-12-20")}"
    for body in [`{"arrival":null}`, `{"stage":"arrived","arrival":null}`] {
      refusal = cora.patch(path, body)
      expect refusal.status() == 400 and refusal.text_at("field") == "arrival"
    }
  })
}
