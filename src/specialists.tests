// Tests who is the specialist as the server is started with one name after another.
import server/scenarios { TestClient, start }
import ./main
import ./scenes { add_consignment, log_in, sign_up }

with scenarios

// An empty name adds no specialist. The password is the one that `log_in` sends.
fn settings_for(name: Str) -> List<Text> {
  ["SPECIALIST_NAME={name}", "SPECIALIST_PASSWORD={name} password"]
}

fn expect_refused(client: TestClient, ship: Str) {
  expect client.put("/rates/USD", `{"pesos":1}`).status() == 403
  expect client.patch("/consignments/{ship}", `{"stage":"sailed"}`).status() == 403
  expect client.get("/consignments/{ship}/senders").status() == 403
}

test "a new specialist replaces the old one for good" {
  scenarios.run(main.main, settings: settings_for("customs1"), () => {
    (first, ana) = (log_in("customs1"), sign_up("ana"))
    expect first.put("/rates/USD", `{"pesos":50}`).status() == 200
    ship = add_consignment(first, "2027-03-15")

    start(settings_for("customs2"))
    expect_refused(first, ship)
    expect_refused(log_in("customs1"), ship)
    expect ana.get("/rates").json_at("pesos.USD") == "50.000000"
    expect ana.get("/consignments/{ship}").text_at("stage") == "open"

    second = log_in("customs2")
    expect second.put("/rates/USD", `{"pesos":51}`).status() == 200
    for name in ["customs1", "ana", ""] {
      start(settings_for(name))
      for other in [first, log_in("customs1"), ana, log_in("ana")] { expect_refused(other, ship) }
      expect second.put("/rates/USD", `{"pesos":52}`).status() == 200
    }
  })
}
