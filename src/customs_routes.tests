import server/scenarios
import ./main { with_server }
import ./scenes { open_office, sign_up, limits_json }

with scenarios

test "limits stay in force until a later year has its own" {
  with_server(() => {
    (cora, ana) = (open_office(), sign_up("ana"))
    expect cora.put("/limits/2029", limits_json(yearly_value: 200_000)).status() == 200

    expect ana.get("/limits/2026").text_at("error") == "no_limits"
    expect ana.get("/limits/2027").json_at("yearly_value") == "150000.00"
    expect ana.get("/limits/2028").json_at("yearly_value") == "150000.00"
    expect ana.get("/limits/2029").json_at("yearly_value") == "200000.00"
  })
}

test "limits that make no sense are refused, and so are a sender's" {
  with_server(() => {
    cora = open_office()
    twice = limits_json(kinds: [(" phone", 9), ("Phone", 2)])
    for bad in [twice, limits_json(yearly_value: -1), limits_json(kinds: [(" ", 2)])] {
      expect cora.put("/limits/2027", bad).status() == 400
    }

    expect sign_up("ana").put("/limits/2027", limits_json()).status() == 403
  })
}

test "the specialist sets exchange rates, and senders read them" {
  with_server(() => {
    (cora, ana) = (open_office(), sign_up("ana"))
    expect cora.put("/rates/KWD", `{"pesos":190.123456}`).status() == 200
    expect cora.put("/rates/KWD", `{"pesos":0}`).status() == 400
    expect cora.put("/rates/PHP", `{"pesos":2}`).status() == 400
    expect cora.put("/rates/kwd", `{"pesos":2}`).status() == 404
    expect ana.put("/rates/KWD", `{"pesos":1}`).status() == 403
    expect ana.get("/rates").json_at("pesos") == `{"KWD":190.123456,"USD":50.000000}`
  })
}
