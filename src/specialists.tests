// Tests who is the specialist as the server is started with one name after another.
import server/members
import server/saved_state
import server/scenarios { TestClient, anonymous, power_loss, start }
import ./main { specialists_routes }
import ./scenes {
  add_box, add_consignment, boxes_of, item, log_in, settings_for, shipment, sign_up, stored,
  with_ships,
}
import ./state { database, specialist_role }

with scenarios

fn expect_refused(client: TestClient, ship: Str) {
  expect client.put("/rates/USD", `{"pesos":1}`).status() == 403
  expect client.patch("/consignments/{ship}", `{"stage":"sailed"}`).status() == 403
  expect client.get("/consignments/{ship}/senders").status() == 403
}

test "a new specialist replaces the old one for good" {
  scenarios.run(main.main, settings: settings_for("customs1"), () => {
    (first, ana) = (log_in("customs1"), sign_up("ana"))
    expect first.put("/rates/USD", `{"pesos":50}`).status() == 200
    ship = add_consignment(first, "2027-03-15")

    start(settings_for("customs2"))
    expect_refused(first, ship)
    expect_refused(log_in("customs1"), ship)
    expect ana.get("/rates").json_at("pesos.USD") == "50.000000"
    expect ana.get("/consignments/{ship}").text_at("stage") == "open"

    second = log_in("customs2")
    expect second.put("/rates/USD", `{"pesos":51}`).status() == 200
    for name in ["customs1", "ana", ""] {
      start(settings_for(name))
      for other in [first, log_in("customs1"), ana, log_in("ana")] { expect_refused(other, ship) }
      expect second.put("/rates/USD", `{"pesos":52}`).status() == 200
    }
  })
}

test "a former specialist is a sender, who reaches just their own boxes" {
  with_ships((cora, ana, ships) => {
    toy = [item("toy", 1, 10)]
    (coras, anas) = (add_box(cora, ships.march, toy), add_box(ana, ships.march, toy))

    start(settings_for("dina"))
    expect boxes_of(cora) == [stored(coras, ships.march, toy)]
    expect shipment(cora, ships.march).json_at("value") == "500.00"
    expect cora.get("/boxes/{anas}").status() == 404
    expect cora.get("/consignments/{ships.march}/senders").status() == 403
  })
}

// Tries each of the specialist's routes, which have to agree.
fn has_rights(client: TestClient) -> Bool {
  allowed = specialists_routes.count(route => {
    (method, pattern) = route.cut(' ')
    path = (pattern else "").replace(":year", "2027").replace(":currency", "USD")
    status = client.call(method, path, if method == "GET" { "" } else { "\{\}" }).status()
    expect status is 200 | 400 | 403 | 404
    status != 403
  })

  expect allowed == 0 or allowed == specialists_routes.size
  allowed > 0
}

type Name = cora | dina | elsa | ana | missing

// `another` tries to change the password of an account that exists.
type Password = usual | another | too_short
data Restart { name: Name, password: Password, loses_power: Bool }

test "after any restarts, only the specialist who was added last has any rights" (
  restarts: [Restart; 4],
) {
  scenarios.run(main.main, settings: settings_for("cora"), () => {
    var clients = Map.of_pairs([(Name.cora, log_in("cora")), (Name.ana, sign_up("ana"))])
    var specialist = Name.cora
    for restart in restarts {
      name = if restart.name is :missing { "" } else { restart.name.name }
      is_new = restart.name is not :missing and not clients.has(restart.name)
      password = match restart.password {
        :usual => "{name} password"
        :another => if is_new { "{name} password" } else { "another password" }
        :too_short => "short"
      }

      if restart.loses_power { power_loss() }
      start(["SPECIALIST_NAME={name}", "SPECIALIST_PASSWORD={password}"])
      if is_new and restart.password is not :too_short {
        specialist = restart.name
        clients[specialist] = log_in(name)
      }

      for who, client in clients {
        expect has_rights(client) == (who == specialist)
        expect has_rights(log_in(who.name)) == (who == specialist)
      }
    }
  })
}

test "whatever fails as a specialist is added, there's exactly one" {
  scenarios.run(main.main, settings: settings_for("cora"), () => {
    cora = log_in("cora")
    simulate(() => start(settings_for("dina")))

    start(settings_for(""))
    login = anonymous().post("/login", "name=dina&password=dina+password", :form)
    is_added = login.status() == 200
    expect has_rights(cora) == not is_added
    if is_added { expect has_rights(log_in("dina")) }
  })
}

// An earlier release added each specialist beside the others.
fn main_after_two_specialists() -> u8 {
  with saved_state.Store = database.open() {
    members.add_admin_from_env("FIRST", "FIRST_PASSWORD", database, specialist_role)
    members.add_admin_from_env("SECOND", "SECOND_PASSWORD", database, specialist_role)
    database.close()
  }

  main.main()
}

test "two specialists from an earlier release keep their rights until a third is added" {
  earlier: List<Text> = [
    "FIRST=cora",
    "FIRST_PASSWORD=cora password",
    "SECOND=dina",
    "SECOND_PASSWORD=dina password",
  ]
  scenarios.run(
    () => main_after_two_specialists(),
    settings: earlier + settings_for("dina"),
    () => {
      (cora, dina) = (log_in("cora"), log_in("dina"))
      expect has_rights(cora) and has_rights(dina)

      start(settings_for("elsa"))
      expect not has_rights(cora) and not has_rights(dina) and has_rights(log_in("elsa"))
    },
  )
}
