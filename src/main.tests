// Tests of the whole server. Those that take `set_up_customer` find each route by themselves.
import server/access_test { Customer }
import server/request_search
import server/scenarios
import ./scenes { add_consignment, log_in, open_office, server_settings, sign_up }

pub fn with_server(scene: fn()) { scenarios.run(main, settings: server_settings, scene) }

fn set_up_customer(name: Str) -> Customer {
  cora = open_office()
  _ = add_consignment(cora, "2027-12-20")
  (sender, spare) = (sign_up(name), log_in(name))
  Customer {
    people: [sender],
    staff: [cora],
    staff_only: [
      "PUT /limits/:year",
      "PUT /rates/:currency",
      "POST /consignments",
      "PATCH /consignments/:id",
    ],
    leavers: [(spare, spare.new_request("POST", "/logout", ""))],
  }
}

test "each route keeps senders apart" with scenarios {
  set_time_limit(5m)
  for_everyone = ["/limits/:year", "/rates", "/consignments", "/consignments/:id"]
  access_test.run(with_server, set_up_customer, for_everyone.map(path => :shared("GET {path}")))
}

test "no sequence of requests breaks a rule" (seed: request_search.Seed) with scenarios {
  request_search.run(with_server, seed, set_up_customer)
}
