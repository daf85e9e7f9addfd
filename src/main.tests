// Tests of the whole server. Those that take `set_up_customer` find each route by themselves.
import server/access_test { Customer }
import server/request_search
import server/scenarios
import ./scenes { log_in, open_office, server_settings, sign_up }

pub fn with_server(scene: fn()) { scenarios.run(main, settings: server_settings, scene) }

fn set_up_customer(name: Str) -> Customer {
  cora = open_office()
  (sender, spare) = (sign_up(name), log_in(name))
  Customer {
    people: [sender],
    staff: [cora],
    staff_only: ["PUT /limits/:year", "PUT /rates/:currency"],
    leavers: [(spare, spare.new_request("POST", "/logout", ""))],
  }
}

test "each route keeps senders apart" with scenarios {
  set_time_limit(5m)
  access_test.run(with_server, set_up_customer, [
    :shared("GET /limits/:year"),
    :shared("GET /rates"),
  ])
}

test "no sequence of requests breaks a rule" (seed: request_search.Seed) with scenarios {
  request_search.run(with_server, seed, set_up_customer)
}
