// The routes for what the customs specialist enters, and every sender may read.
import error
import time { Year }
import server/http { Request, Response, SignedIn, Staff }
import server/verbs { Verbs }
import ./limits { Limits }
import ./state { database }

pub fn add_routes(edit router: http.Router<Text>) {
  router.read("GET /limits/:year", show_limits)

  // allow(mass-assignment): the specialist sets every field.
  router.write("PUT /limits/:year", set_limits)
}

fn show_limits(_: SignedIn<Text>, request: Request, year: Year) -> Limits {
  database.read(request, state => state.limits_in(year))
}

fn set_limits(caller: Staff<Text>, request: Request, year: Year, limits: Limits) -> Response {
  if limits.repeats_a_kind() { fail error.bad_request("A kind is listed twice.") }

  database.write(request, caller, (state, _) => {
    state.limits.put(year, limits)
    http.json_of(200, limits)
  })
}
