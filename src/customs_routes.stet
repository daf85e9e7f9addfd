// The routes for what the customs specialist enters, and every sender may read.
import error
import json { Json }
import time { Year }
import server/http { Request, Response, SignedIn, Staff }
import server/verbs { Verbs }
import ./limits { Limits }
import ./money { Currency, Rate, home_currency }
import ./state { database }

pub fn add_routes(edit router: http.Router<Text>) {
  router.read("GET /limits/:year", show_limits)

  // allow(mass-assignment): the specialist sets every field.
  router.write("PUT /limits/:year", set_limits)
  router.read("GET /rates", list_rates)
  router.write("PUT /rates/:currency", set_rate)
}

fn show_limits(_: SignedIn<Text>, request: Request, year: Year) -> Limits {
  database.read(request, state => state.bulletin().limits_in(year))
}

fn set_limits(caller: Staff<Text>, request: Request, year: Year, limits: Limits) -> Response {
  database.write(request, caller, (state, _) => {
    if limits.repeats_a_kind() { fail error.bad_request("A kind is listed twice.") }

    state.limits.put(year, limits)
    http.json_of(200, limits)
  })
}

data RateBody is Json { pesos: Rate }
data RateList is Json { pesos: Map<Text, Rate> }

fn list_rates(_: SignedIn<Text>, request: Request) -> RateList {
  database.read(request, state => RateList { pesos: state.rates.all().to_map() })
}

fn set_rate(caller: Staff<Text>, request: Request, currency: Currency, body: RateBody) -> Response {
  if currency == home_currency { fail error.bad_request("A peso is always worth one peso.") }

  database.write(request, caller, (state, _) => {
    state.rates.put(currency, body.pesos)
    http.json_of(200, body)
  })
}
