// The routes for the sailing schedule.
import error
import json { Json }
import time { Date }
import server/http { Request, Response, SignedIn, Staff }
import server/verbs { Verbs }
import ./consignments { Consignment, Schedule, ScheduleChange, Stage }
import ./paging { Page, PageQuery }
import ./state { database }

pub fn add_routes(edit router: http.Router<Text>) {
  router.read("GET /consignments", list)
  router.read("GET /consignments/:id", show)

  // allow(mass-assignment): the specialist sets every field.
  router.write("POST /consignments", create)

  // allow(mass-assignment): the specialist sets every field.
  router.write("PATCH /consignments/:id", reschedule)
}

data ConsignmentView is Json { id: Text, name: Text, arrival: Date, stage: Stage }

fn view(id: Str, consignment: Consignment) -> ConsignmentView {
  Schedule { name, arrival, stage } = consignment.schedule
  ConsignmentView { id, name, arrival, stage }
}

fn list(_: SignedIn<Text>, request: Request, query: PageQuery) -> Page<ConsignmentView> {
  database.read(request, state => {
    newest_first = state.consignments.all().reversed()
    page = newest_first.page(query.from, query.limit, (id, consignment) => view(id, consignment))
    Page { items: page.items, next: page.next }
  })
}

fn show(_: SignedIn<Text>, request: Request, id: Str) -> ConsignmentView {
  database.read(request, state => view(id, error.found(state.consignments.get(id))))
}

fn create(caller: Staff<Text>, request: Request, schedule: Schedule) -> Response {
  if schedule.stage is not :open { fail error.bad_request("A new consignment has to be open.") }

  database.write(request, caller, (state, tx) => {
    (id, consignment) = (tx.new_id(), Consignment { schedule })
    state.consignments.insert(id, consignment)
    http.json_of(201, view(id, consignment))
  })
}

fn reschedule(
  caller: Staff<Text>,
  request: Request,
  id: Str,
  change: http.Later<ScheduleChange>,
) -> Response {
  database.write(request, caller, (state, _) => {
    var consignment = error.found(state.consignments.get(id))
    schedule = consignment.schedule.changed_by(change.read())
    consignment.reschedule(schedule, state.rates.all().to_map())
    state.consignments.put(id, consignment)
    http.json_of(200, view(id, consignment))
  })
}
