// The routes that find sailings for a sender's loose boxes.
import format { Flat }
import json { Json }
import time { Date }
import server/http { Request, Response, SignedIn }
import server/verbs { Verbs }
import ./access { Viewer }
import ./booking
import ./consignments { philippine_date }
import ./plans { Plan, PlanOptions, plan_for }
import ./state { State, database }

pub fn add_routes(edit router: http.Router<Text>) {
  router.read("GET /plan", show)

  // The largest plan takes over half a second, which is too near the usual limit on a change.
  router.with(http.Options { cpu: 5s }, group => group.write("POST /plan/book", book))
}

// The reply is encoded inside the read, where a long one lets other requests have their turns.
fn show(caller: SignedIn<Text>, request: Request, options: PlanOptions) -> Response {
  today = philippine_date(Clock.now())
  database.read(request, state => {
    http.json_of(200, current_plan(state, access.viewer_for(caller), options, today))
  })
}

pub fn current_plan(state: State, viewer: Viewer, options: PlanOptions, today: Date) -> Plan {
  plan_for(state.bulletin(), viewer.boxes(state), viewer.plans_booked(state), options, today)
}

data Approval is Json { plan: Text, options: Flat<PlanOptions> }
data BookedBoxes is Json { booked_boxes: List<Text> }

fn book(caller: SignedIn<Text>, request: Request, approval: Approval) -> Response {
  database.write(request, caller, (state, tx) => {
    booked_boxes = booking.book_approved(edit state, edit tx, approval.options.value, approval.plan)
    http.json_of(200, BookedBoxes { booked_boxes })
  })
}
