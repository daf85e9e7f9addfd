// The routes that find sailings for a sender's loose boxes.
import server/http { Request, SignedIn }
import server/verbs { Verbs }
import ./access { Viewer }
import ./plans { Plan, PlanOptions, plan_for }
import ./state { State, database }

pub fn add_routes(edit router: http.Router<Text>) { router.read("GET /plan", show) }

fn show(caller: SignedIn<Text>, request: Request, options: PlanOptions) -> Plan {
  database.read(request, state => current_plan(state, access.viewer_for(caller), options))
}

pub fn current_plan(state: State, viewer: Viewer, options: PlanOptions) -> Plan {
  plan_for(state.bulletin(), viewer.boxes(state), options)
}
