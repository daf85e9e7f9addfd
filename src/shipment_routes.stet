// The routes that check shipments against the allowance.
import format { Flat }
import json { Json }
import time { Date, Year }
import server/http { Request, SignedIn }
import server/verbs { Verbs }
import ./access
import ./allowance { Allowance, Excess, Usage, value_of }
import ./box_routes { BoxView }
import ./consignments { Stage }
import ./money { Pesos }
import ./shipments { Assessment, assess, assess_year }
import ./state { database }
import ./suggestions { SuggestionView, suggest }

pub fn add_routes(edit router: http.Router<Text>) {
  router.read("GET /allowance/:year", show_year)
  router.read("GET /consignments/:id/shipment", show_own)
}

data Summary is Json {
  consignment: Text,
  stage: Stage,
  arrival: Date,
  year: Int,
  value: Pesos,
  used_before: Usage,
  within_limits: Bool,
  excesses: List<Excess>,
}

fn summarize(assessment: Assessment) -> Summary {
  consignment = assessment.shipment.consignment
  excesses = assessment.allowance.excesses(assessment.lines)
  Summary {
    consignment: assessment.shipment.consignment_id,
    stage: consignment.schedule.stage,
    arrival: consignment.schedule.arrival,
    year: consignment.year(),
    value: value_of(assessment.lines),
    used_before: assessment.used_before,
    within_limits: excesses.is_empty(),
    excesses,
  }
}

data ShipmentView { summary: Flat<Summary>, suggestion: SuggestionView?, boxes: List<BoxView> }
ShipmentView is Json { writes_null = true }

fn view(assessment: Assessment) -> ShipmentView {
  ShipmentView {
    summary: Flat(summarize(assessment)),
    suggestion: suggest(assessment)?.view(),
    boxes: assessment.shipment.boxes.map(saved => box_routes.view(saved.id, saved.box)),
  }
}

fn show_own(caller: SignedIn<Text>, request: Request, id: Str) -> ShipmentView {
  database.read(request, state => view(assess(state, access.viewer_for(caller).boxes(state), id)))
}

data YearView is Json { used: Usage, left: Usage, shipments: List<Summary> }

fn show_year(caller: SignedIn<Text>, request: Request, year: Year) -> YearView {
  database.read(request, state => {
    assessments = assess_year(state, access.viewer_for(caller).boxes(state), year)
    used = assessments.last()?.used_after() else Usage {}
    left = Allowance.after(used, state.limits_in(year))
    YearView {
      used,
      left: Usage { shipments: left.shipments, value: left.value },
      shipments: assessments.map(summarize),
    }
  })
}
