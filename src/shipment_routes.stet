// The routes that check shipments against the allowance, and follow suggestions.
import error
import format { Flat }
import json { Json }
import time { Date, Year }
import server/http { Request, Response, SignedIn, Staff }
import server/verbs { Verbs }
import ./access { Viewer }
import ./allowance { Excess, Usage, centavos_in, is_within, value_of }
import ./box_routes { BoxView }
import ./boxes { SavedBox }
import ./consignments { Stage }
import ./money { Pesos }
import ./paging { Page, PageQuery }
import ./sender_years { SenderYear }
import ./shipments { Assessment, assess, assess_year }
import ./state { State, database }
import ./suggestions { SuggestionView, suggest }

pub fn add_routes(edit router: http.Router<Text>) {
  router.read("GET /allowance/:year", show_year)
  router.read("GET /consignments/:id/shipment", show_own)
  router.read("GET /consignments/:id/senders", list_senders)
  router.read("GET /consignments/:id/senders/:sender", inspect)

  // The largest shipment takes about half a second, which is too near the usual limit on a change.
  router.with(http.Options { cpu: 5s }, group => {
    group.write("POST /consignments/:id/shipment/hold", follow_suggestion)
  })
}

pub data Summary is Json {
  consignment: Text,
  stage: Stage,
  arrival: Date,
  year: Int,
  value: Pesos,
  used_before: Usage,
  within_limits: Bool,
  excesses: List<Excess>,
}

fn summarize(assessment: Assessment) -> Summary {
  claim result.within_limits == is_within(assessment.lines, assessment.allowance)
  claim result.within_limits == result.excesses.is_empty()
  claim result.value.units == centavos_in(assessment.lines)
  claim result.year == assessment.shipment.consignment.schedule.arrival.year
  claim result.used_before == assessment.used_before

  consignment = assessment.shipment.consignment
  excesses = assessment.allowance.excesses(assessment.lines)
  Summary {
    consignment: assessment.shipment.consignment_id,
    stage: consignment.schedule.stage,
    arrival: consignment.schedule.arrival,
    year: consignment.year(),
    value: value_of(assessment.lines),
    used_before: assessment.used_before,
    within_limits: excesses.is_empty(),
    excesses,
  }
}

pub data ShipmentView {
  summary: Flat<Summary>,
  suggestion: SuggestionView?,
  settle_first: Text?,
  boxes: List<BoxView>,
}

ShipmentView is Json { writes_null = true }

pub fn shipment_view(state: State, viewer: Viewer, consignment_id: Str) -> ShipmentView {
  // The reply has the verdict and the suggestion for all of the viewer's boxes.
  spec assessment = assess(state.bulletin(), viewer.boxes(state), consignment_id)
  claim succeeds == (assessment succeeds)
  claim if succeeds {
    result.summary.value == summarize(assessment)
      and result.suggestion == suggest(assessment)?.view()
      and result.settle_first == assessment.settle_first()
  }

  view(assess(state.bulletin(), viewer.boxes(state), consignment_id))
}

fn view(assessment: Assessment) -> ShipmentView {
  ShipmentView {
    summary: Flat(summarize(assessment)),
    suggestion: suggest(assessment)?.view(),
    settle_first: assessment.settle_first(),
    boxes: assessment.shipment.boxes.map(saved => box_routes.view(saved.id, saved.box)),
  }
}

fn show_own(caller: SignedIn<Text>, request: Request, id: Str) -> ShipmentView {
  database.read(request, state => shipment_view(state, access.viewer_for(caller), id))
}

data Approval is Json { suggestion: Text }
data HeldBoxes is Json { held_boxes: List<Text> }

fn follow_suggestion(
  caller: SignedIn<Text>,
  request: Request,
  id: Str,
  approval: Approval,
) -> Response {
  database.write(request, caller, (state, tx) => {
    held_boxes = suggestions.follow_approved(edit state, edit tx, id, approval.suggestion)
    confirm_within_limits(state, access.writer_for(tx).boxes(state), id)
    http.json_of(200, HeldBoxes { held_boxes })
  })
}

// proofs/recheck.stet proves this on the store's word. Here it's checked on the rows themselves.
fn confirm_within_limits(state: State, boxes: [SavedBox], consignment_id: Str) {
  if not boxes.any(saved => saved.box.consignment == consignment_id) { return }

  assessment = assess(state.bulletin(), boxes, consignment_id)
  if not assessment.allowance.excesses(assessment.lines).is_empty() {
    panic("a suggestion left its shipment over a limit")
  }
}

pub data YearView is Json { used: Usage, left: Usage, shipments: List<Summary> }

fn show_year(caller: SignedIn<Text>, request: Request, year: Year) -> YearView {
  database.read(request, state => year_view(state, access.viewer_for(caller), year))
}

pub fn year_view(state: State, viewer: Viewer, year: Year) -> YearView {
  spec year_checked = assess_year(state.bulletin(), viewer.boxes(state), year)
  claim succeeds == state.bulletin().has_limits_for(year)
  claim if succeeds {
    result.used.shipments == year_checked.size
      and result.used.value.units == year_checked.sum(it => centavos_in(it.lines))
  }

  claim if succeeds and state.bulletin().limits_in(year) returns limits {
    result.left.shipments == max(limits.shipments_per_year - result.used.shipments, 0)
      and result.left.value.units == max(limits.yearly_value.units - result.used.value.units, 0)
  }

  sender_year = SenderYear(state.bulletin(), viewer.boxes(state), year)
  left = sender_year.left()
  YearView {
    used: sender_year.used(),
    left: Usage { shipments: left.shipments, value: left.value },
    shipments: sender_year.shipments.map(summarize),
  }
}

// A page of senders ends early once their boxes list this many items, to bound its time and memory.
const items_per_page = 10_000

data SenderView is Json { sender: Text, name: Text, summary: Flat<Summary> }

fn list_senders(
  caller: Staff<Text>,
  request: Request,
  id: Str,
  query: PageQuery,
) -> Page<SenderView> {
  (summaries, next) = database.read(request, state => {
    _ = error.found(state.consignments.get(id))
    var checked = List<(Text, Summary)>(), items_read = 0
    var next_sender: Text? = none
    for sender in state.senders_in(id, query.from, query.limit + 1) {
      if checked.size == query.limit or items_read >= items_per_page {
        next_sender = sender
        break
      }

      boxes = access.inspector_for(caller, sender).boxes(state)
      items_read += boxes.sum(saved => saved.box.items.size)
      checked.push((sender, summarize(assess(state.bulletin(), boxes, id))))
    }

    (checked, next_sender)
  })

  items = summaries.map(((sender, summary)) => {
    member = database.members().get(sender) else panic("an account is never removed")
    SenderView { sender, name: member.name, summary: Flat(summary) }
  })

  Page { items, next }
}

fn inspect(caller: Staff<Text>, request: Request, id: Str, sender: Str) -> ShipmentView {
  database.read(request, state => shipment_view(state, access.inspector_for(caller, sender), id))
}
