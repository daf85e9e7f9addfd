// Groups a sender's boxes into shipments, and works out how much allowance each one has.
part proofs/first_unsettled, proofs/same_allowance

import error
import time { Date }
import ./allowance { Allowance, Line, Usage, centavos_in, is_within, is_within_yearly, value_of }
import ./boxes { Item, SavedBox, booked_on }
import ./bulletin { Bulletin }
import ./consignments { Consignment }
import ./labels { name_key }
import ./limits { Limits }
import ./money { Rate, to_pesos }

// All of one sender's boxes in one consignment.
pub data Shipment { consignment_id: Text, consignment: Consignment, boxes: List<SavedBox> }

// Returns the shipments that one sender's boxes make in a year, in the order that they draw on the
// allowance.
pub fn shipments_in(bulletin: Bulletin, boxes: [SavedBox], year: Int) -> List<Shipment> {
  // A consignment with any of these boxes is one shipment in its year, and none in any other.
  claim every id: Text {
    result.count(shipment => shipment.consignment_id == id)
      == if is_booked_for(bulletin, boxes, id, year) { 1 } else { 0 }
  }

  claim every shipment in result {
    shipment.is_made_of(bulletin, boxes) and shipment.consignment.schedule.arrival.year == year
  }

  claim result.strictly_sorted((one, other) => one.is_ahead_of(other))

  var shipments = List<Shipment>()
  groups = boxes.group_by(saved => saved.box.consignment)
  for booking, on_board in groups {
    invariant every id: Text {
      shipments.count(shipment => shipment.consignment_id == id)
        == if is_booked_for(bulletin, boxes, id, year) and not _rest.has(some(id)) { 1 } else { 0 }
    }

    consignment_id = booking else continue
    consignment =
      bulletin.consignments.get(consignment_id) else panic("a consignment is never removed")
    if consignment.year() == year {
      shipments.push(Shipment { consignment_id, consignment, boxes: on_board })
    }
  }

  shipments.sort_by(shipment => shipment.turn())
  shipments
}

spec fn is_booked_for(bulletin: Bulletin, boxes: [SavedBox], id: Text, year: Int) -> Bool {
  boxes.any(saved => saved.box.consignment == id)
    and bulletin.consignments.row(id) is some(consignment)
    and consignment.schedule.arrival.year == year
}

pub spec fn Shipment.is_made_of(self, bulletin: Bulletin, boxes: [SavedBox]) -> Bool {
  identical(bulletin.consignments.row(@consignment_id), some(@consignment))
    and @boxes == booked_on(boxes, @consignment_id)
}

spec fn Shipment.is_ahead_of(self, other: Shipment) -> Bool {
  (mine, theirs) = (@consignment.schedule, other.consignment.schedule)
  if mine.stage != theirs.stage {
    mine.stage is :arrived or theirs.stage is :open
  } else if mine.arrival != theirs.arrival {
    mine.arrival < theirs.arrival
  } else {
    @consignment_id < other.consignment_id
  }
}

// Shipments that can no longer be repacked come first, even if a delay makes them arrive last.
fn Shipment.turn(self) -> (Int, Date, Text) {
  schedule = @consignment.schedule
  rank = match schedule.stage {
    :arrived => 0
    :sailed => 1
    :open => 2
  }

  (rank, schedule.arrival, @consignment_id)
}

// Returns a line for each item, box after box.
fn Shipment.lines(self, rates: Map<Text, Rate>) -> List<Line> {
  claim result == lines_in(@boxes, rates)

  @boxes.flat_map(saved => {
    rate = rates[saved.box.currency]
    saved.box.items.map(item => line_for(item, rate))
  })
}

pub spec fn lines_in(boxes: [SavedBox], rates: Map<Text, Rate>) -> [Line] {
  boxes.flat_map(saved => lines_of(saved.box.items, rates.get(saved.box.currency)))
}

// An Assessment has a rate for every box, so none of its items is left out.
pub spec fn lines_of(items: [Item], rate: Rate?) -> [Line] {
  if rate is some(known) { items.map(item => line_of(item, known)) } else { [] }
}

pub spec fn line_of(item: Item, rate: Rate) -> Line {
  Line {
    kind: name_key(item.kind),
    set: item.set_key(),
    priority: item.priority,
    quantity: item.quantity,
    unit_value: to_pesos(item.unit_value, rate),
  }
}

pub fn line_for(item: Item, rate: Rate) -> Line {
  claim result == line_of(item, rate)

  Line {
    kind: name_key(item.kind),
    set: item.set.map(name => name_key(name)),
    priority: item.priority,
    quantity: item.quantity,
    unit_value: to_pesos(item.unit_value, rate),
  }
}

// A shipment, and what the shipments ahead of it in its year have left for it.
pub type Assessment {
  pub readonly shipment: Shipment,
  pub readonly rates: ProofOnly<Map<Text, Rate>>,
  pub readonly lines: List<Line>,
  pub readonly limits: ProofOnly<Limits>,
  pub readonly used_before: Usage,
  pub readonly allowance: Allowance,

  // The consignment of the first unsettled shipment ahead of it.
  pub readonly first_unsettled: Text?,
}
  // The lines are the shipment's items, each at the rate for its box's currency.
  claim every saved in @shipment.boxes { @rates.has(saved.box.currency) }
  claim @lines == lines_in(@shipment.boxes, @rates)
  claim @allowance.is_left_after(@used_before, @limits)
  claim identical(@allowance, Allowance.after(@used_before, @limits))

fn Assessment.new(
  bulletin: Bulletin,
  take shipment: Shipment,
  used_before: Usage,
  limits: Limits,
  first_unsettled: Text?,
) -> Assessment {
  claim identical(result.shipment, shipment) and result.has_rates_of(bulletin)
  claim result.used_before == used_before and result.limits == limits
  claim result.first_unsettled == first_unsettled

  rates = Map<Text, Rate>.of(shipment.boxes, saved => {
    (saved.box.currency, bulletin.rate_on(shipment.consignment, saved.box.currency))
  })

  lines = shipment.lines(rates)
  Assessment {
    shipment,
    rates: proof_only(rates),
    lines,
    limits: proof_only(limits),
    used_before,
    allowance: Allowance.after(used_before, limits),
    first_unsettled,
  }
}

// A shipment is unsettled if it's open and over a limit. Any other keeps what it uses, since it has
// sailed or is within its limits.
pub fn Assessment.is_unsettled(self) -> Bool {
  claim result == @is_unsettled_spec()

  @shipment.consignment.is_open() and not @allowance.excesses(@lines).is_empty()
}

// Claims use this, which is written apart from the code so that one slip can't change both.
pub spec fn Assessment.is_unsettled_spec(self) -> Bool {
  @shipment.consignment.schedule.stage is :open and not is_within(@lines, @allowance)
}

// Returns the consignment that this shipment waits for, if it's short of allowance that repacking
// an earlier one may free. Quantities are for one shipment, so it never waits for those.
pub fn Assessment.settle_first(self) -> Text? {
  spec is_short = not is_within_yearly(@lines, @allowance)
  claim result
    == if @shipment.consignment.schedule.stage is :open and is_short {
      @first_unsettled
    } else {
      none
    }

  earlier = try @first_unsettled
  if not @shipment.consignment.is_open() or @allowance.yearly_excesses(@lines).is_empty() {
    return none
  }

  earlier
}

pub spec fn Assessment.has_rates_of(self, bulletin: Bulletin) -> Bool {
  every currency, rate in @rates { bulletin.is_rate_on(@shipment.consignment, currency, rate) }
}

// Whether it has the right boxes, at the right rates, under the limits of the year that it arrives.
pub spec fn Assessment.is_made_of(self, bulletin: Bulletin, boxes: [SavedBox]) -> Bool {
  @shipment.is_made_of(bulletin, boxes)
    and @has_rates_of(bulletin)
    and bulletin.are_in_force(@limits, @shipment.consignment.schedule.arrival.year)
}

// Takes all of one sender's boxes, and fails with 404 if none of them is in that consignment.
pub fn assess(bulletin: Bulletin, boxes: [SavedBox], consignment_id: Str) -> Assessment {
  claim succeeds
    == (boxes.any(saved => saved.box.consignment == consignment_id)
      and bulletin.consignments.row(consignment_id) is some(consignment)
      and bulletin.has_limits_for(consignment.schedule.arrival.year))

  claim if succeeds {
    result.shipment.consignment_id == consignment_id and result.is_made_of(bulletin, boxes)
  }

  claim if succeeds {
    assess_year(bulletin, boxes, result.shipment.consignment.schedule.arrival.year)
      .any(it => identical(it, result))
  }

  year = error.found(bulletin.consignments.get(consignment_id)).year()
  assessments = assess_year(bulletin, boxes, year)
  error.found(assessments.first_where(it => it.shipment.consignment_id == consignment_id))
}

pub fn assess_year(bulletin: Bulletin, boxes: [SavedBox], year: Int) -> List<Assessment> {
  claim succeeds == bulletin.has_limits_for(year)
  claim if succeeds {
    identical(result.map(it => it.shipment), shipments_in(bulletin, boxes, year))
  }

  claim if succeeds { assesses_year(result, bulletin, boxes, year) }
  claim if succeeds { names_first_unsettled(result) }

  limits = bulletin.limits_in(year)
  var assessments = List<Assessment>(), used = Usage {}
  for shipment in take shipments_in(bulletin, boxes, year) {
    // `used` is the number and value of the shipments so far.
    invariant used.shipments == assessments.size
    invariant used.value.units == assessments.sum(earlier => centavos_in(earlier.lines))
    invariant names_first_unsettled(assessments)

    first_unsettled = assessments.last()?.first_unsettled_after()
    prove is_first_unsettled(first_unsettled, assessments)
    assessment = Assessment(bulletin, shipment, used, limits, first_unsettled)
    used = assessment.used_after()
    assessments.push(assessment)
  }

  assessments
}

// Whether these are all of a sender's shipments in a year, in their order, each with the right
// boxes, rates and limits, and with what those ahead of it have used.
spec fn assesses_year(
  assessments: [Assessment],
  bulletin: Bulletin,
  boxes: [SavedBox],
  year: Int,
) -> Bool {
  (every id: Text {
    assessments.any(it => it.shipment.consignment_id == id)
      == is_booked_for(bulletin, boxes, id, year)
  })
    and (every it in assessments { it.is_made_of(bulletin, boxes) })
    and assessments.strictly_sorted((one, other) => one.shipment.is_ahead_of(other.shipment))
    and counts_those_ahead(assessments)
}

spec fn counts_those_ahead(assessments: [Assessment]) -> Bool {
  every at, assessment in assessments {
    assessment.used_before.shipments == at
      and assessment.used_before.value.units
        == assessments[..at].sum(earlier => centavos_in(earlier.lines))
  }
}

spec fn names_first_unsettled(assessments: [Assessment]) -> Bool {
  every at, assessment in assessments {
    is_first_unsettled(assessment.first_unsettled, assessments[..at])
  }
}

spec fn is_first_unsettled(consignment_id: Text?, ahead: [Assessment]) -> Bool {
  if consignment_id is none {
    return every it in ahead { not it.is_unsettled_spec() }
  }

  any at, it in ahead {
    it.shipment.consignment_id == consignment_id
      and it.is_unsettled_spec()
      and every earlier in 0..at { not ahead[earlier].is_unsettled_spec() }
  }
}

pub fn Assessment.used_after(self) -> Usage {
  Usage { shipments: @used_before.shipments + 1, value: @used_before.value + value_of(@lines) }
}

fn Assessment.first_unsettled_after(self) -> Text? {
  if @first_unsettled is none and @is_unsettled() { return @shipment.consignment_id }
  @first_unsettled
}
