// Groups a sender's boxes into shipments, and works out how much allowance each one has.
import error
import time { Date }
import unicode
import ./allowance { Allowance, Line, Usage, centavos_in, value_of }
import ./boxes { Item, SavedBox }
import ./bulletin { Bulletin }
import ./consignments { Consignment }
import ./money { Rate, home_currency, to_pesos }

// All of one sender's boxes in one consignment.
pub data Shipment { consignment_id: Text, consignment: Consignment, boxes: List<SavedBox> }

// Returns the shipments that one sender's boxes make in a year, in the order that they draw on the
// allowance.
pub fn shipments_in(bulletin: Bulletin, boxes: [SavedBox], year: Int) -> List<Shipment> {
  // A consignment with any of these boxes is one shipment in its year, and none in any other.
  claim every id: Text {
    result.count(shipment => shipment.consignment_id == id)
      == if is_booked_for(bulletin, boxes, id, year) { 1 } else { 0 }
  }

  claim every shipment in result {
    shipment.boxes == boxes.filter(saved => saved.box.consignment == shipment.consignment_id)
  }

  var shipments = List<Shipment>()
  groups = boxes.group_by(saved => saved.box.consignment)
  for booking, on_board in groups {
    invariant every id: Text {
      shipments.count(shipment => shipment.consignment_id == id)
        == if is_booked_for(bulletin, boxes, id, year) and not _rest.has(some(id)) { 1 } else { 0 }
    }

    consignment_id = booking else continue
    consignment =
      bulletin.consignments.get(consignment_id) else panic("a consignment is never removed")
    if consignment.year() == year {
      shipments.push(Shipment { consignment_id, consignment, boxes: on_board })
    }
  }

  shipments.sort_by(shipment => shipment.turn())
  shipments
}

spec fn is_booked_for(bulletin: Bulletin, boxes: [SavedBox], id: Text, year: Int) -> Bool {
  boxes.any(saved => saved.box.consignment == id)
    and bulletin.consignments.row(id) is some(consignment)
    and consignment.schedule.arrival.year == year
}

// Shipments that can no longer be repacked come first, even if a delay makes them arrive last.
fn Shipment.turn(self) -> (Int, Date, Text) {
  schedule = @consignment.schedule
  rank = match schedule.stage {
    :arrived => 0
    :sailed => 1
    :open => 2
  }

  (rank, schedule.arrival, @consignment_id)
}

// Returns a line for each item, box after box.
pub fn Shipment.lines(self, bulletin: Bulletin) -> List<Line> {
  @boxes.flat_map(saved => {
    rate = bulletin.rate_on(@consignment, saved.box.currency)
    saved.box.items.map(item => line_for(item, rate))
  })
}

fn line_for(item: Item, rate: Rate) -> Line {
  Line {
    kind: unicode.name_key(item.kind),
    set: item.set.map(name => unicode.name_key(name)),
    priority: item.priority,
    quantity: item.quantity,
    unit_value: to_pesos(item.unit_value, rate),
  }
}

// A shipment, and what the shipments ahead of it in its year have left for it.
pub data Assessment {
  shipment: Shipment,
  lines: List<Line>,
  used_before: Usage,
  allowance: Allowance,
}

// Takes all of one sender's boxes, and fails with 404 if none of them is in that consignment.
pub fn assess(bulletin: Bulletin, boxes: [SavedBox], consignment_id: Str) -> Assessment {
  year = error.found(bulletin.consignments.get(consignment_id)).year()
  assessments = assess_year(bulletin, boxes, year)
  error.found(assessments.first_where(it => it.shipment.consignment_id == consignment_id))
}

pub fn assess_year(bulletin: Bulletin, boxes: [SavedBox], year: Int) -> List<Assessment> {
  claim if succeeds { counts_those_ahead(result) }

  limits = bulletin.limits_in(year)
  var assessments = List<Assessment>(), used = Usage {}
  for shipment in take shipments_in(bulletin, boxes, year) {
    invariant used.shipments == assessments.size
    invariant used.value.units == assessments.sum(earlier => centavos_in(earlier.lines))

    lines = shipment.lines(bulletin)
    assessment = Assessment {
      shipment,
      lines,
      used_before: used,
      allowance: Allowance.after(used, limits),
    }

    used = assessment.used_after()
    assessments.push(assessment)
  }

  assessments
}

spec fn counts_those_ahead(assessments: [Assessment]) -> Bool {
  every at, assessment in assessments {
    assessment.used_before.shipments == at
      and assessment.used_before.value.units
        == assessments[..at].sum(earlier => centavos_in(earlier.lines))
  }
}

pub fn Assessment.used_after(self) -> Usage {
  Usage { shipments: @used_before.shipments + 1, value: @used_before.value + value_of(@lines) }
}
