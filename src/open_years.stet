// Checks the years that a plan could add to.
part of plans

// Returns each year that has limits and an open consignment, earliest first.
fn open_years(bulletin: Bulletin, boxes: [SavedBox]) -> List<SenderYear> {
  claim every it in result {
    identical(it.shipments, assess_year(bulletin, boxes, it.year))
  }

  claim every id: Text {
    if bulletin.consignments.row(id) is some(it)
        and it.is_open()
        and bulletin.has_limits_for(it.year()) {
      any found in result { found.year == it.year() }
    }
  }

  var years = bulletin.open_arrivals().map(it => Int(it.0.year))
  years.dedup()
  var open = List<SenderYear>()
  for at, year in years {
    invariant every done in years[..at] {
      if bulletin.has_limits_for(done) {
        any found in open { found.year == done }
      }
    }

    // This fails only for a year with no limits.
    sender_year = SenderYear(bulletin, boxes, year) catch _ { continue }
    open.push(sender_year)
  }

  open
}

// Returns the consignment of the first unsettled shipment.
fn first_unsettled(years: [SenderYear]) -> Text? {
  claim (result is none) == every open in years {
    every it in open.shipments { not it.is_unsettled_spec() }
  }

  for open in years {
    for assessment in open.shipments {
      if assessment.is_unsettled() { return assessment.shipment.consignment_id }
    }
  }

  none
}

// Whether none of one sender's shipments is unsettled.
pub fn is_settled(bulletin: Bulletin, boxes: [SavedBox]) -> Bool {
  claim if result { is_settled_spec(bulletin, boxes) }

  first_unsettled(open_years(bulletin, boxes)) is none
}

pub spec fn is_settled_spec(bulletin: Bulletin, boxes: [SavedBox]) -> Bool {
  every year: Int {
    if assess_year(bulletin, boxes, year) returns shipments {
      every it in shipments { not it.is_unsettled_spec() }
    }
  }
}
