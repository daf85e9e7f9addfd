// Decides which consignments a plan may use, and how much room they have.
part of plans

// Returns them in the order that they're tried.
fn usable_sailings(
  bulletin: Bulletin,
  years: [SenderYear],
  not_before: Date?,
  today: Date,
) -> List<Sailing> {
  claim every it in result { bulletin.is_open_and_not_overdue(it.consignment, today) }

  years_with_limits = Set.of(years.map(it => it.year))
  booked_on = lines_by_consignment(years)
  var sailings = List<Sailing>()
  for (arrival, consignment) in bulletin.open_arrivals() {
    if arrival < today { continue }
    if not_before is some(earliest) and arrival < earliest { continue }
    if not years_with_limits.has(arrival.year) { continue }

    sailings.push(Sailing { consignment, arrival, booked: booked_on.get(consignment) else [] })
  }

  sailings
}

fn lines_by_consignment(years: [SenderYear]) -> Map<Text, List<Line>> {
  var lines = Map<Text, List<Line>>()
  for open in years {
    for it in open.shipments { lines[it.shipment.consignment_id] = it.lines }
  }

  lines
}

fn allowances_by_year(years: [SenderYear]) -> Map<Int, Allowance> {
  Map.of(years, it => (it.year, it.left()))
}
