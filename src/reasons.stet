// Decides what a plan says of an item that stays.
part of plans

// Returns the reason to give if any of an item stays, by the item's position.
fn reasons_to_stay(lots: [Lot], items: [LooseItem], latest: Limits?) -> Map<Int, Reason> {
  whole_year = latest.map(limits => Allowance.after(Usage {}, limits))
  var reasons = Map<Int, Reason>()
  for lot in lots {
    reason = reason_for(lot, items, whole_year)
    for member in lot.members { reasons[member] = reason }
  }

  reasons
}

fn reason_for(lot: Lot, items: [LooseItem], whole_year: Allowance?) -> Reason {
  if not is_ready(lot, items) { return :not_ready }

  // A year with no shipments at all has no room, but doesn't make anything too large.
  allowance = whole_year else return :no_room
  if allowance.excesses(lot.bundle).all(it => it is :shipments) { :no_room } else { :too_large }
}
