// Lemmas for placing.stet, about what one more placement does to the totals.
part of placing

proof fn one_more_adds_up(
  placed: [Placement],
  more: Placement,
  lots: [Lot],
  room: Room,
  bundle: [Line],
) {
  require lots.get(more.lot) is some(lot) and lot.bundle == bundle
  require 0 <= more.sailing < room.sailings.size

  spec after = placed + [more]
  spec sailing = room.sailings[more.sailing]
  spec is_new = sailing.booked.is_empty() and not room.starts(placed, more.sailing)
  claim every at: Int {
    room.starts(after, at) == (room.starts(placed, at) or (is_new and at == more.sailing))
  }

  claim room.started(after) == room.started(placed) + Int(is_new)
  claim every year: Int {
    room.started_in(after, year)
      == room.started_in(placed, year) + Int(is_new and year == sailing.arrival.year)
  }

  claim every year: Int {
    room.centavos_in_year(after, lots, year)
      == room.centavos_in_year(placed, lots, year)
        + if year == sailing.arrival.year { centavos_in(bundle) * more.count } else { 0 }
  }

  claim every at: Int {
    every kind: Text {
      pieces_on(after, lots, at, kind)
        == pieces_on(placed, lots, at, kind)
          + if at == more.sailing { pieces_of(bundle, kind) * more.count } else { 0 }
    }
  }

  count_differs_at(
    range_list(0, room.sailings.size),
    more.sailing,
    at => room.starts(after, at),
    at => room.starts(placed, at),
  )
  prove every year: Int {
    room.started_in(after, year)
      == room.started_in(placed, year) + Int(is_new and year == sailing.arrival.year)
  } by {
    count_differs_at(
      range_list(0, room.sailings.size),
      more.sailing,
      at => room.starts(after, at) and room.sailings.get(at)?.arrival.year == year,
      at => room.starts(placed, at) and room.sailings.get(at)?.arrival.year == year,
    )
  }
}

proof fn what_fits_is_held(
  placed: [Placement],
  more: Placement,
  lots: [Lot],
  room: Room,
  bundle: [Line],
) {
  require lots.get(more.lot) is some(lot) and lot.bundle == bundle
  require room.holds(placed, lots), room.fits(placed, lots, more.sailing, bundle, more.count)
  claim room.holds(placed + [more], lots)

  one_more_adds_up(placed, more, lots, room, bundle)
}

// What didn't fit before still doesn't, and nor does one more than the most that did.
proof fn one_more_takes_room(
  placed: [Placement],
  more: Placement,
  lots: [Lot],
  room: Room,
  bundle: [Line],
) {
  require lots.get(more.lot) is some(lot) and lot.bundle == bundle
  require room.fits(placed, lots, more.sailing, bundle, more.count)
  claim every at in 0..more.sailing {
    if room.fits(placed + [more], lots, at, bundle, 1) { room.fits(placed, lots, at, bundle, 1) }
  }

  claim if room.fits(placed + [more], lots, more.sailing, bundle, 1) {
    room.fits(placed, lots, more.sailing, bundle, more.count + 1)
  }

  one_more_adds_up(placed, more, lots, room, bundle)
}
