// Proves that repacking a shipment doesn't change the allowance that it's checked against.
part of shipments

pub proof fn own_boxes_dont_change_allowance(
  bulletin: Bulletin,
  boxes: [SavedBox],
  repacked: [SavedBox],
  id: Str,
  before: Assessment,
  after: Assessment,
) {
  require differ_only_on(id, boxes, repacked)
  require assess(bulletin, boxes, id) returns one and identical(one, before)
  require assess(bulletin, repacked, id) returns other and identical(other, after)
  claim before.used_before == after.used_before and before.limits == after.limits
  claim identical(before.allowance, after.allowance)

  year = before.shipment.consignment.schedule.arrival.year
  (first, second) = (assess_year(bulletin, boxes, year), assess_year(bulletin, repacked, year))
  if first.find_where(it => identical(it, before)) is some(i)
      and second.find_where(it => identical(it, after)) is some(j) {
    same_shipments_use_the_same(bulletin, boxes, repacked, year, first, second, i, j)
  }
}

// Whether every other consignment has the same boxes in both lists.
pub spec fn differ_only_on(id: Str, boxes: [SavedBox], repacked: [SavedBox]) -> Bool {
  every other: Text {
    other == id or booked_on(boxes, other) == booked_on(repacked, other)
  }
}

proof fn same_shipments_use_the_same(
  bulletin: Bulletin,
  boxes: [SavedBox],
  repacked: [SavedBox],
  year: Int,
  first: [Assessment],
  second: [Assessment],
  i: Int,
  j: Int,
) {
  require assesses_year(first, bulletin, boxes, year),
    assesses_year(second, bulletin, repacked, year)
  require 0 <= i < first.size, 0 <= j < second.size
  require first[i].shipment.consignment_id == second[j].shipment.consignment_id
  require differ_only_on(first[i].shipment.consignment_id, boxes, repacked)
  claim first[i].used_before == second[j].used_before

  (ahead, still_ahead) = (first[..i].map(it => it.shipment), second[..j].map(it => it.shipment))
  prove every k in 0..i { still_ahead.any(it => identical(it, ahead[k])) } by {
    stays_ahead(bulletin, boxes, repacked, year, first, second, i, j, k)
  }

  prove every k in 0..j { ahead.any(it => identical(it, still_ahead[k])) } by {
    stays_ahead(bulletin, repacked, boxes, year, second, first, j, i, k)
  }

  same_members_sorted(ahead, still_ahead, (one, other) => one.is_ahead_of(other))
  prove every k in 0..i { first[k].lines == second[k].lines } by {
    rates_agree(bulletin, first[k], second[k])
  }
}

proof fn stays_ahead(
  bulletin: Bulletin,
  boxes: [SavedBox],
  repacked: [SavedBox],
  year: Int,
  first: [Assessment],
  second: [Assessment],
  i: Int,
  j: Int,
  k: Int,
) {
  require assesses_year(first, bulletin, boxes, year),
    assesses_year(second, bulletin, repacked, year)
  require 0 <= k < i < first.size, 0 <= j < second.size
  require first[i].shipment.consignment_id == second[j].shipment.consignment_id
  require differ_only_on(first[i].shipment.consignment_id, boxes, repacked)
  claim any at in 0..j { identical(second[at].shipment, first[k].shipment) }

  id = first[k].shipment.consignment_id
  prove is_booked_for(bulletin, boxes, id, year) and id != first[i].shipment.consignment_id
}

// Two assessments of one consignment give a currency the same rate.
pub proof fn rates_agree(bulletin: Bulletin, one: Assessment, other: Assessment) {
  require identical(one.shipment.consignment, other.shipment.consignment)
  require one.has_rates_of(bulletin), other.has_rates_of(bulletin)
  require every saved in one.shipment.boxes { other.rates.has(saved.box.currency) }
  claim one.lines == lines_in(one.shipment.boxes, other.rates)

  flat_map_same(
    one.shipment.boxes,
    saved => lines_of(saved.box.items, one.rates.get(saved.box.currency)),
    one.shipment.boxes,
    saved => lines_of(saved.box.items, other.rates.get(saved.box.currency)),
  )
}
