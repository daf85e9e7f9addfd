// A lemma for next_step.stet.
part of shipments

pub proof fn first_unsettled_doesnt_wait(
  bulletin: Bulletin,
  boxes: [SavedBox],
  id: Str,
  waiting: Assessment,
  earlier: Str,
) {
  require assess(bulletin, boxes, id) returns one and identical(one, waiting)
  require waiting.first_unsettled == earlier

  spec year = waiting.shipment.consignment.schedule.arrival.year
  claim is_booked_for(bulletin, boxes, earlier, year)
  claim every it in assess_year(bulletin, boxes, year) {
    if it.shipment.consignment_id == earlier {
      it.is_unsettled_spec() and it.first_unsettled is none
    }
  }

  checked = assess_year(bulletin, boxes, year)
  if checked.find_where(it => identical(it, waiting)) is some(turn) {
    names_one_that_doesnt_wait(checked, turn)
  }
}

proof fn names_one_that_doesnt_wait(checked: [Assessment], turn: Int) {
  require 0 <= turn < checked.size, names_first_unsettled(checked)
  require checked.all_distinct(it => it.shipment.consignment_id)
  claim every it in checked {
    if it.shipment.consignment_id == checked[turn].first_unsettled {
      it.is_unsettled_spec() and it.first_unsettled is none
    }
  }
}
