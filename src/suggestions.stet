// Turns the chosen cargo into what a sender should take out of each box.
part following, proofs/next_step, proofs/recheck, proofs/saving, proofs/without_need

import codec
import error
import json { Json }
import sha256
import server/private_rows { Private }
import server/saved_state { Tx }
import ./access { are_boxes_of, changes_only, stored_box }
import ./allowance { Allowance, Usage, centavos_in, is_within, value_of }
import ./boxes { GiftBox, Item, Portion, SavedBox, booked_on }
import ./bulletin { Bulletin }
import ./cargo_choice { choose_cargo }
import ./cargo_rules { sends_all_it_can }
import ./money { Currency, Pesos, Rate }
import ./repacking { Repacking, lines_sent, repack, splits_no_set, without_empty }
import ./shipments { Assessment, assess, assess_year, lines_in, lines_of }
import ./state { State }

// `repackings` has each of the shipment's boxes, whether or not anything is held from it.
pub data Suggestion { repackings: List<Repacking>, value_after: Pesos }

// Returns none if the shipment is within its limits, if it's too late to take anything out, or if
// it waits for an earlier one.
pub fn suggest(assessment: Assessment) -> Suggestion? {
  claim (result is not none)
    == (assessment.is_unsettled_spec() and assessment.settle_first() is none)

  // The boxes that it leaves are within the allowance, and are worth what it says.
  claim if result is some(suggestion) {
    is_within(lines_sent(suggestion.repackings, assessment.rates), assessment.allowance)
      and suggestion.value_after.units
        == centavos_in(lines_sent(suggestion.repackings, assessment.rates))
  }

  // They contain just the chosen cargo.
  claim if result is some(suggestion) {
    lines_sent(suggestion.repackings, assessment.rates)
      == without_empty(choose_cargo(assessment.lines, assessment.allowance))
  }

  claim if result is some(suggestion) {
    suggestion.repackings.map(it => it.saved) == assessment.shipment.boxes
      and every it in suggestion.repackings { it.split.adds_up_to(it.saved.box.items) }
  }

  claim if result is some(suggestion) { splits_no_set(suggestion.repackings) }

  if not assessment.is_unsettled() or assessment.settle_first() is not none { return none }

  cargo = choose_cargo(assessment.lines, assessment.allowance)
  repackings = repack(assessment, cargo)

  // The boxes leave out the lines that are held whole, which changes no total.
  proof repacking.empty_lines_add_nothing(cargo)
  Suggestion { repackings, value_after: value_of(cargo) }
}

// Returns the sender's suggestion for a consignment, if it's the one that they approved. It's
// worked out again, since a box, a rate, a limit or an arrival may have changed since they saw it.
pub fn approved(
  bulletin: Bulletin,
  boxes: [SavedBox],
  consignment_id: Str,
  suggestion_id: Str,
) -> Suggestion {
  claim if assess(bulletin, boxes, consignment_id) returns assessment {
    succeeds == (suggest(assessment)?.view().id == suggestion_id)
  }

  claim if succeeds {
    suggest(assess(bulletin, boxes, consignment_id)) == result and result.view().id == suggestion_id
  }

  claim if succeeds {
    result.repackings.map(it => it.saved) == booked_on(boxes, consignment_id)
  }

  // If everything has been held already, there's no shipment to assess.
  _ = error.found(bulletin.consignments.get(consignment_id))
  if not boxes.any(saved => saved.box.consignment == consignment_id) { fail out_of_date() }

  suggestion = suggest(assess(bulletin, boxes, consignment_id)) else fail out_of_date()
  if suggestion.view().id != suggestion_id { fail out_of_date() }
  suggestion
}

fn out_of_date() -> error.Error {
  error.conflict("That suggestion is out of date. Look at the shipment again.", code: "out_of_date")
}

// The boxes that something is held from.
pub spec fn changed(repackings: [Repacking]) -> [Repacking] {
  repackings.filter(it => not it.split.held.is_empty())
}

// `id` is a hash of `hold`, so it names exactly what the sender was shown. It also covers how many
// pieces stay in those boxes, so taking the same items out of them again needs a new approval.
pub data SuggestionView { id: Text, hold: List<Portion>, value_after: Pesos }
pub SuggestionView is Json

pub fn Suggestion.view(self) -> SuggestionView {
  // The sender is shown just what following it would hold.
  claim result.hold == changed(@repackings)
    .map(it => Portion { box: it.saved.id, currency: it.saved.box.currency, items: it.split.held })

  claim result.value_after == @value_after

  hold = @repackings.filter_map(it => {
    if it.split.held.is_empty() { return none }
    Portion { box: it.saved.id, currency: it.saved.box.currency, items: it.split.held }
  })

  staying = @repackings.filter_map(it => {
    if it.split.held.is_empty() { return none }
    it.split.sent.sum(item => item.quantity)
  })

  SuggestionView {
    id: codec.hex(sha256.sha256(json.encode(hold) + json.encode(staying))),
    hold,
    value_after: @value_after,
  }
}
