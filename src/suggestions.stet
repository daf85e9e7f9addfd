// Turns the planner's choice into what a sender should take out of each box.
import codec
import json { Json }
import sha256
import server/private_rows { Private }
import server/saved_state { Tx }
import ./allowance { centavos_in, is_within, value_of }
import ./boxes { GiftBox, Item, SavedBox }
import ./money { Currency, Pesos }
import ./planner { choose_cargo }
import ./repacking { Repacking, lines_sent, repack, splits_no_set, without_empty }
import ./shipments { Assessment }
import ./state { State }

// `repackings` has each of the shipment's boxes, whether or not anything is held from it.
pub data Suggestion { repackings: List<Repacking>, value_after: Pesos }

// Returns none if the shipment is within its limits, or if it's too late to take anything out.
pub fn suggest(assessment: Assessment) -> Suggestion? {
  claim (result is not none)
    == (assessment.shipment.consignment.schedule.stage is :open
      and not is_within(assessment.lines, assessment.allowance))

  // The boxes that it leaves are within the allowance, and are worth what it says.
  claim if result is some(suggestion) {
    is_within(lines_sent(suggestion.repackings, assessment.rates), assessment.allowance)
      and suggestion.value_after.units
        == centavos_in(lines_sent(suggestion.repackings, assessment.rates))
  }

  // They contain just what the planner chose.
  claim if result is some(suggestion) {
    lines_sent(suggestion.repackings, assessment.rates)
      == without_empty(choose_cargo(assessment.lines, assessment.allowance))
  }

  claim if result is some(suggestion) {
    suggestion.repackings.map(it => it.saved) == assessment.shipment.boxes
      and every it in suggestion.repackings { it.split.adds_up_to(it.saved.box.items) }
  }

  claim if result is some(suggestion) { splits_no_set(suggestion.repackings) }

  Assessment { shipment, lines, allowance, .. } = assessment
  if not shipment.consignment.is_open() or allowance.excesses(lines).is_empty() { return none }

  cargo = choose_cargo(lines, allowance)
  repackings = repack(assessment, cargo)
  proof repacking.empty_lines_add_nothing(cargo)
  Suggestion { repackings, value_after: value_of(cargo) }
}

// Moves what's held from each box into one for the same recipient, on no consignment, and returns
// the ids of those. A box that's held whole keeps its id.
pub fn Suggestion.follow(self, edit state: State, edit tx: Tx) -> List<Text> {
  var held_ids = List<Text>()
  for it in @repackings {
    Repacking { saved, split } = it
    if split.held.is_empty() { continue }

    var held_id = copy saved.id
    if not split.sent.is_empty() {
      lighter = GiftBox { ..saved.box, items: split.sent }
      state.boxes.put((tx.user_id, saved.id), Private(tx.user_id, lighter))
      held_id = tx.new_id()
    }

    held = GiftBox { ..saved.box, consignment: none, items: split.held }
    state.boxes.put((tx.user_id, held_id), Private(tx.user_id, held))
    held_ids.push(held_id)
  }

  held_ids
}

// Each item's quantity is how many of it to take out.
pub data Hold { box: Text, currency: Currency, items: List<Item> }
pub Hold is Json

// `id` is a hash of `hold`, so it names exactly what the sender was shown.
pub data SuggestionView { id: Text, hold: List<Hold>, value_after: Pesos }
pub SuggestionView is Json

pub fn Suggestion.view(self) -> SuggestionView {
  hold = @repackings.filter_map(it => {
    if it.split.held.is_empty() { return none }
    Hold { box: it.saved.id, currency: it.saved.box.currency, items: it.split.held }
  })

  SuggestionView {
    id: codec.hex(sha256.sha256(json.encode(hold))),
    hold,
    value_after: @value_after,
  }
}
