// Turns the planner's choice into what a sender should take out of each box.
import codec
import json { Json }
import sha256
import server/private_rows { Private }
import server/saved_state { Tx }
import ./allowance { Pieces, is_within, value_of }
import ./boxes { GiftBox, Item, SavedBox }
import ./money { Currency, Pesos }
import ./planner { choose_cargo }
import ./shipments { Assessment }
import ./state { State }

// The items of one box, divided between those that travel and those that wait.
pub data Split { sent: List<Item> = [], held: List<Item> = [] }

pub data Repacking { saved: SavedBox, split: Split }

// `repackings` has only the boxes that something is held from.
pub data Suggestion { repackings: List<Repacking>, value_after: Pesos }

// Returns none if the shipment is within its limits, or if it's too late to take anything out.
pub fn suggest(assessment: Assessment) -> Suggestion? {
  claim (result is not none)
    == (assessment.shipment.consignment.schedule.stage is :open
      and not is_within(assessment.lines, assessment.allowance))

  Assessment { shipment, lines, allowance, .. } = assessment
  if not shipment.consignment.is_open() or allowance.excesses(lines).is_empty() { return none }

  cargo = choose_cargo(lines, allowance)
  quantities = cargo.map(line => line.quantity)
  var repackings = List<Repacking>(), start = 0
  for saved in shipment.boxes {
    end = start + saved.box.items.size
    split = split_items(saved.box.items, quantities[start..end])
    if not split.held.is_empty() { repackings.push(Repacking { saved, split }) }
    start = end
  }

  Suggestion { repackings, value_after: value_of(cargo) }
}

// Sends `quantities[at]` of each item, and holds the rest.
fn split_items(items: [Item], quantities: [Pieces]) -> Split {
  require quantities.size == items.size
  require every at, item in items { quantities[at] <= item.quantity }

  claim every sample: Item {
    pieces_like(result.sent, sample) + pieces_like(result.held, sample)
      == pieces_like(items, sample)
  }

  var split = Split {}
  for at, item in items {
    invariant every sample: Item {
      pieces_like(split.sent, sample) + pieces_like(split.held, sample)
        == pieces_like(items[..at], sample)
    }

    (sent, held) = (quantities[at], item.quantity - quantities[at])
    if sent > 0 { split.sent.push(Item { ..item, quantity: sent }) }
    if held > 0 { split.held.push(Item { ..item, quantity: held }) }
  }

  split
}

// Counts the pieces that are declared just as `sample` is, with its value, description and set.
spec fn pieces_like(items: [Item], sample: Item) -> Int {
  items.sum(item => if item == (Item { ..sample, quantity: item.quantity }) {
    item.quantity
  } else {
    0
  })
}

// Moves what's held from each box into one for the same recipient, on no consignment, and returns
// the ids of those. A box that's held whole keeps its id.
pub fn Suggestion.follow(self, edit state: State, edit tx: Tx) -> List<Text> {
  var held_ids = List<Text>()
  for repacking in @repackings {
    Repacking { saved, split } = repacking
    var held_id = copy saved.id
    if not split.sent.is_empty() {
      lighter = GiftBox { ..saved.box, items: split.sent }
      state.boxes.put((tx.user_id, saved.id), Private(tx.user_id, lighter))
      held_id = tx.new_id()
    }

    held = GiftBox { ..saved.box, consignment: none, items: split.held }
    state.boxes.put((tx.user_id, held_id), Private(tx.user_id, held))
    held_ids.push(held_id)
  }

  held_ids
}

// Each item's quantity is how many of it to take out.
pub data Hold { box: Text, currency: Currency, items: List<Item> }
pub Hold is Json

// `id` is a hash of `hold`, so it names exactly what the sender was shown.
pub data SuggestionView { id: Text, hold: List<Hold>, value_after: Pesos }
pub SuggestionView is Json

pub fn Suggestion.view(self) -> SuggestionView {
  hold = @repackings.map(it => Hold {
    box: it.saved.id,
    currency: it.saved.box.currency,
    items: it.split.held,
  })

  SuggestionView {
    id: codec.hex(sha256.sha256(json.encode(hold))),
    hold,
    value_after: @value_after,
  }
}
