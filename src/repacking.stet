// Carries the chosen cargo, which is made of lines, back to the items in each box.
import ./allowance { Line, centavos_in, pieces_of }
import ./boxes { Item, SavedBox, pieces_like }
import ./cargo_rules { keeps_sets_whole, only_lowers_quantities }
import ./money { Rate }
import ./shipments { Assessment, line_of, lines_in, lines_of }

// The items of one box, divided between those that travel and those that wait.
pub data Split { sent: List<Item> = [], held: List<Item> = [] }

pub data Repacking { saved: SavedBox, split: Split }

// Divides each of the shipment's boxes, so that what's sent is `cargo`.
pub fn repack(assessment: Assessment, cargo: [Line]) -> List<Repacking> {
  proved require only_lowers_quantities(cargo, assessment.lines)
  proved require keeps_sets_whole(cargo, assessment.lines)
  claim result.map(it => it.saved) == assessment.shipment.boxes
  claim every it in result { it.split.adds_up_to(it.saved.box.items) }
  claim splits_no_set(result)
  claim lines_sent(result, assessment.rates) == without_empty(cargo)

  spec lines = assessment.lines
  spec rates = assessment.rates
  boxes = assessment.shipment.boxes
  var repackings = List<Repacking>(), start = 0
  for at, saved in boxes {
    invariant lines[start..] == lines_in(boxes[at..], rates)
    invariant lines_sent(repackings, rates) == without_empty(cargo[..start])

    end = start + saved.box.items.size
    prove end <= lines.size
      and lines[start..end] == lines_of(saved.box.items, rates.get(saved.box.currency))
    split = split_items(saved.box.items, cargo[start..end], proof_only(rates[saved.box.currency]))
    prove split.has_sets_of(cargo, lines)
    repackings.push(Repacking { saved, split })
    start = end
  }

  proof whole_sets_stay_whole(repackings, cargo, lines)
  repackings
}

// Sends as many of each item as its line in `cargo` has, and holds the rest.
fn split_items(items: [Item], cargo: [Line], rate: ProofOnly<Rate>) -> Split {
  proved require only_lowers_quantities(cargo, lines_of(items, rate))
  claim result.adds_up_to(items)
  claim result.has_sets_of(cargo, lines_of(items, rate))
  claim lines_of(result.sent, rate) == without_empty(cargo)

  var split = Split {}
  for at, item in items {
    invariant split.adds_up_to(items[..at])
    invariant split.has_sets_of(cargo, lines_of(items, rate))
    invariant lines_of(split.sent, rate) == without_empty(cargo[..at])

    (sent, held) = (cargo[at].quantity, item.quantity - cargo[at].quantity)
    prove lines_of(items, rate)[at] == line_of(item, rate)
    prove if sent > 0 { line_of(Item { ..item, quantity: sent }, rate) == cargo[at] }
    if sent > 0 { split.sent.push(Item { ..item, quantity: sent }) }
    if held > 0 { split.held.push(Item { ..item, quantity: held }) }
  }

  split
}

// No piece is lost, added or declared differently, and if none is held the list is just as it was.
pub spec fn Split.adds_up_to(self, items: [Item]) -> Bool {
  (@sent == items or not @held.is_empty()) and every sample: Item {
    pieces_like(@sent, sample) + pieces_like(@held, sample) == pieces_like(items, sample)
  }
}

// It only sends part of a set if the cargo does, and only holds part of one if the cargo does.
spec fn Split.has_sets_of(self, cargo: [Line], lines: [Line]) -> Bool {
  cargo.size == lines.size
    and (every item in @sent {
      any at, line in lines { line.set == item.set_key() and cargo[at].quantity > 0 }
    })
    and every item in @held {
      any at, line in lines {
        line.set == item.set_key() and cargo[at].quantity < line.quantity
      }
    }
}

// What travels, as customs would count it.
pub spec fn lines_sent(repackings: [Repacking], rates: Map<Text, Rate>) -> [Line] {
  repackings.flat_map(it => lines_of(it.split.sent, rates.get(it.saved.box.currency)))
}

// No item that's sent names the same set as one that's held, from the same box or another.
pub spec fn splits_no_set(repackings: [Repacking]) -> Bool {
  every one in repackings {
    every other in repackings { share_no_set(one.split.sent, other.split.held) }
  }
}

spec fn share_no_set(sent: [Item], held: [Item]) -> Bool {
  every one in sent {
    every other in held { one.set_key() is none or one.set_key() != other.set_key() }
  }
}

proof fn whole_sets_stay_whole(repackings: [Repacking], cargo: [Line], lines: [Line]) {
  require keeps_sets_whole(cargo, lines)
  require every it in repackings { it.split.has_sets_of(cargo, lines) }
  claim splits_no_set(repackings)
}

pub spec fn without_empty(cargo: [Line]) -> [Line] { cargo.filter(line => line.quantity > 0) }

pub proof fn empty_lines_add_nothing(cargo: [Line]) {
  claim centavos_in(without_empty(cargo)) == centavos_in(cargo)
  claim every kind: Text {
    pieces_of(without_empty(cargo), kind) == pieces_of(cargo, kind)
  }
}
