// Lists the items that are on no consignment, and picks those that are ready for a plan.
part of plans

// An item of the loose box whose id is `box`.
data LooseItem { box: Text, currency: Currency, ready: Bool, item: Item }

// Returns them in the order that they were declared, box after box.
fn loose_items(boxes: [SavedBox]) -> List<LooseItem> {
  claim every it in result { is_loose_in(boxes, it.box, it.currency, it.ready) }
  claim every id: Text {
    every sample: Item {
      pieces_listed(result, id, sample) == pieces_loose(boxes, id, sample)
    }
  }

  var items = List<LooseItem>()
  for at, saved in boxes {
    invariant every id: Text {
      every sample: Item {
        pieces_listed(items, id, sample) == pieces_loose(boxes[..at], id, sample)
      }
    }

    if saved.box.consignment is none {
      items += saved.box.items.map(item => LooseItem {
        box: saved.id,
        currency: saved.box.currency,
        ready: saved.box.ready,
        item,
      })
    }
  }

  items
}

spec fn pieces_listed(items: [LooseItem], id: Str, sample: Item) -> Int {
  items.sum(it => if it.box == id { pieces_if_like(it.item, sample) } else { 0 })
}

// An open consignment has no rates of its own, so an item is worth the same on any of them.
fn LooseItem.line(self, bulletin: Bulletin) -> Line {
  claim result.set == @item.set_key() and result.quantity == @item.quantity

  line_for(@item, bulletin.current_rate(@currency) else panic("a currency never loses its rate"))
}

// A set that's partly in a box that isn't ready waits whole, since booking the rest would split it.
fn is_ready(lot: Lot, items: [LooseItem]) -> Bool { lot.members.all(at => items[at].ready) }

// Takes all the lots that these items make, and returns those that get a turn.
fn ready_lots(take lots: List<Lot>, items: [LooseItem], lines: ProofOnly<[Line]>) -> List<Lot> {
  proved require items.size == lines.size and are_lots_of(lots, lines)
  claim every lot in result { lot.is_made_of(lines) }
  claim result.sorted((one, other) => one.rank_in(lines) < other.rank_in(lines))

  // What isn't ready is offered no room, and anything else has a turn unless its set waits.
  claim every at, it in items {
    if has_a_turn(result, at) { it.ready }
  }

  claim every at in 0..items.size {
    has_a_turn(result, at) or any i, it in items { go_together(lines, at, i) and not it.ready }
  }

  lots.retain(lot => is_ready(lot, items))
  lots
}

spec fn has_a_turn(lots: [Lot], at: Int) -> Bool {
  any lot in lots { lot.members.has(at) }
}
