// Carries the placements, which are about lots, back to the items in each loose box.
part of plans

// An item of the loose box whose id is `box`.
data LooseItem { box: Text, currency: Currency, ready: Bool, item: Item }

// Returns them in the order that they were declared, box after box.
fn loose_items(boxes: [SavedBox]) -> List<LooseItem> {
  claim every it in result { is_loose_in(boxes, it.box, it.currency, it.ready) }
  claim every id: Text {
    every sample: Item {
      pieces_listed(result, id, sample) == pieces_loose(boxes, id, sample)
    }
  }

  var items = List<LooseItem>()
  for at, saved in boxes {
    invariant every id: Text {
      every sample: Item {
        pieces_listed(items, id, sample) == pieces_loose(boxes[..at], id, sample)
      }
    }

    if saved.box.consignment is none {
      items += saved.box.items.map(item => LooseItem {
        box: saved.id,
        currency: saved.box.currency,
        ready: saved.box.ready,
        item,
      })
    }
  }

  items
}

spec fn pieces_listed(items: [LooseItem], id: Str, sample: Item) -> Int {
  items.sum(it => if it.box == id { pieces_if_like(it.item, sample) } else { 0 })
}

// An open consignment has no rates of its own, so an item is worth the same on any of them.
fn LooseItem.line(self, bulletin: Bulletin) -> Line {
  claim result.set == @item.set_key() and result.quantity == @item.quantity

  line_for(@item, bulletin.current_rate(@currency) else panic("a currency never loses its rate"))
}

// Takes a line for each item, and returns the lots that get a turn. A set that's partly in a box
// that isn't ready gets none, since booking the rest of it would split it.
fn ready_lots(items: [LooseItem], lines: [Line]) -> List<Lot> {
  proved require items.size == lines.size
  claim every lot in result { lot.is_made_of(lines) }
  claim result.sorted((one, other) => one.rank_in(lines) < other.rank_in(lines))

  // What isn't ready is offered no room, and anything else has a turn unless its set waits.
  claim every at, it in items {
    if has_a_turn(result, at) { it.ready }
  }

  claim every at in 0..items.size {
    has_a_turn(result, at) or any i, it in items { go_together(lines, at, i) and not it.ready }
  }

  var lots = lots_of(lines)
  lots.retain(lot => lot.members.all(at => items[at].ready))
  lots
}

spec fn has_a_turn(lots: [Lot], at: Int) -> Bool {
  any lot in lots { lot.members.has(at) }
}

// What goes of one line on one sailing.
data Share { sailing: Int, quantity: Pieces, value: Pesos }

// Where one line goes, and the reason to give for any of it that stays.
data Fate { shares: List<Share> = [], reason: Reason }

// A line that's in none of `lots` stays as `not_ready`.
fn fates_of(lines: [Line], lots: [Lot], room: Room, latest: Limits?) -> List<Fate> {
  proved require every lot in lots { lot.is_made_of(lines) }
  claim keeps_sets_together(result, lines)
  claim every at, fate in result { has_a_turn(lots, at) or fate.shares.is_empty() }

  placed = place(lots, room)
  by_lot = placed.group_by(it => it.lot)
  whole_year = latest.map(limits => Allowance.after(Usage {}, limits))
  var fates = List.filled(lines.size, Fate { reason: :not_ready })
  for turn, lot in lots {
    invariant keeps_sets_together(fates, lines)
    invariant every at, fate in fates { has_a_turn(lots, at) or fate.shares.is_empty() }

    placements: List<Placement> = by_lot.get(turn) else []
    prove placements == placed.filter(it => it.lot == turn)
    proof one_bundle_goes_once(placed, turn)
    record(lot, placements, reason_for(lot, whole_year), proof_only(lines), edit fates)
  }

  fates
}

// A year with no shipments at all has no room, but doesn't make anything too large.
fn reason_for(lot: Lot, whole_year: Allowance?) -> Reason {
  allowance = whole_year else return :no_room
  if allowance.excesses(lot.bundle).all(it => it is :shipments) { :no_room } else { :too_large }
}

// Gives each of a lot's lines its share of that lot's placements.
fn record(
  lot: Lot,
  placements: [Placement],
  reason: Reason,
  lines: ProofOnly<[Line]>,
  edit fates: List<Fate>,
) {
  proved require lot.is_made_of(lines) and keeps_sets_together(fates, lines)
  proved require if lot.count <= 1 { is_at_most_one(placements) }
  claim keeps_sets_together(fates, lines)
  claim every at in 0..lines.size { lot.members.has(at) or fates[at] == (old fates)[at] }

  for at, member in lot.members {
    invariant fates.size == lines.size and every i in 0..lines.size {
      if lot.members[..at].has(i) {
        lines[i].set is none
          or (fates[i].is_whole(lines[i].quantity)
            and fates[i].sailing() == placements.first()?.sailing)
      } else {
        fates[i] == (old fates)[i]
      }
    }

    line = lot.bundle[at]
    shares = placements.map(it => {
      Share {
        sailing: it.sailing,
        quantity: line.quantity * it.count,
        value: line.value() * it.count,
      }
    })

    fates[member] = Fate { shares, reason }
  }
}

spec fn is_at_most_one(placements: [Placement]) -> Bool {
  placements.size <= 1 and every it in placements { it.count == 1 }
}

proof fn one_bundle_goes_once(placed: [Placement], turn: Int) {
  claim if count_placed(placed, turn) <= 1 { is_at_most_one(placed.filter(it => it.lot == turn)) }
}

// Each line of a set goes whole or stays whole, and all of that set's lines do the same.
spec fn keeps_sets_together(fates: [Fate], lines: [Line]) -> Bool {
  fates.size == lines.size and every i, line in lines {
    line.set is none
      or (fates[i].is_whole(line.quantity) and every j, other in lines {
        other.set != line.set or fates[j].sailing() == fates[i].sailing()
      })
  }
}

spec fn Fate.is_whole(self, quantity: Int) -> Bool {
  @shares.size <= 1 and every share in @shares { share.quantity == quantity }
}

spec fn Fate.sailing(self) -> Int? { @shares.first()?.sailing }

// The consignment that a line goes on, if it's not divided.
spec fn Fate.consignment(self, bookings: [Booking]) -> Text? {
  bookings.get(try @sailing())?.consignment
}

// Takes a fate for each item. Returns a booking for each sailing that gets anything, and what
// stays.
fn divide(items: [LooseItem], fates: [Fate], sailings: [Sailing]) -> (List<Booking>, List<Stay>) {
  proved require fates.size == items.size
    and every at, it in items { it.item.set is none or fates[at].is_whole(it.item.quantity) }
  proved require every at, it in items { it.ready or fates[at].shares.is_empty() }
  proved require every i, one in items {
    every j, other in items {
      one.item.set is none
        or one.item.set_key() != other.item.set_key()
        or fates[i].sailing() == fates[j].sailing()
    }
  }

  claim draws_on(result.0, sailings, items) and splits_no_set(result.0, result.1)
  claim every id: Text {
    every sample: Item {
      pieces_planned(result.0, result.1, id, sample) == pieces_listed(items, id, sample)
    }
  }

  var book = sailings.map(it => Booking.empty(it)), stay = List<Stay>()
  for at, loose in items {
    invariant draws_on(book, sailings, items)
    invariant book.size == sailings.size
      and every i, booking in book { booking.consignment == sailings[i].consignment }
    invariant every set: Text {
      every consignment: Text? {
        if puts_set_on(book, stay, set, consignment) {
          any i, it in items {
            it.item.set == set and fates[i].consignment(book) == consignment
          }
        }
      }
    }

    invariant every id: Text {
      every sample: Item {
        pieces_planned(book, stay, id, sample) == pieces_listed(items[..at], id, sample)
      }
    }

    divide_item(loose, fates[at], edit book, edit stay)
  }

  book.retain(booking => not booking.boxes.is_empty())
  (book, stay)
}

fn Booking.empty(sailing: Sailing) -> Booking {
  Sailing { consignment, arrival, booked } = sailing
  Booking { consignment, arrival, value_after: value_of(booked), boxes: [] }
}

// Whether `book` has only the consignments of `sailings`, and the ready boxes that `items` are in.
spec fn draws_on(book: [Booking], sailings: [Sailing], items: [LooseItem]) -> Bool {
  every booking in book {
    sailings.any(it => it.consignment == booking.consignment)
      and every portion in booking.boxes { items.any(it => it.may_go_in(portion)) }
  }
}

spec fn LooseItem.may_go_in(self, portion: Portion) -> Bool {
  @ready and @box == portion.box and @currency == portion.currency
}

// Adds what goes of one item to the bookings, and the rest of it to `stay`.
fn divide_item(loose: LooseItem, fate: Fate, edit book: List<Booking>, edit stay: List<Stay>) {
  proved require loose.item.set is none or fate.is_whole(loose.item.quantity)
  proved require loose.ready or fate.shares.is_empty()
  claim book.size == (old book).size
    and every at, booking in book { booking.only_adds((old book)[at], loose) }
  claim every id: Text {
    every sample: Item {
      pieces_planned(book, stay, id, sample)
        == pieces_planned(old book, old stay, id, sample)
          + if id == loose.box { pieces_if_like(loose.item, sample) } else { 0 }
    }
  }

  claim every set: Text {
    every consignment: Text? {
      if puts_set_on(book, stay, set, consignment) {
        puts_set_on(old book, old stay, set, consignment)
          or (loose.item.set == set and fate.consignment(old book) == consignment)
      }
    }
  }

  var left: Pieces = loose.item.quantity
  for share in fate.shares {
    invariant every id: Text {
      every sample: Item {
        pieces_booked(book, id, sample)
          == pieces_booked(old book, id, sample)
            + if id == loose.box and is_like(loose.item, sample) {
              loose.item.quantity - left
            } else {
              0
            }
      }
    }

    book[share.sailing].add(loose, share)
    left -= share.quantity
  }

  if left > 0 {
    stay.push(Stay {
      box: loose.box,
      item: Item { ..loose.item, quantity: left },
      reason: fate.reason,
    })
  }
}

spec fn Booking.only_adds(self, before: Booking, loose: LooseItem) -> Bool {
  @consignment == before.consignment
    and every portion in @boxes { loose.may_go_in(portion) or before.boxes.has(portion) }
}

// Items come box after box, so if anything of this one's box is here, it's in the last entry.
fn Booking.add(edit self, loose: LooseItem, share: Share) {
  proved require loose.ready
  claim @only_adds(old self, loose)
  claim every set: Text {
    if @has_set(set) { (old self).has_set(set) or loose.item.set == set }
  }

  claim every id: Text {
    every sample: Item {
      @pieces_from(id, sample)
        == (old self).pieces_from(id, sample)
          + if id == loose.box and is_like(loose.item, sample) { share.quantity } else { 0 }
    }
  }

  item = Item { ..loose.item, quantity: share.quantity }
  @value_after += share.value
  if @boxes.last() is some(last) and last.box == loose.box and last.currency == loose.currency {
    @boxes[@boxes.size - 1].items.push(item)
  } else {
    @boxes.push(Portion { box: loose.box, currency: loose.currency, items: [item] })
  }
}
