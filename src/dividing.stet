// Carries the placements, which are about lots, back to the items in each loose box.
part of plans

// An item of the loose box whose id is `box`.
data LooseItem { box: Text, currency: Currency, item: Item }

// Returns them in the order that they were declared, box after box.
fn loose_items(boxes: [SavedBox]) -> List<LooseItem> {
  claim every it in result { is_loose_in(boxes, it.box, it.currency) }
  claim every id: Text {
    every sample: Item {
      pieces_listed(result, id, sample) == pieces_loose(boxes, id, sample)
    }
  }

  var items = List<LooseItem>()
  for at, saved in boxes {
    invariant every id: Text {
      every sample: Item {
        pieces_listed(items, id, sample) == pieces_loose(boxes[..at], id, sample)
      }
    }

    if saved.box.consignment is none {
      items += saved.box.items.map(item => LooseItem {
        box: saved.id,
        currency: saved.box.currency,
        item,
      })
    }
  }

  items
}

spec fn pieces_listed(items: [LooseItem], id: Str, sample: Item) -> Int {
  items.sum(it => if it.box == id { pieces_if_like(it.item, sample) } else { 0 })
}

// An open consignment has no rates of its own, so an item is worth the same on any of them.
fn LooseItem.line(self, bulletin: Bulletin) -> Line {
  line_for(@item, bulletin.current_rate(@currency) else panic("a currency never loses its rate"))
}

// What goes of one line on one sailing.
data Share { sailing: Int, quantity: Pieces, value: Pesos }

// Where one line goes, and the reason to give for any of it that stays.
data Fate { shares: List<Share> = [], reason: Reason = :no_room }

fn fates_of(lines: [Line], room: Room, latest: Limits?) -> List<Fate> {
  lots = lots_of(lines)
  var fates = List.filled(lines.size, Fate {})
  for placement in place(lots, room) {
    lot = lots[placement.lot]
    for at, member in lot.members {
      line = lot.bundle[at]
      fates[member].shares.push(Share {
        sailing: placement.sailing,
        quantity: line.quantity * placement.count,
        value: line.value() * placement.count,
      })
    }
  }

  whole_year = Allowance.after(Usage {}, latest else return fates)
  for lot in lots {
    if whole_year.excesses(lot.bundle).any(excess => excess is not :shipments) {
      for member in lot.members { fates[member].reason = :too_large }
    }
  }

  fates
}

// Takes a fate for each item and a booking for each sailing. Returns the bookings that get
// anything, and what stays.
fn divide(items: [LooseItem], fates: [Fate], bookings: [Booking]) -> (List<Booking>, List<Stay>) {
  proved require every booking in bookings { booking.boxes.is_empty() }
  claim draws_on(result.0, bookings, items)
  claim every id: Text {
    every sample: Item {
      pieces_planned(result.0, result.1, id, sample) == pieces_listed(items, id, sample)
    }
  }

  var book = copy bookings, stay = List<Stay>()
  for at, loose in items {
    invariant draws_on(book, bookings, items)
    invariant every id: Text {
      every sample: Item {
        pieces_planned(book, stay, id, sample) == pieces_listed(items[..at], id, sample)
      }
    }

    divide_item(loose, fates[at], edit book, edit stay)
  }

  book.retain(booking => not booking.boxes.is_empty())
  (book, stay)
}

// Whether `book` has only the consignments of `bookings`, and the boxes that `items` are in.
spec fn draws_on(book: [Booking], bookings: [Booking], items: [LooseItem]) -> Bool {
  every booking in book {
    bookings.any(it => it.consignment == booking.consignment)
      and every hold in booking.boxes { items.any(it => it.is_in(hold)) }
  }
}

spec fn LooseItem.is_in(self, hold: Hold) -> Bool {
  @box == hold.box and @currency == hold.currency
}

// Adds what goes of one item to the bookings, and the rest of it to `stay`.
fn divide_item(loose: LooseItem, fate: Fate, edit book: List<Booking>, edit stay: List<Stay>) {
  claim book.size == (old book).size
    and every at, booking in book { booking.only_adds((old book)[at], loose) }
  claim every id: Text {
    every sample: Item {
      pieces_planned(book, stay, id, sample)
        == pieces_planned(old book, old stay, id, sample)
          + if id == loose.box { pieces_if_like(loose.item, sample) } else { 0 }
    }
  }

  var left: Pieces = loose.item.quantity
  for share in fate.shares {
    invariant book.size == (old book).size
      and every at, booking in book { booking.only_adds((old book)[at], loose) }
    invariant every id: Text {
      every sample: Item {
        pieces_booked(book, id, sample)
          == pieces_booked(old book, id, sample)
            + if id == loose.box and is_like(loose.item, sample) {
              loose.item.quantity - left
            } else {
              0
            }
      }
    }

    book[share.sailing].add(loose, share)
    left -= share.quantity
  }

  if left > 0 {
    stay.push(Stay {
      box: loose.box,
      item: Item { ..loose.item, quantity: left },
      reason: fate.reason,
    })
  }
}

spec fn Booking.only_adds(self, before: Booking, loose: LooseItem) -> Bool {
  @consignment == before.consignment
    and every hold in @boxes { loose.is_in(hold) or before.boxes.has(hold) }
}

// Items come box after box, so if anything of this one's box is here, it's in the last entry.
fn Booking.add(edit self, loose: LooseItem, share: Share) {
  claim @only_adds(old self, loose)
  claim every id: Text {
    every sample: Item {
      @pieces_from(id, sample)
        == (old self).pieces_from(id, sample)
          + if id == loose.box and is_like(loose.item, sample) { share.quantity } else { 0 }
    }
  }

  item = Item { ..loose.item, quantity: share.quantity }
  @value_after += share.value
  if @boxes.last() is some(last) and last.box == loose.box and last.currency == loose.currency {
    @boxes[@boxes.size - 1].items.push(item)
  } else {
    @boxes.push(Hold { box: loose.box, currency: loose.currency, items: [item] })
  }
}
