// Divides the loose items between a plan's bookings and what stays, as their fates say.
part of plans

// Takes a fate for each item. Returns a booking for each sailing that gets anything, and what
// stays.
fn divide(items: [LooseItem], fates: [Fate], sailings: [Sailing]) -> (List<Booking>, List<Stay>) {
  proved require fates.size == items.size
    and every at, it in items { it.item.set is none or fates[at].is_whole(it.item.quantity) }
  proved require every at, it in items { it.ready or fates[at].shares.is_empty() }
  proved require every i, one in items {
    every j, other in items {
      one.item.set is none
        or one.item.set_key() != other.item.set_key()
        or fates[i].sailing() == fates[j].sailing()
    }
  }

  claim draws_on(result.0, sailings, items) and splits_no_set(result.0, result.1)
  claim every id: Text {
    every sample: Item {
      pieces_planned(result.0, result.1, id, sample) == pieces_listed(items, id, sample)
    }
  }

  var book = sailings.map(it => Booking.empty(it)), stay = List<Stay>()
  for at, loose in items {
    invariant draws_on(book, sailings, items)
    invariant book.size == sailings.size
      and every i, booking in book { booking.consignment == sailings[i].consignment }
    invariant every set: Text {
      every consignment: Text? {
        if puts_set_on(book, stay, set, consignment) {
          any i, it in items {
            it.item.set == set and fates[i].consignment(book) == consignment
          }
        }
      }
    }

    invariant every id: Text {
      every sample: Item {
        pieces_planned(book, stay, id, sample) == pieces_listed(items[..at], id, sample)
      }
    }

    divide_item(loose, fates[at], edit book, edit stay)
  }

  book.retain(booking => not booking.boxes.is_empty())
  (book, stay)
}

fn Booking.empty(sailing: Sailing) -> Booking {
  Sailing { consignment, arrival, booked } = sailing
  Booking { consignment, arrival, value_after: value_of(booked), boxes: [] }
}

// Whether `book` has only the consignments of `sailings`, and the ready boxes that `items` are in.
spec fn draws_on(book: [Booking], sailings: [Sailing], items: [LooseItem]) -> Bool {
  every booking in book {
    sailings.any(it => it.consignment == booking.consignment)
      and every portion in booking.boxes { items.any(it => it.may_go_in(portion)) }
  }
}

spec fn LooseItem.may_go_in(self, portion: Portion) -> Bool {
  @ready and @box == portion.box and @currency == portion.currency
}

// Adds what goes of one item to the bookings, and the rest of it to `stay`.
fn divide_item(loose: LooseItem, fate: Fate, edit book: List<Booking>, edit stay: List<Stay>) {
  proved require loose.item.set is none or fate.is_whole(loose.item.quantity)
  proved require loose.ready or fate.shares.is_empty()
  claim book.size == (old book).size
    and every at, booking in book { booking.only_adds((old book)[at], loose) }
  claim every id: Text {
    every sample: Item {
      pieces_planned(book, stay, id, sample)
        == pieces_planned(old book, old stay, id, sample)
          + if id == loose.box { pieces_if_like(loose.item, sample) } else { 0 }
    }
  }

  claim every set: Text {
    every consignment: Text? {
      if puts_set_on(book, stay, set, consignment) {
        puts_set_on(old book, old stay, set, consignment)
          or (loose.item.set == set and fate.consignment(old book) == consignment)
      }
    }
  }

  var left: Pieces = loose.item.quantity
  for share in fate.shares {
    invariant every id: Text {
      every sample: Item {
        pieces_booked(book, id, sample)
          == pieces_booked(old book, id, sample)
            + if id == loose.box and is_like(loose.item, sample) {
              loose.item.quantity - left
            } else {
              0
            }
      }
    }

    book[share.sailing].add(loose, share)
    left -= share.quantity
  }

  if left > 0 {
    stay.push(Stay {
      box: loose.box,
      item: Item { ..loose.item, quantity: left },
      reason: fate.reason,
    })
  }
}

spec fn Booking.only_adds(self, before: Booking, loose: LooseItem) -> Bool {
  @consignment == before.consignment
    and every portion in @boxes { loose.may_go_in(portion) or before.boxes.has(portion) }
}

// Items come box after box, so if anything of this one's box is here, it's in the last entry.
fn Booking.add(edit self, loose: LooseItem, share: Share) {
  proved require loose.ready
  claim @only_adds(old self, loose)
  claim every set: Text {
    if @has_set(set) { (old self).has_set(set) or loose.item.set == set }
  }

  claim every id: Text {
    every sample: Item {
      @pieces_from(id, sample)
        == (old self).pieces_from(id, sample)
          + if id == loose.box and is_like(loose.item, sample) { share.quantity } else { 0 }
    }
  }

  item = Item { ..loose.item, quantity: share.quantity }
  @value_after += share.value
  if @boxes.last() is some(last) and last.box == loose.box and last.currency == loose.currency {
    @boxes[@boxes.size - 1].items.push(item)
  } else {
    @boxes.push(Portion { box: loose.box, currency: loose.currency, items: [item] })
  }
}
