// The terms in which the claims about a plan are written.
part of plans

pub spec fn is_loose_in(boxes: [SavedBox], id: Str, currency: Str, ready: Bool) -> Bool {
  any saved in boxes {
    saved.id == id
      and saved.box.currency == currency
      and saved.box.consignment is none
      and saved.box.ready == ready
  }
}

// These count the pieces from the box with this id that are declared just as `sample` is.
pub spec fn pieces_loose(boxes: [SavedBox], id: Str, sample: Item) -> Int {
  boxes.sum(saved => if saved.id == id and saved.box.consignment is none {
    pieces_like(saved.box.items, sample)
  } else {
    0
  })
}

pub spec fn pieces_planned(book: [Booking], stay: [Stay], id: Str, sample: Item) -> Int {
  pieces_booked(book, id, sample) + pieces_staying(stay, id, sample)
}

pub spec fn pieces_booked(book: [Booking], id: Str, sample: Item) -> Int {
  book.sum(booking => booking.pieces_from(id, sample))
}

pub spec fn Booking.pieces_from(self, id: Str, sample: Item) -> Int {
  @boxes.sum(portion => if portion.box == id { pieces_like(portion.items, sample) } else { 0 })
}

pub spec fn pieces_staying(stay: [Stay], id: Str, sample: Item) -> Int {
  stay.sum(it => if it.box == id { pieces_if_like(it.item, sample) } else { 0 })
}

// All the items that name one set are on one consignment, or all stay.
pub spec fn splits_no_set(book: [Booking], stay: [Stay]) -> Bool {
  every one: (Text, Text?) {
    every other: (Text, Text?) {
      if puts_set_on(book, stay, one.0, one.1) and puts_set_on(book, stay, other.0, other.1) {
        one.1 == other.1 or name_key(one.0) != name_key(other.0)
      }
    }
  }
}

// Whether any item that spells its set this way goes on this consignment, or stays if that's none.
spec fn puts_set_on(book: [Booking], stay: [Stay], set: Text, consignment: Text?) -> Bool {
  if consignment is none {
    any it in stay { it.item.set == set }
  } else {
    any booking in book { booking.consignment == consignment and booking.has_set(set) }
  }
}

spec fn Booking.has_set(self, set: Text) -> Bool {
  any portion in @boxes {
    any item in portion.items { item.set == set }
  }
}
