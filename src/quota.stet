// How much one sender may keep.
import error
import ./boxes { SavedBox }

data Quota { boxes: Int, items: Int }

// Checking a shipment reads all of its sender's boxes, so this bounds its time and memory.
const usual = Quota { boxes: 1_000, items: 10_000 }

// Following a suggestion or booking a plan divides boxes and items, which can take a sender over
// the usual quota. They still need some limit, since what was divided can be divided again.
const doubled = Quota { boxes: 2 * usual.boxes, items: 2 * usual.items }

// Checks a box that a sender adds or changes. If that adds no item, they get the doubled quota.
pub fn check_declared(boxes: [SavedBox], added_boxes: Int, added_items: Int) {
  quota = if added_items > 0 { usual } else { doubled }
  quota.check(boxes, added_boxes, added_items)
}

// Checks the boxes that a plan divides, beside those that it leaves `untouched`.
pub fn check_divided(untouched: [SavedBox], added_boxes: Int, added_items: Int) {
  doubled.check(untouched, added_boxes, added_items)
}

fn Quota.check(self, kept: [SavedBox], added_boxes: Int, added_items: Int) {
  if kept.size + added_boxes > @boxes {
    fail error.conflict("You have too many boxes.", code: "too_many_boxes")
  }

  if kept.sum(saved => saved.box.items.size) + added_items > @items {
    fail error.conflict("Your boxes list too many items.", code: "too_many_items")
  }
}
