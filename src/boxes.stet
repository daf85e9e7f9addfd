// A box, as its sender declares it.
import json { Json }
import unicode
import ./labels { Label, name_key }
import ./money { Amount, Currency, Foreign }

pub type Description = Text
  where not unicode.trim(it).is_empty() and it.char_count() <= 200, "must have 1 to 200 characters"

pub type Quantity = Int where 1 <= it <= 10_000

// How much an item matters to its sender, from most to least.
pub type Priority = high | normal | low

// Items of one shipment that name the same `set` travel together or not at all.
pub data Item {
  description: Description,
  kind: Label,
  quantity: Quantity,
  unit_value: Amount,
  priority: Priority = :normal,
  set: Label? = none,
}

pub Item is Json

pub spec fn Item.set_key(self) -> Text? {
  if @set is some(name) { name_key(name) } else { none }
}

// Whether an item is declared just as `sample` is, in all but its quantity.
pub spec fn is_like(item: Item, sample: Item) -> Bool {
  item == Item { ..sample, quantity: item.quantity }
}

pub spec fn pieces_if_like(item: Item, sample: Item) -> Int {
  if is_like(item, sample) { item.quantity } else { 0 }
}

pub spec fn pieces_like(items: [Item], sample: Item) -> Int {
  items.sum(item => pieces_if_like(item, sample))
}

pub type Items = List<Item> where 1 <= it.size <= 200

// A box with no consignment is waiting for a later one, and counts against nothing. One that
// isn't `ready` is still being filled, and only plans look at that.
pub data GiftBox {
  recipient: Description,
  currency: Currency,
  consignment: Text?,
  items: Items,
  ready: Bool = true,
}

pub GiftBox is Json

// Whether it has what every part of a divided box keeps.
pub spec fn GiftBox.has_details_of(self, original: GiftBox) -> Bool {
  @recipient == original.recipient and @currency == original.currency and @ready == original.ready
}

pub data SavedBox { id: Text, box: GiftBox }

pub spec fn booked_on(boxes: [SavedBox], consignment_id: Str) -> [SavedBox] {
  boxes.filter(saved => saved.box.consignment == consignment_id)
}

pub fn GiftBox.declared_value(self) -> Foreign {
  @items.sum(item => item.unit_value * item.quantity)
}

// Some or all of what's in the box whose id is `box`, such as what a suggestion holds or a plan
// books.
pub data Portion { box: Text, currency: Currency, items: List<Item> }
pub Portion is Json
