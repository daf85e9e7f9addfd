// The duty-free limits that the customs specialist enters.
import json { Json }
import ./labels { Label, name_key }
import ./money { Pesos }

pub type Count = Int where 0 <= it <= 1_000_000
pub type YearlyValue = Pesos where 0 <= it <= 1_000_000_000

pub data KindLimit { kind: Label, quantity: Count }

pub data Limits {
  yearly_value: YearlyValue,
  shipments_per_year: Count,
  quantity_per_kind: Count,  // for each kind that `kinds` doesn't list
  kinds: List<KindLimit> = [],
}

pub Limits is Json

pub fn Limits.repeats_a_kind(self) -> Bool {
  claim result == not @lists_each_kind_once()

  Set.of(@kinds.map(limit => name_key(limit.kind))).size < @kinds.size
}

// `State.rules` sees to it that this is true of limits when they're saved. It may stop being so if
// `name_key` changes.
pub spec fn Limits.lists_each_kind_once(self) -> Bool {
  @kinds.all_distinct(limit => name_key(limit.kind))
}

pub spec fn Limits.lists(self, kind_key: Str) -> Bool {
  @kinds.any(limit => name_key(limit.kind) == kind_key)
}

// Returns the quantity for each listed kind, by its name key. Limits that were saved when fewer
// names counted as the same may list a kind twice.
pub fn Limits.quantities_by_kind(self) -> Map<Text, Count> {
  claim every kind: Text { result.has(kind) == @lists(kind) }
  claim every kind, quantity in result { is_smallest_listed(@kinds, kind, quantity) }

  var quantities = Map<Text, Count>()
  for at, limit in @kinds {
    invariant every done in @kinds[..at] { quantities.has(name_key(done.kind)) }
    invariant every kind, quantity in quantities {
      is_smallest_listed(@kinds[..at], kind, quantity)
    }

    edit smallest = quantities.get_or_insert(name_key(limit.kind), limit.quantity)
    smallest = min(smallest, limit.quantity)
  }

  quantities
}

pub spec fn is_smallest_listed(kinds: [KindLimit], kind_key: Str, quantity: Int) -> Bool {
  (any limit in kinds {
    name_key(limit.kind) == kind_key and limit.quantity == quantity
  })
    and every limit in kinds {
      name_key(limit.kind) != kind_key or quantity <= limit.quantity
    }
}
