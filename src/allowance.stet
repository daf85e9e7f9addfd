// What's left of a sender's allowance, and whether one shipment is within it.
import json { Json }
import ./boxes { Priority }
import ./labels { name_key }
import ./limits { Count, Limits, YearlyValue, is_smallest_listed }
import ./money { Pesos, UnitPesos }

pub type Pieces = Int where 0 <= it <= 10_000

// An item as customs counts it. The value is in pesos, and `kind` and `set` are name keys.
pub data Line {
  kind: Text,
  set: Text?,
  priority: Priority,
  quantity: Pieces,
  unit_value: UnitPesos,
}

pub fn Line.value(self) -> Pesos { @unit_value * @quantity }

pub type Total = Pesos where it >= 0

// What some of a sender's shipments in one year add up to.
pub data Usage { shipments: Size = 0, value: Total = 0 }
pub Usage is Json

// What the next shipment may use. `quantities` is by the name key of a kind.
pub data Allowance {
  shipments: Count,
  value: YearlyValue,
  quantities: Map<Text, Count>,
  other_quantity: Count,
}

pub fn Allowance.after(used: Usage, limits: Limits) -> Allowance {
  claim result.is_left_after(used, limits)

  Allowance {
    shipments: max(limits.shipments_per_year - used.shipments, 0),
    value: max(limits.yearly_value - used.value, 0),
    quantities: limits.quantities_by_kind(),
    other_quantity: limits.quantity_per_kind,
  }
}

pub spec fn Allowance.is_left_after(self, used: Usage, limits: Limits) -> Bool {
  (@shipments > 0) == (used.shipments + 1 <= limits.shipments_per_year)
    and every centavos: Int {
      if centavos > 0 {
        (centavos <= @value.units) == (used.value.units + centavos <= limits.yearly_value.units)
      }
    }
    and every kind: Text {
      limits.lists(kind) or @quantity_of(kind) == limits.quantity_per_kind
    }
    and every limit in limits.kinds {
      is_smallest_listed(limits.kinds, name_key(limit.kind), @quantity_of(name_key(limit.kind)))
    }
}

pub fn Allowance.quantity_of(self, kind: Str) -> Count {
  @quantities.get(kind) else @other_quantity
}

pub spec fn centavos_in(lines: [Line]) -> Int {
  lines.sum(line => line.unit_value.units * line.quantity)
}

pub spec fn pieces_of(lines: [Line], kind: Str) -> Int {
  lines.sum(line => if line.kind == kind { line.quantity } else { 0 })
}

pub spec fn is_within(lines: [Line], allowance: Allowance) -> Bool {
  is_within_yearly(lines, allowance)
    and every kind: Text { pieces_of(lines, kind) <= allowance.quantity_of(kind) }
}

// These are the limits that a year's shipments share. Sending nothing doesn't count as a shipment.
pub spec fn is_within_yearly(lines: [Line], allowance: Allowance) -> Bool {
  (allowance.shipments > 0 or every line in lines { line.quantity == 0 })
    and centavos_in(lines) <= allowance.value.units
}

// Whether a shipment of these lines, on top of what's used, keeps to what the specialist entered.
pub spec fn keeps_limits(lines: [Line], used: Usage, limits: Limits) -> Bool {
  used.shipments + 1 <= limits.shipments_per_year
    and used.value.units + centavos_in(lines) <= limits.yearly_value.units
    and every kind: Text {
      limits.lists(kind) or pieces_of(lines, kind) <= limits.quantity_per_kind
    }
    and every limit in limits.kinds { pieces_of(lines, name_key(limit.kind)) <= limit.quantity }
}

// To be within the allowance is to keep to every limit that the specialist entered, or to send
// nothing.
pub proof fn within_means_every_limit_is_kept(
  lines: [Line],
  allowance: Allowance,
  used: Usage,
  limits: Limits,
) {
  require allowance.is_left_after(used, limits)
  claim is_within(lines, allowance)
    == (keeps_limits(lines, used, limits) or every line in lines { line.quantity == 0 })
}

pub data ValueExcess { declared: Pesos, allowed: Pesos }
pub data QuantityExcess { kind: Text, declared: Int, allowed: Int }
pub type Excess = shipments | value(ValueExcess) | quantity(QuantityExcess)
pub Excess is Json { tag = :member("limit") }

// Returns each limit that a shipment of these lines would break.
pub fn Allowance.excesses(self, lines: [Line]) -> List<Excess> {
  claim result.is_empty() == is_within(lines, self)

  @yearly_excesses(lines) + @quantity_excesses(lines)
}

pub fn Allowance.yearly_excesses(self, lines: [Line]) -> List<Excess> {
  claim result.is_empty() == is_within_yearly(lines, self)

  var excesses = List<Excess>()
  if @shipments == 0 and lines.any(line => line.quantity > 0) { excesses.push(:shipments) }

  value = value_of(lines)
  if value > @value {
    excesses.push(:value(ValueExcess { declared: value, allowed: @value }))
  }

  excesses
}

fn Allowance.quantity_excesses(self, lines: [Line]) -> List<Excess> {
  claim result.is_empty() == every kind: Text { pieces_of(lines, kind) <= @quantity_of(kind) }

  var excesses = List<Excess>()
  for kind, declared in count_kinds(lines) {
    allowed = @quantity_of(kind)
    if declared > allowed {
      excesses.push(:quantity(QuantityExcess { kind, declared, allowed }))
    }
  }

  excesses
}

pub fn value_of(lines: [Line]) -> Total {
  claim result.units == centavos_in(lines)

  lines.sum(line => line.value())
}

pub fn count_kinds(lines: [Line]) -> Map<Text, Int> {
  claim every kind: Text { (result.get(kind) else 0) == pieces_of(lines, kind) }

  var counts = Map<Text, Int>()
  for line in lines { counts.get_or_insert(line.kind, 0) += line.quantity }
  counts
}
