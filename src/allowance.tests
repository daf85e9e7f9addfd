import ./limits { KindLimit }

pub fn line(
  kind: Str,
  quantity: Pieces,
  pesos: UnitPesos,
  priority: Priority = :normal,
  set: Text? = none,
) -> Line {
  Line { kind, set, priority, quantity, unit_value: pesos }
}

// What's left of 1,000 pesos and 3 shipments, with 2 phones or 12 of anything else in each.
pub fn left_after(shipments: Size, value: Total) -> Allowance {
  limits = Limits {
    yearly_value: 1_000,
    shipments_per_year: 3,
    quantity_per_kind: 12,
    kinds: [KindLimit { kind: " Phone", quantity: 2 }],
  }

  Allowance.after(Usage { shipments, value }, limits)
}

test "a shipment may reach every limit exactly" {
  expect left_after(2, 680).excesses([line("phone", 2, 100), line("soap", 12, 10)]) == []
}

test "one centavo, one piece or one shipment more is over" {
  lines = [line("phone", 2, 100), line("soap", 13, 1), line("phone", 1, 100)]
  expect left_after(3, 687.01).excesses(lines) == [
    :shipments,
    :value(ValueExcess { declared: 313, allowed: 312.99 }),
    :quantity(QuantityExcess { kind: "phone", declared: 3, allowed: 2 }),
    :quantity(QuantityExcess { kind: "soap", declared: 13, allowed: 12 }),
  ]
}

test "nothing is left once earlier shipments went over" {
  left = left_after(5, 9_000)
  expect left.shipments == 0 and left.value == 0
  expect left.excesses([]) == []
}
