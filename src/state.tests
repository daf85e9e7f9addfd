// These tests break each rule in `State.rules` on purpose. The routes never do, so nothing else
// would notice if a rule were weakened or removed.

import time
import ./consignments { Schedule, Stage }
import ./limits { KindLimit }
import ./scenes { item }

fn consignment_at(stage: Stage) -> Consignment {
  arrival = time.Date { year: 2027, month: 12, day: 20 }
  Consignment { schedule: Schedule { name: "MV Mabuhay", arrival, stage } }
}

fn box_of(owner: Str, stage: Stage) -> Private<GiftBox> {
  Private(owner, GiftBox {
    recipient: "Lola",
    currency: "USD",
    consignment: stage.name,
    items: [item("soap", 1, 1)],
  })
}

// Returns whether the rules let `user_id` make this edit. Cora is the specialist, and Ana has a
// box at each stage.
fn is_allowed(user_id: Str, make_edit: fn(edit State)) -> Bool {
  var before = State {}
  before.rates.put("USD", 50)
  for stage in Stage.all {
    before.consignments.put(stage.name, consignment_at(stage))
    before.boxes.put(("ana", stage.name), box_of("ana", stage))
  }

  role = if user_id == "cora" { specialist_role } else { sender_role }
  var after = copy before, tx = saved_state.fake_tx(user_id, Moment.epoch(), role)
  make_edit(edit after)
  saved_state.run_rules(before, after, edit tx)
  tx.broken_rule is none
}

test "only the specialist sets limits" {
  limits = Limits { yearly_value: 1, shipments_per_year: 1, quantity_per_kind: 1 }
  expect is_allowed("cora", state => state.limits.put(2027, limits))
  expect not is_allowed("ana", state => state.limits.put(2027, limits))
}

test "limits list each kind once" {
  var limits = Limits { yearly_value: 1, shipments_per_year: 1, quantity_per_kind: 1 }
  limits.kinds = [KindLimit { kind: "phone", quantity: 2 }, KindLimit { kind: "tv", quantity: 1 }]
  expect is_allowed("cora", state => state.limits.put(2027, limits))

  limits.kinds.push(KindLimit { kind: " Phone", quantity: 9 })
  expect not is_allowed("cora", state => state.limits.put(2027, limits))
}

test "only the specialist sets rates, and nobody removes one" {
  expect is_allowed("cora", state => state.rates.put("USD", 60))
  expect not is_allowed("ana", state => state.rates.put("USD", 60))
  expect not is_allowed("cora", state => state.rates.remove("USD"))
}

test "only the specialist schedules consignments, and nobody removes one" {
  expect is_allowed("cora", state => state.consignments.put("sailed", consignment_at(:open)))
  expect not is_allowed("ana", state => state.consignments.put("sailed", consignment_at(:open)))
  expect not is_allowed("cora", state => state.consignments.remove("open"))
}

test "senders change only their own boxes" {
  expect is_allowed("ana", state => state.boxes.remove(("ana", "open")))
  expect not is_allowed(each("ben", "cora"), state => state.boxes.remove(("ana", "open")))
  expect not is_allowed("ben", state => state.boxes.put(("ben", "new"), box_of("ana", :open)))
}

test "the boxes of a consignment that has sailed don't change" {
  stage = each(Stage.sailed, Stage.arrived)
  expect is_allowed("ana", state => state.boxes.put(("ana", "new"), box_of("ana", :open)))
  expect not is_allowed("ana", state => state.boxes.put(("ana", "new"), box_of("ana", stage)))
  expect not is_allowed("ana", state => state.boxes.put(("ana", stage.name), box_of("ana", :open)))
  expect not is_allowed("ana", state => state.boxes.remove(("ana", stage.name)))
}

test "senders count only their own plans" {
  expect is_allowed("ana", state => state.plans_booked.put("ana", Private("ana", 1)))
  expect not is_allowed("ben", state => state.plans_booked.put("ana", Private("ana", 1)))
  expect not is_allowed("ben", state => state.plans_booked.put("ben", Private("ana", 1)))
}
