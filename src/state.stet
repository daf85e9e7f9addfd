// The stored data, and the rules that every change to it follows.
import server/private_rows { Private }
import server/saved_state { Tx }
import server/store
import ./boxes { GiftBox }
import ./bulletin { Bulletin }
import ./consignments { Consignment }
import ./limits { Limits }
import ./money { Rate }

// The library gives a new account the role 0.
pub const sender_role = 0
pub const specialist_role = 1

pub data BoxIndexes { consignment: store.Index<Text> }

pub BoxIndexes is store.Indexes<(Text, Text), Private<GiftBox>> {
  fn add_keys(edit self, _key: (Text, Text), stored: Private<GiftBox>) {
    if stored.read_for_index(@consignment).consignment is some(id) { @consignment.add(id) }
  }
}

pub type State {
  pub limits: store.Table<Int, Limits> = store.Table(),  // by the first year that they apply to
  pub rates: store.Table<Text, Rate> = store.Table(),    // by currency
  pub consignments: store.Table<Text, Consignment> = store.Table(),

  // The key is the sender's id and the box's. Shipments aren't stored, but are worked out from the
  // boxes whenever they're asked for, so they can't be out of date.
  pub boxes: store.Table<(Text, Text), Private<GiftBox>, store.InMemory, BoxIndexes> =
    store.Table(),

  // How many plans each sender has booked. A plan's id covers this, so it can't be booked again
  // even if its boxes are taken off.
  pub plans_booked: store.Table<Text, Private<Int>> = store.Table(),
}

pub State is store.Tables

pub const database = saved_state.Database<State>.new()

pub fn State.bulletin(self) -> Bulletin {
  Bulletin { limits: @limits, rates: @rates, consignments: @consignments }
}

// Returns the first `limit` senders with a box in a consignment whose ids are `start` or later.
pub fn State.senders_in(self, consignment_id: Str, start: Str, limit: Int) -> List<Text> {
  var senders = List<Text>()
  for row in @boxes.all_with_key(it => it.consignment, consignment_id).from(start) {
    if senders.size == limit { break }
    senders.push_unique(row.key().0)
  }

  senders
}

// Whether a box with this booking is still at the warehouse.
fn State.is_ashore(self, consignment: Text?) -> Bool {
  id = consignment else return true
  @consignments.get(id) is some(found) and found.is_open()
}

pub State is saved_state.Stored {
  keeps_members = true

  fn rules(before: State, after: State, edit tx: Tx) {
    // A new table won't compile until it's listed here.
    State { limits, rates, consignments, boxes, plans_booked } = after
    is_specialist = tx.role >= specialist_role

    limits_allowed = limits.all_changes(before.limits, (_, _, _) => is_specialist)
    kept_limits_allowed = tx.keeps_rule("only the specialist sets limits", limits_allowed)
    proved require kept_limits_allowed

    // A kind that's listed twice is likely a mistake. Limits that were saved when fewer names
    // counted as the same may still list one twice, and then the smaller quantity applies.
    kinds_once = limits.all_changes(before.limits, (_, _, row) => {
      entered = row else return true
      not entered.repeats_a_kind()
    })

    kept_kinds_once = tx.keeps_rule("limits list each kind once", kinds_once)
    proved require kept_kinds_once

    rates_allowed = rates.all_changes(before.rates, (_, _, _) => is_specialist)
    kept_rates_allowed = tx.keeps_rule("only the specialist sets rates", rates_allowed)
    proved require kept_rates_allowed

    // A box that was declared in a currency can then always be valued.
    rates_stay = rates.all_changes(before.rates, (_, _, rate) => rate is not none)
    kept_rates_stay = tx.keeps_rule("a currency never loses its rate", rates_stay)
    proved require kept_rates_stay

    schedule_allowed = consignments.all_changes(before.consignments, (_, _, _) => is_specialist)
    kept_schedule_allowed =
      tx.keeps_rule("only the specialist schedules consignments", schedule_allowed)
    proved require kept_schedule_allowed

    consignments_stay =
      consignments.all_changes(before.consignments, (_, _, row) => row is not none)
    kept_consignments_stay = tx.keeps_rule("a consignment is never removed", consignments_stay)
    proved require kept_consignments_stay

    own_boxes = boxes.all_changes(before.boxes, ((sender, _), _, _) => sender == tx.user_id)
      and boxes.all_new_values(before.boxes, row => row.owner, owner => owner == tx.user_id)
    kept_own_boxes = tx.keeps_rule("senders change only their own boxes", own_boxes)
    proved require kept_own_boxes

    only_ashore = boxes.all_changes(before.boxes, (_, old_row, new_row) => {
      [old_row, new_row].all(row => {
        stored = row else return true
        box = stored.read(private_rows.read_as(stored.owner)) else return false
        before.is_ashore(box.consignment)
      })
    })

    kept_only_ashore =
      tx.keeps_rule("the boxes of a consignment that has sailed don't change", only_ashore)
    proved require kept_only_ashore

    own_count = plans_booked.all_changes(before.plans_booked, (sender, _, row) => {
      sender == tx.user_id and row?.owner == sender
    })

    kept_own_count = tx.keeps_rule("senders count only their own plans", own_count)
    proved require kept_own_count
  }
}
