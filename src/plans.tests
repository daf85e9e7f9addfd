// Compares plans with a slow model that's written from the words of README.md and NOTES.md, and
// then books them. The model does its own counting, and has to share none of it with the code.
import error
import random { Rng }
import server/private_rows { Private }
import server/saved_state { Tx }
import ./access
import ./booking { book_approved }
import ./boxes { GiftBox, Portion, Priority }
import ./consignments { Schedule, Stage, consignment_with }
import ./labels { Label }
import ./limits { KindLimit }
import ./money { Currency, Foreign }
import ./plan_routes { current_plan }
import ./scenes { item }
import ./shipment_routes { shipment_view }
import ./state { State }
import ./suggestions { follow_approved }

// A ship's id is its position, and each entry of `limits` has the year that it begins.
data World {
  limits: List<(Int, Limits)>,
  ships: List<Schedule>,
  boxes: List<SavedBox>,
  today: Date,
}

const pesos_per_dollar = 3

// One piece of the item at `position` in a box. It's on no ship if it's loose.
data Piece { box: Text, position: Int, ready: Bool, item: Item, pesos: Int, ship: Int? }

fn World.pieces(self) -> List<Piece> {
  var pieces = List<Piece>()
  for saved in @boxes {
    rate = if saved.box.currency == "USD" { pesos_per_dollar } else { 1 }
    for position, declared in saved.box.items {
      piece = Piece {
        box: saved.id,
        position,
        ready: saved.box.ready,
        item: Item { ..declared, quantity: 1 },
        pesos: declared.unit_value.units / 1_000 * rate,
        ship: saved.box.consignment?.to_int(),
      }

      pieces += List.filled(declared.quantity, piece)
    }
  }

  pieces
}

fn World.limits_in(self, year: Int) -> Limits? { @limits.last_where(it => it.0 <= year)?.1 }

fn is_same_name(one: Str, other: Str) -> Bool { one.trim().equals_no_case_ascii(other.trim()) }

fn Piece.is_in_set_with(self, other: Piece) -> Bool {
  @item.set is some(mine) and other.item.set is some(theirs) and is_same_name(mine, theirs)
}

fn worth(pieces: [Piece]) -> Pesos { Pesos(pieces.sum(piece => piece.pesos)) }

fn has_few_enough(cargo: [Piece], limits: Limits) -> Bool {
  cargo.all(piece => {
    listed = limits.kinds.filter(limit => is_same_name(limit.kind, piece.item.kind))
    alike = cargo.count(other => is_same_name(other.item.kind, piece.item.kind))
    alike <= (listed.map(limit => limit.quantity).min() else limits.quantity_per_kind)
  })
}

fn ships_used(pieces: [Piece]) -> Int { Set.of(pieces.filter_map(piece => piece.ship)).size }

// Whether a ship keeps to its quantities, and `counted` keep to its year's limits.
fn World.allows(self, ship: Int, counted: [Piece]) -> Bool {
  year = @ships[ship].arrival.year
  limits = @limits_in(year) else return true
  in_year = counted.filter(piece => piece.ship is some(on) and @ships[on].arrival.year == year)
  has_few_enough(counted.filter(piece => piece.ship == ship), limits)
    and worth(in_year) <= limits.yearly_value
    and ships_used(in_year) <= limits.shipments_per_year
}

fn World.open_ships(self) -> List<Int> {
  List
    .filled_by(@ships.size, ship => ship)
    .filter(ship => @ships[ship].stage is :open)
    .sorted_by(ship => (@ships[ship].arrival, ship))
}

// Returns the first open ship that's over a limit, counting what has sailed or is ahead of it.
fn World.first_over(self) -> Int? {
  (pieces, open) = (@pieces(), @open_ships())
  for turn, ship in open {
    counted = pieces.filter(piece => piece.ship is some(on) and not open[turn + 1..].has(on))
    if pieces.any(piece => piece.ship == ship) and not @allows(ship, counted) { return ship }
  }

  none
}

// Returns the positions of the loose pieces that go with the one at `at`, including itself.
fn companions(pieces: [Piece], at: Int) -> List<Int> {
  List.filled_by(pieces.size, other => other).filter(other => {
    pieces[other].ship is none and (other == at or pieces[other].is_in_set_with(pieces[at]))
  })
}

// Returns the groups of loose pieces that can't be divided, in the order that they take turns.
fn turns(pieces: [Piece]) -> List<List<Int>> {
  var groups = List<List<Int>>()
  for at, piece in pieces {
    if piece.ship is none { groups.push_unique(companions(pieces, at)) }
  }

  groups.sorted_by(group => {
    priority = group.map(at => Int(pieces[at].item.priority)).sorted()[0]
    (priority, -group.sum(at => pieces[at].pesos), group[0])
  })
}

// Returns all the pieces, with each loose one on the first ship where it fits.
fn World.planned(self, options: PlanOptions) -> List<Piece> {
  before = @pieces()
  var pieces = copy before
  for group in turns(before) {
    if group.any(at => not before[at].ready) { continue }

    for ship in @open_ships() {
      arrival = @ships[ship].arrival
      if @limits_in(arrival.year) is none or arrival < (options.not_before else arrival) {
        continue
      }

      if arrival < @today { continue }

      var trial = copy pieces
      for at in group { trial[at].ship = ship }
      started = ships_used(trial) - ships_used(before)
      if @allows(ship, trial) and started <= (options.new_shipments else started) {
        pieces = trial
        break
      }
    }
  }

  pieces
}

fn items_of(pieces: [Piece]) -> List<Item> {
  pieces
    .group_by(piece => piece.position)
    .values()
    .map(same => Item { ..same[0].item, quantity: same.size })
}

// Returns the plan that the rules call for, without its id.
fn World.plan(self, options: PlanOptions) -> Plan {
  if @first_over() is some(ship) { return Plan { settle_first: "{ship}" } }

  (before, after) = (@pieces(), @planned(options))
  loose = @boxes.filter(saved => saved.box.consignment is none)
  var plan = Plan {}
  for ship in @open_ships() {
    cargo = after.filter(piece => piece.ship == ship)
    boxes = loose
      .map(saved => {
        items = items_of(cargo.filter(piece => piece.box == saved.id))
        Portion { box: saved.id, currency: saved.box.currency, items }
      })
      .filter(portion => not portion.items.is_empty())
    if boxes.is_empty() { continue }

    arrival = @ships[ship].arrival
    plan.book.push(Booking { consignment: "{ship}", arrival, value_after: worth(cargo), boxes })
  }

  left = List.filled_by(after.size, at => at).filter(at => after[at].ship is none)
  for _, same in left.group_by(at => (after[at].box, after[at].position)) {
    (piece, alone) = (after[same[0]], companions(before, same[0]).map(at => before[at]))
    is_too_large = @limits.last() is some((_, latest))
      and (worth(alone) > latest.yearly_value or not has_few_enough(alone, latest))
    reason: Reason = if alone.any(it => not it.ready) {
      :not_ready
    } else if is_too_large {
      :too_large
    } else {
      :no_room
    }

    plan.stay.push(Stay {
      box: piece.box,
      item: Item { ..piece.item, quantity: same.size },
      reason,
    })
  }

  plan
}

fn World.state(self) -> State {
  var state = State {}
  state.rates.put("USD", pesos_per_dollar)
  for (year, limits) in @limits { state.limits.put(year, limits) }
  for ship, schedule in @ships {
    state.consignments.put("{ship}", consignment_with(schedule, state.rates.all().to_map()))
  }

  // Anabel's id begins with Ana's, and her boxes mustn't count.
  for sender in ["ana", "anabel"] {
    for saved in @boxes {
      state.boxes.put((sender, saved.id), Private(sender, saved.box))
    }
  }

  state
}

// Each drawn box has a recipient of its own, so that says where a piece came from.
fn World.in_any_order(self, pieces: [Piece]) -> List<Text> {
  pieces
    .map(piece => {
      box = @boxes.first_where(saved => saved.id == piece.box)?.box else panic("it's in a box")
      "{box.recipient} {box.currency} {box.ready} {piece.ship else -1} {json.encode(piece.item)}"
    })
    .sorted()
}

// Checks one plan against the model. It then books it, or follows the suggestion that it points to.
fn World.play(edit self, edit state: State, edit tx: Tx, options: PlanOptions) {
  viewer = access.writer_for(tx)
  plan = current_plan(state, viewer, options, @today)
  expect Plan { ..plan, id: none } == @plan(options)
  expect (plan.id is none) == plan.book.is_empty()

  if plan.settle_first is some(ship) {
    suggestion = shipment_view(state, viewer, ship).suggestion else panic("it has a suggestion")
    _ = follow_approved(edit state, edit tx, ship, suggestion.id)
  }

  if plan.id is some(id) {
    ids = book_approved(edit state, edit tx, options, id)
    after = World { ..self, boxes: viewer.boxes(state) }
    expect after.first_over() is none
    expect after.in_any_order(after.pieces()) == @in_any_order(@planned(options))
    @expect_boxes_as_shown(plan, ids, after.boxes)
    expect book_approved(edit state, edit tx, options, id) fails error.Error { status: 409, .. }
  }

  @boxes = viewer.boxes(state)
}

fn World.expect_boxes_as_shown(self, plan: Plan, ids: [Text], after: [SavedBox]) {
  shown =
    plan.book.flat_map(booking => booking.boxes.map(portion => (booking.consignment, portion)))
  expect ids.size == shown.size
  for at, (ship, portion) in shown {
    expect after.any(
      it => it.id == ids[at] and it.box.consignment == ship and it.box.items == portion.items
    )
    expect (ids[at] == portion.box) == not shown[..at].any(earlier => earlier.1.box == portion.box)
  }

  untouched = @boxes.filter(saved => not ids.has(saved.id))
  rests = Set.of(plan.stay.map(it => it.box).filter(box => ids.has(box)))
  expect untouched.all(saved => after.has(saved))
  expect @boxes.all(saved => saved.box.ready or after.has(saved))
  expect after.size == untouched.size + ids.size + rests.size
}

test "a plan is what the slow model gives, and booking it saves just that" (seed: u64) {
  var rng = random.new(seed)
  for _ in 0..3 {
    var world = draw_world(edit rng)

    // It's the day's first or last millisecond in the Philippines.
    now = world.today.start_of_day() + [-8h, 16h - 1ms][rng.below(2)]
    var state = world.state(), tx = saved_state.fake_tx("ana", now)
    for _ in 0..5 { world.play(edit state, edit tx, draw_options(edit rng)) }
  }
}

// This doesn't use the model. The extra box has no sets, since the rest of one would wait for it.
test "one more loose box that isn't ready changes nothing that a plan books" (seed: u64) {
  var rng = random.new(seed)
  viewer = access.writer_for(saved_state.fake_tx("ana", Moment.epoch()))
  for _ in 0..3 {
    (world, options) = (draw_world(edit rng), draw_options(edit rng))
    items = List.filled_by(3, _ => Item { ..draw_item(edit rng), priority: :high, set: none })
    box = GiftBox { recipient: "Lola", currency: "USD", consignment: none, items, ready: false }
    fuller = World { ..world, boxes: world.boxes + [SavedBox { id: "an older box", box }] }

    plan = current_plan(fuller.state(), viewer, options, world.today)
    expect Plan { ..plan, stay: plan.stay.filter(it => it.box != "an older box") }
      == current_plan(world.state(), viewer, options, world.today)
  }
}

fn draw_options(edit rng: Rng) -> PlanOptions {
  PlanOptions {
    not_before: if rng.below(3) == 0 { draw_date(edit rng) } else { none },
    new_shipments: if rng.below(2) == 0 { rng.below(3) } else { none },
  }
}

// The choices are few, so that boxes share ships, kinds and sets, and arrivals and values tie.
fn draw_world(edit rng: Rng) -> World {
  years = [2026, 2027, 2028, 2030].filter(_ => rng.below(2) == 0)
  ships = List.filled_by(7, _ => {
    stage = [Stage.open, :open, :open, :open, :sailed, :arrived][rng.below(6)]
    Schedule { name: "MV", arrival: draw_date(edit rng), stage }
  })

  boxes = List.filled_by(7, number => {
    consignment: Text? = if rng.below(3) == 0 { "{rng.below(ships.size)}" } else { none }
    currency: Currency = if rng.below(2) == 0 { "USD" } else { "PHP" }
    items = List.filled_by(1 + rng.below(3), _ => draw_item(edit rng))
    SavedBox {
      id: "box {number}",
      box: GiftBox { recipient: "{number}", currency, consignment, items, ready: rng.below(7) > 0 },
    }
  })

  // Half of the worlds have no overdue ship. In the rest, one may be due today or yesterday.
  today = if rng.below(2) == 0 {
    Date { year: 2026, month: 1, day: 1 }
  } else {
    Date { ..draw_date(edit rng), day: 1 + rng.below(2) }
  }

  World { limits: years.map(year => (year, draw_limits(edit rng))), ships, boxes, today }
}

fn draw_date(edit rng: Rng) -> Date {
  Date { year: [2026, 2027, 2027, 2027, 2028, 2028][rng.below(6)], month: 1 + rng.below(3), day: 1 }
}

const spellings: List<Label> = ["phone", " PHONE", "Soap", "cup"]

fn draw_item(edit rng: Rng) -> Item {
  (kind, set) = (spellings[rng.below(4)], spellings.get(rng.below(12)))
  item(kind, 1 + rng.below(4), Foreign(1 + rng.below(3)), Priority.all[rng.below(3)], set)
}

// These may list a kind twice, as limits that were saved earlier may.
fn draw_limits(edit rng: Rng) -> Limits {
  Limits {
    yearly_value: Pesos(rng.below(16) * 6),
    shipments_per_year: (rng.below(8) + 1) / 2,
    quantity_per_kind: rng.below(8),
    kinds: List.filled_by(rng.below(3), _ => KindLimit { kind: "Phone", quantity: rng.below(5) }),
  }
}
