// Plays generated years, and judges the stored boxes by the words of SPEC.md and NOTES.md. The
// ledger does its own counting, and has to share none of it with the code.
import error
import json { Json }
import random { Rng }
import time
import server/private_rows { Private }
import server/saved_state { Tx }
import ./access
import ./boxes { GiftBox, Item, Priority }
import ./consignments { Schedule, Stage, consignment_with }
import ./labels { Label }
import ./limits { KindLimit, Limits }
import ./money { Currency, Foreign, Millionths, Pesos }
import ./scenes { item }
import ./shipment_routes { shipment_view, year_view }
import ./state { State }
import ./suggestions { SuggestionView, follow_approved }

// These are few, so that boxes share consignments, kinds and sets, and arrivals tie.
type Few = Int where 0 <= it <= 3

table Name   | spelling: Label {
  phone      | "phone"
  loud_phone | " PHONE"
  soap       | "Soap"
  cup        | "cup"
  towel      | "towel"
}

data DrawnItem { kind: Name, set: Name?, priority: Priority, quantity: Few, value: Few }
type DrawnItems = List<DrawnItem> where 1 <= it.size <= 200
data DrawnBox { ship: Few, in_dollars: Bool, ready: Bool, items: DrawnItems }

fn DrawnBox.declared(self) -> GiftBox {
  items = @items.map(it => {
    item(it.kind.spelling, it.quantity + 1, Foreign(it.value + 1), it.priority, it.set?.spelling)
  })

  currency: Currency = if @in_dollars { "USD" } else { "PHP" }

  // The recipient records the ship, which a held box would otherwise forget.
  GiftBox { recipient: "{@ship}", currency, consignment: "{@ship}", items, ready: @ready }
}

// A limit of zero holds everything, so it's only one choice in eight.
type Choice = Int where 0 <= it <= 7
data DrawnLimits { pesos: Choice, shipments: Choice, quantity: Choice, phones: Few? }

fn DrawnLimits.entered(self) -> Limits {
  var limits = Limits {
    yearly_value: Pesos(@pesos * 20),
    shipments_per_year: (@shipments + 1) / 2,
    quantity_per_kind: @quantity,
  }

  if @phones is some(choice) {
    limits.kinds.push(KindLimit { kind: "Phone", quantity: [1, 3, 0, 8][choice] })
  }

  limits
}

data Voyage { stage: Stage, is_delayed: Bool, day: Few }

fn Voyage.year(self) -> Int {
  if @is_delayed { 2028 } else { 2027 }
}

fn Voyage.schedule(self) -> Schedule {
  (month, day) = if @is_delayed { (1, 1 + @day) } else { (12, 28 + @day) }
  Schedule { name: "MV", arrival: time.Date { year: @year(), month, day }, stage: @stage }
}

// What the specialist has entered, kept apart from the State. A rate is the pesos for a dollar.
data Ledger {
  limits: Limits,
  limits_for_2028: Limits? = none,
  rate: Int = 3,
  voyages: [Voyage; 4],
  rates_on_arrival: [Int; 4] = [3; 4],

  // Each time that a ship stopped being arrived, the ship and the date and rate that it had.
  undone: List<(Int, time.Date, Int)> = [],
}

data Piece is Json { ship: Text, is_booked: Bool, currency: Text, ready: Bool, item: Item }

fn pieces_of(ship: Str, is_booked: Bool, currency: Str, ready: Bool, items: [Item]) -> List<Piece> {
  items.flat_map(declared => {
    piece = Piece { ship, is_booked, currency, ready, item: Item { ..declared, quantity: 1 } }
    List.filled(declared.quantity, piece)
  })
}

fn pieces_in(state: State, tx: Tx) -> List<Piece> {
  state.boxes.all().values().filter(row => row.owner == "ana").flat_map(row => {
    GiftBox { recipient, currency, consignment, items, ready } = access.writer_for(tx).open(row)
    expect consignment is none or consignment == recipient
    pieces_of(recipient, consignment is not none, currency, ready, items)
  })
}

fn on_board(pieces: [Piece], ship: Int) -> List<Piece> {
  pieces.filter(piece => piece.is_booked and piece.ship == "{ship}")
}

fn in_any_order(pieces: [Piece]) -> List<Text> {
  pieces.map(piece => json.encode(Piece { ..piece, is_booked: false })).sorted()
}

fn is_same_name(one: Str, other: Str) -> Bool { one.trim().equals_no_case_ascii(other.trim()) }

fn Piece.is_in_set_with(self, other: Piece) -> Bool {
  @item.set is some(mine) and other.item.set is some(theirs) and is_same_name(mine, theirs)
}

fn Ledger.limits_in(self, year: Int) -> Limits {
  if year == 2028 and @limits_for_2028 is some(own) { own } else { @limits }
}

fn Ledger.rate_on_arriving(self, ship: Int, arrival: time.Date) -> Int {
  (_, date, rate) = @undone.last_where(it => it.0 == ship) else return @rate
  if date == arrival { rate } else { @rate }
}

fn Ledger.pesos(self, ship: Int, cargo: [Piece]) -> Pesos {
  rate = if @voyages[ship].stage is :arrived { @rates_on_arrival[ship] } else { @rate }
  exact = cargo.sum(piece => piece.item.unit_value * if piece.currency == "USD" { rate } else { 1 })
  Pesos.from_decimal(exact, :ceiling) else panic("drawn values are small")
}

// Returns the ships that bring anything in a year, in the order that they get the allowance.
fn Ledger.ships_in(self, year: Int, pieces: [Piece]) -> List<Int> {
  var ships = List<Int>()
  for stage in [Stage.arrived, :sailed, :open] {
    for day in 0..4 {
      for ship, voyage in @voyages {
        is_next = voyage.year() == year and voyage.stage == stage and voyage.day == day
        if is_next and not on_board(pieces, ship).is_empty() { ships.push(ship) }
      }
    }
  }

  ships
}

fn Ledger.ships_ahead(self, pieces: [Piece], ship: Int) -> List<Int> {
  ships = @ships_in(@voyages[ship].year(), pieces)
  copy ships[..(ships.find(ship) else panic("it has something on board"))]
}

// Whether a ship that has some of `pieces` could bring `cargo` instead.
fn Ledger.allows(self, pieces: [Piece], ship: Int, cargo: [Piece]) -> Bool {
  (limits, ahead) = (@limits_in(@voyages[ship].year()), @ships_ahead(pieces, ship))
  pesos = ahead.sum(other => @pesos(other, on_board(pieces, other))) + @pesos(ship, cargo)
  has_few_enough = cargo.all(piece => {
    listed = limits.kinds.first_where(limit => is_same_name(limit.kind, piece.item.kind))
    alike = cargo.count(other => is_same_name(other.item.kind, piece.item.kind))
    alike <= (listed?.quantity else limits.quantity_per_kind)
  })

  cargo.is_empty()
    or (ahead.size < limits.shipments_per_year and pesos <= limits.yearly_value and has_few_enough)
}

fn Ledger.is_unsettled(self, pieces: [Piece], ship: Int) -> Bool {
  @voyages[ship].stage is :open and not @allows(pieces, ship, on_board(pieces, ship))
}

// Returns the ship that this one waits for.
fn Ledger.settle_first(self, pieces: [Piece], ship: Int) -> Int? {
  (limits, ahead) = (@limits_in(@voyages[ship].year()), @ships_ahead(pieces, ship))
  pesos = (ahead + [ship]).sum(other => @pesos(other, on_board(pieces, other)))
  is_short = pesos > limits.yearly_value or ahead.size >= limits.shipments_per_year
  if @voyages[ship].stage is not :open or not is_short { return none }

  ahead.first_where(other => @is_unsettled(pieces, other))
}

fn Ledger.expect_years_as_shown(self, state: State, tx: Tx) {
  pieces = pieces_in(state, tx)
  for year in 2027..=2028 {
    (shown, ships) = (year_view(state, access.writer_for(tx), year), @ships_in(year, pieces))
    expect shown.shipments.map(it => it.consignment) == ships.map(ship => "{ship}")

    var used = Pesos(0)
    for at, ship in ships {
      (summary, cargo) = (shown.shipments[at], on_board(pieces, ship))
      expect summary.year == year and summary.value == @pesos(ship, cargo)
      expect summary.used_before.shipments == at and summary.used_before.value == used
      expect summary.within_limits == @allows(pieces, ship, cargo)
      used += @pesos(ship, cargo)
    }

    limits = @limits_in(year)
    expect shown.used.shipments == ships.size and shown.used.value == used
    expect shown.left.shipments == max(limits.shipments_per_year - ships.size, 0)
    expect shown.left.value == max(limits.yearly_value - used, 0)
  }
}

// Follows the ship's suggestion, if it has one, and judges what that did.
fn Ledger.follow(self, edit state: State, edit tx: Tx, ship: Int) {
  before = pieces_in(state, tx)
  declared = on_board(before, ship)
  if declared.is_empty() { return }

  shown = shipment_view(state, access.writer_for(tx), "{ship}")
  waits_for = @settle_first(before, ship)
  expect shown.settle_first == waits_for.map(other => "{other}")
  expect (shown.suggestion is not none) == (@is_unsettled(before, ship) and waits_for is none)

  if shown.settle_first is some(earlier) {
    expect shipment_view(state, access.writer_for(tx), earlier).suggestion is not none
  }

  suggestion = shown.suggestion else return
  _ = follow_approved(edit state, edit tx, "{ship}", suggestion.id)

  after = pieces_in(state, tx)
  expect in_any_order(after) == in_any_order(before)
  for other in 0..4 {
    expect other == ship or on_board(after, other) == on_board(before, other)
  }

  sent = on_board(after, ship)
  held = suggestion.hold.flat_map(hold => {
    source = shown.boxes.first_where(it => it.id == hold.box) else panic("it's on the ship")
    pieces_of("{ship}", false, hold.currency, source.declared.value.ready, hold.items)
  })

  expect in_any_order(sent + held) == in_any_order(declared)
  expect @allows(before, ship, sent) and @pesos(ship, sent) == suggestion.value_after

  // Nothing that's held would fit, even with the earlier ships that are open and over left empty.
  unsettled = @ships_ahead(before, ship).filter(other => @is_unsettled(before, other))
  settled = before.filter(piece => not unsettled.any(other => piece.ship == "{other}"))
  for piece in held {
    expect not sent.any(other => other.is_in_set_with(piece))

    more: List<Piece> = if piece.item.set is none {
      [piece]
    } else {
      held.filter(it => it.is_in_set_with(piece))
    }

    expect not @allows(settled, ship, sent + more)
  }
}

type Event =
  | reschedule(ship: Few, Voyage)
  | set_rate(Few)
  | set_2027_limits(DrawnLimits)
  | set_2028_limits(DrawnLimits)
  | follow(ship: Few)

fn Ledger.play(edit self, edit state: State, edit tx: Tx, event: Event) {
  match event {
    :reschedule(ship, voyage) => {
      rates = state.rates.all().to_map()
      expect state.consignments.update("{ship}", it => it.reschedule(voyage.schedule(), rates))
      if @voyages[ship].stage is not :arrived {
        @rates_on_arrival[ship] = @rate_on_arriving(ship, voyage.schedule().arrival)
      } else if voyage.stage is not :arrived {
        @undone.push((ship, @voyages[ship].schedule().arrival, @rates_on_arrival[ship]))
      }

      @voyages[ship] = voyage
    }
    :set_rate(choice) => {
      @rate = choice + 1
      state.rates.put("USD", Millionths(@rate))
    }
    :set_2027_limits(drawn) => {
      @limits = drawn.entered()
      state.limits.put(2027, drawn.entered())
    }
    :set_2028_limits(drawn) => {
      @limits_for_2028 = drawn.entered()
      state.limits.put(2028, drawn.entered())
    }
    :follow(ship) => @follow(edit state, edit tx, ship)
  }
}

fn Ledger.state_with(self, drawn: [DrawnBox]) -> State {
  var state = State {}
  state.limits.put(2027, @limits)
  state.rates.put("USD", Millionths(@rate))
  for ship, voyage in @voyages {
    consignment = consignment_with(voyage.schedule(), state.rates.all().to_map())
    state.consignments.put("{ship}", consignment)
  }

  // Anabel's id begins with Ana's, and her boxes mustn't count.
  for sender in ["ana", "anabel"] {
    for id, box in drawn {
      state.boxes.put((sender, "{id}"), Private(sender, box.declared()))
    }
  }

  state
}

// A suggestion that the sender was shown at some time.
data Offer { ship: Int, suggestion: SuggestionView, was_followed: Bool = false }

fn current_offers(state: State, tx: Tx) -> List<Offer> {
  pieces = pieces_in(state, tx)
  [0, 1, 2, 3].filter_map(ship => {
    if on_board(pieces, ship).is_empty() { return none }
    Offer { ship, suggestion: try shipment_view(state, access.writer_for(tx), "{ship}").suggestion }
  })
}

// An approval holds just what the sender saw, and only once, however late it arrives.
fn expect_stale_offers_refused(shown: [Offer], edit state: State, edit tx: Tx) {
  current = current_offers(state, tx)
  for offer in shown {
    if offer.was_followed or not current.any(it => it.suggestion.hold == offer.suggestion.hold) {
      (ship, id) = ("{offer.ship}", offer.suggestion.id)
      expect follow_approved(edit state, edit tx, ship, id) fails error.Error { status: 409, .. }
    }
  }
}

// Plays the events, and then follows whatever suggestions are left. It tries every ship and then
// goes through each year in order, which reaches those that waited.
fn play_years(drawn: [DrawnBox], voyages: [Voyage; 4], first_limits: DrawnLimits, events: [Event]) {
  var ledger = Ledger { limits: first_limits.entered(), voyages }
  var state = ledger.state_with(drawn), tx = saved_state.fake_tx("ana", Moment.epoch())
  ledger.expect_years_as_shown(state, tx)

  var shown = List<Offer>()
  for event in events + List.filled_by(4, ship => Event.follow(ship)) {
    for offer in current_offers(state, tx) {
      shown.push_unique(Offer {
        ..offer,
        was_followed: event is :follow(ship) and ship == offer.ship,
      })
    }

    ledger.play(edit state, edit tx, event)
    ledger.expect_years_as_shown(state, tx)
    expect_stale_offers_refused(shown, edit state, edit tx)
  }

  for year in 2027..=2028 {
    for ship in ledger.ships_in(year, pieces_in(state, tx)) {
      ledger.follow(edit state, edit tx, ship)
    }
  }

  ledger.expect_years_as_shown(state, tx)

  // Whoever gets the allowance first, only what has sailed can leave a year over its limits.
  pieces = pieces_in(state, tx)
  for year in 2027..=2028 {
    (ships, limits) = (ledger.ships_in(year, pieces), ledger.limits_in(year))
    if ships.any(ship => ledger.voyages[ship].stage is :open) {
      expect ships.size <= limits.shipments_per_year
      expect ships.sum(ship => ledger.pesos(ship, on_board(pieces, ship))) <= limits.yearly_value
    }
  }
}

test "after following each suggestion, every year is within its limits and nothing is altered or split" (
  drawn: List<DrawnBox>,
  voyages: [Voyage; 4],
  first_limits: DrawnLimits,
  events: List<Event>,
) {
  play_years(drawn, voyages, first_limits, events)
}

// The inputs above are mostly too sparse for a rate, a limit and a stage to matter to one box.
test "the same holds in busy years" (seed: u64) {
  var rng = random.new(seed)
  for _ in 0..3 {
    drawn = List.filled_by(6, _ => draw_box(edit rng))
    voyages = [
      draw_voyage(edit rng),
      draw_voyage(edit rng),
      draw_voyage(edit rng),
      draw_voyage(edit rng),
    ]
    events = List.filled_by(12, _ => draw_event(edit rng))
    play_years(drawn, voyages, draw_limits(edit rng), events)
  }
}

// Each round takes a little more from the same boxes, so suggestions often look like earlier ones.
test "the same holds as the limits tighten step by step" (seed: u64) {
  var rng = random.new(seed)
  drawn = List.filled_by(2, _ => DrawnBox { ..draw_box(edit rng), ship: 0 })
  loosest = DrawnLimits { pesos: 7, shipments: 7, quantity: 7, phones: none }

  var events = List<Event>()
  for step in reverse 0..7 {
    events += [:set_2027_limits(DrawnLimits { ..loosest, pesos: step, quantity: step }), :follow(0)]
  }

  play_years(drawn, [Voyage { stage: :open, is_delayed: false, day: 0 }; 4], loosest, events)
}

// One ship goes back and forth between two dates, so it often arrives on one that it has had.
test "the same holds as arrivals are undone and entered again" (seed: u64) {
  var rng = random.new(seed)
  drawn = [DrawnBox { ..draw_box(edit rng), ship: 0, in_dollars: true }]
  var events = List<Event>()
  for _ in 0..12 {
    stage = [Stage.open, :sailed, :arrived, :arrived][rng.below(4)]
    voyage = Voyage { stage, is_delayed: false, day: rng.below(2) }
    events += [:set_rate(rng.below(4)), :reschedule(0, voyage)]
  }

  play_years(drawn, [draw_voyage(edit rng); 4], draw_limits(edit rng), events)
}

fn draw_box(edit rng: Rng) -> DrawnBox {
  items = List.filled_by(1 + rng.below(4), _ => DrawnItem {
    kind: Name.all[rng.below(5)],
    set: Name.all.get(rng.below(9)),
    priority: Priority.all[rng.below(3)],
    quantity: rng.below(4),
    value: rng.below(4),
  })

  DrawnBox { ship: rng.below(4), in_dollars: rng.below(2) == 0, ready: rng.below(2) == 0, items }
}

fn draw_voyage(edit rng: Rng) -> Voyage {
  stage = [Stage.open, :open, :sailed, :arrived][rng.below(4)]
  Voyage { stage, is_delayed: rng.below(2) == 0, day: rng.below(4) }
}

fn draw_limits(edit rng: Rng) -> DrawnLimits {
  DrawnLimits {
    pesos: rng.below(8),
    shipments: rng.below(8),
    quantity: rng.below(8),
    phones: Few.of(rng.below(5)),
  }
}

fn draw_event(edit rng: Rng) -> Event {
  match rng.below(10) {
    0 => :set_2027_limits(draw_limits(edit rng))
    1 => :set_2028_limits(draw_limits(edit rng))
    2 => :follow(rng.below(4))
    3..=5 => :set_rate(rng.below(4))
    else => :reschedule(rng.below(4), draw_voyage(edit rng))
  }
}
