// Tests which names are the same kind or set, first by themselves and then through the server.
import json
import random { Rng }
import server/rules
import server/saved_state
import server/scenarios
import server/store
import ./allowance { Allowance, Usage }
import ./boxes { Item }
import ./limits { KindLimit, Limits }
import ./main { with_server }
import ./scenes {
  add_box, add_consignment, box_json, follow, item, limits_json, log_in, open_office, outline,
  settings_for, shipment, sign_up, with_ships,
}
import ./shipments { line_for }

// Every character that has a Unicode property.
fn chars_with(property: Str) -> List<Char> {
  ranges = unicode.property_ranges(property) else panic("Unicode has that property")
  var chars = List<Char>()
  for range in ranges.chunks(2) {
    for code in range[0]..=range[1] {
      chars.push(Char.of(u32(code)) else panic("it's a character"))
    }
  }

  chars
}

const blanks = chars_with("White_Space") + ['\u{2800}']
const ignorables = chars_with("Default_Ignorable_Code_Point")

const controls = List
  .filled_by(0xa0, code => Char(u8(code)))
  .filter(char => char is not ' '..='~' and not blanks.has(char))

fn pick(chars: [Char], edit rng: Rng) -> Char { chars[rng.below(chars.size)] }

// The ways that a keyboard may type a character.
fn forms_of(letter: Char) -> List<Char> {
  match letter {
    '\'' => "'‘’".char_list()
    '"' => `"“”`.char_list()
    else => [letter, unicode.upper_char(letter)]
  }
}

// Writes the words in any case and with any quotes, with any spaces around them and invisible
// characters anywhere.
fn respell(words: Str, edit rng: Rng) -> Label {
  var spelling = ""
  for letter in " {words} ".chars {
    if rng.below(6) == 0 { spelling.push_char(pick(ignorables, edit rng)) }
    if rng.below(6) == 0 { spelling.push_char(pick(controls, edit rng)) }
    if letter == ' ' {
      for _ in 0..=rng.below(2) { spelling.push_char(pick(blanks, edit rng)) }
    } else {
      spelling.push_char(pick(forms_of(letter), edit rng))
    }
  }

  spelling
}

// No two of these read the same. The last has a Cyrillic first letter.
const names: List<Text> = [
  "tea set",
  "teas et",
  "teaset",
  "tea-set",
  "piña",
  "pina",
  "pa's",
  "pas",
  `pa"s`,
  "pa`s",
  "pa′s",
  "'pc'",
  `"pc"`,
  "«pc»",
  "„pc\u{201f}",
  "pc",
  "ｐｃ",
  "\u{440}c",
]

test "two names are one kind, one set and one limit exactly when they read the same" (seed: u64) {
  var rng = random.new(seed)
  spellings = names.map(name => respell(name, edit rng))
  for at, name in names {
    one = respell(name, edit rng)
    for other_at, other in spellings { expect_compared(one, other, is_same: at == other_at) }
  }
}

fn expect_compared(one: Label, other: Label, is_same: Bool) {
  lines = [one, other].map(name => line_for(item(name, 1, 1, set: name), 1))
  expect (lines[0].kind == lines[1].kind) == is_same
  expect (lines[0].set == lines[1].set) == is_same

  var limits = Limits { yearly_value: 1, shipments_per_year: 1, quantity_per_kind: 12 }
  limits.kinds.push(KindLimit { kind: one, quantity: 2 })
  expect Allowance.after(Usage {}, limits).quantity_of(lines[1].kind)
    == if is_same { 2 } else { 12 }

  limits.kinds.push(KindLimit { kind: other, quantity: 3 })
  expect limits.repeats_a_kind() == is_same
}

test "of all characters, just the invisible ones are ignored, and just the blanks part words" {
  var ignored = Set<Char>(), spaces = Set<Char>(), apostrophes = Set<Char>(), quotes = Set<Char>()
  for code in 0..=0x10ffff {
    char = Char.of(u32(code)) else continue
    match name_key("1{char}2") {
      "12" => _ = ignored.add(char)
      "1 2" => _ = spaces.add(char)
      "1'2" => _ = apostrophes.add(char)
      `1"2` => _ = quotes.add(char)
      else => {}
    }
  }

  expect spaces == Set.of(blanks)
  expect ignored == Set.of(ignorables + controls)
  expect apostrophes == Set.of(forms_of('\'')) and quotes == Set.of(forms_of('"'))
}

test "a phone is still a phone with a control character or a blank after it" with scenarios {
  with_server(() => {
    (cora, ana) = (open_office(), sign_up("ana"))
    ship = add_consignment(cora, "2027-03-15")
    disguised = item(each("phone\u{7f}", "phone\u{1}", "phone\u{9f}", "phone\u{2800}"), 10, 100)
    _ = add_box(ana, ship, [item("phone", 2, 100), disguised])

    reply = shipment(ana, ship)
    expect reply.json_at("excesses")
      == `[{"limit":"quantity","kind":"phone","declared":12,"allowed":2}]`
    expect json.decode<List<Item>>(reply.json_at("suggestion.hold.0.items")) == [disguised]
  })
}

test "a phone is still a phone with a right-to-left mark beside it" with scenarios {
  with_server(() => {
    (cora, ana) = (open_office(), sign_up("ana"))
    ship = add_consignment(cora, "2027-12-20")
    _ = add_box(ana, ship, [item("\u{200f}phone", 3, 100)])
    expect shipment(ana, ship).json_at("excesses")
      == `[{"limit":"quantity","kind":"phone","declared":3,"allowed":2}]`
  })
}

test "a set isn't split by a no-break space in its name" with scenarios {
  with_server(() => {
    (cora, ana) = (open_office(), sign_up("ana"))
    ship = add_consignment(cora, "2027-12-20")
    tea_set = [item("pot", 1, 2_000, set: "tea set"), item("cup", 1, 2_000, set: "tea\u{a0}set")]
    _ = add_box(ana, ship, tea_set)
    expect shipment(ana, ship).int_at("suggestion.hold.0.items.size") == 2
  })
}

test "a set is held whole and stays whole, however its name is typed" with scenarios {
  with_ships((_, ana, ships) => {
    (one, other) = each(
      ("Lola's pc", "Lola’s pc"),
      (`the "good" pc`, "the “good” pc"),
      ("pc", "pc\u{7f}"),
      ("my pc", "my\u{2800}pc"),
    )
    pc = [item("computer", 1, 2_000, set: one), item("monitor", 1, 1_500, set: other)]
    _ = add_box(ana, ships.march, pc)
    checked = shipment(ana, ships.march)
    expect json.decode<List<Item>>(checked.json_at("suggestion.hold.0.items")) == pc

    expect follow(ana, ships.march, checked.text_at("suggestion.id")).status() == 200
    expect outline(ana.get("/plan")) == "too_large: 1 computer; too_large: 1 monitor"
  })
}

test "a name without its apostrophe is another set" with scenarios {
  with_ships((_, ana, ships) => {
    monitor = item("monitor", 1, 1_500, set: "Lolas pc")
    _ = add_box(ana, ships.march, [item("computer", 1, 2_000, set: "Lola's pc"), monitor])
    expect shipment(ana, ships.march).json_at("suggestion.hold.0.items") == json.encode([monitor])
  })
}

test "two sets with the same name are one, even for different recipients" with scenarios {
  with_ships((_, ana, ships) => {
    plates = [item("plate", 8, 5, set: "dinner set")]
    lolas = ana.post("/boxes", box_json(ships.march, plates, recipient: "Lola")).text_at("id")
    titas = ana.post("/boxes", box_json(ships.march, plates, recipient: "Tita")).text_at("id")
    checked = shipment(ana, ships.march)
    expect checked.json_at("excesses")
      == `[{"limit":"quantity","kind":"plate","declared":16,"allowed":12}]`
    for at in 0..2 {
      expect checked.json_at("suggestion.hold.{at}.items") == json.encode(plates)
    }

    expect follow(ana, ships.march, checked.text_at("suggestion.id")).status() == 200
    expect outline(ana.get("/plan")) == "too_large: 8 plate; too_large: 8 plate"

    renamed = box_json(none, [item("plate", 8, 5, set: "Tita's set")], recipient: "Tita")
    expect ana.patch("/boxes/{titas}", renamed).status() == 200
    plan = ana.get("/plan")
    expect outline(plan) == "03-15: 8 plate; 06-15: 8 plate"
    expect plan.text_at("book.0.boxes.0.box") == lolas
    expect plan.text_at("book.1.boxes.0.box") == titas
  })
}

test "a kind can't be listed with both apostrophes" with scenarios {
  with_server(() => {
    toys = limits_json(kinds: [("child's toy", 5), ("child’s toy", 3), ("Phone", 2)])
    expect open_office().put("/limits/2027", toys).status() == 400
  })
}

// This stands in for an earlier release, which had fewer rules.
type EarlierState { limits: store.Table<Int, Limits> = store.Table() }
EarlierState is store.Tables

EarlierState is saved_state.Stored {
  keeps_members = true
  fn rules(_before: EarlierState, _after: EarlierState, edit _tx: saved_state.Tx) {}
}

const earlier_database = saved_state.Database<EarlierState>.new()

test "of limits that were saved with both apostrophes, the smaller applies" with scenarios {
  kinds: List<KindLimit> = [
    KindLimit { kind: "child's toy", quantity: 5 },
    KindLimit { kind: "child’s toy", quantity: 3 },
  ]
  limits = Limits {
    yearly_value: 150_000,
    shipments_per_year: 3,
    quantity_per_kind: 12,
    kinds: each(kinds, kinds.reversed()),
  }

  scenarios.run(
    () => {
      with saved_state.Store = earlier_database.open() {
        earlier_database.change(rules.no_caller(), (state, _) => state.limits.put(2027, limits))
        earlier_database.close()
      }

      main.main()
    },
    settings: settings_for("cora"),
    () => {
      (cora, ana) = (log_in("cora"), sign_up("ana"))
      expect ana.get("/limits/2027").body == json.encode(limits)

      _ = cora.put("/rates/USD", `{"pesos":50}`)
      ship = add_consignment(cora, "2027-03-15")
      _ = add_box(ana, ship, [item("child's toy", 4, 1)])
      expect shipment(ana, ship).json_at("excesses")
        == `[{"limit":"quantity","kind":"child's toy","declared":4,"allowed":3}]`
    },
  )
}
