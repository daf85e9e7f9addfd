import random { Rng }
import unicode
import ./labels { Label, name_key }
import ./limits { KindLimit }
import ./scenes { item }

// Every character that has a Unicode property.
fn chars_with(property: Str) -> List<Char> {
  ranges = unicode.property_ranges(property) else panic("Unicode has that property")
  var chars = List<Char>()
  for range in ranges.chunks(2) {
    for code in range[0]..=range[1] {
      chars.push(Char.of(u32(code)) else panic("it's a character"))
    }
  }

  chars
}

const blanks = chars_with("White_Space") + ['\u{2800}']
const ignorables = chars_with("Default_Ignorable_Code_Point")

const controls = List
  .filled_by(0xa0, code => Char(u8(code)))
  .filter(char => char is not ' '..='~' and not blanks.has(char))

fn pick(chars: [Char], edit rng: Rng) -> Char { chars[rng.below(chars.size)] }

// The ways that a keyboard may type a character.
fn forms_of(letter: Char) -> List<Char> {
  match letter {
    '\'' => "'‘’".char_list()
    '"' => `"“”`.char_list()
    else => [letter, unicode.upper_char(letter)]
  }
}

// Writes the words in any case and with any quotes, with any spaces around them and invisible
// characters anywhere.
fn respell(words: Str, edit rng: Rng) -> Label {
  var spelling = ""
  for letter in " {words} ".chars {
    if rng.below(6) == 0 { spelling.push_char(pick(ignorables, edit rng)) }
    if rng.below(6) == 0 { spelling.push_char(pick(controls, edit rng)) }
    if letter == ' ' {
      for _ in 0..=rng.below(2) { spelling.push_char(pick(blanks, edit rng)) }
    } else {
      spelling.push_char(pick(forms_of(letter), edit rng))
    }
  }

  spelling
}

// No two of these read the same. The last has a Cyrillic first letter.
const names: List<Text> = [
  "tea set",
  "teas et",
  "teaset",
  "tea-set",
  "piña",
  "pina",
  "pa's",
  "pas",
  `pa"s`,
  "pa`s",
  "pa′s",
  "'pc'",
  `"pc"`,
  "«pc»",
  "„pc\u{201f}",
  "pc",
  "ｐｃ",
  "\u{440}c",
]

test "two names are one kind, one set and one limit exactly when they read the same" (seed: u64) {
  var rng = random.new(seed)
  spellings = names.map(name => respell(name, edit rng))
  for at, name in names {
    one = respell(name, edit rng)
    for other_at, other in spellings { expect_compared(one, other, is_same: at == other_at) }
  }
}

fn expect_compared(one: Label, other: Label, is_same: Bool) {
  lines = [one, other].map(name => line_for(item(name, 1, 1, set: name), 1))
  expect (lines[0].kind == lines[1].kind) == is_same
  expect (lines[0].set == lines[1].set) == is_same

  var limits = Limits { yearly_value: 1, shipments_per_year: 1, quantity_per_kind: 12 }
  limits.kinds.push(KindLimit { kind: one, quantity: 2 })
  expect Allowance.after(Usage {}, limits).quantity_of(lines[1].kind)
    == if is_same { 2 } else { 12 }

  limits.kinds.push(KindLimit { kind: other, quantity: 3 })
  expect limits.repeats_a_kind() == is_same
}

test "of all characters, just the invisible ones are ignored, and just the blanks part words" {
  var ignored = Set<Char>(), spaces = Set<Char>(), apostrophes = Set<Char>(), quotes = Set<Char>()
  for code in 0..=0x10ffff {
    char = Char.of(u32(code)) else continue
    match name_key("1{char}2") {
      "12" => _ = ignored.add(char)
      "1 2" => _ = spaces.add(char)
      "1'2" => _ = apostrophes.add(char)
      `1"2` => _ = quotes.add(char)
      else => {}
    }
  }

  expect spaces == Set.of(blanks)
  expect ignored == Set.of(ignorables + controls)
  expect apostrophes == Set.of(forms_of('\'')) and quotes == Set.of(forms_of('"'))
}
