import random { Rng }
import unicode
import ./limits { KindLimit, Label }
import ./scenes { item }

// Every character that has a Unicode property.
fn chars_with(property: Str) -> List<Char> {
  ranges = unicode.property_ranges(property) else panic("Unicode has that property")
  var chars = List<Char>()
  for range in ranges.chunks(2) {
    for code in range[0]..=range[1] {
      chars.push(Char.of(u32(code)) else panic("it's a character"))
    }
  }

  chars
}

// Writes the words in any case, with any spaces around them and invisible characters anywhere.
fn respell(words: Str, edit rng: Rng) -> Label {
  (spaces, invisible) = (chars_with("White_Space"), chars_with("Default_Ignorable_Code_Point"))
  var spelling = ""
  for letter in " {words} ".chars {
    if rng.below(6) == 0 { spelling.push_char(invisible[rng.below(invisible.size)]) }
    if letter == ' ' {
      for _ in 0..=rng.below(2) { spelling.push_char(spaces[rng.below(spaces.size)]) }
    } else {
      spelling.push_char(if rng.below(2) == 0 { unicode.upper_char(letter) } else { letter })
    }
  }

  spelling
}

test "two names are one kind, one set and one limit exactly when they read the same" (seed: u64) {
  var rng = random.new(seed)
  names = ["tea set", "teas et", "teaset", "piña", "pina"]
  (first, second) = (names[rng.below(names.size)], names[rng.below(names.size)])
  (one, other) = (respell(first, edit rng), respell(second, edit rng))
  is_same = first == second

  lines = [one, other].map(name => line_for(item(name, 1, 1, set: name), 1))
  expect (lines[0].kind == lines[1].kind) == is_same
  expect (lines[0].set == lines[1].set) == is_same

  var limits = Limits { yearly_value: 1, shipments_per_year: 1, quantity_per_kind: 12 }
  limits.kinds.push(KindLimit { kind: one, quantity: 2 })
  expect Allowance.after(Usage {}, limits).quantity_of(lines[1].kind)
    == if is_same { 2 } else { 12 }

  limits.kinds.push(KindLimit { kind: other, quantity: 3 })
  expect limits.repeats_a_kind() == is_same
}
