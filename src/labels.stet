// The names that people type for kinds, sets and ships, and when two of them are the same.
import unicode

pub type Label = Text
  where not unicode.trim(it).is_empty() and it.char_count() <= 40, "must have 1 to 40 characters"

// Two labels name the same kind or set if they have the same key. It ignores case, invisible
// characters, which spaces stand between the words, and whether a keyboard curled the quotes.
//
// Write no loop here. The claims about a shipment's lines need to know that this returns, and with
// a loop they weren't proved.
pub fn name_key(label: Str) -> Text {
  visible = unicode.split_where(label, is_invisible).join("")
  straight = visible.replace("‘", "'").replace("’", "'").replace("“", `"`).replace("”", `"`)
  plain = straight.replace("\u{2800}", " ")  // Braille's blank isn't one of Unicode's spaces.
  unicode.name_key(unicode.words(plain).join(" "))
}

// A tab or a line break is a control character too, but it parts words.
fn is_invisible(char: Char) -> Bool {
  unicode.is_default_ignorable(char) or (unicode.category(char) is :control and not char.is_space())
}
