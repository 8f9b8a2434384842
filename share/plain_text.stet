// Titles, names and currencies are put into the app's own sentences, so they have to be plain. That
// isn't a `where` on their types, since older cases may have any text, and still have to open.
import unicode

// A control character, a line break, or a character that sets the direction of what follows it.
fn is_control(c: Char) -> Bool {
  c is '\u{0}'..='\u{1f}' | '\u{7f}'..='\u{9f}' | '\u{2028}'..='\u{202e}' | '\u{2066}'..='\u{2069}'
}

pub fn is_plain(text: Str) -> Bool {
  for c in text.chars {
    if is_control(c) { return false }
  }

  true
}

// Unicode doesn't call them all decimal digits, so this takes in the likes of ², Ⅰ and Ethiopic ፩.
pub fn has_digit(text: Str) -> Bool {
  for c in text.chars {
    if unicode.category(c) is :decimal_number | :letter_number | :other_number { return true }
  }

  false
}
