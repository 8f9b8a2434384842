// Titles, names and currencies are put into the app's own sentences, so they have to be plain. That
// isn't a `where` on their types, since older cases may have any text, and still have to open.
import calls
import unicode

// A control character, a line break, or a character that sets the direction of what follows it.
fn is_control(c: Char) -> Bool {
  c is '\u{0}'..='\u{1f}' | '\u{7f}'..='\u{9f}' | '\u{2028}'..='\u{202e}' | '\u{2066}'..='\u{2069}'
}

pub fn is_plain(text: Str) -> Bool {
  for c in text.chars {
    if is_control(c) { return false }
  }

  true
}

// `what` begins the refusal, as in "A title".
pub fn check_plain(what: Str, text: Str) {
  if not is_plain(text) {
    fail calls.invalid(
      "{what} can't have a line break or a control character in it. If you pasted it, type it instead."
    )
  }
}

// Makes an older text safe to put in a sentence, with a space for each control character.
pub fn flattened(text: Str) -> Text {
  var flat: Text = ""
  for c in text.chars {
    flat.push_char(if is_control(c) { ' ' } else { c })
  }

  flat
}

// Unicode doesn't call them all decimal digits, so this takes in the likes of ², Ⅰ and Ethiopic ፩.
pub fn has_digit(text: Str) -> Bool {
  for c in text.chars {
    if unicode.category(c) is :decimal_number | :letter_number | :other_number { return true }
  }

  false
}

// Two texts have the same key if they differ only in case, in how accents were typed, in repeated
// spaces or in characters that can't be seen.
pub fn key_of(text: Str) -> Text {
  var visible: Text = ""
  for c in text.chars {
    if not unicode.is_default_ignorable(c) { visible.push_char(c) }
  }

  unicode.name_key(unicode.words(visible).join(" "))
}
