test "just the control characters, the line breaks and the direction controls aren't plain" {
  for code in u32(0)..0x20000 {
    c = Char.of(code) else continue
    is_refused = unicode.category(c) is :control | :line_separator | :paragraph_separator
      or 0x202a <= code <= 0x202e
      or 0x2066 <= code <= 0x2069
    expect is_plain("a{c}b") == not is_refused
  }
}

test "a digit of any script is found, and no letter or currency sign is taken for one" {
  for code in u32(0)..0x20000 {
    c = Char.of(code) else continue
    if unicode.is_digit(c) { expect has_digit("€{c}.") }
    if unicode.is_letter(c) or unicode.is_punctuation_or_symbol(c) { expect not has_digit("{c}") }
  }

  expect ["²", "①", "Ⅰ", "፩", "〇"].all(digit => has_digit(digit))
}

test "any text is plain once it's flattened, and plain text stays as it is" (text: Text) {
  expect is_plain(flattened(text)) and (flattened(text) == text) == is_plain(text)
}

expect flattened("U\nS\u{202e}") == "U S "
