fn bits_of(digits: Str) -> List<Bool> { digits.replace(" ", "").bytes.map(digit => digit == '1') }

expect to_bits("AB") == bits_of("000 00000 00001 1")
expect from_bits(bits_of("001 00111 01000 1 0000")) == "hi"

test "each alphabet uses all of its codes" {
  alphabet = each(Alphabet.all)
  expect Set.of(alphabet.bytes()).size == 1 << alphabet.width
}

test "the narrowest alphabet is chosen, and nothing is changed to fit it" {
  (text, width) = each(
    ("ANN & TOM", 5),
    ("salt, clay and fire.", 5),
    ("KILN #3: 7.1.2027", 6),
    ("Made by Ann, 2027", 6),
    ("Made by Ann!", 7),
    (" Grüße, 塩釉 ", 8),
  )
  bits = to_bits(text)
  expect bits.size == 4 + width * text.size
  expect from_bits(bits) == text
}

test "any inscription reads back the same, however it's padded" (text: Inscription, padding: u8) {
  expect from_bits(to_bits(text) + List.filled(padding, false)) == text
}

test "an inscription has no line break, control character or mark that turns the text round" {
  char = each(Char('\n'), '\t', '\u{7f}', '\u{85}', '\u{2028}', '\u{200f}', '\u{202e}', '\u{2066}')
  expect Inscription.of("Ann{char}Tom") is none
}

test "bits that spell no inscription are refused" {
  digits = each(
    "",
    "0000",  // There's no closing 1.
    "01",
    "000 1",           // There are no characters.
    "000 0000 1",      // A character is cut short.
    "111 00000 1",     // There's no such alphabet.
    "100 0011011 1",   // This is a terminal's escape character.
    "101 11111111 1",  // This isn't UTF-8.
  )
  expect from_bits(bits_of(digits)) is none
}

test "no bits cause a panic" (bits: List<Bool>) { _ = from_bits(bits) }
