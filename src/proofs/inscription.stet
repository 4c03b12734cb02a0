// What it means for bits to spell a text, and why adding more bits doesn't change that.
part of inscription

// The highest bit is first.
spec fn value_of(bits: [Bool]) -> Int {
  claim result >= 0

  last = bits.last() else return 0
  2 * value_of(bits[..bits.size - 1]) + Int(last)
}

// The place in the alphabet that the bits give for a text's byte.
spec fn place_of(bits: [Bool], width: Int, at: Int) -> Int {
  start = header_width + at * width
  if 0 <= start <= start + width <= bits.size { value_of(bits[start..start + width]) } else { -1 }
}

spec fn has_letters(bits: [Bool], alphabet: [u8], width: Int, text: [u8]) -> Bool {
  every at in 0..text.size { alphabet.get(place_of(bits, width, at)) == text[at] }
}

spec fn ends_at(bits: [Bool], end: Int) -> Bool {
  0 <= end < bits.size and bits[end] and every at in end + 1..bits.size { not bits[at] }
}

pub proof fn padding_is_ignored(bits: [Bool], padded: [Bool], text: [u8]) {
  require spells(bits, text), bits.size <= padded.size, padded[..bits.size] == bits
  require every at in bits.size..padded.size { not padded[at] }

  claim spells(padded, text)
}
