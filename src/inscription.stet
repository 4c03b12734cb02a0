// Turns an inscription into as few bits as its characters allow, and back.
//
// The bits are an alphabet's number, then each byte's place in that alphabet, and then a 1. Any
// number of 0s may follow. Numbers are written with their highest bit first.

part proofs/inscription

pub type Inscription = Text where is_one_line(it), "must be one line of printable text"

fn is_one_line(text: Str) -> Bool {
  not text.is_empty() and text.char_list().all(char => not char.is_unsafe_to_print())
}

// Fired pots depend on this order. The first alphabet that has every byte is used.
table Alphabet       | width: Int {
  capitals           | 5
  small_letters      | 5
  capitals_and_signs | 6
  letters_and_digits | 6
  ascii              | 7
  utf8               | 8
}

const header_width = 3

fn Alphabet.bytes(self) -> List<u8> {
  claim result.size == 1 << @width
  claim if self is :utf8 {
    every byte: u8 { result[byte] == byte }
  }

  claim never panics

  match self {
    :capitals => copy "ABCDEFGHIJKLMNOPQRSTUVWXYZ .,'&-".bytes
    :small_letters => copy "abcdefghijklmnopqrstuvwxyz .,'&-".bytes
    :capitals_and_signs => List.filled_by(64, place => u8(place) + ' ')
    :letters_and_digits =>
      copy "ABCDEFGHIJKLMNOPQRSTUVWXYZabcdefghijklmnopqrstuvwxyz0123456789 ,".bytes
    :ascii => List.filled_by(128, place => u8(place))
    :utf8 => List.filled_by(256, place => u8(place))
  }
}

// These are the bits of `text`, with any number of 0s after them.
pub spec fn spells(bits: [Bool], text: [u8]) -> Bool {
  bits.size > header_width
    and Alphabet.all.get(value_of(bits[..header_width])) is some(alphabet)
    and has_letters(bits, alphabet.bytes(), alphabet.width, text)
    and ends_at(bits, header_width + text.size * alphabet.width)
}

pub fn to_bits(inscription: Inscription) -> List<Bool> {
  claim spells(result, inscription)
  claim never panics
  claim terminates

  prove every byte in inscription.bytes { Alphabet.utf8.bytes().has(byte) } by {
    prove Alphabet.utf8.bytes()[byte] == byte
  }

  alphabet = Alphabet.all.first_where(each => can_spell(each.bytes(), inscription))
    else panic("the last alphabet has every byte")
  bytes = alphabet.bytes()
  var bits = List<Bool>()
  push_number(edit bits, Int(alphabet), header_width)
  for at, byte in inscription.bytes {
    invariant bits.size == header_width + at * alphabet.width
    invariant has_letters(bits, bytes, alphabet.width, inscription.bytes[..at])

    place = bytes.find(byte) else panic("the alphabet was chosen to have this byte")
    push_number(edit bits, place, alphabet.width)
  }

  bits.push(true)
  bits
}

// Returns none if the bits don't spell an inscription.
pub fn from_bits(bits: [Bool]) -> Inscription? {
  // Words always read back from their bits.
  claim every words: Inscription {
    if spells(bits, words) { result == words }
  }

  claim if result is some(words) { spells(bits, words) }

  end = try bits.find_last_where(bit => bit)
  if end < header_width { return none }
  alphabet = try Alphabet.all.get(number_of(bits[..header_width]))
  body = bits[header_width..end]
  if body.size % alphabet.width != 0 { return none }

  bytes = alphabet.bytes()
  var spelled = List<u8>()
  for character in body.chunks(alphabet.width) { spelled.push(bytes[number_of(character)]) }
  prove spelled.size * alphabet.width == body.size
  prove every at in 0..spelled.size { bytes.get(place_of(bits, alphabet.width, at)) == spelled[at] }
  prove every words: Inscription {
    if spells(bits, words) { spelled.size == words.size and spelled == words.bytes }
  }

  Inscription.of(try spelled.into_text())
}

fn can_spell(alphabet: [u8], text: [u8]) -> Bool {
  claim result == every byte in text { alphabet.has(byte) }

  text.all(byte => alphabet.has(byte))
}

fn push_number(edit bits: List<Bool>, number: Int, width: Int) {
  proved require 0 <= width <= 8, 0 <= number < 1 << width
  claim bits.size == old bits.size + width and bits[..old bits.size] == old bits
  claim value_of(bits[old bits.size..]) == number

  for place in reverse 0..width {
    invariant bits.size == old bits.size + width - place and bits[..old bits.size] == old bits
    invariant value_of(bits[old bits.size..]) == number >> place

    bits.push(((number >> place) & 1) == 1)
  }
}

fn number_of(bits: [Bool]) -> Int {
  proved require bits.size <= 8
  claim result == value_of(bits) and result < 1 << bits.size

  var number = 0
  for bit in bits { number = number * 2 + Int(bit) }

  number
}
