// Why a codeword has room for exactly its message.
part of parity

spec fn is_parity_symbol(code: Code, symbol: Int) -> Bool {
  whole = code.size / code.width
  0 <= symbol < whole and (symbol * code.parity_symbols) % whole < code.parity_symbols
}

spec fn parity_symbols_before(code: Code, end: Int) -> Int {
  if end <= 0 { return 0 }
  parity_symbols_before(code, end - 1) + Int(is_parity_symbol(code, end - 1))
}

// How many of the bits before `end` aren't parity.
spec fn message_bits(code: Code, end: Int) -> Int {
  claim result >= 0

  if end <= 0 { return 0 }
  message_bits(code, end - 1) + Int(not is_parity_symbol(code, (end - 1) / code.width))
}

spec fn message_in(code: Code, word: [Bool], end: Int) -> [Bool] {
  require end <= word.size

  if end <= 0 { return [] }
  earlier = message_in(code, word, end - 1)
  if is_parity_symbol(code, (end - 1) / code.width) { earlier } else { earlier + [word[end - 1]] }
}

// The bits so far have the message, and gaps for the parity.
spec fn is_laid_out(code: Code, bits: [Bool?], message: [Bool]) -> Bool {
  every at in 0..bits.size {
    if is_parity_symbol(code, at / code.width) {
      bits[at] is none
    } else {
      bits[at] is not none and bits[at] == message.get(message_bits(code, at))
    }
  }
}

proof fn message_bits_grow(code: Code, earlier: Int, later: Int) {
  require earlier <= later

  claim message_bits(code, earlier) <= message_bits(code, later)
}

proof fn message_is_kept(code: Code, bits: [Bool?], message: [Bool], word: [Bool], end: Int) {
  require is_laid_out(code, bits, message), agrees(bits, word), 0 <= end <= bits.size

  claim message_bits(code, end) <= message.size
  claim message_in(code, word, end) == message[..message_bits(code, end)]

  if end > 0 { message_is_kept(code, bits, message, word, end - 1) }
}

// A symbol is parity whenever the running share of the parity has just passed a whole number.
proof fn parity_is_spread(code: Code, end: Int) {
  require 0 <= end <= code.size / code.width

  spec whole = code.size / code.width
  spec count = parity_symbols_before(code, end)
  spec share = code.parity_symbols
  claim if share == 0 { count == 0 } else { 0 <= (end - 1) * share - (count - 1) * whole < whole }

  if end == 0 { return }
  parity_is_spread(code, end - 1)
}

proof fn bits_by_symbols(code: Code, symbol: Int, places: Int) {
  require symbol >= 0, 0 <= places <= code.width
  decreases (symbol, places)

  claim message_bits(code, symbol * code.width + places)
    == (symbol - parity_symbols_before(code, symbol)) * code.width
      + (if is_parity_symbol(code, symbol) { 0 } else { places })

  if places > 0 {
    bits_by_symbols(code, symbol, places - 1)
  } else if symbol > 0 {
    bits_by_symbols(code, symbol - 1, code.width)
  }
}

proof fn all_message_bits(code: Code) {
  claim message_bits(code, code.size) == code.size - code.parity_symbols * code.width

  whole = code.size / code.width
  parity_is_spread(code, whole)
  bits_by_symbols(code, whole, code.size % code.width)
}

proof fn only_parity_is_unknown(code: Code, bits: [Bool?], message: [Bool]) {
  require bits.size == code.size, is_laid_out(code, bits, message)

  claim symbols_lost(bits, code.width) <= code.parity_symbols

  whole = code.size / code.width
  parity_is_spread(code, whole)
  lost_symbols_are_parity(code, bits, message, code.size.ceil_div(code.width))
}

proof fn lost_symbols_are_parity(code: Code, bits: [Bool?], message: [Bool], end: Int) {
  require is_laid_out(code, bits, message), end >= 0

  claim range_list(0, end).count(symbol => is_lost(bits, code.width, symbol))
    <= parity_symbols_before(code, end)

  if end == 0 { return }
  lost_symbols_are_parity(code, bits, message, end - 1)
}
