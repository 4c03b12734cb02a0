// Why a codeword that isn't all 0s has a 1 in more symbols than there is parity. The difference of
// two codewords is one too, so no two can agree on all but that many symbols.
part of parity

// This is value × point^power.
spec fn scaled(value: u16, point: Int, power: Int, width: Width) -> u16 {
  claim if value < 1 << width { result < 1 << width }

  if power <= 0 { return value }
  times(scaled(value, point, power - 1, width), u16.wrap(point), width)
}

// What one bit adds to a sum, if it's set.
spec fn term_of(at: Int, width: Width, sum: Int) -> u16 {
  require at >= 0
  claim result < 1 << width

  scaled(u16(1) <<% (at % width), at / width, sum, width)
}

// One of the code's sums, over the first `count` bits.
spec fn sum_of_bits(bits: [Bool], width: Width, sum: Int, count: Int) -> u16 {
  claim result < 1 << width

  if count <= 0 { return 0 }
  earlier = sum_of_bits(bits, width, sum, count - 1)
  if bits.get(count - 1) == true { earlier ^ term_of(count - 1, width, sum) } else { earlier }
}

// The same, over the first `count` symbols.
spec fn sum_of_symbols(symbols: [u16], width: Width, sum: Int, count: Int) -> u16 {
  require count <= symbols.size

  if count <= 0 { return 0 }
  sum_of_symbols(symbols, width, sum, count - 1) ^ scaled(symbols[count - 1], count - 1, sum, width)
}

// The value of a symbol's lowest `places` bits.
spec fn symbol_value(bits: [Bool], width: Width, symbol: Int, places: Int) -> u16 {
  require 0 <= places <= width
  claim result < 1 << places
  claim (result != 0) == any at in symbol * width..symbol * width + places { bits.get(at) == true }

  if places == 0 { return 0 }
  lower = symbol_value(bits, width, symbol, places - 1)
  is_set = bits.get(symbol * width + places - 1) == true
  if is_set { lower ^ (u16(1) <<% (places - 1)) } else { lower }
}

proof fn scaled_zero(point: Int, power: Int, width: Width) {
  claim scaled(0, point, power, width) == 0

  times_zero(u16.wrap(point), width)
  if power > 0 { scaled_zero(point, power - 1, width) }
}

proof fn scaled_adds(one: u16, other: u16, point: Int, power: Int, width: Width) {
  claim scaled(one ^ other, point, power, width)
    == scaled(one, point, power, width) ^ scaled(other, point, power, width)

  if power <= 0 { return }
  scaled_adds(one, other, point, power - 1, width)
  times_adds_left(
    scaled(one, point, power - 1, width),
    scaled(other, point, power - 1, width),
    u16.wrap(point),
    width,
  )
}

proof fn scaled_times(value: u16, factor: u16, point: Int, power: Int, width: Width) {
  require value < 1 << width, factor < 1 << width, 0 <= point < 1 << width

  claim scaled(times(value, factor, width), point, power, width)
    == times(scaled(value, point, power, width), factor, width)

  if power <= 0 { return }
  scaled_times(value, factor, point, power - 1, width)
  factors_swap(scaled(value, point, power - 1, width), factor, u16.wrap(point), width)
}

proof fn symbol_adds_its_bits(bits: [Bool], width: Width, sum: Int, symbol: Int, places: Int) {
  require symbol >= 0, 0 <= places <= width

  claim sum_of_bits(bits, width, sum, symbol * width + places)
    == sum_of_bits(bits, width, sum, symbol * width)
      ^ scaled(symbol_value(bits, width, symbol, places), symbol, sum, width)

  scaled_zero(symbol, sum, width)
  if places == 0 { return }
  at = symbol * width + places - 1
  symbol_adds_its_bits(bits, width, sum, symbol, places - 1)
  lower = symbol_value(bits, width, symbol, places - 1)
  scaled_adds(lower, u16(1) <<% (places - 1), symbol, sum, width)
  earlier = sum_of_bits(bits, width, sum, symbol * width)
  sums_regroup(earlier, scaled(lower, symbol, sum, width), term_of(at, width, sum), 0)
}

proof fn sums_agree(bits: [Bool], symbols: [u16], width: Width, sum: Int, count: Int) {
  require 0 <= count <= symbols.size
  require every at in 0..symbols.size { symbols[at] == symbol_value(bits, width, at, width) }

  claim sum_of_symbols(symbols, width, sum, count) == sum_of_bits(bits, width, sum, count * width)

  if count == 0 { return }
  sums_agree(bits, symbols, width, sum, count - 1)
  symbol_adds_its_bits(bits, width, sum, count - 1, width)
}

proof fn sum_stops_at_the_end(bits: [Bool], width: Width, sum: Int, count: Int) {
  require count >= bits.size

  claim sum_of_bits(bits, width, sum, count) == sum_of_bits(bits, width, sum, bits.size)
}

spec fn fit_the_field(symbols: [u16], width: Width) -> Bool {
  symbols.size <= 1 << width and every at in 0..symbols.size { symbols[at] < 1 << width }
}

// Each symbol is multiplied by its distance from `point`, so the one that stands there becomes 0.
spec fn without_point(symbols: [u16], point: u16, width: Width) -> [u16] {
  opaque

  claim result.size == symbols.size
  claim every at in 0..symbols.size {
    result[at] == times(symbols[at], u16.wrap(at) ^ point, width)
  }

  range_list(0, symbols.size).map(at => times(symbols[at], u16.wrap(at) ^ point, width))
}

proof fn sum_without_point(symbols: [u16], point: u16, width: Width, sum: Int, count: Int) {
  require fit_the_field(symbols, width), point < 1 << width, sum >= 0, 0 <= count <= symbols.size

  claim sum_of_symbols(without_point(symbols, point, width), width, sum, count)
    == sum_of_symbols(symbols, width, sum + 1, count)
      ^ times(sum_of_symbols(symbols, width, sum, count), point, width)

  times_zero(point, width)
  if count == 0 { return }
  at = count - 1
  term = scaled(symbols[at], at, sum, width)
  sum_without_point(symbols, point, width, sum, at)
  scaled_times(symbols[at], u16.wrap(at) ^ point, at, sum, width)
  times_adds_right(term, u16.wrap(at), point, width)
  earlier = sum_of_symbols(symbols, width, sum, at)
  times_adds_left(earlier, term, point, width)
  sums_regroup(
    sum_of_symbols(symbols, width, sum + 1, at),
    times(earlier, point, width),
    times(term, u16.wrap(at), width),
    times(term, point, width),
  )
}

proof fn sum_of_one_symbol(symbols: [u16], width: Width, only: Int, count: Int) {
  require 0 <= only < symbols.size, 0 <= count <= symbols.size
  require every at in 0..symbols.size { at == only or symbols[at] == 0 }

  claim sum_of_symbols(symbols, width, 0, count) == if only < count { symbols[only] } else { 0 }
}

// Taking out a symbol that isn't 0 uses up one sum, until that symbol is left alone in a sum of 0.
proof fn few_symbols_are_zero(symbols: [u16], width: Width, sums: Int) {
  require fit_the_field(symbols, width)
  require range_list(0, symbols.size).count(at => symbols[at] != 0) <= sums
  require every sum in 0..sums { sum_of_symbols(symbols, width, sum, symbols.size) == 0 }
  decreases sums

  claim every at in 0..symbols.size { symbols[at] == 0 }

  some(chosen) = symbols.find_where(symbol => symbol != 0) else return
  point = u16(chosen)
  rest = without_point(symbols, point, width)
  places = range_list(0, symbols.size)
  times_zero(point, width)
  prove every at in 0..symbols.size { (rest[at] != 0) == (at != chosen and symbols[at] != 0) } by {
    distance_scales(symbols[at], u16(at), point, width)
  }

  count_differs_at(places, chosen, at => symbols[at] != 0, at => rest[at] != 0)
  prove every sum in 0..sums - 1 { sum_of_symbols(rest, width, sum, rest.size) == 0 } by {
    sum_without_point(symbols, point, width, sum, symbols.size)
  }

  few_symbols_are_zero(rest, width, sums - 1)
  sum_of_one_symbol(symbols, width, chosen, symbols.size)
}

proof fn distance_scales(value: u16, point: u16, other: u16, width: Width) {
  require value < 1 << width, point < 1 << width, other < 1 << width

  claim (times(value, point ^ other, width) != 0) == (value != 0 and point != other)

  times_zero(value, width)
  times_zero(point ^ other, width)
  if value != 0 and point != other { product_is_not_zero(value, point ^ other, width) }
}

// No codeword but 0 can hide in as few symbols as there is parity.
proof fn none_hides_in_gaps(code: Code, bits: [Bool?], hidden: [Bool]) {
  require bits.size == code.size, symbols_lost(bits, code.width) <= code.parity_symbols
  require code.is_codeword(hidden),
    every at in 0..code.size {
      if hidden[at] { bits[at] is none }
    }

  claim every at in 0..code.size { not hidden[at] }

  width = code.width
  count = bits.size.ceil_div(width)
  places = range_list(0, count)
  symbols = places.map(symbol => symbol_value(hidden, width, symbol, width))
  prove every sum in 0..code.parity_symbols { sum_of_symbols(symbols, width, sum, count) == 0 } by {
    sums_agree(hidden, symbols, width, sum, count)
    sum_stops_at_the_end(hidden, width, sum, count * width)
  }

  prove every at in 0..count {
    if symbols[at] != 0 { is_lost(bits, width, at) }
  }

  few_symbols_are_zero(symbols, width, code.parity_symbols)
  prove every at in 0..code.size { not hidden[at] } by { prove symbols[at / width] == 0 }
}

proof fn few_symbols_have_few_bits(bits: [Bool?], width: Width) {
  claim bits.count(bit => bit is none) <= symbols_lost(bits, width) * width

  gaps_in_first_symbols(bits, width, bits.size.ceil_div(width))
}

proof fn gaps_in_first_symbols(bits: [Bool?], width: Width, count: Int) {
  require count >= 0

  claim bits[..min(count * width, bits.size)].count(bit => bit is none)
    <= range_list(0, count).count(symbol => is_lost(bits, width, symbol)) * width

  if count == 0 { return }
  gaps_in_first_symbols(bits, width, count - 1)
  (start, end) = (min((count - 1) * width, bits.size), min(count * width, bits.size))
  prove bits[..end] == bits[..start] + bits[start..end]
  count_join(bits[..start], bits[start..end], bit => bit is none)
}
