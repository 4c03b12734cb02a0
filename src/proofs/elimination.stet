// Why Gaussian elimination finds the one codeword that has the known bits. A set of bits to flip is
// written here as a list with an item for each bit of the code.
part of parity

spec fn flags(set: BitSet, size: Int) -> [Bool] {
  opaque

  require 0 <= size <= max_width << max_width
  claim result.size == size and every at in 0..size { result[at] == set.has(at) }

  range_list(0, size).map(at => set.has(at))
}

spec fn difference(one: [Bool], other: [Bool]) -> [Bool] {
  opaque

  require one.size == other.size
  claim result.size == one.size and every at in 0..one.size { result[at] == (one[at] != other[at]) }

  range_list(0, one.size).map(at => one[at] != other[at])
}

spec fn is_within(flips: [Bool], allowed: [Bool]) -> Bool {
  flips.size == allowed.size and every at in 0..flips.size { allowed[at] or not flips[at] }
}

spec fn has_a_one(flips: [Bool]) -> Bool {
  any at in 0..flips.size { flips[at] }
}

// Each sum gives an equation for each of its bits.
spec fn is_equation(code: Code, equation: Int) -> Bool {
  0 <= equation < code.parity_symbols * code.width
}

spec fn has_place(number: u16, place: Int) -> Bool {
  0 <= place < 16 and (number >> place) & 1 == 1
}

// Flipping these bits changes the equation.
spec fn upsets(code: Code, flips: [Bool], equation: Int) -> Bool {
  opaque

  claim if result { is_equation(code, equation) }

  is_equation(code, equation)
    and has_place(
      sum_of_bits(flips, code.width, equation / code.width, code.size),
      equation % code.width,
    )
}

// Flipping this one bit does.
spec fn changes(code: Code, at: Int, equation: Int) -> Bool {
  opaque

  claim if result { is_equation(code, equation) }

  at >= 0
    and is_equation(code, equation)
    and has_place(term_of(at, code.width, equation / code.width), equation % code.width)
}

spec fn is_effect(code: Code, flips: [Bool], effect: BitSet) -> Bool {
  every equation: Int { effect.has(equation) == upsets(code, flips, equation) }
}

spec fn is_in_range(code: Code, effect: BitSet) -> Bool {
  every equation: Int {
    if effect.has(equation) { is_equation(code, equation) }
  }
}

proof fn equation_of(code: Code, at: Int, sum: Int, place: Int) {
  require at >= 0, 0 <= sum < code.parity_symbols, 0 <= place < code.width

  claim changes(code, at, sum * code.width + place)
    == has_place(term_of(at, code.width, sum), place)
}

proof fn sums_add(one: [Bool], other: [Bool], both: [Bool], width: Width, sum: Int, count: Int) {
  require count <= both.size, one.size == both.size, other.size == both.size
  require every at in 0..both.size { both[at] == (one[at] != other[at]) }

  claim sum_of_bits(both, width, sum, count)
    == sum_of_bits(one, width, sum, count) ^ sum_of_bits(other, width, sum, count)

  if count <= 0 { return }
  sums_add(one, other, both, width, sum, count - 1)
  term = term_of(count - 1, width, sum)
  sums_regroup(
    sum_of_bits(one, width, sum, count - 1),
    if one[count - 1] { term } else { 0 },
    sum_of_bits(other, width, sum, count - 1),
    if other[count - 1] { term } else { 0 },
  )
}

proof fn places_add(one: u16, other: u16, place: Int) {
  claim has_place(one ^ other, place) == (has_place(one, place) != has_place(other, place)) by bits
}

proof fn upsets_add(code: Code, one: [Bool], other: [Bool], both: [Bool]) {
  require one.size == code.size, other.size == code.size, both.size == code.size
  require every at in 0..code.size { both[at] == (one[at] != other[at]) }

  claim every equation: Int {
    upsets(code, both, equation) == (upsets(code, one, equation) != upsets(code, other, equation))
  } by {
    sum = equation / code.width
    sums_add(one, other, both, code.width, sum, code.size)
    places_add(
      sum_of_bits(one, code.width, sum, code.size),
      sum_of_bits(other, code.width, sum, code.size),
      equation % code.width,
    )
  }
}

proof fn zeros_upset_nothing(code: Code, flips: [Bool]) {
  require flips.size == code.size, not has_a_one(flips)

  claim every equation: Int { not upsets(code, flips, equation) }

  upsets_add(code, flips, flips, flips)
}

proof fn sum_of_one_bit(flips: [Bool], width: Width, sum: Int, bit: Int, count: Int) {
  require 0 <= bit < flips.size, count <= flips.size
  require every at in 0..flips.size { flips[at] == (at == bit) }

  claim sum_of_bits(flips, width, sum, count)
    == if bit < count { term_of(bit, width, sum) } else { 0 }
}

proof fn one_bit_upsets(code: Code, flips: [Bool], bit: Int) {
  require flips.size == code.size, 0 <= bit < code.size
  require every at in 0..code.size { flips[at] == (at == bit) }

  claim every equation: Int {
    upsets(code, flips, equation) == changes(code, bit, equation)
  } by {
    sum_of_one_bit(flips, code.width, equation / code.width, bit, code.size)
  }
}

proof fn sum_is_zero(code: Code, flips: [Bool], sum: Int) {
  require 0 <= sum < code.parity_symbols, every equation: Int { not upsets(code, flips, equation) }

  claim sum_of_bits(flips, code.width, sum, code.size) == 0

  total = sum_of_bits(flips, code.width, sum, code.size)
  prove every place in 0..code.width { not has_place(total, place) } by {
    equation = sum * code.width + place
    prove not upsets(code, flips, equation)
  }
}

proof fn codewords_upset_nothing(code: Code, flips: [Bool]) {
  require flips.size == code.size

  claim code.is_codeword(flips) == every equation: Int { not upsets(code, flips, equation) }

  if every equation: Int { not upsets(code, flips, equation) } {
    prove every sum in 0..code.parity_symbols {
      sum_of_bits(flips, code.width, sum, code.size) == 0
    } by {
      sum_is_zero(code, flips, sum)
    }
  }
}

// `first` is the first equation that these flips change.
spec fn upsets_first(code: Code, flips: [Bool], first: Int) -> Bool {
  upsets(code, flips, first) and every equation in 0..first { not upsets(code, flips, equation) }
}

spec fn is_kept_under(code: Code, is_added: [Bool], kept: Combination, first: Int) -> Bool {
  flips = flags(kept.bits, code.size)
  is_within(flips, is_added)
    and is_effect(code, flips, kept.effect)
    and upsets_first(code, flips, first)
}

spec fn is_caught(code: Code, slots: [Combination?], flips: [Bool]) -> Bool {
  any first in 0..slots.size {
    slots[first] is not none and upsets_first(code, flips, first)
  }
}

// Only added bits were flipped, and the effect was changed to match.
spec fn is_reduced_from(
  code: Code,
  is_added: [Bool],
  rest: Combination,
  start: Combination,
) -> Bool {
  is_added.size == code.size
    and (every at in 0..code.size { is_added[at] or rest.bits.has(at) == start.bits.has(at) })
    and is_in_range(code, rest.effect)
    and every equation: Int {
      (rest.effect.has(equation) != upsets(code, flags(rest.bits, code.size), equation))
        == (start.effect.has(equation) != upsets(code, flags(start.bits, code.size), equation))
    }
}

spec fn hides_a_codeword(code: Code, allowed: [Bool]) -> Bool {
  any flips: List<Bool> {
    is_within(flips, allowed) and has_a_one(flips) and code.is_codeword(flips)
  }
}

spec fn catches_all(code: Code, slots: [Combination?], is_added: [Bool]) -> Bool {
  every flips: List<Bool> {
    if is_within(flips, is_added) and has_a_one(flips) { is_caught(code, slots, flips) }
  }
}

// Flips that have the new bit are the new combination and some older flips. Those two begin at
// different equations, so the earlier one isn't canceled.
proof fn still_caught(
  code: Code,
  slots: [Combination?],
  is_added: [Bool],
  bit: Int,
  rest: Combination,
  first: Int,
) {
  require is_added.size == code.size, 0 <= bit < code.size, 0 <= first < slots.size
  require catches_all(code, slots, is_added), slots[first] is none, rest.bits.has(bit)
  require is_kept_under(code, is_added.with_item_at(bit, true), rest, first)

  claim every flips: List<Bool> {
    if is_within(flips, is_added.with_item_at(bit, true)) and has_a_one(flips) {
      is_caught(code, slots.with_item_at(first, some(rest)), flips)
    }
  } by {
    newest = flags(rest.bits, code.size)
    older = difference(flips, newest)
    upsets_add(code, older, newest, flips)

    // The older flips were caught already, at an equation that isn't the new combination's.
    if flips[bit] and has_a_one(older) {
      prove is_within(older, is_added)
      prove is_caught(code, slots, older)
    }
  }
}

// The bits before `end` that are known to be 1.
spec fn known_ones(bits: [Bool?], end: Int) -> [Bool] {
  opaque

  claim result.size == bits.size
  claim every at in 0..bits.size { result[at] == (at < end and bits[at] == true) }

  range_list(0, bits.size).map(at => at < end and bits[at] == true)
}

// The 1s that a word has where the bits are unknown.
spec fn gap_ones(bits: [Bool?], word: [Bool]) -> [Bool] {
  opaque

  require word.size == bits.size
  claim result.size == bits.size
  claim every at in 0..bits.size { result[at] == (bits[at] is none and word[at]) }

  range_list(0, bits.size).map(at => bits[at] is none and word[at])
}

spec fn holds_the_gaps(is_added: [Bool], bits: [Bool?], end: Int) -> Bool {
  is_added.size == bits.size
    and every at in 0..bits.size { is_added[at] == (at < end and bits[at] is none) }
}

proof fn one_more_known(code: Code, bits: [Bool?], at: Int) {
  require bits.size == code.size, 0 <= at < bits.size

  claim every equation: Int {
    upsets(code, known_ones(bits, at + 1), equation)
      == (upsets(code, known_ones(bits, at), equation)
        != (bits[at] == true and changes(code, at, equation)))
  }

  added = difference(known_ones(bits, at), known_ones(bits, at + 1))
  upsets_add(code, known_ones(bits, at), added, known_ones(bits, at + 1))
  if bits[at] == true { one_bit_upsets(code, added, at) } else { zeros_upset_nothing(code, added) }
}

proof fn gaps_cancel_the_rest(code: Code, bits: [Bool?], word: [Bool], known_effect: BitSet) {
  require bits.size == code.size, agrees(bits, word)
  require is_effect(code, known_ones(bits, bits.size), known_effect)

  claim code.is_codeword(word) == is_effect(code, gap_ones(bits, word), known_effect)

  upsets_add(code, known_ones(bits, bits.size), gap_ones(bits, word), word)
  codewords_upset_nothing(code, word)
}

proof fn gaps_hide_nothing(code: Code, bits: [Bool?]) {
  require bits.size == code.size

  claim every flips: List<Bool> {
    if symbols_lost(bits, code.width) <= code.parity_symbols
        and code.is_codeword(flips)
        and (every at in 0..code.size {
          if flips[at] { bits[at] is none }
        }) {
      not has_a_one(flips)
    }
  } by {
    none_hides_in_gaps(code, bits, flips)
  }
}
