// Why every codeword passes the checks that are made by adding its code's equations together.
part of parity

// An odd number of the first `count` bits are 1s that are among the terms.
spec fn is_odd(terms: BitSet, bits: [Bool], count: Int) -> Bool {
  if count <= 0 { return false }
  is_odd(terms, bits, count - 1) != (terms.has(count - 1) and bits.get(count - 1) == true)
}

spec fn is_always_even(terms: BitSet, size: Int, parity_symbols: Int) -> Bool {
  every code: Code {
    every codeword: List<Bool> {
      if code.size == size
          and code.parity_symbols >= parity_symbols
          and code.is_codeword(codeword) {
        not is_odd(terms, codeword, size)
      }
    }
  }
}

proof fn equation_is_even(strongest: Code, equation: Int, terms: BitSet) {
  require is_equation(strongest, equation)
  require every at in 0..strongest.size { terms.has(at) == changes(strongest, at, equation) }

  claim is_always_even(terms, strongest.size, equation / strongest.width + 1)

  prove every bits: List<Bool> {
    is_odd(terms, bits, strongest.size) == has_place(
      sum_of_bits(bits, strongest.width, equation / strongest.width, strongest.size),
      equation % strongest.width,
    )
  } by {
    odd_by_summing(strongest, equation, terms, bits, strongest.size)
  }
}

proof fn odd_by_summing(code: Code, equation: Int, terms: BitSet, bits: [Bool], count: Int) {
  require is_equation(code, equation)
  require every at in 0..count { terms.has(at) == changes(code, at, equation) }

  spec sum = equation / code.width
  spec place = equation % code.width
  claim is_odd(terms, bits, count) == has_place(sum_of_bits(bits, code.width, sum, count), place)

  if count <= 0 { return }
  odd_by_summing(code, equation, terms, bits, count - 1)
  places_add(
    sum_of_bits(bits, code.width, sum, count - 1),
    term_of(count - 1, code.width, sum),
    place,
  )
}

proof fn evens_add(one: BitSet, other: BitSet, both: BitSet, size: Int, parity_symbols: Int) {
  require is_always_even(one, size, parity_symbols), is_always_even(other, size, parity_symbols)
  require every at in 0..size { both.has(at) == (one.has(at) != other.has(at)) }

  claim is_always_even(both, size, parity_symbols)

  prove every bits: List<Bool> {
    is_odd(both, bits, size) == (is_odd(one, bits, size) != is_odd(other, bits, size))
  } by {
    odds_add(one, other, both, bits, size)
  }
}

proof fn odds_add(one: BitSet, other: BitSet, both: BitSet, bits: [Bool], count: Int) {
  require every at in 0..count { both.has(at) == (one.has(at) != other.has(at)) }

  claim is_odd(both, bits, count) == (is_odd(one, bits, count) != is_odd(other, bits, count))

  if count > 0 { odds_add(one, other, both, bits, count - 1) }
}

proof fn odd_by_counting(terms: BitSet, bits: [Bool], positions: [Size]) {
  require every at in 0..positions.size { positions[at] == at }

  claim (positions.filter(at => terms.has(at)).count(at => bits.get(at) == true) % 2 == 1)
    == is_odd(terms, bits, positions.size)

  if positions.size > 0 {
    odd_by_counting(terms, bits, positions[..positions.size - 1])
  }
}
