// The parity that fills gaps: a Reed-Solomon code, solved one bit at a time.
//
// The bits are cut into symbols, lowest bit first, and the last symbol may be short. Symbols are
// numbers in the finite field of their width, and symbol i stands at that field's number i. The
// bits are a codeword if the sum of symbol × i^j is 0 for each j below the count of parity symbols.
// Any that many symbols can then be worked out from the rest.
//
// Each of those sums is also a set of equations on single bits, and it's those that are solved. A
// gap seldom takes the whole of a symbol, so this often mends more than the code promises, and the
// equations that are left over check the bits that were read.
import bitset { BitSet }

part proofs/field, proofs/distance, proofs/elimination, proofs/message, proofs/checks

const max_width = 10

// An irreducible polynomial for each symbol width, from 1 up.
const field_polynomials = [0x3, 0x7, 0xb, 0x13, 0x25, 0x43, 0x83, 0x11d, 0x211, 0x409]

pub type BitCount = Int where 1 <= it <= max_width << max_width

pub type Width = Int where 1 <= it <= max_width

pub type Code {
  pub readonly size: BitCount,
  pub readonly width: Width,
  pub readonly parity_symbols: Size,
}
  // The field has a number for each symbol.
  claim @size <= @width << @width
  claim @width == symbol_width(@size)
  claim @parity_symbols * @width <= @size

// `spare_checks` counts the equations that weren't needed, all of which held.
pub data Filled { bits: List<Bool>, spare_checks: Int }

// An even number of these bits are 1, in each codeword with at least this many parity symbols.
pub data Check { bits: List<Size>, parity_symbols: Size }

pub type Unsolved = too_few_bits | contradiction

// Every one of the code's sums is 0.
pub spec fn Code.is_codeword(self, bits: [Bool]) -> Bool {
  bits.size == @size
    and every sum in 0..@parity_symbols { sum_of_bits(bits, @width, sum, @size) == 0 }
}

// No bit that's known differs from the codeword.
pub spec fn agrees(bits: [Bool?], codeword: [Bool]) -> Bool {
  bits.size == codeword.size and every at in 0..bits.size { bits[at] != some(not codeword[at]) }
}

// The check needs only bits that are known, and every codeword that it's meant for passes it.
pub spec fn is_check_on(check: Check, bits: [Bool?]) -> Bool {
  (every at in check.bits { bits.get(at) is some(some(_)) }) and every code: Code {
    every codeword: List<Bool> {
      if code.size == bits.size
          and code.parity_symbols >= check.parity_symbols
          and code.is_codeword(codeword) {
        check.bits.count(at => codeword.get(at) == true) % 2 == 0
      }
    }
  }
}

// How many symbols have a bit that's unknown.
pub spec fn symbols_lost(bits: [Bool?], width: Width) -> Int {
  range_list(0, bits.size.ceil_div(width)).count(symbol => is_lost(bits, width, symbol))
}

pub spec fn is_lost(bits: [Bool?], width: Width, symbol: Int) -> Bool {
  any at in symbol * width..symbol * width + width { 0 <= at < bits.size and bits[at] is none }
}

// The unknown bits are no more than the equations, and no codeword has all of its 1s among them.
pub spec fn Code.is_solvable(self, bits: [Bool?]) -> Bool {
  bits.size == @size
    and bits.count(bit => bit is none) <= @parity_size()
    and not hides_a_codeword(self, bits.map(bit => bit is none))
}

pub proof fn more_bits_stay_solvable(code: Code, fewer: [Bool?], more: [Bool?]) {
  require code.is_solvable(fewer), more.size == fewer.size
  require every at in 0..more.size { fewer[at] is none or more[at] is not none }

  claim code.is_solvable(more)
}

// The narrowest symbols whose field has a number for each of them.
pub fn symbol_width(size: BitCount) -> Width {
  claim size <= result << result

  var width = 1
  while size > width << width { width += 1 }
  width
}

// A code of `size` bits that survives the loss of any `parity_symbols` of its symbols. Returns none
// if it doesn't have that many whole ones.
pub fn Code.of(size: BitCount, parity_symbols: Size) -> Code? {
  claim if result is some(code) {
    code.size == size and code.parity_symbols == parity_symbols and code.width == symbol_width(size)
  }

  width = symbol_width(size)
  if parity_symbols > size / width { return none }
  Code { size, width, parity_symbols }
}

pub fn Code.message_size(self) -> Int { @size - @parity_size() }

pub fn Code.parity_size(self) -> Int { @parity_symbols * @width }

// The parity is spread evenly among the whole symbols.
fn Code.is_parity(self, at: Int) -> Bool {
  proved require 0 <= at < @size
  claim result == is_parity_symbol(self, at / @width)

  whole_symbols = @size / @width
  symbol = at / @width
  symbol < whole_symbols and (symbol * @parity_symbols) % whole_symbols < @parity_symbols
}

// The bits that aren't parity, in order.
pub spec fn Code.message_of(self, codeword: [Bool]) -> [Bool] {
  require codeword.size == @size

  message_in(self, codeword, @size)
}

pub fn Code.encode(self, message: [Bool]) -> List<Bool> {
  require message.size == @message_size()
  claim @is_codeword(result) and @message_of(result) == message
  claim never panics

  var bits = List<Bool?>(), next = 0
  for at in 0..@size {
    invariant bits.size == at and next == message_bits(self, at)
    invariant is_laid_out(self, bits, message) and bits.count(bit => bit is none) == at - next

    proof all_message_bits(self)
    proof message_bits_grow(self, at + 1, @size)
    if @is_parity(at) {
      bits.push(none)
    } else {
      bits.push(message[next])
      next += 1
    }
  }

  proof all_message_bits(self)
  proof only_parity_is_unknown(self, bits, message)
  filled = @fill(bits) catch _ {
    panic("the parity can always be worked out from the message")
  }

  proof message_is_kept(self, bits, message, filled.bits, @size)
  filled.bits
}

pub fn Code.message(self, codeword: [Bool]) -> List<Bool> {
  proved require codeword.size == @size
  claim result == @message_of(codeword)

  var message = List<Bool>()
  for at, bit in codeword {
    if not @is_parity(at) { message.push(bit) }
  }

  message
}

// Returns the codeword that has the given bits. Fails unless there's exactly one.
pub fn Code.fill(self, bits: [Bool?]) -> Filled {
  require bits.size == @size
  claim if succeeds { @is_codeword(result.bits) and agrees(bits, result.bits) }

  claim if succeeds {
    result.spare_checks == @parity_size() - bits.count(bit => bit is none)
  }

  // It never picks one codeword of several, or misses the one that there is.
  claim every codeword: List<Bool> {
    if @is_codeword(codeword) and agrees(bits, codeword) {
      (succeeds and result.bits == codeword) or fails :too_few_bits
    }
  }

  // The loss of as many symbols as there is parity always leaves enough.
  claim if symbols_lost(bits, @width) <= @parity_symbols { never fails :too_few_bits }

  claim if @is_solvable(bits) { never fails :too_few_bits } else { fails }

  // It takes a spare check to find a contradiction.
  claim if bits.count(bit => bit is none) == @parity_size() { never fails :contradiction }

  proof few_symbols_have_few_bits(bits, @width)
  spare_checks = @parity_size() - bits.count(bit => bit is none)
  if spare_checks < 0 { fail Unsolved.too_few_bits }

  var unknowns = Basis.new(self), known_effect = BitSet.new()
  proof zeros_upset_nothing(self, known_ones(bits, 0))
  for at, bit in bits {
    invariant unknowns.code == self and holds_the_gaps(unknowns.is_added, bits, at)
    invariant is_effect(self, known_ones(bits, at), known_effect)
    invariant unknowns.is_added.count(added => added) == bits[..at].count(bit => bit is none)

    proof one_more_known(self, bits, at)
    match bit {
      none => if not unknowns.add(at, @effect(at)) {
        proof gaps_hide_nothing(self, bits)
        fail Unsolved.too_few_bits
      }
      some(is_set) => if is_set { known_effect.toggle_all(@effect(at)) }
    }
  }

  prove every flips: List<Bool> {
    if is_within(flips, bits.map(bit => bit is none)) and has_a_one(flips) {
      not @is_codeword(flips)
    }
  } by {
    prove is_within(flips, unknowns.is_added)
    codewords_upset_nothing(self, flips)
  }

  // A codeword's 1s in the gaps have to cancel the effect of those that are known.
  prove every codeword: List<Bool> {
    if @is_codeword(codeword) and agrees(bits, codeword) {
      is_within(gap_ones(bits, codeword), unknowns.is_added)
        and is_effect(self, gap_ones(bits, codeword), known_effect)
    }
  }

  spec wanted = known_effect
  ones = unknowns.bits_with_effect(known_effect) else fail Unsolved.contradiction
  filled = List.filled_by(@size, at => bits[at] else ones.has(at))
  proof gaps_cancel_the_rest(self, bits, filled, wanted)
  prove gap_ones(bits, filled) == flags(ones, @size)
  Filled { bits: filled, spare_checks }
}

// The checks that can be made on the known bits alone, in every code of their size.
//
// More parity only adds equations, so one elimination serves all of those codes. Each equation is
// either spent on an unknown bit, or is left with none and becomes a check.
pub fn checks_on(bits: [Bool?]) -> List<Check> {
  claim every check in result { is_check_on(check, bits) }

  size = BitCount.of(bits.size) else return []
  width = symbol_width(size)
  strongest = Code { size, width, parity_symbols: size / width }
  positions = List.filled_by(size, at => Size(at))
  effects = positions.map(at => strongest.effect(at))

  var spent = List<(Int, BitSet)>(), checks = List<Check>()
  for equation in 0..strongest.parity_size() {
    invariant every each in spent { is_always_even(each.1, size, equation / width + 1) }
    invariant every check in checks { is_check_on(check, bits) }

    parity_symbols = equation / width + 1
    var terms = BitSet.of(positions.filter(at => effects[at].has(equation)))
    proof equation_is_even(strongest, equation, terms)
    for (unknown, earlier) in spent {
      invariant is_always_even(terms, size, parity_symbols)

      if not terms.has(unknown) { continue }
      spec before = terms
      terms.toggle_all(earlier)
      proof evens_add(before, earlier, terms, size, parity_symbols)
    }

    left = positions.filter(at => terms.has(at))
    if left.first_where(at => bits[at] is none) is some(unknown) {
      spent.push((unknown, terms))
    } else {
      prove every codeword: List<Bool> {
        (left.count(at => codeword.get(at) == true) % 2 == 1) == is_odd(terms, codeword, size)
      } by {
        odd_by_counting(terms, codeword, positions)
      }

      checks.push(Check { bits: left, parity_symbols })
    }
  }

  checks
}

// The equations that change when one bit is flipped.
fn Code.effect(self, at: Int) -> BitSet {
  proved require 0 <= at < @size
  claim every equation: Int { result.has(equation) == changes(self, at, equation) }

  var equations = BitSet.new(), term = 1 << (at % @width)
  for sum in 0..@parity_symbols {
    invariant term == term_of(at, @width, sum) and term < 1 << @width

    for place in 0..@width {
      invariant every equation: Int {
        equations.has(equation) == (equation < sum * @width + place and changes(self, at, equation))
      }

      proof equation_of(self, at, sum, place)
      if ((term >> place) & 1) == 1 { equations.add(sum * @width + place) }
    }

    term = field_product(term, at / @width, @width)
  }

  equations
}

fn field_product(left: Int, right: Int, width: Width) -> Int {
  proved require 0 <= left < 1 << width, 0 <= right < 1 << width
  claim result == times(u16(left), u16(right), width)

  polynomial = field_polynomials[width - 1]
  var product = 0
  for place in reverse 0..width {
    invariant product == times(u16(left), u16(right) >> place, width)

    proof times_by_halves(u16(left), u16(right) >> place, width)
    product = (product << 1) ^ (polynomial * (product >> (width - 1)))
    product ^= left * ((right >> place) & 1)
  }

  product
}

// Flipping all of `bits` changes exactly the equations in `effect`.
data Combination { bits: BitSet, effect: BitSet }

// Gaussian elimination. Each combination is kept under the first equation that it changes.
// Only proofs see which code it's for, and which of that code's bits have been added.
type Basis {
  by_first_equation: List<Combination?>,
  code: ProofOnly<Code>,
  is_added: ProofOnly<List<Bool>>,
}
  claim @by_first_equation.size == @code.parity_symbols * @code.width
    and @is_added.size == @code.size
  claim every first, slot in @by_first_equation {
    if slot is some(kept) { is_kept_under(@code, @is_added, kept, first) }
  }
  claim @by_first_equation.count(slot => slot is not none) == @is_added.count(added => added)
  // Flipping any of the bits that were added first changes an equation that has a combination.
  claim every flips: List<Bool> {
    if is_within(flips, @is_added) and has_a_one(flips) {
      is_caught(@code, @by_first_equation, flips)
    }
  }

fn Basis.new(code: Code) -> Basis {
  claim result.code == code and not has_a_one(result.is_added)

  Basis {
    by_first_equation: List.filled_by(code.parity_size(), _ => none),
    code: proof_only(code),
    is_added: proof_only(range_list(0, code.size).map(_ => false)),
  }
}

// Returns false if earlier bits can have the same effect, so that no equation tells them apart.
fn Basis.add(edit self, bit: Size, take effect: BitSet) -> Bool {
  proved require bit < @is_added.size and not @is_added[bit]
  proved require every equation: Int { effect.has(equation) == changes(@code, bit, equation) }
  claim @code == old @code
  claim if result { @is_added == (old @is_added).with_item_at(bit, true) }
  claim if not result {
    hides_a_codeword(@code, (old @is_added).with_item_at(bit, true))
  }

  start = Combination { bits: BitSet.of([bit]), effect }
  proof one_bit_upsets(@code, flags(start.bits, @code.size), bit)
  rest = @reduced(start)
  spec flips = flags(rest.bits, @code.size)
  spec now_added = @is_added.with_item_at(bit, true)
  proof codewords_upset_nothing(@code, flips)
  first = rest.effect.first_from(0) else return false
  proof still_caught(@code, @by_first_equation, @is_added, bit, rest, first)
  @by_first_equation[first] = rest
  @is_added = proof_only(now_added)
  true
}

fn Basis.bits_with_effect(self, take effect: BitSet) -> BitSet? {
  proved require is_in_range(@code, effect)
  claim if result is some(found) {
    is_within(flags(found, @code.size), @is_added)
      and is_effect(@code, flags(found, @code.size), old effect)
  }

  // If any of the added bits have that effect, they're the ones that are returned.
  claim every flips: List<Bool> {
    if is_within(flips, @is_added) and is_effect(@code, flips, old effect) {
      result is some(found) and flags(found, @code.size) == flips
    }
  }

  // With a bit for each equation, every effect can be had.
  claim if @is_added.count(added => added) == @by_first_equation.size { result is not none }

  start = Combination { bits: BitSet.new(), effect }
  proof zeros_upset_nothing(@code, flags(start.bits, @code.size))
  rest = @reduced(start)
  spec ones = flags(rest.bits, @code.size)
  prove is_within(ones, @is_added)
  prove every flips: List<Bool> {
    if is_within(flips, @is_added) and is_effect(@code, flips, old effect) {
      rest.effect.first_from(0) is none and ones == flips
    }
  } by {
    upsets_add(@code, flips, ones, difference(flips, ones))
  }

  if rest.effect.first_from(0) is none { rest.bits } else { none }
}

// Cancels the first equation that's changed, for as long as the basis has a way to.
fn Basis.reduced(self, take start: Combination) -> Combination {
  proved require is_in_range(@code, start.effect)
  claim is_reduced_from(@code, @is_added, result, old start)
  claim if result.effect.first_from(0) is some(first) { @by_first_equation[first] is none }

  var rest = start, from = 0
  loop {
    invariant is_reduced_from(@code, @is_added, rest, old start)
    invariant from >= 0 and every equation in 0..from { not rest.effect.has(equation) }

    decreases @by_first_equation.size - (rest.effect.first_from(0) else @by_first_equation.size)

    from = rest.effect.first_from(from) else return rest
    some(other) = @by_first_equation[from] else return rest
    spec before = flags(rest.bits, @code.size)
    rest.bits.toggle_all(other.bits)
    rest.effect.toggle_all(other.effect)
    proof upsets_add(@code, before, flags(other.bits, @code.size), flags(rest.bits, @code.size))
  }
}
