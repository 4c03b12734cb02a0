// Why the symbols of each width form a field.
part of parity

spec fn doubled(number: u16, width: Width) -> u16 {
  overflows = (number >> (width - 1)) & 1 == 1
  (number <<% 1) ^ (if overflows { u16(field_polynomials[width - 1]) } else { 0 })
}

spec fn times(left: u16, right: u16, width: Width) -> u16 {
  opaque

  claim if left < 1 << width { result < 1 << width } by bits

  var product: u16 = 0
  for place in reverse 0..max_width {
    product = doubled(product, width) ^ (if (right >> place) & 1 == 1 { left } else { 0 })
  }

  product
}

proof fn sums_regroup(first: u16, second: u16, third: u16, fourth: u16) {
  claim (first ^ second) ^ third == first ^ (second ^ third)
  claim (first ^ second) ^ (third ^ fourth) == (first ^ third) ^ (second ^ fourth)
}

proof fn times_zero(number: u16, width: Width) {
  claim times(0, number, width) == 0 and times(number, 0, width) == 0 by bits
}

proof fn times_by_halves(left: u16, right: u16, width: Width) {
  require right < 1 << width

  claim times(left, right, width)
    == doubled(times(left, right >> 1, width), width)
      ^ (if right & 1 == 1 { left } else { 0 }) by bits
}

proof fn times_adds_left(one: u16, other: u16, right: u16, width: Width) {
  claim times(one ^ other, right, width)
    == times(one, right, width) ^ times(other, right, width) by bits
}

proof fn times_adds_right(left: u16, one: u16, other: u16, width: Width) {
  claim times(left, one ^ other, width)
    == times(left, one, width) ^ times(left, other, width) by bits
}

// This is what would be false if a polynomial weren't irreducible.
proof fn product_is_not_zero(left: u16, right: u16, width: Width) {
  require 0 < left < 1 << width, 0 < right < 1 << width

  claim times(left, right, width) != 0 by bits
}

proof fn times_doubled(left: u16, right: u16, width: Width) {
  require left < 1 << width, right < 1 << width

  claim times(doubled(left, width), right, width)
    == doubled(times(left, right, width), width) by bits
}

proof fn factors_swap(number: u16, first: u16, second: u16, width: Width) {
  require number < 1 << width, first < 1 << width, second < 1 << width
  decreases second

  claim times(times(number, first, width), second, width)
    == times(times(number, second, width), first, width)

  times_zero(number, width)
  times_zero(first, width)
  times_zero(times(number, first, width), width)
  if second == 0 { return }

  half = times(number, second >> 1, width)
  factors_swap(number, first, second >> 1, width)
  times_by_halves(number, second, width)
  times_adds_left(doubled(half, width), if second & 1 == 1 { number } else { 0 }, first, width)
  times_doubled(half, first, width)
}
