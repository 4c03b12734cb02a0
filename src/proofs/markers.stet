// Why the markers tell every two places apart. Each lemma finds the step at which they differ.
part of markers

spec fn is_band_of(markers: [Mark?], grid: Grid) -> Bool {
  markers.size == grid.period * grid.blocks and every at in 0..markers.size {
    markers[at] == grid.marker(at / grid.period, at % grid.period)
  }
}

// The marker that's `step` marks on from an offset in a block.
spec fn ahead(grid: Grid, block: Int, offset: Int, step: Int) -> Mark? {
  require 0 <= block < grid.blocks, 0 <= offset < grid.period, 0 <= step < grid.period

  if offset + step < grid.period { return grid.marker(block, offset + step) }
  grid.marker(if block + 1 == grid.blocks { 0 } else { block + 1 }, offset + step - grid.period)
}

proof fn places_differ(grid: Grid, markers: [Mark?], first: Int, second: Int) {
  require is_band_of(markers, grid), 0 <= first < markers.size, 0 <= second < markers.size

  claim if first != second { tells_apart(markers, first, second, grid.period) }

  if first == second { return }
  (block, offset) = (first / grid.period, first % grid.period)
  (other_block, other_offset) = (second / grid.period, second % grid.period)
  distance = wrapped(other_offset - offset, grid.period)
  step = if distance == 0 {
    number_step(grid, block, other_block, offset)
  } else if distance <= grid.period / 2 {
    comb_step(grid, block, offset, other_block, other_offset)
  } else {
    comb_step(grid, other_block, other_offset, block, offset)
  }

  ahead_in_band(grid, markers, first, step)
  ahead_in_band(grid, markers, second, step)
}

proof fn ahead_in_band(grid: Grid, markers: [Mark?], start: Int, step: Int) {
  require is_band_of(markers, grid), 0 <= start < markers.size, 0 <= step < grid.period

  claim markers[(start + step) % markers.size]
    == ahead(grid, start / grid.period, start % grid.period, step)

  (block, offset) = (start / grid.period, start % grid.period)

  // The step stays in its block, goes into the next, or passes the point where the circle closes.
  if offset + step < grid.period {
    marker_in_band(grid, markers, block, offset + step)
  } else if block + 1 < grid.blocks {
    marker_in_band(grid, markers, block + 1, offset + step - grid.period)
  } else {
    marker_in_band(grid, markers, 0, offset + step - grid.period)
  }
}

proof fn marker_in_band(grid: Grid, markers: [Mark?], block: Int, offset: Int) {
  require is_band_of(markers, grid), 0 <= block < grid.blocks, 0 <= offset < grid.period

  claim block * grid.period + offset < markers.size
  claim markers[block * grid.period + offset] == grid.marker(block, offset)
}

spec fn wrapped(distance: Int, period: Int) -> Int {
  if distance < 0 { distance + period } else { distance }
}

// Where the first place has a ring of the comb, and the second has a cross.
spec fn comb_step(grid: Grid, block: Int, offset: Int, other_block: Int, other_offset: Int) -> Int {
  require 0 <= block < grid.blocks, 0 <= other_block < grid.blocks
  require 0 <= offset < grid.period, 0 <= other_offset < grid.period
  require 1 <= wrapped(other_offset - offset, grid.period) <= grid.period / 2

  claim 0 <= result < grid.period
  claim ahead(grid, block, offset, result) == some(false)
  claim ahead(grid, other_block, other_offset, result) == some(true)

  distance = wrapped(other_offset - offset, grid.period)
  tooth = (distance - 1) / grid.rings + 1
  cross = tooth * grid.rings
  prove 1 <= tooth <= grid.crosses
  prove grid.rings <= cross <= grid.rings * grid.crosses and cross % grid.rings == 0
  prove 0 <= cross - distance < grid.rings
  wrapped(cross - distance - offset, grid.period)
}

// Where two places at the same offset have different bits of their blocks' numbers.
spec fn number_step(grid: Grid, block: Int, other_block: Int, offset: Int) -> Int {
  require 0 <= block < grid.blocks, 0 <= other_block < grid.blocks, block != other_block
  require 0 <= offset < grid.period

  claim 0 <= result < grid.period
  claim are_opposite(ahead(grid, block, offset, result), ahead(grid, other_block, offset, result))

  last = grid.blocks - 1
  low_bits = min(grid.period - offset, grid.number_width)
  bit = differing_bit(last, grid.number_width, last - block, last - other_block, low_bits)
  wrapped(grid.period - 1 - bit - offset, grid.period)
}

spec fn bit_of(number: Int, bit: Int) -> Bool {
  require 0 <= bit < 14

  ((number >> bit) & 1) == 1
}

spec fn counted_down(number: Int, last: Int) -> Int {
  if number == 0 { last } else { number - 1 }
}

// What a shard sees: the low bits of one block's number, and the high bits of the next one's.
spec fn seen(number: Int, last: Int, low_bits: Int, bit: Int) -> Bool {
  require 0 <= bit < 14

  bit_of(if bit < low_bits { number } else { counted_down(number, last) }, bit)
}

spec fn differing_bit(last: Int, width: Int, number: Int, other: Int, low_bits: Int) -> Int {
  require 0 <= low_bits <= width <= 14, last < 1 << width
  require 0 <= number <= last, 0 <= other <= last, number != other

  claim 0 <= result < width
  claim seen(number, last, low_bits, result) != seen(other, last, low_bits, result)

  some_bit_differs(u16(last), u8(width), u16(number), u16(other), u8(low_bits))
  range_list(0, 14).first_where(
    bit => bit < width and seen(number, last, low_bits, bit) != seen(other, last, low_bits, bit)
  ) else 0
}

proof fn some_bit_differs(last: u16, width: u8, number: u16, other: u16, low_bits: u8) {
  require low_bits <= width <= 14, Int(last) < 1 << width
  require number <= last, other <= last, number != other

  claim any bit in 0..14 {
    bit < width and seen(number, last, low_bits, bit) != seen(other, last, low_bits, bit)
  } by bits
}

// How many of a block's marks before `offset` aren't markers.
spec fn data_in_block(grid: Grid, offset: Int) -> Int {
  rings = min(offset, grid.rings)
  crosses = min(max(offset - 1, 0) / grid.rings, grid.crosses)
  offset - rings - crosses - max(offset - (grid.period - grid.number_width), 0)
}

proof fn one_more_in_block(grid: Grid, block: Int, offset: Int) {
  require 0 <= block < grid.blocks, 0 <= offset < grid.period

  claim data_in_block(grid, offset + 1)
    == data_in_block(grid, offset) + Int(grid.marker(block, offset) is none)
}

proof fn data_in_blocks(grid: Grid, markers: [Mark?], block: Int, offset: Int) {
  require is_band_of(markers, grid), 0 <= block <= grid.blocks, 0 <= offset <= grid.period
  require block < grid.blocks or offset == 0
  decreases (block, offset)

  spec in_each = grid.period - grid.rings - grid.crosses - grid.number_width
  claim block * grid.period + offset <= markers.size
  claim data_before(markers, block * grid.period + offset)
    == in_each * block + data_in_block(grid, offset)

  if offset > 0 {
    data_in_blocks(grid, markers, block, offset - 1)
    one_more_in_block(grid, block, offset - 1)
  } else if block > 0 {
    data_in_blocks(grid, markers, block - 1, grid.period)
  }
}

pub proof fn data_only_grows(markers: [Mark?], earlier: Int, later: Int) {
  require earlier <= later <= markers.size

  claim data_before(markers, earlier) <= data_before(markers, later)
}
