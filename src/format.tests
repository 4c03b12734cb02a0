// The format, written out a second time as plainly as possible, to stand for every pot that
// fired.tests doesn't have. It shares no code or constant with the program, and must never change.
import random
import ./band
import ./inscription { Inscription }
import ./layout { Layout, Pattern }
import ./parity { Code }

const capitals = "ABCDEFGHIJKLMNOPQRSTUVWXYZ"
const small_letters = "abcdefghijklmnopqrstuvwxyz"

// An alphabet's number is its place here.
fn alphabets() -> List<List<u8>> {
  [
    concat([capitals, " .,'&-"]),
    concat([small_letters, " .,'&-"]),
    concat([` !"#$%&'()*+,-./0123456789:;<=>?@`, capitals, `[\]^_`]),
    concat([capitals, small_letters, "0123456789 ,"]),
    List.filled_by(128, byte => u8(byte)),
    List.filled_by(256, byte => u8(byte)),
  ]
}

// The fewest bits that can count from 0 to `count` - 1.
fn bits_for(count: Int) -> Int {
  var bits = 0
  while 1 << bits < count { bits += 1 }
  bits
}

fn binary(number: Int, digits: Int) -> List<Bool> {
  List.filled_by(digits, at => number / (1 << (digits - 1 - at)) % 2 == 1)
}

fn spelled(text: [u8]) -> List<Bool> {
  for number, alphabet in alphabets() {
    places = text.filter_map(byte => alphabet.find(byte))
    if places.size < text.size { continue }
    width = bits_for(alphabet.size)
    return binary(number, 3) + places.flat_map(place => binary(place, width)) + [true]
  }

  panic("the last alphabet has every byte")
}

data Shape { period: Int, rings: Int, crosses: Int, data_size: Int, width: Int, parity: Int }

fn Shape.capacity(self) -> Int { @data_size - @parity * @width }

fn shape_with(pattern: Pattern, period: Int) -> Shape? {
  Pattern { marks, min_shard, loss } = pattern
  blocks = marks / period
  var rings = 1, crosses = 1, width = 1, parity = 0
  while (rings + 1) * (rings + 1) <= period / 2 { rings += 1 }
  while rings * crosses < period / 2 { crosses += 1 }
  data_size = (period - rings - crosses - bits_for(blocks)) * blocks
  if rings * crosses + bits_for(blocks) >= period or data_size < 1 { return none }

  while width * (1 << width) < data_size { width += 1 }
  padding = (width - data_size % width) % width
  for gaps in (marks - loss) / min_shard..=marks / min_shard {
    lost = min(loss, marks - gaps * min_shard)
    parity = max(parity, min(lost, (lost + 2 * gaps * (width - 1) + padding) / width))
  }

  if parity * width > data_size { return none }
  Shape { period, rings, crosses, data_size, width, parity }
}

fn shape_of(pattern: Pattern) -> Shape? {
  if pattern.min_shard + pattern.loss > pattern.marks { return none }
  var best: Shape? = none
  for period in 1..=pattern.min_shard {
    if pattern.marks % period != 0 { continue }
    some(shape) = shape_with(pattern, period) else continue
    if shape.capacity() > (best?.capacity() else -1) { best = shape }
  }

  best
}

// Long multiplication without carries, and then long division.
fn times(left: Int, right: Int, width: Int) -> Int {
  polynomial = [3, 7, 11, 19, 37, 67, 131, 285, 529, 1033][width - 1]
  var product = 0
  for place in 0..width {
    if right / (1 << place) % 2 == 1 { product ^= left << place }
  }

  for place in reverse 0..width {
    if product >= 1 << (width + place) { product ^= polynomial << place }
  }

  product
}

// The top bits of SplitMix64's outputs.
pub fn flips(pattern: Pattern, count: Int) -> List<Bool> {
  var state = u64((pattern.marks * 65_536 + pattern.min_shard) * 65_536 + pattern.loss)
  List.filled_by(count, _ => {
    state = state +% 11_400_714_819_323_198_485
    first = (state ^ (state >> 30)) *% 13_787_848_793_156_543_929
    (first ^ (first >> 27)) *% 10_723_151_780_598_845_931 > u64.max_value() / 2
  })
}

// Checks the markers, and returns the other marks without their flips.
fn data_of(stamped: [Bool], pattern: Pattern, shape: Shape) -> List<Bool> {
  blocks = pattern.marks / shape.period
  var bits = List<Bool>()
  for block, row in stamped.chunks(shape.period).list() {
    number = binary(blocks - 1 - block, bits_for(blocks))
    expect row[row.size - number.size..] == number
    for offset, mark in row[..row.size - number.size] {
      if offset < shape.rings {
        expect not mark
      } else if offset % shape.rings == 0 and offset / shape.rings <= shape.crosses {
        expect mark
      } else {
        bits.push(mark)
      }
    }
  }

  flipped = flips(pattern, bits.size)
  List.filled_by(bits.size, at => bits[at] != flipped[at])
}

// Checks the parity, and returns the other bits.
fn message_of(bits: [Bool], shape: Shape) -> List<Bool> {
  whole = bits.size / shape.width
  var message = List<Bool>(), sums = List.filled(shape.parity, 0)
  for symbol, part in bits.chunks(shape.width).list() {
    if symbol == whole or symbol * shape.parity % whole >= shape.parity { message.extend(part) }
    var term = 0
    for place, bit in part { term += Int(bit) << place }
    for edit sum in sums {
      sum ^= term
      term = times(term, symbol, shape.width)
    }
  }

  expect sums.all(sum => sum == 0)
  message
}

fn check_layout(pattern: Pattern) {
  expect (pattern, Layout.of(pattern).map(found => (Int(found.grid.period), found.capacity())))
    == (pattern, shape_of(pattern).map(shape => (shape.period, shape.capacity())))
}

test "every small pattern has the format's layout" {
  set_time_limit(120s)
  for marks in 1..=100 {
    for min_shard in 1..=marks + 1 {
      for loss in 0..=marks - min_shard + 1 { check_layout(Pattern { marks, min_shard, loss }) }
    }
  }
}

test "patterns of every length have the format's layout" (seed: u64) {
  set_time_limit(120s)
  var rng = random.new(seed)
  for marks in 1 + rng.below(10)..=10_000 by 10 {
    min_shard = rng.between(1, min(marks, if rng.chance(0.8) { 200 } else { marks }))
    loss = rng.below(marks / rng.between(1, 20) + 1)
    check_layout(Pattern { marks, min_shard, loss })
  }
}

test "each character has the format's bits, beside one that needs each alphabet" {
  neighbour = each("A", "a", "!", "Aa", "~", "é")
  for byte in ' '..='~' {
    text: Inscription = "{Char(byte)}{neighbour}"
    expect inscription.to_bits(text) == spelled(text)
  }
}

test "any words have the format's bits" (words: Inscription) {
  expect inscription.to_bits(words) == spelled(words)
}

test "the parity is the format's in every field" {
  width = each(3..=10)
  var rng = random.new(each(0..8))
  shape = Shape { period: 0, rings: 0, crosses: 0, data_size: width << width, width, parity: 4 }
  code = Code.of(shape.data_size, shape.parity) else panic("it has room for its parity")
  message = List.filled_by(shape.capacity(), _ => rng.chance(0.5))
  expect message_of(code.encode(message), shape) == message
}

test "a band of any length has the format's marks" (seed: u64) {
  set_time_limit(120s)
  var rng = random.new(seed)
  loop {
    period = rng.between(12, 200)
    marks = period * rng.between(1, max(1, (10_000 >> rng.below(8)) / period))
    pattern = Pattern { marks, min_shard: period + rng.below(3), loss: rng.below(marks / 20 + 3) }
    some(shape) = shape_of(pattern) else continue
    if shape.capacity() < 11 { continue }

    size = rng.between(1, (shape.capacity() - 4) / 7)
    words: Inscription = List.filled_by(size, _ => u8(rng.between(32, 126))).utf8_lossy()
    stamped = band.encode(Layout.of(pattern) else panic("the format has this layout"), words)
    expect stamped.size == marks

    bits = spelled(words)
    expect message_of(data_of(stamped, pattern, shape), shape)
      == bits + List.filled(shape.capacity() - bits.size, false)
    return
  }
}
