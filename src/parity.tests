import random

fn code_of(size: BitCount, parity_symbols: Size) -> Code {
  Code.of(size, parity_symbols) else panic("the test's code has room for its parity")
}

test "in every field, no two numbers but 0 multiply to 0" {
  width = each(1..=max_width)
  for left in 1..1 << width {
    for right in 1..=left { expect 0 < field_product(left, right, width) < 1 << width }
  }
}

// This is α^7 × α = α^8 in the field that QR codes use.
expect field_product(0x80, 2, 8) == 0x1d
expect [2, 3, 8, 9, 160, 161, 10_240].map(size => symbol_width(size)) == [1, 2, 2, 3, 5, 6, 10]
expect Code.of(11, 4) is none

// The definition of a codeword, worked out on whole symbols.
fn is_codeword(code: Code, bits: [Bool]) -> Bool {
  var sums = List.filled(code.parity_symbols, 0)
  for at, symbol in bits.chunks(code.width).list() {
    var term = 0
    for place, bit in symbol { term += Int(bit) << place }
    for edit sum in sums {
      sum ^= term
      term = field_product(term, at, code.width)
    }
  }

  sums.all(sum => sum == 0)
}

type SmallSize = Int where 1 <= it <= 400

test "a message survives the loss of as many symbols as there is parity" (
  size: SmallSize,
  seed: u32,
) {
  var rng = random.new(seed)
  width = symbol_width(size)
  code = code_of(size, rng.below(size / width + 1))
  message = List.filled_by(code.message_size(), _ => rng.chance(0.5))
  codeword = code.encode(message)
  expect is_codeword(code, codeword)
  expect code.message(codeword) == message

  lost = rng.sample(List.filled_by(size.ceil_div(width), symbol => symbol), code.parity_symbols)
  left = List.filled_by(size, at => if lost.has(at / width) { none } else { some(codeword[at]) })
  expect code.fill(left).bits == codeword
}

test "filling agrees with a search of all the codewords" (given: [Bool?; 11]) {
  code = code_of(11, 2)
  words = List.filled_by(1 << 11, word => List.filled_by(11, at => ((word >> at) & 1) == 1))
  matches = words.filter(word => {
    (every at in 0..11 { given[at] != some(not word[at]) }) and is_codeword(code, word)
  })

  match matches.size {
    0 => expect code.fill(given) fails Unsolved
    1 => expect code.fill(given).bits == matches[0]
    else => expect code.fill(given) fails :too_few_bits
  }
}

test "spare checks catch a wrong bit" {
  code = code_of(60, 4)
  var bits = code.encode(List.filled_by(44, at => at % 3 == 0)).map(bit => some(bit))
  bits[..6].fill(none)
  expect code.fill(bits).spare_checks == 10

  wrong = each(6..60)
  bits[wrong] = bits[wrong].map(bit => not bit)
  expect code.fill(bits) fails :contradiction
}

test "the checks on the known bits pass just when filling the gaps does" (seed: u64) {
  var rng = random.new(seed)
  size = rng.between(1, 300)
  code = Code.of(size, rng.between(0, size / symbol_width(size))) else panic("it has room")
  codeword = code.encode(List.filled_by(code.message_size(), _ => rng.chance(0.5)))
  share_lost = rng.float() / 2.0
  var bits = codeword.map(bit => if rng.chance(share_lost) { none } else { some(bit) })
  checks = checks_on(bits).filter(check => check.parity_symbols <= code.parity_symbols)
  for slips in 0..4 {
    all_pass = checks.all(check => check.bits.count(at => bits[at] == true) % 2 == 0)
    expect all_pass or slips > 0
    {
      spare_checks = code.fill(bits).spare_checks
      expect all_pass and checks.size == spare_checks
    } catch e {
      expect e is :too_few_bits or not all_pass
    }

    wrong = rng.below(size)
    bits[wrong] = bits[wrong].map(bit => not bit)
  }
}
