// Weaves markers, inscription and parity into one band, and restores a band that has gaps.
import ./inscription { Inscription }
import ./layout { Layout, Pattern }
import ./marks { Mark }
import ./parity { Unsolved }
import ./placing

pub data Restored { words: Inscription, marks: List<Mark>, spare_checks: Int }

pub fn encode(layout: Layout, words: Inscription) -> List<Mark> {
  // The band is as long as its pattern says, and has all of its markers.
  claim result.size == layout.pattern.marks and placing.is_true_to(layout.grid.markers(), result)

  var message = inscription.to_bits(words)
  if message.size > layout.capacity() { panic("the layout was chosen to hold the words") }
  message.grow_to(layout.capacity(), false)
  weave(layout, layout.code.encode(message))
}

// `known` has an item for each mark of the band.
pub fn restore(layout: Layout, known: [Mark?]) -> Restored {
  filled = layout.code.fill(unweave(layout, known))
  words = inscription.from_bits(layout.code.message(filled.bits)) else fail Unsolved.contradiction
  Restored { words, marks: weave(layout, filled.bits), spare_checks: filled.spare_checks }
}

fn weave(layout: Layout, codeword: [Bool]) -> List<Mark> {
  var marks = List<Mark>(), next = 0
  for marker in layout.grid.markers() {
    if marker is some(mark) {
      marks.push(mark)
    } else {
      marks.push(codeword[next] != is_flipped(layout.pattern, next))
      next += 1
    }
  }

  marks
}

fn unweave(layout: Layout, known: [Mark?]) -> List<Bool?> {
  var bits = List<Bool?>()
  for at, marker in layout.grid.markers() {
    if marker is not none { continue }
    flipped = is_flipped(layout.pattern, bits.size)
    bits.push(known[at].map(mark => mark != flipped))
  }

  bits
}

// About half of the data is flipped, by SplitMix64 seeded with the pattern. That keeps the band
// looking even whatever it says, and makes the parity fail if it's read with the wrong pattern.
fn is_flipped(pattern: Pattern, at: Size) -> Bool {
  seed = u64((pattern.marks << 32) | (pattern.min_shard << 16) | pattern.loss)
  var mixed = seed +% (u64(at + 1) *% 0x9e37_79b9_7f4a_7c15)
  mixed = (mixed ^ (mixed >> 30)) *% 0xbf58_476d_1ce4_e5b9
  mixed = (mixed ^ (mixed >> 27)) *% 0x94d0_49bb_1331_11eb
  (mixed >> 63) == 1
}
