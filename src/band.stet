// Weaves markers, inscription and parity into one band, and restores a band that has gaps.
import ./inscription { Inscription }
import ./layout { Layout, Pattern, parity_covers_break }
import ./markers { Grid, data_before, data_only_grows }
import ./marks { Mark }
import ./parity { Check, Unsolved }
import ./placing { forgets_nothing, is_true_to }

pub data Restored { words: Inscription, marks: List<Mark>, spare_checks: Int }

// The band has the layout's markers, and between them a codeword whose message spells the words.
pub spec fn is_band_for(layout: Layout, words: Inscription, stamped: [Mark]) -> Bool {
  opaque

  claim if result { is_true_to(layout.grid.markers(), stamped) }

  is_true_to(layout.grid.markers(), stamped) and any codeword: List<Bool> {
    layout.code.is_codeword(codeword)
      and inscription.spells(layout.code.message_of(codeword), words)
      and is_woven(layout.pattern, layout.grid.markers(), codeword, stamped)
  }
}

// Each of these marks is its marker, or else the codeword's next bit.
spec fn is_woven(pattern: Pattern, markers: [Mark?], codeword: [Bool], marks: [Mark]) -> Bool {
  marks.size <= markers.size <= pattern.marks and every at in 0..marks.size {
    next = data_before(markers, at)
    if markers[at] is some(mark) {
      marks[at] == mark
    } else {
      codeword.get(next) == (marks[at] != is_flipped(pattern, next))
    }
  }
}

pub spec fn has_kept_marks(placed: [Mark?], is_kept: [Bool]) -> Bool {
  placed.size == is_kept.size and every at in 0..placed.size {
    if is_kept[at] { placed[at] is not none }
  }
}

// Each known mark before `end` that isn't a marker has given its bit.
spec fn has_known_bits(markers: [Mark?], placed: [Mark?], bits: [Bool?], end: Int) -> Bool {
  end <= markers.size and every at in 0..end {
    if markers[at] is none and placed.get(at) is some(some(_)) {
      bits.get(data_before(markers, at)) is some(some(_))
    }
  }
}

// Each of the data's marks is the known mark at its place between the markers.
pub spec fn is_data_of(markers: [Mark?], placed: [Mark?], data: [Mark?]) -> Bool {
  placed.size == markers.size and every next in 0..data.size {
    any at in 0..placed.size {
      markers[at] is none and data_before(markers, at) == next and data[next] == placed[at]
    }
  }
}

// These marks are enough for the parity to give the rest.
pub spec fn is_solvable(layout: Layout, placed: [Mark?]) -> Bool {
  opaque

  placed.size == layout.pattern.marks and layout.code.is_solvable(unweave(layout, placed))
}

// Each mark that's unknown uses up one check.
pub spec fn checks_left(layout: Layout, placed: [Mark?]) -> Int {
  layout.code.parity_size() - placed.count(mark => mark is none)
}

pub proof fn more_marks_stay_solvable(layout: Layout, fewer: [Mark?], more: [Mark?]) {
  require is_solvable(layout, fewer), forgets_nothing(fewer, more)

  claim is_solvable(layout, more)

  parity.more_bits_stay_solvable(layout.code, unweave(layout, fewer), unweave(layout, more))
}

pub fn encode(layout: Layout, words: Inscription) -> List<Mark> {
  proved require inscription.to_bits(words).size <= layout.capacity()
  claim never panics
  claim terminates

  // The band is as long as its pattern says, and has all of its markers.
  claim result.size == layout.pattern.marks and is_true_to(layout.grid.markers(), result)
  claim is_band_for(layout, words, result)

  var message = inscription.to_bits(words)
  spec unpadded = message
  if message.size > layout.capacity() { panic("the layout was chosen to hold the words") }
  message.grow_to(layout.capacity(), false)
  proof inscription.padding_is_ignored(unpadded, message, words)
  weave(layout, layout.code.encode(message))
}

pub fn restore(layout: Layout, placed: [Mark?]) -> Restored {
  proved require placed.size == layout.pattern.marks

  // Marks that are true never give any words or marks but those that were stamped.
  claim every stamped_words: Inscription {
    every stamped: List<Mark> {
      if is_band_for(layout, stamped_words, stamped) and is_true_to(placed, stamped) {
        (succeeds and result.words == stamped_words and result.marks == stamped)
          or fails :too_few_bits
      }
    }
  }

  // The parity is enough for every break that the pattern allows.
  claim every is_kept: List<Bool> {
    if layout.pattern.allows(is_kept) and has_kept_marks(placed, is_kept) {
      never fails :too_few_bits
    }
  }

  claim if is_solvable(layout, placed) { never fails :too_few_bits } else { fails }

  // Whatever the marks are, it gives a band that could have been stamped for its words.
  claim if succeeds { is_band_for(layout, result.words, result.marks) }

  claim if succeeds and forgets_nothing(layout.grid.markers(), placed) {
    result.spare_checks == checks_left(layout, placed)
  }

  bits = unweave(layout, placed)
  prove every is_kept: List<Bool> {
    if layout.pattern.allows(is_kept) and has_kept_marks(placed, is_kept) {
      parity.symbols_lost(bits, layout.code.width) <= layout.code.parity_symbols
    }
  } by {
    parity_covers_break(layout, is_kept, bits)
  }

  filled = layout.code.fill(bits)
  words = inscription.from_bits(layout.code.message(filled.bits)) else fail Unsolved.contradiction
  Restored { words, marks: weave(layout, filled.bits), spare_checks: filled.spare_checks }
}

fn weave(layout: Layout, codeword: [Bool]) -> List<Mark> {
  proved require codeword.size == layout.code.size
  claim result.size == layout.pattern.marks
  claim is_woven(layout.pattern, layout.grid.markers(), codeword, result)

  var marks = List<Mark>(), next = 0
  for at, marker in layout.grid.markers() {
    invariant marks.size == at and next == data_before(layout.grid.markers(), at)

    proof data_only_grows(layout.grid.markers(), at + 1, layout.pattern.marks)
    if marker is some(mark) {
      marks.push(mark)
    } else {
      marks.push(codeword[next] != is_flipped(layout.pattern, next))
      next += 1
    }
  }

  marks
}

fn unweave(layout: Layout, placed: [Mark?]) -> List<Bool?> {
  proved require placed.size == layout.pattern.marks
  claim result.size == layout.code.size
  claim has_known_bits(layout.grid.markers(), placed, result, layout.pattern.marks)

  claim never panics

  // Each bit that it gives is from a known mark.
  claim every next in 0..result.size {
    result[next] is none or any at in 0..placed.size {
      placed[at] is not none
        and layout.grid.markers()[at] is none
        and data_before(layout.grid.markers(), at) == next
    }
  }

  claim if forgets_nothing(layout.grid.markers(), placed) {
    result.count(bit => bit is none) == placed.count(mark => mark is none)
  }

  // It undoes `weave`.
  claim every codeword: List<Bool> {
    every stamped: List<Mark> {
      if is_woven(layout.pattern, layout.grid.markers(), codeword, stamped)
          and is_true_to(placed, stamped) {
        every next in 0..result.size { result[next] is none or result[next] == codeword.get(next) }
      }
    }
  }

  var bits = List<Bool?>()
  for at, marker in layout.grid.markers() {
    invariant bits.size == data_before(layout.grid.markers(), at)
    invariant if forgets_nothing(layout.grid.markers(), placed) {
      bits.count(bit => bit is none) == placed[..at].count(mark => mark is none)
    }

    if marker is not none { continue }
    flipped = is_flipped(layout.pattern, bits.size)
    bits.push(placed[at].map(mark => mark != flipped))
  }

  bits
}

// The marks that aren't markers, as they were stamped.
pub fn data_marks(grid: Grid, placed: [Mark?]) -> List<Mark?> {
  proved require forgets_nothing(grid.markers(), placed)
  claim result.size == grid.data_size() and is_data_of(grid.markers(), placed, result)
  claim result.count(mark => mark is none) == placed.count(mark => mark is none)

  var data = List<Mark?>()
  for at, marker in grid.markers() {
    invariant data.size == data_before(grid.markers(), at)
      and is_data_of(grid.markers(), placed, data)
    invariant data.count(mark => mark is none) == placed[..at].count(mark => mark is none)

    if marker is none { data.push(placed[at]) }
  }

  data
}

// A check says nothing about a layout that has too little parity for it.
pub fn passes(layout: Layout, data: [Mark?], check: Check) -> Bool {
  proved require every at in check.bits { at < data.size }
  claim never panics

  layout.code.parity_symbols < check.parity_symbols
    or check.bits.count(at => data[at] == some(not is_flipped(layout.pattern, at))) % 2 == 0
}

// A band's own pattern passes every check on marks that are true.
pub proof fn true_marks_pass(
  layout: Layout,
  words: Inscription,
  stamped: [Mark],
  placed: [Mark?],
  data: [Mark?],
  check: Check,
) {
  require is_band_for(layout, words, stamped), is_true_to(placed, stamped)
  require data.size == layout.code.size, is_data_of(layout.grid.markers(), placed, data)
  require parity.is_check_on(check, data)

  claim passes(layout, data, check)

  prove every codeword: List<Bool> {
    if is_woven(layout.pattern, layout.grid.markers(), codeword, stamped) {
      check.bits.count(at => data[at] == some(not is_flipped(layout.pattern, at)))
        == check.bits.count(at => codeword.get(at) == true)
    }
  } by {
    count_same(
      check.bits,
      at => data[at] == some(not is_flipped(layout.pattern, at)),
      at => codeword.get(at) == true,
    )
  }
}

// About half of the data is flipped, by SplitMix64 seeded with the pattern. That keeps the band
// looking even whatever it says, and makes the parity fail if it's read with the wrong pattern.
fn is_flipped(pattern: Pattern, at: Size) -> Bool {
  seed = u64((pattern.marks << 32) | (pattern.min_shard << 16) | pattern.loss)
  var mixed = seed +% (u64(at + 1) *% 0x9e37_79b9_7f4a_7c15)
  mixed = (mixed ^ (mixed >> 30)) *% 0xbf58_476d_1ce4_e5b9
  mixed = (mixed ^ (mixed >> 27)) *% 0x94d0_49bb_1331_11eb
  (mixed >> 63) == 1
}
