// Helpers that the tests share, for making pots and shards. format.tests doesn't use them, since it
// has to stand alone.
import random { Rng }
import ./band
import ./inscription { Inscription }
import ./layout { Layout, Pattern }
import ./marks { Mark, Shard }

pub data FiredPot { layout: Layout, words: Inscription, marks: List<Mark> }

// Takes a pattern's code, such as 280-40-30.
pub fn layout_of(code: Str) -> Layout {
  pattern = Pattern.read(code) else panic("{code} is a pattern")
  Layout.of(pattern) else panic("{code} has a layout")
}

pub fn fire(words: Inscription, code: Str) -> FiredPot {
  require inscription.to_bits(words).size <= layout_of(code).capacity()

  layout = layout_of(code)
  FiredPot { layout, words, marks: band.encode(layout, words) }
}

pub fn anns_pot() -> FiredPot { fire("Made by Ann, 2027", "280-40-30") }

// The shard may go round any number of times.
pub fn FiredPot.cut(self, start: Int, size: Size) -> Shard {
  List.filled_by(size, step => some(@marks[(start + step) % @marks.size]))
}

pub fn FiredPot.rim(self) -> Shard { @cut(0, @marks.size) }

// Reads o, x and dots without the program's parser, so dots at the ends are kept.
pub fn marks_of(text: Str) -> List<Mark?> {
  text.replace(" ", "").bytes.map(byte => if byte == '.' { none } else { some(byte == 'x') })
}

pub fn flip(edit shard: Shard, step: Int) { shard[step] = shard[step].map(mark => not mark) }

pub fn glazed(shard: [Mark?], share_hidden: F64, edit rng: Rng) -> Shard {
  shard.map(mark => if rng.chance(share_hidden) { none } else { mark })
}
