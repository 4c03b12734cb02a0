// The two stamps, and how runs of their marks are typed and printed.
part proofs/marks

// True is the cross, typed x, and false is the ring, typed o.
pub type Mark = Bool

// The marks on one piece of the rim, from left to right. One that can't be read is none.
pub type Shard = List<Mark?>

// Lines count from 1.
pub data NotAMark { line: Int }

const group_size = 5
const line_ends = ascii_set("\r\n")

// Reads one shard from each line that has marks. Spaces are ignored, and # starts a comment. A dot
// is a mark that can't be read, and those at either end of a line are dropped.
pub fn parse_shards(input: [u8]) -> List<Shard> {
  text = (input.strip_prefix("\u{feff}") else input).replace("\r\n", "\n")
  var shards = List<Shard>(), line_number = 0
  for line in text.split_in(line_ends) {
    line_number += 1
    var shard = List<Mark?>()
    for byte in line.cut('#').0 {
      match byte {
        'x' | 'X' => shard.push(true)
        'o' | 'O' => shard.push(false)
        '.' => if not shard.is_empty() { shard.push(none) }
        ' ' | '\t' => {}
        else => fail NotAMark { line: line_number }
      }
    }

    last_read = shard.find_last_where(mark => mark is not none) else continue
    shard.truncate(last_read + 1)
    shards.push(shard)
  }

  shards
}

// Shards are ordered by their marks: a dot, then o, then x.
pub fn sorted(shards: [Shard]) -> List<Shard> { shards.sorted_by(shard => shard.map(rank)) }

table rank(mark: Mark?) -> u8 {
  none        => 0
  some(false) => 1
  some(true)  => 2
}

// Prints marks in small groups, so that they're easy to count. An unknown mark is a dot.
pub fn show_known(marks: [Mark?]) -> Text {
  var text = ""
  for at, mark in marks {
    if at > 0 and at % group_size == 0 { text.push(' ') }
    text.push(
      if mark is some(is_cross) {
        if is_cross { 'x' } else { 'o' }
      } else {
        '.'
      }
    )
  }

  text
}

pub fn show(marks: [Mark]) -> Text { show_known(marks.map(mark => some(mark))) }
