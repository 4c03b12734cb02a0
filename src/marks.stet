// The two stamps, and how runs of their marks are typed and printed.
part proofs/marks

// True is the cross, typed x, and false is the ring, typed o.
pub type Mark = Bool

// The marks on one piece of the rim, from left to right. One that can't be read is none.
pub type Shard = List<Mark?>

// What the reader has pencilled on a shard.
pub type Label = Text where 1 <= it.size <= max_label_size and it.bytes.all(is_label_character)

pub data Line { label: Label?, shard: Shard }

// Lines count from 1.
pub data NotAMark { line: Int }
pub data NotALabel { line: Int }

pub const max_label_size = 16
const group_size = 5
const line_ends = ascii_set("\r\n")
const blanks = ascii_set(" \t")

fn is_label_character(byte: u8) -> Bool {
  byte is 'A'..='Z' | 'a'..='z' | '0'..='9' | '.' | '/' | '-' | '_'
}

// Reads each line that has marks.
pub fn parse_lines(input: [u8]) -> List<Line> {
  text = plain_text(input)
  var lines = List<Line>(), line_number = 0
  for typed in text.split_in(line_ends) {
    line_number += 1
    line = parse_line(typed, line_number)
    if not line.shard.is_empty() { lines.push(line) }
  }

  lines
}

// The numbers of the comments that may have been meant as shards whose labels begin with #.
pub fn skipped_shards(input: [u8]) -> List<Int> {
  text = plain_text(input)
  var numbers = List<Int>(), line_number = 0
  for typed in text.split_in(line_ends) {
    line_number += 1
    comment = typed.trim_chars(blanks).strip_prefix("#") else continue
    line = parse_line(comment, line_number) catch _ { continue }
    label = line.label else continue
    if comment.starts_with(label) and not line.shard.is_empty() { numbers.push(line_number) }
  }

  numbers
}

// Drops a byte-order mark, and leaves one byte at the end of each line.
fn plain_text(input: [u8]) -> List<u8> {
  (input.strip_prefix("\u{feff}") else input).replace("\r\n", "\n")
}

// A line may begin with a label and a colon, and # starts a comment.
fn parse_line(typed: [u8], number: Int) -> Line {
  (before, after) = typed.cut('#').0.cut(':')
  var label: Label? = none
  if after is not none {
    label = parse_label(before) else fail NotALabel { line: number }
  }

  shard = parse_shard(after else before) else fail NotAMark { line: number }
  Line { label, shard }
}

fn parse_label(typed: [u8]) -> Label? { Label.of(try typed.trim_chars(blanks).utf8()) }

// Spaces are ignored. A dot is a mark that can't be read, and those at either end are dropped.
fn parse_shard(typed: [u8]) -> Shard? {
  var shard = List<Mark?>()
  for byte in typed {
    match byte {
      'x' | 'X' => shard.push(true)
      'o' | 'O' => shard.push(false)
      '.' => if not shard.is_empty() { shard.push(none) }
      ' ' | '\t' => {}
      else => return none
    }
  }

  if shard.find_last_where(mark => mark is not none) is some(last_read) {
    shard.truncate(last_read + 1)
  }

  shard
}

pub fn without_labels(lines: [Line]) -> List<Shard> { lines.map(line => line.shard) }

// Shards are ordered by their marks: a dot, then o, then x.
pub fn sorted(shards: [Shard]) -> List<Shard> { shards.sorted_by(shard => shard.map(rank)) }

// Lines with the same marks go by their labels, so that the order of entry doesn't show.
pub fn sorted_lines(lines: [Line]) -> List<Line> { lines.sorted_by(line => line_rank(line)) }

fn line_rank(line: Line) -> (List<u8>, Text) { (line.shard.map(rank), line.label else "") }

table rank(mark: Mark?) -> u8 {
  none        => 0
  some(false) => 1
  some(true)  => 2
}

// Prints marks in small groups, so that they're easy to count. An unknown mark is a dot.
pub fn show_known(marks: [Mark?]) -> Text {
  var text = ""
  for at, mark in marks {
    if at > 0 and at % group_size == 0 { text.push(' ') }
    text.push(
      if mark is some(is_cross) {
        if is_cross { 'x' } else { 'o' }
      } else {
        '.'
      }
    )
  }

  text
}

pub fn show(marks: [Mark]) -> Text { show_known(marks.map(mark => some(mark))) }
