// What's printed after a reading: the words, a map of the shards and gaps round the rim, and any
// messages about what went wrong.
import ./labels { Label }
import ./layout { Layout }
import ./markers { is_in_run }
import ./marks
import ./matching { Match }
import ./placing { fits }
import ./recovery { Piece, Reading }

data Stretch { start: Size, size: Size, kind: Str, label: Label? = none, marks: Text }

const recheck = "check the pattern, and look for a misread or stray shard"

pub fn text(layout: Layout, reading: Reading) -> Text {
  // The first line is the words that were recovered.
  claim if reading.verdict is :recovered(words, _) { result.starts_with(words + "\n") }

  :recovered(words, spare_checks) = reading.verdict else return map(reading)
  "{words}\n\n{confidence(layout, spare_checks)}\n{map(reading)}"
}

// The lines that follow the report, on standard error.
pub fn messages(layout: Layout, reading: Reading) -> List<Text> {
  match reading.verdict {
    :recovered(_, spare_checks) if layout.is_confirmed(spare_checks) => []
    :recovered(_, _) => with_advice("these words are unconfirmed", reading)
    :too_much_lost => with_advice("too few marks could be placed to recover the words", reading)
    :disagreement => ["the shards disagree: {recheck}"]
  }
}

// A shard that fits nowhere was left out of the reading, which may be why that fell short.
fn with_advice(problem: Str, reading: Reading) -> List<Text> {
  any_fits_nowhere = reading.pieces.any(piece => piece.fit is :nowhere)
  if any_fits_nowhere { [problem, "a shard fits nowhere: {recheck}"] } else { [problem] }
}

pub fn match_row(found: Match) -> Text {
  "{found.pattern}".pad_end(14) + "{found.checks} checks".pad_end(12) + "{found.words}\n"
}

pub fn map(reading: Reading) -> Text {
  var report = ""
  size = reading.known.size
  width = label_width(reading.pieces)
  layers = count_layers(reading.pieces, size)
  shards = reading.pieces.filter_map(piece => placed(piece, layers))
  for stretch in (shards + gaps(reading, layers)).sorted_by(stretch => stretch.start) {
    // People count marks from 1.
    span = "{stretch.start + 1}-{(stretch.start + stretch.size - 1) % size + 1}"
    report.add(row(stretch.kind, span, stretch.label, width, stretch.marks))
  }

  for piece in reading.pieces {
    reason = match piece.fit {
      :only(_) => continue
      :several => "several fit"
      :nowhere => "none fits"
    }

    report.add(row("unplaced", reason, piece.label, width, marks.show_known(piece.shard)))
  }

  report
}

fn confidence(layout: Layout, spare_checks: Int) -> Text {
  checks = spare_checks.with_noun("spare parity check", "spare parity checks")
  if layout.is_confirmed(spare_checks) { return "Confirmed by {checks}." }
  "With {checks}, a misread mark or a wrong pattern could have changed these words unnoticed."
}

// If no shard has a label, their column takes no room.
fn label_width(pieces: [Piece]) -> Size {
  longest = pieces.filter_map(piece => piece.label?.size).max() else return 0
  longest + 2
}

fn row(kind: Str, place: Str, label: Label?, width: Size, shown: Str) -> Text {
  "{kind.pad_end(10)}{place.pad_end(13)}{(label else "").pad_end(width)}{shown}\n"
}

spec fn lies_on(piece: Piece, at: Int, band_size: Int) -> Bool {
  piece.fit is :only(start) and is_in_run(at, start, piece.shard.size, band_size)
}

spec fn is_on_band(piece: Piece, band_size: Int) -> Bool {
  if piece.fit is :only(start) { start < band_size and piece.shard.size <= band_size } else { true }
}

// How many placed shards lie on each position of the band, whether with a mark or with a dot.
fn count_layers(pieces: [Piece], band_size: Size) -> List<Int> {
  spec is_sound = every piece in pieces { is_on_band(piece, band_size) }
  claim result.size == band_size
  claim if is_sound {
    every at in 0..band_size {
      result[at] == pieces.count(piece => lies_on(piece, at, band_size))
    }
  }

  var layers = List.filled(band_size, 0)
  for done, piece in pieces {
    :only(start) = piece.fit else continue
    for step in 0..piece.shard.size {
      invariant if is_sound {
        every at in 0..band_size {
          layers[at]
            == pieces[..done].count(each => lies_on(each, at, band_size))
              + Int(is_in_run(at, start, step, band_size))
        }
      }

      layers[(start + step) % band_size] += 1
    }
  }

  layers
}

fn has_overlap(layers: [Int], start: Size, size: Size) -> Bool {
  claim if start < layers.size and size <= layers.size {
    result
      == any at in 0..layers.size { is_in_run(at, start, size, layers.size) and layers[at] > 1 }
  }

  for step in 0..size {
    if layers[(start + step) % layers.size] > 1 { return true }
  }

  false
}

fn placed(piece: Piece, layers: [Int]) -> Stretch? {
  :only(start) = piece.fit else return none
  kind = if has_overlap(layers, start, piece.shard.size) { "overlaps" } else { "shard" }
  shown = marks.show_known(piece.shard)
  Stretch { start, size: piece.shard.size, kind, label: piece.label, marks: shown }
}

// The stretches that no placed shard covers. One may run on past the band's last mark.
fn gaps(reading: Reading, layers: [Int]) -> List<Stretch> {
  size = reading.known.size
  is_covered = layers.map(count => count > 0)
  is_bare = not is_covered.has(true)
  kind = if reading.verdict is :recovered(_, _) { "filled" } else { "gap" }
  var found = List<Stretch>()
  for start in 0..size {
    can_begin = if is_bare { start == 0 } else { is_covered[(start + size - 1) % size] }
    if is_covered[start] or not can_begin { continue }
    var known = List<marks.Mark?>()
    while known.size < size and not is_covered[(start + known.size) % size] {
      known.push(reading.known[(start + known.size) % size])
    }

    found.push(Stretch { start, size: known.size, kind, marks: marks.show_known(known) })
  }

  found
}

// A placed shard is marked just when it shares a position with another. The condition on the pieces
// is one that `recover_unlabelled` claims of every reading.
pub proof fn overlaps_are_marked(reading: Reading, index: Int) {
  spec pieces = reading.pieces
  spec size = reading.known.size

  require 0 <= index < pieces.size, pieces[index].fit is :only(_)
  require every piece in pieces {
    if piece.fit is :only(place) { fits(reading.known, piece.shard, place) }
  }

  spec is_shared = any other in 0..pieces.size {
    other != index and any at in 0..size {
      lies_on(pieces[index], at, size) and lies_on(pieces[other], at, size)
    }
  }

  claim if count_layers(pieces, size) returns layers
      and placed(pieces[index], layers) returns shown {
    shown is some(stretch) and stretch.kind == if is_shared { "overlaps" } else { "shard" }
  }

  // The shard is one layer wherever it lies, so a second layer is another shard.
  prove every at in 0..size {
    if lies_on(pieces[index], at, size) {
      (pieces.count(piece => lies_on(piece, at, size)) > 1)
        == any other in 0..pieces.size { other != index and lies_on(pieces[other], at, size) }
    }
  }
}
