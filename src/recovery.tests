import random { Rng }
import ./plan { Pot }
import ./pots { FiredPot, anns_pot, fire, flip, glazed }

fn random_pot(edit rng: Rng) -> FiredPot {
  letters = List.filled_by(rng.between(1, 24), _ => u8(rng.between(32, 126)))
  words: Inscription = letters.utf8_lossy()
  pot = Pot { circumference: 3000, stamp: 1 }
  bits = inscription.to_bits(words).size
  layout = plan.choose(pot, bits, rng.between(26, 70), rng.below(50))
  fire(words, "{layout.pattern}")
}

// Shares `total` out among `count` parts, some of which may get none.
fn share_out(total: Int, count: Size, edit rng: Rng) -> List<Int> {
  cuts = [0] + List.filled_by(count - 1, _ => rng.below(total + 1)).sorted() + [total]
  List.filled_by(count, at => cuts[at + 1] - cuts[at])
}

// Breaks the pot into long shards, in any order, with the whole allowance lost between them.
fn FiredPot.break_within_limits(self, edit rng: Rng) -> List<Shard> {
  Pattern { marks, min_shard, loss } = @layout.pattern
  most = (marks - loss) / min_shard
  count = if rng.chance(0.7) { most } else { rng.between(1, most) }
  gaps = share_out(loss, count, edit rng)
  var shards = List<Shard>(), start = rng.below(marks)
  for at, extra in share_out(marks - loss - count * min_shard, count, edit rng) {
    shards.push(@cut(start, min_shard + extra))
    start += min_shard + extra + gaps[at]
  }

  rng.shuffle(edit shards)
  shards
}

// Breaks the pot with no regard for its limits. Returns each shard that's left, and its true place.
fn FiredPot.smash(self, edit rng: Rng) -> List<(Shard, Int)> {
  survival = 0.5 + rng.float() / 2.0
  var shards = List<(Shard, Int)>(), start = rng.below(@marks.size)
  for size in share_out(@marks.size, rng.between(2, 24), edit rng) {
    if size > 0 and rng.chance(survival) { shards.push((@cut(start, size), start % @marks.size)) }
    start += size
  }

  shards
}

// Correct lines with dots, from a smashed pot or from a whole one that's read for up to three
// turns.
fn FiredPot.read_through_glaze(self, edit rng: Rng) -> List<Shard> {
  if rng.chance(0.3) {
    rim = @cut(rng.below(@marks.size), rng.between(@marks.size, 3 * @marks.size))
    return [glazed(rim, rng.float() / 10.0, edit rng)]
  }

  // Two pots with the same band are mixed, so that shards overlap.
  smashed = @smash(edit rng) + @smash(edit rng)
  share_hidden = rng.float() / 20.0
  smashed.map(each => glazed(each.0, share_hidden, edit rng))
}

fn FiredPot.expect_recovery(self, shards: [Shard]) {
  reading = recover_unlabelled(@layout, shards)
  expect reading.verdict is :recovered(words, _) and words == @words
  expect reading.known == @rim()
}

test "any break within the limits is recovered" (seed: u64) {
  var rng = random.new(seed)
  pot = random_pot(edit rng)
  for _ in 0..10 { pot.expect_recovery(pot.break_within_limits(edit rng)) }
}

test "every break of a small pot within its limits is recovered" {
  set_time_limit(120s)
  pot = fire("OK", "54-20-5")
  start = each(0..54)
  for lost in 0..=5 {
    pot.expect_recovery([pot.cut(start, 54 - lost)])
    for gap in 0..=lost {
      for size in 20..=54 - lost - 20 {
        pot.expect_recovery([pot.cut(start, size), pot.cut(start + size + gap, 54 - lost - size)])
      }
    }
  }
}

test "stray chips and repeats don't spoil a break that's within the limits" (seed: u64) {
  var rng = random.new(seed)
  pot = random_pot(edit rng)
  shards = pot.break_within_limits(edit rng)
  chips = List.filled_by(20, _ => {
    List.filled_by(rng.between(1, pot.layout.pattern.min_shard - 1), _ => some(rng.chance(0.5)))
  })

  pot.expect_recovery(shards + chips + [shards[0]])
}

test "however bad the break, true shards give no wrong word, mark or place" (seed: u64) {
  var rng = random.new(seed)
  pot = random_pot(edit rng)
  smashed = pot.smash(edit rng)
  reading = recover_unlabelled(pot.layout, smashed.map(each => each.0))
  expect reading.verdict is not :disagreement
  if reading.verdict is :recovered(words, _) { expect words == pot.words }
  for at, mark in reading.known { expect mark != some(not pot.marks[at]) }
  for (shard, place) in smashed {
    piece = reading.pieces.first_where(each => each.shard == shard) else panic("all are reported")
    expect piece.fit == :only(place) or piece.fit == :several
  }
}

test "the order of the shards changes nothing, even if one was misread" (seed: u64, misread: Bool) {
  var rng = random.new(seed)
  pot = random_pot(edit rng)
  var shards = pot.smash(edit rng).map(each => each.0)
  if misread and not shards.is_empty() { shards[0].reverse() }
  reading = recover_unlabelled(pot.layout, shards)
  rng.shuffle(edit shards)
  expect recover_unlabelled(pot.layout, shards) == reading
}

test "a whole rim reads as one turn of it does, from any start and however far it's read" (
  seed: u64,
) {
  var rng = random.new(seed)
  pot = random_pot(edit rng)
  (size, start) = (pot.marks.size, rng.below(pot.marks.size))
  others = if rng.chance(0.5) { pot.smash(edit rng).map(each => each.0) } else { [] }
  one_turn = recover_unlabelled(pot.layout, others + [pot.cut(start, size)])
  for extra in [1, size - 1, size, size + 1, rng.between(1, 4 * size)] {
    lines = others + [pot.cut(start, size + extra)]
    pot.expect_recovery(lines)
    expect recover_unlabelled(pot.layout, lines) == one_turn
  }
}

test "a line whose turns differ anywhere is kept whole, fits nowhere and adds nothing" {
  pot = fire("OK", "54-20-5")
  var shard = pot.cut(7, 120)
  wrong = each(0..120)
  flip(edit shard, wrong)
  expect recover_unlabelled(pot.layout, [shard])
    == Reading { ..recover_unlabelled(pot.layout, []), pieces: [Piece { shard, fit: :nowhere }] }
}

test "dots give every word and mark that splitting the shards at them would" (seed: u64) {
  var rng = random.new(seed)
  pot = random_pot(edit rng)
  lines = pot.read_through_glaze(edit rng)
  runs = lines.flat_map(line => line.split_where(mark => mark is none).map(run => copy run))
  (split, dotted) = (recover_unlabelled(pot.layout, runs), recover_unlabelled(pot.layout, lines))
  if split.verdict is :recovered(_, _) { pot.expect_recovery(lines) }
  expect dotted.verdict is not :disagreement
  for at, mark in dotted.known {
    expect mark == some(pot.marks[at]) or (mark is none and split.known[at] is none)
  }
}

test "the order of lines with dots and overlaps changes nothing" (seed: u64, misread: Bool) {
  var rng = random.new(seed)
  pot = random_pot(edit rng)
  var lines = pot.read_through_glaze(edit rng) + pot.read_through_glaze(edit rng)
  if misread and not lines.is_empty() { flip(edit lines[0], rng.below(lines[0].size)) }
  reading = recover_unlabelled(pot.layout, lines)
  rng.shuffle(edit lines)
  expect recover_unlabelled(pot.layout, lines) == reading
}

test "a long run keeps the promise as part of a line that has dots" (seed: u64) {
  var rng = random.new(seed)
  pot = random_pot(edit rng)
  (start, kept) = (rng.below(pot.marks.size), pot.marks.size - pot.layout.pattern.loss)
  lead = rng.between(1, 2 * pot.marks.size)
  pot.expect_recovery([glazed(pot.cut(start, lead), 0.95, edit rng) + pot.cut(start + lead, kept)])
}

test "a shard's dots count toward the length at which it's used without being needed" {
  pot = anns_pot()
  enough = pot.cut(30, 250)
  var extra = pot.cut(0, 40)
  extra[35] = none
  expect recover_unlabelled(pot.layout, [enough, extra]).verdict
    == recover_unlabelled(pot.layout, [pot.cut(0, 280)]).verdict
  expect recover_unlabelled(pot.layout, [enough, copy extra[..39]]).verdict
    == recover_unlabelled(pot.layout, [enough]).verdict
}

test "short shards are used when the long ones aren't enough" {
  pot = anns_pot()
  pot.expect_recovery(List.filled_by(8, at => pot.cut(at * 35, 35)))
}

// The words, marks and checks that the parity gives once each batch of shards has been placed.
fn FiredPot.restore_by(self, batches: [List<Shard>]) -> Restored? {
  var placed = @layout.grid.markers()
  for batch in batches {
    placed = placing.settle(placed, batch) catch _ { return none }
  }

  band.restore(@layout, placed) catch _ { return none }
}

// The long shard is cut back mark by mark, through every count of checks that it can give.
test "short shards add their checks just if the long ones give under 8, and all of them agree" (
  seed: u64,
) {
  set_time_limit(120s)
  var rng = random.new(seed)
  pot = fire("ANN", "124-32-{[1, 4, 12][rng.below(3)]}")
  start = rng.below(124)
  var short = List.filled_by(rng.below(5), _ => {
    glazed(pot.cut(start - rng.below(50) + 124, rng.between(1, 31)), 0.03, edit rng)
  })

  for edit shard in short {
    if rng.chance(0.2) { flip(edit shard, rng.below(shard.size)) }
  }

  var rim = pot.cut(start, 124)
  if rng.chance(0.2) { flip(edit rim, rng.below(124)) }
  for size in 76..=124 {
    long = [copy rim[..size]]
    alone = pot.restore_by([long]) else continue
    together = pot.restore_by([long, long + short]) else alone
    checks = if alone.spare_checks < 8 { together.spare_checks } else { alone.spare_checks }
    reading = recover_unlabelled(pot.layout, long + short)
    expect reading.verdict == :recovered(alone.words, checks)
    expect reading.known == alone.marks.map(mark => some(mark))
  }
}

test "losing more than the parity is reported" {
  pot = anns_pot()
  expect recover_unlabelled(pot.layout, [pot.cut(0, 140)]).verdict == :too_much_lost
  expect recover_unlabelled(pot.layout, []).verdict == :too_much_lost
}

// That isn't so for every reading: with few spare checks, or by bad luck, a slip gives wrong words.
test "on a shard with ample parity, any one misread mark stops the reading" {
  pot = anns_pot()
  var shard = pot.cut(17, 250)
  wrong = each(0..250)
  flip(edit shard, wrong)
  is_marker = pot.layout.grid.markers()[17 + wrong] is not none
  expect recover_unlabelled(pot.layout, [shard]).verdict
    == if is_marker { :too_much_lost } else { :disagreement }
}

test "two long shards that differ in any data mark where they overlap are a disagreement" {
  pot = anns_pot()
  wrong = each(0..60)
  if pot.layout.grid.markers()[17 + wrong] is not none { return }
  var misread = pot.cut(17, 60)
  flip(edit misread, wrong)
  expect recover_unlabelled(pot.layout, [pot.cut(0, 280), misread]).verdict == :disagreement
}

test "a whole band that spells no words is a disagreement, though it has no parity to break" {
  pot = fire("Hi!", "50-25-0")

  // This mark is the middle bit of the alphabet's number, which becomes one that doesn't exist.
  var misread = pot.cut(0, 50)
  flip(edit misread, 5)
  expect recover_unlabelled(pot.layout, [misread]).verdict == :disagreement
}
