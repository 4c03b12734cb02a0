// Chooses a pattern that holds the inscription and fits round the pot.
import ./layout { Layout, Loss, Pattern }
import ./markers { Length, max_marks }

pub type Millimetres = Decimal(2)
pub type Distance = Millimetres where it > 0, "must be more than 0"

pub data Pot { circumference: Distance, stamp: Distance }

// `needs` is the length of the shortest band that would do, or none if no band would.
pub data TooLong { needs: Length? }

// The most marks that can go round the pot.
pub fn Pot.room(self) -> Size { min(@circumference.units / @stamp.units, max_marks) }

spec fn would_do(pattern: Pattern, bits: Int) -> Bool {
  Layout.of(pattern) is some(found) and found.capacity() >= bits
}

// Without a `min_shard`, this uses the pot's spare room to allow for shorter shards.
pub fn choose(pot: Pot, bits: Size, min_shard: Length?, loss: Loss) -> Layout {
  // The band goes round the pot without overlapping itself.
  claim if succeeds {
    result.pattern.marks * pot.stamp.units <= pot.circumference.units
  }

  // It holds the words, and makes the promise that was asked for.
  claim if succeeds { result.capacity() >= bits and result.pattern.loss == loss }
  claim if succeeds and min_shard is some(asked) { result.pattern.min_shard == asked }

  // A reader who has only the pattern works out the same layout.
  claim if succeeds { Layout.of(result.pattern) == result }

  // With a minimum shard, it's the shortest band that would do, and it's only refused if none fits.
  claim if min_shard is some(asked) {
    every marks in 1..max_marks + 1 {
      if would_do(Pattern { marks, min_shard: asked, loss }, bits)
          and marks * pot.stamp.units <= pot.circumference.units {
        succeeds and result.pattern.marks <= marks
      }
    }
  }

  if min_shard is none and sturdiest(bits, loss, pot.room()) is some(found) { return found }
  found = shortest(bits, min_shard, loss) else fail TooLong { needs: none }
  if found.pattern.marks > pot.room() { fail TooLong { needs: found.pattern.marks } }
  found
}

// Without a `min_shard`, the band may ask for all that's left of it to be in one piece.
fn shortest(bits: Size, min_shard: Length?, loss: Loss) -> Layout? {
  for marks in loss + 1..=max_marks {
    pattern = Pattern { marks, min_shard: min_shard else (marks - loss), loss }
    if holding(bits, pattern) is some(found) { return found }
  }

  none
}

// The band whose minimum shard is the smallest share of the rim, and of those the shortest.
fn sturdiest(bits: Size, loss: Loss, room: Size) -> Layout? {
  var best: Layout? = none
  for marks in loss + 1..=room {
    // Asking for shorter shards never leaves more room for words, so stop at the first that fails.
    for min_shard in reverse 1..=longest_improvement(best, marks, loss) {
      best = holding(bits, Pattern { marks, min_shard, loss }) else break
    }
  }

  best
}

// The longest minimum shard with which a band of `marks` marks would be sturdier than `best`.
fn longest_improvement(best: Layout?, marks: Length, loss: Loss) -> Int {
  some(rival) = best else return marks - loss
  min((rival.pattern.min_shard * marks - 1) / rival.pattern.marks, marks - loss)
}

fn holding(bits: Size, pattern: Pattern) -> Layout? {
  found = try Layout.of(pattern)
  if found.capacity() >= bits { found } else { none }
}
