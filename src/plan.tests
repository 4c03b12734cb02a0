fn pot_for(marks: Int) -> Pot {
  Pot { circumference: Millimetres.units(marks * 300), stamp: 3 }
}

expect Pot { circumference: 10.49, stamp: 3.5 }.room() == 2
expect Pot { circumference: 10.5, stamp: 3.5 }.room() == 3
expect Pot { circumference: 1_000_000, stamp: 0.01 }.room() == max_marks

test "a band that just fits is accepted, and a pot that's one mark smaller is told what it needs" {
  expect "{choose(pot_for(280), 106, 40, 30).pattern}" == "280-40-30"
  expect choose(pot_for(279), 106, 40, 30) fails TooLong { needs: 280 }
}

test "a pot that's too small is told the shortest band that would do" {
  (room, bits, loss) = (each(1, 20), each(30, 61), each(0, 3, 20))
  patterns = workable(300, bits, loss)
  min_shard: Length? = each(none, some(30))
  best = patterns.first_where(pattern => min_shard is none or pattern.min_shard == min_shard)
    else panic("300 marks are enough")
  expect choose(pot_for(room), bits, min_shard, loss) fails TooLong { needs: some(needs) }
    and needs == best.marks
}

test "some requests fit no pot" {
  expect choose(pot_for(max_marks), 10, 6, 0) fails TooLong { needs: none }
  expect choose(pot_for(max_marks), max_marks, none, 0) fails TooLong { needs: none }
  expect choose(pot_for(max_marks), 10, none, max_marks) fails TooLong { needs: none }
}

// Every pattern that would do, with the shortest bands first.
fn workable(room: Int, bits: Int, loss: Loss) -> List<Pattern> {
  var found = List<Pattern>()
  for marks in 1..=room {
    for min_shard in 1..=marks {
      pattern = Pattern { marks, min_shard, loss }
      if Layout.of(pattern) is some(each) and each.capacity() >= bits { found.push(pattern) }
    }
  }

  found
}

test "the choice agrees with a search of every pattern" {
  (room, bits, loss) = (each(30, 77, 130), each(9, 30, 61), each(0, 3, 20))
  patterns = workable(room, bits, loss)
  pot = pot_for(room)
  match patterns.min_by(pattern => F64(pattern.min_shard) / F64(pattern.marks)) {
    some(best) => expect choose(pot, bits, none, loss).pattern == best
    none => expect choose(pot, bits, none, loss) fails TooLong
  }

  for min_shard in [15, 24, 40] {
    match patterns.first_where(pattern => pattern.min_shard == min_shard) {
      some(best) => expect choose(pot, bits, min_shard, loss).pattern == best
      none => expect choose(pot, bits, min_shard, loss) fails TooLong
    }
  }
}
