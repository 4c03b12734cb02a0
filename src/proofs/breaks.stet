// Why `most_symbols_lost` covers every break that a pattern allows.
part of layout

// How many bits it takes to fill up the last symbol.
spec fn lacking(size: Int, width: Width) -> Int {
  if size % width == 0 { 0 } else { width - size % width }
}

// A limit on the symbols that are touched if `lost` marks are lost in `gaps` gaps.
spec fn touched_by(size: Int, width: Width, gaps: Int, lost: Int) -> Int {
  min((lost + gaps * 2 * (width - 1) + lacking(size, width)) / width, lost)
}

spec fn most_touched(pattern: Pattern, size: Int, width: Width, gaps: Int) -> Int {
  touched_by(size, width, gaps, min(pattern.loss, pattern.marks - gaps * pattern.min_shard))
}

spec fn covers_all_gaps(pattern: Pattern, size: Int, width: Width, symbols: Int) -> Bool {
  opaque

  every gaps in 0..pattern.marks + 1 {
    every lost in 0..pattern.loss + 1 {
      if gaps * pattern.min_shard + lost <= pattern.marks {
        touched_by(size, width, gaps, lost) <= symbols
      }
    }
  }
}

proof fn fewer_gaps_are_covered(pattern: Pattern, size: Int, width: Width, symbols: Int) {
  spec fewest = (pattern.marks - pattern.loss) / pattern.min_shard

  require size >= 0, pattern.loss <= pattern.marks
  require every gaps in fewest..pattern.marks / pattern.min_shard + 1 {
    most_touched(pattern, size, width, gaps) <= symbols
  }

  claim every gaps in 0..pattern.marks + 1 {
    every lost in 0..pattern.loss + 1 {
      if gaps * pattern.min_shard + lost <= pattern.marks {
        touched_by(size, width, gaps, lost) <= symbols
      }
    }
  } by {
    tried = max(gaps, fewest)
    prove tried <= pattern.marks / pattern.min_shard
      and tried * pattern.min_shard + lost <= pattern.marks
  }
}

// The mark before this one, round the circle.
spec fn previous(at: Int, marks: Int) -> Int {
  if at == 0 { marks - 1 } else { at - 1 }
}

spec fn follows_a_loss(is_kept: [Bool], at: Int) -> Bool {
  is_kept.get(previous(at, is_kept.size)) == false
}

spec fn lost_before(is_kept: [Bool], end: Int) -> Int {
  require 0 <= end <= is_kept.size
  claim result == is_kept[..end].count(kept => not kept)

  if end == 0 { 0 } else { lost_before(is_kept, end - 1) + Int(not is_kept[end - 1]) }
}

// How many gaps begin before `end`.
spec fn gaps_before(is_kept: [Bool], end: Int) -> Int {
  require 0 <= end <= is_kept.size
  claim 0 <= result <= end

  if end == 0 { return 0 }
  gaps_before(is_kept, end - 1) + Int(not is_kept[end - 1] and not follows_a_loss(is_kept, end - 1))
}

// How many marks are kept just before this one, up to `limit`.
spec fn run_before(is_kept: [Bool], at: Int, limit: Int) -> Int {
  decreases limit
  claim 0 <= result <= max(limit, 0)

  if limit <= 0 or follows_a_loss(is_kept, at) { return 0 }
  1 + run_before(is_kept, previous(at, is_kept.size), limit - 1)
}

proof fn higher_limit(is_kept: [Bool], at: Int, limit: Int) {
  decreases limit

  claim run_before(is_kept, at, limit - 1) <= run_before(is_kept, at, limit)

  if limit > 1 { higher_limit(is_kept, previous(at, is_kept.size), limit - 1) }
}

proof fn whole_run_counts(is_kept: [Bool], start: Int, size: Int, step: Int, at: Int, limit: Int) {
  require 0 <= start < is_kept.size,
    0 <= limit <= step <= size <= is_kept.size,
    is_whole(is_kept, start, size)
  require 0 <= at < is_kept.size, at == start + step or at == start + step - is_kept.size
  decreases limit

  claim run_before(is_kept, at, limit) == limit

  if limit == 0 { return }
  whole_run_counts(is_kept, start, size, step - 1, previous(at, is_kept.size), limit - 1)
}

proof fn gap_follows_a_shard(pattern: Pattern, is_kept: [Bool], at: Int) {
  require pattern.allows(is_kept),
    0 <= at < pattern.marks,
    not is_kept[at],
    not follows_a_loss(is_kept, at)

  claim run_before(is_kept, at, pattern.min_shard) == pattern.min_shard

  last = previous(at, pattern.marks)
  prove every start in 0..pattern.marks {
    every size in pattern.min_shard..pattern.marks + 1 {
      if is_in_run(last, start, size, pattern.marks) and is_whole(is_kept, start, size) {
        run_before(is_kept, at, pattern.min_shard) == pattern.min_shard
      }
    }
  } by {
    whole_run_counts(is_kept, start, size, size, at, pattern.min_shard)
  }
}

// Each gap has a shard of its own before it, so the gaps and those shards all fit in the band.
proof fn gaps_are_parted(pattern: Pattern, is_kept: [Bool], end: Int) {
  require pattern.allows(is_kept), 0 <= end <= pattern.marks

  spec used = gaps_before(is_kept, end) * pattern.min_shard + lost_before(is_kept, end)
  claim used + run_before(is_kept, end, pattern.min_shard)
    <= end + run_before(is_kept, 0, pattern.min_shard)
  claim if end == pattern.marks { used <= end }

  if end == 0 { return }
  at = end - 1
  gaps_are_parted(pattern, is_kept, at)
  if is_kept[at] {
    higher_limit(is_kept, at, pattern.min_shard)
  } else if not follows_a_loss(is_kept, at) {
    gap_follows_a_shard(pattern, is_kept, at)
  }
}

// Whether one of a symbol's first `places` bits is unknown.
spec fn is_touched(bits: [Bool?], width: Width, symbol: Int, places: Int) -> Bool {
  claim result == any at in symbol * width..symbol * width + places {
    0 <= at < bits.size and bits[at] is none
  }

  if places <= 0 { return false }
  is_touched(bits, width, symbol, places - 1) or bits.get(symbol * width + places - 1) is some(none)
}

spec fn lost_symbols_before(bits: [Bool?], width: Width, end: Int) -> Int {
  require end >= 0
  claim result == range_list(0, end).count(symbol => is_lost(bits, width, symbol))

  if end == 0 { return 0 }
  lost_symbols_before(bits, width, end - 1) + Int(is_touched(bits, width, end - 1, width))
}

// Goes along the band as far as `end`, where the data has reached `places` bits into `symbol`. Each
// end of a gap may cost all but one of a symbol's bits, beyond those that the gap itself has.
proof fn walk(
  markers: [Mark?],
  is_kept: [Bool],
  bits: [Bool?],
  width: Width,
  end: Int,
  symbol: Int,
  places: Int,
) {
  require has_kept_bits(markers, is_kept, bits), 0 <= end <= markers.size
  require symbol >= 0, 0 <= places < width, data_before(markers, end) == symbol * width + places
  decreases end

  spec passed = lost_symbols_before(bits, width, symbol)
  spec touched = passed + Int(is_touched(bits, width, symbol, places))
  spec lost = lost_before(is_kept, end)
  spec gap_ends = 2 * gaps_before(is_kept, end) + Int(follows_a_loss(is_kept, 0))
  claim touched <= lost
  claim if follows_a_loss(is_kept, end) {
    passed * width + places <= lost + (gap_ends - 1) * (width - 1)
  } else {
    touched * width <= lost + gap_ends * (width - 1)
  }

  if end == 0 { return }
  if markers[end - 1] is not none {
    walk(markers, is_kept, bits, width, end - 1, symbol, places)
  } else if places > 0 {
    walk(markers, is_kept, bits, width, end - 1, symbol, places - 1)
  } else {
    walk(markers, is_kept, bits, width, end - 1, symbol - 1, width - 1)
  }
}

proof fn gaps_touch_few_symbols(markers: [Mark?], is_kept: [Bool], bits: [Bool?], width: Width) {
  require has_kept_bits(markers, is_kept, bits)

  spec gaps = gaps_before(is_kept, is_kept.size)
  spec lost = lost_before(is_kept, is_kept.size)
  claim symbols_lost(bits, width) <= touched_by(bits.size, width, gaps, lost)

  (whole, places) = (bits.size / width, bits.size % width)
  walk(markers, is_kept, bits, width, markers.size, whole, places)
  touched = lost_symbols_before(bits, width, whole) + Int(is_touched(bits, width, whole, places))
  prove bits.size.ceil_div(width) == whole + Int(places > 0)
  prove symbols_lost(bits, width) == touched
  prove follows_a_loss(is_kept, is_kept.size) == follows_a_loss(is_kept, 0)
}
