// Why a list of shards has just one sorted order.
part of ordering

pub proof fn one_sorted_order(first: [Shard], second: [Shard]) {
  require is_permutation(first, second)

  claim sorted(first) == sorted(second)

  ordered = sorted(second)
  prove is_permutation(sorted(first), ordered)
  prove every at in 1..ordered.size {
    ordered[at - 1].map(rank) < ordered[at].map(rank) or ordered[at - 1] == ordered[at]
  } by {
    only_equals_tie(ordered[at - 1], ordered[at])
  }

  permutation_sorted(sorted(first), ordered, (left, right) => left.map(rank) < right.map(rank))
}

pub proof fn long_shards_keep_order(shards: [Shard], min_size: Int) {
  spec long = shards.filter(shard => shard.size >= min_size)
  spec ordered = sorted(shards).filter(shard => shard.size >= min_size)
  claim ordered == sorted(long)

  prove is_in_order(sorted(shards))
  filter_keeps_order(sorted(shards), min_size)
  prove every at in 1..ordered.size {
    ordered[at - 1].map(rank) < ordered[at].map(rank) or ordered[at - 1] == ordered[at]
  } by {
    only_equals_tie(ordered[at - 1], ordered[at])
  }

  permutation_sorted(sorted(long), ordered, (left, right) => left.map(rank) < right.map(rank))
}

spec fn is_in_order(shards: [Shard]) -> Bool {
  every later in 0..shards.size {
    every earlier in 0..later { not (shards[later].map(rank) < shards[earlier].map(rank)) }
  }
}

proof fn filter_keeps_order(shards: [Shard], min_size: Int) {
  require is_in_order(shards)

  claim is_in_order(shards.filter(shard => shard.size >= min_size))

  if shards.size > 0 { filter_keeps_order(shards[..shards.size - 1], min_size) }
}

proof fn only_equals_tie(one: [Mark?], other: [Mark?]) {
  claim one.map(rank) < other.map(rank) or other.map(rank) < one.map(rank) or one == other
}

// Sorting lines puts their shards in the order that they'd have without labels.
pub proof fn labels_keep_order(lines: [Line]) {
  claim without_labels(sorted_lines(lines)) == sorted(without_labels(lines))

  ordered = without_labels(sorted_lines(lines))
  permutation_map(sorted_lines(lines), lines, line => line.shard)
  prove is_permutation(ordered, without_labels(lines))
  prove is_permutation(sorted(without_labels(lines)), ordered)
  prove every at in 1..ordered.size {
    ordered[at - 1].map(rank) < ordered[at].map(rank) or ordered[at - 1] == ordered[at]
  } by {
    prove not (line_rank(sorted_lines(lines)[at]) < line_rank(sorted_lines(lines)[at - 1]))
    only_equals_tie(ordered[at - 1], ordered[at])
  }

  permutation_sorted(
    sorted(without_labels(lines)),
    ordered,
    (left, right) => left.map(rank) < right.map(rank),
  )
}

pub proof fn one_order_of_lines(first: [Line], second: [Line]) {
  require is_permutation(first, second)

  claim sorted_lines(first) == sorted_lines(second)

  ordered = sorted_lines(second)
  prove is_permutation(sorted_lines(first), ordered)
  prove every at in 1..ordered.size {
    line_rank(ordered[at - 1]) < line_rank(ordered[at]) or ordered[at - 1] == ordered[at]
  } by {
    only_equals_tie(ordered[at - 1].shard, ordered[at].shard)
  }

  permutation_sorted(
    sorted_lines(first),
    ordered,
    (left, right) => line_rank(left) < line_rank(right),
  )
}
