// Why a list of shards has just one sorted order.
part of marks

pub proof fn one_sorted_order(first: [Shard], second: [Shard]) {
  require is_permutation(first, second)

  claim sorted(first) == sorted(second)

  ordered = sorted(second)
  prove is_permutation(sorted(first), ordered)
  prove every at in 1..ordered.size {
    ordered[at - 1].map(rank) < ordered[at].map(rank) or ordered[at - 1] == ordered[at]
  } by {
    only_equals_tie(ordered[at - 1], ordered[at])
  }

  permutation_sorted(sorted(first), ordered, (left, right) => left.map(rank) < right.map(rank))
}

proof fn only_equals_tie(one: [Mark?], other: [Mark?]) {
  claim one.map(rank) < other.map(rank) or other.map(rank) < one.map(rank) or one == other
}
