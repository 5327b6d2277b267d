part of subsets

proof fn table_has_binomials(n: Count) {
  claim every size in 0..=max_items { binomials[n][size] == binomial(n, size) }

  prove binomials[n][0] == 1

  if n > 0 {
    table_has_binomials(n - 1)
    prove every size in 1..=max_items {
      binomials[n][size] == binomials[n - 1][size - 1] + binomials[n - 1][size]
    }
  }
}

proof fn binomial_grows(fewer: Int, more: Int, size: Int) {
  require 0 <= fewer <= more
  decreases more
  claim binomial(fewer, size) <= binomial(more, size)

  if fewer < more { binomial_grows(fewer, more - 1, size) }
}

pub proof fn binomial_is_symmetric(n: Int, size: Int) {
  require n >= 0
  claim binomial(n, size) == binomial(n, n - size)

  if n > 0 {
    binomial_is_symmetric(n - 1, size)
    binomial_is_symmetric(n - 1, size - 1)
  }
}

proof fn same_below(a: Subset, b: Subset, n: Count) {
  require count_below(a, n) == count_below(b, n), rank_below(a, n) == rank_below(b, n)
  claim every item in 0..n { has(a, item) == has(b, item) }

  if n > 0 { same_below(a, b, n - 1) }
}

proof fn dense_below(subset: Subset, n: Count, top: Count) {
  require n <= top
  decreases top
  claim (every item in n..top { not has(subset, item) })
    == (rank_below(subset, top) < binomial(n, count_below(subset, top)))

  if n < top {
    dense_below(subset, n, top - 1)
    binomial_grows(n, top - 1, count_below(subset, top))
  }
}

// Two subsets that agree on a range, and have as many members below it, gain the same from it.
proof fn same_range(a: Subset, b: Subset, from: Count, to: Count) {
  require from <= to,
    count_below(a, from) == count_below(b, from),
    every item in from..to { has(a, item) == has(b, item) }
  decreases to
  claim count_below(a, to) == count_below(b, to)
  claim rank_below(a, to) - rank_below(a, from) == rank_below(b, to) - rank_below(b, from)

  if from < to { same_range(a, b, from, to - 1) }
}

proof fn empty_range(subset: Subset, from: Count, to: Count) {
  require from <= to, every item in from..to { not has(subset, item) }
  decreases to
  claim count_below(subset, to) == count_below(subset, from)
    and rank_below(subset, to) == rank_below(subset, from)

  if from < to { empty_range(subset, from, to - 1) }
}

// The subset of the first `n` items that has this size and rank.
spec fn unranked(n: Count, size: Int, rank: Int) -> Subset {
  opaque

  require 0 <= rank < binomial(n, size)
  claim is_within(result, n) and count_below(result, n) == size and rank_below(result, n) == rank

  if n == 0 { return 0 }
  if rank < binomial(n - 1, size) { return unranked(n - 1, size, rank) }
  lower = unranked(n - 1, size - 1, rank - binomial(n - 1, size))
  with_member(lower, n - 1)
  same_range(lower, lower | only(n - 1), 0, n - 1)
  lower | only(n - 1)
}

// The subset's lowest run is `lowest..top`, and `following` has that run moved as `next` says.
spec fn is_run_moved(subset: Subset, following: Subset, lowest: Int, top: Int) -> Bool {
  0 <= lowest < top < max_items and every item in 0..max_items {
    if item > top {
      has(following, item) == has(subset, item)
    } else {
      has(subset, item) == (lowest <= item < top)
        and has(following, item) == (item == top or item < top - lowest - 1)
    }
  }
}

proof fn gospers_bits(subset: Subset, carried: Subset, following: Subset, lowest: Item, top: Int) {
  require subset != 0, lowest == subset.trailing_zeros(), top == carried.trailing_zeros()
  require carried == u64(subset) + (u64(1) << lowest),
    following == carried | (((carried ^ subset) >> 2) >> lowest)
  claim is_run_moved(subset, following, lowest, top)
}

proof fn lowest_run(subset: Subset, lowest: Count, top: Count) {
  require lowest <= top, every item in 0..top { has(subset, item) == (item >= lowest) }
  decreases top
  claim count_below(subset, top) == top - lowest
    and rank_below(subset, top) == binomial(top, top - lowest) - 1

  if lowest < top { lowest_run(subset, lowest, top - 1) }
}

proof fn moving_the_run_adds_one(subset: Subset, following: Subset, lowest: Int, top: Int) {
  require is_run_moved(subset, following, lowest, top)
  claim size_of(following) == size_of(subset) and rank_of(following) == rank_of(subset) + 1

  lowest_run(subset, lowest, top)
  lowest_run(following, 0, top - lowest - 1)
  empty_range(following, top - lowest - 1, top)
  same_range(subset, following, top + 1, max_items)
}

// The member at a position, counting from the lowest.
pub spec fn member_at(subset: Subset, position: Int) -> Item {
  member_below(subset, position, max_items)
}

spec fn member_below(subset: Subset, position: Int, n: Count) -> Item {
  opaque

  decreases n
  claim if 0 <= position < count_below(subset, n) {
    has(subset, result) and count_below(subset, result) == position
  }

  if n == 0 { return 0 }
  if position < count_below(subset, n - 1) { member_below(subset, position, n - 1) } else { n - 1 }
}

// The sum of the first few terms of a rank, or with a `lift` of 0, of one in which those members
// have each moved down a position.
spec fn terms(subset: Subset, count: Int, lift: Int) -> Int {
  if count <= 0 {
    0
  } else {
    terms(subset, count - 1, lift) + binomial(member_at(subset, count - 1), count - 1 + lift)
  }
}

proof fn count_grows(subset: Subset, low: Item, high: Count) {
  require low < high, has(subset, low)
  decreases high
  claim count_below(subset, low) < count_below(subset, high)

  if low + 1 < high { count_grows(subset, low, high - 1) }
}

pub proof fn position_of(subset: Subset, member: Item) {
  require has(subset, member)
  claim count_below(subset, member) < size_of(subset)
    and member_at(subset, count_below(subset, member)) == member

  found = member_at(subset, count_below(subset, member))
  if found != member { count_grows(subset, min(found, member), max(found, member)) }
}

proof fn terms_make_rank(subset: Subset, n: Count) {
  claim terms(subset, count_below(subset, n), 1) == rank_below(subset, n)

  if n > 0 {
    terms_make_rank(subset, n - 1)
    if has(subset, n - 1) { position_of(subset, n - 1) }
  }
}

// `rest` has the members from a position on.
spec fn is_rest(subset: Subset, rest: Subset, position: Int) -> Bool {
  opaque

  lowest = min(rest.trailing_zeros(), max_items)
  position == count_below(subset, lowest)
    and every item in lowest..max_items { has(rest, item) == has(subset, item) }
}

proof fn all_are_left(subset: Subset) {
  claim is_rest(subset, subset, 0)

  empty_range(subset, 0, subset.trailing_zeros())
}

proof fn lowest_goes(subset: Subset, rest: Subset, position: Int) {
  spec lowest = rest.trailing_zeros()

  require is_rest(subset, rest, position), rest != 0

  claim lowest < max_items and has(subset, lowest) and count_below(subset, lowest) == position
  claim member_at(subset, position) == lowest and position < size_of(subset)
  claim is_rest(subset, rest & (rest - 1), position + 1)

  position_of(subset, lowest)
  empty_range(subset, lowest + 1, (rest & (rest - 1)).trailing_zeros())
}

proof fn none_are_left(subset: Subset, position: Int) {
  require is_rest(subset, 0, position)
  claim position == size_of(subset)
}

proof fn rank_without(subset: Subset, member: Item, n: Count) {
  spec rest = subset ^ only(member)
  spec position = count_below(subset, member)

  require has(subset, member), member < n
  decreases n

  claim count_below(rest, member) == position and count_below(rest, n) == count_below(subset, n) - 1
  claim rank_below(rest, n)
    == terms(subset, position, 1)
      + terms(subset, count_below(subset, n), 0)
      - terms(subset, position + 1, 0)

  if n == member + 1 {
    same_range(subset, rest, 0, member)
    terms_make_rank(subset, member)
  } else {
    rank_without(subset, member, n - 1)
    if has(subset, n - 1) { position_of(subset, n - 1) }
  }
}

pub proof fn one_fewer(subset: Subset, member: Item, n: Count) {
  spec rest = subset ^ only(member)

  require has(subset, member), is_within(subset, n)

  claim member < n and not has(rest, member) and is_within(rest, n)
  claim size_of(rest) == size_of(subset) - 1
    and count_below(rest, member) == count_below(subset, member)

  rank_without(subset, member, max_items)
}

proof fn complement_below(subset: Subset, others: Subset, n: Count) {
  require every item in 0..n { has(others, item) != has(subset, item) }
  claim count_below(subset, n) + count_below(others, n) == n
  claim rank_below(subset, n) + rank_below(others, n) == binomial(n, count_below(subset, n)) - 1

  if n > 0 {
    complement_below(subset, others, n - 1)
    binomial_is_symmetric(n - 1, count_below(others, n))
  }
}

// Complements are ranked in reverse order.
pub proof fn complement(subset: Subset, n: Count) {
  spec others = first_items(n) ^ subset

  require is_within(subset, n)

  claim is_within(others, n)
    and size_of(others) == n - size_of(subset)
    and first_items(n) ^ others == subset
  claim rank_of(subset) + rank_of(others) == binomial(n, size_of(subset)) - 1
  claim every item in 0..max_items { has(others, item) == (item < n and not has(subset, item)) }
  claim every item in 0..n {
    count_below(others, item) == item - count_below(subset, item)
  }

  complement_below(subset, others, n)
  empty_range(subset, n, max_items)
  empty_range(others, n, max_items)
}

pub spec fn subset_at(size: Int, rank: Int) -> Subset {
  opaque

  if 0 <= rank < binomial(max_items, size) { unranked(max_items, size, rank) } else { 0 }
}

pub proof fn found_by_rank(subset: Subset) {
  claim subset_at(size_of(subset), rank_of(subset)) == subset

  ranks_differ(subset, unranked(max_items, size_of(subset), rank_of(subset)))
}

pub proof fn each_rank_has_a_subset(n: Count, size: Int, rank: Int) {
  spec subset = subset_at(size, rank)

  require 0 <= rank < binomial(n, size)

  claim size_of(subset) == size and rank_of(subset) == rank and is_within(subset, n)

  binomial_grows(n, max_items, size)
  ranks_are_dense(subset, n)
}

pub proof fn counted_by_bits(subset: Subset, n: Count) {
  claim (subset & first_items(n)).count_ones() == count_below(subset, n)

  if n > 0 { counted_by_bits(subset, n - 1) }
}
