// Numbers the subsets of each size densely, so that a table has a row for each and no gaps.
//
// A subset's rank is its position among those of its size, in the order of their bit patterns. If
// its members are m0 < m1 < …, that's choose(m0, 1) + choose(m1, 2) + …. The rank doesn't depend on
// how many items there are to choose from, and taking complements reverses the order.
part proofs/subsets, proofs/ranks

pub const max_items = 32

pub type Item = Int where 0 <= it < max_items
pub type Count = Int where 0 <= it <= max_items

// Item i is a member if bit i is set.
pub type Subset = u32

const binomials = pascals_triangle()

fn pascals_triangle() -> [[u32; max_items + 1]; max_items + 1] {
  var rows = [[u32(0); max_items + 1]; max_items + 1]
  for n in 0..=max_items { rows[n][0] = 1 }
  for n in 1..=max_items {
    for k in 1..=n { rows[n][k] = rows[n - 1][k - 1] + rows[n - 1][k] }
  }

  rows
}

// Returns how many subsets of `n` items have `size` members.
pub inline fn choose(n: Count, size: Count) -> Size {
  claim result == binomial(n, size) by { table_has_binomials(n) }

  binomials[n][size]
}

pub spec fn binomial(n: Int, size: Int) -> Int {
  opaque

  claim result >= 0 and (result > 0) == (0 <= size <= max(n, 0))
  claim if size == 0 or size == n >= 0 { result == 1 }

  if n <= 0 { Int(size == 0) } else { binomial(n - 1, size - 1) + binomial(n - 1, size) }
}

// How many of the members are below an item.
pub spec fn count_below(subset: Subset, item: Count) -> Int {
  opaque

  claim 0 <= result <= item

  if item == 0 { 0 } else { count_below(subset, item - 1) + Int(has(subset, item - 1)) }
}

// What the members below an item add to the rank.
pub spec fn rank_below(subset: Subset, item: Count) -> Int {
  opaque

  claim 0 <= result < binomial(item, count_below(subset, item))

  if item == 0 { return 0 }
  rank_below(subset, item - 1)
    + if has(subset, item - 1) { binomial(item - 1, count_below(subset, item)) } else { 0 }
}

pub spec fn size_of(subset: Subset) -> Int { count_below(subset, max_items) }

pub spec fn rank_of(subset: Subset) -> Int { rank_below(subset, max_items) }

pub spec fn is_within(subset: Subset, n: Int) -> Bool {
  opaque

  every item in 0..max_items { item < n or not has(subset, item) }
}

// No two subsets of a size share a rank.
pub proof fn ranks_differ(a: Subset, b: Subset) {
  require size_of(a) == size_of(b), rank_of(a) == rank_of(b)
  claim a == b

  same_below(a, b, max_items)
}

// The subsets of the first `n` items have just the lowest ranks. `at_rank` finds one for each.
pub proof fn ranks_are_dense(subset: Subset, n: Count) {
  claim is_within(subset, n) == (rank_of(subset) < binomial(n, size_of(subset)))

  dense_below(subset, n, max_items)
}

// Returns the set of items 0 to n - 1.
pub inline fn first_items(n: Count) -> Subset { u32((u64(1) << n) - 1) }

pub inline fn has(subset: Subset, item: Item) -> Bool { (subset >> item) & 1 == 1 }

pub inline fn only(item: Item) -> Subset { u32(1) << item }

// Returns the subset of this size that has this rank.
pub fn at_rank(size: Count, rank: Size) -> Subset {
  require rank < choose(max_items, size)
  claim size_of(result) == size and rank_of(result) == rank

  var subset: Subset = 0, rank_left = rank, members_left = size
  spec wanted = unranked(max_items, size, rank)
  for item in reverse 0..max_items {
    invariant members_left == count_below(wanted, item) and rank_left == rank_below(wanted, item)
    invariant every other in 0..max_items {
      has(subset, other) == (other >= item and has(wanted, other))
    }

    if members_left > 0 and choose(item, members_left) <= rank_left {
      subset |= u32(1) << item
      rank_left -= choose(item, members_left)
      members_left -= 1
    }
  }

  proof same_members(subset, wanted)
  subset
}

pub inline fn rank(subset: Subset) -> Int {
  claim result == rank_of(subset) by { terms_make_rank(subset, max_items) }

  sum_terms(subset, 1)
}

inline fn sum_terms(subset: Subset, lift: Int) -> Int {
  claim result == terms(subset, size_of(subset), lift)

  var total = 0
  each_member(subset, (position, member) => {
    invariant total == terms(subset, position, lift)

    total += choose(member, position + lift)
  })

  total
}

// Returns the subset of the same size whose rank is one higher, by Gosper's trick: the lowest run
// of members gives its top one to the next place up, and the rest of the run drops to the bottom.
// Returns none for the last subset of a size.
pub inline fn next(subset: Subset) -> Subset? {
  claim if result is some(following) {
    size_of(following) == size_of(subset) and rank_of(following) == rank_of(subset) + 1
  }

  if subset == 0 { return none }
  lowest = subset.trailing_zeros()
  carried = try u32.of(u64(subset) + (u64(1) << lowest))
  following = carried | (((carried ^ subset) >> 2) >> lowest)
  proof gospers_bits(subset, carried, following, lowest, carried.trailing_zeros())
  proof moving_the_run_adds_one(subset, following, lowest, carried.trailing_zeros())
  following
}

// Calls `visit(position, member)` for each member, from the lowest.
pub inline fn each_member(subset: Subset, visit: fn(Int, Item)) {
  var rest = subset, position = 0
  proof all_are_left(subset)
  while rest != 0 {
    invariant is_rest(subset, rest, position)

    proof lowest_goes(subset, rest, position)
    visit(position, rest.trailing_zeros())
    rest &= rest - 1
    position += 1
  }

  proof none_are_left(subset, position)
}

// Calls `visit(position, member, rank)` for each member, from the lowest, with the rank of the
// subset that's left without it. Each rank comes from the one before, in constant time.
pub inline fn each_removal(subset: Subset, visit: fn(Int, Item, Int)) {
  // The members above the one that's removed each move down a position.
  var rank_of_rest = sum_terms(subset, 0), rest = subset, position = 0
  spec lowered = rank_of_rest
  proof all_are_left(subset)
  while rest != 0 {
    invariant rank_of_rest == terms(subset, position, 1) + lowered - terms(subset, position, 0)

    proof lowest_goes(subset, rest, position)
    member: Item = rest.trailing_zeros()
    rank_of_rest -= choose(member, position)
    proof rank_without(subset, member, max_items)
    visit(position, member, rank_of_rest)
    rank_of_rest += choose(member, position + 1)
    rest &= rest - 1
    position += 1
  }

  proof none_are_left(subset, position)
}
