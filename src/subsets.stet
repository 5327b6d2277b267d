// Numbers the subsets of each size densely, so that a table has a row for each and no gaps.
//
// A subset's rank is its position among those of its size, in the order of their bit patterns. If
// its members are m0 < m1 < …, that's choose(m0, 1) + choose(m1, 2) + …. The rank doesn't depend on
// how many items there are to choose from, and taking complements reverses the order.
part proofs/subsets

pub const max_items = 32

pub type Item = Int where 0 <= it < max_items
pub type Count = Int where 0 <= it <= max_items

// Item i is a member if bit i is set.
pub type Subset = u32

const binomials = pascals_triangle()

fn pascals_triangle() -> [[u32; max_items + 1]; max_items + 1] {
  var rows = [[u32(0); max_items + 1]; max_items + 1]
  for n in 0..=max_items { rows[n][0] = 1 }
  for n in 1..=max_items {
    for k in 1..=n { rows[n][k] = rows[n - 1][k - 1] + rows[n - 1][k] }
  }

  rows
}

// Returns how many subsets of `n` items have `size` members.
pub inline fn choose(n: Count, size: Count) -> Size { binomials[n][size] }

// Returns the set of items 0 to n - 1.
pub inline fn first_items(n: Count) -> Subset { u32((u64(1) << n) - 1) }

pub inline fn has(subset: Subset, item: Item) -> Bool { (subset >> item) & 1 == 1 }

pub inline fn only(item: Item) -> Subset { u32(1) << item }

// Returns the subset of this size that has this rank.
pub fn at_rank(size: Count, rank: Size) -> Subset {
  require rank < choose(max_items, size)

  var subset: Subset = 0, rank_left = rank, members_left = size
  for item in reverse 0..max_items {
    if members_left > 0 and choose(item, members_left) <= rank_left {
      subset |= u32(1) << item
      rank_left -= choose(item, members_left)
      members_left -= 1
    }
  }

  subset
}

pub inline fn rank(subset: Subset) -> Int {
  var total = 0
  each_member(subset, (position, member) => { total += choose(member, position + 1) })
  total
}

// Returns the subset of the same size whose rank is one higher, by Gosper's trick: the lowest run
// of members gives its top one to the next place up, and the rest of the run drops to the bottom.
// Returns none for the last subset of a size.
pub inline fn next(subset: Subset) -> Subset? {
  if subset == 0 { return none }
  lowest = subset.trailing_zeros()
  carried = try u32.of(u64(subset) + (u64(1) << lowest))
  carried | (((carried ^ subset) >> 2) >> lowest)
}

// Calls `visit(position, member)` for each member, from the lowest.
pub inline fn each_member(subset: Subset, visit: fn(Item, Item)) {
  var rest = subset, position = 0
  while rest != 0 {
    visit(position, rest.trailing_zeros())
    rest &= rest - 1
    position += 1
  }
}

// Calls `visit(position, member, rank)` for each member, from the lowest, with the rank of the
// subset that's left without it. Each rank comes from the one before, in constant time.
pub inline fn each_removal(subset: Subset, visit: fn(Item, Item, Int)) {
  // The members above the one that's removed each move down a position.
  var rank_of_rest = 0
  each_member(subset, (position, member) => { rank_of_rest += choose(member, position) })
  each_member(subset, (position, member) => {
    rank_of_rest -= choose(member, position)
    visit(position, member, rank_of_rest)
    rank_of_rest += choose(member, position + 1)
  })
}
