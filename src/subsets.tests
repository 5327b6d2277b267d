test choose {
  0, 0   => 1
  5, 2   => 10
  3, 4   => 0
  20, 10 => 184_756
  32, 16 => 601_080_390
}

test "ranks count the subsets of a size in order, with no gaps" {
  size = each(0..=10)
  in_order = List.filled_by(1 << 10, bits => u32(bits)).filter(bits => bits.count_ones() == size)
  expect in_order.size == choose(10, size)
  for position, subset in in_order {
    expect rank(subset) == position
    expect at_rank(size, position) == subset
    if in_order.get(position + 1) is some(following) { expect next(subset) == following }
  }
}

test "any subset can be found from its rank" (subset: Subset) {
  size = subset.count_ones()
  expect at_rank(size, rank(subset)) == subset
  match next(subset) {
    some(following) => expect following == at_rank(size, rank(subset) + 1)
    none => expect rank(subset) == choose(max_items, size) - 1
  }
}

test "taking complements reverses the order" (bits: u32, n: Count) {
  subset = bits & first_items(n)
  expect rank(subset) + rank(first_items(n) ^ subset) == choose(n, subset.count_ones()) - 1
}

test "each removal has the rank of the members that are left" (subset: Subset) {
  var visited = List<(Int, Int, Int)>(), expected = List<(Int, Int, Int)>()
  each_removal(subset, (position, member, rest) => visited.push((position, member, rest)))
  for item in 0..max_items {
    bit = u32(1) << item
    if subset & bit != 0 { expected.push((expected.size, item, rank(subset ^ bit))) }
  }

  expect visited == expected
}
