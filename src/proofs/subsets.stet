part of subsets

pub proof fn same_members(a: Subset, b: Subset) {
  require every item in 0..max_items { has(a, item) == has(b, item) }
  claim a == b
}

pub proof fn with_member(subset: Subset, item: Item) {
  require not has(subset, item)
  claim every other in 0..max_items {
    has(subset | only(item), other) == (other == item or has(subset, other))
  }

  claim (subset | only(item)) ^ only(item) == subset
  claim (subset | only(item)).count_ones() == subset.count_ones() + 1
}

pub proof fn members_of_first(n: Count) {
  claim every item in 0..max_items { has(first_items(n), item) == (item < n) }
  claim first_items(n).count_ones() == n
}

pub proof fn without_member(subset: Subset, member: Item) {
  require has(subset, member)
  claim every other in 0..max_items {
    has(subset ^ only(member), other) == (other != member and has(subset, other))
  }

  claim (subset ^ only(member)) | only(member) == subset
}
