part of subsets

pub proof fn same_members(a: Subset, b: Subset) {
  require every item in 0..max_items { has(a, item) == has(b, item) }
  claim a == b

  if a != b {
    prove has(a, (a ^ b).trailing_zeros()) != has(b, (a ^ b).trailing_zeros())
  }
}
