part of landmarks

// The landmark that a bit of the packed codes stands for.
spec fn owner(cities: [List<Item>], bit: Int) -> Item? {
  opaque

  marks = cities.get(bit / max_per_group) else return none
  marks.get(bit % max_per_group)
}

// It has the codes of the cities that `bits` selects from one byte of a subset.
spec fn is_union(packed: u64, cities: [List<Item>], byte: Int, bits: Int) -> Bool {
  opaque

  0 <= bits < 256 and every bit in 0..64 {
    has_bit(packed, bit)
      == (owner(cities, bit) is some(city) and has_bit(u64(bits), city - 8 * byte))
  }
}

proof fn one_more_city(others: u64, code: u64, cities: [List<Item>], byte: Int, bits: Int) {
  require 1 <= bits < 256, 0 <= byte < 4, is_union(others, cities, byte, bits & (bits - 1))
  require every bit in 0..64 {
    has_bit(code, bit)
      == (owner(cities, bit) is some(city) and city == 8 * byte + bits.trailing_zeros())
  }

  claim is_union(others | code, cities, byte, bits)

  prove every place in 0..64 {
    has_bit(u64(bits), place)
      == (has_bit(u64(bits & (bits - 1)), place) or place == bits.trailing_zeros())
  }
}

proof fn unpacks(codes: Codes, cities: [List<Item>], subset: Subset, group: Group) {
  require cities.size == groups, cities[group].size <= max_per_group
  require every bit in 0..64 {
    has_bit(codes.packed, bit) == (owner(cities, bit) is some(city) and subsets.has(subset, city))
  }

  claim codes.of_group(group) == code_of(cities[group], subset)

  prove every position in 0..max_items {
    subsets.has(codes.of_group(group), position)
      == subsets.has(code_of(cities[group], subset), position)
  }
}
