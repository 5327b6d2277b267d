// Landmarks are a few cities that a walk has to play exactly once. If they're far apart, it can't
// save much by circling one region and skipping another.
part proofs/landmarks

import ./fares { Fares, no_way }
import ./subsets { Count, Item, Subset, max_items }

// Several small groups give better bounds than one large one that takes as long.
pub const groups = 4
pub const max_per_group = 16

pub type GroupSize = Int where 1 <= it <= max_per_group
pub type Group = Int where 0 <= it < groups

pub type Landmarks {
  pub readonly per_group: GroupSize,
  pub readonly cities: List<List<Item>>,  // By group.
  codes_by_byte: List<[u64; 256]>,
}
  claim @cities.size == groups
  claim every marks in @cities { marks.size == @per_group }
  claim @codes_by_byte.size == 4
  claim every byte, unions in @codes_by_byte {
    every bits in 0..256 { is_union(unions[bits], @cities, byte, bits) }
  }

// They're different cities of the tour.
pub spec fn is_group(marks: [Item], size: Int) -> Bool {
  marks.size <= max_per_group
    and marks.all_distinct(city => city)
    and every city in marks { city < size }
}

// Bit i is set if the subset has landmark i.
pub spec fn code_of(marks: [Item], subset: Subset) -> Subset {
  opaque

  claim every position in 0..max_items {
    subsets.has(result, position)
      == (position < marks.size and subsets.has(subset, marks[position]))
  }

  last = marks.last() else return 0
  others = code_of(marks[..marks.size - 1], subset)
  if marks.size <= max_items and subsets.has(subset, last) {
    others | subsets.only(marks.size - 1)
  } else {
    others
  }
}

// Every group starts with the anchors. Each other landmark is the unused city that's farthest from
// the rest of its group. Once every city is used, groups share them.
pub fn Landmarks.choose(fares: Fares, per_group: GroupSize, anchors: Subset) -> Landmarks {
  require per_group <= fares.size
  claim result.per_group == per_group
  claim every marks in result.cities { is_group(marks, fares.size) }

  var cities = List<List<Item>>(), unused = fares.cities()
  for group in 0..groups {
    invariant cities.size == group

    var chosen = List<Item>(), outside = fares.cities()

    // The first is the farthest from city 0, which puts it near an edge.
    var gaps = List.filled_by(fares.size, city => distance(fares, 0, city))
    for position in 0..per_group {
      invariant chosen.size == position and is_group(chosen, fares.size)
      invariant every city in chosen { not subsets.has(outside, city) }
      invariant outside & ~fares.cities() == 0

      if unused & outside == 0 { unused = fares.cities() }
      wanted = if anchors & outside != 0 { anchors } else { unused }
      landmark = farthest(wanted & outside, gaps)
      if position == 0 { gaps.fill(no_way) }
      for city, edit gap in gaps { gap = min(gap, distance(fares, landmark, city)) }
      chosen.push(landmark)
      unused &= ~subsets.only(landmark)
      outside ^= subsets.only(landmark)
    }

    cities.push(chosen)
  }

  Landmarks { per_group, codes_by_byte: unions_by_byte(cities), cities }
}

fn distance(fares: Fares, a: Item, b: Item) -> Int {
  var least = if a == b { 0 } else { no_way }
  for prices in fares.prices[..fares.prices.size - 1] {
    least = min(least, prices[a][b] / 2 + prices[b][a] / 2)
  }

  least
}

fn farthest(cities: Subset, gaps: [Int]) -> Item {
  claim subsets.has(cities, result)

  var best: Item = cities.trailing_zeros()
  subsets.each_member(cities, (_, city) => {
    if gaps[city] > gaps[best] { best = city }
  })

  best
}

// Returns each city's bits, with a 16-bit code for each group.
fn codes_by_city(cities: [List<Item>]) -> [u64; max_items] {
  claim every city in 0..max_items {
    every bit in 0..64 { has_bit(result[city], bit) == (owner(cities, bit) == city) }
  }

  var codes = [u64(0); max_items]
  for next in 0..64 {
    invariant every city in 0..max_items {
      every bit in 0..64 {
        has_bit(codes[city], bit) == (bit < next and owner(cities, bit) == city)
      }
    }

    city = cities[next / max_per_group].get(next % max_per_group) else continue
    codes[city] |= u64(1) << next
  }

  codes
}

// For each byte of a subset and each value of it, returns the union of those cities' codes.
fn unions_by_byte(cities: [List<Item>]) -> List<[u64; 256]> {
  claim result.size == 4
  claim every byte, unions in result {
    every bits in 0..256 { is_union(unions[bits], cities, byte, bits) }
  }

  codes = codes_by_city(cities)
  var tables = List<[u64; 256]>()
  for byte in 0..4 {
    var unions = [u64(0); 256]
    for bits in 1..256 {
      invariant every lower in 0..bits { is_union(unions[lower], cities, byte, lower) }

      proof one_more_city(
        unions[bits & (bits - 1)],
        codes[8 * byte + bits.trailing_zeros()],
        cities,
        byte,
        bits,
      )
      unions[bits] = unions[bits & (bits - 1)] | codes[8 * byte + bits.trailing_zeros()]
    }

    tables.push(unions)
  }

  tables
}

// Which of each group's landmarks are in some subset.
pub type Codes { packed: u64 }

pub inline fn Landmarks.codes(self, subset: Subset) -> Codes {
  claim every group in 0..groups { result.of_group(group) == code_of(@cities[group], subset) } by {
    unpacks(result, @cities, subset, group)
  }

  var packed: u64 = 0
  for byte in 0..4 {
    invariant every bit in 0..64 {
      has_bit(packed, bit)
        == (owner(@cities, bit) is some(city) and city < 8 * byte and subsets.has(subset, city))
    }

    packed |= @codes_by_byte[byte][(subset >> (8 * byte)) & 255]
  }

  Codes { packed }
}

// Bit i is set if the subset has the group's landmark i.
pub inline fn Codes.of_group(self, group: Group) -> u16 {
  u16.wrap(@packed >> (group * max_per_group))
}
