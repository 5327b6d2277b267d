// Landmarks are a few cities that a walk has to play exactly once. If they're far apart, it can't
// save much by circling one region and skipping another.
import ./fares { Fares, no_way }
import ./subsets { Count, Item, Subset, max_items }

// Several small groups give better bounds than one large one that takes as long.
pub const groups = 4
pub const max_per_group = 16

pub type GroupSize = Int where 1 <= it <= max_per_group
pub type Group = Int where 0 <= it < groups

pub type Landmarks {
  pub readonly per_group: GroupSize,
  pub readonly cities: List<List<Item>>,  // By group.
  codes_by_byte: List<[u64; 256]>,
}

// Each landmark is the unused city that's farthest from the others in its group. Once every city
// is used, groups share them.
pub fn Landmarks.choose(legs: Fares, per_group: GroupSize) -> Landmarks {
  require per_group <= legs.size

  var cities = List<List<Item>>(), unused = legs.cities(), codes = [u64(0); max_items]
  for group in 0..groups {
    var chosen = List<Item>(), outside = legs.cities()

    // The first is the farthest from city 0, which puts it near an edge.
    var gaps = List.filled_by(legs.size, city => distance(legs, 0, city))
    for position in 0..per_group {
      if unused & outside == 0 { unused = legs.cities() }
      landmark = farthest(unused & outside, gaps)
      if position == 0 { gaps.fill(no_way) }
      for city, edit gap in gaps { gap = min(gap, distance(legs, landmark, city)) }
      chosen.push(landmark)
      unused ^= subsets.only(landmark)
      outside ^= subsets.only(landmark)
      codes[landmark] |= u64(1) << (group * max_per_group + position)
    }

    cities.push(chosen)
  }

  Landmarks { per_group, cities, codes_by_byte: unions_by_byte(codes) }
}

fn distance(legs: Fares, a: Item, b: Item) -> Int {
  var least = if a == b { 0 } else { no_way }
  for prices in legs.prices[..legs.prices.size - 1] {
    least = min(least, prices[a][b] / 2 + prices[b][a] / 2)
  }

  least
}

fn farthest(cities: Subset, gaps: [Int]) -> Item {
  var best: Item = cities.trailing_zeros()
  subsets.each_member(cities, (_, city) => {
    if gaps[city] > gaps[best] { best = city }
  })

  best
}

// For each byte of a subset and each value of it, returns the union of those cities' codes.
fn unions_by_byte(codes: [u64; max_items]) -> List<[u64; 256]> {
  var tables = List.filled(4, [u64(0); 256])
  for byte, edit unions in tables {
    for bits in 1..256 {
      unions[bits] = unions[bits & (bits - 1)] | codes[8 * byte + bits.trailing_zeros()]
    }
  }

  tables
}

// Which of each group's landmarks are in some subset.
pub type Codes { packed: u64 }

pub inline fn Landmarks.codes(self, subset: Subset) -> Codes {
  var packed: u64 = 0
  for byte in 0..4 { packed |= @codes_by_byte[byte][(subset >> (8 * byte)) & 255] }
  Codes { packed }
}

// Bit i is set if the subset has the group's landmark i.
pub inline fn Codes.of_group(self, group: Group) -> u16 {
  u16.wrap(@packed >> (group * max_per_group))
}
