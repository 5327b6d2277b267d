part of rivals

pub proof fn stays_on_the_map(rival: Rival, size: Count) {
  require rival.plays_each_once(size), size >= 1
  claim every concert in 0..=size { rival.city(concert) < size }
}

pub proof fn is_a_permutation(rival: Rival, size: Count) {
  require rival.plays_each_once(size)
  claim rival.order.size == size and is_permutation(rival.order, range_list(0, size))

  pigeonhole_in_range(rival.order, city => city, 0, size)
  prove every city in 0..size { rival.order.count_of(city) == 1 } by {
    counted_once(rival.order, city)
  }

  prove every city in 0..size { range_list(0, size).count_of(city) == 1 } by {
    counted_once(range_list(0, size), city)
  }
}

proof fn counted_once(order: [Int], city: Int) {
  require order.all_distinct(each => each)
  claim order.count_of(city) == Int(order.has(city))

  if order.size > 0 { counted_once(order[..order.size - 1], city) }
}

// The cities that it plays on the first few dates.
pub spec fn Rival.opening(self, concerts: Int) -> Subset {
  opaque

  if concerts <= 0 { 0 } else { @opening(concerts - 1) | subsets.only(@city(concerts - 1)) }
}

// How many bookings it has moved by the time that it arrives for a concert.
pub spec fn Rival.moves_before(self, concert: Int) -> Int {
  if 0 <= @clash < concert { 1 } else { 0 }
}

pub proof fn cities_differ(rival: Rival, size: Count, earlier: Int, later: Int) {
  require rival.plays_each_once(size), 0 <= earlier < later < size
  claim rival.city(earlier) != rival.city(later)
}

proof fn members_of_opening(rival: Rival, concerts: Int, city: Item) {
  claim subsets.has(rival.opening(concerts), city)
    == any concert in 0..concerts { rival.city(concert) == city }

  if concerts > 0 { members_of_opening(rival, concerts - 1, city) }
}

pub proof fn opening_grows(rival: Rival, size: Count, concert: Int) {
  spec city = rival.city(concert)

  require rival.plays_each_once(size), 0 <= concert < size

  claim city < size and rival.city(concert + 1) < size
  claim not subsets.has(rival.opening(concert), city)
    and subsets.has(rival.opening(concert + 1), city)
  claim rival.opening(concert + 1) == rival.opening(concert) | subsets.only(city)
  claim rival.opening(concert + 1) ^ subsets.only(city) == rival.opening(concert)

  stays_on_the_map(rival, size)
  members_of_opening(rival, concert, city)
  prove every earlier in 0..concert { rival.city(earlier) != city } by {
    cities_differ(rival, size, earlier, concert)
  }

  subsets.with_member(rival.opening(concert), city)
}

pub proof fn opening_ends_whole(rival: Rival, size: Count) {
  require rival.plays_each_once(size)
  claim rival.opening(size) == subsets.first_items(size)

  pigeonhole_in_range(rival.order, city => city, 0, size)
  prove every concert, city in rival.order { rival.city(concert) == city }
  prove every city in 0..max_items { subsets.has(rival.opening(size), city) == (city < size) } by {
    members_of_opening(rival, size, city)
  }

  subsets.members_of_first(size)
  subsets.same_members(rival.opening(size), subsets.first_items(size))
}
