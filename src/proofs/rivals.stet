part of rivals

pub proof fn stays_on_the_map(rival: Rival, size: Count) {
  require rival.plays_each_once(size), size >= 1
  claim every concert in 0..=size { rival.city(concert) < size }
}

pub proof fn is_a_permutation(rival: Rival, size: Count) {
  require rival.plays_each_once(size)
  claim rival.order.size == size and is_permutation(rival.order, range_list(0, size))

  pigeonhole_in_range(rival.order, city => city, 0, size)
  prove every city in 0..size { rival.order.count_of(city) == 1 } by {
    counted_once(rival.order, city)
  }

  prove every city in 0..size { range_list(0, size).count_of(city) == 1 } by {
    counted_once(range_list(0, size), city)
  }
}

proof fn counted_once(order: [Int], city: Int) {
  require order.all_distinct(each => each)
  claim order.count_of(city) == Int(order.has(city))

  if order.size > 0 { counted_once(order[..order.size - 1], city) }
}
