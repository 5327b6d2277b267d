part of rivals

pub proof fn stays_on_the_map(rival: Rival, size: Count) {
  require rival.plays_each_once(size), size >= 1
  claim every concert in 0..=size { rival.city(concert) < size }
}

pub proof fn is_a_permutation(rival: Rival, size: Count) {
  require rival.plays_each_once(size)
  claim rival.order.size == size and is_permutation(rival.order, range_list(0, size))

  pigeonhole_in_range(rival.order, city => city, 0, size)

  prove every city in 0..size { range_list(0, size).count_of(city) == 1 } by {
    counted_once(range_list(0, size), city)
  }
}

proof fn counted_once(order: [Int], city: Int) {
  require order.all_distinct(each => each)
  claim order.count_of(city) == Int(order.has(city))

  if order.size > 0 { counted_once(order[..order.size - 1], city) }
}

// The cities that it plays on the first few dates.
pub spec fn Rival.opening(self, concerts: Int) -> Subset {
  opaque

  if concerts <= 0 { 0 } else { @opening(concerts - 1) | subsets.only(@city(concerts - 1)) }
}

// How many bookings it has moved by the time that it arrives for a concert.
pub spec fn Rival.moves_before(self, concert: Int) -> Int {
  if 0 <= @clash < concert { 1 } else { 0 }
}

pub proof fn cities_differ(rival: Rival, size: Count, earlier: Int, later: Int) {
  require rival.plays_each_once(size), 0 <= earlier < later < size
  claim rival.city(earlier) != rival.city(later)
}

proof fn members_of_opening(rival: Rival, concerts: Int, city: Item) {
  claim subsets.has(rival.opening(concerts), city)
    == any concert in 0..concerts { rival.city(concert) == city }

  if concerts > 0 { members_of_opening(rival, concerts - 1, city) }
}

pub proof fn opening_grows(rival: Rival, size: Count, concert: Int) {
  spec city = rival.city(concert)

  require rival.plays_each_once(size), 0 <= concert < size

  claim city < size and rival.city(concert + 1) < size
  claim not subsets.has(rival.opening(concert), city)
    and subsets.has(rival.opening(concert + 1), city)
  claim rival.opening(concert + 1) == rival.opening(concert) | subsets.only(city)
  claim rival.opening(concert + 1) ^ subsets.only(city) == rival.opening(concert)

  members_of_opening(rival, concert, city)
}

pub proof fn opening_ends_whole(rival: Rival, size: Count) {
  require rival.plays_each_once(size)
  claim rival.opening(size) == subsets.first_items(size)

  pigeonhole_in_range(rival.order, city => city, 0, size)
  prove every concert, city in rival.order { rival.city(concert) == city }
  prove every city in 0..max_items { subsets.has(rival.opening(size), city) == (city < size) } by {
    members_of_opening(rival, size, city)
  }
}

pub spec fn Rival.has_size(self, size: Int) -> Bool {
  @order.size == size
    and @city(size) == 0
    and @night(size) == Night { date: 0, stamina: 0 }
    and every concert, city in @order { @city(concert) == city }
}

// At some of its concerts, it plays different members of `cities`.
pub spec fn Rival.plays(self, from: Int, to: Int, cities: Subset) -> Bool {
  opaque

  every concert in from..to {
    subsets.has(cities, @city(concert))
      and every earlier in from..concert { @city(earlier) != @city(concert) }
  }
}

pub spec fn Rival.matches(self, other: Rival, from: Int, to: Int) -> Bool {
  every concert in from..to {
    @city(concert) == other.city(concert) and @night(concert) == other.night(concert)
  }
}

// It follows `early` up to a concert, plays that on `night` in `city`, and then follows `late`.
pub spec fn spliced(
  early: Rival,
  concert: Int,
  night: Night,
  city: Item,
  late: Rival,
  size: Count,
  clash: Int,
) -> Rival {
  opaque

  require 0 <= concert < size
  claim result.has_size(size) and result.clash == clash
  claim result.city(concert) == city and result.night(concert) == night
  claim result.matches(early, 0, concert) and result.matches(late, concert + 1, size)

  order = range_list(0, size).map(
    at => Int(
      if at < concert { early.city(at) } else if at == concert { city } else { late.city(at) }
    )
  )
  schedule = range_list(0, size).map(at => if at < concert {
    early.night(at)
  } else if at == concert {
    night
  } else {
    late.night(at)
  })

  Rival { order, nights: schedule, clash }
}

pub proof fn plays_one_earlier(
  longer: Rival,
  ending: Rival,
  concert: Int,
  size: Int,
  cities: Subset,
) {
  require ending.plays(concert + 1, size, cities), longer.matches(ending, concert + 1, size)
  require not subsets.has(cities, longer.city(concert))
  claim longer.plays(concert, size, cities | subsets.only(longer.city(concert)))
}

pub proof fn plays_everywhere(rival: Rival, size: Count, cities: Subset) {
  require rival.has_size(size),
    rival.plays(0, size, cities),
    cities & ~subsets.first_items(size) == 0
  claim rival.plays_each_once(size)
}

// The cities that it plays from this concert on.
pub spec fn Rival.closing(self, size: Count, concert: Int) -> Subset {
  subsets.first_items(size) ^ @opening(concert)
}

pub proof fn opening_has_a_size(rival: Rival, size: Count, concert: Int) {
  require rival.plays_each_once(size), 0 <= concert <= size
  decreases size - concert
  claim subsets.is_within(rival.opening(concert), size)
    and subsets.size_of(rival.opening(concert)) == concert
  claim subsets.is_within(rival.closing(size, concert), size)
    and subsets.size_of(rival.closing(size, concert)) == size - concert

  if concert < size {
    opening_has_a_size(rival, size, concert + 1)
    opening_grows(rival, size, concert)
    subsets.one_fewer(rival.opening(concert + 1), rival.city(concert), size)
  } else {
    opening_ends_whole(rival, size)
    subsets.counted_by_bits(subsets.first_items(size), max_items)
  }

  subsets.complement(rival.opening(concert), size)
}

pub proof fn closing_shrinks(rival: Rival, size: Count, concert: Int) {
  require rival.plays_each_once(size), 0 <= concert < size
  claim subsets.has(rival.closing(size, concert), rival.city(concert))
  claim rival.closing(size, concert) ^ subsets.only(rival.city(concert))
    == rival.closing(size, concert + 1)

  opening_grows(rival, size, concert)
}

// The legs between two of its concerts can be made, and cost this much.
pub spec fn Rival.travels(self, plan: Tour, from: Int, to: Int, cents: Int) -> Bool {
  opaque

  @cost_to(plan, to) - @cost_to(plan, from) == cents
    and every concert in from..to { @leg(plan, concert) != no_way }
}

pub spec fn Rival.finds_halls_free(self, plan: Tour, from: Int, to: Int) -> Bool {
  every concert in from..to { is_free(plan, @city(concert), @date(concert)) }
}

pub proof fn same_cities_travel_alike(
  plan: Tour,
  a: Rival,
  b: Rival,
  from: Int,
  to: Int,
  cents: Int,
) {
  require 0 <= from <= to, a.matches(b, from, to + 1), b.travels(plan, from, to, cents)
  decreases to
  claim a.travels(plan, from, to, cents)

  if from < to {
    same_cities_travel_alike(plan, a, b, from, to - 1, cents - b.leg(plan, to - 1))
  }
}

proof fn cost_is_limited(plan: Tour, rival: Rival, concert: Int) {
  require rival.is_possible(plan), 0 <= concert < plan.cities.size
  claim rival.cost_to(plan, concert) <= concert * 100 * tour.max_cost

  if concert > 0 { cost_is_limited(plan, rival, concert - 1) }
}

pub spec fn Rival.schedule(self, size: Int) -> [Night] {
  opaque

  claim result.size == max(size, 0) and every concert, night in result { night == @night(concert) }

  range_list(0, size).map(concert => @night(concert))
}

pub proof fn has_a_schedule(plan: Tour, rival: Rival) {
  require nights.may_open(plan, rival.night(0))
  require every concert in 0..plan.cities.size - 1 { rival.leg(plan, concert) != no_way }
  claim nights.is_schedule(rival.schedule(plan.cities.size), plan)
}

pub proof fn night_is_listed(listed: [Night], plan: Tour, rival: Rival, concert: Int) {
  require nights.are_choices_for(concert, listed, plan),
    rival.is_possible(plan),
    0 <= concert < plan.cities.size
  claim listed.has(rival.night(concert))

  has_a_schedule(plan, rival)
}

pub proof fn none_without_dates(plan: Tour) {
  require not plan.has_enough_dates()
  claim every rival: Rival {
    not rival.is_possible(plan) and not rival.is_possible(plan.without_bookings())
  } by {
    either = if rival.is_possible(plan) { plan } else { plan.without_bookings() }
    has_a_schedule(either, rival)
    nights.schedule_keeps_the_limit(rival.schedule(plan.cities.size), plan)
  }
}
