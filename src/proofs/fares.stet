part of fares

proof fn same_fares_give_same_totals(legs: Fares, plan: Tour) {
  require legs.are_of(plan), legs.base == 0
  claim legs.stand_for(plan)

  prove every rival: Rival {
    legs.allow(rival) == rival.is_possible(plan)
      and (not legs.allow(rival) or legs.cost(rival) == rival.total(plan))
  } by {
    if legs.allow(rival) or rival.is_possible(plan) {
      prove every concert in 0..legs.size { legs.calendar.pick(rival, concert) >= 0 } by {
        night_has_a_pick(legs, plan, rival, concert)
      }

      same_verdict(legs, plan, rival)
    }
  }
}

proof fn night_has_a_pick(legs: Fares, plan: Tour, rival: Rival, concert: Int) {
  require legs.are_of(plan), legs.allow(rival) or rival.is_possible(plan), 0 <= concert < legs.size
  claim legs.calendar.pick(rival, concert) >= 0

  if not legs.allow(rival) {
    rivals.night_is_listed(legs.calendar.nights[concert], plan, rival, concert)
  }
}

proof fn same_verdict(legs: Fares, plan: Tour, rival: Rival) {
  require legs.are_of(plan), rival.plays_each_once(legs.size)
  require every concert in 0..legs.size { legs.calendar.pick(rival, concert) >= 0 }
  claim legs.allow(rival) == rival.is_possible(plan) and legs.cost(rival) == rival.total(plan)

  prove every concert in 0..legs.size { is_alike(legs, plan, rival, concert) }

  same_cost(legs, plan, rival, legs.size - 1)
}

spec fn is_alike(legs: Fares, plan: Tour, rival: Rival, concert: Int) -> Bool {
  (city, date) = (rival.city(concert), rival.date(concert))
  legs.is_free(city, date) == rivals.is_free(plan, city, date)
    and legs.is_movable(city, date) != legs.is_free(city, date)
    and legs.leg(rival, concert)
      == if concert == legs.size - 1 { 0 } else { rival.leg(plan, concert) }
}

proof fn same_cost(legs: Fares, plan: Tour, rival: Rival, concert: Int) {
  require every earlier in 0..concert { legs.leg(rival, earlier) == rival.leg(plan, earlier) }
  claim legs.cost_to(rival, concert) == rival.cost_to(plan, concert)

  if concert > 0 { same_cost(legs, plan, rival, concert - 1) }
}

spec fn is_raised(
  row: [Price; max_items],
  before: [Price; max_items],
  size: Count,
  rise: Int,
) -> Bool {
  every to in 0..size {
    if before[to] == no_way {
      row[to] == no_way
    } else {
      row[to] == before[to] + rise and row[to] != no_way
    }
  }
}

spec fn is_tolled(
  prices: Prices,
  before: Prices,
  size: Count,
  tolls: [Int; max_items],
  cut: Int,
) -> Bool {
  every from in 0..size {
    is_raised(prices[from], before[from], size, tolls[from] - cut)
  }
}

// A leg is cut by as much whichever nights it joins.
spec fn Cuts.suit(self, dates: Calendar) -> Bool {
  @by_kind.size == dates.terms.size + 1
    and @by_concert.size == dates.nights.size
    and every concert, cut in @by_concert {
      every pick: Int {
        every next: Int {
          if dates.link(concert, pick, next) is some(kind) { @by_kind.get(kind) == cut }
        }
      }
    }
}

spec fn Fares.are_tolled(self, before: Fares, tolls: [Int; max_items], cuts: Cuts) -> Bool {
  @size == before.size
    and @free == before.free
    and @movable == before.movable
    and @calendar == before.calendar
    and @prices.size == before.prices.size
    and cuts.suit(@calendar)
    and every kind, cut in cuts.by_kind {
      is_tolled(@prices[kind], before.prices[kind], @size, tolls, cut)
    }
}

proof fn tolled_leg(
  legs: Fares,
  before: Fares,
  tolls: [Int; max_items],
  cuts: Cuts,
  rival: Rival,
  concert: Int,
) {
  require legs.are_tolled(before, tolls, cuts),
    rival.plays_each_once(legs.size),
    0 <= concert < legs.size
  claim (legs.leg(rival, concert) == no_way) == (before.leg(rival, concert) == no_way)
  claim legs.leg(rival, concert) == no_way
    or legs.leg(rival, concert)
      == before.leg(rival, concert) + tolls[rival.city(concert)] - cuts.by_concert[concert]
}

proof fn tolled_cost(
  legs: Fares,
  before: Fares,
  tolls: [Int; max_items],
  cuts: Cuts,
  rival: Rival,
  concert: Int,
) {
  require legs.are_tolled(before, tolls, cuts), before.allow(rival), 0 <= concert <= legs.size
  require rival.order.size == legs.size
  claim legs.cost_to(rival, concert)
    == before.cost_to(rival, concert)
      + rival.order[..concert].sum(city => tolls.get(city) else 0)
      - cuts.by_concert[..concert].sum()

  if concert > 0 {
    tolled_cost(legs, before, tolls, cuts, rival, concert - 1)
    tolled_leg(legs, before, tolls, cuts, rival, concert - 1)
  }
}

proof fn tolls_keep_totals(legs: Fares, before: Fares, tolls: [Int; max_items], cuts: Cuts) {
  require legs.are_tolled(before, tolls, cuts)
  require legs.base == before.base - tolls[..legs.size].sum() + cuts.by_concert.sum()
  claim legs.agree_with(before)

  prove range_list(0, legs.size).sum(city => tolls.get(city) else 0) == tolls[..legs.size].sum()
  prove every rival: Rival { legs.allow(rival) == before.allow(rival) } by {
    if rival.plays_each_once(legs.size) {
      prove every concert in 0..legs.size {
        (legs.leg(rival, concert) == no_way) == (before.leg(rival, concert) == no_way)
      }
    }
  }

  prove every rival: Rival {
    if before.allow(rival) {
      legs.base + legs.cost(rival) == before.base + before.cost(rival)
    }
  } by {
    rivals.is_a_permutation(rival, legs.size)
    tolled_cost(legs, before, tolls, cuts, rival, legs.size)
  }
}

pub proof fn same_cities_cost_the_same(legs: Fares, a: Rival, b: Rival, from: Int, to: Int) {
  require 0 <= from <= to, a.matches(b, from, to + 1)
  decreases to
  claim legs.cost_to(a, to) - legs.cost_to(a, from) == legs.cost_to(b, to) - legs.cost_to(b, from)
  claim every concert in from..to { legs.leg(a, concert) == legs.leg(b, concert) }

  if from < to { same_cities_cost_the_same(legs, a, b, from, to - 1) }
}

pub proof fn freed_alike(legs: Fares, plan: Tour) {
  require legs.are_of(plan), legs.base == 0
  claim legs.without_bookings().stand_for(plan.without_bookings())

  calendar.halls_change_no_link(legs.calendar, plan, plan.without_bookings())
  same_fares_give_same_totals(legs.without_bookings(), plan.without_bookings())
}

pub proof fn follows_the_calendar(legs: Fares, rival: Rival, concert: Int) {
  spec pick = legs.calendar.pick(rival, concert)

  require legs.allow(rival), 0 <= concert < legs.size

  claim legs.calendar.has(concert, pick)
    and legs.calendar.night(concert, pick) == rival.night(concert)
  claim pick < legs.calendar.kinds[concert].size
  claim legs.calendar.link(concert, pick, legs.calendar.pick(rival, concert + 1)) is not none
}
