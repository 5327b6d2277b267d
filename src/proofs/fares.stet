part of fares

proof fn same_fares_give_same_totals(fares: Fares, plan: Tour) {
  require fares.are_of(plan), fares.base == 0
  claim fares.stand_for(plan)

  prove every rival: Rival {
    fares.allow(rival) == rival.is_possible(plan)
      and (not fares.allow(rival) or fares.cost(rival) == rival.total(plan))
  } by {
    if fares.allow(rival) or rival.is_possible(plan) {
      prove every concert in 0..fares.size { fares.calendar.pick(rival, concert) >= 0 } by {
        night_has_a_pick(fares, plan, rival, concert)
      }

      same_verdict(fares, plan, rival)
    }
  }
}

proof fn night_has_a_pick(fares: Fares, plan: Tour, rival: Rival, concert: Int) {
  require fares.are_of(plan),
    fares.allow(rival) or rival.is_possible(plan),
    0 <= concert < fares.size
  claim fares.calendar.pick(rival, concert) >= 0

  if not fares.allow(rival) {
    rivals.night_is_listed(fares.calendar.nights[concert], plan, rival, concert)
  }
}

proof fn same_verdict(fares: Fares, plan: Tour, rival: Rival) {
  require fares.are_of(plan), rival.plays_each_once(fares.size)
  require every concert in 0..fares.size { fares.calendar.pick(rival, concert) >= 0 }
  claim fares.allow(rival) == rival.is_possible(plan) and fares.cost(rival) == rival.total(plan)

  prove every concert in 0..fares.size { is_alike(fares, plan, rival, concert) }

  same_cost(fares, plan, rival, fares.size - 1)
}

spec fn is_alike(fares: Fares, plan: Tour, rival: Rival, concert: Int) -> Bool {
  (city, date) = (rival.city(concert), rival.date(concert))
  fares.is_free(city, date) == rivals.is_free(plan, city, date)
    and fares.is_movable(city, date) != fares.is_free(city, date)
    and fares.leg(rival, concert)
      == if concert == fares.size - 1 { 0 } else { rival.leg(plan, concert) }
}

proof fn same_cost(fares: Fares, plan: Tour, rival: Rival, concert: Int) {
  require every earlier in 0..concert { fares.leg(rival, earlier) == rival.leg(plan, earlier) }
  claim fares.cost_to(rival, concert) == rival.cost_to(plan, concert)

  if concert > 0 { same_cost(fares, plan, rival, concert - 1) }
}

spec fn is_raised(
  row: [Price; max_items],
  before: [Price; max_items],
  size: Count,
  rise: Int,
) -> Bool {
  every to in 0..size {
    if before[to] == no_way {
      row[to] == no_way
    } else {
      row[to] == before[to] + rise and row[to] != no_way
    }
  }
}

spec fn is_tolled(
  prices: Prices,
  before: Prices,
  size: Count,
  tolls: [Int; max_items],
  cut: Int,
) -> Bool {
  every from in 0..size {
    is_raised(prices[from], before[from], size, tolls[from] - cut)
  }
}

// A leg is cut by as much whichever nights it joins.
spec fn Cuts.suit(self, dates: Calendar) -> Bool {
  @by_kind.size == dates.terms.size + 1
    and @by_concert.size == dates.nights.size
    and every concert, cut in @by_concert {
      every pick: Int {
        every next: Int {
          if dates.link(concert, pick, next) is some(kind) { @by_kind.get(kind) == cut }
        }
      }
    }
}

spec fn Fares.are_tolled(self, before: Fares, tolls: [Int; max_items], cuts: Cuts) -> Bool {
  @size == before.size
    and @free == before.free
    and @movable == before.movable
    and @calendar == before.calendar
    and @prices.size == before.prices.size
    and cuts.suit(@calendar)
    and every kind, cut in cuts.by_kind {
      is_tolled(@prices[kind], before.prices[kind], @size, tolls, cut)
    }
}

proof fn tolled_leg(
  fares: Fares,
  before: Fares,
  tolls: [Int; max_items],
  cuts: Cuts,
  rival: Rival,
  concert: Int,
) {
  require fares.are_tolled(before, tolls, cuts),
    rival.plays_each_once(fares.size),
    0 <= concert < fares.size
  claim (fares.leg(rival, concert) == no_way) == (before.leg(rival, concert) == no_way)
  claim fares.leg(rival, concert) == no_way
    or fares.leg(rival, concert)
      == before.leg(rival, concert) + tolls[rival.city(concert)] - cuts.by_concert[concert]
}

proof fn tolled_cost(
  fares: Fares,
  before: Fares,
  tolls: [Int; max_items],
  cuts: Cuts,
  rival: Rival,
  concert: Int,
) {
  require fares.are_tolled(before, tolls, cuts), before.allow(rival), 0 <= concert <= fares.size
  require rival.order.size == fares.size
  claim fares.cost_to(rival, concert)
    == before.cost_to(rival, concert)
      + rival.order[..concert].sum(city => tolls.get(city) else 0)
      - cuts.by_concert[..concert].sum()

  if concert > 0 {
    tolled_cost(fares, before, tolls, cuts, rival, concert - 1)
    tolled_leg(fares, before, tolls, cuts, rival, concert - 1)
  }
}

proof fn tolls_keep_totals(fares: Fares, before: Fares, tolls: [Int; max_items], cuts: Cuts) {
  require fares.are_tolled(before, tolls, cuts)
  require fares.base == before.base - tolls[..fares.size].sum() + cuts.by_concert.sum()
  claim fares.agree_with(before)

  prove range_list(0, fares.size).sum(city => tolls.get(city) else 0) == tolls[..fares.size].sum()
  prove every rival: Rival { fares.allow(rival) == before.allow(rival) } by {
    if rival.plays_each_once(fares.size) {
      prove every concert in 0..fares.size {
        (fares.leg(rival, concert) == no_way) == (before.leg(rival, concert) == no_way)
      }
    }
  }

  prove every rival: Rival {
    if before.allow(rival) {
      fares.base + fares.cost(rival) == before.base + before.cost(rival)
    }
  } by {
    rivals.is_a_permutation(rival, fares.size)
    tolled_cost(fares, before, tolls, cuts, rival, fares.size)
  }
}

pub proof fn same_cities_cost_the_same(fares: Fares, a: Rival, b: Rival, from: Int, to: Int) {
  require 0 <= from <= to, a.matches(b, from, to + 1)
  decreases to
  claim fares.cost_to(a, to) - fares.cost_to(a, from)
    == fares.cost_to(b, to) - fares.cost_to(b, from)
  claim every concert in from..to { fares.leg(a, concert) == fares.leg(b, concert) }

  if from < to { same_cities_cost_the_same(fares, a, b, from, to - 1) }
}

pub proof fn freed_alike(fares: Fares, plan: Tour) {
  require fares.are_of(plan), fares.base == 0
  claim fares.without_bookings().stand_for(plan.without_bookings())

  calendar.halls_change_no_link(fares.calendar, plan, plan.without_bookings())
  same_fares_give_same_totals(fares.without_bookings(), plan.without_bookings())
}

pub proof fn follows_the_calendar(fares: Fares, rival: Rival, concert: Int) {
  spec pick = fares.calendar.pick(rival, concert)

  require fares.allow(rival), 0 <= concert < fares.size

  claim fares.calendar.has(concert, pick)
    and fares.calendar.night(concert, pick) == rival.night(concert)
  claim pick < fares.calendar.kinds[concert].size
  claim fares.calendar.link(concert, pick, fares.calendar.pick(rival, concert + 1)) is not none
}
