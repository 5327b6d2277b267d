// The orders that the answer has to beat, and what each costs. Only claims use these, and they
// share no code with the searches.
part proofs/rivals

import ./fares { no_way }
import ./nights { Night }
import ./subsets { Count, Item, Subset, max_items }
import ./tour { Date, Journey, Stop, Tour }

// `order` has each concert's city, and `nights` says when it's played. `clash` is the one concert
// whose hall is booked, if there is one.
pub spec data Rival { order: List<Int>, nights: List<Night>, clash: Int }

pub const no_clash = -1

// Past the end of the tour this is city 0, so that it has a value for any concert.
pub spec fn Rival.city(self, concert: Int) -> Item {
  opaque

  if @order.get(concert) is some(city) and 0 <= city < max_items { city } else { 0 }
}

pub spec fn Rival.night(self, concert: Int) -> Night {
  opaque

  @nights.get(concert) else Night { date: 0, stamina: 0 }
}

pub spec fn Rival.date(self, concert: Int) -> Date { @night(concert).date }

pub spec fn Rival.stop(self, concert: Int) -> Stop {
  Stop { date: @date(concert), city: @city(concert) }
}

pub spec fn Rival.plays_each_once(self, size: Int) -> Bool {
  opaque

  @order.size == size and every concert, city in @order {
    0 <= city < size and every earlier in 0..concert { @order[earlier] != city }
  }
}

// It keeps rules 1 to 5 of NOTES.md, once the booking at its clash is moved.
pub spec fn Rival.is_possible(self, plan: Tour) -> Bool {
  opaque

  size = plan.cities.size
  @plays_each_once(size)
    and nights.may_open(plan, @night(0))
    and no_clash <= @clash < size
    and (every concert in 0..size {
      is_free(plan, @city(concert), @date(concert)) == (concert != @clash)
    })
    and every concert in 0..size - 1 { @leg(plan, concert) != no_way }
}

// It keeps those rules once these bookings are moved, and no other.
pub spec fn Rival.is_possible_without(self, plan: Tour, moved: [Stop]) -> Bool {
  opaque

  size = plan.cities.size
  @plays_each_once(size)
    and nights.may_open(plan, @night(0))
    and @clash == no_clash
    and (every concert in 0..size {
      is_free(plan, @city(concert), @date(concert))
        or tour.is_listed(moved, @city(concert), @date(concert))
    })
    and every concert in 0..size - 1 { @leg(plan, concert) != no_way }
}

// In cents.
pub spec fn Rival.total(self, plan: Tour) -> Int { @cost_to(plan, plan.cities.size - 1) }

// What it has cost by the time that it arrives for a concert.
pub spec fn Rival.cost_to(self, plan: Tour, concert: Int) -> Int {
  claim result >= 0

  if concert <= 0 { 0 } else { @cost_to(plan, concert - 1) + @leg(plan, concert - 1) }
}

pub spec fn Rival.leg(self, plan: Tour, concert: Int) -> Int {
  fare(plan, concert, @night(concert), @night(concert + 1), @city(concert), @city(concert + 1))
}

pub spec fn is_free(plan: Tour, city: Int, date: Int) -> Bool {
  plan.halls.get(city) is some(row) and row.get(date) is some(:free)
}

// The cost in cents of the cheapest journey that fits between a concert and the next. It's `no_way`
// if there's none, if their nights would break the limit on concerts in a row, or if they'd move
// or drop a concert that's ours.
pub spec fn fare(plan: Tour, concert: Int, night: Night, next: Night, from: Int, to: Int) -> Int {
  opaque

  claim 0 <= result <= no_way

  size = plan.cities.size
  if not (0 <= from < size and 0 <= to < size) { return no_way }
  if not nights.may_follow(plan, concert, night, next) { return no_way }
  if not (plan.may_host(from, night.date) and plan.may_host(to, next.date)) { return no_way }
  least_cost(plan.journeys[from][to], plan.allowance(night.date, next.date))
}

pub spec fn least_cost(choices: [Journey], allowed: Int) -> Int {
  claim 0 <= result <= no_way
  claim every journey in choices {
    journey.hours.units > allowed or result <= journey.cost.units
  }

  claim result == no_way or any journey in choices {
    journey.hours.units <= allowed and journey.cost.units == result
  }

  last = choices.last() else return no_way
  others = least_cost(choices[..choices.size - 1], allowed)
  if last.hours.units <= allowed { min(others, last.cost.units) } else { others }
}

// A fare is the cost of the journey that the itinerary takes, unless it moves a concert of ours.
pub proof fn fare_is_the_chosen_journeys(
  plan: Tour,
  concert: Int,
  night: Night,
  next: Night,
  from: Int,
  to: Int,
) {
  spec start = Stop { date: night.date, city: from }
  spec end = Stop { date: next.date, city: to }

  require nights.may_follow(plan, concert, night, next)
  require 0 <= from < plan.cities.size, 0 <= to < plan.cities.size

  claim fare(plan, concert, night, next, from, to) == match plan.journey_between(start, end) {
    some(journey) if plan.may_host(from, night.date) and plan.may_host(to, next.date) =>
      journey.cost.units
    else => no_way
  }
}

// Rules 4 and 10 of NOTES.md. Every total that's promised is a rival's, so none of them depends on
// playing too many nights running, whichever bookings are moved.
pub proof fn every_rival_rests(plan: Tour, rival: Rival, moved: [Stop]) {
  require rival.is_possible(plan) or rival.is_possible_without(plan, moved)
  claim plan.may_play_on(rival.schedule(plan.cities.size).map(night => night.date))

  nights.schedule_keeps_the_limit(rival.schedule(plan.cities.size), plan)
}

// Rules 5 and 10. Nor does any of them depend on moving or dropping a concert that's ours.
pub proof fn every_rival_keeps_ours(plan: Tour, rival: Rival, moved: [Stop], stop: Stop) {
  require rival.is_possible(plan) or rival.is_possible_without(plan, moved)
  require plan.ours.has(stop)
  claim any concert in 0..plan.cities.size { rival.stop(concert) == stop }

  has_a_schedule(plan, rival)
  nights.signed_date_is_played(rival.schedule(plan.cities.size), plan, stop, plan.cities.size - 1)
}

// So `no_way` can stand for the minimum of an impossible tour, and hides no saving.
pub proof fn totals_are_below_no_way(plan: Tour, rival: Rival) {
  require rival.is_possible(plan)
  claim rival.total(plan) < no_way

  cost_is_limited(plan, rival, plan.cities.size - 1)
}
