// What the travel manager knows: the cities, the dates, the halls' bookings, the concerts that
// are signed for and the journeys.
import time
import ./subsets { Subset }

pub const max_cities = subsets.max_items
pub const max_spare_dates = 12
pub const max_dates = max_cities + max_spare_dates

// With this limit, the longest tour's total in cents fits in 62 bits.
pub const max_cost = 1_000_000_000_000_000

pub type Money = Decimal(2)
pub type Cost = Money where 0 <= it <= max_cost
pub type Hours = Decimal(2)
pub type Span = Hours where it >= 0

// A position in a Tour's `cities`.
pub type City = Int

// A position in a Tour's `dates`.
pub type Date = Int where 0 <= it < max_dates

// A number of concerts on consecutive days.
pub type RunLength = Int where it >= 1

// `by` says how the orchestra travels, and may be empty.
pub data Journey { cost: Cost, hours: Span, by: Text = "" }

// The text is what the manager calls the booking. A hall that we've signed for is free to us.
pub type Hall = free | booked(Text)

// A city's hall on a date. It's where and when a concert is played, or a booking is in the way.
pub data Stop { date: Date, city: City }

// A booking, and what the cheapest tour would cost if it alone were moved.
pub data Constraint { date: Int, city: City, total_without: Money }

// Each city has a concert on one of the dates. Concerts are numbered from 0, in order of date.
pub data Tour {
  cities: List<Text>,
  dates: List<time.Date>,
  halls: List<List<Hall>>,              // By city, and then by date.
  journeys: List<List<List<Journey>>>,  // By the city that they leave, and then the one they reach.
  reserve: Span = 0,                    // The time between two concerts that isn't for travel.
  in_a_row: RunLength? = none,          // The longest run that may be played.
  ours: List<Stop> = [],                // The concerts that we've signed for, which may conflict.
}
  where 1 <= cities.size <= max_cities
    and cities.size <= dates.size <= cities.size + max_spare_dates
    and is_grid(halls, cities.size, dates.size)
    and is_grid(journeys, cities.size, cities.size)
    and ours.all(stop => 0 <= stop.city < cities.size and stop.date < dates.size)

fn is_grid<T>(rows: [List<T>], height: Int, width: Int) -> Bool {
  rows.size == height and rows.all(row => row.size == width)
}

pub fn Tour.spare_dates(self) -> Int { @dates.size - @cities.size }

pub fn Tour.is_free(self, city: City, date: Int) -> Bool { @halls[city][date] is :free }

// Leaving the dates in `start..end` unplayed would drop a concert that's ours.
pub spec fn Tour.drops_ours(self, start: Int, end: Int) -> Bool {
  any stop in @ours { start <= stop.date < end }
}

pub fn Tour.may_skip(self, start: Int, end: Int) -> Bool {
  claim result == not @drops_ours(start, end)

  @ours.all(stop => stop.date < start or stop.date >= end)
}

// We haven't signed for this city on another date, or for another city on this date.
pub spec fn Tour.may_host(self, city: City, date: Int) -> Bool {
  every stop in @ours { (stop.city == city) == (stop.date == date) }
}

pub spec fn Tour.are_hosts(self, cities: Subset, date: Int) -> Bool {
  every city in 0..@cities.size { subsets.has(cities, city) == @may_host(city, date) }
}

// Returns the cities that the concerts that are ours leave for a date, whether or not they're
// booked.
pub fn Tour.hosts_on(self, date: Date) -> Subset {
  claim @are_hosts(result, date)

  var hosts = subsets.first_items(@cities.size)
  for stop in @ours {
    hosts &= if stop.date == date { subsets.only(stop.city) } else { ~subsets.only(stop.city) }
  }

  hosts
}

// Returns true if any journey leaves or reaches the city, however slowly.
pub fn Tour.has_journeys(self, city: City) -> Bool {
  @journeys[city].any(choices => not choices.is_empty())
    or @journeys.any(row => not row[city].is_empty())
}

pub fn Tour.without_bookings(self) -> Tour {
  claim every row in result.halls {
    every hall in row { hall is :free }
  }

  claim result.differs_only_in_halls(self)

  Tour { ..self, halls: List.filled(@cities.size, List.filled(@dates.size, Hall.free)) }
}

// Returns the tour as it would be if these bookings were moved.
pub fn Tour.without(self, moved: [Stop]) -> Tour {
  claim result.is_freed(self, moved)

  var halls = @halls
  for booking in moved { halls[booking.city][booking.date] = :free }
  Tour { ..self, halls }
}

pub spec fn Tour.is_freed(self, before: Tour, moved: [Stop]) -> Bool {
  @differs_only_in_halls(before) and every city in 0..@cities.size {
    every date in 0..@dates.size {
      (@halls[city][date] is :free)
        == (before.halls[city][date] is :free or is_listed(moved, city, date))
    }
  }
}

pub spec fn Tour.differs_only_in_halls(self, other: Tour) -> Bool {
  @cities == other.cities
    and @dates == other.dates
    and @journeys == other.journeys
    and @reserve == other.reserve
    and @in_a_row == other.in_a_row
    and @ours == other.ours
}

pub spec fn is_listed(bookings: [Stop], city: Int, date: Int) -> Bool {
  any booking in bookings { booking.city == city and booking.date == date }
}

// Rule 4 of NOTES.md, given each concert's date: any run that would be too long has a gap in it.
pub spec fn Tour.may_play_on(self, dates: [Date]) -> Bool {
  opaque

  most = @in_a_row else dates.size
  dates.size == @cities.size
    and (every date in dates { date < @dates.size })
    and (every concert in 1..dates.size { dates[concert - 1] < dates[concert] })
    and every first in 0..dates.size - most { @has_gap(dates, first, first + most) }
}

// The concerts from `first` to `last` aren't all on consecutive days.
pub spec fn Tour.has_gap(self, dates: [Date], first: Int, last: Int) -> Bool {
  opaque

  0 <= first
    and last < dates.size
    and any concert in first..last { @days_apart(dates[concert], dates[concert + 1]) != 1 }
}

pub spec fn Tour.has_enough_dates(self) -> Bool {
  opaque

  any dates: List<Date> { @may_play_on(dates) }
}

pub spec fn Tour.days_apart(self, date: Date, later: Date) -> Int {
  opaque

  if max(date, later) >= @dates.size { return 0 }
  @dates[later].day_number() - @dates[date].day_number()
}

pub fn Tour.days_between(self, date: Date, later: Date) -> Int {
  claim result == @days_apart(date, later)

  time.days_between(@dates[date], @dates[later])
}

// In hundredths of an hour: 24 hours for each day between two concerts, less the reserve.
pub spec fn Tour.allowance(self, date: Date, later: Date) -> Int {
  opaque

  2400 * @days_apart(date, later) - @reserve.units
}

// Returns the time there is for travel between concerts on two dates, which may be less than none.
pub fn Tour.hours_between(self, date: Date, later: Date) -> Hours {
  claim result.units == @allowance(date, later)

  day: Hours = 24
  day * @days_between(date, later) - @reserve
}

// Returns the cheapest way to get from one concert to the next. Of those that cost the same, it's
// the quickest, and then the first.
pub fn Tour.journey_between(self, from: Stop, to: Stop) -> Journey? {
  spec choices = @journeys[from.city][to.city]
  claim match result {
    some(chosen) => is_cheapest_in_time(chosen, choices, @allowance(from.date, to.date))
    none => every journey in choices { journey.hours.units > @allowance(from.date, to.date) }
  }

  claim if result is some(chosen) { wins_ties(chosen, choices) }

  allowed = @hours_between(from.date, to.date)
  @journeys[from.city][to.city]
    .filter(journey => journey.hours <= allowed)
    .min_by(journey => (journey.cost, journey.hours))
}

pub spec fn is_cheapest_in_time(chosen: Journey, choices: [Journey], allowed: Int) -> Bool {
  choices.has(chosen)
    and chosen.hours.units <= allowed
    and every other in choices { other.hours.units > allowed or other.cost >= chosen.cost }
}

// Any other journey at the same cost is slower, or else is as quick and is listed later.
pub spec fn wins_ties(chosen: Journey, choices: [Journey]) -> Bool {
  any place in 0..choices.size {
    choices[place] == chosen and every other_place, other in choices {
      other.cost != chosen.cost
        or other.hours > chosen.hours
        or (other.hours == chosen.hours and other_place >= place)
    }
  }
}
