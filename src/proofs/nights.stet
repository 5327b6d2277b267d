// The schedules are just the choices of dates that keep the limit and have all that are ours, and
// none of their nights is lost.
part of nights

// How many concerts have been played on consecutive days, up to and including this one.
pub spec fn run_at(dates: [Date], plan: Tour, concert: Int) -> Int {
  claim 1 <= result <= max(concert, 0) + 1

  if 0 < concert < dates.size and plan.days_apart(dates[concert - 1], dates[concert]) == 1 {
    run_at(dates, plan, concert - 1) + 1
  } else {
    1
  }
}

proof fn run_has_no_gap(dates: [Date], plan: Tour, first: Int, last: Int) {
  require 0 <= first <= last < dates.size
  decreases last
  claim (run_at(dates, plan, last) <= last - first) == plan.has_gap(dates, first, last)

  if first < last { run_has_no_gap(dates, plan, first, last - 1) }
}

pub proof fn short_runs_keep_the_limit(dates: [Date], plan: Tour) {
  spec most = plan.in_a_row else dates.size

  require dates.size == plan.cities.size, every date in dates { date < plan.dates.size }
  require every concert in 1..dates.size { dates[concert - 1] < dates[concert] }
  require every concert in 0..dates.size { run_at(dates, plan, concert) <= most }

  claim plan.may_play_on(dates)

  prove every first in 0..dates.size - most { plan.has_gap(dates, first, first + most) } by {
    run_has_no_gap(dates, plan, first, first + most)
  }
}

pub spec fn schedule_on(dates: [Date], plan: Tour) -> [Night] {
  opaque

  claim result.size == dates.size
  claim every concert, night in result { night == night_on(dates, plan, concert) }

  range_list(0, dates.size).map(concert => night_on(dates, plan, concert))
}

spec fn night_on(dates: [Date], plan: Tour, concert: Int) -> Night {
  size = plan.cities.size
  stamina = min((plan.in_a_row else size) - run_at(dates, plan, concert), size - 1 - concert)
  Night { date: dates.get(concert) else 0, stamina: max(stamina, 0) }
}

pub proof fn dates_have_a_schedule(dates: [Date], plan: Tour) {
  spec schedule = schedule_on(dates, plan)

  require plan.may_play_on(dates), every stop in plan.ours { dates.has(stop.date) }

  claim is_schedule(schedule, plan)
    and every concert, date in dates { schedule[concert].date == date }

  most = plan.in_a_row else dates.size
  prove every concert in 0..dates.size { run_at(dates, plan, concert) <= most } by {
    if concert >= most { run_has_no_gap(dates, plan, concert - most, concert) }
  }
}

pub proof fn schedule_keeps_the_limit(schedule: [Night], plan: Tour) {
  spec dates = schedule.map(night => night.date)

  require is_schedule(schedule, plan)

  claim plan.may_play_on(dates) and plan.has_enough_dates()

  prove every concert in 0..dates.size {
    run_at(dates, plan, concert) <= (plan.in_a_row else dates.size)
  } by {
    stamina_is_limited(schedule, dates, plan, concert)
  }

  short_runs_keep_the_limit(dates, plan)
}

proof fn stamina_is_limited(schedule: [Night], dates: [Date], plan: Tour, concert: Int) {
  require is_schedule(schedule, plan), 0 <= concert < schedule.size == dates.size
  require every at, date in dates { schedule[at].date == date }
  claim 0
    <= schedule[concert].stamina
    <= (plan.in_a_row else dates.size) - run_at(dates, plan, concert)

  if concert > 0 { stamina_is_limited(schedule, dates, plan, concert - 1) }
}

pub proof fn signed_date_is_played(schedule: [Night], plan: Tour, stop: Stop, concert: Int) {
  require is_schedule(schedule, plan), plan.ours.has(stop), 0 <= concert < schedule.size
  require stop.date <= schedule[concert].date or concert == schedule.size - 1
  decreases concert
  claim any night in schedule { night.date == stop.date }

  if concert > 0 and stop.date < schedule[concert].date {
    signed_date_is_played(schedule, plan, stop, concert - 1)
  }
}

proof fn date_is_near(schedule: [Night], plan: Tour, concert: Int) {
  require is_schedule(schedule, plan), 0 <= concert < schedule.size
  claim concert <= schedule[concert].date <= concert + plan.spare_dates()
}

proof fn first_choices(listed: [Night], early: [Night], plan: Tour) {
  require early.size == plan.spare_dates() + 1
  require every date, night in early { night.date == date and night.stamina == rested(plan, 0) }
  require listed.all_distinct(night => night), every night in listed { may_open(plan, night) }
  require every night in early { not may_open(plan, night) or listed.has(night) }
  claim are_choices_for(0, listed, plan)

  prove every schedule: List<Night> {
    if is_schedule(schedule, plan) { early.get(schedule[0].date) == schedule[0] }
  }
}

// Each of `later` may follow one of `earlier`.
spec fn all_follow(later: [Night], earlier: [Night], plan: Tour, concert: Int) -> Bool {
  opaque

  every next in later {
    any night in earlier { may_follow(plan, concert, night, next) }
  }
}

// `later` has each night that may follow this one, and has skipped fewer than `count` dates.
spec fn has_followers(later: [Night], night: Night, plan: Tour, concert: Int, count: Int) -> Bool {
  every next: Night {
    if may_follow(plan, concert, night, next) and concert < next.date <= concert + count {
      later.has(next)
    }
  }
}

proof fn next_choices(later: [Night], earlier: [Night], plan: Tour, concert: Int) {
  require concert >= 0, are_choices_for(concert, earlier, plan)
  require all_follow(later, earlier, plan, concert), later.all_distinct(night => night)
  require every night in earlier {
    has_followers(later, night, plan, concert, plan.spare_dates() + 1)
  }

  claim are_choices_for(concert + 1, later, plan)

  prove every schedule: List<Night> {
    if is_schedule(schedule, plan) and concert + 1 < schedule.size {
      later.has(schedule[concert + 1])
    }
  } by {
    date_is_near(schedule, plan, concert + 1)
  }
}

proof fn dead_ends_can_go(
  kept: [Night],
  listed: [Night],
  later: [Night],
  plan: Tour,
  concert: Int,
) {
  require 0 <= concert < plan.cities.size - 1
  require are_choices_for(concert, listed, plan), are_choices_for(concert + 1, later, plan)
  require kept.all_distinct(night => night), every night in kept { listed.has(night) }
  require every night in listed {
    every next in later {
      not may_follow(plan, concert, night, next) or kept.has(night)
    }
  }

  claim are_choices_for(concert, kept, plan)
}

spec fn are_reached(choices: [List<Night>], plan: Tour) -> Bool {
  every concert in 1..choices.size {
    all_follow(choices[concert], choices[concert - 1], plan, concert - 1)
  }
}

// One way to come to a concert's night.
spec fn path_to(choices: [List<Night>], plan: Tour, concert: Int, next: Night) -> [Night] {
  decreases concert

  if not 0 < concert < choices.size { return [next] }
  night =
    choices[concert - 1].first_where(each => may_follow(plan, concert - 1, each, next)) else next
  path_to(choices, plan, concert - 1, night) + [next]
}

proof fn path_is_real(choices: [List<Night>], plan: Tour, concert: Int, next: Night) {
  spec path = path_to(choices, plan, concert, next)

  require are_choices(choices, plan), are_reached(choices, plan)
  require 0 <= concert < choices.size, choices[concert].has(next)
  decreases concert

  claim path.size == concert + 1
    and path[concert] == next
    and may_open(plan, path[0])
    and every at in 0..concert { may_follow(plan, at, path[at], path[at + 1]) }

  if concert > 0 {
    if choices[concert - 1].first_where(each => may_follow(plan, concert - 1, each, next))
        is some(night) {
      path_is_real(choices, plan, concert - 1, night)
    }
  }
}

proof fn last_nights_decide(choices: [List<Night>], plan: Tour) {
  require are_choices(choices, plan), are_reached(choices, plan), plan.ours.size == 0
  claim plan.has_enough_dates() == (choices[choices.size - 1].size > 0)

  last = choices.size - 1
  if choices[last].size > 0 {
    path_is_real(choices, plan, last, choices[last][0])
    schedule_keeps_the_limit(path_to(choices, plan, last, choices[last][0]), plan)
  }

  prove every dates: List<Date> {
    if plan.may_play_on(dates) { choices[last].size > 0 }
  } by {
    dates_have_a_schedule(dates, plan)
  }
}

proof fn same_dates_are_enough(plan: Tour, other: Tour) {
  require other.cities == plan.cities, other.dates == plan.dates, other.in_a_row == plan.in_a_row
  claim other.has_enough_dates() == plan.has_enough_dates()
}

pub proof fn halls_change_no_night(plan: Tour, other: Tour) {
  require other.differs_only_in_halls(plan)
  claim every date: Date {
    every later: Date {
      other.days_apart(date, later) == plan.days_apart(date, later)
        and other.allowance(date, later) == plan.allowance(date, later)
    }
  }

  claim every schedule: List<Night> { is_schedule(schedule, other) == is_schedule(schedule, plan) }
}

proof fn daily_concerts_have_no_gap(plan: Tour, dates: [Date], days: [Int], first: Int, more: Int) {
  require are_days(days, dates, plan), 0 <= first < days.size, more >= 0
  require plays_daily(days, days[first], more + 1)
  decreases more
  claim first + more < days.size
    and days[first + more] == days[first] + more
    and not plan.has_gap(dates, first, first + more)

  if more > 0 {
    daily_concerts_have_no_gap(plan, dates, days, first, more - 1)
  }
}
