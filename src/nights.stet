// The nights on which each concert could be played, whatever the bookings and journeys.
//
// A night has all that the later concerts need to know about the earlier ones' dates. So a search
// keeps the limit on concerts in a row, and plays on every date that we've signed for, just by
// checking that each night may follow the one before.
part proofs/nights

import ./tour { Date, Journey, Stop, Tour }

// `stamina` is how many more concerts could follow without a day's rest. It's never more than are
// left, so a limit that can't be reached doesn't make two nights of one date.
pub data Night { date: Date, stamina: Int }

// The stamina at a concert that has none on the day before.
pub spec fn rested(plan: Tour, concert: Int) -> Int {
  unplayed = plan.cities.size - concert
  min(plan.in_a_row else unplayed, unplayed) - 1
}

// A concert that could be as early as `earliest` may wait until `date`. That skips no date that
// we've signed for, and if it's the last concert, leaves none after it.
pub spec fn may_wait(plan: Tour, concert: Int, earliest: Int, date: Date) -> Bool {
  not plan.drops_ours(earliest, date)
    and (concert != plan.cities.size - 1 or not plan.drops_ours(date + 1, plan.dates.size))
}

pub spec fn may_open(plan: Tour, night: Night) -> Bool {
  night.date < plan.dates.size
    and night.stamina == rested(plan, 0)
    and may_wait(plan, 0, 0, night.date)
}

// If a concert is on `night`, the one after it may be on `next`.
pub spec fn may_follow(plan: Tour, concert: Int, night: Night, next: Night) -> Bool {
  night.date < next.date < plan.dates.size
    and may_wait(plan, concert + 1, night.date + 1, next.date)
    and next.stamina >= 0
    and next.stamina
      == if plan.days_apart(night.date, next.date) == 1 {
        night.stamina - 1
      } else {
        rested(plan, concert + 1)
      }
}

// It has a night for each concert.
pub spec fn is_schedule(schedule: [Night], plan: Tour) -> Bool {
  opaque

  schedule.size == plan.cities.size
    and may_open(plan, schedule[0])
    and every concert in 0..schedule.size - 1 {
      may_follow(plan, concert, schedule[concert], schedule[concert + 1])
    }
}

// They have every schedule's night for each concert, and have none twice.
pub spec fn are_choices(choices: [List<Night>], plan: Tour) -> Bool {
  choices.size == plan.cities.size
    and every concert, listed in choices { are_choices_for(concert, listed, plan) }
}

pub spec fn are_choices_for(concert: Int, listed: [Night], plan: Tour) -> Bool {
  opaque

  listed.all_distinct(night => night)
    and (every night in listed {
      night.date < plan.dates.size and (concert != 0 or may_open(plan, night))
    })
    and every schedule: List<Night> {
      if is_schedule(schedule, plan) and schedule.get(concert) is some(night) { listed.has(night) }
    }
}

// This says what `may_play_on` is for, by the calendar. `days` are the days of our concerts, and
// any `most + 1` days running have one that isn't among them.
pub proof fn players_get_a_day_off(plan: Tour, dates: [Date], days: [Int], most: Int, start: Int) {
  require plan.may_play_on(dates), plan.in_a_row is some(limit) and limit == most
  require are_days(days, dates, plan)
  claim not plays_daily(days, start, most + 1)

  if plays_daily(days, start, most + 1) and days.find(start) is some(first) {
    daily_concerts_have_no_gap(plan, dates, days, first, most)
  }
}

// The sheet's dates rise, so these do too.
spec fn are_days(days: [Int], dates: [Date], plan: Tour) -> Bool {
  days.size == dates.size and every concert, day in days {
    plan.dates.get(dates[concert]) is some(date)
      and date.day_number() == day
      and every earlier in 0..concert { days[earlier] < day }
  }
}

spec fn plays_daily(days: [Int], start: Int, count: Int) -> Bool {
  every day in start..start + count { days.has(day) }
}

// Returns the night of the concert after this one, if it can be played on `date`.
pub inline fn Night.next_on(self, plan: Tour, concert: Int, date: Date) -> Night? {
  claim every next: Night {
    (result == next) == (next.date == date and may_follow(plan, concert, self, next))
  }

  if not @date < date < plan.dates.size { return none }
  if not can_wait(plan, concert + 1, @date + 1, date) { return none }
  stamina = if plan.days_between(@date, date) == 1 {
    @stamina - 1
  } else {
    full_stamina(plan, concert + 1)
  }

  if stamina < 0 { none } else { Night { date, stamina } }
}

pub fn Night.leads_to(self, plan: Tour, concert: Int, next: Night) -> Bool {
  claim result == may_follow(plan, concert, self, next)

  @next_on(plan, concert, next.date) == next
}

fn can_wait(plan: Tour, concert: Int, earliest: Int, date: Date) -> Bool {
  plan.may_skip(earliest, date)
    and (concert != plan.cities.size - 1 or plan.may_skip(date + 1, plan.dates.size))
}

fn full_stamina(plan: Tour, concert: Int) -> Int {
  left = plan.cities.size - 1 - concert
  if plan.in_a_row is some(most) { min(most - 1, left) } else { left }
}

// Returns each concert's nights, in order of date. They're just those that some schedule has.
pub fn by_concert(plan: Tour) -> List<List<Night>> {
  claim are_choices(result, plan)

  var choices = reachable(plan)
  for concert in reverse 0..plan.cities.size - 1 {
    invariant are_choices(choices, plan)

    later = choices[concert + 1]
    kept = choices[concert].filter(night => later.any(next => night.leads_to(plan, concert, next)))
    proof dead_ends_can_go(kept, choices[concert], later, plan, concert)
    choices[concert] = kept
  }

  choices
}

// The same, but with those that leave too few rest days for the later concerts.
fn reachable(plan: Tour) -> List<List<Night>> {
  claim are_choices(result, plan) and are_reached(result, plan)

  stamina = full_stamina(plan, 0)
  early = List.filled_by(plan.spare_dates() + 1, date => Night { date, stamina })
  first = early.filter(night => can_wait(plan, 0, 0, night.date))
  proof first_choices(first, early, plan)
  var choices: List<List<Night>> = [first]
  for concert in 0..plan.cities.size - 1 {
    later = following(plan, concert, choices[concert])
    proof next_choices(later, choices[concert], plan, concert)
    choices.push(later)
  }

  choices
}

// Returns the nights that may follow any of a concert's, and leave a date for each later one.
fn following(plan: Tour, concert: Int, earlier: [Night]) -> List<Night> {
  claim all_follow(result, earlier, plan, concert) and result.all_distinct(night => night)
  claim every night in earlier {
    has_followers(result, night, plan, concert, plan.spare_dates() + 1)
  }

  var found = List<Night>()
  for skipped in 0..plan.spare_dates() + 1 {
    for at, night in earlier {
      invariant every done, each in earlier {
        has_followers(found, each, plan, concert, skipped + Int(done < at))
      }

      if night.next_on(plan, concert, concert + 1 + skipped) is some(next) {
        found.push_unique(next)
      }
    }
  }

  found
}

// Returns true if some choice of dates keeps the limit on concerts in a row, whatever is ours.
pub fn are_enough(plan: Tour) -> Bool {
  claim result == plan.has_enough_dates()

  if plan.ours.is_empty() { return has_last_night(plan) }

  // The journeys don't matter here, and there may be no room to copy them.
  size = plan.cities.size
  unsigned = Tour {
    cities: plan.cities,
    dates: plan.dates,
    halls: plan.halls,
    journeys: List.filled(size, List.filled(size, List<Journey>())),
    in_a_row: plan.in_a_row,
  }

  proof same_dates_are_enough(plan, unsigned)
  has_last_night(unsigned)
}

fn has_last_night(plan: Tour) -> Bool {
  proved require plan.ours.is_empty()
  claim result == plan.has_enough_dates()

  choices = reachable(plan)
  proof last_nights_decide(choices, plan)
  not choices[choices.size - 1].is_empty()
}
