part of calendar

// Only the last concert's legs are of the last kind, and dates alone decide which nights are
// played.
spec fn is_well_made(choices: [List<Night>], kinds: [List<List<Kind?>>], last_kind: Int) -> Bool {
  opaque

  (every concert, listed in choices {
    every pick, night in listed {
      every other in 0..pick {
        listed[other] != night and (concert > 0 or listed[other].date != night.date)
      }
    }
  })
    and every concert, rows in kinds {
      every row in rows { is_well_linked(row, choices, concert, last_kind) }
    }
}

spec fn is_well_linked(row: [Kind?], choices: [List<Night>], concert: Int, last_kind: Int) -> Bool {
  opaque

  later = choices.get(concert + 1)
    else return row.size == 1 and row[0] is some(kind) and kind == last_kind
  row.size == later.size and every next, link in row {
    if link is some(kind) {
      kind < last_kind
        and every other in 0..next { row[other] is none or later[other].date != later[next].date }
    }
  }
}

pub spec fn Calendar.is_of(self, plan: Tour) -> Bool {
  opaque

  nights.are_choices(@nights, plan) and every concert, rows in @kinds {
    rows.size == @nights[concert].size and every pick, row in rows {
      are_links(row, plan, @nights, @terms, concert, @nights[concert][pick])
    }
  }
}

pub spec fn Terms.are_between(self, plan: Tour, date: Date, later: Date) -> Bool {
  @allowed.units == plan.allowance(date, later)
    and plan.are_hosts(@from, date)
    and plan.are_hosts(@to, later)
}

spec fn are_links(
  row: [Kind?],
  plan: Tour,
  choices: [List<Night>],
  terms: [Terms],
  concert: Int,
  night: Night,
) -> Bool {
  opaque

  later = choices.get(concert + 1)
    else return row.size == 1 and row[0] is some(kind) and kind == terms.size
  row.size == later.size and every pick, next in later {
    match row[pick] {
      none => not nights.may_follow(plan, concert, night, next)
      some(kind) => nights.may_follow(plan, concert, night, next)
        and kind < terms.size
        and terms[kind].are_between(plan, night.date, next.date)
    }
  }
}

pub proof fn pick_is_found(dates: Calendar, rival: Rival, concert: Int, pick: Int) {
  require dates.has(concert, pick), rival.night(concert) == dates.night(concert, pick)
  claim dates.pick(rival, concert) == pick
}

// Two nights that may follow the same one, or open the tour, are on different dates.
pub proof fn date_decides_pick(dates: Calendar, concert: Int, earlier: Int, a: Int, b: Int) {
  require dates.has(concert, a), dates.has(concert, b)
  require concert == 0
    or (dates.link(concert - 1, earlier, a) is not none
      and dates.link(concert - 1, earlier, b) is not none)
  claim a == b or dates.night(concert, a).date != dates.night(concert, b).date
}

pub proof fn halls_change_no_link(dates: Calendar, plan: Tour, other: Tour) {
  require dates.is_of(plan), other.differs_only_in_halls(plan)
  claim dates.is_of(other)

  nights.halls_change_no_night(plan, other)
}

spec fn has_kinds(found: [Kind], links: [Kind?]) -> Bool {
  every link in links {
    if link is some(kind) { found.has(kind) }
  }
}
