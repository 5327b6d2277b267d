part of calendar

pub proof fn pick_is_found(dates: Calendar, rival: Rival, concert: Int, pick: Int) {
  require dates.has(concert, pick), rival.night(concert) == dates.night(concert, pick)
  claim dates.pick(rival, concert) == pick
}

// Two nights that may follow the same one, or open the tour, are on different dates.
pub proof fn date_decides_pick(dates: Calendar, concert: Int, earlier: Int, a: Int, b: Int) {
  require dates.has(concert, a), dates.has(concert, b)
  require concert == 0
    or (dates.link(concert - 1, earlier, a) is not none
      and dates.link(concert - 1, earlier, b) is not none)
  claim a == b or dates.night(concert, a).date != dates.night(concert, b).date

  if concert > 0 {
    prove is_well_linked(
      dates.kinds[concert - 1][earlier],
      dates.nights,
      concert - 1,
      dates.allowances.size,
    )
  }
}
