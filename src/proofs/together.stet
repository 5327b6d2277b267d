part of together

// The search's answer for the freed tour, in terms of the real one.
proof fn freed_answer(plan: Tour, moved: [Stop], freed: Tour, best: Itinerary?) {
  require freed.is_freed(plan, moved), itinerary.is_best(freed, best)
  claim match best {
    some(found) => is_minimum(found.total.units, plan, moved)
    none => every rival: Rival { not rival.is_possible_without(plan, moved) }
  }

  prove every rival: Rival {
    rival.is_possible_without(plan, moved) == (rival.is_possible(freed) and rival.clash == no_clash)
      and rival.total(freed) == rival.total(plan)
  } by {
    halls_change_no_cost(plan, freed, rival, plan.cities.size - 1)
  }

  if best is some(found) { itinerary.is_a_rival(found, freed) }
}

proof fn halls_change_no_cost(plan: Tour, other: Tour, rival: Rival, concert: Int) {
  require other.differs_only_in_halls(plan)
  claim rival.cost_to(other, concert) == rival.cost_to(plan, concert)
  claim every earlier in 0..concert { rival.leg(other, earlier) == rival.leg(plan, earlier) }

  if concert > 0 { halls_change_no_cost(plan, other, rival, concert - 1) }
}

proof fn nothing_beats_the_ideal(plan: Tour, ideal: Itinerary, moved: [Stop]) {
  require itinerary.is_best(plan.without_bookings(), ideal)
  claim every rival: Rival {
    if rival.is_possible_without(plan, moved) { ideal.total.units <= rival.total(plan) }
  } by {
    halls_change_no_cost(plan, plan.without_bookings(), rival, plan.cities.size - 1)
    prove rival.is_possible(plan.without_bookings())
  }
}

proof fn clashes_allow_the_ideal(plan: Tour, ideal: Itinerary, moved: [Stop]) {
  require itinerary.is_best(plan.without_bookings(), ideal), are_clashes(moved, plan, ideal.order)
  claim is_minimum(ideal.total.units, plan, moved)

  itinerary.is_a_rival(ideal, plan.without_bookings())
  halls_change_no_cost(
    plan,
    plan.without_bookings(),
    ideal.as_rival(plan.without_bookings()),
    plan.cities.size - 1,
  )
  nothing_beats_the_ideal(plan, ideal, moved)
}

proof fn fewer_stay_needed(plan: Tour, moved: [Stop], fewer: [Stop], goal: Int) {
  require every booking in fewer { moved.has(booking) }
  claim every booking in fewer {
    if is_needed(booking, plan, moved, goal) { is_needed(booking, plan, fewer, goal) }
  }
}

proof fn kept_is_needed(kept: Stop, plan: Tour, moved: [Stop], others: [Stop], goal: Int) {
  require not rivals.is_free(plan, kept.city, kept.date)
  require every booking in moved { booking == kept or others.has(booking) }
  require every rival: Rival {
    if rival.is_possible_without(plan, others) { rival.total(plan) > goal }
  }

  claim is_needed(kept, plan, moved, goal)
}
