// Words the answer for the travel manager.
import unicode
import ./itinerary { Itinerary }
import ./search { Solution }
import ./tour { City, Date, Hours, Money, Stop, Tour }

pub fn text(plan: Tour, solution: Solution) -> Text {
  proved require solution.is_right_for(plan)

  "{itinerary_text(plan, solution.best)}\n{bookings_text(plan, solution)}"
}

fn itinerary_text(plan: Tour, best: Itinerary?) -> Text {
  proved require itinerary.is_best(plan, best)

  found = best else return "The tour is impossible.\n"
  var rows: List<List<Text>> = [["Date", "City", "Cost", "Hours", "Allowed", "By"]]
  for date in 0..plan.dates.size { rows.push(itinerary_row(plan, found, date)) }

  rows.push(["Total", "", money(found.total)])
  unicode.format_table(rows, [:left, :left, :right, :right, :right])
}

fn itinerary_row(plan: Tour, found: Itinerary, date: Date) -> List<Text> {
  concert = found.order.find_where(stop => stop.date == date)
    else return ["{plan.dates[date]}", "(no concert)"]
  var row: List<Text> = ["{plan.dates[date]}", plan.cities[found.order[concert].city]]
  if concert > 0 {
    leg = found.legs[concert - 1]
    allowed = plan.hours_between(found.order[concert - 1].date, date)
    row.append([money(leg.cost), hours(leg.hours), hours(allowed)])
    if not leg.by.is_empty() { row.push(leg.by) }
  }

  row
}

fn bookings_text(plan: Tour, solution: Solution) -> Text {
  if not solution.has_enough_dates { return dates_text(plan) }
  ideal = solution.ideal else return journeys_text(plan)
  if solution.best is some(best) and best.total == ideal.total {
    return "No booking constrains the tour: it would cost the same with every hall free.\n"
  }

  with_all_free = "With every hall free, it would cost {money(ideal.total)}."
  match solution.together {
    none => {
      goal = if solution.best is none { "possible" } else { "cheaper" }
      "Moving any one of these bookings would make the tour {goal}:\n"
        + "{constraints_table(plan, solution)}\n{with_all_free}\n"
    }
    some(needed) if solution.best is none =>
      "Moving just one booking can't make the tour possible.\n"
        + "Moving all of these would, for a total of {money(needed.total)}:\n"
        + "{bookings_table(plan, needed.bookings)}\n{with_all_free}\n"
    some(needed) => "Moving just one booking can't make the tour cheaper.\n"
      + "{with_all_free} Moving all of these would be enough for that:\n"
      + bookings_table(plan, needed.bookings)
  }
}

fn dates_text(plan: Tour) -> Text {
  most = plan.in_a_row else panic("with no limit, any dates will do")
  "These dates can't hold {plan.cities.size} concerts with at most {most} in a row.\n"
}

// Says why a tour is impossible even with every hall free.
fn journeys_text(plan: Tour) -> Text {
  var rows = List<List<Text>>()
  for city, name in plan.cities {
    if plan.cities.size > 1 and not plan.has_journeys(city) {
      rows.push(["No journey is listed to or from {name}."])
    }
  }

  // A table makes the names safe to print, as it does everywhere else.
  if not rows.is_empty() { return unicode.format_table(rows, []) }
  if not plan.ours.is_empty() {
    return "No tour fits around the concerts that are ours, even with every hall free.\n"
  }

  "No order fits the journeys into the time between concerts, even with every hall free.\n"
}

fn constraints_table(plan: Tour, solution: Solution) -> Text {
  var rows: List<List<Text>> = [["Date", "City", "Booking", "Total"]]
  if solution.best is not none { rows[0].push("Saving") }
  for constraint in solution.constraints {
    var row = booking_cells(plan, constraint.city, constraint.date)
    row.push(money(constraint.total_without))
    if solution.best is some(best) { row.push(money(best.total - constraint.total_without)) }
    rows.push(row)
  }

  unicode.format_table(rows, [:left, :left, :left, :right, :right])
}

fn bookings_table(plan: Tour, bookings: [Stop]) -> Text {
  var rows: List<List<Text>> = [["Date", "City", "Booking"]]
  for booking in bookings { rows.push(booking_cells(plan, booking.city, booking.date)) }

  unicode.format_table(rows, [])
}

fn booking_cells(plan: Tour, city: City, date: Date) -> List<Text> {
  :booked(booking) = plan.halls[city][date] else panic("only booked halls are listed")
  ["{plan.dates[date]}", plan.cities[city], booking]
}

fn money(amount: Money) -> Text { amount.text().with_commas() }

fn hours(span: Hours) -> Text { span.text().without_trailing_zeros() }
