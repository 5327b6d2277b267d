// Words the answer for the travel manager.
import unicode
import ./itinerary { Itinerary }
import ./search { Solution }
import ./tour { City, Hours, Money, Tour }

pub fn text(plan: Tour, solution: Solution) -> Text {
  proved require solution.is_right_for(plan)

  "{itinerary_text(plan, solution.best)}\n{bookings_text(plan, solution)}"
}

fn itinerary_text(plan: Tour, best: Itinerary?) -> Text {
  proved require itinerary.is_best(plan, best)

  found = best else return "The tour is impossible.\n"
  var rows: List<List<Text>> = [["Date", "City", "Cost", "Hours", "Allowed", "By"]]
  for concert, city in found.order {
    var row: List<Text> = ["{plan.dates[concert]}", plan.cities[city]]
    if concert > 0 {
      leg = found.legs[concert - 1]
      row.append([money(leg.cost), hours(leg.hours), hours(plan.hours_after(concert - 1))])
      if not leg.by.is_empty() { row.push(leg.by) }
    }

    rows.push(row)
  }

  rows.push(["Total", "", money(found.total)])
  unicode.format_table(rows, [:left, :left, :right, :right, :right])
}

fn bookings_text(plan: Tour, solution: Solution) -> Text {
  ideal = solution.ideal
    else return "No order fits the journeys into the time between concerts, even with every hall free.\n"
  if solution.best is some(best) and best.total == ideal.total {
    return "No booking constrains the tour: it would cost the same with every hall free.\n"
  }

  goal = if solution.best is none { "possible" } else { "cheaper" }
  with_all_free = "With every hall free, it would cost {money(ideal.total)}."
  if solution.constraints.is_empty() {
    "Moving just one booking can't make the tour {goal}.\n"
      + "{with_all_free} Moving all of these would be enough for that:\n"
      + clashes_table(plan, ideal)
  } else {
    "Moving any one of these bookings would make the tour {goal}:\n"
      + "{constraints_table(plan, solution)}\n{with_all_free}\n"
  }
}

fn constraints_table(plan: Tour, solution: Solution) -> Text {
  var rows: List<List<Text>> = [["Date", "City", "Booking", "Total"]]
  if solution.best is not none { rows[0].push("Saving") }
  for constraint in solution.constraints {
    var row = booking_cells(plan, constraint.city, constraint.concert)
    row.push(money(constraint.total_without))
    if solution.best is some(best) { row.push(money(best.total - constraint.total_without)) }
    rows.push(row)
  }

  unicode.format_table(rows, [:left, :left, :left, :right, :right])
}

// Lists the bookings that are in the way of an itinerary.
fn clashes_table(plan: Tour, wanted: Itinerary) -> Text {
  var rows: List<List<Text>> = [["Date", "City", "Booking"]]
  for concert, city in wanted.order {
    if not plan.is_free(city, concert) { rows.push(booking_cells(plan, city, concert)) }
  }

  unicode.format_table(rows, [])
}

fn booking_cells(plan: Tour, city: City, concert: Int) -> List<Text> {
  :booked(booking) = plan.halls[city][concert] else panic("only booked halls are listed")
  ["{plan.dates[concert]}", plan.cities[city], booking]
}

fn money(amount: Money) -> Text { amount.text().with_commas() }

fn hours(span: Hours) -> Text { span.text().without_trailing_zeros() }
