// Words the answer for the travel manager.
import unicode
import ./itinerary { Itinerary }
import ./search { Solution }
import ./tour { City, Hours, Money, Tour }

pub fn text(plan: Tour, solution: Solution) -> Text {
  "{itinerary_text(plan, solution.best)}\n{constraints_text(plan, solution)}"
}

fn itinerary_text(plan: Tour, best: Itinerary?) -> Text {
  found = best else return "The tour is impossible.\n"
  var rows: List<List<Text>> = [["Date", "City", "Cost", "Hours", "Allowed", "By"]]
  for concert, city in found.order {
    var row: List<Text> = ["{plan.dates[concert]}", plan.cities[city]]
    if concert > 0 {
      leg = found.legs[concert - 1]
      row.append([money(leg.cost), hours(leg.hours), hours(plan.hours_after(concert - 1))])
      if not leg.by.is_empty() { row.push(leg.by) }
    }

    rows.push(row)
  }

  rows.push(["Total", "", money(found.total)])
  unicode.format_table(rows, [:left, :left, :right, :right, :right])
}

fn constraints_text(plan: Tour, solution: Solution) -> Text {
  goal = if solution.best is none { "possible" } else { "cheaper" }
  if solution.constraints.is_empty() { return "Moving one booking can't make the tour {goal}.\n" }

  var rows: List<List<Text>> = [["Date", "City", "Booking", "Total"]]
  if solution.best is not none { rows[0].push("Saving") }
  for constraint in solution.constraints {
    var row = booking_cells(plan, constraint.city, constraint.concert)
    row.push(money(constraint.total_without))
    if solution.best is some(best) { row.push(money(best.total - constraint.total_without)) }
    rows.push(row)
  }

  listing = unicode.format_table(rows, [:left, :left, :left, :right, :right])
  "Moving any one of these bookings would make the tour {goal}:\n{listing}"
}

fn booking_cells(plan: Tour, city: City, concert: Int) -> List<Text> {
  :booked(booking) = plan.halls[city][concert] else panic("only booked halls are listed")
  ["{plan.dates[concert]}", plan.cities[city], booking]
}

fn money(amount: Money) -> Text { amount.text().with_commas() }

fn hours(span: Hours) -> Text { span.text().without_trailing_zeros() }
