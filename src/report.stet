// Words the answer for the travel manager.
import unicode
import ./itinerary { Itinerary }
import ./tour { Hours, Money, Tour }

pub fn itinerary_text(plan: Tour, best: Itinerary?) -> Text {
  found = best else return "The tour is impossible.\n"
  var rows: List<List<Text>> = [["Date", "City", "Cost", "Hours", "Allowed", "By"]]
  for concert, city in found.order {
    var row: List<Text> = ["{plan.dates[concert]}", plan.cities[city]]
    if concert > 0 {
      leg = found.legs[concert - 1]
      row.append([money(leg.cost), hours(leg.hours), hours(plan.hours_after(concert - 1))])
      if not leg.by.is_empty() { row.push(leg.by) }
    }

    rows.push(row)
  }

  rows.push(["Total", "", money(found.total)])
  unicode.format_table(rows, [:left, :left, :right, :right, :right])
}

fn money(amount: Money) -> Text { amount.text().with_commas() }

fn hours(span: Hours) -> Text { span.text().without_trailing_zeros() }
