// Reads a tour from two CSV sheets, which README.md describes.
import csv
import time
import unicode
import ./tour { City, Cost, Hall, Hours, Journey, Money, Span, Tour }

// What's wrong with a sheet, in words for the person who wrote it.
pub data Mistake { line: Int, message: Text }

// A row that isn't blank, with its cells trimmed.
data Row { line: Int, cells: List<Text> }

// Returns a tour that has no journeys yet.
pub fn read_halls(sheet: Str) -> Tour {
  (header, rows) = read_rows(sheet)
  dates = read_dates(header)
  var cities = List<Text>(), halls = List<List<Hall>>()
  for row in rows {
    if cities.size == tour.max_cities {
      row.refuse("a tour can have at most {tour.max_cities} cities")
    }

    name = row.cells[0]
    if name.is_empty() { row.refuse("the city has no name") }
    if find_city(cities, name) is not none { row.refuse("\"{name}\" is listed twice") }
    cities.push(name)
    halls.push(List.filled_by(dates.size, concert => read_hall(row, concert, dates[concert])))
  }

  if cities.size != dates.size {
    counts = "{dates.size.with_noun("date", "dates")} and {cities.size.with_noun("city", "cities")}"
    header.refuse("each city needs one date, but the sheet has {counts}")
  }

  journeys = List.filled(cities.size, List.filled(cities.size, List<Journey>()))
  Tour { cities, dates, halls, journeys }
}

fn read_dates(header: Row) -> List<time.Date> {
  var dates = List<time.Date>()
  for cell in header.cells[1..] {
    date = time.Date.parse(cell) else header.refuse("\"{cell}\" isn't a date such as 2027-05-31")
    if dates.last() is some(previous) and date <= previous {
      header.refuse("the dates have to rise, but {date} follows {previous}")
    }

    dates.push(date)
  }

  if dates.is_empty() {
    header.refuse("expected \"city\" and then the dates, with commas between")
  }

  dates
}

// An empty cell is refused, since some people leave the free dates empty and others the booked
// ones.
fn read_hall(row: Row, concert: Int, date: time.Date) -> Hall {
  cell = row.cells[concert + 1]
  if cell.is_empty() {
    row.refuse("{date} is empty: write \"free\", or what the hall is booked for")
  }

  if cell.equals_no_case_ascii("free") { :free } else { :booked(cell) }
}

// Adds a sheet's journeys to a tour. With `both_ways`, each is also added in reverse.
pub fn read_journeys(edit plan: Tour, sheet: Str, both_ways: Bool) {
  (header, rows) = read_rows(sheet)
  from_column = header.required_column("from")
  to_column = header.required_column("to")
  cost_column = header.required_column("cost")
  hours_column = header.required_column("hours")
  by_column = header.column("by")
  for row in rows {
    from = read_city(row, from_column, plan.cities)
    to = read_city(row, to_column, plan.cities)
    if from == to { row.refuse("the journey ends where it starts") }
    journey = Journey {
      cost: read_cost(row, cost_column),
      hours: read_hours(row, hours_column),
      by: if by_column is some(column) { row.cells[column] } else { "" },
    }

    if both_ways { plan.journeys[to][from].push(journey) }
    plan.journeys[from][to].push(journey)
  }
}

fn read_city(row: Row, column: Int, cities: [Text]) -> City {
  name = row.cells[column]
  find_city(cities, name) else row.refuse("\"{name}\" isn't a city in the sheet of halls")
}

fn find_city(cities: [Text], name: Str) -> City? {
  key = unicode.name_key(name)
  cities.find_where(city => unicode.name_key(city) == key)
}

fn read_cost(row: Row, column: Int) -> Cost {
  cell = row.cells[column]

  // Money would read 1.500 as 1.50, but in much of Europe it means 1500.
  has_long_fraction = cell.cut('.').1 is some(fraction) and fraction.size > 2
  if not has_long_fraction and Money.read(cell) is some(amount) and Cost.of(amount) is some(cost) {
    return cost
  }

  row.refuse("\"{cell}\" isn't a cost from 0 to {tour.max_cost}, with at most two decimals")
}

fn read_hours(row: Row, column: Int) -> Span {
  cell = row.cells[column]
  if Hours.read(cell) is some(hours) and Span.of(hours) is some(span) { return span }
  row.refuse("\"{cell}\" isn't a number of hours such as 7 or 2.25")
}

// Returns the header and the other rows, which all have as many cells as it does.
fn read_rows(sheet: Str) -> (Row, List<Row>) {
  var reader = csv.reader(sheet, ','), rows = List<Row>()
  while reader.next() catch e { fail Mistake { line: e.line, message: "{e.kind.message()}" } } {
    row = Row { line: reader.line, cells: reader.row.map(cell => copy unicode.trim(cell)) }
    if row.cells.all(cell => cell.is_empty()) { continue }
    if rows.first() is some(header) and row.cells.size != header.cells.size {
      row.refuse("expected {header.cells.size} cells as in the header, but found {row.cells.size}")
    }

    rows.push(row)
  }

  if rows.is_empty() { fail Mistake { line: 1, message: "the sheet is empty" } }
  header = rows.remove(0)
  (header, rows)
}

fn Row.column(self, heading: Str) -> Int? {
  if @cells.count(cell => cell.equals_no_case_ascii(heading)) > 1 {
    @refuse("more than one column is headed \"{heading}\"")
  }

  @cells.find_where(cell => cell.equals_no_case_ascii(heading))
}

fn Row.required_column(self, heading: Str) -> Int {
  @column(heading) else @refuse("no column is headed \"{heading}\"")
}

fn Row.refuse(self, message: Str) -> never { fail Mistake { line: @line, message } }
