// Reads a tour from two CSV sheets, which README.md describes.
import csv
import time
import unicode
import ./tour { City, Cost, Hall, Hours, Journey, Money, Span, Stop, Tour }

// What's wrong with a sheet, in words for the person who wrote it.
pub data Mistake { line: Int, message: Text }

// A row that isn't blank.
data Row { line: Int, untrimmed: [Text] }

inline fn Row.cell(self, column: Int) -> Str { unicode.trim(@untrimmed[column]) }

// Returns a tour that has no journeys yet.
pub fn read_halls(sheet: Str) -> Tour {
  var lines = List<(Int, List<Text>)>()
  each_row(sheet, row => lines.push((row.line, copy row.untrimmed)))
  rows = lines.map(each => Row { line: each.0, untrimmed: each.1 })
  header = rows[0]
  dates = read_dates(header)
  var cities = List<Text>(), halls = List<List<Hall>>()
  for row in rows[1..] {
    if cities.size == tour.max_cities {
      row.refuse("a tour can have at most {tour.max_cities} cities")
    }

    name = row.cell(0)
    if name.is_empty() { row.refuse("the city has no name") }
    if find_city(cities, name) is not none { row.refuse("\"{name}\" is listed twice") }
    cities.push(name)
    halls.push(List.filled_by(dates.size, at => read_hall(row, at + 1, dates[at])))
  }

  if cities.is_empty() or not 0 <= dates.size - cities.size <= tour.max_spare_dates {
    counts = "{dates.size.with_noun("date", "dates")} and {cities.size.with_noun("city", "cities")}"
    rule = "each city needs one date, and up to {tour.max_spare_dates} more may be spare"
    header.refuse("{rule}, but the sheet has {counts}")
  }

  journeys = List.filled(cities.size, List.filled(cities.size, List<Journey>()))
  Tour { cities, dates, halls, journeys, ours: read_ours(rows[1..]) }
}

// There's a row for each city.
fn read_ours(rows: [Row]) -> List<Stop> {
  var ours = List<Stop>()
  for city, row in rows {
    for column in 1..row.untrimmed.size {
      if is_ours(row.cell(column)) { ours.push(Stop { date: column - 1, city }) }
    }
  }

  ours
}

fn is_ours(cell: Str) -> Bool { cell.equals_no_case_ascii("ours") }

// Returns true if a cell has `ours` in it, with no letter just before or after.
pub fn mentions_ours(cell: Str) -> Bool {
  unicode.split_where(cell, c => not unicode.is_letter(c)).any(word => is_ours(word))
}

fn read_dates(header: Row) -> List<time.Date> {
  var dates = List<time.Date>()
  for column in 1..header.untrimmed.size {
    cell = header.cell(column)
    date = time.Date.parse(cell) else header.refuse("\"{cell}\" isn't a date such as 2027-05-31")
    if dates.last() is some(previous) and date <= previous {
      header.refuse("the dates have to rise, but {date} follows {previous}")
    }

    dates.push(date)
  }

  if dates.is_empty() {
    header.refuse("expected \"city\" and then the dates, with commas between")
  }

  dates
}

// An empty cell is refused, since some people leave the free dates empty and others the booked
// ones.
fn read_hall(row: Row, column: Int, date: time.Date) -> Hall {
  cell = row.cell(column)
  if cell.is_empty() {
    row.refuse("{date} is empty: write \"free\", or what the hall is booked for")
  }

  if cell.equals_no_case_ascii("free") or is_ours(cell) { :free } else { :booked(cell) }
}

// Adds a sheet's journeys to a tour. With `both_ways`, each is also added in reverse.
pub fn read_journeys(edit plan: Tour, sheet: Str, both_ways: Bool) {
  add_journeys(edit plan, sheet, both_ways) catch mistake {
    // A mistake in the sheet's shape is reported first, even if it's on a later line.
    each_row(sheet, _ => {})
    fail mistake
  }
}

data Columns { from: Int, to: Int, cost: Int, hours: Int, by: Int? }

fn read_columns(header: Row) -> Columns {
  Columns {
    from: header.required_column("from"),
    to: header.required_column("to"),
    cost: header.required_column("cost"),
    hours: header.required_column("hours"),
    by: header.column("by"),
  }
}

fn add_journeys(edit plan: Tour, sheet: Str, both_ways: Bool) {
  var header: Columns? = none, spellings = Map<Text, City>()
  has_quotes = sheet.has('"')
  each_row(sheet, row => {
    if has_quotes and row.untrimmed.any(cell => hides_a_journey(cell, plan.cities)) {
      row.refuse("a quote takes in the next row: is it a stray one?")
    }

    columns = header else {
      header = read_columns(row)
      return
    }

    from = read_city(row, columns.from, plan.cities, edit spellings)
    to = read_city(row, columns.to, plan.cities, edit spellings)
    if from == to { row.refuse("the journey ends where it starts") }
    journey = Journey {
      cost: read_cost(row, columns.cost),
      hours: read_hours(row, columns.hours),
      by: if columns.by is some(column) { row.cell(column) } else { "" },
    }

    if both_ways { plan.journeys[to][from].push(journey) }
    plan.journeys[from][to].push(journey)
  })
}

const cell_breaks = ascii_set(",\n")

// Two stray quotes, such as ditto marks, make one cell of the rows between them. That's valid CSV,
// like a note of several lines, but it has a journey's two cities and two numbers.
fn hides_a_journey(cell: Str, cities: [Text]) -> Bool {
  if not cell.has('\n') { return false }
  parts = cell.split_in(cell_breaks).map(part => unicode.trim(part))
  parts.count(part => find_city(cities, part) is not none) >= 2
    and parts.count(part => Money.read(part) is not none) >= 2
}

// Matching names in any case is slow, so it's only done once for each spelling.
fn read_city(row: Row, column: Int, cities: [Text], edit spellings: Map<Text, City>) -> City {
  name = row.cell(column)
  if spellings.get(name) is some(city) { return city }
  city = find_city(cities, name) else row.refuse("\"{name}\" isn't a city in the sheet of halls")
  spellings[name] = city
  city
}

fn find_city(cities: [Text], name: Str) -> City? {
  key = unicode.name_key(name)
  cities.find_where(city => unicode.name_key(city) == key)
}

fn read_cost(row: Row, column: Int) -> Cost {
  cell = row.cell(column)

  // Money would read 1.500 as 1.50, but in much of Europe it means 1500.
  has_long_fraction = cell.cut('.').1 is some(fraction) and fraction.size > 2
  if not has_long_fraction and Money.read(cell) is some(amount) and Cost.of(amount) is some(cost) {
    return cost
  }

  row.refuse("\"{cell}\" isn't a cost from 0 to {tour.max_cost}, with at most two decimals")
}

fn read_hours(row: Row, column: Int) -> Span {
  cell = row.cell(column)
  if Hours.read(cell) is some(hours) and Span.of(hours) is some(span) { return span }
  row.refuse("\"{cell}\" isn't a number of hours such as 7 or 2.25")
}

// Visits the header and then the other rows, which all have as many cells as it does.
fn each_row(sheet: Str, visit: fn(Row) fails Mistake) {
  // Repairing is slow, and most sheets have no quotes.
  leniency = csv.Leniency { trim_around_quotes: true }
  strict: Text = if sheet.has('"') { csv.repair(sheet, ',', leniency) } else { sheet }
  var reader = csv.reader(strict, ','), header_size: Int? = none
  while reader.next() catch e { fail Mistake { line: e.line, message: "{e.kind.message()}" } } {
    if reader.row.all(cell => unicode.trim(cell).is_empty()) { continue }
    row = Row { line: reader.line, untrimmed: reader.row }
    if header_size is some(size) and reader.row.size != size {
      row.refuse("expected {size} cells as in the header, but found {reader.row.size}")
    }

    header_size = reader.row.size
    visit(row)
  }

  if header_size is none { fail Mistake { line: 1, message: "the sheet is empty" } }
}

fn Row.column(self, heading: Str) -> Int? {
  matches = @untrimmed.map(cell => unicode.trim(cell).equals_no_case_ascii(heading))
  if matches.count(is_match => is_match) > 1 {
    @refuse("more than one column is headed \"{heading}\"")
  }

  matches.find(true)
}

fn Row.required_column(self, heading: Str) -> Int {
  @column(heading) else @refuse("no column is headed \"{heading}\"")
}

fn Row.refuse(self, message: Str) -> never { fail Mistake { line: @line, message } }
