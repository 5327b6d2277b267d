import random

const two_halls = "city,2027-05-01,2027-05-03\nZürich,free,Tosca\nLyon,free,free\n"

fn with_journeys(sheet: Str, both_ways: Bool = false) -> Tour {
  var plan = read_halls(two_halls)
  read_journeys(edit plan, sheet, both_ways)
  plan
}

fn halls_mistake(sheet: Str) -> Text {
  _ = read_halls(sheet) catch e { return "{e.line}: {e.message}" }
  "accepted"
}

fn journeys_mistake(sheet: Str) -> Text {
  _ = with_journeys(sheet) catch e { return "{e.line}: {e.message}" }
  "accepted"
}

fn row_mistake(row: Str) -> Text { journeys_mistake("from,to,cost,hours\n{row}") }

test "it reads halls as a spreadsheet saves them" {
  plan = read_halls(
    "\u{feff}City, 2027-05-01,2027-05-03\r\n,,\r\n\"Halle, Saale\", FREE ,Tosca\r\n\r\nLyon,x,free"
  )
  expect plan.cities == ["Halle, Saale", "Lyon"]
  expect plan.dates.map(date => "{date}") == ["2027-05-01", "2027-05-03"]
  expect plan.halls == [[:free, :booked("Tosca")], [:booked("x"), :free]]
}

test "a cell is ours in any case, but not with other text, or as a city's name" {
  plan = read_halls("city,2027-05-01,2027-05-03\nOurs,ours?,\u{a0}OURS \n\nLyon,ours,not ours")
  expect plan.ours == [Stop { date: 1, city: 0 }, Stop { date: 0, city: 1 }]
  expect plan.halls == [[:booked("ours?"), :free], [:free, :booked("not ours")]]
}

test "it finds columns by heading and cities in any case" {
  plan =
    with_journeys("Hours,note,To,From,Cost,By\n2.5,ask Jo,lyon,ZÜRICH,10.05,air\n9,,Lyon,Zürich,3,")
  expect plan.journeys[0][1]
    == [Journey { cost: 10.05, hours: 2.5, by: "air" }, Journey { cost: 3, hours: 9 }]
  expect plan.journeys[1][0].is_empty()
}

test "a journey can go both ways" {
  plan = with_journeys("from,to,cost,hours\nLyon,Zürich,7,4", both_ways: true)
  expect plan.journeys[1][0] == [Journey { cost: 7, hours: 4 }]
  expect plan.journeys[0][1] == plan.journeys[1][0]
}

test halls_mistake {
  ""                                => "1: the sheet is empty"
  "city;2027-05-01\nA;free"         => `1: expected "city" and then the dates, with commas between`
  "city,2027-02-30\nA,free"         => `1: "2027-02-30" isn't a date such as 2027-05-31`
  "city,2027-05-02,2027-05-01"      => "1: the dates have to rise, but 2027-05-01 follows 2027-05-02"
  "city,2027-05-01,2027-05-01"      => "1: the dates have to rise, but 2027-05-01 follows 2027-05-01"
  "city,2027-05-01"                 => "1: each city needs one date, and up to 12 more may be spare, but the sheet has 1 date and 0 cities"
  "city,2027-05-01\nA,x\nB,x"       => "1: each city needs one date, and up to 12 more may be spare, but the sheet has 1 date and 2 cities"
  "city,2027-05-01\n\nA,free,free"  => "3: expected 2 cells as in the header, but found 3"
  "city,2027-05-01\n,free"          => "2: the city has no name"
  "city,2027-05-01\nA,free\na,free" => `3: "a" is listed twice`
  "city,2027-05-01\nA,"             => `2: 2027-05-01 is empty: write "free", or what the hall is booked for`
}

test "a quote that's never closed is reported with its line" {
  expect read_halls("city,2027-05-01\n\"A,free") fails Mistake { line: 2, .. }
}

test "a tour can have 32 cities and no more" {
  size = each(32, 33)
  dates = List.filled_by(size, year => ",{2000 + year}-01-01").join("")
  rows = List.filled_by(size, city => "\nCity {city}{",free".repeat(size)}").join("")
  expected = if size == 32 { "accepted" } else { "34: a tour can have at most 32 cities" }
  expect halls_mistake("city{dates}{rows}") == expected
}

test "a tour can have 12 spare dates and no more" {
  (size, spare) = (each(2, 32), each(-1, 1, 12, 13))
  dates = List.filled_by(size + spare, year => ",{2000 + year}-01-01").join("")
  cell = each(",free", ",ours")
  rows = List.filled_by(size, city => "\nCity {city}{cell.repeat(size + spare)}").join("")
  counts = "{(size + spare).with_noun("date", "dates")} and {size} cities"
  expect halls_mistake("city{dates}{rows}")
    == if spare is 1 | 12 {
      "accepted"
    } else {
      "1: each city needs one date, and up to 12 more may be spare, but the sheet has {counts}"
    }
}

test journeys_mistake {
  "from,to,cost,hours"      => "accepted"
  "from,to,cost"            => `1: no column is headed "hours"`
  "from,to,cost,hours,Cost" => `1: more than one column is headed "cost"`
}

test row_mistake {
  "Lyon,Zürich,1000000000000000,0" => "accepted"
  "Lyon,Zurich,1,1"                => `2: "Zurich" isn't a city in the sheet of halls`
  "Lyon,lyon,1,1"                  => "2: the journey ends where it starts"
  "Lyon,Zürich,1,200,5"            => "2: expected 4 cells as in the header, but found 5"
  "Lyon,Zürich,1,-1"               => `2: "-1" isn't a number of hours such as 7 or 2.25`
  "Lyon,Zürich,1,2:30"             => `2: "2:30" isn't a number of hours such as 7 or 2.25`
}

test "a cost is never rounded or guessed" {
  cost = each("", "-0.01", "1.005", "1.500", "£5", "1000000000000000.01", "99999999999999999999")
  expect row_mistake("Lyon,Zürich,{cost},1")
    == "2: \"{cost}\" isn't a cost from 0 to 1000000000000000, with at most two decimals"
}

test "a mistake in a sheet's shape is reported before an earlier one in a cell" {
  expect row_mistake("Lyon,Bern,1,1\nLyon") == "3: expected 4 cells as in the header, but found 1"
  expect journeys_mistake("from,to\nLyon") == "2: expected 2 cells as in the header, but found 1"
}

test "a city can be spelled in several ways in one sheet" {
  plan = with_journeys("from,to,cost,hours\nLyon,Zürich,1,1\n LYON ,zürich,2,1\nLyon,zürich,3,1")
  expect plan.journeys[1][0].size == 3
}

test "two ditto marks don't hide the cheaper journey" {
  sheet = """
    from,to,cost,hours,note
    Zürich,Lyon,900,1,ask Jo
    Lyon,Zürich,800,1,"
    Lyon,Zürich,100,1,"
    """
  expect journeys_mistake(sheet) == "3: a quote takes in the next row: is it a stray one?"
}

// Returns a header and five journeys, which cost 1 to 5, with the columns in a drawn order.
fn drawn_cells(edit rng: random.Rng, note: Str) -> List<List<Text>> {
  var rows: List<List<Text>> = [["from", "to", "cost", "hours", "by", "note"]]
  for cost in 1..=5 { rows.push(["Lyon", "ZÜRICH", "{cost}", "2.5", "air", note]) }
  var columns = List.filled_by(rows[0].size, column => column)
  rng.shuffle(edit columns)
  rows.map(row => columns.map(column => row[column]))
}

fn has_drawn_journeys(plan: Tour) -> Bool {
  plan.journeys[1][0].map(journey => journey.cost.units) == [100, 200, 300, 400, 500]
}

test "wherever two stray quotes are, no journey is lost without a word" (seed: u64) {
  var rng = random.new(seed), rows = drawn_cells(edit rng, "")
  opened = rng.below(rows.size - 1)
  closed = opened + 1 + rng.below(rows.size - 1 - opened)
  rows[opened][each(0..6)].insert(0, `"`)
  rows[closed][each(0..6)].add(`"`)
  sheet = rows.map(row => row.join([",", ", "][rng.below(2)])).join(each("\n", "\r\n"))
  expect with_journeys(sheet) fails Mistake { .. }
}

test "a note can have several lines" (seed: u64) {
  note = each(
    "Stops:\nLyon\nZürich",
    "Jo, 1, rue Neuve,\nLyon, Rhône, France, EU",
    "a,Lyon,Zürich,b,c,d",
  )
  var rng = random.new(seed)
  rows = drawn_cells(edit rng, "\"{note}\"")
  expect has_drawn_journeys(with_journeys(rows.map(row => row.join(",")).join("\n")))
}

test "a quoted cell can have a space before it" {
  plan = with_journeys("from, to, cost, hours, by\nLyon, Zürich, 7, 4, \"coach, then ferry\"")
  expect plan.journeys[1][0] == [Journey { cost: 7, hours: 4, by: "coach, then ferry" }]
}

// Writes the same cells with drawn quotes, spaces and line endings.
fn retyped(sheet: Str, edit rng: random.Rng) -> Text {
  spaces = ["", " ", "\t "]
  var text: Text = ["", "\u{feff}"][rng.below(2)]
  for line in sheet.lines() {
    cells = line.split(',').map(cell => {
      quote = ["", `"`][rng.below(2)]
      "{spaces[rng.below(3)]}{quote}{cell}{quote}{spaces[rng.below(3)]}"
    })

    text.add(cells.join(",") + ["\n", "\r\n"][rng.below(2)])
  }

  text
}

test "quotes and the spaces around cells change nothing" (seed: u64) {
  journeys = "from,to,cost,hours,by\nLyon,Zürich,7.25,4.5,night train\nZürich,Lyon,8,3,"
  var rng = random.new(seed), plan = read_halls(retyped(two_halls, edit rng))
  read_journeys(edit plan, retyped(journeys, edit rng), false)
  expect plan == with_journeys(journeys)
}

test "a quote inside a cell, or text after one, is refused" {
  expect row_mistake(`Lyon,Zürich,1,1"`) == "2: an unquoted cell contains a quote"
  expect row_mistake(`Lyon,Zürich, "1" 0,1`) == "2: there's text after a cell's closing quote"
}
