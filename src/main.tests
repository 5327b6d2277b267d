// These tests run the real main on a simulated machine. They cover the command line, the files and
// the output. Those in end_to_end/ cover the answers, and use the helpers here.
import server/scenarios { CommandResult, run_command, start_command, write_file }

pub const example_halls: Str = embed "../examples/halls.csv"
pub const example_journeys: Str = embed "../examples/journeys.csv"
pub const spare_halls: Str = embed "../examples/spare_dates.csv"
pub const signed_halls: Str = embed "../examples/signed.csv"

pub const no_tour_fits =
  "No tour fits around the concerts that are ours, even with every hall free."

// The machine starts with the example's two sheets, as "halls" and "journeys".
pub fn with_tool(scene: fn()) {
  files = [("halls", example_halls), ("journeys", example_journeys)]
  scenarios.run(main, autostart: false, files: files.map(x => (x.0, x.1.bytes)), scene)
}

pub fn refusal(message: Str) -> CommandResult {
  CommandResult { exit_code: 2, stderr: "tour: {message}\n" }
}

pub fn impossible(explanation: Str) -> CommandResult {
  CommandResult { exit_code: 1, stdout: "The tour is impossible.\n\n{explanation}\n" }
}

pub fn warning(city: Str, date: Str, booking: Str) -> Text {
  "tour: warning: {city} on {date} says \"{booking}\", which is read as a booking\n"
}

// Returns the rows that start with a date, with single spaces and no thousands marks.
pub fn dated_rows(part: Str) -> List<Text> {
  part.replace(",", "")
    .lines()
    .filter(line => line.starts_with("2027-"))
    .map(line => line.words().list().join(" "))
}

test "the limit on concerts in a row is a whole number from 1" with scenarios {
  with_tool(() => {
    for most in ["0", "-1", "2.5", "three", ""] {
      result = run_command("halls journeys --in-a-row {most}")
      expect result.exit_code == 2 and result.stdout.is_empty()
      expect result.stderr.contains("--in-a-row")
    }
  })
}

test "the help explains ours" with scenarios {
  with_tool(() => {
    expect run_command("--help").stdout.contains(`"ours" is a concert`)
  })
}

test "a mistake is reported with its file and line" with scenarios {
  with_tool(() => {
    write_file("typo", "from,to,cost,hours\nVienna,Praha,1,1\n")
    expect run_command("halls typo")
      == refusal(`typo:2: "Praha" isn't a city in the sheet of halls`)
    expect run_command("journeys halls")
      == refusal(`journeys:1: "to" isn't a date such as 2027-05-31`)
    expect run_command("halls missing") == refusal("missing: no such file or folder")
  })
}

test "a bad command line is refused" with scenarios {
  with_tool(() => {
    for arguments in ["halls", "halls journeys -j 0", "halls journeys --reserve -1"] {
      result = run_command(arguments)
      expect result.exit_code == 2 and result.stdout.is_empty()
    }
  })
}

test "a name can't send control codes to the terminal" with scenarios {
  with_tool(() => {
    write_file("halls", "city,2027-05-01\nRome\u{1b}[2J,free\n")
    write_file("journeys", "from,to,cost,hours\n")
    expect run_command("halls journeys").stdout.contains("2027-05-01  Rome\u{fffd}[2J\n")

    write_file("halls", "city,2027-05-01,2027-05-02\nRome\u{1b}[2J,free,free\nPisa,free,free\n")
    expect run_command("halls journeys").stdout.contains("to or from Rome\u{fffd}[2J.\n")
  })
}

test "a reader that goes away ends the tool with 141" with scenarios {
  with_tool(() => {
    process = start_command("halls journeys")
    process.close_output()
    expect process.wait_for_exit(1m) == 141
  })
}

test "it takes sheets as a spreadsheet saves them" with scenarios {
  with_tool(() => {
    halls = [
      "\u{feff}City,2027-05-01, 2027-05-02,2027-05-04",
      "\"Halle, Saale\",\"Tosca, revival\", FREE ,free",
      ",,,",
      "Zürich,Free,free,free",
      "",
      "Lyon,free,free,free",
    ]
    journeys = [
      "Hours,Note,To,From,Cost",
      "9,\"two coaches",
      "and a truck\",ZÜRICH,\"halle, saale\",7000",
      "5.5,, lyon ,Zürich,4500.5",
      "13,,\"Halle, Saale\",Lyon,9900.00",
    ]
    write_file("halls", halls.join("\r\n") + "\r\n")
    write_file("journeys", journeys.join("\r\n") + "\r\n")
    expected = """
      Date        City               Cost  Hours  Allowed  By
      2027-05-01  Lyon
      2027-05-02  Zürich         4,500.50    5.5       10
      2027-05-04  Halle, Saale   7,000.00      9       34
      Total                     11,500.50

      No booking constrains the tour: it would cost the same with every hall free.

      """
    expect run_command("halls journeys --reserve 14 --both-ways")
      == CommandResult { stdout: expected }
  })
}

test "a cost that could be read in two ways, or an empty cell, is refused with its line"
    with scenarios {
  with_tool(() => {
    write_file("halls", "city,2027-05-01,2027-05-02\nVienna,free,free\nPrague,free,free\n")
    write_file("journeys", "from,to,cost,hours\nVienna,Prague,4200,4.5\nPrague,Vienna,1.500,4.5\n")
    expect run_command("halls journeys") == refusal(
      `journeys:3: "1.500" isn't a cost from 0 to 1000000000000000, with at most two decimals`
    )

    write_file("halls", "city,2027-05-01,2027-05-02\nVienna,free,free\nPrague,free,\n")
    write_file("journeys", "from,to,cost,hours\nVienna,Prague,4200,4.5\n")
    expect run_command("halls journeys")
      == refusal(`halls:3: 2027-05-02 is empty: write "free", or what the hall is booked for`)
  })
}
