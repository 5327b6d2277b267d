// These tests run the real main on a simulated machine.
import random
import unicode
import server/scenarios { CommandResult, run_command, start_command, write_file }
import ./model
import ./samples { FewCities, FewSpare, SmallSize }
import ./tour { Money, Stop }

const example_halls: Str = embed "../examples/halls.csv"
const example_journeys: Str = embed "../examples/journeys.csv"
const spare_halls: Str = embed "../examples/spare_dates.csv"
const signed_halls: Str = embed "../examples/signed.csv"

const no_tour_fits = "No tour fits around the concerts that are ours, even with every hall free."

// The machine starts with the example's two sheets, as "halls" and "journeys".
fn with_tool(scene: fn()) {
  files = [("halls", example_halls), ("journeys", example_journeys)]
  scenarios.run(main, autostart: false, files: files.map(x => (x.0, x.1.bytes)), scene)
}

fn refusal(message: Str) -> CommandResult {
  CommandResult { exit_code: 2, stderr: "tour: {message}\n" }
}

fn impossible(explanation: Str) -> CommandResult {
  CommandResult { exit_code: 1, stdout: "The tour is impossible.\n\n{explanation}\n" }
}

fn warning(city: Str, date: Str, booking: Str) -> Text {
  "tour: warning: {city} on {date} says \"{booking}\", which is read as a booking\n"
}

// Returns the rows that start with a date, with single spaces and no thousands marks.
fn dated_rows(part: Str) -> List<Text> {
  part.replace(",", "")
    .lines()
    .filter(line => line.starts_with("2027-"))
    .map(line => line.words().list().join(" "))
}

test "it prints the cheapest itinerary, and what each booking costs" with scenarios {
  with_tool(() => {
    expected = """
      Date        City         Cost  Hours  Allowed  By
      2027-05-01  Vienna
      2027-05-02  Berlin   8,300.00      9       10  coach
      2027-05-04  Prague   4,400.00    4.5       34  coach
      2027-05-05  Munich   4,750.50      5       10  coach
      2027-05-08  Paris    9,900.00   12.5       58  coach
      Total               27,350.50

      Moving any one of these bookings would make the tour cheaper:
      Date        City    Booking           Total    Saving
      2027-05-04  Vienna  Opera gala    23,600.00  3,750.50
      2027-05-04  Berlin  Recording     25,400.00  1,950.50
      2027-05-02  Vienna  Philharmonic  27,150.50    200.00

      With every hall free, it would cost 23,600.00.

      """
    expect run_command("halls journeys --both-ways --reserve 14")
      == CommandResult { stdout: expected }
  })
}

test "it says when the tour is impossible" with scenarios {
  with_tool(() => {
    expect run_command("halls journeys --both-ways --reserve 20") == CommandResult {
      exit_code: 1,
      stdout: "The tour is impossible.\n\nNo order fits the journeys into the time between concerts, even with every hall free.\n",
    }
  })
}

test "it names each city that's in no row of the journeys" with scenarios {
  with_tool(() => {
    write_file("journeys", "from,to,cost,hours\nVienna,Munich,5600,6\nMunich,Paris,9900,999\n")
    expect run_command("halls journeys") == impossible(
      "No journey is listed to or from Prague.\nNo journey is listed to or from Berlin."
    )
  })
}

test "a city whose only journey is too slow isn't named" with scenarios {
  with_tool(() => {
    write_file("halls", "city,2027-05-01,2027-05-02\nPrague,free,free\nBerlin,free,free\n")
    write_file("journeys", "from,to,cost,hours\nPrague,Berlin,4800,11\n")
    expect run_command("halls journeys --reserve 14") == impossible(
      "No order fits the journeys into the time between concerts, even with every hall free."
    )
  })
}

test "it chooses the dates, with or without a limit on concerts in a row" with scenarios {
  with_tool(() => {
    write_file("halls", spare_halls)
    expected = """
      Date        City               Cost  Hours  Allowed  By
      2027-05-01  (no concert)
      2027-05-02  Berlin
      2027-05-03  Prague         4,400.00    4.5       10  coach
      2027-05-04  Vienna         4,200.00    4.5       10  coach
      2027-05-05  Munich         5,100.00      5       10  coach
      2027-05-06  (no concert)
      2027-05-07  Paris          9,900.00   12.5       34  coach
      Total                     23,600.00

      No booking constrains the tour: it would cost the same with every hall free.

      """
    expect run_command("halls journeys --reserve 14 --both-ways")
      == CommandResult { stdout: expected }

    rested = """
      Date        City               Cost  Hours  Allowed  By
      2027-05-01  Vienna
      2027-05-02  Prague         4,200.00    4.5       10  coach
      2027-05-03  (no concert)
      2027-05-04  Munich         4,750.50      5       34  coach
      2027-05-05  (no concert)
      2027-05-06  Berlin         6,900.00    7.5       34  coach
      2027-05-07  Paris         18,500.00      5       10  air
      Total                     34,350.50

      Moving any one of these bookings would make the tour cheaper:
      Date        City    Booking      Total     Saving
      2027-05-01  Berlin  Ballet   23,600.00  10,750.50
      2027-05-04  Berlin  Ballet   25,400.00   8,950.50
      2027-05-04  Prague  Recital  27,350.50   7,000.00
      2027-05-05  Berlin  Ballet   27,650.50   6,700.00
      2027-05-01  Prague  Recital  27,700.00   6,650.50
      2027-05-01  Paris   Recital  27,700.00   6,650.50

      With every hall free, it would cost 23,600.00.

      """
    expect run_command("halls journeys --reserve 14 --both-ways --in-a-row 2")
      == CommandResult { stdout: rested }
  })
}

test "in a tie a concert beats no concert, and a run goes on into the new year" with scenarios {
  with_tool(() => {
    halls = """
      city,2027-12-29,2027-12-31,2028-01-01,2028-01-02,2028-01-03,2028-01-04,2028-01-05
      Vienna,Opera,free,free,free,free,free,free
      Prague,Recital,free,free,free,free,free,free
      Berlin,free,free,free,free,free,free,free
      Munich,free,free,free,free,free,free,free
      """
    journeys = """
      from,to,cost,hours,by
      Vienna,Prague,1000.00,3,coach
      Vienna,Berlin,1000.00,3,coach
      Vienna,Munich,1000.00,3,coach
      Prague,Berlin,1000.00,3,coach
      Prague,Munich,1000.00,3,coach
      Berlin,Munich,1000.00,3,coach
      """
    write_file("halls", halls)
    write_file("journeys", journeys)
    expected = """
      Date        City              Cost  Hours  Allowed  By
      2027-12-29  Berlin
      2027-12-31  Vienna        1,000.00      3       34  coach
      2028-01-01  Prague        1,000.00      3       10  coach
      2028-01-02  (no concert)
      2028-01-03  Munich        1,000.00      3       34  coach
      2028-01-04  (no concert)
      2028-01-05  (no concert)
      Total                     3,000.00

      No booking constrains the tour: it would cost the same with every hall free.

      """
    expect run_command("halls journeys --reserve 14 --both-ways --in-a-row 2")
      == CommandResult { stdout: expected }
  })
}

test "bookings that matter together are found within the limit" with scenarios {
  with_tool(() => {
    halls = """
      city,2027-05-01,2027-05-02,2027-05-03,2027-05-04,2027-05-05
      Vienna,free,Opera,Opera,Opera,Opera
      Prague,Recital,free,Recital,Recital,Recital
      Berlin,Ballet,Ballet,free,Ballet,Ballet
      Munich,Gala,Gala,free,Gala,Gala
      """
    write_file("halls", halls)
    write_file(
      "journeys",
      example_journeys.lines().filter(row => not row.contains("Paris")).join("\n"),
    )
    expected = """
      The tour is impossible.

      Moving just one booking can't make the tour possible.
      Moving all of these would, for a total of 13,700.00:
      Date        City    Booking
      2027-05-01  Berlin  Ballet
      2027-05-04  Vienna  Opera
      2027-05-05  Munich  Gala

      With every hall free, it would cost 13,700.00.

      """
    expect run_command("halls journeys --reserve 14 --both-ways --in-a-row 2")
      == CommandResult { exit_code: 1, stdout: expected }
  })
}

test "the first twelve dates can go unused" with scenarios {
  with_tool(() => {
    halls = """
      city,2027-05-01,2027-05-02,2027-05-03,2027-05-04,2027-05-05,2027-05-06,2027-05-07,2027-05-08,2027-05-09,2027-05-10,2027-05-11,2027-05-12,2027-05-13,2027-05-14
      Vienna,Opera,Opera,Opera,Opera,Opera,Opera,Opera,Opera,Opera,Opera,Opera,Opera,free,Opera
      Prague,Recital,Recital,Recital,Recital,Recital,Recital,Recital,Recital,Recital,Recital,Recital,Recital,Recital,free
      """
    journeys = """
      from,to,cost,hours,by
      Vienna,Prague,4200.00,4.5,coach
      """
    write_file("halls", halls)
    write_file("journeys", journeys)
    expected = """
      Date        City              Cost  Hours  Allowed  By
      2027-05-01  (no concert)
      2027-05-02  (no concert)
      2027-05-03  (no concert)
      2027-05-04  (no concert)
      2027-05-05  (no concert)
      2027-05-06  (no concert)
      2027-05-07  (no concert)
      2027-05-08  (no concert)
      2027-05-09  (no concert)
      2027-05-10  (no concert)
      2027-05-11  (no concert)
      2027-05-12  (no concert)
      2027-05-13  Vienna
      2027-05-14  Prague        4,200.00    4.5       10  coach
      Total                     4,200.00

      No booking constrains the tour: it would cost the same with every hall free.

      """
    expect run_command("halls journeys --reserve 14 --both-ways")
      == CommandResult { stdout: expected }
  })
}

test "dates that can't keep the limit are blamed before the journeys" with scenarios {
  with_tool(() => {
    halls = """
      city,2027-05-30,2027-05-31,2027-06-01
      Vienna,free,free,free
      Prague,free,free,free
      Oslo,free,free,free
      """
    write_file("halls", halls)
    write_file("journeys", "from,to,cost,hours,by\nVienna,Prague,4200.00,4.5,coach\n")
    expect run_command("halls journeys --reserve 14 --both-ways --in-a-row 2")
      == impossible("These dates can't hold 3 concerts with at most 2 in a row.")
  })
}

test "a day that isn't in the sheet ends a run" with scenarios {
  with_tool(() => {
    unlimited = run_command("halls journeys --both-ways")
    for most in [2, 5, Int.max_value()] {
      expect run_command("halls journeys --both-ways --in-a-row {most}") == unlimited
    }

    expect run_command("halls journeys --both-ways --in-a-row 1")
      == impossible("These dates can't hold 5 concerts with at most 1 in a row.")
  })
}

test "the limit on concerts in a row is a whole number from 1" with scenarios {
  with_tool(() => {
    for most in ["0", "-1", "2.5", "three", ""] {
      result = run_command("halls journeys --in-a-row {most}")
      expect result.exit_code == 2 and result.stdout.is_empty()
      expect result.stderr.contains("--in-a-row")
    }
  })
}

test "a tour of one city needs no journey" with scenarios {
  with_tool(() => {
    write_file("halls", "city,2027-05-01\nVienna,free\n")
    write_file("journeys", "from,to,cost,hours,by\n")
    expected = """
      Date        City    Cost  Hours  Allowed  By
      2027-05-01  Vienna
      Total               0.00

      No booking constrains the tour: it would cost the same with every hall free.

      """
    expect run_command("halls journeys") == CommandResult { stdout: expected }

    write_file("halls", "city,2027-05-01\nVienna,yes\n")
    explanation = """
      Moving any one of these bookings would make the tour possible:
      Date        City    Booking  Total
      2027-05-01  Vienna  yes       0.00

      With every hall free, it would cost 0.00.
      """
    expect run_command("halls journeys") == impossible(explanation)
  })
}

test "it names the booking that makes a tour impossible" with scenarios {
  with_tool(() => {
    expected = """
      The tour is impossible.

      Moving any one of these bookings would make the tour possible:
      Date        City    Booking        Total
      2027-05-04  Berlin  Recording  25,400.00

      With every hall free, it would cost 25,400.00.

      """
    expect run_command("halls journeys") == CommandResult { exit_code: 1, stdout: expected }
  })
}

test "it names bookings that only matter together" with scenarios {
  with_tool(() => {
    write_file("halls", "city,2027-05-01,2027-05-02\nRome,free,Aida\nPisa,Tosca,free\n")
    write_file("journeys", "from,to,cost,hours\nRome,Pisa,9,1\nPisa,Rome,5,1\n")
    expected = """
      Date        City  Cost  Hours  Allowed  By
      2027-05-01  Rome
      2027-05-02  Pisa  9.00      1       24
      Total             9.00

      Moving just one booking can't make the tour cheaper.
      With every hall free, it would cost 5.00. Moving all of these would be enough for that:
      Date        City  Booking
      2027-05-01  Pisa  Tosca
      2027-05-02  Rome  Aida

      """
    expect run_command("halls journeys") == CommandResult { stdout: expected }

    write_file("journeys", "from,to,cost,hours\nRome,Pisa,5,1\nPisa,Rome,5,1\n")
    expect run_command("halls journeys").stdout.ends_with(
      "5.00\n\nNo booking constrains the tour: it would cost the same with every hall free.\n"
    )
  })
}

test "it lists just the bookings that an impossible tour needs, and their total" with scenarios {
  with_tool(() => {
    halls = """
      city,2027-05-01,2027-05-02,2027-05-04,2027-05-05,2027-05-08
      Vienna,free,Recital,free,Opera,Gala
      Prague,Opera,free,Gala,Recital,Gala
      Berlin,Opera,Recital,Recital,Gala,free
      Munich,Gala,free,free,free,Recital
      Paris,Recital,free,free,Gala,Opera
      """
    journeys = """
      from,to,cost,hours,by
      Vienna,Prague,3600.00,13,coach
      Vienna,Berlin,4200.00,13,coach
      Vienna,Munich,8800.00,4,coach
      Vienna,Paris,9700.00,9,coach
      Prague,Berlin,5500.00,13,coach
      Prague,Munich,5300.00,13,coach
      Prague,Paris,3300.00,13,coach
      Berlin,Munich,9800.00,9,coach
      Berlin,Paris,6200.00,9,coach
      Munich,Paris,6000.00,4,coach
      """
    expected = """
      The tour is impossible.

      Moving just one booking can't make the tour possible.
      Moving all of these would, for a total of 31,000.00:
      Date        City    Booking
      2027-05-04  Berlin  Recital
      2027-05-08  Prague  Gala

      With every hall free, it would cost 22,500.00.

      """
    write_file("halls", halls)
    write_file("journeys", journeys)
    expect run_command("halls journeys --both-ways --reserve 14")
      == CommandResult { exit_code: 1, stdout: expected }
  })
}

test "bookings are struck off earliest first" with scenarios {
  with_tool(() => {
    halls = """
      city,2027-05-01,2027-05-02,2027-05-04,2027-05-05
      Vienna,Gala,Opera,Opera,free
      Prague,free,Recital,free,Opera
      Berlin,Gala,Opera,Opera,free
      Munich,Recital,Opera,Gala,free
      """
    journeys = """
      from,to,cost,hours,by
      Vienna,Prague,6400.00,4,coach
      Vienna,Berlin,4800.00,6,coach
      Vienna,Munich,5100.00,4,coach
      Prague,Berlin,8700.00,9,coach
      Prague,Munich,3300.00,6,coach
      Berlin,Munich,4800.00,4,coach
      """
    expected = """
      The tour is impossible.

      Moving just one booking can't make the tour possible.
      Moving all of these would, for a total of 18,600.00:
      Date        City    Booking
      2027-05-02  Berlin  Opera
      2027-05-04  Munich  Gala

      With every hall free, it would cost 12,900.00.

      """
    write_file("halls", halls)
    write_file("journeys", journeys)
    expect run_command("halls journeys --both-ways --reserve 14")
      == CommandResult { exit_code: 1, stdout: expected }
  })
}

test "it lists just the bookings that a possible tour needs, to cost the least" with scenarios {
  with_tool(() => {
    halls = """
      city,2027-05-01,2027-05-02,2027-05-04,2027-05-05
      Vienna,free,free,free,Opera
      Prague,Recital,free,Opera,Opera
      Berlin,free,Opera,Gala,free
      Munich,free,Gala,Opera,Recital
      """
    journeys = """
      from,to,cost,hours,by
      Vienna,Prague,5000.00,13,coach
      Vienna,Berlin,9000.00,9,coach
      Vienna,Munich,4000.00,13,coach
      Prague,Berlin,9000.00,4,coach
      Prague,Munich,5000.00,4,coach
      Berlin,Munich,4000.00,13,coach
      """
    expected = """
      Date        City         Cost  Hours  Allowed  By
      2027-05-01  Munich
      2027-05-02  Prague   5,000.00      4       10  coach
      2027-05-04  Vienna   5,000.00     13       34  coach
      2027-05-05  Berlin   9,000.00      9       10  coach
      Total               19,000.00

      Moving just one booking can't make the tour cheaper.
      With every hall free, it would cost 18,000.00. Moving all of these would be enough for that:
      Date        City    Booking
      2027-05-04  Munich  Opera
      2027-05-05  Prague  Opera

      """
    write_file("halls", halls)
    write_file("journeys", journeys)
    expect run_command("halls journeys --both-ways --reserve 14")
      == CommandResult { stdout: expected }
  })
}

test "the signed example keeps its concert, with every hall free too" with scenarios {
  with_tool(() => {
    write_file("halls", signed_halls)
    expected = """
      Date        City               Cost  Hours  Allowed  By
      2027-05-01  (no concert)
      2027-05-02  Berlin
      2027-05-03  Munich         6,900.00    7.5       10  coach
      2027-05-04  Vienna         5,100.00      5       10  coach
      2027-05-05  (no concert)
      2027-05-06  Prague         4,200.00    4.5       34  coach
      2027-05-07  Paris         19,500.00      5       10  air
      Total                     35,700.00

      Moving any one of these bookings would make the tour cheaper:
      Date        City   Booking      Total    Saving
      2027-05-01  Paris  Recital  29,050.50  6,649.50

      With every hall free, it would cost 23,600.00.

      """
    expect run_command("halls journeys --both-ways --reserve 14")
      == CommandResult { stdout: expected }
  })
}

test "a concert that's ours stays, though another date would be cheaper" with scenarios {
  with_tool(() => {
    halls = """
      city,2027-05-01,2027-05-02,2027-05-04,2027-05-05,2027-05-08
      Vienna,free,free,free,free,free
      Prague,free,free,free,free,free
      Berlin,free,free,free,free,free
      Munich,free,free,free,free,free
      Paris,free,free,ours,free,free
      """
    write_file("halls", halls)
    expected = """
      Date        City         Cost  Hours  Allowed  By
      2027-05-01  Prague
      2027-05-02  Berlin   4,400.00    4.5       10  coach
      2027-05-04  Paris   11,800.00     14       34  coach
      2027-05-05  Munich  14,200.00      6       10  train
      2027-05-08  Vienna   5,100.00      5       58  coach
      Total               35,500.00

      No booking constrains the tour: it would cost the same with every hall free.

      """
    expect run_command("halls journeys --both-ways --reserve 14")
      == CommandResult { stdout: expected }
  })
}

test "bookings are priced around a concert that's ours" with scenarios {
  with_tool(() => {
    signed = "Munich,free,free,free,ours,free"
    write_file("halls", example_halls.replace("Munich,free,Trade fair,free,free,Ballet", signed))
    expected = """
      Date        City         Cost  Hours  Allowed  By
      2027-05-01  Vienna
      2027-05-02  Berlin   8,300.00      9       10  coach
      2027-05-04  Prague   4,400.00    4.5       34  coach
      2027-05-05  Munich   4,750.50      5       10  coach
      2027-05-08  Paris    9,900.00   12.5       58  coach
      Total               27,350.50

      Moving any one of these bookings would make the tour cheaper:
      Date        City    Booking           Total    Saving
      2027-05-04  Vienna  Opera gala    23,600.00  3,750.50
      2027-05-04  Berlin  Recording     25,400.00  1,950.50
      2027-05-02  Vienna  Philharmonic  27,150.50    200.00

      With every hall free, it would cost 23,600.00.

      """
    expect run_command("halls journeys --both-ways --reserve 14")
      == CommandResult { stdout: expected }
  })
}

test "ours is matched as free is, and stays with every hall free" with scenarios {
  with_tool(() => {
    halls = """
      city,2027-05-01,2027-05-02,2027-05-03,2027-05-04,2027-05-05,2027-05-06,2027-05-07
      Vienna,free,Opera,Opera,free,Gala,Gala,Gala
      Prague,free,free,free,free,free, OURS ,free
      Berlin,Ballet,free,free,Ballet,Ballet,free,ours?
      Munich,free,Gala,free,free,free,Ballet,free
      Paris,free,Ours,free,free,free,free,free
      """
    write_file("halls", halls)
    expected = """
      Date        City               Cost  Hours  Allowed  By
      2027-05-01  (no concert)
      2027-05-02  Paris
      2027-05-03  Berlin        18,500.00      5       10  air
      2027-05-04  Vienna         8,300.00      9       10  coach
      2027-05-05  (no concert)
      2027-05-06  Prague         4,200.00    4.5       34  coach
      2027-05-07  Munich         4,750.50      5       10  coach
      Total                     35,750.50

      Moving any one of these bookings would make the tour cheaper:
      Date        City    Booking      Total    Saving
      2027-05-07  Berlin  ours?    27,900.00  7,850.50
      2027-05-07  Vienna  Gala     34,350.50  1,400.00

      With every hall free, it would cost 27,900.00.

      """
    expect run_command("halls journeys --both-ways --reserve 14 --in-a-row 3")
      == CommandResult { stdout: expected, stderr: warning("Berlin", "2027-05-07", "ours?") }
  })
}

test "every concert can be ours" with scenarios {
  with_tool(() => {
    halls = """
      city,2027-05-01,2027-05-02,2027-05-03,2027-05-04,2027-05-05,2027-05-06,2027-05-07
      Vienna,free,free,free,free,ours,free,free
      Prague,free,ours,free,free,free,free,free
      Berlin,ours,free,free,free,free,free,free
      Munich,free,free,free,ours,free,free,free
      Paris,free,free,free,free,free,free,ours
      """
    write_file("halls", halls)
    expected = """
      Date        City               Cost  Hours  Allowed  By
      2027-05-01  Berlin
      2027-05-02  Prague         4,400.00    4.5       10  coach
      2027-05-03  (no concert)
      2027-05-04  Munich         4,750.50      5       34  coach
      2027-05-05  Vienna         5,100.00      5       10  coach
      2027-05-06  (no concert)
      2027-05-07  Paris         21,000.00    5.5       34  air
      Total                     35,250.50

      No booking constrains the tour: it would cost the same with every hall free.

      """
    expect run_command("halls journeys --both-ways --reserve 14 --in-a-row 2")
      == CommandResult { stdout: expected }
  })
}

test "a concert that's ours isn't offered as a booking to move" with scenarios {
  with_tool(() => {
    halls = """
      city,2027-05-01,2027-05-02,2027-05-04,2027-05-05,2027-05-08
      Vienna,ours,free,free,free,free
      Prague,free,Recital,Recital,Recital,Recital
      Berlin,free,free,free,free,free
      Munich,free,free,free,free,free
      Paris,free,free,free,free,free
      """
    write_file("halls", halls)
    expected = """
      The tour is impossible.

      Moving any one of these bookings would make the tour possible:
      Date        City    Booking      Total
      2027-05-02  Prague  Recital  25,400.00
      2027-05-04  Prague  Recital  26,050.50
      2027-05-05  Prague  Recital  35,900.00
      2027-05-08  Prague  Recital  37,900.00

      With every hall free, it would cost 25,400.00.

      """
    expect run_command("halls journeys --both-ways --reserve 14")
      == CommandResult { exit_code: 1, stdout: expected }
  })
}

test "it says when no tour fits around the concerts that are ours" with scenarios {
  with_tool(() => {
    halls = """
      city,2027-05-01,2027-05-02,2027-05-03
      Vienna,free,ours,free
      Prague,free,free,free
      Berlin,free,free,free
      """
    write_file("halls", halls)
    journeys = """
      from,to,cost,hours,by
      Vienna,Prague,4200,4.5,coach
      Vienna,Berlin,8300,9,coach
      """
    write_file("journeys", journeys)
    expected = """
      The tour is impossible.

      No tour fits around the concerts that are ours, even with every hall free.

      """
    expect run_command("halls journeys") == CommandResult { exit_code: 1, stdout: expected }
  })
}

test "ties go as usual around a concert that's ours" with scenarios {
  with_tool(() => {
    halls = """
      city,2027-05-01,2027-05-02,2027-05-03,2027-05-04,2027-05-05
      Vienna,free,free,free,free,free
      Prague,free,free,free,free,ours
      Berlin,free,free,free,free,free
      """
    write_file("halls", halls)
    journeys = """
      from,to,cost,hours,by
      Vienna,Prague,1000,4,coach
      Vienna,Berlin,1000,4,coach
      Prague,Berlin,1000,4,coach
      """
    write_file("journeys", journeys)
    expected = """
      Date        City              Cost  Hours  Allowed  By
      2027-05-01  Vienna
      2027-05-02  Berlin        1,000.00      4       24  coach
      2027-05-03  (no concert)
      2027-05-04  (no concert)
      2027-05-05  Prague        1,000.00      4       72  coach
      Total                     2,000.00

      No booking constrains the tour: it would cost the same with every hall free.

      """
    expect run_command("halls journeys --both-ways") == CommandResult { stdout: expected }
  })
}

test "contracts that conflict, or force too long a run, make the tour impossible" with scenarios {
  rows = each(
    "Rome,ours,free,ours\nPisa,free,free,free",
    "Rome,ours,free,free\nPisa,ours,free,free",
    "Rome,ours,free,free\nPisa,free,ours,free",
  )
  with_tool(() => {
    write_file("halls", "city,2027-05-01,2027-05-02,2027-05-03\n{rows}")
    write_file("journeys", "from,to,cost,hours\nRome,Pisa,5,1\n")
    expect run_command("halls journeys --both-ways --in-a-row 1") == impossible(no_tour_fits)
  })
}

test "too few dates and forgotten cities are blamed before the concerts that are ours"
    with scenarios {
  with_tool(() => {
    write_file("halls", "city,2027-05-01,2027-05-02\nRome,ours,ours\nPisa,free,free\n")
    write_file("journeys", "from,to,cost,hours\n")
    expect run_command("halls journeys --in-a-row 1")
      == impossible("These dates can't hold 2 concerts with at most 1 in a row.")
    expect run_command("halls journeys")
      == impossible("No journey is listed to or from Rome.\nNo journey is listed to or from Pisa.")
  })
}

test "a tour's only city can be ours once, and isn't blamed for having no journeys" with scenarios {
  with_tool(() => {
    write_file("halls", "city,2027-05-01,2027-05-02\nRome,free,ours\n")
    write_file("journeys", "from,to,cost,hours\n")
    expect dated_rows(run_command("halls journeys").stdout)
      == ["2027-05-01 (no concert)", "2027-05-02 Rome"]

    write_file("halls", "city,2027-05-01,2027-05-02\nRome,ours,ours\n")
    expect run_command("halls journeys") == impossible(no_tour_fits)
  })
}

test "a near miss for ours stays a booking, with a warning" with scenarios {
  cell = each("ours (signed)", "ours\u{200b}")
  with_tool(() => {
    write_file("halls", signed_halls.replace("ours", cell))
    expected = """
      Date        City               Cost  Hours  Allowed  By
      2027-05-01  (no concert)
      2027-05-02  Berlin
      2027-05-03  Prague         4,400.00    4.5       10  coach
      2027-05-04  Vienna         4,200.00    4.5       10  coach
      2027-05-05  Munich         5,100.00      5       10  coach
      2027-05-06  (no concert)
      2027-05-07  Paris          9,900.00   12.5       34  coach
      Total                     23,600.00

      No booking constrains the tour: it would cost the same with every hall free.

      """
    expect run_command("halls journeys --both-ways --reserve 14")
      == CommandResult { stdout: expected, stderr: warning("Prague", "2027-05-06", cell) }
  })
}

test "an impossible tour gets its warning too, but not for a longer word" with scenarios {
  with_tool(() => {
    paris = "Paris,Tours Symphony,Four hours,Recital,Recital,Signed - OURS,Recital,Recital"
    write_file("halls", (signed_halls.lines()[..5].map(line => "{line}\n") + [paris]).join(""))
    expected = """
      The tour is impossible.

      Moving any one of these bookings would make the tour possible:
      Date        City   Booking             Total
      2027-05-01  Paris  Tours Symphony  29,050.50
      2027-05-07  Paris  Recital         35,700.00
      2027-05-02  Paris  Four hours      35,750.50
      2027-05-04  Paris  Recital         39,050.50
      2027-05-03  Paris  Recital         41,450.50
      2027-05-05  Paris  Signed - OURS   44,350.50

      With every hall free, it would cost 23,600.00.

      """
    expect run_command("halls journeys --both-ways --reserve 14") == CommandResult {
      exit_code: 1,
      stdout: expected,
      stderr: warning("Paris", "2027-05-05", "Signed - OURS"),
    }
  })
}

// Returns a cell that's made of words and gaps, and whether one of its words is `ours`.
fn drawn_cell(edit rng: random.Rng) -> (Text, Bool) {
  spellings = ["ours", "OURS", "oUrs"]
  others = ["Tours", "ourselves", "oursours", "éours", "oursß", "我ours", "our", "signed", "free"]
  gaps = [" ", "?", "_", "2", "'", " - ", "\u{200b}", "\u{a0}", "–", "🎻"]
  var cell = "", has_word = false
  for _ in 0..1 + rng.below(3) {
    if not cell.is_empty() or rng.below(4) == 0 { cell.add(gaps[rng.below(gaps.size)]) }
    is_word = rng.below(3) == 0
    cell.add(if is_word { spellings[rng.below(3)] } else { others[rng.below(others.size)] })
    has_word = has_word or is_word
  }

  if rng.below(4) == 0 { cell.add(gaps[rng.below(gaps.size)]) }
  (unicode.trim(cell), has_word)
}

test "each cell with the word ours is a contract or gets a warning, in order, and no other does" (
  seed: u64,
) with scenarios {
  var rng = random.new(seed), halls = "city,2027-05-01,2027-05-02,2027-05-03", expected = ""
  for city in ["Vienna", "Prague"] {
    halls.add("\n{city}")
    for day in 1..=3 {
      (cell, has_word) = drawn_cell(edit rng)
      halls.add(", {cell} ")
      if has_word and cell.size > 4 { expected.add(warning(city, "2027-05-0{day}", cell)) }
    }
  }

  with_tool(() => {
    write_file("halls", halls)
    write_file("journeys", "from,to,cost,hours\nVienna,Prague,5,1\n")
    expect run_command("halls journeys").stderr == expected
  })
}

test "a warning is one line, and can't send control codes to the terminal" with scenarios {
  with_tool(() => {
    write_file("halls", "city,2027-05-01\nRome\u{1b}[2J,\"ours\nsigned\"\n")
    write_file("journeys", "from,to,cost,hours\n")
    expect run_command("halls journeys").stderr
      == warning(`Rome\x1b[2J`, "2027-05-01", `ours\x0asigned`)
  })
}

test "input that isn't accepted gets no warning" with scenarios {
  with_tool(() => {
    write_file("halls", signed_halls.replace("ours", "ours?"))
    expect run_command("halls missing") == refusal("missing: no such file or folder")
  })
}

test "the help explains ours" with scenarios {
  with_tool(() => {
    expect run_command("--help").stdout.contains(`"ours" is a concert`)
  })
}

test "a mistake is reported with its file and line" with scenarios {
  with_tool(() => {
    write_file("typo", "from,to,cost,hours\nVienna,Praha,1,1\n")
    expect run_command("halls typo")
      == refusal(`typo:2: "Praha" isn't a city in the sheet of halls`)
    expect run_command("journeys halls")
      == refusal(`journeys:1: "to" isn't a date such as 2027-05-31`)
    expect run_command("halls missing") == refusal("missing: no such file or folder")
  })
}

test "a bad command line is refused" with scenarios {
  with_tool(() => {
    for arguments in ["halls", "halls journeys -j 0", "halls journeys --reserve -1"] {
      result = run_command(arguments)
      expect result.exit_code == 2 and result.stdout.is_empty()
    }
  })
}

test "a name can't send control codes to the terminal" with scenarios {
  with_tool(() => {
    write_file("halls", "city,2027-05-01\nRome\u{1b}[2J,free\n")
    write_file("journeys", "from,to,cost,hours\n")
    expect run_command("halls journeys").stdout.contains("2027-05-01  Rome\u{fffd}[2J\n")

    write_file("halls", "city,2027-05-01,2027-05-02\nRome\u{1b}[2J,free,free\nPisa,free,free\n")
    expect run_command("halls journeys").stdout.contains("to or from Rome\u{fffd}[2J.\n")
  })
}

test "a reader that goes away ends the tool with 141" with scenarios {
  with_tool(() => {
    process = start_command("halls journeys")
    process.close_output()
    expect process.wait_for_exit(1m) == 141
  })
}

test "it takes sheets as a spreadsheet saves them" with scenarios {
  with_tool(() => {
    halls = [
      "\u{feff}City,2027-05-01, 2027-05-02,2027-05-04",
      "\"Halle, Saale\",\"Tosca, revival\", FREE ,free",
      ",,,",
      "Zürich,Free,free,free",
      "",
      "Lyon,free,free,free",
    ]
    journeys = [
      "Hours,Note,To,From,Cost",
      "9,\"two coaches",
      "and a truck\",ZÜRICH,\"halle, saale\",7000",
      "5.5,, lyon ,Zürich,4500.5",
      "13,,\"Halle, Saale\",Lyon,9900.00",
    ]
    write_file("halls", halls.join("\r\n") + "\r\n")
    write_file("journeys", journeys.join("\r\n") + "\r\n")
    expected = """
      Date        City               Cost  Hours  Allowed  By
      2027-05-01  Lyon
      2027-05-02  Zürich         4,500.50    5.5       10
      2027-05-04  Halle, Saale   7,000.00      9       34
      Total                     11,500.50

      No booking constrains the tour: it would cost the same with every hall free.

      """
    expect run_command("halls journeys --reserve 14 --both-ways")
      == CommandResult { stdout: expected }
  })
}

test "a journey may just fit, and of two at one cost the quicker is taken" with scenarios {
  with_tool(() => {
    halls = """
      city,2027-05-01,2027-05-02,2027-05-03
      Vienna,free,free,free
      Prague,free,free,free
      Berlin,free,free,free
      """
    journeys = """
      from,to,cost,hours,by
      Vienna,Prague,3000.00,9.76,slow coach
      Vienna,Prague,4200.00,9.75,coach
      Vienna,Prague,9000.00,3,air
      Prague,Berlin,4400.00,6,coach
      Prague,Berlin,4400.00,4.25,train
      Prague,Berlin,4400.00,4.25,express
      """
    write_file("halls", halls)
    write_file("journeys", journeys)
    expected = """
      Date        City        Cost  Hours  Allowed  By
      2027-05-01  Vienna
      2027-05-02  Prague  4,200.00   9.75     9.75  coach
      2027-05-03  Berlin  4,400.00   4.25     9.75  train
      Total               8,600.00

      No booking constrains the tour: it would cost the same with every hall free.

      """
    expect run_command("halls journeys --reserve 14.25") == CommandResult { stdout: expected }
  })
}

test "three contracts running can't keep a limit of two" with scenarios {
  with_tool(() => {
    halls = """
      city,2027-05-01,2027-05-02,2027-05-03,2027-05-04,2027-05-05
      Vienna,free,ours,free,free,free
      Prague,free,free,ours,free,free
      Berlin,free,free,free,ours,free
      """
    journeys = """
      from,to,cost,hours,by
      Vienna,Prague,4200.00,4.5,coach
      Vienna,Berlin,8300.00,9,coach
      Prague,Berlin,4400.00,4.5,coach
      """
    write_file("halls", halls)
    write_file("journeys", journeys)
    expect run_command("halls journeys --both-ways --in-a-row 2") == impossible(no_tour_fits)
  })
}

test "a city that's ours twice makes the tour impossible, and a near miss still gets its warning"
    with scenarios {
  with_tool(() => {
    halls = """
      city,2027-05-01,2027-05-02,2027-05-03,2027-05-04
      Vienna,ours,free,free,ours
      Prague,free,free,free,free
      Berlin,free,ours2,free,free
      """
    journeys = """
      from,to,cost,hours,by
      Vienna,Prague,4200.00,4.5,coach
      Vienna,Berlin,8300.00,9,coach
      Prague,Berlin,4400.00,4.5,coach
      """
    write_file("halls", halls)
    write_file("journeys", journeys)
    expect run_command("halls journeys --both-ways") == CommandResult {
      ..impossible(no_tour_fits),
      stderr: warning("Berlin", "2027-05-02", "ours2"),
    }
  })
}

test "with flat fares, ties go by date and city around the bookings and a contract" with scenarios {
  with_tool(() => {
    halls = """
      city,2027-05-01,2027-05-02,2027-05-03,2027-05-04,2027-05-05,2027-05-06,2027-05-07,2027-05-08,2027-05-09,2027-05-10,2027-05-11,2027-05-12,2027-05-13,2027-05-14,2027-05-15
      Vienna,Opera,Opera,free,free,free,free,free,free,free,free,free,free,free,free,free
      Prague,free,free,free,free,free,free,free,free,ours,free,free,free,free,free,free
      Berlin,free,free,free,free,free,free,free,free,free,free,free,free,free,free,free
      Munich,free,free,free,free,Gala,free,free,free,free,free,free,free,free,free,free
      Paris,free,free,free,free,free,free,free,free,free,free,free,free,free,free,free
      Amsterdam,free,free,free,free,free,free,free,free,free,free,free,free,free,free,free
      Brussels,free,free,free,free,free,free,free,free,free,free,free,free,free,free,free
      Cologne,free,free,free,free,free,free,free,free,free,free,free,free,free,free,free
      Hamburg,free,free,free,free,free,free,free,free,free,free,free,free,free,free,free
      Leipzig,free,free,free,free,free,free,free,free,free,free,free,free,free,free,free
      Zürich,free,free,free,free,free,free,free,free,free,free,free,free,free,free,free
      """
    cities = halls.lines()[1..].map(row => row.cut(',').0)
    var journeys = "from,to,cost,hours,by"
    for at, from in cities {
      for to in cities[at + 1..] { journeys.add("\n{from},{to},5000.00,6,coach") }
    }

    write_file("halls", halls)
    write_file("journeys", journeys)
    expected = """
      Date        City               Cost  Hours  Allowed  By
      2027-05-01  Berlin
      2027-05-02  Munich         5,000.00      6       10  coach
      2027-05-03  Vienna         5,000.00      6       10  coach
      2027-05-04  (no concert)
      2027-05-05  Paris          5,000.00      6       34  coach
      2027-05-06  Amsterdam      5,000.00      6       10  coach
      2027-05-07  Brussels       5,000.00      6       10  coach
      2027-05-08  (no concert)
      2027-05-09  Prague         5,000.00      6       34  coach
      2027-05-10  Cologne        5,000.00      6       10  coach
      2027-05-11  Hamburg        5,000.00      6       10  coach
      2027-05-12  (no concert)
      2027-05-13  Leipzig        5,000.00      6       34  coach
      2027-05-14  Zürich         5,000.00      6       10  coach
      2027-05-15  (no concert)
      Total                     50,000.00

      No booking constrains the tour: it would cost the same with every hall free.

      """
    expect run_command("halls journeys --reserve 14 --both-ways --in-a-row 3 -j 3")
      == CommandResult { stdout: expected }
  })
}

test "a cent is saved among the dearest fares" with scenarios {
  with_tool(() => {
    halls = """
      city,2027-05-01,2027-05-02,2027-05-03,2027-05-04,2027-05-05,2027-05-06,2027-05-07,2027-05-08,2027-05-09
      Vienna,free,free,Opera,Opera,free,free,free,free,free
      Prague,free,free,Opera,free,free,free,free,free,free
      Berlin,free,Opera,Opera,Opera,free,free,free,free,free
      Munich,free,Opera,Opera,free,Opera,free,free,free,Opera
      Paris,free,free,free,free,free,free,free,free,free
      Amsterdam,Opera,free,free,free,free,free,free,free,free
      Brussels,free,free,free,free,free,free,free,free,Opera
      Cologne,free,free,Opera,free,Opera,free,free,free,free
      Hamburg,free,free,free,free,free,Opera,free,free,free
      """
    journeys = """
      from,to,cost,hours,by
      Vienna,Prague,1000000000000000.00,6,air
      Vienna,Berlin,999999999999999.98,6,air
      Vienna,Munich,999999999999999.95,6,air
      Vienna,Paris,1000000000000000.00,6,air
      Vienna,Amsterdam,999999999999999.99,6,air
      Vienna,Brussels,999999999999999.95,6,air
      Vienna,Cologne,1000000000000000.00,6,air
      Vienna,Hamburg,1000000000000000.00,6,air
      Prague,Berlin,999999999999999.96,6,air
      Prague,Munich,999999999999999.95,6,air
      Prague,Paris,1000000000000000.00,6,air
      Prague,Amsterdam,999999999999999.98,6,air
      Prague,Brussels,999999999999999.96,6,air
      Prague,Cologne,999999999999999.99,6,air
      Prague,Hamburg,999999999999999.95,6,air
      Berlin,Munich,1000000000000000.00,6,air
      Berlin,Paris,999999999999999.96,6,air
      Berlin,Amsterdam,999999999999999.99,6,air
      Berlin,Brussels,999999999999999.98,6,air
      Berlin,Cologne,999999999999999.99,6,air
      Berlin,Hamburg,999999999999999.99,6,air
      Munich,Paris,1000000000000000.00,6,air
      Munich,Amsterdam,999999999999999.97,6,air
      Munich,Brussels,999999999999999.95,6,air
      Munich,Cologne,1000000000000000.00,6,air
      Munich,Hamburg,1000000000000000.00,6,air
      Paris,Amsterdam,999999999999999.98,6,air
      Paris,Brussels,999999999999999.98,6,air
      Paris,Cologne,999999999999999.99,6,air
      Paris,Hamburg,999999999999999.99,6,air
      Amsterdam,Brussels,999999999999999.95,6,air
      Amsterdam,Cologne,1000000000000000.00,6,air
      Amsterdam,Hamburg,1000000000000000.00,6,air
      Brussels,Cologne,1000000000000000.00,6,air
      Brussels,Hamburg,1000000000000000.00,6,air
      Cologne,Hamburg,1000000000000000.00,6,air
      """
    write_file("halls", halls)
    write_file("journeys", journeys)
    expected = """
      Date        City                           Cost  Hours  Allowed  By
      2027-05-01  Berlin
      2027-05-02  Paris        999,999,999,999,999.96      6       24  air
      2027-05-03  Amsterdam    999,999,999,999,999.98      6       24  air
      2027-05-04  Brussels     999,999,999,999,999.95      6       24  air
      2027-05-05  Vienna       999,999,999,999,999.95      6       24  air
      2027-05-06  Munich       999,999,999,999,999.95      6       24  air
      2027-05-07  Prague       999,999,999,999,999.95      6       24  air
      2027-05-08  Hamburg      999,999,999,999,999.95      6       24  air
      2027-05-09  Cologne    1,000,000,000,000,000.00      6       24  air
      Total                  7,999,999,999,999,999.69

      Moving any one of these bookings would make the tour cheaper:
      Date        City    Booking                     Total  Saving
      2027-05-02  Berlin  Opera    7,999,999,999,999,999.68    0.01

      With every hall free, it would cost 7,999,999,999,999,999.68.

      """
    expect run_command("halls journeys --both-ways") == CommandResult { stdout: expected }
  })
}

test "a cost that could be read in two ways, or an empty cell, is refused with its line"
    with scenarios {
  with_tool(() => {
    write_file("halls", "city,2027-05-01,2027-05-02\nVienna,free,free\nPrague,free,free\n")
    write_file("journeys", "from,to,cost,hours\nVienna,Prague,4200,4.5\nPrague,Vienna,1.500,4.5\n")
    expect run_command("halls journeys") == refusal(
      `journeys:3: "1.500" isn't a cost from 0 to 1000000000000000, with at most two decimals`
    )

    write_file("halls", "city,2027-05-01,2027-05-02\nVienna,free,free\nPrague,free,\n")
    write_file("journeys", "from,to,cost,hours\nVienna,Prague,4200,4.5\n")
    expect run_command("halls journeys")
      == refusal(`halls:3: 2027-05-02 is empty: write "free", or what the hall is booked for`)
  })
}

fn write_sheets(plan: Tour) {
  var halls = "city", journeys = "from,to,cost,hours"
  for date in plan.dates { halls.add(",{date}") }
  for city, name in plan.cities {
    halls.add("\n{name}")
    for date, hall in plan.halls[city] {
      halls.add(match hall {
        :free if plan.ours.has(Stop { date, city }) => ",ours"
        :free => ",free"
        :booked(_) => ",show-{city}-{date}"
      })
    }

    for to, choices in plan.journeys[city] {
      for journey in choices {
        journeys.add("\n{name},{plan.cities[to]},{journey.cost},{journey.hours}")
      }
    }
  }

  write_file("halls", halls)
  write_file("journeys", journeys)
}

fn expected_itinerary(plan: Tour, order: [Stop]) -> List<Text> {
  var rows = plan.dates.map(date => "{date} (no concert)")
  for concert, to in order {
    rows[to.date] = "{plan.dates[to.date]} {plan.cities[to.city]}"
    from = order.get(concert - 1) else continue
    days = plan.dates[to.date].day_number() - plan.dates[from.date].day_number()
    allowed = tour.Hours.units(2400 * days) - plan.reserve
    in_time = plan.journeys[from.city][to.city].filter(journey => journey.hours <= allowed)
    (cost, hours) = in_time.map(journey => (journey.cost, journey.hours)).sorted()[0]

    // Drawn hours are whole.
    rows[to.date].add(" {cost} {hours.units / 100} {allowed.units / 100}")
  }

  rows
}

fn booking_row(plan: Tour, city: Int, date: Int) -> Text {
  "{plan.dates[date]} {plan.cities[city]} show-{city}-{date}"
}

fn expected_bookings(plan: Tour, best: Money?) -> List<Text> {
  var rows = model.constraints(plan).map(((total, date, city)) => {
    saving = if best is some(before) { " {before - total}" } else { "" }
    "{booking_row(plan, city, date)} {total}{saving}"
  })

  if model.needed_together(plan) is some((needed, _)) {
    for (date, city) in needed { rows.push(booking_row(plan, city, date)) }
  }

  rows
}

fn expected_blame(plan: Tour) -> Text {
  if plan.in_a_row is some(most) and model.choices_of_dates(plan).is_empty() {
    return "These dates can't hold {plan.cities.size} concerts with at most {most} in a row.\n"
  }

  var unlisted = copy plan.cities
  for from, row in plan.journeys {
    for to, choices in row {
      if choices.is_empty() { continue }
      unlisted.retain(name => name != plan.cities[from] and name != plan.cities[to])
    }
  }

  if unlisted.is_empty() or plan.cities.size == 1 {
    return if plan.ours.is_empty() { "No order fits" } else { no_tour_fits }
  }

  unlisted.map(name => "No journey is listed to or from {name}.\n").join("")
}

fn expect_printed_rows(plan: Tour) {
  (best, ideal) = (model.cheapest(plan), model.cheapest(plan.without_bookings()))
  with_tool(() => {
    write_sheets(plan)
    limit = if plan.in_a_row is some(most) { " --in-a-row {most}" } else { "" }
    result = run_command("halls journeys --reserve {plan.reserve}{limit}")
    expect result.exit_code == if best is none { 1 } else { 0 }
    (itinerary, some(bookings)) = result.stdout.cut_text("\n\n") else panic("there are two parts")
    if best is some(found) {
      expect dated_rows(itinerary) == expected_itinerary(plan, found.order)
      expect itinerary.replace(",", "").ends_with(" {found.total}")
    } else {
      expect itinerary == "The tour is impossible."
    }

    expect dated_rows(bookings) == expected_bookings(plan, best?.total)
    if best is none and model.needed_together(plan) is some((_, total)) {
      expect bookings.replace(",", "").contains("for a total of {total}:")
    }

    expect bookings.replace(",", "").contains(match ideal {
      none => expected_blame(plan).replace(",", "")
      some(wanted) if wanted.total == best?.total => "No booking constrains"
      some(wanted) => "it would cost {wanted.total}."
    })
  })
}

// The proofs start after the sheets are read, and stop before the answer is put into words.
test "from the sheets to the printed rows, it agrees with trying every order" (
  size: SmallSize,
  seed: u64,
) with scenarios {
  expect_printed_rows(samples.drawn(size, seed, 1234.56))
}

test "the printed rows agree with trying every choice of dates too" (
  size: FewCities,
  spare: FewSpare,
  seed: u64,
) with scenarios {
  expect_printed_rows(samples.drawn_with_rest(size, spare, seed, 1234.56))
}

test "the printed rows agree when some concerts are ours" (
  size: FewCities,
  spare: FewSpare,
  seed: u64,
) with scenarios {
  expect_printed_rows(samples.drawn_with_ours(size, spare, seed, 1234.56))
}
