// Bookings that matter only together.
import server/scenarios { CommandResult, run_command, write_file }
import ../main { example_journeys, with_tool }

test "bookings that matter together are found within the limit" with scenarios {
  with_tool(() => {
    halls = """
      city,2027-05-01,2027-05-02,2027-05-03,2027-05-04,2027-05-05
      Vienna,free,Opera,Opera,Opera,Opera
      Prague,Recital,free,Recital,Recital,Recital
      Berlin,Ballet,Ballet,free,Ballet,Ballet
      Munich,Gala,Gala,free,Gala,Gala
      """
    write_file("halls", halls)
    write_file(
      "journeys",
      example_journeys.lines().filter(row => not row.contains("Paris")).join("\n"),
    )
    expected = """
      The tour is impossible.

      Moving just one booking can't make the tour possible.
      Moving all of these would, for a total of 13,700.00:
      Date        City    Booking
      2027-05-01  Berlin  Ballet
      2027-05-04  Vienna  Opera
      2027-05-05  Munich  Gala

      With every hall free, it would cost 13,700.00.

      """
    expect run_command("halls journeys --reserve 14 --both-ways --in-a-row 2")
      == CommandResult { exit_code: 1, stdout: expected }
  })
}

test "it names bookings that only matter together" with scenarios {
  with_tool(() => {
    write_file("halls", "city,2027-05-01,2027-05-02\nRome,free,Aida\nPisa,Tosca,free\n")
    write_file("journeys", "from,to,cost,hours\nRome,Pisa,9,1\nPisa,Rome,5,1\n")
    expected = """
      Date        City  Cost  Hours  Allowed  By
      2027-05-01  Rome
      2027-05-02  Pisa  9.00      1       24
      Total             9.00

      Moving just one booking can't make the tour cheaper.
      With every hall free, it would cost 5.00. Moving all of these would be enough for that:
      Date        City  Booking
      2027-05-01  Pisa  Tosca
      2027-05-02  Rome  Aida

      """
    expect run_command("halls journeys") == CommandResult { stdout: expected }

    write_file("journeys", "from,to,cost,hours\nRome,Pisa,5,1\nPisa,Rome,5,1\n")
    expect run_command("halls journeys").stdout.ends_with(
      "5.00\n\nNo booking constrains the tour: it would cost the same with every hall free.\n"
    )
  })
}

test "it lists just the bookings that an impossible tour needs, and their total" with scenarios {
  with_tool(() => {
    halls = """
      city,2027-05-01,2027-05-02,2027-05-04,2027-05-05,2027-05-08
      Vienna,free,Recital,free,Opera,Gala
      Prague,Opera,free,Gala,Recital,Gala
      Berlin,Opera,Recital,Recital,Gala,free
      Munich,Gala,free,free,free,Recital
      Paris,Recital,free,free,Gala,Opera
      """
    journeys = """
      from,to,cost,hours,by
      Vienna,Prague,3600.00,13,coach
      Vienna,Berlin,4200.00,13,coach
      Vienna,Munich,8800.00,4,coach
      Vienna,Paris,9700.00,9,coach
      Prague,Berlin,5500.00,13,coach
      Prague,Munich,5300.00,13,coach
      Prague,Paris,3300.00,13,coach
      Berlin,Munich,9800.00,9,coach
      Berlin,Paris,6200.00,9,coach
      Munich,Paris,6000.00,4,coach
      """
    expected = """
      The tour is impossible.

      Moving just one booking can't make the tour possible.
      Moving all of these would, for a total of 31,000.00:
      Date        City    Booking
      2027-05-04  Berlin  Recital
      2027-05-08  Prague  Gala

      With every hall free, it would cost 22,500.00.

      """
    write_file("halls", halls)
    write_file("journeys", journeys)
    expect run_command("halls journeys --both-ways --reserve 14")
      == CommandResult { exit_code: 1, stdout: expected }
  })
}

test "bookings are struck off earliest first" with scenarios {
  with_tool(() => {
    halls = """
      city,2027-05-01,2027-05-02,2027-05-04,2027-05-05
      Vienna,Gala,Opera,Opera,free
      Prague,free,Recital,free,Opera
      Berlin,Gala,Opera,Opera,free
      Munich,Recital,Opera,Gala,free
      """
    journeys = """
      from,to,cost,hours,by
      Vienna,Prague,6400.00,4,coach
      Vienna,Berlin,4800.00,6,coach
      Vienna,Munich,5100.00,4,coach
      Prague,Berlin,8700.00,9,coach
      Prague,Munich,3300.00,6,coach
      Berlin,Munich,4800.00,4,coach
      """
    expected = """
      The tour is impossible.

      Moving just one booking can't make the tour possible.
      Moving all of these would, for a total of 18,600.00:
      Date        City    Booking
      2027-05-02  Berlin  Opera
      2027-05-04  Munich  Gala

      With every hall free, it would cost 12,900.00.

      """
    write_file("halls", halls)
    write_file("journeys", journeys)
    expect run_command("halls journeys --both-ways --reserve 14")
      == CommandResult { exit_code: 1, stdout: expected }
  })
}

test "it lists just the bookings that a possible tour needs, to cost the least" with scenarios {
  with_tool(() => {
    halls = """
      city,2027-05-01,2027-05-02,2027-05-04,2027-05-05
      Vienna,free,free,free,Opera
      Prague,Recital,free,Opera,Opera
      Berlin,free,Opera,Gala,free
      Munich,free,Gala,Opera,Recital
      """
    journeys = """
      from,to,cost,hours,by
      Vienna,Prague,5000.00,13,coach
      Vienna,Berlin,9000.00,9,coach
      Vienna,Munich,4000.00,13,coach
      Prague,Berlin,9000.00,4,coach
      Prague,Munich,5000.00,4,coach
      Berlin,Munich,4000.00,13,coach
      """
    expected = """
      Date        City         Cost  Hours  Allowed  By
      2027-05-01  Munich
      2027-05-02  Prague   5,000.00      4       10  coach
      2027-05-04  Vienna   5,000.00     13       34  coach
      2027-05-05  Berlin   9,000.00      9       10  coach
      Total               19,000.00

      Moving just one booking can't make the tour cheaper.
      With every hall free, it would cost 18,000.00. Moving all of these would be enough for that:
      Date        City    Booking
      2027-05-04  Munich  Opera
      2027-05-05  Prague  Opera

      """
    write_file("halls", halls)
    write_file("journeys", journeys)
    expect run_command("halls journeys --both-ways --reserve 14")
      == CommandResult { stdout: expected }
  })
}
