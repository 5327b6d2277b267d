// Tours that choose their dates, and the limit on concerts in a row.
import server/scenarios { CommandResult, run_command, write_file }
import ../main { impossible, spare_halls, with_tool }

test "it chooses the dates, with or without a limit on concerts in a row" with scenarios {
  with_tool(() => {
    write_file("halls", spare_halls)
    expected = """
      Date        City               Cost  Hours  Allowed  By
      2027-05-01  (no concert)
      2027-05-02  Berlin
      2027-05-03  Prague         4,400.00    4.5       10  coach
      2027-05-04  Vienna         4,200.00    4.5       10  coach
      2027-05-05  Munich         5,100.00      5       10  coach
      2027-05-06  (no concert)
      2027-05-07  Paris          9,900.00   12.5       34  coach
      Total                     23,600.00

      No booking constrains the tour: it would cost the same with every hall free.

      """
    expect run_command("halls journeys --reserve 14 --both-ways")
      == CommandResult { stdout: expected }

    rested = """
      Date        City               Cost  Hours  Allowed  By
      2027-05-01  Vienna
      2027-05-02  Prague         4,200.00    4.5       10  coach
      2027-05-03  (no concert)
      2027-05-04  Munich         4,750.50      5       34  coach
      2027-05-05  (no concert)
      2027-05-06  Berlin         6,900.00    7.5       34  coach
      2027-05-07  Paris         18,500.00      5       10  air
      Total                     34,350.50

      Moving any one of these bookings would make the tour cheaper:
      Date        City    Booking      Total     Saving
      2027-05-01  Berlin  Ballet   23,600.00  10,750.50
      2027-05-04  Berlin  Ballet   25,400.00   8,950.50
      2027-05-04  Prague  Recital  27,350.50   7,000.00
      2027-05-05  Berlin  Ballet   27,650.50   6,700.00
      2027-05-01  Prague  Recital  27,700.00   6,650.50
      2027-05-01  Paris   Recital  27,700.00   6,650.50

      With every hall free, it would cost 23,600.00.

      """
    expect run_command("halls journeys --reserve 14 --both-ways --in-a-row 2")
      == CommandResult { stdout: rested }
  })
}

test "in a tie a concert beats no concert, and a run goes on into the new year" with scenarios {
  with_tool(() => {
    halls = """
      city,2027-12-29,2027-12-31,2028-01-01,2028-01-02,2028-01-03,2028-01-04,2028-01-05
      Vienna,Opera,free,free,free,free,free,free
      Prague,Recital,free,free,free,free,free,free
      Berlin,free,free,free,free,free,free,free
      Munich,free,free,free,free,free,free,free
      """
    journeys = """
      from,to,cost,hours,by
      Vienna,Prague,1000.00,3,coach
      Vienna,Berlin,1000.00,3,coach
      Vienna,Munich,1000.00,3,coach
      Prague,Berlin,1000.00,3,coach
      Prague,Munich,1000.00,3,coach
      Berlin,Munich,1000.00,3,coach
      """
    write_file("halls", halls)
    write_file("journeys", journeys)
    expected = """
      Date        City              Cost  Hours  Allowed  By
      2027-12-29  Berlin
      2027-12-31  Vienna        1,000.00      3       34  coach
      2028-01-01  Prague        1,000.00      3       10  coach
      2028-01-02  (no concert)
      2028-01-03  Munich        1,000.00      3       34  coach
      2028-01-04  (no concert)
      2028-01-05  (no concert)
      Total                     3,000.00

      No booking constrains the tour: it would cost the same with every hall free.

      """
    expect run_command("halls journeys --reserve 14 --both-ways --in-a-row 2")
      == CommandResult { stdout: expected }
  })
}

test "the first twelve dates can go unused" with scenarios {
  with_tool(() => {
    halls = """
      city,2027-05-01,2027-05-02,2027-05-03,2027-05-04,2027-05-05,2027-05-06,2027-05-07,2027-05-08,2027-05-09,2027-05-10,2027-05-11,2027-05-12,2027-05-13,2027-05-14
      Vienna,Opera,Opera,Opera,Opera,Opera,Opera,Opera,Opera,Opera,Opera,Opera,Opera,free,Opera
      Prague,Recital,Recital,Recital,Recital,Recital,Recital,Recital,Recital,Recital,Recital,Recital,Recital,Recital,free
      """
    journeys = """
      from,to,cost,hours,by
      Vienna,Prague,4200.00,4.5,coach
      """
    write_file("halls", halls)
    write_file("journeys", journeys)
    expected = """
      Date        City              Cost  Hours  Allowed  By
      2027-05-01  (no concert)
      2027-05-02  (no concert)
      2027-05-03  (no concert)
      2027-05-04  (no concert)
      2027-05-05  (no concert)
      2027-05-06  (no concert)
      2027-05-07  (no concert)
      2027-05-08  (no concert)
      2027-05-09  (no concert)
      2027-05-10  (no concert)
      2027-05-11  (no concert)
      2027-05-12  (no concert)
      2027-05-13  Vienna
      2027-05-14  Prague        4,200.00    4.5       10  coach
      Total                     4,200.00

      No booking constrains the tour: it would cost the same with every hall free.

      """
    expect run_command("halls journeys --reserve 14 --both-ways")
      == CommandResult { stdout: expected }
  })
}

test "dates that can't keep the limit are blamed before the journeys" with scenarios {
  with_tool(() => {
    halls = """
      city,2027-05-30,2027-05-31,2027-06-01
      Vienna,free,free,free
      Prague,free,free,free
      Oslo,free,free,free
      """
    write_file("halls", halls)
    write_file("journeys", "from,to,cost,hours,by\nVienna,Prague,4200.00,4.5,coach\n")
    expect run_command("halls journeys --reserve 14 --both-ways --in-a-row 2")
      == impossible("These dates can't hold 3 concerts with at most 2 in a row.")
  })
}

test "a day that isn't in the sheet ends a run" with scenarios {
  with_tool(() => {
    unlimited = run_command("halls journeys --both-ways")
    for most in [2, 5, Int.max_value()] {
      expect run_command("halls journeys --both-ways --in-a-row {most}") == unlimited
    }

    expect run_command("halls journeys --both-ways --in-a-row 1")
      == impossible("These dates can't hold 5 concerts with at most 1 in a row.")
  })
}

test "with flat fares, ties go by date and city around the bookings and a contract" with scenarios {
  with_tool(() => {
    halls = """
      city,2027-05-01,2027-05-02,2027-05-03,2027-05-04,2027-05-05,2027-05-06,2027-05-07,2027-05-08,2027-05-09,2027-05-10,2027-05-11,2027-05-12,2027-05-13,2027-05-14,2027-05-15
      Vienna,Opera,Opera,free,free,free,free,free,free,free,free,free,free,free,free,free
      Prague,free,free,free,free,free,free,free,free,ours,free,free,free,free,free,free
      Berlin,free,free,free,free,free,free,free,free,free,free,free,free,free,free,free
      Munich,free,free,free,free,Gala,free,free,free,free,free,free,free,free,free,free
      Paris,free,free,free,free,free,free,free,free,free,free,free,free,free,free,free
      Amsterdam,free,free,free,free,free,free,free,free,free,free,free,free,free,free,free
      Brussels,free,free,free,free,free,free,free,free,free,free,free,free,free,free,free
      Cologne,free,free,free,free,free,free,free,free,free,free,free,free,free,free,free
      Hamburg,free,free,free,free,free,free,free,free,free,free,free,free,free,free,free
      Leipzig,free,free,free,free,free,free,free,free,free,free,free,free,free,free,free
      Zürich,free,free,free,free,free,free,free,free,free,free,free,free,free,free,free
      """
    cities = halls.lines()[1..].map(row => row.cut(',').0)
    var journeys = "from,to,cost,hours,by"
    for at, from in cities {
      for to in cities[at + 1..] { journeys.add("\n{from},{to},5000.00,6,coach") }
    }

    write_file("halls", halls)
    write_file("journeys", journeys)
    expected = """
      Date        City               Cost  Hours  Allowed  By
      2027-05-01  Berlin
      2027-05-02  Munich         5,000.00      6       10  coach
      2027-05-03  Vienna         5,000.00      6       10  coach
      2027-05-04  (no concert)
      2027-05-05  Paris          5,000.00      6       34  coach
      2027-05-06  Amsterdam      5,000.00      6       10  coach
      2027-05-07  Brussels       5,000.00      6       10  coach
      2027-05-08  (no concert)
      2027-05-09  Prague         5,000.00      6       34  coach
      2027-05-10  Cologne        5,000.00      6       10  coach
      2027-05-11  Hamburg        5,000.00      6       10  coach
      2027-05-12  (no concert)
      2027-05-13  Leipzig        5,000.00      6       34  coach
      2027-05-14  Zürich         5,000.00      6       10  coach
      2027-05-15  (no concert)
      Total                     50,000.00

      No booking constrains the tour: it would cost the same with every hall free.

      """
    expect run_command("halls journeys --reserve 14 --both-ways --in-a-row 3 -j 3")
      == CommandResult { stdout: expected }
  })
}
