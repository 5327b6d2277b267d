// Tours with a date for each city: their itineraries, their savings, and why one is impossible.
import server/scenarios { CommandResult, run_command, write_file }
import ../main { impossible, with_tool }

test "it prints the cheapest itinerary, and what each booking costs" with scenarios {
  with_tool(() => {
    expected = """
      Date        City         Cost  Hours  Allowed  By
      2027-05-01  Vienna
      2027-05-02  Berlin   8,300.00      9       10  coach
      2027-05-04  Prague   4,400.00    4.5       34  coach
      2027-05-05  Munich   4,750.50      5       10  coach
      2027-05-08  Paris    9,900.00   12.5       58  coach
      Total               27,350.50

      Moving any one of these bookings would make the tour cheaper:
      Date        City    Booking           Total    Saving
      2027-05-04  Vienna  Opera gala    23,600.00  3,750.50
      2027-05-04  Berlin  Recording     25,400.00  1,950.50
      2027-05-02  Vienna  Philharmonic  27,150.50    200.00

      With every hall free, it would cost 23,600.00.

      """
    expect run_command("halls journeys --both-ways --reserve 14")
      == CommandResult { stdout: expected }
  })
}

test "it says when the tour is impossible" with scenarios {
  with_tool(() => {
    expect run_command("halls journeys --both-ways --reserve 20") == CommandResult {
      exit_code: 1,
      stdout: "The tour is impossible.\n\nNo order fits the journeys into the time between concerts, even with every hall free.\n",
    }
  })
}

test "it names each city that's in no row of the journeys" with scenarios {
  with_tool(() => {
    write_file("journeys", "from,to,cost,hours\nVienna,Munich,5600,6\nMunich,Paris,9900,999\n")
    expect run_command("halls journeys") == impossible(
      "No journey is listed to or from Prague.\nNo journey is listed to or from Berlin."
    )
  })
}

test "a city whose only journey is too slow isn't named" with scenarios {
  with_tool(() => {
    write_file("halls", "city,2027-05-01,2027-05-02\nPrague,free,free\nBerlin,free,free\n")
    write_file("journeys", "from,to,cost,hours\nPrague,Berlin,4800,11\n")
    expect run_command("halls journeys --reserve 14") == impossible(
      "No order fits the journeys into the time between concerts, even with every hall free."
    )
  })
}

test "a tour of one city needs no journey" with scenarios {
  with_tool(() => {
    write_file("halls", "city,2027-05-01\nVienna,free\n")
    write_file("journeys", "from,to,cost,hours,by\n")
    expected = """
      Date        City    Cost  Hours  Allowed  By
      2027-05-01  Vienna
      Total               0.00

      No booking constrains the tour: it would cost the same with every hall free.

      """
    expect run_command("halls journeys") == CommandResult { stdout: expected }

    write_file("halls", "city,2027-05-01\nVienna,yes\n")
    explanation = """
      Moving any one of these bookings would make the tour possible:
      Date        City    Booking  Total
      2027-05-01  Vienna  yes       0.00

      With every hall free, it would cost 0.00.
      """
    expect run_command("halls journeys") == impossible(explanation)
  })
}

test "it names the booking that makes a tour impossible" with scenarios {
  with_tool(() => {
    expected = """
      The tour is impossible.

      Moving any one of these bookings would make the tour possible:
      Date        City    Booking        Total
      2027-05-04  Berlin  Recording  25,400.00

      With every hall free, it would cost 25,400.00.

      """
    expect run_command("halls journeys") == CommandResult { exit_code: 1, stdout: expected }
  })
}

test "a journey may just fit, and of two at one cost the quicker is taken" with scenarios {
  with_tool(() => {
    halls = """
      city,2027-05-01,2027-05-02,2027-05-03
      Vienna,free,free,free
      Prague,free,free,free
      Berlin,free,free,free
      """
    journeys = """
      from,to,cost,hours,by
      Vienna,Prague,3000.00,9.76,slow coach
      Vienna,Prague,4200.00,9.75,coach
      Vienna,Prague,9000.00,3,air
      Prague,Berlin,4400.00,6,coach
      Prague,Berlin,4400.00,4.25,train
      Prague,Berlin,4400.00,4.25,express
      """
    write_file("halls", halls)
    write_file("journeys", journeys)
    expected = """
      Date        City        Cost  Hours  Allowed  By
      2027-05-01  Vienna
      2027-05-02  Prague  4,200.00   9.75     9.75  coach
      2027-05-03  Berlin  4,400.00   4.25     9.75  train
      Total               8,600.00

      No booking constrains the tour: it would cost the same with every hall free.

      """
    expect run_command("halls journeys --reserve 14.25") == CommandResult { stdout: expected }
  })
}

test "a cent is saved among the dearest fares" with scenarios {
  with_tool(() => {
    halls = """
      city,2027-05-01,2027-05-02,2027-05-03,2027-05-04,2027-05-05,2027-05-06,2027-05-07,2027-05-08,2027-05-09
      Vienna,free,free,Opera,Opera,free,free,free,free,free
      Prague,free,free,Opera,free,free,free,free,free,free
      Berlin,free,Opera,Opera,Opera,free,free,free,free,free
      Munich,free,Opera,Opera,free,Opera,free,free,free,Opera
      Paris,free,free,free,free,free,free,free,free,free
      Amsterdam,Opera,free,free,free,free,free,free,free,free
      Brussels,free,free,free,free,free,free,free,free,Opera
      Cologne,free,free,Opera,free,Opera,free,free,free,free
      Hamburg,free,free,free,free,free,Opera,free,free,free
      """
    journeys = """
      from,to,cost,hours,by
      Vienna,Prague,1000000000000000.00,6,air
      Vienna,Berlin,999999999999999.98,6,air
      Vienna,Munich,999999999999999.95,6,air
      Vienna,Paris,1000000000000000.00,6,air
      Vienna,Amsterdam,999999999999999.99,6,air
      Vienna,Brussels,999999999999999.95,6,air
      Vienna,Cologne,1000000000000000.00,6,air
      Vienna,Hamburg,1000000000000000.00,6,air
      Prague,Berlin,999999999999999.96,6,air
      Prague,Munich,999999999999999.95,6,air
      Prague,Paris,1000000000000000.00,6,air
      Prague,Amsterdam,999999999999999.98,6,air
      Prague,Brussels,999999999999999.96,6,air
      Prague,Cologne,999999999999999.99,6,air
      Prague,Hamburg,999999999999999.95,6,air
      Berlin,Munich,1000000000000000.00,6,air
      Berlin,Paris,999999999999999.96,6,air
      Berlin,Amsterdam,999999999999999.99,6,air
      Berlin,Brussels,999999999999999.98,6,air
      Berlin,Cologne,999999999999999.99,6,air
      Berlin,Hamburg,999999999999999.99,6,air
      Munich,Paris,1000000000000000.00,6,air
      Munich,Amsterdam,999999999999999.97,6,air
      Munich,Brussels,999999999999999.95,6,air
      Munich,Cologne,1000000000000000.00,6,air
      Munich,Hamburg,1000000000000000.00,6,air
      Paris,Amsterdam,999999999999999.98,6,air
      Paris,Brussels,999999999999999.98,6,air
      Paris,Cologne,999999999999999.99,6,air
      Paris,Hamburg,999999999999999.99,6,air
      Amsterdam,Brussels,999999999999999.95,6,air
      Amsterdam,Cologne,1000000000000000.00,6,air
      Amsterdam,Hamburg,1000000000000000.00,6,air
      Brussels,Cologne,1000000000000000.00,6,air
      Brussels,Hamburg,1000000000000000.00,6,air
      Cologne,Hamburg,1000000000000000.00,6,air
      """
    write_file("halls", halls)
    write_file("journeys", journeys)
    expected = """
      Date        City                           Cost  Hours  Allowed  By
      2027-05-01  Berlin
      2027-05-02  Paris        999,999,999,999,999.96      6       24  air
      2027-05-03  Amsterdam    999,999,999,999,999.98      6       24  air
      2027-05-04  Brussels     999,999,999,999,999.95      6       24  air
      2027-05-05  Vienna       999,999,999,999,999.95      6       24  air
      2027-05-06  Munich       999,999,999,999,999.95      6       24  air
      2027-05-07  Prague       999,999,999,999,999.95      6       24  air
      2027-05-08  Hamburg      999,999,999,999,999.95      6       24  air
      2027-05-09  Cologne    1,000,000,000,000,000.00      6       24  air
      Total                  7,999,999,999,999,999.69

      Moving any one of these bookings would make the tour cheaper:
      Date        City    Booking                     Total  Saving
      2027-05-02  Berlin  Opera    7,999,999,999,999,999.68    0.01

      With every hall free, it would cost 7,999,999,999,999,999.68.

      """
    expect run_command("halls journeys --both-ways") == CommandResult { stdout: expected }
  })
}
