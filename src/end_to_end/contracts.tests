// Concerts that are ours.
import server/scenarios { CommandResult, run_command, write_file }
import ../main {
  dated_rows, example_halls, impossible, no_tour_fits, signed_halls, warning, with_tool,
}

test "the signed example keeps its concert, with every hall free too" with scenarios {
  with_tool(() => {
    write_file("halls", signed_halls)
    expected = """
      Date        City               Cost  Hours  Allowed  By
      2027-05-01  (no concert)
      2027-05-02  Berlin
      2027-05-03  Munich         6,900.00    7.5       10  coach
      2027-05-04  Vienna         5,100.00      5       10  coach
      2027-05-05  (no concert)
      2027-05-06  Prague         4,200.00    4.5       34  coach
      2027-05-07  Paris         19,500.00      5       10  air
      Total                     35,700.00

      Moving any one of these bookings would make the tour cheaper:
      Date        City   Booking      Total    Saving
      2027-05-01  Paris  Recital  29,050.50  6,649.50

      With every hall free, it would cost 23,600.00.

      """
    expect run_command("halls journeys --both-ways --reserve 14")
      == CommandResult { stdout: expected }
  })
}

test "a concert that's ours stays, though another date would be cheaper" with scenarios {
  with_tool(() => {
    halls = """
      city,2027-05-01,2027-05-02,2027-05-04,2027-05-05,2027-05-08
      Vienna,free,free,free,free,free
      Prague,free,free,free,free,free
      Berlin,free,free,free,free,free
      Munich,free,free,free,free,free
      Paris,free,free,ours,free,free
      """
    write_file("halls", halls)
    expected = """
      Date        City         Cost  Hours  Allowed  By
      2027-05-01  Prague
      2027-05-02  Berlin   4,400.00    4.5       10  coach
      2027-05-04  Paris   11,800.00     14       34  coach
      2027-05-05  Munich  14,200.00      6       10  train
      2027-05-08  Vienna   5,100.00      5       58  coach
      Total               35,500.00

      No booking constrains the tour: it would cost the same with every hall free.

      """
    expect run_command("halls journeys --both-ways --reserve 14")
      == CommandResult { stdout: expected }
  })
}

test "bookings are priced around a concert that's ours" with scenarios {
  with_tool(() => {
    signed = "Munich,free,free,free,ours,free"
    write_file("halls", example_halls.replace("Munich,free,Trade fair,free,free,Ballet", signed))
    expected = """
      Date        City         Cost  Hours  Allowed  By
      2027-05-01  Vienna
      2027-05-02  Berlin   8,300.00      9       10  coach
      2027-05-04  Prague   4,400.00    4.5       34  coach
      2027-05-05  Munich   4,750.50      5       10  coach
      2027-05-08  Paris    9,900.00   12.5       58  coach
      Total               27,350.50

      Moving any one of these bookings would make the tour cheaper:
      Date        City    Booking           Total    Saving
      2027-05-04  Vienna  Opera gala    23,600.00  3,750.50
      2027-05-04  Berlin  Recording     25,400.00  1,950.50
      2027-05-02  Vienna  Philharmonic  27,150.50    200.00

      With every hall free, it would cost 23,600.00.

      """
    expect run_command("halls journeys --both-ways --reserve 14")
      == CommandResult { stdout: expected }
  })
}

test "ours is matched as free is, and stays with every hall free" with scenarios {
  with_tool(() => {
    halls = """
      city,2027-05-01,2027-05-02,2027-05-03,2027-05-04,2027-05-05,2027-05-06,2027-05-07
      Vienna,free,Opera,Opera,free,Gala,Gala,Gala
      Prague,free,free,free,free,free, OURS ,free
      Berlin,Ballet,free,free,Ballet,Ballet,free,ours?
      Munich,free,Gala,free,free,free,Ballet,free
      Paris,free,Ours,free,free,free,free,free
      """
    write_file("halls", halls)
    expected = """
      Date        City               Cost  Hours  Allowed  By
      2027-05-01  (no concert)
      2027-05-02  Paris
      2027-05-03  Berlin        18,500.00      5       10  air
      2027-05-04  Vienna         8,300.00      9       10  coach
      2027-05-05  (no concert)
      2027-05-06  Prague         4,200.00    4.5       34  coach
      2027-05-07  Munich         4,750.50      5       10  coach
      Total                     35,750.50

      Moving any one of these bookings would make the tour cheaper:
      Date        City    Booking      Total    Saving
      2027-05-07  Berlin  ours?    27,900.00  7,850.50
      2027-05-07  Vienna  Gala     34,350.50  1,400.00

      With every hall free, it would cost 27,900.00.

      """
    expect run_command("halls journeys --both-ways --reserve 14 --in-a-row 3")
      == CommandResult { stdout: expected, stderr: warning("Berlin", "2027-05-07", "ours?") }
  })
}

test "every concert can be ours" with scenarios {
  with_tool(() => {
    halls = """
      city,2027-05-01,2027-05-02,2027-05-03,2027-05-04,2027-05-05,2027-05-06,2027-05-07
      Vienna,free,free,free,free,ours,free,free
      Prague,free,ours,free,free,free,free,free
      Berlin,ours,free,free,free,free,free,free
      Munich,free,free,free,ours,free,free,free
      Paris,free,free,free,free,free,free,ours
      """
    write_file("halls", halls)
    expected = """
      Date        City               Cost  Hours  Allowed  By
      2027-05-01  Berlin
      2027-05-02  Prague         4,400.00    4.5       10  coach
      2027-05-03  (no concert)
      2027-05-04  Munich         4,750.50      5       34  coach
      2027-05-05  Vienna         5,100.00      5       10  coach
      2027-05-06  (no concert)
      2027-05-07  Paris         21,000.00    5.5       34  air
      Total                     35,250.50

      No booking constrains the tour: it would cost the same with every hall free.

      """
    expect run_command("halls journeys --both-ways --reserve 14 --in-a-row 2")
      == CommandResult { stdout: expected }
  })
}

test "a concert that's ours isn't offered as a booking to move" with scenarios {
  with_tool(() => {
    halls = """
      city,2027-05-01,2027-05-02,2027-05-04,2027-05-05,2027-05-08
      Vienna,ours,free,free,free,free
      Prague,free,Recital,Recital,Recital,Recital
      Berlin,free,free,free,free,free
      Munich,free,free,free,free,free
      Paris,free,free,free,free,free
      """
    write_file("halls", halls)
    expected = """
      The tour is impossible.

      Moving any one of these bookings would make the tour possible:
      Date        City    Booking      Total
      2027-05-02  Prague  Recital  25,400.00
      2027-05-04  Prague  Recital  26,050.50
      2027-05-05  Prague  Recital  35,900.00
      2027-05-08  Prague  Recital  37,900.00

      With every hall free, it would cost 25,400.00.

      """
    expect run_command("halls journeys --both-ways --reserve 14")
      == CommandResult { exit_code: 1, stdout: expected }
  })
}

test "it says when no tour fits around the concerts that are ours" with scenarios {
  with_tool(() => {
    halls = """
      city,2027-05-01,2027-05-02,2027-05-03
      Vienna,free,ours,free
      Prague,free,free,free
      Berlin,free,free,free
      """
    write_file("halls", halls)
    journeys = """
      from,to,cost,hours,by
      Vienna,Prague,4200,4.5,coach
      Vienna,Berlin,8300,9,coach
      """
    write_file("journeys", journeys)
    expected = """
      The tour is impossible.

      No tour fits around the concerts that are ours, even with every hall free.

      """
    expect run_command("halls journeys") == CommandResult { exit_code: 1, stdout: expected }
  })
}

test "ties go as usual around a concert that's ours" with scenarios {
  with_tool(() => {
    halls = """
      city,2027-05-01,2027-05-02,2027-05-03,2027-05-04,2027-05-05
      Vienna,free,free,free,free,free
      Prague,free,free,free,free,ours
      Berlin,free,free,free,free,free
      """
    write_file("halls", halls)
    journeys = """
      from,to,cost,hours,by
      Vienna,Prague,1000,4,coach
      Vienna,Berlin,1000,4,coach
      Prague,Berlin,1000,4,coach
      """
    write_file("journeys", journeys)
    expected = """
      Date        City              Cost  Hours  Allowed  By
      2027-05-01  Vienna
      2027-05-02  Berlin        1,000.00      4       24  coach
      2027-05-03  (no concert)
      2027-05-04  (no concert)
      2027-05-05  Prague        1,000.00      4       72  coach
      Total                     2,000.00

      No booking constrains the tour: it would cost the same with every hall free.

      """
    expect run_command("halls journeys --both-ways") == CommandResult { stdout: expected }
  })
}

test "contracts that conflict, or force too long a run, make the tour impossible" with scenarios {
  rows = each(
    "Rome,ours,free,ours\nPisa,free,free,free",
    "Rome,ours,free,free\nPisa,ours,free,free",
    "Rome,ours,free,free\nPisa,free,ours,free",
  )
  with_tool(() => {
    write_file("halls", "city,2027-05-01,2027-05-02,2027-05-03\n{rows}")
    write_file("journeys", "from,to,cost,hours\nRome,Pisa,5,1\n")
    expect run_command("halls journeys --both-ways --in-a-row 1") == impossible(no_tour_fits)
  })
}

test "too few dates and forgotten cities are blamed before the concerts that are ours"
    with scenarios {
  with_tool(() => {
    write_file("halls", "city,2027-05-01,2027-05-02\nRome,ours,ours\nPisa,free,free\n")
    write_file("journeys", "from,to,cost,hours\n")
    expect run_command("halls journeys --in-a-row 1")
      == impossible("These dates can't hold 2 concerts with at most 1 in a row.")
    expect run_command("halls journeys")
      == impossible("No journey is listed to or from Rome.\nNo journey is listed to or from Pisa.")
  })
}

test "a tour's only city can be ours once, and isn't blamed for having no journeys" with scenarios {
  with_tool(() => {
    write_file("halls", "city,2027-05-01,2027-05-02\nRome,free,ours\n")
    write_file("journeys", "from,to,cost,hours\n")
    expect dated_rows(run_command("halls journeys").stdout)
      == ["2027-05-01 (no concert)", "2027-05-02 Rome"]

    write_file("halls", "city,2027-05-01,2027-05-02\nRome,ours,ours\n")
    expect run_command("halls journeys") == impossible(no_tour_fits)
  })
}

test "three contracts running can't keep a limit of two" with scenarios {
  with_tool(() => {
    halls = """
      city,2027-05-01,2027-05-02,2027-05-03,2027-05-04,2027-05-05
      Vienna,free,ours,free,free,free
      Prague,free,free,ours,free,free
      Berlin,free,free,free,ours,free
      """
    journeys = """
      from,to,cost,hours,by
      Vienna,Prague,4200.00,4.5,coach
      Vienna,Berlin,8300.00,9,coach
      Prague,Berlin,4400.00,4.5,coach
      """
    write_file("halls", halls)
    write_file("journeys", journeys)
    expect run_command("halls journeys --both-ways --in-a-row 2") == impossible(no_tour_fits)
  })
}
