// The warning for a booking that has the word ours in it.
import random
import unicode
import server/scenarios { CommandResult, run_command, write_file }
import ../main { impossible, no_tour_fits, refusal, signed_halls, warning, with_tool }

// Returns a cell that's made of words and gaps, and whether one of its words is `ours`.
fn drawn_cell(edit rng: random.Rng) -> (Text, Bool) {
  spellings = ["ours", "OURS", "oUrs"]
  others = ["Tours", "ourselves", "oursours", "éours", "oursß", "我ours", "our", "signed", "free"]
  gaps = [" ", "?", "_", "2", "'", " - ", "\u{200b}", "\u{a0}", "–", "🎻"]
  var cell = "", has_word = false
  for _ in 0..1 + rng.below(3) {
    if not cell.is_empty() or rng.below(4) == 0 { cell.add(gaps[rng.below(gaps.size)]) }
    is_word = rng.below(3) == 0
    cell.add(if is_word { spellings[rng.below(3)] } else { others[rng.below(others.size)] })
    has_word = has_word or is_word
  }

  if rng.below(4) == 0 { cell.add(gaps[rng.below(gaps.size)]) }
  (unicode.trim(cell), has_word)
}

test "a near miss for ours stays a booking, with a warning" with scenarios {
  cell = each("ours (signed)", "ours\u{200b}")
  with_tool(() => {
    write_file("halls", signed_halls.replace("ours", cell))
    expected = """
      Date        City               Cost  Hours  Allowed  By
      2027-05-01  (no concert)
      2027-05-02  Berlin
      2027-05-03  Prague         4,400.00    4.5       10  coach
      2027-05-04  Vienna         4,200.00    4.5       10  coach
      2027-05-05  Munich         5,100.00      5       10  coach
      2027-05-06  (no concert)
      2027-05-07  Paris          9,900.00   12.5       34  coach
      Total                     23,600.00

      No booking constrains the tour: it would cost the same with every hall free.

      """
    expect run_command("halls journeys --both-ways --reserve 14")
      == CommandResult { stdout: expected, stderr: warning("Prague", "2027-05-06", cell) }
  })
}

test "an impossible tour gets its warning too, but not for a longer word" with scenarios {
  with_tool(() => {
    paris = "Paris,Tours Symphony,Four hours,Recital,Recital,Signed - OURS,Recital,Recital"
    write_file("halls", (signed_halls.lines()[..5].map(line => "{line}\n") + [paris]).join(""))
    expected = """
      The tour is impossible.

      Moving any one of these bookings would make the tour possible:
      Date        City   Booking             Total
      2027-05-01  Paris  Tours Symphony  29,050.50
      2027-05-07  Paris  Recital         35,700.00
      2027-05-02  Paris  Four hours      35,750.50
      2027-05-04  Paris  Recital         39,050.50
      2027-05-03  Paris  Recital         41,450.50
      2027-05-05  Paris  Signed - OURS   44,350.50

      With every hall free, it would cost 23,600.00.

      """
    expect run_command("halls journeys --both-ways --reserve 14") == CommandResult {
      exit_code: 1,
      stdout: expected,
      stderr: warning("Paris", "2027-05-05", "Signed - OURS"),
    }
  })
}

test "each cell with the word ours is a contract or gets a warning, in order, and no other does" (
  seed: u64,
) with scenarios {
  var rng = random.new(seed), halls = "city,2027-05-01,2027-05-02,2027-05-03", expected = ""
  for city in ["Vienna", "Prague"] {
    halls.add("\n{city}")
    for day in 1..=3 {
      (cell, has_word) = drawn_cell(edit rng)
      halls.add(", {cell} ")
      if has_word and cell.size > 4 { expected.add(warning(city, "2027-05-0{day}", cell)) }
    }
  }

  with_tool(() => {
    write_file("halls", halls)
    write_file("journeys", "from,to,cost,hours\nVienna,Prague,5,1\n")
    expect run_command("halls journeys").stderr == expected
  })
}

test "a warning is one line, and can't send control codes to the terminal" with scenarios {
  with_tool(() => {
    write_file("halls", "city,2027-05-01\nRome\u{1b}[2J,\"ours\nsigned\"\n")
    write_file("journeys", "from,to,cost,hours\n")
    expect run_command("halls journeys").stderr
      == warning(`Rome\x1b[2J`, "2027-05-01", `ours\x0asigned`)
  })
}

test "input that isn't accepted gets no warning" with scenarios {
  with_tool(() => {
    write_file("halls", signed_halls.replace("ours", "ours?"))
    expect run_command("halls missing") == refusal("missing: no such file or folder")
  })
}

test "a city that's ours twice makes the tour impossible, and a near miss still gets its warning"
    with scenarios {
  with_tool(() => {
    halls = """
      city,2027-05-01,2027-05-02,2027-05-03,2027-05-04
      Vienna,ours,free,free,ours
      Prague,free,free,free,free
      Berlin,free,ours2,free,free
      """
    journeys = """
      from,to,cost,hours,by
      Vienna,Prague,4200.00,4.5,coach
      Vienna,Berlin,8300.00,9,coach
      Prague,Berlin,4400.00,4.5,coach
      """
    write_file("halls", halls)
    write_file("journeys", journeys)
    expect run_command("halls journeys --both-ways") == CommandResult {
      ..impossible(no_tour_fits),
      stderr: warning("Berlin", "2027-05-02", "ours2"),
    }
  })
}
