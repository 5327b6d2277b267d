// tour HALLS JOURNEYS
//
// Reads the two sheets, and prints the cheapest itinerary and the bookings that constrain it.
import bytes
import cli
import cores
import io
import runtime
import serving
import system
import ./report
import ./search
import ./sheets
import ./tour { RunLength, Span, Tour }

// Finds the cheapest order for a tour. HALLS is a CSV sheet with a row for each city and a column
// for each date, whose cells say "free" or "ours", or name a booking. "ours" is a concert that
// you've signed for, which is never moved or dropped. JOURNEYS is a CSV sheet with the columns
// from, to, cost and hours, and optionally by.
data Options {
  halls: cli.File,
  journeys: cli.File,
  both_ways: Bool,        // let each journey be made in reverse too
  reserve: Span = 0,      // keep this many hours between concerts clear of travel
  in_a_row: RunLength?,   // play at most N concerts on consecutive days
  threads: ThreadCount?,  // use at most N threads, and not one for each core
}

type ThreadCount = Int where it >= 1

Options is cli.Cli {
  halls as "HALLS"
  journeys as "JOURNEYS"
  reserve as "--reserve HOURS"
  in_a_row as "--in-a-row N"
  threads as "-j --threads N"
}

table Exit    | code: u8 {
  found       | 0
  impossible  | 1
  bad_input   | 2
  output_lost | 3
  too_large   | 4
}

type Failure { exit: Exit, message: Text }

fn main() -> u8 {
  options = cli.read<Options>("tour") catch e { return cli.report(e) }
  exit = run(options) catch failure {
    return io.report(failure.exit.code, "tour: {system.unquoted_line(failure.message)}")
  }

  exit.code
}

fn run(options: Options) -> Exit {
  // It prints just the report of the right solution for the tour that it read, and exits to match.
  claim if succeeds {
    any report.text(plan, solution) returned text {
      last read_tour returned given
        and given == plan
        and solution.is_right_for(plan)
        and io.printed() == text.bytes
        and result == if solution.best is none { Exit.impossible } else { Exit.found }
    }
  }

  // A tour that's refused gets no part of an answer.
  claim if fails Failure { exit: :too_large, .. } { io.printed() == "".bytes }

  if options.threads is some(count) { cores.at_most(count) }
  plan = read_tour(options)
  warn_of_missed_contracts(plan)
  solution = search.solve(plan, room_for_tables(plan)) catch search.TooLarge(_) {
    fail Failure {
      exit: :too_large,
      message: "these {plan.cities.size} cities need more memory than there is room for",
    }
  }

  text = report.text(plan, solution)
  io.with_stdout(add => add(text)) catch e {
    fail Failure { exit: :output_lost, message: "the output is incomplete: {e.text()}" }
  }

  if solution.best is none { :impossible } else { :found }
}

fn warn_of_missed_contracts(plan: Tour) {
  for city, row in plan.halls {
    for date, hall in row {
      if hall is :booked(booking) and sheets.mentions_ours(booking) {
        cell = "{plan.cities[city]} on {plan.dates[date]} says \"{booking}\""
        Log.line("tour: warning: {system.unquoted_line(cell)}, which is read as a booking")
      }
    }
  }
}

// Nothing else stops a search at the memory limit, and past that it could be killed without a word.
// Moving bookings takes a copy of the plan.
fn room_for_tables(plan: Tour) -> Int {
  limit = runtime.read(:memory_limit) else return Int.max_value()
  in_use = runtime.read(:memory) else panic("a runtime that has a limit counts its memory")
  plan_copy = bytes.memory_size(plan) else panic("a tour can be measured")
  serving.Split.cut.of(limit) - in_use - plan_copy
}

fn read_tour(options: Options) -> Tour {
  halls = read_sheet(options.halls)
  journeys = read_sheet(options.journeys)
  var plan = sheets.read_halls(halls) catch e { fail mistake_in(options.halls, e) }
  sheets.read_journeys(edit plan, journeys, options.both_ways) catch e {
    fail mistake_in(options.journeys, e)
  }

  plan.reserve = options.reserve
  plan.in_a_row = options.in_a_row
  plan
}

fn read_sheet(file: cli.File) -> Text {
  io.read_text(file.path()) catch e { fail Failure { exit: :bad_input, message: "{e.unquoted()}" } }
}

fn mistake_in(file: cli.File, mistake: sheets.Mistake) -> Failure {
  Failure { exit: :bad_input, message: "{file}:{mistake.line}: {mistake.message}" }
}
