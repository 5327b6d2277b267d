// tour HALLS JOURNEYS
//
// Reads the two sheets, and prints the cheapest itinerary and the bookings that constrain it.
import cli
import cores
import io
import runtime
import system
import ./full_table
import ./report
import ./search
import ./sheets
import ./tour { Span, Tour }

// Finds the cheapest order for a tour. HALLS is a CSV sheet with a row for each city and a column
// for each date, whose cells say "free" or name a booking. JOURNEYS is a CSV sheet with the columns
// from, to, cost and hours, and optionally by.
data Options {
  halls: cli.File,
  journeys: cli.File,
  both_ways: Bool,        // let each journey be made in reverse too
  reserve: Span = 0,      // keep this many hours between concerts clear of travel
  threads: ThreadCount?,  // use at most N threads, and not one for each core
}

type ThreadCount = Int where it >= 1

Options is cli.Cli {
  halls as "HALLS"
  journeys as "JOURNEYS"
  reserve as "--reserve HOURS"
  threads as "-j --threads N"
}

table Exit    | code: u8 {
  found       | 0
  impossible  | 1
  bad_input   | 2
  output_lost | 3
  too_large   | 4
}

type Failure { exit: Exit, message: Text }

fn main() -> u8 {
  options = cli.read<Options>("tour") catch e { return cli.report(e) }
  exit = run(options) catch failure {
    return io.report(failure.exit.code, "tour: {system.unquoted_line(failure.message)}")
  }

  exit.code
}

fn run(options: Options) -> Exit {
  // It prints just the report of the right solution for the tour that it read, and exits to match.
  claim if succeeds {
    any report.text(plan, solution) returned text {
      last read_tour returned given
        and given == plan
        and solution.is_right_for(plan)
        and io.printed() == text.bytes
        and result == if solution.best is none { Exit.impossible } else { Exit.found }
    }
  }

  if options.threads is some(count) { cores.at_most(count) }
  plan = read_tour(options)
  check_memory(plan)
  solution = search.solve(plan)
  text = report.text(plan, solution)
  io.with_stdout(add => add(text)) catch e {
    fail Failure { exit: :output_lost, message: "the output is incomplete: {e.text()}" }
  }

  if solution.best is none { :impossible } else { :found }
}

// Each city more than doubles the full table, which any tour might need, so a few too many could
// get the program killed without a word.
fn check_memory(plan: Tour) {
  bytes = full_table.bytes_needed(plan)
  if runtime.reserve(bytes, is_lasting: false) is not none { return }
  megabytes = bytes.ceil_div(1_000_000).with_commas()
  fail Failure {
    exit: :too_large,
    message: "{plan.cities.size} cities need {megabytes} MB of memory, which is more than there is room for",
  }
}

fn read_tour(options: Options) -> Tour {
  halls = read_sheet(options.halls)
  journeys = read_sheet(options.journeys)
  var plan = sheets.read_halls(halls) catch e { fail mistake_in(options.halls, e) }
  sheets.read_journeys(edit plan, journeys, options.both_ways) catch e {
    fail mistake_in(options.journeys, e)
  }

  plan.reserve = options.reserve
  plan
}

fn read_sheet(file: cli.File) -> Text {
  io.read_text(file.path()) catch e { fail Failure { exit: :bad_input, message: "{e.unquoted()}" } }
}

fn mistake_in(file: cli.File, mistake: sheets.Mistake) -> Failure {
  Failure { exit: :bad_input, message: "{file}:{mistake.line}: {mistake.message}" }
}
