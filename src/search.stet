// Solves a tour by Held-Karp: with the pruned table if that works, and otherwise with the full one.
import parallel
import ./budget { Shortage }
import ./fares { Fares, freed_alike, no_way }
import ./full_table
import ./itinerary { Itinerary, Priced }
import ./nights
import ./pace
import ./pruned { Search }
import ./rivals
import ./routes
import ./savings
import ./together { Together }
import ./tour { Constraint, Stop, Tour }

// `best` and `constraints` are as in Priced. `ideal` is the cheapest itinerary if every hall were
// free. If that's better than `best` but there are no constraints, `together` says what to move.
pub data Solution {
  best: Itinerary?,
  constraints: List<Constraint>,
  ideal: Itinerary?,
  together: Together?,
  has_enough_dates: Bool = true,  // Some choice of them keeps the limit on concerts in a row.
}

// Rules 1 to 10 of NOTES.md.
pub spec fn Solution.is_right_for(self, plan: Tour) -> Bool {
  itinerary.is_priced(plan, @best, @constraints)
    and itinerary.is_best(plan.without_bookings(), @ideal)
    and @says_what_to_move(plan)
    and @has_enough_dates == plan.has_enough_dates()
}

// There's a list just if bookings matter only together. It makes an impossible tour possible, or
// brings a possible one down to the ideal total.
spec fn Solution.says_what_to_move(self, plan: Tour) -> Bool {
  ideal = @ideal else return @together is none
  if not @constraints.is_empty() or @best?.total == ideal.total { return @together is none }
  @together is some(listed)
    and if @best is none {
      listed.is_right_for(plan, no_way)
    } else {
      listed.is_right_for(plan, ideal.total.units) and listed.total == ideal.total
    }
}

// Rule 5 of NOTES.md, for the itinerary that's printed and the one with every hall free.
pub proof fn no_contract_is_broken(plan: Tour, solution: Solution, signed: Stop) {
  require solution.is_right_for(plan), plan.ours.has(signed)
  claim if solution.best is some(found) { found.order.has(signed) }
  claim if solution.ideal is some(found) { found.order.has(signed) }
}

// With fewer cities, the full table takes less time than the bounds would.
const min_cities_to_prune = 9

// With fewer cities, the ideal tour is found in about the time that it takes to start a thread.
const min_cities_to_overlap = 23

// A range of this many blocks is enough work to hand to a thread.
const default_blocks_per_range = 32

// The pruned table outgrew the memory, and there's no room for the full one.
pub data TooLarge {}

// `room` is how many bytes the tables may take.
pub fn solve(plan: Tour, room: Int, blocks_per_range: Int = default_blocks_per_range) -> Solution {
  claim if succeeds { result.is_right_for(plan) }

  if not nights.are_enough(plan) {
    proof rivals.none_without_dates(plan)
    return Solution {
      best: none,
      constraints: [],
      ideal: none,
      together: none,
      has_enough_dates: false,
    }
  }

  tables = Tables(plan, room, blocks_per_range)
  (priced, ideal) = if plan.cities.size < min_cities_to_overlap or not tables.full_one_fits {
    ((copy tables).try_pruned(plan, :priced), tables.try_pruned(plan, :ideal))
  } else {
    half = Tables { ..tables, pruned_room: tables.pruned_room / 2 }
    parallel.both_complete(
      () => (copy half).try_pruned(plan, :priced),
      () => (copy half).try_pruned(plan, :ideal),
    )
  }

  complete(plan, room, priced, ideal)
}

// Finds what's missing with full tables, one at a time, since there may only be room for one. Then
// it looks for bookings that matter together.
fn complete(plan: Tour, room: Int, take priced: Priced?, take all_free: Priced?) -> Solution {
  proved require Question.priced.allows(plan, priced), Question.ideal.allows(plan, all_free)
  proved require plan.has_enough_dates()
  claim if succeeds { result.is_right_for(plan) }

  Priced { best, constraints } = (priced else by_full_table(plan, :priced))
  ideal = (all_free else by_full_table(plan, :ideal)).best
  var solution = Solution { best, constraints, ideal, together: none }
  if constraints.is_empty() and ideal is some(wanted) and best?.total != wanted.total {
    goal = if best is none { no_way } else { wanted.total.units }
    proof itinerary.is_a_rival(wanted, plan.without_bookings())
    proof rivals.totals_are_below_no_way(
      plan.without_bookings(),
      wanted.as_rival(plan.without_bookings()),
    )
    solution.together = together.needed(plan, wanted, goal, room)
  }

  solution
}

// Returns just the best itinerary, and doesn't price the bookings.
pub fn cheapest(plan: Tour, room: Int) -> Itinerary? {
  claim if succeeds { itinerary.is_best(plan, result) }

  (Tables(plan, room).try_pruned(plan, :best) else by_full_table(plan, :best)).best
}

// What a table can be asked. Only `priced` lists any constraints.
type Question =
  | best    // The best itinerary.
  | priced  // That, and what each booking costs.
  | ideal   // The best itinerary with every hall free.

// It's the right answer, if there's one at all.
spec fn Question.allows(self, plan: Tour, answer: Priced?) -> Bool {
  found = answer else return true
  match self {
    :best => itinerary.is_best(plan, found.best)
    :priced => itinerary.is_priced(plan, found.best, found.constraints)
    :ideal => itinerary.is_best(plan.without_bookings(), found.best)
  }
}

// Which tables a tour can use. `fares` is none if it's too small to prune.
data Tables { full_one_fits: Bool, fares: Fares?, pruned_room: Int, blocks_per_range: Int }

spec fn Tables.are_for(self, plan: Tour) -> Bool {
  fares = @fares else return true
  fares.are_of(plan) and fares.base == 0 and fares.stand_for(plan)
}

// A pruned search doesn't count its fares, its threads' stacks, or pages that it has freed. This
// much, and an eighth of the room, is left for those. slow/peak_memory.py measures that it's
// enough.
const uncounted_bytes = 4 << 20

// Only spare dates can make the fares larger than this.
const uncounted_fare_bytes = 1 << 19

fn Tables.new(plan: Tour, room: Int, blocks_per_range: Int = default_blocks_per_range) -> Tables {
  claim result.are_for(plan)

  fares: Fares? = if plan.cities.size < min_cities_to_prune { none } else { Fares.of(plan) }

  // Each of a solution's two searches has a copy.
  fare_bytes = 2 * max((fares?.bytes() else 0) - uncounted_fare_bytes, 0)
  Tables {
    full_one_fits: full_table.fits(plan, room),
    fares,
    pruned_room: room - room / 8 - uncounted_bytes - fare_bytes,
    blocks_per_range,
  }
}

// This chooses between the tables. It returns the pruned one's answer, or none if the full one
// should take over, and fails if there's no room for that.
fn Tables.try_pruned(take self, plan: Tour, question: Question) -> Priced? {
  proved require @are_for(plan)
  claim if succeeds { question.allows(plan, result) }

  if take @fares is some(fares) {
    cells = budget_for(fares, question, @full_one_fits)
    {
      return by_pruned_table(plan, question, fares, cells, @pruned_room, @blocks_per_range)
    } catch Shortage(_) {}
  }

  if not @full_one_fits { fail TooLarge {} }
  none
}

// Returns how many cells a pruned search may try. If the full table can take over, they take less
// time than that does, which limits what's lost by giving up. Otherwise only memory stops it.
fn budget_for(fares: Fares, question: Question, full_one_fits: Bool) -> Int {
  if not full_one_fits { return Int.max_value() }
  cells = (pace.small_pass + (1 << fares.size)) * fares.calendar.link_count() / fares.size
  if question is :priced { cells } else { cells / 4 }
}

fn by_pruned_table(
  plan: Tour,
  question: Question,
  take fares: Fares,
  cells: Int,
  room: Int,
  blocks_per_range: Int,
) -> Priced {
  proved require fares.are_of(plan), fares.base == 0, fares.stand_for(plan)
  claim if succeeds { question.allows(plan, result) }

  proof freed_alike(fares, plan)
  all_free = question is :ideal
  var search =
    Search(if all_free { fares.without_bookings() } else { fares }, cells, room, blocks_per_range)
  route = routes.cheapest(edit search)
  best = route.map(found => Itinerary.checked(plan, found.order, found.cents, all_free))
  if question is not :priced { return Priced { best, constraints: [] } }

  spec tolled = search.guide.fares
  constraints = savings.constraints(edit search, route)
  proof savings.are_the_answer(constraints, tolled, route?.cents else no_way, plan)
  Priced { best, constraints }
}

fn by_full_table(plan: Tour, question: Question) -> Priced {
  claim question.allows(plan, result)

  match question {
    :best => Priced { best: full_table.cheapest(plan), constraints: [] }
    :priced => full_table.solve(plan)
    :ideal => Priced { best: full_table.cheapest(plan.without_bookings()), constraints: [] }
  }
}
