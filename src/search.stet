// Solves a tour by Held-Karp: with the pruned table if that works, and otherwise with the full one.
import parallel
import ./answers
import ./budget { Shortage }
import ./fares { Fares, freed_alike, no_way }
import ./full_table
import ./itinerary { Itinerary, Priced }
import ./nights
import ./pace
import ./pruned { Search }
import ./rivals
import ./routes { Route }
import ./savings
import ./together { Together }
import ./tour { Constraint, Stop, Tour }

// `best` and `constraints` are as in Priced. `ideal` is the cheapest itinerary if every hall were
// free. If that's better than `best` but there are no constraints, `together` says what to move.
pub data Solution {
  best: Itinerary?,
  constraints: List<Constraint>,
  ideal: Itinerary?,
  together: Together?,
  has_enough_dates: Bool = true,  // Some choice of them keeps the limit on concerts in a row.
}

// Rules 1 to 10 of NOTES.md.
pub spec fn Solution.is_right_for(self, plan: Tour) -> Bool {
  itinerary.is_priced(plan, @best, @constraints)
    and itinerary.is_best(plan.without_bookings(), @ideal)
    and @says_what_to_move(plan)
    and @has_enough_dates == plan.has_enough_dates()
}

// There's a list just if bookings matter only together. It makes an impossible tour possible, or
// brings a possible one down to the ideal total.
spec fn Solution.says_what_to_move(self, plan: Tour) -> Bool {
  ideal = @ideal else return @together is none
  if not @constraints.is_empty() or @best?.total == ideal.total { return @together is none }
  @together is some(listed)
    and if @best is none {
      listed.is_right_for(plan, no_way)
    } else {
      listed.is_right_for(plan, ideal.total.units) and listed.total == ideal.total
    }
}

// Rule 5 of NOTES.md, for the itinerary that's printed and the one with every hall free.
pub proof fn no_contract_is_broken(plan: Tour, solution: Solution, signed: Stop) {
  require solution.is_right_for(plan), plan.ours.has(signed)
  claim if solution.best is some(found) { found.order.has(signed) }
  claim if solution.ideal is some(found) { found.order.has(signed) }
}

// With fewer cities, the full table takes less time than the bounds would.
const min_cities_to_prune = 9

// With fewer cities, the ideal tour is found in about the time that it takes to start a thread.
const min_cities_to_overlap = 23

// A range of this many blocks is enough work to hand to a thread.
const default_blocks_per_range = 32

// The pruned table outgrew the memory, and there's no room for the full one.
pub data TooLarge {}

// `room` is how many bytes the tables may take.
pub fn solve(plan: Tour, room: Int, blocks_per_range: Int = default_blocks_per_range) -> Solution {
  claim if succeeds { result.is_right_for(plan) }

  if not nights.are_enough(plan) {
    proof rivals.none_without_dates(plan)
    return Solution {
      best: none,
      constraints: [],
      ideal: none,
      together: none,
      has_enough_dates: false,
    }
  }

  if plan.cities.size < min_cities_to_prune { return complete(plan, room, none, :unknown) }

  fares = Fares.of(plan)
  effort = Effort(plan, fares, room, blocks_per_range)
  all_free = fares.without_bookings()
  proof freed_alike(fares, plan)
  (priced, ideal) = if fares.size < min_cities_to_overlap or effort.is_last_resort {
    first = pruned_solve(plan, fares, effort)
    if first is none and effort.is_last_resort { fail TooLarge {} }
    (first, pruned_cheapest(all_free, effort))
  } else {
    half = Effort { ..effort, room: effort.room / 2 }
    parallel.both_complete(
      () => pruned_solve(plan, fares, half),
      () => pruned_cheapest(all_free, half),
    )
  }

  complete(plan, room, priced, ideal)
}

// What the pruned table says of the cheapest tour.
type Verdict = found(Route) | impossible | unknown

spec fn Verdict.is_right_for(self, plan: Tour) -> Bool {
  match self {
    :found(route) => answers.is_cheapest(plan, route.order, route.cents)
    :impossible => answers.is_impossible(plan)
    :unknown => true
  }
}

// Finds what's missing with full tables, one at a time, since there may only be room for one.
fn complete(plan: Tour, room: Int, take priced: Priced?, all_free: Verdict) -> Solution {
  proved require if priced is some(found) {
    itinerary.is_priced(plan, found.best, found.constraints)
  }

  proved require all_free.is_right_for(plan.without_bookings()), plan.has_enough_dates()

  claim if succeeds { result.is_right_for(plan) }

  if (priced is none or all_free is :unknown) and not full_table.fits(plan, room) {
    fail TooLarge {}
  }

  Priced { best, constraints } = (priced else full_table.solve(plan))
  ideal: Itinerary? = match all_free {
    :found(route) => Itinerary.checked(plan, route.order, route.cents, all_free: true)
    :impossible => none
    :unknown => full_table.cheapest(plan.without_bookings())
  }

  var solution = Solution { best, constraints, ideal, together: none }
  if constraints.is_empty() and ideal is some(wanted) and best?.total != wanted.total {
    goal = if best is none { no_way } else { wanted.total.units }
    proof itinerary.is_a_rival(wanted, plan.without_bookings())
    proof rivals.totals_are_below_no_way(
      plan.without_bookings(),
      wanted.as_rival(plan.without_bookings()),
    )
    solution.together = together.needed(plan, wanted, goal, room)
  }

  solution
}

// Returns just the best itinerary, and doesn't price the bookings.
pub fn cheapest(plan: Tour, room: Int) -> Itinerary? {
  claim if succeeds { itinerary.is_best(plan, result) }

  verdict: Verdict = if plan.cities.size < min_cities_to_prune {
    :unknown
  } else {
    fares = Fares.of(plan)
    effort = Effort(plan, fares, room, default_blocks_per_range)
    pruned_cheapest(fares, effort)
  }

  match verdict {
    :found(route) => Itinerary.checked(plan, route.order, route.cents)
    :impossible => none
    :unknown if full_table.fits(plan, room) => full_table.cheapest(plan)
    :unknown => fail TooLarge {}
  }
}

fn pruned_solve(plan: Tour, take fares: Fares, effort: Effort) -> Priced? {
  proved require fares.stand_for(plan)
  claim if result is some(priced) { itinerary.is_priced(plan, priced.best, priced.constraints) }

  {
    cells = effort.budget(fares)
    var search = Search(fares, cells, effort.room, effort.blocks_per_range)
    route = routes.cheapest(edit search)
    spec tolled = search.guide.fares
    constraints = savings.constraints(edit search, route)
    proof savings.are_the_answer(constraints, tolled, route?.cents else no_way, plan)
    Priced {
      best: route.map(found => Itinerary.checked(plan, found.order, found.cents)),
      constraints,
    }
  } catch Shortage(_) {
    none
  }
}

fn pruned_cheapest(take fares: Fares, effort: Effort) -> Verdict {
  claim if result is :found(route) { route.is_cheapest(fares) }
  claim if result is :impossible { routes.is_best(none, fares) }

  cells = effort.budget(fares) / 4  // There are no bookings to price.
  var search = Search(fares, cells, effort.room, effort.blocks_per_range) catch Shortage(_) {
    return :unknown
  }

  best = routes.cheapest(edit search) catch Shortage(_) { return :unknown }
  if best is some(route) { :found(route) } else { :impossible }
}

// How far a pruned search may go. It's the last resort if the full table wouldn't fit.
data Effort { is_last_resort: Bool, room: Int, blocks_per_range: Int }

// A pruned search doesn't count its fares, its threads' stacks, or pages that it has freed. This
// much, and an eighth of the room, is left for those. slow/peak_memory.py measures that it's
// enough.
const uncounted_bytes = 4 << 20

// Only spare dates can make the fares larger than this.
const uncounted_fare_bytes = 1 << 19

fn Effort.new(plan: Tour, fares: Fares, room: Int, blocks_per_range: Int) -> Effort {
  fare_bytes = 2 * max(fares.bytes() - uncounted_fare_bytes, 0)  // One copy has every hall free.
  Effort {
    is_last_resort: not full_table.fits(plan, room),
    room: room - room / 8 - uncounted_bytes - fare_bytes,
    blocks_per_range,
  }
}

// Returns how many cells a pruned search may try. If the full table can take over, they take less
// time than that does, which limits what's lost by giving up. Otherwise only memory stops it.
fn Effort.budget(self, fares: Fares) -> Int {
  if @is_last_resort { return Int.max_value() }
  (pace.small_pass + (1 << fares.size)) * fares.calendar.link_count() / fares.size
}
