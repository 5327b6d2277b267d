// Chooses the limit for each pass of a pruned search, and how many cells that pass may try. Any
// limits give the same answers.
//
// A pass's work can grow a thousandfold with a small rise in its limit. So one that takes far more
// than the pass before is stopped, and tried again with a lower limit.
import ./budget { Shortage }

// Trying this many cells takes too little time to matter.
pub const small_pass = 4096

// Limits are whole totals in cents, so they mean the same under any tolls.
pub type Pace {
  least_rise: Int,
  rise: Int,
  floor: Int = 0,  // The limit rises from here.
  setup: Int,
  tried: Int? = none,  // How many cells the last whole pass tried.
}

// `typical` is a fare, and trying `setup` cells takes about as long as making tolls and bounds.
pub fn Pace.new(typical: Int, setup: Int) -> Pace {
  rise = typical / 16 + 1
  Pace { least_rise: rise, rise, setup }
}

// `lowest` is a lower bound on the totals that are sought.
pub fn Pace.next_limit(edit self, lowest: Int, highest: Int) -> Int {
  claim result <= highest

  // The cheapest tour is seldom any closer to the bound than three rises.
  @floor = max(@floor, lowest + 2 * @least_rise)
  @rise = min(@rise, highest - @floor)
  @floor + @rise
}

// Returns how many cells the next pass may try, of the `budget` that's left.
pub fn Pace.allowance(self, budget: Int) -> Int {
  // If even the first pass is large, most orders tie, and it's better to give up early.
  tried = @tried else return budget / 16 + small_pass
  if @rise > @least_rise { 8 * max(tried, @setup) } else { budget }
}

pub fn Pace.go_on(edit self, tried: Int) {
  @floor += @rise

  // Aim to double the work each time, so that the last pass takes about half of it.
  if tried <= 2 * (@tried else 0) { @rise += @rise.ceil_div(2) }
  @tried = tried
}

// Call this after a pass that used up its allowance. It fails if there's no lower limit to try. A
// pass that filled the room isn't tried again, since that takes too long to repeat.
pub fn Pace.fall_back(edit self) {
  if @rise <= @least_rise { fail Shortage.allowance }
  @rise = max(@rise / 3, @least_rise)
}
