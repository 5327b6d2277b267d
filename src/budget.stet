// How many cells a pruned search may still try, and what it can run short of.

// Why a pass stopped. It happens when the bounds rule out too little, as when most orders tie.
pub type Shortage =
  | allowance  // It has tried all the cells that one pass may, but the budget has more.
  | budget     // The search has tried all the cells that it may.
  | room       // Its layers or its bounds would outgrow the memory.

pub type Budget {
  pub readonly left: Int,
  allowance: Int,
  pub readonly tried: Int = 0,  // By the latest pass.
}

pub fn Budget.new(cells: Int) -> Budget { Budget { left: cells, allowance: cells } }

pub fn Budget.begin_pass(edit self, allowance: Int) { (@allowance, @tried) = (allowance, 0) }

// Call this before trying the cells. A pass that's stopped pays for no more than its allowance.
pub fn Budget.spend(edit self, cells: Int) {
  paid = min(cells, min(@left, @allowance - @tried))
  @left -= paid
  @tried += paid
  if @left == 0 { fail Shortage.budget }
  if @tried == @allowance { fail Shortage.allowance }
}
