// The two widths that a table's costs can have. Narrow cells take half the memory and are enough
// for most tours, and wide ones are enough for any.

// A cost in cents, or a larger number that means there's no way. That's under half of the largest
// number that fits, so a sum can't overflow.
pub trait Cell {
  unreachable() -> Self
  of_cents(cents: Int) -> Self
  number(self) -> Int

  // Returns the smaller of this cell and the sum of the other two.
  or_sum(self, a: Self, b: Self) -> Self
}

pub const narrow_limit = (1 << 31) - 1
const wide_limit = (1 << 62) - 1

// These aren't records, since a loop over records wouldn't become vector code.
pub type Narrow = distinct u32 where it <= narrow_limit
pub type Wide = distinct Int where 0 <= it <= wide_limit

pub Narrow is Cell {
  fn unreachable() -> Narrow { Narrow(narrow_limit) }
  fn of_cents(cents: Int) -> Narrow { Narrow(u32(cents)) }
  fn number(self) -> Int { Int(u32(self)) }
  fn or_sum(self, a: Narrow, b: Narrow) -> Narrow { Narrow(min(u32(self), u32(a) + u32(b))) }
}

pub Wide is Cell {
  fn unreachable() -> Wide { Wide(wide_limit) }
  fn of_cents(cents: Int) -> Wide { Wide(cents) }
  fn number(self) -> Int { Int(self) }
  fn or_sum(self, a: Wide, b: Wide) -> Wide { Wide(min(Int(self), Int(a) + Int(b))) }
}

pub fn cents_in<C: Cell>(cell: C) -> Int? {
  if cell.number() == C.unreachable().number() { none } else { cell.number() }
}
