// The threads' ranges cover every row, and each row is for the subset that has its rank.
part of layer

// The cheapest way on to `city`, if the last city played is one of the subset's first `count`.
spec fn Layer.least<C: Cell + Plain>(
  self,
  costs: StepCosts<C>,
  played: Subset,
  city: Item,
  count: Int,
) -> Int {
  if count <= 0 { return C.unreachable().number() }
  min(
    @least(costs, played, city, count - 1),
    @via(costs, played, subsets.member_at(played, count - 1), city),
  )
}

// What belongs at an index of the next layer's cells.
spec fn Layer.next_cell<C: Cell + Plain>(self, costs: StepCosts<C>, index: Int) -> Int {
  opaque

  width = max(@city_count - @played - 1, 1)
  played = subsets.subset_at(@played + 1, index / width)
  @least(
    costs,
    played,
    subsets.member_at(subsets.first_items(@city_count) ^ played, index % width),
    @played + 1,
  )
}

proof fn starts_a_row(start: Int, rows_per_range: Int, width: Int) {
  require start >= 0, rows_per_range > 0, width > 0, start % (rows_per_range * width) == 0
  claim start / width * width == start
}

proof fn cell_of_a_row<C: Cell + Plain>(
  layer: Layer<C>,
  costs: StepCosts<C>,
  played: Subset,
  column: Int,
) {
  spec width = layer.city_count - layer.played - 1
  spec city = subsets.member_at(subsets.first_items(layer.city_count) ^ played, column)

  require size_of(played) == layer.played + 1, 0 <= column < width

  claim layer.next_cell(costs, rank_of(played) * width + column)
    == layer.least(costs, played, city, size_of(played))

  subsets.found_by_rank(played)
}

spec fn is_among_first(subset: Subset, count: Int, item: Item) -> Bool {
  subsets.has(subset, item) and subsets.count_below(subset, item) < count
}

proof fn one_more_member(subset: Subset, member: Item) {
  spec position = subsets.count_below(subset, member)

  require subsets.has(subset, member)

  claim every item in 0..max_items {
    is_among_first(subset, position + 1, item)
      == (item == member or is_among_first(subset, position, item))
  } by {
    if subsets.has(subset, item) { subsets.position_of(subset, item) }
  }
}

proof fn least_of_the_first<C: Cell + Plain>(
  layer: Layer<C>,
  costs: StepCosts<C>,
  played: Subset,
  city: Item,
  count: Int,
) {
  spec least = layer.least(costs, played, city, count)

  require 0 <= count <= size_of(played)
  decreases count

  claim every last in 0..max_items {
    not is_among_first(played, count, last) or least <= layer.via(costs, played, last, city)
  }

  claim least == C.unreachable().number() or any last in 0..max_items {
    subsets.has(played, last) and least == layer.via(costs, played, last, city)
  }

  if count > 0 {
    least_of_the_first(layer, costs, played, city, count - 1)
    one_more_member(played, subsets.member_at(played, count - 1))
  }
}

proof fn cell_follows<C: Cell + Plain>(
  next: Layer<C>,
  layer: Layer<C>,
  costs: StepCosts<C>,
  played: Subset,
  city: Item,
) {
  require has_next_cells(next, layer, costs), next.has_cell(played, city)
  claim layer.is_least(costs, played, city, next.at(played, city))

  (size, width) = (next.city_count, next.city_count - next.played)
  column = city - subsets.count_below(played, city)
  subsets.complement(played, size)
  subsets.position_of(subsets.first_items(size) ^ played, city)
  mul_monotonic(rank_of(played) + 1, subsets.binomial(size, next.played), width)
  cell_of_a_row(layer, costs, played, column)
  least_of_the_first(layer, costs, played, city, size_of(played))
  prove every last in 0..max_items {
    if subsets.has(played, last) { is_among_first(played, size_of(played), last) }
  }
}

spec fn has_next_cells<C: Cell + Plain>(
  next: Layer<C>,
  layer: Layer<C>,
  costs: StepCosts<C>,
) -> Bool {
  next.city_count == layer.city_count
    and next.played == layer.played + 1
    and next.cells.size
      == subsets.binomial(next.city_count, next.played) * (next.city_count - next.played)
    and every index, cell in next.cells { cell.number() == layer.next_cell(costs, index) }
}

proof fn cells_follow<C: Cell + Plain>(next: Layer<C>, layer: Layer<C>, costs: StepCosts<C>) {
  require has_next_cells(next, layer, costs)
  claim next.follows(layer, costs)

  prove every played: Subset {
    every city in 0..max_items {
      if next.has_cell(played, city) { layer.is_least(costs, played, city, next.at(played, city)) }
    }
  } by {
    cell_follows(next, layer, costs, played, city)
  }
}

// The cheapest tour through `city`, of those whose unplayed cities have a rank in the range.
spec fn Layer.least_through<C: Cell + Plain>(
  self,
  other: Layer<C>,
  city: Item,
  start: Int,
  end: Int,
) -> Int {
  decreases end - start
  claim result <= C.unreachable().number()

  if end <= start { return C.unreachable().number() }
  min(
    @least_through(other, city, start, end - 1),
    @through(other, subsets.subset_at(@city_count - @played, end - 1), city),
  )
}

spec fn Layer.is_range_met<C: Cell + Plain>(
  self,
  other: Layer<C>,
  rows: Int,
  rows_per_range: Int,
  range: Int,
  best: [C; max_items],
) -> Bool {
  opaque

  start = range * rows_per_range
  every city in 0..max_items {
    best[city].number() == @least_through(other, city, start, min(start + rows_per_range, rows))
  }
}

proof fn least_splits<C: Cell + Plain>(
  layer: Layer<C>,
  other: Layer<C>,
  city: Item,
  middle: Int,
  end: Int,
) {
  require 0 <= middle
  decreases end - middle
  claim layer.least_through(other, city, 0, end) == min(
    layer.least_through(other, city, 0, min(middle, end)),
    layer.least_through(other, city, middle, end),
  )

  if middle < end { least_splits(layer, other, city, middle, end - 1) }
}

proof fn ranges_join<C: Cell + Plain>(
  layer: Layer<C>,
  other: Layer<C>,
  rows: Int,
  rows_per_range: Int,
  range: Int,
  best: [C; max_items],
) {
  require range >= 0,
    rows_per_range > 0,
    layer.is_range_met(other, rows, rows_per_range, range, best)
  claim every city in 0..max_items {
    layer.least_through(other, city, 0, min((range + 1) * rows_per_range, rows)) == min(
      layer.least_through(other, city, 0, min(range * rows_per_range, rows)),
      best[city].number(),
    )
  } by {
    least_splits(
      layer,
      other,
      city,
      range * rows_per_range,
      min((range + 1) * rows_per_range, rows),
    )
  }
}

proof fn least_of_the_ranks<C: Cell + Plain>(
  layer: Layer<C>,
  other: Layer<C>,
  city: Item,
  end: Int,
) {
  spec least = layer.least_through(other, city, 0, end)
  spec width = layer.city_count - layer.played

  require 0 <= end <= subsets.binomial(layer.city_count, width)
  decreases end

  claim every rank in 0..end {
    least <= layer.through(other, subsets.subset_at(width, rank), city)
  }

  claim least == C.unreachable().number() or any unplayed: Subset {
    layer.could_leave(unplayed) and least == layer.through(other, unplayed, city)
  }

  if end > 0 {
    least_of_the_ranks(layer, other, city, end - 1)
    subsets.each_rank_has_a_subset(layer.city_count, width, end - 1)
  }
}

proof fn all_ranks_are_met<C: Cell + Plain>(
  layer: Layer<C>,
  other: Layer<C>,
  city: Item,
  least: Int?,
) {
  spec rows = subsets.binomial(layer.city_count, layer.played)
  spec cents = layer.least_through(other, city, 0, rows)

  require (least else cents) == cents, (least is none) == (cents == C.unreachable().number())

  claim layer.is_least_through(other, city, least)

  subsets.binomial_is_symmetric(layer.city_count, layer.played)
  least_of_the_ranks(layer, other, city, rows)
  prove every unplayed: Subset {
    if layer.could_leave(unplayed) { cents <= layer.through(other, unplayed, city) }
  } by {
    subsets.ranks_are_dense(unplayed, layer.city_count)
    subsets.found_by_rank(unplayed)
  }
}

proof fn row_of_the_played<C: Cell + Plain>(layer: Layer<C>, unplayed: Subset) {
  spec rows = subsets.binomial(layer.city_count, layer.played)

  require size_of(unplayed) == layer.city_count - layer.played, rank_of(unplayed) < rows

  claim layer.could_leave(unplayed)
    and subsets.subset_at(size_of(unplayed), rank_of(unplayed)) == unplayed
  claim rank_of(subsets.first_items(layer.city_count) ^ unplayed) == rows - 1 - rank_of(unplayed)

  subsets.binomial_is_symmetric(layer.city_count, layer.played)
  subsets.ranks_are_dense(unplayed, layer.city_count)
  subsets.found_by_rank(unplayed)
  subsets.complement(unplayed, layer.city_count)
}
