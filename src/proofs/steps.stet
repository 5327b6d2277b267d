// A step's layer for one night is the least over all the nights that it links to.
part of full_table

spec fn Step.may_link(self, night: Night, target: Night) -> Bool {
  if @is_backward {
    nights.may_follow(@plan, @concert - 1, target, night)
  } else {
    nights.may_follow(@plan, @concert, night, target)
  }
}

// For playing `city` on `night`, and `other` on `target`.
spec fn Step.fare(self, night: Night, target: Night, city: Int, other: Int) -> Int {
  opaque

  claim result >= 0

  if not rivals.is_free(@plan, city, night.date) { return no_way }
  if @is_backward {
    rivals.fare(@plan, @concert - 1, target, night, other, city)
  } else {
    rivals.fare(@plan, @concert, night, target, city, other)
  }
}

spec fn Step.is_row<C: Cell + Plain>(
  self,
  row: [C; max_items],
  night: Night,
  target: Night,
  city: Int,
  count: subsets.Count,
) -> Bool {
  every other in 0..count {
    fare = @fare(night, target, city, other)
    row[other].number() == if fare == no_way { C.unreachable().number() } else { fare }
  }
}

spec fn Step.are_costs<C: Cell + Plain>(
  self,
  costs: StepCosts<C>,
  night: Night,
  target: Night,
) -> Bool {
  every city in 0..@plan.cities.size {
    @is_row(costs[city], night, target, city, @plan.cities.size)
  }
}

// How many cities have been played in the layers that it starts from.
spec fn Step.played(self) -> Int {
  if @is_backward { @plan.cities.size - 1 - @concert } else { @concert }
}

spec fn Step.starts_from<C: Cell + Plain>(self, layers: [Layer<C>]) -> Bool {
  layers.size == @nights.size and every cells in layers {
    cells.city_count == @plan.cities.size and cells.played == @played()
  }
}

// The cost of playing a subset with `last` at the end, on one of the nights, and going on to
// `city`.
spec fn Step.via<C: Cell + Plain>(
  self,
  layers: [Layer<C>],
  target: Night,
  played: Subset,
  city: Item,
  pick: Int,
  last: Item,
) -> Int? {
  opaque

  if not (0 <= pick < min(layers.size, @nights.size) and subsets.has(played, last)) { return none }
  fare = @fare(@nights[pick], target, last, city)
  if fare == no_way { none } else { layers[pick].at(played ^ subsets.only(last), last) + fare }
}

spec fn Step.is_least_cell<C: Cell + Plain>(
  self,
  cents: Int,
  layers: [Layer<C>],
  target: Night,
  played: Subset,
  city: Item,
  count: Int,
) -> Bool {
  opaque

  (every pick in 0..count {
    every last in 0..max_items {
      if @via(layers, target, played, city, pick, last) is some(other) { cents <= other }
    }
  })
    and (cents == C.unreachable().number() or any pick in 0..count {
      any last in 0..max_items { @via(layers, target, played, city, pick, last) == cents }
    })
}

// This is Held-Karp's recurrence, over the first `count` nights.
spec fn Step.is_least<C: Cell + Plain>(
  self,
  next: Layer<C>,
  layers: [Layer<C>],
  target: Night,
  count: Int,
) -> Bool {
  opaque

  next.city_count == @plan.cities.size and next.played == @played() + 1 and every played: Subset {
    every city in 0..max_items {
      if next.has_cell(played, city) {
        @is_least_cell(next.at(played, city), layers, target, played, city, count)
      }
    }
  }
}

spec fn Step.makes<C: Cell + Plain>(
  self,
  next: [Layer<C>],
  layers: [Layer<C>],
  targets: [Night],
) -> Bool {
  next.size == targets.size
    and every pick, cells in next { @is_least(cells, layers, targets[pick], @nights.size) }
}

proof fn unlinked_leads_nowhere<C: Cell + Plain>(
  step: Step,
  layers: [Layer<C>],
  target: Night,
  played: Subset,
  city: Item,
) {
  claim every pick, night in step.nights {
    every last in 0..max_items {
      step.may_link(night, target) or step.via(layers, target, played, city, pick, last) is none
    }
  }
}

proof fn night_is_skipped<C: Cell + Plain>(
  step: Step,
  next: Layer<C>,
  layers: [Layer<C>],
  target: Night,
  pick: Int,
) {
  require step.is_least(next, layers, target, pick), 0 <= pick < step.nights.size
  require not step.may_link(step.nights[pick], target)
  claim step.is_least(next, layers, target, pick + 1)

  prove every played: Subset {
    every city in 0..max_items {
      if next.has_cell(played, city) {
        step.is_least_cell(next.at(played, city), layers, target, played, city, pick + 1)
      }
    }
  } by {
    prove step.is_least_cell(next.at(played, city), layers, target, played, city, pick)
    unlinked_leads_nowhere(step, layers, target, played, city)
  }
}

// `alone` is the layer for just this night, and `least` the one for those before it.
proof fn night_is_added<C: Cell + Plain>(
  step: Step,
  next: Layer<C>,
  least: Layer<C>?,
  alone: Layer<C>,
  costs: StepCosts<C>,
  layers: [Layer<C>],
  target: Night,
  pick: Int,
) {
  require step.starts_from(layers), 0 <= pick < step.nights.size
  require step.are_costs(costs, step.nights[pick], target), alone.follows(layers[pick], costs)
  require next.city_count == alone.city_count, next.played == alone.played
  require match least {
    some(cells) => step.is_least(cells, layers, target, pick)
    none => every earlier in 0..pick { not step.may_link(step.nights[earlier], target) }
  }

  require every played: Subset {
    every city in 0..max_items {
      cents = alone.at(played, city)
      next.at(played, city)
        == if least is some(cells) { min(cents, cells.at(played, city)) } else { cents }
    }
  }

  claim step.is_least(next, layers, target, pick + 1)

  prove every played: Subset {
    every city in 0..max_items {
      if next.has_cell(played, city) {
        step.is_least_cell(next.at(played, city), layers, target, played, city, pick + 1)
      }
    }
  } by {
    before = if least is some(cells) { cells.at(played, city) } else { C.unreachable().number() }
    unlinked_leads_nowhere(step, layers, target, played, city)
    cell_is_lowered(step, before, alone.at(played, city), costs, layers, target, played, city, pick)
  }
}

proof fn cell_is_lowered<C: Cell + Plain>(
  step: Step,
  before: Int,
  cents: Int,
  costs: StepCosts<C>,
  layers: [Layer<C>],
  target: Night,
  played: Subset,
  city: Item,
  pick: Int,
) {
  require step.starts_from(layers), 0 <= pick < step.nights.size
  require subsets.is_within(played, step.plan.cities.size), city < step.plan.cities.size
  require step.are_costs(costs, step.nights[pick], target),
    layers[pick].is_least(costs, played, city, cents)
  require step.is_least_cell(before, layers, target, played, city, pick),
    before <= C.unreachable().number()
  claim step.is_least_cell(min(before, cents), layers, target, played, city, pick + 1)

  prove every last in 0..max_items {
    plain = layers[pick].via(costs, played, last, city)
    match step.via(layers, target, played, city, pick, last) {
      some(other) => subsets.has(played, last) and other == plain
      none => not subsets.has(played, last) or plain >= C.unreachable().number()
    }
  }
}
