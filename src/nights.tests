import ./model
import ./samples { SmallSize }

// With no orders to try, the model can take one more than FewSpare.
type SomeSpare = Int where 0 <= it <= 4

// Returns the dates of each way to go on from a night.
fn dates_from(plan: Tour, choices: [List<Night>], concert: Int, night: Night) -> List<List<Int>> {
  if concert == choices.size - 1 { return [[night.date]] }
  onward = choices[concert + 1].filter(next => night.leads_to(plan, concert, next))
  expect not onward.is_empty()
  var ways = onward.flat_map(next => dates_from(plan, choices, concert + 1, next))
  for edit dates in ways { dates.insert(0, night.date) }
  ways
}

test "the nights give each choice of dates that keeps the limit, once" (
  size: SmallSize,
  spare: SomeSpare,
  seed: u64,
) {
  plan = samples.with_rest(samples.without_journeys(size), spare, seed)
  (choices, expected) = (by_concert(plan), model.choices_of_dates(plan))
  expect choices[0].flat_map(night => dates_from(plan, choices, 0, night)) == expected
  expect are_enough(plan) == not expected.is_empty()
}

test "they skip no date that we've signed for, but the dates aren't blamed for that" (
  size: SmallSize,
  spare: SomeSpare,
  seed: u64,
) {
  plan = samples.with_ours(samples.with_rest(samples.without_journeys(size), spare, seed), seed)
  choices = by_concert(plan)
  expect choices[0].flat_map(night => dates_from(plan, choices, 0, night))
    == model.choices_around_ours(plan)
  expect are_enough(plan) == not model.choices_of_dates(plan).is_empty()
}

test "twenty concerts, three in a row, take 26 days" {
  spare = each(0..=12)
  expect are_enough(Tour { ..samples.without_journeys(20, spare), in_a_row: 3 }) == (spare >= 6)
}

test "a limit that can't be reached leaves one night for each date" {
  limits: List<tour.RunLength?> = [none, 32, Int.max_value()]
  plan = Tour { ..samples.without_journeys(32, 12), in_a_row: limits[each(0..3)] }
  expect by_concert(plan).all(choices => choices.size == 13)
}
