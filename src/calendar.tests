import ./samples

test "every concert's nights can be numbered, whatever the limit" {
  plan = Tour { ..samples.without_journeys(32, 12), in_a_row: each(1..=33) }
  expect Calendar.of(plan).nights.all(choices => choices.size <= 13 * 16)
}

test "with no spare dates, each concert has one night and one kind of leg" (seed: u64) {
  made = Calendar.of(samples.drawn(9, seed))
  for concert in 0..9 {
    expect made.picks(concert) == 1 and made.date(concert, 0) == concert
    expect made.kinds_after(concert).size == 1
  }
}
