// The printed rows of drawn tours, compared with the slow model's.
import server/scenarios { run_command, write_file }
import ../main { dated_rows, no_tour_fits, with_tool }
import ../model
import ../samples { FewCities, FewSpare, SmallSize }
import ../tour { Money, Stop, Tour }

fn write_sheets(plan: Tour) {
  var halls = "city", journeys = "from,to,cost,hours"
  for date in plan.dates { halls.add(",{date}") }
  for city, name in plan.cities {
    halls.add("\n{name}")
    for date, hall in plan.halls[city] {
      halls.add(match hall {
        :free if plan.ours.has(Stop { date, city }) => ",ours"
        :free => ",free"
        :booked(_) => ",show-{city}-{date}"
      })
    }

    for to, choices in plan.journeys[city] {
      for journey in choices {
        journeys.add("\n{name},{plan.cities[to]},{journey.cost},{journey.hours}")
      }
    }
  }

  write_file("halls", halls)
  write_file("journeys", journeys)
}

fn expected_itinerary(plan: Tour, order: [Stop]) -> List<Text> {
  var rows = plan.dates.map(date => "{date} (no concert)")
  for concert, to in order {
    rows[to.date] = "{plan.dates[to.date]} {plan.cities[to.city]}"
    from = order.get(concert - 1) else continue
    days = plan.dates[to.date].day_number() - plan.dates[from.date].day_number()
    allowed = tour.Hours.units(2400 * days) - plan.reserve
    in_time = plan.journeys[from.city][to.city].filter(journey => journey.hours <= allowed)
    (cost, hours) = in_time.map(journey => (journey.cost, journey.hours)).sorted()[0]

    // Drawn hours are whole.
    rows[to.date].add(" {cost} {hours.units / 100} {allowed.units / 100}")
  }

  rows
}

fn booking_row(plan: Tour, city: Int, date: Int) -> Text {
  "{plan.dates[date]} {plan.cities[city]} show-{city}-{date}"
}

fn expected_bookings(plan: Tour, best: Money?) -> List<Text> {
  var rows = model.constraints(plan).map(((total, date, city)) => {
    saving = if best is some(before) { " {before - total}" } else { "" }
    "{booking_row(plan, city, date)} {total}{saving}"
  })

  if model.needed_together(plan) is some((needed, _)) {
    for (date, city) in needed { rows.push(booking_row(plan, city, date)) }
  }

  rows
}

fn expected_blame(plan: Tour) -> Text {
  if plan.in_a_row is some(most) and model.choices_of_dates(plan).is_empty() {
    return "These dates can't hold {plan.cities.size} concerts with at most {most} in a row.\n"
  }

  var unlisted = copy plan.cities
  for from, row in plan.journeys {
    for to, choices in row {
      if choices.is_empty() { continue }
      unlisted.retain(name => name != plan.cities[from] and name != plan.cities[to])
    }
  }

  if unlisted.is_empty() or plan.cities.size == 1 {
    return if plan.ours.is_empty() { "No order fits" } else { no_tour_fits }
  }

  unlisted.map(name => "No journey is listed to or from {name}.\n").join("")
}

fn expect_printed_rows(plan: Tour) {
  (best, ideal) = (model.cheapest(plan), model.cheapest(plan.without_bookings()))
  with_tool(() => {
    write_sheets(plan)
    limit = if plan.in_a_row is some(most) { " --in-a-row {most}" } else { "" }
    result = run_command("halls journeys --reserve {plan.reserve}{limit}")
    expect result.exit_code == if best is none { 1 } else { 0 }
    (itinerary, some(bookings)) = result.stdout.cut_text("\n\n") else panic("there are two parts")
    if best is some(found) {
      expect dated_rows(itinerary) == expected_itinerary(plan, found.order)
      expect itinerary.replace(",", "").ends_with(" {found.total}")
    } else {
      expect itinerary == "The tour is impossible."
    }

    expect dated_rows(bookings) == expected_bookings(plan, best?.total)
    if best is none and model.needed_together(plan) is some((_, total)) {
      expect bookings.replace(",", "").contains("for a total of {total}:")
    }

    expect bookings.replace(",", "").contains(match ideal {
      none => expected_blame(plan).replace(",", "")
      some(wanted) if wanted.total == best?.total => "No booking constrains"
      some(wanted) => "it would cost {wanted.total}."
    })
  })
}

// The proofs start after the sheets are read, and stop before the answer is put into words.
test "from the sheets to the printed rows, it agrees with trying every order" (
  size: SmallSize,
  seed: u64,
) with scenarios {
  expect_printed_rows(samples.drawn(size, seed, 1234.56))
}

test "the printed rows agree with trying every choice of dates too" (
  size: FewCities,
  spare: FewSpare,
  seed: u64,
) with scenarios {
  expect_printed_rows(samples.drawn_with_rest(size, spare, seed, 1234.56))
}

test "the printed rows agree when some concerts are ours" (
  size: FewCities,
  spare: FewSpare,
  seed: u64,
) with scenarios {
  expect_printed_rows(samples.drawn_with_ours(size, spare, seed, 1234.56))
}
