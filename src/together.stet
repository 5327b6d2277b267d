// Finds the bookings to move, when no one of them would help by itself.
import ./itinerary { Itinerary }
import ./search
import ./tour { Booking, Money, Tour }

// `bookings` is in order of date, and `total` is the minimum with just those moved.
pub data Together { bookings: List<Booking>, total: Money }

// Starts with the bookings in the way of the ideal tour, and strikes off each in turn if moving the
// others would bring the tour to at most `goal` cents. Each search may take `room` bytes.
pub fn needed(plan: Tour, ideal: Itinerary, goal: Int, room: Int) -> Together {
  candidates = clashes(plan, ideal)
  var listed = Together { bookings: candidates, total: ideal.total }
  for candidate in candidates {
    others = listed.bookings.filter(booking => booking != candidate)
    if search.cheapest(plan.without(others), room) is some(found) and found.total.units <= goal {
      listed = Together { bookings: others, total: found.total }
    }
  }

  listed
}

fn clashes(plan: Tour, wanted: Itinerary) -> List<Booking> {
  var bookings = List<Booking>()
  for concert, city in wanted.order {
    if not plan.is_free(city, concert) { bookings.push(Booking { city, concert }) }
  }

  bookings
}
