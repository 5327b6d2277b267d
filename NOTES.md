# Notes

## Open questions about the spec
- **Can there be more dates than cities?** "A fixed run of concert dates" is read as one concert on
  every date, so the two counts have to match.
- **Does the orchestra leave from home, and return there?** The spec has no home, so the total runs
  from the first concert to the last, and the tour may begin and end anywhere.
- **How long a journey does the time between concerts allow?** It's read as 24 hours for each day
  between the two dates, less whatever the manager reserves, which by default is nothing.
- **Which bookings "constrain" a tour?** They're read as other people's bookings of the halls that
  make the tour dearer, or impossible.
- **Must the table have every subset?** It's read as enough that the answer is Held-Karp's. A layer
  leaves out the cells that a lower bound rules out, and numbers the rest densely. One that's too
  small to gain from threads isn't divided.
- **Should a tour be tried if its full table wouldn't fit in memory?** Most never need that table,
  but it's refused anyway, so that a search that starts can always finish. That turns away 29 cities
  on a 24 GB machine, where 28 usually take milliseconds. One very dear journey doubles the table,
  even if it's too slow to be taken.
- **Must each booking that matters only together be needed?** The list is enough, but now and then
  has one that could stay. Leaving those out would take another search for each.
- **Should a near miss for `free` be refused?** `fre`, `yes` and `available` are read as the names of
  bookings, and are only seen if they're listed as constraining the tour.
- **Should an impossible tour say which journey is missing?** A city with no journeys listed gets
  the same words as one whose journeys are too slow: "No order fits the journeys into the time".

## Rules that must always hold
1. We play every city exactly once, and have one concert on every date.
2. We're never sent to a hall on a date when it's booked.
3. No journey takes longer than the time between its two concerts allows.
4. The total is what the journeys cost, to the cent, and no tour that keeps these rules costs less.
5. We're told that the tour is impossible only when it is.
6. The same files give the same answer on any number of threads, even when tours tie.
7. If we're told that moving a booking would save some amount, it saves exactly that, and no booking
   that would save money by itself is left out.

## Other rules
- Dates are written as 2027-05-31, and each must be later than the one before.
- An empty cell in the halls sheet is refused, since it could mean either free or booked.
- `free`, column headings and city names match in any case, but accents count, and Turkish İ and ı
  match neither I nor i. Spaces around a cell, blank rows and extra columns in the journeys sheet are
  ignored.
- A journey that names an unknown city, or ends where it starts, is refused.
- A cell of the journeys sheet may have several lines, unless two cities and two numbers stand alone
  between its commas and line breaks. That's refused, as a row that was caught between stray quotes.
- A cost is from 0 to 10^15, with at most two decimals and no thousands mark. `1.500` is refused,
  since it may mean 1500. Hours go to hundredths.
- A journey that takes exactly the time allowed fits.
- Of journeys that fit and cost the same, the quickest is taken, and then the first listed.
- Bookings are listed by the total that moving them gives, then by date, then by city. One that only
  stands in the way of an equally cheap tour isn't listed.
- If bookings matter only together, it lists those in the way of the cheapest tour with every hall
  free. Moving them all is enough, but fewer may do.
- A tour has at most 32 cities. One whose full table, with room to work, doesn't fit in about 90% of
  the machine's memory, or its container's, is refused once the sheets are read. Memory that other
  programs are using isn't taken into account.
