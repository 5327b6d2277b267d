# Notes

## Open questions about the spec
None.

## Rules that must always hold
1. We play every city exactly once, and have at most one concert on a date.
2. We're never sent to a hall on a date when it's booked.
3. No journey takes longer than the time between the two concerts that are really played allows.
4. The total is what the journeys cost, to the cent, and no choice of dates and order that keeps
   these rules costs less.
5. We're told that the tour is impossible only when it is.
6. The same files give the same answer on any number of threads, even when tours tie.
7. If we're told that moving a booking would save some amount, it saves exactly that, and no booking
   that would save money by itself is left out.
8. When bookings are listed as mattering together, moving them all does just what we're told, and
   leaving any one of them in place doesn't.
9. A tour that runs short of memory is refused, and never given a guess or part of an answer. Trying
   it stays within the memory.
10. We never play more nights running than `--in-a-row` allows, and no saving or total that we're
    promised depends on our doing so.
11. No itinerary moves or drops a concert that's ours, and no saving or total that we're promised
    depends on our doing so.

## Other rules
- There's no home city. The total runs from the first concert to the last, and the tour may begin
  and end anywhere.
- A layer that's too small to gain from threads isn't divided.
- Dates are written as 2027-05-31, and each must be later than the one before.
- "These dates can't hold…" comes before any other reason that a tour is impossible, but after a
  mistake in either sheet. Such a tour is never refused for memory. It takes no account of the
  concerts that are ours: if it's they that force too long a run, "No tour fits around…" is printed.
- A city that's `ours` on two dates, or a date that's `ours` in two cities, isn't a mistake in the
  sheet. It makes the tour impossible.
- Warnings of a near miss for `ours` go in the sheet's order, row by row, before the search starts.
  There are none if either sheet has a mistake. A letter of any alphabet counts as a letter, and a
  digit doesn't. A line break or a control character in a warning is escaped, as in `\x0a`.
- A booking in the row or column of a concert that's ours is never listed, since moving it can't help.
- `--in-a-row` takes numbers up to 2^63 − 1. One that's at least the number of cities is no limit.
- An empty cell in the halls sheet is refused, since it could mean either free or booked.
- `free`, column headings and city names match in any case, but accents count, and Turkish İ and ı
  match neither I nor i. Spaces around a cell, blank rows and extra columns in the journeys sheet are
  ignored.
- A journey that names an unknown city, or ends where it starts, is refused.
- A cell of the journeys sheet may have several lines, unless two cities and two numbers stand alone
  between its commas and line breaks. That's refused, as a row that was caught between stray quotes.
- A cost is from 0 to 10^15, with at most two decimals and no thousands mark. `1.500` is refused,
  since it may mean 1500. Hours go to hundredths.
- A journey that takes exactly the time allowed fits.
- Of journeys that fit and cost the same, the quickest is taken, and then the first listed.
- Bookings are listed by the total that moving them gives, then by date, then by city. One that only
  stands in the way of an equally cheap tour isn't listed.
- If bookings matter only together, it starts from those in the way of the cheapest tour with every
  hall free. It goes through them once, earliest first, and strikes one off if moving just the others
  that are still listed would do. For an impossible tour, that means that it becomes possible at any
  cost, and for a possible one, that it comes down to the cost with every hall free.
- If a tour has two or more cities, each that's in no row of the journeys sheet is named, in the
  order of the halls sheet, in place of "No order fits…" or "No tour fits around…". A row counts even
  if it's too slow to take.
- A tour has at most 32 cities. Each is tried, and is refused only once its search needs more room
  than there is. That's about 90% of the machine's memory, or its container's, for the full table,
  and 80% for a pruned one. Memory that other programs are using isn't taken into account.
