# Notes

## Open questions about the spec
None.

## Rules that must always hold
Comments in src/ cite these by number.

1. We play every city exactly once, and have at most one concert on a date.
2. We're never sent to a hall on a date when it's booked.
3. No journey takes longer than the time between the two concerts that are really played allows.
4. We never play more nights running than `--in-a-row` allows.
5. No concert that's ours is moved or dropped.
6. The total is what the journeys cost, to the cent, and no choice of dates and order that keeps
   rules 1 to 5 costs less. We're told that the tour is impossible only when there's no such choice.
7. The same files give the same answer on any number of threads, even when tours tie.
8. If we're told that moving a booking would save some amount, it saves exactly that, and no booking
   that would save money by itself is left out.
9. When bookings are listed as mattering together, moving them all does just what we're told, and
   leaving any one of them in place doesn't.
10. No saving or total that we're promised depends on breaking rule 4 or 5.
11. A tour that runs short of memory is refused, and never given a guess or part of an answer. Trying
    it stays within the memory.

## Other rules
### The sheets and the options
- Dates are written as 2027-05-31, and each must be later than the one before.
- An empty cell in the halls sheet is refused, since it could mean either free or booked.
- Column headings and city names match in any case, but accents count, and Turkish İ and ı match
  neither I nor i. Spaces around a cell, blank rows and extra columns in the journeys sheet are
  ignored.
- A journey that names an unknown city, or ends where it starts, is refused.
- A cell of the journeys sheet may have several lines, unless two cities and two numbers stand alone
  between its commas and line breaks. That's refused, as a row that was caught between stray quotes.
- A cost is from 0 to 10^15, with at most two decimals and no thousands mark. `1.500` is refused,
  since it may mean 1500. Hours go to hundredths.
- `--in-a-row` takes numbers up to 2^63 − 1. One that's at least the number of cities is no limit.
- A mistake in either sheet is reported alone, with no warning and no reason that the tour is
  impossible.
- Warnings of a near miss for `ours` go in the sheet's order, row by row, before the search starts.
  A letter of any alphabet counts as a letter, and a digit doesn't. A line break or a control
  character in a warning is escaped, as in `\x0a`.

### The answer
- There's no home city. The total runs from the first concert to the last, and the tour may begin
  and end anywhere.
- A journey that takes exactly the time allowed fits.
- If bookings matter only together, it starts from those in the way of the cheapest tour with every
  hall free. It goes through them once, earliest first, and strikes one off if moving just the others
  that are still listed would do. For an impossible tour, that means that it becomes possible at any
  cost, and for a possible one, that it comes down to the cost with every hall free.
- A tour that's impossible even with every hall free gets the first of these reasons that applies:
  - "These dates can't hold…", which takes no account of the concerts that are ours. Such a tour is
    never refused for memory.
  - "No journey is listed to or from…", in the order of the halls sheet, if the tour has two or more
    cities. A journey counts even if it's too slow to take.
  - "No tour fits around…", if any concert is ours.
  - "No order fits…".

### Threads and memory
- A layer that's too small to gain from threads isn't divided.
- The full table may take about 90% of the machine's memory, or its container's, and a pruned one 80%.
  Memory that other programs are using isn't taken into account.
