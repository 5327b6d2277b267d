# Notes

## Open questions about the spec
- **Can there be more dates than cities?** "A fixed run of concert dates" is read as one concert on
  every date, so the two counts have to match.
- **Does the orchestra leave from home, and return there?** The spec has no home, so the total runs
  from the first concert to the last, and the tour may begin and end anywhere.
- **How long a journey does the time between concerts allow?** It's read as 24 hours for each day
  between the two dates, less whatever the manager reserves, which by default is nothing.
- **Which bookings "constrain" a tour?** They're read as other people's bookings of the halls that
  make the tour dearer, or impossible.

## Rules that must always hold
1. We play every city exactly once, and have one concert on every date.
2. We're never sent to a hall on a date when it's booked.
3. No journey takes longer than the time between its two concerts allows.
4. The total is what the journeys cost, to the cent, and no tour that keeps these rules costs less.
5. We're told that the tour is impossible only when it is.
6. The same files give the same answer on any number of threads, even when tours tie.
7. If we're told that moving a booking would save some amount, it saves exactly that, and no booking
   that would save money by itself is left out.
