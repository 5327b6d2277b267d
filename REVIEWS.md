# Reviews

## 2027-01-08, of 553ac2d
I found no wrong answer and no crash. Signing one or two concerts can make a tour far too slow.

### Bugs
Each starts from test/month_of_may (20 cities on 31 dates), with the changes given to a copy of its
halls sheet. Times are on four idle cores.

    STET_MEMORY=4G tmp/main halls.csv test/month_of_may/journeys.csv --both-ways --reserve 16 --in-a-row 10

The ticket wants an ordinary tour of this size to get its whole answer within ten seconds, "however
many of its concerts are ours". I count these as ordinary: each differs from the project's own month
only in its contracts, and in one hall that offers a single date.

**1. A possible tour with two signed concerts takes a minute.**
- Input: Paris is `free` on 16 May and `Opera` on every other date. Budapest is `ours` on 14 May, and
  Berlin on 17 May.
- Right answer: the itinerary at 123,904.08, and its 28 savings, within ten seconds.
- It printed that after 57 s, and after 60 s on a second run. With 24 GB it took 23 s. With
  `--in-a-row 6`, a day off each week, it took 11 to 12 s in either memory, and with 7 it took 14 s.
  Limits of 3 and 5 were in time, at 3 s and 9 s.
- Without the two contracts, it takes 0.1 s. With Paris `ours` on 16 May too, it reaches the same
  total in 0.2 s.

**2. When a contract takes another hall's only date, the tour is refused after more than a minute.**
- Input: Vienna is `free` on 13 May and `Opera` on every other date. Paris is `ours` on 13 May.
- Right answer: "The tour is impossible.", Vienna's 30 bookings with their totals (the least is
  91,916.05), and exit 1, within ten seconds.
- After 73 s it said "these 20 cities need more memory than there is room for", with exit 4. So the
  manager isn't even told that the tour is impossible. With 24 GB it answered in 20 s. Limits of 6 and
  7 took 11 s and 13 s in 4 GB.
- README.md warns of this one, but the ticket makes no exception for it.

### For the owner to decide
These do what README.md or NOTES.md says, but could hurt.
- **Should a near miss for `ours` get a warning?** In examples/signed.csv, write `ours (signed)`, or
  `ours` followed by an invisible U+200B. Prague moves from 6 May to 3 May, with exit 0 and "No booking
  constrains the tour". The cell appears nowhere in the answer, and the itinerary doesn't mark signed
  concerts, so nothing shows that a contract was missed.
- **Should "No tour fits around…" say more?** It's the same line for a city that's `ours` twice, which
  it doesn't name, and for a tour that the contracts aren't to blame for, such as one whose
  `--reserve` leaves no time for any journey.
- **Should reading count toward the memory limit?** 300,000 journeys took 52 MB with a limit of 16 MB,
  before the tour was refused. A real sheet is unlikely to be that long.

### What I tried
- 32,000 generated tours of 1 to 12 cities, against a separate solver written from the rules. Every
  printed line and exit code matched. They had up to 12 spare dates, rest limits, none to all signed,
  conflicting contracts, ties, costs from 0 to 10^15, missing journeys, journeys that just fit, leap
  days, and every kind of answer.
- 734 signed tours of 14 to 32 cities, in 1 GB. None moved a contract, differed between one thread and
  four, or passed the memory limit. Twenty, all of 31 or 32 cities, were refused for memory.
- 7,400 tours of 20 cities on 31 dates, for speed. Most took under 0.1 s. Each that took over ten
  seconds had a hall with at most one free date.
- 2,200 of bench/'s tours of 32 cities on 44 dates, with up to eight signed. Eighteen took longer than
  the "at most" 0.8 s in README.md, and the slowest took 4.6 s.
- Sheets with byte order marks, other line ends and encodings, stray quotes, control characters, odd
  numbers, and years 0 and 9999. Sheets that were cut short, doubled, swapped, linked or piped, and a
  full disk for the output. Each was read as documented, or refused with a reason.
