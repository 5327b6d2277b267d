# Reviews

## 2027-01-08, of 553ac2d
I found no wrong answer and no crash. Signing one or two concerts can make a tour far too slow.

### Bugs
Each starts from test/month_of_may (20 cities on 31 dates), with the changes given to a copy of its
halls sheet. Times are on four idle cores.

    STET_MEMORY=4G tmp/main halls.csv test/month_of_may/journeys.csv --both-ways --reserve 16 --in-a-row 10

The ticket wants an ordinary tour of this size to get its whole answer within ten seconds, "however
many of its concerts are ours". I count these as ordinary: each differs from the project's own month
only in its contracts, and in one hall that offers a single date.

**1. A possible tour with two signed concerts takes a minute.**
- Input: Paris is `free` on 16 May and `Opera` on every other date. Budapest is `ours` on 14 May, and
  Berlin on 17 May.
- Right answer: the itinerary at 123,904.08, and its 28 savings, within ten seconds.
- It printed that after 57 s, and after 60 s on a second run. With 24 GB it took 23 s. With
  `--in-a-row 6`, a day off each week, it took 11 to 12 s in either memory, and with 7 it took 14 s.
  Limits of 3 and 5 were in time, at 3 s and 9 s.
- Without the two contracts, it takes 0.1 s. With Paris `ours` on 16 May too, it reaches the same
  total in 0.2 s.

**2. When a contract takes another hall's only date, the tour is refused after more than a minute.**
- Input: Vienna is `free` on 13 May and `Opera` on every other date. Paris is `ours` on 13 May.
- Right answer: "The tour is impossible.", Vienna's 30 bookings with their totals (the least is
  91,916.05), and exit 1, within ten seconds.
- After 73 s it said "these 20 cities need more memory than there is room for", with exit 4. So the
  manager isn't even told that the tour is impossible. With 24 GB it answered in 20 s. Limits of 6 and
  7 took 11 s and 13 s in 4 GB.
- README.md warns of this one, but the ticket makes no exception for it.

### For the owner to decide
These do what README.md or NOTES.md says, but could hurt.
- **Should a near miss for `ours` get a warning?** In examples/signed.csv, write `ours (signed)`, or
  `ours` followed by an invisible U+200B. Prague moves from 6 May to 3 May, with exit 0 and "No booking
  constrains the tour". The cell appears nowhere in the answer, and the itinerary doesn't mark signed
  concerts, so nothing shows that a contract was missed.
- **Should "No tour fits around…" say more?** It's the same line for a city that's `ours` twice, which
  it doesn't name, and for a tour that the contracts aren't to blame for, such as one whose
  `--reserve` leaves no time for any journey.
- **Should reading count toward the memory limit?** 300,000 journeys took 52 MB with a limit of 16 MB,
  before the tour was refused. A real sheet is unlikely to be that long.

### What I tried
- 32,000 generated tours of 1 to 12 cities, against a separate solver written from the rules. Every
  printed line and exit code matched. They had up to 12 spare dates, rest limits, none to all signed,
  conflicting contracts, ties, costs from 0 to 10^15, missing journeys, journeys that just fit, leap
  days, and every kind of answer.
- 734 signed tours of 14 to 32 cities, in 1 GB. None moved a contract, differed between one thread and
  four, or passed the memory limit. Twenty, all of 31 or 32 cities, were refused for memory.
- 7,400 tours of 20 cities on 31 dates, for speed. Most took under 0.1 s. Each that took over ten
  seconds had a hall with at most one free date.
- 2,200 of bench/'s tours of 32 cities on 44 dates, with up to eight signed. Eighteen took longer than
  the "at most" 0.8 s in README.md, and the slowest took 4.6 s.
- Sheets with byte order marks, other line ends and encodings, stray quotes, control characters, odd
  numbers, and years 0 and 9999. Sheets that were cut short, doubled, swapped, linked or piped, and a
  full disk for the output. Each was read as documented, or refused with a reason.

## 2027-01-08, a second review, of afff7cd
I found no wrong answer and no crash. One distant city can get a possible tour refused, or make it far
too slow. The program hasn't changed since the review above, so its two bugs are still open. Unlike
those, these need no hall that's short of free dates.

### Bugs
Times are on four idle cores, with 24 GB unless `STET_MEMORY` is given. Each tour is European but for
New York, which is a 12-hour flight from every other city, at 61,000. That's about what bench/ would
charge for the distance.

**1. A possible tour of 30 cities is refused for memory, after nearly a minute.**
- Input: the first of bench/'s tours of 30 cities on 30 dates, with New York for Ljubljana. Its hall is
  free on 21 dates, but not on the first or the last. Nothing is signed. From tmp/:

      (sed '/^def timed/,$d' ../bench/european_tours.py; echo 'write_runs(30, 0, 1)') | python3
      sed 's/Ljubljana/New York/' halls0.csv > halls.csv
      sed -i -E '/Ljubljana/{s//New York/; s/^([^,]*,[^,]*),.*/\1,61000,12,flight/}' journeys.csv
      ./main halls.csv journeys.csv --reserve 16

- Right answer: the itinerary at 265,917.10, with New York on 11 June, and its savings. That's the
  least of 21 runs with New York `ours` on each of its free dates, which take under a second in all.
  Freeing its hall on 27 June gives 214,524.83 in 0.03 s, and that's just what the manager needs to hear.
- It said "these 30 cities need more memory than there is room for", with exit 4, after 51 to 55 s. In
  4 GB it said so after 3 s, as did the build from before this ticket.
- README.md says that "an ordinary tour is practical at any size", and none of its warnings is for a
  tour like this. Of 40 such sets of bookings, 3 were refused, in 4 GB and in 24. At 26 cities, with New
  York for Athens, 15 of 40 took 9 to 15 s in 4 GB. README.md gives 4 ms, or fifty times that for tight
  clusters.

**2. A month with two signed concerts takes twice the ticket's ten seconds, or more.**
- Input: test/month_of_may, with Luxembourg's row named New York, and its journeys replaced by one such
  flight from each other city. Prague is `ours` on 3 May, and Lyon on 31 May.

      STET_MEMORY=4G tmp/main halls.csv journeys.csv --both-ways --reserve 16 --in-a-row 6

- Right answer: the itinerary at 205,414.14, and its one saving of 50,890.20, within ten seconds. The
  ticket asks that of an ordinary tour of 20 cities on 31 days, and I count one overseas concert as
  ordinary.
- It printed that after 20 to 26 s, in either memory. With limits of 5, 7 and 10 it took 16, 28 and
  46 s. With 3 or none it was in time, at 5 and 6 s. Without the two contracts, it takes 0.1 s.
- A dearer flight needs no contract. With Sydney for Vienna, at 150,000 and 24 hours, it took 12 s to
  print an itinerary that no booking constrains.

### For the owner to decide
These do what README.md or NOTES.md says, but could hurt.
- **Should more memory make a run slower?** Take bench/'s first tour of 28 cities, sign the first ten
  concerts of its itinerary, and book Athens on every date. With `STET_MEMORY=1G`, the answer takes
  1.4 s and 0.5 GB. Left to itself, the program takes 33 s and 15 GB for the same answer, or 87 s
  against 3 s on one thread. Ten of 709 varied tours of 22 to 28 cities were over three times slower in
  18 GB than in 1. Neither README.md nor `--help` mentions `STET_MEMORY`.
- **Should a refusal say what it does know?** One hall that's booked on every date got each of four
  tours of 30 cities refused in 4 GB, and so did one date that's booked in every hall, with none spare.
  Such a tour is plainly impossible, but the manager is only told about memory.

### What I tried
- 4,000 tours of 9 to 32 cities in 128 MB, made to strain the arithmetic: costs up to 10^15 beside
  tiny ones, totals at the edge of 4-byte cells, gaps of years, long limits, sparse journeys and
  conflicting contracts. None crashed. About 400 were refused, and I stopped five after 20 s.
- 3,000 of those again, backward in time and with the cities shuffled. The totals, the savings and the
  cost with every hall free all matched.
- 1,400 tours of 20 and 30 cities in shapes that bench/ doesn't make: booked weekends, holidays and
  festivals, short windows, coaches only, flat fares, 999,999 as a stand-in price, forgotten cities,
  and one or several cities overseas. At 20 cities, each that took over ten seconds had an overseas
  city or the stand-in price.
- bench/ against the build from before this ticket. Unsigned tours gave the same answers, as fast.
- Ditto marks in both sheets, other line ends, exponents and signs in numbers, other ways to
  write a date, and repeated or extreme options. Each was read sensibly, or refused with a reason.
