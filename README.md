# tour

Finds the cheapest dates and order for an orchestra's tour, given the dates that it could play, the
halls' bookings and the cost of each journey. The answer is the exact minimum, by the Held-Karp
method. It also lists the bookings that make the tour dearer, and what moving each one would save.

    $ stet build
    $ tmp/main examples/halls.csv examples/journeys.csv --both-ways --reserve 14
    Date        City         Cost  Hours  Allowed  By
    2027-05-01  Vienna
    2027-05-02  Berlin   8,300.00      9       10  coach
    2027-05-04  Prague   4,400.00    4.5       34  coach
    2027-05-05  Munich   4,750.50      5       10  coach
    2027-05-08  Paris    9,900.00   12.5       58  coach
    Total               27,350.50

    Moving any one of these bookings would make the tour cheaper:
    Date        City    Booking           Total    Saving
    2027-05-04  Vienna  Opera gala    23,600.00  3,750.50
    2027-05-04  Berlin  Recording     25,400.00  1,950.50
    2027-05-02  Vienna  Philharmonic  27,150.50    200.00

    With every hall free, it would cost 23,600.00.

Each row of the itinerary has the journey that arrives for that concert. Each saving is for moving
that booking alone, so they don't add up.

If no booking helps by itself, it lists some that would together. They'd make an impossible tour
possible, for the total that's shown, or bring a possible one down to its cost with every hall free.
Each is needed if you move just the others, but **it needn't be the shortest list there is.**

If a tour is impossible because some cities are in no row of the journeys sheet, it names them.

## Spare dates and rest days
List up to 12 more dates than cities, and it chooses which to play. With `--in-a-row N`, there are
never more than N concerts on consecutive days. Any day with no concert ends a run, even if it's
spent traveling or isn't in the sheet.

    $ tmp/main examples/spare_dates.csv examples/journeys.csv --both-ways --reserve 14 --in-a-row 2
    Date        City               Cost  Hours  Allowed  By
    2027-05-01  Vienna
    2027-05-02  Prague         4,200.00    4.5       10  coach
    2027-05-03  (no concert)
    2027-05-04  Munich         4,750.50      5       34  coach
    2027-05-05  (no concert)
    2027-05-06  Berlin         6,900.00    7.5       34  coach
    2027-05-07  Paris         18,500.00      5       10  air
    Total                     34,350.50

    Moving any one of these bookings would make the tour cheaper:
    Date        City    Booking      Total     Saving
    2027-05-01  Berlin  Ballet   23,600.00  10,750.50
    2027-05-04  Berlin  Ballet   25,400.00   8,950.50
    2027-05-04  Prague  Recital  27,350.50   7,000.00
    2027-05-05  Berlin  Ballet   27,650.50   6,700.00
    2027-05-01  Prague  Recital  27,700.00   6,650.50
    2027-05-01  Paris   Recital  27,700.00   6,650.50

    With every hall free, it would cost 23,600.00.

"Allowed" counts from the previous concert, so skipping a date leaves time for a slower journey. For
each figure below the itinerary, the dates are chosen afresh, within the same limit. So a booking may
be listed although its date is unused.

If no choice of dates keeps the limit, whatever the halls and journeys, it says just that.

## Concerts that you've signed for
Write `ours` in the halls sheet, and the tour always plays that city on that date. The other concerts
are arranged around it as cheaply as they can be. Any number may be ours, with or without spare
dates. Here, Prague is ours on 6 May:

    $ tmp/main examples/signed.csv examples/journeys.csv --both-ways --reserve 14
    Date        City               Cost  Hours  Allowed  By
    2027-05-01  (no concert)
    2027-05-02  Berlin
    2027-05-03  Munich         6,900.00    7.5       10  coach
    2027-05-04  Vienna         5,100.00      5       10  coach
    2027-05-05  (no concert)
    2027-05-06  Prague         4,200.00    4.5       34  coach
    2027-05-07  Paris         19,500.00      5       10  air
    Total                     35,700.00

    Moving any one of these bookings would make the tour cheaper:
    Date        City   Booking      Total    Saving
    2027-05-01  Paris  Recital  29,050.50  6,649.50

    With every hall free, it would cost 23,600.00.

A concert that's ours isn't a booking. It stays where it is for every figure below the itinerary,
even "with every hall free". If moving bookings couldn't make the tour possible, it says:

    No tour fits around the concerts that are ours, even with every hall free.

That's also the answer if a city is ours on two dates, if two cities are ours on one date, or if your
contracts leave no way to keep `--in-a-row`.

The cell has to say just `ours`. One such as `ours?` or `Signed - OURS` is a booking, so that concert
may be moved. Each booking that has `ours` in it, in any case and with no letter just before or after,
gets a line on standard error, even if the tour is impossible or refused:

    tour: warning: Prague on 2027-05-06 says "ours (signed)", which is read as a booking

**Other slips, such as `our` or `signed`, get no warning.**

## Input
Both files are CSV, with commas, in UTF-8.

- **[Halls](examples/halls.csv)** has a column for each date, in order, and a row for each city.
  There must be as many dates as cities, or up to 12 more. A cell says `free` or `ours`, in any case,
  or else names the booking.
  **Any other text is a booking,** even `yes`, `available`, `ours?` or a misspelled `fre`.
- **[Journeys](examples/journeys.csv)** has the columns `from`, `to`, `cost` and `hours`, and
  optionally `by`. A row goes one way, and a journey that isn't listed can't be made. If two cities
  have several, the tour takes the cheapest that arrives in time.

| Option | Effect |
|-|-|
| `--both-ways` | Each journey can also be made in reverse, for the same cost and time. |
| `--reserve HOURS` | A journey may take 24 hours for each day between its concerts, less this many for playing and rest. The default is 0. |
| `--in-a-row N` | Play at most N concerts on consecutive days. N is a whole number from 1. The default is no limit. |
| `-j N`, `--threads N` | Use at most N threads. The default is one for each core. |

Ties go by the first date on which two tours differ. A concert beats no concert, and of two cities,
the one that's higher in the halls sheet wins.

It exits with 0 if there's a tour, 1 if it's impossible, 2 for bad input, 3 if output was lost, and
4 if its search needs more memory than there is. A closed pipe ends it quietly, with 141.

## Size and speed
Held-Karp's table has a cell for each city and each subset of the others, but few of them can be
part of the cheapest tour. So the search works out a lower bound for the rest of the tour from each
cell, and keeps only the cells that could still matter. The answer is still exact.
[src/pruned.stet](src/pruned.stet) is the place to start reading.

These are typical of the tours in `bench/european_tours.py`, on four cores of an Intel Xeon. A tour
whose cities lie in tight clusters can take fifty times as long.

| Cities | Time | On one thread | Memory | With the full table |
|-:|-:|-:|-:|-:|
| 20 | 2.6 ms | 2.6 ms | 3 MB | 0.06 s, 50 MB |
| 26 | 4 ms | 5 ms | 4 MB | 5 s, 3.6 GB |

Those of 32 cities take about three times as long as those of 26. Of 600 with 29 to 32 cities, none
took over 100 MB.

The full table is used when the bounds don't rule out enough, as when very many orders tie, or the
tour is impossible but moving one booking would allow very many. It's also used for fewer than 9
cities. Its cells take 4 bytes, or 8 if the dearest journeys that might be taken on each leg come to
over 21 million. That's 15 GB for 28 cities.

With spare dates, each concert has cells for each date that it could be on, and for how many could
follow it without a rest ([src/nights.stet](src/nights.stet)). These are the median and the slowest
of 20 such European tours, on consecutive days, with a third of the halls booked. None took over
70 MB.

| Cities | Dates | No limit | `--in-a-row 3` | `--in-a-row 6` |
|-:|-:|-:|-:|-:|
| 20 | 31 | 0.03 s, 0.1 s | 0.03 s, 0.05 s | 0.1 s, 0.4 s |
| 26 | 38 | 0.07 s, 0.3 s | 0.05 s, 0.15 s | 0.2 s, 1.1 s |
| 32 | 44 | 0.2 s, 0.9 s | 0.1 s, 0.2 s | 0.8 s, 1.8 s |

So an ordinary tour is practical at any size. One with nearly nine halls in ten booked can take
seconds, or half a minute and more with a limit of 6 or 10, and at 32 cities may be refused in 4 GB.
A tour that needs the full table is practical to about 20 cities. On 31 dates, that takes 4 to 5 s
and up to 0.8 GB with `--in-a-row 3` or no limit. One whose orders all tie took 27 s and 2.4 GB with
a limit of 6, and was refused in 4 GB with a limit of 10.

Concerts that are ours leave fewer choices, and usually make the search shorter. With from one to all
of them signed for, such tours took at most 0.3 s at 20 cities on 31 dates, and 0.8 s at 32 on 44.
But they can make a tour need the full table, as when one has the only date on which another city's
hall is free. With up to ten signed for, that took 1 to 3 s at 20 cities with `--in-a-row 3` or no
limit. With a limit of 10 it can take minutes, and be refused in 4 GB.

Every tour is tried. If its full table wouldn't fit, the search goes on with the cells that it can't
rule out, and the tour is refused only if those outgrow the memory. Filling 4 GB can take half a
minute. A refusal has no part of an answer, even if it was only the savings that didn't fit.

## How sure the answer is
All of this holds with or without spare dates, `--in-a-row` and concerts that are ours, and whichever
table finds the answer.

**Checked on every run,** by a check that's proved to pass only an itinerary that keeps these rules:
- It plays each city once, on a date when its hall is free or ours, with at most one concert on a
  date.
- It never has more concerts in a row than the limit.
- It plays every concert that's ours, in its city and on its date.
- Each journey fits the time between the two concerts that are played.

**Proved,** where a tour is any choice of dates and order that keeps those rules:
- Each journey is the cheapest listed one that fits. Of those that cost the same, it's the quickest,
  and then the first listed. The total is the sum of the journeys.
- No tour costs less than the itinerary, and a tie goes by the first date on which two tours differ,
  as described under Input. That leaves only one right itinerary, so threads can't change it.
- You're told that the tour is impossible only if it is. "These dates can't hold…" is the reason
  exactly when no choice of dates would keep the limit, even with nothing signed.
- Every booking that would make the tour cheaper, or possible, if it alone were moved is listed once,
  with exactly the minimum that moving it gives. No other is in that list. It goes by total, then by
  date, then by city.
- The cost with every hall free is the minimum too.
- Bookings are listed together exactly when none helps alone, and freeing every hall would. The total
  that's promised is the minimum with just those moved. If any one of them stays, the tour is still
  impossible, or for a possible tour, costs more than that.
- No total that's promised for moving bookings depends on breaking the limit, or on moving or
  dropping a concert that's ours.
- A tour that's refused for memory prints nothing on standard output.

Those rest on proofs that no lower bound is too high, that the search's fares are the journeys'
costs, that its tolls change no tour's total, that subsets are numbered with no gaps or repeats, and
that the threads' ranges cover each layer. To see just what's claimed, start at
`Solution.is_right_for` in [src/search.stet](src/search.stet), and read the definitions that it leads
to in itinerary.stet, answers.stet, together.stet, rivals.stet, nights.stet and tour.stet. You can
skip src/proofs/.

**Where the proofs stop:** they start with the tour as it was read, and end with the answer that's
put into words. They're about runs that give an answer, and don't rule out a crash or a wrong refusal,
or say how long a run takes. They take Stet's word that work on threads gives what a plain loop would.

The proofs rely on the check of the itinerary, and on a few more that each run makes: the journeys
add up to the table's minimum, pricing the bookings finds that minimum again, and the full table's
layers agree along the order. A run that failed one would crash without an answer. That they always
pass is only tested.

**Only tested:**
- Reading the sheets and the options, and making a tour of them. That includes telling which cells
  are ours or get a warning, and passing on `--in-a-row`, `--reserve` and `--both-ways`.
- Putting the answer into words, which includes subtracting two totals for a saving, and naming the
  cities that have no journeys.
- Which list of bookings is chosen when they matter only together, and its order.
- The limit on threads, the exit codes' numbers, and when a tour is refused for memory.

That a search stays within the memory is only measured, by slow/peak_memory.py. The memory for
reading the sheets isn't limited.

The printed rows are compared with trying every order for up to 6 cities, and each table's answer
for up to 7. The two tables are compared for 8 to 13 cities and one tour of 26, and the bounds are
tried on up to 32. At 20 cities, the itinerary is compared with a separate plain program, and each
saving with a run that frees that booking. At 20, 26 and 32, the whole output is compared across 1
to 16 real threads.

With spare dates, the printed rows and each table's answer are compared with trying every choice of
dates and order for up to 5 cities, and the two tables with each other for 8 and 9. At 11 cities, the
itinerary is compared with a plain program that goes day by day. At 32 cities on 44 dates, some
savings and a list of bookings are compared with runs that free them, and the whole output across 1
to 16 real threads.

With concerts that are ours, the same comparisons are made for up to 5 cities, and between the tables
for 9 to 12. At 20 cities on 31 dates, with 1 to 20 of them, the itinerary is compared with a run in
which those halls are booked on every other date. At 32 on 44, some savings are compared with runs
that free them, and the whole output across 1 to 16 real threads.
