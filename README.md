# tour

Finds the cheapest dates and order for an orchestra's tour, given the dates that it could play, the
halls' bookings and the cost of each journey. The answer is the exact minimum, by the Held-Karp
method. It also lists the bookings that make the tour dearer, and what moving each one would save.

    $ stet build
    $ tmp/main examples/halls.csv examples/journeys.csv --both-ways --reserve 14
    Date        City         Cost  Hours  Allowed  By
    2027-05-01  Vienna
    2027-05-02  Berlin   8,300.00      9       10  coach
    2027-05-04  Prague   4,400.00    4.5       34  coach
    2027-05-05  Munich   4,750.50      5       10  coach
    2027-05-08  Paris    9,900.00   12.5       58  coach
    Total               27,350.50

    Moving any one of these bookings would make the tour cheaper:
    Date        City    Booking           Total    Saving
    2027-05-04  Vienna  Opera gala    23,600.00  3,750.50
    2027-05-04  Berlin  Recording     25,400.00  1,950.50
    2027-05-02  Vienna  Philharmonic  27,150.50    200.00

    With every hall free, it would cost 23,600.00.

Each row of the itinerary has the journey that arrives for that concert. Each saving is for moving
that booking alone, so they don't add up.

If no booking helps by itself, it lists some that would together. They'd make an impossible tour
possible, for the total that's shown, or bring a possible one down to its cost with every hall free.
Each is needed if you move just the others, but **it needn't be the shortest list there is.**

If a tour is impossible because some cities are in no row of the journeys sheet, it names them.

## Spare dates and rest days
List up to 12 more dates than cities, and it chooses which to play. With `--in-a-row N`, there are
never more than N concerts on consecutive days. Any day with no concert ends a run, even if it's
spent traveling or isn't in the sheet.

    $ tmp/main examples/spare_dates.csv examples/journeys.csv --both-ways --reserve 14 --in-a-row 2
    Date        City               Cost  Hours  Allowed  By
    2027-05-01  Vienna
    2027-05-02  Prague         4,200.00    4.5       10  coach
    2027-05-03  (no concert)
    2027-05-04  Munich         4,750.50      5       34  coach
    2027-05-05  (no concert)
    2027-05-06  Berlin         6,900.00    7.5       34  coach
    2027-05-07  Paris         18,500.00      5       10  air
    Total                     34,350.50

    Moving any one of these bookings would make the tour cheaper:
    Date        City    Booking      Total     Saving
    2027-05-01  Berlin  Ballet   23,600.00  10,750.50
    2027-05-04  Berlin  Ballet   25,400.00   8,950.50
    2027-05-04  Prague  Recital  27,350.50   7,000.00
    2027-05-05  Berlin  Ballet   27,650.50   6,700.00
    2027-05-01  Prague  Recital  27,700.00   6,650.50
    2027-05-01  Paris   Recital  27,700.00   6,650.50

    With every hall free, it would cost 23,600.00.

"Allowed" counts from the previous concert, so skipping a date leaves time for a slower journey. For
each figure below the itinerary, the dates are chosen afresh, within the same limit. So a booking may
be listed although its date is unused.

If no choice of dates keeps the limit, whatever the halls and journeys, it says just that.

## Concerts that you've signed for
Write `ours` in the halls sheet, and the tour always plays that city on that date. The other concerts
are arranged around it as cheaply as they can be. Any number may be ours, with or without spare
dates. Here, Prague is ours on 6 May:

    $ tmp/main examples/signed.csv examples/journeys.csv --both-ways --reserve 14
    Date        City               Cost  Hours  Allowed  By
    2027-05-01  (no concert)
    2027-05-02  Berlin
    2027-05-03  Munich         6,900.00    7.5       10  coach
    2027-05-04  Vienna         5,100.00      5       10  coach
    2027-05-05  (no concert)
    2027-05-06  Prague         4,200.00    4.5       34  coach
    2027-05-07  Paris         19,500.00      5       10  air
    Total                     35,700.00

    Moving any one of these bookings would make the tour cheaper:
    Date        City   Booking      Total    Saving
    2027-05-01  Paris  Recital  29,050.50  6,649.50

    With every hall free, it would cost 23,600.00.

A concert that's ours isn't a booking. It stays where it is for every figure below the itinerary,
even "with every hall free". If moving bookings couldn't make the tour possible, it says:

    No tour fits around the concerts that are ours, even with every hall free.

That's also the answer if a city is ours on two dates, if two cities are ours on one date, or if your
contracts leave no way to keep `--in-a-row`.

The cell has to say just `ours`. One such as `ours?` or `Signed - OURS` is a booking, so that concert
may be moved. Each booking that has `ours` in it, in any case and with no letter just before or after,
gets a line on standard error, even if the tour is impossible or refused:

    tour: warning: Prague on 2027-05-06 says "ours (signed)", which is read as a booking

**Other slips, such as `our` or `signed`, get no warning.**

## Input
Both files are CSV, with commas, in UTF-8.

- **[Halls](examples/halls.csv)** has a column for each date, in order, and a row for each city.
  There may be up to 32 cities, and there must be as many dates, or up to 12 more. A cell says `free`
  or `ours`, in any case, or else names the booking.
  **Any other text is a booking,** even `yes`, `available`, `ours?` or a misspelled `fre`.
- **[Journeys](examples/journeys.csv)** has the columns `from`, `to`, `cost` and `hours`, and
  optionally `by`. A row goes one way, and a journey that isn't listed can't be made. If two cities
  have several, the tour takes the cheapest that arrives in time.

| Option | Effect |
|-|-|
| `--both-ways` | Each journey can also be made in reverse, for the same cost and time. |
| `--reserve HOURS` | A journey may take 24 hours for each day between its concerts, less this many for playing and rest. The default is 0. |
| `--in-a-row N` | Play at most N concerts on consecutive days. N is a whole number from 1. The default is no limit. |
| `-j N`, `--threads N` | Use at most N threads. The default is one for each core. |

Ties go by the first date on which two tours differ. A concert beats no concert, and of two cities,
the one that's higher in the halls sheet wins.

It exits with 0 if there's a tour, 1 if it's impossible, 2 for bad input, 3 if output was lost, and
4 if its search needs more memory than there is. A closed pipe ends it quietly, with 141.

## Size and speed
Held-Karp's table has a cell for each city and each subset of the others, but few of them can be
part of the cheapest tour. So the search works out a lower bound for the rest of the tour from each
cell, and keeps only the cells that could still matter. The answer is still exact.
[src/pruned.stet](src/pruned.stet) is the place to start reading.

These are typical of the tours in `bench/european_tours.py`, on four cores of an Intel Xeon.

| Cities | Time | On one thread | Memory | With the full table |
|-:|-:|-:|-:|-:|
| 20 | 2.6 ms | 2.6 ms | 3 MB | 0.06 s, 50 MB |
| 26 | 4 ms | 5 ms | 4 MB | 5 s, 3.6 GB |

Those of 32 cities take about three times as long as those of 26. Of 600 with 29 to 32 cities, none
took over 100 MB.

The full table is used when the bounds don't rule out enough, as when very many orders tie. It's also
used for fewer than 9 cities. Its cells take 4 bytes, or 8 if the dearest journeys that might be
taken on each leg come to over 21 million. That's 15 GB for 28 cities.

With spare dates, each concert has cells for each date that it could be on, and for how many could
follow it without a rest ([src/nights.stet](src/nights.stet)). These are the median and the slowest
of 20 such European tours, on consecutive days, with a third of the halls booked. None took over
70 MB.

| Cities | Dates | No limit | `--in-a-row 3` | `--in-a-row 6` |
|-:|-:|-:|-:|-:|
| 20 | 31 | 0.03 s, 0.1 s | 0.03 s, 0.05 s | 0.1 s, 0.4 s |
| 26 | 38 | 0.07 s, 0.3 s | 0.05 s, 0.15 s | 0.2 s, 1.1 s |
| 32 | 44 | 0.2 s, 0.9 s | 0.1 s, 0.2 s | 0.8 s, 1.8 s |

Concerts that are ours leave fewer choices, and usually make the search shorter. With from one to all
of them signed for, such tours took at most 0.3 s at 20 cities on 31 dates. At 32 on 44, nearly all
took under a second, and the slowest of 2,200 took 4.6 s.

One awkward city or date makes a tour take longer, since its bookings are priced a few at a time.
These are the median and the slowest of 40 such tours in 4 GB, with no limit or one of up to 10.

| The tour has | 24 to 32 cities, no spare dates | 20 cities on 31 dates |
|-|-:|-:|
| one city overseas | 0.04 s, 0.1 s | 0.2 s, 2.2 s |
| a hall that's never free | 0.05 s, 0.2 s | 0.6 s, 1.1 s |
| a contract on another hall's only date | 0.07 s, 0.3 s | 0.8 s, 1.6 s |
| two contracts around a hall's only date | 0.07 s, 0.1 s | 0.2 s, 2.4 s |
| one date too many on which every hall is shut | 0.07 s, 0.3 s | 0.6 s, 5.6 s |
| two or three halls with too few dates between them | 0.1 s, 1.2 s | 1.4 s, 4.9 s |

### What can still be slow or refused
No size of tour is sure to be quick. These are the kinds that are known not to be:
- **Very many orders tie, or nearly do,** as with flat fares or only a few prices. That takes the
  full table, which fits in 4 GB up to 26 cities, and then takes up to ten seconds. On 31 dates, it's
  practical to about 20 cities: 4 to 5 s and up to 0.8 GB with `--in-a-row 3` or no limit, and 27 s
  and 2.4 GB with a limit of 6. With a limit of 10, it's refused in 4 GB.
- **The cities lie in clusters that are far apart,** as with several in America and the rest in
  Europe. From about 26 cities, some such tours take ten seconds or more, and may be refused.
- **Most halls are booked, or several have only a date or two.** At 26 to 32 cities with spare dates,
  that can take half a minute and more, and may be refused in 4 GB. Even 20 cities on 31 dates can
  take over twenty seconds, if four or more halls have too few dates between them.
- **An awkward city or date, in a tour of 26 to 32 cities with a dozen spare dates.** Most take a few
  seconds, but with a long limit such as 10, some take twenty or more.
- **A journey that has to be taken costs many thousand times the usual fare,** as a stand-in price
  might. The bounds then can't tell the other fares apart, so it's as if they tied.

### Memory
Every tour is tried. If its full table wouldn't fit, the search goes on with the cells that it can't
rule out, and the tour is refused only if those outgrow the memory. That can take minutes. A refusal
has no part of an answer, even if it was only the savings that didn't fit.

It may use most of the machine's memory, or its container's. To allow less, set `STET_MEMORY`:

    $ STET_MEMORY=4G tmp/main halls.csv journeys.csv

The limit doesn't cover reading the sheets. **A lower limit can be faster.** If there's room for the
full table, a search that's ruling out too little turns to that early, when going on might have been
quicker. One tour of 26 cities with six different fares took 2.5 s in 20 GB, and 0.2 s in 700 MB. But
most such tours were refused in 700 MB. A limit never changes an answer.

## How sure the answer is
All of this holds with or without spare dates, `--in-a-row` and concerts that are ours, and whichever
table finds the answer.

**Checked on every run,** by a check that's proved to pass only an itinerary that keeps these rules:
- It plays each city once, on a date when its hall is free or ours, with at most one concert on a
  date.
- It never has more concerts in a row than the limit.
- It plays every concert that's ours, in its city and on its date.
- Each journey fits the time between the two concerts that are played.

**Proved,** where a tour is any choice of dates and order that keeps those rules:
- Each journey is the cheapest listed one that fits. Of those that cost the same, it's the quickest,
  and then the first listed. The total is the sum of the journeys.
- No tour costs less than the itinerary, and a tie goes by the first date on which two tours differ,
  as described under Input. That leaves only one right itinerary, so threads can't change it.
- You're told that the tour is impossible only if it is. "These dates can't hold…" is the reason
  exactly when no choice of dates would keep the limit, even with nothing signed.
- Every booking that would make the tour cheaper, or possible, if it alone were moved is listed once,
  with exactly the minimum that moving it gives. No other is in that list. It goes by total, then by
  date, then by city.
- The cost with every hall free is the minimum too.
- Bookings are listed together exactly when none helps alone, and freeing every hall would. The total
  that's promised is the minimum with just those moved. If any one of them stays, the tour is still
  impossible, or for a possible tour, costs more than that.
- No total that's promised for moving bookings depends on breaking the limit, or on moving or
  dropping a concert that's ours.
- A tour that's refused for memory prints nothing on standard output.

Those rest on proofs that no lower bound is too high, that the search's fares are the journeys'
costs, that its tolls change no tour's total, that subsets are numbered with no gaps or repeats, and
that the threads' ranges cover each layer. To see just what's claimed, start at
`Solution.is_right_for` in [src/search.stet](src/search.stet), and read the definitions that it leads
to in itinerary.stet, answers.stet, together.stet, rivals.stet, nights.stet and tour.stet. You can
skip src/proofs/.

**Where the proofs stop:** they start with the tour as it was read, and end with the answer that's
put into words. They're about runs that give an answer, and don't rule out a crash or a wrong refusal,
or say how long a run takes. They take Stet's word that work on threads gives what a plain loop would.

The proofs rely on the check of the itinerary, and on a few more that each run makes: the journeys
add up to the table's minimum, pricing the bookings finds that minimum again, and the full table's
layers agree along the order. A run that failed one would crash without an answer. That they always
pass is only tested.

**Only tested:**
- Reading the sheets and the options, and making a tour of them. That includes telling which cells
  are ours or get a warning, and passing on `--in-a-row`, `--reserve` and `--both-ways`.
- Putting the answer into words, which includes subtracting two totals for a saving, and naming the
  cities that have no journeys.
- Which list of bookings is chosen when they matter only together, and its order.
- The limit on threads, the exit codes' numbers, and when a tour is refused for memory.

That a search stays within the memory is only measured, by slow/peak_memory.py.

The printed rows are compared with trying every order for up to 6 cities, and each table's answer
for up to 7. The two tables are compared for 8 to 13 cities and one tour of 26, and the bounds are
tried on up to 32. At 20 cities, the itinerary is compared with a separate plain program, and each
saving with a run that frees that booking. At 20, 26 and 32, the whole output is compared across 1
to 16 real threads.

With spare dates, the printed rows and each table's answer are compared with trying every choice of
dates and order for up to 5 cities, and the two tables with each other for 8 and 9. At 11 cities, the
itinerary is compared with a plain program that goes day by day. At 32 cities on 44 dates, some
savings and a list of bookings are compared with runs that free them, and the whole output across 1
to 16 real threads.

With concerts that are ours, the same comparisons are made for up to 5 cities, and between the tables
for 9 to 12. At 20 cities on 31 dates, with 1 to 20 of them, the itinerary is compared with a run in
which those halls are booked on every other date. At 32 on 44, some savings are compared with runs
that free them, and the whole output across 1 to 16 real threads.

With one awkward city or date, the two tables are compared for 9 cities. Pricing the bookings a few
at a time is compared with trying every order for up to 7. At 30 cities on 30 dates and 20 on 31,
test/obstacles.py holds such tours to ten seconds in 4 GB, and compares some of their totals with
runs that free the booking.
