# tour

Finds the cheapest order for an orchestra's tour, given its concert dates, the halls' bookings and
the cost of each journey. The answer is the exact minimum, by the Held-Karp method. It also lists
the bookings that make the tour dearer, and what moving each one would save.

    $ stet build
    $ tmp/main examples/halls.csv examples/journeys.csv --both-ways --reserve 14
    Date        City         Cost  Hours  Allowed  By
    2027-05-01  Vienna
    2027-05-02  Berlin   8,300.00      9       10  coach
    2027-05-04  Prague   4,400.00    4.5       34  coach
    2027-05-05  Munich   4,750.50      5       10  coach
    2027-05-08  Paris    9,900.00   12.5       58  coach
    Total               27,350.50

    Moving any one of these bookings would make the tour cheaper:
    Date        City    Booking           Total    Saving
    2027-05-04  Vienna  Opera gala    23,600.00  3,750.50
    2027-05-04  Berlin  Recording     25,400.00  1,950.50
    2027-05-02  Vienna  Philharmonic  27,150.50    200.00

    With every hall free, it would cost 23,600.00.

Each row of the itinerary has the journey that arrives for that concert. Each saving is for moving
that booking alone, so they don't add up.

## Input
Both files are CSV, with commas, in UTF-8.

- **[Halls](examples/halls.csv)** has a column for each concert date, in order, and a row for each
  city. There must be as many dates as cities. A cell says `free`, or else names the booking.
- **[Journeys](examples/journeys.csv)** has the columns `from`, `to`, `cost` and `hours`, and
  optionally `by`. A row goes one way, and a journey that isn't listed can't be made. If two cities
  have several, the tour takes the cheapest that arrives in time.

| Option | Effect |
|-|-|
| `--both-ways` | Each journey can also be made in reverse, for the same cost and time. |
| `--reserve HOURS` | A journey may take 24 hours for each day between its concerts, less this many for playing and rest. The default is 0. |
| `-j N`, `--threads N` | Use at most N threads. The default is one for each core. |

Of tours that tie, it prints the one whose city is higher in the halls sheet, on the first date where
they differ.

It exits with 0 if there's a tour, 1 if it's impossible, 2 for bad input, 3 if output was lost, and
4 if the tour is too large for the machine's memory.

## Size and speed
The table has one 4-byte cell for each city and each subset of the others. Cells take 8 bytes if
the dearest journey, taken on every leg, would come to over 21 million. On four cores of an AMD EPYC:

| Cities | Time | Memory |
|-:|-:|-:|
| 20 | 0.04 s (0.12 s on one thread) | 50 MB |
| 24 | 0.6 s | 0.8 GB |
| 28 | 16 s | 15 GB |

## How sure the answer is
**Proved:** the time allowed for a journey follows the rule above. The journey chosen between two
cities is the cheapest listed one that fits, and none is chosen only if none fits.

**Checked on every run:** the itinerary plays each city once, on a date when its hall is free, with
journeys that fit and a total that's their sum. That check is proved to pass nothing else. The
minimum is also worked out from each end of the tour, and both have to equal that total.

**Only tested:** that no tour is cheaper, that "impossible" is right, the tie rule, and the bookings
and their savings. These are compared with trying every order for up to 7 cities. At 20 cities, the
itinerary is compared with a separate plain program, each saving with a run that frees that booking,
and the whole output across 1 to 16 threads. Reading the sheets and printing are only tested too.
