# tour

This command plans an orchestra's tour. You give it two spreadsheets: the dates on which each city's
hall is free, and the cost and time of each journey. It prints the cheapest dates and order for
playing every city once, or tells you that the tour is impossible. The total is the exact minimum. It
also lists the bookings that make the tour dearer, and what moving each one would save.

## Planning a tour
Build it and run it from the top of this project. Here, each journey can be made in either direction,
and 14 hours between concerts are kept for playing and rest.

    $ stet build
    $ tmp/main examples/halls.csv examples/journeys.csv --both-ways --reserve 14
    Date        City         Cost  Hours  Allowed  By
    2027-05-01  Vienna
    2027-05-02  Berlin   8,300.00      9       10  coach
    2027-05-04  Prague   4,400.00    4.5       34  coach
    2027-05-05  Munich   4,750.50      5       10  coach
    2027-05-08  Paris    9,900.00   12.5       58  coach
    Total               27,350.50

    Moving any one of these bookings would make the tour cheaper:
    Date        City    Booking           Total    Saving
    2027-05-04  Vienna  Opera gala    23,600.00  3,750.50
    2027-05-04  Berlin  Recording     25,400.00  1,950.50
    2027-05-02  Vienna  Philharmonic  27,150.50    200.00

    With every hall free, it would cost 23,600.00.

Each row of the itinerary has the journey that arrives for that concert. Each saving is for moving
that booking alone, so they don't add up.

If no booking helps by itself, it lists some that would together. They'd make an impossible tour
possible, for the total that's shown, or bring a possible one down to its cost with every hall free.
Each is needed if you move just the others, but **it needn't be the shortest list there is.**

If a tour is impossible even with every hall free, it gives a reason, such as that a city is in no row
of the journeys sheet.

### The sheets
Both files are CSV, with commas, in UTF-8.

- **[Halls](examples/halls.csv)** has a column for each date, in order, and a row for each city.
  There may be up to 32 cities, and there must be as many dates, or up to 12 more. A cell says `free`
  or `ours`, in any case, or else names the booking. **Any other text is a booking,** even `yes`,
  `available` or a misspelled `fre`.
- **[Journeys](examples/journeys.csv)** has the columns `from`, `to`, `cost` and `hours`, and
  optionally `by`. A row goes one way, and a journey that isn't listed can't be made. If two cities
  have several, the tour takes the cheapest that arrives in time.

### Options and exit codes
| Option | Effect |
|-|-|
| `--both-ways` | Each journey can also be made in reverse, for the same cost and time. |
| `--reserve HOURS` | A journey may take 24 hours for each day between its concerts, less this many for playing and rest. The default is 0. |
| `--in-a-row N` | Play at most N concerts on consecutive days. N is a whole number from 1. The default is no limit. |
| `-j N`, `--threads N` | Use at most N threads. The default is one for each core. |

It exits with 0 if there's a tour, 1 if it's impossible, 2 for bad input, 3 if output was lost, and
4 if its search needs more memory than there is. A closed pipe ends it quietly, with 141.

### Spare dates and rest days
If you list more dates than cities, it chooses which to play, and marks the others "(no concert)".
Any day with no concert ends a run, even if it's spent traveling or isn't in the sheet.

    $ tmp/main examples/spare_dates.csv examples/journeys.csv --both-ways --reserve 14 --in-a-row 2

"Allowed" counts from the previous concert, so skipping a date leaves time for a slower journey. For
each figure below the itinerary, the dates are chosen afresh, within the same limit. So a booking may
be listed although its date is unused.

Ties go by the first date on which two tours differ. A concert beats no concert, and of two cities,
the one that's higher in the halls sheet wins.

### Concerts that you've signed for
Write `ours` in the halls sheet, and the tour always plays that city on that date. Any number of
concerts may be ours. In this example, Prague is ours on 6 May:

    $ tmp/main examples/signed.csv examples/journeys.csv --both-ways --reserve 14

A concert that's ours isn't a booking. It stays where it is for every figure below the itinerary,
even "with every hall free". The tour is impossible if a city is ours on two dates, if two cities are
ours on one date, or if your contracts leave no way to keep `--in-a-row`.

The cell has to say just `ours`. One such as `ours?` or `Signed - OURS` is a booking, so that concert
may be moved. Each booking that has `ours` in it, in any case and with no letter just before or after,
gets a warning on standard error, even if the tour is impossible or refused. **Other slips, such as
`our` or `signed`, get no warning.**

## Time and memory
On four cores, an ordinary European tour of up to 32 cities takes a few hundredths of a second or
less, and under 100 MB. With a dozen spare dates, it usually takes under a second. One awkward city or
date, such as a city overseas or a hall that's never free, can make that a few seconds.

### What can be slow or refused
No size of tour is sure to be quick. The search skips the orders that it can show to be too dear, and
when that rules out too little, it needs a full table of every subset of the cities. These are the
kinds of tour that are known to be hard:
- **Very many orders tie, or nearly do,** as with flat fares or only a few prices. The full table
  fits in 4 GB up to 26 cities, and then takes up to ten seconds. On 31 dates, it's practical to about
  20 cities. That takes about 5 seconds with `--in-a-row 3` or no limit, and half a minute with a
  limit of 6. With a limit of 10, it's refused in 4 GB.
- **The cities lie in clusters that are far apart,** as with several in America and the rest in
  Europe. From about 26 cities, some such tours take ten seconds or more, and may be refused.
- **Most halls are booked, or several have only a date or two.** At 26 to 32 cities with spare dates,
  that can take half a minute and more, and may be refused in 4 GB. Even 20 cities on 31 dates can
  take over twenty seconds, if four or more halls have too few dates between them.
- **A tour of 26 to 32 cities has a dozen spare dates, and an awkward city or date.** Most take a few
  seconds, but with a long limit such as 10, some take twenty or more.
- **A journey that has to be taken costs many thousand times the usual fare,** as a stand-in price
  might. The search then can't tell the other fares apart, so it's as if they tied.

### Limiting the memory
Every tour is tried, and it's refused only once its search outgrows the memory. That can take minutes.
A refusal has no part of an answer, even if it was only the savings that didn't fit.

It may use most of the machine's memory, or its container's. To allow less, set `STET_MEMORY`:

    $ STET_MEMORY=4G tmp/main examples/halls.csv examples/journeys.csv --both-ways --reserve 14

The limit doesn't cover reading the sheets, and it never changes an answer. **A lower limit can be
faster,** since a search turns to the full table early if there's room for that. But it can also get
the tour refused.

## What's proved and what's tested
All of this holds with or without spare dates, `--in-a-row` and concerts that are ours, and whichever
table finds the answer.

**Checked on every run,** by a check that's proved to pass only an itinerary that keeps these rules:
- It plays each city once, on a date when its hall is free or ours, with at most one concert on a
  date.
- It never has more concerts in a row than the limit.
- It plays every concert that's ours, in its city and on its date.
- Each journey fits the time between the two concerts that are played.

**Proved,** where a tour is any choice of dates and order that keeps those rules:
- Each journey is the cheapest listed one that fits. Of those that cost the same, it's the quickest,
  and then the first listed. The total is the sum of the journeys.
- No tour costs less than the itinerary, and a tie goes by the first date on which two tours differ,
  as described above. That leaves only one right itinerary, so threads can't change it.
- You're told that the tour is impossible only if it is. "These dates can't hold…" is the reason
  exactly when no choice of dates would keep the limit, even with nothing signed.
- Every booking that would make the tour cheaper, or possible, if it alone were moved is listed once,
  with exactly the minimum that moving it gives. No other is in that list. It goes by total, then by
  date, then by city.
- The cost with every hall free is the minimum too.
- Bookings are listed together exactly when none helps alone, and freeing every hall would. The total
  that's promised is the minimum with just those moved. If any one of them stays, the tour is still
  impossible, or for a possible tour, costs more than that.
- No total that's promised for moving bookings depends on breaking the limit, or on moving or
  dropping a concert that's ours.
- A tour that's refused for memory prints nothing on standard output.

**Where the proofs stop:** they start with the tour as it was read, and end with the answer that's
put into words. They're about runs that give an answer, and don't rule out a crash or a wrong refusal,
or say how long a run takes. They take Stet's word that work on threads gives what a plain loop would.

The proofs rely on the check of the itinerary, and on a few more that each run makes: the journeys
add up to the table's minimum, pricing the bookings finds that minimum again, and the full table's
layers agree along the order. A run that failed one would crash without an answer. That they always
pass is only tested.

**Only tested:**
- Reading the sheets and the options, and making a tour of them. That includes telling which cells
  are ours or get a warning, and passing on `--in-a-row`, `--reserve` and `--both-ways`.
- Putting the answer into words, which includes subtracting two totals for a saving, and naming the
  cities that have no journeys.
- Which list of bookings is chosen when they matter only together, and its order.
- The limit on threads, the exit codes' numbers, and when a tour is refused for memory.

That a search stays within the memory is only measured, by slow/peak_memory.py.

The tests compare small tours with trying every order and choice of dates, and middling ones between
the two tables. Tours of up to 32 cities are run through the built program. For some of those, promised
totals are compared with runs that free the booking, and the output across 1 to 16 real threads.

## For a programmer
Run `stet test` as you work, and `.ci/run` before a change lands. [NOTES.md](NOTES.md) has the rules
that must always hold, and the finer ones that this page leaves out. To compare two builds' speed, use
`bench/european_tours.py`. After a change to what the search allocates, run `slow/peak_memory.py`.

The method is Held-Karp's. Its table has a *cell* for each city and each subset of the others, and a
*layer* of cells for each concert. The *pruned* table keeps only the cells that could still matter.
The *full* table takes over if that rules out too little, and is used for fewer than 9 cities.

| In src/ | What it does |
|-|-|
| main, sheets, tour, report | They read the sheets into a `Tour`, and put the answer into words. |
| search | It chooses between the tables. **Start reading here.** |
| nights, calendar, fares | They work out when each concert could be, and what each leg would cost. |
| pruned, routes, savings, frontier | They build the pruned table, find the cheapest route and price the bookings. |
| pace, budget | They choose each pass's limit, and count the cells that it may try. |
| guide, bounds, walks, tolls, landmarks | They make the lower bounds that rule cells out. |
| full_table, layer, cell, subsets | They build the full table, with its subsets numbered densely for the threads. |
| together | It finds the bookings that matter only together. |
| itinerary | It checks an order against the rules, before that can be printed. |
| answers, rivals | They define the right answer, for the claims. |
| proofs/ | It has the lemmas, which you can skip. |

To see just what's claimed, follow the definitions from `Solution.is_right_for` in
[src/search.stet](src/search.stet). A module's tests are beside it, and src/end_to_end/ has those of
the whole command. The slow model is in model.tests, and the drawn tours are in samples.tests.

The code coins these words:
- A **night** is a date for a concert, with its *stamina*, which is how many more concerts could
  follow without a rest. A **pick** is a night's position among those of its concert.
- A **link** joins two nights that can follow each other. Links that allow the same time and the same
  cities are of one **kind**, and share their fares.
- A **rival** is any choice of order and nights that the answer has to beat. Only claims use rivals.
- A **constraint** is a booking that makes the tour dearer or impossible by itself. The **ideal** tour
  is the cheapest with every hall free.
- A **pass** builds the pruned table once, from the last concert back, and finds every tour within a
  limit on the cost. The concerts that it has still to reach are the **opening**.
- A **walk** is like a tour, but it may skip some cities and repeat others. The cheapest walk is quick
  to find, and gives a lower bound.
- A **toll** is a charge for leaving a city. Every tour pays each one once, so tolls change no answer,
  but they make the cheapest walk more like a tour.
- A **landmark** is one of a few cities that a walk has to play exactly once, which raises its bound.
- An **anchor** is a city that no toll can make the walks play once, such as one overseas. It's made
  a landmark in every group of them.
