# Once More Around

Repaint the lanes of a busy roundabout while it runs, and see which markings leave timid drivers
circling or one entrance starved. It needs a terminal of at least 80×24, and the map grows with it.

    stet build
    tmp/main             # or `tmp/main --seed 7`, for other drivers

Each car shows the road that it's bound for, in the color of its driver's nerve, and its extra laps
in red. An entrance's left lane feeds the inner lane of the ring. Exits leave from the outer lane,
so a driver who finds no gap to move out goes once more around.

| Key | What it does |
|-|-|
| ← ↑ ↓ → | Picks the west, north, south or east entrance |
| l, a, r | Moves its left, ahead or right arrow: inner lane, both, outer lane |
| b | Adds or removes its bypass, for right turns |
| s | Adds a signal, lengthens its red, or removes it |
| e | Blocks that road's exit for 60 simulated seconds |
| d | Opens the form for the cars an hour between each pair of roads |
| t, w, Esc | Trails a driver from that entrance, or the one who's worst off, or nobody |
| Space, `.`, +, - | Pauses, runs one second, speeds up, slows down |
| n | Empties the roads, clears any blocks, and reruns the same drivers with the present markings |
| k | Keeps the layout, which is every entrance's arrows, bypass and signal, as A to D |
| c | Compares the kept layouts over the same ten hours |
| ?, q | Shows the help, quits |

The graphs show each entrance's queue, with ▲ at your changes. The table counts since the last
change, by the road that drivers came from and by nerve: the cars that got out, the seconds lost per
car, and the extra laps, in all and for every 100 cars that got out. A driver who was already here
brings along the seconds that they had lost. "was" is the same figure before the change.

**Blocking an exit.** A bus stops, or a class crosses the road. After `e`, no car leaves by the picked
road for a minute, from its exit or from the bypass that leads there, and a sign such as ⊘42 shows the
seconds that are left. Another `e` sets it back to 60. The wait counts in each driver's own rows, and
in the queue of the road that they came from. An exit holds five cars, and a driver who finds it full
goes once more around. A block isn't a change, so the table keeps counting, and it's no part of a layout.

**Comparing layouts.** One hour can mislead, so `c` tries each kept layout for ten separate hours,
from empty roads, with the present flows. Every layout meets the same drivers, those of your seed and
the next nine. Each row shows the delay per car, the extra laps per 100 cars and, for a road, the
longest queue. A green ✓ marks a figure that's lower than the baseline's, both overall and in at
least nine of the hours, and a red ✗ marks one that's higher. The first layout that you keep is the
baseline. The live traffic waits while you look, and layouts last until you quit.

| Key on that page | What it does |
|-|-|
| ← → | Picks a layout, and describes it |
| ↑ ↓ | Picks a row, and lists its delay in each hour |
| b, x | Makes the picked layout the baseline, forgets it |
| Enter | Puts it on the junction, as one change, and closes the page |
| Esc, c | Closes the page |

**Something to try.** The east starts out starved by the stream from the south. Keep four layouts:

1. `k` keeps the opening layout as A.
2. ↓ `s` `s` `k` keeps B, with a signal on the south.
3. `s` `s` `s` → `b` `k` keeps C, with a bypass on the east instead.
4. `b` `l` `k` keeps D, with a second left arrow there instead.

Now press `c`. All three relieve the east, but who pays for it, and what happens to the timid? Pick
the East row to see how much one hour differs from the next. Then pick your favorite, and press
Enter to watch it.

## What's proved
These hold for any flows, and any changes or blocks made while the traffic runs.

| Proved | Where the proof stops, and only tests go on |
|-|-|
| Two cars never share a cell. | That no two cells are drawn in the same spot. |
| A driver enters the ring or changes lanes only with their own gap clear in each lane that they join or cross, at the moment when they move. | Which gaps go with which nerve. |
| A driver who looks for a gap and has one takes it, unless their light is red. On the inner lane, they want one just when their exit is next. | That each driver gets to look in every second, and in what order. |
| A car moves only to an adjoining cell, and leaves only by its intended exit. That's the road to its left, ahead or to its right by the compass. | That the roads and arrows are drawn on the right sides. |
| A car's extra laps account for all that it drives on the ring beyond the shortest way. Its trail never holds more than 72 cells, besides any lap of the outer lane, which is drawn from a count. | The laps that are drawn on the car and its trail. |
| Each second adds every new lap, arrival, departure and car that's standing still to its own road's row, its own nerve's row and the total, and to no other row. | That a car is marked as standing still just when it didn't move, and that a period keeps these counts from one second to the next. |
| In each second, every driver who has come stays on the map or in the queue beyond it, unless they leave by their exit. No change to an arrow, a bypass, a signal, a flow or the whole layout moves a car or takes one away. No cell is a dead end. | That a queued car moves onto the map, that everyone gets out once no more cars come, and that `n` is the only key that empties the roads. |
| Nobody enters on red. A road is held just for the first 5, 10, 15 or 20 seconds of every 30, as its own signal is set, and never without one. | That the lamp on the map agrees. |
| No car leaves the map by a blocked road, from its exit or a bypass, and a car at the edge of any other road does leave. A block never has more than 60 seconds left, and loses one in each second. No change alters a block, and a rerun clears them all. | That cars close up behind the first and move off together, that a driver is only turned away from a full exit, and that the sign agrees. |
| Blocking sets that road to 60 seconds, and alters nothing else: no other block, car, layout, table or graph. Each second's drivers are drawn from the seed and the flows alone. | That `e` blocks the picked road, and blocks nothing from the form, the help or the comparison. That figures without `e` are as they were before there were blocks. |
| A change alters the arrow, bypass, signal or flow that it names, and no other. A whole layout is put on just as it is, and leaves the flows alone. A rerun keeps them all. | Which change each key makes, how a typed flow is read, and that a rerun brings the same drivers. |
| A car comes onto the map in a lane that has the arrow for its turn. Drivers take the bypass just when it's open and they're turning right. | The choice between two lanes that both have the arrow. |
| Delay is shared among the cars that were here at the change and those that came since, and laps among those that left, to the nearest whole number. | That each car that was here goes in its own rows, with what it had lost. Which column each figure is printed in, and its color. |
| Each row is given its own drivers' counts, for now and for "was". A change or a rerun starts the counts afresh from the cars that are here, and the period that it ends becomes "was" if it lasted two minutes or more. | That all eight rows are drawn, under the right names. |
| The driver who's worst off has the most extra laps, and of those the most delay. | That `w` picks from all the cars on the map, and that the trail keeps up. |
| A new layout gets the first free letter, and is refused only if four others are kept. None has two letters, and keeping or forgetting one leaves the rest alone. While any is kept, one of them is the baseline. If that's forgotten, the earliest letter takes over. | That the keys act on the right layout, and what `k` says. |
| Keeping a layout leaves the whole live run as it was. So do working out the figures and the page's keys, unless they put a different layout on the junction, which is one change. | That only Enter does so, and that the clock and the junction's keys are off while the page is open. |
| After `n`, the run is just as a new one would be with that layout, those flows and that seed, but for "was". A layout's hours are only given out when there are ten, each worked out from its own seed in order, that layout, and the flows when the page opened. | That a compared hour is 3,600 seconds of such a new run, and so has the figures that you'd get by watching. |
| A compared delay or lap figure comes from its row's counts in all ten hours, added together. It's better or worse just when it's lower or higher both overall and in nine hours or more, seed by seed. | The longest queues. That each figure is judged against the baseline's, and drawn in its own row and column. |

A car has only one method that moves it, and the compiler checks that it's only called in the step
that these proofs cover.

The proofs say nothing of a run that crashes. Indexes, sums and the range of a typed flow are checked
at run time.

## What's only tested
An observer watches the cars while arrows, bypasses, signals, flows and whole layouts are changed at
random, and exits are blocked. It checks that everyone gets out in the end and that the ring never
stops. It keeps its own counts of each driver's delay, each queue, and each row's figures for now and
for "was", and they have to agree. Each row's delay has to be the mean of its drivers'. Other tests
cover the rest of the right-hand column, and the rate of arrivals, the mix of nerves and the graphs.

A compared hour is checked against watching a rerun, for random seeds, layouts and flows. Tests also
check that the page fits 80×24, and that Esc and `q` don't wait for its figures.
