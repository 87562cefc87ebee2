# Once More Around

Repaint the lanes of a busy roundabout while it runs, and see which markings leave timid drivers
circling or one entrance starved. It needs a terminal of at least 80×24, and the map grows with it.

    stet build
    tmp/main             # or `tmp/main --seed 7`, for other drivers

Each car shows the road that it's bound for, in the color of its driver's nerve, and its extra laps
in red. An entrance's left lane feeds the inner lane of the ring. Exits leave from the outer lane,
so a driver who finds no gap to move out goes once more around.

| Key | What it does |
|-|-|
| ← ↑ ↓ → | Picks the west, north, south or east entrance |
| l, a, r | Moves its left, ahead or right arrow: inner lane, both, outer lane |
| b | Adds or removes its bypass, for right turns |
| s | Adds a signal, lengthens its red, or removes it |
| e | Blocks that road's exit for 60 simulated seconds |
| d | Opens the form for the cars an hour between each pair of roads, while the traffic waits |
| t, w, Esc | Trails a driver from that entrance, or the one who's worst off, or nobody |
| Space, `.`, +, - | Pauses, runs one second, speeds up, slows down |
| n | Empties the roads, clears any blocks, and reruns the same drivers with the present markings |
| k | Keeps the layout, which is every entrance's arrows, bypass and signal, as A to D |
| c | Compares the kept layouts over the same ten hours |
| ?, q | Shows the help, quits |

The graphs show each entrance's queue, with ▲ at your changes. The table counts since the last
change, by the road that drivers came from and by nerve: the cars that got out, the seconds lost per
car, and the extra laps, in all and for every 100 cars that got out. A driver who was already here
brings along the seconds that they had lost. "was" is the same figure before the change.

From two simulated minutes after a change or a rerun, a figure that's clearly lower than "was" is
green, and one that's clearly higher is red. But a delay is red only if it would also be red without
the seconds that were lost before the change.

**Entering flows.** Type a number in the form's picked cell. Enter, Tab or → sets it and moves on,
and Shift-Tab or ← sets it and moves back. Backspace or Ctrl-H takes back a digit. Delete or Ctrl-U
clears what you've typed, and leaves that flow as it was. The traffic waits while the form is open,
and goes on when it closes, unless it's paused.

**Blocking an exit.** A bus stops, or a class crosses the road. After `e`, no car leaves by the picked
road for a minute, from its exit or from the bypass that leads there, and a sign such as ⊘42 shows the
seconds that are left. Another `e` sets it back to 60. The wait counts in each driver's own rows, and
in the queue of the road that they came from. An exit holds five cars, and a driver who finds it full
goes once more around, since the ring never stops. The table counts those laps with all the others.
A long block, kept up with more presses of `e`, can halt every road: the outer lane fills with circling
cars, and nobody can enter. A block isn't a change, so the table keeps counting, and it's no part of
a layout.

**Comparing layouts.** One hour can mislead, so `c` tries each kept layout for ten separate hours,
from empty roads, with the present flows. Every layout meets the same drivers, those of your seed and
the next nine. Each row shows the delay per car, the extra laps per 100 cars and, for a road, the
longest queue. A green ✓ marks a figure that's lower than the baseline's, both overall and in at
least nine of the hours, and a red ✗ marks one that's higher. The first layout that you keep is the
baseline. The live traffic waits while you look, and layouts last until you quit.

| Key on that page | What it does |
|-|-|
| ← → | Picks a layout, and describes it |
| ↑ ↓ | Picks a row, and lists its delay in each hour |
| b, x | Makes the picked layout the baseline, forgets it |
| Enter | Puts it on the junction, as one change, and closes the page |
| Esc, c | Closes the page |

**Something to try.** The east starts out starved by the stream from the south. Keep four layouts:

1. `k` keeps the opening layout as A.
2. ↓ `s` `s` `k` keeps B, with a signal on the south.
3. `s` `s` `s` → `b` `k` keeps C, with a bypass on the east instead.
4. `b` `l` `k` keeps D, with a second left arrow there instead.

Now press `c`. All three relieve the east, but who pays for it, and what happens to the timid? Pick
the East row to see how much one hour differs from the next. Then pick your favorite, and press
Enter to watch it.

## What's proved
These hold for any flows, and any changes or blocks made while the traffic runs. They share three gaps:

- **The screen is only tested.** That includes where cars, arrows, lamps, signs and trails are drawn,
  and each figure's row, column and color.
- **The keys are only tested.** That includes which action a key takes, on which road or layout, when
  it's switched off, and how a typed flow is read.
- **A crash isn't ruled out.** Indexes, sums and the range of a flow are checked as the program runs.

| Proved of the traffic | Only tested |
|-|-|
| Two cars never share a cell. | |
| A driver enters the ring or changes lanes only if, as they move, their own gap is clear in each lane that they join or cross. | Which gaps go with which nerve. |
| A driver who looks for a gap and has one takes it, unless their light is red, or they're level with their exit and a car is on its first cell. On the inner lane, they want a gap just when their exit is next. | That each driver gets to look in every second, and in what order. |
| A car moves only to an adjoining cell, and leaves only by its intended exit. No cell is a dead end. | That everyone gets out once no more cars come. |
| A driver stays on the map, or in the queue beyond it, until they leave by their exit or you rerun. No change moves a car or takes one away. | That a queued car moves onto the map. |
| A car comes onto the map in a lane that has the arrow for its turn. It takes the bypass just when that's open and it's turning right. | The choice between two lanes that both have the arrow. |
| Nobody enters on red. A light is red just for the first 5, 10, 15 or 20 seconds of every 30, as it's set. A road without a signal is never held at red. | |
| No car leaves the map by a blocked road, from its exit or a bypass. A car at the edge of any other road does leave. | That cars close up behind the first and move off together. |
| A driver on the outer lane passes their exit only when its first cell is taken. | That they're only turned away from a full exit. |
| A block starts at 60 seconds, and loses one in each second. No change alters it, and a rerun clears it. | |
| Starting a block alters nothing else: no other block, car, layout, table, graph or driver still to come. | That the same drivers keep coming while it lasts. That a run without `e` has the figures that it had before there were blocks. |
| A change alters the arrow, bypass, signal or flow that it names, and no other. A whole layout is put on just as it is, and leaves the flows alone. | That changing the layout doesn't alter who comes. |
| A rerun keeps the layout and the flows. Apart from "was", it starts just as a new run would with those and the same seed. | That it goes on to bring the same drivers. |

| Proved of the table and trails | Only tested |
|-|-|
| A car's extra laps account for all that it drives on the ring beyond the shortest way. However long it circles, its trail stores at most 72 cells. | |
| Each second adds every new lap, arrival, departure and standing car to the driver's road, their nerve and All, and to no other row. | That a car counts as standing just when it didn't move, and that the counts are kept from one second to the next. |
| Delay per car is shared among the cars that were here at the last change and those that came since. Laps per 100 are shared among those that left. Both are rounded to the nearest. | That each car that was already here goes in its own rows, with what it had lost. |
| A change or a rerun starts the counts afresh. The old counts become "was" if they covered two minutes or more. Each row is given its own drivers' counts, for now and for "was". | Timing those two minutes. |
| No figure is green or red for two minutes after a change or a rerun. Then it's green or red just when it's lower or higher than "was" by more than a fifth and by more than 2, leaving out, for red, the time that was lost before the change. So that time never turns a figure red. | Timing those two minutes, and that each color goes on its own figure. |
| The driver who's worst off has the most extra laps, and of those the most delay. | That they're picked from all the cars on the map, and that the trail keeps up. |

| Proved of comparing | Only tested |
|-|-|
| A new layout gets the first free letter, and is refused only if four others are kept. None has two letters, and keeping or forgetting one leaves the rest alone. | |
| While any layout is kept, one is the baseline. If that's forgotten, the earliest letter takes over. | |
| Keeping, comparing and forgetting leave the live run as it was. Putting a different layout on the junction is one change. | That the traffic waits while the page is open. |
| A layout has no figures until all ten hours are done. Each hour uses that layout, its own seed, and the flows from when the page opened. | That each is a full hour, with the figures that you'd get by watching a rerun. |
| A delay or lap figure comes from its row's counts in all ten hours, added together. | The longest queues. |
| A figure is marked better just when it's lower both overall and in at least nine hours, seed by seed. Worse is the same, for higher. | That it's the baseline's figure that it's judged against. |

The compiler also checks that no code moves a car except the step that these proofs cover.

## What's only tested
An observer watches the cars while arrows, bypasses, signals, flows and whole layouts are changed at
random, and exits are blocked. It checks that everyone gets out in the end and that the ring never
stops, and that a trail says "can't get across" just of a driver who tried and had a car in their
way. It keeps its own counts of each driver's delay, each queue, and each row's figures for now and
for "was", and they have to agree. Each row's delay has to be the mean of its drivers'. Other tests
cover the screen, the keys and the rest of the right-hand columns, as well as the rate of arrivals,
the mix of nerves and the graphs.

A compared hour is checked against watching a rerun, for random seeds, layouts and flows. Tests also
check that the page fits 80×24, and that Esc and `q` don't wait for its figures.
