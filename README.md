# Once More Around

Once More Around simulates a busy roundabout in your terminal. It's for a transport student who wants
to see who gains and who pays when a junction is changed. You enter how many cars travel between each
pair of roads, and watch bold, steady and timid drivers find their gaps. Then you repaint a lane
arrow, or add a bypass or a signal, and read what that did to each road and each kind of driver.

## Running it
It needs a terminal of at least 80×24, and the map grows with it.

    stet build
    tmp/main             # or `tmp/main --seed 7`, for other drivers

Press `?` for help, and `q` to quit. Nothing is saved when you quit.

## An example
Who gains if the east gets a second lane for turning left? Start `tmp/main`, with no seed. You can
take as long as you like over each step.

1. **Enter the flows.** Press `d`, type `500` Enter `400` Enter, and press `d` again. The south now
   sends 500 cars an hour to the west, and 400 to the north.
2. **Watch.** That stream leaves the east few gaps, so its queue grows on the map and in its graph.
   Press `+` if you're in a hurry. Press `k`, and the footer says "Kept as layout A."
3. **Change a marking.** Press → to pick the east, and `l` to paint its left arrow in both lanes. The
   footer now says "left: both". Watch the queues shift, and press `k` to keep this layout as B.
4. **Read who gained.** Press `c`, which tries both layouts on the same ten hours of drivers.

```text
In ten hours: seconds of delay per car, extra laps per 100 cars, longest queue
        │▸A baseline      │ B
        │                 │ on the junction
        │delay  laps queue│delay  laps queue
 North  │   51     5    53│  409✗    7   134
 East   │  363     7   293│   25✓    9✗   28
 South  │   24    14    51│  117✗   37✗  143
 West   │   20    29    24│   27    23    22
 Bold   │  131     7      │   97    13✗
 Steady │  143    12      │  104    23✗
 Timid  │  147    19      │  112    32✗
▸All    │  141    13      │  104    23✗
```

The east gained, since its drivers now lose 25 seconds each, where they lost 363. The north and the
south paid for that, and timid drivers go round again 32 times for every 100 cars, up from 19.

## Using it
| Key | What it does |
|-|-|
| ← ↑ ↓ → | Picks the west, north, south or east entrance |
| l, a, r | Moves its left, ahead or right arrow: inner lane, both, outer lane |
| b | Adds or removes its bypass, for right turns |
| s | Adds a signal, lengthens its red, or removes it |
| e | Blocks that road's exit for 60 simulated seconds |
| d | Opens or closes the form for the cars an hour between each pair of roads |
| t, w, Esc | Trails a driver from that entrance, or the one who's worst off, or nobody |
| Space, `.`, +, - | Pauses, runs one second, speeds up, slows down |
| n | Empties the roads, clears any blocks, and reruns the same drivers with the present markings |
| k | Keeps the layout, which is every entrance's arrows, bypass and signal, as A to D |
| c | Compares the kept layouts over the same ten hours |

The traffic waits while the help, the form or the comparison is open.

**Reading the map.** Each car shows the road that it's bound for, in the color of its driver's nerve,
and its extra laps in red. An entrance's left lane feeds the inner lane of the ring. Exits leave from
the outer lane, so a driver who finds no gap to move out goes once more around. A trail marks where
one driver has been, and changes color where they missed their exit.

**Reading the graphs and the table.** The graphs show each entrance's queue, with ▲ at your changes.
The table counts since the last change, by the road that drivers came from and by nerve. It shows the
cars that got out, the seconds lost per car, and the extra laps, in all and for every 100 cars that
got out. A driver who was already here brings along the seconds that they had lost. The seconds per
car and the laps per 100 each have a "was", which is the same figure before the change. After two
simulated minutes, a figure that's clearly lower than "was" is green, and one that's clearly higher
is red. But a delay is red only if it would also be red without the seconds lost before the change.

**Entering flows.** Type a number in the form's picked cell. Enter, Tab or → sets it and moves on,
and Shift-Tab or ← sets it and moves back. Backspace or Ctrl-H takes back a digit. Delete or Ctrl-U
clears what you've typed, and leaves that flow as it was.

**Blocking an exit.** A bus stops, or a class crosses the road. After `e`, no car leaves by the picked
road for a minute, from its exit or from the bypass that leads there, and a sign such as ⊘42 shows the
seconds that are left. Another `e` sets it back to 60. The wait counts in each driver's own rows, and
in the queue of the road that they came from. An exit holds five cars, and a driver who finds it full
goes once more around, since the ring never stops. The table counts those laps with all the others.
A long block, kept up with more presses of `e`, can halt every road: the outer lane fills with circling
cars, and nobody can enter. A block isn't a change, so the table keeps counting, and it's no part of
a layout.

**Comparing layouts.** One hour can mislead, so `c` tries each kept layout for ten separate hours,
from empty roads, with the present flows. Every layout meets the same drivers, those of your seed and
the next nine. A green ✓ marks a figure that's lower than the baseline's, both overall and in at least
nine of the hours, and a red ✗ marks one that's higher. The first layout that you keep is the baseline.

| Key on that page | What it does |
|-|-|
| ← → | Picks a layout, and describes it |
| ↑ ↓ | Picks a row, and lists its delay in each hour |
| b, x | Makes the picked layout the baseline, forgets it |
| Enter | Puts it on the junction, as one change, and closes the page |
| Esc, c | Closes the page |

## What's proved, and what's only tested
The main rules of the traffic are proved: two cars never share a cell, each driver waits for their
own gap, each leaves by their intended exit, and every extra lap is counted. The proofs hold for any
flows, and for any changes or blocks that you make while the traffic runs. They all have three limits.

- **The screen is only tested.** That includes where cars, arrows, lamps, signs and trails are drawn,
  and each figure's row, column and color.
- **The keys are only tested.** That includes which action a key takes, on which road or layout, when
  it's switched off, and how a typed flow is read.
- **A crash isn't ruled out.** Indexes, sums and the range of a flow are checked as the program runs.

In the lists below, each sentence is proved unless it says that something is only tested.

### Driving
- Two cars never share a cell.
- A driver enters the ring or changes lanes only if, as they move, their own gap is clear in each lane
  that they join or cross. Which gaps go with which nerve is only tested.
- A driver who looks for a gap and has one takes it, unless their light is red, or they're level with
  their exit and a car is on its first cell. On the inner lane, they want a gap just when their exit
  is next. It's only tested that each driver gets to look in every second, and in what order.
- A car moves only to an adjoining cell, and leaves only by its intended exit. No cell is a dead end.
  It's only tested that everyone gets out once no more cars come.
- A driver on the outer lane passes their exit only when its first cell is taken. It's only tested
  that the whole exit is then full.
- A driver stays on the map, or in the queue beyond it, until they leave by their exit or you rerun.
  It's only tested that a queued car does move onto the map.
- A car comes onto the map in a lane that has the arrow for its turn. It takes the bypass just when
  that's open and it's turning right. The choice between two lanes with the same arrow is only tested.
- Nobody enters on red. A light is red just for the first 5, 10, 15 or 20 seconds of every 30, as
  it's set. A road without a signal is never held at red.
- No code moves a car, except the step that these proofs cover.

### Changes, blocks and reruns
- A change alters the arrow, bypass, signal or flow that it names, and no other. A whole layout is put
  on just as it is, and leaves the flows alone. No change moves a car or takes one away. It's only
  tested that changing the layout doesn't alter who comes.
- No car leaves the map by a blocked road, from its exit or a bypass. A car at the edge of any other
  road does leave. It's only tested that cars close up behind the first and move off together.
- A block starts at 60 seconds, and loses one in each second. No change alters it, and a rerun clears it.
- Starting a block alters no other block, and no car, layout, table, graph or driver still to come.
  It's only tested that the same drivers keep coming while it lasts, and that the rules for blocks
  affect no figure in a run without `e`.
- A rerun keeps the layout and the flows. Apart from "was", it starts just as a new run would with
  those and the same seed. It's only tested that it goes on to bring the same drivers.

### The table and trails
- A car's extra laps account for all that it drives on the ring beyond the shortest way.
- Each second adds every new lap, arrival, departure and standing car to the driver's road, their
  nerve and All, and to no other row. It's only tested that a car counts as standing just when it
  didn't move, and that the counts are kept from one second to the next.
- Delay per car is shared among the cars that were here at the last change and those that came since.
  Laps per 100 are shared among those that left. Both are rounded to the nearest. It's only tested
  that each car that was already here goes in its own rows, with what it had lost.
- A change or a rerun starts the counts afresh. The old counts become "was" if they covered two
  minutes or more. Each row is given its own drivers' counts, for now and for "was". Timing those two
  minutes is only tested.
- No figure is green or red for two minutes after a change or a rerun. Then it's green or red just
  when it's lower or higher than "was" by more than a fifth and by more than 2. For red, that leaves
  out the time that was lost before the change, so that time never turns a figure red. Timing the two
  minutes, and putting each color on its own figure, are only tested.
- The driver who's worst off has the most extra laps, and of those the most delay. It's only tested
  that they're picked from all the cars on the map.
- However long a car circles, its trail has at most 58 cells. It's only tested that those are the
  cells that it drove on, and that the trail keeps up with it.

### Comparing
- A new layout gets the first free letter, and is refused only if four others are kept. None has two
  letters, and keeping or forgetting one leaves the rest alone.
- While any layout is kept, one is the baseline. If that's forgotten, the earliest letter takes over.
- Keeping, comparing and forgetting leave the live run as it was. Putting a different layout on the
  junction is one change.
- The clock moves no traffic while the help, the form or the comparison is open. It's only
  tested that the traffic still waits when you press keys there, and that it then carries on.
- A layout has no figures until all ten hours are done. Each hour uses that layout, its own seed, and
  the flows from when the page opened. It's only tested that each is a full hour, with the figures
  that you'd get by watching a rerun.
- A delay or lap figure comes from its row's counts in all ten hours, added together. The longest
  queues are only tested.
- A figure is marked better just when it's lower both overall and in at least nine hours, seed by
  seed. Worse is the same, for higher. It's only tested that it's judged against the baseline's figure.

### How the rest is tested
An observer watches the cars while arrows, bypasses, signals, flows and whole layouts are changed at
random, and exits are blocked. It checks that everyone gets out in the end and that the ring never
stops, and that a trail says "can't get across" just of a driver who tried and had a car in their
way. It keeps its own counts of each driver's delay, each queue, and each row's figures for now and
for "was", and they have to agree. Each row's delay has to be the mean of its drivers'.

A compared hour is checked against watching a rerun, for random seeds, layouts and flows. Tests also
check that the page fits 80×24, and that Esc and `q` don't wait for its figures. Others cover the
screen, the keys, the rate of arrivals, the mix of nerves, the graphs and the example above.

To run all the proofs and tests, use `stet prove --thorough` and `stet test --thorough --scripts`.
