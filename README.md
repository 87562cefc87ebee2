# Once More Around

Repaint the lanes of a busy roundabout while it runs, and see which markings leave timid drivers
circling or one entrance starved. It needs a terminal of at least 80×24, and the map grows with it.

    stet build
    tmp/main             # or `tmp/main --seed 7`, for other drivers

Each car shows the road that it's bound for, in the color of its driver's nerve, and its extra laps
in red. An entrance's left lane feeds the inner lane of the ring. Exits leave from the outer lane,
so a driver who finds no gap to move out goes once more around.

| Key | What it does |
|-|-|
| ← ↑ ↓ → | Picks the west, north, south or east entrance |
| l, a, r | Moves its left, ahead or right arrow: inner lane, both, outer lane |
| b | Adds or removes its bypass, for right turns |
| s | Adds a signal, lengthens its red, or removes it |
| d | Opens the form for the cars an hour between each pair of roads |
| t, w, Esc | Trails a driver from that entrance, or the one who's worst off, or nobody |
| Space, `.`, +, - | Pauses, runs one second, speeds up, slows down |
| n | Empties the roads, and reruns the same drivers with the present markings |
| ?, q | Shows the help, quits |

The graphs show each entrance's queue, with ▲ at your changes. The table counts since the last
change, by the road that drivers came from and by nerve: the cars that got out, the seconds lost per
car, and the extra laps, in all and for every 100 cars. "was" is the same figure before the change.

**Something to try.** The east starts out starved by the stream from the south. Speed up, and let
an hour pass on the clock. Then pause, press `s` `s` `n` to put a signal on the south, and run the
hour again. The east's delay falls by more than half, and the south pays for it. Can a bypass
(→ `b`) or a second left arrow (→ `l`) do better, and what happens to the timid?

## What's proved
For any flows, and any changes made while the traffic runs:
- Two cars never share a cell.
- A driver enters the ring or changes lanes only with their own gap clear in each lane that they
  join or cross. A driver who looks for a gap and has one takes it. When they look is only tested.
- A car leaves only by its intended exit. Which road each turn leads to is only tested.
- A car's extra laps account for all that it drives on the ring beyond the shortest way, and each
  second adds every new lap to the total.
- In each second, the number of cars in the junction changes only by those that arrive and leave.
- The lane that a driver picks has the arrow for their turn, and repainting never moves a car.
- Nobody enters from a road that's held at red. Which roads are held, and when, is only tested.

These say nothing of a run that crashes. Indexes and sums are checked at run time.

## What's only tested
An observer that watches the cars, while the junction is changed at random, checks that everyone
gets out in the end, that the ring never stops, and that the delays and each row of the table agree
with its own counts. Example tests cover the rate of arrivals, the choice between two lanes,
bypasses, the comparison with "was", the trails, the keys and what's drawn.
