# Notes

## Open questions about the spec
None.

## Rules that must always hold
1. Two cars never share a cell.
2. A driver enters the ring or changes lanes only when the gap meets that driver's own requirement.
3. A car leaves only by its intended exit.
4. Every extra lap is counted.
5. No car vanishes, whatever is changed while it's on the map or queuing beyond it, and all get out
   once no more come.
6. Nobody enters on a red light.
7. Each compared hour has exactly the figures that come of watching that layout, with those flows and
   that seed, for an hour after `n`.
8. Keeping, comparing and forgetting never alter the live run: its cars, clock, table, graphs, trail,
   or the drivers still to come.
9. The comparison never shows a total from fewer than ten hours, from earlier flows or from a
   forgotten layout.
10. No car leaves the map by a blocked road, and every block ends by itself.
11. Blocking never alters which drivers come, and no figure of a run without `e` depends on it.
12. Time that was lost before a change never turns a figure red.
13. However long the student takes over the form, her keys give the same flows, clock and table.

## Other rules
- Traffic drives on the right, so the ring turns anticlockwise.
- The junction has four roads and a ring of two lanes. There are no U-turns.
- Each entrance may have its own signal.
- Green gives no priority. A signal only holds its own entrance back, which helps the other roads.
- A gap is judged as the driver moves. It needn't stay clear for the rest of that second.
- A driver circles or waits for as long as a stream leaves them no gap. Nobody lets them in.
- Lap counts restart at each change, and "was" keeps only the rate. That rate is per car that got
  out, so it's very high or missing for a road whose cars are nearly all still circling.
- A car covers one cell in a second, and the ring has 24 cells in each lane. The ring never stops.
- A quarter of drivers are bold and need 1 clear cell behind, half are steady and need 2 or 3, and a
  quarter are timid and need 4 or 5. All need one clear cell in front. Nobody gets bolder by waiting.
- A driver at the line doesn't trust a car on the ring to turn off until it has.
- Within a second, drivers take turns: lane changes come before entries, and the car that came onto
  the map first goes first. So any driver may pull in close behind one who has just moved.
- A driver on the inner lane tries to move out only after the exit before their own, on every lap.
- A trail says "can't get across" just when its driver tried to move out in the latest second, and
  couldn't. Nobody tries in the second that they enter.
- Where both lanes have their arrow, a driver takes the one with fewer cars. A timid one counts the
  inner lane as two cars longer. In a tie, only a left turn takes the inner lane.
- Every turn always has an arrow in some lane. A car keeps its lane or bypass once it's in it.
- Beyond the map, a road has one lane, so a driver whose lane is full holds up all those behind.
- With a bypass open, every right turn uses it. It has its own lane out, so it needs no gap.
- A signal is red for the first 5, 10, 15 or 20 seconds of every 30. All signals keep the same time.
- A block holds a road's exit, and the bypass that leads there, at the map's edge for the next 60
  simulated seconds. The first car leaves in the 61st. Another `e` sets it back to 60.
- A driver who finds the first cell of their exit taken stays on the outer lane for an extra lap.
- Cars on an exit move before all others, from the front, so its queue moves off at a car a second.
- Standing on an exit or a bypass counts in the driver's own rows, and in the queue of the road that
  they came from. Their trail says "waiting to leave".
- A block isn't a change, or part of a layout. It outlasts any change, and only `n` ends it early.
- A block's sign hides no car, lamp or count. In the footer, a trail covers `e` along with `t` and `w`.
- A flow is 0 to 3,600 cars an hour, which is a car every second. More is refused, and so is anything
  but digits. Pasted text is ignored, and so is what's typed once a cell holds five characters.
- In the form, `d`, `q` and `?` always work, and Space and `n` do until a flow has been begun.
- Cars arrive at random. Who comes between two roads in a given second depends only on the seed and
  on that pair's flow at the time. A rerun has the present flows from its start.
- Delay is the time spent standing still, plus 24 seconds for each extra lap. The table counts both
  as they happen, for cars that haven't left too. Delay per car is the mean for every driver who
  has been here since the last change, and includes what they had lost before it. A rerun carries
  nothing over.
- Typing the flow that's already set isn't a change, so the table keeps counting.
- A period of under two simulated minutes doesn't replace the "was" figures.
- To be green or red, a figure has to differ from "was" by more than a fifth, and by more than 2.
  For red, so does the delay since the change, shared among the same cars and rounded the same way.
- A column of a graph is the longest queue in 15 seconds.
- The driver who's worst off has the most extra laps, and then the most delay, of those on the map.
- A trail never hides any part of a count, a lamp or a block's sign. They're drawn over it.
- On a terminal that's too small, the traffic and the keys carry on unseen.
- The traffic waits while the help, the form or the comparison is open. Nothing is saved on quitting.
- A layout is the arrows, bypasses and signals of all four entrances, without the flows. It's kept
  under the first free letter, A to D. One that's already kept is only named, and a fifth is refused.
- What `k` says stays in the footer until the next key. It covers a line of keys, and never the trail.
- A layout that's kept when there are no others is the baseline. If the baseline is forgotten, the
  earliest remaining letter takes over.
- The ten hours use the program's seed and the next nine, and the least seed follows the greatest.
  They're worked out afresh whenever the page opens, and no figure shows until all are ready.
- A compared delay or lap figure comes from the ten hours' counts added together. A longest queue is
  the longest in any second of them.
- A figure is better if it's lower than the baseline's, both overall and in at least nine hours, seed
  by seed. Worse is the same, for higher. The rounded whole numbers are compared, even where they're
  printed as "12k". A tie, or an hour where either figure is missing, counts for neither.
- The page opens with the baseline and the All row picked. Picking stops at the ends, and forgetting
  picks the baseline. Its keys work while the figures are being worked out, too.
- Putting a layout on the junction is one change, however much differs, and none if it's already there.
- With nothing kept, only Esc, `c`, `?` and `q` do anything on the page.
