# Notes

## Open questions about the spec
None.

## Rules that must always hold
1. Two cars never share a cell.
2. A driver enters the ring or changes lanes only when the gap meets that driver's own requirement.
3. A car leaves only by its intended exit.
4. Every extra lap is counted.
5. No car vanishes, whatever is changed while it's on the map or queuing beyond it, and all get out
   once no more come.
6. Nobody enters on a red light.
7. Each compared hour has exactly the figures that come of watching that layout, with those flows and
   that seed, for an hour after `n`.
8. Keeping, comparing and forgetting never alter the live run: its cars, clock, table, graphs, trail,
   or the drivers still to come.
9. The comparison never shows a total from fewer than ten hours, from earlier flows or from a
   forgotten layout.
10. No car leaves the map by a blocked road, and every block ends by itself.
11. Blocking never alters which drivers come, and no figure of a run without `e` depends on it.
12. Time that was lost before a change never turns a figure red.
13. However long the student takes over the form, her keys give the same flows, clock and table.

## Other rules
These are the ones that neither SPEC.md nor README.md gives.

### Roads and drivers
- There are four roads, and no U-turns. Traffic drives on the right, so the ring turns anticlockwise.
  Each of its two lanes has 24 cells, and a car covers one in a second.
- Cars arrive at random. Who comes between two roads in a given second depends only on the seed and
  on that pair's flow at the time.
- A quarter of drivers are bold and need 1 clear cell behind, half are steady and need 2 or 3, and a
  quarter are timid and need 4 or 5. All need one clear cell in front. Nobody gets bolder by waiting,
  is let in, or trusts a car on the ring to turn off until it has.
- Within a second, cars on exits move first, from the front, so their queue moves off at a car a
  second. Lane changes come before entries, and the car that came onto the map first goes first. A gap
  needn't stay clear once it's taken, so a driver may pull in close behind one who has just moved.
- Where both lanes have their arrow, a driver takes the one with fewer cars. A timid one counts the
  inner lane as two cars longer. In a tie, only a left turn takes the inner lane. A car keeps its
  entrance lane or bypass once it's in it.
- Beyond the map, a road has one lane, so a driver whose lane is full holds up all those behind.
- A bypass has its own lane out, so it needs no gap.
- Green gives no priority. A signal only holds its own entrance back, and all keep the same time.
- A block holds cars at the map's edge, and the first leaves in the 61st second.

### The form
- A flow is 0 to 3,600 cars an hour. More is refused, and so is anything but digits. Pasted text is
  ignored, and so is what's typed once a cell holds five characters.
- `d`, `q` and `?` always work there, and Space and `n` do until a flow has been begun.

### The table, graphs and trails
- Delay is the time spent standing still, plus 24 seconds for each extra lap. Both are counted as they
  happen, so laps per 100 are very high or missing for a road whose cars are nearly all still circling.
- The delay without what was lost before the change, which decides red, is shared among the same cars
  as the delay that's shown, and rounded the same way.
- Setting the flow or the layout that's already there isn't a change, so the table keeps counting.
- A column of a graph is the longest queue in 15 seconds.
- A trail says "can't get across" just when its driver tried to move out in the latest second, and
  couldn't. Nobody tries in the second that they enter. It says "waiting to leave" of a driver who's
  standing on an exit or a bypass.

### The screen
- A trail hides no part of a count, a lamp or a block's sign, and a sign hides no car, lamp or count.
- In the footer, a trail covers the keys `t`, `w` and `e`. What `k` says covers a line of keys until
  the next key, and never the trail. If the layout is already kept, `k` only names it.
- On a terminal that's too small, the traffic and the keys carry on unseen.

### Comparing
- The hours are worked out afresh whenever the page opens. No figure shows until every layout's are
  ready, but the keys work meanwhile. Among their seeds, the least follows the greatest.
- A longest queue is the longest in any second of the ten hours.
- A mark compares the rounded whole numbers, even where they're printed as "12k". A tie, or an hour
  where either figure is missing, counts for neither.
- The page opens with the baseline and the All row picked. Picking stops at the ends, and forgetting
  picks the baseline. With nothing kept, only Esc, `c`, `?` and `q` do anything.
