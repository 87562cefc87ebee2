# Notes

## Open questions about the spec
- Which side of the road? The program drives on the right, so the ring turns anticlockwise.
- How large is the junction? It has four roads and a ring of two lanes. A "pair of roads" is taken to
  be two different roads, so there are no U-turns.
- Does "a signal on one entrance" forbid a second one? The program lets each entrance have its own.
- Does a green light give priority? Here it doesn't, since the spec says that a driver enters only
  with a gap. A signal only holds its own entrance back, which leaves gaps for the others. So a
  signal on a starved entrance makes it worse. The alternative is to stop the ring on green.
- Must a driver's gap stay clear for the rest of that second? Here it's judged as they move, so about
  7% of lane changes end their second with a later mover inside the gap. The alternative is for later
  movers to hold back, which would add delay and laps.
- May a driver circle or wait for ever? Here they do for as long as a stream leaves them no gap. The
  alternative is for others to let them in.
- Does "every extra lap counted" call for a total since the start? The table restarts at each change,
  and "was" keeps only the rate. That rate is per car that got out, so it's very high or missing for
  a road whose cars are nearly all still circling.
- Should delay per car include what a driver lost before the change? Here it does. Without that,
  every change would look like a gain at first. A rerun carries nothing over.

## Rules that must always hold
1. Two cars never share a cell.
2. A driver enters the ring or changes lanes only when the gap meets that driver's own requirement.
3. A car leaves only by its intended exit.
4. Every extra lap is counted.
5. No car vanishes, whatever is changed while it's on the map or queuing beyond it, and all get out
   once no more come.
6. Nobody enters on a red light.

## Other rules
- A car covers one cell in a second, and the ring has 24 cells in each lane. The ring never stops.
- A quarter of drivers are bold and need 1 clear cell behind, half are steady and need 2 or 3, and a
  quarter are timid and need 4 or 5. All need one clear cell in front. Nobody gets bolder by waiting.
- A driver at the line doesn't trust a car on the ring to turn off until it has.
- Within a second, drivers take turns: lane changes come before entries, and the car that came onto
  the map first goes first. So any driver may pull in close behind one who has just moved.
- A driver on the inner lane tries to move out only after the exit before their own, on every lap.
- Where both lanes have their arrow, a driver takes the one with fewer cars. A timid one counts the
  inner lane as two cars longer. In a tie, only a left turn takes the inner lane.
- Every turn always has an arrow in some lane. A car keeps its lane or bypass once it's in it.
- Beyond the map, a road has one lane, so a driver whose lane is full holds up all those behind.
- With a bypass open, every right turn uses it. It has its own lane out, so it needs no gap.
- A signal is red for the first 5, 10, 15 or 20 seconds of every 30. All signals keep the same time.
- A flow is 0 to 3,600 cars an hour, which is a car every second. More is refused, and so is anything
  but digits. Pasted text is ignored.
- In the form, `d`, `q` and `?` always work, and Space and `n` do until a flow has been begun.
- Cars arrive at random. Who comes between two roads in a given second depends only on the seed and
  on that pair's flow at the time. A rerun has the present flows from its start.
- Delay is the time spent standing still, plus 24 seconds for each extra lap. The table counts both
  as they happen, for cars that haven't left too. Delay per car is the mean for every driver who
  has been here since the last change, and includes what they had lost before it.
- Typing the flow that's already set isn't a change, so the table keeps counting.
- A period of under two simulated minutes doesn't replace the "was" figures.
- A figure turns green or red when it differs from "was" by more than a fifth, and by more than 2.
- A column of a graph is the longest queue in 15 seconds.
- The driver who's worst off has the most extra laps, and then the most delay, of those on the map.
- On a terminal that's too small, the traffic and the keys carry on unseen.
- The traffic waits while the help is open. Nothing is saved on quitting.
