# Notes

## Open questions about the spec
- Which side of the road? The program drives on the right, so the ring turns anticlockwise.
- How large is the junction? It has four roads and a ring of two lanes. A "pair of roads" is taken to
  be two different roads, so there are no U-turns.
- Does "a signal on one entrance" forbid a second one? The program lets each entrance have its own.
- Does a green light give priority? Here it doesn't, since the spec says that a driver enters only
  with a gap. A signal only holds its own entrance back, which leaves gaps for the others.

## Rules that must always hold
1. Two cars never share a cell.
2. A driver enters the ring or changes lanes only when the gap meets that driver's own requirement.
3. A car leaves only by its intended exit.
4. Every extra lap is counted.
5. No car vanishes or is stranded, whatever is repainted while it's on the road.
6. Nobody enters on a red light.
